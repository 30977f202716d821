// Counts what's listed, and how much of it is unphotographed.
import ./numbers
import ./survey { CountedEntry }

pub data Tally { missing: Int = 0, listed: Int = 0 }

// Counts the objects, and then the parts.
pub fn tallies(entries: [CountedEntry]) -> (Tally, Tally) {
  spec objects = entries.filter(each => each.entry.number.part == 0)
  spec parts = entries.filter(each => each.entry.number.part > 0)
  claim (result.0.listed, result.1.listed) == (objects.size, parts.size)
  claim result.0.missing == objects.count(each => each.view_count == 0)
  claim result.1.missing == parts.count(each => each.view_count == 0)

  var of_objects = Tally {}, of_parts = Tally {}
  for each in entries {
    edit tally = if each.entry.number.part == numbers.whole { of_objects } else { of_parts }
    tally.listed += 1
    if each.view_count == 0 { tally.missing += 1 }
  }

  (of_objects, of_parts)
}
