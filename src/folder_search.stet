// Searches the folders above an image for the start of its number, and for rivals to it. `above`
// always has them from the outermost in.
import ./folders { Folder, Gift }
import ./forms
import ./name_specs { has_all, has_every_century, has_folder_gift, has_folder_years }
import ./numbers { Number }
import ./selections
import ./spellings
import ./tokens { Token }
import ./verdicts { Doubt, Reading, doubted, in_full }

pub fn in_shorter_forms(name: [Token], above: [Folder]) -> List<Reading> {
  claim has_all(name, result)
  claim if name.is_empty() { result.is_empty() }
  claim has_folder_years(result, name, above)
    and has_folder_gift(result, name, above)
    and has_every_century(result, name)

  forms.with_short_year(name) + forms.without_separators(name) + with_help_of_folders(name, above)
}

// The rest of the number has to begin the name, or 2019/DSC_0012-3.jpg would be 2019.12.3.
fn with_help_of_folders(name: [Token], above: [Folder]) -> List<Reading> {
  claim spellings.writes_all(name, result)
  claim has_folder_years(result, name, above) and has_folder_gift(result, name, above)
  claim if name.is_empty() { result.is_empty() }

  var found = List<Reading>()
  for at, folder in above {
    invariant spellings.writes_all(name, found) and has_folder_years(found, name, above[..at])

    if folder.year() is some(year) {
      found.extend(forms.from_gift(year, name).readings)
    } else if folder.kind is :span(years, _) and not folders.is_settled_span(above[at..]) {
      found.extend(doubted(forms.from_gift(years.first, name).readings, :span_of_years))
    }
  }

  found + in_gift_of_folder(name, above)
}

fn in_gift_of_folder(name: [Token], above: [Folder]) -> List<Reading> {
  claim spellings.writes_all(name, result) and has_folder_gift(result, name, above)
  claim if name.is_empty() { result.is_empty() }

  // No credit rests on a guess at which of a folder's gifts is meant.
  claim if above.last()?.gift() is some(gift) and gift.is_first_of_several {
    every reading in result { reading.doubt is not none }
  }

  gift = above.last()?.gift() else return []
  found = in_gift(gift, name)
  if not gift.is_first_of_several { return found }
  found.map(reading => Reading { ..reading, doubt: reading.doubt else Doubt.several_gifts })
}

// In 87.12.3a-1987.12.3c, the full number isn't a rival to the shorter one, but ends its range of
// parts. Returns the readings in which the full number at this position does that.
pub fn ranges_ending_at(at: Int, name: [Token], above: [Folder]) -> List<Reading> {
  claim has_all(name, result)

  object = tokens.full_number(name[at..]) else return []
  if name[at].gap is not :hyphen | :range { return [] }
  part = numbers.read_part(name.get(at + 3)?.text else return []) else return []
  end = Number { ..object, part }
  in_shorter_forms(name, above)
    .filter(reading => reading.spans.any(span => span.first() < end and span.last() == end))
}

// Reads the innermost folder. A shorter form counts there only if a full number ends its range.
pub fn full_numbers_of_folder(above: [Folder]) -> List<Reading> {
  claim every reading in result {
    reading.is_of_several() or every span in reading.spans {
      above.last() is some(folder) and spellings.writes_span(folder.name, span)
    }
  }

  folder = above.last() else return []
  :full_number(at) = folder.kind else return []
  ranges = ranges_ending_at(at, folder.name, above[..above.size - 1])
  rest = if ranges.is_empty() { folder.name } else { folder.name[at + 3..] }
  in_full(ranges + forms.with_full_year(rest))
}

// A folder for a range or a list holds pictures of each thing in it, as well as of them all.
pub fn as_folder(readings: [Reading]) -> List<Reading> {
  readings.map(reading => if reading.is_of_several() {
    Reading { ..reading, doubt: :some_of_them, replaced_doubt: reading.doubt }
  } else {
    reading
  })
}

// A folder that's trusted for its year isn't overlooked for the rest of its number. So in
// 1987.12/tiff/1_10 and "1987/12 Smith/1_10", item 1 of gift 12 is a rival to item 10 of gift 1,
// and in 1987/12.3/1_10, item 3 is.
pub fn rivals_from_further_out(name: [Token], above: [Folder]) -> List<Reading> {
  claim every reading in result { reading.doubt_about_numbers() is some(:outer_folder) }
  claim if name.is_empty() { result.is_empty() }

  // A guess may be wrong, so it hides nothing. The nearest gift or full number hides all beyond it.
  nearest = nearest_gift_or_full_number(above)
  var rivals = List<Reading>()
  for at in reverse (nearest else 0)..above.size {
    rivals.extend(guessed_rivals(name, above[at..]))
  }

  // If it's the image's own folder, it has been read already.
  if nearest is some(at) and at < above.size - 1 {
    rivals.extend(named_rivals(name, above[..at + 1]))
  }

  if rivals.is_empty() or with_help_of_folders(name, above).is_empty() { [] } else { rivals }
}

fn nearest_gift_or_full_number(above: [Folder]) -> Int? {
  for at, folder in reverse above {
    has_gift = folder.gift() is not none and not folders.is_settled_span(above[at..])
    if has_gift or folder.kind is :full_number(_) { return at }
  }

  none
}

// The rivals from the guess at the first of these folders.
fn guessed_rivals(name: [Token], inward: [Folder]) -> List<Reading> {
  match inward[0].guess {
    none => []
    some(:gift(gift)) => doubted(in_gift(gift, name), :outer_folder)
    some(:object(_)) if folders.is_settled_span(inward) => []
    some(:object(year)) =>
      as_folder(doubted(forms.from_gift(year, inward[0].name).readings, :outer_folder))
  }
}

// The rivals from the gift or the full number that the last of these folders is named for.
fn named_rivals(name: [Token], above: [Folder]) -> List<Reading> {
  match above.last()?.gift() {
    some(gift) => doubted(in_gift(gift, name), :outer_folder)
    none => as_folder(doubted(full_numbers_of_folder(above), :outer_folder))
  }
}

fn in_gift(gift: Gift, name: [Token]) -> List<Reading> {
  selections.read(gift.year, gift.number, name).readings
}
