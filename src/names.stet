// Finds every way to read a catalog number in an image's path. It doesn't look at the catalog.
import ./selections { Selection }
import ./tokens { Token, tokenize }
import ./verdicts { Doubt, Reading }

// `path` is below the top of the store, and ends in the image's extension.
pub fn readings(path: Str) -> List<Reading> {
  file_name = path.cut_last('/').1 else path
  with_full_year(tokenize(file_name.cut_last('.').0))
}

// A number with all four digits of its year can be anywhere in the name.
fn with_full_year(name: [Token]) -> List<Reading> {
  var found = List<Reading>(), listed = Set<Int>()
  for at, token in name {
    year = token.full_year() else continue
    if listed.has(at) { continue }
    selection = after_year(year, name[at + 1..])
    found.extend(
      if has_series_letters(name, at) {
        doubted(selection.readings, :other_series)
      } else {
        selection.readings
      }
    )

    // A number that's listed after this one is a part of its readings, and not a rival to them.
    for later in at + 3..at + 2 + selection.token_count { listed.add(later) }
  }

  Set.of(found).keys()
}

fn after_year(year: Int, rest: [Token]) -> Selection {
  [gift, item, ..] = rest else return Selection {}
  if not gift.is_next_field() or not item.is_next_field() { return Selection {} }
  selections.read(year, gift.value() else return Selection {}, rest[1..])
}

// Museums number loans and strays apart from gifts, as in L1987.12.3 or TR.1987.12.3.
fn has_series_letters(name: [Token], year_at: Int) -> Bool {
  before = name.get(year_at - 1) else return false
  before.is_word() and before.text.size <= 2 and name[year_at].separator is "" | "."
}

fn doubted(readings: [Reading], doubt: Doubt) -> List<Reading> {
  readings.map(reading => Reading { ..reading, doubt })
}
