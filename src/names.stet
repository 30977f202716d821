// Finds every way to read a catalog number in an image's path. It doesn't look at the catalog.
import ./numbers
import ./selections { Selection }
import ./tokens { Token, tokenize }
import ./verdicts { Doubt, Reading }

// `path` is below the top of the store, and ends in the image's extension.
pub fn readings(path: Str) -> List<Reading> {
  file_name = path.cut_last('/').1 else path
  name = tokenize(file_name.cut_last('.').0)

  // The inside of a full number isn't read again as a shorter one.
  head = name[..first_full_number(name) else name.size]
  Set.of(with_short_year(head) + with_full_year(name)).keys()
}

fn first_full_number(name: [Token]) -> Int? {
  for at in 0..name.size {
    if tokens.full_number(name[at..]) is not none { return at }
  }

  none
}

// Two digits are common in labels, so they're only a year if they're the name's first.
fn with_short_year(name: [Token]) -> List<Reading> {
  at = name.find_where(token => not token.is_word()) else return []
  if name[at].text.size != 2 { return [] }
  short_year = name[at].value() else return []
  var found = List<Reading>()
  for year in numbers.earliest_year + short_year..=numbers.latest_year by 100 {
    found.extend(from_year_at(name, at, year).readings)
  }

  found
}

// A number with all four digits of its year can be anywhere in the name.
fn with_full_year(name: [Token]) -> List<Reading> {
  var found = List<Reading>(), listed = Set<Int>()
  for at, token in name {
    year = token.full_year() else continue
    if listed.has(at) { continue }
    selection = from_year_at(name, at, year)
    found.extend(selection.readings)

    // A number that's listed after this one is a part of its readings, and not a rival to them.
    for later in at + 3..at + 2 + selection.token_count { listed.add(later) }
  }

  found
}

fn from_year_at(name: [Token], at: Int, year: Int) -> Selection {
  if not (name.get(at + 1)?.is_next_field() else false) { return Selection {} }
  selection = from_gift(year, name[at + 1..])
  if not has_series_letters(name, at) { return selection }
  Selection { ..selection, readings: doubted(selection.readings, :other_series) }
}

fn from_gift(year: Int, rest: [Token]) -> Selection {
  [gift, item, ..] = rest else return Selection {}
  if not item.is_next_field() { return Selection {} }
  selections.read(year, gift.value() else return Selection {}, rest[1..])
}

// Museums number loans and strays apart from gifts, as in L1987.12.3 or TR.1987.12.3.
fn has_series_letters(name: [Token], year_at: Int) -> Bool {
  before = name.get(year_at - 1) else return false
  before.is_word() and before.text.size <= 2 and name[year_at].separator is "" | "."
}

fn doubted(readings: [Reading], doubt: Doubt) -> List<Reading> {
  readings.map(reading => Reading { ..reading, doubt })
}
