// Finds every way to read a catalog number in an image's path. It doesn't look at the catalog.
import ./dates
import ./folders
import ./numbers { Number }
import ./selections { Selection }
import ./tokens { Token, tokenize }
import ./verdicts { Doubt, Reading }

// `path` is below the top of the store, and ends in the image's extension.
pub fn readings(path: Str) -> List<Reading> {
  read_tokens(path.cut_last('.').0.split('/').map(name => tokenize(name)))
}

// `names` has the folders' names, and then the image's.
fn read_tokens(names: [List<Token>]) -> List<Reading> {
  // A reading is doubtful unless it's found with the dates blanked out.
  spec blanked = names.map(name => dates.without_dates(name))
  claim every reading in result {
    reading.doubt is some(:date)
      or read_below(blanked[..names.size - 1], blanked[names.size - 1]).has(reading)
  }

  undated = names.map(name => dates.set_aside(name))
  found = read_below(undated[..undated.size - 1], undated[undated.size - 1])
  if not found.is_empty() { return found }

  // With nothing else to go by, what looks like a date may be the number after all.
  name = names[names.size - 1]
  doubted(without_separators(name) + with_full_year(name), :date)
}

fn read_below(above: [List<Token>], name: [Token]) -> List<Reading> {
  // The inside of a full number isn't read again as a shorter one.
  head = name[..first_full_number(name) else name.size]
  ranges = ranges_ending_at(head.size, name, above)
  if not ranges.is_empty() {
    return Set.of(ranges + with_full_year(name[head.size + 3..])).keys()
  }

  var found = in_shorter_forms(head, above) + with_full_year(name)
  if head.size == name.size and above.last() is some(folder) {
    found.extend(with_full_year(folder))
  }

  Set.of(found).keys()
}

fn in_shorter_forms(name: [Token], above: [List<Token>]) -> List<Reading> {
  with_short_year(name) + without_separators(name) + with_help_of_folders(name, above)
}

// In 87.12.3a-1987.12.3c, the full number isn't a rival to the shorter one, but ends its range of
// parts. Returns the readings in which the full number at this position does that.
fn ranges_ending_at(at: Int, name: [Token], above: [List<Token>]) -> List<Reading> {
  object = tokens.full_number(name[at..]) else return []
  if name[at].gap is not :hyphen | :range { return [] }
  part = numbers.read_part(name.get(at + 3)?.text else return []) else return []
  end = Number { ..object, part }
  in_shorter_forms(name, above)
    .filter(reading => reading.spans.any(span => span.first() < end and span.last() == end))
}

// The rest of the number has to begin the name, or 2019/DSC_0012-3.jpg would be 2019.12.3.
fn with_help_of_folders(name: [Token], above: [List<Token>]) -> List<Reading> {
  var found = above
    .filter_map(folder => folders.year_of(folder))
    .flat_map(year => from_gift(year, name).readings)
  if folders.gift_of(above) is some((year, gift)) {
    found.extend(selections.read(year, gift, name).readings)
  }

  found
}

fn first_full_number(name: [Token]) -> Int? {
  for at in 0..name.size {
    if tokens.full_number(name[at..]) is not none { return at }
  }

  none
}

// Two digits are common in labels, so they're only a year if they're the name's first.
fn with_short_year(name: [Token]) -> List<Reading> {
  at = name.find_where(token => not token.is_word()) else return []
  if name[at].text.size != 2 { return [] }
  short_year = name[at].value() else return []
  var found = List<Reading>()
  for year in numbers.earliest_year + short_year..=numbers.latest_year by 100 {
    found.extend(from_year_at(name, at, year).readings)
  }

  found
}

// Reads a name that begins with digits such as 1987012003, by every cut between gift and item.
fn without_separators(name: [Token]) -> List<Reading> {
  first = name.first() else return []
  if first.value() is none or first.text.size < 6 { return [] }
  digits = first.text
  year = Token { ..first, text: digits[..4] }.full_year() else return []
  var found = List<Reading>()
  for cut in 5..digits.size {
    gift = Token { ..first, text: digits[4..cut] }
    item = Token { text: digits[cut..], separator: "", gap: :plain }

    // A cut that leaves only zeros on one side is inside the padding, or inside a 10.
    if gift.value() == 0 or item.value() == 0 { continue }
    found.extend(from_gift(year, [gift, item][..] + name[1..]).readings)
  }

  // In 198712_3, the item comes after the digits.
  found + from_gift(year, [Token { ..first, text: digits[4..] }][..] + name[1..]).readings
}

// A number with all four digits of its year can be anywhere in the name.
fn with_full_year(name: [Token]) -> List<Reading> {
  var found = List<Reading>(), listed = Set<Int>()
  for at, token in name {
    year = token.full_year() else continue
    if listed.has(at) { continue }
    selection = from_year_at(name, at, year)
    found.extend(selection.readings)

    // A number that's listed after this one is a part of its readings, and not a rival to them.
    for later in at + 3..at + 2 + selection.token_count { listed.add(later) }
  }

  found
}

fn from_year_at(name: [Token], at: Int, year: Int) -> Selection {
  if not (name.get(at + 1)?.is_next_field() else false) { return Selection {} }
  selection = from_gift(year, name[at + 1..])
  if not tokens.has_series_letters(name, at) { return selection }
  Selection { ..selection, readings: doubted(selection.readings, :other_series) }
}

fn from_gift(year: Int, rest: [Token]) -> Selection {
  [gift, item, ..] = rest else return Selection {}
  if not item.is_next_field() { return Selection {} }
  selections.read(year, gift.value() else return Selection {}, rest[1..])
}

fn doubted(readings: [Reading], doubt: Doubt) -> List<Reading> {
  readings.map(reading => Reading { ..reading, doubt })
}
