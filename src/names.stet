// Finds every way to read a catalog number in an image's path. It doesn't look at the catalog.
part proofs/usual_paths

import ./dates
import ./folders
import ./numbers { Number, Span }
import ./selections { Selection }
import ./spellings
import ./tokens { Token, tokenize }
import ./verdicts { Doubt, Reading }

// `path` is below the top of the store, and ends in the image's extension.
pub fn readings(path: Str) -> List<Reading> {
  spec stem = path.cut_last('.').0.split('/').remaining().last() else ""
  claim if meaning_of(stem) is some(span) { result == [Reading { spans: [span], is_full: true }] }

  read_tokens(path.cut_last('.').0.split('/').map(name => tokenize(name)))
}

spec fn meaning_of(stem: Str) -> Span? {
  usual_meaning(dates.without_dates(tokens.tokens_from(tokens.simplified(stem), 0, "", none)))
}

// `names` has the folders' names, and then the image's.
fn read_tokens(names: [List<Token>]) -> List<Reading> {
  // A reading is doubtful unless it's found with the dates blanked out.
  spec blanked = names.map(name => dates.without_dates(name))
  claim if usual_meaning(blanked[names.size - 1]) is some(span) {
    result == [Reading { spans: [span], is_full: true }]
  }

  claim every reading in result {
    reading.doubt is some(:date)
      or read_below(blanked[..names.size - 1], blanked[names.size - 1]).has(reading)
  }

  undated = names.map(name => dates.set_aside(name))
  found = read_below(undated[..undated.size - 1], undated[undated.size - 1])
  if not found.is_empty() { return found }

  // With nothing else to go by, what looks like a date may be the number after all.
  name = names[names.size - 1]
  doubted(without_separators(name) + with_full_year(name), :date)
}

// Whether the item is all of some run of digits, or the end of a number with no separators that
// begins the name.
spec fn has_item(name: [Token], item: Int) -> Bool {
  spellings.writes_item(name, item)
    or (name.first() is some(first)
      and any cut in 5..first.text.size { first.text.bytes[cut..].parse_digits(10) == item })
}

spec fn has_span(name: [Token], span: Span) -> Bool {
  has_item(name, span.first_item)
    and has_item(name, span.last_item)
    and spellings.writes_part(name, span.first_part)
    and spellings.writes_part(name, span.last_part)
}

spec fn has_all(name: [Token], readings: [Reading]) -> Bool {
  every reading in readings {
    every span in reading.spans { has_span(name, span) }
  }
}

// What a name means if it begins with a full number in a usual form, and has no other.
spec fn usual_meaning(name: [Token]) -> Span? {
  object = try tokens.full_number(name)
  if name[0].gap is not :attached or not tokens.has_no_full_number(name[1..]) { return none }
  spellings.usual_span(object, name[2..])
}

// Whether a name such as 12.3 has a reading for each year that a folder gives.
spec fn has_folder_years(readings: [Reading], name: [Token], above: [List<Token>]) -> Bool {
  every folder in above {
    if folders.year_of(folder) is some(year) { spellings.has_usual_in_year(readings, year, name) }
  }
}

// Whether a name such as 3 has a reading in the gift that its own folder gives. It's doubtful just
// if the folder is for several gifts.
spec fn has_folder_gift(readings: [Reading], name: [Token], above: [List<Token>]) -> Bool {
  (year, gift) = folders.gift_of(above) else return true
  doubt: Doubt? = if folders.has_several_gifts(above[above.size - 1]) {
    :several_gifts
  } else {
    none
  }

  spellings.has_usual(readings, year, gift, name, doubt)
}

// Whether a name such as 87.12.3 has a reading in each century.
spec fn has_every_century(readings: [Reading], name: [Token]) -> Bool {
  [first, gift, ..] = name else return true
  short_year = first.value() else return true
  first.text.size != 2 or not gift.is_next_field() or every century in 16..21 {
    spellings.has_usual_in_year(readings, century * 100 + short_year, name[1..])
  }
}

fn read_below(above: [List<Token>], name: [Token]) -> List<Reading> {
  // A shorter form keeps all its rival meanings, so none gets credit by another being overlooked.
  claim if tokens.has_no_full_number(name) {
    has_folder_years(result, name, above)
      and has_folder_gift(result, name, above)
      and has_every_century(result, name)
  }

  // A usual name has just the one reading, whatever folder it's in.
  claim if usual_meaning(name) is some(span) {
    result == [Reading { spans: [span], is_full: true }]
  }

  // Items and parts that can get credit come only from the tokens that spell them, in the name or
  // its own folder.
  claim every reading in result {
    reading.doubt is some(:outer_folder) or reading.is_group or every span in reading.spans {
      has_span(name, span) or (above.last() is some(folder) and spellings.writes_span(folder, span))
    }
  }

  // A range or a list can get credit only if the image's own name spells it.
  claim every reading in result {
    if reading.doubt is none and not reading.is_group and reading.is_of_several() {
      every span in reading.spans { has_span(name, span) }
    }
  }

  full_at = tokens.first_full_number(name) else name.size
  ranges = ranges_ending_at(full_at, name, above)
  if not ranges.is_empty() {
    return Set.of(in_full(ranges + with_full_year(name[full_at + 3..]))).keys()
  }

  // The inside of a full number isn't read again as a shorter one.
  head = head_before(name, full_at)
  var found = in_shorter_forms(head, above)
  spec shorter = found
  found.append(in_full(with_full_year(name)))
  spec own = found
  prove has_all(name, own)
  if full_at == name.size { found.extend(as_folder(full_numbers_of_folder(above))) }
  prove every reading in found {
    own.has(reading)
      or reading.is_group
      or (not reading.is_of_several() and every span in reading.spans {
        above.last() is some(folder) and spellings.writes_span(folder, span)
      })
  }

  spec near = found
  all = Set.of(found + rivals_from_further_out(head, above)).keys()
  proof keeps_rival_meanings(shorter, all, head, above)
  prove every reading in all { near.has(reading) or reading.doubt is some(:outer_folder) }
  all
}

proof fn keeps_rival_meanings(
  some_of: [Reading],
  all: [Reading],
  name: [Token],
  above: [List<Token>],
) {
  require every reading in some_of { all.has(reading) }

  claim if has_folder_years(some_of, name, above) { has_folder_years(all, name, above) }
  claim if has_folder_gift(some_of, name, above) { has_folder_gift(all, name, above) }
  claim if has_every_century(some_of, name) { has_every_century(all, name) }
}

// Reads the innermost folder. A shorter form counts there only if a full number ends its range.
fn full_numbers_of_folder(above: [List<Token>]) -> List<Reading> {
  claim every reading in result {
    reading.is_of_several() or every span in reading.spans {
      above.last() is some(folder) and spellings.writes_span(folder, span)
    }
  }

  folder = above.last() else return []
  at = tokens.first_full_number(folder) else return []
  ranges = ranges_ending_at(at, folder, above[..above.size - 1])
  rest = if ranges.is_empty() { folder[..] } else { folder[at + 3..] }
  in_full(ranges + with_full_year(rest))
}

// A folder for a range or a list holds pictures of each thing in it, as well as of them all.
fn as_folder(readings: [Reading]) -> List<Reading> {
  readings.map(reading => Reading { ..reading, is_group: reading.is_of_several() })
}

// A folder that's trusted for its year isn't overlooked for the rest of its number. So in
// 1987.12/tiff/1_10 and "1987/12 Smith/1_10", item 1 of gift 12 is a rival to item 10 of gift 1,
// and in 1987/12.3/1_10, item 3 is.
fn rivals_from_further_out(name: [Token], above: [List<Token>]) -> List<Reading> {
  claim every reading in result { reading.doubt is some(:outer_folder) }
  claim if name.is_empty() { result.is_empty() }

  var rivals = List<Reading>()
  for at, folder in reverse above {
    // A folder such as "12 Smith" may be no gift at all, so the search goes on past it.
    if folders.possible_gift_of(above[..at + 1]) is some((year, gift)) {
      rivals.extend(doubted(selections.read(year, gift, name).readings, :outer_folder))
    }

    if folders.is_span_around(above[at..]) { continue }

    // A folder such as 12.3 may be a month and a day, so the search goes on past it.
    if folders.year_of_object(above[..at + 1]) is some(year) {
      rivals.extend(as_folder(doubted(from_gift(year, folder).readings, :outer_folder)))
    }

    named_gift = folders.gift_of(above[..at + 1])
    if named_gift is none and tokens.first_full_number(folder) is none { continue }

    // The gift or the full number of the image's own folder has been read already.
    if at < above.size - 1 {
      rivals.extend(match named_gift {
        some((year, gift)) => doubted(selections.read(year, gift, name).readings, :outer_folder)
        none => as_folder(doubted(full_numbers_of_folder(above[..at + 1]), :outer_folder))
      })
    }

    break
  }

  if rivals.is_empty() or with_help_of_folders(name, above).is_empty() { [] } else { rivals }
}

// In "12.3 c1950.1.1", the c goes with the full number, and isn't a part of item 3.
fn head_before(name: [Token], at: Int) -> [Token] {
  claim if at == name.size { result == name }
  claim every span: Span {
    if has_span(result, span) { has_span(name, span) }
  }

  has_letters =
    0 < at < name.size and name[at].gap is :attached and name[at - 1].gap is not :attached
  if has_letters { name[..at - 1] } else { name[..at] }
}

fn in_shorter_forms(name: [Token], above: [List<Token>]) -> List<Reading> {
  claim has_all(name, result)
  claim if name.is_empty() { result.is_empty() }
  claim has_folder_years(result, name, above)
    and has_folder_gift(result, name, above)
    and has_every_century(result, name)

  with_short_year(name) + without_separators(name) + with_help_of_folders(name, above)
}

// In 87.12.3a-1987.12.3c, the full number isn't a rival to the shorter one, but ends its range of
// parts. Returns the readings in which the full number at this position does that.
fn ranges_ending_at(at: Int, name: [Token], above: [List<Token>]) -> List<Reading> {
  claim has_all(name, result)

  object = tokens.full_number(name[at..]) else return []
  if name[at].gap is not :hyphen | :range { return [] }
  part = numbers.read_part(name.get(at + 3)?.text else return []) else return []
  end = Number { ..object, part }
  in_shorter_forms(name, above)
    .filter(reading => reading.spans.any(span => span.first() < end and span.last() == end))
}

// The rest of the number has to begin the name, or 2019/DSC_0012-3.jpg would be 2019.12.3.
fn with_help_of_folders(name: [Token], above: [List<Token>]) -> List<Reading> {
  claim spellings.writes_all(name, result)
  claim has_folder_years(result, name, above) and has_folder_gift(result, name, above)
  claim if name.is_empty() { result.is_empty() }

  var found = List<Reading>()
  for at, folder in above {
    invariant spellings.writes_all(name, found) and has_folder_years(found, name, above[..at])

    if folders.year_of(folder) is some(year) {
      found.extend(from_gift(year, name).readings)
    } else if folders.year_span(folder) is some((year, _))
        and not folders.is_span_around(above[at..]) {
      found.extend(doubted(from_gift(year, name).readings, :span_of_years))
    }
  }

  found + in_gift_of_folder(name, above)
}

fn in_gift_of_folder(name: [Token], above: [List<Token>]) -> List<Reading> {
  claim spellings.writes_all(name, result) and has_folder_gift(result, name, above)
  claim if name.is_empty() { result.is_empty() }

  // No credit rests on a guess at which of a folder's gifts is meant.
  claim if above.last() is some(folder) and folders.has_several_gifts(folder) {
    every reading in result { reading.doubt is not none }
  }

  (year, gift) = folders.gift_of(above) else return []
  found = selections.read(year, gift, name).readings
  if not folders.has_several_gifts(above[above.size - 1]) { return found }
  found.map(reading => Reading { ..reading, doubt: reading.doubt else Doubt.several_gifts })
}

// Two digits are common in labels, so they're only a year if they're the name's first.
fn with_short_year(name: [Token]) -> List<Reading> {
  claim spellings.writes_all(name, result)
  claim has_every_century(result, name)

  at = name.find_where(token => not token.is_word()) else return []
  if name[at].text.size != 2 { return [] }
  short_year = name[at].value() else return []
  var found = List<Reading>()
  for century in numbers.earliest_year / 100..numbers.latest_year / 100 + 1 {
    invariant spellings.writes_all(name, found)
    invariant if at == 0 and name.size > 1 and name[1].is_next_field() {
      every earlier in 16..century {
        spellings.has_usual_in_year(found, earlier * 100 + short_year, name[1..])
      }
    }

    found.extend(from_year_at(name, at, century * 100 + short_year).readings)
  }

  found
}

// Reads a name that begins with digits such as 1987012003, by every cut between gift and item.
fn without_separators(name: [Token]) -> List<Reading> {
  claim has_all(name, result)

  first = name.first() else return []
  if first.value() is none or first.text.size < 6 { return [] }
  digits = first.text
  year = Token { ..first, text: digits[..4] }.full_year() else return []
  var found = List<Reading>()
  for cut in 5..digits.size {
    gift = Token { ..first, text: digits[4..cut] }
    item = Token { text: digits[cut..], separator: "", gap: :plain }

    // A cut that leaves only zeros on one side is inside the padding, or inside a 10.
    if gift.value() == 0 or item.value() == 0 { continue }
    found.extend(from_gift(year, [gift, item][..] + name[1..]).readings)
  }

  // In 198712_3, the item comes after the digits.
  found + from_gift(year, [Token { ..first, text: digits[4..] }][..] + name[1..]).readings
}

// A number with all four digits of its year can be anywhere in the name.
fn with_full_year(name: [Token]) -> List<Reading> {
  claim spellings.writes_all(name, result)
  claim if usual_meaning(name) is some(span) { result == [Reading { spans: [span] }] }

  var found = List<Reading>(), listed = Set<Int>()
  for at, token in name {
    invariant if at == 0 { found.is_empty() and listed.is_empty() }
    invariant if at > 0 and usual_meaning(name) is some(span) {
      found == [Reading { spans: [span] }]
    }

    year = token.full_year() else continue
    if listed.has(at) { continue }
    selection = from_year_at(name, at, year)
    found.extend(selection.readings)

    // A number that's listed after this one is a part of its readings, and not a rival to them.
    for later in at + 3..at + 2 + selection.token_count { listed.add(later) }
  }

  found
}

fn from_year_at(name: [Token], at: Int, year: Int) -> Selection {
  claim spellings.writes_all(name, result.readings)
  claim if 0 <= at < name.size
      and name[at].full_year() is not none
      and tokens.full_number(name[at..]) is none {
    result.readings.is_empty()
  }

  if not (name.get(at + 1)?.is_next_field() else false) { return Selection {} }
  selection = from_gift(year, name[at + 1..])
  if not tokens.has_series_letters(name, at) { return selection }
  Selection { ..selection, readings: doubted(selection.readings, :other_series) }
}

fn from_gift(year: Int, rest: [Token]) -> Selection {
  claim spellings.has_usual_in_year(result.readings, year, rest)
  claim result.readings.is_empty()
    or (rest.size > 1 and spellings.writes_all(rest[1..], result.readings))

  [gift, item, ..] = rest else return Selection {}
  if not item.is_next_field() { return Selection {} }
  selections.read(year, gift.value() else return Selection {}, rest[1..])
}

fn doubted(readings: [Reading], doubt: Doubt) -> List<Reading> {
  readings.map(reading => Reading { ..reading, doubt })
}

fn in_full(readings: [Reading]) -> List<Reading> {
  readings.map(reading => Reading { ..reading, is_full: true })
}
