// Reads the forms of number that a name can have by itself, with no help from its folders.
import ./name_specs { has_all, has_every_century, has_span, usual_meaning }
import ./numbers { Span }
import ./selections { Selection }
import ./spellings
import ./tokens { Token }
import ./verdicts { Reading, doubted }

// In "12.3 c1950.1.1", the c goes with the full number, and isn't a part of item 3.
pub fn head_before(name: [Token], at: Int) -> [Token] {
  claim if at == name.size { result == name }
  claim every span: Span {
    if has_span(result, span) { has_span(name, span) }
  }

  has_letters =
    0 < at < name.size and name[at].gap is :attached and name[at - 1].gap is not :attached
  if has_letters { name[..at - 1] } else { name[..at] }
}

// Two digits are common in labels, so they're only a year if they're the name's first.
pub fn with_short_year(name: [Token]) -> List<Reading> {
  claim spellings.writes_all(name, result)
  claim has_every_century(result, name)

  at = name.find_where(token => not token.is_word()) else return []
  if name[at].text.size != 2 { return [] }
  short_year = name[at].value() else return []
  var found = List<Reading>()
  for century in numbers.earliest_year / 100..numbers.latest_year / 100 + 1 {
    invariant spellings.writes_all(name, found)
    invariant if at == 0 and name.size > 1 and name[1].is_next_field() {
      every earlier in 16..century {
        spellings.has_usual_in_year(found, earlier * 100 + short_year, name[1..])
      }
    }

    found.extend(from_year_at(name, at, century * 100 + short_year).readings)
  }

  found
}

// Reads a name that begins with digits such as 1987012003, by every cut between gift and item.
pub fn without_separators(name: [Token]) -> List<Reading> {
  claim has_all(name, result)

  first = name.first() else return []
  if first.value() is none or first.text.size < 6 { return [] }
  digits = first.text
  year = Token { ..first, text: digits[..4] }.full_year() else return []
  var found = List<Reading>()
  for cut in 5..digits.size {
    gift = Token { ..first, text: digits[4..cut] }
    item = Token { text: digits[cut..], separator: "", gap: :plain }

    // A cut that leaves only zeros on one side is inside the padding, or inside a 10.
    if gift.value() == 0 or item.value() == 0 { continue }
    found.extend(from_gift(year, [gift, item][..] + name[1..]).readings)
  }

  // In 198712_3, the item comes after the digits.
  found + from_gift(year, [Token { ..first, text: digits[4..] }][..] + name[1..]).readings
}

// A number with all four digits of its year can be anywhere in the name.
pub fn with_full_year(name: [Token]) -> List<Reading> {
  claim spellings.writes_all(name, result)
  claim if usual_meaning(name) is some(span) { result == [Reading { spans: [span] }] }

  var found = List<Reading>(), listed = Set<Int>()
  for at, token in name {
    invariant if at == 0 { found.is_empty() and listed.is_empty() }
    invariant if at > 0 and usual_meaning(name) is some(span) {
      found == [Reading { spans: [span] }]
    }

    year = token.full_year() else continue
    if listed.has(at) { continue }
    selection = from_year_at(name, at, year)
    found.extend(selection.readings)

    // A number that's listed after this one is a part of its readings, and not a rival to them.
    for later in at + 3..at + 2 + selection.token_count { listed.add(later) }
  }

  found
}

fn from_year_at(name: [Token], at: Int, year: Int) -> Selection {
  claim spellings.writes_all(name, result.readings)
  claim if 0 <= at < name.size
      and name[at].full_year() is not none
      and tokens.full_number(name[at..]) is none {
    result.readings.is_empty()
  }

  if not (name.get(at + 1)?.is_next_field() else false) { return Selection {} }
  selection = from_gift(year, name[at + 1..])
  if not tokens.has_series_letters(name, at) { return selection }
  Selection { ..selection, readings: doubted(selection.readings, :other_series) }
}

pub fn from_gift(year: Int, rest: [Token]) -> Selection {
  claim spellings.has_usual_in_year(result.readings, year, rest)
  claim result.readings.is_empty()
    or (rest.size > 1 and spellings.writes_all(rest[1..], result.readings))

  [gift, item, ..] = rest else return Selection {}
  if not item.is_next_field() { return Selection {} }
  selections.read(year, gift.value() else return Selection {}, rest[1..])
}
