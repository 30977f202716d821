// Which readings a name has to have, and which it may, as the claims about paths put it. Nothing
// here runs.
import ./dates
import ./folders { Folder }
import ./numbers { Span }
import ./spellings
import ./tokens { Token }
import ./verdicts { Doubt, Reading }

pub spec fn meaning_of(stem: Str) -> Span? {
  usual_meaning(dates.without_dates(tokens.tokens_from(tokens.simplified(stem), 0, "", none)))
}

// Whether the item is all of some run of digits, or the end of a number with no separators that
// begins the name.
spec fn has_item(name: [Token], item: Int) -> Bool {
  spellings.writes_item(name, item)
    or (name.first() is some(first)
      and any cut in 5..first.text.size { first.text.bytes[cut..].parse_digits(10) == item })
}

pub spec fn has_span(name: [Token], span: Span) -> Bool {
  has_item(name, span.first_item)
    and has_item(name, span.last_item)
    and spellings.writes_part(name, span.first_part)
    and spellings.writes_part(name, span.last_part)
}

pub spec fn has_all(name: [Token], readings: [Reading]) -> Bool {
  every reading in readings {
    every span in reading.spans { has_span(name, span) }
  }
}

// What a name means if it begins with a full number in a usual form, and has no other.
pub spec fn usual_meaning(name: [Token]) -> Span? {
  object = try tokens.full_number(name)
  if name[0].gap is not :attached or not tokens.has_no_full_number(name[1..]) { return none }
  spellings.usual_span(object, name[2..])
}

// Whether a name such as 12.3 has a reading for each year that a folder gives.
pub spec fn has_folder_years(readings: [Reading], name: [Token], above: [Folder]) -> Bool {
  every folder in above {
    if folder.year() is some(year) { spellings.has_usual_in_year(readings, year, name) }
  }
}

// Whether a name such as 3 has a reading in the gift that its own folder gives. It's doubtful just
// if the folder is for several gifts.
pub spec fn has_folder_gift(readings: [Reading], name: [Token], above: [Folder]) -> Bool {
  gift = above.last()?.gift() else return true
  doubt: Doubt? = if gift.is_first_of_several { :several_gifts } else { none }
  spellings.has_usual(readings, gift.year, gift.number, name, doubt)
}

// Whether a name such as 87.12.3 has a reading in each century.
pub spec fn has_every_century(readings: [Reading], name: [Token]) -> Bool {
  [first, gift, ..] = name else return true
  short_year = first.value() else return true
  first.text.size != 2 or not gift.is_next_field() or every century in 16..21 {
    spellings.has_usual_in_year(readings, century * 100 + short_year, name[1..])
  }
}

pub proof fn keeps_rival_meanings(
  some_of: [Reading],
  all: [Reading],
  name: [Token],
  above: [Folder],
) {
  require every reading in some_of { all.has(reading) }

  claim if has_folder_years(some_of, name, above) { has_folder_years(all, name, above) }
  claim if has_folder_gift(some_of, name, above) { has_folder_gift(all, name, above) }
  claim if has_every_century(some_of, name) { has_every_century(all, name) }
}
