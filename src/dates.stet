// Recognizes the dates that cameras and photo software put in names. 2019-04-12 has the shape of a
// catalog number, and a day's snapshots mustn't be credited to the object that has that number.
import time
import ./tokens { Token }

// Nobody named files by the day's date before this, so 1987-12-10 is a catalog number.
const first_digital_year = 1990

// What's left of a date. It has no digits and no letters, so nothing can be read from it.
pub const blank = "#"

pub fn is_blank(token: Token) -> Bool { token.text == blank }

// The name with one blank in place of each date, and nothing else changed.
pub spec fn without_dates(name: [Token]) -> [Token] {
  decreases name.size
  claim result.size <= name.size

  first = name.first() else return []
  match date_size(name) {
    some(size) => [Token { ..first, text: blank }] + without_dates(name[size..])
    none => [first] + without_dates(name[1..])
  }
}

pub spec fn has_none(name: [Token]) -> Bool {
  every at in 0..name.size { date_size(name[at..]) is none }
}

pub fn set_aside(name: [Token]) -> List<Token> {
  claim result == without_dates(name)

  var kept = List<Token>(), at = 0
  while at < name.size {
    invariant 0 <= at <= name.size and kept + without_dates(name[at..]) == without_dates(name)

    if date_size(name[at..]) is some(token_count) {
      kept.push(Token { ..name[at], text: blank })
      at += token_count
    } else {
      kept.push(name[at])
      at += 1
    }
  }

  kept
}

// Returns how many tokens a date takes, if the name begins with one that's written as 20190412,
// 2019-04-12, 2019_04_12 or 2019.04.12.
fn date_size(name: [Token]) -> Int? {
  claim if result is some(size) { 1 <= size <= name.size }

  first = name[0]
  if first.text.size == 8 and not first.is_word() {
    return if is_file_date(first.text[..4], first.text[4..6], first.text[6..]) { 1 } else { none }
  }

  [year, month, day, ..] = name else return none
  if month.separator is not "-" | "_" | "." or day.separator != month.separator { return none }

  // With dots and no leading zero, as in 2019.11.12, it's the catalog's own spelling of a number.
  is_padded = month.text.starts_with("0") or day.text.starts_with("0")
  if month.separator == "." and not is_padded { return none }
  if is_file_date(year.text, month.text, day.text) { 3 } else { none }
}

fn is_file_date(year: Str, month: Str, day: Str) -> Bool {
  (year.size, month.size, day.size) == (4, 2, 2)
    and (year.parse_digits(10) else 0) >= first_digital_year
    and time.Date.read("{year}-{month}-{day}") is not none
}
