// Recognizes the dates that cameras and photo software put in names. 2019-04-12 has the shape of a
// catalog number, and a day's snapshots mustn't be credited to the object that has that number.
import time
import ./tokens { Token }

// Nobody named files by the day's date before this, so 1987-12-10 is a catalog number.
const first_digital_year = 1990

// Joins each date into one token, which is neither a number nor a word.
pub fn set_aside(name: [Token]) -> List<Token> {
  var joined = List<Token>(), at = 0
  while at < name.size {
    if date_at_start(name[at..]) is some((date, token_count)) {
      joined.push(Token { ..name[at], text: "{date}" })
      at += token_count
    } else {
      joined.push(name[at])
      at += 1
    }
  }

  joined
}

// Returns a date that's written as 20190412, 2019-04-12, 2019_04_12 or 2019.04.12, and how many
// tokens it takes.
fn date_at_start(name: [Token]) -> (time.Date, Int)? {
  first = name[0]
  if first.text.size == 8 and not first.is_word() {
    return (try file_date(first.text[..4], first.text[4..6], first.text[6..]), 1)
  }

  [year, month, day, ..] = name else return none
  if month.separator is not "-" | "_" | "." or day.separator != month.separator { return none }

  // With dots and no leading zero, as in 2019.11.12, it's the catalog's own spelling of a number.
  is_padded = month.text.starts_with("0") or day.text.starts_with("0")
  if month.separator == "." and not is_padded { return none }
  (try file_date(year.text, month.text, day.text), 3)
}

fn file_date(year: Str, month: Str, day: Str) -> time.Date? {
  date = try time.Date.read("{year}-{month}-{day}")
  if date.year >= first_digital_year { date } else { none }
}
