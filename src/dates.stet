// Recognizes the dates that cameras and photo software put in names. 2019-04-12 has the shape of a
// catalog number, and a day's snapshots mustn't be credited to the object that has that number.
import time
import ./tokens { Token }

// Nobody named files by the day's date before this, so 1987-12-10 is a catalog number.
const first_digital_year = 1990

// Joins each date into one token, which is neither a number nor a word.
pub fn set_aside(name: [Token]) -> List<Token> {
  var joined = List<Token>(), at = 0
  while at < name.size {
    date = date_at_start(name[at..])
    joined.push(if date is some(day) { Token { ..name[at], text: "{day}" } } else { name[at] })
    at += if date is none { 1 } else { 3 }
  }

  joined
}

fn date_at_start(name: [Token]) -> time.Date? {
  [year, month, day, ..] = name else return none
  if month.separator != "-" or day.separator != "-" { return none }
  date = try time.Date.read("{year.text}-{month.text}-{day.text}")
  if date.year >= first_digital_year { date } else { none }
}
