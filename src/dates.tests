import ./helpers { credited }
import ./names
import ./numbers { Number }

// Draws a day from 1990 to 2099.
type DaysSince1990 = Int where 0 <= it < 40_177

fn day_after(days: DaysSince1990) -> time.Date {
  time.Date.of(1990, 1, 1)?.plus_days(days) else panic("it's before 2100")
}

fn written(date: time.Date, separator: Str) -> Text { "{date}".replace("-", separator) }

const teapot = Number { year: 1987, gift: 12, item: 3 }

fn number_of(date: time.Date) -> Number {
  Number { year: date.year, gift: date.month, item: date.day }
}

// A catalog that has the teapot, and the day's own number with a part.
fn listed_on(date: time.Date) -> List<Number> {
  [teapot, number_of(date), Number { ..number_of(date), part: 1 }]
}

const snapshots: List<Text> = [
  "DAY",
  "DAYa",
  "DAY_001",
  "DAY 12.05.03",
  "IMG_DAY",
  "DAY/IMG_0001",
  "DAY/3",
  "gala DAY/DSC_0007",
  "DAY gala/web/DSC_0007",
  "1987/12_DAY",
]

const teapots: List<Text> = [
  "DAY_1987.12.3",
  "1987.12.3_DAY",
  "1987.12.3, DAY",
  "1987.12.3-DAY",
  "DAY/87.12.3",
  "1987/DAY/12_3",
  "1987.12.3/DAY",
]

test "a date gives no credit and takes none away, wherever it is" (days: DaysSince1990) {
  date = day_after(days)
  is_catalog_spelling = date.month >= 10 and date.day >= 10
  for separator in ["-", "_", ".", ""] {
    if separator == "." and is_catalog_spelling { continue }
    day = written(date, separator)
    for path in snapshots {
      expect credited(path.replace("DAY", day) + ".jpg", listed_on(date)) == []
    }

    for path in teapots {
      expect credited(path.replace("DAY", day) + ".jpg", listed_on(date)) == [teapot]
    }
  }
}

test "a date reads the same with underscores or dots as with hyphens" (days: DaysSince1990) {
  date = day_after(days)
  separator = if date.month >= 10 and date.day >= 10 { "_" } else { each("_", ".") }
  for path in snapshots + teapots {
    expect names.readings(path.replace("DAY", written(date, separator)) + ".jpg")
      == names.readings(path.replace("DAY", written(date, "-")) + ".jpg")
  }
}

test "the catalog's own spelling is never a date, nor are folders" (days: DaysSince1990) {
  date = day_after(days)
  number = number_of(date)
  for path in ["{number}.jpg", "{number}/front.jpg", "{written(date, "/")}.jpg"] {
    expect credited(path, listed_on(date)) == [number]
  }
}

test "every day from 1990 to 2099 is blanked out, in each spelling" {
  for days in 0..40_177 {
    date = day_after(days)
    for separator in ["-", "_", ".", ""] {
      if separator == "." and date.month >= 10 and date.day >= 10 { continue }
      name = tokens.tokenize("img {written(date, separator)} 7")
      expect set_aside(name).map(token => token.text) == ["img", blank, "7"]
    }
  }
}
