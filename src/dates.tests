import ./catalog_file
import ./names
import ./survey { Survey }
import ./views { ImageId }

// Draws a day from 1990 to 2099.
type DaysSince1990 = Int where 0 <= it < 40_177

fn day_after(days: DaysSince1990) -> time.Date {
  time.Date.of(1990, 1, 1)?.plus_days(days) else panic("it's before 2100")
}

fn written(date: time.Date, separator: Str) -> Text { "{date}".replace("-", separator) }

// What the path gives credit for, in a catalog that has a teapot and the day's own number.
fn credited(path: Str, date: time.Date) -> List<Text> {
  var survey =
    Survey.new(catalog_file.parse("number\n1987.12.3\n{date.year}.{date.month}.{date.day}a\n"))
  survey.add(path, ImageId { device: 1, inode: 1 }, names.readings(path))
  missing = survey.unphotographed()
  survey.catalog.entries.filter(entry => not missing.has(entry)).map(entry => "{entry.number}")
}

const snapshots: List<Text> = [
  "DAY",
  "DAYa",
  "DAY_001",
  "DAY 12.05.03",
  "IMG_DAY",
  "DAY/IMG_0001",
  "DAY/3",
  "gala DAY/DSC_0007",
  "DAY gala/web/DSC_0007",
  "1987/12_DAY",
]

const teapots: List<Text> = [
  "DAY_1987.12.3",
  "1987.12.3_DAY",
  "1987.12.3, DAY",
  "1987.12.3-DAY",
  "DAY/87.12.3",
  "1987/DAY/12_3",
  "1987.12.3/DAY",
]

test "a date gives no credit and takes none away, wherever it is" (days: DaysSince1990) {
  date = day_after(days)
  is_catalog_spelling = date.month >= 10 and date.day >= 10
  for separator in ["-", "_", ".", ""] {
    if separator == "." and is_catalog_spelling { continue }
    day = written(date, separator)
    for path in snapshots {
      expect credited(path.replace("DAY", day) + ".jpg", date) == []
    }

    for path in teapots {
      expect credited(path.replace("DAY", day) + ".jpg", date) == ["1987.12.3"]
    }
  }
}

test "a date reads the same with underscores or dots as with hyphens" (days: DaysSince1990) {
  date = day_after(days)
  separator = if date.month >= 10 and date.day >= 10 { "_" } else { each("_", ".") }
  for path in snapshots + teapots {
    expect names.readings(path.replace("DAY", written(date, separator)) + ".jpg")
      == names.readings(path.replace("DAY", written(date, "-")) + ".jpg")
  }
}

test "the catalog's own spelling is never a date, nor are folders" (days: DaysSince1990) {
  date = day_after(days)
  number = "{date.year}.{date.month}.{date.day}"
  for path in ["{number}.jpg", "{number}/front.jpg", "{written(date, "/")}.jpg"] {
    expect credited(path, date) == [number]
  }
}

test "every day from 1990 to 2099 is blanked out, in each spelling" {
  for days in 0..40_177 {
    date = day_after(days)
    for separator in ["-", "_", ".", ""] {
      if separator == "." and date.month >= 10 and date.day >= 10 { continue }
      name = tokens.tokenize("img {written(date, separator)} 7")
      expect set_aside(name).map(token => token.text) == ["img", blank, "7"]
    }
  }
}
