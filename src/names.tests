import ./helpers { in_a_name, in_a_path }

// Readings are joined by " | ", and one that can't get credit has a question mark. What a caption
// or a label could also name comes last, in brackets.
pub fn read(path: Str) -> Text {
  readings(path)
    .map(reading => {
      spans = reading.spans.map(span => "{span}").join(" + ")
      mark = if reading.doubt is none { "" } else { "?" }
      aside = if reading.aside is some(label) { " [{label.span()}]" } else { "" }
      "{spans}{mark}{aside}"
    })
    .join(" | ")
}

test "separators and padding don't matter" {
  name = each(
    "1987.12.3",
    "1987_012_003",
    "1987-12-3",
    "1987 12 03",
    "1987.12-3",
    "1987 - 12 - 3",
    "1987,12.3",
  )
  expect read("{name}.jpg") == "1987.12.3"
}

test "every item reads as itself and no other" (gift: u16, item: u16, padding: u8) {
  separator = each(".", "_", " ")
  width = Int(padding % 4)
  name = ["1987", Int(gift).zero_pad(width), Int(item).zero_pad(width)].join(separator)
  expect read("{name}.jpg").split_text(" | ").first() == "1987.{gift}.{item}"
}

test "item one, with any label, isn't item ten" {
  name =
    each("1987.12.1", "1987.12.01", "1987.12.1_0", "1987.12.1.0", "1987.12.1_10", "1987.12.1 (10)")
  expect read("{name}.jpg") == "1987.12.1"
  expect read("1987.12.010.jpg") == "1987.12.10"
}

test "words and counters around the number are ignored" {
  name = each(
    "IMG_1987.12.3",
    "acc1987.12.3",
    "004 1987.12.3",
    "1987.12.3back",
    "1987.12.3_v2",
    "1987.12.3 détail",
    "1987.12.3.tif",
  )
  expect read("old/{name}.jpg") == "1987.12.3"
  expect read("old/1987.12.3_bw.jpg") == "1987.12.3 [1987.12.3bw]"
}

test "a letter after the item is a part" {
  name =
    each("1987.12.3b", "1987.12.3B", "1987.12.3.b", "1987-12-3-b", "1987.12.3b2", "1987.12.3 (b)")
  expect read("{name}.jpg") == "1987.12.3b"
  expect read(each("1987.12.3bb.jpg", "1987_12_3_bb_top.jpg")) == "1987.12.3bb"
}

test "a name may have no number" {
  name = each(
    "",
    "IMG_0042",
    "1987.12",
    "1987.12 (2)",
    "1234.12.3",
    "11987.12.3",
    "1987.12.99999999999999999999",
  )
  expect read("{name}.jpg") == ""
}

test "two numbers are two readings" {
  expect read("1987.12.3 formerly 1950.1.1.jpg") == "1987.12.3 | 1950.1.1"
  expect read("2019_1987.12.3.jpg") == "2019.1987.12 | 1987.12.3"
}

test "a loan isn't taken for a gift" {
  expect read(each("L1987.12.3.jpg", "TR.1987.12.3.jpg")) == "1987.12.3?"
}

test "any text can be read" (path: Text) { _ = readings(path) }

test "parts come in ranges and lists" {
  expect read(each("1987.12.3a-c.jpg", "1987-12-3-A-C.jpg", "1987.12.3 a to c 2.jpg"))
    == "1987.12.3a-c"
  expect read(each("1987.12.3a,c.jpg", "1987.12.3a & c.jpg", "1987.12.3_a_and_c.jpg"))
    == "1987.12.3a + 1987.12.3c"
  expect read("1987.12.3a-c,e-aa.jpg") == "1987.12.3a-c + 1987.12.3e-aa"
  expect read("1987.12.3aa-ad.jpg") == "1987.12.3aa-ad"
  expect read("1987.12.3abc.jpg") == "1987.12.3a + 1987.12.3b + 1987.12.3c"
}

test "a label after a part doesn't make a range" {
  expect read("1987.12.3c-{each("a", "detail", "v2", "2")}.jpg") == "1987.12.3c"
  expect read("1987.12.3c-bw.jpg") == "1987.12.3c [1987.12.3d-bw]"
  expect read("1987.12.3_hi_res.jpg") == "1987.12.3 [1987.12.3hi]"
  expect read("1987.12.3det.jpg") == "1987.12.3"
}

test "letters that could be a list, a range or one part are read each way" {
  expect read("1987_12_3_a_c.jpg") == "1987.12.3a + 1987.12.3c | 1987.12.3a-c"
  expect read("1987.12.3ab.jpg") == "1987.12.3a + 1987.12.3b | 1987.12.3ab"
}

test "a hyphen between items may be a range or a view's number" {
  expect read("1987.12.1-10.jpg") == "1987.12.1 | 1987.12.1 to 10?"
  expect read("1987-12-1-3.jpg") == "1987.12.1 | 1987.12.1 to 3?"
  expect read("1987.12.5-{each("2", "05", "300dpi")}.jpg") == "1987.12.5"
}

test "other ranges of items are plain" {
  name = each("1987.12.1 to 3", "1987_12_1thru3", "1987.12.1-.3", "1987.12.1-1987.012.003")
  expect read("{name}.jpg") == "1987.12.1 to 3"
}

test "an apostrophe ends an image's number" {
  expect read("1987.12.1{each("-'", "-’", " to ’")}3.jpg") == "1987.12.1"
}

test "one picture may show a list of things" {
  expect read("1987.12.1+10_02.jpg") == "1987.12.1 + 1987.12.10"
  expect read("1987.12.3a,b & 4c.jpg") == "1987.12.3a + 1987.12.3b + 1987.12.4c"
  expect read("1987.12.3 and 1990.1.2, 5 to 7.jpg") == "1987.12.3 + 1990.1.2 + 1990.1.5 to 7"
  expect read("1987.12.3, 300dpi.jpg") == "1987.12.3"
}

test "a second number that's cut short isn't taken for an item" {
  expect read("1987.12.3+13.1.jpg") == "1987.12.3 + 1987.12.13?"
  expect read("1987.12.3 to 87.12.5.jpg") == "1987.12.3 to 87?"
}

test "a second number is doubted even if the first has no separator like it" {
  expect read("1987.12/1+13.2.jpg") == "1987.12.1 + 1987.12.13?"
  expect read("1987_12_1+13.2.jpg") == "1987.12.1 + 1987.12.13?"
  expect read("1987.12.1+1990_1_2+13_2.jpg") == "1987.12.1 + 1990.1.2 + 1990.1.13?"
  expect read(each("1987.12/1 to 87.12.3.jpg", "1987.12.1 to 87_12_3.jpg")) == "1987.12.1 to 87?"
  expect read("1987.12/1,2,3.jpg") == "1987.1.2 + 1987.1.3 | 1987.12.1 + 1987.12.2 + 1987.12.3"
}

test "a number that begins with a year doesn't surely end a range of items" {
  expect read("1987.12.1 to 1987012003.jpg") == "1987.12.1 to 1987012003?"
  expect read("1987.12.1 to 198712_3.jpg") == "1987.12.1 to 198712?"
  expect read("1987.12.3 to 2019 exhibition.jpg") == "1987.12.3 to 2019?"
  expect read("1987.12.1590 to 1610.jpg") == "1987.12.1590 to 1610"
}

test "a range doesn't cross gifts" {
  expect read("1987.12.3-1987.13.5.jpg") == "1987.12.3 | 1987.13.5"
}

test "a year of two digits could be in any century" {
  expect read(each("87.12.3a.jpg", "acc 87_012_003a_1.jpg"))
    == "1687.12.3a | 1787.12.3a | 1887.12.3a | 1987.12.3a | 2087.12.3a"
  expect read(each("IMG_0042_87_12_3.jpg", "7.12.3.jpg")) == ""
}

test "a counter before a full number isn't a year" {
  expect read("04_1987.12.3.jpg") == "1987.12.3"
}

test "a date beside a number is only a date" {
  path = each(
    "2019-04-12_1987.12.3",
    "1987.12.3-2019-04-12",
    "1987/12_3 2019-04-12",
    "1987.12.3/2019-04-12",
  )
  expect read("{path}.jpg") == "1987.12.3"
  expect read("2019-04-12/IMG_0001.jpg") == ""
}

test "a date alone is a doubtful number" {
  expect read(each("2019-04-12.jpg", "2019.04.12.jpg", "2019/2019-04-12 12.05.03.jpg"))
    == "2019.4.12?"
  expect read("2019.11.02.jpg") == "2019.11.2?"
  expect read("2019_11_12.jpg") == "2019.11.12?"
}

test "what can't be a file's date is a number" {
  separator = each("-", "_", ".")
  expect read("1987-12-10".replace("-", separator) + ".jpg") == "1987.12.10"
  expect read("1989-04-12".replace("-", separator) + ".jpg") == "1989.4.12"
  expect read("2019-02-30".replace("-", separator) + ".jpg") == "2019.2.30"
  name = each("2019-4-12", "2019-004-012", "2019-04 12", "2019 04 12", "2019--04--12")
  expect read(name.replace("-", separator) + ".jpg") == "2019.4.12"
  expect read(each("2019.04_12.jpg", "2019_04-12.jpg")) == "2019.4.12"
}

test "digits with no separators are cut in every way" {
  expect read("1987111.jpg") == "1987.1.11 | 1987.11.1"
  expect read("198712_3.jpg") == "1987.1.2 | 1987.12.3"
  expect read("198711-10.jpg") == "1987.1.1 | 1987.1.1 to 10? | 1987.11.10"
  expect read("1987110.jpg") == "1987.1.10"
  expect read("1987012003a.jpg") == "1987.1.2003a | 1987.12.3a | 1987.120.3a | 1987.1200.3a"
}

test "five digits aren't a year and a gift, so they begin no range" {
  expect read("19874_12.jpg") == ""
  expect read("19874_12a-1987.4.12c/front.jpg") == "1987.4.12c"
}

test "a camera's timestamp gives no credit" {
  expect read("20190412_201512.jpg") == "2019.4.12? | 2019.41.2? | 2019.412.201512?"
  expect read("IMG_20190412_201512.jpg") == ""
  expect read("20190412_1987.12.3.jpg") == "1987.12.3"
}

test "b&w and x-ray are read as front is, wherever they stand apart" {
  for label in ["b&w", "B&W", "b+w", "x-ray", "X-Ray", "x–ray", "x_ray", "x ray"] {
    for gap in [" ", "_", "-", ".", "-.", ", ", "+", " (", " to ", " and "] {
      for number in ["1987.12.3", "1987.12.3a", "87_12_3_a-c", "1987/12.3aa", "1987.12.1, 2"] {
        for ending in ["", "2", " 2", "-z", ", 4", "/1"] {
          expect read("{number}{gap}{label}{ending}.jpg") == read("{number}{gap}front{ending}.jpg")
        }
      }

      expect read("{label}{gap}1987.12.3.jpg") == "1987.12.3"
    }
  }
}

test "attached to the item, the b of b&w and the x of x-ray are parts" {
  expect read(each("1987.12.3b&w.jpg", "1987.12.3b+w.jpg")) == "1987.12.3b + 1987.12.3w"
  expect read(each("1987.12.3x-ray.jpg", "1987.12.3x ray.jpg")) == "1987.12.3x"
}

test "letters that are only like b&w or x-ray are parts" {
  expect read("1987.12.3 {each("b & w", "b,w", "b and w")}.jpg") == "1987.12.3b + 1987.12.3w"
  expect read("1987.12.3 b&ww.jpg") == "1987.12.3b + 1987.12.3ww"
  expect read("1987.12.3 x{each("", "-rays", ".ray", " and ray")}.jpg") == "1987.12.3x"
  expect read("1987.12.3a-v.jpg") == "1987.12.3a-v"
}

test "a number between a comma and a word may begin a caption" {
  caption = each(
    "10 cm scale",
    " 010_cm",
    "10-inch rule",
    "10 (front)",
    "10, front",
    "10 to scale",
    "10 v2",
    "10 b&w",
    "10 détails, 4",
  )
  expect read("1987.12.1, {caption}.jpg") == "1987.12.1 [1987.12.10]"
}

test "a caption may follow any list or range" {
  expect read("1987.12.3a-c, 2 of 3.jpg") == "1987.12.3a-c [1987.12.2]"
  expect read("1987.12.1, 2, 3 of 3.jpg") == "1987.12.1 + 1987.12.2 [1987.12.3]"
  expect read("1987.12.1+1990.1.2, 3 May/a.jpg") == "1987.12.1 + 1990.1.2? [1990.1.3]"
  expect read("1987.12.1-3, 10 cm.jpg") == "1987.12.1 | 1987.12.1 to 3? [1987.12.10]"
}

test "other numbers in a list are items" {
  rest = each(", 2", ", 2 (3)", ",2 front", "+2 front", " and 2 front", ", 1987.12.2 front")
  expect read("1987.12.1{rest}.jpg") == "1987.12.1 + 1987.12.2"
  expect read("1987.12.1, {each("2b", "2 b", "2 (b)")} front.jpg") == "1987.12.1 + 1987.12.2b"
  expect read("1987.12.1, 2 to 4 front.jpg") == "1987.12.1 + 1987.12.2 to 4"
  expect read("1987.12.1, 2 and 4 front.jpg") == "1987.12.1 + 1987.12.2 + 1987.12.4"
}

// The spans of this object among the path's readings.
fn spans_of(path: Str, gift: Int, item: Int) -> Set<List<Text>> {
  object = Number { year: 1987, gift, item }
  Set.of(
    readings(path)
      .filter(reading => reading.doubt is none and reading.spans[0].first().object() == object)
      .map(reading => reading.spans.map(span => "{span}"))
  )
}

type Item = Int where 1 <= it <= 120
type Letter = Int where 1 <= it <= 25

// The gift has three digits, so that no spelling is a date.
test "a range of parts is the same however its end is written" (
  item: Item,
  from: Letter,
  to: Letter,
) {
  first = numbers.part_letters(min(from, to))
  last = numbers.part_letters(max(from, to) + 1)
  joint = each("-", " - ", "-.", " to ", "_thru_")
  before_part = each("", "_")
  for start in in_a_path(123, item) {
    // Whatever a file's name can begin with can also end the range.
    for end in in_a_path(123, item).map(path => copy path.cut_last('/').1 else path) {
      path = "{start}{before_part}{first}{joint}{end}{before_part}{last}.jpg"
      expect spans_of(path, 123, item) == Set.of<List<Text>>([["1987.123.{item}{first}-{last}"]])
    }
  }
}

test "another number never ends a range of parts" (item: Item) {
  others = [item * 10, item + 1, item + 100].flat_map(
    other => in_a_name(123, other) + ["{other}", "123.{other}"]
  )
  for end in others + in_a_name(124, item) + ["124.{item}", "1988.123.{item}", "88.123.{item}"] {
    expect spans_of("1987.123.{item}a-{end}c.jpg", 123, item)
      == Set.of<List<Text>>([["1987.123.{item}a"]])
  }
}

test "a range that repeats its number goes on as any other does" {
  expect read("1987.12.3a-3c,e to 3g+4.jpg") == "1987.12.3a-c + 1987.12.3e-g + 1987.12.4"
  expect read("1987.12.1+3aa-1987.12.3ab.jpg") == "1987.12.1 + 1987.12.3aa-ab"
  expect read("1987.12.3a-1987.12.3c, 2 of 3/front.jpg") == "1987.12.3a-c? [1987.12.2]"
  expect read("87.12.3a-1987.12.3c.jpg") == "1987.12.3a-c"
  expect read("1987/12.3a-1987.12.3c was 1950.1.1.jpg") == "1987.12.3a-c | 1950.1.1"
}

test "a range of parts may repeat the gift and item, as the name has them" {
  expect read("1987/12.3a-12.3c.jpg") == "1987.12.3a-c"
}

test "a repeated item makes no range without a later part" {
  ending = each("3", "3a", "3b", "3x4", "3_v2", "3 x-ray", "3 front", "3, c")
  expect read("1987.12.3b-{ending}.jpg") == "1987.12.3b"
  expect read("1987.12.3b-3rd.jpg") == "1987.12.3b [1987.12.3c-rd]"
  expect read("1987.12.3a_3c.jpg") == "1987.12.3a"
  expect read("1987.12.3c-1987.12.3a.jpg") == "1987.12.3c | 1987.12.3a"
  expect read("1987/12.3c-1987.12.3a.jpg") == "1987.12.3c | 1987.12.3a"
}

test "a repeated item ends a range only in the cut that has that item" {
  expect read("1987111a to 011c.jpg") == "1987.1.11a-c | 1987.11.1a"
}

test "a date doesn't end a range of parts" {
  expect read("2019.4.12a-2019.04.12c.jpg") == "2019.4.12a"
}

test "a letter that has a full number after it isn't a part of the number before it" {
  expect read("1987.12.3 c1950.1.1.jpg") == "1987.12.3 | 1950.1.1?"
  expect read("1987/12.3 c1950.1.1.jpg") == "1987.12.3 | 1950.1.1?"
  expect read("1987.12/3a-L1950.1.1.jpg") == "1987.12.3a | 1950.1.1?"
  expect read("1987/12.3c1950.1.1.jpg") == "1987.12.3c | 1950.1.1?"
}

test "a date after a list or a range of items is ignored too" {
  date = each("2019_04_12", "2019-04-12", "20190412")
  expect read("1987_12_1_to_3_{date}.jpg") == "1987.12.1 to 3"
  expect read("1987_12_1+3_{date}.jpg") == "1987.12.1 + 1987.12.3"
  expect read("1987_12_1, 3_{date}.jpg") == "1987.12.1 + 1987.12.3"
}

test "a date doesn't hide a caption's word" {
  expect read("1987.12.1, 10{each(" ", ".")}2019-04-12 scale.jpg") == "1987.12.1 [1987.12.10]"
}

test "a year has just four digits" { expect read("01987.12.3.jpg") == "" }

test "each word for a range makes one" {
  expect read("1987.12.3a {each("to", "thru", "Through")} c.jpg") == "1987.12.3a-c"
}

test "a full number ends a range of items only later in the same gift" {
  expect read("1987.12.1-1988.12.5.jpg") == "1987.12.1 | 1988.12.5"
  expect read("1987.12.10-1987.12.1.jpg") == "1987.12.10 | 1987.12.1"
}

test "a full number after a shorter form is its rival, unless it ends a range of parts" {
  expect read("1987/12.3a-1987.12.3a.jpg") == "1987.12.3a | 1987.12.3a"
  expect read("1987/12.3c+4a-1987.12.3c.jpg") == "1987.12.3c + 1987.12.4a | 1987.12.3c"
  expect read("1987/12.3a-c+1987.12.3c.jpg") == "1987.12.3a-c | 1987.12.3c"
  expect read("1987/12.3 and 1990.1.2.jpg") == "1987.12.3 | 1990.1.2"
  expect read("1987/12.1-1987.12.3.jpg") == "1987.12.1 | 1987.12.3"
}

test "a letter in brackets after a part isn't another part" {
  expect read("1987.12.3a (c).jpg") == "1987.12.3a"
}

test "a list of parts may be in any order" {
  expect read("1987.12.3c,a.jpg") == "1987.12.3c + 1987.12.3a"
}

test "a later item in a list may have a run of parts" {
  expect read("1987.12.1+3abc.jpg") == "1987.12.1 + 1987.12.3a + 1987.12.3b + 1987.12.3c"
}

test "a number that only one habit lists isn't a rival too" {
  expect read("1987.12.3ab-ad+1990.1.2.jpg")
    == "1987.12.3a + 1987.12.3b [1987.12.3c-ad] | 1987.12.3ab-ad + 1990.1.2"
  expect read("1987.12.3ab-c+1990.1.2.jpg") == "1987.12.3a + 1987.12.3b-c + 1990.1.2 | 1987.12.3ab"
}

test "digits that aren't set off as one number don't end a range of parts" {
  expect read("1987.12.3a-{each("198712(3", "87(12.3", "87.12(3")}c.jpg") == "1987.12.3a"
}

test "two different letters don't end a range that began at z or before" {
  expect read("1987.12.3a-ab.jpg") == "1987.12.3a [1987.12.3b-ab]"
  expect read("1987.12.3a-z,aa-af.jpg") == "1987.12.3a-z + 1987.12.3aa-af"
}

test "a part isn't lost beside a dash or a space that was pasted from a document" {
  expect read("1987.12.3a{each("\u{2011}", "—")}c.jpg") == "1987.12.3a-c"
  expect read("1987.12.3b{each("\u{a0}", "\u{3000}", "—")}lid.jpg") == "1987.12.3b"
  expect read("1987.12.1\u{2011}10.jpg") == "1987.12.1 | 1987.12.1 to 10?"
  expect read("1987.12.3 d’après.jpg") == "1987.12.3"
}
