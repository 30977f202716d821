// In order: years, spans of years, gifts, full numbers and rivals.
import ./names { read, readings }

test "a folder at any depth may hold the year" {
  folder = each(
    "1987",
    "Gifts 1987",
    "1987 box 4",
    "1987/web",
    "1980s/1987",
    "1980-1989/1987",
    "1987/2019-04-12",
  )
  expect read("{folder}/12_03a.jpg") == "1987.12.3a"
}

test "each year in the path gives a reading" {
  expect read("1987/scans 2019/12.3.jpg") == "1987.12.3 | 2019.12.3"
}

test "a folder's year doesn't override the name's" {
  expect read(each("2019/1987.12.3.jpg", "1950.1.1/1987.12.3.jpg")) == "1987.12.3"
}

test "a camera's counter takes no year from a folder" {
  expect read(
    each("2019/DSC_0012-3.jpg", "2019/04/IMG_0012.jpg", "2019/0012.jpg", "2019/04/12/001.jpg")
  ) == ""
}

test "a loan's folder gives no year" { expect read("L1987/12_3.jpg") == "" }

test "a folder for a decade or a span of years gives no sure year, however it's written" {
  expect read(each("1980's/12.3.jpg", "1980’s/12.3.jpg", "1980-89/12/3.jpg")) == ""
  expect read(each("1980-89/1987/12.3.jpg", "1985-94/1987/12.3.jpg")) == "1987.12.3"
  expect read("1980 to 89/12.3.jpg") == "1980.12.3?"
  expect read("1999-00/12.3.jpg") == "1999.12.3? | 1999.0.12"
}

test "a folder that could be a span of years still gives its gift" {
  expect read("1987-88/3.jpg") == "1987.88.3"
  expect read("1987-88/12.3.jpg") == "1987.12.3? | 1987.88.12"
  expect read("1987-88/scans 2019/12.3.jpg") == "1987.12.3? | 2019.12.3 | 1987.88.12?"
  expect read("1987-12/12.3.jpg") == "1987.12.3 | 1987.12.12"
}

test "a span of years is read in one way, however its end is written" {
  folder = each("1987-'88", "1987 – ’88", "1987 to’88", "1987-Present", "1987 onwards")
  for rest in ["3", "12.3", "12/3", "12 Smith/1_2", "1988/12.3", "1986/12.3", "web/12_3"] {
    expect readings("{folder}/{rest}.jpg") == readings("1987 to '88/{rest}.jpg")
  }
}

test "a span with no last year goes on to 2099" {
  expect read("{each("1987", "2099")} to present/2099/12.3.jpg") == "2099.12.3"
}

test "a year isn't a span just because such a word or an apostrophe follows" {
  folder = each("1987 present", "1987-presentation", "1987 '88", "1987’88", "1987-'86", "1987-’")
  expect read("{folder}/12.3.jpg") == "1987.12.3"
}

test "the innermost folder may hold the gift, or the whole number" {
  expect read(each("1987.12/3.jpg", "1987/012/003_top.jpg", "1987.12.3/front.jpg")) == "1987.12.3"
  expect read("1987/12/1_10.jpg") == "1987.1.10 | 1987.12.1"
  expect read("1987/1987.12.3/1_2.jpg") == "1987.1.2 | 1987.12.3"
}

test "a folder's second number is a gift only if it's set off as one" {
  expect read("1987{each(" (12)", "+12", " to 12")}/3.jpg") == ""
}

test "a numbered folder in a gift's folder isn't another gift" {
  expect read(each("1987.12/1/10.jpg", "1987_012/001/10.jpg", "Gift 1987-12/1/10.jpg")) == ""
  expect read(each("1987/1/10.jpg", "1987 box 12/1/10.jpg")) == "1987.1.10"
  expect read("1987/1990/10.jpg") == ""
}

test "a range in an image's own name is sure, though a folder gives its gift" {
  expect read("1987.12/1 to 3.jpg") == "1987.12.1 to 3"
}

test "a reading in a folder for several gifts keeps the caveat that it has" {
  expect readings("1987.12{each("+", "-.")}13/1-3.jpg").map(reading => reading.doubt)
    == [none, some(Doubt.several_gifts), some(Doubt.view_number)]
  expect readings("1987.12 and 13/tiff/1_2.jpg") == readings("1987.12/tiff/1_2.jpg")
}

test "a folder for several gifts doubts a range that begins in its gift" {
  expect read("1987.12 and 13/3a-1987.12.3c.jpg") == "1987.12.3a-c?"
}

test "a curly apostrophe doesn't hide the word that joins two gifts" {
  expect read("1987.12thru’87.15/1.jpg") == "1987.12.1?"
}

test "a gift that's joined to no number is still just one" {
  ending = each(" Smith and Jones", ", Smith", " to scan", " (13)", ", 2019-04-12", " and ’")
  expect read("1987.12{ending}/1.jpg") == "1987.12.1"
  expect read("1987.12 and 13/1987.12/1.jpg") == "1987.12.1"
}

test "a folder's range of parts may begin in a shorter form, as an image's may" {
  folder = each("87.12.3a-1987.12.3c", "1987/12.3a to 1987.12.3c", "1987.12/3a-1987.12.3c")
  expect read("{folder}/front.jpg") == "1987.12.3a-c?"
}

test "a folder further out still gives a rival to a name that takes its year from a folder" {
  folder = each("1987.12/tiff", "1987/12/web/300dpi", "1987/1987.12.1/web", "1987.3/1987.12/web")
  expect read("{folder}/1_10.jpg") == "1987.1.10 | 1987.12.1?"
}

test "a folder further out gives no number by itself, and no rival to a name's own year" {
  expect read(each("1987.12/tiff/1.jpg", "1987.12.1/tiff/front.jpg")) == ""
  expect read("1987.12/tiff/1987.12.3.jpg") == "1987.12.3"
  expect read("1987.12.3/1987.12.3a/front.jpg") == "1987.12.3a"
}

test "an object's folder in a year's gives a rival, and no number by itself" {
  folder = each("1987/12.3", "Gifts 1987/012_003 teapot/tiff", "1987/12-3/2019-04-12")
  expect read("{folder}/1_2.jpg") == "1987.1.2 | 1987.12.3?"
  expect read("{folder}/{each("front", "1")}.jpg") == ""
  expect read("{folder}/1987.1.2.jpg") == "1987.1.2"
}

test "only a folder that's directly in a year's, and begins with a gift and an item, is an object's" {
  folder = each("web/12.3", "box 12.3", "12 (3)", "1980-1989", "2019-04-12")
  expect read("1987/{folder}/1_2.jpg") == "1987.1.2"
  expect read("1987/12 teapots/1_2.jpg") == "1987.1.2 | 1987.12.1?"
  expect read("1987.12/3.4/1_2.jpg") == "1987.1.2 | 1987.12.1?"
}

test "an object's folder in a year's hides no rival further out" {
  expect read("1987.5/1987/12.3/1_2.jpg") == "1987.1.2 | 1987.12.3? | 1987.5.1?"
  expect read("1987/12.3/1987/04-12/1_2.jpg") == "1987.1.2 | 1987.4.12? | 1987.12.3?"
  expect read("1987.12.3/1987/04-12/tiff/1_2.jpg") == "1987.1.2 | 1987.4.12? | 1987.12.3?"
}

test "an object's folder in a year's is no rival beyond a gift or a full number" {
  expect read("1987/12.3/1987.5/tiff/1_2.jpg") == "1987.1.2 | 1987.5.1?"
  expect read("1987/12.3/1987.12.4/tiff/1_2.jpg") == "1987.1.2 | 1987.12.4?"
}

test "names in a folder that may be a gift are read as they are below that gift's folder" {
  folder =
    each("12 Smith", "012_Smith/web", "12 (3) Smith", "GIFT 12", "gift12", "12+13", "12 to 15")
  for name in ["1", "1_2", "1-3", "12.3a-c", "1_2, 3 of 3", "87.12.3", "1987.12.3", "front"] {
    expect readings("Gifts 1987/{folder}/{name}.jpg") == readings("1987/12/tiff/{name}.jpg")
  }
}

test "other folders with a number and words aren't gifts" {
  folder = each("12x5", "12a Smith", "Smith 12", "Gifts 12", "web/12 Smith", "1980's", "Gift")
  expect read("1987/{folder}/1_2.jpg") == "1987.1.2"
  expect read("1987.5/12 Smith/1_2.jpg") == "1987.1.2 | 1987.5.1?"
}

test "a folder that's read as a year, a date, a gift or an object isn't another gift too" {
  expect read("1987/{each("12 Smith 1990", "Gift 1990")}/1_2.jpg") == "1987.1.2 | 1990.1.2"
  expect read("1987/2019-04-12 gala/1_2.jpg") == "1987.1.2"
  expect read("1987/12 of 1987.5/1_2.jpg") == "1987.1.2 | 1987.5.1"
  expect read("1987/12 3 teapots/1_2.jpg") == "1987.1.2 | 1987.12.3?"
  expect read("1987/12 of 1987.5.3/1_2.jpg") == "1987.1.2 | 1987.5.3"
}

test "a folder that may be a gift hides no rival further out" {
  expect read("1987.5/1987/12 Smith/1_2.jpg") == "1987.1.2 | 1987.12.1? | 1987.5.1?"
  expect read("1987/12 Smith/1987/Gift 5/1_2.jpg") == "1987.1.2 | 1987.5.1? | 1987.12.1?"
}

test "a span with one of its years within it is no gift or object, and hides no rival" {
  expect read("1987.5/1987-88/1988/1_2.jpg") == "1987.1.2 | 1988.1.2 | 1987.5.1?"
  expect read("1987/12.3 of 1990-'91/1990/1_2.jpg") == "1987.1.2 | 1990.1.2"
  expect read("1987/12 Smith 1990-'91/1990/1_2.jpg") == "1987.1.2 | 1990.1.2 | 1987.12.1?"
}

test "a folder further out is read by the folders above it, and not by those within it" {
  expect read("1987-88/3a-1987.88.3c/1988/1_2.jpg") == "1988.1.2 | 1987.88.3a-c?"
}
