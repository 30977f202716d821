// However a path is written, it gives no credit to what its photographer can't have meant.
import ./helpers { credited, in_a_name, in_a_path, survey_of }
import ./numbers { Number }

type Small = Int where 1 <= it <= 30

test "two numbers credit nothing beyond them, however each is written" (
  gift: Small,
  item: Small,
  step: Small,
) {
  listed = List.filled_by(100, at => Number { year: 1987, gift, item: at + 1 })
  last = item + step
  for first in in_a_path(gift, item) {
    for second in in_a_name(gift, last) + ["{gift}.{last}"] {
      for joint in ["+", ", ", " and "] {
        path = "{first}{joint}{second}.jpg"
        expect (
          path,
          credited(path, listed).filter(each => each.item != item and each.item != last),
        ) == (path, [])
      }

      for joint in [" to ", "-.", "-"] {
        path = "{first}{joint}{second}.jpg"
        expect (path, credited(path, listed).filter(each => not item <= each.item <= last))
          == (path, [])
      }
    }
  }
}

test "filing a picture in a subfolder gives no new credit" (
  gift: Small,
  item: Small,
  view: Small,
  lists_item: Bool,
) {
  lookalike = Number { year: 1987, gift: item, item: view }
  listed = Set.of([lookalike, Number { year: 1987, gift, item: item + Int(not lists_item) }]).keys()
  folders = ["1987", "1987.{gift}", "1987/{gift}", "Gift 1987_0{gift}", "1987/1987.{gift}.{item}"]
  for folder in folders {
    for name in ["{item}", "{item}_{view}", "{item}-{view}", "0{item}.0{view} front", "front"] {
      before = credited("{folder}/{name}.jpg", listed)
      for subfolder in ["tiff", "web/small", "box 4", "300dpi", "2019-04-12", "scans 2019/04-12"] {
        path = "{folder}/{subfolder}/{name}.jpg"
        expect (path, credited(path, listed).filter(each => not before.has(each))) == (path, [])
      }
    }
  }
}

test "a numbered view credits only its object, wherever the folders cut the number" (
  gift: Small,
  item: Small,
  view: Small,
) {
  object = Number { year: 1987, gift, item }
  values = [gift, item, view]
  listed = Set.of(values.flat_map(first => values.map(second => Number {
    year: 1987,
    gift: first,
    item: second,
  }))).keys()

  marks = ["/", ".", "_", "-", " "]
  for first in marks {
    for second in marks {
      for third in marks {
        path = "1987{first}{gift}{second}{item}{third}{view}.jpg"
        expect (path, credited(path, listed).filter(each => each != object)) == (path, [])
      }
    }
  }
}

type Year = Int where 1900 <= it <= 2030
type Length = Int where 1 <= it <= 9

test "a folder for several years never decides the year" (first: Year, length: Length) {
  last = first + length
  listed = List.filled_by(length + 1, at => Number { year: first + at, gift: 123, item: 3 })
  short = (last % 100).zero_pad(2)
  ends = ["{last}", short, "'{short}", "’{short}", "present", "Present", "PRESENT day", "onwards"]
  periods = ["{first}s", "{first}'s", "{first}’s", "{first} onwards", "{first}_Onwards"]
    + ["-", "–", " - ", " to ", "_thru_"].flat_map(joint => ends.map(end => "{first}{joint}{end}"))
  for period in periods {
    for rest in ["123.3", "123/3", "web/123_3"] {
      expect (period, credited("Gifts {period}/{rest}.jpg", listed)) == (period, [])
      expect (period, credited("{period}/{last}/{rest}.jpg", listed)) == (period, [listed[length]])
    }
  }
}

test "a listed part that a name spells gets credit, or the name is reported" {
  part = each(2..=702)  // These are b to zz.
  letters = numbers.part_letters(part)
  if letters == "to" { return }  // That word joins a range, and nobody has 535 parts.
  listed = List.filled_by(part + 1, each => Number { year: 1987, gift: 12, item: 3, part: each })
  for before in ["", "_", " (", "a-", "a to ", "a-3", "a-1987.12.3", "a,", "a and ", "a-c+"] {
    path = "1987.12.3{before}{letters}.jpg"
    survey = survey_of(listed, [(path, 1)])
    is_credited = survey.view_counts()[part] > 0
    expect (path, is_credited or not survey.ambiguous.is_empty()) == (path, true)
  }
}

// Items 1 to 3 of a gift, and parts a to c of the first.
const tea_set: List<Number> = [(1, 0), (1, 1), (1, 2), (1, 3), (2, 0), (3, 0)].map(
  ((item, part)) => Number { year: 1987, gift: 12, item, part }
)

// Each catalog that has some of those. One that lists a part lists its object too.
fn each_catalog() -> List<Number> {
  chosen = tea_set.filter(_ => each(false, true))
  Set.of(chosen + chosen.map(number => number.object())).keys()
}

// Each way to go on from item 1 to more items, or to several of its parts.
const several: List<Text> = [
  " to 3", "-3", "-.3", "-1987.12.3", "+2", ", 2, 3", " and 1987.12.3", "+1a", "a-c", " a to c",
  "a-1c", "a-1987.12.1c", "a,c", "abc", "ab", "_a_c", "a & 2",
]

test "a folder for several things credits none, whatever is listed" {
  listed = each_catalog()
  for ending in several {
    for folder in ["1987.12.1{ending}", "1987/Set 1987_012_001{ending} front"] {
      for name in ["front", "2", "b", "IMG_0042", "2019-04-12", "87.12.1", "12_1", "tiff/12_1"] {
        path = "{folder}/{name}.jpg"
        expect (path, credited(path, listed)) == (path, [])
      }

      // An image that has its own number in full doesn't need the folder.
      for number in listed {
        expect credited("{folder}/{number}.jpg", listed) == credited("{number}.jpg", listed)
      }
    }
  }
}

test "a folder for a range of parts credits none, however its ends are written" (
  gift: Small,
  item: Small,
) {
  listed = List.filled_by(4, part => Number { year: 1987, gift, item, part })
  for first in in_a_path(gift, item) {
    for last in in_a_name(gift, item) {
      path = "{first}a-{last}c/front.jpg"
      expect (path, credited(path, listed)) == (path, [])
    }
  }
}

// Each path has item 1 in a shorter form, and a place for a number in full.
const short_and_full: List<Text> = [
  "1987.12/01_FULL", "1987/12/1 FULL", "1987/12.1, FULL", "87.12.1 and FULL", "1987012001 FULL",
  "1987/FULL/12_1", "1987/FULL/tiff/12_1", "FULL/87.12.1", "FULL/198712_1",
]

test "taking a full number out of the catalog gives nothing else credit" (
  gift: Small,
  item: Small,
) {
  set_time_limit(120s)
  full = Number { year: 1987, gift, item: item + 1 }
  others = each_catalog().filter(number => number.object() != full)
  for written in ["{full}", "1987_0{gift}_0{full.item} back", "L{full}", "{full}-3", "{full}b"] {
    listed = others + [full, Number { ..full, part: 2 }]
    for form in short_and_full {
      path = "{form.replace("FULL", written)}.jpg"
      before = credited(path, listed)
      expect (path, credited(path, others).filter(number => not before.has(number))) == (path, [])
    }
  }
}

test "a counter gets no credit through a full number's doubtful range or list" {
  path = "1987.12/03_1987.12.2{each("-3", "+3.1", " to 2019")}.jpg"
  expect credited(path, [Number { year: 1987, gift: 12, item: 3 }]) == []
}

test "a view that looks like a gift and an item credits only the object whose folder it's in" (
  gift: Small,
  item: Small,
  first: Small,
  second: Small,
) {
  object = Number { year: 1987, gift, item }
  lookalike = Number { year: 1987, gift: first, item: second }
  listed = Set.of([object, Number { ..object, part: 1 }, lookalike]).keys()
  for start in ["1987", "Gifts 1987", "1987/1987"] {
    for mark in [".", "_0", "-", " "] {
      for year_mark in ["/", mark] {
        for ending in ["", "a", " teapot", " to 40", "/tiff", "/web/small"] {
          path = "{start}{year_mark}{gift}{mark}{item}{ending}/{first}_{second}.jpg"
          expect (path, credited(path, listed).filter(each => each.object() != object))
            == (path, [])
        }
      }
    }
  }
}

test "a caption takes a name's credit away just when it could add an item" {
  listed = each_catalog()
  for ending in ["", "a", "e", " to 2"] + several {
    for start in ["1987.12.1", "87_12_1", "1987.12/1"] {
      before = credited("{start}{ending}.jpg", listed)
      for item in 1..=4 {
        object = Number { year: 1987, gift: 12, item }
        path = "{start}{ending}, {item} of 4.jpg"
        could_add = listed.has(object) and not before.has(object)
        expect (path, credited(path, listed)) == (path, if could_add { [] } else { copy before })
      }
    }
  }
}

// Ways to name a gift's folder in a year's, with more than its number.
fn with_words(gift: Int) -> List<Text> {
  donors = ["Smith", "J. Smith, 3 boxes", "Émile", "and Jones", "b", "Smith 2019-04-12"]
  ["{gift}", "0{gift}", "Gift {gift}", "GIFT_0{gift}", "gift{gift}", "Gift #{gift}"].flat_map(
    start => [" ", "_", "-", ". ", ", ", " (", " – "].flat_map(
      mark => donors.map(donor => "{start}{mark}{donor}")
    )
  ) + ["Gift {gift}", "gift{gift}", "Gift-0{gift}"]
}

test "a numbered view credits only its object, whatever words are on the folders around it" (
  gift: Small,
  item: Small,
  view: Small,
  other_gift: Small,
) {
  object = Number { year: 1987, gift, item }
  listed = Set.of([object, Number { year: 1987, gift: item, item: view }]).keys()
  for folder in with_words(gift) + ["{gift}"] {
    for below in ["", "/tiff", "/scans 1987/{other_gift} Jones"] {
      path = "Gifts 1987/{folder}{below}/{item}_{view}.jpg"
      expect (path, credited(path, listed).filter(each => each != object)) == (path, [])
    }
  }
}

test "a folder for several gifts never decides the gift" (gift: Small, step: Small, item: Small) {
  last = gift + step
  listed = [gift, last].flat_map(each => List.filled_by(3, part => Number {
    year: 1987,
    gift: each,
    item,
    part,
  }))

  own = Number { year: 1987, gift: last, item }
  for start in ["1987.{gift}", "Gifts 1987_0{gift}", "1987/1987-{gift}", "1987 {gift}"] {
    for joint in ["+", " + ", "&", " & ", ", ", " and ", "_AND_", " to ", "thru", " through "] {
      for end in [
        "{last}",
        "0{last} Smith",
        "{last}, 99",
        "87.{last}",
        "'87.{last}",
        "’87.{last}",
      ] {
        folder = "{start}{joint}{end}"
        for ending in ["", " front", "a", "a-b", " to 99", "+99", ", {item} of 40"] {
          path = "{folder}/0{item}{ending}.jpg"
          expect (path, credited(path, listed)) == (path, [])
        }

        // An image that has its own number in full doesn't need the folder.
        expect credited("{folder}/{own}.jpg", listed) == [own]
      }
    }
  }
}
