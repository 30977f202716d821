fn listing(text: Str) -> List<Text> {
  parse(text).entries.map(entry => copy "{entry.number} {entry.title}".trim_end())
}

fn problems(text: Str) -> List<Text> {
  _ = parse(text) catch e { return e.problems }
  []
}

test "rows come out in numerical order, without their padding" {
  expect listing("number,title\n1987.12.10,Jug\n1987.012.002,Cup\n1950.1.1,Map\n")
    == ["1950.1.1 Map", "1987.12.2 Cup", "1987.12.10 Jug"]
}

test "a spreadsheet's export is read" {
  expect listing("\u{feff}Room; Number ;TITLE\r\n4; 1987.12.3 ;\"Jug; blue\"\r\n;;\r\n")
    == ["1987.12.3 Jug; blue"]
}

test "other columns are ignored, even if two have the same name" {
  expect listing("number,Notes,title,notes\n1987.12.3,chipped,Jug,mended\n") == ["1987.12.3 Jug"]
}

test "a title loses the spaces around it" {
  expect listing("number,title\n1987.12.3,  Jug\n") == ["1987.12.3 Jug"]
}

test "a part brings its object with it" {
  expect listing("number,title\n1987.12.3B,Lid\n") == ["1987.12.3", "1987.12.3b Lid"]
  expect listing("number,title\n1987.12.3.b,Lid\n1987.12.3,Teapot\n")
    == ["1987.12.3 Teapot", "1987.12.3b Lid"]
}

test "a row may list several parts" {
  expect listing("number\n\"1987.12.3 a-c, aa\"\n")
    == ["1987.12.3", "1987.12.3a", "1987.12.3b", "1987.12.3c", "1987.12.3aa"]
}

test "a number in any other form is refused" {
  written = each(
    "",
    "87.12.3",
    "1987.12",
    "1987-12-3",
    "1987.12.3.4",
    "1987.12.3.",
    "1987.12.1-3",
    "1987.12.3lid",
    "1987.12.3c-a",
    "1987.12.3a-a",
    "1987.12.3a-bb",
    "1987.12.3é",
    "L1987.12.3",
    "1987.12.99999999999999999999",
  )
  expect problems("number,title\n{written},Jug\n")
    == ["line 2: \"{written}\" isn't a number like 1987.12.3 or 1987.12.3a"]
}

test "every problem is reported" {
  expect problems("number\n1987.12.3a-b\nx\n1987.12.03b\n") == [
    "line 3: \"x\" isn't a number like 1987.12.3 or 1987.12.3a",
    "line 4: 1987.12.3b is already on line 2",
  ]
}

test "a catalog is refused if it's unclear which cell is the number or the title" {
  expect problems(each("number,Number\n", "title,number,title\n"))
    == ["line 1: two columns have the same name"]
  expect problems("number,title\n{each("1987.12.3a,b,Jug", "1987.12.3")}\n")
    == ["line 2: a row has a different number of cells than the header"]
}

test "a file that isn't a catalog is refused" {
  expect problems(each("", "1987.12.3\n")) == ["the first row has to name a column \"number\""]
  expect problems("number,title\n1987.12.3,\"Jug\n") == ["line 2: a quote isn't closed"]
}

type Letter = Int where 0 <= it < 26

// An object's row has any set of parts, and each stretch of them is written as a range.
test "rows list exactly their parts, with any separator" (objects: List<Set<Letter>>) {
  alphabet = "abcdefghijklmnopqrstuvwxyz"
  separator = each(",", ";", "\t", "|")
  var text = "title{separator}number\n", expected = List<Text>()
  for index, letters in objects {
    number = "1987.12.{index + 1}"
    var pieces = List<Text>(), piece = ""
    expected.push(if letters.is_empty() { "{number} Set {index}" } else { number })
    for at in 0..26 {
      if not letters.any(letter => letter == at) { continue }
      letter = alphabet[at..at + 1]
      expected.push("{number}{letter} Set {index}")
      piece = if piece.is_empty() { letter } else { "{piece[..1]}-{letter}" }
      if not letters.any(next => next == at + 1) { pieces.push(replace(edit piece, "")) }
    }

    text.add("Set {index}{separator}\"{number}{pieces.join(",")}\"\n")
  }

  expect listing(text) == expected
}

test "years run from 1600 to 2099" {
  expect listing("number\n2099.1.1\n1600.1.1\n") == ["1600.1.1", "2099.1.1"]
  expect problems("number\n1599.1.1\n2100.1.1\n").size == 2
}

table Heading | text: Str {
  blank       | ""
  notes       | "notes"
  capitals    | " Notes"
  near_miss   | "old number"
}

test "other columns change nothing, whatever they're called" (others: List<Heading>, at: u8) {
  var header = others.map(other => copy other.text), row = others.map(_ => copy "1950.1.1")
  for (name, cell) in [("title", "Jug"), ("number", "1987.12.3")] {
    position = Int(at) % (header.size + 1)
    header.insert(position, name)
    row.insert(position, cell)
  }

  expect listing("{header.join(",")}\n{row.join(",")}\n") == ["1987.12.3 Jug"]
}

table Mark  | text: Str {
  comma     | ","
  semicolon | ";"
  tab       | "\t"
  bar       | "|"
}

// Words with these marks between them, in quotes if the file's separator is among them.
fn cell_of(marks: [Mark], separator: Mark, is_quoted: Bool) -> Text {
  cell = "a" + marks.map(mark => "{mark.text} b").join("")
  if is_quoted or marks.has(separator) { "\"{cell}\"" } else { cell }
}

test "a catalog is read whatever separators its other cells have" (
  separator: Mark,
  heading: List<Mark>,
  places: List<List<Mark>>,
  is_quoted: Bool,
) {
  var text = ["number", "title", cell_of(heading, separator, is_quoted)].join(separator.text)
  for at, place in places {
    text.add(["\n1987.12.{at}", "Jug", cell_of(place, separator, is_quoted)].join(separator.text))
  }

  expect listing(text) == List.filled_by(places.size, at => "1987.12.{at} Jug")

  // If a row is wrong, that row is named, and not the first.
  expect problems(text + ["\nx", "", ""].join(separator.text))
    == ["line {places.size + 2}: \"x\" isn't a number like 1987.12.3 or 1987.12.3a"]
}

test "a separator that finds the column is passed over if its rows aren't valid" {
  expect listing("number\n1987.12.3a,c\n") == ["1987.12.3", "1987.12.3a", "1987.12.3c"]
  expect listing("number,a,b;number\nx,y,z;1987.12.3\n") == ["1987.12.3"]
}

test "if two separators make a catalog valid, the likelier one is taken" {
  expect listing("number,a;b;number\n1987.12.1,a;b;1987.12.2\n") == ["1987.12.2"]
}

test "if no separator makes a catalog valid, the likeliest one's problems are given" {
  expect problems("number\n1987.12.3,Jug\n")
    == ["line 2: a row has a different number of cells than the header"]
}
