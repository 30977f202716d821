fn listing(text: Str, store: [Str] = []) -> List<Text> {
  parse(text, path => store.has(path)).all.map(ruling => "{ruling.path}: {ruling.text}")
}

fn problems(text: Str) -> List<Text> {
  _ = parse(text, _ => false) catch e { return e.problems }
  []
}

test "a spreadsheet's export is read, without its other columns and its blank rulings" {
  expect listing(
    "\u{feff}Note; RULING ;note;Path\r\nx; Ignore ;y; events/ \r\n;;;\r\nx; ;y;a.jpg\r\n"
  ) == ["events/: Ignore"]
}

test "a path keeps the spaces around it only if the store has it so" {
  text = "path,ruling\n a.jpg,ignore\n scans/,ignore\n'=a ,ignore\n"
  expect listing(text) == ["a.jpg: ignore", "scans/: ignore", "=a: ignore"]
  expect listing(text, [" a.jpg", "a.jpg", " scans", "=a "])
    == [" a.jpg: ignore", " scans/: ignore", "=a : ignore"]
}

test "a path loses only an apostrophe that the CSV report would have added" {
  expect listing("path,ruling\n{each("=a", "'=a")},ignore\n") == ["=a: ignore"]
  expect listing("path,ruling\n{each("'87 gifts", "''87 gifts")},ignore\n") == ["'87 gifts: ignore"]
}

test "any text can be a path" (cell: Text) { _ = path_in(cell, _ => false) }

test "a path comes back whole from the CSV report, whatever marks it has" {
  marks: List<Str> = ["", "'", "=", "-", ",", "\"", " ", "1", "a"]
  for path in marks.flat_map(a => marks.flat_map(b => marks.map(c => "{a}{b}{c}"))) {
    var sheet = csv.Writer.for_people(',')
    sheet.write_row(["path", path])
    expect path_in(csv.rows(sheet.take_text(), ',')[0][1], _ => true) == path
    _ = path_in(path, _ => false)
  }
}

test "a file that has no rulings' columns is refused" {
  expect problems(each("", "ruling\n")) == ["the first row has to name a column \"path\""]
  expect problems("path\n") == ["the first row has to name a column \"ruling\""]
  expect problems("path,ruling,Path\n") == ["line 1: two columns have the same name"]
  expect problems("path,ruling\na.jpg\n")
    == ["line 2: a row has a different number of cells than the header"]
}

test "every line that has a problem is named" {
  expect problems("path,ruling\na,ignore\n ,ignore\nb,ignore\nc,ignored\na/,ignore\nb,\n") == [
    "line 2: \"a\" has another ruling, and only patterns can share a path",
    "line 3: the ruling has no path",
    "line 5: \"ignored\" isn't {kinds}",
    "line 6: \"a/\" has another ruling, and only patterns can share a path",
  ]
}

fn spans_in(ruling: Str) -> Text? {
  :numbers(spans) = (try read_kind(ruling)) else return none
  spans.map(span => "{span}").join(" + ")
}

test "numbers are written as in the catalog, or as a range of items" {
  expect spans_in(each("1987.12.10", "1987.012.010")) == "1987.12.10"
  expect spans_in(each("1987.12.3AB", "1987.12.3.ab", "1987.12.3 ab")) == "1987.12.3ab"
  expect spans_in(each("1987.12.3a-c,e", "1987.12.3 a - c, e")) == "1987.12.3a-c + 1987.12.3e"
  expect spans_in(each("1987.12.1 to 10", "1987.12.001  TO  010")) == "1987.12.1 to 10"
}

test "a ruling's numbers are put in order, once each" {
  expect spans_in("1987.12.10+1987.12.2 to 4 + 1950.1.1b + 1987.12.010")
    == "1950.1.1b + 1987.12.2 to 4 + 1987.12.10"
}

test "numbers in any other form aren't a ruling" {
  expect read_kind(
    each(
      "87.12.3",
      "1987_12_3",
      "1987.12.1-3",
      "1987.12.1+2",
      "1987.12.1 +",
      "1987.12.3 front",
      "1987.12.1, 1987.12.2",
      "1987.12.5 to 1",
      "1987.12.5 to 5",
      "1987.12.1a to 5",
      "1987.12.1 to 5a",
      "1987.12.1 to 1987.12.5",
      "1987.12.3c-a",
      "1987.12.1, or 1987.12.2",
      "1987.12.1 + ignore",
    )
  ) is none
}

test "any text can be tried as a ruling" (text: Text) { _ = read_kind(text) }

test "rulings share a path only if they're all patterns" {
  forms: List<Str> = ["ignore", "1987.12.1", `{year}.{gift}.{item}`, `{year}_{gift}_{item}`]
  chosen = [each(0..4), each(0..4), each(0..4)]
  text = "path,ruling\n.,{forms[chosen[0]]}\n./,{forms[chosen[1]]}\n.,{forms[chosen[2]]}\n"
  expect problems(text).map(problem => copy problem.cut(':').0)
    == if chosen.all(at => at >= 2) { [] } else { ["line 2", "line 3", "line 4"] }
}

test "a mistyped pattern is named, and not the good ones beside it" {
  expect problems("path,ruling\n.,\{year}.\{gift}.\{item}\n.,\{year}.\{gift}\n")
    == ["line 3: \"\{year}.\{gift}\" isn't {kinds}"]
}
