// Reads the rulings from CSV. Any doubt about one stops the survey, as it does in the catalog.
import csv
import ./catalog_file
import ./numbers { Span }
import ./patterns { Pattern }
import ./rulings { Kind, Ruling, Rulings }
import ./sheets { InvalidSheet, Sheet }

data Row { line: Int, path: Text, text: Text, kind: Kind? }

pub fn parse(text: Str, is_in_store: fn(Str) -> Bool) -> Rulings {
  sheets.read(text, ["path", "ruling"], [], sheet => from_sheet(sheet, is_in_store))
}

fn from_sheet(sheet: Sheet, is_in_store: fn(Str) -> Bool) -> Rulings {
  var rows = List<Row>()
  sheet.for_each_row((line, cells) => {
    written = cells[1].trim()
    if written.is_empty() { return }
    path = path_in(cells[0], is_in_store)
    rows.push(Row { line, path, text: written, kind: read_kind(written) })
  })

  Rulings.new(from_rows(rows))
}

// A cell may have spaces around it. But so may a real name, and its ruling mustn't go to the name
// that lacks them.
fn path_in(cell: Str, is_in_store: fn(Str) -> Bool) -> Text {
  exact = unescaped(cell)
  is_meant = cell == cell.trim() or is_in_store(exact.trim_suffix("/"))
  if is_meant { exact } else { unescaped(cell.trim()) }
}

// Takes off the ' that the CSV report puts before what could be a formula. The library would also
// take it off "'87 gifts", which isn't how the report writes "87 gifts".
fn unescaped(cell: Str) -> Text {
  plain = csv.unescape_formula(cell)
  if plain == cell { return plain }
  var sheet = csv.Writer.for_people(',')
  sheet.write_row([plain])
  rows = csv.rows(sheet.take_text(), ',') catch _ { panic("what's written can be read") }
  if rows[0][0] == cell { plain } else { cell }
}

const kinds = `"ignore", numbers like 1987.12.3a + 1987.12.4 to 6, or a pattern that has {year}, {gift} and {item} once each`

fn from_rows(rows: [Row]) -> List<Ruling> {
  // No ruling is dropped or moved.
  claim if succeeds {
    result.size == rows.size and every at, row in rows {
      result[at].path == row.path and result[at].text == row.text and result[at].kind == row.kind
    }
  }

  crowded = crowded_places(rows)
  var all = List<Ruling>(), problems = List<Text>()
  for at, row in rows {
    invariant if problems.is_empty() {
      all.size == at and every before, earlier in rows[..at] {
        all[before].path == earlier.path
          and all[before].text == earlier.text
          and all[before].kind == earlier.kind
      }
    }

    if row.path.is_empty() {
      problems.push("line {row.line}: the ruling has no path")
    } else if row.kind is some(kind) {
      all.push(Ruling { path: row.path, text: row.text, kind })
      if crowded.has(rulings.place_of(row.path)) {
        problems.push(
          "line {row.line}: \"{row.path}\" has another ruling, and only patterns can share a path"
        )
      }
    } else {
      problems.push("line {row.line}: \"{row.text}\" isn't {kinds}")
    }
  }

  if not problems.is_empty() { fail InvalidSheet { problems } }
  all
}

// Returns the places that have an ignore or numbers, and any other row as well.
fn crowded_places(rows: [Row]) -> Set<Text> {
  var row_counts = Map<Text, Int>()
  for row in rows { row_counts.increment(rulings.place_of(row.path)) }

  outright = rows.filter(row => row.kind is some(:ignore | :numbers(_)))
  Set.of(
    outright.map(row => rulings.place_of(row.path)).filter(place => row_counts.get(place) != 1)
  )
}

fn read_kind(text: Str) -> Kind? {
  lowered = text.lower_ascii()
  if lowered == "ignore" { return :ignore }
  if Pattern.read(text) is some(pattern) { return :pattern(pattern) }
  :numbers(try read_list(lowered))
}

// Reads a list such as "1987.12.3a-c + 1987.12.4 to 6", and puts it in numerical order.
fn read_list(text: Str) -> List<Span>? {
  var spans = List<Span>()
  for piece in text.split('+') {
    number = piece.trim()
    spans.append(catalog_file.read_spans(number) else [try read_item_range(number)])
  }

  spans.sort_by(span => (span.first(), span.last()))
  spans.dedup()
  spans
}

fn read_item_range(text: Str) -> Span? {
  (start, some(end)) = text.cut_text(" to ") else return none
  [first] = (try catalog_file.read_spans(start.trim())) else return none
  last_item = try end.trim().parse_digits(10)
  if first.last_part != numbers.whole or last_item <= first.first_item { return none }
  Span { ..first, last_item }
}
