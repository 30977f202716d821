// Reads the rulings from CSV. Any doubt about one stops the survey, as it does in the catalog.
import csv
import ./catalog_file
import ./numbers { Span }
import ./rulings { Kind, Ruling, Rulings }
import ./sheets { InvalidSheet }

data Row { line: Int, path: Text, text: Text }

pub fn parse(text: Str, is_in_store: fn(Str) -> Bool) -> Rulings {
  var rows = List<Row>()
  sheets.for_each_row(text, ["path", "ruling"], [], (line, cells) => {
    if not cells[1].is_blank() {
      rows.push(Row { line, path: path_in(cells[0], is_in_store), text: cells[1].trim() })
    }
  })

  Rulings.new(from_rows(rows))
}

// A cell may have spaces around it. But so may a real name, and its ruling mustn't go to the name
// that lacks them.
fn path_in(cell: Str, is_in_store: fn(Str) -> Bool) -> Text {
  exact = unescaped(cell)
  is_meant = cell == cell.trim() or is_in_store(exact.trim_suffix("/"))
  if is_meant { exact } else { unescaped(cell.trim()) }
}

// Takes off the ' that the CSV report puts before what could be a formula. The library would also
// take it off "'87 gifts", which isn't how the report writes "87 gifts".
fn unescaped(cell: Str) -> Text {
  plain = csv.unescape_formula(cell)
  if plain == cell { return plain }
  var sheet = csv.Writer.for_people(',')
  sheet.write_row([plain])
  rows = csv.rows(sheet.take_text(), ',') catch _ { panic("what's written can be read") }
  if rows[0][0] == cell { plain } else { cell }
}

fn from_rows(rows: [Row]) -> List<Ruling> {
  var row_counts = Map<Text, Int>()
  for row in rows { row_counts.increment(rulings.place_of(row.path)) }

  var all = List<Ruling>(), problems = List<Text>()
  for row in rows {
    if row.path.is_empty() {
      problems.push("line {row.line}: the ruling has no path")
    } else if read_kind(row.text) is some(kind) {
      all.push(Ruling { path: row.path, text: row.text, kind })
      if row_counts.get(rulings.place_of(row.path)) != 1 {
        problems.push("line {row.line}: \"{row.path}\" has more than one ruling")
      }
    } else {
      problems.push(
        "line {row.line}: \"{row.text}\" isn't \"ignore\" or numbers like 1987.12.3a + 1987.12.4 to 6"
      )
    }
  }

  if not problems.is_empty() { fail InvalidSheet { problems } }
  all
}

fn read_kind(text: Str) -> Kind? {
  lowered = text.lower_ascii()
  if lowered == "ignore" { return :ignore }
  :numbers(try read_numbers(lowered))
}

// Reads a list such as "1987.12.3a-c + 1987.12.4 to 6", and puts it in numerical order.
fn read_numbers(text: Str) -> List<Span>? {
  var spans = List<Span>()
  for piece in text.split('+') {
    number = piece.trim()
    spans.append(catalog_file.read_spans(number) else [try read_item_range(number)])
  }

  spans.sort_by(span => (span.first(), span.last()))
  spans.dedup()
  spans
}

fn read_item_range(text: Str) -> Span? {
  (start, some(end)) = text.cut_text(" to ") else return none
  [first] = (try catalog_file.read_spans(start.trim())) else return none
  last_item = try end.trim().parse_digits(10)
  if first.last_part != numbers.whole or last_item <= first.first_item { return none }
  Span { ..first, last_item }
}
