// Reads the catalog from CSV. Unlike a file name, a number here has to be written in the standard
// way, and any doubt about one stops the survey: a row that was skipped could be the one that makes
// a name ambiguous.
import csv
import ./catalog { Catalog, Entry }
import ./numbers { Number, Part }

// Everything that's wrong with the file, so that it can all be mended at once.
pub data InvalidCatalog { problems: List<Text> }

data Row { line: Int, number: Text, title: Text }

pub fn parse(text: Str) -> Catalog {
  rows = read_rows(text) catch csv.ParseError(e) {
    fail InvalidCatalog { problems: ["line {e.line}: {e.kind.message()}"] }
  }

  var entries = List<Entry>(), first_lines = Map<Number, Int>(), problems = List<Text>()
  for row in rows {
    listed = read_numbers(row.number) else {
      problems.push("line {row.line}: \"{row.number}\" isn't a number like 1987.12.3 or 1987.12.3a")
      continue
    }

    for number in listed {
      if first_lines.get(number) is some(line) {
        problems.push("line {row.line}: {number} is already on line {line}")
      } else {
        first_lines[number] = row.line
        entries.push(Entry { number, title: row.title })
      }
    }
  }

  if not problems.is_empty() { fail InvalidCatalog { problems } }

  // A catalog may have rows for an object's parts, and none for the object.
  for object in Set.of(entries.map(entry => entry.number.object())) {
    if not first_lines.has(object) { entries.push(Entry { number: object, title: "" }) }
  }

  Catalog.new(entries)
}

fn read_rows(text: Str) -> List<Row> {
  var reader = csv.named_reader(text, csv.guess_separator(text))
  reader.rename_columns(name => name.trim().lower_ascii())
  if not reader.names.has("number") {
    fail InvalidCatalog { problems: ["the first row has to name a column \"number\""] }
  }

  var rows = List<Row>()
  while reader.next() {
    if reader.row.all(cell => cell.is_blank()) { continue }
    number = reader.get("number") else panic("the header has that column")
    title = reader.get("title") else ""
    rows.push(Row { line: reader.line, number: number.trim(), title: title.trim() })
  }

  rows
}

// Reads 1987.12.3, or a number with parts, such as 1987.12.3a or 1987.12.3a-c,e.
fn read_numbers(written: Str) -> List<Number>? {
  lowered = written.lower_ascii()
  (year, some(after_year)) = lowered.cut('.') else return none
  (gift, some(rest)) = after_year.cut('.') else return none
  item_size = rest.bytes.find_where(byte => not byte.is_digit()) else rest.size
  object = Number {
    year: try year.parse_digits(10),
    gift: try gift.parse_digits(10),
    item: try rest[..item_size].parse_digits(10),
  }

  if not numbers.is_year(object.year) { return none }
  if item_size == rest.size { return [object] }
  parts = try read_parts(rest[item_size..].trim_prefix("."))
  parts.map(part => Number { ..object, part })
}

fn read_parts(written: Str) -> List<Part>? {
  var parts = List<Part>()
  for piece in written.split(',') {
    (from, to) = piece.cut('-')
    first = try numbers.read_part(from.trim())
    last = try numbers.read_part((to else from).trim())

    // Past z, a range doesn't say whether the museum goes on with aa, ab or with aa, bb.
    if to is not none and not (first < last <= numbers.last_single_letter) { return none }
    for part in first..=last { parts.push(part) }
  }

  parts
}
