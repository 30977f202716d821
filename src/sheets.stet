// Reads a spreadsheet's export: a CSV file whose first row names the columns.
import csv

// Everything that's wrong with a file, so that it can all be mended at once.
pub data InvalidSheet { problems: List<Text> }

// Calls `on_row` for each row that isn't blank, with its line and its cells in the required columns
// and then the optional ones. A column that the file lacks has empty cells.
pub fn for_each_row(text: Str, required: [Str], optional: [Str], on_row: fn(Int, [Str])) {
  read_rows(text, required, optional, on_row) catch csv.ParseError(e) {
    fail InvalidSheet { problems: ["line {e.line}: {e.kind.message()}"] }
  }
}

// The library's named reader won't do, since it refuses any two columns with the same name.
fn read_rows(text: Str, required: [Str], optional: [Str], on_row: fn(Int, [Str])) {
  var reader = csv.reader(text, csv.guess_separator(text))
  header = if reader.next() { reader.row.map(name => name.trim().lower_ascii()) } else { [] }
  wanted = required + optional
  if wanted.any(column => header.count(name => name == column) > 1) {
    fail csv.ParseError { line: reader.line, kind: :duplicate_column }
  }

  if required.first_where(column => not header.has(column)) is some(missing) {
    fail InvalidSheet { problems: ["the first row has to name a column \"{missing}\""] }
  }

  positions = wanted.map(column => header.find(column))
  while reader.next() {
    if reader.row.size != header.size {
      fail csv.ParseError { line: reader.line, kind: :wrong_cell_count }
    }

    if reader.row.all(cell => cell.is_blank()) { continue }
    row = reader.row[..]
    on_row(reader.line, positions.map(at => if at is some(column) { row[column][..] } else { "" }))
  }
}
