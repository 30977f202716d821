// Reads a spreadsheet's export: a CSV file whose first row names the columns.
import csv

// Everything that's wrong with a file, so that it can all be mended at once.
pub data InvalidSheet { problems: List<Text> }

// A file's text, with a separator to try and the columns that are wanted.
pub type Sheet { text: Str, separator: csv.Separator, required: [Str], optional: [Str] }

const separators: List<csv.Separator> = [',', ';', '\t', '|']

// Returns what `parse` makes of the text, with the first separator that makes it valid. If none
// does, the problems are those with the first that finds the required columns.
pub fn read<T>(
  text: Str,
  required: [Str],
  optional: [Str],
  parse: fn(Sheet) -> T fails InvalidSheet,
) -> T {
  // The guess goes first, but commas in a column's name can mislead it.
  guess = Sheet { text, separator: csv.guess_separator(text), required, optional }
  others = separators.filter(separator => separator != guess.separator)
  candidates = ([guess] + others.map(separator => Sheet { ..guess, separator })).filter(
    sheet => sheet.has_columns()
  )
  likeliest = candidates.first() else return parse(guess)
  parse(likeliest) catch invalid {
    for other in candidates[1..] {
      return parse(other) catch _ { continue }
    }

    fail invalid
  }
}

fn Sheet.has_columns(self) -> Bool {
  var reader = csv.reader(@text, @separator)
  header = read_header(edit reader) catch _ { return false }
  @required.all(column => header.has(column))
}

fn read_header(edit reader: csv.Reader) -> List<Text> {
  if reader.next() { reader.row.map(name => name.trim().lower_ascii()) } else { [] }
}

// Calls `on_row` for each row that isn't blank, with its line and its cells in the required columns
// and then the optional ones. A column that the file lacks has empty cells.
pub fn Sheet.for_each_row(self, on_row: fn(Int, [Str])) {
  @read_rows(on_row) catch csv.ParseError(e) {
    fail InvalidSheet { problems: ["line {e.line}: {e.kind.message()}"] }
  }
}

// The library's named reader won't do, since it refuses any two columns with the same name.
fn Sheet.read_rows(self, on_row: fn(Int, [Str])) {
  var reader = csv.reader(@text, @separator)
  header = read_header(edit reader)
  wanted = @required + @optional
  if wanted.any(column => header.count(name => name == column) > 1) {
    fail csv.ParseError { line: reader.line, kind: :duplicate_column }
  }

  if @required.first_where(column => not header.has(column)) is some(missing) {
    fail InvalidSheet { problems: ["the first row has to name a column \"{missing}\""] }
  }

  positions = wanted.map(column => header.find(column))
  while reader.next() {
    if reader.row.size != header.size {
      fail csv.ParseError { line: reader.line, kind: :wrong_cell_count }
    }

    if reader.row.all(cell => cell.is_blank()) { continue }
    row = reader.row[..]
    on_row(reader.line, positions.map(at => if at is some(column) { row[column][..] } else { "" }))
  }
}
