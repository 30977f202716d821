// Writes a report as one table for a spreadsheet.
import csv
import printf
import ./report { Finding, Kind, Report }

// A spreadsheet needs the byte-order mark to read the table as UTF-8.
const byte_order_mark = "\u{feff}"
const header: List<Text> = ["finding", "number", "title", "path", "detail"]

pub fn as_csv(report: Report) -> Text {
  spec counted = report.survey.entries_in_scope()
  claim result
    == byte_order_mark.bytes
      + line_of(header)
      + Kind.all.flat_map(kind => lines_of(kind, report.findings(kind, counted)).bytes)
      + if report.only_detail() is some(detail) {
        line_of(["only", "", "", "", detail])
      } else {
        ""
      }

  entries = report.survey.entries_in_scope()
  var text = byte_order_mark + line_of(header)
  for kind in Kind.all { text.add(lines_of(kind, report.findings(kind, entries))) }
  if report.only_detail() is some(detail) { text.add(line_of(["only", "", "", "", detail])) }
  text
}

fn lines_of(kind: Kind, findings: [Finding]) -> Text {
  claim result == findings.flat_map(finding => line_of(row(kind, finding)).bytes)

  var text = ""
  for finding in findings { text.add(line_of(row(kind, finding))) }
  text
}

fn row(kind: Kind, finding: Finding) -> List<Text> {
  claim result.size == header.size
  claim result[1] == finding.number and result[3] == printf.replace_control_chars(finding.path)

  path = printf.replace_control_chars(finding.path)
  [kind.name, finding.number, finding.title, path, finding.detail]
}

// Every row is written here. The writer for people guards against formulas, but it also quotes a
// whole row if a cell begins with a brace, as most patterns do. So a ruling's row does without it
// where that's safe.
fn line_of(cells: [Text]) -> Text {
  require not cells.is_empty()

  // The line reads back as the row.
  claim csv.is_written_table(result, [cells], ',', true)
    or (cells[0] == Kind.ruling.name and csv.is_written_table(result, [cells], ',', false))

  is_plain = cells[0] == Kind.ruling.name and not cells.any(cell => needs_guard(cell))
  var sheet = if is_plain { csv.Writer.for_programs(',') } else { csv.Writer.for_people(',') }
  sheet.write_row(cells)
  proof csv.written_table_grows(sheet.pending_text(), "", [cells], 0, sheet)
  sheet.take_text()
}

// Whether a spreadsheet, or whoever reads the report back, could misread the cell as it is.
fn needs_guard(cell: Str) -> Bool {
  cell.has('=')  // It may begin a formula, wherever a spreadsheet splits the line.
    or cell.has(';')   // Many spreadsheets split the line there, unless it's in quotes.
    or cell.has('\'')  // It may be taken for the guard's own mark, and be removed.
    or has_formula_sign(cell)
}

// These signs, and their wide forms such as ＋, begin a formula only in some places, as in -a but
// not in -5 or a-c. The library knows which, and marks them with an apostrophe.
fn has_formula_sign(cell: Str) -> Bool {
  if cell.is_ascii() and not cell.bytes.any(byte => byte is '+' | '-' | '@') { return false }
  var sheet = csv.Writer.for_people(',')
  sheet.write_cell(cell)
  sheet.take_text().has('\'')
}
