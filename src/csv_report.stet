// Writes a report as CSV.
import csv
import printf
import ./report { Finding, Kind, Report }
import ./survey { CountedEntry }

// One table for a spreadsheet, which needs the byte-order mark to read it as UTF-8.
pub fn as_csv(report: Report) -> Text {
  spec counted = report.survey.entries_in_scope()
  claim result
    == "\u{feff}".bytes
      + csv_table(report, Kind.all.filter(kind => kind is not :ruling), counted)
      + ruling_lines(report.findings(:ruling, counted))
      + only_row(report)

  entries = report.survey.entries_in_scope()
  text = "\u{feff}{csv_table(report, Kind.all.filter(kind => kind is not :ruling), entries)}"
  text + ruling_lines(report.findings(:ruling, entries)) + only_row(report)
}

fn only_row(report: Report) -> Text {
  claim match report.only_detail() {
    none => result == ""
    some(detail) => csv.is_written_table(result, [["only", "", "", "", detail]], ',', true)
  }

  detail = report.only_detail() else return ""
  line_by(csv.Writer.for_people(','), ["only", "", "", "", detail])
}

fn ruling_lines(findings: [Finding]) -> Text {
  claim result == findings.flat_map(finding => ruling_line(row(:ruling, finding)).bytes)

  var text = ""
  for finding in findings { text.add(ruling_line(row(:ruling, finding))) }
  text
}

// The writer for people quotes a whole row if a cell begins with a brace, as most patterns do. A
// ruling is given as written, unless a spreadsheet could find a formula in it.
fn ruling_line(cells: [Text]) -> Text {
  require not cells.is_empty()
  claim csv.is_written_table(result, [cells], ',', true)
    or csv.is_written_table(result, [cells], ',', false)

  guarded = line_by(csv.Writer.for_people(','), cells)
  if guarded.bytes.any(byte => byte is '\'' | '=' | ';') { return guarded }
  line_by(csv.Writer.for_programs(','), cells)
}

fn line_by(take sheet: csv.Writer, cells: [Text]) -> Text {
  proved require sheet.pending_text() == "" and not cells.is_empty()
  claim csv.is_written_table(
    result,
    [cells],
    (old sheet).separator_byte(),
    (old sheet).escapes_formulas(),
  )

  sheet.write_row(cells)
  proof csv.written_table_grows(sheet.pending_text(), "", [cells], 0, sheet)
  sheet.take_text()
}

fn csv_table(report: Report, kinds: [Kind], entries: [CountedEntry]) -> Text {
  // It reads back as the header, and then a row for each finding.
  claim csv.is_written_table(result, table_of(report, kinds, entries), ',', true)

  var sheet = csv.Writer.for_people(',')
  sheet.write_row(header)
  proof csv.written_table_grows(sheet.pending_text(), "", [header], 0, sheet)
  for kind_at, kind in kinds {
    invariant holds(sheet, table_of(report, kinds[..kind_at], entries))

    findings = report.findings(kind, entries)
    spec above = table_of(report, kinds[..kind_at], entries)
    for at, finding in findings {
      invariant holds(sheet, above + rows(kind, findings[..at]))

      spec before = sheet.pending_text()
      cells = row(kind, finding)
      sheet.write_row(cells)
      spec table = above + rows(kind, findings[..at]) + [cells]
      proof csv.written_table_grows(sheet.pending_text(), before, table, table.size - 1, sheet)
    }
  }

  sheet.take_text()
}

const header: List<Text> = ["finding", "number", "title", "path", "detail"]

fn row(kind: Kind, finding: Finding) -> List<Text> {
  claim result.size == header.size
  claim result[1] == finding.number and result[3] == printf.replace_control_chars(finding.path)

  path = printf.replace_control_chars(finding.path)
  [kind.name, finding.number, finding.title, path, finding.detail]
}

spec fn rows(kind: Kind, findings: [Finding]) -> [List<Text>] {
  findings.map(finding => row(kind, finding))
}

spec fn table_of(report: Report, kinds: [Kind], entries: [CountedEntry]) -> [List<Text>] {
  [header] + kinds.flat_map(kind => rows(kind, report.findings(kind, entries)))
}

spec fn holds(sheet: csv.Writer, table: [List<Text>]) -> Bool {
  sheet.separator_byte() == ','
    and sheet.escapes_formulas()
    and csv.is_written_table(sheet.pending_text(), table, ',', true)
}
