// Turns a finished survey into what the registrar reads.
import csv
import printf
import unicode
import ./catalog { Entry }
import ./numbers
import ./rulings { Ruling, Rulings }
import ./store { Leftovers, Reason }
import ./survey { CountedEntry, NameReadings, Survey }
import ./verdicts { Reading }

table Kind       | heading: Str {
  photographed   | "Photographed"
  unphotographed | "Unphotographed"
  unknown        | "Images of unknown objects"
  ambiguous      | "Names with more than one reading"
  unnumbered     | "Images with no number"
  skipped        | "Not counted"
  ruling         | "Rulings"
}

// A finding is about a catalog entry or about a path.
data Finding { number: Text = "", title: Text = "", path: Text = "", detail: Text = "" }

pub data Report { survey: Survey, rulings: Rulings, leftovers: Leftovers, lists_views: Bool }

pub fn Report.as_text(self) -> Text {
  spec counted = @survey.entries_in_scope()
  claim result
    == Kind.all.flat_map(kind => section(kind, @findings(kind, counted)).bytes) + @summary(counted)

  entries = @survey.entries_in_scope()
  var text = ""
  for kind in Kind.all { text.add(section(kind, @findings(kind, entries))) }
  text + @summary(entries)
}

// A heading with the number of findings, and then a line for each.
fn section(kind: Kind, findings: [Finding]) -> Text {
  claim if findings.is_empty() {
    result == ""
  } else {
    result == "{kind.heading} ({findings.size.with_commas()})\n{indented(lines(kind, findings))}\n"
  }

  if findings.is_empty() { return "" }
  "{kind.heading} ({findings.size.with_commas()})\n{indented(lines(kind, findings))}\n"
}

fn indented(all: [Text]) -> Text {
  claim result == all.flat_map(line => "  {line}\n".bytes)

  var text = ""
  for line in all { text.add("  {line}\n") }
  text
}

// One table for a spreadsheet, which needs the byte-order mark to read it as UTF-8.
pub fn Report.as_csv(self) -> Text {
  spec counted = @survey.entries_in_scope()
  claim result
    == "\u{feff}".bytes
      + @csv_table(Kind.all.filter(kind => kind is not :ruling), counted)
      + ruling_lines(@findings(:ruling, counted))
      + @only_row()

  entries = @survey.entries_in_scope()
  text = "\u{feff}{@csv_table(Kind.all.filter(kind => kind is not :ruling), entries)}"
  text + ruling_lines(@findings(:ruling, entries)) + @only_row()
}

fn Report.only_row(self) -> Text {
  claim match @only_detail() {
    none => result == ""
    some(detail) => csv.is_written_table(result, [["only", "", "", "", detail]], ',', true)
  }

  detail = @only_detail() else return ""
  line_by(csv.Writer.for_people(','), ["only", "", "", "", detail])
}

fn ruling_lines(findings: [Finding]) -> Text {
  claim result == findings.flat_map(finding => ruling_line(row(:ruling, finding)).bytes)

  var text = ""
  for finding in findings { text.add(ruling_line(row(:ruling, finding))) }
  text
}

// The writer for people quotes a whole row if a cell begins with a brace, as most patterns do. A
// ruling is given as written, unless a spreadsheet could find a formula in it.
fn ruling_line(cells: [Text]) -> Text {
  require not cells.is_empty()
  claim csv.is_written_table(result, [cells], ',', true)
    or csv.is_written_table(result, [cells], ',', false)

  guarded = line_by(csv.Writer.for_people(','), cells)
  if guarded.bytes.any(byte => byte is '\'' | '=' | ';') { return guarded }
  line_by(csv.Writer.for_programs(','), cells)
}

fn line_by(take sheet: csv.Writer, cells: [Text]) -> Text {
  proved require sheet.pending_text() == "" and not cells.is_empty()
  claim csv.is_written_table(
    result,
    [cells],
    (old sheet).separator_byte(),
    (old sheet).escapes_formulas(),
  )

  sheet.write_row(cells)
  proof csv.written_table_grows(sheet.pending_text(), "", [cells], 0, sheet)
  sheet.take_text()
}

fn Report.csv_table(self, kinds: [Kind], entries: [CountedEntry]) -> Text {
  // It reads back as the header, and then a row for each finding.
  claim csv.is_written_table(result, @table_of(kinds, entries), ',', true)

  var sheet = csv.Writer.for_people(',')
  sheet.write_row(header)
  proof csv.written_table_grows(sheet.pending_text(), "", [header], 0, sheet)
  for kind_at, kind in kinds {
    invariant holds(sheet, @table_of(kinds[..kind_at], entries))

    findings = @findings(kind, entries)
    spec above = @table_of(kinds[..kind_at], entries)
    for at, finding in findings {
      invariant holds(sheet, above + rows(kind, findings[..at]))

      spec before = sheet.pending_text()
      cells = row(kind, finding)
      sheet.write_row(cells)
      spec table = above + rows(kind, findings[..at]) + [cells]
      proof csv.written_table_grows(sheet.pending_text(), before, table, table.size - 1, sheet)
    }
  }

  sheet.take_text()
}

const header: List<Text> = ["finding", "number", "title", "path", "detail"]

fn row(kind: Kind, finding: Finding) -> List<Text> {
  claim result.size == header.size
  claim result[1] == finding.number and result[3] == printf.replace_control_chars(finding.path)

  path = printf.replace_control_chars(finding.path)
  [kind.name, finding.number, finding.title, path, finding.detail]
}

spec fn rows(kind: Kind, findings: [Finding]) -> [List<Text>] {
  findings.map(finding => row(kind, finding))
}

spec fn Report.table_of(self, kinds: [Kind], entries: [CountedEntry]) -> [List<Text>] {
  [header] + kinds.flat_map(kind => rows(kind, @findings(kind, entries)))
}

spec fn holds(sheet: csv.Writer, table: [List<Text>]) -> Bool {
  sheet.separator_byte() == ','
    and sheet.escapes_formulas()
    and csv.is_written_table(sheet.pending_text(), table, ',', true)
}

fn lines(kind: Kind, findings: [Finding]) -> List<Text> {
  claim result.size == findings.size
  claim every at, finding in findings {
    if kind is :photographed | :unphotographed {
      begins_with(result[at], finding.number, " ")
    } else {
      begins_with(result[at], printf.replace_control_chars(finding.path), ": ")
    }
  }

  if kind is :photographed | :unphotographed { return entry_lines(findings) }
  findings.map(finding => {
    path = printf.replace_control_chars(finding.path)
    if finding.detail.is_empty() { path } else { "{path}: {finding.detail}" }
  })
}

// Whether the line begins with this field, and not with a longer one, as 1987.12.10 is of
// 1987.12.1.
spec fn begins_with(line: [u8], field: [u8], end: [u8]) -> Bool {
  line == field or line.starts_with(field + end)
}

fn entry_lines(findings: [Finding]) -> List<Text> {
  claim result.size == findings.size
  claim every at, finding in findings { begins_with(result[at], finding.number, " ") }

  width = findings.map(finding => finding.number.size).max() else 0
  rests = titles_and_details(findings)
  List.filled_by(findings.size, at => entry_line(findings[at].number, width, rests[at]))
}

// A longer title sticks out, or every line would be padded to its width.
const longest_aligned_title = 60

fn titles_and_details(findings: [Finding]) -> List<Text> {
  columns = unicode.format_table(
    findings.map(finding => if sticks_out(finding) { [""] } else { cells(finding) }),
    [],
  )
  aligned = columns.split('\n').list()
  List.filled_by(findings.size, at => {
    if not sticks_out(findings[at]) { return aligned[at].trim_end() }
    unicode.format_table([cells(findings[at])], []).trim_end()
  })
}

fn sticks_out(finding: Finding) -> Bool { finding.title.char_count() > longest_aligned_title }
fn cells(finding: Finding) -> List<Text> { [finding.title, finding.detail] }

fn entry_line(number: Str, width: Int, rest: Str) -> Text {
  claim begins_with(result, number, " ")

  if rest.is_empty() { number } else { "{number}  {" ".repeat(width - number.size)}{rest}" }
}

// `entries` are the survey's entries in scope.
fn Report.findings(self, kind: Kind, entries: [CountedEntry]) -> List<Finding> {
  claim match kind {
    :photographed => are_about(result, entries.filter(each => @lists_views and each.view_count > 0))
    :unphotographed => are_about(result, entries.filter(each => each.view_count == 0))
    :unknown => result.map(finding => finding.path) == @survey.unknown.map(name => name.path)
    :ambiguous => result.map(finding => finding.path) == @survey.ambiguous.map(name => name.path)
    :unnumbered => result.map(finding => finding.path) == @survey.unnumbered
    :skipped => result.map(finding => finding.path) == @leftovers.skipped.map(each => each.path)
    :ruling => result.map(finding => finding.path) == @rulings.all.map(ruling => ruling.path)
  }

  match kind {
    :photographed => if @lists_views { photographed(entries) } else { [] }
    :unphotographed =>
      entries.filter(each => each.view_count == 0).map(each => about_entry(each.entry, ""))
    :unknown => @survey.unknown.map(name => about_name(name))
    :ambiguous => @survey.ambiguous.map(name => about_name(name))
    :unnumbered => @survey.unnumbered.map(path => Finding { path })
    :skipped =>
      @leftovers.skipped.map(each => Finding { path: each.path, detail: explain(each.reason) })
    :ruling => List.filled_by(
      @rulings.all.size,
      at => about_ruling(@rulings.all[at], @survey.ruled_count(at)),
    )
  }
}

spec fn are_about(findings: [Finding], entries: [CountedEntry]) -> Bool {
  findings.size == entries.size and every at, each in entries {
    findings[at].number == "{each.entry.number}" and findings[at].title == each.entry.title
  }
}

fn photographed(entries: [CountedEntry]) -> List<Finding> {
  spec seen = entries.filter(each => each.view_count > 0)
  claim are_about(result, seen) and every at, each in seen {
    result[at].detail == each.view_count.with_noun("view", "views") and result[at].path == ""
  }

  entries
    .filter(each => each.view_count > 0)
    .map(each => about_entry(each.entry, each.view_count.with_noun("view", "views")))
}

fn about_entry(entry: Entry, detail: Str) -> Finding {
  Finding { number: "{entry.number}", title: entry.title, detail }
}

fn about_name(name: NameReadings) -> Finding {
  Finding { path: name.path, detail: name.readings.map(reading => describe(reading)).join(", or ") }
}

fn about_ruling(ruling: Ruling, name_count: Int) -> Finding {
  usage = if name_count == 0 { "unused" } else { name_count.with_noun("name", "names") }
  Finding { path: ruling.path, detail: "{printf.replace_control_chars(ruling.text)} ({usage})" }
}

fn describe(reading: Reading) -> Text {
  spans = reading.spans.map(span => "{span}").join(" + ")
  if reading.doubt is some(doubt) { "{spans} (unless {doubt.caveat})" } else { spans }
}

fn explain(reason: Reason) -> Text {
  match reason {
    :empty => "an empty file"
    :not_a_file => "not a regular file"
    :broken_link => "a broken link"
    :folder_seen_already => "a folder that's surveyed under another name"
    :empty_folder_outside => "couldn't be read: an empty folder, perhaps a disk that isn't mounted"
    :unreadable(cause) => "couldn't be read: {cause}"
  }
}

data Tally { missing: Int = 0, listed: Int = 0 }

// Counts the objects, and then the parts.
fn tallies(entries: [CountedEntry]) -> (Tally, Tally) {
  spec objects = entries.filter(each => each.entry.number.part == 0)
  spec parts = entries.filter(each => each.entry.number.part > 0)
  claim (result.0.listed, result.1.listed) == (objects.size, parts.size)
  claim result.0.missing == objects.count(each => each.view_count == 0)
  claim result.1.missing == parts.count(each => each.view_count == 0)

  var of_objects = Tally {}, of_parts = Tally {}
  for each in entries {
    edit tally = if each.entry.number.part == numbers.whole { of_objects } else { of_parts }
    tally.listed += 1
    if each.view_count == 0 { tally.missing += 1 }
  }

  (of_objects, of_parts)
}

fn Report.summary(self, entries: [CountedEntry]) -> Text {
  spec totals = tallies(entries)
  claim result.starts_with(
    "{@only_line()}Unphotographed: {totals.0.missing.with_commas()} of {totals.0.listed.with_noun("object", "objects")}, and {totals.1.missing.with_commas()} of {totals.1.listed.with_noun("part", "parts")}.\n"
  )
  claim if @warning() is some(warning) { result.ends_with(warning) }

  (objects, parts) = tallies(entries)
  images = @survey.images.size.with_noun("image", "images")
  names = @survey.name_count.with_noun("name", "names")
  other_files = @leftovers.other_file_count.with_noun("other file", "other files")
  """
    {@only_line()}Unphotographed: {objects.missing.with_commas()} of {objects.listed.with_noun("object", "objects")}, and {parts.missing.with_commas()} of {parts.listed.with_noun("part", "parts")}.
    The store has {images} under {names}, and {other_files}.
    {@warning() else ""}
    """
}

fn Report.only_line(self) -> Text {
  if @only_detail() is some(detail) { "Only {detail}\n" } else { "" }
}

// Says what the survey is limited to, if it is.
fn Report.only_detail(self) -> Text? {
  claim (result is none) == (@survey.scope is :everything)
  claim if result is some(detail) {
    detail.ends_with(" ({@survey.left_out_count.with_noun("name", "names")} left out)")
  }

  "{try @survey.scope.name()} ({@survey.left_out_count.with_noun("name", "names")} left out)"
}

// Says that the survey is incomplete, if it is.
pub fn Report.warning(self) -> Text? {
  claim (result is not none) == @leftovers.has_unreadable()
  claim if result is some(text) { text.starts_with("INCOMPLETE") }

  count = @leftovers.unreadable_count()
  if count == 0 { return none }
  "INCOMPLETE: {count.with_noun("path", "paths")} couldn't be read, so photographs may have been missed.\n"
}
