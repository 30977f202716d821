// Lays out a report as text, with a section for each kind of finding and then the totals.
import printf
import unicode
import ./report { Finding, Kind, Report }
import ./survey { CountedEntry }
import ./totals

pub fn as_text(report: Report) -> Text {
  spec counted = report.survey.entries_in_scope()
  claim result
    == Kind.all.flat_map(kind => section(kind, report.findings(kind, counted)).bytes)
      + summary(report, counted)

  entries = report.survey.entries_in_scope()
  var text = ""
  for at, kind in Kind.all {
    // The proof needs a long search without this.
    invariant text
      == Kind.all[..at].flat_map(done => section(done, report.findings(done, entries)).bytes)

    text.add(section(kind, report.findings(kind, entries)))
  }

  text + summary(report, entries)
}

// A heading with the number of findings, and then a line for each.
fn section(kind: Kind, findings: [Finding]) -> Text {
  claim if findings.is_empty() {
    result == ""
  } else {
    result == "{kind.heading} ({findings.size.with_commas()})\n{indented(lines(kind, findings))}\n"
  }

  if findings.is_empty() { return "" }
  "{kind.heading} ({findings.size.with_commas()})\n{indented(lines(kind, findings))}\n"
}

fn indented(all: [Text]) -> Text {
  claim result == all.flat_map(line => "  {line}\n".bytes)

  var text = ""
  for line in all { text.add("  {line}\n") }
  text
}

fn lines(kind: Kind, findings: [Finding]) -> List<Text> {
  claim result.size == findings.size
  claim every at, finding in findings {
    if kind is :photographed | :unphotographed {
      begins_with(result[at], finding.number, " ")
    } else {
      begins_with(result[at], printf.replace_control_chars(finding.path), ": ")
    }
  }

  if kind is :photographed | :unphotographed { return entry_lines(findings) }
  findings.map(finding => {
    path = printf.replace_control_chars(finding.path)
    if finding.detail.is_empty() { path } else { "{path}: {finding.detail}" }
  })
}

// Whether the line begins with this field, and not with a longer one, as 1987.12.10 is of
// 1987.12.1.
spec fn begins_with(line: [u8], field: [u8], end: [u8]) -> Bool {
  line == field or line.starts_with(field + end)
}

fn entry_lines(findings: [Finding]) -> List<Text> {
  claim result.size == findings.size
  claim every at, finding in findings { begins_with(result[at], finding.number, " ") }

  width = findings.map(finding => finding.number.size).max() else 0
  rests = titles_and_details(findings)
  List.filled_by(findings.size, at => entry_line(findings[at].number, width, rests[at]))
}

// A longer title sticks out, or every line would be padded to its width.
const longest_aligned_title = 60

fn titles_and_details(findings: [Finding]) -> List<Text> {
  columns = unicode.format_table(
    findings.map(finding => if sticks_out(finding) { [""] } else { cells(finding) }),
    [],
  )
  aligned = columns.split('\n').list()
  List.filled_by(findings.size, at => {
    if not sticks_out(findings[at]) { return aligned[at].trim_end() }
    unicode.format_table([cells(findings[at])], []).trim_end()
  })
}

fn sticks_out(finding: Finding) -> Bool { finding.title.char_count() > longest_aligned_title }

fn cells(finding: Finding) -> List<Text> { [finding.title, finding.detail] }

fn entry_line(number: Str, width: Int, rest: Str) -> Text {
  claim begins_with(result, number, " ")

  if rest.is_empty() { number } else { "{number}  {" ".repeat(width - number.size)}{rest}" }
}

fn summary(report: Report, entries: [CountedEntry]) -> Text {
  spec sums = totals.tallies(entries)
  claim result.starts_with(
    "{only_line(report)}Unphotographed: {sums.0.missing.with_commas()} of {sums.0.listed.with_noun("object", "objects")}, and {sums.1.missing.with_commas()} of {sums.1.listed.with_noun("part", "parts")}.\n"
  )
  claim if report.warning() is some(warning) { result.ends_with(warning) }

  (objects, parts) = totals.tallies(entries)
  images = report.survey.images.size.with_noun("image", "images")
  names = report.survey.name_count.with_noun("name", "names")
  other_files = report.leftovers.other_file_count.with_noun("other file", "other files")
  """
    {only_line(report)}Unphotographed: {objects.missing.with_commas()} of {objects.listed.with_noun("object", "objects")}, and {parts.missing.with_commas()} of {parts.listed.with_noun("part", "parts")}.
    The store has {images} under {names}, and {other_files}.
    {report.warning() else ""}
    """
}

fn only_line(report: Report) -> Text {
  if report.only_detail() is some(detail) { "Only {detail}\n" } else { "" }
}
