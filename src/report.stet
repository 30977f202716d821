// Turns a finished survey into what the registrar reads.
import csv
import printf
import unicode
import ./catalog { Catalog, Entry }
import ./numbers
import ./store { Leftovers, Reason }
import ./survey { NameReadings, Survey }
import ./verdicts { Reading }

table Kind       | heading: Str {
  photographed   | "Photographed"
  unphotographed | "Unphotographed"
  unknown        | "Images of unknown objects"
  ambiguous      | "Names with more than one reading"
  unnumbered     | "Images with no number"
  skipped        | "Not counted"
}

// A finding is about a catalog entry or about a path.
data Finding { number: Text = "", title: Text = "", path: Text = "", detail: Text = "" }

pub data Report { survey: Survey, leftovers: Leftovers, lists_views: Bool }

pub fn Report.as_text(self) -> Text {
  var text = ""
  for kind in Kind.all {
    findings = @findings(kind)
    if findings.is_empty() { continue }
    text.add("{kind.heading} ({findings.size.with_commas()})\n")
    for line in lines(kind, findings) { text.add("  {line}\n") }
    text.add("\n")
  }

  text + @summary()
}

// One table for a spreadsheet, which needs the byte-order mark to read it as UTF-8.
pub fn Report.as_csv(self) -> Text {
  var sheet = csv.Writer.for_people(',')
  sheet.write_row(["finding", "number", "title", "path", "detail"])
  for kind in Kind.all {
    for finding in @findings(kind) {
      path = printf.replace_control_chars(finding.path)
      sheet.write_row([kind.name, finding.number, finding.title, path, finding.detail])
    }
  }

  "\u{feff}{sheet.take_text()}"
}

fn lines(kind: Kind, findings: [Finding]) -> List<Text> {
  if kind is :photographed | :unphotographed {
    rows = findings.map(finding => copy [finding.number, finding.title, finding.detail][..])
    return unicode.format_table(rows, []).lines().map(line => copy line.trim_end())
  }

  findings.map(finding => {
    path = printf.replace_control_chars(finding.path)
    if finding.detail.is_empty() { path } else { "{path}: {finding.detail}" }
  })
}

fn Report.findings(self, kind: Kind) -> List<Finding> {
  match kind {
    :photographed => if @lists_views { photographed(@survey) } else { [] }
    :unphotographed => @survey.unphotographed().map(entry => about_entry(entry, ""))
    :unknown => @survey.unknown.map(name => about_name(likeliest(name, @survey.catalog)))
    :ambiguous => @survey.ambiguous.map(name => about_name(name))
    :unnumbered => @survey.unnumbered.map(path => Finding { path })
    :skipped =>
      @leftovers.skipped.map(each => Finding { path: each.path, detail: explain(each.reason) })
  }
}

fn photographed(survey: Survey) -> List<Finding> {
  survey.catalog.entries.filter_map(entry => {
    count = survey.view_count(entry.number)
    if count == 0 { none } else { about_entry(entry, count.with_noun("view", "views")) }
  })
}

fn about_entry(entry: Entry, detail: Str) -> Finding {
  Finding { number: "{entry.number}", title: entry.title, detail }
}

fn about_name(name: NameReadings) -> Finding {
  Finding { path: name.path, detail: name.readings.map(reading => describe(reading)).join(", or ") }
}

// An unknown 87.12.3 has a reading for each century, and only those nearest to the museum's years
// are worth showing.
fn likeliest(name: NameReadings, catalog: Catalog) -> NameReadings {
  nearest = name.readings.map(reading => years_outside(catalog, reading)).min()
  NameReadings {
    ..name,
    readings: name.readings.filter(reading => years_outside(catalog, reading) == nearest),
  }
}

fn years_outside(catalog: Catalog, reading: Reading) -> Int {
  (some(first), some(last)) = (catalog.entries.first(), catalog.entries.last()) else return 0
  year = reading.spans[0].year
  max(0, max(first.number.year - year, year - last.number.year))
}

fn describe(reading: Reading) -> Text {
  spans = reading.spans.map(span => "{span}").join(" + ")
  if reading.doubt is some(doubt) { "{spans} (unless {doubt.caveat})" } else { spans }
}

fn explain(reason: Reason) -> Text {
  match reason {
    :empty => "an empty file"
    :not_a_file => "not a regular file"
    :broken_link => "a broken link"
    :folder_seen_already => "a folder that's surveyed under another name"
    :unreadable(cause) => "couldn't be read: {cause}"
  }
}

fn Report.summary(self) -> Text {
  objects = @survey.catalog.entries.count(entry => is_object(entry))
  parts = @survey.catalog.entries.size - objects
  missing = @survey.unphotographed()
  missing_objects = missing.count(entry => is_object(entry))
  missing_parts = missing.size - missing_objects
  images = @survey.images.size.with_noun("image", "images")
  names = @survey.name_count.with_noun("name", "names")
  other_files = @leftovers.other_file_count.with_noun("other file", "other files")
  """
    Unphotographed: {missing_objects.with_commas()} of {objects.with_noun("object", "objects")}, and {missing_parts.with_commas()} of {parts.with_noun("part", "parts")}.
    The store has {images} under {names}, and {other_files}.
    {@warning() else ""}
    """
}

// Says that the survey is incomplete, if it is.
pub fn Report.warning(self) -> Text? {
  claim (result is not none) == @leftovers.has_unreadable()
  claim if result is some(text) { text.starts_with("INCOMPLETE") }

  count = @leftovers.unreadable_count()
  if count == 0 { return none }
  "INCOMPLETE: {count.with_noun("path", "paths")} couldn't be read, so photographs may have been missed.\n"
}

fn is_object(entry: Entry) -> Bool { entry.number.part == numbers.whole }
