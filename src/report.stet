// Gathers a finished survey's findings. text_report.stet and csv_report.stet write them out.
import printf
import ./catalog { Entry }
import ./rulings { Ruling, Rulings }
import ./store { Leftovers, Reason }
import ./survey { CountedEntry, NameReadings, Survey }
import ./verdicts { Reading }

pub table Kind   | heading: Str {
  photographed   | "Photographed"
  unphotographed | "Unphotographed"
  unknown        | "Images of unknown objects"
  ambiguous      | "Names with more than one reading"
  unnumbered     | "Images with no number"
  skipped        | "Not counted"
  ruling         | "Rulings"
}

// A finding is about a catalog entry or about a path.
pub data Finding { number: Text = "", title: Text = "", path: Text = "", detail: Text = "" }

pub data Report { survey: Survey, rulings: Rulings, leftovers: Leftovers, lists_views: Bool }

// `entries` are the survey's entries in scope.
pub fn Report.findings(self, kind: Kind, entries: [CountedEntry]) -> List<Finding> {
  claim match kind {
    :photographed => are_about(result, entries.filter(each => @lists_views and each.view_count > 0))
    :unphotographed => are_about(result, entries.filter(each => each.view_count == 0))
    :unknown => result.map(finding => finding.path) == @survey.unknown.map(name => name.path)
    :ambiguous => result.map(finding => finding.path) == @survey.ambiguous.map(name => name.path)
    :unnumbered => result.map(finding => finding.path) == @survey.unnumbered
    :skipped => result.map(finding => finding.path) == @leftovers.skipped.map(each => each.path)
    :ruling => result.map(finding => finding.path) == @rulings.all.map(ruling => ruling.path)
  }

  match kind {
    :photographed => if @lists_views { photographed(entries) } else { [] }
    :unphotographed =>
      entries.filter(each => each.view_count == 0).map(each => about_entry(each.entry, ""))
    :unknown => @survey.unknown.map(name => about_name(name))
    :ambiguous => @survey.ambiguous.map(name => about_name(name))
    :unnumbered => @survey.unnumbered.map(path => Finding { path })
    :skipped =>
      @leftovers.skipped.map(each => Finding { path: each.path, detail: explain(each.reason) })
    :ruling => List.filled_by(
      @rulings.all.size,
      at => about_ruling(@rulings.all[at], @survey.ruled_count(at)),
    )
  }
}

spec fn are_about(findings: [Finding], entries: [CountedEntry]) -> Bool {
  findings.size == entries.size and every at, each in entries {
    findings[at].number == "{each.entry.number}" and findings[at].title == each.entry.title
  }
}

fn photographed(entries: [CountedEntry]) -> List<Finding> {
  spec seen = entries.filter(each => each.view_count > 0)
  claim are_about(result, seen) and every at, each in seen {
    result[at].detail == each.view_count.with_noun("view", "views") and result[at].path == ""
  }

  entries
    .filter(each => each.view_count > 0)
    .map(each => about_entry(each.entry, each.view_count.with_noun("view", "views")))
}

fn about_entry(entry: Entry, detail: Str) -> Finding {
  Finding { number: "{entry.number}", title: entry.title, detail }
}

fn about_name(name: NameReadings) -> Finding {
  Finding { path: name.path, detail: name.readings.map(reading => describe(reading)).join(", or ") }
}

fn about_ruling(ruling: Ruling, name_count: Int) -> Finding {
  usage = if name_count == 0 { "unused" } else { name_count.with_noun("name", "names") }
  Finding { path: ruling.path, detail: "{printf.replace_control_chars(ruling.text)} ({usage})" }
}

fn describe(reading: Reading) -> Text {
  spans = reading.spans.map(span => "{span}").join(" + ")
  if reading.doubt is some(doubt) { "{spans} (unless {doubt.caveat})" } else { spans }
}

fn explain(reason: Reason) -> Text {
  match reason {
    :empty => "an empty file"
    :not_a_file => "not a regular file"
    :broken_link => "a broken link"
    :folder_seen_already => "a folder that's surveyed under another name"
    :empty_folder_outside => "couldn't be read: an empty folder, perhaps a disk that isn't mounted"
    :unreadable(cause) => "couldn't be read: {cause}"
  }
}

// Says what the survey is limited to, if it is.
pub fn Report.only_detail(self) -> Text? {
  claim (result is none) == (@survey.scope is :everything)
  claim if result is some(detail) {
    detail.ends_with(" ({@survey.left_out_count.with_noun("name", "names")} left out)")
  }

  "{try @survey.scope.name()} ({@survey.left_out_count.with_noun("name", "names")} left out)"
}

// Says that the survey is incomplete, if it is.
pub fn Report.warning(self) -> Text? {
  claim (result is not none) == @leftovers.has_unreadable()
  claim if result is some(text) { text.starts_with("INCOMPLETE") }

  count = @leftovers.unreadable_count()
  if count == 0 { return none }
  "INCOMPLETE: {count.with_noun("path", "paths")} couldn't be read, so photographs may have been missed.\n"
}
