// photosurvey CATALOG STORE
//
// Exits with 0 after a complete survey, whatever it found, with 1 if some of the store couldn't be
// read, and with 2 if there's no survey at all.
import cli
import io
import system
import ./catalog { Catalog }
import ./catalog_file
import ./csv_report
import ./names
import ./numbers { Number }
import ./report { Report }
import ./rulings { Rulings }
import ./rulings_file
import ./scopes { Scope }
import ./sheets { InvalidSheet }
import ./store
import ./survey { Survey }
import ./text_report
import ./verdict_specs
import ./views { ImageId }

// The survey changes nothing.
claim never uses files except [files.read]

// Finds the objects and parts in CATALOG, a CSV file, that have no photograph in the folder STORE.
data Options {
  catalog: cli.File,
  store: cli.File,
  views: Bool,         // also list what has been photographed, with its number of views
  csv: Bool,           // write the report as one table, for a spreadsheet
  rulings: cli.File?,  // settle names by the rulings in this CSV file
  only: cli.AnyText?,  // survey just this year or gift, such as 1987 or 1987.12
}

Options is cli.Cli {
  catalog as "CATALOG", store as "STORE", rulings as "--rulings FILE", only as "--only YEAR[.GIFT]"
}

data InvalidRulings { problems: List<Text> }
data InvalidScope { problem: Text }

pub fn take_survey(
  catalog_path: Path,
  top: Path,
  rulings_path: Path?,
  lists_views: Bool,
  only: Text? = none,
) -> Report {
  claim if succeeds {
    result.leftovers.has_unreadable() == store.has_failed_to_read()
  }

  // The survey is of what was asked for, and the catalog lists something there.
  claim if succeeds {
    match only {
      none => result.survey.scope is :everything
      some(written) => Scope.read(written) == result.survey.scope
        and any entry in result.survey.catalog.entries { result.survey.scope.has(entry.number) }
    }
  }

  claim never uses Survey.add except [take_name]
  claim never uses Survey.add_ignored except [take_name]

  listed = catalog_file.parse(io.read_text(catalog_path))
  scope = if only is some(written) { read_scope(written, listed) } else { Scope.everything }
  var survey = Survey.new(listed, scope)
  given = if rulings_path is some(file) { read_rulings(file, top) } else { Rulings.new([]) }
  leftovers = store.walk(top, (path, image) => take_name(edit survey, given, path, image))
  Report { survey, rulings: given, leftovers, lists_views }
}

fn take_name(edit survey: Survey, given: Rulings, path: Str, image: ImageId) {
  claim identical(survey.catalog, (old survey).catalog) and survey.scope == (old survey).scope

  // Each name is judged by its ruling's readings, or by its own if no ruling decides it.
  claim before Survey.add(_, name, _, readings) {
    name == path and match given.decide(path) {
      none => readings == names.readings(path)
      some(decision) => decision.outcome is :read_as(ruled) and readings == ruled
    }
  }

  // A ruled name takes nothing off the unphotographed list but what its ruling gives, and the
  // objects of those parts.
  claim if given.decide(path) is some(decision) {
    every number: Number {
      if survey.view_count(number) != (old survey).view_count(number) {
        decision.outcome is :read_as(readings) and any shown: Number {
          (number == shown or number == shown.object())
            and any reading in readings { verdict_specs.shows(survey.catalog, reading, shown) }
        }
      }
    }
  }

  // It's taken in just once, and goes unjudged only if it's counted under an ignore.
  claim survey.name_count == (old survey).name_count + 1
  claim Survey.add called == (given.decide(path)?.outcome is not some(:ignored))
  claim every at: Int {
    is_decider = given.decide(path) is some(decision) and decision.deciders.has(at)
    survey.ruled_count(at) == (old survey).ruled_count(at) + Int(is_decider)
  }

  decision = given.decide(path) else return survey.add(path, image, names.readings(path))
  survey.count_under(decision.deciders)
  match decision.outcome {
    :read_as(readings) => survey.add(path, image, readings)
    :ignored => survey.add_ignored(image)
  }
}

fn read_scope(written: Str, listed: Catalog) -> Scope {
  scope = Scope.read(written) else fail InvalidScope {
    problem: "\"{written}\" isn't a year like 1987 or a gift like 1987.12",
  }

  if not listed.entries.any(entry => scope.has(entry.number)) {
    fail InvalidScope { problem: "the catalog lists nothing in {written}" }
  }

  scope
}

fn read_rulings(file: Path, top: Path) -> Rulings {
  rulings_file.parse(io.read_text(file), path => store.may_have(top, path)) catch InvalidSheet(e) {
    fail InvalidRulings { problems: e.problems.map(problem => "{file.display()}: {problem}") }
  }
}

fn complain(message: Str) {
  _ = io.report(2, "photosurvey: {system.unquoted_line(message)}")
}

fn main() -> u8 {
  // If anything in the store couldn't be read, the survey doesn't pass for complete.
  claim if store.has_failed_to_read() { result != 0 }

  // A valid command line gets its survey, and a survey gets its report.
  claim cli.read<Options> failed _ or take_survey called
  claim take_survey never returned _ or io.write_stdout called

  // The survey is limited by the command line's --only, and by nothing else.
  claim before take_survey(only: wanted) {
    any cli.read<Options> returned given { wanted == given.only?.text() }
  }

  // A report that's written whole ends in 0 or 1, by whether it names an unreadable path.
  claim cli.read<Options> failed _ or (result == 2) == (io.write_stdout never returned _)
  claim every take_survey returned report {
    result == 2 or result == if report.leftovers.has_unreadable() { 1 } else { 0 }
  }

  // What's printed is the survey's report, in the form that was asked for.
  claim before io.write_stdout(printed) {
    any cli.read<Options> returned given {
      any take_survey returned taken {
        printed == if given.csv { csv_report.as_csv(taken) } else { text_report.as_text(taken) }
      }
    }
  }

  options = cli.read<Options>("photosurvey") catch e { return cli.report(e) }
  report = take_survey(
    options.catalog.path(),
    options.store.path(),
    options.rulings?.path(),
    options.views,
    options.only?.text(),
  ) catch failure {
    match failure {
      io.Error(e) => complain(e.unquoted())
      InvalidSheet(e) => for problem in e.problems {
        complain("{options.catalog.text()}: {problem}")
      }
      InvalidRulings(e) => for problem in e.problems { complain(problem) }
      InvalidScope(e) => complain("--only: {e.problem}")
    }

    return 2
  }

  io.write_stdout(
    if options.csv { csv_report.as_csv(report) } else { text_report.as_text(report) }
  ) catch e {
    complain("the report was cut short: {e.unquoted()}")
    return 2
  }

  warning = report.warning() else return 0
  if options.csv { complain(warning.trim_end()) }
  1
}
