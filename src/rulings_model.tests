// Compares whole surveys that have rulings with a model, in which what each ruling makes of each
// name is written out by hand.
import csv
import io
import system { FakeDisk }
import ./csv_report
import ./main

// A name has the items of gift 1987.12 that each pattern finds in it. Without rulings, these names
// are clear, ambiguous, unknown or unnumbered.
table Name | path: Str                 | by_prefix: [Int] | by_any_run: [Int] {
  view     | "1987.12/1_10.jpg"        | [1]              | [1, 10]
  plain    | "1987.12/2.jpg"           | []               | [2]
  range    | "1987.12/1-3.jpg"         | []               | [1, 3]
  label    | "1987.12/front.jpg"       | []               | []
  deep     | "1987.12/1987.12/3_3.jpg" | [3]              | [3]
  longer   | "1987.12 b/10_2.jpg"      | []               | []
  top      | "1987.12.10.jpg"          | []               | []
}

// A place has the names that it rules, and a higher `nearness` comes first.
table Place | path: Str           | nearness: Int | names: [Name] {
  store     | "."                 | 0             | [:view, :plain, :range, :label, :deep, :longer, :top]
  gift      | "1987.12/"          | 1             | [:view, :plain, :range, :label, :deep]
  inner     | "1987.12/1987.12"   | 2             | [:deep]
  view      | "1987.12/1_10.jpg"  | 3             | [:view]
  label     | "1987.12/front.jpg" | 3             | [:label]
  gone      | "1987.1"            | 1             | []
}

table Form   | text: Str {
  ignore     | "ignore"
  one        | "1987.12.1"
  range_list | "1987.12.10 + 1987.12.1 to 3"
  prefix     | `{year}.{gift}/{item}_*`
  any_run    | `{year}.{gift}/*{item}*`
}

data Ruling { place: Place, form: Form }

fn Ruling.is_pattern(self) -> Bool { @form is :prefix | :any_run }

fn Ruling.items_in(self, name: Name) -> [Int] {
  match @form {
    :prefix => name.by_prefix
    :any_run => name.by_any_run
    :ignore | :one | :range_list => []
  }
}

fn deciders(rulings: [Ruling], name: Name) -> List<Ruling> {
  applying = rulings.filter(
    each => each.place.names.has(name)
      and not (each.is_pattern() and each.items_in(name).is_empty())
  )
  nearest = applying.map(each => each.place.nearness).max()
  applying.filter(each => each.place.nearness == nearest)
}

// The items that a name credits, and its lines in the report's lists.
data Judgment { credited: List<Int> = [], findings: List<Text> = [] }

fn judged(name: Name, by: [Ruling], listed: [Int]) -> Judgment {
  match by[0].form {
    :ignore => Judgment {}
    :one => among_rivals(name, [1], listed)
    :range_list => {
      var unlisted = List<Text>()
      if not listed.any(item => item <= 3) { unlisted.push("1987.12.1 to 3") }
      if not listed.has(10) { unlisted.push("1987.12.10") }
      finding = "unknown {name.path} {unlisted.join(" + ")}"
      Judgment { credited: listed, findings: if unlisted.is_empty() { [] } else { [finding] } }
    }
    :prefix | :any_run =>
      among_rivals(name, Set.of(by.flat_map(each => copy each.items_in(name))).keys(), listed)
  }
}

fn among_rivals(name: Name, items: [Int], listed: [Int]) -> Judgment {
  fitting = items.filter(item => listed.has(item))
  if fitting.size == 1 { return Judgment { credited: fitting } }
  (kind, shown) = if fitting.is_empty() { ("unknown", items) } else { ("ambiguous", fitting[..]) }
  readings = shown.sorted().map(item => "1987.12.{item}").join(", or ")
  Judgment { findings: ["{kind} {name.path} {readings}"] }
}

// Surveys a store of its own that has these names.
fn surveyed(store: Str, names: [Name], rulings: Path?) -> (Judgment, List<Text>) {
  io.make_folders("./{store}")
  top = io.Folder.open_to_edit("./{store}")
  for name in names {
    if name.path.cut_last('/') is (folder, some(_)) { top.make_folders(folder) }
    top.save(name.path, "pixels")
  }

  report = main.take_survey("catalog.csv", "./{store}", rulings, true)
  expect (report.survey.name_count, report.survey.images.size) == (names.size, names.size)
  var judgment = Judgment {}, usage = List<Text>()
  for row in csv.rows(csv_report.as_csv(report), ',')[1..] {
    match row[0] {
      "photographed" => judgment.credited.grow_by(
        row[4].cut(' ').0.to_int() else panic("it counts the views"),
        row[1].trim_prefix("1987.12.").to_int() else panic("only that gift is listed"),
      )
      "unphotographed" => {}
      "ruling" => usage.push("{row[3]}: {row[4]}")
      else => judgment.findings.push("{row[0]} {row[3]} {row[4]}")
    }
  }

  (judgment, usage)
}

fn can_share(one: Ruling, other: Ruling) -> Bool {
  one.place != other.place or (one.is_pattern() and other.is_pattern())
}

test "a survey with rulings agrees with the model" (drawn: List<Ruling>, is_listed: [Bool; 4])
    with Fs, Disk, FileInfo, FileControl = FakeDisk.new() {
  var rulings = List<Ruling>()
  for ruling in drawn {
    if rulings.all(earlier => can_share(earlier, ruling)) { rulings.push(ruling) }
  }

  listed =
    [(0, 1), (1, 2), (2, 3), (3, 10)][..].filter(((at, _)) => is_listed[at]).map(each => each.1)
  io.save("catalog.csv", "number\n" + listed.map(item => "1987.12.{item}\n").join(""))
  rows = rulings.map(each => "{each.place.path},{each.form.text}\n")
  io.save("rulings.csv", "path,ruling\n" + rows.join(""))

  // The names that no ruling decides are judged as if there were no rulings, and no other names.
  unruled = Name.all.filter(name => deciders(rulings, name).is_empty())
  var expected = surveyed("unruled", unruled, none).0
  for name in Name.all.filter(name => not unruled.has(name)) {
    judgment = judged(name, deciders(rulings, name), listed)
    expected.credited.extend(judgment.credited)
    expected.findings.extend(judgment.findings)
  }

  (actual, usage) = surveyed("all", Name.all, "rulings.csv")
  expect actual.credited == expected.credited.sorted()
  expect actual.findings.sorted() == expected.findings.sorted()
  expect usage == rulings.map(ruling => {
    count = Name.all.count(name => deciders(rulings, name).has(ruling))
    "{ruling.place.path}: {ruling.form.text} ({if count == 0 { "unused" } else { count.with_noun("name") }})"
  })
}
