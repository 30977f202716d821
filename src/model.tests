// Compares whole surveys with a model. Photographers in the model know what they mean, and write it
// down in many styles, so it never parses a name.
import csv
import file_details
import io
import system { FakeDisk }
import ./csv_report
import ./main
import ./report { Report }
import ./text_report

// These few values collide as text in every way: 1, 10 and 11, and '87 in two centuries.
table Year | value: Int {
  old      | 1887
  recent   | 1987
}

table Gift | value: Int {
  one      | 1
  eleven   | 11
}

table Item | value: Int {
  one      | 1
  two      | 2
  ten      | 10
  eleven   | 11
}

// These are in the museum's order, in which aa comes after z.
table Letter | text: Str {
  whole      | ""
  a          | "a"
  b          | "b"
  c          | "c"
  e          | "e"
  z          | "z"
  aa         | "aa"
  bb         | "bb"
}

type Part = Letter where it != :whole
data Parts { first: Part, last: Part } where Int(first) < Int(last)

table Joiner | text: Str {
  plus       | "+"
  ampersand  | " & "
  word       | " and "
}

table Separator | text: Str {
  dot           | "."
  underscore    | "_"
  hyphen        | "-"
  space         | " "
}

// A label says how the picture was taken, and nothing about what it shows.
table Label       | text: Str {
  unlabeled       | ""
  front           | "front"
  b_ampersand_w   | "b&w"
  b_plus_w        | "B+W"
  x_hyphen_ray    | "X-ray"
  x_underline_ray | "x_ray"
  x_space_ray     | "x ray"
  version         | "v2"
  day             | "2019-04-12"
}

data Thing { year: Year, gift: Gift, item: Item, letter: Letter }

type RangeEnd = part_alone | with_item | with_padded_item | with_number

type Subject =
  | one_thing
  | part_range(Parts, RangeEnd)
  | items_to_ten
  | hyphen_ten
  | captioned(Item)
  | two_parts(Parts)
  | two_items(Joiner, Item)
  | two_numbers(Joiner, Thing)

// Where the start of the number is, and how it's written.
type Place =
  | in_name
  | year_folder
  | gift_folder
  | nested_folders
  | object_folder
  | shortened
  | run_together

type Inode = Int where 0 <= it <= 3

data Name {
  thing: Thing,
  subject: Subject,
  place: Place,
  separator: Separator,
  is_padded: Bool,
  label: Label,
  image: Inode,
  is_symbolic: Bool,
}

fn Thing.number(self) -> Text { "{@year.value}.{@gift.value}.{@item.value}{@letter.text}" }
fn Thing.object(self) -> Thing { Thing { ..self, letter: :whole } }

fn Name.written(self) -> Text {
  width = if @is_padded { 3 } else { 1 }
  subject = match @subject {
    :one_thing => copy @thing.letter.text
    :part_range(parts, end) => "{parts.first.text}{@range_joint(end)}{parts.last.text}"
    :items_to_ten => " to 10"
    :hyphen_ten => "-10"
    :captioned(size) => "{@thing.letter.text}, {size.value} cm"
    :two_parts(parts) => "{parts.first.text},{parts.last.text}"
    :two_items(joiner, item) => "{@thing.letter.text}{joiner.text}{item.value.zero_pad(width)}"
    :two_numbers(joiner, other) => "{@thing.letter.text}{joiner.text}{other.number()}"
  }

  mark = @separator.text
  ending = if @label is :unlabeled { subject } else { "{subject}{mark}{@label.text}" }
  year = @thing.year.value
  gift = @thing.gift.value.zero_pad(width)
  rest = "{@thing.item.value.zero_pad(width)}{ending}"
  match @place {
    :in_name => "{year}{mark}{gift}{mark}{rest}"
    :year_folder => "{year}/{gift}{mark}{rest}"
    :gift_folder => "{year}{mark}{gift}/{rest}"
    :nested_folders => "{year}/{gift}/{rest}"
    :object_folder => "{year}{mark}{gift}{mark}{rest}/10"  // The 10 numbers the view.
    :shortened => "{year % 100}{mark}{gift}{mark}{rest}"
    :run_together => "{year}{@thing.gift.value}{@thing.item.value}{ending}"
  }
}

// What stands between the two letters of a range.
fn Name.range_joint(self, end: RangeEnd) -> Text {
  match end {
    :part_alone => "-"
    :with_item => "-{@thing.item.value}"
    :with_padded_item => " to {@thing.item.value.zero_pad(3)}"
    :with_number => "-{@thing.object().number()}"
  }
}

// The objects that would have been written in just the same way as this name's.
fn Name.lookalikes(self) -> List<Thing> {
  own = @thing.object()
  if @subject is :part_range(_, :with_number) { return [own] }
  match @place {
    :in_name | :year_folder | :object_folder => [own]
    // In 1987.1/11-10, the name could also be gift 11 and item 10, with the folder's year.
    :gift_folder | :nested_folders => [own]
      + Gift.all
        .filter(gift => @subject is :hyphen_ten and gift.value == own.item.value)
        .map(gift => Thing { ..own, gift, item: :ten })
    :shortened => Year.all.map(year => Thing { ..own, year })
    // 198711-10 is also gift 11, with its item after the hyphen.
    :run_together if @subject is :hyphen_ten and own.gift is :one and own.item is :one => [
      own,
      Thing { ..own, gift: :eleven, item: :ten },
    ]
    :run_together => Gift.all
      .flat_map(gift => Item.all.map(item => Thing { ..own, gift, item }))
      .filter(other => "{other.gift.value}{other.item.value}" == "{own.gift.value}{own.item.value}")
  }
}

// The listed things that the picture would show, and whether it would show an unlisted one too.
data Meaning { shown: Set<Thing>, has_unlisted: Bool = false }

// A range passes over what isn't listed, while a list reports it.
fn range_of(things: [Thing], listed: [Thing]) -> Meaning {
  Meaning { shown: Set.of(things.filter(thing => listed.has(thing))) }
}

fn list_of(things: [Thing], listed: [Thing]) -> Meaning {
  Meaning { ..range_of(things, listed), has_unlisted: things.any(thing => not listed.has(thing)) }
}

// What the name could mean if it begins with this object's number.
fn Name.meanings_from(self, object: Thing, listed: [Thing]) -> List<Meaning> {
  own = Thing { ..object, letter: @thing.letter }
  up_to_ten = Item.all
    .filter(item => object.item.value <= item.value <= max(object.item.value, 10))
    .map(item => Thing { ..object, item })
  match @subject {
    :one_thing | :captioned(_) => [list_of([own], listed)]
    // If 1987111a-11c is item 1 of gift 11, then its 11 is another item, and ends no range.
    :part_range(parts, :with_item | :with_padded_item) if object.item != @thing.item => [
      list_of([Thing { ..object, letter: parts.first }], listed),
    ]
    :part_range(parts, _) => {
      letters = Letter.all[Int(parts.first)..Int(parts.last) + 1]
      [range_of(letters.map(letter => Thing { ..object, letter }), listed)]
    }
    :items_to_ten => [range_of(up_to_ten, listed)]
    :hyphen_ten => [list_of([object], listed), range_of(up_to_ten, listed)]
    :two_parts(parts) => [
      list_of(
        [Thing { ..object, letter: parts.first }, Thing { ..object, letter: parts.last }],
        listed,
      ),
    ]
    :two_items(_, item) => [list_of([own, Thing { ..object, item }], listed)]
    :two_numbers(_, other) if @place is :in_name | :object_folder => [list_of([own, other], listed)]
    // A full number after a shorter form is its rival, even if they're joined.
    :two_numbers(_, other) => [list_of([own], listed), list_of([other], listed)]
  }
}

// Everything that the name could mean, and that the catalog doesn't rule out.
fn Name.meanings(self, listed: [Thing]) -> List<Meaning> {
  objects = @lookalikes()
  var meanings = objects.flat_map(object => @meanings_from(object, listed))

  // 19871110+2 could also be gift 1's item 110, which is never listed, and its item 2.
  if @place is :run_together
      and @subject is :two_items(_, item)
      and not objects.any(object => object.gift is :one) {
    second = Thing { ..@thing.object(), gift: :one, item }
    meanings.push(Meaning { ..list_of([second], listed), has_unlisted: true })
  }

  meanings.filter(meaning => not meaning.shown.is_empty())
}

// The objects that a reader could take the caption's number for.
fn Name.caption_lookalikes(self) -> List<Thing> {
  :captioned(item) = @subject else return []
  var objects = @lookalikes()

  // Any digits that are run together could begin with gift 1.
  if @place is :run_together { objects.push(Thing { ..@thing.object(), gift: :one }) }
  objects.map(object => Thing { ..object, item })
}

// Whether the number is a folder's, and is a range or a list that has something listed.
fn Name.is_folder_for_several(self, listed: [Thing]) -> Bool {
  is_several = match @subject {
    :one_thing | :captioned(_) => false
    :part_range(_, _) | :two_parts(_) => true
    :items_to_ten | :hyphen_ten => @thing.item.value < 10
    :two_items(_, item) => Thing { ..@thing.object(), item } != @thing
    :two_numbers(_, other) => other != @thing
  }

  @place is :object_folder and is_several and not @meanings(listed).is_empty()
}

// Whether a shorter form has a number in full after it, which the catalog lacks.
fn Name.has_unlisted_full_rival(self, listed: [Thing]) -> Bool {
  @subject is :two_numbers(_, other)
    and @place is not :in_name | :object_folder
    and not listed.has(other)
}

fn Name.is_ambiguous(self, listed: [Thing]) -> Bool {
  meanings = @meanings(listed)
  credited = meanings.flat_map(meaning => meaning.shown.map(thing => thing.object()))
  if @caption_lookalikes().any(object => listed.has(object) and not credited.has(object)) {
    return true
  }

  if @is_folder_for_several(listed) { return true }
  first = meanings.first() else return false
  is_only_a_range = @subject is :hyphen_ten and not @lookalikes().any(object => listed.has(object))
  is_only_a_range
    or @has_unlisted_full_rival(listed)
    or meanings.any(other => other.shown != first.shown)
}

fn expected_findings(listed: [Thing], names: [Name]) -> List<Text> {
  var findings = List<Text>(), views = Set<(Thing, Inode)>()
  for index, name in names {
    if name.is_ambiguous(listed) {
      findings.push("ambiguous {path_of(index, name)}")
    } else if name.meanings(listed).first() is some(meaning) {
      for thing in meaning.shown {
        views.extend([(thing, name.image), (thing.object(), name.image)])
      }

      if meaning.has_unlisted { findings.push("unknown {path_of(index, name)}") }
    } else {
      findings.push("unknown {path_of(index, name)}")
    }
  }

  for thing in listed {
    count = views.count(view => view.0 == thing)
    findings.push(
      if count == 0 {
        "unphotographed {thing.number()}"
      } else {
        "photographed {thing.number()} {count}"
      }
    )
  }

  findings.sorted()
}

// In the catalog's order.
fn every_thing() -> List<Thing> {
  var things = List<Thing>()
  for year in Year.all {
    for gift in Gift.all {
      for item in Item.all {
        things.append(Letter.all.map(letter => Thing { year, gift, item, letter }))
      }
    }
  }

  things
}

// What the photographer had in mind, if the museum had every object and part.
fn Name.all_meant(self) -> List<Thing> {
  @meanings_from(@thing.object(), every_thing()).flat_map(meaning => meaning.shown.keys())
}

// Each name has a folder to itself, which has no digits that could be read as a number.
fn path_of(index: Int, name: Name) -> Text { "box {"x".repeat(index)}/{name.written()}.jpg" }

fn survey_of(rows: [Thing], names: [Name]) -> Report {
  io.save("catalog.csv", "number\n" + rows.map(thing => thing.number()).join("\n"))
  io.make_folders("store/.masters")
  for image in 0..=3 { io.save("store/.masters/{image}", "pixels") }
  top = io.Folder.open_to_edit("store")
  for index, name in names {
    path = path_of(index, name)
    master = ".masters/{name.image}"
    top.make_folders(path.cut_last('/').0)
    if name.is_symbolic {
      file_details.make_symlink_below(top, path, "../".repeat(path.count("/")) + master)
    } else {
      file_details.make_hard_link_in(top, master, path)
    }
  }

  main.take_survey("catalog.csv", "store", none, true)
}

fn findings_in_csv(sheet: Str) -> List<Text> {
  csv.rows(sheet, ',')[1..]
    .map(row => {
      count = if row[0] == "photographed" { " {row[4].cut(' ').0}" } else { "" }
      "{row[0]} {row[1]}{row[3]}{count}"
    })
    .sorted()
}

table kind_under(heading: Str) -> Str {
  "Photographed"                     => "photographed"
  "Unphotographed"                   => "unphotographed"
  "Images of unknown objects"        => "unknown"
  "Names with more than one reading" => "ambiguous"
  else                               => "unexpected"
}

// Also checks that each heading counts the lines under it.
fn findings_in_text(sections: [Str]) -> List<Text> {
  var findings = List<Text>()
  for section in sections {
    lines = section.lines()
    (heading, count) = lines[0].cut_text(" (")
    expect count == "{lines.size - 1})"
    for line in lines[1..] {
      findings.push(match kind_under(heading) {
        "photographed" => "photographed {line.words().list()[..2].join(" ")}"
        kind => "{kind} {line.trim().cut(':').0}"
      })
    }
  }

  findings.sorted()
}

fn expected_totals(listed: [Thing], names: [Name], findings: [Text]) -> Text {
  missing = listed.filter(thing => findings.has("unphotographed {thing.number()}"))
  objects = listed.count(thing => thing.letter is :whole)
  missing_objects = missing.count(thing => thing.letter is :whole)
  images = Set.of(names.map(name => name.image)).size
  "Unphotographed: {missing_objects} of {objects.with_noun("object")}, "
    + "and {missing.size - missing_objects} of {(listed.size - objects).with_noun("part")}.\n"
    + "The store has {images.with_noun("image")} under {names.size.with_noun("name")}, "
    + "and 0 other files.\n"
}

// Most names are of listed things, or few would give any credit.
fn catalog_rows(things: [Thing], names: [Name]) -> List<Thing> {
  meant = names.filter(name => name.image == 3).flat_map(name => name.all_meant())
  Set.of(things + meant + names.filter(name => name.image != 0).map(name => name.thing)).keys()
}

test "a survey agrees with the model" (things: List<Thing>, names: List<Name>)
    with Fs, Disk, FileInfo, FileControl = FakeDisk.new() {
  rows = catalog_rows(things, names)
  listed = Set.of(rows + rows.map(thing => thing.object())).keys()
  expected = expected_findings(listed, names)
  surveyed = survey_of(rows, names)
  expect findings_in_csv(csv_report.as_csv(surveyed)) == expected

  text = text_report.as_text(surveyed)
  sections = text.split_text("\n\n").list()
  expect findings_in_text(sections[..sections.size - 1]) == expected
  expect sections.last() == expected_totals(listed, names, expected)
}

// What a registrar would pick out of the whole survey's CSV by eye.
fn rows_about(only: Str, sheet: Str) -> List<List<Text>> {
  csv.rows(sheet, ',').filter(row => match row[0] {
    "photographed" | "unphotographed" => row[1].starts_with("{only}.")
    "unknown" | "ambiguous" => row[4].words().any(word => word.starts_with("{only}."))
    else => true
  })
}

fn Name.credits_in(self, only: Str, listed: [Thing]) -> Bool {
  not @is_ambiguous(listed)
    and @meanings(listed).first() is some(meaning)
    and meaning.shown.any(thing => thing.number().starts_with("{only}."))
}

test "--only picks its lines out of the whole survey, and counts the other names" (
  things: List<Thing>,
  names: List<Name>,
  wanted: Thing,
  is_gift: Bool,
) with Fs, Disk, FileInfo, FileControl = FakeDisk.new() {
  rows = catalog_rows(things + [wanted], names)
  listed = Set.of(rows + rows.map(thing => thing.object())).keys()
  only = if is_gift { "{wanted.year.value}.{wanted.gift.value}" } else { "{wanted.year.value}" }
  picked = rows_about(only, csv_report.as_csv(survey_of(rows, names)))
  var left_out = 0
  for index, name in names {
    is_listed = picked.any(row => row[3] == path_of(index, name))
    if not is_listed and not name.credits_in(only, listed) { left_out += 1 }
  }

  detail = "{only} ({left_out.with_noun("name")} left out)"
  surveyed = main.take_survey("catalog.csv", "store", none, true, only)
  expect csv.rows(csv_report.as_csv(surveyed), ',') == picked + [["only", "", "", "", detail]]

  text = text_report.as_text(surveyed)
  sections = text.split_text("\n\n").list()
  findings = findings_in_text(sections[..sections.size - 1])
  expect findings.size == picked.size - 1
  expect findings
    == findings_in_csv(csv_report.as_csv(surveyed)).filter(finding => finding != "only ")
  inside = listed.filter(thing => thing.number().starts_with("{only}."))
  expect sections.last() == "Only {detail}\n{expected_totals(inside, names, findings)}"
}
