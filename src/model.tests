// Compares whole surveys with a model. Photographers in the model know what they mean, and write it
// down in many styles, so it never parses a name.
import csv
import file_details
import io
import system { FakeDisk }
import ./main

// These few values collide as text in every way: 1, 10 and 11, and '87 in two centuries.
table Year | value: Int {
  old      | 1887
  recent   | 1987
}

table Gift | value: Int {
  one      | 1
  eleven   | 11
}

table Item | value: Int {
  one      | 1
  two      | 2
  ten      | 10
  eleven   | 11
}

table Letter | text: Str {
  whole      | ""
  a          | "a"
  b          | "b"
  c          | "c"
}

table Separator | text: Str {
  dot           | "."
  underscore    | "_"
  hyphen        | "-"
  space         | " "
}

// A label says how the picture was taken, and nothing about what it shows.
table Label       | text: Str {
  unlabeled       | ""
  front           | "front"
  b_ampersand_w   | "b&w"
  b_plus_w        | "B+W"
  x_hyphen_ray    | "X-ray"
  x_underline_ray | "x_ray"
  x_space_ray     | "x ray"
}

data Thing { year: Year, gift: Gift, item: Item, letter: Letter }

type RangeEnd = part_alone | with_item | with_padded_item | with_number
type Subject = one_thing | parts_a_to_c(RangeEnd) | items_to_ten | hyphen_ten | captioned(Item)
type YearPlace = in_name | in_folder | shortened | run_together
type Inode = Int where 0 <= it <= 3

data Name {
  thing: Thing,
  subject: Subject,
  year_place: YearPlace,
  separator: Separator,
  is_padded: Bool,
  label: Label,
  image: Inode,
  is_symbolic: Bool,
}

fn Thing.number(self) -> Text { "{@year.value}.{@gift.value}.{@item.value}{@letter.text}" }
fn Thing.object(self) -> Thing { Thing { ..self, letter: :whole } }

fn Name.written(self) -> Text {
  width = if @is_padded { 3 } else { 1 }
  subject = match @subject {
    :one_thing => copy @thing.letter.text
    :parts_a_to_c(:part_alone) => "a-c"
    :parts_a_to_c(:with_item) => "a-{@thing.item.value}c"
    :parts_a_to_c(:with_padded_item) => "a to {@thing.item.value.zero_pad(3)}c"
    :parts_a_to_c(:with_number) => "a-{@thing.object().number()}c"
    :items_to_ten => " to 10"
    :hyphen_ten => "-10"
    :captioned(size) => "{@thing.letter.text}, {size.value} cm"
  }

  ending = if @label is :unlabeled { subject } else { "{subject}{@separator.text}{@label.text}" }
  year = @thing.year.value
  rest = "{@thing.gift.value.zero_pad(width)}{@separator.text}{@thing.item.value.zero_pad(width)}"
  match @year_place {
    :in_name => "{year}{@separator.text}{rest}{ending}"
    :in_folder => "{year}/{rest}{ending}"
    :shortened => "{year % 100}{@separator.text}{rest}{ending}"
    :run_together => "{year}{@thing.gift.value}{@thing.item.value}{ending}"
  }
}

// The objects that would have been written in just the same way as this name's.
fn Name.lookalikes(self) -> List<Thing> {
  own = @thing.object()
  if @subject is :parts_a_to_c(:with_number) { return [own] }
  match @year_place {
    :in_name | :in_folder => [own]
    :shortened => Year.all.map(year => Thing { ..own, year })
    // 198711-10 is also gift 11, with its item after the hyphen.
    :run_together if @subject is :hyphen_ten and own.gift is :one and own.item is :one => [
      own,
      Thing { ..own, gift: :eleven, item: :ten },
    ]
    :run_together => Gift.all
      .flat_map(gift => Item.all.map(item => Thing { ..own, gift, item }))
      .filter(other => "{other.gift.value}{other.item.value}" == "{own.gift.value}{own.item.value}")
  }
}

// Everything that the name could mean, each as the listed things that the picture would show.
fn Name.meanings(self, listed: [Thing]) -> List<List<Thing>> {
  var meanings = List<List<Thing>>()
  for object in @lookalikes() {
    last_item = max(object.item.value, 10)
    up_to_ten = Item.all
      .filter(item => object.item.value <= item.value <= last_item)
      .map(item => Thing { ..object, item })
    match @subject {
      :one_thing | :captioned(_) => meanings.push([Thing { ..object, letter: @thing.letter }])
      // If 1987111a-11c is item 1 of gift 11, then its 11 is another item, and ends no range.
      :parts_a_to_c(:with_item | :with_padded_item) if object.item != @thing.item =>
        meanings.push([Thing { ..object, letter: :a }])
      :parts_a_to_c(_) =>
        meanings.push([Letter.a, :b, :c].map(letter => Thing { ..object, letter }))
      :items_to_ten => meanings.push(up_to_ten)
      :hyphen_ten => {
        meanings.push([object])
        meanings.push(up_to_ten)
      }
    }
  }

  meanings
    .map(things => things.filter(thing => listed.has(thing)))
    .filter(things => not things.is_empty())
}

// The objects that a reader could take the caption's number for.
fn Name.caption_lookalikes(self) -> List<Thing> {
  :captioned(item) = @subject else return []
  var objects = @lookalikes()

  // Any digits that are run together could begin with gift 1.
  if @year_place is :run_together { objects.push(Thing { ..@thing.object(), gift: :one }) }
  objects.map(object => Thing { ..object, item })
}

fn Name.is_ambiguous(self, listed: [Thing]) -> Bool {
  if @caption_lookalikes().any(object => listed.has(object)) { return true }
  meanings = @meanings(listed)
  first = meanings.first() else return false
  is_only_a_range = @subject is :hyphen_ten and not @lookalikes().any(object => listed.has(object))
  is_only_a_range or meanings.any(other => other != first)
}

fn expected_findings(listed: [Thing], names: [Name]) -> List<Text> {
  var findings = List<Text>(), views = Set<(Thing, Inode)>()
  for index, name in names {
    if name.is_ambiguous(listed) {
      findings.push("ambiguous {path_of(index, name)}")
    } else if name.meanings(listed).first() is some(shown) {
      for thing in shown {
        views.extend([(thing, name.image), (thing.object(), name.image)])
      }
    } else {
      findings.push("unknown {path_of(index, name)}")
    }
  }

  for thing in listed {
    count = views.count(view => view.0 == thing)
    findings.push(
      if count == 0 {
        "unphotographed {thing.number()}"
      } else {
        "photographed {thing.number()} {count}"
      }
    )
  }

  findings.sorted()
}

// Each name has a folder to itself, which has no digits that could be read as a number.
fn path_of(index: Int, name: Name) -> Text { "box {"x".repeat(index)}/{name.written()}.jpg" }

fn actual_findings(rows: [Thing], names: [Name]) -> List<Text> {
  io.save("catalog.csv", "number\n" + rows.map(thing => thing.number()).join("\n"))
  io.make_folders("store/.masters")
  for image in 0..=3 { io.save("store/.masters/{image}", "pixels") }
  top = io.Folder.open_to_edit("store")
  for index, name in names {
    path = path_of(index, name)
    master = ".masters/{name.image}"
    top.make_folders(path.cut_last('/').0)
    if name.is_symbolic {
      file_details.make_symlink_below(top, path, "../".repeat(path.count("/")) + master)
    } else {
      file_details.make_hard_link_in(top, master, path)
    }
  }

  sheet = csv.rows(main.take_survey("catalog.csv", "store", true).as_csv(), ',')
  sheet[1..]
    .map(row => {
      count = if row[0] == "photographed" { " {row[4].cut(' ').0}" } else { "" }
      "{row[0]} {row[1]}{row[3]}{count}"
    })
    .sorted()
}

test "a survey agrees with the model" (things: List<Thing>, names: List<Name>)
    with Fs, Disk, FileInfo, FileControl = FakeDisk.new() {
  // Most names are of listed things, or few would give any credit.
  rows = Set.of(things + names.filter(name => name.image != 0).map(name => name.thing)).keys()
  listed = Set.of(rows + rows.map(thing => thing.object())).keys()
  expect actual_findings(rows, names) == expected_findings(listed, names)
}
