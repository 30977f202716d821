// Reads the catalog from CSV. Unlike a file name, a number here has to be written in the standard
// way, and any doubt about one stops the survey: a row that was skipped could be the one that makes
// a name ambiguous.
part proofs/catalog_rows

import ./catalog { Catalog, Entry }
import ./numbers { Number, Part, Span }
import ./sheets { InvalidSheet, Sheet }

data Row { line: Int, number: Text, title: Text }

pub fn parse(text: Str) -> Catalog {
  sheets.read(text, ["number"], ["title"], sheet => from_sheet(sheet))
}

fn from_sheet(sheet: Sheet) -> Catalog {
  var rows = List<Row>()
  sheet.for_each_row((line, cells) => {
    rows.push(Row { line, number: cells[0].trim(), title: cells[1].trim() })
  })

  from_rows(rows)
}

spec fn numbers_in(row: Row) -> [Number] { read_numbers(row.number) else [] }

// Each number in the rows, with its row's title.
spec fn written_entries(rows: [Row]) -> [Entry] {
  rows.flat_map(row => numbers_in(row).map(number => Entry { number, title: row.title }))
}

spec fn has_no_repeats(entries: [Entry]) -> Bool {
  every later in 0..entries.size {
    every earlier in 0..later { entries[earlier].number != entries[later].number }
  }
}

spec fn has_number(entries: [Entry], number: Number) -> Bool {
  any entry in entries { entry.number == number }
}

fn from_rows(rows: [Row]) -> Catalog {
  // The catalog is refused just when a row can't be read or a number comes twice.
  claim succeeds
    == ((every row in rows { read_numbers(row.number) is not none })
      and has_no_repeats(written_entries(rows)))

  // It lists what the rows name and the objects of those parts, once each, and nothing else.
  claim if succeeds {
    every number: Number {
      result.lists(number) == any entry in written_entries(rows) {
        number == entry.number or number == entry.number.object()
      }
    }
  }

  claim if succeeds { has_no_repeats(result.entries) }
  claim if succeeds {
    every entry in written_entries(rows) { result.entries.has(entry) }
  }

  (entries, first_lines) = entries_of(rows)
  Catalog.new(with_missing_objects(entries, first_lines))
}

// Also returns the line that each number is on.
fn entries_of(rows: [Row]) -> (List<Entry>, Map<Number, Int>) {
  claim succeeds
    == ((every row in rows { read_numbers(row.number) is not none })
      and has_no_repeats(written_entries(rows)))
  claim if succeeds { result.0 == written_entries(rows) }
  claim if succeeds {
    every number: Number { result.1.has(number) == has_number(result.0, number) }
  }

  var entries = List<Entry>(), first_lines = Map<Number, Int>(), problems = List<Text>()
  for at, row in rows {
    // There's no problem just while every row so far can be read, and none repeats a number.
    invariant problems.is_empty()
      == ((every earlier in rows[..at] { read_numbers(earlier.number) is not none })
        and has_no_repeats(entries))
    invariant entries == written_entries(rows[..at])

    listed = read_numbers(row.number) else {
      problems.push("line {row.line}: \"{row.number}\" isn't a number like 1987.12.3 or 1987.12.3a")
      continue
    }

    spec before = entries
    for count, number in listed {
      invariant every each: Number { first_lines.has(each) == has_number(entries, each) }
      invariant problems.is_empty()
        == ((every earlier in rows[..at] { read_numbers(earlier.number) is not none })
          and has_no_repeats(entries))
      invariant entries
        == before + listed[..count].map(each => Entry { number: each, title: row.title })

      if first_lines.get(number) is some(line) {
        problems.push("line {row.line}: {number} is already on line {line}")
      } else {
        first_lines[number] = row.line
      }

      entries.push(Entry { number, title: row.title })
    }
  }

  if not problems.is_empty() { fail InvalidSheet { problems } }
  (entries, first_lines)
}

// A catalog may have rows for an object's parts, and none for the object.
fn with_missing_objects(take entries: List<Entry>, first_lines: Map<Number, Int>) -> List<Entry> {
  proved require every number: Number { first_lines.has(number) == has_number(entries, number) }
  proved require has_no_repeats(entries)
  claim has_no_repeats(result) and every entry in old entries { result.has(entry) }
  claim every number: Number {
    has_number(result, number)
      == any entry in old entries { number == entry.number or number == entry.number.object() }
  }

  for object in Set.of(entries.map(entry => entry.number.object())) {
    if not first_lines.has(object) { entries.push(Entry { number: object, title: "" }) }
  }

  entries
}

// Returns each object or part that a row's number lists.
fn read_numbers(written: Str) -> List<Number>? { numbers_of(try read_spans(written)) }

// The catalog has no ranges of items, so each span is of one item.
fn numbers_of(spans: [Span]) -> List<Number> {
  claim if every span in spans { span.first_item == span.last_item } {
    every number: Number { result.has(number) == numbers.any_covers(spans, number) }
  }

  claim if spans is [only] and only.first() == only.last() { result == [only.first()] }

  var listed = List<Number>()
  for span in spans {
    for part in span.first_part..span.last_part + 1 { listed.push(Number { ..span.first(), part }) }
  }

  listed
}

// Reads 1987.12.3, or a number with parts, such as 1987.12.3a or 1987.12.3a-c,e. Rulings have this
// form of number too.
pub fn read_spans(written: Str) -> List<Span>? {
  (object, letters) = try read_object(written)
  if letters.is_empty() { return [Span.of(object)] }
  read_parts(object, letters.lower_ascii().trim_prefix("."))
}

// Reads the year, gift and item that a number begins with, and returns what follows them too.
fn read_object(written: Str) -> (Number, Str)? {
  (year, some(after_year)) = written.cut('.') else return none
  (gift, some(rest)) = after_year.cut('.') else return none
  item_size = rest.bytes.find_where(byte => not byte.is_digit()) else rest.size
  object = Number {
    year: try year.parse_digits(10),
    gift: try gift.parse_digits(10),
    item: try rest[..item_size].parse_digits(10),
  }

  if numbers.is_year(object.year) { (object, rest[item_size..]) } else { none }
}

// Whether a piece such as a-c or e takes in the part.
spec fn has_part(piece: Str, part: Part) -> Bool {
  read_range(piece) is some((first, last)) and first <= part <= last
}

// Reads a list such as a-c,e, with a span of the object's parts for each piece.
fn read_parts(object: Number, written: Str) -> List<Span>? {
  claim (result is not none) == every piece in written.split(',') { read_range(piece) is not none }
  claim if result is some(spans) {
    every span in spans { span.first_item == span.last_item }
  }

  claim if result is some(spans) {
    every number: Number {
      numbers.any_covers(spans, number)
        == (number.object() == object.object()
          and any piece in written.split(',') { has_part(piece, number.part) })
    }
  }

  var spans = List<Span>()
  spec var done: [Str] = []
  for piece in written.split(',') {
    invariant done + _rest.remaining() == written.split(',').remaining()
    invariant every earlier in done { read_range(earlier) is not none }
    invariant every number: Number {
      numbers.any_covers(spans, number)
        == (number.object() == object.object()
          and any earlier in done { has_part(earlier, number.part) })
    }

    (first_part, last_part) = try read_range(piece)
    spans.push(Span { ..Span.of(object), first_part, last_part })
    spec done = done + [piece]
  }

  spans
}

// Reads the ends of a range such as a-c. A single part is both ends.
fn read_range(piece: Str) -> (Part, Part)? {
  (from, to) = piece.cut('-')
  first = try numbers.read_part(from.trim())
  last = try numbers.read_part((to else from).trim())

  // Past z, a range doesn't say whether the museum goes on with aa, ab or with aa, bb.
  if to is not none and not (first < last <= numbers.last_single_letter) { return none }
  (first, last)
}
