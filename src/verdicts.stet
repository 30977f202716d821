// Decides what a name gives credit for, from all the ways in which it can be read.
import ./catalog { Catalog }
import ./numbers { Number, Part, Span }
import ./verdict_specs as specs

// A reason to think that the name means something else, which the catalog can't rule out.
pub table Doubt    | caveat: Str {
  other_series     | "the letters before it mark a loan or the like"
  view_number      | "the hyphen numbers a view"
  shortened_number | "the second number lacks its year or century"
  leading_year     | "the second number begins with a year"
  outer_folder     | "a folder further out isn't part of the number"
  some_of_them     | "the picture shows only some of them"
  span_of_years    | "the folder is named for a span of years"
  several_gifts    | "the folder is named for several gifts"
  date             | "it's a date"
  caption          | "the number begins a caption"
  label            | "the letters label the view"
}

// What comes after a number and is taken for a label, but could name one more item or part, as the
// 10 of "1987.12.1, 10 cm scale" or the af of 1987.12.3a-af could. If it would end a range of
// parts, `first_part` is the first that it would add.
pub data Aside { number: Number, first_part: Part } where first_part <= number.part

pub fn Aside.of(number: Number) -> Aside { Aside { number, first_part: number.part } }
pub fn Aside.span(self) -> Span { Span { ..Span.of(@number), first_part: @first_part } }

// One way to read a name: all that the picture shows, if the photographer meant it this way.
pub data Reading {
  spans: List<Span>,
  doubt: Doubt? = none,           // A reading is sure exactly if this is none.
  replaced_doubt: Doubt? = none,  // What :some_of_them took the place of. Only the report uses it.
  aside: Aside? = none,           // It's kept out of the spans, which are all that can get credit.
  is_full: Bool = false,          // Its year has four digits, set apart from its gift and its item.
}

// The doubt about which numbers the path names, apart from which of them the picture shows.
pub fn Reading.doubt_about_numbers(self) -> Doubt? {
  if @doubt is some(:some_of_them) { @replaced_doubt } else { @doubt }
}

// Whether the reading is a range or a list, and not just one object or part.
pub fn Reading.is_of_several(self) -> Bool {
  claim not result == every span in @spans { span == Span.of(@spans[0].first()) }

  @spans.any(span => span.first() != span.last() or span != @spans[0])
}

pub fn doubted(readings: [Reading], doubt: Doubt) -> List<Reading> {
  readings.map(reading => Reading { ..reading, doubt })
}

pub fn in_full(readings: [Reading]) -> List<Reading> {
  readings.map(reading => Reading { ..reading, is_full: true })
}

pub type Verdict =
  | no_number
  | unknown(readings: List<Reading>)
  | ambiguous(readings: List<Reading>)
  // A picture of several things may show some that the catalog doesn't list. Each span that's
  // shown covers something that it does list.
  | clear(shown: List<Span>, unlisted: List<Span>)

pub fn judge(catalog: Catalog, readings: [Reading]) -> Verdict {
  claim (result is :no_number) == readings.is_empty()
  claim (result is :clear(_, _)) == specs.is_clear(catalog, readings)
  claim (result is :no_number | :unknown(_))
    == (not specs.has_listed_aside(catalog, readings)
      and every reading in readings { not specs.fits(catalog, reading) })
  claim (result is :ambiguous(_)) == specs.is_ambiguous(catalog, readings)
  claim if result is :clear(_, unlisted) { specs.are_unlisted(catalog, readings, unlisted) }
  claim if result is :clear(shown, _) {
    every span in shown { specs.covers_any(catalog, span) }
  }

  // The report always has a reading to show beside the name.
  claim if result is :unknown(shown) | :ambiguous(shown) { not shown.is_empty() }

  // An ambiguous name's line has each reading that fits.
  claim if result is :ambiguous(rivals) { specs.has_each_fitting(catalog, readings, rivals) }

  // What's taken for a label never gets credit, even if the name has it twice.
  claim if result is :clear(shown, _) {
    every reading in readings {
      not (reading.aside is some(aside)
        and aside.number.part != numbers.whole
        and catalog.lists(aside.number)
        and numbers.any_covers(shown, aside.number))
    }
  }

  // A caption's number is passed over only if it's unlisted, or a reading credits that item anyway.
  claim if result is :clear(_, _) {
    every reading in readings {
      if reading.aside is some(aside) and catalog.lists(aside.number) {
        any other in readings { specs.shows_object(catalog, other, aside.number) }
      }
    }
  }

  // Whichever fitting reading the photographer meant, the credit is exactly right.
  claim if result is :clear(shown, _) {
    every meant in readings {
      if specs.fits(catalog, meant) {
        every number: Number {
          (catalog.lists(number) and numbers.any_covers(shown, number))
            == specs.shows(catalog, meant, number)
        }
      }
    }
  }

  if readings.is_empty() { return :no_number }
  if readings.any(reading => listed_aside(catalog, reading.aside, readings) is not none) {
    return ambiguous_among(catalog, readings)
  }

  fitting = readings.filter(reading => fits(catalog, reading))
  if fitting.is_empty() { return unknown_as(readings) }
  if fitting.any(reading => reading.doubt is some(:some_of_them))
      or lacks_full_numbers(catalog, readings) {
    return ambiguous_among(catalog, readings)
  }

  chosen = fitting.first_where(reading => reading.doubt is none)
    else return ambiguous_among(catalog, readings)
  for at, other in fitting {
    invariant every earlier in fitting[..at] { specs.agree(catalog, chosen, earlier) }

    if not agree(catalog, chosen, other) { return ambiguous_among(catalog, readings) }
  }

  prove readings.has(chosen) and specs.fits(catalog, chosen)
  :clear(listed_in(catalog, chosen), unlisted_in(catalog, chosen))
}

fn lacks_full_numbers(catalog: Catalog, readings: [Reading]) -> Bool {
  claim result == specs.lacks_full_numbers(catalog, readings)

  readings.any(reading => reading.is_full)
    and not readings.any(reading => has_listed_full_number(catalog, reading))
}

fn has_listed_full_number(catalog: Catalog, reading: Reading) -> Bool {
  claim result == specs.has_listed_full_number(catalog, reading)

  reading.is_full
    and fits(catalog, reading)
    and (reading.doubt is none or is_listed(catalog, reading.spans[0].first().object()))
}

fn is_listed(catalog: Catalog, number: Number) -> Bool {
  claim result == catalog.lists(number)

  catalog.lists_any(Span.of(number))
}

fn listed_in(catalog: Catalog, reading: Reading) -> List<Span> {
  claim every span in result { specs.covers_any(catalog, span) }
  claim every number: Number {
    (catalog.lists(number) and numbers.any_covers(result, number))
      == specs.shows(catalog, reading, number)
  }

  reading.spans.filter(span => catalog.lists_any(span))
}

fn unlisted_in(catalog: Catalog, reading: Reading) -> List<Span> {
  claim every span: Span {
    result.has(span) == (reading.spans.has(span) and not specs.covers_any(catalog, span))
  }

  reading.spans.filter(span => not catalog.lists_any(span))
}

// If none of a folder's things is listed, it doesn't matter which of them the picture shows.
fn unknown_as(readings: [Reading]) -> Verdict {
  claim result is :unknown(shown) and shown.is_empty() == readings.is_empty()

  var shown = List<Reading>()
  for reading in readings {
    shown.push_unique(Reading { spans: reading.spans, doubt: reading.doubt_about_numbers() })
  }

  :unknown(shown)
}

fn ambiguous_among(catalog: Catalog, readings: [Reading]) -> Verdict {
  claim result is :ambiguous(rivals) and specs.has_each_fitting(catalog, readings, rivals)
  claim if specs.has_listed_aside(catalog, readings)
      or any reading in readings { specs.fits(catalog, reading) } {
    result is :ambiguous(shown) and not shown.is_empty()
  }

  // Full numbers that don't fit are shown too, if they're what keeps a shorter form from credit.
  full = readings.filter(reading => reading.is_full)
  shorter = fitting_among(catalog, readings.filter(reading => not reading.is_full))
  if shorter.is_empty() or full.any(reading => fits(catalog, reading)) {
    return :ambiguous(fitting_among(catalog, readings))
  }

  prove specs.has_each_fitting(catalog, readings, shorter)
  :ambiguous(Set.of(shorter + spelled_out(catalog, full)).keys())
}

fn fitting_among(catalog: Catalog, readings: [Reading]) -> List<Reading> {
  claim specs.has_each_fitting(catalog, readings, result)

  spelled_out(catalog, readings).filter(reading => fits(catalog, reading))
}

// Returns the readings as the report gives them, once each however they were written. An aside
// makes a second reading if it could add something that's listed, and is otherwise only a label.
fn spelled_out(catalog: Catalog, readings: [Reading]) -> List<Reading> {
  claim every reading in readings { specs.is_spelled_out(catalog, reading, result) }

  var all = List<Reading>()
  for at, reading in readings {
    invariant every earlier in readings[..at] { specs.is_spelled_out(catalog, earlier, all) }

    all.push_unique(Reading { spans: reading.spans, doubt: reading.doubt })
    if listed_aside(catalog, reading.aside, [reading]) is some(aside) {
      doubt = if aside.number.part == numbers.whole { Doubt.caption } else { Doubt.label }
      all.push_unique(Reading { spans: reading.spans + [aside.span()], doubt })
    }
  }

  all
}

// Returns the aside if the catalog lists what it names, and none of the readings credits that item.
fn listed_aside(catalog: Catalog, aside: Aside?, readings: [Reading]) -> Aside? {
  claim result == if specs.is_listed_aside(catalog, aside, readings) { aside } else { none }

  number = (try aside).number
  if not is_listed(catalog, number) { return none }
  if readings.any(reading => shows_object(catalog, reading, number)) { none } else { aside }
}

fn shows_object(catalog: Catalog, reading: Reading, object: Number) -> Bool {
  claim result == specs.shows_object(catalog, reading, object)

  object.part == numbers.whole and reading.spans.any(span => {
    (span.year, span.gift) == (object.year, object.gift)
      and span.first_item <= object.item <= span.last_item
      and catalog.lists_any(Span { ..span, first_item: object.item, last_item: object.item })
  })
}

fn fits(catalog: Catalog, reading: Reading) -> Bool {
  claim result == specs.fits(catalog, reading)

  reading.spans.any(span => catalog.lists_any(span))
}

fn agree(catalog: Catalog, one: Reading, other: Reading) -> Bool {
  claim result == specs.agree(catalog, one, other)

  one.spans == other.spans
    or not (shows_more(catalog, one, other) or shows_more(catalog, other, one))
}

// Whether one reading shows something that the other doesn't.
fn shows_more(catalog: Catalog, one: Reading, other: Reading) -> Bool {
  claim result == any number: Number {
    specs.shows(catalog, one, number) and not specs.shows(catalog, other, number)
  }

  var rest = copy one.spans
  for at, span in other.spans {
    invariant every number: Number {
      numbers.any_covers(rest, number)
        == (numbers.any_covers(one.spans, number)
          and not numbers.any_covers(other.spans[..at], number))
    }

    rest = rest.flat_map(piece => piece.without(span))
  }

  rest.any(piece => catalog.lists_any(piece))
}
