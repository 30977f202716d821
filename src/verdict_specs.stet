// What it takes for a name to get credit, as the claims put it. Nothing here runs. Where the code
// needs one of these, verdicts.stet has a function of the same name that's proved to agree with it.
import ./catalog { Catalog }
import ./numbers { Number, Span }
import ./verdicts { Aside, Reading }

// Whether this reading would give credit to that number.
pub spec fn shows(catalog: Catalog, reading: Reading, number: Number) -> Bool {
  catalog.lists(number) and any span in reading.spans { span.covers(number) }
}

// Whether the catalog lists anything that the reading covers. If not, the reading is ruled out.
pub spec fn fits(catalog: Catalog, reading: Reading) -> Bool {
  any number: Number { shows(catalog, reading, number) }
}

pub spec fn agree(catalog: Catalog, one: Reading, other: Reading) -> Bool {
  every number: Number { shows(catalog, one, number) == shows(catalog, other, number) }
}

// Whether the reading would give credit to that object, for itself or for one of its parts.
pub spec fn shows_object(catalog: Catalog, reading: Reading, object: Number) -> Bool {
  any number: Number {
    shows(catalog, reading, number) and number.object() == object
  }
}

// Whether a caption or a label could also be an item or a part that the catalog lists. An item that
// the name shows anyway, as in "1987.12.1, 1 of 3", doesn't count.
pub spec fn has_listed_aside(catalog: Catalog, readings: [Reading]) -> Bool {
  any reading in readings { is_listed_aside(catalog, reading.aside, readings) }
}

pub spec fn is_listed_aside(catalog: Catalog, aside: Aside?, readings: [Reading]) -> Bool {
  aside is some(named)
    and catalog.lists(named.number)
    and every reading in readings { not shows_object(catalog, reading, named.number) }
}

// Whether a folder is named for several things, and the catalog lists any of them. Even if it lists
// just one, the picture may be of another.
pub spec fn has_listed_group(catalog: Catalog, readings: [Reading]) -> Bool {
  any reading in readings {
    reading.doubt is some(:some_of_them) and fits(catalog, reading)
  }
}

// Whether the reading has a number in full that the catalog bears out. The doubtful range in
// 1987.12.1-2 may fit by its item 2, but it's item 1 that's written in full.
pub spec fn has_listed_full_number(catalog: Catalog, reading: Reading) -> Bool {
  reading.is_full
    and fits(catalog, reading)
    and (reading.doubt is none or catalog.lists(reading.spans[0].first().object()))
}

// Whether the path has numbers in full, and the catalog rules them all out. The picture is then
// likely to be of something uncataloged, whatever a shorter form could mean.
pub spec fn lacks_full_numbers(catalog: Catalog, readings: [Reading]) -> Bool {
  (any reading in readings { reading.is_full })
    and every reading in readings { not has_listed_full_number(catalog, reading) }
}

// Whether the readings that fit all mean the same, one of them is beyond doubt, and nothing else in
// the path stands in its way.
pub spec fn is_clear(catalog: Catalog, readings: [Reading]) -> Bool {
  not has_listed_aside(catalog, readings)
    and not has_listed_group(catalog, readings)
    and not lacks_full_numbers(catalog, readings)
    and any chosen in readings {
      chosen.doubt is none
        and fits(catalog, chosen)
        and every other in readings { not fits(catalog, other) or agree(catalog, chosen, other) }
    }
}

// Whether the name has readings, and the catalog lists nothing that any of them could mean.
pub spec fn is_unknown(catalog: Catalog, readings: [Reading]) -> Bool {
  not readings.is_empty()
    and not has_listed_aside(catalog, readings)
    and every reading in readings { not fits(catalog, reading) }
}

// Whether the name could mean something that's listed, and yet isn't clear.
pub spec fn is_ambiguous(catalog: Catalog, readings: [Reading]) -> Bool {
  not is_clear(catalog, readings)
    and (has_listed_aside(catalog, readings) or any reading in readings { fits(catalog, reading) })
}

// Whether these are just the spans that cover nothing in the catalog, in a reading that's beyond
// doubt and fits it.
pub spec fn are_unlisted(catalog: Catalog, readings: [Reading], unlisted: [Span]) -> Bool {
  any reading in readings {
    reading.doubt is none and fits(catalog, reading) and every span: Span {
      unlisted.has(span) == (reading.spans.has(span) and not covers_any(catalog, span))
    }
  }
}

pub spec fn covers_any(catalog: Catalog, span: Span) -> Bool {
  any number: Number { catalog.lists(number) and span.covers(number) }
}

pub spec fn has_each_fitting(catalog: Catalog, readings: [Reading], rivals: [Reading]) -> Bool {
  every reading in readings {
    if fits(catalog, reading) {
      any rival in rivals { rival.spans == reading.spans }
    }
  }
}

pub spec fn is_spelled_out(catalog: Catalog, reading: Reading, all: [Reading]) -> Bool {
  all.has(Reading { spans: reading.spans, doubt: reading.doubt })
    and if reading.aside is some(aside) and is_listed_aside(catalog, aside, [reading]) {
      any each in all { shows(catalog, each, aside.number) }
    }
}
