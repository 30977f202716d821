// The harm that Survey.add can't do. Each lemma requires just the rules that it follows from.
part of survey

// A name that's ambiguous or unknown gives nothing credit.
pub proof fn only_a_clear_name_gives_credit(
  before: Survey,
  after: Survey,
  image: ImageId,
  readings: [Reading],
) {
  require follows_credit_rule(before, after, image, readings)
  require not verdict_specs.is_clear(before.catalog, readings)

  claim every number: Number {
    after.view_count(number) == before.view_count(number) and every other: ImageId {
      after.has_view(number, other) == before.has_view(number, other)
    }
  }
}

// A doubtful reading, such as a date's, never gives credit that a sure one doesn't.
pub proof fn credit_needs_a_sure_reading(
  before: Survey,
  after: Survey,
  image: ImageId,
  readings: [Reading],
  number: Number,
) {
  require follows_credit_rule(before, after, image, readings)
  require after.has_view(number, image), not before.has_view(number, image)

  claim any reading in readings {
    reading.doubt is none and any shown: Number {
      counts_for(shown, number) and verdict_specs.shows(before.catalog, reading, shown)
    }
  }
}

// A name is reported or counted as left out, unless its image is a view of something in the scope.
pub proof fn no_name_is_dropped(
  before: Survey,
  after: Survey,
  path: Text,
  image: ImageId,
  readings: [Reading],
) {
  require follows_credit_rule(before, after, image, readings)
  require follows_list_rule(before, after, path, readings)
  require follows_left_out_rule(before, after, readings)

  claim after.reports(path)
    or after.left_out_count == before.left_out_count + 1
    or any entry in before.catalog.entries {
      before.scope.has(entry.number) and after.has_view(entry.number, image)
    }
}

// A name that may show something listed in the scope is never left out, and nor is any name if the
// survey is of everything.
pub proof fn no_wanted_name_is_left_out(
  before: Survey,
  after: Survey,
  path: Text,
  readings: [Reading],
) {
  require follows_list_rule(before, after, path, readings)
  require follows_left_out_rule(before, after, readings)
  require before.scope is :everything or any number: Number {
    before.scope.has(number)
      and any reading in readings { verdict_specs.shows(before.catalog, reading, number) }
  }

  // Survey.add makes this call, so it has returned.
  claim if verdicts.judge(before.catalog, readings) returns _ {
    after.left_out_count == before.left_out_count
  }
}
