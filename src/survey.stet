// Keeps count of the views of each object and part, and of the names that need a person's eye.
part proofs/survey_consequences

import ./catalog { Catalog, Entry }
import ./numbers { Number, Span }
import ./scopes { Scope }
import ./verdict_specs
import ./verdicts { Reading }
import ./views { ImageId, Views }

pub data NameReadings { path: Text, readings: List<Reading> }

pub type Survey {
  pub readonly catalog: Catalog,  // Names are judged by all of it, whatever the scope.
  pub readonly scope: Scope,
  views: Views = Views.new(),
  pub readonly images: Set<ImageId> = Set(),
  pub readonly name_count: Int = 0,
  pub readonly unknown: List<NameReadings> = [],
  pub readonly ambiguous: List<NameReadings> = [],
  pub readonly unnumbered: List<Text> = [],
  pub readonly left_out_count: Int = 0,  // The names that are only about things outside the scope.
  ruled_counts: Map<Int, Int> = Map(),
}
  // No line is only about other years or gifts.
  claim every name in @unknown { belongs(@scope, name.readings) }
  claim every name in @ambiguous { belongs(@scope, name.readings) }

pub fn Survey.new(take catalog: Catalog, scope: Scope = :everything) -> Survey {
  claim every number: Number { result.view_count(number) == 0 }
  claim result.left_out_count == 0

  Survey { catalog, scope }
}

pub spec fn Survey.has_view(self, number: Number, image: ImageId) -> Bool {
  @catalog.lists(number) and @views.has_view(number, image)
}

pub spec fn Survey.view_count(self, number: Number) -> Int {
  if @catalog.lists(number) { @views.count(number) } else { 0 }
}

// Returns the number of views of each of the catalog's entries.
pub fn Survey.view_counts(self) -> List<Int> {
  claim result.size == @catalog.entries.size
  claim every at, entry in @catalog.entries { result[at] == @view_count(entry.number) }

  @views.counts(@catalog)
}

// A picture of a part is also a picture of its object, but not the other way around.
spec fn counts_for(shown: Number, number: Number) -> Bool {
  number == shown or number == Number { ..shown, part: numbers.whole }
}

spec fn gives_credit(catalog: Catalog, readings: [Reading], number: Number) -> Bool {
  verdict_specs.is_clear(catalog, readings) and catalog.lists(number) and any shown: Number {
    counts_for(shown, number)
      and any reading in readings { verdict_specs.shows(catalog, reading, shown) }
  }
}

spec fn paths(names: [NameReadings]) -> [Text] { names.map(name => name.path) }

spec fn only_if(is_wanted: Bool, path: Text) -> [Text] {
  if is_wanted { [path] } else { [] }
}

// Whether the path is in one of the lists of names that need a person's eye.
pub spec fn Survey.reports(self, path: Text) -> Bool {
  paths(@unknown).has(path) or paths(@ambiguous).has(path) or @unnumbered.has(path)
}

spec fn Survey.listed_count(self) -> Int { @unknown.size + @ambiguous.size + @unnumbered.size }

// The readings on the line of a name that's unknown or ambiguous.
spec fn line_of(catalog: Catalog, readings: [Reading]) -> [Reading] {
  match verdicts.judge(catalog, readings) {
    :unknown(tried) => likeliest(catalog, tried)
    :ambiguous(rivals) => rivals
    else => []
  }
}

spec fn reaches(scope: Scope, spans: [Span]) -> Bool {
  any span in spans { scope.has(span.first()) }
}

spec fn belongs(scope: Scope, line: [Reading]) -> Bool {
  scope is :everything or any reading in line { reaches(scope, reading.spans) }
}

// A clear name adds its image to the views of what it shows, and no other view comes or goes. An
// image is one view at most, however many links lead to it.
spec fn follows_credit_rule(
  before: Survey,
  after: Survey,
  image: ImageId,
  readings: [Reading],
) -> Bool {
  every number: Number {
    is_new = gives_credit(before.catalog, readings, number) and not before.has_view(number, image)
    after.view_count(number) == before.view_count(number) + Int(is_new) and every other: ImageId {
      after.has_view(number, other)
        == (before.has_view(number, other) or (is_new and other == image))
    }
  }
}

// An ambiguous name, an unknown one and one with no number each join their list, and only that.
// The first two do so just if their line belongs in the scope. A clear name is listed as unknown
// too if it also shows something in the scope that the catalog lacks.
spec fn follows_list_rule(before: Survey, after: Survey, path: Text, readings: [Reading]) -> Bool {
  is_wanted = belongs(before.scope, line_of(before.catalog, readings))
  is_ambiguous = verdict_specs.is_ambiguous(before.catalog, readings)
  is_unknown = verdict_specs.is_unknown(before.catalog, readings)
  after.unnumbered == before.unnumbered + only_if(readings.is_empty(), path)
    and paths(after.ambiguous)
      == paths(before.ambiguous) + only_if(is_ambiguous and is_wanted, path)
    and if verdict_specs.is_clear(before.catalog, readings) {
      any unlisted: List<Span> {
        verdict_specs.are_unlisted(before.catalog, readings, unlisted)
          and paths(after.unknown)
            == paths(before.unknown) + only_if(reaches(before.scope, unlisted), path)
      }
    } else {
      paths(after.unknown) == paths(before.unknown) + only_if(is_unknown and is_wanted, path)
    }
}

// A name is counted as left out just if it joins no list and credits nothing in the scope.
spec fn follows_left_out_rule(before: Survey, after: Survey, readings: [Reading]) -> Bool {
  credits_scope = any number: Number {
    before.scope.has(number) and gives_credit(before.catalog, readings, number)
  }

  is_left_out = after.listed_count() == before.listed_count() and not credits_scope
  after.left_out_count == before.left_out_count + Int(is_left_out)
}

// Takes in one name of an image. What follows from its rules is in proofs/survey_consequences.stet.
pub fn Survey.add(edit self, path: Str, image: ImageId, readings: [Reading]) {
  claim identical(@catalog, old @catalog) and @scope == old @scope
  claim follows_credit_rule(old self, self, image, readings)
  claim follows_list_rule(old self, self, path, readings)
  claim follows_left_out_rule(old self, self, readings)
  claim @name_count == old @name_count + 1
  claim every other: ImageId {
    @images.has(other) == ((old @images).has(other) or other == image)
  }

  @images.add(image)
  @name_count += 1
  match verdicts.judge(@catalog, readings) {
    :no_number => @unnumbered.push(path)
    :unknown(tried) => {
      name = NameReadings { path, readings: likeliest(@catalog, tried) }
      if name.concerns(@scope) { @unknown.push(name) } else { @left_out_count += 1 }
    }
    :ambiguous(rivals) => {
      name = NameReadings { path, readings: rivals }
      if name.concerns(@scope) { @ambiguous.push(name) } else { @left_out_count += 1 }
    }
    :clear(shown, unlisted) => {
      @views.add_all(with_their_objects(shown), image)
      if unlisted.any(span => @scope.has(span.first())) {
        @unknown.push(NameReadings { path, readings: [Reading { spans: unlisted }] })
      } else if not shown.any(span => @scope.has(span.first())) {
        @left_out_count += 1
      }
    }
  }
}

// Whether the name's line belongs in the report. A span never reaches beyond its first number's
// gift.
fn NameReadings.concerns(self, scope: Scope) -> Bool {
  claim result == belongs(scope, @readings)

  scope is :everything
    or @readings.any(reading => reading.spans.any(span => scope.has(span.first())))
}

// An unknown 87.12.3 has a reading for each century, and only those nearest to the museum's years
// are worth showing.
fn likeliest(catalog: Catalog, readings: [Reading]) -> List<Reading> {
  nearest = readings.map(reading => years_outside(catalog, reading)).min()
  readings.filter(reading => years_outside(catalog, reading) == nearest)
}

fn years_outside(catalog: Catalog, reading: Reading) -> Int {
  (some(first), some(last)) = (catalog.entries.first(), catalog.entries.last()) else return 0
  year = reading.spans[0].year
  max(0, max(first.number.year - year, year - last.number.year))
}

// Takes in a name that only the totals count.
pub fn Survey.add_ignored(edit self, image: ImageId) {
  claim identical(self, Survey { ..old self, images: @images, name_count: old @name_count + 1 })
  claim every other: ImageId {
    @images.has(other) == ((old @images).has(other) or other == image)
  }

  @images.add(image)
  @name_count += 1
}

// How many names the ruling at this position has decided.
pub fn Survey.ruled_count(self, ruling: Int) -> Int { @ruled_counts.get(ruling) else 0 }

// Counts one more name under each of these rulings.
pub fn Survey.count_under(edit self, rulings: [Int]) {
  claim identical(self, Survey { ..old self, ruled_counts: @ruled_counts })
  claim every ruling: Int {
    @ruled_count(ruling) == (old self).ruled_count(ruling) + rulings.count(each => each == ruling)
  }

  for ruling in rulings { @ruled_counts.get_or_insert(ruling, 0) += 1 }
}

fn with_their_objects(shown: [Span]) -> List<Span> {
  claim every number: Number {
    numbers.any_covers(result, number) == any span in shown {
      span.covers(number) or (span.first_part != numbers.whole and number == span.first().object())
    }
  }

  parts = shown.filter(span => span.first_part != numbers.whole)
  shown + parts.map(span => Span.of(span.first().object()))
}

pub data CountedEntry { entry: read Entry, view_count: Int }

// Returns the objects and parts that the report is about, each with its number of views.
pub fn Survey.entries_in_scope(self) -> List<CountedEntry> {
  spec wanted = @catalog.entries.filter(entry => @scope.has(entry.number))
  claim result.size == wanted.size and every at, entry in wanted {
    result[at].entry == entry and result[at].view_count == @view_count(entry.number)
  }

  // One is unphotographed exactly when no image is credited to it.
  claim every each in result {
    (each.view_count == 0) == every image: ImageId { not @has_view(each.entry.number, image) }
  }

  counts = @view_counts()
  var counted = List<CountedEntry>()
  for at, entry in @catalog.entries {
    if @scope.has(entry.number) { counted.push(CountedEntry { entry, view_count: counts[at] }) }
  }

  prove every each in counted { each.view_count == @view_count(each.entry.number) }
  prove every number: Number {
    (@view_count(number) == 0) == every image: ImageId { not @has_view(number, image) }
  }

  counted
}
