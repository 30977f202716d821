// Keeps count of the views of each object and part, and of the names that need a person's eye.
import ./catalog { Catalog, Entry }
import ./numbers { Number, Span }
import ./scopes { Scope }
import ./verdict_specs
import ./verdicts { Reading }
import ./views { ImageId, Views }

pub data NameReadings { path: Text, readings: List<Reading> }

pub type Survey {
  pub readonly catalog: Catalog,  // Names are judged by all of it, whatever the scope.
  pub readonly scope: Scope,
  views: Views = Views.new(),
  pub readonly images: Set<ImageId> = Set(),
  pub readonly name_count: Int = 0,
  pub readonly unknown: List<NameReadings> = [],
  pub readonly ambiguous: List<NameReadings> = [],
  pub readonly unnumbered: List<Text> = [],
  pub readonly left_out_count: Int = 0,  // The names that are only about things outside the scope.
  ruled_counts: Map<Int, Int> = Map(),
}
  // No line is only about other years or gifts.
  claim every name in @unknown { belongs(@scope, name.readings) }
  claim every name in @ambiguous { belongs(@scope, name.readings) }

pub fn Survey.new(take catalog: Catalog, scope: Scope = :everything) -> Survey {
  claim every number: Number { result.view_count(number) == 0 }
  claim result.left_out_count == 0

  Survey { catalog, scope }
}

pub spec fn Survey.has_view(self, number: Number, image: ImageId) -> Bool {
  @catalog.lists(number) and @views.has_view(number, image)
}

pub spec fn Survey.view_count(self, number: Number) -> Int {
  if @catalog.lists(number) { @views.count(number) } else { 0 }
}

// Returns the number of views of each of the catalog's entries.
pub fn Survey.view_counts(self) -> List<Int> {
  claim result.size == @catalog.entries.size
  claim every at, entry in @catalog.entries { result[at] == @view_count(entry.number) }

  @views.counts(@catalog)
}

// A picture of a part is also a picture of its object, but not the other way around.
spec fn counts_for(shown: Number, number: Number) -> Bool {
  number == shown or number == Number { ..shown, part: numbers.whole }
}

spec fn gives_credit(catalog: Catalog, readings: [Reading], number: Number) -> Bool {
  verdict_specs.is_clear(catalog, readings) and catalog.lists(number) and any shown: Number {
    counts_for(shown, number)
      and any reading in readings { verdict_specs.shows(catalog, reading, shown) }
  }
}

spec fn paths(names: [NameReadings]) -> [Text] { names.map(name => name.path) }

spec fn only_if(is_wanted: Bool, path: Text) -> [Text] {
  if is_wanted { [path] } else { [] }
}

// Whether the path is in one of the lists of names that need a person's eye.
pub spec fn Survey.reports(self, path: Text) -> Bool {
  paths(@unknown).has(path) or paths(@ambiguous).has(path) or @unnumbered.has(path)
}

spec fn Survey.listed_count(self) -> Int { @unknown.size + @ambiguous.size + @unnumbered.size }

// The readings on the line of a name that's unknown or ambiguous.
spec fn line_of(catalog: Catalog, readings: [Reading]) -> [Reading] {
  match verdicts.judge(catalog, readings) {
    :unknown(tried) => likeliest(catalog, tried)
    :ambiguous(rivals) => rivals
    else => []
  }
}

spec fn reaches(scope: Scope, spans: [Span]) -> Bool {
  any span in spans { scope.has(span.first()) }
}

spec fn belongs(scope: Scope, line: [Reading]) -> Bool {
  scope is :everything or any reading in line { reaches(scope, reading.spans) }
}

// Takes in one name of an image.
pub fn Survey.add(edit self, path: Str, image: ImageId, readings: [Reading]) {
  claim identical(@catalog, old @catalog) and @scope == old @scope

  // A name that's ambiguous or unknown gives nothing credit.
  claim if not verdict_specs.is_clear(@catalog, readings) { identical(@views, old @views) }

  // A clear name gives credit for what it shows and nothing else, and no credit is lost.
  claim every number: Number {
    every other: ImageId {
      is_credited = other == image and gives_credit(@catalog, readings, number)
      @has_view(number, other) == ((old self).has_view(number, other) or is_credited)
    }
  }

  // A doubtful reading, such as a date's, never gives credit that a sure one doesn't.
  claim every number: Number {
    if @has_view(number, image) and not (old self).has_view(number, image) {
      any reading in readings {
        reading.doubt is none and any shown: Number {
          counts_for(shown, number) and verdict_specs.shows(@catalog, reading, shown)
        }
      }
    }
  }

  // An image is one view at most, however many links lead to it.
  claim every number: Number {
    is_new = @has_view(number, image) and not (old self).has_view(number, image)
    @view_count(number) == (old self).view_count(number) + Int(is_new)
  }

  // An ambiguous name, an unknown one and one with no number each join their list, and only that.
  // The first two do so just if their line belongs in the scope.
  spec is_wanted = belongs(old @scope, line_of(old @catalog, readings))
  claim paths(@ambiguous)
    == paths(old @ambiguous)
      + only_if(verdict_specs.is_ambiguous(@catalog, readings) and is_wanted, path)
  claim @unnumbered == old @unnumbered + only_if(readings.is_empty(), path)
  claim if not verdict_specs.is_clear(@catalog, readings) {
    paths(@unknown)
      == paths(old @unknown)
        + only_if(verdict_specs.is_unknown(@catalog, readings) and is_wanted, path)
  }

  // A clear name is reported too if it also shows something in the scope that isn't listed.
  claim if verdict_specs.is_clear(@catalog, readings) {
    any unlisted: List<Span> {
      verdict_specs.are_unlisted(@catalog, readings, unlisted)
        and paths(@unknown) == paths(old @unknown) + only_if(reaches(@scope, unlisted), path)
    }
  }

  // No name is dropped in silence.
  claim @reports(path)
    or @left_out_count == old @left_out_count + 1
    or any entry in @catalog.entries { @scope.has(entry.number) and @has_view(entry.number, image) }
  claim @name_count == old @name_count + 1
  claim every other: ImageId {
    @images.has(other) == ((old @images).has(other) or other == image)
  }

  // It's counted as left out just if it joins no list and credits nothing in the scope.
  spec credits_scope = any number: Number {
    (old @scope).has(number) and gives_credit(old @catalog, readings, number)
  }

  claim @left_out_count
    == old @left_out_count + Int(@listed_count() == (old self).listed_count() and not credits_scope)

  // A name that may show something listed in the scope is never left out, and nor is any name if
  // the survey is of everything.
  claim if @scope is :everything or any number: Number {
    @scope.has(number)
      and any reading in readings { verdict_specs.shows(@catalog, reading, number) }
  } {
    @left_out_count == old @left_out_count
  }

  @images.add(image)
  @name_count += 1
  match verdicts.judge(@catalog, readings) {
    :no_number => @unnumbered.push(path)
    :unknown(tried) => {
      name = NameReadings { path, readings: likeliest(@catalog, tried) }
      if name.concerns(@scope) { @unknown.push(name) } else { @left_out_count += 1 }
    }
    :ambiguous(rivals) => {
      name = NameReadings { path, readings: rivals }
      if name.concerns(@scope) { @ambiguous.push(name) } else { @left_out_count += 1 }
    }
    :clear(shown, unlisted) => {
      @views.add_all(with_their_objects(shown), image)
      if unlisted.any(span => @scope.has(span.first())) {
        @unknown.push(NameReadings { path, readings: [Reading { spans: unlisted }] })
      } else if not shown.any(span => @scope.has(span.first())) {
        @left_out_count += 1
      }
    }
  }
}

// Whether the name's line belongs in the report. A span never reaches beyond its first number's
// gift.
fn NameReadings.concerns(self, scope: Scope) -> Bool {
  claim result == belongs(scope, @readings)

  scope is :everything
    or @readings.any(reading => reading.spans.any(span => scope.has(span.first())))
}

// An unknown 87.12.3 has a reading for each century, and only those nearest to the museum's years
// are worth showing.
fn likeliest(catalog: Catalog, readings: [Reading]) -> List<Reading> {
  nearest = readings.map(reading => years_outside(catalog, reading)).min()
  readings.filter(reading => years_outside(catalog, reading) == nearest)
}

fn years_outside(catalog: Catalog, reading: Reading) -> Int {
  (some(first), some(last)) = (catalog.entries.first(), catalog.entries.last()) else return 0
  year = reading.spans[0].year
  max(0, max(first.number.year - year, year - last.number.year))
}

// Takes in a name that only the totals count.
pub fn Survey.add_ignored(edit self, image: ImageId) {
  claim identical(self, Survey { ..old self, images: @images, name_count: old @name_count + 1 })
  claim every other: ImageId {
    @images.has(other) == ((old @images).has(other) or other == image)
  }

  @images.add(image)
  @name_count += 1
}

// How many names the ruling at this position has decided.
pub fn Survey.ruled_count(self, ruling: Int) -> Int { @ruled_counts.get(ruling) else 0 }

// Counts one more name under each of these rulings.
pub fn Survey.count_under(edit self, rulings: [Int]) {
  claim identical(self, Survey { ..old self, ruled_counts: @ruled_counts })
  claim every ruling: Int {
    @ruled_count(ruling) == (old self).ruled_count(ruling) + rulings.count(each => each == ruling)
  }

  for ruling in rulings { @ruled_counts.get_or_insert(ruling, 0) += 1 }
}

fn with_their_objects(shown: [Span]) -> List<Span> {
  claim every number: Number {
    numbers.any_covers(result, number) == any span in shown {
      span.covers(number) or (span.first_part != numbers.whole and number == span.first().object())
    }
  }

  parts = shown.filter(span => span.first_part != numbers.whole)
  shown + parts.map(span => Span.of(span.first().object()))
}

pub fn Survey.unphotographed(self) -> List<Entry> {
  claim every entry: Entry {
    result.has(entry)
      == (@catalog.entries.has(entry)
        and @scope.has(entry.number)
        and every image: ImageId { not @has_view(entry.number, image) })
  }

  claim result
    == @catalog.entries.filter(entry => @scope.has(entry.number) and @view_count(entry.number) == 0)

  counts = @view_counts()
  var missing = List<Entry>()
  for at, entry in @catalog.entries {
    if @scope.has(entry.number) and counts[at] == 0 { missing.push(entry) }
  }

  missing
}
