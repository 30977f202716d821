// Which images show which objects and parts.
import ./catalog { Catalog }
import ./layers { Layers, Run }
import ./numbers { Number, Span }

// The file itself, which is the same through every hard or symbolic link to it.
pub data ImageId { device: Int, inode: Int }

// It keeps each range as its two ends, since thousands of images may each show thousands of items.
pub type Views { shown: Map<ImageId, List<Span>> }

pub fn Views.new() -> Views { Views { shown: Map() } }

pub spec fn Views.has_view(self, number: Number, image: ImageId) -> Bool {
  @shown.get(image) is some(spans) and numbers.any_covers(spans, number)
}

pub spec fn Views.count(self, number: Number) -> Int {
  @shown.values().count(spans => numbers.any_covers(spans, number))
}

// Whether `after` is `before` with this image among the views of these spans, and counted once.
pub spec fn has_added(before: Views, after: Views, spans: [Span], image: ImageId) -> Bool {
  every number: Number {
    is_new = numbers.any_covers(spans, number) and not before.has_view(number, image)
    after.count(number) == before.count(number) + Int(is_new) and every other: ImageId {
      after.has_view(number, other)
        == (before.has_view(number, other) or (is_new and other == image))
    }
  }
}

pub fn Views.add_all(edit self, spans: [Span], image: ImageId) {
  claim has_added(old self, self, spans, image)

  @shown.get_or_insert(image, []).extend(spans)
}

// Returns the number of views of each of the catalog's entries. Each image is one layer over them.
pub fn Views.counts(self, catalog: Catalog) -> List<Int> {
  claim result.size == catalog.entries.size
  claim every at, entry in catalog.entries { result[at] == @count(entry.number) }

  var images = Layers.new(2 * catalog.entries.size)
  for _, spans in @shown { images.add(spans.map(span => run_of(catalog, span))) }

  depths = images.depths()
  List.filled_by(
    catalog.entries.size,
    at => depths[offset_of(catalog, catalog.entries[at].number) + at],
  )
}

// The row has the catalog twice: once to count objects, and once to count parts. So a range of
// items is one run, and doesn't count for the parts that are listed among them.
fn offset_of(catalog: Catalog, number: Number) -> Int {
  if number.part == numbers.whole { 0 } else { catalog.entries.size }
}

fn run_of(catalog: Catalog, span: Span) -> Run {
  claim 0 <= result.start <= result.end <= 2 * catalog.entries.size
  claim every at, entry in catalog.entries {
    (result.start <= offset_of(catalog, entry.number) + at < result.end)
      == span.covers(entry.number)
  }

  (start, end) = catalog.bounds_of(span)
  offset = offset_of(catalog, span.first())
  Run { start: offset + start, end: offset + end }
}
