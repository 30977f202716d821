import ./helpers { catalog_of }
import ./numbers

type Small = Int where 0 <= it <= 3

fn number(item: Int, part: numbers.Part) -> Number { Number { year: 1987, gift: 12, item, part } }

fn Catalog.covered_by(self, span: Span) -> List<Number> {
  (start, end) = @bounds_of(span)
  @entries[start..end].map(entry => entry.number).filter(number => span.covers(number))
}

test "a range of parts leaves out the ones that aren't listed" {
  catalog = catalog_of([number(3, 4), number(3, 0), number(3, 1), number(3, 6), number(4, 2)])
  expect catalog.covered_by(Span { ..Span.of(number(3, 1)), last_part: 5 })
    == [number(3, 1), number(3, 4)]
}

test "a range of items covers their objects, however long it is" {
  catalog = catalog_of([number(1, 0), number(2, 0), number(2, 1), number(10, 0)])
  expect catalog.covered_by(Span { ..Span.of(number(2, 0)), last_item: Int.max_value() })
    == [number(2, 0), number(10, 0)]
}

test "the search finds what a scan does" (listed: List<(Small, Small)>, ends: [Small; 3]) {
  all = listed.map(((item, part)) => number(item, part))
  first = Span.of(number(ends[0], ends[1]))
  span = if ends[1] == numbers.whole {
    Span { ..first, last_item: ends[2] }
  } else {
    Span { ..first, last_part: ends[2] }
  }

  expect catalog_of(all).covered_by(span) == all.filter(each => span.covers(each)).sorted()
  expect catalog_of(all).lists_any(span) == all.any(each => span.covers(each))
}
