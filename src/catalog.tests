import ./helpers { catalog_of }
import ./numbers

type Small = Int where 0 <= it <= 3

fn number(item: Int, part: numbers.Part) -> Number { Number { year: 1987, gift: 12, item, part } }

test "a range of parts leaves out the ones that aren't listed" {
  catalog = catalog_of([number(3, 4), number(3, 0), number(3, 1), number(3, 6), number(4, 2)])
  (start, end) = catalog.bounds_of(Span { ..Span.of(number(3, 1)), last_part: 5 })
  expect catalog.entries[start..end].map(entry => entry.number) == [number(3, 1), number(3, 4)]
}

test "a range of items covers their objects and not their parts, however long it is" {
  span = Span { ..Span.of(number(2, 0)), last_item: Int.max_value() }
  all = [number(1, 0), number(2, 0), number(2, 1), number(10, 0)]
  expect catalog_of(all).bounds_of(span) == (1, 4)
  expect all[..].filter(each => catalog_of([each]).lists_any(span)) == [number(2, 0), number(10, 0)]
}

test "the search finds what a scan does" (listed: List<(Small, Small)>, ends: [Small; 3]) {
  all = listed.map(((item, part)) => number(item, part))
  first = Span.of(number(ends[0], ends[1]))
  span = if ends[1] == numbers.whole {
    Span { ..first, last_item: ends[2] }
  } else {
    Span { ..first, last_part: ends[2] }
  }

  catalog = catalog_of(all)
  (start, end) = catalog.bounds_of(span)
  within = catalog.entries[start..end].map(entry => entry.number)
  expect within == all.filter(each => span.first() <= each <= span.last()).sorted()
  expect all.all(each => not span.covers(each) or within.has(each))
  expect catalog.lists_any(span) == all.any(each => span.covers(each))
}
