// The objects and parts that the museum holds, and which of them a span covers.
import ./numbers { Number, Span }

pub data Entry { number: Number, title: Text }

pub type Catalog { pub readonly entries: List<Entry> }
  claim every later in 0..@entries.size {
    every earlier in 0..later { @entries[earlier].number <= @entries[later].number }
  }

pub fn Catalog.new(take entries: List<Entry>) -> Catalog {
  claim is_permutation(result.entries, old entries)

  entries.sort_by(entry => entry.number)
  Catalog { entries }
}

pub spec fn Catalog.lists(self, number: Number) -> Bool {
  any entry in @entries { entry.number == number }
}

// It searches the catalog and doesn't count through the span, so a gap in the catalog stays a gap,
// and a huge range costs nothing.
pub fn Catalog.lists_any(self, span: Span) -> Bool {
  claim result == any number: Number { @lists(number) and span.covers(number) }

  (start, end) = @bounds_of(span)
  @entries[start..end].any(entry => span.covers(entry.number))
}

// Returns where the entries from the span's first number to its last begin and end. In a range of
// items, their parts are among those, though it doesn't cover them.
pub fn Catalog.bounds_of(self, span: Span) -> (Int, Int) {
  claim 0 <= result.0 <= result.1 <= @entries.size
  claim every at, entry in @entries {
    (result.0 <= at < result.1) == (span.first() <= entry.number <= span.last())
  }

  start = @entries.partition_point(entry => entry.number < span.first())
  end = @entries.partition_point(entry => entry.number <= span.last())
  (start, max(start, end))
}
