// The registrar's rulings, and which of them decides a name.
import printf
import ./numbers { Span }
import ./patterns { Pattern, Patterns }
import ./verdicts { Reading }

pub type Kind = ignore | numbers(List<Span>) | pattern(Pattern)

// `path` and `text` are as the registrar wrote them.
pub data Ruling { path: Text, text: Text, kind: Kind }

// A place is an image's or a folder's path as the report prints it, or this.
const whole_store = "."

pub fn place_of(written: Str) -> Text { printf.replace_control_chars(written.trim_suffix("/")) }

pub type Outcome = ignored | read_as(List<Reading>)

// `deciders` has the positions of the rulings that decide the name.
pub data Decision { deciders: List<Int>, outcome: Outcome }

pub type Rulings {
  pub readonly all: List<Ruling> = [],
  pub readonly name_counts: List<Int> = [],  // How many names each ruling has decided.
  // A place has either one ruling that decides all its names alike, or patterns.
  outright: Map<Text, Decision> = Map(),
  patterns: Map<Text, Patterns> = Map(),
}

pub fn Rulings.new(all: [Ruling]) -> Rulings {
  var outright = Map<Text, Decision>(), patterns = Map<Text, Patterns>()
  for at, ruling in all {
    place = place_of(ruling.path)
    match ruling.kind {
      :ignore => outright[place] = Decision { deciders: [at], outcome: :ignored }
      :numbers(spans) => outright[place] = Decision {
        deciders: [at],
        outcome: :read_as([Reading { spans }]),
      }
      :pattern(pattern) => patterns.get_or_insert_by(place, () => Patterns.new()).add(pattern, at)
    }
  }

  Rulings { all, name_counts: List.filled(all.size, 0), outright, patterns }
}

// Returns what the rulings make of this name, if any applies, and counts it under those that
// decide it.
pub fn Rulings.apply(edit self, path: Str) -> Outcome? {
  decision = try @decide(path)
  for at in decision.deciders { @name_counts[at] += 1 }
  decision.outcome
}

pub fn Rulings.decide(self, path: Str) -> Decision? {
  if @all.is_empty() { return none }
  printed = printf.replace_control_chars(path)
  for end in reverse 1..printed.size + 1 {
    if end < printed.size and printed[end] != '/' { continue }
    if @decide_at(printed[..end], path) is some(decision) { return decision }
  }

  @decide_at(whole_store, path)
}

fn Rulings.decide_at(self, place: Str, path: Str) -> Decision? {
  if @outright.get(place) is some(decision) { return decision }
  found = (try @patterns.get(place)).matches(path)
  if found.is_empty() { return none }
  rivals = in_order(found.map(each => each.number))
  Decision {
    deciders: in_order(found.map(each => each.id)),
    outcome: :read_as(rivals.map(number => Reading { spans: [Span.of(number)] })),
  }
}

// Sorts the items, and leaves one of each.
fn in_order<T: Ordered + Equal>(take items: List<T>) -> List<T> {
  items.sort()
  items.dedup()
  items
}
