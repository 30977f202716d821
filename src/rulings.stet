// The registrar's rulings, and which of them decides a name.
import printf
import ./numbers { Span }
import ./verdicts { Reading }

pub type Kind = ignore | numbers(List<Span>)

// `path` and `text` are as the registrar wrote them.
pub data Ruling { path: Text, text: Text, kind: Kind }

// A place is an image's or a folder's path as the report prints it, or this.
const whole_store = "."

pub fn place_of(written: Str) -> Text { printf.replace_control_chars(written.trim_suffix("/")) }

pub type Outcome = ignored | read_as(List<Reading>)

// `deciders` has the positions of the rulings that decide the name.
pub data Decision { deciders: List<Int>, outcome: Outcome }

pub type Rulings {
  pub readonly all: List<Ruling> = [],
  pub readonly name_counts: List<Int> = [],  // How many names each ruling has decided.
  outright: Map<Text, Int> = Map(),          // The position of each place's ruling.
}

pub fn Rulings.new(all: [Ruling]) -> Rulings {
  var outright = Map<Text, Int>()
  for at, ruling in all { outright[place_of(ruling.path)] = at }

  Rulings { all, name_counts: List.filled(all.size, 0), outright }
}

// Returns what the rulings make of this name, if any applies, and counts it under those that
// decide it.
pub fn Rulings.apply(edit self, path: Str) -> Outcome? {
  decision = try @decide(path)
  for at in decision.deciders { @name_counts[at] += 1 }
  decision.outcome
}

pub fn Rulings.decide(self, path: Str) -> Decision? {
  if @all.is_empty() { return none }
  printed = printf.replace_control_chars(path)
  for end in reverse 1..printed.size + 1 {
    if end < printed.size and printed[end] != '/' { continue }
    if @decide_at(printed[..end]) is some(decision) { return decision }
  }

  @decide_at(whole_store)
}

fn Rulings.decide_at(self, place: Str) -> Decision? {
  at = try @outright.get(place)
  outcome: Outcome = match @all[at].kind {
    :ignore => :ignored
    :numbers(spans) => :read_as([Reading { spans }])
  }

  Decision { deciders: [at], outcome }
}
