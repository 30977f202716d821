// The registrar's rulings, and which of them decides a name.
import printf
import ./numbers { Span }
import ./patterns { Pattern, Patterns }
import ./verdicts { Reading }

pub type Kind = ignore | numbers(List<Span>) | pattern(Pattern)

// `path` and `text` are as the registrar wrote them.
pub data Ruling { path: Text, text: Text, kind: Kind }

// A place is an image's or a folder's path as the report prints it, or this.
const whole_store = "."

pub fn place_of(written: Str) -> Text { printf.replace_control_chars(written.trim_suffix("/")) }

pub type Outcome = ignored | read_as(List<Reading>)

// `deciders` has the positions of the rulings that decide the name.
pub data Decision { deciders: List<Int>, outcome: Outcome }

pub type Rulings {
  pub readonly all: List<Ruling> = [],
  // A place has either one ruling that decides all its names alike, or patterns.
  outright: Map<Text, Decision> = Map(),
  patterns: Map<Text, Patterns> = Map(),
}
  claim are_filed(@all, @outright, @patterns)

// Whether every ruling is filed under its own place, and nothing else is.
spec fn are_filed(
  all: [Ruling],
  outright: Map<Text, Decision>,
  patterns: Map<Text, Patterns>,
) -> Bool {
  (every ruling in all {
    ruling.kind is :pattern(_) or outright.has(place_of(ruling.path))
  })
    and (every place, decision in outright { is_made_at(all, place, decision) })
    and every place, tree in patterns {
      every id: Int {
        if tree.has(id) { is_at(all, id, place) and all[id].kind is :pattern(_) }
      }
    }
}

spec fn is_at(all: [Ruling], at: Int, place: Str) -> Bool {
  0 <= at < all.size and place_of(all[at].path) == place
}

// Whether the deciders are rulings on this place, and the outcome is what their kind gives.
spec fn is_made_at(all: [Ruling], place: Str, decision: Decision) -> Bool {
  not decision.deciders.is_empty()
    and has_no_repeats(decision.deciders)
    and every at in decision.deciders {
      is_at(all, at, place) and match all[at].kind {
        :ignore => decision.deciders.size == 1 and decision.outcome is :ignored
        :numbers(spans) => decision.deciders.size == 1
          and decision.outcome is :read_as(readings)
          and readings == [Reading { spans }]
        :pattern(_) => decision.outcome is :read_as(readings) and not readings.is_empty()
      }
    }
}

pub fn Rulings.new(all: [Ruling]) -> Rulings {
  claim result.all == all

  var outright = Map<Text, Decision>(), patterns = Map<Text, Patterns>()
  for at, ruling in all {
    invariant are_filed(all[..at], outright, patterns)

    place = place_of(ruling.path)
    match ruling.kind {
      :ignore => outright[place] = Decision { deciders: [at], outcome: :ignored }
      :numbers(spans) => outright[place] = Decision {
        deciders: [at],
        outcome: :read_as([Reading { spans }]),
      }
      :pattern(pattern) => patterns.get_or_insert_by(place, () => Patterns.new()).add(pattern, at)
    }
  }

  Rulings { all, outright, patterns }
}

// Returns none if no ruling applies to the name.
pub fn Rulings.decide(self, path: Str) -> Decision? {
  spec places = places_of(path)

  // The nearest place whose rulings apply decides.
  claim match result {
    none => every place in places { @decide_at(place, path) is none }
    some(decision) => any nearest, place in places {
      @decide_at(place, path) == decision
        and is_made_at(@all, place, decision)
        and every nearer in places[..nearest] { @decide_at(nearer, path) is none }
    }
  }

  if @all.is_empty() { return none }
  for place in places_of(path) {
    if @decide_at(place, path) is some(decision) { return decision }
  }

  none
}

// Returns the image's own place, and then its folders', from the innermost out.
fn places_of(path: Str) -> List<Text> {
  spec shown = printf.replace_control_chars(path)
  claim result.size >= 2 and result[0] == shown and result.last() == whole_store
  claim every at in 1..result.size - 1 { is_parent(result[at], result[at - 1]) }
  claim not result[result.size - 2].has('/')

  var places: List<Text> = [printf.replace_control_chars(path)]
  while places[places.size - 1].cut_last('/') is (folder, some(_)) { places.push(folder) }
  places + [whole_store]
}

spec fn is_parent(folder: [u8], path: [u8]) -> Bool {
  path.starts_with(folder + "/") and not path[folder.size + 1..].has('/')
}

fn Rulings.decide_at(self, place: Str, path: Str) -> Decision? {
  claim if result is some(decision) { is_made_at(@all, place, decision) }

  // An ignore or numbers always apply.
  claim every ruling in @all {
    ruling.kind is :pattern(_) or place_of(ruling.path) != place or result is not none
  }

  if @outright.get(place) is some(decision) { return decision }
  found = (try @patterns.get(place)).matches(path)
  if found.is_empty() { return none }
  rivals = in_order(found.map(each => each.number))
  Decision {
    deciders: in_order(found.map(each => each.id)),
    outcome: :read_as(rivals.map(number => Reading { spans: [Span.of(number)] })),
  }
}

spec fn has_no_repeats(positions: [Int]) -> Bool {
  every later in 0..positions.size {
    every earlier in 0..later { positions[earlier] != positions[later] }
  }
}

// Sorts the items, and leaves one of each.
fn in_order<T: Ordered + Equal>(take items: List<T>) -> List<T> {
  items.sort()
  items.dedup()
  items
}
