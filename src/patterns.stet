// Patterns such as {year}.{gift}/{item}_*, and the numbers that they find in an image's path.
import ./numbers { Number }
import ./tokens

type Piece = exact(u8) | star | year | gift | item

const fields: List<(Text, Piece)> = [(`{year}`, :year), (`{gift}`, :gift), (`{item}`, :item)]

pub type Pattern { pieces: List<Piece> }

Pattern is Equal

// Returns none unless the text has each field once.
pub fn Pattern.read(text: Str) -> Pattern? {
  var pieces = List<Piece>(), at = 0
  while at < text.size {
    if fields.first_where(((name, _)) => text.bytes[at..].starts_with(name))
        is some((name, field)) {
      pieces.push(field)
      at += name.size
    } else {
      pieces.push(if text[at] == '*' { :star } else { :exact(text[at]) })
      at += 1
    }
  }

  has_each_once = fields.all(((_, field)) => pieces.count(piece => piece == field) == 1)
  if has_each_once { Pattern { pieces } } else { none }
}

// Patterns that begin alike share a branch of this tree, so a folder can have thousands of them,
// and a name is only tried against those that have matched so far. The first node is the root.
pub type Patterns { nodes: List<Node> = [Node {}] }
  claim not @nodes.is_empty() and every node in @nodes {
    every branch in node.branches { 0 <= branch.node < @nodes.size }
  }

// `ids` has the patterns that end here.
data Node { branches: List<Branch> = [], ids: List<Int> = [] }
data Branch { piece: Piece, node: Int }

pub spec fn Patterns.has(self, id: Int) -> Bool {
  any node in @nodes { node.ids.has(id) }
}

pub fn Patterns.new() -> Patterns { Patterns {} }

pub fn Patterns.add(edit self, pattern: Pattern, id: Int) {
  claim every other: Int { @has(other) == (other == id or (old self).has(other)) }

  var node = 0
  for piece in pattern.pieces {
    if @nodes[node].branches.first_where(branch => branch.piece == piece) is some(branch) {
      node = branch.node
    } else {
      @nodes[node].branches.push(Branch { piece, node: @nodes.size })
      node = @nodes.size
      @nodes.push(Node {})
    }
  }

  @nodes[node].ids.push(id)
}

pub data Match { id: Int, number: Number }

// One way to match the start of a pattern: where it has got to, and what its fields have taken.
data Way { at: Int, number: Number }

// Finds each way in which a pattern matches whole names at the end of the path, less its extension.
pub fn Patterns.matches(self, path: Str) -> List<Match> {
  claim every each in result { @has(each.id) }

  stem = path.cut_last('.').0.bytes
  var found = List<Match>()
  var ahead: List<(Int, List<Way>)> = [(0, from_each_name(stem))]
  while ahead.pop() is some((node, ways)) {
    for way in ways {
      if way.at == stem.size {
        found.extend(@nodes[node].ids.map(id => Match { id, number: way.number }))
      }
    }

    for branch in @nodes[node].branches {
      further = after_piece(branch.piece, stem, ways)
      if not further.is_empty() { ahead.push((branch.node, further)) }
    }
  }

  found
}

fn from_each_name(stem: [u8]) -> List<Way> {
  var ways = List<Way>()
  for at in 0..stem.size {
    if at == 0 or stem[at - 1] == '/' {
      ways.push(Way { at, number: Number { year: 0, gift: 0, item: 0 } })
    }
  }

  ways
}

fn after_piece(piece: Piece, stem: [u8], ways: [Way]) -> List<Way> {
  match piece {
    :exact(byte) => ways.filter_map(way => if stem.get(way.at) == byte {
      Way { ..way, at: way.at + 1 }
    } else {
      none
    })
    :star => after_star(stem, ways)
    :year => ways.filter_map(way => after_year(stem, way))
    :gift => ways.filter_map(way => after_gift(stem, way))
    :item => ways.filter_map(way => after_item(stem, way))
  }
}

// Ways that meet are kept once, or each star would multiply them.
fn after_star(stem: [u8], ways: [Way]) -> List<Way> {
  var reached = Set<Way>()
  for way in ways {
    var at = way.at
    while reached.add(Way { ..way, at }) and at < stem.size and stem[at] != '/' { at += 1 }
  }

  reached.keys()
}

// Whether the value is written from `start` to `end`, with no digit on either side.
spec fn is_whole_run(stem: [u8], start: Int, end: Int, value: Int) -> Bool {
  0 <= start < end <= stem.size
    and stem[start..end].parse_digits(10) == value
    and (start == 0 or not stem[start - 1].is_digit())
    and (end == stem.size or not stem[end].is_digit())
}

fn after_year(stem: [u8], way: Way) -> Way? {
  claim if result is some(next) {
    is_whole_run(stem, way.at, next.at, next.number.year) and next.at == way.at + 4
  }

  (year, end) = try run_of_digits(stem, way.at)
  if end - way.at != 4 or not numbers.is_year(year) { return none }
  Way { at: end, number: Number { ..way.number, year } }
}

fn after_gift(stem: [u8], way: Way) -> Way? {
  claim if result is some(next) { is_whole_run(stem, way.at, next.at, next.number.gift) }

  (gift, end) = try run_of_digits(stem, way.at)
  Way { at: end, number: Number { ..way.number, gift } }
}

fn after_item(stem: [u8], way: Way) -> Way? {
  // So item 10 is never taken for item 1.
  claim if result is some(next) {
    any end in way.at..next.at + 1 { is_whole_run(stem, way.at, end, next.number.item) }
  }

  (item, start) = try run_of_digits(stem, way.at)
  var end = start
  while stem.decode_char(end) is some((c, size)) and tokens.is_letter(c) { end += size }
  letters = (try stem[start..end].utf8()).lower_ascii()
  part = if letters.is_empty() { numbers.whole } else { try numbers.read_part(letters) }
  Way { at: end, number: Number { ..way.number, item, part } }
}

// Returns the value and the end of the run of digits that begins here, if one does.
fn run_of_digits(stem: [u8], start: Int) -> (Int, Int)? {
  claim if result is some((value, end)) { is_whole_run(stem, start, end, value) }

  if start > 0 and stem[start - 1].is_digit() { return none }
  var end = start
  while end < stem.size and stem[end].is_digit() { end += 1 }
  (try stem[start..end].parse_digits(10), end)
}
