fn set_of(patterns: [Text]) -> Patterns {
  var all = Patterns.new()
  for id, text in patterns { all.add(Pattern.read(text) else panic("it's a pattern"), id) }
  all
}

fn found(pattern: Str, path: Str) -> Text {
  numbers = Set.of(set_of([pattern]).matches(path).map(each => each.number)).keys().sorted()
  numbers.map(number => "{number}").join(" | ")
}

test "a pattern has each field once" {
  expect Pattern.read(
    each(`{year}.{gift}`, `{year}.{gift}.{item}-{item}`, `{Year}.{gift}.{item}`, "*", "")
  ) is none
}

test "a pattern matches whole names at the end of the path, less its extension" {
  pattern = `{year}.{gift}/{item}`
  expect found(pattern, each("1987.12/3.jpg", "a/b.c/1987.012/003.TIF")) == "1987.12.3"
  expect found(pattern, each("L1987.12/3.jpg", "1987.12/3/4.jpg", "1987.12/3.tif.jpg", "3.jpg"))
    == ""
  expect found(each(`/{year}.{gift}/{item}`, `{year}.{gift}/{item}.jpg`), "a/1987.12/3.jpg") == ""
}

test "a field takes a whole run of digits, so item ten is never item one" {
  expect found(`{year}.{gift}.*{item}*`, "1987.12.10.jpg") == "1987.12.10"
  expect found(each(`{year}.{gift}.{item}0`, `{year}.{gift}.1{item}`), "1987.12.10.jpg") == ""
  expect found(`{year}{gift}.{item}`, "198712.3.jpg") == ""
  expect found(`{year}.{gift}.{item}*`, "1987.12.99999999999999999999.jpg") == ""
}

test "a year has four digits, and is from 1600 to 2099" {
  expect found(`*{year}.{gift}.{item}`, "{each("87", "01987", "11987", "1599", "2100")}.1.2.jpg")
    == ""
  expect found(`{item}_{gift}_{year}`, "2_1_1600.jpg") == "1600.1.2"
}

test "an item takes all the letters attached after it, which have to name one part" {
  pattern = `{year}.{gift}.{item}*`
  expect found(pattern, "1987.12.3{each("b", "B_2", "b2", "b-d", "b–lid", "b\u{a0}lid")}.jpg")
    == "1987.12.3b"
  expect found(pattern, "1987.12.3ab.jpg") == "1987.12.3ab"
  expect found(pattern, "1987.12.3{each("", "_b", " b")}.jpg") == "1987.12.3"
  expect found(pattern, "1987.12.3{each("abc", "back", "détail", "é")}.jpg") == ""
  expect found(`{year}.{gift}.{item}v`, "1987.12.3v.jpg") == ""
}

test "a star matches any text within a name, or none" {
  pattern = `{year}*/{gift}_{item}`
  expect found(pattern, each("1987/12_3.jpg", "1987 é 5/12_3.jpg")) == "1987.12.3"
  expect found(pattern, "1987/web/12_3.jpg") == ""
}

test "anything else matches only itself" {
  pattern = `É{x}?[{year}]{gift}v{item}`
  expect found(pattern, `É{x}?[1987]12v3.jpg`) == "1987.12.3"
  expect found(pattern, each(`É{x}a[1987]12v3.jpg`, `É{x}?[1987]12V3.jpg`)) == ""
}

test "each way of matching is found, however many stars there are" {
  expect found(`{year}*{gift}*{item}*`, "1987 1 2 3.jpg") == "1987.1.2 | 1987.1.3 | 1987.2.3"
  expect found("*a".repeat(60) + `*{year}.{gift}.{item}`, "{"a".repeat(200)}1987.1.2.jpg")
    == "1987.1.2"
}

test "any path can be tried" (path: Text) { _ = found(`*{year}*{gift}*{item}*`, path) }

// The model tries every way to cut the path, and only knows the letters that the habits below use.
fn model(pattern: Str, stem: Str, at: Int, number: Number) -> List<Number> {
  if pattern.is_empty() {
    return if at == stem.size { [number] } else { [] }
  }

  size = if pattern.starts_with("\{") { 6 } else { 1 }
  var all = List<Number>()
  for end in at..=stem.size {
    if taking(pattern[..size], stem[..at], stem[at..end], stem[end..], number) is some(next) {
      all.append(model(pattern[size..], stem, end, next))
    }
  }

  Set.of(all).keys()
}

fn taking(piece: Str, before: Str, text: Str, after: Str, number: Number) -> Number? {
  if piece.size == 1 {
    fits = if piece == "*" { not text.has('/') } else { text == piece }
    return if fits { number } else { none }
  }

  digits = text[..text.bytes.find_where(byte => not byte.is_digit()) else text.size]
  letters = text[digits.size..]
  value = try digits.parse_digits(10)
  following = after.get(0) else '/'
  if (before.bytes.last() else '/').is_digit() { return none }
  if letters.is_empty() and following.is_digit() { return none }
  match (piece, letters) {
    (`{year}`, "") if digits.size == 4 and 1600 <= value <= 2099 => Number { ..number, year: value }
    (`{gift}`, "") => Number { ..number, gift: value }
    (`{item}`, "") if not following.is_letter() => Number { ..number, item: value }
    (`{item}`, "B") if not following.is_letter() => Number { ..number, item: value, part: 2 }
    else => none
  }
}

// What may stand around a field in a pattern, and a text that it matches.
table Joint | written: Str | example: Str {
  nothing   | ""           | ""
  dot       | "."          | "."
  slash     | "/"          | "/"
  star      | "*"          | " 2 "
  dot_star  | ".*"         | "."
  any_name  | "/*/"        | "/1987/"
  zero      | "_0"         | "_0"
}

table Order | fields: [Str; 3] {
  usual     | [`{year}`, `{gift}`, `{item}`]
  swapped   | [`{year}`, `{item}`, `{gift}`]
  backward  | [`{item}`, `{gift}`, `{year}`]
}

table Item | text: Str {
  one      | "1"
  ten      | "010"
  year     | "1987"
  part     | "1B"
  label    | "1top"
}

data Habit { order: Order, joints: [Joint; 4], item: Item }

fn Habit.pattern(self) -> Text { @with_joints(@joints[..].map(joint => joint.written)) }

fn Habit.stem(self) -> Text {
  @with_joints(@joints[..].map(joint => joint.example))
    .replace(`{year}`, "1987")
    .replace(`{gift}`, "10")
    .replace(`{item}`, @item.text)
}

fn Habit.with_joints(self, joints: [Str]) -> Text {
  names = @order.fields
  [joints[0], names[0], joints[1], names[1], joints[2], names[2], joints[3]][..].join("")
}

test "patterns that share a tree each match as the model says" (habits: [Habit; 5]) {
  patterns = habits[..].map(habit => habit.pattern())
  tree = set_of(patterns)
  for stem in habits[..].flat_map(habit => copy [habit.stem(), "1987/{habit.stem()}"][..]) {
    var expected = Set<Match>()
    for id, pattern in patterns {
      for at in 0..stem.size {
        if at > 0 and stem[at - 1] != '/' { continue }
        numbers = model(pattern, stem, at, Number { year: 0, gift: 0, item: 0 })
        expected.extend(numbers.map(number => Match { id, number }))
      }
    }

    expect (stem, Set.of(tree.matches("{stem}.jpg"))) == (stem, expected)
  }
}
