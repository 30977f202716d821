import unicode

fn cut_up(name: Str) -> Text {
  tokenize(name).map(token => "{token.gap.name} {token.text}").join(", ")
}

test "digits and letters are cut apart" {
  expect cut_up("1987.012 - 3A_Détail (2)")
    == "attached 1987, plain 012, hyphen 3, attached a, plain détail, other 2"
}

test "an en dash is a hyphen" { expect cut_up("a–c") == "attached a, hyphen c" }

test "a name of only punctuation has no tokens" { expect cut_up(each("", "._-")) == "" }

test "a joining word is a gap" {
  expect cut_up("a_to_c and 4, 5-.7") == "attached a, range c, list 4, list 5, range 7"
}

test "every dash is a hyphen, every space is a space, and no other character is either" {
  name = "1987_12_3a_c_lid"
  for code in 0x80..0x2_0000 {
    mark = Char.of(u32(code)) else continue
    cut = tokenize(name.replace("_", "{mark}"))
    match unicode.category(mark).label {
      "Pd" => expect cut == tokenize(name.replace("_", "-"))
      "Zs" => expect cut == tokenize(name.replace("_", " "))
      else => expect (mark, cut.any(token => token.gap is not :attached)) == (mark, mark == '−')
    }
  }
}

fn after_year(name: Str) -> Text? {
  cut = tokenize("1987{name}")
  (joint, next) = try joint_and_next(cut[1..])
  "{joint.name} {next.text}"
}

test "either kind of apostrophe leaves a joint as it would be without it" {
  joint = each("-", " - ", "-.", " to ", "thru", "+", " and ", " ")
  expect after_year("{joint}{each("'", "’")}88") == after_year("{joint}88")
}

test "an apostrophe at the end of another word is a part of it" {
  expect after_year("-Jones’ 88") == "hyphen jones’"
  expect after_year(each("", "-'", "-’")) is none
}
