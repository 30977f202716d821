test "parts are ordered a to z, then by pairs, then by repeats" {
  expect ["a", "z", "aa", "ab", "bb", "zz", "aaa", "zzz", "aaaa"].filter_map(
    name => read_part(name)
  ) == [1, 26, 27, 28, 54, 702, 703, 728, 729]
}

test "a word isn't a part" { expect read_part(each("", "lid", "A", "a1", "é")) is none }

test "a part's letters read back as that part" {
  for part in 1..1000 { expect read_part(part_letters(part)) == part }
}

test "numbers sort by value, with an object before its parts" {
  teapot = Number { year: 1987, gift: 12, item: 2 }
  expect teapot < Number { ..teapot, part: 1 } < Number { ..teapot, item: 10 }
}

test "a span prints as a registrar would write it" {
  span = Span.of(Number { year: 1987, gift: 12, item: 3 })
  expect "{span}" == "1987.12.3"
  expect "{Span { ..span, last_item: 7 }}" == "1987.12.3 to 7"
  expect "{Span { ..span, first_part: 1, last_part: 3 }}" == "1987.12.3a-c"
}
