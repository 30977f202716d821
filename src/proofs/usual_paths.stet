// What the usual paths are read as, from their very text, for every number and every padding.
part of names

// The pieces of a path such as "scans/1987_012_003a-c.tif".
pub data Pieces {
  folders: Text,
  year: Text,
  first_mark: Text,
  gift: Text,
  second_mark: Text,
  item: Text,
  ending: Text,
  extension: Text,
}

spec fn Pieces.start(self) -> [u8] { @year.bytes + @first_mark + @gift + @second_mark + @item }

// Digits with any padding, short of the eight that could be a date.
spec fn is_field(digits: Str, value: Int) -> Bool {
  digits.size < 8 and digits.parse_digits(10) == value
}

spec fn is_mark(mark: Str) -> Bool { mark is "." | "_" | "-" | " " }

// Before 1990 nothing is like a date, and nor is the catalog's own spelling.
spec fn Pieces.is_like_date(self, object: Number) -> Bool {
  object.year >= 1990
    and @gift.size == 2
    and @item.size == 2
    and @first_mark == @second_mark
    and (@first_mark != "." or @gift[0] == '0' or @item[0] == '0')
}

spec fn Pieces.spell(self, object: Number) -> Bool {
  @year.size == 4
    and is_field(@year, object.year)
    and numbers.is_year(object.year)
    and is_field(@gift, object.gift)
    and is_field(@item, object.item)
    and object.part == 0
    and is_mark(@first_mark)
    and is_mark(@second_mark)
    and not @is_like_date(object)
}

spec fn Pieces.make_up(self, path: Str) -> Bool {
  path == @folders.bytes + @start() + @ending + "." + @extension
    and (@folders == "" or @folders.ends_with("/"))
    and not @extension.has('.')
}

spec fn Pieces.stem_in(self, path: Str) -> Str {
  path.slice(@folders.size, path.size - @extension.size - 1) else ""
}

// 1987.12.1 is item 1 and 1987_012_010 is item 10, and neither is anything else.
pub proof fn object_is_read_as_itself(path: Str, pieces: Pieces, object: Number) {
  require pieces.spell(object), pieces.make_up(path), pieces.ending == ""

  claim if readings(path) returns found {
    found == [Reading { spans: [Span.of(object)], is_full: true }]
  }

  start_is_three_tokens(path, pieces, object)
  no_dates(pieces.start_tokens())
}

// 1987.12.3b is part b, and no other part.
pub proof fn part_is_read_as_itself(path: Str, pieces: Pieces, object: Number, letter: Str) {
  require pieces.spell(object), pieces.make_up(path), is_letter(letter), pieces.ending == letter

  spec span = Span.of(Number { ..object, part: numbers.place_of(letter[0]) })
  claim if readings(path) returns found { found == [Reading { spans: [span], is_full: true }] }

  stem = pieces.stem_in(path)
  name = pieces.start_tokens() + [Token { text: letter, separator: "", gap: :attached }]
  start_is_three_tokens(path, pieces, object)
  tokens.letter_is_a_token(stem, pieces.start().size, letter, "")
  prove tokens.tokens_from(stem, 0, "", none) == name
  no_dates(name)
  prove meaning_of(stem) == span
}

// 1987.12.3a-c runs from part a to part c of that object.
pub proof fn range_of_parts_has_its_ends(
  path: Str,
  pieces: Pieces,
  object: Number,
  first: Str,
  last: Str,
) {
  require pieces.spell(object), pieces.make_up(path), pieces.ending == first.bytes + "-" + last
  require is_letter(first), is_letter(last), first[0] < last[0]

  spec span = Span {
    ..Span.of(object),
    first_part: numbers.place_of(first[0]),
    last_part: numbers.place_of(last[0]),
  }

  claim if readings(path) returns found { found == [Reading { spans: [span], is_full: true }] }

  stem = pieces.stem_in(path)
  at = pieces.start().size
  name = pieces.start_tokens() + [
    Token { text: first, separator: "", gap: :attached },
    Token { text: last, separator: "-", gap: :hyphen },
  ]
  start_is_three_tokens(path, pieces, object)
  tokens.letter_is_a_token(stem, at, first, "")
  tokens.mark_is_a_separator(stem, at + 1, "-", "", none)
  tokens.letter_is_a_token(stem, at + 2, last, "-")
  prove tokens.tokens_from(stem, 0, "", none) == name
  no_dates(name)
  prove meaning_of(stem) == span
}

// "1987.12.1 to 10" runs from item 1 to item 10 of that gift.
pub proof fn range_of_items_has_its_ends(
  path: Str,
  pieces: Pieces,
  object: Number,
  last: Str,
  last_item: Int,
) {
  require pieces.spell(object), pieces.make_up(path), pieces.ending == " to ".bytes + last
  require is_field(last, last_item), object.item < last_item
  require not Token { text: last, separator: " ", gap: :range }.begins_with_year()

  spec span = Span { ..Span.of(object), last_item }
  claim if readings(path) returns found { found == [Reading { spans: [span], is_full: true }] }

  stem = pieces.stem_in(path)
  at = pieces.start().size
  name = pieces.start_tokens() + [Token { text: last, separator: " ", gap: :range }]
  start_is_three_tokens(path, pieces, object)
  tokens.mark_is_a_separator(stem, at, " ", "", none)
  tokens.to_is_a_range(stem, at + 1, " ")
  tokens.mark_is_a_separator(stem, at + 3, " ", " ", :range)
  tokens.digits_are_a_token(stem, at + 4, last, " ", :range)
  prove tokens.tokens_from(stem, 0, "", none) == name
  no_dates(name)
  prove meaning_of(stem) == span
}

spec fn is_letter(text: Str) -> Bool { text.size == 1 and 'a' <= text[0] <= 'z' }

spec fn Pieces.start_tokens(self) -> [Token] {
  [
    Token { text: @year, separator: "", gap: :attached },
    Token { text: @gift, separator: @first_mark, gap: gap_of_mark(@first_mark) },
    Token { text: @item, separator: @second_mark, gap: gap_of_mark(@second_mark) },
  ]
}

spec fn gap_of_mark(mark: Str) -> tokens.Gap {
  if mark == "-" { :hyphen } else { :plain }
}

proof fn no_dates(name: [Token]) {
  require dates.has_none(name)
  claim dates.without_dates(name) == name

  if name.size > 0 { no_dates(name[1..]) }
}

proof fn stem_is_last_name(path: Str, pieces: Pieces, object: Number) {
  require pieces.spell(object), pieces.make_up(path)
  require tokens.is_plain_text(pieces.ending), not pieces.ending.has('/')

  spec stem = pieces.stem_in(path)
  claim stem == pieces.start() + pieces.ending and tokens.is_plain_text(stem)
  claim path.cut_last('.').0.split('/').remaining().last() == stem

  prove every byte in pieces.start() { byte.is_digit() or byte is '.' | '_' | '-' | ' ' }
}

proof fn start_is_three_tokens(path: Str, pieces: Pieces, object: Number) {
  require pieces.spell(object), pieces.make_up(path)
  require tokens.is_plain_text(pieces.ending), not pieces.ending.has('/')
  require pieces.ending == "" or not pieces.ending[0].is_digit()

  spec stem = pieces.stem_in(path)
  claim stem == pieces.start() + pieces.ending and tokens.is_plain_text(stem)
  claim tokens.simplified(stem) == stem
  claim path.cut_last('.').0.split('/').remaining().last() == stem
  claim tokens.tokens_from(stem, 0, "", none)
    == pieces.start_tokens() + tokens.tokens_from(stem, pieces.start().size, "", none)

  stem_is_last_name(path, pieces, object)
  text = pieces.stem_in(path)
  item_at = 6 + pieces.gift.size
  tokens.plain_text_is_unchanged(text)
  tokens.digits_are_a_token(text, 0, pieces.year, "", none)
  tokens.mark_is_a_separator(text, 4, pieces.first_mark, "", none)
  tokens.digits_are_a_token(text, 5, pieces.gift, pieces.first_mark, none)
  tokens.mark_is_a_separator(text, item_at - 1, pieces.second_mark, "", none)
  tokens.digits_are_a_token(text, item_at, pieces.item, pieces.second_mark, none)
}
