// Catalog numbers, such as 1987.12.3a, and spans of them.

// Four digits outside this range are some other number, such as a camera's frame count.
pub const earliest_year = 1600
pub const latest_year = 2099

pub fn is_year(value: Int) -> Bool { earliest_year <= value <= latest_year }

// A part's place in the order a, b … z, aa, ab … zz, aaa, bbb …, counted from 1. That order suits
// both of the usual ways to go on after z: aa, ab, ac and aa, bb, cc.
pub type Part = Int where it >= 0

// Stands for the object itself, and sorts before its parts.
pub const whole: Part = 0

pub const alphabet = "abcdefghijklmnopqrstuvwxyz"
pub const last_single_letter = 26
const last_letter_pair = 26 + 26 * 26

// A letter's place in the alphabet, counted from 1.
pub spec fn place_of(letter: u8) -> Int { Int(letter) - 96 }

// Reads a part's name, which is one or two lower-case letters, or one letter repeated.
pub fn read_part(letters: Str) -> Part? {
  if not letters.bytes.all(letter => letter is 'a'..='z') { return none }
  first = Int(try letters.get(0)) - Int('a') + 1
  if letters.size == 1 { return first }
  if letters.size == 2 { return first * 26 + Int(letters[1]) - Int('a') + 1 }
  if not is_one_letter_repeated(letters) { return none }
  last_letter_pair + (letters.size - 3) * 26 + first
}

pub fn is_one_letter_repeated(letters: Str) -> Bool {
  letters.bytes.all(letter => letter == letters[0])
}

pub fn part_letters(part: Part) -> Text {
  // No two parts are printed alike.
  claim if part == whole { result == "" } else { read_part(result) == part }
  claim if 1 <= part <= last_single_letter { result.size == 1 }

  if part == whole { return "" }
  last = "{Char(u8(Int('a') + (part - 1) % 26))}"
  if part <= last_single_letter { return last }
  if part <= last_letter_pair { return part_letters((part - 1) / 26) + last }
  last.repeat(3 + (part - last_letter_pair - 1) / 26)
}

// The fields are numbers and not text, so padding is gone and 1 is never a prefix of 10.
pub data Number { year: Int, gift: Int, item: Int, part: Part = whole }

Number is Ordered

pub Number is Shown {
  fn text(self) -> Text { "{@year}.{@gift}.{@item}{part_letters(@part)}" }
}

// Returns the number of the object that this is, or is a part of.
pub fn Number.object(self) -> Number { Number { ..self, part: whole } }

// Consecutive items of one gift, or consecutive parts of one item. Both ends are included.
pub data Span {
  year: Int,
  gift: Int,
  first_item: Int,
  last_item: Int,
  first_part: Part = whole,
  last_part: Part = whole,
} where if first_part == whole { last_part == whole } else { first_item == last_item }

pub fn Span.of(number: Number) -> Span {
  Span {
    year: number.year,
    gift: number.gift,
    first_item: number.item,
    last_item: number.item,
    first_part: number.part,
    last_part: number.part,
  }
}

pub fn Span.first(self) -> Number {
  Number { year: @year, gift: @gift, item: @first_item, part: @first_part }
}

pub fn Span.last(self) -> Number {
  Number { year: @year, gift: @gift, item: @last_item, part: @last_part }
}

pub fn Span.covers(self, number: Number) -> Bool {
  number.year == @year
    and number.gift == @gift
    and @first_item <= number.item <= @last_item
    and @first_part <= number.part <= @last_part
}

pub spec fn any_covers(spans: [Span], number: Number) -> Bool {
  any span in spans { span.covers(number) }
}

// Returns the pieces of this span that the other doesn't cover.
pub fn Span.without(self, other: Span) -> List<Span> {
  claim every number: Number {
    any_covers(result, number) == (@covers(number) and not other.covers(number))
  }

  overlaps = (@year, @gift) == (other.year, other.gift)
    and max(@first_item, other.first_item) <= min(@last_item, other.last_item)
    and max(@first_part, other.first_part) <= min(@last_part, other.last_part)
  if not overlaps { return [self] }
  var rest = List<Span>()
  if @first_item < other.first_item { rest.push(Span { ..self, last_item: other.first_item - 1 }) }
  if other.last_item < @last_item { rest.push(Span { ..self, first_item: other.last_item + 1 }) }
  if @first_part < other.first_part { rest.push(Span { ..self, last_part: other.first_part - 1 }) }
  if other.last_part < @last_part { rest.push(Span { ..self, first_part: other.last_part + 1 }) }
  rest
}

pub Span is Shown {
  fn text(self) -> Text {
    if @last_item != @first_item { return "{@first()} to {@last_item}" }
    if @last_part != @first_part { return "{@first()}-{part_letters(@last_part)}" }
    "{@first()}"
  }
}

// The span of one number covers no other, so item 1 never stands for item 10.
pub proof fn one_number_covers_only_itself(number: Number, other: Number) {
  claim Span.of(number).covers(other) == (other == number)
}

// A range of parts has both its ends and all between, and never reaches another object.
pub proof fn part_range_stays_in_its_object(first: Number, last_part: Part, other: Number) {
  require first.part != whole

  claim Span { ..Span.of(first), last_part }.covers(other)
    == (other.object() == first.object() and first <= other and other.part <= last_part)
}

// A range of items never reaches another gift, or credits a part.
pub proof fn item_range_stays_in_its_gift(first: Number, last_item: Int, other: Number) {
  require first.part == whole

  claim Span { ..Span.of(first), last_item }.covers(other)
    == (other.part == whole and first <= other <= Number { ..first, item: last_item })
}
