// How much of the catalog a survey is about: all of it, one year or one gift.
import ./numbers { Number }

pub type Scope = everything | year(Int) | gift(Int, Int)

// Reads a year such as 1987, or a gift such as 1987.12 or 1987.012.
pub fn Scope.read(written: Str) -> Scope? {
  // It's four digits, and then nothing, or a dot and more digits.
  claim match result {
    none => true
    some(:everything) => false
    some(:year(year)) => written.size == 4 and written.parse_digits(10) == year
    some(:gift(year, gift)) => written.size > 5
      and written[4] == '.'
      and written.bytes[..4].parse_digits(10) == year
      and written.bytes[5..].parse_digits(10) == gift
  }

  (year_digits, gift_digits) = written.cut('.')
  if year_digits.size != 4 { return none }
  year = try year_digits.parse_digits(10)
  if gift_digits is some(digits) { :gift(year, try digits.parse_digits(10)) } else { :year(year) }
}

// The year or the gift, with no padding.
pub fn Scope.name(self) -> Text? {
  match self {
    :everything => none
    :year(year) => "{year}"
    :gift(year, gift) => "{year}.{gift}"
  }
}

pub fn Scope.has(self, number: Number) -> Bool {
  match self {
    :everything => true
    :year(year) => number.year == year
    :gift(year, gift) => number.year == year and number.gift == gift
  }
}

// Gift 1 never takes in gift 10, or another year's gift 1.
pub proof fn scope_has_just_its_own(own: Number, other: Number) {
  claim Scope.year(own.year).has(other) == (other.year == own.year)
  claim Scope.gift(own.year, own.gift).has(other)
    == (Number { ..other, item: own.item, part: own.part } == own)
}
