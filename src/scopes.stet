// How much of the catalog a survey is about: all of it, one year or one gift.
import ./numbers { Number }

pub type Scope = everything | year(Int) | gift(Int, Int)

// Reads a year such as 1987, or a gift such as 1987.12 or 1987.012.
pub fn Scope.read(written: Str) -> Scope? {
  (year_digits, gift_digits) = written.cut('.')
  if year_digits.size != 4 { return none }
  year = try year_digits.parse_digits(10)
  if gift_digits is some(digits) { :gift(year, try digits.parse_digits(10)) } else { :year(year) }
}

// The year or the gift, with no padding.
pub fn Scope.name(self) -> Text? {
  match self {
    :everything => none
    :year(year) => "{year}"
    :gift(year, gift) => "{year}.{gift}"
  }
}

pub fn Scope.has(self, number: Number) -> Bool {
  match self {
    :everything => true
    :year(year) => number.year == year
    :gift(year, gift) => number.year == year and number.gift == gift
  }
}
