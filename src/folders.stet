// The kinds of folder that there are, and how each is told by its name.
import ./numbers
import ./tokens { Token }

// What a folder is named for. Each is of exactly one kind.
pub type Kind =
  | year(Int)             // 1987 or "Gifts 1987"
  | span(Years, Gift?)    // 1987-present, 1987-'88, or 1987-88, which could be a gift as well
  | gift(Gift)            // 1987.12, or "1987.12 and 13"
  | bare_gift(Gift)       // the 12 of 1987/12
  | full_number(at: Int)  // 1987.12.3, or "Set 1987.12.1 to 3", from the token at that position
  | other                 // tiff, a decade, a date or a loan's year

// What a folder may be besides, if it's directly in a year's. A guess only ever gives a rival.
pub type Guess =
  | gift(Gift)         // "12 Smith" or "Gift 12", which may be no gift at all
  | object(year: Int)  // 12.3, which may be a month and a day

pub data Years { first: Int, last: Int }
pub data Gift { year: Int, number: Int, is_first_of_several: Bool = false }
pub data Folder { name: [Token], kind: Kind, guess: Guess? }

// `names` are those of an image's folders, from the outermost in.
pub fn classify(names: [List<Token>]) -> List<Folder> {
  claim result.size == names.size and every at, name in names { result[at].name == name }

  var all = List<Folder>()
  for name in names {
    // In 1987.12/3, the 3 comes after the gift, and so isn't in a year's folder.
    year_above: Int? = if all.last()?.kind is some(:year(year)) { year } else { none }
    kind = kind_of(name, year_above)
    guess = if year_above is some(year) { guess_at(name, kind, year) } else { none }
    all.push(Folder { name, kind, guess })
  }

  all
}

// Returns the one year that the folder's own name gives to everything in it.
pub fn Folder.year(self) -> Int? {
  match @kind {
    :year(year) => year
    :gift(gift) => gift.year
    :span(_, _) | :bare_gift(_) | :full_number(_) | :other => none
  }
}

pub fn Folder.gift(self) -> Gift? {
  match @kind {
    :gift(gift) | :bare_gift(gift) => gift
    :span(_, gift) => gift
    :year(_) | :full_number(_) | :other => none
  }
}

// Whether the first folder is a span and nothing else, since one of its years has a folder within
// it, as in 1987-88/1988.
pub fn is_settled_span(folders: [Folder]) -> Bool {
  :span(years, _) = folders[0].kind else return false
  folders[1..].any(inner => inner.year() is some(year) and years.first <= year <= years.last)
}

fn kind_of(name: [Token], year_above: Int?) -> Kind {
  if tokens.first_full_number(name) is some(at) { return :full_number(at) }
  if own_year(name) is some((year, rest)) {
    return match (span_from(year, rest), gift_of(year, rest)) {
      (some(years), gift) => :span(years, gift)
      (none, some(gift)) => :gift(gift)
      (none, none) => :year(year)
    }
  }

  if year_above is some(year) and name is [only] and only.value() is some(number) {
    :bare_gift(Gift { year, number })
  } else {
    :other
  }
}

// Returns the name's only year and the tokens after it, unless it's a decade's or a loan's.
fn own_year(name: [Token]) -> (Int, [Token])? {
  at = try name.find_where(token => token.full_year() is not none)
  rest = name[at + 1..]
  has_another = rest.any(token => token.full_year() is not none)
  is_decade = rest.first() is some(next) and next.text is "s" | "’s"
  if has_another or is_decade or tokens.has_series_letters(name, at) { return none }
  (try name[at].full_year(), rest)
}

// Reads the end of a span such as 1987-present, 1987-'88 or 1999-00.
fn span_from(first: Int, rest: [Token]) -> Years? {
  (joint, end) = try tokens.joint_and_next(rest)
  is_joined = joint is :hyphen | :range
  if end.text == "onwards" or (is_joined and end.text == "present") {
    return Years { first, last: numbers.latest_year }
  }

  if not is_joined or end.text.size != 2 { return none }
  last = first - first % 100 + try end.value()
  if last > first { return Years { first, last } }
  if last + 100 <= first + 10 { Years { first, last: last + 100 } } else { none }
}

// Reads the gift that follows a year. It may be joined to another, as in "1987.12 to 15".
fn gift_of(year: Int, rest: [Token]) -> Gift? {
  gift = try rest.first()
  if not gift.is_next_field() { return none }
  is_first_of_several =
    tokens.joint_and_next(rest[1..]) is some((:list | :range, next)) and next.value() is not none
  Gift { year, number: try gift.value(), is_first_of_several }
}

fn guess_at(name: [Token], kind: Kind, year: Int) -> Guess? {
  if begins_with_gift_and_item(name) { return :object(year) }
  match kind {
    :other | :span(_, none) => :gift(Gift { year, number: try gift_among_words(name) })
    // These give a year or a gift already.
    :year(_) | :span(_, some(_)) | :gift(_) | :bare_gift(_) | :full_number(_) => none
  }
}

fn begins_with_gift_and_item(name: [Token]) -> Bool {
  [gift, item, ..] = name else return false
  as_gift(gift) is not none and item.value() is not none and item.is_next_field()
}

// Returns the 12 of "Gift 12", "12 Smith" or "12 and 13".
fn gift_among_words(name: [Token]) -> Int? {
  [first, second, ..] = name else return none
  if first.text == "gift" { return as_gift(second) }
  has_words = second.gap is :list | :range or name.any(token => token.is_word())
  if has_words and second.gap is not :attached { as_gift(first) } else { none }
}

// A number that could be a year is never guessed to be a gift.
fn as_gift(token: Token) -> Int? {
  if token.full_year() is none { token.value() } else { none }
}
