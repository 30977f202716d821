// Finds the beginning of a number in the names of the folders above an image.
import ./numbers
import ./tokens { Token }

// Returns the year that a folder such as "1987", "Gifts 1987" or "1987.12" is named for. A decade,
// a span of years, a date and a loan's number aren't one.
pub fn year_of(folder: [Token]) -> Int? {
  if year_span(folder) is not none { return none }
  folder[try year_position(folder)].full_year()
}

// Returns the first and last year of a folder such as 1987-present, 1987-'88 or 1999-00. Two bare
// digits could be a gift as well as a later year.
pub fn year_span(folder: [Token]) -> (Int, Int)? {
  at = try year_position(folder)
  first = try folder[at].full_year()
  end = try past_apostrophe(folder[at + 1..])
  is_joined = end.gap is :hyphen | :range
  if end.text == "onwards" or (is_joined and end.text == "present") {
    return (first, numbers.latest_year)
  }

  if not is_joined or end.text.size != 2 { return none }
  last = first - first % 100 + try end.value()
  if last > first { return (first, last) }
  if last + 100 <= first + 10 { (first, last + 100) } else { none }
}

// Whether the first folder is surely a span, since one of its years has a folder within it.
pub fn is_span_around(folders: [List<Token>]) -> Bool {
  (first, last) = year_span(folders[0]) else return false
  folders[1..].any(inner => year_of(inner) is some(year) and first <= year <= last)
}

fn year_position(folder: [Token]) -> Int? {
  at = try folder.find_where(token => token.full_year() is not none)
  is_only_year = folder.count(token => token.full_year() is not none) == 1
  is_decade = folder.get(at + 1) is some(next) and next.text is "s" | "’s"
  is_more = tokens.full_number(folder[at..]) is not none or tokens.has_series_letters(folder, at)
  if is_only_year and not is_decade and not is_more { at } else { none }
}

// Returns the year and the gift that the innermost folder is named for, as in 1987.12 or 1987/12.
pub fn gift_of(folders: [List<Token>]) -> (Int, Int)? {
  innermost = try folders.last()
  if innermost.size != 1 { return year_and_gift(innermost) }

  // In 1987/1990, the 1990 is another year.
  if year_of(innermost) is not none { return none }
  (try year_just_above(folders), try innermost[0].value())
}

// Whether the folder's gift is joined to another number, as in "1987.12 and 13" or "1987.12 to 15".
pub fn has_several_gifts(folder: [Token]) -> Bool {
  at = year_position(folder) else return false
  year_and_gift(folder) is not none
    and past_apostrophe(folder[at + 2..]) is some(next)
    and next.gap is :list | :range
    and next.value() is not none
}

// Returns the next token, with the gap that it would have if no apostrophe stood before it. A
// straight one is a part of its separator, and a curly one is a word, or the end of one.
fn past_apostrophe(rest: [Token]) -> Token? {
  first = try rest.first()
  if first.gap is :other and first.separator.strip_suffix("'") is some(marks) {
    return Token { ..first, gap: tokens.gap_of(marks) }
  }

  word = first.text.strip_suffix("’") else return first
  gap = if word.is_empty() { first.gap } else { tokens.gap_of_word(word) else return first }
  Token { ..try rest.get(1), gap }
}

// Returns the year and the gift that the innermost folder may be named for, as in "1987/12 Smith"
// or "1987/Gift 12", if it isn't read as anything else.
pub fn possible_gift_of(folders: [List<Token>]) -> (Int, Int)? {
  folder = try folders.last()
  gift = try leading_gift(folder)
  is_read_already = year_of(folder) is not none
    or gift_of(folders) is not none
    or year_of_object(folders) is not none
    or tokens.first_full_number(folder) is not none
  if is_read_already or gift.full_year() is not none { return none }
  (try year_just_above(folders), try gift.value())
}

// Returns the token that would be the gift in "Gift 12", "12 Smith" or "12 and 13".
fn leading_gift(folder: [Token]) -> Token? {
  [first, second, ..] = folder else return none
  if first.text == "gift" { return second }
  has_words = second.gap is :list | :range or folder.any(token => token.is_word())
  if has_words and second.gap is not :attached { first } else { none }
}

// Returns the year, if the innermost folder goes on from it with a gift and an item, as in
// 1987/12.3.
pub fn year_of_object(folders: [List<Token>]) -> Int? {
  [gift, item, ..] = try folders.last() else return none
  if gift.value() is none or gift.full_year() is not none { return none }
  if item.value() is none or not item.is_next_field() { return none }
  year_just_above(folders)
}

// In 1987.12/3, the 3 comes after the gift, and so isn't in a year's folder.
fn year_just_above(folders: [List<Token>]) -> Int? {
  parent = try folders.get(folders.size - 2)
  if year_and_gift(parent) is none { year_of(parent) } else { none }
}

fn year_and_gift(folder: [Token]) -> (Int, Int)? {
  at = try year_position(folder)
  gift = try folder.get(at + 1)
  if gift.is_next_field() { (try folder[at].full_year(), try gift.value()) } else { none }
}
