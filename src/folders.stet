// Finds the beginning of a number in the names of the folders above an image.
import ./tokens { Token }

// Returns the year that a folder such as "1987", "Gifts 1987" or "1987.12" is named for. A decade,
// a span of years, a date and a loan's number aren't one.
pub fn year_of(folder: [Token]) -> Int? { folder[try year_position(folder)].full_year() }

fn year_position(folder: [Token]) -> Int? {
  at = try folder.find_where(token => token.full_year() is not none)
  is_only_year = folder.count(token => token.full_year() is not none) == 1
  is_decade = folder.get(at + 1) is some(next) and next.text == "s"
  is_more = tokens.full_number(folder[at..]) is not none or tokens.has_series_letters(folder, at)
  if is_only_year and not is_decade and not is_more { at } else { none }
}

// Returns the year and the gift that the innermost folder is named for, as in 1987.12 or 1987/12.
pub fn gift_of(folders: [List<Token>]) -> (Int, Int)? {
  innermost = try folders.last()
  if year_position(innermost) is some(at) {
    gift = try innermost.get(at + 1)
    return if gift.is_next_field() { (try year_of(innermost), try gift.value()) } else { none }
  }

  if innermost.size != 1 { return none }
  (try year_of(try folders.get(folders.size - 2)), try innermost[0].value())
}
