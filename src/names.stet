// Finds every way to read a catalog number in an image's path. It doesn't look at the catalog.
import ./numbers
import ./selections
import ./tokens { Token, tokenize }
import ./verdicts { Reading }

// `path` is below the top of the store, and ends in the image's extension.
pub fn readings(path: Str) -> List<Reading> {
  file_name = path.cut_last('/').1 else path
  name = tokenize(file_name.cut_last('.').0)
  var found = List<Reading>()
  for at in 0..name.size {
    year = full_year(name[at]) else continue
    for reading in after_year(year, name[at + 1..]) {
      found.push_unique(
        if has_series_letters(name, at) {
          Reading { ..reading, doubt: :other_series }
        } else {
          reading
        }
      )
    }
  }

  found
}

fn full_year(token: Token) -> Int? {
  value = try token.value()
  if token.text.size == 4 and numbers.is_year(value) { value } else { none }
}

fn after_year(year: Int, rest: [Token]) -> List<Reading> {
  [gift, item, ..] = rest else return []
  if not gift.is_next_field() or not item.is_next_field() { return [] }
  selections.read(year, gift.value() else return [], rest[1..])
}

// Museums number loans and strays apart from gifts, as in L1987.12.3 or TR.1987.12.3.
fn has_series_letters(name: [Token], year_at: Int) -> Bool {
  before = name.get(year_at - 1) else return false
  before.is_word() and before.text.size <= 2 and name[year_at].separator is "" | "."
}
