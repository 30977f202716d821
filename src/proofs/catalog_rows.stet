// What a row of the catalog lists, for every number that can be written in it.
part of catalog_file

// The year, gift and item with dots between them, the last two padded to any width.
spec fn spells(written: [u8], object: Number, width: Int) -> Bool {
  numbers.is_year(object.year)
    and object.gift >= 0
    and object.item >= 0
    and object.part == 0
    and 0 <= width
    and written
      == decimal(object.year)
        + "."
        + zero_padded(object.gift, width)
        + "."
        + zero_padded(object.item, width)
}

// 1987.12.1 and 1987.012.001 list that object, and no other.
pub proof fn row_lists_its_object(written: Str, object: Number, width: Int) {
  require spells(written, object, width)

  claim read_numbers(written) is some(listed) and listed == [object]

  number_reads_back(object.year, 0)
  number_reads_back(object.gift, width)
  number_reads_back(object.item, width)
}

// With letters after it, a number lists the parts that they name, of that object alone.
pub proof fn row_lists_its_parts(
  written: Str,
  start: Str,
  letters: Str,
  object: Number,
  width: Int,
) {
  require spells(start, object, width), written == start + letters
  require letters.size > 0, 'a' <= letters[0] <= 'z', letters == letters.lower_ascii()

  claim match read_parts(object, letters) {
    some(spans) => read_numbers(written) is some(listed)
      and every number: Number { listed.has(number) == numbers.any_covers(spans, number) }
    none => read_numbers(written) is none
  }

  number_reads_back(object.year, 0)
  number_reads_back(object.gift, width)
  number_reads_back(object.item, width)
  year = decimal(object.year)
  gift = zero_padded(object.gift, width)
  item = zero_padded(object.item, width)
  rest = item + letters
  prove written.bytes.cut('.') == (year, some(gift + "." + rest))
  prove (gift + "." + rest).cut('.') == (gift, some(rest))
}

pub proof fn letter_is_its_part(piece: Str, letter: u8) {
  require 'a' <= letter <= 'z', piece == [letter]

  claim read_range(piece) == (numbers.place_of(letter), numbers.place_of(letter))
}

pub proof fn range_has_its_ends(piece: Str, first: u8, last: u8) {
  require 'a' <= first < last <= 'z', piece == [first, '-', last]

  claim read_range(piece) == (numbers.place_of(first), numbers.place_of(last))
}

// a-c,e is a, b, c and e, and likewise for any other letters.
pub proof fn range_and_letter_list_just_those(
  object: Number,
  letters: Str,
  first: u8,
  last: u8,
  other: u8,
) {
  require 'a' <= first < last <= 'z', 'a' <= other <= 'z', letters == [first, '-', last, ',', other]

  claim read_parts(object, letters) is some(spans) and every part: Part {
    numbers.any_covers(spans, Number { ..object, part })
      == (numbers.place_of(first) <= part <= numbers.place_of(last)
        or part == numbers.place_of(other))
  }

  prove letters.parts(',') == [letters[..3].bytes, letters[4..].bytes]

  range_has_its_ends(letters[..3], first, last)
  letter_is_its_part(letters[4..], other)
}
