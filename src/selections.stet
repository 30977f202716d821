// Reads the end of a number: the items, and the parts of them, that the picture shows.
import ./dates
import ./numbers { Number, Part, Span }
import ./tokens { Gap, Token, full_number }
import ./verdicts { Doubt, Reading }

// The marks that photographers have used in two senses. Each habit gives one reading. A habit holds
// for a whole name, so a long one still has only a few readings.
data Habit {
  hyphen_is_range: Bool,     // 1-3 is items 1 to 3, and not the third view of item 1
  plain_gap_is_range: Bool,  // a_c is a to c, and not a and c
  run_is_one_part: Bool,     // ab is the part after aa, and not a and b
}

const alphabet = "abcdefghijklmnopqrstuvwxyz"

const habits = all_habits()

fn all_habits() -> List<Habit> {
  var all = List<Habit>()
  for hyphen_is_range in [false, true] {
    for plain_gap_is_range in [false, true] {
      for run_is_one_part in [false, true] {
        all.push(Habit { hyphen_is_range, plain_gap_is_range, run_is_one_part })
      }
    }
  }

  all
}

// `token_count` is how far the longest reading goes.
pub data Selection { readings: List<Reading> = [], token_count: Int = 0 }

// Whether the word is the part's name, or a stretch of the alphabet that has it, as abc has b.
pub spec fn names_part(word: Str, part: Part) -> Bool {
  numbers.read_part(word) == part
    or (alphabet.contains(word) and any letter in word.bytes { numbers.place_of(letter) == part })
}

// A letter that stands apart and has digits after it, as in _v2, doesn't count.
pub spec fn writes_part(tokens: [Token], part: Part) -> Bool {
  part == numbers.whole or any at, token in tokens {
    names_part(token.text, part)
      and (token.gap is :attached or tokens.get(at + 1)?.gap != Gap.attached)
  }
}

pub spec fn writes_item(tokens: [Token], item: Int) -> Bool {
  any token in tokens { token.value() == item }
}

// Whether each end of the span is spelled out by a token, and not by a piece of one.
pub spec fn writes_span(tokens: [Token], span: Span) -> Bool {
  writes_item(tokens, span.first_item)
    and writes_item(tokens, span.last_item)
    and writes_part(tokens, span.first_part)
    and writes_part(tokens, span.last_part)
}

pub spec fn writes_all(tokens: [Token], readings: [Reading]) -> Bool {
  every reading in readings {
    every span in reading.spans { writes_span(tokens, span) }
  }
}

// The labels that are known by name spell no item and no part, and nor does a date's blank.
pub proof fn labels_spell_nothing(word: Str, part: Part) {
  require word is "b&w" | "b+w" | "x-ray" | "x_ray" | "x ray" or word == dates.blank

  claim word.parse_digits(10) is none and not names_part(word, part)
}

// Nor does any word of three letters or more, unless it's like ccc or abc.
pub proof fn words_spell_nothing(word: Str, part: Part) {
  require word.size >= 3, word[0].is_letter()
  require not alphabet.contains(word), any letter in word.bytes { letter != word[0] }

  claim word.parse_digits(10) is none and not names_part(word, part)
}

// Finds each way to read the tokens from the item on. Whatever follows the number, such as "front"
// or "02", labels the view and is ignored.
pub fn read(year: Int, gift: Int, tokens: [Token]) -> Selection {
  claim writes_all(tokens, result.readings)

  var selection = Selection {}
  item = tokens.first()?.value() else return selection
  for habit in habits {
    invariant writes_all(tokens, selection.readings)

    var reader = Reader { tokens, habit }
    reader.read_list(Number { year, gift, item })
    selection.token_count = max(selection.token_count, reader.at)
    selection.readings.push_unique(Reading {
      spans: reader.spans,
      doubt: reader.doubt,
      caption_item: reader.caption_item,
    })
  }

  selection
}

type Reader {
  tokens: [Token],
  habit: Habit,
  at: Int = 0,
  spans: List<Span> = [],
  doubt: Doubt? = none,
  caption_item: Number? = none,
}
  claim every span in @spans { writes_span(@tokens, span) }

// Reads a list such as 3a+5-7+1990.1.2, whose first item is the current token.
fn Reader.read_list(edit self, first: Number) {
  proved require writes_item(@tokens, first.item) and first.part == numbers.whole
  claim @tokens == old @tokens

  var object = first
  loop {
    invariant @tokens == old @tokens
      and writes_item(@tokens, object.item)
      and object.part == numbers.whole

    @read_item(object)
    if @tokens.get(@at)?.gap != Gap.list { return }
    if full_number(@tokens[@at..]) is some(next) {
      object = copy next
      @at += 2
    } else {
      object.item = @further_item() else return
      if @may_begin_caption() {
        @caption_item = object
        return
      }

      @doubt_if_number_goes_on()
    }
  }
}

// Reads an item, whose token is the current one, and its parts or the end of its range.
fn Reader.read_item(edit self, object: Number) {
  proved require writes_item(@tokens, object.item) and object.part == numbers.whole
  claim @tokens == old @tokens

  @at += 1
  parts = @first_parts(@at)
  if parts.is_empty() {
    last_item = @read_range_end(object) else object.item
    return @spans.push(Span { ..Span.of(object), last_item })
  }

  for part in parts { @spans.push(Span.of(Number { ..object, part })) }
  @at += 1
  while @read_further_part(object) { @at += 1 }
}

fn Reader.read_range_end(edit self, first: Number) -> Int? {
  claim @tokens == old @tokens
  claim if result is some(item) { writes_item(@tokens, item) }

  gap = (try @tokens.get(@at)).gap
  if gap is not :hyphen | :range { return none }
  if full_number(@tokens[@at..]) is some(last) {
    if (last.year, last.gift) != (first.year, first.gift) or last.item <= first.item { return none }
    @at += 3
    return last.item
  }

  last_item = try @further_item()
  if last_item <= first.item or (gap is :hyphen and not @habit.hyphen_is_range) { return none }
  @doubt_if_number_goes_on()

  // The other habit's reading isn't rival enough, since the catalog may rule it out. View 10 of an
  // unlisted item 1 would then be credited to item 10.
  if gap is :hyphen { @doubt = :view_number }
  @at += 1
  last_item
}

// Returns the current token as an item, unless it's a measure such as "300dpi".
fn Reader.further_item(self) -> Int? {
  if @tokens.get(@at + 1) is some(next) and next.gap is :attached {
    if numbers.read_part(next.text) is none and alphabet_run(next.text).is_empty() { return none }
  }

  @tokens[@at].value()
}

// Whether the current token is like the 10 of "1987.12.1, 10 cm scale". An "and" or a "to" that has
// a label after it, as in "10 to scale", joins nothing, and so is the caption's first word.
fn Reader.may_begin_caption(self) -> Bool {
  separator = @tokens[@at].separator
  if not (separator.ends_with(" ") and separator.trim_end().ends_with(",")) { return false }
  next = @tokens[@at + 1..].first_where(token => not dates.is_blank(token)) else return false
  next.is_word() and next.gap is not :attached and @first_parts(@at + 1).is_empty()
}

// In 1987.12.3+13.1, the 13 could be an item or a gift.
fn Reader.doubt_if_number_goes_on(edit self) {
  next = @tokens.get(@at + 1) else return
  if next.is_word() or dates.is_blank(next) { return }
  if next.is_next_field() and next.separator == @tokens[0].separator { @doubt = :shortened_number }
}

// Returns the parts in the word that follows an item, if it isn't a label.
fn Reader.first_parts(self, at: Int) -> List<Part> {
  claim every part in result { writes_part(@tokens, part) }

  token = @tokens.get(at) else return []
  is_attached = token.gap is :attached
  if not is_attached and @is_numbered_label(at) { return [] }

  // Apart from the item, most short words are labels, such as "bw" or "hi".
  run = alphabet_run(token.text)
  is_run = not run.is_empty() and (is_attached or token.text.starts_with("a"))
  if not (is_attached or is_run or numbers.is_one_letter_repeated(token.text)) { return [] }
  match numbers.read_part(token.text) {
    some(part) if @habit.run_is_one_part or not is_run => [part]
    else => run
  }
}

// Returns the parts in a stretch of the alphabet, such as "abc", or nothing for any other word.
fn alphabet_run(word: Str) -> List<Part> {
  claim every part in result { names_part(word, part) }

  if not alphabet.contains(word) { return [] }
  var parts = List<Part>()
  for at in 0..word.size {
    parts.push(numbers.read_part(word[at..at + 1]) else panic("a letter is a part"))
  }

  parts
}

// Takes what comes next as another part, or as the end of a range of them, if it's either. It then
// stands at that part's token.
fn Reader.read_further_part(edit self, object: Number) -> Bool {
  proved require writes_item(@tokens, object.item)
  claim @tokens == old @tokens

  gap = @tokens.get(@at)?.gap else return false
  part_at = @part_after_repeated_number(object) else @at
  token = @tokens[part_at]
  part = numbers.read_part(token.text) else return false
  previous = @spans[@spans.size - 1].last_part
  looks_like_part =
    numbers.is_one_letter_repeated(token.text) or previous > numbers.last_single_letter
  if @is_numbered_label(part_at) or not looks_like_part { return false }

  if gap is not :list and part <= previous { return false }
  is_range = match gap {
    :hyphen | :range => true
    :list => false
    :plain => @habit.plain_gap_is_range
    :attached | :other => return false
  }

  if is_range {
    @spans[@spans.size - 1].last_part = part
  } else {
    @spans.push(Span.of(Number { ..object, part }))
  }

  @at = part_at
  true
}

// Finds the c of 3a-3c or 3a-1987.12.3c, where a range's end gives the object's number again.
fn Reader.part_after_repeated_number(self, object: Number) -> Int? {
  rest = @tokens[@at..]
  if rest[0].gap is not :hyphen | :range { return none }
  word_at = try rest.find_where(token => token.is_word())
  if rest[word_at].gap is :list | :range { return none }
  if repeats(rest[..word_at], object) { @at + word_at } else { none }
}

// Whether these digits are the object's item, or its whole number in any form that a name may use.
fn repeats(written: [Token], object: Number) -> Bool {
  match written {
    [only] => only.value() == object.item or is_run_together(only.text, object)
    [start, item] => item.is_next_field()
      and start.text.size > 4
      and are_fields_of(object, start.text[..4], start.text[4..], item.text)
    [year, gift, item] => gift.is_next_field()
      and item.is_next_field()
      and are_fields_of(object, year.text, gift.text, item.text)
    else => false
  }
}

fn is_run_together(digits: Str, object: Number) -> Bool {
  for cut in 5..digits.size {
    if are_fields_of(object, digits[..4], digits[4..cut], digits[cut..]) { return true }
  }

  false
}

fn are_fields_of(object: Number, year: Str, gift: Str, item: Str) -> Bool {
  (year == "{object.year}" or year == (object.year % 100).zero_pad(2))
    and gift.parse_digits(10) == object.gift
    and item.parse_digits(10) == object.item
}

// Whether this token begins a label such as "v2".
fn Reader.is_numbered_label(self, at: Int) -> Bool {
  @tokens.get(at + 1) is some(next) and next.gap is :attached
}
