// Reads the end of a number: the items, and the parts of them, that the picture shows.
import ./dates
import ./numbers { Number, Part, Span, alphabet }
import ./spellings {
  is_end, letter_at, names_part, usual_span, writes_all, writes_item, writes_part, writes_span,
}
import ./tokens { Gap, Token, full_number }
import ./verdicts { Aside, Doubt, Reading }

// The marks that photographers have used in two senses. Each habit gives one reading. A habit holds
// for a whole name, so a long one still has only a few readings.
data Habit {
  hyphen_is_range: Bool,     // 1-3 is items 1 to 3, and not the third view of item 1
  plain_gap_is_range: Bool,  // a_c is a to c, and not a and c
  run_is_one_part: Bool,     // ab is the part after aa, and not a and b
}

const habits = all_habits()

fn all_habits() -> List<Habit> {
  var all = List<Habit>()
  for hyphen_is_range in [false, true] {
    for plain_gap_is_range in [false, true] {
      for run_is_one_part in [false, true] {
        all.push(Habit { hyphen_is_range, plain_gap_is_range, run_is_one_part })
      }
    }
  }

  all
}

// `token_count` is how far the longest reading goes.
pub data Selection { readings: List<Reading> = [], token_count: Int = 0 }

// Finds each way to read the tokens from the item on. Whatever follows the number, such as "front"
// or "02", labels the view and is ignored.
pub fn read(year: Int, gift: Int, tokens: [Token]) -> Selection {
  claim writes_all(tokens, result.readings)
  claim result.readings.is_empty() == (tokens.first()?.value() is none)

  // A usual form has just the one reading, which is beyond doubt.
  claim if tokens.first()?.value() is some(item)
      and usual_span(Number { year, gift, item }, tokens) is some(span) {
    result.readings == [Reading { spans: [span] }]
  }

  var selection = Selection {}
  item = tokens.first()?.value() else return selection
  for at, habit in habits {
    invariant if at > 0 and usual_span(Number { year, gift, item }, tokens) is some(span) {
      selection.readings == [Reading { spans: [span] }]
    }

    var reader = Reader { tokens, habit }
    reader.read_list(Number { year, gift, item })
    selection.token_count = max(selection.token_count, reader.at)
    selection.readings.push_unique(Reading {
      spans: reader.spans,
      doubt: reader.doubt,
      aside: reader.aside,
    })
  }

  selection
}

type Reader {
  tokens: [Token],
  habit: Habit,
  at: Int = 0,
  spans: List<Span> = [],
  doubt: Doubt? = none,
  aside: Aside? = none,
}
  claim every span in @spans { writes_span(@tokens, span) }

// Reads a list such as 3a+5-7+1990.1.2, whose first item is the current token.
fn Reader.read_list(edit self, first: Number) {
  proved require writes_item(@tokens, first.item) and first.part == numbers.whole
  proved require @at == 0 and @spans.is_empty() and @doubt is none and @aside is none
  claim @tokens == old @tokens
  claim if usual_span(first, @tokens) is some(span) {
    @spans == [span] and @doubt is none and @aside is none
  }

  var object = first
  loop {
    invariant if usual_span(first, @tokens) is not none {
      object == first and @at == 0 and @spans.is_empty() and @doubt is none and @aside is none
    }

    @read_item(object)
    @aside = @label_like_a_part(object)
    if @tokens.get(@at)?.gap != Gap.list { return }
    if full_number(@tokens[@at..]) is some(next) {
      object = copy next
      @at += 2
    } else {
      object.item = @further_item() else return
      if @may_begin_caption() {
        @aside = Aside.of(object)
        return
      }

      @doubt_if_number_goes_on()
    }
  }
}

// Reads an item, whose token is the current one, and its parts or the end of its range.
fn Reader.read_item(edit self, object: Number) {
  proved require writes_item(@tokens, object.item) and object.part == numbers.whole
  claim @tokens == old @tokens
  claim if old @at == 0 and usual_span(object, @tokens) is some(span) {
    @spans == old @spans + [span]
      and is_end(@tokens, @at)
      and @doubt == old @doubt
      and @aside == old @aside
  }

  @at += 1
  parts = @first_parts(@at)
  if parts.is_empty() {
    last_item = @read_range_end(object) else object.item
    return @spans.push(Span { ..Span.of(object), last_item })
  }

  for part in parts { @spans.push(Span.of(Number { ..object, part })) }
  @at += 1
  while @read_further_part(object) {
    invariant if old @at == 0 and usual_span(object, @tokens) is some(span) {
      @doubt == old @doubt
        and @aside == old @aside
        and if is_end(@tokens, @at) {
          @spans == old @spans + [span]
        } else {
          @at == 2 and @spans == old @spans + [Span { ..span, last_part: span.first_part }]
        }
    }

    @at += 1
  }
}

fn Reader.read_range_end(edit self, first: Number) -> Int? {
  claim @tokens == old @tokens
  claim if result is some(item) { writes_item(@tokens, item) }
  claim if is_end(@tokens, old @at) { result is none and identical(self, old self) }
  claim if @tokens.get(old @at) is some(token)
      and token.gap is :range
      and token.value() is some(last)
      and last > first.item
      and not token.begins_with_year()
      and is_end(@tokens, old @at + 1) {
    result == last and identical(self, Reader { ..old self, at: old @at + 1 })
  }

  gap = (try @tokens.get(@at)).gap
  if gap is not :hyphen | :range { return none }
  if full_number(@tokens[@at..]) is some(last) {
    if (last.year, last.gift) != (first.year, first.gift) or last.item <= first.item { return none }
    @at += 3
    return last.item
  }

  last_item = try @further_item()
  if last_item <= first.item or (gap is :hyphen and not @habit.hyphen_is_range) { return none }
  @doubt_if_number_goes_on()

  // As an item, the end of "1 to 1987012003" would take in the rest of the gift.
  end = @tokens[@at]
  if end.begins_with_year() and end.text.size > "{first.item}".size { @doubt = :leading_year }

  // The other habit's reading isn't rival enough, since the catalog may rule it out. View 10 of an
  // unlisted item 1 would then be credited to item 10.
  if gap is :hyphen { @doubt = :view_number }
  @at += 1
  last_item
}

// Returns the current token as an item, unless it's a measure such as "300dpi".
fn Reader.further_item(self) -> Int? {
  if @tokens.get(@at + 1) is some(next) and next.gap is :attached {
    if numbers.read_part(next.text) is none and alphabet_run(next.text).is_empty() { return none }
  }

  @tokens[@at].value()
}

// Whether the current token is like the 10 of "1987.12.1, 10 cm scale". An "and" or a "to" that has
// a label after it, as in "10 to scale", joins nothing, and so is the caption's first word.
fn Reader.may_begin_caption(self) -> Bool {
  separator = @tokens[@at].separator
  if not (separator.ends_with(" ") and separator.trim_end().ends_with(",")) { return false }
  next = @tokens[@at + 1..].first_where(token => not dates.is_blank(token)) else return false
  next.is_word() and next.gap is not :attached and @first_parts(@at + 1).is_empty()
}

// In 1987.12.3+13.1, the 13 could be an item or a gift. But in 1987.12.3+13_02, the change of
// separator shows that the 02 numbers the view.
fn Reader.doubt_if_number_goes_on(edit self) {
  separator = @separator_of_field(@at + 1) else return
  item_separator = @tokens[0].separator
  may_go_on = if separator == "," {
    item_separator == ","
  } else {
    separator == "."
      or item_separator.is_empty()  // In 1987.12/3+13_02, there's no change to go by.
      or @tokens[..@at].any(earlier => earlier.separator == separator)
      or @separator_of_field(@at + 2) == separator
  }

  if may_go_on { @doubt = :shortened_number }
}

// Returns what stands before this token, if it's digits that could be a number's next field.
fn Reader.separator_of_field(self, at: Int) -> Text? {
  claim if is_end(@tokens, at) { result is none }

  token = try @tokens.get(at)
  if token.is_word() or dates.is_blank(token) or not token.is_next_field() { return none }
  token.separator
}

// Returns the parts in the word that follows an item, if it isn't a label.
fn Reader.first_parts(self, at: Int) -> List<Part> {
  claim every part in result { writes_part(@tokens, part) }
  claim if is_end(@tokens, at) or @tokens[at].value() is not none { result.is_empty() }
  claim if letter_at(@tokens, at) is some(part) and @tokens[at].gap is :attached {
    result == [part]
  }

  token = @tokens.get(at) else return []
  is_attached = token.gap is :attached
  if not is_attached and @is_numbered_label(at) { return [] }

  // Apart from the item, most short words are labels, such as "bw" or "hi".
  run = alphabet_run(token.text)
  is_run = not run.is_empty() and (is_attached or token.text.starts_with("a"))
  if not (is_attached or is_run or numbers.is_one_letter_repeated(token.text)) { return [] }
  match numbers.read_part(token.text) {
    some(part) if @habit.run_is_one_part or not is_run => [part]
    else => run
  }
}

// Returns the parts in a stretch of the alphabet, such as "abc", or nothing for any other word.
fn alphabet_run(word: Str) -> List<Part> {
  claim every part in result { names_part(word, part) }
  claim result.size == if alphabet.contains(word) { word.size } else { 0 }

  if not alphabet.contains(word) { return [] }
  var parts = List<Part>()
  for at in 0..word.size {
    parts.push(numbers.read_part(word[at..at + 1]) else panic("a letter is a part"))
  }

  parts
}

// Takes what comes next as another part, or as the end of a range of them, if it's either. It then
// stands at that part's token.
fn Reader.read_further_part(edit self, object: Number) -> Bool {
  proved require writes_item(@tokens, object.item)
  claim @tokens == old @tokens and @doubt == old @doubt and @aside == old @aside
  claim if is_end(@tokens, old @at) { not result and identical(self, old self) }
  claim if old @at == 2
      and not is_end(@tokens, 1)
      and letter_at(@tokens, 1) is not none
      and not is_end(@tokens, 2)
      and usual_span(object, @tokens) is some(span)
      and (old @spans).last() == Span { ..span, last_part: span.first_part } {
    result and is_end(@tokens, @at + 1) and @spans == (old @spans)[..(old @spans).size - 1] + [span]
  }

  gap = @tokens.get(@at)?.gap else return false
  part_at = @part_after_repeated_number(object) else @at
  token = @tokens[part_at]
  part = numbers.read_part(token.text) else return false
  previous = @spans[@spans.size - 1].last_part
  looks_like_part =
    numbers.is_one_letter_repeated(token.text) or previous > numbers.last_single_letter
  if @is_numbered_label(part_at) or not looks_like_part { return false }

  if gap is not :list and part <= previous { return false }
  is_range = match gap {
    :hyphen | :range => true
    :list => false
    :plain => @habit.plain_gap_is_range
    :attached | :other => return false
  }

  if is_range {
    @spans[@spans.size - 1].last_part = part
  } else {
    @spans.push(Span.of(Number { ..object, part }))
  }

  @at = part_at
  true
}

// Two different letters are taken for a label, as in 3a-bw. But in 3a-af they may be a chess set's
// last piece, and only the catalog can tell.
fn Reader.label_like_a_part(self, object: Number) -> Aside? {
  claim if is_end(@tokens, @at) { result is none }

  gap = (try @tokens.get(@at)).gap
  label_at = @part_after_repeated_number(object) else @at
  letters = @tokens[label_at].text
  if numbers.is_one_letter_repeated(letters) or @is_numbered_label(label_at) { return none }
  number = Number { ..object, part: try numbers.read_part(letters) }
  previous = @spans[@spans.size - 1].last_part
  if gap is :hyphen | :range and numbers.whole < previous < number.part {
    Aside { number, first_part: previous + 1 }
  } else {
    Aside.of(number)
  }
}

// Finds the c of 3a-3c or 3a-1987.12.3c, where a range's end gives the object's number again.
fn Reader.part_after_repeated_number(self, object: Number) -> Int? {
  rest = @tokens[@at..]
  if rest[0].gap is not :hyphen | :range { return none }
  word_at = try rest.find_where(token => token.is_word())
  if rest[word_at].gap is :list | :range { return none }
  if repeats(rest[..word_at], object) { @at + word_at } else { none }
}

// Whether these digits are the object's number, or the end of it, in any form that a name may use.
fn repeats(written: [Token], object: Number) -> Bool {
  match written {
    [only] => only.value() == object.item or is_run_together(only.text, object)
    [start, item] => item.is_next_field()
      and ((start.value() == object.gift and item.value() == object.item)
        or (start.text.size > 4
          and are_fields_of(object, start.text[..4], start.text[4..], item.text)))
    [year, gift, item] => gift.is_next_field()
      and item.is_next_field()
      and are_fields_of(object, year.text, gift.text, item.text)
    else => false
  }
}

fn is_run_together(digits: Str, object: Number) -> Bool {
  for cut in 5..digits.size {
    if are_fields_of(object, digits[..4], digits[4..cut], digits[cut..]) { return true }
  }

  false
}

fn are_fields_of(object: Number, year: Str, gift: Str, item: Str) -> Bool {
  (year == "{object.year}" or year == (object.year % 100).zero_pad(2))
    and gift.parse_digits(10) == object.gift
    and item.parse_digits(10) == object.item
}

// Whether this token begins a label such as "v2".
fn Reader.is_numbered_label(self, at: Int) -> Bool {
  @tokens.get(at + 1) is some(next) and next.gap is :attached
}
