// Cuts a name into runs of digits and runs of letters, and notes what stands between them.
part proofs/token_steps

import unicode
import ./numbers { Number }

pub type Gap =
  | attached  // nothing, as before the a of 3a
  | plain     // dots, underscores and spaces
  | hyphen
  | list   // a plus, an ampersand, a comma or "and"
  | range  // "to", or the hyphen and dot of 1987.12.3-.7
  | other

// `separator` is the punctuation before the token, and `gap` is what that means.
pub data Token { text: Text, separator: Text, gap: Gap }

// Returns none for a word, and for digits that are too many to be anything in a catalog.
pub fn Token.value(self) -> Int? { @text.parse_digits(10) }

pub fn Token.full_year(self) -> Int? {
  value = try @value()
  if @text.size == 4 and numbers.is_year(value) { value } else { none }
}

// Whether the token is like 1987, 198712 or 1987012003.
pub fn Token.begins_with_year(self) -> Bool {
  @text.size >= 4 and @text.bytes[..4].parse_digits(10) is some(year) and numbers.is_year(year)
}

pub fn Token.is_word(self) -> Bool { class_of(@text[0]) is :letter }

// Whether the token is set off as the fields of one number are.
pub fn Token.is_next_field(self) -> Bool { @gap is :plain | :hyphen or @separator == "," }

// Returns the year, gift and item that the tokens begin with, if they have all three.
pub fn full_number(tokens: [Token]) -> Number? {
  [year, gift, item, ..] = tokens else return none
  if not gift.is_next_field() or not item.is_next_field() { return none }
  Number { year: try year.full_year(), gift: try gift.value(), item: try item.value() }
}

pub spec fn has_no_full_number(name: [Token]) -> Bool {
  every at in 0..name.size { full_number(name[at..]) is none }
}

pub fn first_full_number(name: [Token]) -> Int? {
  claim (result is none) == has_no_full_number(name)
  claim if full_number(name) is not none { result == 0 }

  for at in 0..name.size {
    if full_number(name[at..]) is not none { return at }
  }

  none
}

// Museums number loans and strays apart from gifts, as in L1987.12.3 or TR.1987.12.3.
pub fn has_series_letters(name: [Token], year_at: Int) -> Bool {
  before = name.get(year_at - 1) else return false
  before.is_word() and before.text.size <= 2 and name[year_at].separator is "" | "."
}

// Returns the next token and what joins it on, looking through an apostrophe as in 1987-'88 or
// "1987 to ’88". A token's own gap doesn't, since an apostrophe ends an image's number:
// 1987.12.1-'3 is item 1 with a label.
pub fn joint_and_next(rest: [Token]) -> (Gap, read Token)? {
  first = try rest.first()

  // A straight apostrophe is punctuation, and so ends a separator.
  if first.gap is :other and first.separator.strip_suffix("'") is some(marks) {
    return (gap_of(marks), first)
  }

  // A curly one is a letter, and so is a word by itself or ends one.
  match first.text.strip_suffix("’") {
    some("") => (first.gap, try rest.get(1))
    some(word) if gap_of_word(word) is some(gap) => (gap, try rest.get(1))
    else => (first.gap, first)
  }
}

type Class = digit | letter | punctuation

// Bytes beyond ASCII count as letters, so that "détail" is one word and doesn't begin with part d.
// Dashes and spaces have been simplified by then.
fn class_of(byte: u8) -> Class {
  if byte.is_digit() {
    :digit
  } else if byte.is_letter() or byte >= 0x80 {
    :letter
  } else {
    :punctuation
  }
}

pub fn tokenize(name: Str) -> List<Token> {
  claim result == tokens_from(simplified(name), 0, "", none)

  tokens_in(simplified(name))
}

// The name with no ASCII capitals, and with an ordinary hyphen or space for each of Unicode's.
pub fn simplified(name: Str) -> Text {
  if name.is_ascii() { return name.lower_ascii() }
  var text = ""
  for each in name.chars { text.push_char(simplified_char(each)) }
  text
}

const minus_sign = '\u{2212}'

fn simplified_char(c: Char) -> Char {
  match unicode.category(c) {
    :dash_punctuation => '-'
    :space_separator => ' '
    else => if c == minus_sign { '-' } else { c.lower_ascii() }
  }
}

// Whether the character would be a part of a word.
pub fn is_letter(c: Char) -> Bool {
  simple = simplified_char(c)
  simple is 'a'..='z' or simple.utf8_size() > 1
}

// The tokens from this position on, after this punctuation and this joining word.
pub spec fn tokens_from(text: Str, at: Int, separator: Str, joining_word: Gap?) -> [Token] {
  decreases text.size - at
  claim result.size <= max(text.size - at, 0)

  if not 0 <= at < text.size { return [] }
  end = end_of_run(text, at)
  run = text.slice(at, end) else return []
  if class_of(text[at]) is :punctuation { return tokens_from(text, end, run, joining_word) }
  if gap_of_word(run) is some(gap) { return tokens_from(text, end, separator, gap) }
  [Token { text: run, separator, gap: joining_word else gap_of(separator) }]
    + tokens_from(text, end, "", none)
}

// Whether these digits stand in the text with no digit on either side, unlike the 1 of 10.
spec fn is_whole_run(text: [u8], digits: [u8]) -> Bool {
  any start in 0..text.size {
    end = start + digits.size
    appears_at(text, digits, start)
      and (start == 0 or not text[start - 1].is_digit())
      and (end == text.size or not text[end].is_digit())
  }
}

spec fn keeps_digits_whole(text: [u8], tokens: [Token]) -> Bool {
  every token in tokens {
    if token.value() is not none { is_whole_run(text, token.text) }
  }
}

fn tokens_in(text: Str) -> List<Token> {
  claim keeps_digits_whole(text, result)
  claim result == tokens_from(text, 0, "", none)

  var tokens = List<Token>(), separator = "", at = 0
  var joining_word: Gap? = none
  while at < text.size {
    invariant keeps_digits_whole(text, tokens)
    invariant tokens + tokens_from(text, at, separator, joining_word)
      == tokens_from(text, 0, "", none)
    invariant not (0 < at < text.size and text[at - 1].is_digit() and text[at].is_digit())

    start = at
    at = end_of_run(text, start)
    run = text[start..at]
    if class_of(text[start]) is :punctuation {
      separator = run
    } else if gap_of_word(run) is some(gap) {
      joining_word = gap
    } else {
      tokens.push(Token { text: run, separator, gap: joining_word.take() else gap_of(separator) })
      separator = ""
    }
  }

  tokens
}

fn end_of_run(text: [u8], start: Int) -> Int {
  require 0 <= start < text.size
  claim start < result <= text.size
  claim never panics
  claim terminates
  claim if class_of(text[start]) is :letter and end_of_label(text, start) is some(end) {
    result == end
  } else {
    (every at in start..result { class_of(text[at]) == class_of(text[start]) })
      and (result == text.size or class_of(text[result]) != class_of(text[start]))
  }

  class = class_of(text[start])
  if class is :letter and end_of_label(text, start) is some(end) { return end }
  var end = start + 1
  while end < text.size and class_of(text[end]) == class { end += 1 }
  end
}

// Each of these is kept as one word, so that its single letters aren't taken for parts.
const compound_labels: List<Text> = ["b&w", "b+w", "x-ray", "x_ray", "x ray"]

// Returns where a compound label ends, if one begins here. Attached to digits, as in 3b&w, its
// first letter is a part after all.
fn end_of_label(text: [u8], start: Int) -> Int? {
  claim if result is some(end) { start < end <= text.size and text[end - 1].is_letter() }

  if text.get(start - 1) is some(before) and before.is_digit() { return none }
  label = try compound_labels.first_where(label => text[start..].starts_with(label))
  end = start + label.size
  if text.get(end) is some(after) and class_of(after) is :letter { none } else { end }
}

table gap_of_word(word: Str) -> Gap? {
  "and"                       => :list
  "to" or "thru" or "through" => :range
  else                        => none
}

fn gap_of(separator: Str) -> Gap {
  if separator.is_empty() { return :attached }
  if separator == "-." { return :range }
  if separator.bytes.any(byte => byte is '+' | '&' | ',') { return :list }
  if not separator.bytes.all(byte => byte is '.' | '_' | ' ' | '-') { return :other }
  if separator.has('-') { :hyphen } else { :plain }
}
