// Cuts a name into runs of digits and runs of letters, and notes what stands between them.
import ./numbers { Number }

pub type Gap =
  | attached  // nothing, as before the a of 3a
  | plain     // dots, underscores and spaces
  | hyphen
  | list   // a plus, an ampersand, a comma or "and"
  | range  // "to", or the hyphen and dot of 1987.12.3-.7
  | other

// `separator` is the punctuation before the token, and `gap` is what that means.
pub data Token { text: Text, separator: Text, gap: Gap }

// Returns none for a word, and for digits that are too many to be anything in a catalog.
pub fn Token.value(self) -> Int? { @text.parse_digits(10) }

pub fn Token.full_year(self) -> Int? {
  value = try @value()
  if @text.size == 4 and numbers.is_year(value) { value } else { none }
}

pub fn Token.is_word(self) -> Bool { class_of(@text[0]) is :letter }

// Whether the token is set off as the fields of one number are.
pub fn Token.is_next_field(self) -> Bool { @gap is :plain | :hyphen or @separator == "," }

// Returns the year, gift and item that the tokens begin with, if they have all three.
pub fn full_number(tokens: [Token]) -> Number? {
  [year, gift, item, ..] = tokens else return none
  if not gift.is_next_field() or not item.is_next_field() { return none }
  Number { year: try year.full_year(), gift: try gift.value(), item: try item.value() }
}

// Museums number loans and strays apart from gifts, as in L1987.12.3 or TR.1987.12.3.
pub fn has_series_letters(name: [Token], year_at: Int) -> Bool {
  before = name.get(year_at - 1) else return false
  before.is_word() and before.text.size <= 2 and name[year_at].separator is "" | "."
}

type Class = digit | letter | punctuation

// Bytes beyond ASCII count as letters, so that "détail" is one word and doesn't begin with part d.
fn class_of(byte: u8) -> Class {
  if byte.is_digit() {
    :digit
  } else if byte.is_letter() or byte >= 0x80 {
    :letter
  } else {
    :punctuation
  }
}

pub fn tokenize(name: Str) -> List<Token> {
  text = name.lower_ascii().replace("–", "-")
  var tokens = List<Token>(), separator = "", at = 0
  var joining_word: Gap? = none
  while at < text.size {
    class = class_of(text[at])
    start = at
    while at < text.size and class_of(text[at]) == class { at += 1 }
    if class is :letter { at = end_of_label(text, start) else at }
    run = text[start..at]
    if class is :punctuation {
      separator = run
    } else if gap_of_word(run) is some(gap) {
      joining_word = gap
    } else {
      tokens.push(Token { text: run, separator, gap: joining_word.take() else gap_of(separator) })
      separator = ""
    }
  }

  tokens
}

// Each of these is kept as one word, so that its single letters aren't taken for parts.
const compound_labels: List<Text> = ["b&w", "b+w", "x-ray", "x_ray", "x ray"]

// Returns where a compound label ends, if one begins here. Attached to digits, as in 3b&w, its
// first letter is a part after all.
fn end_of_label(text: Str, start: Int) -> Int? {
  if text.get(start - 1) is some(before) and before.is_digit() { return none }
  label = try compound_labels.first_where(label => text[start..].starts_with(label))
  end = start + label.size
  if text.get(end) is some(after) and class_of(after) is :letter { none } else { end }
}

table gap_of_word(word: Str) -> Gap? {
  "and"                       => :list
  "to" or "thru" or "through" => :range
  else                        => none
}

fn gap_of(separator: Str) -> Gap {
  if separator.is_empty() { return :attached }
  if separator == "-." { return :range }
  if separator.bytes.any(byte => byte is '+' | '&' | ',') { return :list }
  if not separator.bytes.all(byte => byte is '.' | '_' | ' ' | '-') { return :other }
  if separator.has('-') { :hyphen } else { :plain }
}
