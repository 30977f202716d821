// What tokens spell, in the terms that the claims about reading a name use. Nothing here runs.
import ./dates
import ./numbers { Number, Part, Span, alphabet }
import ./tokens { Gap, Token }
import ./verdicts { Doubt, Reading }

// Whether the word is the part's name, or a stretch of the alphabet that has it, as abc has b.
pub spec fn names_part(word: Str, part: Part) -> Bool {
  numbers.read_part(word) == part
    or (alphabet.contains(word) and any letter in word.bytes { numbers.place_of(letter) == part })
}

// A letter that stands apart and has digits after it, as in _v2, doesn't count.
pub spec fn writes_part(tokens: [Token], part: Part) -> Bool {
  part == numbers.whole or any at, token in tokens {
    names_part(token.text, part)
      and (token.gap is :attached or tokens.get(at + 1)?.gap != Gap.attached)
  }
}

pub spec fn writes_item(tokens: [Token], item: Int) -> Bool {
  any token in tokens { token.value() == item }
}

// Whether each end of the span is spelled out by a token, and not by a piece of one.
pub spec fn writes_span(tokens: [Token], span: Span) -> Bool {
  writes_item(tokens, span.first_item)
    and writes_item(tokens, span.last_item)
    and writes_part(tokens, span.first_part)
    and writes_part(tokens, span.last_part)
}

pub spec fn writes_all(tokens: [Token], readings: [Reading]) -> Bool {
  every reading in readings {
    every span in reading.spans { writes_span(tokens, span) }
  }
}

// The labels that are known by name spell no item and no part, and nor does a date's blank.
pub proof fn labels_spell_nothing(word: Str, part: Part) {
  require word is "b&w" | "b+w" | "x-ray" | "x_ray" | "x ray" or word == dates.blank

  claim word.parse_digits(10) is none and not names_part(word, part)
}

// Nor does any word of three letters or more, unless it's like ccc or abc.
pub proof fn words_spell_nothing(word: Str, part: Part) {
  require word.size >= 3, word[0].is_letter()
  require not alphabet.contains(word), any letter in word.bytes { letter != word[0] }

  claim word.parse_digits(10) is none and not names_part(word, part)
}

// Whether nothing stands at this position, or a date or a word that can only be a label.
pub spec fn is_end(tokens: [Token], at: Int) -> Bool {
  token = tokens.get(at) else return true
  token.gap is not :attached
    and (token.text == dates.blank
      or (token.text.size > 0
        and token.text[0].is_letter()
        and numbers.read_part(token.text) is none
        and not alphabet.contains(token.text)))
}

pub spec fn letter_at(tokens: [Token], at: Int) -> Part? {
  token = try tokens.get(at)
  if token.text.size == 1 and 'a' <= token.text[0] <= 'z' {
    numbers.place_of(token.text[0])
  } else {
    none
  }
}

// What the usual forms mean, from the item on: 3, 3 to 7, 3a, 3a-c and 3a-3c. A label or a date may
// follow, and anything at all after that.
pub spec fn usual_span(object: Number, tokens: [Token]) -> Span? {
  whole = Span.of(object)
  if is_end(tokens, 1) { return whole }
  if tokens[1].gap is :range and tokens[1].value() is some(last_item) {
    return if last_item > object.item and not tokens[1].begins_with_year() and is_end(tokens, 2) {
      Span { ..whole, last_item }
    } else {
      none
    }
  }

  first_part = try letter_at(tokens, 1)
  if tokens[1].gap is not :attached { return none }
  if is_end(tokens, 2) { return Span { ..whole, first_part, last_part: first_part } }
  if tokens[2].gap is not :hyphen | :range { return none }
  is_repeated = tokens[2].value() == object.item and tokens.get(3)?.gap == Gap.attached
  last_at = if is_repeated { 3 } else { 2 }
  last_part = try letter_at(tokens, last_at)
  if last_part > first_part and is_end(tokens, last_at + 1) {
    Span { ..whole, first_part, last_part }
  } else {
    none
  }
}

// If the tokens are an item in a usual form, whether the readings have what it means in this gift.
pub spec fn has_usual(
  readings: [Reading],
  year: Int,
  gift: Int,
  tokens: [Token],
  doubt: Doubt?,
) -> Bool {
  item = tokens.first()?.value() else return true
  span = usual_span(Number { year, gift, item }, tokens) else return true
  readings.has(Reading { spans: [span], doubt })
}

// The same, for tokens that begin with the gift.
pub spec fn has_usual_in_year(readings: [Reading], year: Int, tokens: [Token]) -> Bool {
  gift = tokens.first()?.value() else return true
  tokens.size < 2
    or not tokens[1].is_next_field()
    or has_usual(readings, year, gift, tokens[1..], none)
}
