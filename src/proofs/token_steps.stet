// How the tokens go on from a position, by what stands there.
part of tokens

pub spec fn is_plain_text(text: [u8]) -> Bool {
  every byte in text { byte < 128 and not 'A' <= byte <= 'Z' }
}

pub proof fn plain_text_is_unchanged(text: Str) {
  require is_plain_text(text)

  claim simplified(text) == text
}

pub proof fn digits_are_a_token(text: Str, at: Int, digits: Str, separator: Str, word: Gap?) {
  require is_plain_text(text), appears_at(text, digits, at)
  require digits.size > 0, every byte in digits.bytes { byte.is_digit() }
  require at + digits.size == text.size or not text[at + digits.size].is_digit()

  claim tokens_from(text, at, separator, word)
    == [Token { text: digits, separator, gap: word else gap_of(separator) }]
      + tokens_from(text, at + digits.size, "", none)
}

pub proof fn mark_is_a_separator(text: Str, at: Int, mark: Str, earlier: Str, word: Gap?) {
  require is_plain_text(text), appears_at(text, mark, at), mark is "." | "_" | "-" | " "
  require at + 1 < text.size, text[at + 1].is_digit() or text[at + 1].is_letter()

  claim tokens_from(text, at, earlier, word) == tokens_from(text, at + 1, mark, word)
}

// A letter that ends the text, or that's attached to digits, doesn't begin a label.
pub proof fn letter_is_a_token(text: Str, at: Int, letter: Str, separator: Str) {
  require is_plain_text(text), appears_at(text, letter, at), letter.size == 1, letter[0].is_letter()
  require at + 1 == text.size
    or (at > 0 and text[at - 1].is_digit() and not text[at + 1].is_letter())

  claim tokens_from(text, at, separator, none)
    == [Token { text: letter, separator, gap: gap_of(separator) }]
      + tokens_from(text, at + 1, "", none)
}

pub proof fn to_is_a_range(text: Str, at: Int, separator: Str) {
  require is_plain_text(text), appears_at(text, "to ", at)

  claim tokens_from(text, at, separator, none) == tokens_from(text, at + 2, separator, :range)
}
