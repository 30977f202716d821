// Reads the end of a number: the item, and the parts of it that the picture shows.
import ./numbers { Number, Part, Span }
import ./tokens { Token }
import ./verdicts { Reading }

// The marks that photographers have used in two senses. Each habit gives one reading. A habit holds
// for a whole name, so a long one still has only a few readings.
data Habit {
  plain_gap_is_range: Bool,  // a_c is a to c, and not a and c
  run_is_one_part: Bool,     // ab is the part after aa, and not a and b
}

const habits = all_habits()

fn all_habits() -> List<Habit> {
  var all = List<Habit>()
  for plain_gap_is_range in [false, true] {
    for run_is_one_part in [false, true] { all.push(Habit { plain_gap_is_range, run_is_one_part }) }
  }

  all
}

// Returns each way to read the tokens from the item on. Whatever follows the number, such as
// "front" or "02", labels the view and is ignored.
pub fn read(year: Int, gift: Int, tokens: [Token]) -> List<Reading> {
  item = tokens.first()?.value() else return []
  var readings = List<Reading>()
  for habit in habits {
    var reader = Reader { tokens, habit }
    reader.read_item(Number { year, gift, item })
    readings.push_unique(Reading { spans: reader.spans })
  }

  readings
}

type Reader { tokens: [Token], habit: Habit, at: Int = 0, spans: List<Span> = [] }

// Reads an item, whose token is the current one, and its parts.
fn Reader.read_item(edit self, object: Number) {
  @at += 1
  parts = @first_parts()
  if parts.is_empty() { return @spans.push(Span.of(object)) }
  for part in parts { @spans.push(Span.of(Number { ..object, part })) }
  @at += 1
  while @read_further_part(object) { @at += 1 }
}

// Returns the parts in the word that follows an item, if it isn't a label.
fn Reader.first_parts(self) -> List<Part> {
  token = @tokens.get(@at) else return []
  is_attached = token.gap is :attached
  if not is_attached and @is_numbered_label() { return [] }

  // Apart from the item, most short words are labels, such as "bw" or "hi".
  run = alphabet_run(token.text)
  is_run = not run.is_empty() and (is_attached or token.text.starts_with("a"))
  if not (is_attached or is_run or numbers.is_one_letter_repeated(token.text)) { return [] }
  match numbers.read_part(token.text) {
    some(part) if @habit.run_is_one_part or not is_run => [part]
    else => run
  }
}

// Returns the parts in a stretch of the alphabet, such as "abc", or nothing for any other word.
fn alphabet_run(word: Str) -> List<Part> {
  if not "abcdefghijklmnopqrstuvwxyz".contains(word) { return [] }
  var parts = List<Part>()
  for at in 0..word.size {
    parts.push(numbers.read_part(word[at..at + 1]) else panic("a letter is a part"))
  }

  parts
}

// Takes the current token as another part, or as the end of a range of them, if it's either.
fn Reader.read_further_part(edit self, object: Number) -> Bool {
  token = @tokens.get(@at) else return false
  part = numbers.read_part(token.text) else return false
  previous = @spans[@spans.size - 1].last_part
  looks_like_part =
    numbers.is_one_letter_repeated(token.text) or previous > numbers.last_single_letter
  if @is_numbered_label() or not looks_like_part { return false }

  if token.gap is not :list and part <= previous { return false }
  is_range = match token.gap {
    :hyphen | :range => true
    :list => false
    :plain => @habit.plain_gap_is_range
    :attached | :other => return false
  }

  if is_range {
    @spans[@spans.size - 1].last_part = part
  } else {
    @spans.push(Span.of(Number { ..object, part }))
  }

  true
}

// Whether the current token begins a label such as "v2".
fn Reader.is_numbered_label(self) -> Bool {
  @tokens.get(@at + 1) is some(next) and next.gap is :attached
}
