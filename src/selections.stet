// Reads the end of a number: the item, and the parts of it that the picture shows.
import ./numbers { Number, Part, Span }
import ./tokens { Token }
import ./verdicts { Reading }

// Returns each way to read the tokens from the item on. Whatever follows the number, such as
// "front" or "02", labels the view and is ignored.
pub fn read(year: Int, gift: Int, tokens: [Token]) -> List<Reading> {
  item = tokens.first()?.value() else return []
  part = part_at(tokens, 1) else numbers.whole
  [Reading { spans: [Span.of(Number { year, gift, item, part })] }]
}

fn part_at(tokens: [Token], at: Int) -> Part? {
  token = try tokens.get(at)
  if token.gap is not :attached and not could_be_detached_part(tokens, at) { return none }
  numbers.read_part(token.text)
}

// Letters that stand apart from the item are more often a label, such as "bw" or "v2".
fn could_be_detached_part(tokens: [Token], at: Int) -> Bool {
  is_numbered = tokens.get(at + 1) is some(next) and next.gap is :attached
  not is_numbered and numbers.is_one_letter_repeated(tokens[at].text)
}
