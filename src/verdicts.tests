import ./helpers { catalog_of }

fn item(number: Int) -> Number { Number { year: 1987, gift: 12, item: number } }
fn items(first: Int, last: Int) -> Span { Span { ..Span.of(item(first)), last_item: last } }
fn reading(first: Int, last: Int) -> Reading { Reading { spans: [items(first, last)] } }

fn judge_with(listed: [Int], readings: [Reading]) -> Verdict {
  judge(catalog_of(listed.map(number => item(number))), readings)
}

test "a name with no readings has no number" { expect judge_with([1], []) == :no_number }

test "item ten doesn't answer for item one" {
  expect judge_with([10], [reading(1, 1)]) == :unknown([reading(1, 1)])
}

test "the catalog rules out a reading that covers nothing" {
  expect judge_with([1], [reading(10, 10), reading(1, 1)]) == :clear([items(1, 1)], [])
}

test "readings that overlap but differ are ambiguous" {
  expect judge_with([1, 2], [reading(1, 1), reading(7, 7), reading(1, 3)])
    == :ambiguous([reading(1, 1), reading(1, 3)])
}

test "readings that cover the same things aren't" {
  expect judge_with([1, 4], [reading(1, 1), reading(1, 3)]) == :clear([items(1, 1)], [])
}

test "a list and a range agree just if the catalog has nothing else in the range" {
  list = Reading { spans: [items(7, 9), items(1, 3), items(2, 4)] }
  expect judge_with([1, 4, 7, 10], [reading(1, 9), list]) == :clear([items(1, 9)], [])
  expect judge_with([1, each(5, 6)], [reading(1, 9), list]) == :ambiguous([reading(1, 9), list])
  expect judge_with([1, each(5, 6)], [list, reading(1, 9)]) == :ambiguous([list, reading(1, 9)])
}

test "a doubtful reading isn't enough alone" {
  doubtful = Reading { ..reading(1, 1), doubt: :other_series }
  expect judge_with([1], [doubtful]) == :ambiguous([doubtful])
}

test "a folder's range stops credit if it fits, and has just the doubt that it replaced if not" {
  written = Reading { ..reading(1, 3), doubt: each(none, some(Doubt.view_number)) }
  of_folder = Reading { ..written, doubt: :some_of_them, replaced_doubt: written.doubt }
  expect judge_with([1], [reading(1, 1), of_folder])
    == :ambiguous([reading(1, 1), Reading { ..reading(1, 3), doubt: :some_of_them }])
  expect judge_with([7], [written, of_folder]) == :unknown([written])
}

test "an unlisted object beside a listed one is reported" {
  expect judge_with([1], [Reading { spans: [items(1, 1), items(9, 9)] }])
    == :clear([items(1, 1)], [items(9, 9)])
}
