// The kind of the path's last folder, and the guess at it.
fn classified(path: Str) -> (Kind, Guess?) {
  names = path.split('/').map(name => tokens.tokenize(name))
  folder = classify(names)[names.size - 1]
  (folder.kind, folder.guess)
}

fn gift(number: Int) -> Gift { Gift { year: 1987, number } }
fn years(first: Int, last: Int) -> Years { Years { first, last } }

test "each folder is of one kind" {
  expect classified(each("1987", "Gifts 1987", "1990/1987")) == (:year(1987), none)
  expect classified("1987-present") == (:span(years(1987, 2099), none), none)
  expect classified("1987-'88") == (:span(years(1987, 1988), none), none)
  expect classified("1987-88") == (:span(years(1987, 1988), gift(88)), none)
  expect classified(each("1987.12", "1987-12 Smith")) == (:gift(gift(12)), none)
  expect classified("1987.12 and 13")
    == (:gift(Gift { ..gift(12), is_first_of_several: true }), none)
  expect classified("1987/012") == (:bare_gift(gift(12)), none)
  expect classified("Set 1987.12.1 to 3") == (:full_number(1), none)
  expect classified(each("", "tiff", "12", "1980s", "1980-1989", "L1987")) == (:other, none)
}

test "there's a guess only at a folder that's directly in a year's" {
  expect classified("1987/{each("12 Smith", "Gift 12")}") == (:other, :gift(gift(12)))
  expect classified("1987/12.3 teapot") == (:other, :object(1987))
  expect classified("{each("1987.5", "1987-88", "1987/5", "1987/web")}/{each("12", "12.3")}")
    == (:other, none)
}

test "a folder of another kind may be an object too, but a gift only if it's just a span" {
  expect classified("1987/12.3 of 1990") == (:year(1990), :object(1987))
  expect classified("1987/12 Smith 1990") == (:year(1990), none)
  expect classified("1987/12 Smith 1990-'91") == (:span(years(1990, 1991), none), :gift(gift(12)))
  expect classified("1987/12 Smith 1990-91").1 is none
}
