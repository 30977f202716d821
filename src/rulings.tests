// Returns the path of the ruling that decides the name.
fn decider(paths: [Str], name: Str) -> Text? {
  all = paths.map(path => Ruling { path, text: "ignore", kind: :ignore })
  all[(try Rulings.new(all).decide(name)).deciders[0]].path
}

test "the nearest ruling decides, wherever it is in the file" {
  nearest_first: List<Str> = ["a/b/c.jpg", "a/b/", "a", "./"]
  paths = nearest_first.filter(_ => each(false, true))
  expect decider(paths, "a/b/c.jpg") == paths.first()
  expect decider(paths.reversed(), "a/b/c.jpg") == paths.first()
}

test "a ruling's path is made of whole names, from the top of the store" {
  path = each("1987.12.1", "1987.12.10/a", "a.jpg", "/", "/1987.12.10", "./1987.12.10")
  expect decider([path], "1987.12.10/a.jpg") is none
}
