test "a year or a gift is read, and named with no padding" {
  expect Scope.read("1987") == :year(1987)
  expect Scope.read("1987.0") == :gift(1987, 0)
  expect Scope.read("1987.{each("", "0", "0".repeat(30))}120")?.name() == "1987.120"
}

test "nothing else is a year or a gift" {
  written = each(
    "",
    "87",
    "87.12",
    "198",
    "19870",
    "01987",
    "198712",
    "+987",
    "-987",
    "198a",
    "１９８７",
    " 1987",
    "1987 ",
    ".12",
    "1987.",
    "1987..12",
    "1987. 12",
    "1987.+12",
    "1987.-12",
    "1987.12.",
    "1987.12a",
    "1987.12.3",
    "1987.1_2",
    "1987-12",
    "1987_12",
    "1987/12",
    "1987,1990",
    "1987.18446744073709551628",
  )
  expect Scope.read(written) is none
}

test "gift one isn't gift ten, or another year's gift one" {
  listed: List<(Int, Int)> = [(1887, 1), (1987, 1), (1987, 10), (1987, 11), (1990, 1)]
  all = listed.map(((year, gift)) => Number { year, gift, item: 1 })
  expect all.filter(number => Scope.gift(1987, 1).has(number)) == all[1..2]
  expect all.filter(number => Scope.year(1987).has(number)) == all[1..4]
}
