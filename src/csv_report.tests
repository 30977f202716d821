test "a ruling's row has the marks against formulas that any other row would have" {
  marks: List<Str> = ["", "'", "=", "+", "-", "@", ",", ";", "\"", " ", "\{", "1", "a", "＋"]
  for cell in marks.flat_map(a => marks.flat_map(b => marks.map(c => "{a}{b}{c}"))) {
    cells = row(:ruling, Finding { path: cell, detail: "{cell} (unused)" })
    var sheet = csv.Writer.for_people(',')
    sheet.write_row(cells)
    expect csv.rows(line_of(cells), ',') == csv.rows(sheet.take_text(), ',')
  }
}
