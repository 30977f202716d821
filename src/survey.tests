import ./helpers { catalog_of, survey_of, unphotographed }
import ./names

// Items 1, 3 and 10 of a gift, and parts a and b of item 3.
const five_numbers: List<Number> = [(1, 0), (3, 0), (3, 1), (3, 2), (10, 0)].map(
  ((item, part)) => Number { year: 1987, gift: 12, item, part }
)

fn missing(images: [(Str, Int)]) -> Text {
  unphotographed(survey_of(five_numbers, images)).map(number => "{number}").join(" ")
}

test "a picture of item ten leaves item one unphotographed" {
  expect missing([("1987.12.10.jpg", 1)]) == "1987.12.1 1987.12.3 1987.12.3a 1987.12.3b"
}

test "a part counts for its object, and an object for none of its parts" {
  expect missing([("1987.12.3a.jpg", 1)]) == "1987.12.1 1987.12.3b 1987.12.10"
  expect missing([("1987.12.3.jpg", 1)]) == "1987.12.1 1987.12.3a 1987.12.3b 1987.12.10"
}

test "an ambiguous name gives no credit" {
  images = [("1987.12.1 or 1987.12.10.jpg"[..], 1)]
  expect missing(images) == missing([])
  expect survey_of(five_numbers, images).ambiguous.size == 1
}

test "links to one image are one view" {
  survey = survey_of(five_numbers, [
    ("1987.12.1.jpg", 1),
    ("web/1987_12_01.jpg", 1),
    ("1987.12.1 back.jpg", 2),
  ])
  expect survey.view_counts() == [2, 0, 0, 0, 0]
  expect (survey.images.size, survey.name_count) == (2, 3)
}

test "an image that's linked under two objects' names is a view of each" {
  expect missing([("1987.12.1.jpg", 1), ("1987.12.10.jpg", 1)]) == "1987.12.3 1987.12.3a 1987.12.3b"
}

test "the same inode on another disk is another image" {
  var survey = survey_of(five_numbers, [("1987.12.1.jpg", 1)])
  survey.add("1987.12.1.tif", ImageId { device: 2, inode: 1 }, names.readings("1987.12.1.tif"))
  expect survey.view_counts() == [2, 0, 0, 0, 0]
}

test "an unlisted part is unknown, and gives its object no credit" {
  images = [("1987.12.3c.jpg"[..], 1)]
  expect missing(images) == missing([])
  expect survey_of(five_numbers, images).unknown.map(name => name.path) == ["1987.12.3c.jpg"]
}

type Place = Int where 1 <= it <= 6
type Gift = Int where 1 <= it <= 2
type Inode = Int where 0 <= it <= 2

// A range of items, or of the parts of one item.
data Stretch { gift: Gift, parts_of: Place?, ends: (Place, Place) }

fn Stretch.numbers(self) -> List<Number> {
  (first, last) = (min(@ends.0, @ends.1), max(@ends.0, @ends.1))
  List.filled_by(last - first + 1, at => match @parts_of {
    some(item) => Number { year: 1987, gift: @gift, item, part: first + at }
    none => Number { year: 1987, gift: @gift, item: first + at }
  })
}

fn Stretch.span(self) -> Span {
  all = @numbers()
  Span { ..Span.of(all[0]), last_item: all[all.size - 1].item, last_part: all[all.size - 1].part }
}

// Each name has two readings, and gives credit if those that fit show the same things.
test "an image is one view of all that its names show, however their ranges overlap" (
  rows: List<Stretch>,
  drawn: List<(List<Stretch>, List<Stretch>, Inode)>,
) {
  named = (rows + drawn.filter_map(name => name.0.first())).flat_map(row => row.numbers())
  listed = Set.of(named + named.map(number => number.object()))
  var survey = Survey.new(catalog_of(listed.keys()))
  var seen = Set<(Number, Inode)>()
  for (one, other, inode) in drawn {
    rivals = [one, one + other].filter(rival => not rival.is_empty())
    readings = rivals.map(rival => Reading { spans: rival.map(stretch => stretch.span()) })
    survey.add("a.jpg", ImageId { device: 1, inode }, readings)

    meanings = rivals
      .map(rival => Set.of(rival.flat_map(stretch => stretch.numbers())).intersection(listed))
      .filter(meaning => not meaning.is_empty())
    if meanings.is_empty() or meanings.any(meaning => meaning != meanings[0]) { continue }
    for number in meanings[0] { seen.extend([(number, inode), (number.object(), inode)]) }
  }

  expect survey.view_counts()
    == survey.catalog.entries.map(entry => seen.count(view => view.0 == entry.number))
}
