import ./catalog { Catalog, Entry }
import ./numbers
import ./rulings { Rulings }
import ./store { Leftovers }
import ./survey { Survey }
import ./verdicts { Reading }
import ./views { ImageId }

fn text_with_titles(titles: [Text]) -> Text {
  entries = List.filled_by(titles.size, at => Entry {
    number: numbers.Number { year: 1987, gift: 12, item: at },
    title: titles[at],
  })

  var survey = Survey.new(Catalog.new(entries))
  span = numbers.Span { year: 1987, gift: 12, first_item: 0, last_item: titles.size / 2 }
  survey.add("gift.jpg", ImageId { device: 1, inode: 1 }, [Reading { spans: [span] }])
  as_text(Report { survey, rulings: Rulings.new([]), leftovers: Leftovers {}, lists_views: true })
}

type TitleSize = Int where 0 <= it <= 2000

test "the report has each title whole, and little else for each entry" (sizes: List<TitleSize>) {
  text = text_with_titles(sizes.map(size => "@".repeat(size)))
  expect text.count("@") == sizes.sum()
  expect text.size - sizes.sum() <= 200 + 100 * sizes.size
}
