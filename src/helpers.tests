// What the tests of several modules share.
import ./catalog { Catalog, Entry }
import ./names
import ./numbers { Number }
import ./survey { Survey }
import ./views { ImageId }

pub fn catalog_of(listed: [Number]) -> Catalog {
  Catalog.new(listed.map(number => Entry { number, title: "" }))
}

// Each image is a path and an inode.
pub fn survey_of(listed: [Number], images: [(Str, Int)]) -> Survey {
  var survey = Survey.new(catalog_of(listed))
  for (path, inode) in images {
    survey.add(path, ImageId { device: 1, inode }, names.readings(path))
  }

  survey
}

pub fn unphotographed(survey: Survey) -> List<Number> {
  survey.entries_in_scope().filter(each => each.view_count == 0).map(each => each.entry.number)
}

// The listed numbers that an image with this path takes off the unphotographed list.
pub fn credited(path: Str, listed: [Number]) -> List<Number> {
  missing = Set.of(unphotographed(survey_of(listed, [(path, 1)])))
  listed.filter(number => not missing.has(number))
}

// Each way to write a whole number of 1987 in a file's name.
pub fn in_a_name(gift: Int, item: Int) -> List<Text> {
  (long_gift, long_item) = (gift.zero_pad(3), item.zero_pad(3))
  with_marks = [".", "_", "-", " "].flat_map(
    mark => copy ["1987{mark}{gift}{mark}{item}", "87{mark}{gift}{mark}{item}"][..]
  )
  Set.of(
    with_marks + [
      "1987_0{gift}_{long_item}",
      "1987{gift.zero_pad(2)}_{item}",
      "1987{long_gift}_{item}",
      "1987{gift}{item}",
      "1987{gift}{long_item}",
      "1987{long_gift}{long_item}",
    ]
  ).keys()
}

// Those, and each way to leave the start of the number to a folder.
pub fn in_a_path(gift: Int, item: Int) -> List<Text> {
  in_a_name(gift, item) + [
    "1987/{gift}.{item}",
    "1987/{gift}_{item}",
    "1987/0{gift}_0{item}",
    "1987.{gift}/{item}",
    "1987/{gift}/{item}",
    "1987/{gift}/00{item}",
  ]
}
