// What the tests of several modules share.
import ./catalog { Catalog, Entry }
import ./names
import ./numbers { Number }
import ./survey { Survey }
import ./views { ImageId }

pub fn catalog_of(listed: [Number]) -> Catalog {
  Catalog.new(listed.map(number => Entry { number, title: "" }))
}

// Each image is a path and an inode.
pub fn survey_of(listed: [Number], images: [(Str, Int)]) -> Survey {
  var survey = Survey.new(catalog_of(listed))
  for (path, inode) in images {
    survey.add(path, ImageId { device: 1, inode }, names.readings(path))
  }

  survey
}

// The listed numbers that an image with this path takes off the unphotographed list.
pub fn credited(path: Str, listed: [Number]) -> List<Number> {
  missing = Set.of(survey_of(listed, [(path, 1)]).unphotographed().map(entry => entry.number))
  listed.filter(number => not missing.has(number))
}
