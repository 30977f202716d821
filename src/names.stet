// Finds every way to read a catalog number in an image's path. It doesn't look at the catalog.
part proofs/usual_paths

import ./dates
import ./folder_search
import ./folders { Folder }
import ./forms
import ./name_specs {
  has_all, has_every_century, has_folder_gift, has_folder_years, has_span, meaning_of,
  usual_meaning,
}
import ./numbers { Number, Span }
import ./spellings
import ./tokens { Token, tokenize }
import ./verdicts { Reading, doubted, in_full }

// `path` is below the top of the store, and ends in the image's extension.
pub fn readings(path: Str) -> List<Reading> {
  spec stem = path.cut_last('.').0.split('/').remaining().last() else ""
  claim if meaning_of(stem) is some(span) { result == [Reading { spans: [span], is_full: true }] }

  read_tokens(path.cut_last('.').0.split('/').map(name => tokenize(name)))
}

// `names` has the folders' names, and then the image's.
fn read_tokens(names: [List<Token>]) -> List<Reading> {
  // A reading is doubtful unless it's found with the dates blanked out.
  spec blanked = names.map(name => dates.without_dates(name))
  claim if usual_meaning(blanked[names.size - 1]) is some(span) {
    result == [Reading { spans: [span], is_full: true }]
  }

  claim every reading in result {
    reading.doubt is some(:date)
      or read_name_and_folders(folders.classify(blanked[..names.size - 1]), blanked[names.size - 1])
        .has(reading)
  }

  undated = names.map(name => dates.set_aside(name))
  above = folders.classify(undated[..undated.size - 1])
  found = read_name_and_folders(above, undated[undated.size - 1])
  if not found.is_empty() { return found }

  // With nothing else to go by, what looks like a date may be the number after all.
  name = names[names.size - 1]
  doubted(forms.without_separators(name) + forms.with_full_year(name), :date)
}

// Reads the name in each form that it could have, with whatever its folders add to that.
fn read_name_and_folders(above: [Folder], name: [Token]) -> List<Reading> {
  // A shorter form keeps all its rival meanings, so none gets credit by another being overlooked.
  claim if tokens.has_no_full_number(name) {
    has_folder_years(result, name, above)
      and has_folder_gift(result, name, above)
      and has_every_century(result, name)
  }

  // A usual name has just the one reading, whatever folder it's in.
  claim if usual_meaning(name) is some(span) {
    result == [Reading { spans: [span], is_full: true }]
  }

  // Items and parts that can get credit come only from the tokens that spell them, in the name or
  // its own folder.
  claim every reading in result {
    reading.doubt is some(:outer_folder | :some_of_them) or every span in reading.spans {
      has_span(name, span)
        or (above.last() is some(folder) and spellings.writes_span(folder.name, span))
    }
  }

  // A range or a list can get credit only if the image's own name spells it.
  claim every reading in result {
    if reading.doubt is none and reading.is_of_several() {
      every span in reading.spans { has_span(name, span) }
    }
  }

  full_at = tokens.first_full_number(name) else name.size
  ranges = folder_search.ranges_ending_at(full_at, name, above)
  if not ranges.is_empty() {
    return Set.of(in_full(ranges + forms.with_full_year(name[full_at + 3..]))).keys()
  }

  // The inside of a full number isn't read again as a shorter one.
  head = forms.head_before(name, full_at)
  var found = folder_search.in_shorter_forms(head, above)
  spec shorter = found
  found.append(in_full(forms.with_full_year(name)))
  spec own = found
  prove has_all(name, own)
  if full_at == name.size {
    found.extend(folder_search.as_folder(folder_search.full_numbers_of_folder(above)))
  }

  prove every reading in found {
    own.has(reading)
      or reading.doubt is some(:some_of_them)
      or (not reading.is_of_several() and every span in reading.spans {
        above.last() is some(folder) and spellings.writes_span(folder.name, span)
      })
  }

  spec near = found
  all = Set.of(found + folder_search.rivals_from_further_out(head, above)).keys()
  proof name_specs.keeps_rival_meanings(shorter, all, head, above)
  prove every reading in all {
    near.has(reading) or reading.doubt is some(:outer_folder | :some_of_them)
  }

  all
}
