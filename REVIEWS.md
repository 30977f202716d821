# Reviews

## 2027-01-07, at 8bbc523

I ran the built program on about 200 chosen names, odd catalogs, odd values of `--only`, and stores
with links of each kind, names that aren't UTF-8 and folders 1,500 deep. On 100,000 random names
nothing panicked, `--only` gave just the lines picked out of the whole report, and the CSV report
worked as a file of rulings with each separator. I didn't try real mounts, folders without
permission, or a store that changes during the walk.

### Bugs, worst first

**1. A folder that's named for several gifts credits the first, with nothing reported.**
- Input: a catalog with 1987.12.1 and 1987.13.1, and the one image `1987.12 and 13/1.jpg`. The folders
  `1987.12 to 15`, `1987.12+13` and `1987.12, 13` do the same.
- Right: no credit, and the name is reported, as `1987.12 and 1987.13/1.jpg` is. It could show either
  object, and SPEC.md says that an ambiguous name gives no credit. See rule 10 in NOTES.md too.
  README.md's limits on false credit have folders for several items or parts, but not this.
- Seen: 1987.12.1 comes off the unphotographed list, and the name is in none of the lists.

**2. A large gift takes minutes if its paths can be read as a range.**
- Input: a catalog of 1987.12.1 to 1987.12.50000, such as an archive of negatives, and
  `scan00001.jpg` to `scan50000.jpg` in the folder `1987.12.1-50000`.
- Right: about a second. With the folder renamed to `1987.12`, the survey takes 0.2 s.
- Seen: 199 s. It took 7 s for 10,000 items, 28 s for 20,000 and 101 s for 40,000.
- A scan's number after a hyphen does it too. 60,000 items with one name each, like
  `1987.12.345-100345.jpg`, took 206 s, and 0.3 s with an underscore for the hyphen.

**3. A valid catalog is refused if the name of an ignored column has commas.**
- Input: this catalog. Tabs in place of the semicolons are refused in the same way.

      number;title;place (city, county, state, country)
      1987.12.1;Cup;Salem, MA
      1987.12.2;Jug;York, England

- Right: a survey. NOTES.md allows semicolons and tabs, and README.md says that other columns are
  ignored. It's accepted if the last cell is just `York`.
- Seen: exit code 2, and `the first row has to name a column "number"`, which it does. With quotes
  around the column's name, it's `line 1: an unquoted cell contains a quote`.

### For the owner to decide

I saw each of these. They follow the written rules, but could hurt, since nothing is reported.

**Something comes off the unphotographed list.** Each row of "What can still give false credit" in
README.md still holds for the example that I tried. These seem the likeliest in a real store:
- Dates and times in other forms: `2019/04/12.jpg`, `19-04-12.jpg` and `2019-12/003.jpg` credit the
  object that has that number.
- A lone letter: `1987.12.3 a view of the lid.jpg` credits part a, and `1987.12.3_f.jpg`, for
  "front", part f. `1987.12.3 b-w.jpg` and `1987.12.3a-ii.jpg` credit whole runs of parts.
- A loan: `L_1987.12.3.jpg` credits the museum's own 1987.12.3.
- An uncataloged object: `1987/12.77/1_2.jpg` credits 1987.1.2, and `1987.12.1/87.12.77.jpg` item 1.

That table has no example like these:
- A size after "to": `1987.12.1 to 800px.jpg` credits every item of the gift up to 800.
- A count or a measure: `1987.12.1 and 2 others.jpg` credits item 2. `1987.12.1 + 10 cm scale.jpg`,
  `1987.12/10 cm scale.jpg` and `1987.12 - 10 plates/IMG_0001.jpg` credit item 10.
- A discarded picture: images in `Trash`, `@Recycle`, `$Recycle.Bin` and `#snapshot` give credit,
  though those in `#recycle` don't.

**A missing disk passes for a complete survey,** with exit code 0, beyond the stray file that README.md
warns of:
- STORE itself is an empty folder, or a link to one, as its mount point would be. Everything is
  listed as unphotographed. The text says "0 images", but the CSV has no totals.
- The mount point is a folder inside the store. An empty one isn't mentioned, and a link to something
  below it is just "a broken link".

**A photographed part is sent to be photographed again.** `1987.12.3a-4b.jpg`, `1987.12.3a;c.jpg` and
`1987.12.3a-c2.jpg` credit only part a, and `1987.12.3 parts a-c.jpg` no part.

## 2027-01-07, a second review, at 1f431d1

I looked where the review above didn't, with the built program. Its bugs aren't mended yet, and aren't
repeated here. I found nothing wrong with:
- folders that can't be listed or entered, in the store, at its top, above it and behind a link
- a catalog or rulings from a pipe, the CSV report piped back in, and odd names for STORE and the files
- 40,000 links each to files, to folders, to nothing and to a forbidden place, in 3 s at most
- about 15,000 names made of quotes, spaces and formula signs, each ruled by its row in the CSV report

I also tried about 130 more paths, 18 odd catalogs, and seven changes to the store during the walk. I
didn't try real mounts or network shares.

### Bugs, worst first

**1. Some folders that are named for a span of years credit the first year, with nothing reported.**
- Input: a catalog with 1987.12.3 and 1988.12.3, and the one image `1987-'88/12.3.jpg`. The folders
  `1987-’88`, `1987 to ’88`, `1987-present`, `1987 to present` and `1987 onwards` do the same.
- Right: no credit, and the name is reported, as it is in `1987-88`, `1987-1988` and `1987 to '88`.
  It could show either object, and NOTES.md says that a folder named for a span of years doesn't give
  the year. README.md's limits on false credit don't have this.
- Seen: 1987.12.3 comes off the unphotographed list, and the name is in none of the lists.

**2. One ruling of a large range on a folder takes gigabytes of memory, and minutes.**
- Input: a catalog of 1987.12.1 to 1987.12.14000, the images `box/IMG_1.jpg` to `box/IMG_14000.jpg`,
  and the one ruling `box,1987.12.1 to 14000`. That's how a registrar would say that a whole lot of
  negatives has been scanned.
- Right: seconds, in little memory. Without the ruling it takes 0.1 s and 14 MB, and README.md gives
  7 s and 900 MB for a million objects with 100,000 rulings.
- Seen: the right totals, after 102 s and with 10.5 GB. It took 1.3 GB for 5,000 items and 5 GB for
  10,000. Without rulings, 5,000 names like `1987.12.1 to 5000 scan 7.jpg` take 1.3 GB too. This
  input is near that of bug 2 above, but these names get credit, so check both when mending either.

**3. A ruling misses its path if that has a space at one end and a byte that isn't UTF-8.**
- Input: the image `caf\xe9 /1987.12.1.jpg`, whose folder has a Latin-1 é and ends in a space, and the
  ruling `"caf� ",ignore`. Likewise the image ` th\xe9i\xe8re.jpg`, which begins with a space, and the
  ruling `" th�i�re.jpg",1987.12.3`, with the path just as the CSV report prints it.
- Right: each ruling decides its name, as it does when the names are in UTF-8. NOTES.md says that a
  ruling's path is the printed one, and keeps its spaces if the store has something of that name.
- Seen: both are `(unused)`, so 1987.12.1 keeps its credit. If `th\xe9i\xe8re.jpg`, with no space, is
  there too, that other image gets the credit for 1987.12.3, and the ruling says `(1 name)`.

### For the owner to decide

I saw each of these. The written rules allow them or don't say, but they could hurt. The exit code is 0.

**Something comes off the unphotographed list,** in ways that README.md's table doesn't show:
- A gift's folder with the donor's name. `1987/12 Smith/1_2.jpg`, view 2 of 1987.12.1, credits
  1987.1.2. So does that name in `1987/Gift 12` or `1987/gifts/12`, though it's ambiguous in `1987/12`
  and `1987.12 Smith`. This seems the likeliest here, and would affect a whole gift at once.
- A shortcut to another disk that's met before the main link. With `masters` linked to that disk, and
  `2019/to print` linked to its folder `1987`, the image `12.3.jpg` there credits 2019.12.3. The only
  sign is that `masters/1987` is "surveyed under another name".
- A padded number that looks like a date, after a counter: `2019.04/01_2019.04.12.jpg` credits item 1,
  and not item 12.
- A name that disagrees with its folder: `1987.12.3a/3b.jpg` credits part a, and `1987.12.3/12.4.jpg`
  item 3.
- `--rulings` given twice. The first file is dropped without a word, so what it ignores gets credit.

The table's limit on labels also goes further than it suggests. `1987.12.3a-x-rays.jpg` and
`1987.12.3a - J. Smith.jpg` credit every listed part up to x or j.

**A photographed object is listed as unphotographed, and its image isn't named anywhere.**
- A folder or an image is renamed during the walk, after its parent was listed. I renamed `incoming` to
  `done` while an earlier folder was being read, and the survey missed it and passed for complete. Does
  rule 6 in NOTES.md cover a name that has gone by the time it's reached?
- The image ends in `.eip`, `.mos`, `.nrw`, `.srw`, `.x3f`, `.j2k`, `.jfif` or `.pdf`, or in `.jpg`
  and a space. It's only counted among the "other files", which the CSV doesn't give.
- `2019.04.10-2019.04.35.jpg` credits only item 35, since its start is taken for a date.

**A catalog that lacks rows passes for a whole one.**
- One with only its first row gives "0 of 0 objects", which looks finished. `--only` refuses the like.
- In an export with tabs and no quoting, two titles that are ditto marks (`"`) are read as one quoted
  cell. The second one's object is then in neither the lists nor the totals.
