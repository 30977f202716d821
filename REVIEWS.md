# Reviews

## 2027-01-07, at 8bbc523

I ran the built program on about 200 chosen names, odd catalogs, odd values of `--only`, and stores
with links of each kind, names that aren't UTF-8 and folders 1,500 deep. On 100,000 random names
nothing panicked, `--only` gave just the lines picked out of the whole report, and the CSV report
worked as a file of rulings with each separator. I didn't try real mounts, folders without
permission, or a store that changes during the walk.

### Bugs, worst first

**1. A folder that's named for several gifts credits the first, with nothing reported.**
- Input: a catalog with 1987.12.1 and 1987.13.1, and the one image `1987.12 and 13/1.jpg`. The folders
  `1987.12 to 15`, `1987.12+13` and `1987.12, 13` do the same.
- Right: no credit, and the name is reported, as `1987.12 and 1987.13/1.jpg` is. It could show either
  object, and SPEC.md says that an ambiguous name gives no credit. See rule 10 in NOTES.md too.
  README.md's limits on false credit have folders for several items or parts, but not this.
- Seen: 1987.12.1 comes off the unphotographed list, and the name is in none of the lists.

**2. A large gift takes minutes if its paths can be read as a range.**
- Input: a catalog of 1987.12.1 to 1987.12.50000, such as an archive of negatives, and
  `scan00001.jpg` to `scan50000.jpg` in the folder `1987.12.1-50000`.
- Right: about a second. With the folder renamed to `1987.12`, the survey takes 0.2 s.
- Seen: 199 s. It took 7 s for 10,000 items, 28 s for 20,000 and 101 s for 40,000.
- A scan's number after a hyphen does it too. 60,000 items with one name each, like
  `1987.12.345-100345.jpg`, took 206 s, and 0.3 s with an underscore for the hyphen.

**3. A valid catalog is refused if the name of an ignored column has commas.**
- Input: this catalog. Tabs in place of the semicolons are refused in the same way.

      number;title;place (city, county, state, country)
      1987.12.1;Cup;Salem, MA
      1987.12.2;Jug;York, England

- Right: a survey. NOTES.md allows semicolons and tabs, and README.md says that other columns are
  ignored. It's accepted if the last cell is just `York`.
- Seen: exit code 2, and `the first row has to name a column "number"`, which it does. With quotes
  around the column's name, it's `line 1: an unquoted cell contains a quote`.

### For the owner to decide

I saw each of these. They follow the written rules, but could hurt, since nothing is reported.

**Something comes off the unphotographed list.** Each row of "What can still give false credit" in
README.md still holds for the example that I tried. These seem the likeliest in a real store:
- Dates and times in other forms: `2019/04/12.jpg`, `19-04-12.jpg` and `2019-12/003.jpg` credit the
  object that has that number.
- A lone letter: `1987.12.3 a view of the lid.jpg` credits part a, and `1987.12.3_f.jpg`, for
  "front", part f. `1987.12.3 b-w.jpg` and `1987.12.3a-ii.jpg` credit whole runs of parts.
- A loan: `L_1987.12.3.jpg` credits the museum's own 1987.12.3.
- An uncataloged object: `1987/12.77/1_2.jpg` credits 1987.1.2, and `1987.12.1/87.12.77.jpg` item 1.

That table has no example like these:
- A size after "to": `1987.12.1 to 800px.jpg` credits every item of the gift up to 800.
- A count or a measure: `1987.12.1 and 2 others.jpg` credits item 2. `1987.12.1 + 10 cm scale.jpg`,
  `1987.12/10 cm scale.jpg` and `1987.12 - 10 plates/IMG_0001.jpg` credit item 10.
- A discarded picture: images in `Trash`, `@Recycle`, `$Recycle.Bin` and `#snapshot` give credit,
  though those in `#recycle` don't.

**A missing disk passes for a complete survey,** with exit code 0, beyond the stray file that README.md
warns of:
- STORE itself is an empty folder, or a link to one, as its mount point would be. Everything is
  listed as unphotographed. The text says "0 images", but the CSV has no totals.
- The mount point is a folder inside the store. An empty one isn't mentioned, and a link to something
  below it is just "a broken link".

**A photographed part is sent to be photographed again.** `1987.12.3a-4b.jpg`, `1987.12.3a;c.jpg` and
`1987.12.3a-c2.jpg` credit only part a, and `1987.12.3 parts a-c.jpg` no part.
