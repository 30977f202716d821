# Photographs for Every Object

`photosurvey` walks a museum's image store, reads catalog numbers such as 1987.12.3a (year, gift,
item and part) out of the paths, and matches them against the catalog. It lists the objects and
parts that have never been photographed, images of unknown objects, and names with more than one
reading. It runs on Linux, opens no image and changes nothing.

Build it with `stet release -o out/photosurvey`.

    photosurvey [--views] [--csv] [--rulings FILE] [--only YEAR[.GIFT]] CATALOG STORE

`--views` also lists what has been photographed, with its number of views, and `--csv` writes one
table for a spreadsheet. `--rulings` settles names without renaming them, and `--only` limits the
survey to one year or gift. The exit code is 0 after a complete survey, whatever it found, 1 if some
of the store couldn't be reached or read, and 2 if there's no report.

## An example

```sh
cat > catalog.csv <<END
number,title
1987.12.1,Sampler
1987.12.2,Cup
1987.12.3,Teapot
1987.12.3a,Pot
1987.12.3b,Lid
1987.12.10,Jug
END
mkdir -p store/1987
for name in 1987/12_010.tif 1987.12.1-2.jpg 87-12-3A.jpg 1987.12.44.jpg IMG_0042.jpg; do
  echo pixels > "store/$name"
done
ln -s 1987/12_010.tif "store/1987.12.10 for the web.tif"
out/photosurvey --views catalog.csv store
```

```text
Photographed (3)
  1987.12.3   Teapot  1 view
  1987.12.3a  Pot     1 view
  1987.12.10  Jug     1 view

Unphotographed (3)
  1987.12.1   Sampler
  1987.12.2   Cup
  1987.12.3b  Lid

Images of unknown objects (1)
  1987.12.44.jpg: 1987.12.44

Names with more than one reading (1)
  1987.12.1-2.jpg: 1987.12.1, or 1987.12.1 to 2 (unless the hyphen numbers a view)

Images with no number (1)
  IMG_0042.jpg

Unphotographed: 2 of 4 objects, and 1 of 2 parts.
The store has 5 images under 6 names, and 0 other files.
```

## The catalog

It's a CSV file in UTF-8 with a `number` column, and optionally a `title`. Other columns are
ignored. The separator may be a comma, a semicolon, a tab or a bar, whichever makes the file valid.
A row is an object (`1987.12.3`), a part (`1987.12.3b`) or several parts (`1987.12.3a-c,e`). A number
in any other form, or one that's listed twice, stops the survey, and each such line is named.

## How paths are read

| Path | Reading |
|-|-|
| `1987.12.3`, `1987_012_003`, `IMG 1987-12-3 back`, `1987.12.3_02` | 1987.12.3. What follows a number labels the view |
| `1987/12_3`, `Gifts 1987/web/12.3`, `1987/12/3`, `1987.12.3/front` | the same, with help from the folders |
| `1987/12.3/1_2` | 1987.1.2, but ambiguous if the folder's 1987.12.3 is listed |
| `1987/12 Smith/1_2`, `1987/Gift 12/1_2` | 1987.1.2, but ambiguous if 1987.12.1 is listed. The folder's gift is never credited |
| `1987.12 and 13/1`, `1987.12 to 15/1` | 1987.12.1 or another gift's item 1, so never credited. The folder still gives its year |
| `1987-'88/12.3`, `1987 to present/12.3`, `1987 onwards/12.3` | 1987.12.3 or a later year's, so never credited without that year's own folder |
| `87.12.3` | that number in any century |
| `1987111` | 1987.1.11 or 1987.11.1 |
| `1987.12.3b`, `1987-12-3-B` | part b |
| `1987.12.3 b&w`, `1987.12.3_X-ray` | the object alone, with a label |
| `1987.12.3a-d`, `1987.12.3 a to d` | the parts from a to d that the catalog lists |
| `1987.12.3a-3d`, `1987.12.3a to 1987.12.3d` | the same, with the item or the whole number repeated |
| `1987.12.3a,c`, `1987.12.3abc`, `1987.12.3+5`, `1987.12.3 and 1990.1.2` | each of those |
| `1987.12.1 to 3`, `1987.12.1-.3`, `1987.12.1-1987.12.3` | the listed items from 1 to 3 |
| `1987.12.1 to 3/front`, `1987.12.3a,c/lid` | perhaps only some of those, so never credited. The image needs a full number of its own |
| `1987.12.1-3` | items 1 to 3, or view 3 of item 1 |
| `1987.12.1, 10 cm scale` | item 1 with a caption, or items 1 and 10 |
| `1987_12_3_a_c` | parts a and c, or a to c |
| `1987.12.3ab` | parts a and b, or the part named ab |
| `1987.12.3a-af`, `1987.12.3_bw` | two letters that label the view, but ambiguous if the catalog lists that part. Write a long range as `1987.12.3a-z,aa-af` |
| `2019-04-12`, `2019_04_12`, `2019.04.12`, `20190412` | perhaps a date, so never credited. As a folder, it gives no number |
| `L1987.12.3` | perhaps a loan's number, so never credited |

A reading that covers nothing in the catalog is ruled out. If those that are left differ, the name
is ambiguous and gives no credit until it's renamed or ruled on. If a path has numbers that are
written in full, and they're all ruled out, then no shorter form gets credit. So
`1987.12/01_1987.12.77` is ambiguous if item 1 is listed, whether item 77 is or not. A picture of a
part counts for its object too, but a picture of an object counts for none of its parts. NOTES.md has
the finer rules.

A date has four, two and two digits, with the same separator twice or none, and is a real day from
1990 on. With dots and no leading zero, as in `2019.11.12`, it's the catalog's own spelling, and is
read as a number. So is `2019/04/12.jpg`, and a day in any other form, such as `2019 04 12` or
`2019-4-12`. Snapshots that are named in those ways can give false credit.

`b&w`, `b+w`, `x-ray`, `x_ray` and `x ray`, in either case, label the view, unless they're attached
to the item's digits: `1987.12.3b&w` is parts b and w. No other label is known by name, so any other
letter after a number can be taken for a part. `1987.12.3 b & w` credits part b, and `1987.12.3a-v`
is a range, even if the v meant verso.

A bare item number that follows a comma and a space may begin a caption, if a word comes next, set
apart from it. The name is then ambiguous if the catalog lists that item, unless the rest of the name
credits it already, as in `1987.12.3a, 3 of 3`. Otherwise the number is only a label. The rule doesn't
apply if the word is read as a part, as in `, 2 b` or `, 5 mm`, or joins a list or a range, as in
`, 2 and 10`. `1987.12.1, 2`, `1987.12.1,2 front` and `1987.12.1+2 front` credit both items.

Hard and symbolic links to one image are one view. A link that leaves the store is reported as
unreadable, unless it leads into one of the folders in `MORE_IMAGES`, which has commas between them.
If its target there is missing, as when a disk isn't mounted, it's unreadable too, and so is a link
that the survey can't follow to its end. A link to something missing inside the store is reported as
broken, and the survey is still complete. A link to an empty folder outside the store is unreadable,
since a mount point looks like that while its disk is away.

**Keep mount points empty.** One with a stray file in it, even a `.keep` or a `.DS_Store`, passes for a
mounted disk. The survey then looks complete, and lists what's on that disk as unphotographed.

## Rulings

The rulings are a CSV file, read as the catalog is, with the columns `path` and `ruling`. Other
columns and blank rulings are passed over, so the CSV report with a column added will do. A path is an
image's or a folder's, as the report prints it. It may end in `/`, and `.` is the whole store.

```csv
path,ruling
events,ignore
IMG_0042.jpg,1987.12.1 to 2 + 1987.12.3b
scans,{year}.{gift}/{item}_*
```

| Ruling | What it does |
|-|-|
| `ignore`, in any case | The names give no credit and aren't listed. The totals still count them |
| Numbers, as in the catalog or like `1987.12.1 to 5`, with `+` between them | Together they're each name's one reading |
| A pattern that has `{year}`, `{gift}` and `{item}` once each | Each way in which it matches gives a reading |

A pattern has to match whole names at the end of the image's path, less its extension, and may reach
above the ruled folder. A field takes a whole run of digits, four for a year. `{item}` also takes all
the letters attached after it, which have to name one part. `*` matches any text without a `/`, or
none, and anything else matches itself.

The nearest ruling that applies decides a name: its own, and then its folders', from the innermost
out. A pattern applies only if it matches. A path may have several patterns, whose readings are
rivals. A ruled name has only its ruling's readings, so nothing in it is taken for a date, a label, a
shorter form or a folder for several things. The catalog judges those readings as usual. Another link
to the same image is judged by its own name, and rulings don't change what's read or "Not counted".

The report's last section gives each ruling with the number of names that it decided, or `(unused)`.
Look there for a path that's misspelled or has moved. There's no report if the file can't be read, a
ruling has no path or is of no known kind, or a path has two rulings that aren't both patterns. Each
such line is named.

## One year or one gift

`--only 1987` limits the survey to that year of the catalog, and `--only 1987.12` or `--only 1987.012`
to that gift. The whole store is still walked, and each name is judged by the whole catalog.

- "Photographed", "Unphotographed" and the totals of objects and parts cover only that year or gift.
- An unknown or ambiguous name is listed only if one of the readings on its line has a number there.
- "Images with no number", "Not counted", "Rulings" and the store's totals stay whole.
- The totals begin with a line such as `Only 1987.12 (3 names left out)`. It counts the names that
  credit nothing there, aren't listed and aren't ignored. In CSV it's the last row, with the finding
  `only`.

There's no report if the value has any other form, or the catalog lists nothing there.

## What can still give false credit

In each of these cases, something may come off the unphotographed list with nothing reported. A ruling
undoes any of them.

| Limit | Example |
|-|-|
| A loan's letters have to be attached to the year, or have a dot | `L_1987.12.3` and `TR-1987-12-3` credit 1987.12.3 |
| A month, a time or a day in another form isn't a date | `2019-12/003` credits 2019.12.3, `2019-12-03/12.05.03` credits 2012.5.3, and `2019 04 12` credits 2019.4.12 |
| Only `b&w` and `x-ray` are known as labels | `1987.12.3 b-w` credits parts b to w, and `1987.12.3 c.1850` part c |
| A caption needs a comma and a space, and then a number that's set apart from a word | `1987.12.1,_10_cm` credits item 10, and `1987.12.1, 3D scan` part 3d |
| The catalog chooses among shorter forms, among full numbers, and for a full number over a shorter form | `87.12.3` credits 1987.12.3 though it shows an uncataloged 1887.12.3. `1987.12.77 next to 1987.12.4` and `1987/12.77 and 1987.12.4` credit item 4 if 77 isn't listed |
| A folder is for several things only if it's read as a range or a list | `1987.12.3a;c/front`, `1987.12.3a-4b/front` and `1987.12.3a-af/front` credit part a, the last if af isn't listed. `2019.4.12a-2019.04.12c/front` does too, and `1987/12.1 to 1987.12.3/front` credits item 3 |
| An object's folder in a shorter form is only a rival, which has to be listed, and to be like `12.3` and directly in a year's folder | `1987/12.77/1_2`, if 77 isn't listed, `1987/web/12.3/1_2` and `1987/87.12.3/1_2` credit 1987.1.2 |
| A gift's folder with words is only a rival, which has to be listed, and to be like `12 Smith` or `Gift 12` and directly in a year's folder | `1987/gifts/12/1_2`, `1987/Smith 12/1_2`, `1987/12Smith/1_2` and `1987/12 Smith 1990/1_2` credit 1987.1.2. So does `1987/12 Smith/1_2`, if 1987.12.1 isn't listed |
| A folder is for several gifts only if a list or a range goes on directly from its gift, and only its first gift is a rival | `1987.12-13/1` and `1987.12,13/1` credit 1987.12.13. `1987.12 or 13/1` and `1987.12 Smith and 13 Jones/1` credit 1987.12.1. `1987.12 and 13/1_2` credits 1987.1.2, if 1987.12.1 isn't listed |
| A span of years has to end in a later year, "present" or "onwards", directly after its first | `since 1987/12.3`, `1987-now/12.3`, `1987 to the present/12.3`, `1987 and 88/12.3`, `1987-‘88/12.3` and `1987-'05/12.3` credit 1987.12.3 |
| Any year's folder within a span settles the year | `1987 onwards/scans 2019/12.3` credits 2019.12.3 |
| Only the nearest gift or full number further out is a rival | `1987.12/1987.5/tiff/1_10` credits 1987.1.10, if 1987.5.1 isn't listed |

## How sure it is

### Proved

The proofs are about runs that don't crash. They take Stet's libraries and the system's answers as
given. A *reading* is one thing that a path could mean. It *fits* if the catalog lists something that
it covers, and it's *doubtful* if the report would give it with "unless".

**The catalog,** from the cells of its rows on:
- It lists exactly the numbers that the rows name, with their titles, and the objects of those parts,
  once each. It's refused just when a row's number can't be read or a number comes twice.
- A row such as `1987.12.3` lists that object, and one such as `1987.12.3a-c,e` exactly those parts,
  for any numbers and letters. That's proved for rows in lower case with no spaces, whose gift and
  item are padded alike.

**A path's readings,** if no ruling decides it:
- A name such as `1987_012_010`, `1987.12.3b`, `1987.12.3a-c` or `1987.12.1 to 10` has exactly the one
  reading that it spells, in any folder. So item 1 isn't read as item 10, and a range has the ends
  that were written. That holds for any year, any numbers of up to seven digits with their padding,
  any single lower-case letters, and a dot, underscore, hyphen or space between the fields. It leaves
  out a number with the shape of a date, and a range whose end begins like a year.

The rest of these start from a name that has been cut into words and runs of digits. The cutting is
proved never to split a run of digits.
- Those forms, and `3a-3c`, keep their one reading when a date or a label such as `front` follows,
  set apart, if the name has no second full number.
- For `87.12.3`, a reading is found in each century. For `12.3`, one is found in each year that a
  folder gives, and for `3`, one in its own folder's gift. That holds for any such name with no full
  number. That all of those readings go on to be judged is only tested.
- The step that reads a name in its own folder's gift marks every reading as doubtful, if that folder
  has been recognized as one for several gifts.
- In any name, each item or end of a range that can get credit is a whole run of digits, or the end
  of a number with no separators, and each part comes from a word that names it. So `front` and the
  `v` of `_v2` never supply a part, and nor do `b&w` and `x-ray` once they're kept as one word. A label
  such as `bw` or `_a` could be a part's name, and isn't covered.
- A range or a list can get credit only if the image's own name has its items and parts.
- A date that has been recognized is blanked out before the name is read. The only readings that use
  its digits are marked as doubtful.

**Credit,** for any catalog and any readings of a name. Which readings are taken for a date, a caption,
a label, a folder for several things or a number in full is only tested.
- A number covers only itself, so item 1 never covers item 10.
- A range covers exactly those numbers within it that the catalog lists.
- A name gives credit exactly when the readings that fit the catalog all cover the same things, one
  of them isn't doubtful, and none of the next three rules stops it. It then credits those things and
  their objects, and nothing else. So an ambiguous name gives none, and nor does a date alone.
- A caption or a label that could be a listed item or part makes the name ambiguous, unless it's an
  item that a reading credits anyway. So it never takes anything off the unphotographed list.
- A folder's range or list makes the name ambiguous if it fits the catalog.
- A path with numbers written in full gives no credit unless one of those fits. If that one is
  doubtful, its first object has to be listed too.
- Names that lead to the same file add one view at most to an object or a part, however large their
  ranges are and however they overlap. Following a link to its file is only tested.
- Every name that the survey takes in gives credit, is reported, or is counted under an `ignore`. An
  ambiguous name, an unknown one and one with no number each go in their own list. A name that gives
  credit is also reported if it lists a number or a range of which the catalog has nothing. A gap
  within a range isn't reported. `--only` narrows those lists, as is said below.

**Rulings,** once each row's path and kind have been read:
- None is dropped, and they keep the file's order.
- A name is decided only by rulings on itself, on one of its folders or on the whole store, and never
  if a nearer `ignore` or numbers apply. An `ignore` or numbers leave no name below them undecided.
- An ignored name gives no credit, and numbers are a name's one reading. A ruled name credits only
  what its ruling's readings cover in the catalog, and the objects of those parts. Every other name is
  judged by the readings that it has without rulings.
- A name is counted once under each ruling that decides it, and under no other.
- The step that reads a pattern's field takes a whole run of digits, and four for a year. The rest of
  matching is only tested.

**`--only`,** for any catalog and any readings of a name:
- There's a report only if the value is four digits, alone or with a dot and more digits, and the
  catalog lists something in that year or gift. That every such value is accepted is only tested.
- The lists and the totals of objects and parts have nothing from outside it, and lack nothing in it.
  A name gives the same credit as it does without `--only`.
- An unknown or ambiguous name is listed exactly when a reading on its line has a number there. Which
  readings an unknown name's line gets is only tested.
- A name that isn't ignored is counted as left out exactly when it joins no list and credits nothing
  there. So it's never left out if one of its readings covers something that's listed there, and no
  name is left out without `--only`.
- The CSV's last row gives that count. The text's `Only` line is only tested.

**The report:**
- The list of what's unphotographed has exactly the catalog's entries that have no view, within the
  year or gift of any `--only`.
- The text has a line for each of those, and for each reported name, skipped path and ruling, which
  begins with its number or path. Each heading counts its lines, and the totals count the objects and
  parts with no view. That report is what's printed.
- The CSV has a row with the number or path of each of the same things. Its `finding` column, which
  says whether an object is photographed, is only tested.
- The survey is incomplete exactly when the walk finds one of these: a file or folder that it can't
  read, a link to something missing that may be outside the store, or a link to an empty folder
  outside it. The text then ends with the warning, and the exit code is 1, or 2 if there's no whole
  report. A missing disk that shows none of those signs goes unnoticed.

### Only tested

- Choosing the separator of the catalog and the rulings, and splitting them into rows and cells.
- Reading a ruling's path, numbers or pattern, and which files of rulings are refused.
- Which names a pattern matches, and so whether a nearer pattern applies, what readings it gives, and
  their order.
- Recognizing dates, captions, loans and labels that could be parts, keeping `b&w` and `x-ray` in one
  piece, and dashes and spaces beyond ASCII.
- Which year or gift a folder's name gives, whether it's for a span of years or for several gifts, and
  the rivals that come from folders further out, or from one such as `12 Smith`.
- That each range or list in a folder is marked as one, and which readings are marked as written in
  full, outside the usual forms.
- That a second number's year or gift isn't taken for an item. The proofs say only that an item is
  some run of the name's digits.
- The readings of every other form of name: lists, `1987.12.1-3`, numbers with no separators, parts
  past z, capitals, and ranges that end in a whole number.
- That the walk finds every image, follows links and hands each name to the survey, and which names
  it takes for images or passes over.
- That each link to nothing is followed, and whether it ends in the store. The same goes for whether
  a linked folder is empty and outside it.
- The report's wording, which readings it gives for a name, how a number is printed, and what follows
  the number or the path on a line.

The tests compare whole surveys, as text and as CSV, with a model of the photographers, and rulings
and patterns with models of their own. They compare `--only` with the lines picked out of a whole
survey. They try every date from 1990 to 2099, fail each of a survey's file calls in turn, and run the
built program on real links, on 100,000 objects and on 100,000 rulings. A million objects with two
parts each and 500,000 names took 6 seconds and 800 MB. With 100,000 rulings they took 7 seconds and
900 MB, or 1.2 GB if all were long patterns. The time grows with the ways in which patterns match:
`*{year}*{gift}*{item}*` took 4 seconds on one name that was made of 74 numbers.

The size of a range adds no time or memory. The tests run the built program on up to 60,000 names that
each have a range of thousands, with and without links, and each such survey took under 2 seconds and
60 MB. A list does cost its length for each name, so rule a large folder by `1987.12.1 to 5000`, and
not by 5,000 numbers with `+` between them.

### Checked by the compiler, or at run time

The compiler checks that the program's only use of files is to read them. At run time, the limits in
package.stet let it read only the catalog, the rulings, the store and `MORE_IMAGES`, and write no file.
