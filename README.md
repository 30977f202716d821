# Photographs for Every Object

`photosurvey` tells a museum's registrar which objects have never been photographed.

The museum numbers each object by year, gift and item, with letters for its parts, so 1987.12.3b might
be the lid of a teapot. Over the decades, photographers have written those numbers into the names of
files and folders in many different ways. The program walks the image store, reads the numbers out of
the paths, and matches them against the catalog. An image that clearly names an object gives it
*credit*, which takes it off the unphotographed list. If a name could mean more than one thing, it
gives no credit, and is reported for a person to settle.

The program runs on Linux. It opens no image and changes nothing.

## Running a survey

Build the program from the top of this project, and put it on your path.

```sh
stet release -o out/photosurvey
PATH="$PWD/out:$PATH"
```

Then give it a catalog and the folder that holds the images. This example makes a small one of each
in a temporary folder, and surveys them.

```sh
cd "$(mktemp -d)"
cat > catalog.csv <<END
number,title
1987.12.1,Sampler
1987.12.2,Cup
1987.12.3,Teapot
1987.12.3a,Pot
1987.12.3b,Lid
1987.12.10,Jug
END
mkdir -p store/1987
for name in 1987/12_010.tif 1987.12.1-2.jpg 87-12-3A.jpg 1987.12.44.jpg IMG_0042.jpg; do
  echo pixels > "store/$name"
done
ln -s 1987/12_010.tif "store/1987.12.10 for the web.tif"
photosurvey --views catalog.csv store
```

```text
Photographed (3)
  1987.12.3   Teapot  1 view
  1987.12.3a  Pot     1 view
  1987.12.10  Jug     1 view

Unphotographed (3)
  1987.12.1   Sampler
  1987.12.2   Cup
  1987.12.3b  Lid

Images of unknown objects (1)
  1987.12.44.jpg: 1987.12.44

Names with more than one reading (1)
  1987.12.1-2.jpg: 1987.12.1, or 1987.12.1 to 2 (unless the hyphen numbers a view)

Images with no number (1)
  IMG_0042.jpg

Unphotographed: 2 of 4 objects, and 1 of 2 parts.
The store has 5 images under 6 names, and 0 other files.
```

The jug has two names but one view, because the second name is a link. The sampler and the cup stay
on the list, because `1987.12.1-2` could be a picture of both, or the second view of the sampler.

The whole command is this:

    photosurvey [--views] [--csv] [--rulings FILE] [--only YEAR[.GIFT]] CATALOG STORE

- `--views` also lists what has been photographed, with its number of views.
- `--csv` writes the report as one table for a spreadsheet.
- `--rulings` [settles names](#rulings) without renaming them.
- `--only` limits the survey to [one year or one gift](#one-year-or-one-gift).

The exit code is 0 after a complete survey, whatever it found. It's 1 if some of the store couldn't be
reached or read, and 2 if there's no report.

## What is proved and what is only tested

The rules for giving credit, once a name has been read, are proved. Item one never counts for item ten,
a range covers only what the catalog lists, an ambiguous name gives no credit, and names that lead to
the same file count as one view. The unphotographed list has exactly the objects and parts that got no
credit.

Working out what a photographer meant is mostly only tested. The usual forms of name, such as
`1987_012_003b`, are proved to be read correctly. Unusual names, dates, captions and the meaning of a
folder are only tested, and so are finding the files and following links. The
[known limits](#known-limits) say where a survey can still be wrong.

A proof holds for every input, on a run that doesn't crash, and takes Stet's libraries and the
system's answers as given. The table draws the line for each step of a survey.

| Step | What is proved | What is only tested |
|-|-|-|
| The catalog | It lists just the numbers that its rows name, and the objects of those parts. Its rows are refused just when a number can't be read or comes twice. A row such as `1987.12.3a-c,e` lists exactly those parts. | Splitting the file into rows and cells is only tested. So are numbers with capitals, spaces, or a gift and an item that are padded differently. |
| The walk | If it meets something that it can't read, the text report ends with a warning and the exit code isn't 0. | Finding every image, following links and noticing a missing disk are only tested. |
| Names | Without a ruling, `1987_012_010`, `1987.12.3b`, `1987.12.3a-c` and `1987.12.1 to 10` have just the reading that they spell, in any folder. That holds for any single lower-case letters and any numbers of up to seven digits, unless the number looks like a date or the range's end like a year. An item that gets credit is a whole run of digits, or the end of a number with no separators, or lies in a range that ends in those. | Every other form is only tested, and so is recognizing a date, a label, a caption or a loan. |
| Folders | A reading of `12.3` is found in each year that a folder gives. Without a ruling, a range or a list gets credit only if the image's own name has its items and parts. | Telling what a folder is named for is only tested. So are the rivals from folders further out, and that every reading goes on to be judged. |
| Credit | A name gives credit only if all its readings that fit the catalog cover the same things, and one of them is beyond doubt. It credits just those things and their objects. Every name gives credit, is reported, or is counted as ignored or left out. | Which readings are marked as doubtful is only tested. |
| Rulings | None is dropped. The nearest one that applies decides a name, which then credits only what that ruling gives. | Reading the file and matching a pattern are only tested. |
| `--only` | The lists and totals of objects and parts have all of that year or gift, and nothing else. Credit is the same as without it. | That every well-formed value is accepted is only tested. |
| The report | It has a line or a row for each finding, with its number or path, and each heading counts its lines. The totals of objects and parts are right. | The wording, the readings shown for a name, and the CSV's `finding` column are only tested. |

The compiler also checks that the program only ever reads files. When it runs, the limits in
package.stet confine it to the catalog, the rulings, the store and `MORE_IMAGES`.

The tests compare whole surveys with a model of the photographers, try every date from 1990 to 2099,
and fail each file call in turn. They also run the built program on real links, on 100,000 objects and
on 100,000 rulings. To check everything, run `stet prove --thorough` and then
`stet test --thorough --scripts`.

## The catalog

The catalog is a CSV file in UTF-8 with a `number` column, and optionally a `title`. Other columns are
ignored. The separator may be a comma, a semicolon, a tab or a bar, whichever makes the file valid.
A row is an object (`1987.12.3`), a part (`1987.12.3b`) or several parts (`1987.12.3a-c,e`). A number
in any other form, or one that's listed twice, stops the survey, and each such line is named. So leave
loans and other kinds of number out of the export.

## How paths are read

A *reading* is one thing that a path could mean. The table shows the readings of the common forms,
without their extensions.

| Path | Reading |
|-|-|
| `1987.12.3`, `1987_012_003`, `IMG 1987-12-3 back`, `1987.12.3_02` | 1987.12.3. What follows a number labels the view |
| `1987/12_3`, `Gifts 1987/web/12.3`, `1987/12/3`, `1987.12.3/front` | the same, with help from the folders |
| `1987/12.3/1_2` | 1987.1.2, but ambiguous if the folder's 1987.12.3 is listed |
| `1987/12 Smith/1_2`, `1987/Gift 12/1_2` | 1987.1.2, but ambiguous if 1987.12.1 is listed. The folder's gift is never credited |
| `1987.12 and 13/1`, `1987.12 to 15/1` | 1987.12.1 or another gift's item 1, so never credited. The folder still gives its year |
| `1987-'88/12.3`, `1987 to present/12.3`, `1987 onwards/12.3` | 1987.12.3 or a later year's, so never credited without that year's own folder |
| `87.12.3` | that number in any century |
| `1987111` | 1987.1.11 or 1987.11.1 |
| `1987.12.3b`, `1987-12-3-B` | part b |
| `1987.12.3 b&w`, `1987.12.3_X-ray` | the object alone, with a label |
| `1987.12.3a-d`, `1987.12.3 a to d` | the parts from a to d that the catalog lists |
| `1987.12.3a-3d`, `1987.12.3a to 1987.12.3d` | the same, with the item or the whole number repeated |
| `1987.12.3a,c`, `1987.12.3abc`, `1987.12.3+5`, `1987.12.3 and 1990.1.2` | each of those |
| `1987.12.1 to 3`, `1987.12.1-.3`, `1987.12.1-1987.12.3` | the listed items from 1 to 3 |
| `1987.12.1 to 3/front`, `1987.12.3a,c/lid` | perhaps only some of those, so never credited. The image needs a full number of its own |
| `1987.12.1-3` | items 1 to 3, or view 3 of item 1 |
| `1987.12.1, 10 cm scale` | item 1 with a caption, or items 1 and 10 |
| `1987_12_3_a_c` | parts a and c, or a to c |
| `1987.12.3ab` | parts a and b, or the part named ab |
| `1987.12.3a-af`, `1987.12.3_bw` | two letters that label the view, but ambiguous if the catalog lists that part. Write a long range as `1987.12.3a-z,aa-af` |
| `2019-04-12`, `2019_04_12`, `2019.04.12`, `20190412` | perhaps a date, so never credited. As a folder, it gives no number |
| `L1987.12.3` | perhaps a loan's number, so never credited |

A reading that covers nothing in the catalog is ruled out. If those that are left differ, the name
is ambiguous and gives no credit until it's renamed or ruled on. If a path has numbers that are
written in full, and they're all ruled out, then no shorter form gets credit. So
`1987.12/01_1987.12.77` is ambiguous if item 1 is listed, whether item 77 is or not. A picture of a
part counts for its object too, but a picture of an object counts for none of its parts. NOTES.md has
the finer rules.

A date has four, two and two digits, with the same separator twice or none, and is a real day from
1990 on. With dots and no leading zero, as in `2019.11.12`, it's the catalog's own spelling, and is
read as a number. So is `2019/04/12.jpg`, and a day in any other form, such as `2019 04 12` or
`2019-4-12`. Snapshots that are named in those ways can give false credit.

`b&w`, `b+w`, `x-ray`, `x_ray` and `x ray`, in either case, label the view, unless they're attached
to the item's digits: `1987.12.3b&w` is parts b and w. No other label is known by name, so any other
letter after a number can be taken for a part. `1987.12.3 b & w` credits part b, and `1987.12.3a-v`
is a range, even if the v meant verso.

A bare item number that follows a comma and a space may begin a caption, if a word comes next, set
apart from it. The name is then ambiguous if the catalog lists that item, unless the rest of the name
credits it already, as in `1987.12.3a, 3 of 3`. Otherwise the number is only a label. The rule doesn't
apply if the word is read as a part, as in `, 2 b` or `, 5 mm`, or joins a list or a range, as in
`, 2 and 10`. `1987.12.1, 2`, `1987.12.1,2 front` and `1987.12.1+2 front` credit both items.

## Links and other disks

Hard and symbolic links to one image are one view. A link that leaves the store is reported as
unreadable, unless it leads into one of the folders in `MORE_IMAGES`, which has commas between them.
If its target there is missing, as when a disk isn't mounted, it's unreadable too, and so is a link
that the survey can't follow to its end. A link to something missing inside the store is reported as
broken, and the survey is still complete. A link to an empty folder outside the store is unreadable,
since a mount point looks like that while its disk is away.

## Rulings

A ruling tells the survey what a name means, so that you needn't rename the file. The rulings are a
CSV file, read as the catalog is, with the columns `path` and `ruling`. Other columns and blank
rulings are passed over, so the CSV report with a column added will do. A path is an image's or a
folder's, as the report prints it. It may end in `/`, and `.` is the whole store.

```csv
path,ruling
events,ignore
IMG_0042.jpg,1987.12.1 to 2 + 1987.12.3b
scans,{year}.{gift}/{item}_*
```

| Ruling | What it does |
|-|-|
| `ignore`, in any case | The names give no credit and aren't listed. The totals still count them |
| Numbers, as in the catalog or like `1987.12.1 to 5`, with `+` between them | Together they're each name's one reading |
| A pattern that has `{year}`, `{gift}` and `{item}` once each | Each way in which it matches gives a reading |

A pattern has to match whole names at the end of the image's path, less its extension, and may reach
above the ruled folder. A field takes a whole run of digits, four for a year. `{item}` also takes all
the letters attached after it, which have to name one part. `*` matches any text without a `/`, or
none, and anything else matches itself.

The nearest ruling that applies decides a name: its own, and then its folders', from the innermost
out. A pattern applies only if it matches. A path may have several patterns, whose readings are
rivals. A ruled name has only its ruling's readings, so nothing in it is taken for a date, a label, a
shorter form or a folder for several things. The catalog judges those readings as usual. Another link
to the same image is judged by its own name, and rulings don't change what's read or "Not counted".

The report's last section gives each ruling with the number of names that it decided, or `(unused)`.
Look there for a path that's misspelled or has moved. There's no report if the file can't be read, a
ruling has no path or is of no known kind, or a path has two rulings that aren't both patterns. Each
such line is named.

## One year or one gift

`--only 1987` limits the survey to that year of the catalog, and `--only 1987.12` or `--only 1987.012`
to that gift. The whole store is still walked, and each name is judged by the whole catalog.

- "Photographed", "Unphotographed" and the totals of objects and parts cover only that year or gift.
- An unknown or ambiguous name is listed only if one of the readings on its line has a number there.
- "Images with no number", "Not counted", "Rulings" and the store's totals stay whole.
- The totals begin with a line such as `Only 1987.12 (3 names left out)`. It counts the names that
  credit nothing there, aren't listed and aren't ignored. In CSV it's the last row, with the finding
  `only`.

There's no report if the value has any other form, or the catalog lists nothing there.

## Known limits

### What can give false credit

In each of these cases, something may come off the unphotographed list with nothing reported. A ruling
undoes any of them.

| Limit | Example |
|-|-|
| A loan's letters have to be attached to the year, or have a dot | `L_1987.12.3` and `TR-1987-12-3` credit 1987.12.3 |
| A month, a time or a day in another form isn't a date | `2019-12/003` credits 2019.12.3, `2019-12-03/12.05.03` credits 2012.5.3, and `2019 04 12` credits 2019.4.12 |
| Only `b&w` and `x-ray` are known as labels | `1987.12.3 b-w` credits parts b to w, and `1987.12.3 c.1850` part c |
| A caption needs a comma and a space, and then a number that's set apart from a word | `1987.12.1,_10_cm` credits item 10, and `1987.12.1, 3D scan` part 3d |
| The catalog chooses among shorter forms, among full numbers, and for a full number over a shorter form | `87.12.3` credits 1987.12.3 though it shows an uncataloged 1887.12.3. `1987.12.77 next to 1987.12.4` and `1987/12.77 and 1987.12.4` credit item 4 if 77 isn't listed |
| A folder is for several things only if it's read as a range or a list | `1987.12.3a;c/front`, `1987.12.3a-4b/front` and `1987.12.3a-af/front` credit part a, the last if af isn't listed. `2019.4.12a-2019.04.12c/front` does too, and `1987/12.1 to 1987.12.3/front` credits item 3. `19874_12a-1987.4.12c/front` credits part c |
| An object's folder in a shorter form is only a rival, which has to be listed, and to be like `12.3` and directly in a year's folder | `1987/12.77/1_2`, if 77 isn't listed, `1987/web/12.3/1_2` and `1987/87.12.3/1_2` credit 1987.1.2 |
| A gift's folder with words is only a rival, which has to be listed, and to be like `12 Smith` or `Gift 12` and directly in a year's folder | `1987/gifts/12/1_2`, `1987/Smith 12/1_2`, `1987/12Smith/1_2` and `1987/12 Smith 1990/1_2` credit 1987.1.2. So does `1987/12 Smith/1_2`, if 1987.12.1 isn't listed |
| A folder is for several gifts only if a list or a range goes on directly from its gift, and only its first gift is a rival | `1987.12-13/1` and `1987.12,13/1` credit 1987.12.13. `1987.12 or 13/1` and `1987.12 Smith and 13 Jones/1` credit 1987.12.1. `1987.12 and 13/1_2` credits 1987.1.2, if 1987.12.1 isn't listed |
| A span of years has to end in a later year, "present" or "onwards", directly after its first | `since 1987/12.3`, `1987-now/12.3`, `1987 to the present/12.3`, `1987 and 88/12.3`, `1987-‘88/12.3` and `1987-'05/12.3` credit 1987.12.3 |
| Any year's folder within a span settles the year | `1987 onwards/scans 2019/12.3` credits 2019.12.3 |
| Only the nearest gift or full number further out is a rival | `1987.12/1987.5/tiff/1_10` credits 1987.1.10, if 1987.5.1 isn't listed |
| A size or a count after "to" or "and" can be taken for an item | `1987.12.1 to 800px` credits the gift's items up to 800, and `1987.12.1 and 2 others` credits item 2 |
| Only some folders for discarded pictures are passed over | Images in `Trash`, `@Recycle`, `$Recycle.Bin` and `#snapshot` give credit |
| A folder on another disk takes its year from the first link to it | If `2019/to print` is the first link to that disk's folder `1987`, then `12.3` there credits 2019.12.3 |

### What can pass for a complete survey

In each of these cases, the exit code is 0 although the survey missed something.

- An empty STORE, or an empty mount point inside it, passes for a complete survey. Whatever is on the
  missing disk is listed as unphotographed.
- A link to a mount point passes for a mounted disk if there's a stray file in it, even a `.keep` or a
  `.DS_Store`. So keep mount points empty.
- A folder that's renamed during the walk can be missed.
- Files such as `.eip`, `.nrw`, `.j2k` and `.pdf` aren't counted as images, but only as other files.
- A catalog with only its first row looks finished, with "0 of 0 objects" unphotographed.
- In an export with no quoting, two titles that are ditto marks (`"`) are read as one quoted cell,
  which swallows a row of the catalog.
- If `--rulings` is given more than once, only the last one counts.
- A ruling misses a path that has both a space at one end and a byte that isn't UTF-8.

### Time and memory

A million objects with two parts each, and 500,000 names, take a few seconds and under 800 MB. The size
of a range adds nothing to that, but a list costs its length for each name. So rule a large folder by
`1987.12.1 to 5000`, and not by 5,000 numbers with `+` between them. A pattern takes longer if it
matches in many ways: `*{year}*{gift}*{item}*` took 4 seconds on one name that was made of 74 numbers.
