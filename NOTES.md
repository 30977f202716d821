# Notes

## Open questions
These are decisions that the owner may want to change. Where there was a choice, the survey would
rather list a photographed object as missing than the other way around.

- **Should a folder's other gifts give rivals too?** Only its first does, as that's the one reading
  that the report is to give. So `1987.12 and 13/1_2` credits 1987.1.2 if 1987.12.1 isn't listed, though
  it could be view 2 of a listed 1987.13.1.
- **Is the folder `1987.12,13` two gifts?** It's taken for the object 1987.12.13, since a comma with no
  space separates a number's fields in any name.

## Rules that must always hold
1. Item one is never confused with item ten, however the number is separated or padded.
2. A range covers exactly the parts that the catalog lists within it, however its end is written.
3. An ambiguous name gives no object credit for a photograph.
4. Several links to one image count as a single view, however their ranges overlap.
5. An object or a part is listed as unphotographed exactly when no image is credited to it, and it's
   in the year or gift of any `--only`.
6. If some of the store couldn't be reached or read, the survey says so, and doesn't pass for
   complete.
7. The survey never changes the image store or the catalog.
8. What's taken for a date, a label or a caption never takes an object or a part off the
   unphotographed list.
9. Nothing is dropped in silence. Every ruling is in the report, and every name of an image gives
   credit, is in one of the report's lists, or is counted under an `ignore`. With `--only`, the credit
   has to be in that year or gift, and every other name is counted as left out.
10. No object or part comes off the unphotographed list just because a picture is in a folder that's
    named for several.
11. A shorter form never gets credit because the catalog lacks the number that's written in full.
12. A name that a ruling decides credits only what that ruling gives. Every other name is judged just
    as it is without rulings.
13. With `--only`, the lists of objects and parts have nothing from outside that year or gift.
14. `--only` changes what's reported, and never how a name is judged. Without it, nothing is left out.
15. A mistyped year or gift never looks finished: there's no report if the catalog lists nothing there.
16. A name gets no credit for a guess at which gift or year is meant by a folder that may be a gift, is
    for several gifts or is for a span of years. README.md's limits say which folders are missed.

Rules 8, 10, 11 and 16 are about the names that no ruling decides.

## Other rules
- Years run from 1600 to 2099.
- A part is named by one or two letters, or by one letter repeated. They're ordered a to z, aa to
  zz, and then aaa, bbb and so on. In the catalog, `3ab` is one part, and a range ends at z or before.
  No name can spell the part "to", since that word joins a range.
- A catalog that has rows only for an object's parts lists the object too, with no title.
- A catalog's numbers of other shapes, such as loans or 1987.12.3.1, have to be left out of the export.
- The catalog's separator may be a comma, a semicolon, a tab or a bar. The likeliest is tried
  first, and then the others in that order, until one makes the file valid. So a catalog of one column
  needs no quotes around `1987.12.3a,c`. If none does, the problems are those with the first one that
  finds the columns.
- A picture of a part that isn't listed is unknown, and gives its object no credit. If a name lists
  known and unknown things, the known ones get credit and the others are reported.
- Any of Unicode's dashes, or its minus sign, is a hyphen, and any of its spaces is a space. Every
  other character beyond ASCII is taken for a letter of a label.
- A letter that stands apart and has digits after it, as in `_v2`, is a label and not a part.
- Letters before a year mark a loan only if there are one or two, attached to it or set off by a dot.
- A month or a time of day is never taken for a date.
- Parts are listed only in the ways that README.md gives. `3a;c`, `3(a)-(c)` and `3a-4b` credit only
  part a, and `3abd` only the object.
- A range of parts doesn't end in what looks like a date, so `2019.4.12a-2019.04.12c` credits only
  part a.
- Two numbers in a name are rival readings unless `+`, `&`, a comma or "and" joins them, or they're
  the ends of a range of items in one gift, or of parts of one item. Except in a range of parts, the
  first has to be written in full for that. So `1987/12.3 and 1990.1.2` is ambiguous if 1987.12.3 is
  listed. If only 1990.1.2 is, it gets credit, and the other isn't reported as unknown.
- `1987.12.1-3` is ambiguous, unless the catalog lists item 1 and nothing else in that range.
- The catalog may settle a name: `87.12.3` is 1987.12.3 unless 1887.12.3 is listed too. So a picture
  of an uncataloged 1887.12.3 is taken for the other.
- A number is written in full if its year has four digits, and its year, gift and item are set apart
  within one name. So `1987012003` is a shorter form. A range of parts that ends in a full number
  counts as one. In a doubtful range or list only the first number does, so `1987.12/02_1987.12.1-2`
  gives no credit if item 1 isn't listed.
- In `1987.12.3+13.1`, the 13 could be an item or a gift, so the name is ambiguous. A further field
  numbers the view only if a new separator, other than a dot, sets it off just once, as in
  `1987.12.3+13_02`. With no separator before the first item, as in `1987.12/3+13_02`, none is new.
- A range of items is ambiguous if its end begins like a year and has more digits than its first
  item, as in `1987.12.1 to 1987012003` or `1987.12.1 to 2019`.
- Any punctuation sets a caption's word apart from its number, as in `, 10 (front)` or `, 10, front`.
  An "and" or a "to" that has only a label after it, as in `, 10 to scale`, is a caption's word too.
- After a hyphen, `-.` or a word for "to", a range of parts may repeat its item, its gift and item,
  or its whole number, with any padding, a year of two digits or no separators. The letters that
  follow are read as they would be without it, so `3a-3rd` and `4a-4x5` are part a with a label.
- Otherwise a year of two digits has to be the name's first digits, and a number with no separators,
  or one whose start is in a folder, has to begin the name.
- Any folder below the top of the store may give the year, in four digits, but not one that's named
  for a decade, a span of years or a date. Only the innermost gives a gift or a whole number.
- A folder such as `1987-88` or `1999-00` may be a gift or a span of years. It gives its gift, but its
  year alone gets no credit. If one of its years has a folder within it, it's just a span.
- `1987-'88` and `1987 to ’88` are spans in the same way, and give no gift. So are `1987-present`,
  `1987 to present` and `1987 onwards`, in any case, which end in 2099. Any hyphen or word for "to"
  will do before "present", and anything or nothing between the year and "onwards".
- A folder is for several gifts if `+`, `&`, a comma, "and", `-.` or a word for "to" joins any digits
  to the end of its gift, even in `1987.12, 10 plates`. It gives its year, but a reading in its gift
  can't get credit, even as a range that ends in a full number. A reading's own caveat comes first.
  The other gifts give no readings.
- A folder that's just a number is a gift only in a year's folder. So `1987.12/3/1` has no number.
- If a name takes its year from a folder, the nearest gift or whole number further out gives a rival
  reading, which can't get credit. So `1987.12/tiff/1_10` is ambiguous if 1987.12.1 is listed.
- Each folder on the way there that begins with a gift and an item, directly in a year's folder, gives
  a rival too, even if the image is directly in it. So `1987/12.3/1_2` and `1987/12.3/12.3a` are
  ambiguous if 1987.12.3 is listed. It isn't written in full, so the catalog may rule it out, and
  `1987/04-12/12.4` can get credit. It hides nothing further out, so `1987.12/scans 2019/04-12/1_10`
  has the rivals 2019.4.12 and 1987.12.1.
- So does each folder on the way there that may be a gift, and it hides nothing further out either.
  That's one directly in a year's folder that begins with "gift" and a number, or with a number that's
  set apart from words after it, as `12 Smith` does. The marks that join a list or a range count as
  words, so `12+13` may be gift 12, but `12 (3)` isn't. Nor is a folder that's read as a year, a gift
  or an object, such as `12 Smith 1990`, or whose number could be a year.
- A folder is for several things only if it's read as a range or a list. So `1987.12.3a;c/front` credits
  part a, and `1987.12.3-1987.13.5/front` whichever is listed, if just one is.
- A folder's range or list that fits the catalog makes the name ambiguous even if another reading
  covers the same things, as in `1987.12.1-3/front` when only item 1 is listed. Its caveat takes the
  place of any other, in a folder further out too.
- A caption's number is passed over if any reading of the name credits that item, so
  `1987.12.3ab, 3 of 3` is judged as `1987.12.3ab` is.
- A date beside a number is ignored. A date alone is ambiguous if the catalog has that number, and
  unknown if it doesn't.
- For an unknown name, ruled or not, the report shows the readings that are nearest to the catalog's
  years.
- With `--views`, a title of more than 60 characters puts its own count out of line, and no other.
- An image is a regular file that isn't empty, and has one of the extensions in src/store.stet.
- A copy of an image is another view. Only links are merged.
- Hidden names, `lost+found`, `$RECYCLE.BIN`, `#recycle` and `@eaDir` are passed over in silence.
- Each name of an image is judged by itself, so one image can be a view of several objects.
- Each folder is surveyed once, under its own name if it has one in the store, and otherwise under
  the first link to it.
- A link to something missing is just a broken link only if the survey can follow it to a missing name
  under the store's own folder. It can't if the way there goes through another place outside the
  store, or has `..` after the missing name. A folder in `MORE_IMAGES` is outside the store, even if
  the link is in that folder too.
- A loop of links makes the survey incomplete.
- A link to an empty folder outside the store is unreadable, even if the folder is really empty. An
  empty folder that's met while walking another disk isn't, and nor is a link to one in the store.
  A folder with anything at all in it isn't empty, since a mounted disk may have just `lost+found`.

### Rulings
- A ruling's path loses the `'` that the CSV report puts before a `=` or the like. It also loses any
  spaces around it, unless the store has something of just that name, or can't be asked.
- Paths and a pattern's own text are matched exactly, capitals and Unicode's dashes included. So
  `./events` and `/` name nothing, and are unused. A path whose folder is surveyed under another name
  is unused too.
- A control character or a byte that isn't UTF-8 is printed as U+FFFD, and a ruling's path is the
  printed one. So if two paths differ only there, one ruling decides both, and its count shows that.
- A range in a ruling has to end later than it begins, and a range of items has no parts.
- A ruling's numbers are reported in numerical order, once each, however they were written.
- `{year}` takes only the years from 1600 to 2099. `{item}` takes a part's letters in either case, and
  `3ab` is one part, as in the catalog. A letter beyond ASCII counts as attached, so `3détail` is no
  item.
- A pattern that matches decides the name and counts it, even if the catalog rules its reading out.
- If a path's rulings clash, all of their lines are named. A file that isn't valid CSV is refused at
  its first fault, as a catalog is.

### One year or one gift
- The value of `--only` has only digits and its dot, so a space, a sign or another separator is refused.
- A name's line is the one that the whole survey would give it, with its readings from other years and
  gifts. A reading that the line doesn't show can't get it listed.
- Only the readings after the colon count as a line's numbers, and not those in its path. So
  `1987.12.1+1990.1.9.jpg: 1990.1.9` is listed for 1990, and for 1987 it just credits 1987.12.1.
- If `--only` is given twice, the last one counts.
- Names are counted as left out, and not images, so each link counts.
- A path that couldn't be read makes the survey incomplete, whatever year or gift it's named for.
