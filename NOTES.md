# Notes

There are no open questions about the spec.

## Rules that must always hold
1. Item one is never confused with item ten, however the number is separated or padded.
2. A range covers exactly the parts that the catalog lists within it, however its end is written.
3. An ambiguous name gives no object credit for a photograph.
4. Several links to one image count as a single view, however their ranges overlap.
5. An object or a part is listed as unphotographed exactly when no image is credited to it, and it's
   in the year or gift of any `--only`.
6. If some of the store couldn't be reached or read, the survey says so, and doesn't pass for
   complete, with or without `--only`.
7. The survey never changes the image store or the catalog.
8. What's taken for a date, a label or a caption never takes an object or a part off the
   unphotographed list.
9. No credit rests on a guess at what a folder means, if it may be a gift, or is named for several
   objects, parts or gifts, or for a span of years.
10. A shorter form never gets credit because the catalog lacks the number that's written in full.
11. A name that a ruling decides credits only what that ruling gives, in place of rules 8 to 10. A
    ruling affects no other name.
12. Nothing is dropped in silence. Every ruling is in the report, and every name of an image gives
    credit, is in one of the report's lists, or is counted under an `ignore`. With `--only`, the credit
    has to be in that year or gift, and every other name is counted as left out.
13. `--only` keeps other years and gifts out of the lists of objects and parts, and never changes how
    a name is judged or what its line says.
14. A mistyped year or gift never looks finished: there's no report if the catalog lists nothing there.

README.md's limits say which folders, dates and failures the program doesn't recognize.

## Other rules

### The catalog
- Years run from 1600 to 2099, here and in names and rulings.
- A part is named by one or two letters, or by one letter repeated. They're ordered a to z, aa to
  zz, and then aaa, bbb and so on. In the catalog and the rulings, `3ab` is one part, and a range ends
  later than it begins, at z or before.
- A catalog that has rows only for an object's parts lists the object too, with no title.
- The likeliest separator is tried first, and then a comma, a semicolon, a tab and a bar. So a catalog
  of one column needs no quotes around `1987.12.3a,c`. If none makes the file valid, the problems are
  those with the first one that finds the columns. Invalid CSV is refused at its first fault.

### Names
- Any of Unicode's dashes, or its minus sign, is a hyphen, and any of its spaces is a space. Every
  other character beyond ASCII is taken for a letter of a label.
- A comma with no space may separate a number's fields, so the folder `1987.12,13` is one object.
- A number is written in full if its year has four digits, and its year, gift and item are set apart
  within one name. So `1987012003` is a shorter form. A range of parts that ends in a full number
  counts as one. In a doubtful range or list only the first number does, so `1987.12/02_1987.12.1-2`
  gives no credit if item 1 isn't listed.
- Except at the end of a range of parts, a year of two digits has to be the name's first digits, and a
  number with no separators, or one whose start is in a folder, has to begin the name. A year and a
  gift with no separator take at least six digits, so `19874_12` is no number.
- Letters before a year mark a loan only if there are one or two.
- A date beside a number is ignored. A date alone is ambiguous if the catalog has that number, and
  unknown if it doesn't.
- Two numbers in a name are rival readings unless `+`, `&`, a comma or "and" joins them, or they're
  the ends of a range of items in one gift, or of parts of one item. Except in a range of parts, the
  first has to be written in full for that. So `1987/12.3 and 1990.1.2` is ambiguous if 1987.12.3 is
  listed. If only 1990.1.2 is, it gets credit, and the other isn't reported as unknown.
- A second number that may not be an item makes the name ambiguous. In `1987.12.3+13.1`, the 13 could
  be a gift. A further field numbers the view only if a new separator, other than a dot, sets it off
  just once, as in `1987.12.3+13_02`, and none is new in `1987.12/3+13_02`. A range's end could be a
  year if it begins like one and has more digits than its first item, as in `1987.12.1 to 2019`.
- Parts are listed only in the ways that README.md gives. `3a;c`, `3(a)-(c)` and `3a-4b` credit only
  part a, and `3abd` only the object. A letter that stands apart and has digits after it, as in `_v2`,
  is a label. No name can spell the part "to", since that word joins a range.
- After a hyphen, `-.` or a word for "to", a range of parts may repeat its item, its gift and item,
  or its whole number, with any padding, a year of two digits or no separators, unless that looks like
  a date. The letters that follow are read as they would be without it, so `3a-3rd` and `4a-4x5` are
  part a with a label.
- Any punctuation sets a caption's word apart from its number, as in `, 10 (front)` or `, 10, front`.
  An "and" or a "to" that has only a label after it, as in `, 10 to scale`, is a caption's word too.
  The number is passed over if any reading credits that item, as in `1987.12.3ab, 3 of 3`.
- A picture of a part that isn't listed is unknown, and gives its object no credit. If a name lists
  known and unknown things, the known ones get credit and the others are reported.

### Folders
- **Year.** Any folder below the top of the store may give the year, in four digits, but not one
  that's named for a decade, a span of years or a date. Only the innermost gives a gift or a whole
  number. A folder that's just a number is a gift only in a year's folder, so `1987.12/3/1` has none.
- **Span of years.** A year is joined to two digits or to "present" by any hyphen or word for "to", or
  to "onwards" by anything or nothing, in any case. The last two end in 2099. `1987-88` and `1999-00`
  may be gifts too, and give that gift unless one of their years has a folder within them. With an
  apostrophe, as in `1987-'88` or `1987 to ’88`, there's no gift.
- **Several gifts.** `+`, `&`, a comma, "and", `-.` or a word for "to" joins any digits to the end of
  the gift, even in `1987.12, 10 plates`. Only the first gift gives readings. None of them can get
  credit, even as a range that ends in a full number, and one that has a caveat of its own keeps it.
- **Several objects or parts.** A folder's range or list that fits the catalog makes the name
  ambiguous, even if another reading covers the same things, as in `1987.12.1-3/front` when only item 1
  is listed. On an ambiguous name's line, its caveat takes the place of any other.
- **Rivals.** If a name takes its year from a folder, the nearest gift or whole number further out
  gives a rival reading, which can't get credit. So `1987.12/tiff/1_10` is ambiguous if 1987.12.1 is
  listed. Each folder on the way there, even the image's own, gives one too if it's directly in a
  year's folder and may be an object or a gift. Those hide nothing further out, and aren't written in
  full, so the catalog may rule them out.
  - It may be an object if it begins with a gift and an item, as `12.3` and `04-12` do.
  - It may be a gift if it begins with "gift" and a number, or with a number that's set apart from
    words after it. The marks that join a list or a range count as words, so `12+13` may be gift 12,
    but `12 (3)` isn't. Nor is a folder that's read as a year, a gift or an object, such as
    `12 Smith 1990`, or whose number could be a year.

### The store
- An image is a regular file that isn't empty, and has one of the extensions in src/store.stet.
- Hidden names, `lost+found`, `$RECYCLE.BIN`, `#recycle` and `@eaDir` are passed over in silence.
- A copy of an image is another view. Each name of an image is judged by itself, so one image can be a
  view of several objects.
- Each folder is surveyed once, under its own name if it has one in the store, and otherwise under
  the first link to it.
- A link to something missing is just a broken link only if the survey can follow it to a missing name
  under the store's own folder. It can't if the links form a loop, or the way there goes through
  another place outside the store, or has `..` after the missing name. A folder in `MORE_IMAGES` is
  outside the store, even if the link is in that folder too.
- An empty folder that's met while walking another disk isn't unreadable, and nor is a link to one in
  the store.

### Rulings
- A ruling's path loses the `'` that the CSV report puts before a `=` or the like. It also loses any
  spaces around it, unless the store has something of just that name, or can't be asked.
- Paths and a pattern's own text are matched exactly, capitals and Unicode's dashes included. So
  `./events` and `/` name nothing, and are unused. A path whose folder is surveyed under another name
  is unused too.
- A control character or a byte that isn't UTF-8 is printed as U+FFFD, and a ruling's path is the
  printed one. So if two paths differ only there, one ruling decides both, and its count shows that.
- A range of items has to end later than it begins, and has no parts.
- `{item}` takes a part's letters in either case. A letter beyond ASCII counts as attached, so
  `3détail` is no item.
- A pattern that matches decides the name and counts it, even if the catalog rules its reading out.

### The report
- For an unknown name, ruled or not, the report shows the readings that are nearest to the catalog's
  years. A ruling's numbers are in numerical order, once each, however they were written.
- With `--views`, a title of more than 60 characters puts its own count out of line, and no other.
- The value of `--only` has only digits and its dot. If it's given twice, the last one counts.
- `--only` goes by the readings after a line's colon, and not by its path. So
  `1987.12.1+1990.1.9.jpg: 1990.1.9` is listed for 1990, and for 1987 it just credits 1987.12.1.
