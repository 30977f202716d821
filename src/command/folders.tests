// What the command makes of the folders above an image.
import server/scenarios { CommandResult }
import ../main { expect_report, run_survey }

test "snapshots in a folder that's named for the day have no number" with scenarios {
  expect_report(
    "number,title\n1987.12.1,Sampler\n2019.4.12,Quilt\n",
    ["2019.04.12 gala/DSC_0007.jpg", "2019_04_12/IMG_0001.jpg", "2019_04_12_1987.12.1.jpg"],
    """
      Photographed (1)
        1987.12.1  Sampler  1 view

      Unphotographed (1)
        2019.4.12  Quilt

      Images with no number (2)
        2019.04.12 gala/DSC_0007.jpg
        2019_04_12/IMG_0001.jpg

      Unphotographed: 1 of 2 objects, and 0 of 0 parts.
      The store has 3 images under 3 names, and 0 other files.
      """,
  )
}

test "a span of years may end in an apostrophe and two digits, or not at all" with scenarios {
  expect_report(
    "number,title\n1987.12.3,Teapot\n1988.12.3,Clock\n",
    [
      "1987 onwards/12.3.jpg",
      "1987 to Present/12.3.jpg",
      "1987 to ’88/12.3.jpg",
      "1987-'88/12.3.jpg",
      "1987-present/12.3.jpg",
      "1987-’88/12.3.jpg",
    ],
    """
      Unphotographed (2)
        1987.12.3  Teapot
        1988.12.3  Clock

      Names with more than one reading (6)
        1987 onwards/12.3.jpg: 1987.12.3 (unless the folder is named for a span of years)
        1987 to Present/12.3.jpg: 1987.12.3 (unless the folder is named for a span of years)
        1987 to ’88/12.3.jpg: 1987.12.3 (unless the folder is named for a span of years)
        1987-'88/12.3.jpg: 1987.12.3 (unless the folder is named for a span of years)
        1987-present/12.3.jpg: 1987.12.3 (unless the folder is named for a span of years)
        1987-’88/12.3.jpg: 1987.12.3 (unless the folder is named for a span of years)

      Unphotographed: 2 of 2 objects, and 0 of 0 parts.
      The store has 6 images under 6 names, and 0 other files.
      """,
  )
}

test "a year's folder or a full number settles a name within such a span" with scenarios {
  expect_report(
    "number,title\n1987.12.3,Teapot\n1988.12.3,Clock\n2019.12.3,Chair\n",
    ["1987-'88/1988/12.3.jpg", "1987-present/1988.12.3.jpg", "1987-present/2019/12.3.jpg"],
    """
      Photographed (2)
        1988.12.3  Clock  2 views
        2019.12.3  Chair  1 view

      Unphotographed (1)
        1987.12.3  Teapot

      Unphotographed: 1 of 3 objects, and 0 of 0 parts.
      The store has 3 images under 3 names, and 0 other files.
      """,
  )
}

test "a folder such as 1987-88 gives its gift, but no sure year" with scenarios {
  catalog = "number,title\n1987.12.3,Teapot\n1987.88.3,Fan\n1988.12.3,Clock\n"
  paths: List<Str> = [
    "1980s/12.3.jpg", "1987-88/12.3.jpg", "1987-88/1988/12.3.jpg", "1987-88/3.jpg",
  ]
  expect run_survey("--views", catalog, paths) == CommandResult {
    stdout: """
      Photographed (2)
        1987.88.3  Fan    1 view
        1988.12.3  Clock  1 view

      Unphotographed (1)
        1987.12.3  Teapot

      Names with more than one reading (1)
        1987-88/12.3.jpg: 1987.12.3 (unless the folder is named for a span of years)

      Images with no number (1)
        1980s/12.3.jpg

      Unphotographed: 1 of 3 objects, and 0 of 0 parts.
      The store has 4 images under 4 names, and 0 other files.

      """,
  }
}

test "a folder for several gifts credits none of them, and still gives its year" with scenarios {
  expect_report(
    "number,title\n1987.1.2,Comb\n1987.12.1,Sampler\n1987.12.2,Cup\n1987.13.1,Fan\n1987.13.2,Quilt\n",
    [
      "1987.12 Smith and Jones/2.jpg",
      "1987.12 and 13/1.jpg",
      "1987.12 and 13/13.2.jpg",
      "1987.12 and 13/1_2.jpg",
      "1987.12 to 15/1.jpg",
      "1987.12+13/1.jpg",
      "1987.12, 13/1.jpg",
    ],
    """
      Photographed (2)
        1987.12.2  Cup    1 view
        1987.13.2  Quilt  1 view

      Unphotographed (3)
        1987.1.2   Comb
        1987.12.1  Sampler
        1987.13.1  Fan

      Names with more than one reading (5)
        1987.12 and 13/1.jpg: 1987.12.1 (unless the folder is named for several gifts)
        1987.12 and 13/1_2.jpg: 1987.1.2, or 1987.12.1 (unless the folder is named for several gifts)
        1987.12 to 15/1.jpg: 1987.12.1 (unless the folder is named for several gifts)
        1987.12+13/1.jpg: 1987.12.1 (unless the folder is named for several gifts)
        1987.12, 13/1.jpg: 1987.12.1 (unless the folder is named for several gifts)

      Unphotographed: 3 of 5 objects, and 0 of 0 parts.
      The store has 7 images under 7 names, and 0 other files.
      """,
  )
}

test "a folder for several items credits none of them" with scenarios {
  expect_report(
    """
      number,title
      1987.12.1,Sampler
      1987.12.2,Cup
      1987.12.3,Teapot
      1987.12.10,Jug
      """,
    [
      "1987.12.1 to 3/1987.12.2.jpg",
      "1987.12.1 to 3/2.jpg",
      "1987.12.1+10/front.jpg",
      "1987.12.10 to 12/IMG_0042.jpg",
    ],
    """
      Photographed (1)
        1987.12.2  Cup  1 view

      Unphotographed (3)
        1987.12.1   Sampler
        1987.12.3   Teapot
        1987.12.10  Jug

      Names with more than one reading (3)
        1987.12.1 to 3/2.jpg: 1987.12.1 to 3 (unless the picture shows only some of them)
        1987.12.1+10/front.jpg: 1987.12.1 + 1987.12.10 (unless the picture shows only some of them)
        1987.12.10 to 12/IMG_0042.jpg: 1987.12.10 to 12 (unless the picture shows only some of them)

      Unphotographed: 3 of 4 objects, and 0 of 0 parts.
      The store has 4 images under 4 names, and 0 other files.
      """,
  )
}

test "a folder for several parts credits none of them" with scenarios {
  expect_report(
    """
      number,title
      1987.12.3,Teapot
      1987.12.3a,Pot
      1987.12.3b,Lid
      1987.12.3c,Stand
      1987.12.3d,Burner
      """,
    [
      "1987.12.3a-d/1987.12.3a-b.jpg", "1987.12.3a-d/b.jpg", "1987.12.3a-d/lid.jpg",
      "1987.12.3c/front.jpg",
    ],
    """
      Photographed (4)
        1987.12.3   Teapot  2 views
        1987.12.3a  Pot     1 view
        1987.12.3b  Lid     1 view
        1987.12.3c  Stand   1 view

      Unphotographed (1)
        1987.12.3d  Burner

      Names with more than one reading (2)
        1987.12.3a-d/b.jpg: 1987.12.3a-d (unless the picture shows only some of them)
        1987.12.3a-d/lid.jpg: 1987.12.3a-d (unless the picture shows only some of them)

      Unphotographed: 0 of 1 object, and 1 of 4 parts.
      The store has 4 images under 4 names, and 0 other files.
      """,
  )
}

test "a folder's range or list has one caveat if it fits, and is unknown as any name is if not"
    with scenarios {
  expect_report(
    "number,title\n1987.1.2,Fan\n1987.12.1,Sampler\n",
    [
      "1987/1987.12.1 to 3/tiff/1_2.jpg",
      "1987.12.1-3/front.jpg",
      "1987.12.7 to 9/front.jpg",
      "1987.12.7-9/front.jpg",
      "L1987.12.1+3/front.jpg",
    ],
    """
      Unphotographed (2)
        1987.1.2   Fan
        1987.12.1  Sampler

      Images of unknown objects (2)
        1987.12.7 to 9/front.jpg: 1987.12.7 to 9
        1987.12.7-9/front.jpg: 1987.12.7, or 1987.12.7 to 9 (unless the hyphen numbers a view)

      Names with more than one reading (3)
        1987/1987.12.1 to 3/tiff/1_2.jpg: 1987.1.2, or 1987.12.1 to 3 (unless the picture shows only some of them)
        1987.12.1-3/front.jpg: 1987.12.1, or 1987.12.1 to 3 (unless the picture shows only some of them)
        L1987.12.1+3/front.jpg: 1987.12.1 + 1987.12.3 (unless the picture shows only some of them)

      Unphotographed: 2 of 2 objects, and 0 of 0 parts.
      The store has 5 images under 5 names, and 0 other files.
      """,
  )
}

test "a folder's range hides other caveats only on an ambiguous name's line" with scenarios {
  catalog = "number,title\n1987.1.2,Comb\n1987.12.1,Sampler\n1987.12.2,Cup\n"
  paths: List<Str> = [
    "1987/1987.12.1 to 3/tiff/1_2.jpg",
    "1987.12 and 13/1-2.jpg",
    "1987.12.7 to 9/front.jpg",
    "1987.12.7-9/front.jpg",
    "L1987.12.1+2/front.jpg",
    "L1987.12.1.jpg",
  ]
  expect run_survey("", catalog, paths) == CommandResult {
    stdout: """
      Unphotographed (3)
        1987.1.2   Comb
        1987.12.1  Sampler
        1987.12.2  Cup

      Images of unknown objects (2)
        1987.12.7 to 9/front.jpg: 1987.12.7 to 9
        1987.12.7-9/front.jpg: 1987.12.7, or 1987.12.7 to 9 (unless the hyphen numbers a view)

      Names with more than one reading (4)
        1987/1987.12.1 to 3/tiff/1_2.jpg: 1987.1.2, or 1987.12.1 to 3 (unless the picture shows only some of them)
        1987.12 and 13/1-2.jpg: 1987.1.2, or 1987.12.1 (unless the folder is named for several gifts), or 1987.12.1 to 2 (unless the hyphen numbers a view)
        L1987.12.1+2/front.jpg: 1987.12.1 + 1987.12.2 (unless the picture shows only some of them)
        L1987.12.1.jpg: 1987.12.1 (unless the letters before it mark a loan or the like)

      Unphotographed: 3 of 3 objects, and 0 of 0 parts.
      The store has 6 images under 6 names, and 0 other files.

      """,
  }
}

test "an object's folder in a year's gives a rival to its numbered views" with scenarios {
  expect_report(
    """
      number,title
      1987.1.2,Fan
      1987.12.3,Teapot
      1987.12.4,Bowl
      """,
    [
      "1987/04-12/12.4.jpg", "1987/12.3/12.3_back.jpg", "1987/12.3/1_2.jpg", "1987/12.3/front.jpg",
      "1987/12.3/tiff/1_2.jpg",
    ],
    """
      Photographed (2)
        1987.12.3  Teapot  1 view
        1987.12.4  Bowl    1 view

      Unphotographed (1)
        1987.1.2  Fan

      Names with more than one reading (2)
        1987/12.3/1_2.jpg: 1987.1.2, or 1987.12.3 (unless a folder further out isn't part of the number)
        1987/12.3/tiff/1_2.jpg: 1987.1.2, or 1987.12.3 (unless a folder further out isn't part of the number)

      Images with no number (1)
        1987/12.3/front.jpg

      Unphotographed: 1 of 3 objects, and 0 of 0 parts.
      The store has 5 images under 5 names, and 0 other files.
      """,
  )
}

test "a folder such as 04-12 doesn't hide a gift further out" with scenarios {
  expect_report(
    "number,title\n1987.1.10,Jug\n1987.12.1,Sampler\n",
    ["1987.12/scans 2019/04-12/1_10.jpg"],
    """
      Unphotographed (2)
        1987.1.10  Jug
        1987.12.1  Sampler

      Names with more than one reading (1)
        1987.12/scans 2019/04-12/1_10.jpg: 1987.1.10, or 1987.12.1 (unless a folder further out isn't part of the number)

      Unphotographed: 2 of 2 objects, and 0 of 0 parts.
      The store has 1 image under 1 name, and 0 other files.
      """,
  )
}

test "the search for rivals passes guesses, and ends at the nearest gift" with scenarios {
  catalog = "number,title\n1987.1.2,Comb\n1987.5.1,Map\n1987.12.1,Sampler\n1987.12.3,Teapot\n"
  paths: List<Str> = [
    "1987/12.3/1987.5/tiff/1_2.jpg",
    "1987.12/tiff/1.jpg",
    "1987.12 and 13/tiff/1_2.jpg",
    "1987.5/1987/12 Smith/1_2.jpg",
    "1987.5/1987/12.3/1_2.jpg",
  ]
  expect run_survey("", catalog, paths) == CommandResult {
    stdout: """
      Unphotographed (4)
        1987.1.2   Comb
        1987.5.1   Map
        1987.12.1  Sampler
        1987.12.3  Teapot

      Names with more than one reading (4)
        1987/12.3/1987.5/tiff/1_2.jpg: 1987.1.2, or 1987.5.1 (unless a folder further out isn't part of the number)
        1987.12 and 13/tiff/1_2.jpg: 1987.1.2, or 1987.12.1 (unless a folder further out isn't part of the number)
        1987.5/1987/12 Smith/1_2.jpg: 1987.1.2, or 1987.12.1 (unless a folder further out isn't part of the number), or 1987.5.1 (unless a folder further out isn't part of the number)
        1987.5/1987/12.3/1_2.jpg: 1987.1.2, or 1987.12.3 (unless a folder further out isn't part of the number), or 1987.5.1 (unless a folder further out isn't part of the number)

      Images with no number (1)
        1987.12/tiff/1.jpg

      Unphotographed: 4 of 4 objects, and 0 of 0 parts.
      The store has 5 images under 5 names, and 0 other files.

      """,
  }
}

test "a gift's folder with the donor's name gives a rival to its numbered views" with scenarios {
  expect_report(
    "number,title\n1987.1.2,Comb\n1987.12.1,Sampler\n1987.12.3,Teapot\n",
    [
      "1987/12 Smith/1.jpg",
      "1987/12 Smith/12_3.jpg",
      "1987/12 Smith/1_2.jpg",
      "1987/12_Smith/tiff/1_2.jpg",
      "1987/Gift 12/1_2.jpg",
    ],
    """
      Photographed (1)
        1987.12.3  Teapot  1 view

      Unphotographed (2)
        1987.1.2   Comb
        1987.12.1  Sampler

      Names with more than one reading (3)
        1987/12 Smith/1_2.jpg: 1987.1.2, or 1987.12.1 (unless a folder further out isn't part of the number)
        1987/12_Smith/tiff/1_2.jpg: 1987.1.2, or 1987.12.1 (unless a folder further out isn't part of the number)
        1987/Gift 12/1_2.jpg: 1987.1.2, or 1987.12.1 (unless a folder further out isn't part of the number)

      Images with no number (1)
        1987/12 Smith/1.jpg

      Unphotographed: 2 of 3 objects, and 0 of 0 parts.
      The store has 5 images under 5 names, and 0 other files.
      """,
  )
}

test "a ruling settles a donor's folder, and other folders give no rival that's listed"
    with scenarios {
  catalog = "number,title\n1987.1.2,Comb\n1987.12.1,Sampler\n1987.12.3,Teapot\n"
  rulings = "path,ruling\n1987/12 Smith,\{year}/\{gift} */\{item}_*\n"
  images: List<Str> = [
    "1987/12 Smith/1_2.jpg",
    "1987/12x5/1_2.jpg",
    "1987/13 Jones/1_2.jpg",
    "1987/box 12/1_2.jpg",
  ]
  expect run_survey("--views", catalog, images, rulings) == CommandResult {
    stdout: """
      Photographed (2)
        1987.1.2   Comb     3 views
        1987.12.1  Sampler  1 view

      Unphotographed (1)
        1987.12.3  Teapot

      Rulings (1)
        1987/12 Smith: \{year}/\{gift} */\{item}_* (1 name)

      Unphotographed: 1 of 3 objects, and 0 of 0 parts.
      The store has 4 images under 4 names, and 0 other files.

      """,
  }
}
