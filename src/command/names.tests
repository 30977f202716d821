// What the command makes of an image's own name: short years, dates, labels, captions and ranges.
import server/scenarios { CommandResult }
import ../main { expect_report, run_survey }

const three_items = "number,title\n1987.12.1,Sampler\n1987.12.2,Cup\n1987.12.10,Jug\n"

test "the catalog settles a short year, unless it has that number in two centuries" with scenarios {
  catalog = "number\n1887.12.1\n1987.12.1\n1987.12.10\n"
  report = run_survey("", catalog, ["87.12.1.jpg", "87.12.10.jpg", "50.1.1.jpg"]).stdout
  expect report.starts_with("Unphotographed (2)\n  1887.12.1\n  1987.12.1\n")
  expect report.contains("unknown objects (1)\n  50.1.1.jpg: 1950.1.1\n")
  expect report.contains("one reading (1)\n  87.12.1.jpg: 1887.12.1, or 1987.12.1\n")
}

test "a shorter form gets no credit when the catalog lacks the full number" with scenarios {
  expect_report(
    """
      number,title
      1987.1.2,Fan
      1987.12.1,Sampler
      1987.12.3,Teapot
      """,
    [
      "1987/1987.12.77/1_2.jpg",
      "1987.12/01_1987.12.77.jpg",
      "1987.12/03_1987.12.3.jpg",
      "87.12.1 and 1990.1.7.jpg",
    ],
    """
      Photographed (1)
        1987.12.3  Teapot  1 view

      Unphotographed (2)
        1987.1.2   Fan
        1987.12.1  Sampler

      Names with more than one reading (3)
        1987/1987.12.77/1_2.jpg: 1987.1.2, or 1987.12.77
        1987.12/01_1987.12.77.jpg: 1987.12.1, or 1987.12.77
        87.12.1 and 1990.1.7.jpg: 1987.12.1, or 1990.1.7

      Unphotographed: 2 of 3 objects, and 0 of 0 parts.
      The store has 4 images under 4 names, and 0 other files.
      """,
  )
}

test "a full number that fits still settles a name, and a date is still ignored" with scenarios {
  expect_report(
    """
      number,title
      1987.12.1,Sampler
      1987.12.2,Cup
      1987.12.3,Teapot
      1987.12.4,Bowl
      """,
    [
      "1987/12.2 2019_04_12.jpg",
      "1987.12/09_1987.12.77.jpg",
      "1987.12.1+1987.12.77.jpg",
      "1987.12.77 next to 1987.12.4.jpg",
      "2019_1987.12.3.jpg",
    ],
    """
      Photographed (4)
        1987.12.1  Sampler  1 view
        1987.12.2  Cup      1 view
        1987.12.3  Teapot   1 view
        1987.12.4  Bowl     1 view

      Images of unknown objects (2)
        1987.12/09_1987.12.77.jpg: 1987.12.9, or 1987.12.77
        1987.12.1+1987.12.77.jpg: 1987.12.77

      Unphotographed: 0 of 4 objects, and 0 of 0 parts.
      The store has 5 images under 5 names, and 0 other files.
      """,
  )
}

test "the report gives the shorter readings that fit, and then the full ones" with scenarios {
  expect_report(
    "number,title\n1987.1.2,Fan\n1987.12.1,Sampler\n2019.4.12,Quilt\n",
    [
      "1987/1987.12.77/tiff/1_2.jpg",
      "1987.12/77_1987.12.77.jpg",
      "1987.12/tiff/1_2 1987.12.77 or L1990.1.7.jpg",
      "20190412 2019-04-13.jpg",
    ],
    """
      Unphotographed (3)
        1987.1.2   Fan
        1987.12.1  Sampler
        2019.4.12  Quilt

      Images of unknown objects (1)
        1987.12/77_1987.12.77.jpg: 1987.12.77

      Names with more than one reading (3)
        1987/1987.12.77/tiff/1_2.jpg: 1987.1.2, or 1987.12.77 (unless a folder further out isn't part of the number)
        1987.12/tiff/1_2 1987.12.77 or L1990.1.7.jpg: 1987.1.2, or 1987.12.1 (unless a folder further out isn't part of the number), or 1987.12.77, or 1990.1.7 (unless the letters before it mark a loan or the like)
        20190412 2019-04-13.jpg: 2019.4.12 (unless it's a date)

      Unphotographed: 3 of 3 objects, and 0 of 0 parts.
      The store has 4 images under 4 names, and 0 other files.
      """,
  )
}

test "a date alone gives no credit, and a number that's only like one does" with scenarios {
  expect_report(
    "number,title\n1987.4.12,Fan\n2019.2.30,Bowl\n2019.4.12,Quilt\n2019.11.12,Clock\n",
    ["1987_04_12.jpg", "2019.11.12.jpg", "2019_02_30.jpg", "2019_04_12_001.jpg"],
    """
      Photographed (3)
        1987.4.12   Fan    1 view
        2019.2.30   Bowl   1 view
        2019.11.12  Clock  1 view

      Unphotographed (1)
        2019.4.12  Quilt

      Names with more than one reading (1)
        2019_04_12_001.jpg: 2019.4.12 (unless it's a date)

      Unphotographed: 1 of 4 objects, and 0 of 0 parts.
      The store has 4 images under 4 names, and 0 other files.
      """,
  )
}

test "b&w and x-ray label a view, and aren't parts" with scenarios {
  expect_report(
    """
      number,title
      1987.12.1,Sampler
      1987.12.3,Teapot
      1987.12.3a,Pot
      1987.12.3b,Lid
      1987.12.3c,Stand
      """,
    ["1987.12.1 x-ray.jpg", "1987.12.1_B+W.jpg", "1987.12.3 b&w.jpg", "1987.12.3a-x-ray.jpg"],
    """
      Photographed (3)
        1987.12.1   Sampler  2 views
        1987.12.3   Teapot   2 views
        1987.12.3a  Pot      1 view

      Unphotographed (2)
        1987.12.3b  Lid
        1987.12.3c  Stand

      Unphotographed: 0 of 2 objects, and 2 of 3 parts.
      The store has 4 images under 4 names, and 0 other files.
      """,
  )
}

test "two letters that name a listed part aren't passed over as a label" with scenarios {
  expect_report(
    "number,title\n1987.12.3,Chess set\n1987.12.3a-b,King\n1987.12.3af,Pawn\n",
    ["1987.12.3a-af.jpg", "1987.12.3b,af.jpg", "1987.12.3b-bw.jpg", "1987_12_3_af.jpg"],
    """
      Photographed (2)
        1987.12.3   Chess set  1 view
        1987.12.3b  King       1 view

      Unphotographed (2)
        1987.12.3a   King
        1987.12.3af  Pawn

      Names with more than one reading (3)
        1987.12.3a-af.jpg: 1987.12.3a, or 1987.12.3a + 1987.12.3b-af (unless the letters label the view)
        1987.12.3b,af.jpg: 1987.12.3b, or 1987.12.3b + 1987.12.3af (unless the letters label the view)
        1987_12_3_af.jpg: 1987.12.3, or 1987.12.3 + 1987.12.3af (unless the letters label the view)

      Unphotographed: 0 of 1 object, and 2 of 3 parts.
      The store has 4 images under 4 names, and 0 other files.
      """,
  )
}

test "a number that may begin a caption gets no credit" with scenarios {
  expect_report(
    three_items,
    [
      "1987.12.1, 10 cm scale.jpg",
      "1987.12.1, 2 of 3.jpg",
      "1987.12.1, 3 of 3.jpg",
      "1987.12.7, 10 May.jpg",
    ],
    """
      Photographed (1)
        1987.12.1  Sampler  1 view

      Unphotographed (2)
        1987.12.2   Cup
        1987.12.10  Jug

      Names with more than one reading (3)
        1987.12.1, 10 cm scale.jpg: 1987.12.1, or 1987.12.1 + 1987.12.10 (unless the number begins a caption)
        1987.12.1, 2 of 3.jpg: 1987.12.1, or 1987.12.1 + 1987.12.2 (unless the number begins a caption)
        1987.12.7, 10 May.jpg: 1987.12.7 + 1987.12.10 (unless the number begins a caption)

      Unphotographed: 2 of 3 objects, and 0 of 0 parts.
      The store has 4 images under 4 names, and 0 other files.
      """,
  )
}

test "a list with no caption credits each item" with scenarios {
  expect_report(
    three_items,
    [
      "1987.12.1+2 front.jpg",
      "1987.12.1, 2 and 10.jpg",
      "1987.12.1, 2.jpg",
      "1987.12.1,2 front.jpg",
    ],
    """
      Photographed (3)
        1987.12.1   Sampler  4 views
        1987.12.2   Cup      4 views
        1987.12.10  Jug      1 view

      Unphotographed: 0 of 3 objects, and 0 of 0 parts.
      The store has 4 images under 4 names, and 0 other files.
      """,
  )
}

test "a caption's number is reported just when it could add a listed item" with scenarios {
  expect_report(
    three_items,
    [
      "1987.12.1, 1 of 3.jpg",
      "1987.12.1-2, 30 cm.jpg",
      "1987.12.7, 30 cm.jpg",
      "1987.12.7/87.12.7, 30 cm.jpg",
      "L1987.12.1, 10 cm.jpg",
      "L1987.12.1, 30 cm.jpg",
    ],
    """
      Photographed (1)
        1987.12.1  Sampler  1 view

      Unphotographed (2)
        1987.12.2   Cup
        1987.12.10  Jug

      Images of unknown objects (2)
        1987.12.7/87.12.7, 30 cm.jpg: 1987.12.7
        1987.12.7, 30 cm.jpg: 1987.12.7

      Names with more than one reading (3)
        1987.12.1-2, 30 cm.jpg: 1987.12.1, or 1987.12.1 to 2 (unless the hyphen numbers a view)
        L1987.12.1, 10 cm.jpg: 1987.12.1 (unless the letters before it mark a loan or the like), or 1987.12.1 + 1987.12.10 (unless the number begins a caption)
        L1987.12.1, 30 cm.jpg: 1987.12.1 (unless the letters before it mark a loan or the like)

      Unphotographed: 2 of 3 objects, and 0 of 0 parts.
      The store has 6 images under 6 names, and 0 other files.
      """,
  )
}

test "a caption may begin with the item that the name already credits" with scenarios {
  expect_report(
    """
      number,title
      1987.12.1,Sampler
      1987.12.2,Cup
      1987.12.3,Teapot
      1987.12.3a,Pot
      1987.12.3b,Lid
      """,
    ["1987.12.1, 1 of 3.jpg", "1987.12.1, 2 of 3.jpg", "1987.12.3a, 3 of 3.jpg"],
    """
      Photographed (3)
        1987.12.1   Sampler  1 view
        1987.12.3   Teapot   1 view
        1987.12.3a  Pot      1 view

      Unphotographed (2)
        1987.12.2   Cup
        1987.12.3b  Lid

      Names with more than one reading (1)
        1987.12.1, 2 of 3.jpg: 1987.12.1, or 1987.12.1 + 1987.12.2 (unless the number begins a caption)

      Unphotographed: 1 of 3 objects, and 1 of 2 parts.
      The store has 3 images under 3 names, and 0 other files.
      """,
  )
}

test "a range of parts may repeat its item" with scenarios {
  expect_report(
    """
      number,title
      1987.12.3,Teapot
      1987.12.3a,Pot
      1987.12.3b,Lid
      1987.12.3d,Stand
      1987.12.3e,Burner
      """,
    [
      "1987.12.3a-1987.12.3c.jpg",
      "1987.12.3a-30c.jpg",
      "1987.12.3a-3c.jpg",
      "1987_012_003b to 003d.jpg",
    ],
    """
      Photographed (4)
        1987.12.3   Teapot  4 views
        1987.12.3a  Pot     3 views
        1987.12.3b  Lid     3 views
        1987.12.3d  Stand   1 view

      Unphotographed (1)
        1987.12.3e  Burner

      Unphotographed: 0 of 1 object, and 1 of 4 parts.
      The store has 4 images under 4 names, and 0 other files.
      """,
  )
}

test "ranges that overlap count each image once, and a doubtful one not at all" with scenarios {
  catalog = "number,title\n1987.12.1,Negative\n1987.12.2,Negative\n1987.12.3,Negative\n1987.12.5,Negative\n1987.12.6,Negative\n1987.12.10,Negative\n"
  rulings = "path,ruling\nbox,1987.12.1 to 3 + 1987.12.2 to 4\n"
  images: List<Str> = [
    "1987.12.1-10/scan1.jpg",
    "1987.12.2 to 5 scan 7.jpg",
    "1987.12.3.jpg",
    "1987.12.6-100006.jpg",
    "box/IMG_1.jpg",
    "box/IMG_2.jpg",
  ]
  expect run_survey("--views", catalog, images, rulings) == CommandResult {
    stdout: """
      Photographed (4)
        1987.12.1  Negative  2 views
        1987.12.2  Negative  3 views
        1987.12.3  Negative  4 views
        1987.12.5  Negative  1 view

      Unphotographed (2)
        1987.12.6   Negative
        1987.12.10  Negative

      Names with more than one reading (2)
        1987.12.1-10/scan1.jpg: 1987.12.1, or 1987.12.1 to 10 (unless the picture shows only some of them)
        1987.12.6-100006.jpg: 1987.12.6, or 1987.12.6 to 100006 (unless the hyphen numbers a view)

      Rulings (1)
        box: 1987.12.1 to 3 + 1987.12.2 to 4 (2 names)

      Unphotographed: 2 of 6 objects, and 0 of 0 parts.
      The store has 6 images under 6 names, and 0 other files.

      """,
  }
}
