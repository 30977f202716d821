// The command with --rulings.
import csv
import file_details
import server/scenarios { CommandResult, main_host, run_command, write_file }
import ../main { five_entries, refusal, run_survey, with_store }

const six_entries = """
  number,title
  1987.12.1,Sampler
  1987.12.2,Cup
  1987.12.3,Teapot
  1987.12.3a,Pot
  1987.12.3b,Lid
  1987.12.10,Jug
  """

test "an ignored name is only counted, and another link to its image is judged" with scenarios {
  paths: List<Str> = ["events/1987.12.1.jpg", "events/gala.jpg", "events/locked/a.jpg", "notes.txt"]
  with_store(five_entries, paths, () => {
    write_file("rulings.csv", "path,ruling\nevents,ignore\nevents/locked,IGNORE\n")
    write_file("store/events/empty.jpg", "")
    main_host().edit_disk(disk => {
      disk.denied = ["store/events/locked"]
      with Fs, Disk, FileInfo, FileControl = edit disk {
        file_details.make_symlink("events/gala.jpg", "store/1987.12.3a-b.jpg") catch _ {
          panic("the link can be made")
        }
      }
    })

    expect run_command("--rulings rulings.csv catalog.csv store") == CommandResult {
      exit_code: 1,
      stdout: """
        Unphotographed (2)
          1987.12.1   Sampler
          1987.12.10  Jug

        Not counted (2)
          events/empty.jpg: an empty file
          events/locked: couldn't be read: access is denied

        Rulings (2)
          events: ignore (2 names)
          events/locked: IGNORE (unused)

        Unphotographed: 2 of 3 objects, and 0 of 2 parts.
        The store has 2 images under 3 names, and 1 other file.
        INCOMPLETE: 1 path couldn't be read, so photographs may have been missed.

        """,
    }
  })
}

test "a row of the CSV report rules its own name and no other, however odd" with scenarios {
  names: List<Str> = [
    "a.jpg", " a.jpg", "=a.jpg", "'=a.jpg", "-a.jpg", "'87.jpg", "87.jpg", "a,=b.jpg", "a;b.jpg",
    "a\"b.jpg", "a\nb.jpg", "a\tb/c.jpg", "a /b.jpg", "é.jpg",
  ]
  with_store(five_entries, names, () => {
    report = csv.rows(run_command("--csv catalog.csv store").stdout, ',')
    chosen = report.filter(row => row[0] == "unnumbered")[each(0..names.size)]
    var sheet = csv.Writer.for_programs(',')
    for at, row in report {
      sheet.write_row(
        row + [if at == 0 { "ruling" } else if row == chosen { "ignore" } else { "" }]
      )
    }

    write_file("rulings.csv", sheet.take_text())
    expect csv.rows(run_command("--csv --rulings rulings.csv catalog.csv store").stdout, ',')
      == report.filter(row => row != chosen) + [["ruling", "", "", chosen[3], "ignore (1 name)"]]
  })
}

test "the CSV report with a column of numbers added settles those names" with scenarios {
  rulings = """
    \u{feff}finding,number,title,path,detail,ruling\r
    unphotographed,1987.12.1,Sampler,,,\r
    ambiguous,,,1987.12.1-2.jpg,"1987.12.1, or 1987.12.1 to 2 (unless the hyphen numbers a view)",1987.12.1 to 2\r
    unnumbered,,,IMG_0042.jpg,,1987.12.2 + 1987.12.44\r
    unnumbered,,,IMG_0043.jpg,,\r
    ,,,1987.12.3a-v.jpg,,1987.12.3a\r

    """
  images: List<Str> = ["1987.12.1-2.jpg", "1987.12.3a-v.jpg", "IMG_0042.jpg", "IMG_0043.jpg"]
  expect run_survey("--views", six_entries, images, rulings) == CommandResult {
    stdout: """
      Photographed (4)
        1987.12.1   Sampler  1 view
        1987.12.2   Cup      2 views
        1987.12.3   Teapot   1 view
        1987.12.3a  Pot      1 view

      Unphotographed (2)
        1987.12.3b  Lid
        1987.12.10  Jug

      Images of unknown objects (1)
        IMG_0042.jpg: 1987.12.44

      Images with no number (1)
        IMG_0043.jpg

      Rulings (3)
        1987.12.1-2.jpg: 1987.12.1 to 2 (1 name)
        IMG_0042.jpg: 1987.12.2 + 1987.12.44 (1 name)
        1987.12.3a-v.jpg: 1987.12.3a (1 name)

      Unphotographed: 1 of 4 objects, and 1 of 2 parts.
      The store has 4 images under 4 names, and 0 other files.

      """,
  }
}

test "a ruling's numbers may be written in each way that the catalog's may" with scenarios {
  catalog = "number,title\n\"1987.12.3 a-c, e\",Cup\n1987.012.004.B,Lid\n1987.12.5ab,Pawn\n"
  rulings = """
    path,ruling
    IMG_1.jpg,"1987.12.3 B-D, e + 1987.012.004.b"
    IMG_2.jpg,1987.12.5AB + 1987.12.3f-h
    """
  paths: List<Str> = ["IMG_1.jpg", "IMG_2.jpg"]
  expect run_survey("--views", catalog, paths, rulings) == CommandResult {
    stdout: """
      Photographed (8)
        1987.12.3          1 view
        1987.12.3b   Cup   1 view
        1987.12.3c   Cup   1 view
        1987.12.3e   Cup   1 view
        1987.12.4          1 view
        1987.12.4b   Lid   1 view
        1987.12.5          1 view
        1987.12.5ab  Pawn  1 view

      Unphotographed (1)
        1987.12.3a  Cup

      Images of unknown objects (1)
        IMG_2.jpg: 1987.12.3f-h

      Rulings (2)
        IMG_1.jpg: 1987.12.3 B-D, e + 1987.012.004.b (1 name)
        IMG_2.jpg: 1987.12.5AB + 1987.12.3f-h (1 name)

      Unphotographed: 0 of 3 objects, and 1 of 6 parts.
      The store has 2 images under 2 names, and 0 other files.

      """,
  }
}

test "a name's own ruling comes before its folder's, and an unused one is shown" with scenarios {
  catalog = """
    number,title
    1987.12.1,Sampler
    1987.12.10,Jug
    2019.4.1,Quilt
    2019.4.2,Chair
    """
  rulings = """
    path,ruling
    events/,ignore
    events/2019/04/003.jpg,2019.4.2
    1987.12.1,Ignore
    moved.jpg,1987.12.1
    """
  images: List<Str> = [
    "1987.12.1/front.jpg", "1987.12.10/front.jpg", "events/2019/04/001.jpg",
    "events/2019/04/002.jpg", "events/2019/04/003.jpg", "events/gala.jpg",
  ]
  expect run_survey("--views", catalog, images, rulings) == CommandResult {
    stdout: """
      Photographed (2)
        1987.12.10  Jug    1 view
        2019.4.2    Chair  1 view

      Unphotographed (2)
        1987.12.1  Sampler
        2019.4.1   Quilt

      Rulings (4)
        events/: ignore (3 names)
        events/2019/04/003.jpg: 2019.4.2 (1 name)
        1987.12.1: Ignore (1 name)
        moved.jpg: 1987.12.1 (unused)

      Unphotographed: 2 of 4 objects, and 0 of 0 parts.
      The store has 6 images under 6 names, and 0 other files.

      """,
  }
}

test "a pattern's reading takes the place of a date's, a label's or a shorter form's"
    with scenarios {
  catalog = """
    number,title
    1987.3.2,Fan
    1987.12.1,Sampler
    1987.12.2,Cup
    1987.12.3,Teapot
    1987.12.3a,Pot
    1987.12.3b,Lid
    1987.12.10,Jug
    2019.4.12,Quilt
    """
  rulings = """
    path,ruling
    .,\{year}/\{gift}/\{item}/*
    .,\{year}.\{gift}/\{item}_*
    prints,\{year}.\{gift}.\{item}_*
    prints,\{year}.\{gift}.\{item}-v
    prints,\{year}-\{gift}-\{item}
    """
  images: List<Str> = [
    "1987.12/3B_2.jpg", "deep/1987/12/010/front.tif", "prints/1987.12.2_v.jpg",
    "prints/1987.12.3a-v.jpg", "prints/2019-04-12.jpg", "scans/1987.12/3_2.jpg",
  ]
  expect run_survey("--views", catalog, images, rulings) == CommandResult {
    stdout: """
      Photographed (6)
        1987.12.2   Cup     1 view
        1987.12.3   Teapot  3 views
        1987.12.3a  Pot     1 view
        1987.12.3b  Lid     1 view
        1987.12.10  Jug     1 view
        2019.4.12   Quilt   1 view

      Unphotographed (2)
        1987.3.2   Fan
        1987.12.1  Sampler

      Rulings (5)
        .: \{year}/\{gift}/\{item}/* (1 name)
        .: \{year}.\{gift}/\{item}_* (2 names)
        prints: \{year}.\{gift}.\{item}_* (1 name)
        prints: \{year}.\{gift}.\{item}-v (1 name)
        prints: \{year}-\{gift}-\{item} (1 name)

      Unphotographed: 2 of 6 objects, and 0 of 2 parts.
      The store has 6 images under 6 names, and 0 other files.

      """,
  }
}

test "a pattern decides only the names that it matches, and each way is a reading" with scenarios {
  catalog = """
    number,title
    1987.12.1,Sampler
    1987.12.2,Cup
    1987.12.3,Teapot
    1987.12.10,Jug
    1990.1.2,Fan
    """
  rulings = """
    path,ruling
    1987.12/web,\{year}.\{gift}/web/*\{item}*
    1987.12,ignore
    .,\{year}/\{gift}/\{item}
    """
  images: List<Str> = [
    "1987.12/web/10 by 2.jpg",
    "1987.12/web/3 by 800.jpg",
    "1987.12/web/logo.jpg",
    "1987.12/web/no 10.jpg",
    "1987.12/web/no 44.jpg",
    "1990.1.2.jpg",
  ]
  expect run_survey("--views", catalog, images, rulings) == CommandResult {
    stdout: """
      Photographed (3)
        1987.12.3   Teapot  1 view
        1987.12.10  Jug     1 view
        1990.1.2    Fan     1 view

      Unphotographed (2)
        1987.12.1  Sampler
        1987.12.2  Cup

      Images of unknown objects (1)
        1987.12/web/no 44.jpg: 1987.12.44

      Names with more than one reading (1)
        1987.12/web/10 by 2.jpg: 1987.12.2, or 1987.12.10

      Rulings (3)
        1987.12/web: \{year}.\{gift}/web/*\{item}* (4 names)
        1987.12: ignore (1 name)
        .: \{year}/\{gift}/\{item} (unused)

      Unphotographed: 2 of 5 objects, and 0 of 0 parts.
      The store has 6 images under 6 names, and 0 other files.

      """,
  }
}

test "a path's patterns are rivals, and a ruled range covers only what's listed" with scenarios {
  catalog = """
    number,title
    1987.1.2,Fan
    1987.2.1,Comb
    1987.12.3,Teapot
    1987.12.3a,Pot
    1987.12.3b,Lid
    1987.12.3d,Burner
    1987.12.3f,Tray
    """
  rulings = """
    path,ruling
    1987.12.3a-e,1987.12.3a-e
    1987.12.3a-e/lid.jpg,1987.12.3b
    1987,\{year}/\{item}_\{gift}
    1987,\{year}/\{gift}_\{item}
    """
  images: List<Str> = ["1987/1_2.jpg", "1987.12.3a-e/front.jpg", "1987.12.3a-e/lid.jpg"]
  expect run_survey("--csv --views", catalog, images, rulings) == CommandResult {
    stdout: """
      \u{feff}finding,number,title,path,detail\r
      photographed,1987.12.3,Teapot,,2 views\r
      photographed,1987.12.3a,Pot,,1 view\r
      photographed,1987.12.3b,Lid,,2 views\r
      photographed,1987.12.3d,Burner,,1 view\r
      unphotographed,1987.1.2,Fan,,\r
      unphotographed,1987.2.1,Comb,,\r
      unphotographed,1987.12.3f,Tray,,\r
      ambiguous,,,1987/1_2.jpg,"1987.1.2, or 1987.2.1"\r
      ruling,,,1987.12.3a-e,1987.12.3a-e (1 name)\r
      ruling,,,1987.12.3a-e/lid.jpg,1987.12.3b (1 name)\r
      ruling,,,1987,\{year}/\{item}_\{gift} (1 name)\r
      ruling,,,1987,\{year}/\{gift}_\{item} (1 name)\r

      """,
  }
}

test "a ruling can't forge a line of the report" with scenarios {
  rulings = "path,ruling\n\"a\nb\",\"\{year}\n\{gift}\u{1b}\{item}\"\n"
  expect run_survey("--views", six_entries, ["a.jpg"], rulings).stdout
    .contains("Rulings (1)\n  a\u{fffd}b: \{year}\u{fffd}\{gift}\u{fffd}\{item} (unused)\n")
}

test "if the rulings can't be read, there's no report" with scenarios {
  with_store(five_entries, ["notes.txt"], () => {
    write_file("bad.csv", "path,ruling\n,ignore\n")
    expect run_command("--rulings x catalog.csv store") == refusal("x: no such file or folder")
    expect run_command("--rulings bad.csv catalog.csv store")
      == refusal("bad.csv: line 2: the ruling has no path")
  })
}

test "a ruling of no known kind, or two that clash, stop the survey" with scenarios {
  images: List<Str> = ["scans/1987.12.1.jpg"]
  lacks_item = "path,ruling\nevents,ignore\nscans,\{year}.\{gift}/*\n"
  expect run_survey("--views", six_entries, images, lacks_item) == refusal(
    `rulings.csv: line 3: "{year}.{gift}/*" isn't "ignore", numbers like 1987.12.3a + 1987.12.4 to 6, `
      + "or a pattern that has \{year}, \{gift} and \{item} once each"
  )

  clashing = "path,ruling\nscans,\{year}.\{gift}.\{item}\nevents,ignore\nscans/,ignore\n"
  expect run_survey("--views", six_entries, images, clashing) == CommandResult {
    exit_code: 2,
    stderr: """
      photosurvey: rulings.csv: line 2: "scans" has another ruling, and only patterns can share a path
      photosurvey: rulings.csv: line 4: "scans/" has another ruling, and only patterns can share a path

      """,
  }
}
