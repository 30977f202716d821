// The command with --only.
import server/scenarios { CommandResult, main_host, run_command, write_file }
import ../main { five_entries, refusal, run_survey, with_store }

const four_gifts = """
  number,title
  1987.1.1,Fan
  1987.1.2,Comb
  1987.10.1,Clock
  1987.12.1,Sampler
  1987.12.2,Cup
  1987.12.3,Teapot
  1987.12.3a,Pot
  1987.12.3b,Lid
  1990.1.1,Quilt
  1990.1.2,Chair
  """

const seven_images: List<Text> = [
  "1987.1.1.jpg", "1987.12.1-2.jpg", "1987.12.3a.jpg", "1987.12.44.jpg", "1990.1.1-2.jpg",
  "1990.1.9.jpg", "IMG_0042.jpg",
]

test "--only limits the objects and parts, and their totals" with scenarios {
  report =
    run_survey("--views --only 1987.12", four_gifts, ["1987.1.1.jpg", "1987.12.3a.jpg"]).stdout
  expect report.starts_with("""
    Photographed (2)
      1987.12.3   Teapot  1 view
      1987.12.3a  Pot     1 view

    Unphotographed (3)
      1987.12.1   Sampler
      1987.12.2   Cup
      1987.12.3b  Lid


    """)
  expect report.contains("\nUnphotographed: 2 of 3 objects, and 1 of 2 parts.\n")
}

test "--only limits the report to a gift" with scenarios {
  expect run_survey("--views --only 1987.12", four_gifts, seven_images) == CommandResult {
    stdout: """
      Photographed (2)
        1987.12.3   Teapot  1 view
        1987.12.3a  Pot     1 view

      Unphotographed (3)
        1987.12.1   Sampler
        1987.12.2   Cup
        1987.12.3b  Lid

      Images of unknown objects (1)
        1987.12.44.jpg: 1987.12.44

      Names with more than one reading (1)
        1987.12.1-2.jpg: 1987.12.1, or 1987.12.1 to 2 (unless the hyphen numbers a view)

      Images with no number (1)
        IMG_0042.jpg

      Only 1987.12 (3 names left out)
      Unphotographed: 2 of 3 objects, and 1 of 2 parts.
      The store has 7 images under 7 names, and 0 other files.

      """,
  }
}

test "--only limits the report to a year" with scenarios {
  expect run_survey("--only 1987", four_gifts, seven_images) == CommandResult {
    stdout: """
      Unphotographed (5)
        1987.1.2    Comb
        1987.10.1   Clock
        1987.12.1   Sampler
        1987.12.2   Cup
        1987.12.3b  Lid

      Images of unknown objects (1)
        1987.12.44.jpg: 1987.12.44

      Names with more than one reading (1)
        1987.12.1-2.jpg: 1987.12.1, or 1987.12.1 to 2 (unless the hyphen numbers a view)

      Images with no number (1)
        IMG_0042.jpg

      Only 1987 (2 names left out)
      Unphotographed: 4 of 6 objects, and 1 of 2 parts.
      The store has 7 images under 7 names, and 0 other files.

      """,
  }
}

test "a padded gift one isn't gift ten or twelve" with scenarios {
  images: List<Str> = ["1987/1_2.tif", "1987.10.1.jpg", "1987.12.44.jpg"]
  expect run_survey("--views --only 1987.001", four_gifts, images) == CommandResult {
    stdout: """
      Photographed (1)
        1987.1.2  Comb  1 view

      Unphotographed (1)
        1987.1.1  Fan

      Only 1987.1 (2 names left out)
      Unphotographed: 1 of 2 objects, and 0 of 0 parts.
      The store has 3 images under 3 names, and 0 other files.

      """,
  }
}

test "a finished gift has just its totals" with scenarios {
  expect run_survey("--only 1987.10", four_gifts, ["1987.10.1.jpg"]) == CommandResult {
    stdout: """
      Only 1987.10 (0 names left out)
      Unphotographed: 0 of 1 object, and 0 of 0 parts.
      The store has 1 image under 1 name, and 0 other files.

      """,
  }
}

test "--only keeps the rulings and the skipped paths, and leaves out no ignored name"
    with scenarios {
  rulings = "path,ruling\nevents,ignore\nIMG_0042.jpg,1990.1.2\nIMG_0043.jpg,1987.12.1\n"
  images: List<Str> = ["IMG_0042.jpg", "IMG_0043.jpg", "events/1990.1.1.jpg", "events/party.jpg"]
  with_store(four_gifts, images, rulings, () => {
    write_file("store/1987.1.1.jpg", "")
    outcome = run_command("--views --only 1990 --rulings rulings.csv catalog.csv store")
    expect outcome == CommandResult {
      stdout: """
        Photographed (1)
          1990.1.2  Chair  1 view

        Unphotographed (1)
          1990.1.1  Quilt

        Not counted (1)
          1987.1.1.jpg: an empty file

        Rulings (3)
          events: ignore (2 names)
          IMG_0042.jpg: 1990.1.2 (1 name)
          IMG_0043.jpg: 1987.12.1 (1 name)

        Only 1990 (1 name left out)
        Unphotographed: 1 of 2 objects, and 0 of 0 parts.
        The store has 4 images under 4 names, and 0 other files.

        """,
    }
  })
}

test "--only is the last row of the CSV" with scenarios {
  expect run_survey("--csv --only 1990.1", four_gifts, seven_images) == CommandResult {
    stdout: """
      \u{feff}finding,number,title,path,detail\r
      unphotographed,1990.1.1,Quilt,,\r
      unphotographed,1990.1.2,Chair,,\r
      unknown,,,1990.1.9.jpg,1990.1.9\r
      ambiguous,,,1990.1.1-2.jpg,"1990.1.1, or 1990.1.1 to 2 (unless the hyphen numbers a view)"\r
      unnumbered,,,IMG_0042.jpg,\r
      only,,,,1990.1 (4 names left out)\r

      """,
  }
}

test "--only judges a name by the whole catalog, and keeps its whole line" with scenarios {
  catalog = "number\n1887.12.1\n1987.12.1\n"
  expect run_survey("--only 1987", catalog, ["87.12.1.jpg"]).stdout == """
    Unphotographed (1)
      1987.12.1

    Names with more than one reading (1)
      87.12.1.jpg: 1887.12.1, or 1987.12.1

    Only 1987 (0 names left out)
    Unphotographed: 1 of 1 object, and 0 of 0 parts.
    The store has 1 image under 1 name, and 0 other files.

    """
}

test "an unknown name is listed by the numbers that its line shows" with scenarios {
  images: List<Str> = ["1700.1.1+1987.12.44 or 1990.1.9.jpg", "87.12.44.jpg"]
  report = run_survey("--only 1987.12", four_gifts, images).stdout
  expect report.contains("unknown objects (1)\n  87.12.44.jpg: 1987.12.44\n\nOnly 1987.12 (1 name ")
  expect run_survey("--only 1990", four_gifts, images).stdout
    .contains("unknown objects (1)\n  {images[0]}: 1990.1.9\n\nOnly 1990 (1 name ")
}

test "a name that credits one year and is unknown in another is left out of neither"
    with scenarios {
  (only, expected) = each(
    ("1987.10", "only,,,,1987.10 (0 names left out)"),
    ("1990", "unknown,,,1987.10.1+1990.1.9.jpg,1990.1.9|only,,,,1990 (0 names left out)"),
    ("1987.1", "only,,,,1987.1 (1 name left out)"),
  )
  rows =
    run_survey("--csv --only {only}", four_gifts, ["1987.10.1+1990.1.9.jpg"]).stdout.lines()[1..]
  expect rows.filter(row => not row.starts_with("unphotographed")).join("|") == expected
}

test "what couldn't be read makes any year's survey incomplete" with scenarios {
  with_store(five_entries, ["1990/1.1.jpg", "notes.txt"], () => {
    main_host().edit_disk(disk => { disk.denied = ["store/1990"] })
    write_file("rulings.csv", "path,ruling\n1990,ignore\n")
    text = run_command("--only 1987 catalog.csv store")
    expect text.exit_code == 1 and text.stdout.ends_with("""
      Only 1987 (0 names left out)
      Unphotographed: 3 of 3 objects, and 2 of 2 parts.
      The store has 0 images under 0 names, and 1 other file.
      INCOMPLETE: 1 path couldn't be read, so photographs may have been missed.

      """)

    sheet = run_command("--csv --only 1987 --rulings rulings.csv catalog.csv store")
    expect sheet.exit_code == 1 and sheet.stdout.ends_with("""
      skipped,,,1990,couldn't be read: access is denied\r
      ruling,,,1990,ignore (unused)\r
      only,,,,1987 (0 names left out)\r

      """)
  })
}

test "there's no report on a year or a gift that the catalog lacks" with scenarios {
  value = each("1987.13", "1987.013", "1990.12", "1988", "0000")
  expect run_survey("--only {value}", four_gifts, ["1987.13.1.jpg"])
    == refusal("--only: the catalog lists nothing in {value}")
}

test "there's no report if --only is given neither a year nor a gift" with scenarios {
  value = each("1987.12.3", "87", "1987.", "1987-12", "-x", "--csv")
  expect run_survey("--only {value}", four_gifts, ["1987.12.3.jpg"])
    == refusal("--only: \"{value}\" isn't a year like 1987 or a gift like 1987.12")
}

test "an empty value for --only isn't taken for the whole catalog" with scenarios {
  expect run_survey("--only=", four_gifts, ["1987.12.3.jpg"])
    == refusal("--only: \"\" isn't a year like 1987 or a gift like 1987.12")
}
