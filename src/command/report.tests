// What the command prints, as text and as CSV.
import csv
import server/scenarios { CommandResult, main_host, run_command, write_file }
import ../main { expect_report, five_entries, run_survey, with_store }

test "the report has each kind of finding" with scenarios {
  paths: List<Str> = [
    "1987_012_010.tif",
    "1987.12.3a.jpg",
    "1987.12.4.jpg",
    "1987.12.1 or 1987.12.10.jpg",
    "IMG_1.jpg",
    "notes.txt",
  ]
  with_store(five_entries, paths, () => {
    write_file("store/1987.12.1.jpg", "")
    expect run_command("catalog.csv store") == CommandResult {
      stdout: """
        Unphotographed (2)
          1987.12.1   Sampler
          1987.12.3b  Lid

        Images of unknown objects (1)
          1987.12.4.jpg: 1987.12.4

        Names with more than one reading (1)
          1987.12.1 or 1987.12.10.jpg: 1987.12.1, or 1987.12.10

        Images with no number (1)
          IMG_1.jpg

        Not counted (1)
          1987.12.1.jpg: an empty file

        Unphotographed: 1 of 3 objects, and 1 of 2 parts.
        The store has 5 images under 5 names, and 1 other file.

        """,
    }
  })
}

test "--views counts the views of what has been photographed" with scenarios {
  with_store(five_entries, ["1987.12.3a.jpg", "1987.12.3b.jpg"], () => {
    expect run_command("catalog.csv store --views").stdout.starts_with("""
      Photographed (3)
        1987.12.3   Teapot  2 views
        1987.12.3a  Pot     1 view
        1987.12.3b  Lid     1 view
      """)
  })
}

test "a doubtful name is shown with its reason" with scenarios {
  with_store(five_entries, ["1987.12.1-10.jpg"], () => {
    expect run_command("catalog.csv store").stdout.contains(
      "1987.12.1-10.jpg: 1987.12.1, or 1987.12.1 to 10 (unless the hyphen numbers a view)\n"
    )
  })
}

test "--csv writes a row for each finding, and no formulas" with scenarios {
  paths: List<Str> = ["1987.12.3a-b.jpg", "1987.12.10+11.jpg", "=cmd.jpg", "locked/1987.12.1.jpg"]
  with_store(five_entries, paths, () => {
    main_host().edit_disk(disk => { disk.denied = ["store/locked"] })
    outcome = run_command("--csv catalog.csv store")
    expect csv.rows(outcome.stdout, ',').map(row => row.join("|")) == [
      "finding|number|title|path|detail",
      "unphotographed|1987.12.1|Sampler||",
      "unknown|||1987.12.10+11.jpg|1987.12.11",
      "unnumbered|||'=cmd.jpg|",
      "skipped|||locked|couldn't be read: access is denied",
    ]
    expect outcome.exit_code == 1 and outcome.stderr.starts_with("photosurvey: INCOMPLETE")
  })
}

test "a CSV row is in quotes if it could hold a formula, and a pattern isn't one" with scenarios {
  catalog = "number,title\n1987.12.1,=Sampler\n1987.12.2,Cup\n1990.1.1,Quilt\n"
  rulings = "path,ruling\n'=old,ignore\n.,\{year}_\{gift}_\{item}\n\"x, y.jpg\",1990.1.1\n"
  paths: List<Str> = ["+1.jpg", "=old/a.jpg", "1987_12_2.jpg", "1990_1_1.jpg", "x, y.jpg"]
  expect run_survey("--csv --only 1987", catalog, paths, rulings) == CommandResult {
    stdout: """
      \u{feff}finding,number,title,path,detail\r
      "unphotographed","1987.12.1","'=Sampler","",""\r
      "unnumbered","","","'+1.jpg",""\r
      "ruling","","","'=old","ignore (1 name)"\r
      ruling,,,.,\{year}_\{gift}_\{item} (2 names)\r
      ruling,,,"x, y.jpg",1990.1.1 (1 name)\r
      only,,,,1987 (2 names left out)\r

      """,
  }
}

test "a title can't forge a line of the report, or put the columns out of line" with scenarios {
  expect_report(
    "number,title\n1987.12.1,\"Jug\n1987.12.2\"\n1987.12.10,茶碗\n1987.12.100,\n",
    ["1987.12.1+10+100.jpg"],
    """
      Photographed (3)
        1987.12.1    Jug\u{fffd}1987.12.2  1 view
        1987.12.10   茶碗           1 view
        1987.12.100                 1 view

      Unphotographed: 0 of 3 objects, and 0 of 0 parts.
      The store has 1 image under 1 name, and 0 other files.
      """,
  )
}

test "one long title doesn't widen the other lines" with scenarios {
  inscription = "Sampler, inscribed{" with a verse".repeat(20)}"
  expect_report(
    "number,title\n1987.12.1,\"{inscription}\"\n1987.12.2,Cup\n1987.12.3,Teapot\n",
    ["1987.12.1 to 3.jpg"],
    """
      Photographed (3)
        1987.12.1  {inscription}  1 view
        1987.12.2  Cup     1 view
        1987.12.3  Teapot  1 view

      Unphotographed: 0 of 3 objects, and 0 of 0 parts.
      The store has 1 image under 1 name, and 0 other files.
      """,
  )
}

test "a report has long titles whole, each century of a short year, and nothing discarded"
    with scenarios {
  catalog = """
    number,title
    1887.12.2,Fan
    1987.12.1,"Sampler, worked in silk on linen, with a verse and a border of strawberries"
    1987.12.2,Cup
    1987.12.3,Chess set
    1987.12.3a,King
    1987.12.3af,Pawn
    """
  paths: List<Str> = [
    "#recycle/1987.12.2.jpg", "._1987.12.2.jpg", "1987.12.3a-af.jpg", "1987.12.3a.JPG",
    "87.12.1.tif", "87.12.2.jpg", "87.12.9.jpg", "1987.12.2.txt",
  ]
  expect run_survey("--views", catalog, paths) == CommandResult {
    stdout: """
      Photographed (3)
        1987.12.1   Sampler, worked in silk on linen, with a verse and a border of strawberries  1 view
        1987.12.3   Chess set  1 view
        1987.12.3a  King       1 view

      Unphotographed (3)
        1887.12.2    Fan
        1987.12.2    Cup
        1987.12.3af  Pawn

      Images of unknown objects (1)
        87.12.9.jpg: 1887.12.9, or 1987.12.9

      Names with more than one reading (2)
        1987.12.3a-af.jpg: 1987.12.3a, or 1987.12.3a + 1987.12.3b-af (unless the letters label the view)
        87.12.2.jpg: 1887.12.2, or 1987.12.2

      Unphotographed: 2 of 4 objects, and 1 of 2 parts.
      The store has 5 images under 5 names, and 1 other file.

      """,
  }
}

test "a name can't forge a line of the report" with scenarios {
  with_store(five_entries, ["a\n\u{1b}[2Jb.jpg"], () => {
    expect run_command("catalog.csv store").stdout.contains("\n  a\u{fffd}\u{fffd}[2Jb.jpg\n")
  })
}
