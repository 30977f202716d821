// These tests run the real main on a simulated machine.
import csv
import file_details
import server/scenarios { CommandResult, main_host, run_command, write_file }

const five_entries = """
  number,title
  1987.12.1,Sampler
  1987.12.3,Teapot
  1987.12.3a,Pot
  1987.12.3b,Lid
  1987.12.10,Jug
  """

// Runs the scene on a machine that has catalog.csv, rulings.csv and a store with these files.
fn with_store(catalog: Str, paths: [Str], rulings: Str = "", scene: fn()) {
  files: List<(Str, [u8])> = [("catalog.csv", catalog), ("rulings.csv", rulings)]
  scenarios.run(main, autostart: false, files: files, () => {
    for path in paths { write_file("store/{path}", "pixels") }
    scene()
  })
}

// Surveys such a store once, by the rulings if there are any.
fn run_survey(options: Str, catalog: Str, paths: [Str], rulings: Str = "") -> CommandResult {
  ruled = if rulings.is_empty() { "" } else { "--rulings rulings.csv" }
  var outcome = CommandResult {}
  with_store(catalog, paths, rulings, () => {
    outcome = run_command("{options} {ruled} catalog.csv store")
  })

  outcome
}

fn expect_report(catalog: Str, paths: [Str], report: Str) {
  expect run_survey("--views", catalog, paths) == CommandResult { stdout: "{report}\n" }
}

fn refusal(message: Str) -> CommandResult {
  CommandResult { exit_code: 2, stderr: "photosurvey: {message}\n" }
}

test "the report has each kind of finding" with scenarios {
  paths: List<Str> = [
    "1987_012_010.tif",
    "1987.12.3a.jpg",
    "1987.12.4.jpg",
    "1987.12.1 or 1987.12.10.jpg",
    "IMG_1.jpg",
    "notes.txt",
  ]
  with_store(five_entries, paths, () => {
    write_file("store/1987.12.1.jpg", "")
    expect run_command("catalog.csv store") == CommandResult {
      stdout: """
        Unphotographed (2)
          1987.12.1   Sampler
          1987.12.3b  Lid

        Images of unknown objects (1)
          1987.12.4.jpg: 1987.12.4

        Names with more than one reading (1)
          1987.12.1 or 1987.12.10.jpg: 1987.12.1, or 1987.12.10

        Images with no number (1)
          IMG_1.jpg

        Not counted (1)
          1987.12.1.jpg: an empty file

        Unphotographed: 1 of 3 objects, and 1 of 2 parts.
        The store has 5 images under 5 names, and 1 other file.

        """,
    }
  })
}

test "--views counts the views of what has been photographed" with scenarios {
  with_store(five_entries, ["1987.12.3a.jpg", "1987.12.3b.jpg"], () => {
    expect run_command("catalog.csv store --views").stdout.starts_with("""
      Photographed (3)
        1987.12.3   Teapot  2 views
        1987.12.3a  Pot     1 view
        1987.12.3b  Lid     1 view
      """)
  })
}

test "the catalog settles a short year, unless it has that number in two centuries" with scenarios {
  catalog = "number\n1887.12.1\n1987.12.1\n1987.12.10\n"
  report = run_survey("", catalog, ["87.12.1.jpg", "87.12.10.jpg", "50.1.1.jpg"]).stdout
  expect report.starts_with("Unphotographed (2)\n  1887.12.1\n  1987.12.1\n")
  expect report.contains("unknown objects (1)\n  50.1.1.jpg: 1950.1.1\n")
  expect report.contains("one reading (1)\n  87.12.1.jpg: 1887.12.1, or 1987.12.1\n")
}

test "a doubtful name is shown with its reason" with scenarios {
  with_store(five_entries, ["1987.12.1-10.jpg"], () => {
    expect run_command("catalog.csv store").stdout.contains(
      "1987.12.1-10.jpg: 1987.12.1, or 1987.12.1 to 10 (unless the hyphen numbers a view)\n"
    )
  })
}

test "a survey that couldn't read a folder says so, and exits with 1" with scenarios {
  with_store(five_entries, ["locked/1987.12.1.jpg"], () => {
    main_host().edit_disk(disk => { disk.denied = ["store/locked"] })
    outcome = run_command("catalog.csv store")
    expect (outcome.exit_code, outcome.stderr) == (1, "")
    expect outcome.stdout.contains(
      "Not counted (1)\n  locked: couldn't be read: access is denied\n"
    )
    expect outcome.stdout.ends_with(
      "INCOMPLETE: 1 path couldn't be read, so photographs may have been missed.\n"
    )
  })
}

test "whichever file call fails, only a whole report exits with 0" with scenarios {
  paths: List<Str> = ["1987.12.1.jpg", "1987/12/3a.jpg", "web/1987.12.10.jpg", "notes.txt"]
  with_store(five_entries, paths, () => {
    command = each("catalog.csv store", "--csv catalog.csv store")
    whole = run_command(command)
    failing_call = each(0..40)
    main_host().edit_disk(disk => { disk.failing_calls = [failing_call] })
    outcome = run_command(command)
    if failing_call == 39 { expect outcome == whole }  // The survey makes fewer calls than that.
    match outcome.exit_code {
      0 => expect outcome == whole
      1 => expect outcome.stdout.contains("couldn't be read: ")
        and (outcome.stdout + outcome.stderr).contains("INCOMPLETE: 1 path")
      else => expect (outcome.exit_code, outcome.stdout) == (2, "")
    }
  })
}

test "--csv writes a row for each finding, and no formulas" with scenarios {
  paths: List<Str> = ["1987.12.3a-b.jpg", "1987.12.10+11.jpg", "=cmd.jpg", "locked/1987.12.1.jpg"]
  with_store(five_entries, paths, () => {
    main_host().edit_disk(disk => { disk.denied = ["store/locked"] })
    outcome = run_command("--csv catalog.csv store")
    expect csv.rows(outcome.stdout, ',').map(row => row.join("|")) == [
      "finding|number|title|path|detail",
      "unphotographed|1987.12.1|Sampler||",
      "unknown|||1987.12.10+11.jpg|1987.12.11",
      "unnumbered|||'=cmd.jpg|",
      "skipped|||locked|couldn't be read: access is denied",
    ]
    expect outcome.exit_code == 1 and outcome.stderr.starts_with("photosurvey: INCOMPLETE")
  })
}

test "a title can't forge a line of the report, or put the columns out of line" with scenarios {
  expect_report(
    "number,title\n1987.12.1,\"Jug\n1987.12.2\"\n1987.12.10,茶碗\n1987.12.100,\n",
    ["1987.12.1+10+100.jpg"],
    """
      Photographed (3)
        1987.12.1    Jug\u{fffd}1987.12.2  1 view
        1987.12.10   茶碗           1 view
        1987.12.100                 1 view

      Unphotographed: 0 of 3 objects, and 0 of 0 parts.
      The store has 1 image under 1 name, and 0 other files.
      """,
  )
}

test "one long title doesn't widen the other lines" with scenarios {
  inscription = "Sampler, inscribed{" with a verse".repeat(20)}"
  expect_report(
    "number,title\n1987.12.1,\"{inscription}\"\n1987.12.2,Cup\n1987.12.3,Teapot\n",
    ["1987.12.1 to 3.jpg"],
    """
      Photographed (3)
        1987.12.1  {inscription}  1 view
        1987.12.2  Cup     1 view
        1987.12.3  Teapot  1 view

      Unphotographed: 0 of 3 objects, and 0 of 0 parts.
      The store has 1 image under 1 name, and 0 other files.
      """,
  )
}

test "a name can't forge a line of the report" with scenarios {
  with_store(five_entries, ["a\n\u{1b}[2Jb.jpg"], () => {
    expect run_command("catalog.csv store").stdout.contains("\n  a\u{fffd}\u{fffd}[2Jb.jpg\n")
  })
}

test "without a catalog and a store, there's no report" with scenarios {
  with_store(five_entries, ["notes.txt"], () => {
    write_file("bad.csv", "number\n1987.12\n")
    expect run_command("x store") == refusal("x: no such file or folder")
    expect run_command("catalog.csv x") == refusal("x: no such file or folder")
    expect run_command("bad.csv store")
      == refusal("bad.csv: line 2: \"1987.12\" isn't a number like 1987.12.3 or 1987.12.3a")
    expect run_command("catalog.csv").exit_code == 2
  })
}

test "snapshots in a folder that's named for the day have no number" with scenarios {
  expect_report(
    "number,title\n1987.12.1,Sampler\n2019.4.12,Quilt\n",
    ["2019.04.12 gala/DSC_0007.jpg", "2019_04_12/IMG_0001.jpg", "2019_04_12_1987.12.1.jpg"],
    """
      Photographed (1)
        1987.12.1  Sampler  1 view

      Unphotographed (1)
        2019.4.12  Quilt

      Images with no number (2)
        2019.04.12 gala/DSC_0007.jpg
        2019_04_12/IMG_0001.jpg

      Unphotographed: 1 of 2 objects, and 0 of 0 parts.
      The store has 3 images under 3 names, and 0 other files.
      """,
  )
}

test "a date alone gives no credit, and a number that's only like one does" with scenarios {
  expect_report(
    "number,title\n1987.4.12,Fan\n2019.2.30,Bowl\n2019.4.12,Quilt\n2019.11.12,Clock\n",
    ["1987_04_12.jpg", "2019.11.12.jpg", "2019_02_30.jpg", "2019_04_12_001.jpg"],
    """
      Photographed (3)
        1987.4.12   Fan    1 view
        2019.2.30   Bowl   1 view
        2019.11.12  Clock  1 view

      Unphotographed (1)
        2019.4.12  Quilt

      Names with more than one reading (1)
        2019_04_12_001.jpg: 2019.4.12 (unless it's a date)

      Unphotographed: 1 of 4 objects, and 0 of 0 parts.
      The store has 4 images under 4 names, and 0 other files.
      """,
  )
}

test "b&w and x-ray label a view, and aren't parts" with scenarios {
  expect_report(
    """
      number,title
      1987.12.1,Sampler
      1987.12.3,Teapot
      1987.12.3a,Pot
      1987.12.3b,Lid
      1987.12.3c,Stand
      """,
    ["1987.12.1 x-ray.jpg", "1987.12.1_B+W.jpg", "1987.12.3 b&w.jpg", "1987.12.3a-x-ray.jpg"],
    """
      Photographed (3)
        1987.12.1   Sampler  2 views
        1987.12.3   Teapot   2 views
        1987.12.3a  Pot      1 view

      Unphotographed (2)
        1987.12.3b  Lid
        1987.12.3c  Stand

      Unphotographed: 0 of 2 objects, and 2 of 3 parts.
      The store has 4 images under 4 names, and 0 other files.
      """,
  )
}

const three_items = "number,title\n1987.12.1,Sampler\n1987.12.2,Cup\n1987.12.10,Jug\n"

test "a number that may begin a caption gets no credit" with scenarios {
  expect_report(
    three_items,
    [
      "1987.12.1, 10 cm scale.jpg",
      "1987.12.1, 2 of 3.jpg",
      "1987.12.1, 3 of 3.jpg",
      "1987.12.7, 10 May.jpg",
    ],
    """
      Photographed (1)
        1987.12.1  Sampler  1 view

      Unphotographed (2)
        1987.12.2   Cup
        1987.12.10  Jug

      Names with more than one reading (3)
        1987.12.1, 10 cm scale.jpg: 1987.12.1, or 1987.12.1 + 1987.12.10 (unless the number begins a caption)
        1987.12.1, 2 of 3.jpg: 1987.12.1, or 1987.12.1 + 1987.12.2 (unless the number begins a caption)
        1987.12.7, 10 May.jpg: 1987.12.7 + 1987.12.10 (unless the number begins a caption)

      Unphotographed: 2 of 3 objects, and 0 of 0 parts.
      The store has 4 images under 4 names, and 0 other files.
      """,
  )
}

test "a list with no caption credits each item" with scenarios {
  expect_report(
    three_items,
    [
      "1987.12.1+2 front.jpg",
      "1987.12.1, 2 and 10.jpg",
      "1987.12.1, 2.jpg",
      "1987.12.1,2 front.jpg",
    ],
    """
      Photographed (3)
        1987.12.1   Sampler  4 views
        1987.12.2   Cup      4 views
        1987.12.10  Jug      1 view

      Unphotographed: 0 of 3 objects, and 0 of 0 parts.
      The store has 4 images under 4 names, and 0 other files.
      """,
  )
}

test "a caption's number is reported just when it could add a listed item" with scenarios {
  expect_report(
    three_items,
    [
      "1987.12.1, 1 of 3.jpg",
      "1987.12.1-2, 30 cm.jpg",
      "1987.12.7, 30 cm.jpg",
      "1987.12.7/87.12.7, 30 cm.jpg",
      "L1987.12.1, 10 cm.jpg",
      "L1987.12.1, 30 cm.jpg",
    ],
    """
      Photographed (1)
        1987.12.1  Sampler  1 view

      Unphotographed (2)
        1987.12.2   Cup
        1987.12.10  Jug

      Images of unknown objects (2)
        1987.12.7/87.12.7, 30 cm.jpg: 1987.12.7
        1987.12.7, 30 cm.jpg: 1987.12.7

      Names with more than one reading (3)
        1987.12.1-2, 30 cm.jpg: 1987.12.1, or 1987.12.1 to 2 (unless the hyphen numbers a view)
        L1987.12.1, 10 cm.jpg: 1987.12.1 (unless the letters before it mark a loan or the like), or 1987.12.1 + 1987.12.10 (unless the number begins a caption)
        L1987.12.1, 30 cm.jpg: 1987.12.1 (unless the letters before it mark a loan or the like)

      Unphotographed: 2 of 3 objects, and 0 of 0 parts.
      The store has 6 images under 6 names, and 0 other files.
      """,
  )
}

test "a range of parts may repeat its item" with scenarios {
  expect_report(
    """
      number,title
      1987.12.3,Teapot
      1987.12.3a,Pot
      1987.12.3b,Lid
      1987.12.3d,Stand
      1987.12.3e,Burner
      """,
    [
      "1987.12.3a-1987.12.3c.jpg",
      "1987.12.3a-30c.jpg",
      "1987.12.3a-3c.jpg",
      "1987_012_003b to 003d.jpg",
    ],
    """
      Photographed (4)
        1987.12.3   Teapot  4 views
        1987.12.3a  Pot     3 views
        1987.12.3b  Lid     3 views
        1987.12.3d  Stand   1 view

      Unphotographed (1)
        1987.12.3e  Burner

      Unphotographed: 0 of 1 object, and 1 of 4 parts.
      The store has 4 images under 4 names, and 0 other files.
      """,
  )
}

test "two letters that name a listed part aren't passed over as a label" with scenarios {
  expect_report(
    "number,title\n1987.12.3,Chess set\n1987.12.3a-b,King\n1987.12.3af,Pawn\n",
    ["1987.12.3a-af.jpg", "1987.12.3b,af.jpg", "1987.12.3b-bw.jpg", "1987_12_3_af.jpg"],
    """
      Photographed (2)
        1987.12.3   Chess set  1 view
        1987.12.3b  King       1 view

      Unphotographed (2)
        1987.12.3a   King
        1987.12.3af  Pawn

      Names with more than one reading (3)
        1987.12.3a-af.jpg: 1987.12.3a, or 1987.12.3a + 1987.12.3b-af (unless the letters label the view)
        1987.12.3b,af.jpg: 1987.12.3b, or 1987.12.3b + 1987.12.3af (unless the letters label the view)
        1987_12_3_af.jpg: 1987.12.3, or 1987.12.3 + 1987.12.3af (unless the letters label the view)

      Unphotographed: 0 of 1 object, and 2 of 3 parts.
      The store has 4 images under 4 names, and 0 other files.
      """,
  )
}

test "a folder for several items credits none of them" with scenarios {
  expect_report(
    """
      number,title
      1987.12.1,Sampler
      1987.12.2,Cup
      1987.12.3,Teapot
      1987.12.10,Jug
      """,
    [
      "1987.12.1 to 3/1987.12.2.jpg",
      "1987.12.1 to 3/2.jpg",
      "1987.12.1+10/front.jpg",
      "1987.12.10 to 12/IMG_0042.jpg",
    ],
    """
      Photographed (1)
        1987.12.2  Cup  1 view

      Unphotographed (3)
        1987.12.1   Sampler
        1987.12.3   Teapot
        1987.12.10  Jug

      Names with more than one reading (3)
        1987.12.1 to 3/2.jpg: 1987.12.1 to 3 (unless the picture shows only some of them)
        1987.12.1+10/front.jpg: 1987.12.1 + 1987.12.10 (unless the picture shows only some of them)
        1987.12.10 to 12/IMG_0042.jpg: 1987.12.10 to 12 (unless the picture shows only some of them)

      Unphotographed: 3 of 4 objects, and 0 of 0 parts.
      The store has 4 images under 4 names, and 0 other files.
      """,
  )
}

test "a folder for several parts credits none of them" with scenarios {
  expect_report(
    """
      number,title
      1987.12.3,Teapot
      1987.12.3a,Pot
      1987.12.3b,Lid
      1987.12.3c,Stand
      1987.12.3d,Burner
      """,
    [
      "1987.12.3a-d/1987.12.3a-b.jpg", "1987.12.3a-d/b.jpg", "1987.12.3a-d/lid.jpg",
      "1987.12.3c/front.jpg",
    ],
    """
      Photographed (4)
        1987.12.3   Teapot  2 views
        1987.12.3a  Pot     1 view
        1987.12.3b  Lid     1 view
        1987.12.3c  Stand   1 view

      Unphotographed (1)
        1987.12.3d  Burner

      Names with more than one reading (2)
        1987.12.3a-d/b.jpg: 1987.12.3a-d (unless the picture shows only some of them)
        1987.12.3a-d/lid.jpg: 1987.12.3a-d (unless the picture shows only some of them)

      Unphotographed: 0 of 1 object, and 1 of 4 parts.
      The store has 4 images under 4 names, and 0 other files.
      """,
  )
}

test "a shorter form gets no credit when the catalog lacks the full number" with scenarios {
  expect_report(
    """
      number,title
      1987.1.2,Fan
      1987.12.1,Sampler
      1987.12.3,Teapot
      """,
    [
      "1987/1987.12.77/1_2.jpg",
      "1987.12/01_1987.12.77.jpg",
      "1987.12/03_1987.12.3.jpg",
      "87.12.1 and 1990.1.7.jpg",
    ],
    """
      Photographed (1)
        1987.12.3  Teapot  1 view

      Unphotographed (2)
        1987.1.2   Fan
        1987.12.1  Sampler

      Names with more than one reading (3)
        1987/1987.12.77/1_2.jpg: 1987.1.2, or 1987.12.77
        1987.12/01_1987.12.77.jpg: 1987.12.1, or 1987.12.77
        87.12.1 and 1990.1.7.jpg: 1987.12.1, or 1990.1.7

      Unphotographed: 2 of 3 objects, and 0 of 0 parts.
      The store has 4 images under 4 names, and 0 other files.
      """,
  )
}

test "a full number that fits still settles a name, and a date is still ignored" with scenarios {
  expect_report(
    """
      number,title
      1987.12.1,Sampler
      1987.12.2,Cup
      1987.12.3,Teapot
      1987.12.4,Bowl
      """,
    [
      "1987/12.2 2019_04_12.jpg",
      "1987.12/09_1987.12.77.jpg",
      "1987.12.1+1987.12.77.jpg",
      "1987.12.77 next to 1987.12.4.jpg",
      "2019_1987.12.3.jpg",
    ],
    """
      Photographed (4)
        1987.12.1  Sampler  1 view
        1987.12.2  Cup      1 view
        1987.12.3  Teapot   1 view
        1987.12.4  Bowl     1 view

      Images of unknown objects (2)
        1987.12/09_1987.12.77.jpg: 1987.12.9, or 1987.12.77
        1987.12.1+1987.12.77.jpg: 1987.12.77

      Unphotographed: 0 of 4 objects, and 0 of 0 parts.
      The store has 5 images under 5 names, and 0 other files.
      """,
  )
}

test "the report gives the shorter readings that fit, and then the full ones" with scenarios {
  expect_report(
    "number,title\n1987.1.2,Fan\n1987.12.1,Sampler\n2019.4.12,Quilt\n",
    [
      "1987/1987.12.77/tiff/1_2.jpg",
      "1987.12/77_1987.12.77.jpg",
      "1987.12/tiff/1_2 1987.12.77 or L1990.1.7.jpg",
      "20190412 2019-04-13.jpg",
    ],
    """
      Unphotographed (3)
        1987.1.2   Fan
        1987.12.1  Sampler
        2019.4.12  Quilt

      Images of unknown objects (1)
        1987.12/77_1987.12.77.jpg: 1987.12.77

      Names with more than one reading (3)
        1987/1987.12.77/tiff/1_2.jpg: 1987.1.2, or 1987.12.77 (unless a folder further out isn't part of the number)
        1987.12/tiff/1_2 1987.12.77 or L1990.1.7.jpg: 1987.1.2, or 1987.12.1 (unless a folder further out isn't part of the number), or 1987.12.77, or 1990.1.7 (unless the letters before it mark a loan or the like)
        20190412 2019-04-13.jpg: 2019.4.12 (unless it's a date)

      Unphotographed: 3 of 3 objects, and 0 of 0 parts.
      The store has 4 images under 4 names, and 0 other files.
      """,
  )
}

test "an object's folder in a year's gives a rival to its numbered views" with scenarios {
  expect_report(
    """
      number,title
      1987.1.2,Fan
      1987.12.3,Teapot
      1987.12.4,Bowl
      """,
    [
      "1987/04-12/12.4.jpg", "1987/12.3/12.3_back.jpg", "1987/12.3/1_2.jpg", "1987/12.3/front.jpg",
      "1987/12.3/tiff/1_2.jpg",
    ],
    """
      Photographed (2)
        1987.12.3  Teapot  1 view
        1987.12.4  Bowl    1 view

      Unphotographed (1)
        1987.1.2  Fan

      Names with more than one reading (2)
        1987/12.3/1_2.jpg: 1987.1.2, or 1987.12.3 (unless a folder further out isn't part of the number)
        1987/12.3/tiff/1_2.jpg: 1987.1.2, or 1987.12.3 (unless a folder further out isn't part of the number)

      Images with no number (1)
        1987/12.3/front.jpg

      Unphotographed: 1 of 3 objects, and 0 of 0 parts.
      The store has 5 images under 5 names, and 0 other files.
      """,
  )
}

test "a caption may begin with the item that the name already credits" with scenarios {
  expect_report(
    """
      number,title
      1987.12.1,Sampler
      1987.12.2,Cup
      1987.12.3,Teapot
      1987.12.3a,Pot
      1987.12.3b,Lid
      """,
    ["1987.12.1, 1 of 3.jpg", "1987.12.1, 2 of 3.jpg", "1987.12.3a, 3 of 3.jpg"],
    """
      Photographed (3)
        1987.12.1   Sampler  1 view
        1987.12.3   Teapot   1 view
        1987.12.3a  Pot      1 view

      Unphotographed (2)
        1987.12.2   Cup
        1987.12.3b  Lid

      Names with more than one reading (1)
        1987.12.1, 2 of 3.jpg: 1987.12.1, or 1987.12.1 + 1987.12.2 (unless the number begins a caption)

      Unphotographed: 1 of 3 objects, and 1 of 2 parts.
      The store has 3 images under 3 names, and 0 other files.
      """,
  )
}

test "a folder's range or list has one caveat if it fits, and is unknown as any name is if not"
    with scenarios {
  expect_report(
    "number,title\n1987.1.2,Fan\n1987.12.1,Sampler\n",
    [
      "1987/1987.12.1 to 3/tiff/1_2.jpg",
      "1987.12.1-3/front.jpg",
      "1987.12.7 to 9/front.jpg",
      "1987.12.7-9/front.jpg",
      "L1987.12.1+3/front.jpg",
    ],
    """
      Unphotographed (2)
        1987.1.2   Fan
        1987.12.1  Sampler

      Images of unknown objects (2)
        1987.12.7 to 9/front.jpg: 1987.12.7 to 9
        1987.12.7-9/front.jpg: 1987.12.7, or 1987.12.7 to 9 (unless the hyphen numbers a view)

      Names with more than one reading (3)
        1987/1987.12.1 to 3/tiff/1_2.jpg: 1987.1.2, or 1987.12.1 to 3 (unless the picture shows only some of them)
        1987.12.1-3/front.jpg: 1987.12.1, or 1987.12.1 to 3 (unless the picture shows only some of them)
        L1987.12.1+3/front.jpg: 1987.12.1 + 1987.12.3 (unless the picture shows only some of them)

      Unphotographed: 2 of 2 objects, and 0 of 0 parts.
      The store has 5 images under 5 names, and 0 other files.
      """,
  )
}

test "a folder such as 04-12 doesn't hide a gift further out" with scenarios {
  expect_report(
    "number,title\n1987.1.10,Jug\n1987.12.1,Sampler\n",
    ["1987.12/scans 2019/04-12/1_10.jpg"],
    """
      Unphotographed (2)
        1987.1.10  Jug
        1987.12.1  Sampler

      Names with more than one reading (1)
        1987.12/scans 2019/04-12/1_10.jpg: 1987.1.10, or 1987.12.1 (unless a folder further out isn't part of the number)

      Unphotographed: 2 of 2 objects, and 0 of 0 parts.
      The store has 1 image under 1 name, and 0 other files.
      """,
  )
}

test "an ignored name is only counted, and another link to its image is judged" with scenarios {
  paths: List<Str> = ["events/1987.12.1.jpg", "events/gala.jpg", "events/locked/a.jpg", "notes.txt"]
  with_store(five_entries, paths, () => {
    write_file("rulings.csv", "path,ruling\nevents,ignore\nevents/locked,IGNORE\n")
    write_file("store/events/empty.jpg", "")
    main_host().edit_disk(disk => {
      disk.denied = ["store/events/locked"]
      with Fs, Disk, FileInfo, FileControl = edit disk {
        file_details.make_symlink("events/gala.jpg", "store/1987.12.3a-b.jpg") catch _ {
          panic("the link can be made")
        }
      }
    })

    expect run_command("--rulings rulings.csv catalog.csv store") == CommandResult {
      exit_code: 1,
      stdout: """
        Unphotographed (2)
          1987.12.1   Sampler
          1987.12.10  Jug

        Not counted (2)
          events/empty.jpg: an empty file
          events/locked: couldn't be read: access is denied

        Rulings (2)
          events: ignore (2 names)
          events/locked: IGNORE (unused)

        Unphotographed: 2 of 3 objects, and 0 of 2 parts.
        The store has 2 images under 3 names, and 1 other file.
        INCOMPLETE: 1 path couldn't be read, so photographs may have been missed.

        """,
    }
  })
}

test "a row of the CSV report rules its own name and no other, however odd" with scenarios {
  names: List<Str> = [
    "a.jpg", " a.jpg", "=a.jpg", "'=a.jpg", "-a.jpg", "'87.jpg", "87.jpg", "a,=b.jpg", "a;b.jpg",
    "a\"b.jpg", "a\nb.jpg", "a\tb/c.jpg", "a /b.jpg", "é.jpg",
  ]
  with_store(five_entries, names, () => {
    report = csv.rows(run_command("--csv catalog.csv store").stdout, ',')
    chosen = report.filter(row => row[0] == "unnumbered")[each(0..names.size)]
    var sheet = csv.Writer.for_programs(',')
    for at, row in report {
      sheet.write_row(
        row + [if at == 0 { "ruling" } else if row == chosen { "ignore" } else { "" }]
      )
    }

    write_file("rulings.csv", sheet.take_text())
    expect csv.rows(run_command("--csv --rulings rulings.csv catalog.csv store").stdout, ',')
      == report.filter(row => row != chosen) + [["ruling", "", "", chosen[3], "ignore (1 name)"]]
  })
}

test "if the rulings can't be read, there's no report" with scenarios {
  with_store(five_entries, ["notes.txt"], () => {
    write_file("bad.csv", "path,ruling\n,ignore\n")
    expect run_command("--rulings x catalog.csv store") == refusal("x: no such file or folder")
    expect run_command("--rulings bad.csv catalog.csv store")
      == refusal("bad.csv: line 2: the ruling has no path")
  })
}

const six_entries = """
  number,title
  1987.12.1,Sampler
  1987.12.2,Cup
  1987.12.3,Teapot
  1987.12.3a,Pot
  1987.12.3b,Lid
  1987.12.10,Jug
  """

test "the CSV report with a column of numbers added settles those names" with scenarios {
  rulings = """
    \u{feff}finding,number,title,path,detail,ruling\r
    unphotographed,1987.12.1,Sampler,,,\r
    ambiguous,,,1987.12.1-2.jpg,"1987.12.1, or 1987.12.1 to 2 (unless the hyphen numbers a view)",1987.12.1 to 2\r
    unnumbered,,,IMG_0042.jpg,,1987.12.2 + 1987.12.44\r
    unnumbered,,,IMG_0043.jpg,,\r
    ,,,1987.12.3a-v.jpg,,1987.12.3a\r

    """
  images: List<Str> = ["1987.12.1-2.jpg", "1987.12.3a-v.jpg", "IMG_0042.jpg", "IMG_0043.jpg"]
  expect run_survey("--views", six_entries, images, rulings) == CommandResult {
    stdout: """
      Photographed (4)
        1987.12.1   Sampler  1 view
        1987.12.2   Cup      2 views
        1987.12.3   Teapot   1 view
        1987.12.3a  Pot      1 view

      Unphotographed (2)
        1987.12.3b  Lid
        1987.12.10  Jug

      Images of unknown objects (1)
        IMG_0042.jpg: 1987.12.44

      Images with no number (1)
        IMG_0043.jpg

      Rulings (3)
        1987.12.1-2.jpg: 1987.12.1 to 2 (1 name)
        IMG_0042.jpg: 1987.12.2 + 1987.12.44 (1 name)
        1987.12.3a-v.jpg: 1987.12.3a (1 name)

      Unphotographed: 1 of 4 objects, and 1 of 2 parts.
      The store has 4 images under 4 names, and 0 other files.

      """,
  }
}

test "a name's own ruling comes before its folder's, and an unused one is shown" with scenarios {
  catalog = """
    number,title
    1987.12.1,Sampler
    1987.12.10,Jug
    2019.4.1,Quilt
    2019.4.2,Chair
    """
  rulings = """
    path,ruling
    events/,ignore
    events/2019/04/003.jpg,2019.4.2
    1987.12.1,Ignore
    moved.jpg,1987.12.1
    """
  images: List<Str> = [
    "1987.12.1/front.jpg", "1987.12.10/front.jpg", "events/2019/04/001.jpg",
    "events/2019/04/002.jpg", "events/2019/04/003.jpg", "events/gala.jpg",
  ]
  expect run_survey("--views", catalog, images, rulings) == CommandResult {
    stdout: """
      Photographed (2)
        1987.12.10  Jug    1 view
        2019.4.2    Chair  1 view

      Unphotographed (2)
        1987.12.1  Sampler
        2019.4.1   Quilt

      Rulings (4)
        events/: ignore (3 names)
        events/2019/04/003.jpg: 2019.4.2 (1 name)
        1987.12.1: Ignore (1 name)
        moved.jpg: 1987.12.1 (unused)

      Unphotographed: 2 of 4 objects, and 0 of 0 parts.
      The store has 6 images under 6 names, and 0 other files.

      """,
  }
}

test "a pattern's reading takes the place of a date's, a label's or a shorter form's"
    with scenarios {
  catalog = """
    number,title
    1987.3.2,Fan
    1987.12.1,Sampler
    1987.12.2,Cup
    1987.12.3,Teapot
    1987.12.3a,Pot
    1987.12.3b,Lid
    1987.12.10,Jug
    2019.4.12,Quilt
    """
  rulings = """
    path,ruling
    .,\{year}/\{gift}/\{item}/*
    .,\{year}.\{gift}/\{item}_*
    prints,\{year}.\{gift}.\{item}_*
    prints,\{year}.\{gift}.\{item}-v
    prints,\{year}-\{gift}-\{item}
    """
  images: List<Str> = [
    "1987.12/3B_2.jpg", "deep/1987/12/010/front.tif", "prints/1987.12.2_v.jpg",
    "prints/1987.12.3a-v.jpg", "prints/2019-04-12.jpg", "scans/1987.12/3_2.jpg",
  ]
  expect run_survey("--views", catalog, images, rulings) == CommandResult {
    stdout: """
      Photographed (6)
        1987.12.2   Cup     1 view
        1987.12.3   Teapot  3 views
        1987.12.3a  Pot     1 view
        1987.12.3b  Lid     1 view
        1987.12.10  Jug     1 view
        2019.4.12   Quilt   1 view

      Unphotographed (2)
        1987.3.2   Fan
        1987.12.1  Sampler

      Rulings (5)
        .: \{year}/\{gift}/\{item}/* (1 name)
        .: \{year}.\{gift}/\{item}_* (2 names)
        prints: \{year}.\{gift}.\{item}_* (1 name)
        prints: \{year}.\{gift}.\{item}-v (1 name)
        prints: \{year}-\{gift}-\{item} (1 name)

      Unphotographed: 2 of 6 objects, and 0 of 2 parts.
      The store has 6 images under 6 names, and 0 other files.

      """,
  }
}

test "a pattern decides only the names that it matches, and each way is a reading" with scenarios {
  catalog = """
    number,title
    1987.12.1,Sampler
    1987.12.2,Cup
    1987.12.3,Teapot
    1987.12.10,Jug
    1990.1.2,Fan
    """
  rulings = """
    path,ruling
    1987.12/web,\{year}.\{gift}/web/*\{item}*
    1987.12,ignore
    .,\{year}/\{gift}/\{item}
    """
  images: List<Str> = [
    "1987.12/web/10 by 2.jpg",
    "1987.12/web/3 by 800.jpg",
    "1987.12/web/logo.jpg",
    "1987.12/web/no 10.jpg",
    "1987.12/web/no 44.jpg",
    "1990.1.2.jpg",
  ]
  expect run_survey("--views", catalog, images, rulings) == CommandResult {
    stdout: """
      Photographed (3)
        1987.12.3   Teapot  1 view
        1987.12.10  Jug     1 view
        1990.1.2    Fan     1 view

      Unphotographed (2)
        1987.12.1  Sampler
        1987.12.2  Cup

      Images of unknown objects (1)
        1987.12/web/no 44.jpg: 1987.12.44

      Names with more than one reading (1)
        1987.12/web/10 by 2.jpg: 1987.12.2, or 1987.12.10

      Rulings (3)
        1987.12/web: \{year}.\{gift}/web/*\{item}* (4 names)
        1987.12: ignore (1 name)
        .: \{year}/\{gift}/\{item} (unused)

      Unphotographed: 2 of 5 objects, and 0 of 0 parts.
      The store has 6 images under 6 names, and 0 other files.

      """,
  }
}

test "a path's patterns are rivals, and a ruled range covers only what's listed" with scenarios {
  catalog = """
    number,title
    1987.1.2,Fan
    1987.2.1,Comb
    1987.12.3,Teapot
    1987.12.3a,Pot
    1987.12.3b,Lid
    1987.12.3d,Burner
    1987.12.3f,Tray
    """
  rulings = """
    path,ruling
    1987.12.3a-e,1987.12.3a-e
    1987.12.3a-e/lid.jpg,1987.12.3b
    1987,\{year}/\{item}_\{gift}
    1987,\{year}/\{gift}_\{item}
    """
  images: List<Str> = ["1987/1_2.jpg", "1987.12.3a-e/front.jpg", "1987.12.3a-e/lid.jpg"]
  expect run_survey("--csv --views", catalog, images, rulings) == CommandResult {
    stdout: """
      \u{feff}finding,number,title,path,detail\r
      photographed,1987.12.3,Teapot,,2 views\r
      photographed,1987.12.3a,Pot,,1 view\r
      photographed,1987.12.3b,Lid,,2 views\r
      photographed,1987.12.3d,Burner,,1 view\r
      unphotographed,1987.1.2,Fan,,\r
      unphotographed,1987.2.1,Comb,,\r
      unphotographed,1987.12.3f,Tray,,\r
      ambiguous,,,1987/1_2.jpg,"1987.1.2, or 1987.2.1"\r
      ruling,,,1987.12.3a-e,1987.12.3a-e (1 name)\r
      ruling,,,1987.12.3a-e/lid.jpg,1987.12.3b (1 name)\r
      ruling,,,1987,\{year}/\{item}_\{gift} (1 name)\r
      ruling,,,1987,\{year}/\{gift}_\{item} (1 name)\r

      """,
  }
}

test "a ruling of no known kind, or two that clash, stop the survey" with scenarios {
  images: List<Str> = ["scans/1987.12.1.jpg"]
  lacks_item = "path,ruling\nevents,ignore\nscans,\{year}.\{gift}/*\n"
  expect run_survey("--views", six_entries, images, lacks_item) == refusal(
    `rulings.csv: line 3: "{year}.{gift}/*" isn't "ignore", numbers like 1987.12.3a + 1987.12.4 to 6, `
      + "or a pattern that has \{year}, \{gift} and \{item} once each"
  )

  clashing = "path,ruling\nscans,\{year}.\{gift}.\{item}\nevents,ignore\nscans/,ignore\n"
  expect run_survey("--views", six_entries, images, clashing) == CommandResult {
    exit_code: 2,
    stderr: """
      photosurvey: rulings.csv: line 2: "scans" has another ruling, and only patterns can share a path
      photosurvey: rulings.csv: line 4: "scans/" has another ruling, and only patterns can share a path

      """,
  }
}

test "a ruling can't forge a line of the report" with scenarios {
  rulings = "path,ruling\n\"a\nb\",\"\{year}\n\{gift}\u{1b}\{item}\"\n"
  expect run_survey("--views", six_entries, ["a.jpg"], rulings).stdout
    .contains("Rulings (1)\n  a\u{fffd}b: \{year}\u{fffd}\{gift}\u{fffd}\{item} (unused)\n")
}

const four_gifts = """
  number,title
  1987.1.1,Fan
  1987.1.2,Comb
  1987.10.1,Clock
  1987.12.1,Sampler
  1987.12.2,Cup
  1987.12.3,Teapot
  1987.12.3a,Pot
  1987.12.3b,Lid
  1990.1.1,Quilt
  1990.1.2,Chair
  """

test "--only limits the objects and parts, and their totals" with scenarios {
  report =
    run_survey("--views --only 1987.12", four_gifts, ["1987.1.1.jpg", "1987.12.3a.jpg"]).stdout
  expect report.starts_with("""
    Photographed (2)
      1987.12.3   Teapot  1 view
      1987.12.3a  Pot     1 view

    Unphotographed (3)
      1987.12.1   Sampler
      1987.12.2   Cup
      1987.12.3b  Lid


    """)
  expect report.contains("\nUnphotographed: 2 of 3 objects, and 1 of 2 parts.\n")
}

const seven_images: List<Text> = [
  "1987.1.1.jpg", "1987.12.1-2.jpg", "1987.12.3a.jpg", "1987.12.44.jpg", "1990.1.1-2.jpg",
  "1990.1.9.jpg", "IMG_0042.jpg",
]

test "--only limits the report to a gift" with scenarios {
  expect run_survey("--views --only 1987.12", four_gifts, seven_images) == CommandResult {
    stdout: """
      Photographed (2)
        1987.12.3   Teapot  1 view
        1987.12.3a  Pot     1 view

      Unphotographed (3)
        1987.12.1   Sampler
        1987.12.2   Cup
        1987.12.3b  Lid

      Images of unknown objects (1)
        1987.12.44.jpg: 1987.12.44

      Names with more than one reading (1)
        1987.12.1-2.jpg: 1987.12.1, or 1987.12.1 to 2 (unless the hyphen numbers a view)

      Images with no number (1)
        IMG_0042.jpg

      Only 1987.12 (3 names left out)
      Unphotographed: 2 of 3 objects, and 1 of 2 parts.
      The store has 7 images under 7 names, and 0 other files.

      """,
  }
}

test "--only limits the report to a year" with scenarios {
  expect run_survey("--only 1987", four_gifts, seven_images) == CommandResult {
    stdout: """
      Unphotographed (5)
        1987.1.2    Comb
        1987.10.1   Clock
        1987.12.1   Sampler
        1987.12.2   Cup
        1987.12.3b  Lid

      Images of unknown objects (1)
        1987.12.44.jpg: 1987.12.44

      Names with more than one reading (1)
        1987.12.1-2.jpg: 1987.12.1, or 1987.12.1 to 2 (unless the hyphen numbers a view)

      Images with no number (1)
        IMG_0042.jpg

      Only 1987 (2 names left out)
      Unphotographed: 4 of 6 objects, and 1 of 2 parts.
      The store has 7 images under 7 names, and 0 other files.

      """,
  }
}

test "a padded gift one isn't gift ten or twelve" with scenarios {
  images: List<Str> = ["1987/1_2.tif", "1987.10.1.jpg", "1987.12.44.jpg"]
  expect run_survey("--views --only 1987.001", four_gifts, images) == CommandResult {
    stdout: """
      Photographed (1)
        1987.1.2  Comb  1 view

      Unphotographed (1)
        1987.1.1  Fan

      Only 1987.1 (2 names left out)
      Unphotographed: 1 of 2 objects, and 0 of 0 parts.
      The store has 3 images under 3 names, and 0 other files.

      """,
  }
}

test "a finished gift has just its totals" with scenarios {
  expect run_survey("--only 1987.10", four_gifts, ["1987.10.1.jpg"]) == CommandResult {
    stdout: """
      Only 1987.10 (0 names left out)
      Unphotographed: 0 of 1 object, and 0 of 0 parts.
      The store has 1 image under 1 name, and 0 other files.

      """,
  }
}

test "--only keeps the rulings and the skipped paths, and leaves out no ignored name"
    with scenarios {
  rulings = "path,ruling\nevents,ignore\nIMG_0042.jpg,1990.1.2\nIMG_0043.jpg,1987.12.1\n"
  images: List<Str> = ["IMG_0042.jpg", "IMG_0043.jpg", "events/1990.1.1.jpg", "events/party.jpg"]
  with_store(four_gifts, images, rulings, () => {
    write_file("store/1987.1.1.jpg", "")
    outcome = run_command("--views --only 1990 --rulings rulings.csv catalog.csv store")
    expect outcome == CommandResult {
      stdout: """
        Photographed (1)
          1990.1.2  Chair  1 view

        Unphotographed (1)
          1990.1.1  Quilt

        Not counted (1)
          1987.1.1.jpg: an empty file

        Rulings (3)
          events: ignore (2 names)
          IMG_0042.jpg: 1990.1.2 (1 name)
          IMG_0043.jpg: 1987.12.1 (1 name)

        Only 1990 (1 name left out)
        Unphotographed: 1 of 2 objects, and 0 of 0 parts.
        The store has 4 images under 4 names, and 0 other files.

        """,
    }
  })
}

test "--only is the last row of the CSV" with scenarios {
  expect run_survey("--csv --only 1990.1", four_gifts, seven_images) == CommandResult {
    stdout: """
      \u{feff}finding,number,title,path,detail\r
      unphotographed,1990.1.1,Quilt,,\r
      unphotographed,1990.1.2,Chair,,\r
      unknown,,,1990.1.9.jpg,1990.1.9\r
      ambiguous,,,1990.1.1-2.jpg,"1990.1.1, or 1990.1.1 to 2 (unless the hyphen numbers a view)"\r
      unnumbered,,,IMG_0042.jpg,\r
      only,,,,1990.1 (4 names left out)\r

      """,
  }
}

test "there's no report on a year or a gift that the catalog lacks" with scenarios {
  value = each("1987.13", "1987.013", "1990.12", "1988", "0000")
  expect run_survey("--only {value}", four_gifts, ["1987.13.1.jpg"])
    == refusal("--only: the catalog lists nothing in {value}")
}

test "there's no report if --only is given neither a year nor a gift" with scenarios {
  value = each("1987.12.3", "87", "1987.", "1987-12", "-x", "--csv")
  expect run_survey("--only {value}", four_gifts, ["1987.12.3.jpg"])
    == refusal("--only: \"{value}\" isn't a year like 1987 or a gift like 1987.12")
}

test "an empty value for --only isn't taken for the whole catalog" with scenarios {
  expect run_survey("--only=", four_gifts, ["1987.12.3.jpg"])
    == refusal("--only: \"\" isn't a year like 1987 or a gift like 1987.12")
}

test "--only judges a name by the whole catalog, and keeps its whole line" with scenarios {
  catalog = "number\n1887.12.1\n1987.12.1\n"
  expect run_survey("--only 1987", catalog, ["87.12.1.jpg"]).stdout == """
    Unphotographed (1)
      1987.12.1

    Names with more than one reading (1)
      87.12.1.jpg: 1887.12.1, or 1987.12.1

    Only 1987 (0 names left out)
    Unphotographed: 1 of 1 object, and 0 of 0 parts.
    The store has 1 image under 1 name, and 0 other files.

    """
}

test "an unknown name is listed by the numbers that its line shows" with scenarios {
  images: List<Str> = ["1700.1.1+1987.12.44 or 1990.1.9.jpg", "87.12.44.jpg"]
  report = run_survey("--only 1987.12", four_gifts, images).stdout
  expect report.contains("unknown objects (1)\n  87.12.44.jpg: 1987.12.44\n\nOnly 1987.12 (1 name ")
  expect run_survey("--only 1990", four_gifts, images).stdout
    .contains("unknown objects (1)\n  {images[0]}: 1990.1.9\n\nOnly 1990 (1 name ")
}

test "a name that credits one year and is unknown in another is left out of neither"
    with scenarios {
  (only, expected) = each(
    ("1987.10", "only,,,,1987.10 (0 names left out)"),
    ("1990", "unknown,,,1987.10.1+1990.1.9.jpg,1990.1.9|only,,,,1990 (0 names left out)"),
    ("1987.1", "only,,,,1987.1 (1 name left out)"),
  )
  rows =
    run_survey("--csv --only {only}", four_gifts, ["1987.10.1+1990.1.9.jpg"]).stdout.lines()[1..]
  expect rows.filter(row => not row.starts_with("unphotographed")).join("|") == expected
}

test "what couldn't be read makes any year's survey incomplete" with scenarios {
  with_store(five_entries, ["1990/1.1.jpg", "notes.txt"], () => {
    main_host().edit_disk(disk => { disk.denied = ["store/1990"] })
    write_file("rulings.csv", "path,ruling\n1990,ignore\n")
    text = run_command("--only 1987 catalog.csv store")
    expect text.exit_code == 1 and text.stdout.ends_with("""
      Only 1987 (0 names left out)
      Unphotographed: 3 of 3 objects, and 2 of 2 parts.
      The store has 0 images under 0 names, and 1 other file.
      INCOMPLETE: 1 path couldn't be read, so photographs may have been missed.

      """)

    sheet = run_command("--csv --only 1987 --rulings rulings.csv catalog.csv store")
    expect sheet.exit_code == 1 and sheet.stdout.ends_with("""
      skipped,,,1990,couldn't be read: access is denied\r
      ruling,,,1990,ignore (unused)\r
      only,,,,1987 (0 names left out)\r

      """)
  })
}

test "a gift's folder with the donor's name gives a rival to its numbered views" with scenarios {
  expect_report(
    "number,title\n1987.1.2,Comb\n1987.12.1,Sampler\n1987.12.3,Teapot\n",
    [
      "1987/12 Smith/1.jpg",
      "1987/12 Smith/12_3.jpg",
      "1987/12 Smith/1_2.jpg",
      "1987/12_Smith/tiff/1_2.jpg",
      "1987/Gift 12/1_2.jpg",
    ],
    """
      Photographed (1)
        1987.12.3  Teapot  1 view

      Unphotographed (2)
        1987.1.2   Comb
        1987.12.1  Sampler

      Names with more than one reading (3)
        1987/12 Smith/1_2.jpg: 1987.1.2, or 1987.12.1 (unless a folder further out isn't part of the number)
        1987/12_Smith/tiff/1_2.jpg: 1987.1.2, or 1987.12.1 (unless a folder further out isn't part of the number)
        1987/Gift 12/1_2.jpg: 1987.1.2, or 1987.12.1 (unless a folder further out isn't part of the number)

      Images with no number (1)
        1987/12 Smith/1.jpg

      Unphotographed: 2 of 3 objects, and 0 of 0 parts.
      The store has 5 images under 5 names, and 0 other files.
      """,
  )
}

test "a ruling settles a donor's folder, and other folders give no rival that's listed"
    with scenarios {
  catalog = "number,title\n1987.1.2,Comb\n1987.12.1,Sampler\n1987.12.3,Teapot\n"
  rulings = "path,ruling\n1987/12 Smith,\{year}/\{gift} */\{item}_*\n"
  images: List<Str> = [
    "1987/12 Smith/1_2.jpg",
    "1987/12x5/1_2.jpg",
    "1987/13 Jones/1_2.jpg",
    "1987/box 12/1_2.jpg",
  ]
  expect run_survey("--views", catalog, images, rulings) == CommandResult {
    stdout: """
      Photographed (2)
        1987.1.2   Comb     3 views
        1987.12.1  Sampler  1 view

      Unphotographed (1)
        1987.12.3  Teapot

      Rulings (1)
        1987/12 Smith: \{year}/\{gift} */\{item}_* (1 name)

      Unphotographed: 1 of 3 objects, and 0 of 0 parts.
      The store has 4 images under 4 names, and 0 other files.

      """,
  }
}

test "a folder for several gifts credits none of them, and still gives its year" with scenarios {
  expect_report(
    "number,title\n1987.1.2,Comb\n1987.12.1,Sampler\n1987.12.2,Cup\n1987.13.1,Fan\n1987.13.2,Quilt\n",
    [
      "1987.12 Smith and Jones/2.jpg",
      "1987.12 and 13/1.jpg",
      "1987.12 and 13/13.2.jpg",
      "1987.12 and 13/1_2.jpg",
      "1987.12 to 15/1.jpg",
      "1987.12+13/1.jpg",
      "1987.12, 13/1.jpg",
    ],
    """
      Photographed (2)
        1987.12.2  Cup    1 view
        1987.13.2  Quilt  1 view

      Unphotographed (3)
        1987.1.2   Comb
        1987.12.1  Sampler
        1987.13.1  Fan

      Names with more than one reading (5)
        1987.12 and 13/1.jpg: 1987.12.1 (unless the folder is named for several gifts)
        1987.12 and 13/1_2.jpg: 1987.1.2, or 1987.12.1 (unless the folder is named for several gifts)
        1987.12 to 15/1.jpg: 1987.12.1 (unless the folder is named for several gifts)
        1987.12+13/1.jpg: 1987.12.1 (unless the folder is named for several gifts)
        1987.12, 13/1.jpg: 1987.12.1 (unless the folder is named for several gifts)

      Unphotographed: 3 of 5 objects, and 0 of 0 parts.
      The store has 7 images under 7 names, and 0 other files.
      """,
  )
}

test "a span of years may end in an apostrophe and two digits, or not at all" with scenarios {
  expect_report(
    "number,title\n1987.12.3,Teapot\n1988.12.3,Clock\n",
    [
      "1987 onwards/12.3.jpg",
      "1987 to Present/12.3.jpg",
      "1987 to ’88/12.3.jpg",
      "1987-'88/12.3.jpg",
      "1987-present/12.3.jpg",
      "1987-’88/12.3.jpg",
    ],
    """
      Unphotographed (2)
        1987.12.3  Teapot
        1988.12.3  Clock

      Names with more than one reading (6)
        1987 onwards/12.3.jpg: 1987.12.3 (unless the folder is named for a span of years)
        1987 to Present/12.3.jpg: 1987.12.3 (unless the folder is named for a span of years)
        1987 to ’88/12.3.jpg: 1987.12.3 (unless the folder is named for a span of years)
        1987-'88/12.3.jpg: 1987.12.3 (unless the folder is named for a span of years)
        1987-present/12.3.jpg: 1987.12.3 (unless the folder is named for a span of years)
        1987-’88/12.3.jpg: 1987.12.3 (unless the folder is named for a span of years)

      Unphotographed: 2 of 2 objects, and 0 of 0 parts.
      The store has 6 images under 6 names, and 0 other files.
      """,
  )
}

test "a year's folder or a full number settles a name within such a span" with scenarios {
  expect_report(
    "number,title\n1987.12.3,Teapot\n1988.12.3,Clock\n2019.12.3,Chair\n",
    ["1987-'88/1988/12.3.jpg", "1987-present/1988.12.3.jpg", "1987-present/2019/12.3.jpg"],
    """
      Photographed (2)
        1988.12.3  Clock  2 views
        2019.12.3  Chair  1 view

      Unphotographed (1)
        1987.12.3  Teapot

      Unphotographed: 1 of 3 objects, and 0 of 0 parts.
      The store has 3 images under 3 names, and 0 other files.
      """,
  )
}

test "ranges that overlap count each image once, and a doubtful one not at all" with scenarios {
  catalog = "number,title\n1987.12.1,Negative\n1987.12.2,Negative\n1987.12.3,Negative\n1987.12.5,Negative\n1987.12.6,Negative\n1987.12.10,Negative\n"
  rulings = "path,ruling\nbox,1987.12.1 to 3 + 1987.12.2 to 4\n"
  images: List<Str> = [
    "1987.12.1-10/scan1.jpg",
    "1987.12.2 to 5 scan 7.jpg",
    "1987.12.3.jpg",
    "1987.12.6-100006.jpg",
    "box/IMG_1.jpg",
    "box/IMG_2.jpg",
  ]
  expect run_survey("--views", catalog, images, rulings) == CommandResult {
    stdout: """
      Photographed (4)
        1987.12.1  Negative  2 views
        1987.12.2  Negative  3 views
        1987.12.3  Negative  4 views
        1987.12.5  Negative  1 view

      Unphotographed (2)
        1987.12.6   Negative
        1987.12.10  Negative

      Names with more than one reading (2)
        1987.12.1-10/scan1.jpg: 1987.12.1, or 1987.12.1 to 10 (unless the picture shows only some of them)
        1987.12.6-100006.jpg: 1987.12.6, or 1987.12.6 to 100006 (unless the hyphen numbers a view)

      Rulings (1)
        box: 1987.12.1 to 3 + 1987.12.2 to 4 (2 names)

      Unphotographed: 2 of 6 objects, and 0 of 0 parts.
      The store has 6 images under 6 names, and 0 other files.

      """,
  }
}

test "commas in a column's name don't hide a catalog's semicolons" with scenarios {
  catalog = "number;title;place (city, county, state, country)\n1987.12.1;Cup;Salem, MA\n1987.12.2;Jug;York, England\n"
  expect run_survey("", catalog, ["1987.12.1.jpg"]) == CommandResult {
    stdout: """
      Unphotographed (1)
        1987.12.2  Jug

      Unphotographed: 1 of 2 objects, and 0 of 0 parts.
      The store has 1 image under 1 name, and 0 other files.

      """,
  }
}

test "commas in a column's name don't hide tabs, or the separator of the rulings" with scenarios {
  catalog = "number\ttitle\t\"place (city, county, state, country)\"\n1987.12.1\tCup\tSalem, MA\n1987.12.2\tJug, red\tYork, England\n"
  rulings = "path;ruling;why (who, when, where, how)\nIMG_1.jpg;1987.12.1;Registrar, May\n"
  images: List<Str> = ["IMG_1.jpg"]
  expect run_survey("--views", catalog, images, rulings) == CommandResult {
    stdout: """
      Photographed (1)
        1987.12.1  Cup  1 view

      Unphotographed (1)
        1987.12.2  Jug, red

      Rulings (1)
        IMG_1.jpg: 1987.12.1 (1 name)

      Unphotographed: 1 of 2 objects, and 0 of 0 parts.
      The store has 1 image under 1 name, and 0 other files.

      """,
  }
}
