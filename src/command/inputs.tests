// The command's catalog and store, and what happens if they can't be read.
import server/scenarios { CommandResult, main_host, run_command, write_file }
import ../main { five_entries, refusal, run_survey, with_store }

test "commas in a column's name don't hide a catalog's semicolons" with scenarios {
  catalog = "number;title;place (city, county, state, country)\n1987.12.1;Cup;Salem, MA\n1987.12.2;Jug;York, England\n"
  expect run_survey("", catalog, ["1987.12.1.jpg"]) == CommandResult {
    stdout: """
      Unphotographed (1)
        1987.12.2  Jug

      Unphotographed: 1 of 2 objects, and 0 of 0 parts.
      The store has 1 image under 1 name, and 0 other files.

      """,
  }
}

test "commas in a column's name don't hide tabs, or the separator of the rulings" with scenarios {
  catalog = "number\ttitle\t\"place (city, county, state, country)\"\n1987.12.1\tCup\tSalem, MA\n1987.12.2\tJug, red\tYork, England\n"
  rulings = "path;ruling;why (who, when, where, how)\nIMG_1.jpg;1987.12.1;Registrar, May\n"
  images: List<Str> = ["IMG_1.jpg"]
  expect run_survey("--views", catalog, images, rulings) == CommandResult {
    stdout: """
      Photographed (1)
        1987.12.1  Cup  1 view

      Unphotographed (1)
        1987.12.2  Jug, red

      Rulings (1)
        IMG_1.jpg: 1987.12.1 (1 name)

      Unphotographed: 1 of 2 objects, and 0 of 0 parts.
      The store has 1 image under 1 name, and 0 other files.

      """,
  }
}

test "a part that's in a range can't be listed again" with scenarios {
  catalog = "number,title\n1987.12.3a-c,Cup\n1987.12.4,Jug\n1987.012.003B,Saucer\n"
  paths: List<Str> = ["1987.12.4.jpg"]
  expect run_survey("", catalog, paths)
    == refusal("catalog.csv: line 4: 1987.12.3b is already on line 2")
}

test "without a catalog and a store, there's no report" with scenarios {
  with_store(five_entries, ["notes.txt"], () => {
    write_file("bad.csv", "number\n1987.12\n")
    expect run_command("x store") == refusal("x: no such file or folder")
    expect run_command("catalog.csv x") == refusal("x: no such file or folder")
    expect run_command("bad.csv store")
      == refusal("bad.csv: line 2: \"1987.12\" isn't a number like 1987.12.3 or 1987.12.3a")
    expect run_command("catalog.csv").exit_code == 2
  })
}

test "a survey that couldn't read a folder says so, and exits with 1" with scenarios {
  with_store(five_entries, ["locked/1987.12.1.jpg"], () => {
    main_host().edit_disk(disk => { disk.denied = ["store/locked"] })
    outcome = run_command("catalog.csv store")
    expect (outcome.exit_code, outcome.stderr) == (1, "")
    expect outcome.stdout.contains(
      "Not counted (1)\n  locked: couldn't be read: access is denied\n"
    )
    expect outcome.stdout.ends_with(
      "INCOMPLETE: 1 path couldn't be read, so photographs may have been missed.\n"
    )
  })
}

test "whichever file call fails, only a whole report exits with 0" with scenarios {
  paths: List<Str> = ["1987.12.1.jpg", "1987/12/3a.jpg", "web/1987.12.10.jpg", "notes.txt"]
  with_store(five_entries, paths, () => {
    command = each("catalog.csv store", "--csv catalog.csv store")
    whole = run_command(command)
    failing_call = each(0..40)
    main_host().edit_disk(disk => { disk.failing_calls = [failing_call] })
    outcome = run_command(command)
    if failing_call == 39 { expect outcome == whole }  // The survey makes fewer calls than that.
    match outcome.exit_code {
      0 => expect outcome == whole
      1 => expect outcome.stdout.contains("couldn't be read: ")
        and (outcome.stdout + outcome.stderr).contains("INCOMPLETE: 1 path")
      else => expect (outcome.exit_code, outcome.stdout) == (2, "")
    }
  })
}
