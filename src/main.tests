// Runs the real main on a simulated machine. The tests that do so are in command/, by subject.
import server/scenarios { CommandResult, run_command, write_file }

pub const five_entries = """
  number,title
  1987.12.1,Sampler
  1987.12.3,Teapot
  1987.12.3a,Pot
  1987.12.3b,Lid
  1987.12.10,Jug
  """

// Runs the scene on a machine that has catalog.csv, rulings.csv and a store with these files.
pub fn with_store(catalog: Str, paths: [Str], rulings: Str = "", scene: fn()) {
  files: List<(Str, [u8])> = [("catalog.csv", catalog), ("rulings.csv", rulings)]
  scenarios.run(main, autostart: false, files: files, () => {
    for path in paths { write_file("store/{path}", "pixels") }
    scene()
  })
}

// Surveys such a store once, by the rulings if there are any.
pub fn run_survey(options: Str, catalog: Str, paths: [Str], rulings: Str = "") -> CommandResult {
  ruled = if rulings.is_empty() { "" } else { "--rulings rulings.csv" }
  var outcome = CommandResult {}
  with_store(catalog, paths, rulings, () => {
    outcome = run_command("{options} {ruled} catalog.csv store")
  })

  outcome
}

pub fn expect_report(catalog: Str, paths: [Str], report: Str) {
  expect run_survey("--views", catalog, paths) == CommandResult { stdout: "{report}\n" }
}

pub fn refusal(message: Str) -> CommandResult {
  CommandResult { exit_code: 2, stderr: "photosurvey: {message}\n" }
}
