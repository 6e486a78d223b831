// Runs the real main on a simulated machine, for the tests in this folder and in main.tests. Each
// run gets a new machine, which has only the files that it's given.
import server/scenarios { CommandResult, run_command, write_file }
import /src/main
import /src/scripts { log_of }

// A name, and what the file holds.
pub type File = (Str, Text)

pub fn with_files(files: [File], scene: fn()) {
  scenarios.run(main.main, autostart: false, () => {
    for (name, contents) in files { write_file(name, contents) }
    scene()
  })
}

pub fn run(arguments: Str, files: [File] = [], input: Str = "") -> CommandResult {
  var result = CommandResult {}
  with_files(files, () => { result = run_command(arguments, input: input) })
  result
}

// Runs the tool on one log, whose name is "log".
pub fn run_on(script: [Str], options: Str = "") -> CommandResult {
  run("{options} log", [("log", log_of(script))])
}

// Runs the tool with a file of puzzles, on each of these logs in order.
pub fn run_puzzles(listed: Str, logs: [File], options: Str = "") -> CommandResult {
  names = logs.map(((name, _)) => name).join(" ")
  run("--puzzles puzzles {options} {names}", [("puzzles", copy listed)] + logs)
}

// A run that succeeded, printed just this, and had no complaint.
pub fn printed(report: Str) -> CommandResult { CommandResult { stdout: report } }

// JSON is printed on one line, but a test may spread it over several.
pub fn printed_json(lines: Str) -> CommandResult { printed(lines.replace("\n", "") + "\n") }
