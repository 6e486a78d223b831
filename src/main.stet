// The command: reads the logs that it's given, and prints a report on them.
import cli
import io
import json
import system
import ./analysis
import ./layout
import ./report
import ./session
import ./spells

type Logs = List<cli.FileOrDash> where it.size > 0, "name at least one log, or - for standard input"
type Gap = Duration where it > 0s, "must be more than 0s"

// Rebuilds test logs of a text adventure as trees, and shows where the testers got stuck.
data Options {
  logs: Logs,                      // a log in JSON Lines, or - for standard input
  scenes: Bool,                    // print only the most troublesome scenes
  json: Bool,                      // print JSON, for other programs
  min_tries: spells.MinTries = 3,  // how many failed tries make a spell
  max_gap: Gap?,                   // count a longer pause as only this long, such as 10m
}

Options is cli.Cli { logs as "LOG" }

const bad_log: u8 = 1
const unreadable: u8 = 2
const output_lost: u8 = 3

fn complain(exit_code: u8, message: Str) -> u8 {
  io.report(exit_code, "playthroughs: {system.unquoted_line(message)}")
}

fn read_log(file: cli.FileOrDash, options: Options) -> report.LogReport {
  source = io.reader_or_stdin(file.path()).read_all()
  played = session.read(source, options.max_gap.map(gap => Size(gap.ms())))
  report.describe(file.text(), analysis.analyze(played, options.min_tries))
}

fn render(whole: report.Report, options: Options) -> Text {
  if options.json {
    return (if options.scenes { json.encode(whole.scenes) } else { json.encode(whole) }) + "\n"
  }

  if options.scenes { layout.scenes_section(whole.scenes) } else { layout.whole_report(whole) }
}

fn main() -> u8 {
  options = cli.read<Options>("playthroughs") catch e { return cli.report(e) }
  var logs = List<report.LogReport>(), exit_code: u8 = 0
  for file in options.logs {
    logs.push(read_log(file, options)) catch e {
      exit_code = max(exit_code, match e {
        session.BadLine(bad) =>
          complain(bad_log, "{file.text()}:{bad.line_number}: {bad.problem.message()}")
        io.Error(reason) => complain(unreadable, "{reason}")
      })
    }
  }

  // A report that left out a log would mislead.
  if exit_code != 0 { return exit_code }

  output = render(report.combine(logs), options)
  io.with_stdout(add => add(output)) catch e {
    return complain(output_lost, "the output is incomplete: {e}")
  }

  0
}
