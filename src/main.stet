// The command: reads the logs that it's given, and prints a report on them.
import cli
import io
import json
import system
import ./analysis { Analysis }
import ./ignoring { IgnoreList }
import ./layout
import ./puzzle_report { Finding }
import ./puzzles
import ./report
import ./session
import ./spells

type Logs = List<cli.FileOrDash> where it.size > 0, "name at least one log, or - for standard input"
type Gap = Duration where it > 0s, "must be more than 0s"

// Rebuilds test logs of a text adventure as trees, and shows where the testers got stuck.
data Options {
  logs: Logs,                      // a log in JSON Lines, or - for standard input
  scenes: Bool,                    // print only the most troublesome scenes
  puzzles: cli.FileOrDash?,        // report on the puzzles in this file instead
  json: Bool,                      // print JSON, for other programs
  min_tries: spells.MinTries = 3,  // how many failed tries make a spell
  max_gap: Gap?,                   // count a longer pause as only this long, such as 10m
  ignore: ignoring.Words?,         // commands that aren't tries, such as 'look,x,i,*'
} where not scenes or puzzles is none, "--scenes can't be used with --puzzles"

Options is cli.Cli { logs as "LOG", ignore as "--ignore WORDS" }

const bad_input: u8 = 1
const unreadable: u8 = 2
const output_lost: u8 = 3

// The most effort that the logs may add up to. Every sum of time in a report is a part of that.
const max_hours = 1_000_000_000
const ms_per_hour = 3_600_000

fn complain(exit_code: u8, message: Str) -> u8 {
  io.report(exit_code, "playthroughs: {system.unquoted_line(message)}")
}

fn refuse(file: cli.FileOrDash, line_number: Int, message: Str) -> u8 {
  complain(bad_input, "{file.text()}:{line_number}: {message}")
}

fn read_log(file: cli.FileOrDash, options: Options) -> Analysis {
  source = io.reader_or_stdin(file.path()).read_all()
  played = session.read(source, options.max_gap.map(gap => Size(gap.ms())))
  ignored = options.ignore.map(words => IgnoreList.of(words)) else IgnoreList.empty()
  analysis.analyze(played, options.min_tries, ignored)
}

// Passes on each good log with its name, complains of the others, and returns an exit code. Unless
// that's 0, there can be no report, since it would leave out a log or have too much time.
fn read_logs(options: Options, handle: fn(Str, Analysis)) -> u8 {
  var exit_code: u8 = 0
  var total_ms: i128 = 0  // Some 30,000 logs with bad clocks would overflow an Int.
  for file in options.logs {
    found = read_log(file, options) catch e {
      exit_code = max(exit_code, match e {
        session.BadLine(bad) => refuse(file, bad.line_number, bad.problem.message())
        io.Error(reason) => complain(unreadable, "{reason}")
      })

      continue
    }

    total_ms += found.session.steps.sum(step => step.effort)
    handle(file.text(), found)
  }

  if exit_code != 0 or total_ms <= max_hours * ms_per_hour { return exit_code }
  complain(bad_input, "too much time: the logs add up to more than {max_hours.with_commas()} hours")
}

fn render(whole: report.Report, options: Options) -> Text {
  if options.json {
    return (if options.scenes { json.encode(whole.scenes) } else { json.encode(whole) }) + "\n"
  }

  if options.scenes { layout.scenes_section(whole.scenes) } else { layout.whole_report(whole) }
}

fn print(output: Str) -> u8 {
  io.with_stdout(add => add(output)) catch e {
    return complain(output_lost, "the output is incomplete: {e}")
  }

  0
}

fn report_on_logs(options: Options) -> u8 {
  var logs = List<report.LogReport>()
  exit_code = read_logs(options, (name, found) => logs.push(report.describe(name, found)))
  if exit_code != 0 { return exit_code }

  print(render(report.combine(logs), options))
}

fn report_on_puzzles(file: cli.FileOrDash, options: Options) -> u8 {
  listed = puzzles.read(io.reader_or_stdin(file.path()).read_all()) catch e {
    refusal = match e {
      puzzles.BadLine(bad) => refuse(file, bad.line_number, bad.problem.message())
      io.Error(reason) => complain(unreadable, "{reason}")
    }

    // Any bad logs are named too.
    return max(refusal, read_logs(options, (_, _) => {}))
  }

  var logs = List<List<Finding>>()
  exit_code =
    read_logs(options, (name, found) => logs.push(puzzle_report.describe(name, found, listed)))
  if exit_code != 0 { return exit_code }

  ranked = puzzle_report.combine(listed, logs)
  print(if options.json { json.encode(ranked) + "\n" } else { layout.puzzles_report(ranked) })
}

fn main() -> u8 {
  options = cli.read<Options>("playthroughs") catch e { return cli.report(e) }
  if options.puzzles is some(file) {
    report_on_puzzles(file, options)
  } else {
    report_on_logs(options)
  }
}
