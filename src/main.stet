// The command: reads the logs that it's given, and prints a report on them.
import cli
import io
import json
import system
import ./analysis { Analysis }
import ./ignoring { IgnoreList }
import ./layout
import ./puzzle_report
import ./puzzles
import ./refusals { BadLine }
import ./report
import ./session { Milliseconds, Session }
import ./spells

type Logs = List<cli.FileOrDash> where it.size > 0, "name at least one log, or - for standard input"
type Gap = Duration where it > 0s, "must be more than 0s"

// Rebuilds test logs of a text adventure as trees, and shows where the testers got stuck.
data Options {
  logs: Logs,                      // a log in JSON Lines, or - for standard input
  scenes: Bool,                    // print only the most troublesome scenes
  puzzles: cli.FileOrDash?,        // report on the puzzles in this file instead
  json: Bool,                      // print JSON, for other programs
  min_tries: spells.MinTries = 3,  // how many failed tries make a spell
  max_gap: Gap?,                   // count a longer pause as only this long, such as 10m
  ignore: ignoring.Words?,         // commands that aren't tries, such as 'look,x,i,*'
} where not scenes or puzzles is none, "--scenes can't be used with --puzzles"

Options is cli.Cli { logs as "LOG", ignore as "--ignore WORDS" }

const bad_input: u8 = 1
const unreadable: u8 = 2
const output_lost: u8 = 3

// The most effort that the logs may add up to. Every sum of time in a report is a part of that.
const max_hours = 1_000_000_000
const ms_per_hour = 3_600_000

fn complain(exit_code: u8, message: Str) -> u8 {
  io.report(exit_code, "playthroughs: {system.unquoted_line(message)}")
}

// A file was refused, and the complaint about it has been made.
type Refused { exit_code: u8 }

fn read_file<T: Owned>(file: cli.FileOrDash, parse: fn([u8]) -> T fails BadLine) -> T {
  parse(io.reader_or_stdin(file.path()).read_all()) catch e {
    exit_code = match e {
      BadLine(bad) =>
        complain(bad_input, "{file.text()}:{bad.line_number}: {bad.problem.message()}")
      io.Error(reason) => complain(unreadable, "{reason}")
    }

    fail Refused { exit_code }
  }
}

// Reads logs one at a time, and carries on past a bad one so that each is named.
type LogReader {
  max_gap: Milliseconds?,
  exit_code: u8 = 0,   // the worst of the logs that were refused
  total_ms: i128 = 0,  // Some 30,000 logs with bad clocks would overflow an Int.
}

fn LogReader.new(options: Options) -> LogReader {
  LogReader { max_gap: options.max_gap.map(gap => Size(gap.ms())) }
}

// Returns none for a log that's refused.
fn LogReader.read(edit self, file: cli.FileOrDash) -> Session? {
  played = read_file(file, source => session.read(source, @max_gap)) catch refused {
    @exit_code = max(@exit_code, refused.exit_code)
    return none
  }

  @total_ms += played.steps.sum(step => step.effort)
  played
}

// Returns an exit code. Unless that's 0, there can be no report, since it would leave out a log or
// have too much time.
fn LogReader.finish(self) -> u8 {
  if @exit_code != 0 { @exit_code } else { check_total_time(@total_ms) }
}

fn check_total_time(total_ms: i128) -> u8 {
  if total_ms <= max_hours * ms_per_hour { return 0 }
  complain(bad_input, "too much time: the logs add up to more than {max_hours.with_commas()} hours")
}

// Makes every complaint that a report on the logs would, and returns the exit code.
fn check_logs(options: Options) -> u8 {
  var reader = LogReader.new(options)
  for file in options.logs { _ = reader.read(file) }
  reader.finish()
}

fn analyze(take played: Session, options: Options) -> Analysis {
  ignored = options.ignore.map(words => IgnoreList.of(words)) else IgnoreList.empty()
  analysis.analyze(played, options.min_tries, ignored)
}

fn render(whole: report.Report, options: Options) -> Text {
  if options.json {
    return (if options.scenes { json.encode(whole.scenes) } else { json.encode(whole) }) + "\n"
  }

  if options.scenes { layout.scenes_section(whole.scenes) } else { layout.whole_report(whole) }
}

fn print(output: Str) -> u8 {
  io.with_stdout(add => add(output)) catch e {
    return complain(output_lost, "the output is incomplete: {e}")
  }

  0
}

fn report_on_logs(options: Options) -> u8 {
  var reader = LogReader.new(options)
  logs = options.logs.filter_map(
    file => report.describe(file.text(), analyze(try reader.read(file), options))
  )
  exit_code = reader.finish()
  if exit_code != 0 { return exit_code }

  print(render(report.combine(logs), options))
}

fn report_on_puzzles(puzzles_file: cli.FileOrDash, options: Options) -> u8 {
  listed = read_file(puzzles_file, source => puzzles.read(source)) catch refused {
    return max(refused.exit_code, check_logs(options))
  }

  var reader = LogReader.new(options)
  logs = options.logs.filter_map(
    file => puzzle_report.describe(file.text(), analyze(try reader.read(file), options), listed)
  )
  exit_code = reader.finish()
  if exit_code != 0 { return exit_code }

  ranked = puzzle_report.combine(listed, logs)
  print(if options.json { json.encode(ranked) + "\n" } else { layout.puzzles_report(ranked) })
}

fn main() -> u8 {
  options = cli.read<Options>("playthroughs") catch e { return cli.report(e) }
  if options.puzzles is some(file) {
    report_on_puzzles(file, options)
  } else {
    report_on_logs(options)
  }
}
