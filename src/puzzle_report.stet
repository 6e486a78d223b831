// What the writers are told about their puzzles, over all the logs.
import json { Json }
import ./analysis { Analysis }
import ./attempts { Status, follow, is_try_at, status_of, time_on }
import ./puzzles { Puzzle }
import ./session { Milliseconds }
import ./situations { Fact }
import ./tries { CommonTry, Try, number_keys }

// How a puzzle went in one log.
pub data LogRow {
  name: Text,
  status: Status,
  effort_ms: Milliseconds,
  failed_tries: Size,
  line: Int?,      // the one that solved or skipped it
  command: Text?,  // the one that solved it
}

// All that's kept of one log for one puzzle. `unseen` is what no state in that log has.
pub data Finding { row: LogRow, tries: List<Try>, unseen: Set<Fact> }

pub data PuzzleReport is Json {
  name: Text,
  effort_ms: Milliseconds,
  failed_tries: Size,
  unsolved: Size,
  solved: Size,
  bypassed: Size,
  skipped: Size,
  unreached: Size,
  unseen: List<Fact>,
  logs: List<LogRow>,
  tries: List<CommonTry>,
}

// Whether the finding has the puzzle's status, time and number of failed tries in the log.
spec fn shows_attempt(found: Finding, analysis: Analysis, puzzle: Puzzle) -> Bool {
  found.row.status == status_of(analysis, puzzle)
    and found.row.effort_ms == time_on(analysis, puzzle)
    and found.row.failed_tries == range_list(0, analysis.session.history.points.size)
      .count(id => is_try_at(analysis, puzzle, id))
    and found.tries.sum(tried => tried.times) == found.row.failed_tries
}

// Returns a finding for each puzzle, in order.
pub fn describe(name: Str, analysis: Analysis, puzzles: [Puzzle]) -> List<Finding> {
  claim result.size == puzzles.size
  claim every index, puzzle in puzzles { shows_attempt(result[index], analysis, puzzle) }

  // A puzzle's time in a log is never more than that log's effort.
  claim every found in result {
    found.row.effort_ms <= analysis.session.steps.sum(step => step.effort)
  }

  // What's found for a puzzle depends on no other.
  claim every index, puzzle in puzzles {
    identical(
      result[index],
      finding(name, analysis, number_keys(analysis.session, analysis.verdicts), puzzle),
    )
  }

  keys = number_keys(analysis.session, analysis.verdicts)
  puzzles.map(puzzle => finding(name, analysis, keys, puzzle))
}

fn finding(name: Str, analysis: Analysis, keys: [Size], puzzle: Puzzle) -> Finding {
  claim shows_attempt(result, analysis, puzzle)
  claim result.row.effort_ms <= analysis.session.steps.sum(step => step.effort)

  session = analysis.session
  attempt = follow(analysis, puzzle)
  row = LogRow {
    name,
    status: attempt.status,
    effort_ms: attempt.effort,
    failed_tries: attempt.tries.size,
    line: attempt.closing.map(id => analysis.line_of(id)),
    command: if attempt.closing is some(id) and session.history.points[id].cause is :move(move) {
      move.command
    } else {
      none
    },
  }

  unseen = named_by(puzzle).filter(fact => session.situations.id_of(fact) is none)
  Finding { row, tries: tries.join(session, attempt.tries, id => keys[id]), unseen }
}

// The puzzle's rooms, and then its goal.
fn named_by(puzzle: Puzzle) -> Set<Fact> {
  Set.of(puzzle.rooms.map(room => Fact.room(room)) + [puzzle.goal])
}

// `logs` has what `describe` returned for each log. The most troublesome puzzle comes first.
pub fn combine(puzzles: [Puzzle], logs: [List<Finding>]) -> List<PuzzleReport> {
  // Each puzzle has one report, which is made from its own findings and no others.
  claim result.size == puzzles.size
  claim every index, puzzle in puzzles { result.has(sum_up(puzzle, logs.map(log => log[index]))) }

  claim every index in 1..result.size {
    (above, below) = (result[index - 1], result[index])
    above.unsolved > below.unsolved
      or (above.unsolved == below.unsolved and above.effort_ms >= below.effort_ms)
  }

  var reports =
    List.filled_by(puzzles.size, index => sum_up(puzzles[index], logs.map(log => log[index])))
  reports.sort_by(report => (-report.unsolved, -report.effort_ms))
  reports
}

spec fn times_tried(findings: [Finding]) -> Int {
  findings.sum(found => found.tries.sum(tried => tried.times))
}

fn sum_up(puzzle: Puzzle, findings: [Finding]) -> PuzzleReport {
  claim result.name == puzzle.name
  claim result.effort_ms == findings.sum(found => found.row.effort_ms)
  claim result.failed_tries == findings.sum(found => found.row.failed_tries)
  claim result.tries.sum(tried => tried.times) == times_tried(findings)

  // Each log is counted under one status, and has a row unless that's unreached.
  claim result.unsolved + result.solved + result.bypassed + result.skipped + result.unreached
    == findings.size
  claim result.logs == findings.map(found => found.row).filter(row => row.status != :unreached)

  rows = findings.map(found => found.row)
  PuzzleReport {
    name: puzzle.name,
    effort_ms: rows.sum(row => row.effort_ms),
    failed_tries: rows.sum(row => row.failed_tries),
    unsolved: rows.count(row => row.status is :unsolved),
    solved: rows.count(row => row.status is :solved),
    bypassed: rows.count(row => row.status is :bypassed),
    skipped: rows.count(row => row.status is :skipped),
    unreached: rows.count(row => row.status is :unreached),
    unseen: named_by(puzzle).keys().filter(fact => findings.all(found => found.unseen.has(fact))),
    logs: rows.filter(row => row.status is not :unreached),
    tries: common_tries(findings),
  }
}

// Those in the most logs come first, then those typed most often, then those typed first.
fn common_tries(findings: [Finding]) -> List<CommonTry> {
  claim result.sum(total => total.times) == times_tried(findings)

  var totals = tries.join_logs(findings.flat_map(found => found.tries))
  totals.sort_by(total => (-total.logs, -total.times))
  totals
}
