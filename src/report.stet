// What the writers are told about their logs. It refers to points by their lines in a log.
part proofs/report

import json { Json }
import ./analysis { Analysis }
import ./branches { Branch, Exit, appearances }
import ./efforts { effort_on }
import ./history { Point, PointId, is_tree, path_from_start, start }
import ./outcomes { Outcome }
import ./scenes { Scene, lost_by_step, time_lost, time_lost_in }
import ./session { Milliseconds, Session }
import ./situations { Fact }
import ./spells { Spell }
import ./tries { Try }
import ./wins

pub type PointKind = start | move | restart | outside_save

pub data Row {
  line: Int,
  kind: PointKind,
  text: Text,  // a move's command, or an outside save's slot
  room: Text,  // where the tester was afterward
  outcome: Outcome,
  discoveries: List<Fact>,
  same_as_line: Int?,
  branches: List<Int>,          // the numbers of those that grow from here
  continues_run: Bool = false,  // it's ignored, and so was the event just before it in the log
}

Row is Json { skip continues_run }

pub data BranchReport {
  number: Int,
  fork_line: Int,
  exit: Exit,
  exit_line: Int,
  effort_ms: Milliseconds,
  rows: List<Row>,
}

pub data SpellReport {
  scene: Text,
  first_line: Int,
  last_line: Int,
  effort_ms: Milliseconds,
  tries: List<Try>,
  ending: Row?,
}

pub data LogReport {
  name: Text,
  moves: Int,
  effort_ms: Milliseconds,
  playthrough: List<Row>,
  branches: List<BranchReport>,
  spells: List<SpellReport>,
  scenes: List<Scene>,
}

pub data Report is Json { logs: List<LogReport>, scenes: List<Scene> }

pub fn combine(take logs: List<LogReport>) -> Report {
  claim time_lost(result.scenes) == (old logs).sum(log => time_lost(log.scenes))
  claim identical(result.logs, old logs)

  // Each room has what it lost in all the logs, and more comes before less.
  claim every scene in result.scenes {
    scene.lost_ms == time_lost_in((old logs).flat_map(log => log.scenes), scene.room)
  }

  claim every index in 1..result.scenes.size {
    result.scenes[index - 1].lost_ms >= result.scenes[index].lost_ms
  }

  proof time_lost_in_all(logs)
  ranking = scenes.ranked(logs.flat_map(log => log.scenes))
  Report { logs, scenes: ranking }
}

spec fn rows_for(rows: [Row], line: Int) -> Int { rows.count(row => row.line == line) }

// Whether the rows are those of these points, in order.
spec fn are_rows_of(points: [Point], rows: [Row], ids: [Int]) -> Bool {
  rows.size == ids.size
    and every index, id in ids { points.get(id)?.line_number == rows[index].line }
}

// Whether the report has the branch's fork, its rows and its time.
spec fn shows_branch(points: [Point], report: BranchReport, branch: Branch) -> Bool {
  points.get(branch.fork)?.line_number == report.fork_line
    and are_rows_of(points, report.rows, branch.points)
    and report.effort_ms == branch.effort
}

// Whether the report has the spell's lines, its time and its ending.
spec fn shows_spell(session: Session, report: SpellReport, spell: Spell) -> Bool {
  session.steps.get(spell.first_step)?.line_number == report.first_line
    and session.steps.get(spell.end_step - 1)?.line_number == report.last_line
    and report.effort_ms == spell.effort
    and report.ending?.line
      == if spell.ending is some(id) { session.history.points.get(id)?.line_number } else { none }
}

pub fn describe(name: Str, analysis: Analysis) -> LogReport {
  spec steps = analysis.session.steps
  spec played = analysis.session.history.played()
  spec to_win = wins.leads_to_win(analysis.session)

  claim are_rows_of(analysis.session.history.points, result.playthrough, played)

  // No move is lost: each has one row, either in the playthrough or in a branch.
  claim every step in steps {
    if step.action is :move(_) {
      rows_for(result.playthrough, step.line_number)
          + result.branches.sum(branch => rows_for(branch.rows, step.line_number))
        == 1
    }
  }

  // All the time counts as effort, and what isn't the playthrough's is in one branch.
  claim result.effort_ms == steps.sum(step => step.effort)
  claim result.effort_ms
    == effort_on(steps, played) + result.branches.sum(branch => branch.effort_ms)

  // Neither the spells nor the scenes come to more than that.
  claim result.spells.sum(spell => spell.effort_ms) <= result.effort_ms
  claim time_lost(result.scenes) <= result.effort_ms

  // The report has every branch and spell that was found, and all the time that the scenes lost.
  claim result.branches.size == analysis.branches.size
    and every index, branch in analysis.branches {
      shows_branch(analysis.session.history.points, result.branches[index], branch)
    }

  claim result.spells.size == analysis.spells.size and every index, spell in analysis.spells {
    shows_spell(analysis.session, result.spells[index], spell)
  }

  claim time_lost(result.scenes)
    == range_list(0, steps.size).sum(index => lost_by_step(analysis, to_win, index))

  history = analysis.session.history
  report = LogReport {
    name,
    moves: history.points.count(point => point.is_move()),
    effort_ms: analysis.session.steps.sum(step => step.effort),
    playthrough: history.surviving().map(id => row(analysis, id)),
    branches: List.filled_by(
      analysis.branches.size,
      index => describe_branch(analysis, index + 1, analysis.branches[index]),
    ),
    spells: analysis.spells.map(spell => describe_spell(analysis, spell)),
    scenes: scenes.ranked(scenes.of_log(analysis)),
  }

  proof branches_are_described(history.points, analysis.branches, report.branches)
  proof path_has_no_repeats(history.points, history.here)
  prove every step in steps {
    if step.action is :move(_) {
      rows_for(report.playthrough, step.line_number)
          + report.branches.sum(branch => rows_for(branch.rows, step.line_number))
        == 1
    }
  } by {
    rows_for_point(history.points, report.playthrough, played, step.destination)
  }

  report
}

fn describe_branch(analysis: Analysis, number: Int, branch: Branch) -> BranchReport {
  claim shows_branch(analysis.session.history.points, result, branch)

  BranchReport {
    number,
    fork_line: analysis.line_of(branch.fork),
    exit: branch.exit,
    exit_line: branch.exit_line,
    effort_ms: branch.effort,
    rows: branch.points.map(id => row(analysis, id)),
  }
}

fn describe_spell(analysis: Analysis, spell: Spell) -> SpellReport {
  claim shows_spell(analysis.session, result, spell)

  session = analysis.session
  SpellReport {
    scene: spell.scene,
    first_line: session.steps[spell.first_step].line_number,
    last_line: session.steps[spell.end_step - 1].line_number,
    effort_ms: spell.effort,
    tries: tries.join(session, spell.tries, id => tries.key_at(session, id)),
    ending: spell.ending.map(id => row(analysis, id)),
  }
}

fn row(analysis: Analysis, id: PointId) -> Row {
  claim analysis.session.history.points.get(id)?.line_number == result.line

  (kind, text) = match analysis.session.history.points[id].cause {
    :start => (PointKind.start, "")
    :move(move) => (PointKind.move, move.command)
    :restart => (PointKind.restart, "")
    :outside_save(slot) => (PointKind.outside_save, slot)
  }

  Row {
    line: analysis.line_of(id),
    kind,
    text,
    room: analysis.session.situation_at(id).room,
    outcome: analysis.verdicts[id].outcome,
    discoveries: analysis.progress.discoveries[id].map(
      fact => analysis.session.situations.facts[fact]
    ),
    same_as_line: analysis.verdicts[id].repeats.map(earlier => analysis.line_of(earlier)),
    branches: analysis.forks[id].map(index => index + 1),
    continues_run: continues_run(analysis, id),
  }
}

// This goes by steps and not by line numbers, since a blank line is no event.
fn continues_run(analysis: Analysis, id: PointId) -> Bool {
  point = analysis.session.history.points[id]
  if analysis.verdicts[id].outcome is not :ignored { return false }
  if analysis.verdicts[point.parent].outcome is not :ignored { return false }

  steps = analysis.session.steps
  earlier = steps.partition_point(step => step.line_number < point.line_number)
  steps[earlier - 1].action is :move(_)
}
