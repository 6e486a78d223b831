// What has to hold of any drawn game. These tests use none of the model's rules, so they can catch
// a mistake that the model shares with the program. Most compare two games that should come out
// alike.
import ./analysis { analyze }
import ./attempts { follow }
import ./games {
  FewLogs, FewMoves, FewPuzzles, FewTries, Goal, Ignored, Input, Name, Rooms, Seconds, ShortLog,
  last, play, puzzle_of, puzzles_of, report_on, word_for,
}
import ./puzzles { Puzzle }
import ./report { LogReport, Row, describe }
import ./scripts { session_of }

fn all_rows(log: LogReport) -> List<Row> {
  (log.playthrough + log.branches.flat_map(branch => branch.rows)).sorted_by(row => row.line)
}

test "a win is never held against the tester" (
  inputs: List<(Input, Seconds)>,
  min_tries: FewTries,
) {
  game = play(inputs)
  actual = game.report(false, min_tries)
  for win in game.wins() {
    for spell in actual.spells {
      if spell.first_line <= win <= spell.last_line {
        expect spell.last_line == win and spell.ending?.line == win
      }
    }

    if win == last(game.moves()) {
      expect actual.spells.all(spell => spell.ending is not none)
      expect actual.scenes.all(scene => scene.unsolved_spells == 0)
    }
  }

  expect actual.scenes.sum(scene => scene.failed_tries) <= game.moves().size - game.wins().size
  expect actual.scenes.sum(scene => scene.back_outs)
    <= actual.branches.count(branch => branch.rows.all(row => not game.wins().has(row.line)))
}

test "undoing a move just before leaving it changes what no move came to" (
  inputs: ShortLog,
  room: Name,
  slot: Name,
) {
  move = each(Input.look, Input.go(room), Input.lose)
  exit = each(Input.restart, Input.restart_in(room), Input.restore(slot))
  left = play(inputs + [(move, 1), (exit, 1)]).report(false, 1)
  undone = play(inputs + [(move, 1), (:undo, 1), (exit, 1)]).report(false, 1)
  expect all_rows(undone).map(row => (row.outcome, row.discoveries))
    == all_rows(left).map(row => (row.outcome, row.discoveries))
}

// What each of the drawn moves discovered, in the order that they were made.
fn stars_of(script: [Text]) -> List<List<Text>> {
  log = describe("log", analyze(session_of(script.map(line => line[..])), 1))
  moves = all_rows(log).filter(row => row.kind is :move and row.text != "look")
  moves.map(row => row.discoveries.map(fact => word_for(fact)).sorted())
}

test "looking around in the wrong game changes no star" (
  earlier: ShortLog,
  later: ShortLog,
  looks: FewMoves,
) {
  // With two restarts, no later undo takes back the one that leaves the visit.
  script = play(earlier + [(:restart, 1), (:restart, 1)] + later).script(false)
  state = "b +a +b !a !b"
  visit = ["{each("restore wrong", "restart")}: {state}"] + List.filled(looks, "look: {state}")
  at = earlier.size + 1
  expect stars_of(script[..at] + visit + script[at..]) == stars_of(script)
}

// No opening has the autosave's state, but moves can lead to all that it holds.
test "what an autosave held makes no difference if the tester only looks at it" (
  inputs: ShortLog,
  looks: FewMoves,
) {
  game = ["restart: a"] + play(inputs).script(true)[1..]
  reports = ["b +a +b +c !a !b !c", "elsewhere"].map(state => {
    script = ["start: {state}"] + List.filled(looks, "look: {state}") + game
    log = describe("log", analyze(session_of(script.map(line => line[..])), 1))

    // A row lists its discoveries in the order that the log first named them.
    rows = all_rows(log)[looks + 1..]
      .map(row => Row { ..row, discoveries: row.discoveries.sorted_by(fact => word_for(fact)) })
    (rows, log.spells.map(spell => (spell.first_line, spell.ending?.line)))
  })

  expect reports[0] == reports[1]
}

// The game says whether the undo is one that takes the restore or restart back.
test "a restore or a restart that's taken back might as well not have happened" (
  earlier: ShortLog,
  later: ShortLog,
  room: Name,
  looks: FewMoves,
) {
  jump = each(Input.restart, Input.restart_in(room), Input.restore(room))
  away = [jump] + List.filled(looks, Input.look) + List.filled(looks, Input.undo) + [:undo_jump]
  rest = later.filter(((input, _)) => input is not :undo_jump)
  game = play(earlier + away.map(input => (input, 1)) + rest)
  last_line = earlier.size + 1
  if not game.at(last_line + away.size).is_take_back { return }

  left = game.report(false, 1)
  stayed = play(earlier + rest).report(false, 1)
  expect left.playthrough.map(row => row.line).filter(line => line <= last_line)
    == stayed.playthrough.map(row => row.line).filter(line => line <= last_line)
  expect left.playthrough.map(row => row.room) == stayed.playthrough.map(row => row.room)
  for index, row in all_rows(stayed).filter(each => each.line <= last_line) {
    same = all_rows(left)[index]
    expect (same.outcome, same.discoveries) == (row.outcome, row.discoveries)
  }
}

test "a puzzle has the same figures alone as among others" (logs: FewLogs, drawn: FewPuzzles) {
  games = logs.map(inputs => play(inputs))
  together = report_on(games, puzzles_of(drawn))
  for puzzle in puzzles_of(drawn) {
    expect together.filter(each => each.name == puzzle.name) == report_on(games, [puzzle])
  }
}

test "a puzzle that's everywhere and never solved has each failed try, and no more time than the log" (
  inputs: List<(Input, Seconds)>,
) {
  game = play(inputs)
  log = game.report(false, 1)
  puzzle = Puzzle { name: "All", rooms: ["a", "b", "c", "a"], goal: :flag("impossible") }
  actual = report_on([game], [puzzle])[0]
  expect actual.failed_tries == all_rows(log).count(row => row.outcome.is_failed_try)
  expect actual.tries.sum(tried => tried.times) == actual.failed_tries
  expect actual.effort_ms <= log.effort_ms
  if game.wins().is_empty() { expect actual.effort_ms == log.effort_ms }
}

test "ignoring commands changes no other move, no spell's lines and no puzzle's status or time" (
  inputs: List<(Input, Seconds)>,
  ignored: Ignored,
  min_tries: FewTries,
  rooms: Rooms,
  goal: Goal,
) {
  (plain, quiet) = (play(inputs), play(inputs, ignored: ignored))
  (before, after) = (plain.report(false, min_tries), quiet.report(false, min_tries))
  expect all_rows(after).map(row => if row.outcome is :ignored {
    Row { ..row, outcome: :no_change, continues_run: false }
  } else {
    row
  }) == all_rows(before)

  expect before.spells
      .map(spell => (spell.first_line, spell.last_line, spell.effort_ms))
      .filter(kept => after.spells.any(spell => spell.first_line == kept.0))
    == after.spells.map(spell => (spell.first_line, spell.last_line, spell.effort_ms))

  puzzle = puzzle_of("Door", rooms, goal)
  (was, now) = (follow(plain.analysis(false, 1), puzzle), follow(quiet.analysis(false, 1), puzzle))
  expect (now.status, now.closing, now.effort) == (was.status, was.closing, was.effort)
}
