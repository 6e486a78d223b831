import ./progress
import ./scripts { session_of }

fn verdicts(script: [Str]) -> List<Verdict> {
  played = session_of(script)
  judge(played, progress.find(played), wins.has_won(played))
}

test "each outcome" {
  script = ["start: A", "e: B", "look: B", "w: A", "get: A +key", "e: B +key", "jump: Pit", "undo"]
  expect verdicts(script).map(verdict => verdict.outcome)
    == [:opening, :progress, :no_change, :circle, :progress, :old_ground, :backed_out]
}

test "of the outcomes, only no change is ever ignored" {
  script = [
    "start: A", "x: B", "x: B", "x: A", "x: A +key", "x: B +key", "x: Pit", "undo", "y: B +key",
    "x: B +key =lost", "x: B +key =won", "x: B +key",
  ]
  ignored = ignore(session_of(script).history.points, verdicts(script), IgnoreList.of("x"))
  expect ignored.map(verdict => verdict.outcome) == [
    :opening,
    :progress,
    :ignored,
    :circle,
    :progress,
    :old_ground,
    :backed_out,
    :no_change,
    :lost,
    :won,
    :after_win,
  ]
}

test "a circle points to the first time in that situation" {
  expect verdicts(["start: A", "e: B", "w: A", "e: B", "w: A"]).map(verdict => verdict.repeats)
    == [none, none, 0, 1, 0]
}

test "a situation from another branch isn't a circle" {
  expect verdicts(["start: A", "e: B", "e: C", "restart", "e: B"])[3]
    == Verdict { outcome: :old_ground, repeats: none }
}

test "after another opening, a first walk to where the log began isn't a circle" {
  (first, outcome) = each(("save s", Outcome.old_ground), ("undo", Outcome.progress))
  script = ["start: Gate", first, each("restart: Yard", "restore old: Yard"), "s: Gate", "n: Yard"]
  expect verdicts(script)[2..]
    == [Verdict { outcome, repeats: none }, Verdict { outcome: :circle, repeats: 1 }]
}
