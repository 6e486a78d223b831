import ./history { Move }

// Starts in situation 0, and makes a move to each of the others.
fn after_moves(situations: [SituationId]) -> History {
  var history = History.new(0, 1)
  for index, situation in situations {
    replay(edit history, :move(Move { command: "go" }), situation, index + 2)
  }

  history
}

fn surviving_after_undo(situations: [SituationId], recorded: SituationId?) -> List<Size> {
  var history = after_moves(situations)
  replay(edit history, :undo, recorded, 9)
  history.surviving()
}

test "an undo goes back one move, or to the nearest point in the recorded situation" {
  expect surviving_after_undo([1, 2], none) == [0, 1]
  expect surviving_after_undo([1, 1], 1) == [0, 1]
  expect surviving_after_undo([1, 0, 2, 2], 0) == [0, 1, 2]
  expect surviving_after_undo([1, 2], 3) fails Problem.undo_leads_nowhere
}

test "an undo that the game refused changes nothing, even at the end of a circle" {
  expect surviving_after_undo([], none) == [0]
  expect surviving_after_undo([], 0) == [0]
  expect surviving_after_undo([1, 2, 1], 1) == [0, 1, 2, 3]
}

test "a save from before the log can be restored again, and an undo with no state leaves it" {
  var history = after_moves([1])
  expect replay(edit history, :restore("old"), none, 3) fails Problem.unknown_slot("old")
  replay(edit history, :restore("old"), 7, 3)
  replay(edit history, :undo, none, 4)
  expect history.surviving() == [0, 2]
  replay(edit history, :restart, none, 5)
  replay(edit history, :restore("old"), none, 6)
  expect history.surviving() == [0, 2]
}

test "a restart returns to the start, unless the game opens differently" {
  var history = after_moves([1])
  replay(edit history, :restart, 0, 3)
  expect history.surviving() == [0]
  replay(edit history, :restart, 5, 4)
  expect history.surviving() == [0, 2]
}

test "a save or a restore that contradicts the log is refused" {
  var history = after_moves([1])
  replay(edit history, :save("a"), 1, 3)
  expect replay(
    edit history,
    each(Action.restore("a"), Action.save("b")),
    2,
    4,
  ) fails Problem.contradicts(2)
}

test "an undo that could be of moves doesn't take back the restore" {
  var history = after_moves([1, 2])
  replay(edit history, :save("a"), none, 4)
  replay(edit history, :move(Move { command: "back" }), 1, 5)
  replay(edit history, :restore("a"), none, 6)
  expect not replay(edit history, :undo, 1, 7)
  expect history.surviving() == [0, 1]
}

test "only the latest restore or restart can be taken back, and slots keep what they hold" {
  var history = after_moves([1])
  replay(edit history, :restore("old"), 7, 3)
  replay(edit history, :restart, none, 4)
  replay(edit history, :save("a"), none, 5)
  expect replay(edit history, :undo, 7, 6)
  expect history.surviving() == [0, 2] and history.slots.get("a") == 0
  expect replay(edit history, :undo, 1, 7) fails Problem.undo_leads_nowhere
}
