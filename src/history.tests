fn History.play(edit self) {
  cause = Cause.move(Move { command: "wait" })
  @grow(Point { parent: @here, situation: 0, cause, line_number: 0 })
}

test "an undone move doesn't survive, and the start can't be undone" {
  var history = History.new(0, 1)
  expect not history.undo()
  history.play()
  history.play()
  expect history.undo()
  history.play()
  expect history.surviving() == [0, 1, 3]
}

test "a restore returns to what the slot held at the time" {
  var history = History.new(0, 1)
  history.play()
  history.save("a")
  history.play()
  expect history.restore("a") and not history.restore("b")
  history.play()
  history.save("a")
  expect history.surviving() == [0, 1, 3]
  history.restart()
  expect history.surviving() == [0]
  expect history.restore("a") and history.surviving() == [0, 1, 3]
}

test "a save brings back a move that was undone after it" {
  var history = History.new(0, 1)
  history.play()
  history.save("a")
  expect history.undo() and history.restore("a")
  expect history.surviving() == [0, 1]
}
