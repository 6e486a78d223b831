import ./scripts { session_of }

// The lines of the moves that were progress.
fn progress_lines(script: [Str]) -> List<Int> {
  played = session_of(script)
  progress = find(played)
  var lines = List<Int>()
  for id, point in played.history.points {
    if point.is_move() and not progress.discoveries[id].is_empty() { lines.push(point.line_number) }
  }

  lines
}

test "a new room, possession or flag is progress, once" {
  script = ["start: A", "go: B", "get: B +key", "drop: B", "get: B +key", "ring: B +key !rung"]
  expect progress_lines(script) == [2, 3, 6]
}

test "walking in circles isn't progress, even with something new in hand" {
  expect progress_lines(["start: A", "e: B", "w: A", "get: A +key", "e: B +key", "w: A +key"])
    == [2, 4]
}

test "playing it all again after a restart isn't progress" {
  expect progress_lines(["start: A", "e: B", "e: C", "look: C", "restart", "e: B", "e: C", "e: D"])
    == [2, 3, 8]
}

test "a death isn't progress, however the tester backs out" {
  script = ["start: A", "save s", "e: B", "jump: Pit !dead", each("undo", "restore s", "restart")]
  expect progress_lines(script) == [3]
}

test "a discovery that was undone counts when it's made again" {
  expect progress_lines(["start: A", "e: B", "look: B", "undo", "undo", "e: B"]) == [6]
}

test "a move that won or was saved is progress, even if the tester then goes back" {
  expect progress_lines(["start: A", "pray: A !won", each("undo", "restart")]) == [2]
  expect progress_lines(["start: A", "e: B", "save s", each("undo", "restart")]) == [2]
}

test "what came with an outside save isn't credited to a move" {
  expect progress_lines(["start: A", "restore old: B +key", "look: B +key"]).is_empty()
}

test "what a death brought earns no star on its path, even after it has been left behind" {
  script = ["start: A", "jump: Hades !died =lost", "n: B", "s: Hades", "pray: Hades !died !freed"]
  found = find(session_of(script))
  expect found.discoveries.map(facts => facts.size) == [1, 0, 1, 0, 1]
}

test "another opening takes stars only if the tester saves, wins or changes something there" {
  opening = ["start: A", each("restore old: Z", "restart: Z"), "look: Z"]
  (there, is_taken) = each(
    ("wait: Z", false),
    ("jump: Z =lost", false),
    ("save s", true),
    ("pray: Z =won", true),
    ("n: A", true),
  )
  expect progress_lines(opening + [there, "undo", "restart", "e: Z"]).is_empty() == is_taken
}

test "a step in a wrong slot takes stars, even if both it and the restore are undone" {
  (typed, stars) = each(("look: Z", [2, 7]), ("n: Y", [2]))
  script = ["start: A", "e: B", "restore old: Z", typed, "undo", "undo: B", "e: Z"]
  expect progress_lines(script) == stars
}

test "the start takes stars only if the tester saves, wins or changes something there" {
  (there, is_taken) = each(
    ("wait: Z", false),
    ("jump: Z =lost", false),
    ("save s", true),
    ("pray: Z =won", true),
    ("n: Y", true),
  )
  script = ["start: Z", "look: Z", there, "undo", each("restore old: A", "restart: A"), "e: Z"]
  expect progress_lines(script).has(6) == not is_taken
}

test "coming back to the start later, or to exactly its state, gives it its stars" {
  (ending, stars) =
    each(("restart", List<Int>()), ("restore old: Z +key", []), ("restore old: Z", [3]))
  expect progress_lines(["start: Z +key", "restart: A", "get: A +key", "save s", ending]) == stars
}

test "walking in circles isn't progress, even over what an autosave held" {
  script = [
    "start: Z +lamp", "restart: A +lamp", "drop: A", "get: A +lamp", "e: Z +lamp", "w: A +lamp",
    "e: Z +lamp",
  ]
  expect progress_lines(script) == [5]
}
