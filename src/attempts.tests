import ./analysis { analyze }
import ./scripts { session_of }

// The status, the line that solved or skipped it, the lines of the failed tries, and the seconds.
fn at_door(script: [Str]) -> (Status, Int?, List<Int>, Int) {
  found = analyze(session_of(script), 3)
  attempt = follow(found, Puzzle { name: "Door", rooms: ["Porch", "Porch"], goal: :flag("open") })
  lines = attempt.tries.map(id => found.line_of(id))
  (attempt.status, attempt.closing.map(id => found.line_of(id)), lines, attempt.effort / 1000)
}

test "a puzzle stays open through other discoveries, and counts only what's done in its rooms" {
  script = [
    "start: Porch",
    "1 knock: Porch",
    "2 e: Shed",
    "4 dig: Shed",
    "8 get: Shed +pebble",
    "16 w: Porch +pebble",
    "32 throw: Porch +pebble",
    "64 pry: Porch +pebble !open",
  ]
  expect at_door(script) == (:solved, 8, [2, 7], 1 + 2 + 32 + 64)
}

test "a puzzle that's solved on an abandoned branch stays solved" {
  script = ["start: Porch", "1 pry: Porch !open", "2 in: Hall !open", "4 restart", "8 kick: Porch"]
  expect at_door(script) == (:solved, 2, [], 1)
}

test "a solution counts even if it's backed out of, but one that's fatal is a failed try" {
  expect at_door(["start: Porch", "1 pry: Porch !open", "2 undo"]) == (:solved, 2, [], 1)
  expect at_door(["start: Porch", "1 bomb: Pit !open =lost", "2 n: Hall !open"])
    == (:unsolved, none, [2], 1)
}

test "getting back from a failed try counts once, but not what else is done there" {
  back = each("undo", "restore s", "restart")
  expect at_door(["start: Porch", "0 save s", "1 kick: Porch", "2 {back}"]).3 == 3
  script = [
    "start: Porch",
    "0 save s",
    "1 jump: Pit =lost",
    "2 look: Pit",
    "4 undo",
    "8 save t",
    "16 {back}",
  ]
  expect at_door(script) == (:unsolved, none, [3], 1 + 16)
}

test "time after a win counts again only on a path without it" {
  script = ["start: Porch", "1 pray: Porch =won", "2 score: Porch", "4 restart", "8 kick: Porch"]
  expect at_door(script) == (:bypassed, none, [5], 1 + 8)
}

test "the start skips a puzzle, and so does an opening that the tester played from" {
  expect at_door(["start: Porch !open", "kick: Porch !open"]) == (:skipped, 1, [], 0)
  opening = ["start: Porch", "1 kick: Porch", "2 {each("restore old", "restart")}: Hall !open"]
  expect at_door(opening) == (:skipped, 3, [2], 3)
  expect at_door(opening + ["4 restart"]) == (:unsolved, none, [2], 3)
}

test "a puzzle can be solved from afar, and is otherwise unreached, even by a winner" {
  expect at_door(["start: Jetty", "pull rope: Jetty !open"]) == (:solved, 2, [], 0)
  expect at_door(["start: Jetty", "sail: porch +open =won"]) == (:unreached, none, [], 0)
}

test "one move reaches a puzzle, even if it's undone or only leads there" {
  expect at_door(["start: Porch", "1 restore old: Attic"]) == (:unreached, none, [], 0)
  expect at_door(["start: Porch", "1 e: Shed", "2 undo", "4 restore old: Attic"])
    == (:unsolved, none, [2], 7)
  expect at_door(["start: Shed", "1 w: Porch", "2 undo"]) == (:unsolved, none, [], 2)
}

test "a puzzle that's skipped keeps its time, even if no move reached it" {
  expect at_door(["start: Porch", "1 restore old: Attic !open"]) == (:skipped, 2, [], 1)
}

test "a solution counts unless the puzzle was skipped on an earlier line" {
  (solving, skipping) = (["pry: Porch !open", "undo"], ["restore old: Hall !open", "save s"])
  expect at_door(["start: Porch"] + solving + skipping) == (:solved, 2, [], 10)
  expect at_door(["start: Porch"] + skipping + ["restart"] + solving) == (:skipped, 2, [], 10)
}
