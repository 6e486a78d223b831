// When a puzzle is reached, solved or skipped in a log, and what it's given until then.
import server/scenarios
import /src/scripts { door, log_of }
import ./tool { printed, printed_json, run, run_on, run_puzzles }

const bell = `{"name":"Bell","rooms":["Porch"],"goal":{"flag":"rung"}}`

test "a log reaches a puzzle only by a move in or into its rooms, or by ending there"
    with scenarios {
  expected = """
    == Puzzles

        Puzzle  Time  Failed tries  Unsolved  Solved  Bypassed  Skipped  Unreached
        Door     40s             2         2       1         0        0          2

    == Door

        monday  20s  1 failed try    solved on line 3 by > pry door
        peek    20s  1 failed try    unsolved
        quit     0s  0 failed tries  unsolved

        1×  > knock  Porch  in 1 log
        1×  > look   Porch  in 1 log

    """
  logs = [
    ("monday", log_of(["start: Porch", "knock: Porch", "pry door: Hall", "up: Attic", "save y"])),
    ("tuesday", log_of(["start: Porch", "restore y: Attic", "pray: Attic !blessed =won"])),
    ("slip", log_of(["start: Jetty", "restore old: Porch", "undo: Jetty", "east: Beach"])),
    ("peek", log_of(["start: Porch", "look: Porch", "restore y: Attic", "east: Loft"])),
    ("quit", log_of(["start: Jetty", "restore old: Porch"])),
  ]
  into_hall = door.replace(`"flag":"open"`, `"room":"Hall"`)
  expect run_puzzles(into_hall, logs) == printed(expected)
}

test "a skipped puzzle keeps its time, and an unreached one in the same room has none"
    with scenarios {
  log = log_of(["start: Porch", "25 restore old: Attic !open", "east: Loft !open"])
  expected = """
    == Puzzles

        Puzzle  Time  Failed tries  Unsolved  Solved  Bypassed  Skipped  Unreached
        Door     25s             0         0       0         0        1          0
        Bell      0s             0         0       0         0        0          1

    == Door

        log  25s  0 failed tries  skipped on line 2

    == Bell

        Not in any log: flag rung

    """
  expect run("--puzzles - log", [("log", log)], input: "{bell}\n{door}\n") == printed(expected)
}

test "a solution that's backed out of solves its puzzle, and is another's failed try"
    with scenarios {
  script = [
    "start: Porch", "save a", "knock: Porch", "pry: Porch !open", "restore a", "kick: Porch",
  ]
  expected = """
    == Puzzles

        Puzzle  Time  Failed tries  Unsolved  Solved  Bypassed  Skipped  Unreached
        Bell     50s             3         1       0         0        0          0
        Door     30s             1         0       1         0        0          0

    == Bell

        Not in any log: flag rung

        log  50s  3 failed tries  unsolved

        1×  > knock  Porch  in 1 log
        1×  > pry    Porch  in 1 log
        1×  > kick   Porch  in 1 log

    == Door

        log  30s  1 failed try  solved on line 4 by > pry

        1×  > knock  Porch  in 1 log

    """
  expect run_puzzles("{door}\n{bell}", [("log", log_of(script))]) == printed(expected)
  expect run_on(script).stdout.contains("> pry    Porch  backed out\n")
}

test "walking in alive solves a puzzle, after a death in the goal's room" with scenarios {
  dark = `{"name":"Dark","rooms":["Ledge"],"goal":{"room":"Cave"}}`
  script = [
    "start: Ledge",
    "north: Cave =lost",
    "look: Cave",
    "pray: Ledge",
    "light lamp: Ledge !lit",
    "north: Cave !lit",
  ]
  expected = """
    [\{"name":"Dark","effort_ms":30000,"failed_tries":1,
    "unsolved":0,"solved":1,"bypassed":0,"skipped":0,"unreached":0,"unseen":[],"logs":[
    \{"name":"log","status":"solved","effort_ms":30000,"failed_tries":1,"line":6,"command":"north"}],
    "tries":[\{"command":"north","room":"Ledge","times":1,"logs":1}]}]
    """
  expect run_puzzles(dark, [("log", log_of(script))], "--json") == printed_json(expected)
}

test "an autosave skips a puzzle only if the tester plays from that state" with scenarios {
  (start, look) = ("start: Attic +key !open", "look: Attic +key !open")
  (east, unlock) = ("east: Loft +key !open", "unlock door: Porch +key !open")
  expected = """
    == Puzzles

        Puzzle  Time  Failed tries  Unsolved  Solved  Bypassed  Skipped  Unreached
        Door     40s             1         0       2         0        2          0

    == Door

        restarted  30s  1 failed try    solved on line 6 by > unlock door
        restored   10s  0 failed tries  solved on line 3 by > unlock door
        played      0s  0 failed tries  skipped on line 1
        resumed     0s  0 failed tries  skipped on line 1

        1×  > knock  Porch  in 1 log

    """
  fresh_game = ["restart: Porch", "take key: Porch +key"]
  logs = [
    ("restarted", log_of([start, look] + fresh_game + ["knock: Porch +key", unlock])),
    ("restored", log_of([start, "restore early: Porch +key", unlock])),
    ("played", log_of([start, east] + fresh_game + [unlock])),
    ("resumed", log_of([start, look, "restore y: Attic +key !open", east])),
  ]
  expect run_puzzles(door, logs) == printed(expected)
}

test "a puzzle stays open past a wrong slot and a win, and a log named twice counts twice"
    with scenarios {
  script = [
    "start: Porch",
    "5 restore late: Hall !open",
    "50 look: Hall !open",
    "50 restart",
    "7 pray: Porch =won",
    "100 score: Porch",
    "100 restart",
    "11 knock: Porch",
    "13 pry door: Porch !open",
  ]
  expected = """
    == Puzzles

        Puzzle    Time  Failed tries  Unsolved  Solved  Bypassed  Skipped  Unreached
        Door    1m 12s             2         0       2         0        0          0

    == Door

        log  36s  1 failed try  solved on line 9 by > pry door
        log  36s  1 failed try  solved on line 9 by > pry door

        2×  > knock  Porch  in 2 logs

    """
  log = ("log", log_of(script))
  expect run_puzzles(door, [log, log]) == printed(expected)
}

test "a puzzle has the time of getting back from a death, up to --max-gap" with scenarios {
  idol = `{"name":"Idol","rooms":["Temple"],"goal":{"item":"idol"}}`
  script = [
    "start: Temple",
    "5 save a",
    "3600 take idol: Pit +idol =lost",
    "7 undo",
    "11 swap bag: Temple +idol",
    "13 undo",
    "17 jump: Pit =lost",
    "19 restore a",
    "23 swap bag: Temple +idol",
    "29 save a",
    "31 restart",
    "37 jump: Pit =lost",
  ]
  expected = """
    == Puzzles

        Puzzle    Time  Failed tries  Unsolved  Solved  Bypassed  Skipped  Unreached
        Idol    1m 23s             1         0       1         0        0          0

    == Idol

        log  1m 23s  1 failed try  solved on line 5 by > swap bag

        1×  > take idol  Temple  in 1 log

    """
  expect run_puzzles(idol, [("log", log_of(script))], "--max-gap 1m") == printed(expected)
}
