// The report that --puzzles prints.
import server/scenarios
import /src/scripts { door, log_of }
import ./tool { File, printed, printed_json, run, run_puzzles }

test "--puzzles follows each puzzle across all the logs" with scenarios {
  beacon = `{"name":"Beacon","rooms":["Stairs","Lantern"],"goal":{"flag":"lit"}}`
  ada = [
    "start: Jetty",
    "take oar: Jetty +oar",
    "north: Porch +oar",
    "knock: Porch +oar",
    "knock: Porch +oar",
    "knock: Porch +oar",
    "20 Open Door: Porch +oar",
    "30 pry door: Porch +oar !open",
    "sing: Porch +oar !open",
    "in: Stairs +oar !open",
    "up: Lantern +oar !open",
    "light beacon: Lantern +oar !open !lit =won",
  ]
  ben = [
    "start: Jetty",
    "north: Porch",
    "open door: Porch",
    "kick door: Porch",
    "15 east: Shed",
    "60 dig: Shed",
    "take pebble: Shed +pebble",
    "west: Porch +pebble",
    "throw pebble: Porch +pebble",
    "restart",
    "take oar: Jetty +oar",
    "north: Porch +oar",
    "25 lever door: Porch +oar !open",
    "in: Stairs +oar !open",
    "up: Lantern +oar !open",
    "use lamp: Lantern +oar !open",
  ]
  cy = [
    "start: Jetty",
    "take oar: Jetty +oar",
    "north: Porch +oar",
    "40 pry door: Porch +oar !open",
  ]
  expected = """
    == Puzzles

        Puzzle    Time  Failed tries  Unsolved  Solved  Bypassed  Skipped  Unreached
        Beacon     40s             1         1       1         0        0          1
        Door    3m 20s             7         0       3         0        0          0

    == Beacon

        ada  20s  0 failed tries  solved on line 12 by > light beacon
        ben  20s  1 failed try    unsolved

        1×  > use lamp  Lantern  in 1 log

    == Door

        ada  1m 20s  4 failed tries  solved on line 8 by > pry door
        ben  1m 20s  3 failed tries  solved on line 13 by > lever door
        cy      40s  0 failed tries  solved on line 4 by > pry door

        2×  > Open Door     Porch  in 2 logs
        3×  > knock         Porch  in 1 log
        1×  > kick door     Porch  in 1 log
        1×  > throw pebble  Porch  in 1 log

    """
  logs = [("ada", log_of(ada)), ("ben", log_of(ben)), ("cy", log_of(cy))]
  expect run_puzzles("{door}\n{beacon}\n", logs) == printed(expected)
}

// Each of these ends the door another way.
fn five_logs() -> List<File> {
  [
    ("stuck", log_of(["start: Jetty", "north: Porch", "20 knock: Porch"])),
    (
      "window",
      log_of([
        "start: Jetty",
        "north: Porch",
        "knock: Porch",
        "15 climb window: Hall",
        "ring bell: Porch =won",
        "100 amusing: Porch",
        "100 undo",
      ]),
    ),
    (
      "old",
      log_of([
        "start: Jetty",
        "north: Porch",
        "5 knock: Porch",
        "7 restore late: Hall !open",
        "south: Porch !open",
        "sing: Porch !open",
      ]),
    ),
    ("afar", log_of(["start: Jetty", "pull rope: Jetty !open"])),
    ("shy", log_of(["start: Jetty", "swim: Jetty"])),
  ]
}

test "a puzzle is unsolved, bypassed, skipped, solved or unreached in each log" with scenarios {
  expected = """
    == Puzzles

        Puzzle  Time  Failed tries  Unsolved  Solved  Bypassed  Skipped  Unreached
        Door     57s             3         1       1         1        1          1

    == Door

        stuck   20s  1 failed try    unsolved
        window  25s  1 failed try    bypassed
        old     12s  1 failed try    skipped on line 4
        afar     0s  0 failed tries  solved on line 2 by > pull rope

        3×  > knock  Porch  in 3 logs

    """
  expect run_puzzles(door, five_logs()) == printed(expected)
}

test "--json gives the puzzles as a list" with scenarios {
  expected = """
    [\{"name":"Door","effort_ms":57000,"failed_tries":3,
    "unsolved":1,"solved":1,"bypassed":1,"skipped":1,"unreached":1,"unseen":[\{"room":"Prch"}],"logs":[
    \{"name":"stuck","status":"unsolved","effort_ms":20000,"failed_tries":1},
    \{"name":"window","status":"bypassed","effort_ms":25000,"failed_tries":1},
    \{"name":"old","status":"skipped","effort_ms":12000,"failed_tries":1,"line":4},
    \{"name":"afar","status":"solved","effort_ms":0,"failed_tries":0,"line":2,"command":"pull rope"}],
    "tries":[\{"command":"knock","room":"Porch","times":3,"logs":3}]}]
    """
  misspelled = door.replace(`"Porch"`, `"Porch","Prch"`)
  expect run_puzzles(misspelled, five_logs(), "--json") == printed_json(expected)
}

test "puzzles that share a room each count it, and names in no log are listed" with scenarios {
  listed = [
    `{"name":"Lamp","rooms":["Hall"],"goal":{"item":"lamp"}}`,
    "",
    `{"name":"Maze","rooms":["maze","maze"],"goal":{"room":"Vault"},"hint":"drop things"}`,
    `{"name":"Chest","rooms":["Hall"],"goal":{"item":"gold"}}`,
    `{"name":"Gate","rooms":["Hall"],"goal":{"room":"Maze"}}`,
    `{"name":"Clock","rooms":["Hall"],"goal":{"flag":"gold"}}`,
  ]
  script = [
    "start: Hall +lamp",
    "push gate: Hall +lamp",
    "20 open chest: Hall +lamp +gold",
    "30 pull gate: Hall +lamp +gold",
    "40 bribe guard: Maze +lamp",
  ]
  expected = """
    == Puzzles

        Puzzle    Time  Failed tries  Unsolved  Solved  Bypassed  Skipped  Unreached
        Clock   1m 40s             2         1       0         0        0          0
        Gate    1m 40s             2         0       1         0        0          0
        Chest      30s             1         0       1         0        0          0
        Lamp        0s             0         0       0         0        1          0
        Maze        0s             0         0       0         0        0          1

    == Clock

        Not in any log: flag gold

        log  1m 40s  2 failed tries  unsolved

        1×  > push gate  Hall  in 1 log
        1×  > pull gate  Hall  in 1 log

    == Gate

        log  1m 40s  2 failed tries  solved on line 5 by > bribe guard

        1×  > push gate  Hall  in 1 log
        1×  > pull gate  Hall  in 1 log

    == Chest

        log  30s  1 failed try  solved on line 3 by > open chest

        1×  > push gate  Hall  in 1 log

    == Lamp

        log  0s  0 failed tries  skipped on line 1

    == Maze

        Not in any log: room maze, room Vault

    """
  expect run_puzzles("\u{feff}" + listed.join("\n"), [("log", log_of(script))], "--min-tries 9")
    == printed(expected)
}

test "neither a puzzle nor its tries can send control characters to the terminal" with scenarios {
  puzzle = `{"name":"D\u001b","rooms":["A\u001b","Z\u001b"],"goal":{"flag":"\u001b"}}`
  log = log_of(["start: A\u{1b}", "x\u{1b}[2J: A\u{1b}", "go\u{1b}: B !\u{1b}"])
  outcome = run("--puzzles - log", [("log", log)], input: puzzle)
  expect outcome.exit_code == 0 and not outcome.stdout.contains("\u{1b}")
  expect outcome.stdout.count("\u{fffd}") == 6
}
