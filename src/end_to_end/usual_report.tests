// The usual report, as text and as JSON, and the options that shape it.
import server/scenarios
import /src/scripts { gate, log_of }
import ./tool { printed, printed_json, run, run_on }

test "the report on a log" with scenarios {
  expected = """
    == log: 7 moves in 3m 00s

    Surviving playthrough: 3 moves
         1  (start)      Gate
         2  > push gate  Gate  no change
            └─ branch 1
            └─ branch 2
        10  > ring bell  Gate  ★ set open
        11  > north      Hall  ★ new room

    Abandoned branches: 2, taking 1m 00s

      Branch 1, from line 2: 1 move in 20s, undone on line 5
        4  > jump  Moat  backed out

      Branch 2, from line 2: 3 moves in 40s, left by restoring "a" on line 9
        6  > Push Gate  Gate  no change
        7  > west       Shed  ★ new room
        8  > east       Gate  in a circle, as on line 1

    Spells without progress: 1, taking 1m 00s

      Gate, lines 2 to 7: 3 failed tries in 1m 00s
        2×  > push gate  Gate
        1×  > jump       Gate
        Ended on line 7 by > west  ★ new room

    == Most troublesome scenes

        Scene  Time lost  Spells  Unsolved  Failed tries  Back-outs  Logs
        Gate      1m 20s       1         0             3          2     1

    """
  expect run_on(gate) == printed(expected)
}

test "the report on a log with a loss, restarts and a save from before it" with scenarios {
  script = [
    "start: Gate",
    "get key: Gate +key",
    "jump: Moat +key =lost",
    "restart: Yard",
    "open box: Yard",
    "OPEN  Box: Yard",
    "open box!: Yard",
    "restore old: Hall +key !open",
    "drop key: Hall !open",
    "open box: Hall !open",
  ]
  expected = """
    == log: 7 moves in 1m 30s

    Surviving playthrough: 2 moves
         1  (start)                                Gate
            └─ branch 1
            └─ branch 2
         8  (restore "old", from before this log)  Hall
         9  > drop key                             Hall
        10  > open box                             Hall  no change

    Abandoned branches: 2, taking 1m 10s

      Branch 1, from line 1: 2 moves in 30s, left by restarting on line 4
        2  > get key  Gate  ★ got key
        3  > jump     Moat  lost the game

      Branch 2, from line 1: 3 moves in 40s, left by restoring "old" on line 8
        4  (restart, with another opening)  Yard
        5  > open box                       Yard  no change
        6  > OPEN  Box                      Yard  no change
        7  > open box!                      Yard  no change

    Spells without progress: 1, taking 1m 00s

      Yard, lines 3 to 8: 4 failed tries in 1m 00s
        1×  > jump       Gate
        2×  > open box   Yard
        1×  > open box!  Yard
        Skipped on line 8 (restore "old", from before this log)

    == Most troublesome scenes

        Scene  Time lost  Spells  Unsolved  Failed tries  Back-outs  Logs
        Yard      1m 00s       1         0             4          1     1
        Gate         10s       0         0             0          1     1

    """
  expect run_on(script) == printed(expected)
}

test "a spell that no move ended says so" with scenarios {
  log = log_of(["start: A", "push: A", "restore old: B", "pull: B"])
  report = run("- --min-tries 1", input: log).stdout
  expect report.contains("Skipped on line 3 (restore \"old\", from before this log)\n")
  expect report.contains("Still stuck when the log ends.\n")
}

test "--scenes ranks the scenes of all the logs" with scenarios {
  expected = """
    == Most troublesome scenes

        Scene  Time lost  Spells  Unsolved  Failed tries  Back-outs  Logs
        Shed      5m 20s       1         1             3          0     1
        Gate      2m 40s       2         0             6          4     2

    """
  shed = ["start: Shed", "dig: Shed", "dig: Shed", "300 dig: Shed"]
  logs = [("gate", log_of(gate)), ("shed", log_of(shed))]
  expect run("--scenes gate shed gate", logs) == printed(expected)
  expect run("--scenes -", input: log_of(["start: A"]))
    == printed("== Most troublesome scenes: none\n")
}

test "scenes that tie for time lost are ranked by failed tries, back-outs and name" with scenarios {
  logs = [
    ("a", log_of(["start: Yard", "dig: Yard", "dig: Yard", "dig: Yard"])),
    ("b", log_of(["start: Cliff", "20 jump: Pit =lost", "undo"])),
    ("c", log_of(["start: Bridge", "20 jump: Pit =lost", "undo"])),
    ("d", log_of(["start: Well", "5 jump: Pit =lost", "undo", "5 dive: Pit =lost", "undo"])),
  ]
  expected = """
    [\{"room":"Yard","lost_ms":30000,"spells":1,"unsolved_spells":1,"failed_tries":3,"back_outs":0,"logs":1},
    \{"room":"Well","lost_ms":30000,"spells":0,"unsolved_spells":0,"failed_tries":0,"back_outs":2,"logs":1},
    \{"room":"Bridge","lost_ms":30000,"spells":0,"unsolved_spells":0,"failed_tries":0,"back_outs":1,"logs":1},
    \{"room":"Cliff","lost_ms":30000,"spells":0,"unsolved_spells":0,"failed_tries":0,"back_outs":1,"logs":1}]
    """
  expect run("--scenes --json b c d a", logs) == printed_json(expected)
}

test "--json gives the same report to other programs" with scenarios {
  scene = `{"room":"A","lost_ms":30000,"spells":1,"unsolved_spells":0,"failed_tries":1,"back_outs":1,"logs":1}`
  ending = `{"line":4,"kind":"move","text":"e","room":"B","outcome":"progress","discoveries":[{"room":"B"}],"branches":[]}`
  expected = """
    \{"logs":[\{"name":"-","moves":2,"effort_ms":30000,
    "playthrough":[
    \{"line":1,"kind":"start","text":"","room":"A","outcome":"opening",
    "discoveries":[\{"room":"A"}],"branches":[1]},{ending}],
    "branches":[\{"number":1,"fork_line":1,"exit":"undo","exit_line":3,"effort_ms":20000,"rows":[
    \{"line":2,"kind":"move","text":"x","room":"A","outcome":"no_change",
    "discoveries":[],"same_as_line":1,"branches":[]}]}],
    "spells":[\{"scene":"A","first_line":2,"last_line":4,"effort_ms":30000,
    "tries":[\{"command":"x","room":"A","times":1}],"ending":{ending}}],
    "scenes":[{scene}]}],"scenes":[{scene}]}
    """
  log = log_of(["start: A", "x: A", "undo", "e: B"])
  expect run("- --json --min-tries 1", input: log) == printed_json(expected)
  expect run("- --json --min-tries 1 --scenes", input: log) == printed_json("[{scene}]")
}

test "--min-tries sets how many failed tries make a spell" with scenarios {
  expect run_on(gate, "--min-tries 4").stdout.contains("Spells without progress: none\n")
  expect run_on(gate, "--min-tries 1").stdout
    .contains("Spells without progress: 2, taking 2m 50s\n")
}

test "--max-gap cuts long pauses short" with scenarios {
  expect run_on(gate, "--max-gap 20s").stdout.starts_with("== log: 7 moves in 1m 50s\n")
}

test "a log can't send control characters to the terminal" with scenarios {
  log = log_of(["start: A\u{1b}"] + ["x\u{1b}[2J: A\u{1b}"; 4] + ["go\u{1b}: B !\u{1b}"])
  outcome = run("-", input: log)
  expect outcome.exit_code == 0 and not outcome.stdout.contains("\u{1b}")
}
