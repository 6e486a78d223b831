// These tests run the real main on a simulated machine.
import server/scenarios { CommandResult, run_command, start_command, write_file }
import ./scripts { door, log_of }

const gate: List<Text> = [
  "start: Gate",
  "push gate: Gate",
  "save a",
  "jump: Moat !dead",
  "undo",
  "Push Gate: Gate",
  "west: Shed",
  "east: Gate",
  "restore a",
  "90 ring bell: Gate !open",
  "north: Hall !open",
]

fn with_tool(scene: fn()) {
  scenarios.run(main, autostart: false, () => {
    write_file("gate", log_of(gate.map(line => line[..])))
    scene()
  })
}

test "the report on a log" with scenarios {
  expected = """
    == gate: 7 moves in 3m 00s

    Surviving playthrough: 3 moves
         1  (start)      Gate
         2  > push gate  Gate  no change
            └─ branch 1
            └─ branch 2
        10  > ring bell  Gate  ★ set open
        11  > north      Hall  ★ new room

    Abandoned branches: 2, taking 1m 00s

      Branch 1, from line 2: 1 move in 20s, undone on line 5
        4  > jump  Moat  backed out

      Branch 2, from line 2: 3 moves in 40s, left by restoring "a" on line 9
        6  > Push Gate  Gate  no change
        7  > west       Shed  ★ new room
        8  > east       Gate  in a circle, as on line 1

    Spells without progress: 1, taking 1m 00s

      Gate, lines 2 to 7: 3 failed tries in 1m 00s
        2×  > push gate  Gate
        1×  > jump       Gate
        Ended on line 7 by > west  ★ new room

    == Most troublesome scenes

        Scene  Time lost  Spells  Unsolved  Failed tries  Back-outs  Logs
        Gate      1m 20s       1         0             3          2     1

    """
  with_tool(() => {
    expect run_command("gate") == CommandResult { stdout: expected }
  })
}

test "the report on a log with a loss, restarts and a save from before it" with scenarios {
  script = [
    "start: Gate",
    "get key: Gate +key",
    "jump: Moat +key =lost",
    "restart: Yard",
    "open box: Yard",
    "OPEN  Box: Yard",
    "open box!: Yard",
    "restore old: Hall +key !open",
    "drop key: Hall !open",
    "open box: Hall !open",
  ]
  expected = """
    == log: 7 moves in 1m 30s

    Surviving playthrough: 2 moves
         1  (start)                                Gate
            └─ branch 1
            └─ branch 2
         8  (restore "old", from before this log)  Hall
         9  > drop key                             Hall
        10  > open box                             Hall  no change

    Abandoned branches: 2, taking 1m 10s

      Branch 1, from line 1: 2 moves in 30s, left by restarting on line 4
        2  > get key  Gate  ★ got key
        3  > jump     Moat  lost the game

      Branch 2, from line 1: 3 moves in 40s, left by restoring "old" on line 8
        4  (restart, with another opening)  Yard
        5  > open box                       Yard  no change
        6  > OPEN  Box                      Yard  no change
        7  > open box!                      Yard  no change

    Spells without progress: 1, taking 1m 00s

      Yard, lines 3 to 8: 4 failed tries in 1m 00s
        1×  > jump       Gate
        2×  > open box   Yard
        1×  > open box!  Yard
        Skipped on line 8 (restore "old", from before this log)

    == Most troublesome scenes

        Scene  Time lost  Spells  Unsolved  Failed tries  Back-outs  Logs
        Yard      1m 00s       1         0             4          1     1
        Gate         10s       0         0             0          1     1

    """
  with_tool(() => {
    write_file("log", log_of(script))
    expect run_command("log") == CommandResult { stdout: expected }
  })
}

test "--scenes ranks the scenes of all the logs" with scenarios {
  expected = """
    == Most troublesome scenes

        Scene  Time lost  Spells  Unsolved  Failed tries  Back-outs  Logs
        Shed      5m 20s       1         1             3          0     1
        Gate      2m 40s       2         0             6          4     2

    """
  with_tool(() => {
    write_file("shed", log_of(["start: Shed", "dig: Shed", "dig: Shed", "300 dig: Shed"]))
    expect run_command("--scenes gate shed gate") == CommandResult { stdout: expected }
    expect run_command("--scenes -", input: log_of(["start: A"])).stdout
      == "== Most troublesome scenes: none\n"
  })
}

test "--json gives the same report to other programs" with scenarios {
  scene = `{"room":"A","lost_ms":30000,"spells":1,"unsolved_spells":0,"failed_tries":1,"back_outs":1,"logs":1}`
  ending = `{"line":4,"kind":"move","text":"e","room":"B","outcome":"progress","discoveries":[{"room":"B"}],"branches":[]}`
  expected = """
    \{"logs":[\{"name":"-","moves":2,"effort_ms":30000,
    "playthrough":[
    \{"line":1,"kind":"start","text":"","room":"A","outcome":"opening",
    "discoveries":[\{"room":"A"}],"branches":[1]},{ending}],
    "branches":[\{"number":1,"fork_line":1,"exit":"undo","exit_line":3,"effort_ms":20000,"rows":[
    \{"line":2,"kind":"move","text":"x","room":"A","outcome":"no_change",
    "discoveries":[],"same_as_line":1,"branches":[]}]}],
    "spells":[\{"scene":"A","first_line":2,"last_line":4,"effort_ms":30000,
    "tries":[\{"command":"x","room":"A","times":1}],"ending":{ending}}],
    "scenes":[{scene}]}],"scenes":[{scene}]}
    """
  with_tool(() => {
    log = log_of(["start: A", "x: A", "undo", "e: B"])
    expect run_command("- --json --min-tries 1", input: log).stdout
      == expected.replace("\n", "") + "\n"
    expect run_command("- --json --min-tries 1 --scenes", input: log).stdout == "[{scene}]\n"
  })
}

test "--min-tries sets how many failed tries make a spell" with scenarios {
  with_tool(() => {
    expect run_command("gate --min-tries 4").stdout.contains("Spells without progress: none\n")
    expect run_command("gate --min-tries 1").stdout
      .contains("Spells without progress: 2, taking 2m 50s\n")
  })
}

test "a spell that no move ended says so" with scenarios {
  with_tool(() => {
    log = log_of(["start: A", "push: A", "restore old: B", "pull: B"])
    printed = run_command("- --min-tries 1", input: log).stdout
    expect printed.contains("Skipped on line 3 (restore \"old\", from before this log)\n")
    expect printed.contains("Still stuck when the log ends.\n")
  })
}

test "--max-gap cuts long pauses short" with scenarios {
  with_tool(() => {
    expect run_command("gate --max-gap 20s").stdout.starts_with("== gate: 7 moves in 1m 50s\n")
  })
}

test "a log can't send control characters to the terminal" with scenarios {
  with_tool(() => {
    log = log_of(["start: A\u{1b}"] + ["x\u{1b}[2J: A\u{1b}"; 4] + ["go\u{1b}: B !\u{1b}"])
    outcome = run_command("-", input: log)
    expect outcome.exit_code == 0 and not outcome.stdout.contains("\u{1b}")
  })
}

test "every bad log is named, and no report is printed" with scenarios {
  with_tool(() => {
    write_file("bad", log_of(["start: Gate", "restore a"]))
    message =
      "playthroughs: bad:2: this log hasn't saved \"a\", so restoring it needs a \"state\"\n"
    expect run_command("gate bad") == CommandResult { exit_code: 1, stderr: message }
    expect run_command("x bad") == CommandResult {
      exit_code: 2,
      stderr: "playthroughs: \"x\": no such file or folder\n" + message,
    }
  })
}

test "each fault in a log has its message" with scenarios {
  (script, message) = each(
    (["look: A"], `1: a log has to begin with a "start" event`),
    (["start: A", "look"], `2: this event needs a "state"`),
    (
      ["start: A", "start: A"],
      `2: only the first event can be a "start"; later ones are a "restart"`,
    ),
    (["start: A", "-1 undo"], "2: the time is earlier than on the line before"),
    (["start: A", "e: B", "save s: A"], "3: the state should be the same as on line 2"),
    (["start: A", "e: B", "undo: C"], "3: undoing moves can't lead to this state"),
    (
      ["start: A", "e: C", "restore old: B", "undo: A"],
      "4: undoing moves can't lead to this state",
    ),
  )
  with_tool(() => {
    expect run_command("-", input: log_of(script))
      == CommandResult { exit_code: 1, stderr: "playthroughs: -:{message}\n" }
  })
}

test "a wrong command line is refused" with scenarios {
  with_tool(() => {
    expect run_command(
      each("", "gate --max-gap 0s", "gate --min-tries 0", "gate --nonsense")
    ).exit_code == 2
    expect run_command("--help").stdout.contains("usage")
  })
}

test "a reader that goes away ends the tool with 141" with scenarios {
  with_tool(() => {
    process = start_command("gate")
    process.close_output()
    expect process.wait_for_exit(1m) == 141
  })
}

test "a bad file of puzzles is refused like a bad log" with scenarios {
  (listed, message) = each(
    (
      door
        + "\n\n"
        + `{"name":"Chest","rooms":["Hall"],"goal":{"item":"gold","flag":"chest_open"}}`,
      `3: a goal has to be exactly one "room", "item" or "flag"`,
    ),
    ("\n{door}\n{door}", "3: the puzzle on line 2 already has this name"),
    (door.replace("Door", ""), "1: a puzzle's name can't be empty"),
    (door.replace(`"Porch"`, ""), "1: a puzzle needs at least one room"),
    (`{"name":"Door"}`, `1: "rooms": is needed`),
    ("\n\n", "1: there are no puzzles"),
  )
  with_tool(() => {
    write_file("puzzles", listed)
    expect run_command("--puzzles puzzles gate")
      == CommandResult { exit_code: 1, stderr: "playthroughs: puzzles:{message}\n" }
  })
}

test "with --puzzles, every bad file is named, and no report is printed" with scenarios {
  bad_log = "playthroughs: bad:1: a log has to begin with a \"start\" event\n"
  no_puzzles = "playthroughs: bad:1: there are no puzzles\n"
  missing = "playthroughs: \"x\": no such file or folder\n"
  (arguments, exit_code, stderr) = each(
    ("puzzles gate bad", 1, bad_log),
    ("bad gate bad", 1, no_puzzles + bad_log),
    ("bad x", 2, no_puzzles + missing),
    ("x gate", 2, missing),
    ("x bad", 2, missing + bad_log),
  )
  with_tool(() => {
    write_file("puzzles", door)
    write_file("bad", "")
    expect run_command("--puzzles {arguments}") == CommandResult { exit_code, stderr }
  })
}

test "--puzzles can't be used with --scenes" with scenarios {
  with_tool(() => {
    write_file("puzzles", door)
    outcome = run_command("--puzzles puzzles --scenes gate")
    expect outcome.exit_code == 2 and outcome.stdout == ""
    expect outcome.stderr.contains("--scenes can't be used with --puzzles")
  })
}

test "ignored moves don't choose a spell's scene" with scenarios {
  script = [
    "start: Yard",
    "dig: Yard",
    "climb tree: Yard",
    "north: Porch",
    "knock: Porch",
    "look: Porch",
    "x door: Porch",
    "600 x mat: Porch",
    "south: Yard",
    "dig: Yard",
    "climb tree: Yard",
    "shout: Yard",
  ]
  expected = """
    == Most troublesome scenes

        Scene  Time lost  Spells  Unsolved  Failed tries  Back-outs  Logs
        Yard      2m 10s       1         1             5          0     1

    """
  with_tool(() => {
    write_file("log", log_of(script))
    expect run_command("--scenes --max-gap 1m --ignore look,x log")
      == CommandResult { stdout: expected }
  })
}

fn admirer_log() -> Text {
  log_of([
    "start: Jetty",
    "look: Jetty",
    "x me: Jetty",
    "i: Jetty",
    "take oar: Jetty +oar",
    "north: Porch +oar",
    "x door: Porch +oar",
    "open door: Porch +oar",
    "pry door: Porch +oar !open",
    "north: Hall +oar !open",
    "look: Hall +oar !open",
    "x portrait: Hall +oar !open",
    "90 * lovely portrait: Hall +oar !open",
    "x clock: Hall +oar !open",
    "up: Lantern +oar !open =won",
  ])
}

test "ignored moves aren't a puzzle's failed tries, but are still its time" with scenarios {
  di = [
    "start: Jetty",
    "x me: Jetty",
    "north: Porch",
    "x door: Porch",
    "open door: Porch",
    "look: Porch",
    "kick door: Porch",
    "i: Porch",
    "look: Porch",
    "unlock door: Porch",
  ]
  expected = """
    == Puzzles

        Puzzle    Time  Failed tries  Unsolved  Solved  Bypassed  Skipped  Unreached
        Door    1m 40s             4         1       1         0        0          0

    == Door

        cy     30s  1 failed try    solved on line 9 by > pry door
        di  1m 10s  3 failed tries  unsolved

        2×  > open door    Porch  in 2 logs
        1×  > kick door    Porch  in 1 log
        1×  > unlock door  Porch  in 1 log

    """
  with_tool(() => {
    write_file("puzzles", `{"name":"Door","rooms":["Porch"],"goal":{"flag":"open"}}`)
    write_file("cy", admirer_log())
    write_file("di", log_of(di))
    expect run_command("--puzzles puzzles --ignore 'look,x,i,*' cy di")
      == CommandResult { stdout: expected }
  })
}

test "--json gives each ignored move its own row" with scenarios {
  expected = """
    \{"logs":[\{"name":"log","moves":4,"effort_ms":40000,"playthrough":[
    \{"line":1,"kind":"start","text":"","room":"Porch","outcome":"opening",
    "discoveries":[\{"room":"Porch"}],"branches":[]},
    \{"line":2,"kind":"move","text":"look","room":"Porch","outcome":"ignored",
    "discoveries":[],"same_as_line":1,"branches":[]},
    \{"line":3,"kind":"move","text":"i","room":"Porch","outcome":"ignored",
    "discoveries":[],"same_as_line":1,"branches":[]},
    \{"line":4,"kind":"move","text":"knock","room":"Porch","outcome":"no_change",
    "discoveries":[],"same_as_line":1,"branches":[]},
    \{"line":5,"kind":"move","text":"north","room":"Hall","outcome":"progress",
    "discoveries":[\{"room":"Hall"}],"branches":[]}],
    "branches":[],"spells":[],"scenes":[]}],"scenes":[]}
    """
  with_tool(() => {
    write_file("log", log_of([
      "start: Porch", "look: Porch", "i: Porch", "knock: Porch", "north: Hall",
    ]))
    expect run_command("--json --ignore 'look,x,i,*' log")
      == CommandResult { stdout: expected.replace("\n", "") + "\n" }
  })
}

test "--ignore refuses an empty word, or one with a space in it" with scenarios {
  with_tool(() => {
    outcome = run_command("--ignore '{each("look,,i", "look under", "")}' gate")
    expect outcome.exit_code == 2 and outcome.stdout == "" and outcome.stderr.contains("--ignore")
  })
}

test "--ignore can name a dash" with scenarios {
  with_tool(() => {
    write_file("log", log_of(["start: A", "-- a typo: A"]))
    option = each("--ignore -", "--ignore look,-", "--ignore=-,look")
    expect run_command("{option} --json log").stdout.contains(`"outcome":"ignored"`)
  })
}

test "a tester who only looked around was never stuck" with scenarios {
  expected = """
    == log: 14 moves in 3m 40s

    Surviving playthrough: 14 moves
         1  (start)            Jetty
         2  (3 moves ignored)  Jetty
         5  > take oar         Jetty    ★ got oar
         6  > north            Porch    ★ new room
         7  (1 move ignored)   Porch
         8  > open door        Porch    no change
         9  > pry door         Porch    ★ set open
        10  > north            Hall     ★ new room
        11  (4 moves ignored)  Hall
        15  > up               Lantern  ★ new room

    Abandoned branches: none

    Spells without progress: none

    == Most troublesome scenes: none

    """
  with_tool(() => {
    write_file("log", admirer_log())
    expect run_command("--ignore 'look,x,i,*' log") == CommandResult { stdout: expected }
  })
}

test "--ignore reads the first word in any case, and leaves a star alone" with scenarios {
  script = [
    "start: Porch",
    "X door: Porch",
    "  look: Porch",
    "*typo: Porch",
    "xyzzy: Porch",
    "open door: Porch",
    "i: Porch",
    "in: Porch",
    "x rug: Porch +key",
  ]
  expected = """
    == log: 8 moves in 1m 20s

    Surviving playthrough: 8 moves
        1  (start)            Porch
        2  (3 moves ignored)  Porch
        5  > xyzzy            Porch  no change
        6  > open door        Porch  no change
        7  (1 move ignored)   Porch
        8  > in               Porch  no change
        9  > x rug            Porch  ★ got key

    Abandoned branches: none

    Spells without progress: 1, taking 1m 20s

      Porch, lines 2 to 9: 3 failed tries in 1m 20s
        1×  > xyzzy      Porch
        1×  > open door  Porch
        1×  > in         Porch
        Ended on line 9 by > x rug  ★ got key

    == Most troublesome scenes

        Scene  Time lost  Spells  Unsolved  Failed tries  Back-outs  Logs
        Porch     1m 20s       1         0             3          0     1

    """
  with_tool(() => {
    write_file("log", log_of(script))
    expect run_command("--ignore 'LOOK,x,i,*' log") == CommandResult { stdout: expected }
  })
}

test "a save parts a row of ignored moves, and a fatal look isn't ignored" with scenarios {
  script = [
    "start: Porch",
    "look: Porch",
    "save a",
    "i: Porch",
    "x sky: Porch",
    "north: Hall",
    "x gorgon: Hall =lost",
    "undo",
    "south: Porch",
    "look under rug: Porch",
    "east: Shed",
  ]
  expected = """
    == log: 8 moves in 1m 40s

    Surviving playthrough: 7 moves
         1  (start)            Porch
         2  (1 move ignored)   Porch
         4  (2 moves ignored)  Porch
         6  > north            Hall   ★ new room
            └─ branch 1
         9  > south            Porch  in a circle, as on line 1
        10  (1 move ignored)   Porch
        11  > east             Shed   ★ new room

    Abandoned branches: 1, taking 20s

      Branch 1, from line 6: 1 move in 20s, undone on line 8
        7  > x gorgon  Hall  lost the game

    Spells without progress: 1, taking 50s

      Hall, lines 7 to 11: 2 failed tries in 50s
        1×  > x gorgon  Hall
        1×  > south     Hall
        Ended on line 11 by > east  ★ new room

    == Most troublesome scenes

        Scene  Time lost  Spells  Unsolved  Failed tries  Back-outs  Logs
        Hall         50s       1         0             2          1     1

    """
  with_tool(() => {
    write_file("log", log_of(script))
    expect run_command("--min-tries 2 --ignore 'look,x,i,*' log")
      == CommandResult { stdout: expected }
  })
}

test "a blank line doesn't part a row of ignored moves" with scenarios {
  with_tool(() => {
    log = log_of(["start: A", "look: A", "look: A", "save s", "look: A"]).replace("\n", "\n\n")
    expect run_command("--ignore look -", input: log).stdout
      .contains("\n    3  (2 moves ignored)  A\n    9  (1 move ignored)   A\n")
  })
}

test "ignored moves keep their branches, and one that's undone leaves the playthrough's row"
    with scenarios {
  script = [
    "start: A", "look: A", "look: A", "look: A", "save s", "undo", "jump: Pit", "restore s",
    "look: A", "look: A", "undo",
  ]
  expected = """
    == log: 6 moves in 1m 40s

    Surviving playthrough: 4 moves
        1  (start)            A
        2  (3 moves ignored)  A
           └─ branch 1
        9  (1 move ignored)   A
           └─ branch 2

    Abandoned branches: 2, taking 40s

      Branch 1, from line 3: 1 move in 20s, left by restoring "s" on line 8
        7  > jump  Pit  backed out

      Branch 2, from line 9: 1 move in 20s, undone on line 11
        10  (1 move ignored)  A

    Spells without progress: none

    == Most troublesome scenes

        Scene  Time lost  Spells  Unsolved  Failed tries  Back-outs  Logs
        A            20s       0         0             0          1     1

    """
  with_tool(() => {
    write_file("log", log_of(script))
    expect run_command("--ignore look log") == CommandResult { stdout: expected }
  })
}

test "a branch of only ignored moves is shown, but isn't a back-out" with scenarios {
  log = [
    "start: Porch",
    "north: Hall",
    "save a",
    "200 look: Hall",
    "200 x portrait: Hall",
    "200 x lady: Hall",
    "restore a",
    "east: Study",
    "look: Study",
    "undo",
    "north: Tower",
    "look: Tower",
    "jump: Tower =lost",
    "undo",
    "undo",
  ]
  expected = """
    == log: 9 moves in 11m 50s

    Surviving playthrough: 3 moves
         1  (start)      Porch
         2  > north      Hall   ★ new room
            └─ branch 1
         8  > east       Study  ★ new room
            └─ branch 2
        11  > north      Tower  ★ new room
            └─ branch 3

    Abandoned branches: 3, taking 11m 10s

      Branch 1, from line 2: 3 moves in 10m 10s, left by restoring "a" on line 7
        4  (3 moves ignored)  Hall

      Branch 2, from line 8: 1 move in 20s, undone on line 10
        9  (1 move ignored)  Study

      Branch 3, from line 11: 2 moves in 40s, undone on line 14
        12  (1 move ignored)  Tower
        13  > jump            Tower  lost the game

    Spells without progress: none

    == Most troublesome scenes

        Scene  Time lost  Spells  Unsolved  Failed tries  Back-outs  Logs
        Tower        40s       0         0             0          1     1

    """
  with_tool(() => {
    write_file("log", log_of(log))
    expect run_command("--ignore look,x log") == CommandResult { stdout: expected }
  })
}

test "a branch of only ignored moves keeps its time in a spell" with scenarios {
  log = [
    "start: Porch",
    "knock: Porch",
    "push: Porch",
    "kick: Porch",
    "60 look: Porch",
    "undo",
    "pry: Porch !open",
  ]
  expected = """
    == Most troublesome scenes

        Scene  Time lost  Spells  Unsolved  Failed tries  Back-outs  Logs
        Porch     1m 50s       1         0             3          0     1

    """
  with_tool(() => {
    write_file("log", log_of(log))
    expect run_command("--scenes --ignore look log") == CommandResult { stdout: expected }
  })
}

const too_much_time = CommandResult {
  exit_code: 1,
  stderr: "playthroughs: too much time: the logs add up to more than 1,000,000,000 hours\n",
}

test "logs whose clocks are thousands of years out are refused" with scenarios {
  // This runs from the year 1 to the year 9999.
  log = log_of(["-62135596800 start: A", "315506361600 a: A", "0 a: A", "0 a: A"])
  with_tool(() => {
    write_file("puzzles", `{"name":"Door","rooms":["A"],"goal":{"flag":"open"}}`)
    write_file("log", log)
    expect run_command(each("--scenes", "--puzzles puzzles") + " log".repeat(229)) == too_much_time
  })
}

test "the limit on time is exact, and comes after --max-gap and any other fault" with scenarios {
  at_limit = " long".repeat(20)
  with_tool(() => {
    write_file("long", log_of(["start: A", "{50_000_000 * 3600} wait: A"]))
    write_file("short", log_of(["start: A", "1 wait: A"]))
    write_file("bad", "")
    expect run_command("--min-tries 1" + at_limit).stdout.contains("A      1000000000h 00m 00s")
    expect run_command("short" + at_limit) == too_much_time
    expect run_command("--max-gap 1m short" + at_limit).exit_code == 0
    expect run_command("short" + at_limit + " bad") == CommandResult {
      exit_code: 1,
      stderr: "playthroughs: bad:1: a log has to begin with a \"start\" event\n",
    }

    expect run_command("--puzzles bad short" + at_limit) == CommandResult {
      exit_code: 1,
      stderr: "playthroughs: bad:1: there are no puzzles\n" + too_much_time.stderr,
    }
  })
}

type Millennia = Int where 0 <= it <= 8
type Dozens = Int where 1 <= it <= 30
type Clocks = List<(Millennia, Dozens)> where 1 <= it.size <= 2

table Mode     | options: Str {
  whole        | ""
  json         | "--json"
  scenes       | "--scenes"
  puzzles      | "--puzzles puzzles"
  json_puzzles | "--json --puzzles puzzles"
}

// Each log has one long pause, and is named dozens of times.
test "any report is printed just if the logs come to a billion hours or less" (
  clocks: Clocks,
  gap: Millennia?,
  mode: Mode,
) with scenarios {
  millennium_hours = 8_760_000
  with_tool(() => {
    write_file("puzzles", `{"name":"Door","rooms":["A"],"goal":{"flag":"open"}}`)
    longest = gap.map(millennia => max(millennia * millennium_hours, 1))
    var command = "--min-tries 1 {mode.options}", total = 0
    if longest is some(hours) { command.add(" --max-gap {hours}h") }
    for index, (millennia, dozens) in clocks {
      pause = millennia * millennium_hours
      write_file("log{index}", log_of(["start: A", "{pause * 3600} wait: A"]))
      command.add(" log{index}".repeat(12 * dozens))
      total += 12 * dozens * min(pause, longest else pause)
    }

    outcome = run_command(command)
    if total > 1_000_000_000 {
      expect outcome == too_much_time
    } else {
      expect outcome.exit_code == 0 and outcome.stdout != "" and outcome.stderr == ""
    }
  })
}
