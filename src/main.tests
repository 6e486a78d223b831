// These tests run the real main on a simulated machine.
import server/scenarios { CommandResult, run_command, start_command, write_file }
import ./scripts { log_of }

const gate: List<Text> = [
  "start: Gate",
  "push gate: Gate",
  "save a",
  "jump: Moat !dead",
  "undo",
  "Push Gate: Gate",
  "west: Shed",
  "east: Gate",
  "restore a",
  "90 ring bell: Gate !open",
  "north: Hall !open",
]

fn with_tool(scene: fn()) {
  scenarios.run(main, autostart: false, () => {
    write_file("gate", log_of(gate.map(line => line[..])))
    scene()
  })
}

test "the report on a log" with scenarios {
  expected = """
    == gate: 7 moves in 3m 00s

    Surviving playthrough: 3 moves
         1  (start)      Gate
         2  > push gate  Gate  no change
            └─ branch 1
            └─ branch 2
        10  > ring bell  Gate  ★ set open
        11  > north      Hall  ★ new room

    Abandoned branches: 2, taking 1m 00s

      Branch 1, from line 2: 1 move in 20s, undone on line 5
        4  > jump  Moat  backed out

      Branch 2, from line 2: 3 moves in 40s, left by restoring "a" on line 9
        6  > Push Gate  Gate  no change
        7  > west       Shed  ★ new room
        8  > east       Gate  in a circle, as on line 1

    Spells without progress: 1, taking 1m 00s

      Gate, lines 2 to 7: 3 failed tries in 1m 00s
        2×  > push gate  Gate
        1×  > jump       Gate
        Ended on line 7 by > west  ★ new room

    == Most troublesome scenes

        Scene  Time lost  Spells  Unsolved  Failed tries  Back-outs  Logs
        Gate      1m 20s       1         0             3          2     1

    """
  with_tool(() => {
    expect run_command("gate") == CommandResult { stdout: expected }
  })
}

test "the report on a log with a loss, restarts and a save from before it" with scenarios {
  script = [
    "start: Gate",
    "get key: Gate +key",
    "jump: Moat +key =lost",
    "restart: Yard",
    "open box: Yard",
    "OPEN  Box: Yard",
    "open box!: Yard",
    "restore old: Hall +key !open",
    "drop key: Hall !open",
    "open box: Hall !open",
  ]
  expected = """
    == log: 7 moves in 1m 30s

    Surviving playthrough: 2 moves
         1  (start)                                Gate
            └─ branch 1
            └─ branch 2
         8  (restore "old", from before this log)  Hall
         9  > drop key                             Hall
        10  > open box                             Hall  no change

    Abandoned branches: 2, taking 1m 10s

      Branch 1, from line 1: 2 moves in 30s, left by restarting on line 4
        2  > get key  Gate  ★ got key
        3  > jump     Moat  lost the game

      Branch 2, from line 1: 3 moves in 40s, left by restoring "old" on line 8
        4  (restart, with another opening)  Yard
        5  > open box                       Yard  no change
        6  > OPEN  Box                      Yard  no change
        7  > open box!                      Yard  no change

    Spells without progress: 1, taking 1m 00s

      Yard, lines 3 to 8: 4 failed tries in 1m 00s
        1×  > jump       Gate
        2×  > open box   Yard
        1×  > open box!  Yard
        Skipped on line 8 (restore "old", from before this log)

    == Most troublesome scenes

        Scene  Time lost  Spells  Unsolved  Failed tries  Back-outs  Logs
        Yard      1m 00s       1         0             4          1     1
        Gate         10s       0         0             0          1     1

    """
  with_tool(() => {
    write_file("log", log_of(script))
    expect run_command("log") == CommandResult { stdout: expected }
  })
}

test "--scenes ranks the scenes of all the logs" with scenarios {
  expected = """
    == Most troublesome scenes

        Scene  Time lost  Spells  Unsolved  Failed tries  Back-outs  Logs
        Shed      5m 20s       1         1             3          0     1
        Gate      2m 40s       2         0             6          4     2

    """
  with_tool(() => {
    write_file("shed", log_of(["start: Shed", "dig: Shed", "dig: Shed", "300 dig: Shed"]))
    expect run_command("--scenes gate shed gate") == CommandResult { stdout: expected }
    expect run_command("--scenes -", input: log_of(["start: A"])).stdout
      == "== Most troublesome scenes: none\n"
  })
}

test "--json gives the same report to other programs" with scenarios {
  scene = `{"room":"A","lost_ms":30000,"spells":1,"unsolved_spells":0,"failed_tries":1,"back_outs":1,"logs":1}`
  ending = `{"line":4,"kind":"move","text":"e","room":"B","outcome":"progress","discoveries":[{"room":"B"}],"branches":[]}`
  expected = """
    \{"logs":[\{"name":"-","moves":2,"effort_ms":30000,
    "playthrough":[
    \{"line":1,"kind":"start","text":"","room":"A","outcome":"opening",
    "discoveries":[\{"room":"A"}],"branches":[1]},{ending}],
    "branches":[\{"number":1,"fork_line":1,"exit":"undo","exit_line":3,"effort_ms":20000,"rows":[
    \{"line":2,"kind":"move","text":"x","room":"A","outcome":"no_change",
    "discoveries":[],"same_as_line":1,"branches":[]}]}],
    "spells":[\{"scene":"A","first_line":2,"last_line":4,"effort_ms":30000,
    "tries":[\{"command":"x","room":"A","times":1}],"ending":{ending}}],
    "scenes":[{scene}]}],"scenes":[{scene}]}
    """
  with_tool(() => {
    log = log_of(["start: A", "x: A", "undo", "e: B"])
    expect run_command("- --json --min-tries 1", input: log).stdout
      == expected.replace("\n", "") + "\n"
    expect run_command("- --json --min-tries 1 --scenes", input: log).stdout == "[{scene}]\n"
  })
}

test "--min-tries sets how many failed tries make a spell" with scenarios {
  with_tool(() => {
    expect run_command("gate --min-tries 4").stdout.contains("Spells without progress: none\n")
    expect run_command("gate --min-tries 1").stdout
      .contains("Spells without progress: 2, taking 2m 50s\n")
  })
}

test "a spell that no move ended says so" with scenarios {
  with_tool(() => {
    log = log_of(["start: A", "push: A", "restore old: B", "pull: B"])
    printed = run_command("- --min-tries 1", input: log).stdout
    expect printed.contains("Skipped on line 3 (restore \"old\", from before this log)\n")
    expect printed.contains("Still stuck when the log ends.\n")
  })
}

test "a win that changes nothing ends a spell, and isn't one of its tries" with scenarios {
  script = [
    "start: Nave", "north: Altar", "kneel: Altar", "sing: Altar", "ring bell: Altar",
    "pray: Altar =won",
  ]
  expected = """
    == log: 5 moves in 50s

    Surviving playthrough: 5 moves
        1  (start)      Nave
        2  > north      Altar  ★ new room
        3  > kneel      Altar  no change
        4  > sing       Altar  no change
        5  > ring bell  Altar  no change
        6  > pray       Altar  won the game

    Abandoned branches: none

    Spells without progress: 1, taking 40s

      Altar, lines 3 to 6: 3 failed tries in 40s
        1×  > kneel      Altar
        1×  > sing       Altar
        1×  > ring bell  Altar
        Ended on line 6 by > pray  won the game

    == Most troublesome scenes

        Scene  Time lost  Spells  Unsolved  Failed tries  Back-outs  Logs
        Altar        40s       1         0             3          0     1

    """
  with_tool(() => {
    write_file("log", log_of(script))
    expect run_command("log") == CommandResult { stdout: expected }
  })
}

test "a win doesn't bring the failed tries up to a spell" with scenarios {
  script = ["start: Nave", "north: Altar", "kneel: Altar", "sing: Altar", "pray: Altar =won"]
  with_tool(() => {
    write_file("log", log_of(script))
    expect run_command("--scenes log")
      == CommandResult { stdout: "== Most troublesome scenes: none\n" }
  })
}

test "a win by walking back is neither a circle nor a star" with scenarios {
  script = [
    "start: Boat",
    "out: Beach",
    "dig: Beach",
    "swim: Beach",
    "shout: Beach",
    "enter boat: Boat =won",
  ]
  expected = """
    == log: 5 moves in 50s

    Surviving playthrough: 5 moves
        1  (start)       Boat
        2  > out         Beach  ★ new room
        3  > dig         Beach  no change
        4  > swim        Beach  no change
        5  > shout       Beach  no change
        6  > enter boat  Boat   won the game

    Abandoned branches: none

    Spells without progress: 1, taking 40s

      Beach, lines 3 to 6: 3 failed tries in 40s
        1×  > dig    Beach
        1×  > swim   Beach
        1×  > shout  Beach
        Ended on line 6 by > enter boat  won the game

    == Most troublesome scenes

        Scene  Time lost  Spells  Unsolved  Failed tries  Back-outs  Logs
        Beach        40s       1         0             3          0     1

    """
  with_tool(() => {
    write_file("log", log_of(script))
    expect run_command("log") == CommandResult { stdout: expected }
  })
}

test "reaching the same ending again ends a spell, and only the first has a star" with scenarios {
  script = [
    "start: Altar",
    "pray: Altar !blessed =won",
    "undo",
    "kneel: Altar",
    "sing: Altar",
    "ring bell: Altar",
    "worship: Altar !blessed =won",
  ]
  expected = """
    == log: 5 moves in 1m 00s

    Surviving playthrough: 4 moves
        1  (start)      Altar
           └─ branch 1
        4  > kneel      Altar  no change
        5  > sing       Altar  no change
        6  > ring bell  Altar  no change
        7  > worship    Altar  won the game

    Abandoned branches: 1, taking 20s

      Branch 1, from line 1: 1 move in 20s, undone on line 3
        2  > pray  Altar  ★ set blessed

    Spells without progress: 1, taking 50s

      Altar, lines 3 to 7: 3 failed tries in 50s
        1×  > kneel      Altar
        1×  > sing       Altar
        1×  > ring bell  Altar
        Ended on line 7 by > worship  won the game

    == Most troublesome scenes

        Scene  Time lost  Spells  Unsolved  Failed tries  Back-outs  Logs
        Altar        50s       1         0             3          0     1

    """
  with_tool(() => {
    write_file("log", log_of(script))
    expect run_command("log") == CommandResult { stdout: expected }
  })
}

test "failed tries before a win and after it aren't counted together" with scenarios {
  script = [
    "start: Altar", "kneel: Altar", "sing: Altar", "pray: Altar =won", "undo", "dance: Altar",
    "shout: Altar", "30 jump: Altar",
  ]
  expected = """
    == log: 6 moves in 1m 30s

    Surviving playthrough: 5 moves
        1  (start)      Altar
        2  > kneel      Altar  no change
        3  > sing       Altar  no change
           └─ branch 1
        6  > dance      Altar  no change
        7  > shout      Altar  no change
        8  > jump       Altar  no change

    Abandoned branches: 1, taking 20s

      Branch 1, from line 3: 1 move in 20s, undone on line 5
        4  > pray  Altar  won the game

    Spells without progress: 1, taking 1m 00s

      Altar, lines 5 to 8: 3 failed tries in 1m 00s
        1×  > dance  Altar
        1×  > shout  Altar
        1×  > jump   Altar
        Still stuck when the log ends.

    == Most troublesome scenes

        Scene  Time lost  Spells  Unsolved  Failed tries  Back-outs  Logs
        Altar     1m 00s       1         1             3          0     1

    """
  with_tool(() => {
    write_file("log", log_of(script))
    expect run_command("log") == CommandResult { stdout: expected }
  })
}

test "--json calls a win without a star won" with scenarios {
  scene = `{"room":"Altar","lost_ms":20000,"spells":1,"unsolved_spells":0,"failed_tries":1,"back_outs":0,"logs":1}`
  win = `{"line":3,"kind":"move","text":"pray","room":"Altar","outcome":"won","discoveries":[],"same_as_line":1,"branches":[]}`
  expected = """
    \{"logs":[\{"name":"log","moves":2,"effort_ms":20000,
    "playthrough":[
    \{"line":1,"kind":"start","text":"","room":"Altar","outcome":"opening",
    "discoveries":[\{"room":"Altar"}],"branches":[]},
    \{"line":2,"kind":"move","text":"kneel","room":"Altar","outcome":"no_change",
    "discoveries":[],"same_as_line":1,"branches":[]},{win}],
    "branches":[],
    "spells":[\{"scene":"Altar","first_line":2,"last_line":3,"effort_ms":20000,
    "tries":[\{"command":"kneel","room":"Altar","times":1}],"ending":{win}}],
    "scenes":[{scene}]}],"scenes":[{scene}]}
    """
  with_tool(() => {
    write_file("log", log_of(["start: Altar", "kneel: Altar", "pray: Altar =won"]))
    expect run_command("--json --min-tries 1 log")
      == CommandResult { stdout: expected.replace("\n", "") + "\n" }
  })
}

test "undoing a death before restoring doesn't take back the move that got through" with scenarios {
  script = [
    "start: Gate",
    "save s",
    "push: Gate",
    "pull: Gate",
    "kick: Gate",
    "climb gate: Yard",
    "pet dog: Yard =lost",
    "undo",
    "restore s",
  ]
  spells_and_scenes = """
    Spells without progress: 1, taking 50s

      Gate, lines 2 to 6: 3 failed tries in 50s
        1×  > push  Gate
        1×  > pull  Gate
        1×  > kick  Gate
        Ended on line 6 by > climb gate  ★ new room

    == Most troublesome scenes

        Scene  Time lost  Spells  Unsolved  Failed tries  Back-outs  Logs
        Gate         50s       1         0             3          0     1
        Yard         30s       0         0             0          2     1

    """
  with_tool(() => {
    expect run_command("-", input: log_of(script)).stdout.ends_with(spells_and_scenes)
  })
}

test "a winner who types more isn't stuck" with scenarios {
  script = [
    "start: Nave",
    "north: Altar",
    "pray: Altar =won",
    "amusing: Altar",
    "score: Altar",
    "credits: Altar",
  ]
  expected = """
    == log: 5 moves in 50s

    Surviving playthrough: 5 moves
        1  (start)    Nave
        2  > north    Altar  ★ new room
        3  > pray     Altar  won the game
        4  > amusing  Altar  after the win
        5  > score    Altar  after the win
        6  > credits  Altar  after the win

    Abandoned branches: none

    Spells without progress: none

    == Most troublesome scenes: none

    """
  with_tool(() => {
    write_file("log", log_of(script))
    expect run_command("log") == CommandResult { stdout: expected }
  })
}

test "--json calls a move after a win after_win, and tries on another path count" with scenarios {
  script = [
    "start: Altar",
    "pray: Altar =won",
    "amusing: Altar",
    "undo",
    "restart",
    "kneel: Altar",
  ]
  scene = `{"room":"Altar","lost_ms":40000,"spells":1,"unsolved_spells":1,"failed_tries":1,"back_outs":0,"logs":1}`
  expected = """
    \{"logs":[\{"name":"log","moves":3,"effort_ms":50000,
    "playthrough":[
    \{"line":1,"kind":"start","text":"","room":"Altar","outcome":"opening",
    "discoveries":[\{"room":"Altar"}],"branches":[1]},
    \{"line":6,"kind":"move","text":"kneel","room":"Altar","outcome":"no_change",
    "discoveries":[],"same_as_line":1,"branches":[]}],
    "branches":[
    \{"number":1,"fork_line":1,"exit":"restart","exit_line":5,"effort_ms":20000,"rows":[
    \{"line":2,"kind":"move","text":"pray","room":"Altar","outcome":"won",
    "discoveries":[],"same_as_line":1,"branches":[2]}]},
    \{"number":2,"fork_line":2,"exit":"undo","exit_line":4,"effort_ms":20000,"rows":[
    \{"line":3,"kind":"move","text":"amusing","room":"Altar","outcome":"after_win",
    "discoveries":[],"same_as_line":1,"branches":[]}]}],
    "spells":[\{"scene":"Altar","first_line":3,"last_line":6,"effort_ms":40000,
    "tries":[\{"command":"kneel","room":"Altar","times":1}]}],
    "scenes":[{scene}]}],"scenes":[{scene}]}
    """
  with_tool(() => {
    write_file("log", log_of(script))
    expect run_command("--json --min-tries 1 log")
      == CommandResult { stdout: expected.replace("\n", "") + "\n" }
  })
}

test "moves after a resurrection earn stars, but not for what the death brought" with scenarios {
  script = [
    "start: Cliff",
    "save top",
    "jump: Hades !died =lost",
    "look: Hades !died",
    "north: Forest !died",
    "take axe: Forest +axe !died",
    "look: Forest +axe !died",
    "restore top",
    "climb down: Hades",
  ]
  expected = """
    == log: 6 moves in 1m 20s

    Surviving playthrough: 1 move
        1  (start)       Cliff
           └─ branch 1
        9  > climb down  Hades  ★ new room

    Abandoned branches: 1, taking 1m 00s

      Branch 1, from line 1: 5 moves in 1m 00s, left by restoring "top" on line 8
        3  > jump      Hades   lost the game
        4  > look      Hades   no change
        5  > north     Forest  ★ new room
        6  > take axe  Forest  ★ got axe
        7  > look      Forest  no change

    Spells without progress: none

    == Most troublesome scenes

        Scene   Time lost  Spells  Unsolved  Failed tries  Back-outs  Logs
        Forest     1m 00s       0         0             0          1     1

    """
  with_tool(() => {
    write_file("log", log_of(script))
    expect run_command("log") == CommandResult { stdout: expected }
  })
}

test "a look at the wrong slot takes no later star" with scenarios {
  script = [
    "start: Hall",
    "restore old: Tower +key !open",
    "look: Tower +key !open",
    "restart",
    "knock: Hall",
    "push door: Hall",
    "take key: Hall +key",
    "unlock door: Hall +key !open",
    "up: Tower +key !open",
  ]
  expected = """
    == log: 6 moves in 1m 20s

    Surviving playthrough: 5 moves
        1  (start)        Hall
           └─ branch 1
        5  > knock        Hall   no change
        6  > push door    Hall   no change
        7  > take key     Hall   ★ got key
        8  > unlock door  Hall   ★ set open
        9  > up           Tower  ★ new room

    Abandoned branches: 1, taking 20s

      Branch 1, from line 1: 1 move in 20s, left by restarting on line 4
        2  (restore "old", from before this log)  Tower
        3  > look                                 Tower  no change

    Spells without progress: 1, taking 1m 00s

      Hall, lines 2 to 7: 3 failed tries in 1m 00s
        1×  > look       Tower
        1×  > knock      Hall
        1×  > push door  Hall
        Ended on line 7 by > take key  ★ got key

    == Most troublesome scenes

        Scene  Time lost  Spells  Unsolved  Failed tries  Back-outs  Logs
        Hall      1m 00s       1         0             3          0     1
        Tower         0s       0         0             0          1     1

    """
  with_tool(() => {
    write_file("log", log_of(script))
    expect run_command("log") == CommandResult { stdout: expected }
  })
}

test "an undo can take back a restart" with scenarios {
  script = [
    "start: Gate",
    "north: Yard",
    "take key: Yard +key",
    "restart",
    "undo: Yard +key",
    "south: Gate +key",
  ]
  expected = """
    == log: 3 moves in 50s

    Surviving playthrough: 3 moves
        1  (start)     Gate
        2  > north     Yard  ★ new room
        3  > take key  Yard  ★ got key
        6  > south     Gate

    Abandoned branches: none

    Spells without progress: none

    == Most troublesome scenes: none

    """
  with_tool(() => {
    write_file("log", log_of(script))
    expect run_command("log") == CommandResult { stdout: expected }
  })
}

test "an undo that takes back a restore leaves a branch of its own" with scenarios {
  script = [
    "start: Gate",
    "north: Yard",
    "take key: Yard +key",
    "restore old: Tower +crown",
    "look: Tower +crown",
    "undo",
    "undo: Yard +key",
    "undo",
  ]
  expected = """
    == log: 3 moves in 1m 10s

    Surviving playthrough: 1 move
        1  (start)      Gate
           └─ branch 2
        2  > north      Yard  ★ new room
           └─ branch 1

    Abandoned branches: 3, taking 1m 00s

      Branch 1, from line 2: 1 move in 30s, undone on line 8
        3  > take key  Yard  backed out

      Branch 2, from line 1: 0 moves in 10s, undone on line 7
        4  (restore "old", from before this log)  Tower
           └─ branch 3

      Branch 3, from line 4: 1 move in 20s, undone on line 6
        5  > look  Tower  no change

    Spells without progress: none

    == Most troublesome scenes

        Scene  Time lost  Spells  Unsolved  Failed tries  Back-outs  Logs
        Yard         30s       0         0             0          1     1
        Tower        20s       0         0             0          1     1

    """
  with_tool(() => {
    write_file("log", log_of(script))
    expect run_command("log") == CommandResult { stdout: expected }
  })
}

test "a restart can be taken back only once" with scenarios {
  script = ["start: Gate", "north: Yard", "restart", "undo: Yard", "undo", "undo: Yard"]
  with_tool(() => {
    write_file("log", log_of(script))
    expect run_command("log") == CommandResult {
      exit_code: 1,
      stderr: "playthroughs: log:6: undoing moves can't lead to this state\n",
    }
  })
}

test "a first line with only a byte-order mark is blank, and a refused undo isn't named"
    with scenarios {
  script = [
    "start: Gate",
    "north: Yard",
    "undo: Yard",
    "undo",
  ]
  expected = """
    == log: 1 move in 30s

    Surviving playthrough: 0 moves
        2  (start)      Gate
           └─ branch 1

    Abandoned branches: 1, taking 30s

      Branch 1, from line 2: 1 move in 30s, undone on line 5
        3  > north  Yard  backed out

    Spells without progress: none

    == Most troublesome scenes

        Scene  Time lost  Spells  Unsolved  Failed tries  Back-outs  Logs
        Gate         30s       0         0             0          1     1

    """
  with_tool(() => {
    write_file("log", "\u{feff}\n" + log_of(script))
    expect run_command("log") == CommandResult { stdout: expected }
  })
}

test "--max-gap cuts long pauses short" with scenarios {
  with_tool(() => {
    expect run_command("gate --max-gap 20s").stdout.starts_with("== gate: 7 moves in 1m 50s\n")
  })
}

test "a log can't send control characters to the terminal" with scenarios {
  with_tool(() => {
    log = log_of(["start: A\u{1b}"] + ["x\u{1b}[2J: A\u{1b}"; 4] + ["go\u{1b}: B !\u{1b}"])
    outcome = run_command("-", input: log)
    expect outcome.exit_code == 0 and not outcome.stdout.contains("\u{1b}")
  })
}

test "every bad log is named, and no report is printed" with scenarios {
  with_tool(() => {
    write_file("bad", log_of(["start: Gate", "restore a"]))
    message =
      "playthroughs: bad:2: this log hasn't saved \"a\", so restoring it needs a \"state\"\n"
    expect run_command("gate bad") == CommandResult { exit_code: 1, stderr: message }
    expect run_command("x bad") == CommandResult {
      exit_code: 2,
      stderr: "playthroughs: \"x\": no such file or folder\n" + message,
    }
  })
}

test "each fault in a log has its message" with scenarios {
  (script, message) = each(
    (["look: A"], `1: a log has to begin with a "start" event`),
    (["start: A", "look"], `2: this event needs a "state"`),
    (
      ["start: A", "start: A"],
      `2: only the first event can be a "start"; later ones are a "restart"`,
    ),
    (["start: A", "-1 undo"], "2: the time is earlier than on the line before"),
    (["start: A", "e: B", "save s: A"], "3: the state should be the same as on line 2"),
    (["start: A", "e: B", "undo: C"], "3: undoing moves can't lead to this state"),
    (
      ["start: A", "e: C", "restore old: B", "undo: A"],
      "4: undoing moves can't lead to this state",
    ),
  )
  with_tool(() => {
    expect run_command("-", input: log_of(script))
      == CommandResult { exit_code: 1, stderr: "playthroughs: -:{message}\n" }
  })
}

test "a wrong command line is refused" with scenarios {
  with_tool(() => {
    expect run_command(
      each("", "gate --max-gap 0s", "gate --min-tries 0", "gate --nonsense")
    ).exit_code == 2
    expect run_command("--help").stdout.contains("usage")
  })
}

test "a reader that goes away ends the tool with 141" with scenarios {
  with_tool(() => {
    process = start_command("gate")
    process.close_output()
    expect process.wait_for_exit(1m) == 141
  })
}
