// These tests run the real main on a simulated machine.
import server/scenarios { CommandResult, run_command, start_command, write_file }
import ./scripts { door, log_of }

const gate: List<Text> = [
  "start: Gate",
  "push gate: Gate",
  "save a",
  "jump: Moat !dead",
  "undo",
  "Push Gate: Gate",
  "west: Shed",
  "east: Gate",
  "restore a",
  "90 ring bell: Gate !open",
  "north: Hall !open",
]

fn with_tool(scene: fn()) {
  scenarios.run(main, autostart: false, () => {
    write_file("gate", log_of(gate.map(line => line[..])))
    scene()
  })
}

test "the report on a log" with scenarios {
  expected = """
    == gate: 7 moves in 3m 00s

    Surviving playthrough: 3 moves
         1  (start)      Gate
         2  > push gate  Gate  no change
            └─ branch 1
            └─ branch 2
        10  > ring bell  Gate  ★ set open
        11  > north      Hall  ★ new room

    Abandoned branches: 2, taking 1m 00s

      Branch 1, from line 2: 1 move in 20s, undone on line 5
        4  > jump  Moat  backed out

      Branch 2, from line 2: 3 moves in 40s, left by restoring "a" on line 9
        6  > Push Gate  Gate  no change
        7  > west       Shed  ★ new room
        8  > east       Gate  in a circle, as on line 1

    Spells without progress: 1, taking 1m 00s

      Gate, lines 2 to 7: 3 failed tries in 1m 00s
        2×  > push gate  Gate
        1×  > jump       Gate
        Ended on line 7 by > west  ★ new room

    == Most troublesome scenes

        Scene  Time lost  Spells  Unsolved  Failed tries  Back-outs  Logs
        Gate      1m 20s       1         0             3          2     1

    """
  with_tool(() => {
    expect run_command("gate") == CommandResult { stdout: expected }
  })
}

test "the report on a log with a loss, restarts and a save from before it" with scenarios {
  script = [
    "start: Gate",
    "get key: Gate +key",
    "jump: Moat +key =lost",
    "restart: Yard",
    "open box: Yard",
    "OPEN  Box: Yard",
    "open box!: Yard",
    "restore old: Hall +key !open",
    "drop key: Hall !open",
    "open box: Hall !open",
  ]
  expected = """
    == log: 7 moves in 1m 30s

    Surviving playthrough: 2 moves
         1  (start)                                Gate
            └─ branch 1
            └─ branch 2
         8  (restore "old", from before this log)  Hall
         9  > drop key                             Hall
        10  > open box                             Hall  no change

    Abandoned branches: 2, taking 1m 10s

      Branch 1, from line 1: 2 moves in 30s, left by restarting on line 4
        2  > get key  Gate  ★ got key
        3  > jump     Moat  lost the game

      Branch 2, from line 1: 3 moves in 40s, left by restoring "old" on line 8
        4  (restart, with another opening)  Yard
        5  > open box                       Yard  no change
        6  > OPEN  Box                      Yard  no change
        7  > open box!                      Yard  no change

    Spells without progress: 1, taking 1m 00s

      Yard, lines 3 to 8: 4 failed tries in 1m 00s
        1×  > jump       Gate
        2×  > open box   Yard
        1×  > open box!  Yard
        Skipped on line 8 (restore "old", from before this log)

    == Most troublesome scenes

        Scene  Time lost  Spells  Unsolved  Failed tries  Back-outs  Logs
        Yard      1m 00s       1         0             4          1     1
        Gate         10s       0         0             0          1     1

    """
  with_tool(() => {
    write_file("log", log_of(script))
    expect run_command("log") == CommandResult { stdout: expected }
  })
}

test "--scenes ranks the scenes of all the logs" with scenarios {
  expected = """
    == Most troublesome scenes

        Scene  Time lost  Spells  Unsolved  Failed tries  Back-outs  Logs
        Shed      5m 20s       1         1             3          0     1
        Gate      2m 40s       2         0             6          4     2

    """
  with_tool(() => {
    write_file("shed", log_of(["start: Shed", "dig: Shed", "dig: Shed", "300 dig: Shed"]))
    expect run_command("--scenes gate shed gate") == CommandResult { stdout: expected }
    expect run_command("--scenes -", input: log_of(["start: A"])).stdout
      == "== Most troublesome scenes: none\n"
  })
}

test "--json gives the same report to other programs" with scenarios {
  scene = `{"room":"A","lost_ms":30000,"spells":1,"unsolved_spells":0,"failed_tries":1,"back_outs":1,"logs":1}`
  ending = `{"line":4,"kind":"move","text":"e","room":"B","outcome":"progress","discoveries":[{"room":"B"}],"branches":[]}`
  expected = """
    \{"logs":[\{"name":"-","moves":2,"effort_ms":30000,
    "playthrough":[
    \{"line":1,"kind":"start","text":"","room":"A","outcome":"opening",
    "discoveries":[\{"room":"A"}],"branches":[1]},{ending}],
    "branches":[\{"number":1,"fork_line":1,"exit":"undo","exit_line":3,"effort_ms":20000,"rows":[
    \{"line":2,"kind":"move","text":"x","room":"A","outcome":"no_change",
    "discoveries":[],"same_as_line":1,"branches":[]}]}],
    "spells":[\{"scene":"A","first_line":2,"last_line":4,"effort_ms":30000,
    "tries":[\{"command":"x","room":"A","times":1}],"ending":{ending}}],
    "scenes":[{scene}]}],"scenes":[{scene}]}
    """
  with_tool(() => {
    log = log_of(["start: A", "x: A", "undo", "e: B"])
    expect run_command("- --json --min-tries 1", input: log).stdout
      == expected.replace("\n", "") + "\n"
    expect run_command("- --json --min-tries 1 --scenes", input: log).stdout == "[{scene}]\n"
  })
}

test "--min-tries sets how many failed tries make a spell" with scenarios {
  with_tool(() => {
    expect run_command("gate --min-tries 4").stdout.contains("Spells without progress: none\n")
    expect run_command("gate --min-tries 1").stdout
      .contains("Spells without progress: 2, taking 2m 50s\n")
  })
}

test "a spell that no move ended says so" with scenarios {
  with_tool(() => {
    log = log_of(["start: A", "push: A", "restore old: B", "pull: B"])
    printed = run_command("- --min-tries 1", input: log).stdout
    expect printed.contains("Skipped on line 3 (restore \"old\", from before this log)\n")
    expect printed.contains("Still stuck when the log ends.\n")
  })
}

test "--max-gap cuts long pauses short" with scenarios {
  with_tool(() => {
    expect run_command("gate --max-gap 20s").stdout.starts_with("== gate: 7 moves in 1m 50s\n")
  })
}

test "a log can't send control characters to the terminal" with scenarios {
  with_tool(() => {
    log = log_of(["start: A\u{1b}"] + ["x\u{1b}[2J: A\u{1b}"; 4] + ["go\u{1b}: B !\u{1b}"])
    outcome = run_command("-", input: log)
    expect outcome.exit_code == 0 and not outcome.stdout.contains("\u{1b}")
  })
}

test "every bad log is named, and no report is printed" with scenarios {
  with_tool(() => {
    write_file("bad", log_of(["start: Gate", "restore a"]))
    message =
      "playthroughs: bad:2: this log hasn't saved \"a\", so restoring it needs a \"state\"\n"
    expect run_command("gate bad") == CommandResult { exit_code: 1, stderr: message }
    expect run_command("x bad") == CommandResult {
      exit_code: 2,
      stderr: "playthroughs: \"x\": no such file or folder\n" + message,
    }
  })
}

test "each fault in a log has its message" with scenarios {
  (script, message) = each(
    (["look: A"], `1: a log has to begin with a "start" event`),
    (["start: A", "look"], `2: this event needs a "state"`),
    (
      ["start: A", "start: A"],
      `2: only the first event can be a "start"; later ones are a "restart"`,
    ),
    (["start: A", "-1 undo"], "2: the time is earlier than on the line before"),
    (["start: A", "e: B", "save s: A"], "3: the state should be the same as on line 2"),
    (["start: A", "e: B", "undo: C"], "3: undoing moves can't lead to this state"),
    (
      ["start: A", "e: C", "restore old: B", "undo: A"],
      "4: undoing moves can't lead to this state",
    ),
  )
  with_tool(() => {
    expect run_command("-", input: log_of(script))
      == CommandResult { exit_code: 1, stderr: "playthroughs: -:{message}\n" }
  })
}

test "a wrong command line is refused" with scenarios {
  with_tool(() => {
    expect run_command(
      each("", "gate --max-gap 0s", "gate --min-tries 0", "gate --nonsense")
    ).exit_code == 2
    expect run_command("--help").stdout.contains("usage")
  })
}

test "a reader that goes away ends the tool with 141" with scenarios {
  with_tool(() => {
    process = start_command("gate")
    process.close_output()
    expect process.wait_for_exit(1m) == 141
  })
}

test "a bad file of puzzles is refused like a bad log" with scenarios {
  (listed, message) = each(
    (
      door
        + "\n\n"
        + `{"name":"Chest","rooms":["Hall"],"goal":{"item":"gold","flag":"chest_open"}}`,
      `3: a goal has to be exactly one "room", "item" or "flag"`,
    ),
    ("\n{door}\n{door}", "3: the puzzle on line 2 already has this name"),
    (door.replace("Door", ""), "1: a puzzle's name can't be empty"),
    (door.replace(`"Porch"`, ""), "1: a puzzle needs at least one room"),
    (`{"name":"Door"}`, `1: "rooms": is needed`),
    ("\n\n", "1: there are no puzzles"),
  )
  with_tool(() => {
    write_file("puzzles", listed)
    expect run_command("--puzzles puzzles gate")
      == CommandResult { exit_code: 1, stderr: "playthroughs: puzzles:{message}\n" }
  })
}

test "with --puzzles, every bad file is named, and no report is printed" with scenarios {
  bad_log = "playthroughs: bad:1: a log has to begin with a \"start\" event\n"
  no_puzzles = "playthroughs: bad:1: there are no puzzles\n"
  missing = "playthroughs: \"x\": no such file or folder\n"
  (arguments, exit_code, stderr) = each(
    ("puzzles gate bad", 1, bad_log),
    ("bad gate bad", 1, no_puzzles + bad_log),
    ("bad x", 2, no_puzzles + missing),
    ("x gate", 2, missing),
    ("x bad", 2, missing + bad_log),
  )
  with_tool(() => {
    write_file("puzzles", door)
    write_file("bad", "")
    expect run_command("--puzzles {arguments}") == CommandResult { exit_code, stderr }
  })
}

test "--puzzles can't be used with --scenes" with scenarios {
  with_tool(() => {
    write_file("puzzles", door)
    outcome = run_command("--puzzles puzzles --scenes gate")
    expect outcome.exit_code == 2 and outcome.stdout == ""
    expect outcome.stderr.contains("--scenes can't be used with --puzzles")
  })
}

test "--ignore refuses an empty word, or one with a space in it" with scenarios {
  with_tool(() => {
    outcome = run_command("--ignore '{each("look,,i", "look under", "")}' gate")
    expect outcome.exit_code == 2 and outcome.stdout == "" and outcome.stderr.contains("--ignore")
  })
}

const too_much_time = CommandResult {
  exit_code: 1,
  stderr: "playthroughs: too much time: the logs add up to more than 1,000,000,000 hours\n",
}

test "logs whose clocks are thousands of years out are refused" with scenarios {
  // This runs from the year 1 to the year 9999.
  log = log_of(["-62135596800 start: A", "315506361600 a: A", "0 a: A", "0 a: A"])
  with_tool(() => {
    write_file("puzzles", `{"name":"Door","rooms":["A"],"goal":{"flag":"open"}}`)
    write_file("log", log)
    expect run_command(each("--scenes", "--puzzles puzzles") + " log".repeat(229)) == too_much_time
  })
}

test "the limit on time is exact, and comes after --max-gap and any other fault" with scenarios {
  at_limit = " long".repeat(20)
  with_tool(() => {
    write_file("long", log_of(["start: A", "{50_000_000 * 3600} wait: A"]))
    write_file("short", log_of(["start: A", "1 wait: A"]))
    write_file("bad", "")
    expect run_command("--min-tries 1" + at_limit).stdout.contains("A      1000000000h 00m 00s")
    expect run_command("short" + at_limit) == too_much_time
    expect run_command("--max-gap 1m short" + at_limit).exit_code == 0
    expect run_command("short" + at_limit + " bad") == CommandResult {
      exit_code: 1,
      stderr: "playthroughs: bad:1: a log has to begin with a \"start\" event\n",
    }

    expect run_command("--puzzles bad short" + at_limit) == CommandResult {
      exit_code: 1,
      stderr: "playthroughs: bad:1: there are no puzzles\n" + too_much_time.stderr,
    }
  })
}

type Millennia = Int where 0 <= it <= 8
type Dozens = Int where 1 <= it <= 30
type Clocks = List<(Millennia, Dozens)> where 1 <= it.size <= 2

table Mode     | options: Str {
  whole        | ""
  json         | "--json"
  scenes       | "--scenes"
  puzzles      | "--puzzles puzzles"
  json_puzzles | "--json --puzzles puzzles"
}

// Each log has one long pause, and is named dozens of times.
test "any report is printed just if the logs come to a billion hours or less" (
  clocks: Clocks,
  gap: Millennia?,
  mode: Mode,
) with scenarios {
  millennium_hours = 8_760_000
  with_tool(() => {
    write_file("puzzles", `{"name":"Door","rooms":["A"],"goal":{"flag":"open"}}`)
    longest = gap.map(millennia => max(millennia * millennium_hours, 1))
    var command = "--min-tries 1 {mode.options}", total = 0
    if longest is some(hours) { command.add(" --max-gap {hours}h") }
    for index, (millennia, dozens) in clocks {
      pause = millennia * millennium_hours
      write_file("log{index}", log_of(["start: A", "{pause * 3600} wait: A"]))
      command.add(" log{index}".repeat(12 * dozens))
      total += 12 * dozens * min(pause, longest else pause)
    }

    outcome = run_command(command)
    if total > 1_000_000_000 {
      expect outcome == too_much_time
    } else {
      expect outcome.exit_code == 0 and outcome.stdout != "" and outcome.stderr == ""
    }
  })
}
