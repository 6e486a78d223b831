// These tests run the real main on a simulated machine.
import server/scenarios { CommandResult, run_command, start_command, write_file }
import ./scripts { log_of }

const gate: List<Text> = [
  "start: Gate",
  "push gate: Gate",
  "save a",
  "jump: Moat !dead",
  "undo",
  "Push Gate: Gate",
  "west: Shed",
  "east: Gate",
  "restore a",
  "90 ring bell: Gate !open",
  "north: Hall !open",
]

fn with_tool(scene: fn()) {
  scenarios.run(main, autostart: false, () => {
    write_file("gate", log_of(gate.map(line => line[..])))
    scene()
  })
}

test "the report on a log" with scenarios {
  expected = """
    == gate: 7 moves in 3m 00s

    Surviving playthrough: 3 moves
         1  (start)      Gate
         2  > push gate  Gate  no change
            └─ branch 1
            └─ branch 2
        10  > ring bell  Gate  ★ set open
        11  > north      Hall  ★ new room

    Abandoned branches: 2, taking 1m 00s

      Branch 1, from line 2: 1 move in 20s, undone on line 5
        4  > jump  Moat  backed out

      Branch 2, from line 2: 3 moves in 40s, left by restoring "a" on line 9
        6  > Push Gate  Gate  no change
        7  > west       Shed  ★ new room
        8  > east       Gate  in a circle, as on line 1

    Spells without progress: 1, taking 1m 00s

      Gate, lines 2 to 7: 3 failed tries in 1m 00s
        2×  > push gate  Gate
        1×  > jump       Gate
        Ended on line 7 by > west  ★ new room

    == Most troublesome scenes

        Scene  Time lost  Spells  Unsolved  Failed tries  Back-outs  Logs
        Gate      1m 20s       1         0             3          2     1

    """
  with_tool(() => {
    expect run_command("gate") == CommandResult { stdout: expected }
  })
}

test "--scenes ranks the scenes of all the logs" with scenarios {
  expected = """
    == Most troublesome scenes

        Scene  Time lost  Spells  Unsolved  Failed tries  Back-outs  Logs
        Shed      5m 20s       1         1             3          0     1
        Gate      2m 40s       2         0             6          4     2

    """
  with_tool(() => {
    write_file("shed", log_of(["start: Shed", "dig: Shed", "dig: Shed", "300 dig: Shed"]))
    expect run_command("--scenes gate shed gate") == CommandResult { stdout: expected }
    expect run_command("--scenes -", input: log_of(["start: A"])).stdout
      == "== Most troublesome scenes: none\n"
  })
}

test "--json gives the same report to other programs" with scenarios {
  scene = `{"room":"A","lost_ms":30000,"spells":1,"unsolved_spells":0,"failed_tries":1,"back_outs":1,"logs":1}`
  ending = `{"line":4,"kind":"move","text":"e","room":"B","outcome":"progress","discoveries":[{"room":"B"}],"branches":[]}`
  expected = """
    \{"logs":[\{"name":"-","moves":2,"effort_ms":30000,
    "playthrough":[
    \{"line":1,"kind":"start","text":"","room":"A","outcome":"opening",
    "discoveries":[\{"room":"A"}],"branches":[1]},{ending}],
    "branches":[\{"number":1,"fork_line":1,"exit":"undo","exit_line":3,"effort_ms":20000,"rows":[
    \{"line":2,"kind":"move","text":"x","room":"A","outcome":"no_change",
    "discoveries":[],"same_as_line":1,"branches":[]}]}],
    "spells":[\{"scene":"A","first_line":2,"last_line":4,"effort_ms":30000,
    "tries":[\{"command":"x","room":"A","times":1}],"ending":{ending}}],
    "scenes":[{scene}]}],"scenes":[{scene}]}
    """
  with_tool(() => {
    log = log_of(["start: A", "x: A", "undo", "e: B"])
    expect run_command("- --json --min-tries 1", input: log).stdout
      == expected.replace("\n", "") + "\n"
    expect run_command("- --json --min-tries 1 --scenes", input: log).stdout == "[{scene}]\n"
  })
}

test "--min-tries sets how many failed tries make a spell" with scenarios {
  with_tool(() => {
    expect run_command("gate --min-tries 4").stdout.contains("Spells without progress: none\n")
    expect run_command("gate --min-tries 1").stdout
      .contains("Spells without progress: 2, taking 2m 50s\n")
  })
}

test "a spell that no move ended says so" with scenarios {
  with_tool(() => {
    log = log_of(["start: A", "push: A", "restore old: B", "pull: B"])
    printed = run_command("- --min-tries 1", input: log).stdout
    expect printed.contains("Skipped on line 3 (restore \"old\", from before this log)\n")
    expect printed.contains("Still stuck when the log ends.\n")
  })
}

test "--max-gap cuts long pauses short" with scenarios {
  with_tool(() => {
    expect run_command("gate --max-gap 20s").stdout.starts_with("== gate: 7 moves in 1m 50s\n")
  })
}

test "a log can't send control characters to the terminal" with scenarios {
  with_tool(() => {
    log = log_of(["start: A\u{1b}"] + ["x\u{1b}[2J: A\u{1b}"; 4] + ["go\u{1b}: B !\u{1b}"])
    outcome = run_command("-", input: log)
    expect outcome.exit_code == 0 and not outcome.stdout.contains("\u{1b}")
  })
}

test "every bad log is named, and no report is printed" with scenarios {
  with_tool(() => {
    write_file("bad", log_of(["start: Gate", "restore a"]))
    message =
      "playthroughs: bad:2: this log hasn't saved \"a\", so restoring it needs a \"state\"\n"
    expect run_command("gate bad") == CommandResult { exit_code: 1, stderr: message }
    expect run_command("x bad") == CommandResult {
      exit_code: 2,
      stderr: "playthroughs: \"x\": no such file or folder\n" + message,
    }
  })
}

test "a wrong command line is refused" with scenarios {
  with_tool(() => {
    expect run_command(
      each("", "gate --max-gap 0s", "gate --min-tries 0", "gate --nonsense")
    ).exit_code == 2
    expect run_command("--help").stdout.contains("usage")
  })
}

test "a reader that goes away ends the tool with 141" with scenarios {
  with_tool(() => {
    process = start_command("gate")
    process.close_output()
    expect process.wait_for_exit(1m) == 141
  })
}
