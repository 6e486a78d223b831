// These tests run the real main on a simulated machine.
import server/scenarios { CommandResult, run_command, start_command, write_file }
import ./scripts { door, gate, log_of }

fn with_tool(scene: fn()) {
  scenarios.run(main, autostart: false, () => {
    write_file("gate", log_of(gate))
    scene()
  })
}

test "every bad log is named, and no report is printed" with scenarios {
  with_tool(() => {
    write_file("bad", log_of(["start: Gate", "restore a"]))
    message =
      "playthroughs: bad:2: this log hasn't saved \"a\", so restoring it needs a \"state\"\n"
    expect run_command("gate bad") == CommandResult { exit_code: 1, stderr: message }
    expect run_command("x bad") == CommandResult {
      exit_code: 2,
      stderr: "playthroughs: \"x\": no such file or folder\n" + message,
    }
  })
}

test "each fault in a log has its message" with scenarios {
  (script, message) = each(
    (["look: A"], `1: a log has to begin with a "start" event`),
    (["start: A", "look"], `2: this event needs a "state"`),
    (
      ["start: A", "start: A"],
      `2: only the first event can be a "start"; later ones are a "restart"`,
    ),
    (["start: A", "-1 undo"], "2: the time is earlier than on the line before"),
    (["start: A", "e: B", "save s: A"], "3: the state should be the same as on line 2"),
    (["start: A", "e: B", "undo: C"], "3: undoing moves can't lead to this state"),
    (
      ["start: A", "e: C", "restore old: B", "undo: A"],
      "4: undoing moves can't lead to this state",
    ),
  )
  with_tool(() => {
    expect run_command("-", input: log_of(script))
      == CommandResult { exit_code: 1, stderr: "playthroughs: -:{message}\n" }
  })
}

test "a wrong command line is refused" with scenarios {
  with_tool(() => {
    expect run_command(
      each("", "gate --max-gap 0s", "gate --min-tries 0", "gate --nonsense")
    ).exit_code == 2
    expect run_command("--help").stdout.contains("usage")
  })
}

test "a reader that goes away ends the tool with 141" with scenarios {
  with_tool(() => {
    process = start_command("gate")
    process.close_output()
    expect process.wait_for_exit(1m) == 141
  })
}

test "a bad file of puzzles is refused like a bad log" with scenarios {
  (listed, message) = each(
    (
      door
        + "\n\n"
        + `{"name":"Chest","rooms":["Hall"],"goal":{"item":"gold","flag":"chest_open"}}`,
      `3: a goal has to be exactly one "room", "item" or "flag"`,
    ),
    ("\n{door}\n{door}", "3: the puzzle on line 2 already has this name"),
    (door.replace("Door", ""), "1: a puzzle's name can't be empty"),
    (door.replace(`"Porch"`, ""), "1: a puzzle needs at least one room"),
    (`{"name":"Door"}`, `1: "rooms": is needed`),
    ("\n\n", "1: there are no puzzles"),
  )
  with_tool(() => {
    write_file("puzzles", listed)
    expect run_command("--puzzles puzzles gate")
      == CommandResult { exit_code: 1, stderr: "playthroughs: puzzles:{message}\n" }
  })
}

test "with --puzzles, every bad file is named, and no report is printed" with scenarios {
  bad_log = "playthroughs: bad:1: a log has to begin with a \"start\" event\n"
  no_puzzles = "playthroughs: bad:1: there are no puzzles\n"
  missing = "playthroughs: \"x\": no such file or folder\n"
  (arguments, exit_code, stderr) = each(
    ("puzzles gate bad", 1, bad_log),
    ("bad gate bad", 1, no_puzzles + bad_log),
    ("bad x", 2, no_puzzles + missing),
    ("x gate", 2, missing),
    ("x bad", 2, missing + bad_log),
  )
  with_tool(() => {
    write_file("puzzles", door)
    write_file("bad", "")
    expect run_command("--puzzles {arguments}") == CommandResult { exit_code, stderr }
  })
}

test "--puzzles can't be used with --scenes" with scenarios {
  with_tool(() => {
    write_file("puzzles", door)
    outcome = run_command("--puzzles puzzles --scenes gate")
    expect outcome.exit_code == 2 and outcome.stdout == ""
    expect outcome.stderr.contains("--scenes can't be used with --puzzles")
  })
}

test "--ignore refuses an empty word, or one with a space in it" with scenarios {
  with_tool(() => {
    outcome = run_command("--ignore '{each("look,,i", "look under", "")}' gate")
    expect outcome.exit_code == 2 and outcome.stdout == "" and outcome.stderr.contains("--ignore")
  })
}

const too_much_time = CommandResult {
  exit_code: 1,
  stderr: "playthroughs: too much time: the logs add up to more than 1,000,000,000 hours\n",
}

test "logs whose clocks are thousands of years out are refused" with scenarios {
  // This runs from the year 1 to the year 9999.
  log = log_of(["-62135596800 start: A", "315506361600 a: A", "0 a: A", "0 a: A"])
  with_tool(() => {
    write_file("puzzles", `{"name":"Door","rooms":["A"],"goal":{"flag":"open"}}`)
    write_file("log", log)
    expect run_command(each("--scenes", "--puzzles puzzles") + " log".repeat(229)) == too_much_time
  })
}

test "the limit on time is exact, and comes after --max-gap and any other fault" with scenarios {
  at_limit = " long".repeat(20)
  with_tool(() => {
    write_file("long", log_of(["start: A", "{50_000_000 * 3600} wait: A"]))
    write_file("short", log_of(["start: A", "1 wait: A"]))
    write_file("bad", "")
    expect run_command("--min-tries 1" + at_limit).stdout.contains("A      1000000000h 00m 00s")
    expect run_command("short" + at_limit) == too_much_time
    expect run_command("--max-gap 1m short" + at_limit).exit_code == 0
    expect run_command("short" + at_limit + " bad") == CommandResult {
      exit_code: 1,
      stderr: "playthroughs: bad:1: a log has to begin with a \"start\" event\n",
    }

    expect run_command("--puzzles bad short" + at_limit) == CommandResult {
      exit_code: 1,
      stderr: "playthroughs: bad:1: there are no puzzles\n" + too_much_time.stderr,
    }
  })
}

type Millennia = Int where 0 <= it <= 8
type Dozens = Int where 1 <= it <= 30
type Clocks = List<(Millennia, Dozens)> where 1 <= it.size <= 2

table Mode     | options: Str {
  whole        | ""
  json         | "--json"
  scenes       | "--scenes"
  puzzles      | "--puzzles puzzles"
  json_puzzles | "--json --puzzles puzzles"
}

// Each log has one long pause, and is named dozens of times.
test "any report is printed just if the logs come to a billion hours or less" (
  clocks: Clocks,
  gap: Millennia?,
  mode: Mode,
) with scenarios {
  millennium_hours = 8_760_000
  with_tool(() => {
    write_file("puzzles", `{"name":"Door","rooms":["A"],"goal":{"flag":"open"}}`)
    longest = gap.map(millennia => max(millennia * millennium_hours, 1))
    var command = "--min-tries 1 {mode.options}", total = 0
    if longest is some(hours) { command.add(" --max-gap {hours}h") }
    for index, (millennia, dozens) in clocks {
      pause = millennia * millennium_hours
      write_file("log{index}", log_of(["start: A", "{pause * 3600} wait: A"]))
      command.add(" log{index}".repeat(12 * dozens))
      total += 12 * dozens * min(pause, longest else pause)
    }

    outcome = run_command(command)
    if total > 1_000_000_000 {
      expect outcome == too_much_time
    } else {
      expect outcome.exit_code == 0 and outcome.stdout != "" and outcome.stderr == ""
    }
  })
}
