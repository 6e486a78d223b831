// How the command refuses a wrong option, a bad file or too much time. The tests of what it prints
// otherwise are in end_to_end/.
import server/scenarios { CommandResult, start_command }
import ./end_to_end/tool { File, run, run_on, run_puzzles, with_files }
import ./scripts { door, gate, log_of }

// A run that printed no report, and made these complaints in order.
fn refused(exit_code: Int, complaints: [Str]) -> CommandResult {
  CommandResult { exit_code, stderr: complaints.map(line => "playthroughs: {line}\n").join("") }
}

// With an empty file named "bad", and no file named "x".
const bad_log = `bad:1: a log has to begin with a "start" event`
const bad_puzzles = "bad:1: there are no puzzles"
const missing = `"x": no such file or folder`

test "a wrong command line is refused" with scenarios {
  expect run("").exit_code == 2
  expect run_on(gate, each("--max-gap 0s", "--min-tries 0", "--nonsense")).exit_code == 2
  expect run("--help").stdout.contains("usage")
}

test "--puzzles can't be used with --scenes" with scenarios {
  outcome = run_puzzles(door, [("gate", log_of(gate))], "--scenes")
  expect outcome.exit_code == 2 and outcome.stdout == ""
  expect outcome.stderr.contains("--scenes can't be used with --puzzles")
}

test "--ignore refuses an empty word, or one with a space in it" with scenarios {
  outcome = run_on(gate, "--ignore '{each("look,,i", "look under", "")}'")
  expect outcome.exit_code == 2 and outcome.stdout == "" and outcome.stderr.contains("--ignore")
}

test "a reader that goes away ends the tool with 141" with scenarios {
  with_files([("gate", log_of(gate))], () => {
    process = start_command("gate")
    process.close_output()
    expect process.wait_for_exit(1m) == 141
  })
}

test "each fault in a log has its message" with scenarios {
  (script, message) = each(
    (["look: A"], `1: a log has to begin with a "start" event`),
    (["start: A", "look"], `2: this event needs a "state"`),
    (
      ["start: A", "start: A"],
      `2: only the first event can be a "start"; later ones are a "restart"`,
    ),
    (["start: A", "-1 undo"], "2: the time is earlier than on the line before"),
    (["start: A", "e: B", "save s: A"], "3: the state should be the same as on line 2"),
    (["start: A", "e: B", "undo: C"], "3: undoing moves can't lead to this state"),
    (
      ["start: A", "e: C", "restore old: B", "undo: A"],
      "4: undoing moves can't lead to this state",
    ),
  )
  expect run("-", input: log_of(script)) == refused(1, ["-:{message}"])
}

test "every bad log is named, and no report is printed" with scenarios {
  files = [("gate", log_of(gate)), ("bad", log_of(["start: Gate", "restore a"]))]
  unknown_slot = `bad:2: this log hasn't saved "a", so restoring it needs a "state"`
  expect run("gate bad", files) == refused(1, [unknown_slot])
  expect run("x bad", files) == refused(2, [missing, unknown_slot])
}

test "an unreadable log sets the exit code, even after a bad one" with scenarios {
  log = log_of(["start: Gate", "north: Yard", "save a: Gate"])
  expect run("bad missing", [("bad", log)]) == refused(2, [
    "bad:3: the state should be the same as on line 2",
    `"missing": no such file or folder`,
  ])
}

test "a bad file of puzzles is refused like a bad log" with scenarios {
  chest = `{"name":"Chest","rooms":["Hall"],"goal":{"item":"gold","flag":"chest_open"}}`
  (listed, message) = each(
    ("{door}\n\n{chest}", `3: a goal has to be exactly one "room", "item" or "flag"`),
    ("\n{door}\n{door}", "3: the puzzle on line 2 already has this name"),
    (door.replace("Door", ""), "1: a puzzle's name can't be empty"),
    (door.replace(`"Porch"`, ""), "1: a puzzle needs at least one room"),
    (`{"name":"Door"}`, `1: "rooms": is needed`),
    ("\n\n", "1: there are no puzzles"),
  )
  expect run_puzzles(listed, [("gate", log_of(gate))]) == refused(1, ["puzzles:{message}"])
}

test "with --puzzles, every bad file is named, and no report is printed" with scenarios {
  files: List<File> = [("puzzles", door), ("gate", log_of(gate)), ("bad", "")]
  expect run("--puzzles puzzles gate bad", files) == refused(1, [bad_log])
  expect run("--puzzles bad gate bad", files) == refused(1, [bad_puzzles, bad_log])
  expect run("--puzzles bad x", files) == refused(2, [bad_puzzles, missing])
  expect run("--puzzles x gate", files) == refused(2, [missing])
  expect run("--puzzles x bad", files) == refused(2, [missing, bad_log])
}

const too_much_time = "too much time: the logs add up to more than 1,000,000,000 hours"

test "logs whose clocks are thousands of years out are refused" with scenarios {
  // This runs from the year 1 to the year 9999.
  log = log_of(["-62135596800 start: Porch", "315506361600 a: Porch", "0 a: Porch", "0 a: Porch"])
  arguments = each("--scenes", "--puzzles puzzles") + " log".repeat(229)
  expect run(arguments, [("puzzles", door), ("log", log)]) == refused(1, [too_much_time])
}

test "the limit on time is exact, and comes after --max-gap and any other fault" with scenarios {
  files: List<File> = [
    ("long", log_of(["start: A", "{50_000_000 * 3600} wait: A"])),
    ("short", log_of(["start: A", "1 wait: A"])),
    ("bad", ""),
  ]
  at_limit = " long".repeat(20)
  over_limit = "short" + at_limit
  expect run("--min-tries 1" + at_limit, files).stdout.contains("A      1000000000h 00m 00s")
  expect run(over_limit, files) == refused(1, [too_much_time])
  expect run("--max-gap 1m {over_limit}", files).exit_code == 0
  expect run("{over_limit} bad", files) == refused(1, [bad_log])
  expect run("--puzzles bad {over_limit}", files) == refused(1, [bad_puzzles, too_much_time])
}

type Millennia = Int where 0 <= it <= 8
type Dozens = Int where 1 <= it <= 30
type Clocks = List<(Millennia, Dozens)> where 1 <= it.size <= 2

table Mode     | options: Str {
  whole        | ""
  json         | "--json"
  scenes       | "--scenes"
  puzzles      | "--puzzles puzzles"
  json_puzzles | "--json --puzzles puzzles"
}

// Each log has one long pause, and is named dozens of times.
test "any report is printed just if the logs come to a billion hours or less" (
  clocks: Clocks,
  gap: Millennia?,
  mode: Mode,
) with scenarios {
  millennium_hours = 8_760_000
  longest = gap.map(millennia => max(millennia * millennium_hours, 1))
  var files: List<File> = [("puzzles", door)]
  var command = "--min-tries 1 {mode.options}", total = 0
  if longest is some(hours) { command.add(" --max-gap {hours}h") }
  for index, (millennia, dozens) in clocks {
    name = ["first", "second"][index]
    pause = millennia * millennium_hours
    files.push((name, log_of(["start: Porch", "{pause * 3600} wait: Porch"])))
    command.add(" {name}".repeat(12 * dozens))
    total += 12 * dozens * min(pause, longest else pause)
  }

  outcome = run(command, files)
  if total > 1_000_000_000 {
    expect outcome == refused(1, [too_much_time])
  } else {
    expect outcome.exit_code == 0 and outcome.stdout != "" and outcome.stderr == ""
  }
}
