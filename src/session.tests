import tasks
import ./scripts { log_of, session_of }

test "each step has its place in the tree, and the time since the line before" {
  played = session_of(["start: Hall", "5 north: Yard", "0 save a", "7 undo", "3600 restore a"])
  expect played.steps.map(step => (step.line_number, step.origin, step.destination, step.effort))
    == [(2, 0, 1, 5000), (3, 1, 1, 0), (4, 1, 0, 7000), (5, 0, 1, 3_600_000)]
  expect played.situation_at(1).room == "Yard"
}

test "a long gap can be cut short" {
  log = log_of(["start: Hall", "5 look: Hall", "3600 look: Hall"])
  expect read(log, max_gap: 60_000).steps.map(step => step.effort) == [5000, 60_000]
}

test "blank lines, CR LF and a byte-order mark are accepted" {
  log = log_of(["start: Hall", "look: Hall"]).replace("\n", "\r\n\r\n")
  expect read("\u{feff}" + log).steps.map(step => step.line_number) == [3]
}

type Space = space | tab | carriage_return | line_feed

test "a byte-order mark changes nothing, whatever blank space follows it" (spaces: List<Space>) {
  blank = spaces
    .map(space => match space {
      :space => " "
      :tab => "\t"
      :carriage_return => "\r"
      :line_feed => "\n"
    })
    .join("")
  log = log_of(["start: Hall", "look: Hall"])
  expect read("\u{feff}" + blank + log).steps == read(blank + log).steps
  expect read("\u{feff}" + blank) fails BadLine { line_number: 1, problem: :no_start }

  // It's only a mark at the very start.
  expect read(blank + "\n\u{feff}\n" + log) fails BadLine { problem: :malformed(_), .. }
}

test "a bad log is refused with the line that's at fault" {
  expect session_of([]) fails BadLine { line_number: 1, problem: :no_start }
  expect session_of(["look: Hall"]) fails BadLine { line_number: 1, problem: :no_start }
  expect session_of(["start"]) fails BadLine { line_number: 1, problem: :missing("state") }
  expect session_of(["start: Hall", "look"]) fails BadLine {
    line_number: 2,
    problem: :missing("state"),
  }

  expect session_of(["start: Hall", "start: Hall"]) fails BadLine {
    line_number: 2,
    problem: :second_start,
  }

  expect session_of(["start: Hall", "undo", "-1 undo"]) fails BadLine {
    line_number: 3,
    problem: :time_runs_backward,
  }
}

// Changes one byte of a valid log, or truncates it there.
test "a damaged log is read or refused, with no panic or hang" (position: u16, new_byte: u8?) {
  script = ["start: A", "go: B +key !lit", "save a", "undo: A", "restart: C", "restore a"]
  var log = log_of(script).into_bytes()
  index = Int(position) % log.size
  if new_byte is some(byte) { log[index] = byte } else { log.truncate(index) }
  _ = tasks.isolated(
    limits: tasks.Limits { cpu: :total(1s), memory: 1 << 28 },
    () => read(log).steps.size catch BadLine(_) { 0 },
  )
}

test "time that runs backward by less than a millisecond is refused too" {
  first =
    `{"at":"2027-01-04T10:00:00.0009Z","event":"start","state":{"room":"A","items":[],"flags":[]}}`
  undo = `{"at":"2027-01-04T10:00:00.0001Z","event":"undo"}`
  expect read("{first}\n{undo}\n") fails BadLine { line_number: 2, problem: :time_runs_backward }
}
