// Lays out a report for a terminal. Text from a log can't put control characters in it.
import printf
import unicode
import ./puzzle_report { LogRow, PuzzleReport }
import ./report { BranchReport, LogReport, Report, Row, SpellReport }
import ./scenes { Scene }
import ./session { Milliseconds }
import ./situations { Fact }

pub fn whole_report(report: Report) -> Text {
  report.logs.map(log => log_section(log) + "\n").join("") + scenes_section(report.scenes)
}

pub fn scenes_section(scenes: [Scene]) -> Text {
  if scenes.is_empty() { return "== Most troublesome scenes: none\n" }

  var cells: List<List<Text>> = [
    ["Scene", "Time lost", "Spells", "Unsolved", "Failed tries", "Back-outs", "Logs"],
  ]
  for scene in scenes {
    counts = [scene.spells, scene.unsolved_spells, scene.failed_tries, scene.back_outs, scene.logs]
    cells.push([scene.room, clock(scene.lost_ms)] + counts.map(count => "{count}"))
  }

  "== Most troublesome scenes\n\n"
    + indented_table(cells, [:left, :right, :right, :right, :right, :right, :right])
}

fn log_section(log: LogReport) -> Text {
  var out = line("== {log.name}: {log.moves.with_noun("move", "moves")} in {clock(log.effort_ms)}")
  out.add("\nSurviving playthrough: {move_count(log.playthrough)}\n")
  out.add(rows_table(log.playthrough))

  abandoned = log.branches.sum(branch => branch.effort_ms)
  out.add(heading("Abandoned branches", log.branches.size, abandoned))
  for branch in log.branches { out.add("\n" + branch_section(branch)) }

  stuck = log.spells.sum(spell => spell.effort_ms)
  out.add(heading("Spells without progress", log.spells.size, stuck))
  for spell in log.spells { out.add("\n" + spell_section(spell)) }
  out
}

fn heading(title: Str, count: Size, effort: Milliseconds) -> Text {
  if count == 0 {
    "\n{title}: none\n"
  } else {
    "\n{title}: {count.with_commas()}, taking {clock(effort)}\n"
  }
}

fn branch_section(branch: BranchReport) -> Text {
  exit = match branch.exit {
    :undo => "undone"
    :restore(slot) => "left by restoring \"{slot}\""
    :restart => "left by restarting"
  }

  size = "{move_count(branch.rows)} in {clock(branch.effort_ms)}"
  title = "Branch {branch.number}, from line {branch.fork_line}"
  line("  {title}: {size}, {exit} on line {branch.exit_line}") + rows_table(branch.rows)
}

fn spell_section(spell: SpellReport) -> Text {
  tries = try_count(spell.tries.sum(tried => tried.times))
  lines = "lines {spell.first_line} to {spell.last_line}"
  cells: List<List<Text>> =
    spell.tries.map(tried => ["{tried.times}×", "> {tried.command}", tried.room])
  line("  {spell.scene}, {lines}: {tries} in {clock(spell.effort_ms)}")
    + indented_table(cells, [:right])
    + line("    {ending(spell.ending)}")
}

fn ending(last: Row?) -> Text {
  row = last else return "Still stuck when the log ends."
  if row.kind is not :move { return "Skipped on line {row.line} {label(row)}" }
  "Ended on line {row.line} by {label(row)}  {remark(row)}"
}

fn try_count(count: Int) -> Text { count.with_noun("failed try", "failed tries") }

fn move_count(rows: [Row]) -> Text {
  rows.count(row => row.kind is :move).with_noun("move", "moves")
}

fn rows_table(rows: [Row]) -> Text {
  var cells = List<List<Text>>()
  for run in runs(rows) {
    first = run[0]
    text = if first.outcome is :ignored { "({move_count(run)} ignored)" } else { label(first) }
    cells.push(["{first.line}", text, first.room, remark(first)])
    for row in run {
      for number in row.branches { cells.push(["", "└─ branch {number}"]) }
    }
  }

  indented_table(cells, [:right])
}

// Gathers the ignored moves that came one after another in the log. Any other row is alone.
fn runs(rows: [Row]) -> List<[Row]> {
  var found = List<[Row]>(), first = 0
  for end in 1..=rows.size {
    if rows.get(end) is some(next) and next.continues_run { continue }

    found.push(rows[first..end])
    first = end
  }

  found
}

fn label(row: Row) -> Text {
  match row.kind {
    :start => "(start)"
    :move => "> {row.text}"
    :restart => "(restart, with another opening)"
    :outside_save => "(restore \"{row.text}\", from before this log)"
  }
}

fn remark(row: Row) -> Text {
  match row.outcome {
    :progress => "★ " + row.discoveries.map(fact => discovery(fact)).join(", ")
    :won => "won the game"
    :after_win => "after the win"
    :lost => "lost the game"
    :no_change => "no change"
    :circle => "in a circle, as on line {row.same_as_line else panic("a circle repeats a point")}"
    :backed_out => "backed out"
    :opening | :ignored | :old_ground => ""
  }
}

fn discovery(fact: Fact) -> Text {
  match fact {
    :room(_) => "new room"
    :item(name) => "got {name}"
    :flag(name) => "set {name}"
  }
}

pub fn puzzles_report(puzzles: [PuzzleReport]) -> Text {
  var cells: List<List<Text>> = [
    ["Puzzle", "Time", "Failed tries", "Unsolved", "Solved", "Bypassed", "Skipped", "Unreached"],
  ]
  for puzzle in puzzles {
    logs = [puzzle.unsolved, puzzle.solved, puzzle.bypassed, puzzle.skipped, puzzle.unreached]
    cells.push(
      [puzzle.name, clock(puzzle.effort_ms), "{puzzle.failed_tries}"] + logs.map(count => "{count}")
    )
  }

  var out = "== Puzzles\n\n"
    + indented_table(cells, [:left, :right, :right, :right, :right, :right, :right, :right])
  for puzzle in puzzles { out.add("\n" + puzzle_section(puzzle)) }
  out
}

fn puzzle_section(puzzle: PuzzleReport) -> Text {
  var out = line("== {puzzle.name}")
  if not puzzle.unseen.is_empty() {
    out.add("\n" + line("    Not in any log: {puzzle.unseen.map(fact => named(fact)).join(", ")}"))
  }

  logs: List<List<Text>> = puzzle.logs.map(log => [
    log.name,
    clock(log.effort_ms),
    try_count(log.failed_tries),
    status(log),
  ])
  if not logs.is_empty() { out.add("\n" + indented_table(logs, [:left, :right])) }

  tries: List<List<Text>> = puzzle.tries.map(tried => [
    "{tried.times}×",
    "> {tried.command}",
    tried.room,
    "in {tried.logs.with_noun("log", "logs")}",
  ])
  if not tries.is_empty() { out.add("\n" + indented_table(tries, [:right])) }
  out
}

fn status(log: LogRow) -> Text {
  var out = copy log.status.name
  if log.line is some(number) { out.add(" on line {number}") }
  if log.command is some(command) { out.add(" by > {command}") }
  out
}

fn named(fact: Fact) -> Text {
  match fact {
    :room(name) => "room {name}"
    :item(name) => "item {name}"
    :flag(name) => "flag {name}"
  }
}

fn line(text: Str) -> Text { printf.replace_control_chars(text) + "\n" }

fn indented_table(rows: [List<Text>], alignments: [unicode.Align]) -> Text {
  var out = ""
  for row in unicode.format_table(rows, alignments).lines() { out.add("    {row.trim_end()}\n") }
  out
}

fn clock(effort: Milliseconds) -> Text {
  seconds = effort / 1000
  if seconds < 60 { return "{seconds}s" }
  if seconds < 3600 { return "{seconds / 60}m {(seconds % 60).zero_pad(2)}s" }
  "{seconds / 3600}h {(seconds / 60 % 60).zero_pad(2)}m {(seconds % 60).zero_pad(2)}s"
}

expect clock(59_999) == "59s" and clock(60_000) == "1m 00s" and clock(3_725_000) == "1h 02m 05s"
