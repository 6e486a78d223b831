// Plays drawn inputs as a game would, and writes the log, for model.tests and properties.tests. It
// has no tree: what has been played is a list of log lines, and a save is a copy of that list.
import ./analysis { Analysis, analyze }
import ./history { Ending }
import ./ignoring { IgnoreList }
import ./puzzle_report { PuzzleReport }
import ./puzzles { Puzzle }
import ./report { LogReport, describe }
import ./scripts { session_of }
import ./situations { Fact }

pub type Name = a | b | c
pub type Seconds = Int where 0 <= it <= 100
pub type MaxGap = Seconds where it > 0
pub type FewMoves = Int where 0 <= it <= 3
pub type FewTries = Int where 1 <= it <= 3

pub type Input =
  | look
  | go(Name)
  | toggle_item(Name)
  | set_flag(Name)
  | win
  | lose
  | end_in(Name, Ending)  // ends the game in any room, and sets no flag
  | undo
  | undo_by(FewMoves)  // records the state from that many moves ago, so with 0 the game refused
  | undo_jump  // records the state from before the latest restore or restart, if the rules allow it
  | save(Name)
  | restore(Name)  // of a save from before the log, if this one hasn't saved the slot
  | restart
  | restart_in(Name)  // the log starts in a, so b and c are other openings

pub type ShortLog = List<(Input, Seconds)> where it.size <= 20
pub type FewLogs = List<ShortLog> where it.size <= 4

// Line n of the log is at index n - 1.
pub data Line {
  input: Input,
  seconds: Int,
  before: List<Int>,
  after: List<Int>,
  state: List<Text>,
  is_take_back: Bool = false,
}

pub table Word | typed: Str {
  act          | "ACT"
  acton        | "acton"
  star         | "*"
}

pub type Ignored = List<Word> where it.size <= 2

pub data Game { lines: List<Line>, max_gap: MaxGap?, ignored: Ignored }

pub fn Input.is_move(self) -> Bool {
  self is :look | :go(_) | :toggle_item(_) | :set_flag(_) | :win | :lose | :end_in(_, _)
}

pub fn Input.is_undo(self) -> Bool { self is :undo | :undo_by(_) | :undo_jump }
pub fn Input.is_jump(self) -> Bool { self is :restore(_) | :restart | :restart_in(_) }

// A move's seconds choose its words too, so that some tries differ only in case or spacing.
pub fn Line.command(self) -> Text {
  ["act", "act on", "Act", "act  ON", "acton", "*act"][@seconds % 6]
}

pub fn Line.ending(self) -> Ending? {
  if not @input.is_move() { return none }
  if @input is :end_in(_, ending) { return ending }
  if @state.has("!won") { :won } else if @state.has("!lost") { :lost } else { none }
}

// A state is a room, and then the sorted items and flags.
fn changed(state: [Text], input: Input) -> List<Text> {
  var room = copy state[0], things = copy state[1..]
  match input {
    :go(name) | :end_in(name, _) => room = "{name}"
    :toggle_item(name) if things.has("+{name}") => things.retain(thing => thing != "+{name}")
    :toggle_item(name) => things.push("+{name}")
    :set_flag(name) => things.push_unique("!{name}")
    :win | :lose => if not things.has("!won") and not things.has("!lost") {
      things.push(if input is :win { "!won" } else { "!lost" })
    }
    else => {}
  }

  [room] + things.sorted()
}

pub fn word_for(fact: Fact) -> Text {
  match fact {
    :room(name) => name
    :item(name) => "+{name}"
    :flag(name) => "!{name}"
  }
}

// What a slot held before the log. One holds just what the log starts with.
table old_save(slot: Name) -> List<Text> {
  :a => ["a"]
  :b => ["b", "+a"]
  :c => ["a", "!a"]
}

// What's left after an undo whose state is the one from `count` moves ago. The log doesn't have the
// count, so where several points have that state, it's the rule in NOTES.md that picks one.
fn undone_by(lines: [Line], played: [Int], count: Int) -> List<Int> {
  states = played.map(number => lines[number - 1].state)
  moves = played.count(number => lines[number - 1].input.is_move())
  recorded = states[played.size - 1 - min(count, moves)]
  if moves == 0 or (recorded == states[played.size - 1] and recorded != states[played.size - 2]) {
    return played
  }

  nearest = states[..played.size - 1].find_last_where(state => state == recorded)
  played[..(nearest else panic("an earlier point has it")) + 1]
}

// How many moves ago the tester last had the state, unless an opening has come since.
pub fn moves_since(lines: [Line], state: [Text]) -> Int? {
  played = lines[lines.size - 1].after
  moves = played.count(number => lines[number - 1].input.is_move())
  played.last_items(moves + 1).reversed().find_where(number => lines[number - 1].state == state)
}

// The index of the latest restore or restart, or else of the start.
fn latest_jump(lines: [Line]) -> Int {
  lines.find_last_where(line => line.input.is_jump()) else panic("the start is one")
}

fn state_before(lines: [Line], index: Int) -> List<Text> {
  lines[last(lines[index].before) - 1].state
}

// Whether an undo with this state, if it can't be one of moves, takes that line back.
pub fn may_take_back(lines: [Line], state: [Text]) -> Bool {
  jump = latest_jump(lines)
  lines[lines.size - 1].after == lines[jump].after
    and state == state_before(lines, jump)
    and not lines[jump..].any(line => line.is_take_back)
}

pub fn play(inputs: [(Input, Seconds)], max_gap: MaxGap? = none, ignored: Ignored = []) -> Game {
  var lines: List<Line> = [
    Line { input: :restart, seconds: 0, before: [1], after: [1], state: ["a"] },
  ]
  var slots = Map<Name, List<Int>>()
  for (input, seconds) in inputs {
    before = copy lines[lines.size - 1].after
    number = lines.size + 1
    var after = copy before, opening: List<Text>? = none, is_take_back = false
    match input {
      :undo => if lines[last(after) - 1].input.is_move() { _ = after.pop() }
      :undo_by(count) => after = undone_by(lines, before, count)
      :undo_jump => {
        recorded = state_before(lines, latest_jump(lines))
        if moves_since(lines, recorded) is some(count) {
          after = undone_by(lines, before, count)
        } else if may_take_back(lines, recorded) {
          after = lines[latest_jump(lines)].before
          is_take_back = true
        } else {
          after = undone_by(lines, before, 0)
        }
      }
      :save(slot) => slots[slot] = after
      :restore(slot) => {
        if not slots.has(slot) { opening = old_save(slot) }
        after = copy slots.get_or_insert(slot, [1, number])
      }
      :restart | :restart_in(:a) => after = [1]
      :restart_in(room) => {
        opening = ["{room}"]
        after = [1, number]
      }
      else => {}
    }

    state = opening else changed(lines[last(after) - 1].state, input)
    if input.is_move() { after.push(number) }
    lines.push(Line { input, seconds, before, after, state, is_take_back })
  }

  Game { lines, max_gap, ignored }
}

pub fn last(numbers: [Int]) -> Int { numbers[numbers.size - 1] }
pub fn Game.at(self, number: Int) -> read Line { @lines[number - 1] }
pub fn Game.numbers(self) -> List<Int> { List.filled_by(@lines.size - 1, index => index + 2) }
pub fn Game.moves(self) -> List<Int> { @numbers().filter(number => @at(number).input.is_move()) }

// The lines that have a row in the report: the moves, and the openings other than the start.
pub fn Game.rows(self) -> List<Int> {
  @numbers().filter(number => last(@at(number).after) == number)
}

pub fn Game.wins(self) -> List<Int> { @moves().filter(move => @at(move).ending() == :won) }

pub fn Game.script(self, records_every_state: Bool) -> List<Text> {
  var script: List<Text> = ["start: a"]
  for number in @numbers() {
    line = @at(number)
    typed = match line.input {
      :undo | :undo_by(_) | :undo_jump => "undo"
      :restart | :restart_in(_) => "restart"
      :save(slot) => "save {slot}"
      :restore(slot) => "restore {slot}"
      else => line.command()
    }

    needs_state =
      last(line.after) == number or line.input is :restart_in(_) | :undo_by(_) | :undo_jump
    state = if needs_state or records_every_state { ": {line.state.join(" ")}" } else { "" }
    mark = if line.input is :end_in(_, ending) { " ={ending.name}" } else { "" }
    script.push("{line.seconds} {typed}{state}{mark}")
  }

  script
}

pub fn Game.analysis(self, records_every_state: Bool, min_tries: Int) -> Analysis {
  script = @script(records_every_state)
  played = session_of(script.map(line => line[..]), @max_gap.map(seconds => seconds * 1000))
  if @ignored.is_empty() { return analyze(played, min_tries) }
  analyze(played, min_tries, IgnoreList.of(@ignored.map(word => word.typed).join(",")))
}

pub fn Game.report(self, records_every_state: Bool, min_tries: Int) -> LogReport {
  describe("log", @analysis(records_every_state, min_tries))
}

pub type Rooms = List<Name> where 1 <= it.size <= 3
pub type Goal = room(Name) | item(Name) | flag(Name)

pub fn puzzle_of(name: Str, rooms: [Name], goal: Goal) -> Puzzle {
  fact: Fact = match goal {
    :room(room) => :room(room.name)
    :item(item) => :item(item.name)
    :flag(flag) => :flag(flag.name)
  }

  Puzzle { name, rooms: rooms.map(room => "{room}"), goal: fact }
}

pub type FewPuzzles = List<(Rooms, Goal)> where 1 <= it.size <= 3

// Their names run backward, so that ranking by name would show.
pub fn puzzles_of(drawn: FewPuzzles) -> List<Puzzle> {
  List.filled_by(drawn.size, index => puzzle_of("{9 - index}", drawn[index].0, drawn[index].1))
}

pub fn report_on(games: [Game], puzzles: [Puzzle]) -> List<PuzzleReport> {
  logs = List.filled_by(
    games.size,
    index => puzzle_report.describe("log {index}", games[index].analysis(false, 3), puzzles),
  )
  puzzle_report.combine(puzzles, logs)
}
