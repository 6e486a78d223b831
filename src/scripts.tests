// A short way to write logs in tests, and the log and the puzzle that many of them use.
import json
import ./session { Milliseconds, Session }

pub const gate: List<Str> = [
  "start: Gate",
  "push gate: Gate",
  "save a",
  "jump: Moat !dead",
  "undo",
  "Push Gate: Gate",
  "west: Shed",
  "east: Gate",
  "restore a",
  "90 ring bell: Gate !open",
  "north: Hall !open",
]

pub const door = `{"name":"Door","rooms":["Porch"],"goal":{"flag":"open"}}`

// Each line is `start: STATE`, `COMMAND: STATE`, `save SLOT`, `restore SLOT`, `undo` or `restart`,
// and the last three may have a state too. A state is a room and then any +items and !flags, where
// !won and !lost end the game. So do =won and =lost, which set no flag, and outrank those. Lines
// come ten seconds apart, unless one begins with a number of seconds.
pub fn log_of(script: [Str]) -> Text {
  var log = "", seconds = 0
  for line in script {
    (first_word, rest) = line.cut(' ')
    gap = first_word.to_int()
    seconds += gap else 10
    (typed, state) = (if gap is none { line } else { rest else "" }).cut(':')
    log.add("\{\"at\":\"{Moment.from_seconds(seconds)}\",{event_fields(typed)}")
    if state is some(words) { log.add(state_fields(words)) }
    log.add("}\n")
  }

  log
}

pub fn session_of(script: [Str], max_gap: Milliseconds? = none) -> Session {
  session.read(log_of(script), max_gap)
}

fn event_fields(typed: Str) -> Text {
  match typed.words().list() {
    ["start"] | ["undo"] | ["restart"] => "\"event\":\"{typed}\""
    ["save", slot] => "\"event\":\"save\",\"slot\":\"{slot}\""
    ["restore", slot] => "\"event\":\"restore\",\"slot\":\"{slot}\""
    else => "\"event\":\"move\",\"command\":{json.quote(typed)}"
  }
}

fn state_fields(state: Str) -> Text {
  words = state.words().list()
  items = words.filter_map(word => json.quote(try word.strip_prefix("+"))).join(",")
  flags = words.filter_map(word => json.quote(try word.strip_prefix("!"))).join(",")
  fields = "\"room\":{json.quote(words[0])},\"items\":[{items}],\"flags\":[{flags}]"
  mark = ["=won", "=lost", "!won", "!lost"].first_where(word => words.has(word))
  ending = mark.map(word => json.quote(word[1..])) else "null"
  ",\"ending\":{ending},\"state\":\{{fields}}"
}
