// Reads one line of a test log. README.md describes the format.
import json { Json }
import ./history { Ending, Move }
import ./refusals { Problem }
import ./situations { State }

pub type Action = start | move(Move) | save(slot: Text) | restore(slot: Text) | undo | restart

// `state` is the situation after the action.
pub data Record { at: Moment, action: Action, state: State? }

pub const byte_order_mark = "\u{feff}"

// A byte-order mark that begins a file counts as blank.
pub fn is_blank(line: [u8], line_number: Int) -> Bool {
  content = if line_number == 1 { line.strip_prefix(byte_order_mark) else line } else { line }
  content.trim().is_empty()
}

type Event = start | move | save | restore | undo | restart

data Line is Json {
  at: Moment,
  event: Event,
  command: Text?,
  ending: Ending?,
  slot: Text?,
  state: State?,
}

pub fn parse(source: [u8]) -> Record {
  line = json.decode_strict<Line>(source, ignores_unknown_names: true) catch e {
    fail Problem.malformed("{e}")
  }

  action: Action = match line.event {
    :start => :start
    :move => :move(Move { command: needed(line.command, "command"), ending: line.ending })
    :save => :save(needed(line.slot, "slot"))
    :restore => :restore(needed(line.slot, "slot"))
    :undo => :undo
    :restart => :restart
  }

  Record { at: line.at, action, state: line.state }
}

fn needed(value: Text?, field: Str) -> Text { value else fail Problem.missing(field) }
