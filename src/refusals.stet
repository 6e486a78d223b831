// Why a log or a file of puzzles is refused, and at which line.

pub data BadLine { line_number: Int, problem: Problem }

pub type Problem =
  | malformed(Text)

  // In a log
  | missing(field: Text)
  | no_start
  | second_start
  | time_runs_backward
  | unknown_slot(Text)
  | contradicts(line_number: Int)
  | undo_leads_nowhere

  // In a file of puzzles
  | empty_name
  | repeated_name(line_number: Int)
  | no_rooms
  | bad_goal
  | no_puzzles

pub fn Problem.message(self) -> Text {
  match self {
    :malformed(reason) => reason
    :missing(field) => "this event needs a \"{field}\""
    :no_start => "a log has to begin with a \"start\" event"
    :second_start => "only the first event can be a \"start\"; later ones are a \"restart\""
    :time_runs_backward => "the time is earlier than on the line before"
    :unknown_slot(slot) => "this log hasn't saved \"{slot}\", so restoring it needs a \"state\""
    :contradicts(line_number) => "the state should be the same as on line {line_number}"
    :undo_leads_nowhere => "undoing moves can't lead to this state"
    :empty_name => "a puzzle's name can't be empty"
    :repeated_name(line_number) => "the puzzle on line {line_number} already has this name"
    :no_rooms => "a puzzle needs at least one room"
    :bad_goal => "a goal has to be exactly one \"room\", \"item\" or \"flag\""
    :no_puzzles => "there are no puzzles"
  }
}
