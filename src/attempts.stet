// Follows one puzzle through one log. Unlike a spell, it stays open whatever else the tester finds,
// until something takes the star for its goal.
import ./analysis { Analysis }
import ./history { PointId }
import ./progress
import ./puzzles { Puzzle }
import ./session { Milliseconds }
import ./situations { Fact }

pub type Status = solved | skipped | unreached | bypassed | unsolved

pub data Attempt {
  status: Status,
  star: PointId?,  // the move that solved it, or the opening that skipped it
  tries: List<PointId>,
  effort: Milliseconds,
}

pub fn follow(analysis: Analysis, puzzle: Puzzle) -> Attempt {
  session = analysis.session
  points = session.history.points
  star = find_star(analysis, puzzle.goal)
  last_line = star.map(id => analysis.line_of(id))
  rooms = Set.of(puzzle.rooms)
  is_inside = List.filled_by(points.size, id => rooms.has(session.situation_at(id).room))

  var tries = List<PointId>(), is_try = List.filled(points.size, false)
  for id, point in points {
    if analysis.verdicts[id].outcome.is_failed_try
        and is_inside[point.parent]
        and is_open(point.line_number, last_line) {
      tries.push(id)
      is_try[id] = true
    }
  }

  // A failed try can end outside the puzzle's rooms, and getting back from it is the puzzle's time.
  has_won = progress.has_won(session)
  effort = session.steps.sum(step => {
    is_at_puzzle = is_inside[step.origin]
      or (is_try[step.origin] and step.action is :undo | :restore(_) | :restart)
    counts = is_at_puzzle and not has_won[step.origin] and is_open(step.line_number, last_line)
    if counts { step.effort } else { 0 }
  })

  status: Status = if star is some(id) {
    if points[id].is_move() { :solved } else { :skipped }
  } else if not is_inside.has(true) {
    :unreached
  } else if points.any(point => point.ending() == :won) {
    :bypassed
  } else {
    :unsolved
  }

  Attempt { status, star, tries, effort }
}

fn is_open(line_number: Int, last_line: Int?) -> Bool {
  line_number <= (last_line else line_number)
}

fn find_star(analysis: Analysis, goal: Fact) -> PointId? {
  fact = try analysis.session.situations.id_of(goal)
  analysis.progress.discoveries.find_where(facts => facts.has(fact))
}
