// Follows one puzzle through one log. Unlike a spell, it stays open whatever else the tester finds,
// until its closing: the move that solves it by bringing its goal, or the opening that skips it by
// taking the star for that.
import ./analysis { Analysis, analyze }
import ./history { PointId, has_win }
import ./ignoring { IgnoreList }
import ./puzzles { Puzzle }
import ./session { Milliseconds, Session, Step }
import ./spells { MinTries }

pub type Status = solved | skipped | unreached | bypassed | unsolved

pub data Attempt {
  status: Status,
  closing: PointId?,  // none if it was neither solved nor skipped
  tries: List<PointId>,
  effort: Milliseconds,
}

// Whether the point is an opening that took the star for the goal.
spec fn skips(analysis: Analysis, puzzle: Puzzle, id: Int) -> Bool {
  analysis.session.history.points.get(id) is some(point)
    and not point.is_move()
    and analysis.progress.discoveries.get(id) is some(facts)
    and any fact in facts { analysis.session.situations.facts.get(fact) == puzzle.goal }
}

spec fn has_goal(session: Session, puzzle: Puzzle, id: Int) -> Bool {
  session.history.points.get(id) is some(point)
    and session.situations.all.get(point.situation) is some(situation)
    and any fact in situation.facts { session.situations.facts.get(fact) == puzzle.goal }
}

// Whether the point is a move that brought the goal without losing the game.
spec fn brings_goal(session: Session, puzzle: Puzzle, id: Int) -> Bool {
  session.history.points.get(id) is some(point)
    and point.is_move()
    and point.ending() != :lost
    and has_goal(session, puzzle, id)
    and not has_goal(session, puzzle, point.parent)
}

spec fn closes(analysis: Analysis, puzzle: Puzzle, id: Int) -> Bool {
  brings_goal(analysis.session, puzzle, id) or skips(analysis, puzzle, id)
}

// Whether `found` is the first point that solves or skips the puzzle, or is none if no point does.
spec fn is_first_to_close(analysis: Analysis, puzzle: Puzzle, found: PointId?) -> Bool {
  (if found is some(id) { closes(analysis, puzzle, id) })
    and every earlier in 0..(found else analysis.session.history.points.size) {
      not closes(analysis, puzzle, earlier)
    }
}

// Whether no earlier line solved or skipped the puzzle.
spec fn is_open_on(analysis: Analysis, puzzle: Puzzle, line_number: Int) -> Bool {
  every id, point in analysis.session.history.points {
    not closes(analysis, puzzle, id) or line_number <= point.line_number
  }
}

spec fn is_in_rooms(session: Session, puzzle: Puzzle, id: Int) -> Bool {
  session.history.points.get(id) is some(point)
    and session.situations.all.get(point.situation) is some(situation)
    and puzzle.rooms.has(situation.room)
}

// Whether a move was typed in the puzzle's rooms or led into them, or the log ends in them.
spec fn is_reached(session: Session, puzzle: Puzzle) -> Bool {
  is_in_rooms(session, puzzle, session.history.here) or any id, point in session.history.points {
    point.is_move()
      and (is_in_rooms(session, puzzle, point.parent) or is_in_rooms(session, puzzle, id))
  }
}

// Whether the point is a failed try that was typed in the puzzle's rooms while it was open, and
// didn't solve it.
pub spec fn is_try_at(analysis: Analysis, puzzle: Puzzle, id: Int) -> Bool {
  analysis.session.history.points.get(id) is some(point)
    and analysis.verdicts.get(id) is some(verdict)
    and verdict.outcome.is_failed_try
    and is_in_rooms(analysis.session, puzzle, point.parent)
    and is_open_on(analysis, puzzle, point.line_number)
    and not brings_goal(analysis.session, puzzle, id)
}

spec fn is_spent_on(analysis: Analysis, puzzle: Puzzle, step: Step) -> Bool {
  goes_back = step.action is :undo | :restore(_) | :restart
  is_open_on(analysis, puzzle, step.line_number)
    and not has_win(analysis.session.history.points, step.origin)
    and (is_in_rooms(analysis.session, puzzle, step.origin)
      or (goes_back and is_try_at(analysis, puzzle, step.origin)))
}

pub spec fn time_on(analysis: Analysis, puzzle: Puzzle) -> Int {
  if status_of(analysis, puzzle) is :unreached { return 0 }
  analysis.session.steps.sum(step => if is_spent_on(analysis, puzzle, step) {
    step.effort
  } else {
    0
  })
}

// The first that fits.
pub spec fn status_of(analysis: Analysis, puzzle: Puzzle) -> Status {
  points = analysis.session.history.points
  is_solved = any id in 0..points.size {
    brings_goal(analysis.session, puzzle, id)
      and every earlier in 0..id { not skips(analysis, puzzle, earlier) }
  }

  if is_solved {
    :solved
  } else if any id in 0..points.size { skips(analysis, puzzle, id) } {
    :skipped
  } else if not is_reached(analysis.session, puzzle) {
    :unreached
  } else if any point in points { point.ending() == :won } {
    :bypassed
  } else {
    :unsolved
  }
}

// An ignored move stays in its room, so going back from it is a puzzle's time either way.
pub proof fn ignoring_keeps_status_and_time(
  session: Session,
  min_tries: MinTries,
  list: IgnoreList,
  puzzle: Puzzle,
) {
  claim if analyze(session, min_tries) returns plain
      and analyze(session, min_tries, list) returns quiet {
    status_of(quiet, puzzle) == status_of(plain, puzzle)
      and time_on(quiet, puzzle) == time_on(plain, puzzle)
  }

  if analyze(session, min_tries) returns plain and analyze(session, min_tries, list) returns quiet {
    prove every step in session.steps {
      is_spent_on(quiet, puzzle, step) == is_spent_on(plain, puzzle, step)
    }
  }
}

pub fn follow(analysis: Analysis, puzzle: Puzzle) -> Attempt {
  spec steps = analysis.session.steps

  claim result.status == status_of(analysis, puzzle)
  claim is_first_to_close(analysis, puzzle, result.closing)

  // Each of its failed tries counts once, and no other move.
  claim every id: PointId {
    result.tries.count_of(id) == Int(is_try_at(analysis, puzzle, id))
  }

  claim result.tries.size == range_list(0, analysis.session.history.points.size)
    .count(id => is_try_at(analysis, puzzle, id))
  claim result.effort == time_on(analysis, puzzle)

  // A move that brings the goal without losing the game is never a failed try, and a tester who
  // made one is never shown as not having got past the puzzle.
  claim every id in 0..analysis.session.history.points.size {
    if brings_goal(analysis.session, puzzle, id) {
      not result.tries.has(id) and result.status is :solved | :skipped
    }
  }

  // A puzzle never takes more time than the tester spent.
  claim result.effort <= steps.sum(step => step.effort)

  // Nothing after its closing is counted.
  claim if result.closing is some(closing) {
    closing_line = analysis.line_of(closing)
    (every id in result.tries { analysis.line_of(id) <= closing_line })
      and result.effort
        <= steps.sum(step => if step.line_number <= closing_line { step.effort } else { 0 })
  }

  // The report has no row for a log that didn't reach it, and that hides nothing.
  claim if result.status is :unreached { result.tries.is_empty() and result.effort == 0 }

  session = analysis.session
  closing = find_closing(analysis, puzzle)
  is_inside = points_in_rooms(session, puzzle)
  prove has_reached(session, is_inside) == is_reached(session, puzzle)
  status = find_status(session, closing, is_inside)
  if status is :unreached { return Attempt { status, closing, tries: [], effort: 0 } }

  closing_line = closing.map(id => analysis.line_of(id))
  prove every line: Int {
    is_open(line, closing_line) == is_open_on(analysis, puzzle, line)
  }

  is_try = find_tries(analysis, is_inside, closing, closing_line)
  prove every id, is_marked in is_try { is_marked == is_try_at(analysis, puzzle, id) }
  effort = time_spent(analysis, is_inside, is_try, closing_line)
  Attempt { status, closing, tries: marked(is_try), effort }
}

fn find_closing(analysis: Analysis, puzzle: Puzzle) -> PointId? {
  claim is_first_to_close(analysis, puzzle, result)

  session = analysis.session
  goal = try session.situations.id_of(puzzle.goal)
  for id, point in session.history.points {
    invariant every earlier in 0..id { not closes(analysis, puzzle, earlier) }

    is_closing = if point.is_move() {
      point.ending() != :lost
        and session.situations.holds(point.situation, goal)
        and not session.situations.holds(session.history.points[point.parent].situation, goal)
    } else {
      analysis.progress.discoveries[id].has(goal)
    }

    if is_closing { return id }
  }

  none
}

// A puzzle is open through the line that closes it, and to the end of the log if none does.
fn is_open(line_number: Int, closing_line: Int?) -> Bool {
  if closing_line is some(last) { line_number <= last } else { true }
}

fn points_in_rooms(session: Session, puzzle: Puzzle) -> List<Bool> {
  claim result.size == session.history.points.size
  claim every id, is_inside in result { is_inside == is_in_rooms(session, puzzle, id) }

  rooms = Set.of(puzzle.rooms)
  List.filled_by(session.history.points.size, id => rooms.has(session.situation_at(id).room))
}

// For each point, whether it's one of the puzzle's failed tries. The solution is typed while the
// puzzle is still open, and may have been backed out of, but it isn't one.
fn find_tries(
  analysis: Analysis,
  is_inside: [Bool],
  closing: PointId?,
  closing_line: Int?,
) -> List<Bool> {
  List.filled_by(is_inside.size, id => {
    point = analysis.session.history.points[id]
    analysis.verdicts[id].outcome.is_failed_try
      and is_inside[point.parent]
      and is_open(point.line_number, closing_line)
      and closing != id
  })
}

fn find_status(session: Session, closing: PointId?, is_inside: [Bool]) -> Status {
  points = session.history.points
  if closing is some(id) {
    return if points[id].is_move() { :solved } else { :skipped }
  }

  if not has_reached(session, is_inside) { return :unreached }
  if points.any(point => point.ending() == :won) { :bypassed } else { :unsolved }
}

// Standing in a room isn't enough, since a tester who resumes a game has to begin somewhere.
fn has_reached(session: Session, is_inside: [Bool]) -> Bool {
  for id, point in session.history.points {
    if point.is_move() and (is_inside[point.parent] or is_inside[id]) { return true }
  }

  is_inside[session.history.here]
}

// A failed try can end outside the puzzle's rooms, and getting back from it is the puzzle's time.
fn time_spent(
  analysis: Analysis,
  is_inside: [Bool],
  is_try: [Bool],
  closing_line: Int?,
) -> Milliseconds {
  analysis.session.steps.sum(step => {
    is_at_puzzle = is_inside[step.origin]
      or (is_try[step.origin] and step.action is :undo | :restore(_) | :restart)
    counts =
      is_at_puzzle and not analysis.has_won[step.origin] and is_open(step.line_number, closing_line)
    if counts { step.effort } else { 0 }
  })
}

fn marked(marks: [Bool]) -> List<PointId> {
  claim every id: PointId { result.count_of(id) == Int(marks.get(id) == true) }
  claim result.size == range_list(0, marks.size).count(id => marks[id])

  var ids = List<PointId>()
  for id, is_marked in marks {
    if is_marked { ids.push(id) }
  }

  ids
}
