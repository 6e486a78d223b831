// Finds the points that come after a win, and those that lead to one.
import ./history { Point, has_win, start, with_ancestors }
import ./session { Session }

// Whether the marks are on just the points that have a win, there or earlier on their paths.
pub spec fn are_marked(points: [Point], marks: [Bool]) -> Bool {
  marks.size == points.size and every id, is_marked in marks { is_marked == has_win(points, id) }
}

// For each point, whether a winning move was made there or earlier on its path.
pub fn has_won(session: Session) -> List<Bool> {
  claim are_marked(session.history.points, result)

  var marks = List<Bool>()
  for id, point in session.history.points {
    marks.push(point.ending() == :won or (id != start and marks[point.parent]))
  }

  marks
}

// For each point, whether a winning move was made there or further on.
pub fn leads_to_win(session: Session) -> List<Bool> {
  claim result.size == session.history.points.size

  points = session.history.points
  with_ancestors(points, points.map(point => point.ending() == :won))
}
