// Decides which openings count. An opening is the start, a save from before the log, or a restart
// in another state. It counts if the tester played from it, and not if they only looked at it, as
// they would at a wrong slot or an autosave.
import ./history { Point, PointId, is_tree, path_from_opening, start }
import ./milestones { is_milestone }
import ./session { Session }

// Whether the point is a milestone, or a move that changed the situation.
spec fn is_play(session: Session, id: Int) -> Bool {
  point = session.history.points.get(id) else return false
  is_milestone(session, id)
    or (point.is_move() and session.history.points.get(point.parent)?.situation != point.situation)
}

// Whether play at the point is play from the opening. Play from another opening is also play from
// the start if the two have the very same situation.
spec fn is_from(points: [Point], id: Int, opening: Int) -> Bool {
  own = path_from_opening(points, id)[0]
  own == opening
    or (opening == start and points.get(own)?.situation == points.get(start)?.situation)
}

pub spec fn counts(session: Session, opening: Int) -> Bool {
  any id in 0..session.history.points.size {
    is_play(session, id) and is_from(session.history.points, id, opening)
  }
}

// For each point, whether it's an opening that counts.
pub fn find_counting(session: Session) -> List<Bool> {
  claim result.size == session.history.points.size
  claim every id, is_marked in result { is_marked == counts(session, id) }

  points = session.history.points
  openings = opening_by_point(points)
  var marks = List.filled(points.size, false)
  for id, at_milestone in milestones.find(session) {
    invariant every opening, is_marked in marks {
      is_marked == any done in 0..id { is_play(session, done) and is_from(points, done, opening) }
    }

    point = points[id]
    is_change = point.is_move() and point.situation != points[point.parent].situation
    if not at_milestone and not is_change { continue }

    marks[openings[id]] = true
    if points[openings[id]].situation == points[start].situation { marks[start] = true }
  }

  marks
}

fn opening_by_point(points: [Point]) -> List<PointId> {
  proved require is_tree(points)
  claim result.size == points.size
  claim every id, opening in result { opening == path_from_opening(points, id)[0] }

  var openings = List<PointId>()
  for id, point in points {
    openings.push(if point.is_move() { openings[point.parent] } else { id })
  }

  openings
}
