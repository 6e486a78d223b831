// Decides which moves stand. A move stands unless the tester backed out of it, so one on an
// abandoned branch can stand too.
import ./history {
  Point, PointId, includes_parents, is_tree, path_from_start, start, with_ancestors,
}
import ./milestones
import ./session { Session }

// For each move's point, whether it stands. It does if it's on the path to a milestone, or to a
// point that a restore or a restart left standing.
pub fn find(session: Session) -> List<Bool> {
  claim result.size == session.history.points.size
  claim every id in session.history.played() { result[id] }

  var tips = milestones.find(session)
  for id in left_standing(session) { tips[id] = true }
  stands = with_ancestors(session.history.points, tips)
  proof path_is_marked(session.history.points, stands, session.history.here)
  stands
}

// For each restore or restart that wasn't taken back, the last point that it left standing. It
// backs out of the move that the tester was at, unless they had played on from that.
fn left_standing(session: Session) -> List<PointId> {
  points = session.history.points
  var has_next_move = List.filled(points.size, false), left = List<PointId>()
  for step in session.steps {
    match step.action {
      :move(_) => has_next_move[step.origin] = true
      :restore(_) | :restart if has_next_move[step.origin] => left.push(step.origin)
      :restore(_) | :restart => left.push(points[step.origin].parent)
      :undo if step.is_take_back => _ = left.pop()
      :start | :save(_) | :undo => {}
    }
  }

  left
}

proof fn path_is_marked(points: [Point], marks: [Bool], tip: Int) {
  require is_tree(points), includes_parents(points, marks), 0 <= tip < points.size, marks[tip]
  claim every id in path_from_start(points, tip) { marks[id] }
  decreases tip

  if tip != start { path_is_marked(points, marks, points[tip].parent) }
}
