// A milestone is a point at which the tester saved, won or ended the log. It shows that they meant
// to get there, so the moves that led to it stand, and its opening counts.
import ./session { Session }

pub spec fn is_milestone(session: Session, id: Int) -> Bool {
  point = session.history.points.get(id) else return false
  id == session.history.here
    or (any step in session.steps { step.action is :save(_) and step.origin == id })
    or point.ending() == :won
}

// For each point, whether it's a milestone.
pub fn find(session: Session) -> List<Bool> {
  claim result.size == session.history.points.size
  claim every id, is_marked in result { is_marked == is_milestone(session, id) }

  var marks = session.history.points.map(point => point.ending() == :won)
  marks[session.history.here] = true
  for step in session.steps {
    if step.action is :save(_) { marks[step.origin] = true }
  }

  marks
}
