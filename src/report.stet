// What the writers are told about a log. It refers to points by their lines in the log.
import ./history { PointId }
import ./session { Milliseconds, Session }

pub type PointKind = start | move | restart | outside_save

pub data Row {
  line: Int,
  kind: PointKind,
  text: Text,  // a move's command, or an outside save's slot
  room: Text,  // where the tester was afterward
}

pub data LogReport { name: Text, moves: Int, effort_ms: Milliseconds, playthrough: List<Row> }

pub fn describe(name: Str, session: Session) -> LogReport {
  LogReport {
    name,
    moves: session.history.points.count(point => point.is_move()),
    effort_ms: session.steps.sum(step => step.effort),
    playthrough: session.history.surviving().map(id => row(session, id)),
  }
}

fn row(session: Session, id: PointId) -> Row {
  point = session.history.points[id]
  (kind, text) = match point.cause {
    :start => (PointKind.start, "")
    :move(move) => (PointKind.move, move.command)
    :restart => (PointKind.restart, "")
    :outside_save(slot) => (PointKind.outside_save, slot)
  }

  Row { line: point.line_number, kind, text, room: session.situation_at(id).room }
}
