// Decides which moves were progress: those that first reached a room, a possession or a flag, and
// that neither lost the game nor were backed out of. A new situation isn't enough, or carrying each
// new thing around the same rooms would count.
import ./history { Point, has_win, includes_parents, is_tree, path, start }
import ./session { Session, circles_are_recognized }
import ./situations { FactId, Situation }

pub data Progress {
  is_kept: List<Bool>,              // for each point, whether it can count as progress
  discoveries: List<List<FactId>>,  // for each point, what it was the first kept one to reach
}

pub fn find(session: Session) -> Progress {
  spec points = session.history.points

  // A point discovers something only if that was missing all the way from the start. So walking in
  // a circle, or back over old ground, is never progress.
  claim every id in 0..points.size {
    every earlier in path(points, id) {
      every fact in result.discoveries[id] {
        earlier == id or not session.situations.all[points[earlier].situation].facts.has(fact)
      }
    }
  }

  claim every id in 0..points.size {
    every earlier in path(points, id) {
      if earlier != id and points[earlier].situation == points[id].situation {
        result.discoveries[id].is_empty()
      }
    }
  }

  // So a point discovers nothing if the log gave the same state earlier on its path.
  claim every id in 0..points.size {
    if session.is_circle(id) { result.discoveries[id].is_empty() }
  }

  proof circles_are_recognized(session)
  stood_by = with_ancestors(session.history.points, trusted_points(session))
  is_kept = without_losses(session.history.points, stood_by)
  discoveries = first_reached(session.history.points, session.situations.all, is_kept)

  // All that leads to a kept point is kept, so whatever came earlier on its path is already known.
  prove every id in 0..points.size {
    if is_kept[id] {
      every earlier in path(points, id) { is_kept[earlier] }
    }
  } by {
    // A kept point's parent is kept, and so on back to the start.
    path_is_marked(points, is_kept, id)
  }

  Progress { is_kept, discoveries }
}

// The points that the tester ended on, saved or won at, and the last that stood when they restored
// or restarted. That backs out of the move that they were at, unless they had played on from it.
fn trusted_points(session: Session) -> List<Bool> {
  points = session.history.points
  var is_trusted = List.filled(points.size, false), has_sequel = List.filled(points.size, false)
  is_trusted[session.history.here] = true
  for step in session.steps {
    match step.action {
      :move(move) => {
        has_sequel[step.origin] = true
        if move.ending == :won { is_trusted[step.destination] = true }
      }
      :save(_) => is_trusted[step.origin] = true
      :restore(_) | :restart if has_sequel[step.origin] => is_trusted[step.origin] = true
      :restore(_) | :restart => is_trusted[points[step.origin].parent] = true
      :start | :undo => {}
    }
  }

  is_trusted
}

// For each point, whether a winning move was made there or further on.
pub fn leads_to_win(session: Session) -> List<Bool> {
  claim result.size == session.history.points.size

  points = session.history.points
  with_ancestors(points, points.map(point => point.ending() == :won))
}

// For each point, whether a winning move was made there or earlier on its path.
pub fn has_won(session: Session) -> List<Bool> {
  claim result.size == session.history.points.size
  claim every id, is_won in result { is_won == has_win(session.history.points, id) }

  var marks = List<Bool>()
  for id, point in session.history.points {
    marks.push(point.ending() == :won or (id != start and marks[point.parent]))
  }

  marks
}

fn with_ancestors(points: [Point], take marks: List<Bool>) -> List<Bool> {
  proved require is_tree(points)
  require marks.size == points.size
  claim includes_parents(points, result)

  for id in reverse 0..points.size {
    // A parent comes before its children, so one pass backward is enough.
    invariant every done in id..points.size { not marks[done] or marks[points[done].parent] }

    if marks[id] { marks[points[id].parent] = true }
  }

  marks
}

// Unmarks each move that lost the game, and all that follows it.
fn without_losses(points: [Point], take marks: List<Bool>) -> List<Bool> {
  proved require is_tree(points), marks.size == points.size
  claim includes_parents(points, result)

  for id, point in points {
    if point.ending() == :lost or not marks[point.parent] { marks[id] = false }
  }

  marks
}

proof fn path_is_marked(points: [Point], marks: [Bool], tip: Int) {
  require is_tree(points), includes_parents(points, marks), 0 <= tip < points.size, marks[tip]
  claim every id in path(points, tip) { marks[id] }
  decreases tip

  if tip != start { path_is_marked(points, marks, points[tip].parent) }
}

// Whether a kept point before `end` has the fact.
spec fn was_reached(
  points: [Point],
  situations: [Situation],
  is_kept: [Bool],
  end: Int,
  fact: FactId,
) -> Bool {
  any id in 0..end {
    is_kept.get(id) == true and holds(points, situations, id, fact)
  }
}

spec fn holds(points: [Point], situations: [Situation], id: Int, fact: FactId) -> Bool {
  points.get(id) is some(point)
    and situations.get(point.situation) is some(situation)
    and situation.facts.has(fact)
}

spec fn is_first(
  points: [Point],
  situations: [Situation],
  is_kept: [Bool],
  id: Int,
  fact: FactId,
) -> Bool {
  is_kept.get(id) == true
    and holds(points, situations, id, fact)
    and not was_reached(points, situations, is_kept, id, fact)
}

fn first_reached(points: [Point], situations: [Situation], is_kept: [Bool]) -> List<List<FactId>> {
  require is_kept.size == points.size
  claim result.size == points.size
  claim every id in 0..points.size {
    every fact: FactId {
      result[id].has(fact) == is_first(points, situations, is_kept, id, fact)
    }
  }

  var known = Set<FactId>(), discoveries = List<List<FactId>>()
  for id, point in points {
    invariant discoveries.size == id
    invariant every fact: FactId {
      known.has(fact) == was_reached(points, situations, is_kept, id, fact)
    }

    invariant every done in 0..id {
      every fact: FactId {
        discoveries[done].has(fact) == is_first(points, situations, is_kept, done, fact)
      }
    }

    facts = situations[point.situation].facts
    fresh: List<FactId> = if is_kept[id] { facts.filter(fact => not known.has(fact)) } else { [] }
    known.extend(fresh)
    discoveries.push(fresh)
  }

  discoveries
}
