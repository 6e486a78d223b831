// Decides which moves were progress: those that first reached a room, a possession or a flag, and
// that neither lost the game nor were backed out of. A new situation isn't enough, or carrying each
// new thing around the same rooms would count.
import ./history {
  Point, PointId, includes_parents, is_tree, own_path, path, start, with_ancestors,
}
import ./novelty { brings, brought_by_point }
import ./session { Session, circles_are_recognized }
import ./situations { FactId }

pub data Progress {
  is_kept: List<Bool>,              // for each point, whether it can count as progress
  discoveries: List<List<FactId>>,  // for each point, what it was the first kept one to reach
}

// Whether the tester ended the log, saved or won at the point, or changed the situation to reach
// it.
spec fn is_used(session: Session, id: Int) -> Bool {
  point = session.history.points.get(id) else return false
  id == session.history.here
    or (any step in session.steps { step.action is :save(_) and step.origin == id })
    or point.ending() == :won
    or (point.is_move() and session.history.points.get(point.parent)?.situation != point.situation)
}

// Whether play from `origin` counts for `opening`.
spec fn counts_for(points: [Point], origin: Int, opening: Int) -> Bool {
  origin == opening
    or (opening == start and points.get(origin)?.situation == points.get(start)?.situation)
}

spec fn is_taken_up(session: Session, opening: Int) -> Bool {
  any id in 0..session.history.points.size {
    is_used(session, id)
      and counts_for(session.history.points, own_path(session.history.points, id)[0], opening)
  }
}

pub fn find(session: Session) -> Progress {
  spec points = session.history.points

  // A point discovers something only if that was missing all the way from its opening. So walking
  // in a circle, or back over old ground, is never progress.
  claim every id in 0..points.size {
    every earlier in own_path(points, id) {
      every fact in result.discoveries[id] {
        earlier == id or not session.situations.all[points[earlier].situation].facts.has(fact)
      }
    }
  }

  claim every id in 0..points.size {
    every earlier in own_path(points, id) {
      if earlier != id and points[earlier].situation == points[id].situation {
        result.discoveries[id].is_empty()
      }
    }
  }

  // So a point discovers nothing if the log gave the same state earlier on its own path.
  claim every id in 0..points.size {
    if session.is_circle(id) { result.discoveries[id].is_empty() }
  }

  // A surviving move counts unless it lost the game, whatever came before it.
  claim every id in session.history.played() {
    if points[id].is_move() { result.is_kept[id] == (points[id].ending() != :lost) }
  }

  // An opening counts just if the tester took it up, and the start is no exception.
  claim every id, point in points {
    if not point.is_move() { result.is_kept[id] == is_taken_up(session, id) }
  }

  // If the start counts, nothing that it held is new to any other point.
  claim if result.is_kept[start] {
    every id in 1..points.size {
      every fact in result.discoveries[id] {
        not session.situations.all[points[start].situation].facts.has(fact)
      }
    }
  }

  // Of the points that count and bring a fact to their own paths, the first discovers it.
  claim every id in 0..points.size {
    every fact: FactId {
      result.discoveries[id].has(fact)
        == (result.is_kept[id]
          and brings(points, session.situations.all, id, fact)
          and every earlier in 0..id {
            not (result.is_kept[earlier] and brings(points, session.situations.all, earlier, fact))
          })
    }
  }

  proof circles_are_recognized(session)
  stood_by = with_ancestors(session.history.points, trusted_points(session))
  taken_up = openings_taken_up(session)
  is_kept = List.filled_by(stood_by.size, id => {
    point = session.history.points[id]
    if point.is_move() { stood_by[id] and point.ending() != :lost } else { taken_up[id] }
  })

  // A death takes no star, but later moves on its path can't earn one for what it brought.
  brought = brought_by_point(session.history.points, session.situations.all)
  discoveries = first_reached(brought, is_kept)
  prove every id in session.history.played() { stood_by[id] } by {
    path_is_marked(points, stood_by, session.history.here)
  }

  prove every id in 0..points.size {
    discoveries[id].is_empty() or brings(points, session.situations.all, id, discoveries[id][0])
  }

  Progress { is_kept, discoveries }
}

// The points that the tester ended on, saved or won at, and the last that stood when they restored
// or restarted. That backs out of the move that they were at, unless they had played on from it.
// A restore or a restart that was taken back counts for nothing.
fn trusted_points(session: Session) -> List<Bool> {
  claim result.size == session.history.points.size and result[session.history.here]

  points = session.history.points
  var is_trusted = List.filled(points.size, false), has_sequel = List.filled(points.size, false)
  var left_standing = List<PointId>()
  is_trusted[session.history.here] = true
  for step in session.steps {
    match step.action {
      :move(move) => {
        has_sequel[step.origin] = true
        if move.ending == :won { is_trusted[step.destination] = true }
      }
      :save(_) => is_trusted[step.origin] = true
      :restore(_) | :restart if has_sequel[step.origin] => left_standing.push(step.origin)
      :restore(_) | :restart => left_standing.push(points[step.origin].parent)
      :undo if step.is_take_back => _ = left_standing.pop()
      :start | :undo => {}
    }
  }

  for id in left_standing { is_trusted[id] = true }
  is_trusted
}

// An opening that leads to no used point was only looked at, as a wrong slot or an autosave would
// be. Play from another opening counts for the start only if that has the very same situation.
fn openings_taken_up(session: Session) -> List<Bool> {
  claim result.size == session.history.points.size
  claim every id, is_marked in result { is_marked == is_taken_up(session, id) }

  points = session.history.points
  openings = opening_by_point(points)
  var marks = List.filled(points.size, false)
  for id, was_used in used_points(session) {
    invariant every opening, is_marked in marks {
      is_marked == any done in 0..id {
        is_used(session, done) and counts_for(points, own_path(points, done)[0], opening)
      }
    }

    if not was_used { continue }

    marks[openings[id]] = true
    if points[openings[id]].situation == points[start].situation { marks[start] = true }
  }

  marks
}

fn opening_by_point(points: [Point]) -> List<PointId> {
  proved require is_tree(points)
  claim result.size == points.size
  claim every id, opening in result { opening == own_path(points, id)[0] }

  var openings = List<PointId>()
  for id, point in points {
    openings.push(if point.is_move() { openings[point.parent] } else { id })
  }

  openings
}

fn used_points(session: Session) -> List<Bool> {
  claim result.size == session.history.points.size
  claim every id, is_marked in result { is_marked == is_used(session, id) }

  points = session.history.points
  var marks = points.map(
    point => point.ending() == :won
      or (point.is_move() and point.situation != points[point.parent].situation)
  )
  marks[session.history.here] = true
  for step in session.steps {
    if step.action is :save(_) { marks[step.origin] = true }
  }

  marks
}

proof fn path_is_marked(points: [Point], marks: [Bool], tip: Int) {
  require is_tree(points), includes_parents(points, marks), 0 <= tip < points.size, marks[tip]
  claim every id in path(points, tip) { marks[id] }
  decreases tip

  if tip != start { path_is_marked(points, marks, points[tip].parent) }
}

// Whether a kept point before `end` brought the fact.
spec fn was_reached(brought: [List<FactId>], is_kept: [Bool], end: Int, fact: FactId) -> Bool {
  any id in 0..end { reaches(brought, is_kept, id, fact) }
}

spec fn reaches(brought: [List<FactId>], is_kept: [Bool], id: Int, fact: FactId) -> Bool {
  is_kept.get(id) == true and brought.get(id) is some(facts) and facts.has(fact)
}

spec fn is_first(brought: [List<FactId>], is_kept: [Bool], id: Int, fact: FactId) -> Bool {
  reaches(brought, is_kept, id, fact) and not was_reached(brought, is_kept, id, fact)
}

fn first_reached(brought: [List<FactId>], is_kept: [Bool]) -> List<List<FactId>> {
  require is_kept.size == brought.size
  claim result.size == brought.size
  claim every id in 0..brought.size {
    every fact: FactId { result[id].has(fact) == is_first(brought, is_kept, id, fact) }
  }

  var known = Set<FactId>(), discoveries = List<List<FactId>>()
  for id, facts in brought {
    invariant discoveries.size == id
    invariant every fact: FactId { known.has(fact) == was_reached(brought, is_kept, id, fact) }
    invariant every done in 0..id {
      every fact: FactId {
        discoveries[done].has(fact) == is_first(brought, is_kept, done, fact)
      }
    }

    fresh: List<FactId> = if is_kept[id] { facts.filter(fact => not known.has(fact)) } else { [] }
    known.extend(fresh)
    discoveries.push(fresh)
  }

  discoveries
}
