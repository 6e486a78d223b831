// Decides which points take stars. A star is for being the first to bring a room, a possession or a
// flag, of the points that can take one: the openings that count, and the moves that stand and
// didn't lose the game. A move that takes a star is progress. A new situation isn't enough, or
// carrying each new thing around the same rooms would be progress.
import ./history { path_from_opening, start }
import ./novelty { brings, brought_by_point }
import ./openings
import ./session { Session, circles_are_recognized }
import ./situations { FactId }
import ./standing

pub data Progress {
  can_take_stars: List<Bool>,       // for each point
  discoveries: List<List<FactId>>,  // for each point, the facts that it took the stars for
}

pub fn find(session: Session) -> Progress {
  spec points = session.history.points

  // A point discovers something only if that was missing all the way from its opening. So walking
  // in a circle, or back over old ground, is never progress.
  claim every id in 0..points.size {
    every earlier in path_from_opening(points, id) {
      every fact in result.discoveries[id] {
        earlier == id or not session.situations.all[points[earlier].situation].facts.has(fact)
      }
    }
  }

  claim every id in 0..points.size {
    every earlier in path_from_opening(points, id) {
      if earlier != id and points[earlier].situation == points[id].situation {
        result.discoveries[id].is_empty()
      }
    }
  }

  // So a point discovers nothing if the log gave the same state earlier on its own path.
  claim every id in 0..points.size {
    if session.is_circle(id) { result.discoveries[id].is_empty() }
  }

  // A surviving move can take stars unless it lost the game, whatever came before it.
  claim every id in session.history.played() {
    if points[id].is_move() { result.can_take_stars[id] == (points[id].ending() != :lost) }
  }

  // An opening can take stars just if it counts, and the start is no exception.
  claim every id, point in points {
    if not point.is_move() { result.can_take_stars[id] == openings.counts(session, id) }
  }

  // If the start counts, nothing that it held is new to any other point.
  claim if result.can_take_stars[start] {
    every id in 1..points.size {
      every fact in result.discoveries[id] {
        not session.situations.all[points[start].situation].facts.has(fact)
      }
    }
  }

  // Of those that can take stars and bring a fact to their own paths, the first discovers it.
  claim every id in 0..points.size {
    every fact: FactId {
      result.discoveries[id].has(fact)
        == (result.can_take_stars[id]
          and brings(points, session.situations.all, id, fact)
          and every earlier in 0..id {
            not (result.can_take_stars[earlier]
              and brings(points, session.situations.all, earlier, fact))
          })
    }
  }

  proof circles_are_recognized(session)
  stands = standing.find(session)
  is_counting = openings.find_counting(session)
  can_take_stars = List.filled_by(stands.size, id => {
    point = session.history.points[id]
    if point.is_move() { stands[id] and point.ending() != :lost } else { is_counting[id] }
  })

  // A death takes no star, but later moves on its path can't earn one for what it brought.
  brought = brought_by_point(session.history.points, session.situations.all)
  discoveries = award_stars(brought, can_take_stars)
  prove every id in 0..points.size {
    discoveries[id].is_empty() or brings(points, session.situations.all, id, discoveries[id][0])
  }

  Progress { can_take_stars, discoveries }
}

// Whether the point would take the star for the fact, if no earlier one had.
spec fn could_take(brought: [List<FactId>], can_take: [Bool], id: Int, fact: FactId) -> Bool {
  can_take.get(id) == true and brought.get(id) is some(facts) and facts.has(fact)
}

spec fn is_taken_before(brought: [List<FactId>], can_take: [Bool], end: Int, fact: FactId) -> Bool {
  any id in 0..end { could_take(brought, can_take, id, fact) }
}

spec fn takes(brought: [List<FactId>], can_take: [Bool], id: Int, fact: FactId) -> Bool {
  could_take(brought, can_take, id, fact) and not is_taken_before(brought, can_take, id, fact)
}

fn award_stars(brought: [List<FactId>], can_take: [Bool]) -> List<List<FactId>> {
  require can_take.size == brought.size
  claim result.size == brought.size
  claim every id in 0..brought.size {
    every fact: FactId { result[id].has(fact) == takes(brought, can_take, id, fact) }
  }

  var taken = Set<FactId>(), discoveries = List<List<FactId>>()
  for id, facts in brought {
    invariant discoveries.size == id
    invariant every fact: FactId {
      taken.has(fact) == is_taken_before(brought, can_take, id, fact)
    }

    invariant every done in 0..id {
      every fact: FactId {
        discoveries[done].has(fact) == takes(brought, can_take, done, fact)
      }
    }

    fresh: List<FactId> = if can_take[id] { facts.filter(fact => not taken.has(fact)) } else { [] }
    taken.extend(fresh)
    discoveries.push(fresh)
  }

  discoveries
}
