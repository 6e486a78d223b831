// Walks the moves from each opening, depth first. Whatever follows the walk can keep track of the
// path that it's on, which is much quicker than searching each point's path, since a path is as
// deep as a playthrough is long.
import ./history { Point, PointId, is_tree, path_from_opening }

pub type Visit = enter(PointId) | leave(PointId)

// The point that a move was made from. An opening has none, though it hangs from the start.
pub spec fn previous(points: [Point], id: Int) -> PointId? {
  point = try points.get(id)
  if point.is_move() { point.parent } else { none }
}

// Where the walk is after `count` visits. That's none before an opening, and after leaving one.
pub spec fn position(points: [Point], visits: [Visit], count: Int) -> PointId? {
  match try visits.get(count - 1) {
    :enter(id) => id
    :leave(id) => previous(points, id)
  }
}

// Whether each visit enters a point that follows from where the walk is, or leaves where it is.
pub spec fn is_unbroken(points: [Point], visits: [Visit]) -> Bool {
  every index, visit in visits {
    match visit {
      :enter(id) => id < points.size and position(points, visits, index) == previous(points, id)
      :leave(id) => id < points.size and position(points, visits, index) == id
    }
  }
}

pub fn visits_of(points: [Point]) -> List<Visit> {
  proved require is_tree(points)
  claim is_unbroken(points, result)
  claim every id in 0..points.size { result.has(:enter(id)) }

  children = children_of(points)
  var unvisited = copy children.last  // for each point, the next of its children to visit
  var visits = List<Visit>()
  visits.reserve(2 * points.size)
  for opening, point in points {
    invariant are_children(points, unvisited) and is_unbroken(points, visits)
    invariant position(points, visits, visits.size) is none
    invariant every id in 0..points.size {
      is_ahead(points, unvisited, opening, id) or (unvisited[id] is none and visits.has(:enter(id)))
    }

    if point.is_move() { continue }

    var here: PointId = opening
    visits.push(:enter(here))
    while points[here].is_move() or unvisited[here] is not none {
      invariant here < points.size and position(points, visits, visits.size) == here
      invariant are_children(points, unvisited) and is_unbroken(points, visits)
      invariant every id in 0..points.size {
        is_ahead(points, unvisited, opening + 1, id) or visits.has(:enter(id))
      }

      // The walk leaves a point only when it has been to all of its children.
      invariant every id in 0..points.size {
        unvisited[id] is none
          or path_from_opening(points, here).has(id)
          or is_ahead(points, unvisited, opening + 1, id)
      }

      if unvisited[here] is some(child) {
        unvisited[here] = children.before[child]
        visits.push(:enter(child))
        here = child
      } else {
        visits.push(:leave(here))
        here = points[here].parent
      }
    }

    visits.push(:leave(here))
  }

  prove every id in 0..points.size { unvisited[id] is none } by {
    none_is_left(points, unvisited, id)
  }

  visits
}

// Whether the walk has yet to come to the point, if the next opening is no earlier than `next`.
spec fn is_ahead(points: [Point], unvisited: [PointId?], next: Int, id: Int) -> Bool {
  point = points.get(id) else return false
  if point.is_move() { is_up_to(id, unvisited.get(point.parent)) } else { id >= next }
}

// Whether the chain from this entry begins no earlier than `id`.
spec fn is_up_to(id: Int, entry: PointId??) -> Bool { entry is some(some(last)) and id <= last }

// Whether each point's entry is one of its children, or none.
spec fn are_children(points: [Point], entries: [PointId?]) -> Bool {
  entries.size == points.size and every id, entry in entries {
    if entry is some(child) { previous(points, child) == id }
  }
}

// A point's children are the moves that were made from it. They're chained from the last to the
// first, since a list for each point would take longer to make than the walk does.
data Children {
  last: List<PointId?>,    // for each point, its last child
  before: List<PointId?>,  // for each child, the one before it
}

// Whether each move among the first `count` points is on its parent's chain, in order.
spec fn are_chained(points: [Point], last: [PointId?], before: [PointId?], count: Int) -> Bool {
  are_children(points, last) and before.size == points.size and every id in 0..count {
    if previous(points, id) is some(parent) {
      is_up_to(id, last.get(parent))
        and (if before.get(id) is some(some(other)) { previous(points, other) == parent })
        and every earlier in 0..id {
          if previous(points, earlier) == parent { is_up_to(earlier, before.get(id)) }
        }
    }
  }
}

fn children_of(points: [Point]) -> Children {
  proved require is_tree(points)
  claim are_chained(points, result.last, result.before, points.size)

  var last = List<PointId?>.filled(points.size, none), before = copy last
  for id, point in points {
    if not point.is_move() { continue }
    before[id] = last[point.parent]
    last[point.parent] = id
  }

  Children { last, before }
}

proof fn none_is_left(points: [Point], unvisited: [PointId?], id: Int) {
  require is_tree(points), unvisited.size == points.size, 0 <= id < points.size
  require every other in 0..points.size {
    unvisited[other] is none or is_ahead(points, unvisited, points.size, other)
  }

  claim unvisited[id] is none
  decreases id

  if points[id].is_move() { none_is_left(points, unvisited, points[id].parent) }
}
