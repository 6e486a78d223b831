// Finds what each point brought to its own path: the facts that no earlier state on that path held.
import ./history { Point, PointId, is_tree, path_from_opening }
import ./situations { FactId, Situation }

spec fn holds(points: [Point], situations: [Situation], id: Int, fact: FactId) -> Bool {
  points.get(id) is some(point)
    and situations.get(point.situation) is some(situation)
    and situation.facts.has(fact)
}

// Whether a point before `tip` on its own path holds the fact.
spec fn was_held(points: [Point], situations: [Situation], tip: Int, fact: FactId) -> Bool {
  claim if is_tree(points) and 0 <= tip < points.size {
    result == any id in path_from_opening(points, tip) {
      id != tip and holds(points, situations, id, fact)
    }
  }

  decreases max(tip, 0)

  point = points.get(tip) else return false
  if not point.is_move() or point.parent >= tip { return false }
  holds(points, situations, point.parent, fact) or was_held(points, situations, point.parent, fact)
}

pub spec fn brings(points: [Point], situations: [Situation], id: Int, fact: FactId) -> Bool {
  holds(points, situations, id, fact) and not was_held(points, situations, id, fact)
}

// Walks the moves from each opening once, and keeps the facts of the path that it's on. Searching
// each point's path would take too long, since a path is as deep as a playthrough is long.
pub fn brought_by_point(points: [Point], situations: [Situation]) -> List<List<FactId>> {
  proved require is_tree(points)
  claim result.size == points.size
  claim every id in 0..points.size {
    every fact: FactId { result[id].has(fact) == brings(points, situations, id, fact) }
  }

  var unvisited = children_of(points), brought = List.filled(points.size, List<FactId>())
  for opening, point in points {
    invariant are_children(points, unvisited) and brought.size == points.size
    invariant every id in 0..points.size {
      is_ahead(points, unvisited, opening, id)
        or (unvisited[id].is_empty() and every fact: FactId {
          brought[id].has(fact) == brings(points, situations, id, fact)
        })
    }

    if point.is_move() { continue }

    brought[opening] = situations[point.situation].facts
    var here: PointId = opening, held = Set.of(brought[opening])
    while points[here].is_move() or not unvisited[here].is_empty() {
      invariant here < points.size and are_children(points, unvisited)
      invariant every fact: FactId {
        held.has(fact)
          == (holds(points, situations, here, fact) or was_held(points, situations, here, fact))
      }

      invariant every id in 0..points.size {
        if path_from_opening(points, here).has(id)
            or not is_ahead(points, unvisited, opening + 1, id) {
          every fact: FactId {
            brought[id].has(fact) == brings(points, situations, id, fact)
          }
        }
      }

      // The walk leaves a point only when it has been to all of its children.
      invariant every id in 0..points.size {
        unvisited[id].is_empty()
          or path_from_opening(points, here).has(id)
          or is_ahead(points, unvisited, opening + 1, id)
      }

      if unvisited[here].pop() is some(child) {
        brought[child] =
          situations[points[child].situation].facts.filter(fact => not held.has(fact))
        held.extend(brought[child])
        here = child
      } else {
        forget(edit held, brought[here])
        here = points[here].parent
      }
    }
  }

  prove every id in 0..points.size { unvisited[id].is_empty() } by {
    none_is_left(points, unvisited, id)
  }

  brought
}

// Whether the walks have yet to come to the point, if the next can begin no earlier than `next`.
spec fn is_ahead(points: [Point], unvisited: [List<PointId>], next: Int, id: Int) -> Bool {
  point = points.get(id) else return false
  if not point.is_move() { return id >= next }
  unvisited.get(point.parent) is some(children) and children.has(id)
}

// Set.remove_all would visit all that's held, each time.
fn forget(edit held: Set<FactId>, facts: [FactId]) {
  claim every fact: FactId {
    held.has(fact) == ((old held).has(fact) and not facts.has(fact))
  }

  for fact in facts { held.swap_remove(fact) }
}

spec fn are_children(points: [Point], lists: [List<PointId>]) -> Bool {
  lists.size == points.size and every id, children in lists {
    every child in children {
      points.get(child) is some(point) and point.is_move() and point.parent == id
    }
  }
}

// For each point, the moves that were made from it.
fn children_of(points: [Point]) -> List<List<PointId>> {
  proved require is_tree(points)
  claim are_children(points, result)
  claim every id, point in points { not point.is_move() or result[point.parent].has(id) }

  var children = List.filled(points.size, List<PointId>())
  for id, point in points {
    if point.is_move() { children[point.parent].push(id) }
  }

  children
}

proof fn none_is_left(points: [Point], unvisited: [List<PointId>], id: Int) {
  require is_tree(points), unvisited.size == points.size, 0 <= id < points.size
  require every other in 0..points.size {
    unvisited[other].is_empty() or is_ahead(points, unvisited, points.size, other)
  }

  claim unvisited[id].is_empty()
  decreases id

  if points[id].is_move() { none_is_left(points, unvisited, points[id].parent) }
}
