// Finds what each point brought to its path: the facts that no earlier state on that path held.
import ./history { Point, PointId, is_tree, path, start }
import ./situations { FactId, Situation }

spec fn holds(points: [Point], situations: [Situation], id: Int, fact: FactId) -> Bool {
  points.get(id) is some(point)
    and situations.get(point.situation) is some(situation)
    and situation.facts.has(fact)
}

// Whether a point before `tip` on its path holds the fact.
spec fn was_held(points: [Point], situations: [Situation], tip: Int, fact: FactId) -> Bool {
  claim if is_tree(points) and 0 <= tip < points.size {
    result == any id in path(points, tip) { id != tip and holds(points, situations, id, fact) }
  }

  decreases max(tip, 0)

  if not 0 < tip < points.size or points[tip].parent >= tip { return false }
  parent = points[tip].parent
  holds(points, situations, parent, fact) or was_held(points, situations, parent, fact)
}

pub spec fn brings(points: [Point], situations: [Situation], id: Int, fact: FactId) -> Bool {
  holds(points, situations, id, fact) and not was_held(points, situations, id, fact)
}

// Walks the tree once, and keeps the facts of the path that it's on. Searching each point's path
// would take too long, since a path is as deep as a playthrough is long.
pub fn brought_by_point(points: [Point], situations: [Situation]) -> List<List<FactId>> {
  proved require is_tree(points)
  claim result.size == points.size
  claim every id in 0..points.size {
    every fact: FactId { result[id].has(fact) == brings(points, situations, id, fact) }
  }

  var unvisited = children_of(points), brought = List.filled(points.size, List<FactId>())
  brought[start] = situations[points[start].situation].facts
  var here = start, held = Set.of(brought[start])
  while here != start or not unvisited[start].is_empty() {
    invariant here < points.size and are_children(points, unvisited)
    invariant every fact: FactId {
      held.has(fact)
        == (holds(points, situations, here, fact) or was_held(points, situations, here, fact))
    }

    invariant every id in 0..points.size {
      if path(points, here).has(id) or not unvisited[points[id].parent].has(id) {
        every fact: FactId {
          brought[id].has(fact) == brings(points, situations, id, fact)
        }
      }
    }

    // The walk leaves a point only when it has been to all of its children.
    invariant every id in 0..points.size {
      unvisited[id].is_empty() or path(points, here).has(id) or unvisited[points[id].parent].has(id)
    }

    if unvisited[here].pop() is some(child) {
      brought[child] = situations[points[child].situation].facts.filter(fact => not held.has(fact))
      held.extend(brought[child])
      here = child
    } else {
      forget(edit held, brought[here])
      here = points[here].parent
    }
  }

  prove every id in 0..points.size { unvisited[id].is_empty() } by {
    none_is_left(points, unvisited, id)
  }

  brought
}

// Set.remove_all would visit all that's held, each time.
fn forget(edit held: Set<FactId>, facts: [FactId]) {
  claim every fact: FactId {
    held.has(fact) == ((old held).has(fact) and not facts.has(fact))
  }

  for fact in facts { held.swap_remove(fact) }
}

spec fn are_children(points: [Point], lists: [List<PointId>]) -> Bool {
  lists.size == points.size and every id, children in lists {
    every child in children { child != start and points.get(child)?.parent == id }
  }
}

fn children_of(points: [Point]) -> List<List<PointId>> {
  proved require is_tree(points)
  claim are_children(points, result)
  claim every id in 1..points.size { result[points[id].parent].has(id) }

  var children = List.filled(points.size, List<PointId>())
  for id in 1..points.size { children[points[id].parent].push(id) }
  children
}

proof fn none_is_left(points: [Point], unvisited: [List<PointId>], id: Int) {
  require is_tree(points), unvisited.size == points.size, 0 <= id < points.size
  require unvisited[start].is_empty()
  require every other in 1..points.size {
    unvisited[other].is_empty() or unvisited[points[other].parent].has(other)
  }

  claim unvisited[id].is_empty()
  decreases id

  if id != start { none_is_left(points, unvisited, points[id].parent) }
}
