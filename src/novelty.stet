// Finds what each point brought to its own path: the facts that no earlier state on that path held.
import ./history { Point, is_tree, path_from_opening }
import ./situations { FactId, Situation }
import ./walk

spec fn holds(points: [Point], situations: [Situation], id: Int, fact: FactId) -> Bool {
  points.get(id) is some(point)
    and situations.get(point.situation) is some(situation)
    and situation.facts.has(fact)
}

// Whether a point before `tip` on its own path holds the fact.
spec fn was_held(points: [Point], situations: [Situation], tip: Int, fact: FactId) -> Bool {
  claim if is_tree(points) and 0 <= tip < points.size {
    result == any id in path_from_opening(points, tip) {
      id != tip and holds(points, situations, id, fact)
    }
  }

  decreases max(tip, 0)

  point = points.get(tip) else return false
  if not point.is_move() or point.parent >= tip { return false }
  holds(points, situations, point.parent, fact) or was_held(points, situations, point.parent, fact)
}

pub spec fn brings(points: [Point], situations: [Situation], id: Int, fact: FactId) -> Bool {
  holds(points, situations, id, fact) and not was_held(points, situations, id, fact)
}

pub fn brought_by_point(points: [Point], situations: [Situation]) -> List<List<FactId>> {
  proved require is_tree(points)
  claim result.size == points.size
  claim every id in 0..points.size {
    every fact: FactId { result[id].has(fact) == brings(points, situations, id, fact) }
  }

  visits = walk.visits_of(points)
  var held = Set<FactId>(), brought = List.filled(points.size, List<FactId>())
  for index, visit in visits {
    // `held` has the facts of the path that the walk is on.
    invariant every fact: FactId {
      held.has(fact)
        == (walk.position(points, visits, index) is some(here)
          and (holds(points, situations, here, fact) or was_held(points, situations, here, fact)))
    }

    invariant if walk.position(points, visits, index) is some(here) {
      every id in path_from_opening(points, here) { visits[..index].has(:enter(id)) }
    }

    invariant every id in 0..points.size {
      if visits[..index].has(:enter(id)) {
        every fact: FactId {
          brought[id].has(fact) == brings(points, situations, id, fact)
        }
      }
    }

    match visit {
      :enter(id) => {
        brought[id] = situations[points[id].situation].facts.filter(fact => not held.has(fact))
        held.extend(brought[id])
      }
      :leave(id) => forget(edit held, brought[id])
    }
  }

  brought
}

// Set.remove_all would visit all that's held, each time.
fn forget(edit held: Set<FactId>, facts: [FactId]) {
  claim every fact: FactId {
    held.has(fact) == ((old held).has(fact) and not facts.has(fact))
  }

  for fact in facts { held.swap_remove(fact) }
}
