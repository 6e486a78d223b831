// What it means for time to belong to some points, for the proofs that none is lost or counted
// twice.
import ./history { PointId }
import ./session { Milliseconds, Step }

// The time of the steps that are charged to any of these points.
pub spec fn effort_on(steps: [Step], ids: [Int]) -> Int {
  steps.sum(step => if ids.has(step.charged_point()) { step.effort } else { 0 })
}

// Whether each point's entry is the time of the steps that are charged to it.
pub spec fn are_efforts(steps: [Step], efforts: [Milliseconds]) -> Bool {
  every id, total in efforts {
    total == steps.sum(step => if step.charged_point() == id { step.effort } else { 0 })
  }
}

// Adding up the entries of different points counts each of their steps once.
pub proof fn efforts_sum(steps: [Step], efforts: [Milliseconds], ids: [PointId]) {
  require are_efforts(steps, efforts), every id in ids { id < efforts.size }
  require every id in 0..efforts.size { ids.count_of(id) <= 1 }
  claim ids.sum(id => efforts[id]) == effort_on(steps, ids)
  decreases ids.size

  if ids.last() is some(last) {
    rest = ids[..ids.size - 1]
    efforts_sum(steps, efforts, rest)
    prove not rest.has(last)
  }
}

pub proof fn effort_on_join(steps: [Step], a: [Int], b: [Int]) {
  require every id in b { not a.has(id) }
  claim effort_on(steps, a + b) == effort_on(steps, a) + effort_on(steps, b)
}
