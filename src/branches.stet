// Divides the points that didn't survive into branches. A branch is a run of points that the tester
// left for good at one time, by a restore, a restart, an undo that took one of those back, or one
// or more other undos in a row.
import ./efforts { are_efforts, effort_on, effort_on_join, efforts_sum }
import ./history { Point, PointId, includes_parents, is_tree, path_from_start, start }
import ./session { Milliseconds, Session, Step, position }

pub type Exit = undo | restore(slot: Text) | restart

pub data Branch {
  fork: PointId,  // the point that it grew from
  points: List<PointId>,
  exit: Exit,
  exit_line: Int,
  effort: Milliseconds,
}

pub fn Branch.tip(self) -> PointId { @points[@points.size - 1] }

// How many times a point appears in the branches.
pub spec fn appearances(branches: [Branch], id: PointId) -> Int {
  branches.sum(branch => branch.points.count_of(id))
}

// Whether each of the branch's points follows from the one before, and the first from its fork.
spec fn is_unbroken(points: [Point], branch: Branch) -> Bool {
  branch.points.size > 0 and every index, id in branch.points {
    points.get(id)?.parent == (branch.points.get(index - 1) else branch.fork)
  }
}

// No move is lost: a point that didn't survive is in exactly one branch, and one that did is in
// none.
pub spec fn place_every_point(session: Session, branches: [Branch]) -> Bool {
  (every branch in branches { is_unbroken(session.history.points, branch) })
    and every id in 0..session.history.points.size {
      appearances(branches, id) == if session.history.played().has(id) { 0 } else { 1 }
    }
}

// A branch has the time of its own points, and all the rest is the playthrough's.
pub spec fn share_all_time(session: Session, branches: [Branch]) -> Bool {
  (every branch in branches { branch.effort == effort_on(session.steps, branch.points) })
    and branches.sum(branch => branch.effort) + effort_on(session.steps, session.history.played())
      == session.steps.sum(step => step.effort)
}

spec fn goes_elsewhere(steps: [Step], line_number: Int) -> Bool {
  any step in steps {
    step.line_number == line_number and step.destination != step.origin
  }
}

// Returns the branches in the order in which they began.
pub fn abandoned(session: Session) -> List<Branch> {
  claim place_every_point(session, result)
  claim share_all_time(session, result)

  // A branch names a line on which the tester went somewhere else, and so not a refused undo.
  claim every branch in result { goes_elsewhere(session.steps, branch.exit_line) }

  points = session.history.points
  effort = effort_by_point(session)
  var is_placed = session.history.survivors(), branches = List<Branch>(), exit_line = 0

  // A restore can bring a point back, so it belongs to the last exit that left it. Going backward
  // meets that exit first.
  for index, step in reverse session.steps {
    invariant includes_parents(points, is_placed) and is_placed[start]

    // Wherever the tester stood is placed, though partway along a row of undos it waits for the
    // first.
    invariant is_placed[position(session.steps, index)] or is_later_undo(session.steps, index)
    invariant every done in index..session.steps.size {
      session.steps[done].action is :undo or is_placed[session.steps[done].destination]
    }

    invariant every id in 0..points.size {
      appearances(branches, id) + Int(session.history.played().has(id)) == Int(is_placed[id])
    }

    invariant is_placed[position(session.steps, index)] or goes_elsewhere(session.steps, exit_line)
    invariant every branch in branches { goes_elsewhere(session.steps, branch.exit_line) }

    // At the first undo of a row, this is the first that took something back.
    if step.destination != step.origin { exit_line = step.line_number }
    exit = exit_at(session.steps, index) else continue
    run = place_run(points, edit is_placed, step.origin)
    if run.is_empty() { continue }
    proof efforts_sum(session.steps, effort, run)
    branches.push(Branch {
      fork: points[run[0]].parent,
      points: run,
      exit,
      exit_line,
      effort: run.sum(each => effort[each]),
    })
  }

  prove every id in 0..points.size { is_placed[id] }
  proof efforts_add_up(session, branches)
  branches.sorted_by(branch => branch.points[0])
}

// Places the points that lead to `tip` and have no place yet, and returns them in order.
fn place_run(points: [Point], edit is_placed: List<Bool>, tip: PointId) -> List<PointId> {
  proved require is_tree(points),
    includes_parents(points, is_placed),
    is_placed[start],
    tip < points.size
  claim includes_parents(points, is_placed) and is_placed[tip]
  claim every id in 0..points.size {
    Int(is_placed[id]) == Int((old is_placed)[id]) + result.count_of(id)
  }

  claim if (old is_placed)[tip] { result.is_empty() }
  claim every id in result { id < points.size }
  claim every index in 1..result.size { points[result[index]].parent == result[index - 1] }

  var backward = List<PointId>(), id = tip
  while not is_placed[id] {
    invariant id == tip or is_placed[tip]
    invariant every other in 0..points.size {
      not is_placed[other] or is_placed[points[other].parent] or points[other].parent == id
    }

    invariant every index, each in backward {
      each < points.size and points[each].parent == (backward.get(index + 1) else id)
    }

    is_placed[id] = true
    backward.push(id)
    id = points[id].parent
  }

  backward.reversed()
}

spec fn is_later_undo(steps: [Step], index: Int) -> Bool {
  steps.get(index) is some(step)
    and steps.get(index - 1) is some(previous)
    and undoes_moves(step)
    and undoes_moves(previous)
}

fn undoes_moves(step: Step) -> Bool { step.action is :undo and not step.is_take_back }

// The first of several undos in a row stands for them all.
fn exit_at(steps: [Step], index: Size) -> Exit? {
  match steps[index].action {
    :undo if index > 0 and undoes_moves(steps[index - 1]) and undoes_moves(steps[index]) => none
    :undo => :undo
    :restore(slot) => :restore(slot)
    :restart => :restart
    :start | :move(_) | :save(_) => none
  }
}

fn effort_by_point(session: Session) -> List<Milliseconds> {
  claim result.sum() == session.steps.sum(step => step.effort)
  claim result.size == session.history.points.size and are_efforts(session.steps, result)

  var effort = List<Milliseconds>.filled(session.history.points.size, 0)
  for step in session.steps { effort[step.charged_point()] += step.effort }

  effort
}

proof fn efforts_add_up(session: Session, branches: [Branch]) {
  require every branch in branches {
    every id in branch.points { id < session.history.points.size }
  }

  require every branch in branches { branch.effort == effort_on(session.steps, branch.points) }
  require every id in 0..session.history.points.size {
    appearances(branches, id) == if session.history.played().has(id) { 0 } else { 1 }
  }

  claim branches.sum(branch => branch.effort) + effort_on(session.steps, session.history.played())
    == session.steps.sum(step => step.effort)

  left = points_of(branches)
  prove every id: PointId {
    id < session.history.points.size or appearances(branches, id) == 0
  }

  efforts_of_branches(session.steps, branches)
  prove every step in session.steps {
    left.has(step.charged_point()) != session.history.played().has(step.charged_point())
  }
}

proof fn efforts_of_branches(steps: [Step], branches: [Branch]) {
  require every branch in branches { branch.effort == effort_on(steps, branch.points) }
  require every id: PointId { appearances(branches, id) <= 1 }
  claim every id: PointId {
    points_of(branches).has(id) == (appearances(branches, id) > 0)
  }

  claim branches.sum(branch => branch.effort) == effort_on(steps, points_of(branches))
  decreases branches.size

  if branches.last() is some(last) {
    rest = branches[..branches.size - 1]
    efforts_of_branches(steps, rest)
    effort_on_join(steps, points_of(rest), last.points)
  }
}

spec fn points_of(branches: [Branch]) -> [PointId] { branches.flat_map(branch => branch.points) }
