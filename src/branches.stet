// Divides the points that didn't survive into branches. A branch is a run of points that the tester
// left for good at one time, by a restore, a restart, or one or more undos in a row.
import ./history { PointId }
import ./session { Milliseconds, Session, Step }

pub type Exit = undo | restore(slot: Text) | restart

pub data Branch {
  fork: PointId,  // the point that it grew from
  points: List<PointId>,
  exit: Exit,
  exit_line: Int,
  effort: Milliseconds,
}

pub fn Branch.tip(self) -> PointId { @points[@points.size - 1] }

// Returns the branches in the order in which they began.
pub fn abandoned(session: Session) -> List<Branch> {
  points = session.history.points
  effort = effort_by_point(session)
  var is_placed = List.filled(points.size, false), branches = List<Branch>()
  for id in session.history.surviving() { is_placed[id] = true }

  // A restore can bring a point back, so it belongs to the last exit that left it. Going backward
  // meets that exit first.
  for index, step in reverse session.steps {
    exit = exit_at(session.steps, index) else continue
    var run = List<PointId>(), id = step.origin
    while not is_placed[id] {
      is_placed[id] = true
      run.push(id)
      id = points[id].parent
    }

    if run.is_empty() { continue }
    branches.push(Branch {
      fork: id,
      points: run.reversed(),
      exit,
      exit_line: step.line_number,
      effort: run.sum(each => effort[each]),
    })
  }

  branches.sorted_by(branch => branch.points[0])
}

// The first of several undos in a row stands for them all.
fn exit_at(steps: [Step], index: Size) -> Exit? {
  match steps[index].action {
    :undo => if index > 0 and steps[index - 1].action is :undo { none } else { :undo }
    :restore(slot) => :restore(slot)
    :restart => :restart
    :start | :move(_) | :save(_) => none
  }
}

fn effort_by_point(session: Session) -> List<Milliseconds> {
  claim result.sum() == session.steps.sum(step => step.effort)

  var effort = List<Milliseconds>.filled(session.history.points.size, 0)
  for step in session.steps { effort[step.charged_point()] += step.effort }

  effort
}
