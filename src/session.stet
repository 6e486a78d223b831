// A whole log, replayed: its tree, and what the tester did in the order that they did it.
import ./history { History, PointId }
import ./log { Action, Problem, Record }
import ./replay { replay }
import ./situations { Situation, Situations }

pub type Milliseconds = Size

// One line of the log after the start. Its effort is the time since the line before.
pub data Step {
  line_number: Int,
  action: Action,
  effort: Milliseconds,
  origin: PointId,
  destination: PointId,
}

// A move's time goes to the point that it made, and any other time to where the tester stood.
pub fn Step.charged_point(self) -> PointId {
  if @action is :move(_) { @destination } else { @origin }
}

pub type Session {
  pub readonly history: History,
  pub readonly situations: Situations,
  pub readonly steps: List<Step>,
  began: Moment,
  latest: Moment,
  max_gap: Milliseconds?,
}
  claim every point in @history.points { point.situation < @situations.all.size }

  // Each move in the log has its point in the tree.
  claim every step in @steps {
    if step.action is :move(move) {
      @history.points.get(step.destination) is some(point)
        and point.cause == :move(move)
        and point.line_number == step.line_number
    }
  }

  // Unless long gaps are cut short, the steps account for all of the time, whatever was abandoned.
  claim @max_gap is not none or @steps.sum(step => step.effort) == @latest.ms() - @began.ms()

pub data BadLine { line_number: Int, problem: Problem }

pub fn read(source: [u8], max_gap: Milliseconds? = none) -> Session {
  var session: Session? = none, line_number = 0
  for line in source.split('\n') {
    line_number += 1
    if line.trim().is_empty() { continue }

    {
      record = log.parse(line)
      if edit session is some(begun) {
        begun.add(record, line_number)
      } else {
        session = begin(record, line_number, max_gap)
      }
    } catch problem {
      fail BadLine { line_number, problem }
    }
  }

  session else fail BadLine { line_number: 1, problem: :no_start }
}

fn begin(record: Record, line_number: Int, max_gap: Milliseconds?) -> Session {
  if record.action is not :start { fail Problem.no_start }

  var situations = Situations.new()
  opening = situations.recognize(record.state else fail Problem.missing("state"))
  Session {
    history: History.new(opening, line_number),
    situations,
    steps: [],
    began: record.at,
    latest: record.at,
    max_gap,
  }
}

fn Session.add(edit self, record: Record, line_number: Int) {
  claim if succeeds { @latest == record.at and @began == old @began }

  if record.at < @latest { fail Problem.time_runs_backward }
  gap = Milliseconds(record.at.ms() - @latest.ms())
  effort = if @max_gap is some(longest) { min(gap, longest) } else { gap }
  recorded = record.state.map(state => @situations.recognize(state))
  origin = @history.here
  replay(edit @history, record.action, recorded, line_number)
  @steps.push(Step {
    line_number,
    action: record.action,
    effort,
    origin,
    destination: @history.here,
  })

  @latest = record.at
}

pub fn Session.situation_at(self, id: PointId) -> read Situation {
  @situations.all[@history.points[id].situation]
}

// The room in which the move to a point was typed.
pub fn Session.room_before(self, id: PointId) -> Str {
  @situation_at(@history.points[id].parent).room
}

// Returns none for a step that only went back to an older point, or stayed put.
pub fn Session.point_made_by(self, step: Step) -> PointId? {
  if @history.points[step.destination].line_number == step.line_number {
    step.destination
  } else {
    none
  }
}
