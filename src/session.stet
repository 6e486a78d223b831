// A whole log, replayed: its tree, and what the tester did in the order that they did it.
import ./history { History, Jump, PointId, path_from_opening, start }
import ./log { Action, Record, byte_order_mark }
import ./refusals { BadLine, Problem }
import ./replay { replay }
import ./situations { Situation, Situations, same_id_if_same }

pub type Milliseconds = Size

// One line of the log after the start. Its effort is the time since the line before.
pub data Step {
  line_number: Int,
  action: Action,
  effort: Milliseconds,
  origin: PointId,
  destination: PointId,
  is_take_back: Bool,  // an undo that took back a restore or a restart
}

// A move's time goes to the point that it made, and any other time to where the tester stood.
pub fn Step.charged_point(self) -> PointId {
  if @action is :move(_) { @destination } else { @origin }
}

// Where the tester stood after that many steps.
pub spec fn position(steps: [Step], count: Int) -> PointId {
  if steps.get(count - 1) is some(step) { step.destination } else { start }
}

// The latest restore or restart in the first `count` steps, unless one of those took it back.
spec fn latest_jump(steps: [Step], count: Int) -> Jump? {
  decreases max(count, 0)

  step = try steps.get(count - 1)
  if step.is_take_back { return none }
  if step.action is :restore(_) | :restart {
    Jump { origin: step.origin, destination: step.destination }
  } else {
    latest_jump(steps, count - 1)
  }
}

pub type Session {
  pub readonly history: History,
  pub readonly situations: Situations,
  pub readonly steps: List<Step>,
  pub readonly records: ProofOnly<List<Record>>,  // the start's, and then one for each step
  began: Moment,
  latest: Moment,
  pub readonly max_gap: Milliseconds?,
}
  claim every point in @history.points { point.situation < @situations.all.size }

  // Each record after the start has its step, which begins where the one before ended.
  claim @records.size == @steps.size + 1 and @history.here == position(@steps, @steps.size)
  claim every index, step in @steps {
    step.action == @records[index + 1].action
      and step.origin == position(@steps, index)
      and step.origin < @history.points.size
      and step.destination < @history.points.size
  }

  // Whenever the log gives a state, that's the situation of the point where the tester then stood.
  claim every index, record in @records {
    if record.state is some(state) {
      @history.points.get(position(@steps, index)) is some(point)
        and @situations.stands_for(point.situation, state)
    }
  }

  // Each move in the log has its point in the tree.
  claim every step in @steps {
    if step.action is :move(move) {
      @history.points.get(step.destination) is some(point)
        and point.cause == :move(move)
        and point.line_number == step.line_number
    }
  }

  // No two points have the same line, so a report can name them by it.
  claim every later, point in @history.points {
    every earlier in 0..later { @history.points[earlier].line_number < point.line_number }
  }

  // A move goes one point further, and a save stays put.
  claim every step in @steps {
    match step.action {
      :start => false
      :move(_) => @history.points.get(step.destination)?.parent == step.origin
      :save(_) => step.destination == step.origin
      :restore(_) | :undo | :restart => true
    }
  }

  // Taking back a restore or a restart leads from where it left the tester to the very point that
  // they were at before it, and so to the same moves.
  claim @history.last_jump == latest_jump(@steps, @steps.size)
  claim every index, step in @steps {
    if step.is_take_back {
      step.action is :undo
        and latest_jump(@steps, index)
          == Jump { origin: step.destination, destination: step.origin }
    }
  }

  // Every point was made by a step.
  claim every id in 1..@history.points.size {
    any step in @steps { step.destination == id and step.action is not :undo }
  }

  // A step takes the time since the line before, up to the limit on gaps.
  claim @began == @records[0].at and @latest == @records[@steps.size].at
  claim every index, step in @steps {
    gap = @records[index + 1].at.ms() - @records[index].at.ms()
    step.effort == if @max_gap is some(longest) and gap > longest { longest } else { gap }
  }

  // Unless long gaps are cut short, the steps account for all of the time, whatever was abandoned.
  claim @max_gap is not none or @steps.sum(step => step.effort) == @latest.ms() - @began.ms()

// Whether the log gives the same state after `a` steps as after `b`.
pub spec fn Session.has_same_state(self, a: Int, b: Int) -> Bool {
  @records.get(a)?.state is some(first)
    and @records.get(b)?.state is some(second)
    and first.is_same(second)
}

// Whether the log gives the same state for this point as for an earlier one on its own path.
pub spec fn Session.is_circle(self, id: Int) -> Bool {
  any a in 0..@records.size {
    any b in 0..@records.size {
      position(@steps, b) == id
        and position(@steps, a) != id
        and path_from_opening(@history.points, id).has(position(@steps, a))
        and @has_same_state(a, b)
    }
  }
}

pub proof fn circles_are_recognized(session: Session) {
  spec points = session.history.points
  claim every id in 0..points.size {
    if session.is_circle(id) {
      any earlier in path_from_opening(points, id) {
        earlier != id and points[earlier].situation == points[id].situation
      }
    }
  }

  prove every a in 0..session.records.size {
    every b in 0..session.records.size {
      if session.has_same_state(a, b) {
        points[position(session.steps, a)].situation == points[position(session.steps, b)].situation
      }
    }
  } by {
    same_state_is_recognized(session, a, b)
  }
}

proof fn same_state_is_recognized(session: Session, a: Int, b: Int) {
  require session.has_same_state(a, b)
  claim session.history.points[position(session.steps, a)].situation
    == session.history.points[position(session.steps, b)].situation

  points = session.history.points
  if session.records[a].state is some(first) and session.records[b].state is some(second) {
    same_id_if_same(
      session.situations,
      points[position(session.steps, a)].situation,
      first,
      points[position(session.steps, b)].situation,
      second,
    )
  }
}

spec fn are_read_as(lines: [[u8]], records: [Record]) -> Bool {
  line = lines.last() else return records.is_empty()
  has_mark = lines.size == 1 and line.starts_with(byte_order_mark)
  if line[if has_mark { byte_order_mark.size } else { 0 }..].trim().is_empty() {
    return are_read_as(lines[..lines.size - 1], records)
  }

  records.last() is some(record)
    and log.parse(line) returns parsed
    and parsed == record
    and are_read_as(lines[..lines.size - 1], records[..records.size - 1])
}

pub fn read(source: [u8], max_gap: Milliseconds? = none) -> Session {
  spec lines = source.parts('\n')

  // Nothing is skipped but blank lines. A byte-order mark that begins the log counts as blank.
  claim if succeeds { are_read_as(lines, result.records) }
  claim if succeeds { result.max_gap == max_gap }

  var session: Session? = none, line_number = 0
  for line in source.split('\n') {
    invariant 0 <= line_number <= lines.size and _rest.remaining() == lines[line_number..]
    invariant are_read_as(
      lines[..line_number],
      if session is some(begun) { begun.records } else { [] },
    )

    line_number += 1
    if log.is_blank(line, line_number) { continue }

    {
      record = log.parse(line)
      session = match session.take() {
        some(begun) => begun.followed_by(record, line_number)
        none => begin(record, line_number, max_gap)
      }
    } catch problem {
      fail BadLine { line_number, problem }
    }
  }

  session else fail BadLine { line_number: 1, problem: :no_start }
}

spec fn Session.ends_by(self, line_number: Int) -> Bool {
  every point in @history.points { point.line_number <= line_number }
}

fn begin(record: Record, line_number: Int, max_gap: Milliseconds?) -> Session {
  claim if succeeds { result.ends_by(line_number) }
  claim if succeeds { result.records == [record] and result.max_gap == max_gap }

  if record.action is not :start { fail Problem.no_start }

  var situations = Situations.new()
  opening = situations.recognize(record.state else fail Problem.missing("state"))
  Session {
    history: History.new(opening, line_number),
    situations,
    steps: [],
    records: proof_only([record]),
    began: record.at,
    latest: record.at,
    max_gap,
  }
}

// This takes the session, since a record that's refused may leave it half changed.
fn Session.followed_by(take self, record: Record, line_number: Int) -> Session {
  proved require @ends_by(line_number - 1)
  claim if succeeds { result.ends_by(line_number) }
  claim if succeeds { result.latest == record.at and result.began == old @began }
  claim if succeeds {
    result.records == old @records + [record] and result.max_gap == old @max_gap
  }

  // The record is replayed once, so the rules of `replay` hold of every line.
  claim if succeeds {
    replay(action: record.action) returned _ and replay.replay.calls.size == 1
  }

  claim before replay(_, _, recorded, _) { (recorded is none) == (record.state is none) }

  if record.at < @latest { fail Problem.time_runs_backward }
  gap = Milliseconds(record.at.ms() - @latest.ms())
  effort = if @max_gap is some(longest) { min(gap, longest) } else { gap }
  recorded = record.state.map(state => @situations.recognize(state))
  origin = @history.here
  is_take_back = replay(edit @history, record.action, recorded, line_number)
  @steps.push(Step {
    line_number,
    action: record.action,
    effort,
    origin,
    destination: @history.here,
    is_take_back,
  })

  @records = proof_only(@records + [record])
  @latest = record.at
  self
}

pub fn Session.situation_at(self, id: PointId) -> read Situation {
  @situations.all[@history.points[id].situation]
}

// The room in which the move to a point was typed.
pub fn Session.room_before(self, id: PointId) -> Str {
  @situation_at(@history.points[id].parent).room
}

// Returns none for a step that only went back to an older point, or stayed put.
pub fn Session.point_made_by(self, step: Step) -> PointId? {
  if @history.points[step.destination].line_number == step.line_number {
    step.destination
  } else {
    none
  }
}
