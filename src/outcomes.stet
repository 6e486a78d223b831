// Says what each move came to.
import ./history { Point, PointId, has_win, is_tree }
import ./ignoring { IgnoreList }
import ./progress { Progress }
import ./session { Session }
import ./walk
import ./wins

pub table Outcome | is_failed_try: Bool {
  opening         | false  // not a move, but the start, a restart or an outside save
  progress        | false
  won             | false  // a winning move that isn't progress
  after_win       | false  // any other move that has a win earlier on its path
  lost            | true
  no_change       | true
  ignored         | false  // no change, by a command that the writer doesn't count as a try
  circle          | true   // back in a situation from earlier on the same path
  backed_out      | true
  old_ground      | false  // nothing new, but not in vain either, as in carrying a key back to its door
}

// `repeats` is the first point on the same path, from its last opening on, that had the same
// situation, if there's an earlier one.
pub data Verdict { outcome: Outcome, repeats: PointId? }

// Whether the point is a move that left the situation as it was.
pub spec fn stays_put(points: [Point], id: Int) -> Bool {
  points.get(id) is some(point)
    and point.is_move()
    and points.get(point.parent)?.situation == point.situation
}

pub fn judge(session: Session, progress: Progress, has_won: [Bool]) -> List<Verdict> {
  proved require wins.are_marked(session.history.points, has_won)
  claim result.size == session.history.points.size

  // Neither the move that won the game nor any later one on its path is a failed try.
  claim every id, verdict in result {
    if has_win(session.history.points, id) { not verdict.outcome.is_failed_try }
  }

  claim every id, verdict in result {
    if verdict.outcome == :progress { not progress.discoveries[id].is_empty() }
  }

  claim every id, verdict in result {
    if verdict.outcome == :backed_out {
      not progress.can_take_stars[id] and session.history.points[id].ending() != :lost
    }
  }

  claim every id, verdict in result {
    (verdict.outcome == :opening) == not session.history.points[id].is_move()
  }

  claim every verdict in result { verdict.outcome != :ignored }
  claim every id, verdict in result {
    if verdict.outcome == :no_change { stays_put(session.history.points, id) }
  }

  points = session.history.points
  repeats = find_repeats(points, session.situations.all.size)
  List.filled_by(points.size, id => Verdict {
    outcome: outcome_of(points, progress, id, has_won[id], repeats[id] is not none),
    repeats: repeats[id],
  })
}

fn outcome_of(
  points: [Point],
  progress: Progress,
  id: PointId,
  has_won: Bool,
  is_repeat: Bool,
) -> Outcome {
  claim (result == :progress) == (points[id].is_move() and not progress.discoveries[id].is_empty())

  point = points[id]
  if not point.is_move() { return :opening }
  if not progress.discoveries[id].is_empty() { return :progress }
  if point.ending() == :won { return :won }
  if has_won { return :after_win }
  if point.ending() == :lost { return :lost }
  if point.situation == points[point.parent].situation { return :no_change }
  if is_repeat { return :circle }
  if progress.can_take_stars[id] { :old_ground } else { :backed_out }
}

// Ignores the moves that made no change, if the list covers their commands.
pub fn ignore(points: [Point], verdicts: [Verdict], list: IgnoreList) -> List<Verdict> {
  List.filled_by(verdicts.size, id => {
    is_ignored = verdicts[id].outcome is :no_change
      and points[id].cause is :move(move)
      and list.covers(move.command)
    if is_ignored { Verdict { ..verdicts[id], outcome: :ignored } } else { verdicts[id] }
  })
}

// For each point, the first earlier one on its own path that has the same situation.
fn find_repeats(points: [Point], situation_count: Size) -> List<PointId?> {
  proved require is_tree(points)

  var repeats = List<PointId?>.filled(points.size, none)
  var first_on_path = List<PointId?>.filled(situation_count, none)
  for visit in walk.visits_of(points) {
    match visit {
      :enter(id) => {
        repeats[id] = first_on_path[points[id].situation]
        if repeats[id] is none { first_on_path[points[id].situation] = id }
      }
      :leave(id) => if repeats[id] is none { first_on_path[points[id].situation] = none }
    }
  }

  repeats
}
