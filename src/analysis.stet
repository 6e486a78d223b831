// All that's worked out from one session.
import ./branches { Branch }
import ./history { PointId, has_win }
import ./ignoring { IgnoreList }
import ./outcomes { Verdict, stays_put }
import ./progress { Progress }
import ./session { Session }
import ./spells { MinTries, Spell }
import ./wins

pub type Analysis {
  pub readonly session: Session,
  pub readonly branches: List<Branch>,
  pub readonly forks: List<List<Size>>,  // for each point, the indexes of the branches from it
  pub readonly has_won: List<Bool>,      // for each point, whether its path has a win
  pub readonly progress: Progress,
  pub readonly verdicts: List<Verdict>,  // for each point
  pub readonly spells: List<Spell>,
}
  claim wins.are_marked(@session.history.points, @has_won)
  claim @verdicts.size == @session.history.points.size
  claim @progress.discoveries.size == @session.history.points.size

  // Only a move is a failed try.
  claim every id, verdict in @verdicts {
    if verdict.outcome.is_failed_try { @session.history.points[id].is_move() }
  }

  // Each star is taken only once.
  claim every later, facts in @progress.discoveries {
    every earlier in 0..later {
      every fact in facts { not @progress.discoveries[earlier].has(fact) }
    }
  }

  claim branches.place_every_point(@session, @branches)
  claim branches.share_all_time(@session, @branches)
  claim spells.share_no_time(@session.steps, @spells)
  claim spells.stop_at_wins(@session, @spells)
  claim @spells.sum(spell => spell.effort) <= @session.steps.sum(step => step.effort)

pub fn analyze(
  take session: Session,
  min_tries: MinTries,
  ignored: IgnoreList = IgnoreList.empty(),
) -> Analysis {
  claim identical(result.session, old session)

  // The list has no say in what's progress, or in how a move is first judged.
  claim identical(result.progress, progress.find(result.session))
  claim result.verdicts == outcomes.ignore(
    result.session.history.points,
    outcomes.judge(result.session, result.progress, wins.has_won(result.session)),
    ignored,
  )

  // No spell counts a move that won the game among its tries, or a later one on that path.
  claim every spell in result.spells {
    every id in spell.tries { not has_win(result.session.history.points, id) }
  }

  // Walking in circles never counts as progress.
  claim every id, verdict in result.verdicts {
    if result.session.is_circle(id) { verdict.outcome != :progress }
  }

  // No move in the surviving playthrough is called backed out.
  claim every id in result.session.history.played() { result.verdicts[id].outcome != :backed_out }

  // An ignored move changed nothing, and is never a failed try.
  claim every id, verdict in result.verdicts {
    if verdict.outcome == :ignored {
      stays_put(result.session.history.points, id) and not verdict.outcome.is_failed_try
    }
  }

  claim every spell in result.spells {
    every id in spell.tries { result.verdicts[id].outcome != :ignored }
  }

  abandoned = branches.abandoned(session)
  var forks = List.filled(session.history.points.size, List<Size>())
  for index, branch in abandoned { forks[branch.fork].push(index) }
  has_won = wins.has_won(session)
  found = progress.find(session)
  judged = outcomes.judge(session, found, has_won)
  verdicts = outcomes.ignore(session.history.points, judged, ignored)
  stuck = spells.find(session, found, verdicts, min_tries)
  Analysis {
    session,
    branches: abandoned,
    forks,
    has_won,
    progress: found,
    verdicts,
    spells: stuck,
  }
}

// A move is ignored just if it's otherwise `no change` and the list covers its command. Every other
// move is judged as it is with no list, and then none is ignored.
pub proof fn only_covered_moves_are_ignored(
  session: Session,
  min_tries: MinTries,
  list: IgnoreList,
) {
  claim if analyze(session, min_tries) returns plain
      and analyze(session, min_tries, list) returns quiet {
    identical(quiet.progress, plain.progress) and every id, point in session.history.points {
      was = plain.verdicts[id]
      is_ignored =
        was.outcome == :no_change and point.cause is :move(move) and list.covers(move.command)
      was.outcome != :ignored
        and quiet.verdicts[id]
          == if is_ignored { Verdict { ..was, outcome: :ignored } } else { was }
    }
  }
}

pub fn Analysis.line_of(self, id: PointId) -> Int { @session.history.points[id].line_number }
