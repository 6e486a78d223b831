// Finds the spells in which a tester tried things without progress. They follow the order of the
// log and not the tree, so one runs on through undos, restores and restarts, until progress or a
// win.
import ./history { PointId }
import ./outcomes { Verdict }
import ./progress { Progress }
import ./session { Milliseconds, Session, Step }

pub type MinTries = Int where it >= 1

// A spell has the steps from `first_step` up to `end_step`, which isn't included.
pub data Spell {
  first_step: Size,
  end_step: Size,
  tries: List<PointId>,
  ending: PointId?,  // none if the log ended first
  effort: Milliseconds,
  scene: Text,
}

// The point that a step made, if the step was a move that won the game.
spec fn win_at(session: Session, index: Int) -> PointId? {
  step = try session.steps.get(index)
  if step.action is :move(move) and move.ending == :won { step.destination } else { none }
}

// No spell runs on past a win: one that takes in a win stops there, and is ended by it.
pub spec fn stop_at_wins(session: Session, spells: [Spell]) -> Bool {
  every spell in spells {
    every index in spell.first_step..spell.end_step {
      if win_at(session, index) is some(win) { spell.end_step == index + 1 and spell.ending == win }
    }
  }
}

// Whether each spell has the time of its own steps, and begins after those before it have ended.
pub spec fn share_no_time(steps: [Step], spells: [Spell]) -> Bool {
  (every spell in spells {
    spell.first_step <= spell.end_step <= steps.size
      and spell.effort == steps[spell.first_step..spell.end_step].sum(step => step.effort)
  })
    and every later, spell in spells {
      every earlier in 0..later { spells[earlier].end_step <= spell.first_step }
    }
}

pub fn find(
  session: Session,
  progress: Progress,
  verdicts: [Verdict],
  min_tries: MinTries,
) -> List<Spell> {
  claim every spell in result {
    every id in spell.tries {
      verdicts.get(id) is some(verdict) and verdict.outcome.is_failed_try
    }
  }

  claim stop_at_wins(session, result)
  claim share_no_time(session.steps, result)
  claim result.sum(spell => spell.effort) <= session.steps.sum(step => step.effort)

  var spells = List<Spell>(), tries = List<PointId>(), first_step: Size = 0
  for index, step in session.steps {
    invariant first_step <= index and share_no_time(session.steps, spells)
    invariant every spell in spells { spell.end_step <= first_step }
    invariant spells.sum(spell => spell.effort)
      <= session.steps[..first_step].sum(each => each.effort)

    id = session.point_made_by(step) else continue
    if verdicts[id].outcome.is_failed_try { tries.push(id) }
    is_win = session.history.points[id].ending() == :won
    if progress.discoveries[id].is_empty() and not is_win { continue }

    if tries.size >= min_tries {
      spells.push(spell_of(session, first_step, index + 1, tries, id))
    }

    tries.clear()
    first_step = index + 1
  }

  if tries.size >= min_tries {
    spells.push(spell_of(session, first_step, session.steps.size, tries, none))
  }

  spells
}

fn spell_of(
  session: Session,
  first_step: Size,
  end_step: Size,
  tries: [PointId],
  ending: PointId?,
) -> Spell {
  effort = session.steps[first_step..end_step].sum(step => step.effort)
  Spell { first_step, end_step, tries, ending, effort, scene: busiest_room(session, tries) }
}

// The room with the most tries. Of several, it's the one that was tried last.
fn busiest_room(session: Session, tries: [PointId]) -> Text {
  var counts = Map<Text, Int>(), busiest = "", most = 0
  for id in tries {
    room = session.room_before(id)
    edit count = counts.get_or_insert(room, 0)
    count += 1
    if count >= most {
      most = count
      busiest = room
    }
  }

  busiest
}
