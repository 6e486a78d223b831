// What each action in a log does to the history.
import ./history { History, Jump, Point, start }
import ./log { Action }
import ./refusals { Problem }
import ./situations { SituationId }

// Whether taking back moves, and nothing else, can lead from `tip` to a point in the situation.
spec fn can_undo_to(points: [Point], tip: Int, situation: SituationId) -> Bool {
  decreases max(tip, 0)

  point = points.get(tip) else return false
  point.situation == situation
    or (point.is_move() and point.parent < tip and can_undo_to(points, point.parent, situation))
}

// `recorded` is the situation that the log gives for after the action. Returns whether the action
// took back a restore or a restart.
pub fn replay(
  edit history: History,
  action: Action,
  recorded: SituationId?,
  line_number: Int,
) -> ignorable Bool {
  spec before = old history

  // An undo takes back the latest restore or restart if the tester stands where that left them, and
  // its state is the one from before, to which undoing moves can't lead.
  spec takes_back = action is :undo
    and recorded is some(earlier)
    and before.last_jump is some(latest)
    and before.here == latest.destination
    and before.points[latest.origin].situation == earlier
    and not can_undo_to(before.points, before.here, earlier)
  claim if succeeds { result == takes_back }

  // That returns the tester to where they stood then, and can be done only once.
  claim if succeeds and takes_back { before.last_jump?.origin == history.here }
  claim if succeeds {
    history.last_jump == match action {
      :restore(_) | :restart => Jump { origin: before.here, destination: history.here }
      :undo if takes_back => none
      :start | :move(_) | :save(_) | :undo => before.last_jump
    }
  }

  claim if succeeds and action is :move(_) {
    history.played() == before.played() + [before.points.size]
  }

  // The tree only gains the point that the tester is then at, and an undo makes none.
  claim if succeeds {
    history.points == before.points
      or (action is not :undo
        and history.here == before.points.size
        and history.points == before.points + [history.points[history.here]]
        and history.points[history.here].line_number == line_number)
  }

  // Any other undo takes the last move away, unless the log shows that the game refused it.
  claim if succeeds
      and action is :undo
      and not takes_back
      and before.points[before.here].is_move() {
    if recorded is none or recorded == before.points[before.points[before.here].parent].situation {
      history.played() + [before.here] == before.played()
    } else {
      recorded == before.situation() or not history.played().has(before.here)
    }
  }

  // It takes back only moves. It takes more than one only to reach the recorded situation, and
  // never goes past a point that has it. As it ends up in that situation, it stops at the nearest.
  claim if succeeds and action is :undo and not takes_back {
    every id in before.played() {
      if not history.played().has(id) {
        before.points[id].is_move()
          and (id == before.here
            or (recorded is some(goal) and before.points[id].situation != goal))
      }
    }
  }

  // An undo that shows the present situation and not the previous one was refused by the game.
  claim if action is :undo and recorded == before.situation() {
    recorded == before.points[before.points[before.here].parent].situation
      or history.played() == before.played()
  }

  // A restart leaves no move in the playthrough.
  claim if succeeds and action is :restart {
    every id in history.played() { not history.points[id].is_move() }
  }

  // An event is accepted just if it could have happened.
  claim succeeds == match action {
    :start => false
    :move(_) => recorded is not none
    :save(_) => recorded is none or recorded == before.situation()
    :restore(slot) => match before.slots.get(slot) {
      some(saved) => recorded is none or recorded == before.points[saved].situation
      none => recorded is not none
    }
    :undo => if recorded is some(goal) {
      takes_back or can_undo_to(before.points, before.here, goal)
    } else {
      true
    }
    :restart => true
  }

  // Nothing brings back a move that's gone but a restore, or taking back what left it.
  claim if succeeds and action is not :restore(_) and not takes_back {
    every id in history.played() { before.played().has(id) or id == before.points.size }
  }

  // A restore returns to what the slot holds, which is what had been played at its last save.
  claim if succeeds and action is :save(slot) { history.held(slot) == before.played() }
  claim if succeeds and action is :restore(slot) and before.slots.has(slot) {
    history.played() == before.held(slot)
  }

  // A save from before the log is kept in its slot, so restoring it again leads to the same point.
  claim if succeeds and action is :restore(slot) and not before.slots.has(slot) {
    history.played() == [start, before.points.size] and history.held(slot) == history.played()
  }

  claim every slot: Text {
    if succeeds and before.slots.has(slot) and action != :save(slot) {
      history.held(slot) == before.held(slot)
    }
  }

  // The tester ends up in the situation that the log recorded.
  claim if succeeds and recorded is some(situation) { history.situation() == situation }

  if action is :undo and is_take_back(history, recorded) {
    history.take_back_jump()
    return true
  }

  origin = history.here
  match action {
    :start => fail Problem.second_start
    :move(move) => {
      situation = recorded else fail Problem.missing("state")
      history.grow(Point { parent: history.here, situation, cause: :move(move), line_number })
    }
    :save(slot) => history.save(slot)
    :restore(slot) => if not history.restore(slot) {
      situation = recorded else fail Problem.unknown_slot(slot)
      history.grow(Point { parent: start, situation, cause: :outside_save(slot), line_number })
      history.save(slot)
    }
    :undo => undo(edit history, recorded)
    :restart => {
      history.restart()
      if recorded is some(situation) and situation != history.situation() {
        history.grow(Point { parent: start, situation, cause: :restart, line_number })
      }
    }
  }

  if recorded is some(situation) and situation != history.situation() {
    fail Problem.contradicts(history.points[history.here].line_number)
  }

  if action is :restore(_) | :restart { history.note_jump(origin) }
  false
}

// Where the log could mean either, an undo takes back moves and not the restore or restart.
fn is_take_back(history: History, recorded: SituationId?) -> Bool {
  jump = history.last_jump else return false
  situation = history.points[jump.origin].situation
  history.here == jump.destination
    and recorded == situation
    and not is_within_undo(history, situation)
}

fn is_within_undo(history: History, situation: SituationId) -> Bool {
  claim result == can_undo_to(history.points, history.here, situation)

  var id = history.here
  while history.points[id].situation != situation {
    if not history.points[id].is_move() { return false }
    id = history.points[id].parent
  }

  true
}

// The log shows that the tester stayed put, though the last move had changed something.
fn was_undo_refused(history: History, recorded: SituationId?) -> Bool {
  previous = history.points[history.points[history.here].parent]
  recorded == history.situation()
    and not (history.points[history.here].is_move() and recorded == previous.situation)
}

// Some games undo several lines at once, as they don't count a mistyped command as a turn. So this
// goes back until the situation is the recorded one.
fn undo(edit history: History, recorded: SituationId?) {
  if was_undo_refused(history, recorded) { return }

  _ = history.undo()
  situation = recorded else return
  while history.situation() != situation {
    invariant can_undo_to(history.points, history.here, situation)
      == can_undo_to(history.points, (old history).here, situation)

    // No point that has been passed, other than the first, has the recorded situation.
    invariant every id in (old history).played() {
      if not history.played().has(id) {
        history.points[id].is_move()
          and (id == (old history).here or history.points[id].situation != situation)
      }
    }

    if not history.undo() { fail Problem.undo_leads_nowhere }
  }
}
