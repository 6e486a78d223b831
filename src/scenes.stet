// Adds up the trouble that each scene caused, and ranks the scenes.
import json { Json }
import ./analysis { Analysis }
import ./branches { Branch }
import ./progress
import ./session { Milliseconds }

pub data Scene is Json {
  room: Text,
  lost_ms: Milliseconds = 0,
  spells: Size = 0,
  unsolved_spells: Size = 0,
  failed_tries: Size = 0,
  back_outs: Size = 0,
  logs: Size = 1,
}

// A step's time is lost if it's in a spell, or else on a branch that the tester backed out of.
pub fn of_log(analysis: Analysis) -> List<Scene> {
  session = analysis.session
  var scenes = Map<Text, Scene>(), is_in_spell = List.filled(session.steps.size, false)
  for spell in analysis.spells {
    edit scene = scenes.get_or_insert(spell.scene, Scene { room: spell.scene })
    scene.lost_ms += spell.effort
    scene.spells += 1
    scene.failed_tries += spell.tries.size
    if spell.ending is none { scene.unsolved_spells += 1 }
    for index in spell.first_step..spell.end_step { is_in_spell[index] = true }
  }

  var effort_outside_spells = List<Milliseconds>.filled(session.history.points.size, 0)
  for index, step in session.steps {
    if not is_in_spell[index] { effort_outside_spells[step.charged_point()] += step.effort }
  }

  leads_to_win = progress.leads_to_win(session)
  for branch in analysis.branches {
    if not is_back_out(analysis, branch, leads_to_win) { continue }

    room = back_out_room(analysis, branch)
    edit scene = scenes.get_or_insert(room, Scene { room })
    scene.back_outs += 1
    scene.lost_ms += branch.points
      .filter(id => not leads_to_win[id])
      .sum(id => effort_outside_spells[id])
  }

  scenes.values()
}

// Starting over after a win isn't trouble, and nor is leaving a game before making any move.
fn is_back_out(analysis: Analysis, branch: Branch, leads_to_win: [Bool]) -> Bool {
  analysis.session.history.points[branch.tip()].is_move() and not leads_to_win[branch.tip()]
}

// A move that was backed out of, such as a fatal one, may have ended anywhere, so the trouble is
// where it was typed. Otherwise it's where the tester gave up.
fn back_out_room(analysis: Analysis, branch: Branch) -> Str {
  if analysis.verdicts[branch.tip()].outcome is :backed_out | :lost {
    analysis.session.room_before(branch.tip())
  } else {
    analysis.session.situation_at(branch.tip()).room
  }
}

// Combines the scenes of several logs, and puts the most troublesome first.
pub fn ranked(scenes: [Scene]) -> List<Scene> {
  var totals = Map<Text, Scene>()
  for scene in scenes {
    edit total = totals.get_or_insert(scene.room, Scene { room: scene.room, logs: 0 })
    total.lost_ms += scene.lost_ms
    total.spells += scene.spells
    total.unsolved_spells += scene.unsolved_spells
    total.failed_tries += scene.failed_tries
    total.back_outs += scene.back_outs
    total.logs += scene.logs
  }

  totals.values()
    .sorted_by(scene => (-scene.lost_ms, -scene.failed_tries, -scene.back_outs, scene.room[..]))
}
