// Adds up the trouble that each scene caused, and ranks the scenes.
part proofs/scenes

import json { Json }
import ./analysis { Analysis }
import ./branches { Branch, appearances }
import ./efforts { are_efforts, effort_on, efforts_sum }
import ./history { PointId, has_win }
import ./session { Milliseconds, Step }
import ./spells { Spell, share_no_time }
import ./wins

pub data Scene is Json {
  room: Text,
  lost_ms: Milliseconds = 0,
  spells: Size = 0,
  unsolved_spells: Size = 0,
  failed_tries: Size = 0,
  back_outs: Size = 0,
  logs: Size = 1,
}

pub spec fn time_lost(scenes: [Scene]) -> Int { scenes.sum(scene => scene.lost_ms) }

spec fn back_outs_in(scenes: [Scene]) -> Int { scenes.sum(scene => scene.back_outs) }

spec fn is_in_spell(spells: [Spell], index: Int) -> Bool {
  any spell in spells { spell.first_step <= index < spell.end_step }
}

// Whether the branch has a move that isn't ignored.
spec fn has_real_move(analysis: Analysis, branch: Branch) -> Bool {
  any id in branch.points {
    analysis.session.history.points.get(id) is some(point)
      and point.is_move()
      and analysis.verdicts.get(id)?.outcome != :ignored
  }
}

spec fn ends_in_vain(analysis: Analysis, branch: Branch, leads_to_win: [Bool]) -> Bool {
  branch.points.last() is some(tip)
    and has_real_move(analysis, branch)
    and leads_to_win.get(tip) == false
    and not has_win(analysis.session.history.points, tip)
}

// Whether the point led to no win, and is on a branch that the tester backed out of.
spec fn is_wasted(
  analysis: Analysis,
  branches: [Branch],
  leads_to_win: [Bool],
  id: PointId,
) -> Bool {
  leads_to_win.get(id) == false and any branch in branches {
    branch.points.has(id) and ends_in_vain(analysis, branch, leads_to_win)
  }
}

// A step's time is lost if it's in a spell, or else on a branch that the tester backed out of.
pub spec fn lost_by_step(analysis: Analysis, leads_to_win: [Bool], index: Int) -> Int {
  step = analysis.session.steps.get(index) else return 0
  is_lost = is_in_spell(analysis.spells, index)
    or is_wasted(analysis, analysis.branches, leads_to_win, step.charged_point())
  if is_lost { step.effort } else { 0 }
}

pub fn of_log(analysis: Analysis) -> List<Scene> {
  spec steps = analysis.session.steps
  spec to_win = wins.leads_to_win(analysis.session)

  // Each step whose time is lost counts once, even if it's both in a spell and on a branch.
  claim time_lost(result)
    == range_list(0, steps.size).sum(index => lost_by_step(analysis, to_win, index))

  // A tester never loses more time than they spent.
  claim time_lost(result) <= steps.sum(step => step.effort)

  // Only a branch with a move that isn't ignored can add a back-out.
  claim back_outs_in(result) <= analysis.branches.count(branch => has_real_move(analysis, branch))

  var scenes = scenes_of_spells(analysis.spells)
  effort = effort_outside_spells(analysis)
  leads_to_win = wins.leads_to_win(analysis.session)
  add_back_outs(edit scenes, analysis, effort, leads_to_win)
  proof lost_once(analysis, effort, leads_to_win)
  scenes.values()
}

fn scenes_of_spells(spells: [Spell]) -> Map<Text, Scene> {
  claim time_lost(result.values()) == spells.sum(spell => spell.effort)
  claim back_outs_in(result.values()) == 0

  var scenes = Map<Text, Scene>()
  for index, spell in spells {
    invariant time_lost(scenes.values()) == spells[..index].sum(each => each.effort)
    invariant back_outs_in(scenes.values()) == 0

    edit scene = scenes.get_or_insert(spell.scene, Scene { room: spell.scene })
    scene.lost_ms += spell.effort
    scene.spells += 1
    scene.failed_tries += spell.tries.size
    if spell.ending is none { scene.unsolved_spells += 1 }
  }

  scenes
}

// For each point, its time that's in no spell.
fn effort_outside_spells(analysis: Analysis) -> List<Milliseconds> {
  claim result.size == analysis.session.history.points.size
  claim are_efforts(
    steps_outside(analysis.session.steps, analysis.spells, analysis.session.steps.size),
    result,
  )

  session = analysis.session
  is_covered = covered_steps(analysis.spells, session.steps.size)
  var effort = List<Milliseconds>.filled(session.history.points.size, 0)
  for index, step in session.steps {
    invariant are_efforts(steps_outside(session.steps, analysis.spells, index), effort)

    if not is_covered[index] { effort[step.charged_point()] += step.effort }
  }

  effort
}

fn covered_steps(spells: [Spell], step_count: Size) -> List<Bool> {
  claim result.size == step_count
  claim every index in 0..step_count { result[index] == is_in_spell(spells, index) }

  var is_covered = List.filled(step_count, false)
  for spell in spells {
    for index in spell.first_step..spell.end_step { is_covered[index] = true }
  }

  is_covered
}

fn add_back_outs(
  edit scenes: Map<Text, Scene>,
  analysis: Analysis,
  effort: [Milliseconds],
  leads_to_win: [Bool],
) {
  spec points = analysis.session.history.points
  proved require effort.size == points.size, leads_to_win.size == points.size
  claim time_lost(scenes.values())
    == time_lost((old scenes).values())
      + wasted(analysis, analysis.branches, leads_to_win).sum(id => effort.get(id) else 0)

  claim back_outs_in(scenes.values())
    <= back_outs_in((old scenes).values())
      + analysis.branches.count(branch => has_real_move(analysis, branch))

  for index, branch in analysis.branches {
    invariant back_outs_in(scenes.values())
      <= back_outs_in((old scenes).values())
        + analysis.branches[..index].count(each => has_real_move(analysis, each))
    invariant time_lost(scenes.values())
      == time_lost((old scenes).values())
        + wasted(analysis, analysis.branches[..index], leads_to_win)
          .sum(id => effort.get(id) else 0)

    if not is_back_out(analysis, branch, leads_to_win) { continue }

    room = back_out_room(analysis, branch)
    edit scene = scenes.get_or_insert(room, Scene { room })
    scene.back_outs += 1
    scene.lost_ms += branch.points.filter(id => not leads_to_win[id]).sum(id => effort[id])
  }
}

// Starting over after a win isn't trouble, and nor is leaving a game after only looking around, or
// before making any move.
fn is_back_out(analysis: Analysis, branch: Branch, leads_to_win: [Bool]) -> Bool {
  has_tried = branch.points.any(
    id => analysis.session.history.points[id].is_move()
      and analysis.verdicts[id].outcome != :ignored
  )
  has_tried and not leads_to_win[branch.tip()] and not analysis.has_won[branch.tip()]
}

// A move that was backed out of, such as a fatal one, may have ended anywhere, so the trouble is
// where it was typed. Otherwise it's where the tester gave up.
fn back_out_room(analysis: Analysis, branch: Branch) -> Str {
  if analysis.verdicts[branch.tip()].outcome is :backed_out | :lost {
    analysis.session.room_before(branch.tip())
  } else {
    analysis.session.situation_at(branch.tip()).room
  }
}

pub spec fn time_lost_in(scenes: [Scene], room: Text) -> Int {
  scenes.sum(scene => if scene.room == room { scene.lost_ms } else { 0 })
}

// Combines the scenes of several logs, and puts the most troublesome first.
pub fn ranked(scenes: [Scene]) -> List<Scene> {
  claim time_lost(result) == time_lost(scenes)
  claim every scene in result { scene.lost_ms == time_lost_in(scenes, scene.room) }
  claim every index in 1..result.size { result[index - 1].lost_ms >= result[index].lost_ms }

  var totals = Map<Text, Scene>()
  for index, scene in scenes {
    invariant time_lost(totals.values()) == time_lost(scenes[..index])
    invariant every room, total in totals { total.room == room }
    invariant every room: Text {
      (totals.get(room)?.lost_ms else 0) == time_lost_in(scenes[..index], room)
    }

    edit total = totals.get_or_insert(scene.room, Scene { room: scene.room, logs: 0 })
    total.lost_ms += scene.lost_ms
    total.spells += scene.spells
    total.unsolved_spells += scene.unsolved_spells
    total.failed_tries += scene.failed_tries
    total.back_outs += scene.back_outs
    total.logs += scene.logs
  }

  totals.values()
    .sorted_by(scene => (-scene.lost_ms, -scene.failed_tries, -scene.back_outs, scene.room[..]))
}
