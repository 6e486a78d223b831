// The proof that the scenes count each lost step once.
part of scenes

// Of the first `count` steps, those that are in no spell.
spec fn steps_outside(steps: [Step], spells: [Spell], count: Int) -> [Step] {
  decreases max(count, 0)

  step = steps.get(count - 1) else return []
  earlier = steps_outside(steps, spells, count - 1)
  if is_in_spell(spells, count - 1) { earlier } else { earlier + [step] }
}

// The wasted points, branch by branch.
spec fn wasted(analysis: Analysis, branches: [Branch], leads_to_win: [Bool]) -> [PointId] {
  branch = branches.last() else return []
  earlier = wasted(analysis, branches[..branches.size - 1], leads_to_win)
  if ends_in_vain(analysis, branch, leads_to_win) {
    earlier + branch.points.filter(id => leads_to_win.get(id) == false)
  } else {
    earlier
  }
}

proof fn wasted_once(analysis: Analysis, branches: [Branch], leads_to_win: [Bool], id: PointId) {
  claim wasted(analysis, branches, leads_to_win).count_of(id) <= appearances(branches, id)
  claim wasted(analysis, branches, leads_to_win).has(id)
    == is_wasted(analysis, branches, leads_to_win, id)
  decreases branches.size

  if branches.last() is some(last) {
    rest = branches[..branches.size - 1]
    wasted_once(analysis, rest, leads_to_win, id)
  }
}

// The spells' time, as far as step `count`.
spec fn spell_time_before(steps: [Step], spells: [Spell], count: Int) -> Int {
  decreases max(count, 0)

  step = steps.get(count - 1) else return 0
  spell_time_before(steps, spells, count - 1)
    + if is_in_spell(spells, count - 1) { step.effort } else { 0 }
}

proof fn last_spell_time(steps: [Step], rest: [Spell], last: Spell, count: Int) {
  require 0 <= count <= steps.size, last.first_step <= last.end_step
  require every spell in rest { spell.end_step <= last.first_step }
  claim spell_time_before(steps, rest + [last], count)
    == spell_time_before(steps, rest, count)
      + steps[min(last.first_step, count)..min(last.end_step, count)].sum(step => step.effort)
  decreases count

  if count > 0 { last_spell_time(steps, rest, last, count - 1) }
}

proof fn spell_time(steps: [Step], spells: [Spell]) {
  require share_no_time(steps, spells)
  claim spell_time_before(steps, spells, steps.size) == spells.sum(spell => spell.effort)
  decreases spells.size

  if spells.last() is some(last) {
    rest = spells[..spells.size - 1]
    spell_time(steps, rest)
    last_spell_time(steps, rest, last, steps.size)
  }
}

proof fn lost_before(analysis: Analysis, leads_to_win: [Bool], count: Int) {
  spec steps = analysis.session.steps
  spec ids = wasted(analysis, analysis.branches, leads_to_win)
  spec lost = range_list(0, count).sum(index => lost_by_step(analysis, leads_to_win, index))

  require 0 <= count <= steps.size

  claim lost
    == spell_time_before(steps, analysis.spells, count)
      + effort_on(steps_outside(steps, analysis.spells, count), ids)
  claim lost <= steps[..count].sum(step => step.effort)

  decreases count

  if count > 0 {
    lost_before(analysis, leads_to_win, count - 1)
    wasted_once(analysis, analysis.branches, leads_to_win, steps[count - 1].charged_point())
  }
}

proof fn lost_once(analysis: Analysis, effort: [Milliseconds], leads_to_win: [Bool]) {
  spec steps = analysis.session.steps
  spec points = analysis.session.history.points
  spec ids = wasted(analysis, analysis.branches, leads_to_win)
  spec lost = range_list(0, steps.size).sum(index => lost_by_step(analysis, leads_to_win, index))

  require effort.size == points.size, leads_to_win.size == points.size
  require are_efforts(steps_outside(steps, analysis.spells, steps.size), effort)

  claim lost == analysis.spells.sum(spell => spell.effort) + ids.sum(id => effort.get(id) else 0)
  claim lost <= steps.sum(step => step.effort)

  prove every id in ids { id < effort.size } by {
    wasted_once(analysis, analysis.branches, leads_to_win, id)
  }

  prove every id in 0..effort.size { ids.count_of(id) <= 1 } by {
    wasted_once(analysis, analysis.branches, leads_to_win, id)
  }

  efforts_sum(steps_outside(steps, analysis.spells, steps.size), effort, ids)
  spell_time(steps, analysis.spells)
  lost_before(analysis, leads_to_win, steps.size)
}
