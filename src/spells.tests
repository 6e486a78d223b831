import ./outcomes
import ./progress
import ./scripts { session_of }
import ./wins

fn spells_of(script: [Str], min_tries: MinTries = 2) -> List<Spell> {
  played = session_of(script)
  found = progress.find(played)
  find(played, found, outcomes.judge(played, found, wins.has_won(played)), min_tries)
}

test "a spell runs through an undo, and takes in the time up to the move that ended it" {
  script = ["start: A", "e: B", "1 push: B", "2 jump: Pit !dead", "4 undo", "8 pull: B !open"]
  expect spells_of(script)
    == [Spell { first_step: 1, end_step: 5, tries: [2, 3], ending: 4, effort: 15_000, scene: "B" }]
  expect spells_of(script, min_tries: 3).is_empty()
}

test "walking in circles doesn't end a spell, but the log can" {
  script = ["start: A", "e: B", "w: A", "e: B", "w: A", "e: B", "save s"]
  expect spells_of(script).map(spell => (spell.tries, spell.end_step, spell.ending, spell.scene))
    == [([2, 3, 4, 5], 6, none, "A")]
}

test "carrying a key back, or replaying after a restart, isn't a spell" {
  there = ["start: A", "e: B", "e: C", "get: C +key"]
  expect spells_of(there + ["w: B +key", "w: A +key", "unlock: A +key !open"], 1).is_empty()
  expect spells_of(there + ["save s", "restart", "e: B", "e: C", "e: D"], 1).is_empty()
}

test "a tester who loses and gives up hasn't got through" {
  script = ["start: A", "push: A", "jump: Pit !lost"]
  expect spells_of(script).map(spell => (spell.tries, spell.ending)) == [([1, 2], none)]
}

test "a win ends a spell even if the game was lost earlier on its path" {
  script = ["start: A", "jump: Pit =lost", "pray: Heaven =won"]
  expect spells_of(script, 1).map(spell => (spell.tries, spell.ending)) == [([1], 2)]
}

test "an outside save that skips ahead ends a spell" {
  script = ["start: A", "push: A", "pull: A", "restore old: Z", "get: Z +gem"]
  expect spells_of(script).map(spell => spell.ending) == [3]
}

test "an outside save that's left at once ends no spell, and takes no star from a later move" {
  script = [
    "start: A",
    "push: A",
    "pull: A",
    each("restore old: Z", "restart: Z"),
    "restart",
    "e: Z",
  ]
  expect spells_of(script).map(spell => (spell.tries, spell.ending)) == [([1, 2], 4)]
}
