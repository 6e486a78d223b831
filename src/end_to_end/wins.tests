// How wins and deaths show in the usual report.
import server/scenarios
import /src/scripts { log_of }
import ./tool { printed, printed_json, run, run_on }

test "a win that changes nothing ends a spell, and isn't one of its tries" with scenarios {
  script = [
    "start: Nave", "north: Altar", "kneel: Altar", "sing: Altar", "ring bell: Altar",
    "pray: Altar =won",
  ]
  expected = """
    == log: 5 moves in 50s

    Surviving playthrough: 5 moves
        1  (start)      Nave
        2  > north      Altar  ★ new room
        3  > kneel      Altar  no change
        4  > sing       Altar  no change
        5  > ring bell  Altar  no change
        6  > pray       Altar  won the game

    Abandoned branches: none

    Spells without progress: 1, taking 40s

      Altar, lines 3 to 6: 3 failed tries in 40s
        1×  > kneel      Altar
        1×  > sing       Altar
        1×  > ring bell  Altar
        Ended on line 6 by > pray  won the game

    == Most troublesome scenes

        Scene  Time lost  Spells  Unsolved  Failed tries  Back-outs  Logs
        Altar        40s       1         0             3          0     1

    """
  expect run_on(script) == printed(expected)
}

test "a win doesn't bring the failed tries up to a spell" with scenarios {
  script = ["start: Nave", "north: Altar", "kneel: Altar", "sing: Altar", "pray: Altar =won"]
  expect run_on(script, "--scenes") == printed("== Most troublesome scenes: none\n")
}

test "a win by walking back is neither a circle nor a star" with scenarios {
  script = [
    "start: Boat",
    "out: Beach",
    "dig: Beach",
    "swim: Beach",
    "shout: Beach",
    "enter boat: Boat =won",
  ]
  expected = """
    == log: 5 moves in 50s

    Surviving playthrough: 5 moves
        1  (start)       Boat
        2  > out         Beach  ★ new room
        3  > dig         Beach  no change
        4  > swim        Beach  no change
        5  > shout       Beach  no change
        6  > enter boat  Boat   won the game

    Abandoned branches: none

    Spells without progress: 1, taking 40s

      Beach, lines 3 to 6: 3 failed tries in 40s
        1×  > dig    Beach
        1×  > swim   Beach
        1×  > shout  Beach
        Ended on line 6 by > enter boat  won the game

    == Most troublesome scenes

        Scene  Time lost  Spells  Unsolved  Failed tries  Back-outs  Logs
        Beach        40s       1         0             3          0     1

    """
  expect run_on(script) == printed(expected)
}

test "reaching the same ending again ends a spell, and only the first has a star" with scenarios {
  script = [
    "start: Altar",
    "pray: Altar !blessed =won",
    "undo",
    "kneel: Altar",
    "sing: Altar",
    "ring bell: Altar",
    "worship: Altar !blessed =won",
  ]
  expected = """
    == log: 5 moves in 1m 00s

    Surviving playthrough: 4 moves
        1  (start)      Altar
           └─ branch 1
        4  > kneel      Altar  no change
        5  > sing       Altar  no change
        6  > ring bell  Altar  no change
        7  > worship    Altar  won the game

    Abandoned branches: 1, taking 20s

      Branch 1, from line 1: 1 move in 20s, undone on line 3
        2  > pray  Altar  ★ set blessed

    Spells without progress: 1, taking 50s

      Altar, lines 3 to 7: 3 failed tries in 50s
        1×  > kneel      Altar
        1×  > sing       Altar
        1×  > ring bell  Altar
        Ended on line 7 by > worship  won the game

    == Most troublesome scenes

        Scene  Time lost  Spells  Unsolved  Failed tries  Back-outs  Logs
        Altar        50s       1         0             3          0     1

    """
  expect run_on(script) == printed(expected)
}

test "failed tries before a win and after it aren't counted together" with scenarios {
  script = [
    "start: Altar", "kneel: Altar", "sing: Altar", "pray: Altar =won", "undo", "dance: Altar",
    "shout: Altar", "30 jump: Altar",
  ]
  expected = """
    == log: 6 moves in 1m 30s

    Surviving playthrough: 5 moves
        1  (start)      Altar
        2  > kneel      Altar  no change
        3  > sing       Altar  no change
           └─ branch 1
        6  > dance      Altar  no change
        7  > shout      Altar  no change
        8  > jump       Altar  no change

    Abandoned branches: 1, taking 20s

      Branch 1, from line 3: 1 move in 20s, undone on line 5
        4  > pray  Altar  won the game

    Spells without progress: 1, taking 1m 00s

      Altar, lines 5 to 8: 3 failed tries in 1m 00s
        1×  > dance  Altar
        1×  > shout  Altar
        1×  > jump   Altar
        Still stuck when the log ends.

    == Most troublesome scenes

        Scene  Time lost  Spells  Unsolved  Failed tries  Back-outs  Logs
        Altar     1m 00s       1         1             3          0     1

    """
  expect run_on(script) == printed(expected)
}

test "a winner who types more isn't stuck" with scenarios {
  script = [
    "start: Nave",
    "north: Altar",
    "pray: Altar =won",
    "amusing: Altar",
    "score: Altar",
    "credits: Altar",
  ]
  expected = """
    == log: 5 moves in 50s

    Surviving playthrough: 5 moves
        1  (start)    Nave
        2  > north    Altar  ★ new room
        3  > pray     Altar  won the game
        4  > amusing  Altar  after the win
        5  > score    Altar  after the win
        6  > credits  Altar  after the win

    Abandoned branches: none

    Spells without progress: none

    == Most troublesome scenes: none

    """
  expect run_on(script) == printed(expected)
}

test "--json calls a win without a star won" with scenarios {
  scene = `{"room":"Altar","lost_ms":20000,"spells":1,"unsolved_spells":0,"failed_tries":1,"back_outs":0,"logs":1}`
  win = `{"line":3,"kind":"move","text":"pray","room":"Altar","outcome":"won","discoveries":[],"same_as_line":1,"branches":[]}`
  expected = """
    \{"logs":[\{"name":"log","moves":2,"effort_ms":20000,
    "playthrough":[
    \{"line":1,"kind":"start","text":"","room":"Altar","outcome":"opening",
    "discoveries":[\{"room":"Altar"}],"branches":[]},
    \{"line":2,"kind":"move","text":"kneel","room":"Altar","outcome":"no_change",
    "discoveries":[],"same_as_line":1,"branches":[]},{win}],
    "branches":[],
    "spells":[\{"scene":"Altar","first_line":2,"last_line":3,"effort_ms":20000,
    "tries":[\{"command":"kneel","room":"Altar","times":1}],"ending":{win}}],
    "scenes":[{scene}]}],"scenes":[{scene}]}
    """
  script = ["start: Altar", "kneel: Altar", "pray: Altar =won"]
  expect run_on(script, "--json --min-tries 1") == printed_json(expected)
}

test "--json calls a move after a win after_win, and tries on another path count" with scenarios {
  script = [
    "start: Altar",
    "pray: Altar =won",
    "amusing: Altar",
    "undo",
    "restart",
    "kneel: Altar",
  ]
  scene = `{"room":"Altar","lost_ms":40000,"spells":1,"unsolved_spells":1,"failed_tries":1,"back_outs":0,"logs":1}`
  expected = """
    \{"logs":[\{"name":"log","moves":3,"effort_ms":50000,
    "playthrough":[
    \{"line":1,"kind":"start","text":"","room":"Altar","outcome":"opening",
    "discoveries":[\{"room":"Altar"}],"branches":[1]},
    \{"line":6,"kind":"move","text":"kneel","room":"Altar","outcome":"no_change",
    "discoveries":[],"same_as_line":1,"branches":[]}],
    "branches":[
    \{"number":1,"fork_line":1,"exit":"restart","exit_line":5,"effort_ms":20000,"rows":[
    \{"line":2,"kind":"move","text":"pray","room":"Altar","outcome":"won",
    "discoveries":[],"same_as_line":1,"branches":[2]}]},
    \{"number":2,"fork_line":2,"exit":"undo","exit_line":4,"effort_ms":20000,"rows":[
    \{"line":3,"kind":"move","text":"amusing","room":"Altar","outcome":"after_win",
    "discoveries":[],"same_as_line":1,"branches":[]}]}],
    "spells":[\{"scene":"Altar","first_line":3,"last_line":6,"effort_ms":40000,
    "tries":[\{"command":"kneel","room":"Altar","times":1}]}],
    "scenes":[{scene}]}],"scenes":[{scene}]}
    """
  expect run_on(script, "--json --min-tries 1") == printed_json(expected)
}

test "moves after a resurrection earn stars, but not for what the death brought" with scenarios {
  script = [
    "start: Cliff",
    "save top",
    "jump: Hades !died =lost",
    "look: Hades !died",
    "north: Forest !died",
    "take axe: Forest +axe !died",
    "look: Forest +axe !died",
    "restore top",
    "climb down: Hades",
  ]
  expected = """
    == log: 6 moves in 1m 20s

    Surviving playthrough: 1 move
        1  (start)       Cliff
           └─ branch 1
        9  > climb down  Hades  ★ new room

    Abandoned branches: 1, taking 1m 00s

      Branch 1, from line 1: 5 moves in 1m 00s, left by restoring "top" on line 8
        3  > jump      Hades   lost the game
        4  > look      Hades   no change
        5  > north     Forest  ★ new room
        6  > take axe  Forest  ★ got axe
        7  > look      Forest  no change

    Spells without progress: none

    == Most troublesome scenes

        Scene   Time lost  Spells  Unsolved  Failed tries  Back-outs  Logs
        Forest     1m 00s       0         0             0          1     1

    """
  expect run_on(script) == printed(expected)
}

test "undoing a death before restoring doesn't take back the move that got through" with scenarios {
  script = [
    "start: Gate",
    "save s",
    "push: Gate",
    "pull: Gate",
    "kick: Gate",
    "climb gate: Yard",
    "pet dog: Yard =lost",
    "undo",
    "restore s",
  ]
  spells_and_scenes = """
    Spells without progress: 1, taking 50s

      Gate, lines 2 to 6: 3 failed tries in 50s
        1×  > push  Gate
        1×  > pull  Gate
        1×  > kick  Gate
        Ended on line 6 by > climb gate  ★ new room

    == Most troublesome scenes

        Scene  Time lost  Spells  Unsolved  Failed tries  Back-outs  Logs
        Gate         50s       1         0             3          0     1
        Yard         30s       0         0             0          2     1

    """
  expect run("-", input: log_of(script)).stdout.ends_with(spells_and_scenes)
}
