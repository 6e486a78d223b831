// What --ignore changes in each report.
import server/scenarios
import /src/scripts { door, log_of }
import ./tool { printed, printed_json, run, run_on, run_puzzles }

const admirer: List<Str> = [
  "start: Jetty",
  "look: Jetty",
  "x me: Jetty",
  "i: Jetty",
  "take oar: Jetty +oar",
  "north: Porch +oar",
  "x door: Porch +oar",
  "open door: Porch +oar",
  "pry door: Porch +oar !open",
  "north: Hall +oar !open",
  "look: Hall +oar !open",
  "x portrait: Hall +oar !open",
  "90 * lovely portrait: Hall +oar !open",
  "x clock: Hall +oar !open",
  "up: Lantern +oar !open =won",
]

test "a tester who only looked around was never stuck" with scenarios {
  expected = """
    == log: 14 moves in 3m 40s

    Surviving playthrough: 14 moves
         1  (start)            Jetty
         2  (3 moves ignored)  Jetty
         5  > take oar         Jetty    ★ got oar
         6  > north            Porch    ★ new room
         7  (1 move ignored)   Porch
         8  > open door        Porch    no change
         9  > pry door         Porch    ★ set open
        10  > north            Hall     ★ new room
        11  (4 moves ignored)  Hall
        15  > up               Lantern  ★ new room

    Abandoned branches: none

    Spells without progress: none

    == Most troublesome scenes: none

    """
  expect run_on(admirer, "--ignore 'look,x,i,*'") == printed(expected)
}

test "--ignore reads the first word in any case, and leaves a star alone" with scenarios {
  script = [
    "start: Porch",
    "X door: Porch",
    "  look: Porch",
    "*typo: Porch",
    "xyzzy: Porch",
    "open door: Porch",
    "i: Porch",
    "in: Porch",
    "x rug: Porch +key",
  ]
  expected = """
    == log: 8 moves in 1m 20s

    Surviving playthrough: 8 moves
        1  (start)            Porch
        2  (3 moves ignored)  Porch
        5  > xyzzy            Porch  no change
        6  > open door        Porch  no change
        7  (1 move ignored)   Porch
        8  > in               Porch  no change
        9  > x rug            Porch  ★ got key

    Abandoned branches: none

    Spells without progress: 1, taking 1m 20s

      Porch, lines 2 to 9: 3 failed tries in 1m 20s
        1×  > xyzzy      Porch
        1×  > open door  Porch
        1×  > in         Porch
        Ended on line 9 by > x rug  ★ got key

    == Most troublesome scenes

        Scene  Time lost  Spells  Unsolved  Failed tries  Back-outs  Logs
        Porch     1m 20s       1         0             3          0     1

    """
  expect run_on(script, "--ignore 'LOOK,x,i,*'") == printed(expected)
}

test "--ignore can name a dash" with scenarios {
  option = each("--ignore -", "--ignore look,-", "--ignore=-,look")
  expect run_on(["start: A", "-- a typo: A"], "{option} --json").stdout
    .contains(`"outcome":"ignored"`)
}

test "a save parts a row of ignored moves, and a fatal look isn't ignored" with scenarios {
  script = [
    "start: Porch",
    "look: Porch",
    "save a",
    "i: Porch",
    "x sky: Porch",
    "north: Hall",
    "x gorgon: Hall =lost",
    "undo",
    "south: Porch",
    "look under rug: Porch",
    "east: Shed",
  ]
  expected = """
    == log: 8 moves in 1m 40s

    Surviving playthrough: 7 moves
         1  (start)            Porch
         2  (1 move ignored)   Porch
         4  (2 moves ignored)  Porch
         6  > north            Hall   ★ new room
            └─ branch 1
         9  > south            Porch  in a circle, as on line 1
        10  (1 move ignored)   Porch
        11  > east             Shed   ★ new room

    Abandoned branches: 1, taking 20s

      Branch 1, from line 6: 1 move in 20s, undone on line 8
        7  > x gorgon  Hall  lost the game

    Spells without progress: 1, taking 50s

      Hall, lines 7 to 11: 2 failed tries in 50s
        1×  > x gorgon  Hall
        1×  > south     Hall
        Ended on line 11 by > east  ★ new room

    == Most troublesome scenes

        Scene  Time lost  Spells  Unsolved  Failed tries  Back-outs  Logs
        Hall         50s       1         0             2          1     1

    """
  expect run_on(script, "--min-tries 2 --ignore 'look,x,i,*'") == printed(expected)
}

test "a blank line doesn't part a row of ignored moves" with scenarios {
  log = log_of(["start: A", "look: A", "look: A", "save s", "look: A"]).replace("\n", "\n\n")
  expect run("--ignore look -", input: log).stdout
    .contains("\n    3  (2 moves ignored)  A\n    9  (1 move ignored)   A\n")
}

test "--json gives each ignored move its own row" with scenarios {
  expected = """
    \{"logs":[\{"name":"log","moves":4,"effort_ms":40000,"playthrough":[
    \{"line":1,"kind":"start","text":"","room":"Porch","outcome":"opening",
    "discoveries":[\{"room":"Porch"}],"branches":[]},
    \{"line":2,"kind":"move","text":"look","room":"Porch","outcome":"ignored",
    "discoveries":[],"same_as_line":1,"branches":[]},
    \{"line":3,"kind":"move","text":"i","room":"Porch","outcome":"ignored",
    "discoveries":[],"same_as_line":1,"branches":[]},
    \{"line":4,"kind":"move","text":"knock","room":"Porch","outcome":"no_change",
    "discoveries":[],"same_as_line":1,"branches":[]},
    \{"line":5,"kind":"move","text":"north","room":"Hall","outcome":"progress",
    "discoveries":[\{"room":"Hall"}],"branches":[]}],
    "branches":[],"spells":[],"scenes":[]}],"scenes":[]}
    """
  script = ["start: Porch", "look: Porch", "i: Porch", "knock: Porch", "north: Hall"]
  expect run_on(script, "--json --ignore 'look,x,i,*'") == printed_json(expected)
}

test "undoing the last of three ignored moves leaves two in the playthrough's row" with scenarios {
  script = ["start: Hall", "look: Hall", "x rug: Hall", "x clock: Hall", "undo", "north: Yard"]
  expected = """
    == log: 4 moves in 50s

    Surviving playthrough: 3 moves
        1  (start)            Hall
        2  (2 moves ignored)  Hall
           └─ branch 1
        6  > north            Yard  ★ new room

    Abandoned branches: 1, taking 20s

      Branch 1, from line 3: 1 move in 20s, undone on line 5
        4  (1 move ignored)  Hall

    Spells without progress: none

    == Most troublesome scenes: none

    """
  expect run_on(script, "--ignore look,x") == printed(expected)
}

test "ignored moves keep their branches, and one that's undone leaves the playthrough's row"
    with scenarios {
  script = [
    "start: A", "look: A", "look: A", "look: A", "save s", "undo", "jump: Pit", "restore s",
    "look: A", "look: A", "undo",
  ]
  expected = """
    == log: 6 moves in 1m 40s

    Surviving playthrough: 4 moves
        1  (start)            A
        2  (3 moves ignored)  A
           └─ branch 1
        9  (1 move ignored)   A
           └─ branch 2

    Abandoned branches: 2, taking 40s

      Branch 1, from line 3: 1 move in 20s, left by restoring "s" on line 8
        7  > jump  Pit  backed out

      Branch 2, from line 9: 1 move in 20s, undone on line 11
        10  (1 move ignored)  A

    Spells without progress: none

    == Most troublesome scenes

        Scene  Time lost  Spells  Unsolved  Failed tries  Back-outs  Logs
        A            20s       0         0             0          1     1

    """
  expect run_on(script, "--ignore look") == printed(expected)
}

test "a branch of only ignored moves is shown, but isn't a back-out" with scenarios {
  script = [
    "start: Porch",
    "north: Hall",
    "save a",
    "200 look: Hall",
    "200 x portrait: Hall",
    "200 x lady: Hall",
    "restore a",
    "east: Study",
    "look: Study",
    "undo",
    "north: Tower",
    "look: Tower",
    "jump: Tower =lost",
    "undo",
    "undo",
  ]
  expected = """
    == log: 9 moves in 11m 50s

    Surviving playthrough: 3 moves
         1  (start)      Porch
         2  > north      Hall   ★ new room
            └─ branch 1
         8  > east       Study  ★ new room
            └─ branch 2
        11  > north      Tower  ★ new room
            └─ branch 3

    Abandoned branches: 3, taking 11m 10s

      Branch 1, from line 2: 3 moves in 10m 10s, left by restoring "a" on line 7
        4  (3 moves ignored)  Hall

      Branch 2, from line 8: 1 move in 20s, undone on line 10
        9  (1 move ignored)  Study

      Branch 3, from line 11: 2 moves in 40s, undone on line 14
        12  (1 move ignored)  Tower
        13  > jump            Tower  lost the game

    Spells without progress: none

    == Most troublesome scenes

        Scene  Time lost  Spells  Unsolved  Failed tries  Back-outs  Logs
        Tower        40s       0         0             0          1     1

    """
  expect run_on(script, "--ignore look,x") == printed(expected)
}

test "a branch of only ignored moves keeps its time in a spell" with scenarios {
  script = [
    "start: Porch",
    "knock: Porch",
    "push: Porch",
    "kick: Porch",
    "60 look: Porch",
    "undo",
    "pry: Porch !open",
  ]
  expected = """
    == Most troublesome scenes

        Scene  Time lost  Spells  Unsolved  Failed tries  Back-outs  Logs
        Porch     1m 50s       1         0             3          0     1

    """
  expect run_on(script, "--scenes --ignore look") == printed(expected)
}

test "ignored moves don't choose a spell's scene" with scenarios {
  script = [
    "start: Yard",
    "dig: Yard",
    "climb tree: Yard",
    "north: Porch",
    "knock: Porch",
    "look: Porch",
    "x door: Porch",
    "600 x mat: Porch",
    "south: Yard",
    "dig: Yard",
    "climb tree: Yard",
    "shout: Yard",
  ]
  expected = """
    == Most troublesome scenes

        Scene  Time lost  Spells  Unsolved  Failed tries  Back-outs  Logs
        Yard      2m 10s       1         1             5          0     1

    """
  expect run_on(script, "--scenes --max-gap 1m --ignore look,x") == printed(expected)
}

test "ignored moves aren't a puzzle's failed tries, but are still its time" with scenarios {
  di = [
    "start: Jetty",
    "x me: Jetty",
    "north: Porch",
    "x door: Porch",
    "open door: Porch",
    "look: Porch",
    "kick door: Porch",
    "i: Porch",
    "look: Porch",
    "unlock door: Porch",
  ]
  expected = """
    == Puzzles

        Puzzle    Time  Failed tries  Unsolved  Solved  Bypassed  Skipped  Unreached
        Door    1m 40s             4         1       1         0        0          0

    == Door

        cy     30s  1 failed try    solved on line 9 by > pry door
        di  1m 10s  3 failed tries  unsolved

        2×  > open door    Porch  in 2 logs
        1×  > kick door    Porch  in 1 log
        1×  > unlock door  Porch  in 1 log

    """
  logs = [("cy", log_of(admirer)), ("di", log_of(di))]
  expect run_puzzles(door, logs, "--ignore 'look,x,i,*'") == printed(expected)
}
