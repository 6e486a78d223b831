// How undos, restores, restarts and other openings show in the usual report.
import server/scenarios { CommandResult }
import /src/scripts { log_of }
import ./tool { printed, run, run_on }

test "a restore returns to what its slot held then, though the slot is later overwritten"
    with scenarios {
  script = [
    "start: Gate",
    "north: Yard",
    "save a",
    "east: Shed",
    "take spade: Shed +spade",
    "restore a",
    "north: Hall",
    "save a",
    "up: Tower",
    "restore a",
    "west: Study",
  ]
  expected = """
    == log: 6 moves in 1m 40s

    Surviving playthrough: 3 moves
         1  (start)      Gate
         2  > north      Yard   ★ new room
            └─ branch 1
         7  > north      Hall   ★ new room
            └─ branch 2
        11  > west       Study  ★ new room

    Abandoned branches: 2, taking 50s

      Branch 1, from line 2: 2 moves in 30s, left by restoring "a" on line 6
        4  > east        Shed  ★ new room
        5  > take spade  Shed  backed out

      Branch 2, from line 7: 1 move in 20s, left by restoring "a" on line 10
        9  > up  Tower  backed out

    Spells without progress: none

    == Most troublesome scenes

        Scene  Time lost  Spells  Unsolved  Failed tries  Back-outs  Logs
        Shed         30s       0         0             0          1     1
        Hall         20s       0         0             0          1     1

    """
  expect run_on(script) == printed(expected)
}

test "an undo with a state can take back a typo and the move before it" with scenarios {
  script = ["start: Hall", "take key: Hall +key", "xyzy: Hall +key", "undo: Hall", "north: Yard"]
  expected = """
    == -: 3 moves in 40s

    Surviving playthrough: 1 move
        1  (start)      Hall
           └─ branch 1
        5  > north      Yard  ★ new room

    Abandoned branches: 1, taking 30s

      Branch 1, from line 1: 2 moves in 30s, undone on line 4
        2  > take key  Hall  backed out
        3  > xyzy      Hall  no change

    Spells without progress: none

    == Most troublesome scenes

        Scene  Time lost  Spells  Unsolved  Failed tries  Back-outs  Logs
        Hall         30s       0         0             0          1     1

    """
  expect run("-", input: log_of(script)) == printed(expected)
}

test "an undo can take back a restart" with scenarios {
  script = [
    "start: Gate",
    "north: Yard",
    "take key: Yard +key",
    "restart",
    "undo: Yard +key",
    "south: Gate +key",
  ]
  expected = """
    == log: 3 moves in 50s

    Surviving playthrough: 3 moves
        1  (start)     Gate
        2  > north     Yard  ★ new room
        3  > take key  Yard  ★ got key
        6  > south     Gate

    Abandoned branches: none

    Spells without progress: none

    == Most troublesome scenes: none

    """
  expect run_on(script) == printed(expected)
}

test "an undo that takes back a restore leaves a branch of its own" with scenarios {
  script = [
    "start: Gate",
    "north: Yard",
    "take key: Yard +key",
    "restore old: Tower +crown",
    "look: Tower +crown",
    "undo",
    "undo: Yard +key",
    "undo",
  ]
  expected = """
    == log: 3 moves in 1m 10s

    Surviving playthrough: 1 move
        1  (start)      Gate
           └─ branch 2
        2  > north      Yard  ★ new room
           └─ branch 1

    Abandoned branches: 3, taking 1m 00s

      Branch 1, from line 2: 1 move in 30s, undone on line 8
        3  > take key  Yard  backed out

      Branch 2, from line 1: 0 moves in 10s, undone on line 7
        4  (restore "old", from before this log)  Tower
           └─ branch 3

      Branch 3, from line 4: 1 move in 20s, undone on line 6
        5  > look  Tower  no change

    Spells without progress: none

    == Most troublesome scenes

        Scene  Time lost  Spells  Unsolved  Failed tries  Back-outs  Logs
        Yard         30s       0         0             0          1     1
        Tower        20s       0         0             0          1     1

    """
  expect run_on(script) == printed(expected)
}

test "a restart can be taken back only once" with scenarios {
  script = ["start: Gate", "north: Yard", "restart", "undo: Yard", "undo", "undo: Yard"]
  expect run_on(script) == CommandResult {
    exit_code: 1,
    stderr: "playthroughs: log:6: undoing moves can't lead to this state\n",
  }
}

test "a first line with only a byte-order mark is blank, and a refused undo isn't named"
    with scenarios {
  script = [
    "start: Gate",
    "north: Yard",
    "undo: Yard",
    "undo",
  ]
  expected = """
    == log: 1 move in 30s

    Surviving playthrough: 0 moves
        2  (start)      Gate
           └─ branch 1

    Abandoned branches: 1, taking 30s

      Branch 1, from line 2: 1 move in 30s, undone on line 5
        3  > north  Yard  backed out

    Spells without progress: none

    == Most troublesome scenes

        Scene  Time lost  Spells  Unsolved  Failed tries  Back-outs  Logs
        Gate         30s       0         0             0          1     1

    """
  expect run("log", [("log", "\u{feff}\n" + log_of(script))]) == printed(expected)
}

test "a look at the wrong slot takes no later star" with scenarios {
  script = [
    "start: Hall",
    "restore old: Tower +key !open",
    "look: Tower +key !open",
    "restart",
    "knock: Hall",
    "push door: Hall",
    "take key: Hall +key",
    "unlock door: Hall +key !open",
    "up: Tower +key !open",
  ]
  expected = """
    == log: 6 moves in 1m 20s

    Surviving playthrough: 5 moves
        1  (start)        Hall
           └─ branch 1
        5  > knock        Hall   no change
        6  > push door    Hall   no change
        7  > take key     Hall   ★ got key
        8  > unlock door  Hall   ★ set open
        9  > up           Tower  ★ new room

    Abandoned branches: 1, taking 20s

      Branch 1, from line 1: 1 move in 20s, left by restarting on line 4
        2  (restore "old", from before this log)  Tower
        3  > look                                 Tower  no change

    Spells without progress: 1, taking 1m 00s

      Hall, lines 2 to 7: 3 failed tries in 1m 00s
        1×  > look       Tower
        1×  > knock      Hall
        1×  > push door  Hall
        Ended on line 7 by > take key  ★ got key

    == Most troublesome scenes

        Scene  Time lost  Spells  Unsolved  Failed tries  Back-outs  Logs
        Hall      1m 00s       1         0             3          0     1
        Tower         0s       0         0             0          1     1

    """
  expect run_on(script) == printed(expected)
}

test "an autosave that's left at once takes no stars from a fresh game" with scenarios {
  script = [
    "start: Attic +key !open",
    "restart: Porch",
    "take key: Porch +key",
    "knock: Porch +key",
    "push: Porch +key",
    "kick: Porch +key",
    "unlock door: Porch +key !open",
    "up: Attic +key !open",
  ]
  expected = """
    == log: 6 moves in 1m 10s

    Surviving playthrough: 6 moves
        1  (start)                          Attic
        2  (restart, with another opening)  Porch
        3  > take key                       Porch  ★ got key
        4  > knock                          Porch  no change
        5  > push                           Porch  no change
        6  > kick                           Porch  no change
        7  > unlock door                    Porch  ★ set open
        8  > up                             Attic  ★ new room

    Abandoned branches: none

    Spells without progress: 1, taking 40s

      Porch, lines 4 to 7: 3 failed tries in 40s
        1×  > knock  Porch
        1×  > push   Porch
        1×  > kick   Porch
        Ended on line 7 by > unlock door  ★ set open

    == Most troublesome scenes

        Scene  Time lost  Spells  Unsolved  Failed tries  Back-outs  Logs
        Porch        40s       1         0             3          0     1

    """
  expect run_on(script) == printed(expected)
}

test "a restart with no state returns to the start, even if that was an autosave" with scenarios {
  script = [
    "start: Attic +key",
    "restart: Porch",
    "take key: Porch +key",
    "east: Shed +key",
    "restart",
  ]
  expected = """
    == log: 2 moves in 40s

    Surviving playthrough: 0 moves
        1  (start)      Attic
           └─ branch 1

    Abandoned branches: 1, taking 30s

      Branch 1, from line 1: 2 moves in 30s, left by restarting on line 5
        2  (restart, with another opening)  Porch
        3  > take key                       Porch
        4  > east                           Shed   backed out

    Spells without progress: none

    == Most troublesome scenes

        Scene  Time lost  Spells  Unsolved  Failed tries  Back-outs  Logs
        Porch        30s       0         0             0          1     1

    """
  expect run_on(script) == printed(expected)
}
