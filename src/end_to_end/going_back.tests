// How undos, restores, restarts and other openings show in the usual report.
import server/scenarios { CommandResult }
import /src/scripts { log_of }
import ./tool { printed, run, run_on }

test "an undo can take back a restart" with scenarios {
  script = [
    "start: Gate",
    "north: Yard",
    "take key: Yard +key",
    "restart",
    "undo: Yard +key",
    "south: Gate +key",
  ]
  expected = """
    == log: 3 moves in 50s

    Surviving playthrough: 3 moves
        1  (start)     Gate
        2  > north     Yard  ★ new room
        3  > take key  Yard  ★ got key
        6  > south     Gate

    Abandoned branches: none

    Spells without progress: none

    == Most troublesome scenes: none

    """
  expect run_on(script) == printed(expected)
}

test "an undo that takes back a restore leaves a branch of its own" with scenarios {
  script = [
    "start: Gate",
    "north: Yard",
    "take key: Yard +key",
    "restore old: Tower +crown",
    "look: Tower +crown",
    "undo",
    "undo: Yard +key",
    "undo",
  ]
  expected = """
    == log: 3 moves in 1m 10s

    Surviving playthrough: 1 move
        1  (start)      Gate
           └─ branch 2
        2  > north      Yard  ★ new room
           └─ branch 1

    Abandoned branches: 3, taking 1m 00s

      Branch 1, from line 2: 1 move in 30s, undone on line 8
        3  > take key  Yard  backed out

      Branch 2, from line 1: 0 moves in 10s, undone on line 7
        4  (restore "old", from before this log)  Tower
           └─ branch 3

      Branch 3, from line 4: 1 move in 20s, undone on line 6
        5  > look  Tower  no change

    Spells without progress: none

    == Most troublesome scenes

        Scene  Time lost  Spells  Unsolved  Failed tries  Back-outs  Logs
        Yard         30s       0         0             0          1     1
        Tower        20s       0         0             0          1     1

    """
  expect run_on(script) == printed(expected)
}

test "a restart can be taken back only once" with scenarios {
  script = ["start: Gate", "north: Yard", "restart", "undo: Yard", "undo", "undo: Yard"]
  expect run_on(script) == CommandResult {
    exit_code: 1,
    stderr: "playthroughs: log:6: undoing moves can't lead to this state\n",
  }
}

test "a first line with only a byte-order mark is blank, and a refused undo isn't named"
    with scenarios {
  script = [
    "start: Gate",
    "north: Yard",
    "undo: Yard",
    "undo",
  ]
  expected = """
    == log: 1 move in 30s

    Surviving playthrough: 0 moves
        2  (start)      Gate
           └─ branch 1

    Abandoned branches: 1, taking 30s

      Branch 1, from line 2: 1 move in 30s, undone on line 5
        3  > north  Yard  backed out

    Spells without progress: none

    == Most troublesome scenes

        Scene  Time lost  Spells  Unsolved  Failed tries  Back-outs  Logs
        Gate         30s       0         0             0          1     1

    """
  expect run("log", [("log", "\u{feff}\n" + log_of(script))]) == printed(expected)
}

test "a look at the wrong slot takes no later star" with scenarios {
  script = [
    "start: Hall",
    "restore old: Tower +key !open",
    "look: Tower +key !open",
    "restart",
    "knock: Hall",
    "push door: Hall",
    "take key: Hall +key",
    "unlock door: Hall +key !open",
    "up: Tower +key !open",
  ]
  expected = """
    == log: 6 moves in 1m 20s

    Surviving playthrough: 5 moves
        1  (start)        Hall
           └─ branch 1
        5  > knock        Hall   no change
        6  > push door    Hall   no change
        7  > take key     Hall   ★ got key
        8  > unlock door  Hall   ★ set open
        9  > up           Tower  ★ new room

    Abandoned branches: 1, taking 20s

      Branch 1, from line 1: 1 move in 20s, left by restarting on line 4
        2  (restore "old", from before this log)  Tower
        3  > look                                 Tower  no change

    Spells without progress: 1, taking 1m 00s

      Hall, lines 2 to 7: 3 failed tries in 1m 00s
        1×  > look       Tower
        1×  > knock      Hall
        1×  > push door  Hall
        Ended on line 7 by > take key  ★ got key

    == Most troublesome scenes

        Scene  Time lost  Spells  Unsolved  Failed tries  Back-outs  Logs
        Hall      1m 00s       1         0             3          0     1
        Tower         0s       0         0             0          1     1

    """
  expect run_on(script) == printed(expected)
}

test "an autosave that's left at once takes no stars from a fresh game" with scenarios {
  script = [
    "start: Attic +key !open",
    "restart: Porch",
    "take key: Porch +key",
    "knock: Porch +key",
    "push: Porch +key",
    "kick: Porch +key",
    "unlock door: Porch +key !open",
    "up: Attic +key !open",
  ]
  expected = """
    == log: 6 moves in 1m 10s

    Surviving playthrough: 6 moves
        1  (start)                          Attic
        2  (restart, with another opening)  Porch
        3  > take key                       Porch  ★ got key
        4  > knock                          Porch  no change
        5  > push                           Porch  no change
        6  > kick                           Porch  no change
        7  > unlock door                    Porch  ★ set open
        8  > up                             Attic  ★ new room

    Abandoned branches: none

    Spells without progress: 1, taking 40s

      Porch, lines 4 to 7: 3 failed tries in 40s
        1×  > knock  Porch
        1×  > push   Porch
        1×  > kick   Porch
        Ended on line 7 by > unlock door  ★ set open

    == Most troublesome scenes

        Scene  Time lost  Spells  Unsolved  Failed tries  Back-outs  Logs
        Porch        40s       1         0             3          0     1

    """
  expect run_on(script) == printed(expected)
}
