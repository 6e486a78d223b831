# Playthroughs With Their Branches

This command shows the writers of a text adventure where their testers got stuck. A tester's log is
hard to follow, because it's full of undos, restores and restarts. The command rebuilds each log as
a tree, and prints the playthrough that survived, the branches that were abandoned, and the spells
of trying things without progress. Then it ranks the most troublesome scenes over all the logs.

## A first report

Run every example on this page from the project's top. The first command builds the program as
tmp/main, and the second reports on the log of a tester called Ada.

    stet build
    tmp/main examples/ada.jsonl

It prints this:

    == examples/ada.jsonl: 12 moves in 4m 14s

    Surviving playthrough: 6 moves
         1  (start)              Jetty
         2  > take oar           Jetty    ★ got oar
         3  > north              Porch    ★ new room
            └─ branch 1
        13  > pry door with oar  Porch    ★ set door_open
        14  > in                 Stairs   ★ new room
        15  > up                 Lantern  ★ new room
        16  > light beacon       Lantern  ★ set beacon_lit

    Abandoned branches: 2, taking 2m 29s

      Branch 1, from line 3: 5 moves in 1m 53s, left by restoring "porch" on line 12
         5  > open door  Porch  no change
         6  > knock      Porch  no change
            └─ branch 2
         9  > open door  Porch  no change
        10  > south      Jetty  in a circle, as on line 2
        11  > north      Porch  in a circle, as on line 3

      Branch 2, from line 6: 1 move in 36s, undone on line 8
        7  > climb wall  Rocks  lost the game

    Spells without progress: 1, taking 3m 22s

      Porch, lines 4 to 13: 6 failed tries in 3m 22s
        2×  > open door   Porch
        1×  > knock       Porch
        1×  > climb wall  Porch
        1×  > south       Porch
        1×  > north       Jetty
        Ended on line 13 by > pry door with oar  ★ set door_open

    == Most troublesome scenes

        Scene  Time lost  Spells  Unsolved  Failed tries  Back-outs  Logs
        Porch     3m 22s       1         0             6          2     1

Each row has a move's line in the log, its command, the room that it led to, and what it came to.

- **A star (★)** marks progress, which is a move that first reaches a room, a possession or a flag.
- **A failed try** is a move that changed nothing, came round in a circle, lost the game or was
  backed out of, as by an undo. Carrying a key back to its door, or replaying after a restart, is
  neither progress nor a failed try.
- **A branch** is a run of moves that the tester left for good. Ada left one by restoring a save,
  and another by undoing her death.
- **A spell** runs from one piece of progress or win to the next, through any undos and restores,
  and has at least three failed tries. It takes in the line and the time of the move that ended it.
  Ada was stuck at the door until she thought of the oar.
- **A scene** is a room. A spell's scene is the room that had the most of its failed tries, and a
  branch that was given up in a room is one of that scene's **back-outs**.
- **Time lost** in a scene is the time of its spells and its back-outs, with nothing counted twice.

To compare testers, name all their logs. With `--scenes`, only the ranking is printed.

    tmp/main --scenes examples/*.jsonl

It prints this:

    == Most troublesome scenes

        Scene    Time lost  Spells  Unsolved  Failed tries  Back-outs  Logs
        Porch       5m 13s       2         0             9          3     2
        Lantern     2m 06s       1         1             4          0     1
        Jetty          55s       1         0             3          0     1

## Options

| Option | What it does |
|-|-|
| `--scenes` | It prints only the ranking. |
| `--json` | It prints the report as JSON, for other programs. |
| `--min-tries N` | It sets how many failed tries make a spell, which is 3 by default. |
| `--max-gap TIME` | It counts a longer pause, such as a night's sleep, as only that long, as in `--max-gap 10m`. |
| `--ignore WORDS` | It names commands that aren't tries. See "Ignoring commands". |
| `--puzzles FILE` | It reports on your puzzles instead. See "Puzzles". |

A file named `-` is standard input. The exit code is 1 for a bad log or file of puzzles, 2 for a
wrong option or an unreadable file, and 3 if output was lost.

## Writing a log

Have your game write a JSON object on each line, with a time `at` in RFC 3339 and an `event`.

    {"at":"2027-01-04T10:00:00Z","event":"start","state":{"room":"Jetty","items":[],"flags":[]}}
    {"at":"2027-01-04T10:00:12Z","event":"move","command":"take oar","state":{"room":"Jetty","items":["oar"],"flags":[]}}
    {"at":"2027-01-04T10:00:25Z","event":"save","slot":"jetty"}
    {"at":"2027-01-04T10:00:31Z","event":"undo"}

| `event` | Needs | |
|-|-|-|
| `start` | `state` | It comes first, and only once. |
| `move` | `command`, `state` | Add `"ending":"won"` or `"ending":"lost"` if it ended the game. |
| `save`, `restore` | `slot` | Log only those that worked. A slot from before the log needs a `state` when it's first restored. |
| `undo`, `restart` | | Give these a `state` too if you can, for the reasons in "Limits". |

A `state` is the whole situation after the event, and any event may have one. Name flags for what has
happened, such as `door_open`, and leave out counters, which would make every turn look new. Other
fields are skipped. So are blank lines, and a first line with only a byte-order mark.

## Ignoring commands

Looking around and typing comments change nothing, so they count as failed tries. Cy's log begins
with three of those, which make a spell on the jetty. `--ignore` takes the commands that aren't
tries, with commas between them, and works with every other option.

    tmp/main --ignore 'look,x,i,*' examples/cy.jsonl

The spell is then gone, and the playthrough is this:

    Surviving playthrough: 7 moves
        1  (start)              Jetty
        2  (3 moves ignored)    Jetty
        5  > take oar           Jetty  ★ got oar
        6  > north              Porch  ★ new room
        7  (1 move ignored)     Porch
        8  > pry door with oar  Porch  ★ set door_open

A move is ignored if it would otherwise be marked `no change`, and the first word of its command is
in the list. Case doesn't matter, and nor do spaces before the command. So `x` covers `X door`, but
not `xyzzy`, and an `x rug` that finds a key keeps its star. A word that's a single ASCII punctuation
mark covers every command that begins with it, so `*` covers `*typo`. An empty word, or one with a
space in it, is a wrong option. Join a list that begins with a dash to the option: `--ignore=-,look`.

An ignored move isn't a failed try in a spell, a scene or a puzzle, so it doesn't count toward
`--min-tries` or toward choosing a spell's scene. Its time still counts. A spell that still has enough
tries keeps its lines and its time, and a puzzle keeps its status and time.

In the text, ignored moves with no other event between them share a row, which has the first one's
line. Those that were undone or left are shown in their branch. In JSON, each has its own row, whose
`outcome` is `"ignored"`.

## Puzzles

Any progress ends a spell, even if it has nothing to do with what the tester was stuck on. To follow
each of your puzzles to its solution instead, list them in a file, with one on each line:

    {"name":"Door","rooms":["Porch"],"goal":{"flag":"door_open"}}
    {"name":"Beacon","rooms":["Stairs","Lantern"],"goal":{"flag":"beacon_lit"}}

`--puzzles` then prints a puzzle report in place of the usual one.

    tmp/main --puzzles examples/puzzles/lighthouse.jsonl examples/*.jsonl

The report begins like this:

    == Puzzles

        Puzzle    Time  Failed tries  Unsolved  Solved  Bypassed  Skipped  Unreached
        Beacon  2m 42s             4         1       1         0        0          1
        Door    5m 13s             9         0       3         0        0          0

    == Beacon

        examples/ada.jsonl     26s  0 failed tries  solved on line 16 by > light beacon
        examples/ben.jsonl  2m 16s  4 failed tries  unsolved

        2×  > turn on lamp     Lantern  in 1 log
        1×  > use lamp         Lantern  in 1 log
        1×  > switch on light  Lantern  in 1 log

The table sums each puzzle over the logs, and ranks by most unsolved logs, then most time, then order
in the file. Each puzzle's section has a row for each log, unless it's unreached there. Its failed
tries are joined as in a spell. Those in the most logs come first, then those typed most often, then
those typed first. If no state has one of its rooms, or its goal, the section lists that after
`Not in any log`, which catches misspellings. `--json` gives the same as a list. `--puzzles` can't be
used with `--scenes`, and `--min-tries` has no effect on it.

Each puzzle needs a name of its own, at least one room, and a goal that's exactly one `room`, `item`
or `flag`. Names are compared exactly. Blank lines, a byte-order mark and a puzzle's other fields are
skipped. A bad file is refused at its first bad line, and one with no puzzles at line 1.

In each log, a puzzle has the first status that fits:

| Status | When |
|-|-|
| `solved` | A move brought its goal without losing the game, on any branch and in any room, and no earlier line skipped it. |
| `skipped` | An opening, such as the start or a save from before the log, took the star for its goal. |
| `unreached` | No move, on any branch, was typed in its rooms or led into them, and the log doesn't end in them. |
| `bypassed` | The log has a win. |
| `unsolved` | None of those fits. |

A move brings the goal if the state after it has the goal, and the state just before it didn't. The
first to do so without losing the game is the solution. It needs no star, so the tester may back out
of it, or may once have died entering the goal's room.

A puzzle is open from the log's start through the line that solved or skipped it, or else to the end.
While it's open, it counts these on every branch:
- **Its failed tries** are those that were typed in its rooms, whatever else is found between them.
  Its solution is never one, though the usual report or another puzzle may count it as a failed try.
- **Its time** is that of each line just before which the tester stood in one of its rooms, and of
  each undo, restore or restart made while standing at one of its failed tries, such as a death. A
  line counts once, and not at all if the path where the tester stood already had a win. `--max-gap`
  applies. A log in which it's `unreached` gives it no time.

## The finer rules

You need these only when a report surprises you.

**Openings.** An opening is the start, a save from before the log, or a restart whose `state` isn't
the start's. A move's *own path* is the way to it from its opening, and a circle is a return to a
situation from earlier on that path.

An opening *counts* if the tester ever saves, wins, changes the situation by a move or ends the log,
there or further on. If it counts and holds anything new, it takes the stars for that from later
moves, and ends a spell. So LOOK in the wrong slot takes no stars. Play from another opening makes the
start count only if that opening has exactly the start's state. If the start doesn't count, what it
held can be new to another opening and to the moves after that. So a log that opens on an autosave
and restarts at once is judged as a fresh game.

**Stars.** A move earns no star if it lost the game or the tester backed out of it, and then a later
move can earn that star. But no move earns one for anything that an earlier state on its own path
held. So if play goes on after a death, a room or flag that the death brought can earn its star only
on another path.

**Backing out.** The tester backs out of a move by undoing it, or by restoring or restarting straight
after it, with no other move in between. It isn't backing out if they saved or won there or further
on.

**Wins.** A win is a move marked `"ending":"won"`. It has a star if it's progress. Otherwise its
remark is `won the game`, and its `outcome` in JSON is `"won"`. A later move on its path that's neither
progress nor a win is `after the win`, or `"after_win"`. Neither a win nor a later move on its path is
ever a failed try.

**Branches.** A branch is left by one restore, one restart or one row of undos. Of a row, it names the
first undo that took something back. A branch isn't a back-out if there's a win on it or earlier on
its path, if its last move led to one, or if all its moves are ignored. It's still shown, and its time
still counts as effort, and in any spell that takes it in. In a back-out, the moves that led to a win
aren't lost time.

**Undoing a restore or a restart.** An undo takes back the latest restore or restart, once, if the
tester stands where that left them, its `state` is the one that they had just before, and undoing
moves can't lead to that state. They're then back where they stood, with the same moves, and slots
keep what they hold. What was taken back backs out of nothing. Such an undo is in no row of undos, so
what it leaves is a branch of its own.

## Limits

These come from reading a log:
- An undo with no `state` takes back exactly one move, even if the game's undo skips typos, and it
  never takes back a restore or restart. A restart with no `state` returns to the start, even if that
  was an autosave. There's no warning, so log those states.
- An undo to a state from before the log is refused.
- An undo of a restore is read as undoing moves, if those lead to its state.
- If the logs are otherwise good, but their effort after `--max-gap` adds up to more than
  1,000,000,000 hours, the program prints no report, says `too much time` and exits with 1.

These can mislead you in a report:
- Saved play that's left by a restart is lost time.
- A spell's time all goes to one room, and can include time after a win.
- A comment after a death moves the back-out to the death's room.
- A restart with a random opening can show a spell as skipped.
- One step in a wrong slot makes it take stars, even if both the step and the restore are undone. A
  tester who then gets through can be shown as still stuck. One step in an autosave makes the start
  take its stars, too.
- `--ignore` reads only the first word, so ignoring `look` also hides a fruitless `look under rug`.
- Puzzles that share a room each count what happens there, whichever one the tester had in mind.
- One move typed in its rooms reaches a puzzle, even an ignored one. So a LOOK before restoring
  yesterday's save can leave it `unsolved`.
- A goal that only a death brings is never solved.

These come with size:
- One long command pads every row of its table.
- A log of 400,001 lines takes up to about a second and 250 MB. With 100 puzzles it takes up to about
  4 s, even if they all share one room, and a million rows of joined tries add about 2 s and 200 MB.
- Taking back a restore searches the restored playthrough. So 100,000 of those, in a game that grows
  to 100,000 moves deep, take about half a minute.

## What's proved

`stet prove` shows that the rules in this section hold for every log. They're about what the program
works out from a log's events. Reading those events and printing the report are only tested, as is
all that the next section lists.

**Replaying a log**
- Every line that isn't blank is replayed, in order, and the tester ends up in the situation that it
  recorded. Two states are the same situation just if they have the same room, items and flags.
- An undo takes back a restore or restart just when "The finer rules" says so, and then returns to
  exactly the moves from before it.
- Any other undo takes the last move out of the playthrough, unless its `state` shows that the game
  refused it, and then it changes nothing. It takes back only moves, and goes further than one only to
  reach the nearest point that has its `state`. A restart leaves no move in the playthrough. Nothing
  brings a move back but a restore, or taking back a restore or restart.
- A restore returns to exactly what had been played when that slot was last saved, and nothing but a
  save to a slot changes what it holds. A slot from before the log holds what it was first restored to.
- An event after the start is replayed just if it could have happened. A move needs a state, and so
  does the first restore of a slot from before the log. A save's or a restore's state has to be the one
  that the log implies, and an undo's has to be one that it can lead to.

**Moves**
- No move is lost. Each has exactly one row in the report, either in the surviving playthrough or in
  one abandoned branch, and a branch is an unbroken run from the point that it grew from.
- A branch is never left on a line where the tester stayed put, such as a refused undo.
- A move is never progress if the log gave the same state earlier on its own path. It never earns a
  star for anything that the tester had earlier on that path, even by dying.
- An opening can take stars just if it counts. If the start counts, no move or other opening takes a
  star for anything that it held.
- No move in the surviving playthrough is called backed out.
- A surviving move that didn't lose the game earns a star for each room, item or flag that's new to
  its own path, unless that star was already taken. Each star is taken only once.
- A move that won the game, or has a win earlier on its path, is never a failed try, and no spell
  counts it as one.
- No spell runs on past a win. A spell that takes in a winning move stops there, and is ended by it.

**Time**
- Each line takes the time since the line before, up to `--max-gap`, and a log's effort is the sum of
  those. Without `--max-gap`, that's the whole length of the log.
- All of that time belongs to the playthrough or to exactly one branch, and a branch has just the time
  that goes to its own rows.
- Spells never overlap, and each has just the time of its own lines.
- A log's time lost is the time of its spells and back-outs, with no line counted twice. It's never
  more than the log's effort.
- A branch with a win on it, or earlier on its path, loses no time as a back-out. Its time can still
  be lost in a spell.
- In the ranking, a room's time lost is the sum of what it lost in each log, and more comes before
  less.

**Puzzles,** given which moves are failed tries and which points took stars
- In each log, a puzzle has the first status that fits.
- A move that brings a puzzle's goal without losing the game is never among its failed tries, and the
  puzzle is then solved or skipped.
- Every other failed try that's typed in its rooms while it's open counts for it exactly once, and no
  other move does. The counts of its joined tries add up to that number.
- Its time in a log is just what "Puzzles" says, and is never more than that log's effort. Neither a
  try nor any time is counted after the line that solved or skipped it.
- Its figures are worked out from that puzzle and the logs alone, so no other puzzle changes them.
- Its time and failed tries in the table are their sums over the logs, and a log that didn't reach it
  adds none. The five statuses add up to the number of logs. Puzzles are ranked by unsolved logs, and
  then by time.

**Ignoring commands,** given which commands the list covers
- A move is ignored just if it's otherwise `no change` and its command is covered. It's then no failed
  try, and no spell or puzzle counts it as one. Without `--ignore`, no move is ignored.
- Every other move has the same outcome and stars as without `--ignore`, and each puzzle has the same
  status and time in each log.
- A branch of only ignored moves loses no time as a back-out. A log has no more back-outs than
  branches with a move that isn't ignored.

## What's only tested

- **Reading.** Tests cover the options, each line's JSON, the file of puzzles, and the checks on a
  log's first line and its times. They also check that lines are numbered as they are in the file, and
  that an error names the right one.
- **Moves.** Tests cover which abandoned moves take stars, and which moves are circles or other failed
  tries. They check that taking back a restore or restart leaves no move backed out by it.
- **Branches.** Tests cover which moves share a branch, and how it was left.
- **Spells.** Tests cover where spells begin and end, other than at a win, and which moves they list.
  They check that a tester whose last move won is never shown as still stuck.
- **Time.** Tests cover which row a line's time goes to, which room gets lost time, and which branches
  and moves are left out of it for having led to a win. They also cover the limit on total time.
- **The ranking.** Tests cover a room's number of back-outs, every other column but time lost, and the
  order of ties.
- **Puzzles.** Tests cover which tries are joined, their spelling, their order and how many logs
  they're in. They also cover the count for each status, the order of ties, the line and command that
  a row names, and `Not in any log`.
- **Ignoring commands.** Tests cover which commands the list covers and which ignored moves share a
  row. They check that a spell with enough tries keeps its lines.
- **Printing.** Tests cover the text and the JSON. That includes showing the right remark and stars for
  a move, the right tries for a spell, and the right line for where a branch was left.
- **Crashes.** Tests check that damaged logs make the program neither crash nor hang.

`stet test --scripts` runs the tests. Most modules in src/ have their own beside them, and these span
the whole program:

| Tests | What they do |
|-|-|
| src/end_to_end/ and src/main.tests | They run the command on worked examples, and on input that it has to refuse. |
| src/model.tests | It compares the reports with a slow, plain model, on games that src/games.tests draws with every kind of event. |
| src/properties.tests | It checks rules that have to hold of any drawn game, without the model. |
| test/ | Its scripts run the built program, on logs of up to 400,001 lines. |
