# Notes

## Open questions
None.

## Rules that must always hold
1. The surviving playthrough has no move that I undid, unless I restored a save that held it, and
   none that's called backed out.
2. Restoring a save takes me to what the slot held at that time, even if I overwrite it later.
3. Taking back a restore or restart returns me to exactly the moves that I had just before it.
4. Walking in circles never counts as progress, even after a death, whichever opening I play from.
5. No move is lost: each is in the surviving playthrough or in exactly one abandoned branch.
6. All my time counts as effort, once, including the time on branches that I abandoned. A puzzle's
   time in a log is never more than that log's effort.
7. A log that's damaged or contradicts itself is refused with its line number, and never guessed at.
8. A win is never held against me. Neither it nor anything I type after it on that path is a failed
   try, and no spell runs on past it, so if my last move won, I'm never still stuck.
9. Every failed try that I type in a puzzle's rooms while it's open is counted for it exactly once,
   except a move that brings its goal without losing the game. Nothing after its solution is counted.
10. Adding or removing a puzzle never changes another's figures.
11. Only `--ignore` makes a move ignored. Such a move is never a failed try, and a branch of only
    those is never a back-out. Every other move is judged as it is without `--ignore`, and no puzzle's
    status or time changes.

## Other rules
These are the ones that neither SPEC.md nor README.md gives.

### Reading a log
- Rooms, items, flags and slots are compared exactly. The order and repeats of items and flags are
  ignored, so two coins need two names.
- A save or a restore whose `state` differs from the one that the log implies is an error, and so is
  time that runs backward by a microsecond or more.
- An undo with a `state` goes back to the nearest point on the path that has it. But if that state is
  the present one and not the previous move's, the game is taken to have refused the undo. An undo
  with no move to take back changes nothing.
- Once the latest restore or restart is taken back, the one before it can't be.
- If any file is bad, each bad one's first error is given, and no report is printed. A bad file of
  puzzles is named first, and the logs are still checked, also for too much time.
- A log that's named twice counts twice.

### The usual report
- The first lap of a circle is progress where it enters new rooms. Losing an item, giving one away or
  clearing a flag is never progress by itself.
- An opening that counts takes its stars from every move made after it first appeared in the log,
  even if it came to count only later, and even from moves that an undo returns to.
- An opening other than the start is shown as growing from the start.
- A win ends a spell even if it's then undone.
- Tries are listed together if they were typed in one room, and differ only in case or spacing.
- If rooms tie for a spell's most tries, the one that was tried last is its scene.
- A move's time goes to that move, and any other event's to the move that the tester stood at.
- A branch is given up in the room where the tester stood. But if its last move lost the game, or
  was backed out of and led to a situation new to its path, it's the room where that was typed.
- Scenes are ranked by time lost, then by failed tries in spells, back-outs and name.
- The text report rounds times down to seconds. JSON has milliseconds.

### Puzzles
- A puzzle's goal can have no other field, not even a null one. Only a name with no characters is
  empty, and a room that's listed twice counts once.
- A puzzle that a save from before the log skipped is skipped on the line that first restored it.
- A puzzle's try is spelled as it was first typed while that puzzle was open.

### Ignoring commands
- A space is any Unicode white space, and case is compared as it is for tries. Only a space ends a
  first word, so `look` doesn't cover `look.`. If `--ignore` is given twice, the last one counts.
- Ignored moves share a row only if they're all in the playthrough, or all in one branch. A blank line
  in the log is no event, so it doesn't part them.
- A branch that grows from an ignored move is marked under the shared row, and its heading has that
  move's own line.
