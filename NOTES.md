# Notes

## Open questions
None.

## Rules that must always hold
1. The surviving playthrough has no move that I undid, unless I restored a save that held it.
2. Restoring a save takes me to what the slot held at that time, even if I overwrite it later.
3. Walking in circles never counts as progress, even after a death, whichever opening I play from.
4. All my time counts as effort, once, including the time on branches that I abandoned.
5. No move is lost: each is in the surviving playthrough or in exactly one abandoned branch.
6. A log that's damaged or contradicts itself is refused with its line number, and never guessed at.
7. The move that won the game is never a failed try, and nor is anything I type after it on that path.
8. No spell runs on past a win, so if my last move won, I'm never still stuck.
9. No move in my surviving playthrough is called backed out.
10. Taking back a restore or restart returns me to exactly the moves that I had just before it.
11. Every failed try that I type in a puzzle's rooms while it's open is counted for it exactly once,
    except its solution, and nothing after that is counted.
12. A puzzle's time in a log is never more than that log's effort.
13. Adding or removing a puzzle never changes another's figures.
14. An ignored move is never a failed try, and every other move is judged as it is without `--ignore`.
15. `--ignore` never changes a puzzle's status or time.
16. Without `--ignore`, no move is ignored.
17. A move that brings a puzzle's goal without losing the game is never among its failed tries.
18. A branch of only ignored moves is never a back-out.

## Other rules
- Rooms, items, flags and slots are compared exactly. The order and repeats of items and flags are
  ignored, so two coins need two names.
- The first lap of a circle is progress where it enters new rooms.
- Losing an item, giving one away or clearing a flag is never progress by itself.
- LOOK, INVENTORY and a tester's comments change nothing, so they count as failed tries, unless
  `--ignore` names them.
- Any progress ends a spell, even if it has nothing to do with the puzzle that the tester was on.
- A win ends a spell even if it's then undone.
- Tries are listed together if they were typed in one room, and differ only in case or spacing.
- An undo takes back one move, also right after a restore.
- An undo with a `state` goes back to the nearest point on the path that has it, and is an error if
  there's none and it can't take back a restore or a restart. But if that state is the present one
  and not the previous move's, the game is taken to have refused the undo.
- Once the latest restore or restart is taken back, the one before it can't be.
- A step in a wrong slot takes stars, even if both the step and the restore are undone. It takes them
  from moves made after that slot was first restored, even ones that the undo returns to.
- A restore brings back a saved move, even if it was undone after the save.
- An undo with no move to take back changes nothing.
- A save or a restore whose `state` differs from the one that the log implies is an error.
- A save from before the log, or a restart with a different `state` from the start's, hangs from the
  start. A circle after it goes back no further than that line, so a first walk to where the log
  began isn't one.
- A restart with no `state` returns to the start's state, even if that was an autosave. Playing or
  ending the log there gives the start its stars, and takes them from any moves made in between.
- An event's time is the gap since the line before. A move's goes to that move, and any other event's
  to the move that the tester stood at. Time that runs backward, by a microsecond or more, is an error.
- A branch is given up in the room where the tester stood. But if its last move lost the game, or
  was backed out of and led to a situation new to its path, it's the room where that was typed.
- If rooms tie for a spell's most tries, the one that was tried last is its scene.
- Scenes are ranked by time lost, then by failed tries in spells, back-outs and name.
- A log that's named twice counts twice.
- If any log is bad, each bad one's first error is given, and no report is printed.
- The text report rounds times down to seconds. JSON has milliseconds.
- A puzzle's goal can have no other field, not even a null one. Only a name with no characters is
  empty, and a room that's listed twice counts once.
- A bad file of puzzles is named first, and the logs are still checked, also for too much time.
- A puzzle that a save from before the log skipped is skipped on the line that first restored it.
- A puzzle that's solved or skipped keeps its time, even if no move reached its rooms.
- A puzzle stays solved or skipped, even if the tester then restarts and is stuck on it again.
- A save that's made at a puzzle's failed try, outside its rooms, isn't that puzzle's time.
- A puzzle's try is spelled as it was first typed while that puzzle was open.
- For `--ignore`, a space is any Unicode white space, and case is compared as it is for tries. Only a
  space ends a first word, so `look` doesn't cover `look.`. If it's given twice, the last one counts.
- A blank line in a log is no event, so it doesn't part a row of ignored moves.
- Ignored moves share a row only if they're all in the playthrough, or all in one branch. So if the
  last of three is undone, two are shown in the playthrough and one in a branch.
- A branch that grows from an ignored move is marked under the shared row, and its heading has that
  move's own line.
- A branch with any move that isn't ignored loses the time of its ignored moves too, as a back-out.
