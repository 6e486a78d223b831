# Notes

## Open questions
- **What if a move is saved, undone, and then restored?** The spec says both that no undone move
  survives and that a restore returns to what the slot held. Here the restore wins and the move
  stands again, since the playthrough couldn't be replayed without it.
- **What do the logs look like?** The spec gives no format, so README.md defines one, in JSON Lines.
- **What is progress?** Here it's reaching a room, possession or flag for the first time, by a move
  that the tester didn't back out of. So the first lap of a circle is progress where it enters new
  rooms, and a death that's undone isn't, whatever flag it sets.
- **What is a scene?** Here it's a room.

## Rules that must always hold
1. The surviving playthrough has no move that I undid, unless I restored a save that held it.
2. Restoring a save takes me to what the slot held at that time, even if I overwrite it later.
3. Walking in circles never counts as progress.
4. All my time counts as effort, once, including the time on branches that I abandoned.
5. No move is lost: each is in the surviving playthrough or in exactly one abandoned branch.
6. A log that's damaged or contradicts itself is refused with its line number, and never guessed at.
