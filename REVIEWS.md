# Reviews

## 2027-01-08, at 2bc20b6

**No bug found.**

### What was tried
- 6,000 generated logs, against a separate model of README.md and NOTES.md. They had every kind of
  event, deaths, wins, other openings, restores that were taken back, `--ignore` and `--max-gap`. The
  playthrough, outcomes, branches, spells, scenes, shared rows and a puzzle's figures all matched.
- Odd text: empty commands, control characters, other scripts and their cases, time zones, a leap
  second, years 0 and 9999, repeated and unknown fields, UTF-16, and each option at its edges.
- Files that were cut short, joined, linked, piped, oddly named or named twice, the report piped back
  in, and output that was closed or full. Each was read rightly, or refused with a message.
- Logs of about 400,000 lines that were deep, wide or half undos, and 1,000 flags in a state, each in
  under a second. 10,000 logs with 100 puzzles took 2 s. Taking back 66,000 restores, 200,000 moves
  deep, took 32 s, much as README.md says.

### For the owner to decide
Each of these follows the written rules, but could mislead a writer. Lines are 10 s apart, unless
another time is given.

1. **A solution can be listed as a wrong command.** Save, `knock`, `pry` (which opens the door), and
   restore. Door is `unsolved`, and `pry` is among its failed tries. With a `look` before the restore,
   even an ignored one, it's `solved` by `pry`.
2. **Admiring the portraits can still make the top scene.** With `--ignore x,look`, save in Hall, look
   around for 10m, and restore. Hall ranks first, with 10m 10s lost and no failed try, since a branch
   of ignored moves is still a back-out. Undoing one `look` is a back-out too.
3. **A comment after a death moves the blame.** In Hall, save, `jump` (lost, in the room Dead), and
   restore. The back-out is Hall's. With `* unfair` before the restore it's Dead's, even with
   `--ignore '*'`. If that restore takes 2m, the comment also cuts the time of a puzzle in the first
   room from 2m 30s to 30s.
4. **Time after a win can be lost time.** Win, spend 30m on `amusing`, restart, and make three failed
   tries. The spell begins just after the win, so their room loses 30m 40s.
5. **A wrong slot can leave a puzzle unsolved.** Restore an old save that's in Porch, undo that at
   once, and never go there. Door is `unsolved` and not `unreached`, and puzzles are ranked by that first.
6. **A goal that a death brought first can't be solved on that path.** Die entering Cave, be revived,
   light a lamp, and walk in alive. The puzzle with the goal Cave is `unsolved`. README.md's limit for
   puzzles names just a goal that *only* a death brings.
7. **An undo of a restore can be read as undoing moves, even with a `state`.** From Hall go north,
   save, go south, `knock`, restore, and undo back to Hall. All three moves leave the playthrough, with
   no warning, since the saved path began in that same state.
8. **One long command pads every row of its table.** A comment of 2,000 characters turns the text
   report on 5,000 moves into 10 MB. On 400,000 moves it's 812 MB in place of 14 MB, and takes 1.7 GB
   of memory. `--json`, or ignoring the comment, avoids that.

These limits, which the owner has already accepted, behave as README.md says:
- After a restart, an undo with no `state` leaves the playthrough empty, and a `look` that follows
  can get the star for a key that the tester already had.
- One step in a wrong slot, though it's all undone, shows a tester who gets through as still stuck,
  and the puzzle as `skipped`.
- Puzzles that share a room each count it, so one's solution can be the other's time.
- Ignoring `look` hides a fruitless `look under rug`.
