# Reviews

## 2027-01-08, at 2bc20b6

**No bug found.**

### What was tried
- 6,000 generated logs, against a separate model of README.md and NOTES.md. They had every kind of
  event, deaths, wins, other openings, restores that were taken back, `--ignore` and `--max-gap`. The
  playthrough, outcomes, branches, spells, scenes, shared rows and a puzzle's figures all matched.
- Odd text: empty commands, control characters, other scripts and their cases, time zones, a leap
  second, years 0 and 9999, repeated and unknown fields, UTF-16, and each option at its edges.
- Files that were cut short, joined, linked, piped, oddly named or named twice, the report piped back
  in, and output that was closed or full. Each was read rightly, or refused with a message.
- Logs of about 400,000 lines that were deep, wide or half undos, and 1,000 flags in a state, each in
  under a second. 10,000 logs with 100 puzzles took 2 s. Taking back 66,000 restores, 200,000 moves
  deep, took 32 s, much as README.md says.

### For the owner to decide
Each of these follows the written rules, but could mislead a writer. Lines are 10 s apart, unless
another time is given.

1. **A solution can be listed as a wrong command.** Save, `knock`, `pry` (which opens the door), and
   restore. Door is `unsolved`, and `pry` is among its failed tries. With a `look` before the restore,
   even an ignored one, it's `solved` by `pry`.
2. **Admiring the portraits can still make the top scene.** With `--ignore x,look`, save in Hall, look
   around for 10m, and restore. Hall ranks first, with 10m 10s lost and no failed try, since a branch
   of ignored moves is still a back-out. Undoing one `look` is a back-out too.
3. **A comment after a death moves the blame.** In Hall, save, `jump` (lost, in the room Dead), and
   restore. The back-out is Hall's. With `* unfair` before the restore it's Dead's, even with
   `--ignore '*'`. If that restore takes 2m, the comment also cuts the time of a puzzle in the first
   room from 2m 30s to 30s.
4. **Time after a win can be lost time.** Win, spend 30m on `amusing`, restart, and make three failed
   tries. The spell begins just after the win, so their room loses 30m 40s.
5. **A wrong slot can leave a puzzle unsolved.** Restore an old save that's in Porch, undo that at
   once, and never go there. Door is `unsolved` and not `unreached`, and puzzles are ranked by that first.
6. **A goal that a death brought first can't be solved on that path.** Die entering Cave, be revived,
   light a lamp, and walk in alive. The puzzle with the goal Cave is `unsolved`. README.md's limit for
   puzzles names just a goal that *only* a death brings.
7. **An undo of a restore can be read as undoing moves, even with a `state`.** From Hall go north,
   save, go south, `knock`, restore, and undo back to Hall. All three moves leave the playthrough, with
   no warning, since the saved path began in that same state.
8. **One long command pads every row of its table.** A comment of 2,000 characters turns the text
   report on 5,000 moves into 10 MB. On 400,000 moves it's 812 MB in place of 14 MB, and takes 1.7 GB
   of memory. `--json`, or ignoring the comment, avoids that.

These limits, which the owner has already accepted, behave as README.md says:
- After a restart, an undo with no `state` leaves the playthrough empty, and a `look` that follows
  can get the star for a key that the tester already had.
- One step in a wrong slot, though it's all undone, shows a tester who gets through as still stuck,
  and the puzzle as `skipped`.
- Puzzles that share a room each count it, so one's solution can be the other's time.
- Ignoring `look` hides a fruitless `look under rug`.

## 2027-01-08, at 3506695

**No bug found.** This review looked where the one above didn't.

### What was tried
- 2,000 generated sets of one to five logs, with many ties, five puzzles, and sometimes a log named
  twice. Each line of both text reports, spacing aside, said what the JSON said. The ranking, the
  puzzle table, `Not in any log` and the order of joined tries matched a separate calculation.
- The same sets, rewritten in ways that should change nothing: CRLF, a byte-order mark, no last
  newline, mixed time zones, shuffled and extra fields, repeated items, and states added to saves,
  restores, undos and restarts. No JSON report changed.
- Fields of the wrong type or in the wrong place, nesting 200,000 deep, Latin-1 in a log or a file's
  name, and line separators, direction marks and 200,000 accents in a command.
- Pipes that stalled for over two minutes, both in and out, and a piped log of 4.4 GB, which took 4 s.
- 200,000 each of slots, saves from before the log, other openings, refused undos and flags in one
  state, and 400,000 different tries with 15,000 ignored words. Each took about a second or less.
  1,000 puzzles over 200,000 lines took 3 s.
- The ways in which testers begin, break off and resume a session, which gave most of these cases.

### For the owner to decide
Each of these follows the written rules, but could mislead a writer. Lines are 10 s apart, unless
another time is given.

1. **Saving and then restarting makes good play lost time.** Earn three stars in 20m with no failed
   try, save in Attic, restart, and end the log. Attic ranks first, with 20m 30s lost and a back-out.
   Without the restart, no scene is listed.
2. **A tester's second log can leave yesterday's puzzles unsolved.** Start in Porch, restore
   yesterday's save in Attic, and play on. A Porch puzzle whose goal is the room Hall, or a key that
   has been used up, is `unsolved` with no failed try, since the save doesn't hold that goal. Puzzles
   are ranked by unsolved logs first. A goal that's a lasting flag gives `skipped`.
3. **A log that opens on an autosave takes the stars from a fresh game.** Start in Attic with the key
   and the door open, and restart at once in Porch. Take the key, fail three times, unlock the door
   and go up. No move has a star, the tester is "Still stuck", and Door is `skipped on line 1` with no
   failed try. A wrong slot that's left at once takes no stars, but the start always does.
4. **An undo with no `state` can leave an undone move in the playthrough.** In a game that doesn't
   count a typo as a turn, `take` a key, type `xyzy`, undo both with one undo, `look`, and `take`
   again. The first `take` survives with its star, the last two moves are circles, and the tester is
   "Still stuck". README.md asks for an undo's `state` only if the game can undo a restore or restart.
5. **A spell's time can go to a room where it wasn't spent.** Enter Jetty, fail three times, walk back
   to Porch, think for 30m, and pry the door. Jetty loses 30m 40s, though the tester spent 40s there.
6. **An undo to before the log gets it refused.** Start in mid-game, or restore a save from before the
   log, and undo to a state that the log hasn't seen. That's `undoing moves can't lead to this state`,
   and no log gets a report. A game whose saves keep their undo history can write such a log.
7. **A random opening hides an unsolved spell.** If the game sets a random flag as it begins, fail
   three times, restart, and fail once more. The spell is `Skipped` by the restart, and the scene has no
   unsolved spell, though the tester never got through.
8. **`--ignore` with no words swallows a log.** `--scenes --ignore *.jsonl`, among the examples, takes
   `ada.jsonl` as the word. It ranks Lantern above Porch from the other log alone, and exits with 0.

One refusal is wrong by RFC 3339, but isn't counted as a bug, since a real log is most unlikely to
meet it. `2016-12-31T23:59:60.5Z`, followed by `2017-01-01T00:00:00.2Z`, is refused as time that runs
backward.
