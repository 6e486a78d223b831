// Compares the reports on drawn games with a slow model of the rules in README.md and NOTES.md.
import ./attempts { Status, follow }
import ./games {
  FewLogs, FewMoves, FewPuzzles, FewTries, Game, Goal, Ignored, Input, Line, MaxGap, Name, Rooms,
  Seconds, ShortLog, Word, last, may_take_back, moves_since, play, puzzle_of, puzzles_of, report_on,
  word_for,
}
import ./layout
import ./puzzle_report { LogRow, PuzzleReport }
import ./puzzles { Puzzle }
import ./refusals { BadLine, Problem }
import ./report { combine }
import ./scenes { Scene }
import ./scripts { session_of }
import ./situations { Fact }
import ./tries { CommonTry }

fn Line.undoes_moves(self) -> Bool { @input.is_undo() and not @is_take_back }

fn Word.covers(self, command: Str) -> Bool {
  match self {
    :act => command is "act" | "act on" | "Act" | "act  ON"
    :acton => command == "acton"
    :star => command == "*act"
  }
}

fn Game.surviving(self) -> List<Int> { @at(@lines.size).after }
fn Game.typed_in(self, move: Int) -> Text { @at(last(@at(move).before)).state[0] }

fn Game.try_key(self, move: Int) -> Text {
  "{@typed_in(move)}: {@at(move).command().lower_ascii().replace("  ", " ")}"
}

fn Game.leads_to_win(self, move: Int) -> Bool {
  @lines.any(line => line.ending() == :won and line.after.has(move))
}

fn Game.is_after_win(self, move: Int) -> Bool {
  @at(move).before.any(played => @at(played).ending() == :won)
}

// The last opening in what has been played, and the moves since.
fn Game.own_game(self, played: [Int]) -> List<Int> {
  played.last_items(played.count(number => @at(number).input.is_move()) + 1)
}

// Of an opening: there or further on, the tester saved, won, changed the situation or ended the
// log.
fn Game.is_played_from(self, opening: Int) -> Bool {
  @own_game(@surviving()).has(opening) or @lines.any(line => {
    is_change = line.input.is_move() and line.state != @at(last(line.before)).state
    (line.input is :save(_) or line.ending() == :won or is_change)
      and @own_game(line.before).has(opening)
  })
}

fn Game.counts(self, opening: Int) -> Bool {
  twins = @rows().filter(row => not @at(row).input.is_move() and @at(row).state == @at(1).state)
  @is_played_from(opening) or (opening == 1 and twins.any(twin => @is_played_from(twin)))
}

fn Game.can_take_stars(self, move: Int) -> Bool {
  if not @at(move).input.is_move() { return @counts(move) }
  if @at(move).ending() == :lost { return false }
  is_saved = @lines.any(line => line.input is :save(_) and line.before.has(move))
  @surviving().has(move) or @leads_to_win(move) or is_saved or not @is_backed_out(move)
}

// Of a move that didn't survive: it was undone, or left before another was played from it.
fn Game.is_backed_out(self, move: Int) -> Bool {
  @lines.any(line => line.input.is_undo() and line.before.has(move) and not line.after.has(move))
    or not @moves().any(later => last(@at(later).before) == move)
}

// Whether the row could earn a star for the fact, unless an earlier one has.
fn Game.could_earn(self, row: Int, fact: Text) -> Bool {
  @own_game(@at(row).after).filter(played => @at(played).state.has(fact)) == [row]
    and @can_take_stars(row)
}

fn Game.news(self, row: Int) -> List<Text> {
  rows = [1] + @rows()
  @at(row).state.filter(fact => rows.first_where(other => @could_earn(other, fact)) == row)
}

fn Game.brings_news(self, row: Int) -> Bool { not @news(row).is_empty() }

fn Game.is_progress(self, row: Int) -> Bool { @at(row).input.is_move() and @brings_news(row) }

// The first line with the same state, of those from which moves alone led to this one.
fn Game.same_as(self, row: Int) -> Int? {
  played = @at(row).after
  played.first_where(
    other => other != row
      and @at(other).state == @at(row).state
      and played.all(later => later <= other or @at(later).input.is_move())
  )
}

fn Game.is_ignored(self, number: Int) -> Bool {
  line = @at(number)
  line.input.is_move()
    and line.state == @at(last(line.before)).state
    and line.ending() is none
    and not @is_after_win(number)
    and @ignored.any(word => word.covers(line.command()))
}

fn Game.is_failed_try(self, number: Int) -> Bool {
  @at(number).input.is_move()
    and not @is_ignored(number)
    and not @wins().has(number)
    and not @is_after_win(number)
    and (not @can_take_stars(number) or @same_as(number) is not none)
}

fn Game.ends_spell(self, row: Int) -> Bool { @wins().has(row) or @brings_news(row) }

// The line on which a move was left for the last time, or the first of that row of undos that took
// something back.
fn Game.exit_line(self, move: Int) -> Int {
  var number = last(@numbers().filter(later => @at(later).before.has(move)))
  while @at(number).undoes_moves() and @at(number - 1).undoes_moves() { number -= 1 }
  while @at(number).after == @at(number).before { number += 1 }
  number
}

fn Game.branches(self) -> List<List<Int>> {
  @rows().filter(row => not @surviving().has(row)).group_by(row => @exit_line(row)).values()
}

fn Game.gave_up_in(self, move: Int) -> Text {
  if @at(move).ending() == :lost { return @typed_in(move) }
  if @can_take_stars(move) or @same_as(move) is not none {
    @at(move).state[0]
  } else {
    @typed_in(move)
  }
}

// The lines whose time belongs to these moves.
fn Game.lines_on(self, moves: [Int]) -> List<Int> {
  @numbers().filter(n => moves.has(if @at(n).input.is_move() { n } else { last(@at(n).before) }))
}

fn Game.ms(self, numbers: [Int]) -> Int {
  numbers.sum(number => 1000 * min(@at(number).seconds, @max_gap else @at(number).seconds))
}

fn Game.tries(self, numbers: [Int]) -> List<Int> {
  numbers.filter(number => @is_failed_try(number))
}

fn Game.spells(self, min_tries: Int) -> List<List<Int>> {
  ends = @rows().filter(row => @ends_spell(row))
  stretches = @numbers().group_by(number => ends.count(row => row < number)).values()
  stretches.filter(numbers => @tries(numbers).size >= min_tries)
}

fn Game.scene_of(self, spell: [Int]) -> Text {
  rooms = @tries(spell).map(move => @typed_in(move))
  most = rooms.map(room => rooms.count(other => other == room)).max()
  rooms.last_where(room => rooms.count(other => other == room) == most) else panic("it has a try")
}

// The branches that were given up in a room, other than those with a win or only ignored moves.
fn Game.back_outs(self, room: Str) -> List<List<Int>> {
  @branches().filter(rows => {
    tip = last(rows)
    has_won = @leads_to_win(tip) or @is_after_win(tip)
    has_tried = rows.any(row => @at(row).input.is_move() and not @is_ignored(row))
    has_tried and not has_won and @gave_up_in(tip) == room
  })
}

// Returns none if the room gave no trouble.
fn Game.scene(self, room: Str, min_tries: Int) -> Scene? {
  spells = @spells(min_tries)
  here = spells.filter(numbers => @scene_of(numbers) == room)
  back_outs = @back_outs(room)
  if here.is_empty() and back_outs.is_empty() { return none }

  wasted = back_outs.flat_map(rows => rows.filter(row => not @leads_to_win(row)))
  elsewhere = @lines_on(wasted).filter(n => not spells.any(numbers => numbers.has(n)))
  Scene {
    room,
    lost_ms: here.sum(numbers => @ms(numbers)) + @ms(elsewhere),
    spells: here.size,
    unsolved_spells: here.count(numbers => not @rows().any(n => numbers.has(n) and @ends_spell(n))),
    failed_tries: here.sum(numbers => @tries(numbers).size),
    back_outs: back_outs.size,
  }
}

fn is_worse(a: Scene, b: Scene) -> Bool {
  if a.lost_ms != b.lost_ms { return a.lost_ms > b.lost_ms }
  if a.failed_tries != b.failed_tries { return a.failed_tries > b.failed_tries }
  a.back_outs > b.back_outs
}

// Takes the rooms in order of name, and puts each before the first that gave less trouble.
fn ranking(games: [Game], min_tries: Int) -> List<Scene> {
  var ranked = List<Scene>()
  for room in Name.all {
    found = games.filter_map(game => game.scene(room.name, min_tries))
    if found.is_empty() { continue }

    total = Scene {
      room: room.name,
      lost_ms: found.sum(scene => scene.lost_ms),
      spells: found.sum(scene => scene.spells),
      unsolved_spells: found.sum(scene => scene.unsolved_spells),
      failed_tries: found.sum(scene => scene.failed_tries),
      back_outs: found.sum(scene => scene.back_outs),
      logs: found.size,
    }

    ranked.insert(ranked.find_where(other => is_worse(total, other)) else ranked.size, total)
  }

  ranked
}

test "the playthrough and the branches match the model" (
  inputs: List<(Input, Seconds)>,
  records_every_state: Bool,
  max_gap: MaxGap?,
  ignored: Ignored,
) {
  game = play(inputs, max_gap, ignored)
  actual = game.report(records_every_state, 1)
  expect actual.playthrough.map(row => row.line) == game.surviving()
  expect actual.effort_ms == game.ms(game.numbers()) and actual.moves == game.moves().size
  expect actual.branches.map(branch => branch.rows.map(row => row.line)) == game.branches()
  for index, moves in game.branches() {
    branch = actual.branches[index]
    path = game.at(moves[0]).after
    expect branch.fork_line == path[path.size - 2]
    expect branch.exit_line == game.exit_line(moves[0])
    expect branch.effort_ms == game.ms(game.lines_on(moves))
  }

  for row in actual.playthrough + actual.branches.flat_map(branch => branch.rows) {
    expect row.discoveries.map(fact => word_for(fact)).sorted() == game.news(row.line).sorted()
    expect (row.outcome is :progress) == game.is_progress(row.line)
    expect (row.outcome is :won) == (game.wins().has(row.line) and not game.is_progress(row.line))
    is_star_or_win = game.is_progress(row.line) or game.wins().has(row.line)
    expect (row.outcome is :after_win)
      == (row.kind is :move and game.is_after_win(row.line) and not is_star_or_win)
    expect (row.outcome is :ignored) == game.is_ignored(row.line)
    expect row.outcome.is_failed_try == game.is_failed_try(row.line)
    expect row.same_as_line == game.same_as(row.line)
  }
}

// The line, label and room of each row that the text has for these moves' ignored ones.
fn Game.shared_rows(self, moves: [Int]) -> List<Text> {
  ignored = moves.filter(move => @is_ignored(move))
  ignored.filter(move => not ignored.has(move - 1)).map(first => {
    var count = 1
    while ignored.has(first + count) { count += 1 }
    "{first} ({count} {if count == 1 { "move" } else { "moves" }} ignored) {@typed_in(first)}"
  })
}

// Each input is followed by some looks, since ignored moves would seldom be drawn side by side.
test "the rows that ignored moves share match the model" (drawn: List<(Input, Seconds, FewMoves)>) {
  inputs: List<(Input, Seconds)> = drawn.flat_map(
    ((input, seconds, looks)) => [(input, seconds)] + List.filled(looks, (Input.look, 0))
  )
  game = play(inputs, ignored: [:act])
  lines = layout.whole_report(combine([game.report(false, 3)])).lines()
  expect lines.filter(line => line.contains("ignored")).map(line => line.words().list().join(" "))
    == ([game.surviving()] + game.branches()).flat_map(moves => game.shared_rows(moves))
  expect lines.count(line => line.contains("└─ branch")) == game.branches().size
}

test "the spells and the scenes match the model" (
  inputs: List<(Input, Seconds)>,
  min_tries: FewTries,
  max_gap: MaxGap?,
  ignored: Ignored,
) {
  game = play(inputs, max_gap, ignored)
  actual = game.report(false, min_tries)
  spells = game.spells(min_tries)
  expect actual.spells.size == spells.size
  for index, numbers in spells {
    spell = actual.spells[index]
    expect (spell.first_line, spell.last_line) == (numbers[0], last(numbers))
    expect spell.effort_ms == game.ms(numbers) and spell.scene == game.scene_of(numbers)
    alike = game.tries(numbers).group_by(move => game.try_key(move)).values()
    expect spell.tries.map(tried => (tried.command, tried.room, Int(tried.times)))
      == alike.map(moves => (game.at(moves[0]).command(), game.typed_in(moves[0]), moves.size))
    ending = game.rows().first_where(row => numbers.has(row) and game.ends_spell(row))
    expect spell.ending?.line == ending
  }

  expect actual.scenes == ranking([game], min_tries)
  expect actual.scenes.sum(scene => scene.lost_ms) <= actual.effort_ms
}

test "the ranking over several logs matches the model" (
  logs: FewLogs,
  min_tries: FewTries,
  max_gap: MaxGap?,
  ignored: Ignored,
) {
  games = logs.map(inputs => play(inputs, max_gap, ignored))
  whole = combine(games.map(game => game.report(false, min_tries)))
  expect whole.scenes == ranking(games, min_tries)
}

test "an undo is refused unless it takes back moves, or the latest restore or restart" (
  inputs: ShortLog,
) {
  game = play(inputs)
  for state in Set.of(game.lines.map(line => line.state)) {
    script = game.script(false) + ["undo: {state.join(" ")}"]
    if moves_since(game.lines, state) is not none or may_take_back(game.lines, state) {
      _ = session_of(script.map(each => each[..]))
    } else {
      expect session_of(script.map(each => each[..])) fails BadLine {
        line_number: script.size,
        problem: :undo_leads_nowhere,
      }
    }
  }
}

// Spoils each line in turn. No move sets the flag, so only a line that makes a row could have it.
test "a session with one impossible line is refused at that line" (inputs: ShortLog) {
  game = play(inputs)
  for number in game.numbers() {
    line = game.at(number)
    var script = game.script(true)
    good = copy script[number - 1]
    script[number - 1] = "-1" + good.trim_prefix("{line.seconds}")
    expect session_of(script.map(each => each[..])) fails BadLine {
      line_number: number,
      problem: :time_runs_backward,
    }

    problem: Problem = match line.input {
      :undo | :undo_by(_) | :undo_jump => :undo_leads_nowhere
      :save(_) | :restore(_) if not game.rows().has(number) => :contradicts(last(line.after))
      else => continue
    }

    script[number - 1] = good + " !impossible"
    expect session_of(script.map(each => each[..])) fails BadLine { line_number: number, problem }
  }
}

// The moves that bring the goal without losing the game.
fn Game.solutions(self, puzzle: Puzzle) -> List<Int> {
  goal = word_for(puzzle.goal)
  @moves().filter(
    move => @at(move).state.has(goal)
      and not @at(move - 1).state.has(goal)
      and @at(move).ending() != :lost
  )
}

// The line that solved or skipped the puzzle.
fn Game.closing_line(self, puzzle: Puzzle) -> Int? {
  goal = word_for(puzzle.goal)
  skips = ([1] + @rows()).filter(row => not @moves().has(row) and @news(row).has(goal))
  (@solutions(puzzle) + skips).min()
}

fn Game.status(self, puzzle: Puzzle) -> Status {
  if @closing_line(puzzle) is some(line) {
    return if @moves().has(line) { :solved } else { :skipped }
  }

  played_in = @moves().flat_map(move => [@typed_in(move), @at(move).state[0]])
  ended_in = @at(@lines.size).state[0]
  if not puzzle.rooms.any(room => played_in.has(room) or room == ended_in) { return :unreached }
  if @wins().is_empty() { :unsolved } else { :bypassed }
}

fn Game.open_lines(self, puzzle: Puzzle) -> List<Int> {
  @numbers()[..(@closing_line(puzzle) else @lines.size) - 1]
}

fn Game.tries_at(self, puzzle: Puzzle) -> List<Int> {
  @tries(@open_lines(puzzle))
    .filter(move => puzzle.rooms.has(@typed_in(move)) and not @solutions(puzzle).has(move))
}

fn Game.ms_at(self, puzzle: Puzzle) -> Int {
  if @status(puzzle) is :unreached { return 0 }

  tries = @tries_at(puzzle)
  open = @open_lines(puzzle).filter(number => not @is_after_win(number))
  inside = open.filter(number => puzzle.rooms.has(@at(number - 1).state[0]))
  going_back = open.filter(number => {
    line = @at(number)
    (line.input.is_undo() or line.input.is_jump()) and tries.has(last(line.before))
  })

  @ms(Set.of(inside + going_back).keys())
}

test "a puzzle's status, failed tries and time match the model" (
  inputs: List<(Input, Seconds)>,
  rooms: Rooms,
  goal: Goal,
  min_tries: FewTries,
  max_gap: MaxGap?,
  ignored: Ignored,
) {
  game = play(inputs, max_gap, ignored)
  puzzle = puzzle_of("Door", rooms, goal)
  found = game.analysis(false, min_tries)
  actual = follow(found, puzzle)
  expect actual.status == game.status(puzzle)
  expect actual.closing.map(id => found.line_of(id)) == game.closing_line(puzzle)
  expect actual.tries.map(id => found.line_of(id)) == game.tries_at(puzzle)
  expect actual.effort == game.ms_at(puzzle)
}

fn Game.row_for(self, name: Str, puzzle: Puzzle) -> LogRow {
  line = @closing_line(puzzle)
  LogRow {
    name,
    status: @status(puzzle),
    effort_ms: @ms_at(puzzle),
    failed_tries: @tries_at(puzzle).size,
    line,
    command: if line is some(move) and @moves().has(move) { @at(move).command() } else { none },
  }
}

// Takes the tries in the order typed, and puts each before the first that's less common.
fn common_tries(games: [Game], puzzle: Puzzle) -> List<CommonTry> {
  var typed = List<(Int, Int)>(), ranked = List<CommonTry>()
  for index, game in games {
    typed.append(game.tries_at(puzzle).map(move => (index, move)))
  }

  for _, alike in typed.group_by(((log, move)) => games[log].try_key(move)) {
    (first_log, first_move) = alike[0]
    total = CommonTry {
      command: games[first_log].at(first_move).command(),
      room: games[first_log].typed_in(first_move),
      times: alike.size,
      logs: Set.of(alike.map(((log, _)) => log)).size,
    }

    place = ranked.find_where(other => (other.logs, other.times) < (total.logs, total.times))
    ranked.insert(place else ranked.size, total)
  }

  ranked
}

// Takes the puzzles in their own order, and puts each before the first that gave less trouble.
fn puzzle_ranking(games: [Game], puzzles: [Puzzle]) -> List<PuzzleReport> {
  var ranked = List<PuzzleReport>()
  states = games.flat_map(game => game.lines.flat_map(line => line.state))
  for puzzle in puzzles {
    var unseen = List<Fact>()
    for fact in puzzle.rooms.map(room => Fact.room(room)) + [puzzle.goal] {
      if not states.has(word_for(fact)) { unseen.push_unique(fact) }
    }

    rows = List.filled_by(games.size, index => games[index].row_for("log {index}", puzzle))
    total = PuzzleReport {
      name: puzzle.name,
      effort_ms: rows.sum(row => row.effort_ms),
      failed_tries: rows.sum(row => row.failed_tries),
      unsolved: rows.count(row => row.status == :unsolved),
      solved: rows.count(row => row.status == :solved),
      bypassed: rows.count(row => row.status == :bypassed),
      skipped: rows.count(row => row.status == :skipped),
      unreached: rows.count(row => row.status == :unreached),
      unseen,
      logs: rows.filter(row => row.status != :unreached),
      tries: common_tries(games, puzzle),
    }

    trouble = (total.unsolved, total.effort_ms)
    place = ranked.find_where(other => (other.unsolved, other.effort_ms) < trouble)
    ranked.insert(place else ranked.size, total)
  }

  ranked
}

test "the puzzle report over several logs matches the model" (
  logs: FewLogs,
  drawn: FewPuzzles,
  max_gap: MaxGap?,
  ignored: Ignored,
) {
  games = logs.map(inputs => play(inputs, max_gap, ignored))
  puzzles = puzzles_of(drawn)
  expect report_on(games, puzzles) == puzzle_ranking(games, puzzles)
}
