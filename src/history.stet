// The tree of a session. Points are only ever added, so a point's id always stands for the same
// moves, and a save slot needs to hold nothing more than that id.
import ./situations { SituationId }

pub type PointId = Size

pub const start: PointId = 0

pub type Ending = won | lost
pub data Move { command: Text, ending: Ending? = none }

// A restart or a restore only makes a point if it leads somewhere that the log can't account for.
// That point hangs from the start.
pub type Cause = start | move(Move) | restart | outside_save(slot: Text)

// The start is its own parent.
pub data Point { parent: PointId, situation: SituationId, cause: Cause, line_number: Int }

pub fn Point.is_move(self) -> Bool { @cause is :move(_) }

pub fn Point.ending(self) -> Ending? {
  if @cause is :move(move) { move.ending } else { none }
}

pub spec fn is_tree(points: [Point]) -> Bool {
  points.size > 0
    and points[start].parent == start
    and not points[start].is_move()
    and every id in 1..points.size { points[id].parent < id }
}

pub spec fn includes_parents(points: [Point], marks: [Bool]) -> Bool {
  marks.size == points.size
    and every id in 0..points.size { not marks[id] or marks[points[id].parent] }
}

// The points that lead from the start to `tip`, including both.
pub spec fn path_from_start(points: [Point], tip: Int) -> [Int] {
  claim result.size > 0 and result[0] == start
  claim if is_tree(points) and 0 <= tip < points.size { result[result.size - 1] == tip }
  claim every id in result { id == start or start < id <= tip }
  decreases max(tip, 0)

  if not 0 < tip < points.size or points[tip].parent >= tip { return [start] }
  path_from_start(points, points[tip].parent) + [tip]
}

// The end of that path, from its last opening on, which README.md calls a move's own path. Another
// opening hangs from the start, but the tester didn't get there from the start.
pub spec fn path_from_opening(points: [Point], tip: Int) -> [Int] {
  claim result.size > 0 and result[result.size - 1] == tip
  claim every id in result { id == tip or 0 <= id < tip }
  decreases max(tip, 0)

  point = points.get(tip) else return [tip]
  if not point.is_move() or point.parent >= tip { return [tip] }
  path_from_opening(points, point.parent) + [tip]
}

// Whether a move won the game at `tip`, or earlier on its path.
pub spec fn has_win(points: [Point], tip: Int) -> Bool {
  any id in path_from_start(points, tip) { points.get(id)?.ending() == :won }
}

// Marks the points that lead to a marked one, too.
pub fn with_ancestors(points: [Point], take marks: List<Bool>) -> List<Bool> {
  proved require is_tree(points)
  require marks.size == points.size
  claim includes_parents(points, result)
  claim every id, is_marked in old marks { not is_marked or result[id] }

  for id in reverse 0..points.size {
    // A parent comes before its children, so one pass backward is enough.
    invariant every done in id..points.size { not marks[done] or marks[points[done].parent] }

    if marks[id] { marks[points[id].parent] = true }
  }

  marks
}

// Where a restore or a restart took the tester from, and to.
pub data Jump { origin: PointId, destination: PointId }

pub type History {
  pub readonly points: List<Point>,
  pub readonly here: PointId,
  pub readonly slots: Map<Text, PointId>,
  pub readonly last_jump: Jump? = none,  // none once it has been taken back
}
  claim is_tree(@points) and @here < @points.size
  claim every _, id in @slots { id < @points.size }
  claim if @last_jump is some(jump) { jump.origin < @points.size }

// What has been played, and not undone or left.
pub spec fn History.played(self) -> [Int] { path_from_start(@points, @here) }

// What had been played when the slot was last saved.
pub spec fn History.held(self, slot: Text) -> [Int] {
  if @slots.get(slot) is some(id) { path_from_start(@points, id) } else { [] }
}

pub fn History.new(situation: SituationId, line_number: Int) -> History {
  claim result.played() == [start] and result.slots.size == 0

  first = Point { parent: start, situation, cause: :start, line_number }
  History { points: [first], here: start, slots: Map() }
}

pub fn History.situation(self) -> SituationId { @points[@here].situation }

// Adds a point and goes there.
pub fn History.grow(edit self, take point: Point) {
  require point.parent < @points.size
  claim @points == old @points + [old point]
  claim @played() == path_from_start(old @points, (old point).parent) + [old @points.size]
  claim every slot: Text { @held(slot) == (old self).held(slot) }

  @here = @points.size
  @points.push(point)
}

pub fn History.save(edit self, slot: Str) {
  claim @held(slot) == @played()
  claim every other: Text { other == slot or @held(other) == (old self).held(other) }
  claim @points == old @points and @here == old @here

  @slots[slot] = @here
}

// Returns false if nothing has been saved in the slot.
pub fn History.restore(edit self, slot: Str) -> Bool {
  claim result == @slots.has(slot)
  claim @played() == if result { (old self).held(slot) } else { (old self).played() }
  claim @points == old @points and identical(@slots, old @slots)

  @here = @slots.get(slot) else return false
  true
}

pub fn History.restart(edit self) {
  claim @played() == [start]
  claim @points == old @points and identical(@slots, old @slots)

  @here = start
}

// Takes back the last move. Returns false if what was played doesn't end with one.
pub fn History.undo(edit self) -> Bool {
  claim result == @points[old @here].is_move()
  claim if result { @played() + [old @here] == (old self).played() } else { @here == old @here }
  claim if result { not @played().has(old @here) }
  claim @points == old @points and identical(@slots, old @slots)

  if not @points[@here].is_move() { return false }
  @here = @points[@here].parent
  true
}

// Notes that a restore or a restart has just brought the tester here.
pub fn History.note_jump(edit self, origin: PointId) {
  require origin < @points.size

  @last_jump = Jump { origin, destination: @here }
}

pub fn History.take_back_jump(edit self) {
  jump = @last_jump.take() else panic("there's a restore or a restart to take back")
  @here = jump.origin
}

pub fn History.surviving(self) -> List<PointId> {
  claim result == @played()

  var backward = List<PointId>(), id = @here
  while id != start {
    invariant path_from_start(@points, id) + backward.reversed() == @played()

    backward.push(id)
    id = @points[id].parent
  }

  backward.push(start)
  backward.reversed()
}

// For each point, whether it's in the surviving playthrough.
pub fn History.survivors(self) -> List<Bool> {
  claim includes_parents(@points, result)
  claim every id in 0..@points.size { result[id] == @played().has(id) }

  var survives = List.filled(@points.size, false)
  for index, id in @surviving() {
    invariant every other in 0..@points.size { survives[other] == @played()[..index].has(other) }

    survives[id] = true
  }

  proof path_has_parents(@points, @here)
  survives
}

proof fn path_has_parents(points: [Point], tip: Int) {
  require is_tree(points), 0 <= tip < points.size
  claim every id in path_from_start(points, tip) {
    path_from_start(points, tip).has(points[id].parent)
  }

  decreases tip

  if tip != start { path_has_parents(points, points[tip].parent) }
}
