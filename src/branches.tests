import ./scripts { session_of }

fn shapes(script: [Str]) -> List<(PointId, List<PointId>, Exit)> {
  abandoned(session_of(script)).map(branch => (branch.fork, branch.points, branch.exit))
}

test "undos in a row leave one branch, which keeps its time" {
  script = ["start: A", "a: B", "1 b: C", "2 c: D", "4 undo", "8 undo", "d: E"]
  expect abandoned(session_of(script))
    == [Branch { fork: 1, points: [2, 3], exit: :undo, exit_line: 5, effort: 15_000 }]
}

test "a branch can grow from another" {
  expect shapes(["start: A", "a: B", "b: C", "undo", "c: D", "restart"])
    == [(0, [1, 3], :restart), (1, [2], :undo)]
}

test "what a restore brings back isn't abandoned" {
  expect shapes(["start: A", "a: B", "save s", "b: C", "restart", "c: D", "restore s"])
    == [(1, [2], :restart), (0, [3], :restore("s"))]
}

test "a restore that leaves nothing behind makes no branch" {
  expect shapes(["start: A", "undo", "a: B", "save s", "restore s"]).is_empty()
}

test "a branch names the first undo of its row that took something back" {
  script = ["start: A", "a: B", "b: C", "undo: C", "undo", "undo: B", "undo"]
  expect abandoned(session_of(script)).map(branch => (branch.points, branch.exit_line))
    == [([1, 2], 5)]
}
