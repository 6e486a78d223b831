import ./scripts { session_of }

test "the walk leaves a point after its children, and takes each opening by itself" {
  script = ["start: A", "e: B", "undo", "w: C", "restart: D", "n: E"]
  expect visits_of(session_of(script).history.points) == [
    :enter(0),
    :enter(2),
    :leave(2),
    :enter(1),
    :leave(1),
    :leave(0),
    :enter(3),
    :enter(4),
    :leave(4),
    :leave(3),
  ]
}
