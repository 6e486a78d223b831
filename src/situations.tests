// The same names serve as rooms, items and flags, so that a mix-up between those would show.
type Name = a | b | c
type Sample { room: Name, items: List<Name>, flags: List<Name> }

fn Sample.state(self) -> State {
  State {
    room: @room.name,
    items: @items.map(item => "{item}"),
    flags: @flags.map(flag => "{flag}"),
  }
}

test "two situations are the same just if their rooms, items and flags are" (
  samples: List<Sample>,
) {
  var situations = Situations.new()
  ids = samples.map(sample => situations.recognize(sample.state()))
  for i, first in samples {
    expect situations.all[ids[i]].room == first.room.name
    for j, second in samples {
      is_same = first.room == second.room
        and Set.of(first.items) == Set.of(second.items)
        and Set.of(first.flags) == Set.of(second.flags)
      expect (ids[i] == ids[j]) == is_same
    }
  }
}

test "order and repeats don't matter, but an item isn't a flag" {
  var situations = Situations.new()
  id = situations.recognize(State { room: "Hall", items: ["key", "lamp"], flags: [] })
  expect situations.recognize(State { room: "Hall", items: ["lamp", "key", "key"], flags: [] })
    == id
  expect situations.recognize(State { room: "Hall", items: ["key"], flags: ["lamp"] }) != id
}
