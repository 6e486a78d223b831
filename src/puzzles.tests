import ./scripts { door }

fn with_goal(goal: Str) -> Text { `{"name":"Chest","rooms":["Hall"],"goal":` + goal + "}" }

test "puzzles are read in order, and their other fields are skipped" {
  maze = `{"name":"door","rooms":["Maze","Cave"],"goal":{"room":"Vault"},"hint":{"a":[1]}}`
  expect read([door, maze, with_goal(`{"item":"gold"}`)].join("\n")) == [
    Puzzle { name: "Door", rooms: ["Porch"], goal: :flag("open") },
    Puzzle { name: "door", rooms: ["Maze", "Cave"], goal: :room("Vault") },
    Puzzle { name: "Chest", rooms: ["Hall"], goal: :item("gold") },
  ]
}

test "blank lines, CR LF and a byte-order mark are accepted" {
  expect read(each("", "\u{feff}") + each("", " \r\n\n") + door + each("", "\r\n\t\r\n"))
    == read(door)
}

test "a file with no puzzles is refused at line 1" {
  expect read(each("", "\n \n", "\u{feff}\n")) fails BadLine {
    line_number: 1,
    problem: :no_puzzles,
  }
}

test "a file is refused at its first bad line" {
  (line, problem) = each(
    (`{"name":"","rooms":["Hall"],"goal":{"flag":"a"}}`, Problem.empty_name),
    (`{"name":"Door","rooms":["Hall"],"goal":{"flag":"a"}}`, Problem.repeated_name(1)),
    (`{"name":"Chest","rooms":[],"goal":{"flag":"a"}}`, Problem.no_rooms),
  )
  expect read("{door}\n\n{line}\nnonsense\n") fails BadLine { line_number: 3, problem }
}

test "a line that's incomplete or damaged is refused" {
  line = each(
    "open door",
    "\u{feff}",
    door + door,
    `{"rooms":["Hall"],"goal":{"flag":"a"}}`,
    `{"name":null,"rooms":["Hall"],"goal":{"flag":"a"}}`,
    `{"name":"Chest","goal":{"flag":"a"}}`,
    `{"name":"Chest","rooms":"Hall","goal":{"flag":"a"}}`,
    `{"name":"Chest","rooms":["Hall"]}`,
  )
  expect read("{door}\n{line}") fails BadLine { line_number: 2, problem: :malformed(_) }
}

test "a goal is exactly one room, item or flag" {
  wrong_fields = each(`{}`, `{"Flag":"a"}`, `{"item":"a","flag":"b"}`, `{"flag":"a","hint":"b"}`)
  expect parse(with_goal(wrong_fields)) fails Problem.bad_goal
}

test "a goal's name is one text" {
  goal = each(
    `null`,
    `"flag"`,
    `{"flag":3}`,
    `{"flag":["a"]}`,
    `{"flag":"a","item":null}`,
    `{"flag":"a","flag":"b"}`,
  )
  expect parse(with_goal(goal)) fails Problem.malformed(_)
}
