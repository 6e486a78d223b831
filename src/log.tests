fn parse_fields(fields: Str) -> Record {
  parse("\{\"at\":\"1970-01-01T01:00:01.5+01:00\",{fields}}")
}

test "a move is read, and fields of the game's own are skipped" {
  state = `"state":{"room":"Hall","items":["key"],"flags":["lit"],"score":3}`
  expect parse_fields(`"event":"move","command":"go","ending":"won","reply":"Ok.",` + state)
    == Record {
      at: Moment.from_ms(1500),
      action: :move(Move { command: "go", ending: :won }),
      state: State { room: "Hall", items: ["key"], flags: ["lit"] },
    }
}

test "each other event is read" {
  expect parse_fields(`"event":"start"`).action == :start
  expect parse_fields(`"event":"save","slot":"a"`).action == :save("a")
  expect parse_fields(`"event":"restore","slot":"a"`).action == :restore("a")
  expect parse_fields(`"event":"undo"`).action == :undo
  expect parse_fields(`"event":"restart"`).action == :restart
}

test "a line that's incomplete or damaged is refused" {
  expect parse_fields(`"event":"move"`) fails Problem.missing("command")
  expect parse_fields(each(`"event":"save"`, `"event":"restore"`)) fails Problem.missing("slot")
  expect parse_fields(`"event":"dance"`) fails Problem.malformed(_)
  expect parse_fields(
    `"event":"undo","state":{"room":"Hall","item":[],"flags":[]}`
  ) fails Problem.malformed(_)
  expect parse(
    each("go north", `{"event":"undo"}`, `{"at":5,"event":"undo"}`)
  ) fails Problem.malformed(_)
}
