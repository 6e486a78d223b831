import ./analysis { analyze }
import ./ignoring { IgnoreList }
import ./scripts { session_of }

fn scenes_of(script: [Str]) -> List<Scene> { of_log(analyze(session_of(script), 2)) }

test "time that's both in a spell and on an abandoned branch counts once" {
  script = ["start: A", "1 push: A", "2 jump: Pit !dead", "4 undo", "8 pull: A !open"]
  expect scenes_of(script)
    == [Scene { room: "A", lost_ms: 15_000, spells: 1, failed_tries: 2, back_outs: 1 }]
}

test "an abandoned branch counts against the room where a fatal move was typed" {
  script = ["start: A", "1 e: B", "2 e: C", "4 jump: Pit !dead", "8 restart"]
  expect scenes_of(script) == [Scene { room: "C", lost_ms: 15_000, back_outs: 1 }]
}

test "a tester who wanders off and comes back gives up where they stand" {
  expect scenes_of(["start: Gate", "w: Shed", "e: Gate", "restart"])
    == [Scene { room: "Gate", lost_ms: 30_000, back_outs: 1 }]
}

test "the way to a win isn't lost time" {
  won = ["start: A", "e: B", "pray: B !won"]
  expect scenes_of(won + ["restart"]).is_empty()
  expect scenes_of(won + ["undo", "restart"]).is_empty()
  expect scenes_of(won + ["undo", "1 jump: Pit", "2 restart"])
    == [Scene { room: "B", lost_ms: 3000, back_outs: 1 }]
}

test "a branch that won isn't a back-out, even if the tester typed more before leaving it" {
  script = ["start: A", "save s", "e: B", "pray: B =won", "amusing: B"]
  expect scenes_of(script + [each("restart", "restore s", "undo: A")]).is_empty()
}

test "logs are combined, and ranked by time lost, failed tries, back-outs and name" {
  scenes = ranked([
    Scene { room: "E", lost_ms: 5 },
    Scene { room: "D", lost_ms: 5 },
    Scene { room: "Z", lost_ms: 3, spells: 1, unsolved_spells: 1 },
    Scene { room: "F", lost_ms: 5, back_outs: 9 },
    Scene { room: "G", lost_ms: 5, failed_tries: 1 },
    Scene { room: "Z", lost_ms: 3, spells: 2 },
  ])
  expect scenes.map(scene => scene.room).join("") == "ZGFDE"
  expect scenes[0] == Scene { room: "Z", lost_ms: 6, spells: 3, unsolved_spells: 1, logs: 2 }
}

test "a branch from another opening is a back-out only if one of its moves isn't ignored" {
  typed = each("look", "knock")
  played = session_of(["start: A", "restore old: B", "{typed}: B", "look: B", "restart"])
  expect of_log(analyze(played, 2, IgnoreList.of("look")))
    == if typed == "look" { [] } else { [Scene { room: "B", lost_ms: 30_000, back_outs: 1 }] }
}
