// Reads the writer's list of puzzles. README.md describes the format.
import json { Json }
import ./log
import ./refusals { BadLine, Problem }
import ./situations { Fact }

pub data Puzzle { name: Text, rooms: List<Text>, goal: Fact }

pub fn read(source: [u8]) -> List<Puzzle> {
  var puzzles = List<Puzzle>(), named_on = Map<Text, Int>(), line_number = 0
  for line in source.split('\n') {
    line_number += 1
    if log.is_blank(line, line_number) { continue }

    puzzle = parse(line) catch problem { fail BadLine { line_number, problem } }
    if named_on.put(puzzle.name, line_number) is some(earlier) {
      fail BadLine { line_number, problem: :repeated_name(earlier) }
    }

    puzzles.push(puzzle)
  }

  if puzzles.is_empty() { fail BadLine { line_number: 1, problem: :no_puzzles } }
  puzzles
}

// The goal isn't read as a Fact, since json would only say that one with two fields "isn't valid".
data Line is Json { name: Text, rooms: List<Text>, goal: Map<Text, Text> }

fn parse(source: [u8]) -> Puzzle {
  line = json.decode_strict<Line>(source, ignores_unknown_names: true) catch e {
    fail Problem.malformed("{e}")
  }

  if line.name.is_empty() { fail Problem.empty_name }
  if line.rooms.is_empty() { fail Problem.no_rooms }
  if line.goal.size != 1 { fail Problem.bad_goal }

  goal: Fact = match line.goal.key_at(0) {
    "room" => :room(line.goal.value_at(0))
    "item" => :item(line.goal.value_at(0))
    "flag" => :flag(line.goal.value_at(0))
    else => fail Problem.bad_goal
  }

  Puzzle { name: line.name, rooms: line.rooms, goal }
}
