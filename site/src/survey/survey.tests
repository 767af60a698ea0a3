import shading { vec2 }
import ../mazes/maze { disk }
import ../mazes/trials

// A straight corridor along row 64, from the start to a reservoir.
fn corridor() -> Maze {
  var maze = trials.solid_block()
  maze.carve_path([maze.start, vec2(184, 64)], 4)
  maze
}

fn Survey.at(self, x: F32, y: F32) -> Size? {
  @dead_ends.find_where(dead_end => dead_end.tiles.has(Place.near(vec2(x, y)).tile()))
}

expect Survey.of(corridor()).dead_ends.is_empty()
expect Survey.of(trials.open_dish()).dead_ends.is_empty()
expect Survey.of(trials.doorways()).dead_ends.size == 6
expect Survey.of(trials.mirage()).dead_ends.size == 1
expect not Survey.of(trials.solid_block()).has_way_out

test "a side passage and its room are one dead end, which begins past the door" {
  var maze = corridor()
  maze.carve_path([vec2(80, 64), vec2(80, 20)], 4)
  maze.carve(disk(vec2(80, 20), 12))
  survey = Survey.of(maze)
  expect survey.dead_ends.size == 1
    and (center_of(survey.dead_ends[0].middle) - vec2(80, 20)).length() < 2
  expect survey.at(80, 45) == 0 and survey.at(88, 20) == 0
  expect survey.at(80, 64) is none and survey.at(80, 59) is none and survey.at(120, 64) is none

  maze.add_reservoir(disk(vec2(80, 20), 3))
  expect Survey.of(maze).dead_ends.is_empty()
}

test "a long way round isn't a dead end, though a passage off it is" {
  var maze = corridor()
  maze.carve_path([vec2(60, 64), vec2(60, 30), vec2(100, 30), vec2(100, 64)], 4)
  expect Survey.of(maze).dead_ends.is_empty()

  maze.carve_path([vec2(100, 30), vec2(140, 30)], 4)
  survey = Survey.of(maze)
  expect survey.dead_ends.size == 1 and survey.at(135, 30) == 0 and survey.at(80, 30) is none
}

test "a loop that has only one door is a dead end" {
  var maze = corridor()
  maze.carve_path([vec2(60, 64), vec2(60, 10), vec2(100, 10), vec2(100, 35), vec2(60, 35)], 4)
  survey = Survey.of(maze)
  expect survey.dead_ends.size == 1 and survey.at(60, 45) == 0 and survey.at(100, 20) == 0
}
