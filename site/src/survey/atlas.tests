import shading { vec2 }
import ../mazes/maze { Stroke, disk }
import ../mazes/trials
import ../rules/place { Place }

type Point = (F32, F32)

fn stroke(from: Point, to: Point, radius: F32) -> Stroke {
  Stroke { from: vec2(from.0, from.1), to: vec2(to.0, to.1), radius }
}

fn Atlas.wall(edit self, from: Point, to: Point) {
  var maze = copy @maze
  maze.build_wall(stroke(from, to, 1.8))
  @update(maze)
}

fn Atlas.dig(edit self, from: Point, to: Point) {
  var maze = copy @maze
  maze.carve(stroke(from, to, 4.2))
  @update(maze)
}

fn Atlas.pour(edit self, x: F32, y: F32) {
  var maze = copy @maze
  maze.add_reservoir(disk(vec2(x, y), 6))
  @update(maze)
}

fn Atlas.at(self, x: F32, y: F32) -> Tile? { @dead_end_at(Place.near(vec2(x, y)).tile()) }

test "a sealed dead end grows when it's dug into, and goes when it's given a reservoir" {
  var atlas = Atlas(trials.doorways())
  atlas.wall((63, 52), (81, 52))
  atlas.dig((72, 32), (50, 20))
  expect atlas.dead_ends.size == 6 and atlas.at(50, 20) == atlas.at(72, 40)

  atlas.pour(72, 32)
  expect atlas.at(72, 40) is none
}

test "dead ends come and go alike whether or not the start is cut off" {
  var atlas = Atlas(trials.doorways())
  if each(false, true) { atlas.wall((22, 55), (22, 73)) }
  atlas.dig((75, 62), (75, 46))
  expect atlas.dead_ends.size == 6

  atlas.dig((72, 32), (122, 36))
  expect atlas.at(72, 40) is none and atlas.at(122, 45) is none

  atlas.wall((90, 22), (90, 44))
  expect atlas.dead_ends.size == 6
    and atlas.at(72, 40) is not none
    and atlas.at(122, 45) is not none

  atlas.pour(94, 118)
  expect atlas.dead_ends.size == 5 and atlas.at(94, 100) is none
}

test "digging joins two dead ends that are both sealed" {
  var atlas = Atlas(trials.doorways())
  atlas.wall((63, 56), (131, 56))
  atlas.dig((72, 32), (122, 36))
  expect atlas.dead_ends.size == 5 and atlas.at(72, 40) == atlas.at(122, 45)
}

test "a dead end that's been filled in is still one when a corner is dug out" {
  var atlas = Atlas(trials.doorways())
  for x in [31, 34, 37] { atlas.wall((F32(x), 44), (F32(x), 58)) }
  atlas.dig((34, 62), (34, 59))
  expect atlas.dead_ends.size == 6 and atlas.at(34, 50) is not none
}

test "a dead end that walls made is kept like any other" {
  var atlas = Atlas(trials.open_dish())
  atlas.wall((100, 20), (100, 0))
  atlas.wall((100, 20), (60, 20))
  expect atlas.at(90, 10) is not none

  atlas.wall((60, 20), (60, 0))
  atlas.dig((90, 10), (90, 3))
  expect atlas.at(90, 10) is not none

  atlas.dig((60, 10), (100, 10))
  expect atlas.at(90, 10) is none
}

test "a wall across a dead end doesn't split it, but shields one side from a reservoir" {
  var atlas = Atlas(trials.mirage())
  atlas.wall((120, 0), (120, 72))
  expect atlas.dead_ends.size == 1 and atlas.at(100, 38) == atlas.at(160, 38)

  atlas.pour(100, 38)
  expect atlas.at(90, 38) is none and atlas.at(160, 38) is not none
}

test "a wall in front of a reservoir joins the dead ends before it, until it's dug out" {
  var atlas = Atlas(trials.delta())
  before = atlas.dead_ends
  atlas.wall((160, 50), (160, 62))
  expect atlas.dead_ends.size < before.size and atlas.at(150, 11) == atlas.at(150, 41)

  atlas.dig((152, 56), (166, 56))
  expect atlas.dead_ends == before
}
