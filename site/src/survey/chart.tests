import shading { vec2 }
import ../mazes/maze { Stroke, disk }
import ../mazes/trials
import ../rules/place { Place }

type Point = (F32, F32)

fn stroke(from: Point, to: Point, radius: F32) -> Stroke {
  Stroke { from: vec2(from.0, from.1), to: vec2(to.0, to.1), radius }
}

fn Chart.wall(edit self, from: Point, to: Point) {
  var maze = copy @maze
  maze.build_wall(stroke(from, to, 1.8))
  @update(maze)
}

fn Chart.dig(edit self, from: Point, to: Point) {
  var maze = copy @maze
  maze.carve(stroke(from, to, 4.2))
  @update(maze)
}

fn Chart.pour(edit self, x: F32, y: F32) {
  var maze = copy @maze
  maze.add_reservoir(disk(vec2(x, y), 6))
  @update(maze)
}

fn Chart.at(self, x: F32, y: F32) -> Tile? { @dead_end_at(Place.near(vec2(x, y)).tile()) }

test "a sealed dead end grows when it's dug into, and goes when it's given a reservoir" {
  var chart = Chart(trials.doorways())
  chart.wall((63, 52), (81, 52))
  chart.dig((72, 32), (50, 20))
  expect chart.dead_ends.size == 6 and chart.at(50, 20) == chart.at(72, 40)

  chart.pour(72, 32)
  expect chart.at(72, 40) is none
}

test "dead ends come and go alike whether or not the start is cut off" {
  var chart = Chart(trials.doorways())
  if each(false, true) { chart.wall((22, 55), (22, 73)) }
  chart.dig((75, 62), (75, 46))
  expect chart.dead_ends.size == 6

  chart.dig((72, 32), (122, 36))
  expect chart.at(72, 40) is none and chart.at(122, 45) is none

  chart.wall((90, 22), (90, 44))
  expect chart.dead_ends.size == 6
    and chart.at(72, 40) is not none
    and chart.at(122, 45) is not none

  chart.pour(94, 118)
  expect chart.dead_ends.size == 5 and chart.at(94, 100) is none
}

test "digging joins two dead ends that are both sealed" {
  var chart = Chart(trials.doorways())
  chart.wall((63, 56), (131, 56))
  chart.dig((72, 32), (122, 36))
  expect chart.dead_ends.size == 5 and chart.at(72, 40) == chart.at(122, 45)
}

test "a dead end that's been filled in is still one when a corner is dug out" {
  var chart = Chart(trials.doorways())
  for x in [31, 34, 37] { chart.wall((F32(x), 44), (F32(x), 58)) }
  chart.dig((34, 62), (34, 59))
  expect chart.dead_ends.size == 6 and chart.at(34, 50) is not none
}

test "a dead end that walls made is kept like any other" {
  var chart = Chart(trials.open_dish())
  chart.wall((100, 20), (100, 0))
  chart.wall((100, 20), (60, 20))
  expect chart.at(90, 10) is not none

  chart.wall((60, 20), (60, 0))
  chart.dig((90, 10), (90, 3))
  expect chart.at(90, 10) is not none

  chart.dig((60, 10), (100, 10))
  expect chart.at(90, 10) is none
}

test "a wall across a dead end doesn't split it, but shields one side from a reservoir" {
  var chart = Chart(trials.mirage())
  chart.wall((120, 0), (120, 72))
  expect chart.dead_ends.size == 1 and chart.at(100, 38) == chart.at(160, 38)

  chart.pour(100, 38)
  expect chart.at(90, 38) is none and chart.at(160, 38) is not none
}

test "a wall in front of a reservoir joins the dead ends before it, until it's dug out" {
  var chart = Chart(trials.delta())
  before = chart.dead_ends
  chart.wall((160, 50), (160, 62))
  expect chart.dead_ends.size < before.size and chart.at(150, 11) == chart.at(150, 41)

  chart.dig((152, 56), (166, 56))
  expect chart.dead_ends == before
}
