// Where a cell is. It's kept in whole numbers, so that it can be proved to stay out of the walls.
import shading { Vec2, vec2 }
import ./grid { Tile, columns, rows }
import ./walls { Walls }

// Places are measured in these parts of a tile.
pub const grains = 1024

type X = Int where 0 <= it < columns * grains
type Y = Int where 0 <= it < rows * grains

// A stride is never longer than a tile, so it can't clear a wall.
pub type Stride = Int where -grains <= it <= grains

pub data Place { x: X, y: Y }

// The place that's nearest to a point, which is measured in tiles.
pub fn Place.near(point: Vec2) -> Place {
  Place {
    x: (point.x * grains).to_int_clamped(0, columns * grains - 1),
    y: (point.y * grains).to_int_clamped(0, rows * grains - 1),
  }
}

pub fn Place.middle_of(tile: Tile) -> Place {
  claim result.tile() == tile

  Place {
    x: grid.column_of(tile) * grains + grains / 2,
    y: grid.row_of(tile) * grains + grains / 2,
  }
}

pub fn Place.point(self) -> Vec2 { vec2(F32(@x), F32(@y)) / grains }

pub fn Place.tile(self) -> Tile { grid.tile_at(@x / grains, @y / grains) }

// Whether a cell could get from one place to another without leaving any walled region.
pub spec fn Place.is_on_the_side_of(self, other: Place, walls: Walls) -> Bool {
  walls.is_open(@tile()) and every region: Set<Int> {
    if walls.close_off(region) { region.has(@tile()) == region.has(other.tile()) }
  }
}

// Whether a cell could get here from another place by going at most a tile across and then at most
// a tile down, all over open ground. This rules out hopping a wall even if there's a way around it.
pub spec fn Place.is_a_stride_from(self, other: Place, walls: Walls) -> Bool {
  (@x - other.x).abs() <= grains
    and (@y - other.y).abs() <= grains
    and walls.is_open(Place { x: @x, y: other.y }.tile())
    and walls.is_open(@tile())
}

// Moves across and then down, leaving out either part if a wall is in the way. Taking them one at a
// time stops a cell from slipping between two walls that meet at a corner.
pub fn Place.moved(self, across: Stride, down: Stride, walls: Walls) -> Place {
  proved require walls.is_open(@tile())
  claim result.is_on_the_side_of(self, walls) and result.is_a_stride_from(self, walls)
  claim result.x == @x or result.x == @x + across
  claim result.y == @y or result.y == @y + down

  var place = self
  if X.of(@x + across) is some(x) and walls.is_open(Place { x, y: @y }.tile()) { place.x = x }
  if Y.of(@y + down) is some(y) and walls.is_open(Place { x: place.x, y }.tile()) { place.y = y }
  place
}

// Goes to a goal a stride at a time, and ends up short of it if a wall is in the way.
pub fn Place.moved_toward(self, goal: Place, walls: Walls) -> Place {
  proved require walls.is_open(@tile())
  claim result.is_on_the_side_of(self, walls)

  var place = self
  for _ in 0..max((goal.x - @x).abs(), (goal.y - @y).abs()).ceil_div(grains) {
    across = (goal.x - place.x).clamp(-grains, grains)
    down = (goal.y - place.y).clamp(-grains, grains)
    place = place.moved(across, down, walls)
  }

  place
}

test "in the open, any goal is reached" (from: Place, goal: Place) {
  expect from.moved_toward(goal, Walls.of(_ => false)) == goal
}

test "a goal that's behind a wall isn't" {
  (from, goal) = (Place.near(vec2(8.5, 10.5)), Place.near(vec2(13.5, 12.5)))
  upright = Walls.of(tile => grid.column_of(tile) == 11)
  expect from.moved_toward(goal, upright).tile() == grid.tile_at(10, 12)
}

test "a stride goes ahead in the open, slides along a wall, and stops in a corner" {
  place = Place.near(vec2(10.5, 10.5))
  expect place.moved(600, -700, Walls.of(_ => false)).tile() == grid.tile_at(11, 9)

  upright = Walls.of(tile => grid.column_of(tile) == 11)
  expect place.moved(600, -700, upright).tile() == grid.tile_at(10, 9)

  diagonal = Walls.of(tile => grid.column_of(tile) == grid.row_of(tile) + 1)
  expect place.moved(600, -700, diagonal) == place
}

expect Place { x: 5, y: 5 }.moved(-9, -9, Walls.of(_ => false)) == Place { x: 5, y: 5 }
