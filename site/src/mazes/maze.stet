// A maze as it's drawn, with round strokes. Lengths are in tiles.
import shading { Vec2, saturate, vec2 }
import ../rules/attractant
import ../rules/dish { Dish }
import ../rules/grid { Tile, columns, rows, tile_count }
import ../rules/place { Place }
import ../rules/walls { Walls }

// A stroke has no effect on tiles that are farther than this from its edge.
pub const reach: F32 = 5

// The wall around the dish, which can't be carved away.
const rim: F32 = 2

// No wall can be built this close to the start.
const start_radius: F32 = 4

pub const size = vec2(columns, rows)

pub fn center_of(tile: Tile) -> Vec2 {
  vec2(F32(grid.column_of(tile)), F32(grid.row_of(tile))) + 0.5
}

pub data Stroke { from: Vec2, to: Vec2, radius: F32 }

pub fn disk(center: Vec2, radius: F32) -> Stroke { Stroke { from: center, to: center, radius } }

// How far a point is inside the stroke, which is negative if it's outside.
pub fn Stroke.depth_at(self, point: Vec2) -> F32 {
  span = @to - @from
  along = saturate((point - @from).dot(span) / max(span.length_squared(), 0.0001))
  @radius - (point - @from - span * along).length()
}

pub fn Stroke.nearby_tiles(self) -> List<Tile> {
  (low, high) = (@from.min(@to) - (@radius + reach), @from.max(@to) + (@radius + reach))
  var tiles = List<Tile>()
  for row in low.y.to_int_clamped(0, rows - 1)..=high.y.to_int_clamped(0, rows - 1) {
    for column in low.x.to_int_clamped(0, columns - 1)..=high.x.to_int_clamped(0, columns - 1) {
      tiles.push(grid.tile_at(column, row))
    }
  }

  tiles
}

// For each tile, `clearance` is the distance to the nearest wall, and is negative inside one.
// `pool` is the distance in from a reservoir's edge, and is negative outside. The rules only go by
// their signs, but the distances let the picture have smooth curves.
pub type Maze { pub readonly clearance: List<F32>, pub readonly pool: List<F32>, pub start: Vec2 }
  where clearance.size == tile_count and pool.size == tile_count

// A maze that's all wall, for passages to be carved from.
pub fn Maze.solid(start: Vec2) -> Maze {
  Maze { clearance: List.filled(tile_count, -reach), pool: List.filled(tile_count, -reach), start }
}

pub fn Maze.is_wall(self, tile: Tile) -> Bool { @clearance[tile] <= 0 }

pub fn Maze.walls(self) -> Walls { Walls.of(tile => @is_wall(tile)) }

pub fn Maze.is_reservoir(self, tile: Tile) -> Bool { @pool[tile] > 0 }

// Whether every wall of an earlier maze is still up, and no reservoir has been added.
pub spec fn Maze.has_only_gained_walls(self, earlier: Maze) -> Bool {
  every tile: Tile {
    (@is_wall(tile) or not earlier.is_wall(tile))
      and (earlier.is_reservoir(tile) or not @is_reservoir(tile))
  }
}

spec fn Maze.has_no_new_wall(self, earlier: Maze) -> Bool {
  every tile: Tile { earlier.is_wall(tile) or not @is_wall(tile) }
}

pub fn Maze.carve(edit self, stroke: Stroke) {
  claim @has_no_new_wall(old self)

  for tile in stroke.nearby_tiles() {
    depth = min(stroke.depth_at(center_of(tile)), distance_from_rim(tile))
    @clearance[tile] = max(@clearance[tile], depth)
  }
}

// Carves a passage through each of the points in turn.
pub fn Maze.carve_path(edit self, points: [Vec2], radius: F32) {
  for k in 1..points.size {
    @carve(Stroke { from: points[k - 1], to: points[k], radius })
  }
}

// Carves a passage that sets out toward `corner`, and bends away before it gets there.
pub fn Maze.carve_curve(edit self, from: Vec2, corner: Vec2, to: Vec2, radius: F32) {
  points = List.filled_by(9, k => {
    along = F32(k) / 8
    from.mix(corner, along).mix(corner.mix(to, along), along)
  })

  @carve_path(points, radius)
}

// A reservoir clears its own room.
pub fn Maze.add_reservoir(edit self, stroke: Stroke) {
  claim @has_no_new_wall(old self)

  @carve(Stroke { ..stroke, radius: stroke.radius + 1.5 })
  for tile in stroke.nearby_tiles() {
    depth = min(stroke.depth_at(center_of(tile)), distance_from_rim(tile))
    @pool[tile] = max(@pool[tile], depth)
  }
}

pub fn Maze.build_wall(edit self, stroke: Stroke) {
  claim @has_only_gained_walls(old self)
  claim every tile: Tile {
    @is_wall(tile) == (old self).is_wall(tile) or stroke.depth_at(center_of(tile)) >= 0
  }

  for tile in stroke.nearby_tiles() {
    point = center_of(tile)
    distance = max(-stroke.depth_at(point), disk(@start, start_radius).depth_at(point))
    @clearance[tile] = @clearance[tile].min_ignoring_nan(distance)
  }
}

pub spec fn Maze.is_near_the_start(self, tile: Tile) -> Bool {
  not (disk(@start, start_radius).depth_at(center_of(tile)) <= 0)
}

// Whether the start has moved onto what's wall in an earlier maze.
pub fn Maze.start_is_walled_in(self, earlier: Maze) -> Bool {
  tile = Place.near(@start).tile()
  earlier.is_wall(tile) and tile != Place.near(earlier.start).tile()
}

// Takes the walls and reservoirs of an earlier maze, but leaves the start where it is, and open.
pub fn Maze.go_back_to(edit self, earlier: Maze) {
  claim identical(self, Maze { ..earlier, start: old @start, clearance: @clearance })
  claim (old self).start_is_walled_in(earlier) or identical(@clearance, earlier.clearance)
  claim every tile: Tile {
    @is_wall(tile) == earlier.is_wall(tile)
      or (earlier.is_wall(tile) and not (old self).is_wall(tile) and @is_near_the_start(tile))
  }

  var restored = Maze { ..earlier, start: @start }
  if @start_is_walled_in(earlier) {
    room = disk(@start, start_radius)
    for tile in room.nearby_tiles() {
      left_open = @clearance[tile].min_ignoring_nan(room.depth_at(center_of(tile)))
      if left_open > earlier.clearance[tile] { restored.clearance[tile] = left_open }
    }
  }

  self = restored
}

// Leaves a pocket of one tile in a wall.
pub fn Maze.keep_open(edit self, tile: Tile) {
  claim every other: Tile {
    @is_wall(other) == (other != tile and (old self).is_wall(other))
      and @is_reservoir(other) == (old self).is_reservoir(other)
  }

  @clearance[tile] = max(@clearance[tile], 0.3)
}

pub spec fn Maze.has_a_buried_reservoir(self) -> Bool {
  any tile: Tile { @pool[tile] > @clearance[tile] }
}

fn Maze.forget_buried_reservoirs(edit self) {
  claim not @has_a_buried_reservoir()
  claim (old self).has_a_buried_reservoir() or identical(self, old self)

  for tile in 0..tile_count {
    if @pool[tile] > @clearance[tile] { @pool[tile] = @clearance[tile] }
  }
}

fn distance_from_rim(tile: Tile) -> F32 {
  inside = center_of(tile).min(size - center_of(tile))
  min(inside.x, inside.y) - rim
}

// A dish that has these walls and reservoirs, freshly filled.
pub fn Maze.fill(self, seed: u32) -> Dish {
  claim result.cells.is_empty() and result.attractant.eaten.sum() == 0
  claim every tile: Tile {
    result.walls.is_open(tile) != @is_wall(tile)
      and result.attractant.levels[tile] == (if @is_wall(tile) { 0 } else { attractant.full })
      and result.attractant.stocks[tile]
        == (if @is_reservoir(tile) { attractant.reservoir_depth } else { 0 })
  }

  var dish = Dish.new(@walls(), seed)
  for tile in 0..tile_count {
    if @is_reservoir(tile) { dish.fill_reservoir(tile) }
  }

  dish
}

// The dish for a new run, in which a reservoir that has been walled over is gone for good.
pub fn Maze.fill_afresh(edit self, seed: u32) -> Dish {
  @forget_buried_reservoirs()
  @fill(seed)
}

test "a stroke opens the tiles whose centers it covers, but never the rim" {
  var maze = Maze.solid(vec2(5, 5))
  maze.carve(Stroke { from: vec2(-10, 20), to: vec2(30, 20), radius: 2 })
  dish = maze.fill(1)
  expect every row in 0..rows { dish.walls.is_open(grid.tile_at(9, row)) == (18 <= row < 22) }
  expect not dish.walls.is_open(grid.tile_at(1, 20)) and dish.walls.is_open(grid.tile_at(2, 20))
}

test "a reservoir is filled along with the maze" {
  var maze = Maze.solid(vec2(5, 5))
  maze.add_reservoir(disk(vec2(50, 50), 1))
  expect maze.fill(1).attractant.stocks.sum() == 4 * attractant.reservoir_depth
}
