// A walk over all the ground that's joined to some tiles, nearest first. No cell can see one.
import ./grid { Side, Tile, tile_count }
import ./walls { Walls }

// `order` has the tiles as the walk reaches them, and `distances` how many steps each takes.
pub data Walk { order: List<Tile>, distances: List<Size>, is_reached: List<Bool> }

pub fn Walk.new(walls: Walls, starts: [Tile]) -> Walk {
  var order: List<Tile> = starts, distances: List<Size> = List.filled(tile_count, 0), done = 0
  var is_reached = List.filled(tile_count, false)
  for tile in starts { is_reached[tile] = true }
  while done < order.size {
    tile = order[done]
    done += 1
    for side in Side.all {
      next = walls.open_beside(tile, side) else continue
      if is_reached[next] { continue }
      (is_reached[next], distances[next]) = (true, distances[tile] + 1)
      order.push(next)
    }
  }

  Walk { order, distances, is_reached }
}

// A tile beside this one that's a step nearer to where the walk began, and that may be used.
pub fn Walk.way_to(self, tile: Tile, may_use: fn(Tile) -> Bool) -> Tile? {
  for side in Side.all {
    next = grid.beside(tile, side) else continue
    if @distances[next] < @distances[tile] and may_use(next) { return next }
  }

  none
}

test "a walk goes around a wall, and doesn't reach what's closed off" {
  // The wall down column 3 has one gap, in row 5, and the one down column 6 has none.
  walls = Walls.of(tile => grid.column_of(tile) is 3 | 6 and tile != grid.tile_at(3, 5))
  walk = Walk(walls, [grid.tile_at(2, 0)])
  expect walk.distances[grid.tile_at(4, 0)] == 12 and walk.order.size == 5 * grid.rows + 1
  expect walk.is_reached[grid.tile_at(5, 0)] and not walk.is_reached[grid.tile_at(7, 0)]
}
