// Which tiles are walls, and what it means for walls to close a region off.
import ./grid { Column, Side, Tile, tile_count }

pub type Walls { solid: List<Bool> } where solid.size == tile_count

pub fn Walls.of(is_wall: fn(Tile) -> Bool) -> Walls {
  Walls { solid: List.filled_by(tile_count, tile => is_wall(tile)) }
}

pub fn Walls.is_open(self, tile: Tile) -> Bool { not @solid[tile] }

pub fn Walls.set(edit self, tile: Tile, is_wall: Bool) { @solid[tile] = is_wall }

// The tile on one side of this one, unless that's a wall or the edge of the dish.
pub fn Walls.open_beside(self, tile: Tile, side: Side) -> Tile? {
  other = try grid.beside(tile, side)
  if @is_open(other) { other } else { none }
}

// Whether these have every wall that some others do.
pub spec fn Walls.include(self, others: Walls) -> Bool {
  every tile: Tile { others.is_open(tile) or not @is_open(tile) }
}

// Whether the only way into or out of a set of tiles is through a wall. The rules about walls are
// claims about every such region, whatever its shape. A single tile of wall is one too.
pub spec fn Walls.close_off(self, region: Set<Int>) -> Bool {
  every a: Tile {
    every b: Tile {
      if grid.are_neighbors(a, b) and @is_open(a) and @is_open(b) { region.has(a) == region.has(b) }
    }
  }
}

// Those claims would say nothing if no region were ever closed off. So here's one that is, by the
// thinnest of walls: one tile to a row, running straight down or on a slant.
pub proof fn a_thin_wall_closes_off(walls: Walls, region: Set<Int>, column: Column, slant: i8) {
  require -1 <= slant <= 1
  require every tile: Tile {
    beyond = grid.column_of(tile) - (column + slant * grid.row_of(tile))
    region.has(tile) == (beyond > 0) and (beyond != 0 or not walls.is_open(tile))
  }

  claim walls.close_off(region)
}
