// The ways off ground that's about to be walled over. They're for sweeping cells, and no cell can
// see them.
import ./grid { Side, Tile, tile_count }
import ./walls { Walls }

pub type Exits { sides: List<Side?>, is_reached: List<Bool> }
  where sides.size == tile_count and is_reached.size == tile_count

fn Exits.unknown() -> Exits {
  Exits { sides: List.filled(tile_count, none), is_reached: List.filled(tile_count, false) }
}

// Finds the shortest ways, over what's only open `before`, to ground that's open `after` too. They
// lead to ground that's joined to the start wherever they can. A part that has no ground to lead to
// drains to the first of `pockets` that's in it.
pub fn Exits.new(before: Walls, after: Walls, start: Tile, pockets: [Tile]) -> Exits {
  var exits = Exits.unknown(), to_start = Exits.unknown()
  to_start.search_from([start], after)

  filled = Walls.of(tile => after.is_open(tile) or not before.is_open(tile))
  tiles = List.filled_by(tile_count, tile => Tile(tile))
  staying = tiles.filter(tile => before.is_open(tile) and after.is_open(tile))
  exits.search_from(staying.filter(tile => to_start.is_reached[tile]), filled)
  exits.search_from(staying, filled)
  for tile in pockets {
    if not exits.is_reached[tile] { exits.search_from([tile], filled) }
  }

  exits
}

fn Exits.search_from(edit self, goals: [Tile], walls: Walls) {
  var waiting = Deque<Tile>()
  for tile in goals {
    @is_reached[tile] = true
    waiting.push_back(tile)
  }

  while waiting.pop_front() is some(tile) {
    for side in Side.all {
      next = walls.open_beside(tile, side) else continue
      if @is_reached[next] { continue }
      (@is_reached[next], @sides[next]) = (true, grid.opposite(side))
      waiting.push_back(next)
    }
  }
}

// The side to leave a tile by, or none at the end of the way.
pub fn Exits.from(self, tile: Tile) -> Side? { @sides[tile] }
