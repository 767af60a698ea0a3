// The ways off ground that's about to be walled over. They're for sweeping cells, and no cell can
// see them.
import ./grid { Side, Tile, tile_count }
import ./walk { Walk }
import ./walls { Walls }

pub type Exits {
  sides: List<Side?> = List.filled(tile_count, none),
  is_reached: List<Bool> = List.filled(tile_count, false),
} where sides.size == tile_count and is_reached.size == tile_count

// Finds the shortest ways, over what's only open `before`, to ground that's open `after` too. They
// lead to ground that's joined to the start wherever they can. A part that has no ground to lead to
// drains to the first of `pockets` that's in it.
pub fn Exits.new(before: Walls, after: Walls, start: Tile, pockets: [Tile]) -> Exits {
  tiles = List.filled_by(tile_count, tile => Tile(tile))
  is_being_filled = tiles.map(tile => before.is_open(tile) and not after.is_open(tile))
  staying = tiles.filter(tile => before.is_open(tile) and after.is_open(tile))
  from_start = Walk(after, [start])

  var exits = Exits {}
  exits.lead_to(staying.filter(tile => from_start.is_reached[tile]), is_being_filled)
  exits.lead_to(staying, is_being_filled)
  for tile in pockets {
    if not exits.is_reached[tile] { exits.lead_to([tile], is_being_filled) }
  }

  exits
}

// Finds the way to the nearest of these goals, for each tile that's being filled and has none yet.
fn Exits.lead_to(edit self, goals: [Tile], is_being_filled: [Bool]) {
  var waiting = Deque<Tile>()
  for tile in goals {
    @is_reached[tile] = true
    waiting.push_back(tile)
  }

  while waiting.pop_front() is some(tile) {
    for side in Side.all {
      next = grid.beside(tile, side) else continue
      if not is_being_filled[next] or @is_reached[next] { continue }
      (@is_reached[next], @sides[next]) = (true, grid.opposite(side))
      waiting.push_back(next)
    }
  }
}

// The side to leave a tile by, or none at the end of the way.
pub fn Exits.from(self, tile: Tile) -> Side? { @sides[tile] }
