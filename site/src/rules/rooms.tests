// A plain way for tests to tell which tiles the walls keep apart.
import ./grid { tile_count }
import ./walls { Walls }

// For each tile, the first tile of all the open ground that it's joined to. A wall stands alone.
// This works out what's beside a tile for itself, so that it shares no mistake with the rules.
pub fn rooms_of(walls: Walls) -> List<Int> {
  var rooms = List.filled(tile_count, -1)
  for first in 0..tile_count {
    if rooms[first] >= 0 { continue }
    rooms[first] = first
    var waiting: List<Int> = if walls.is_open(first) { [first] } else { [] }
    while waiting.pop() is some(tile) {
      // The dish has a rim, so no open tile is on its edge.
      for next in [tile - 1, tile + 1, tile - grid.columns, tile + grid.columns] {
        if rooms[next] >= 0 or not walls.is_open(next) { continue }
        rooms[next] = first
        waiting.push(next)
      }
    }
  }

  rooms
}
