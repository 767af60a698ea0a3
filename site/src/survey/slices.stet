// Cuts a maze into thin slices across its passages, by walking distance from the start. The slices
// make a small graph that branches where the passages do, however they were drawn.
import ../rules/grid { Side, Tile, tile_count }
import ../rules/walk { Walk }
import ../rules/walls { Walls }

// A slanting slice has to be two steps thick for its tiles to touch.
pub const thickness = 2

// `depth` counts slices from the start, and `neighbors` are the positions of those that it touches.
// `merged_at` is the depth by which two ways from the start last met and narrowed into one.
pub data Slice {
  depth: Size,
  tiles: List<Tile>,
  neighbors: List<Size> = [],
  merged_at: Size? = none,
}

pub fn Slice.width(self) -> Size { @tiles.size / thickness }

// The slices that can be reached from the start, with the nearest first.
pub fn cut(walls: Walls, from_start: Walk) -> List<Slice> {
  Walk { order, distances, .. } = from_start
  var slices = List<Slice>(), owners: List<Size?> = List.filled(tile_count, none)
  for tile in order {
    if owners[tile] is none { add_slice(edit slices, edit owners, tile, distances, walls) }
  }

  slices
}

// Spreads from one tile over all that it's joined to at the same depth.
fn add_slice(
  edit slices: List<Slice>,
  edit owners: [Size?],
  first: Tile,
  distances: [Size],
  walls: Walls,
) {
  position = slices.size
  var slice = Slice { depth: distances[first] / thickness, tiles: [] }
  var waiting: List<Tile> = [first]
  owners[first] = position
  while waiting.pop() is some(tile) {
    slice.tiles.push(tile)
    for side in Side.all {
      next = walls.open_beside(tile, side) else continue
      if owners[next] is some(owner) {
        if owner != position and not slice.neighbors.has(owner) { slice.neighbors.push(owner) }
      } else if distances[next] / thickness == slice.depth {
        owners[next] = position
        waiting.push(next)
      }
    }
  }

  // So far, its neighbors are the slices that lead to it.
  for neighbor in slice.neighbors {
    slices[neighbor].neighbors.push(position)
    behind = slices[neighbor]
    is_merging = slice.neighbors.size > 1
      or (behind.merged_at == behind.depth and slice.tiles.size < behind.tiles.size)
    slice.merged_at = if is_merging { slice.depth } else { behind.merged_at }
  }

  slices.push(slice)
}
