import ../rules/grid { Side, Tile, tile_count }
import ../rules/place { Place }
import ../rules/walls { Walls }

// How many tiles can be walked to from the start.
fn reachable_count(maze: Maze) -> Size {
  walls = Walls.of(tile => maze.is_wall(tile))
  var waiting: List<Tile> = [Place.near(maze.start).tile()], seen = Set.of(waiting)
  while waiting.pop() is some(tile) {
    for side in Side.all {
      next = walls.open_beside(tile, side) else continue
      if not seen.has(next) { waiting.push(next) }
      seen.add(next)
    }
  }

  seen.size
}

test "every maze has a reservoir, and all of it can be reached from the start" {
  layout = each(Layout.warren, :doorways, :mirage, :delta, :rings, :open_dish)
  for seed in 0..if layout.is_random { 25 } else { 1 } {
    maze = layout.build(u32(seed))
    expect any tile in 0..tile_count { maze.is_reservoir(tile) }
    expect reachable_count(maze) == maze.clearance.count(clearance => clearance > 0)
  }
}

test "a random maze depends on its seed, and no other does" {
  for layout in Layout.all {
    expect (layout.build(1).clearance != layout.build(2).clearance) == layout.is_random
  }
}
