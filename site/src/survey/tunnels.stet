// Lets a survey reach the parts of a maze that have been sealed off.
import ../mazes/maze { Maze }
import ../rules/grid { Side, Tile, tile_count }
import ../rules/place { Place }
import ../rules/walls { Walls }

// The maze's walls, with one tunnel to each sealed part and each buried reservoir. Only one, so
// that no loop is made. No tunnel goes through bedrock.
pub fn pierce(maze: Maze, bedrock: Walls) -> Walls {
  start = Place.near(maze.start).tile()
  var walls = maze.walls(), came_from: List<Tile?> = List.filled(tile_count, none)
  var waiting = Deque<Tile>()
  came_from[start] = start
  waiting.push_back(start)
  while waiting.pop_front() is some(tile) {
    if walls.is_open(tile) or maze.is_reservoir(tile) {
      walls.set(tile, false)
      var behind = came_from[tile]
      while behind is some(step) and not walls.is_open(step) {
        walls.set(step, false)
        behind = came_from[step]
      }
    }

    // All the open ground in reach is walked before going any deeper into a wall.
    for side in Side.all {
      next = bedrock.open_beside(tile, side) else continue
      if came_from[next] is not none { continue }
      came_from[next] = tile
      if maze.is_wall(next) { waiting.push_back(next) } else { waiting.push_front(next) }
    }
  }

  walls
}
