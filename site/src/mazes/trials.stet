// Mazes that are laid out by hand, each to ask the cells one question.
import shading { Vec2, vec2 }
import ./maze { Maze, Stroke, disk }
import ./network { Link }

const passage_radius: F32 = 4.4

// A tree of passages, whose first junction is the start.
data Passages { junctions: List<Vec2>, tree: List<Link> = [] }

// Adds a passage from a junction through each of the points, and returns the junction at its end.
fn Passages.extend(edit self, from: Size, points: [Vec2]) -> Size {
  var end = from
  for point in points {
    @tree.push(Link { from: end, to: @junctions.size })
    end = @junctions.size
    @junctions.push(point)
  }

  end
}

fn Passages.carved(self) -> Maze {
  var maze = Maze.solid(@junctions[0])
  network.carve_tree(edit maze, @junctions, @tree, passage_radius)
  maze.carve(disk(maze.start, 6))
  maze
}

// One corridor with six doors that look alike. Each has more behind it than the last: first longer
// and longer passages, and then rooms. Those that fool the fewest come first, so that there's still
// a crowd for the rest.
pub fn doorways() -> Maze {
  (start, goal) = (vec2(10, 64), vec2(192, 64))
  var maze = Maze.solid(start)
  maze.carve_path([start, goal], passage_radius)
  ends = [
    disk(vec2(34, 51), passage_radius),
    disk(vec2(52, 84), passage_radius),
    disk(vec2(72, 32), passage_radius),
    disk(vec2(94, 118), passage_radius),
    disk(vec2(122, 36), 15),
    disk(vec2(152, 98), 25),
  ]
  for end in ends {
    maze.carve_path([vec2(end.from.x, start.y), end.from], passage_radius)
    maze.carve(end)
  }

  maze.carve(disk(start, 6))
  maze.add_reservoir(disk(goal, 11))
  maze
}

// One fork, with a great empty hall on one side and a long way to the reservoir on the other.
pub fn mirage() -> Maze {
  (start, hall, goal) = (vec2(11, 68), vec2(84, 38), vec2(188, 100))
  bends = List.filled_by(12, k => {
    vec2(48 + F32(k / 2) * 22, if k % 4 is 1 | 2 { 118 } else { 82 })
  })

  var passages = Passages { junctions: [start] }
  fork = passages.extend(0, [vec2(48, 68)])
  _ = passages.extend(fork, [vec2(48, 52), hall])
  _ = passages.extend(fork, bends[1..] + [vec2(176, 82), goal])

  var maze = passages.carved()
  maze.carve(Stroke { from: hall, to: vec2(170, 38), radius: 30 })
  maze.add_reservoir(disk(goal, 11))
  maze
}

// A passage that forks three times over. Four of its eight tips are stubs, two are empty rooms and
// two are reservoirs.
pub fn delta() -> Maze {
  start = vec2(10, 64)
  var passages = Passages { junctions: [start] }
  trunk = passages.extend(0, [vec2(36, 64)])
  for limb in [34, 94] {
    fork = passages.extend(trunk, [vec2(52, F32(limb)), vec2(84, F32(limb))])
    for y in [F32(limb - 15), F32(limb + 15)] {
      twig = passages.extend(fork, [vec2(98, y), vec2(128, y)])
      _ = passages.extend(twig, [vec2(138, y - 8), vec2(156, y - 8)])
      _ = passages.extend(twig, [vec2(138, y + 7), vec2(170, y + 7), vec2(189, y)])
    }
  }

  var maze = passages.carved()
  for y in [19, 79] { maze.carve(disk(vec2(189, F32(y)), 12.5)) }
  for y in [49, 109] { maze.add_reservoir(disk(vec2(189, F32(y)), 11)) }
  maze
}

// Nothing but a reservoir, for drawing walls in.
pub fn open_dish() -> Maze {
  var maze = Maze.solid(vec2(60, 64))
  maze.carve(Stroke { from: vec2(64, 64), to: vec2(144, 64), radius: 61 })
  maze.add_reservoir(disk(vec2(184, 64), 11))
  maze
}

// A start and a reservoir with no way between them, for digging passages in.
pub fn solid_block() -> Maze {
  var maze = Maze.solid(vec2(20, 64))
  maze.carve(disk(maze.start, 6))
  maze.add_reservoir(disk(vec2(184, 64), 11))
  maze
}
