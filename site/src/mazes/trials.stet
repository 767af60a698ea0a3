// Mazes that are laid out by hand, each to ask the cells one question.
import shading { Vec2, vec2 }
import ./maze { Maze, Stroke, disk }
import ./network { Link }

const passage_radius: F32 = 4.4

// One corridor with six doors that look alike. Each has more behind it than the last: first longer
// and longer passages, and then rooms. Those that fool the fewest come first, so that there's still
// a crowd for the rest.
pub fn doorways() -> Maze {
  (start, goal) = (vec2(10, 64), vec2(192, 64))
  var maze = Maze.solid(start)
  maze.carve_path([start, goal], passage_radius)
  ends = [
    disk(vec2(34, 51), passage_radius),
    disk(vec2(52, 84), passage_radius),
    disk(vec2(72, 32), passage_radius),
    disk(vec2(94, 118), passage_radius),
    disk(vec2(122, 36), 15),
    disk(vec2(152, 98), 25),
  ]
  for end in ends {
    maze.carve_path([vec2(end.from.x, start.y), end.from], passage_radius)
    maze.carve(end)
  }

  maze.carve(disk(start, 6))
  maze.add_reservoir(disk(goal, 11))
  maze
}

// One fork, with a great empty hall on one side and a long way to the reservoir on the other.
pub fn mirage() -> Maze {
  (start, hall, goal) = (vec2(11, 68), vec2(84, 38), vec2(188, 100))
  bends = List.filled_by(12, k => {
    vec2(48 + F32(k / 2) * 22, if k % 4 is 1 | 2 { 118 } else { 82 })
  })

  junctions = [start, vec2(48, 68)][..] + bends[1..] + [vec2(176, 82), goal, vec2(48, 52), hall]
  route = List.filled_by(junctions.size - 3, k => Link { from: k, to: k + 1 })
  door = junctions.size - 2
  tree = route + [Link { from: 1, to: door }, Link { from: door, to: door + 1 }]

  var maze = Maze.solid(start)
  network.carve_tree(edit maze, junctions, tree, passage_radius)
  maze.carve(Stroke { from: hall, to: vec2(170, 38), radius: 30 })
  maze.carve(disk(start, 6))
  maze.add_reservoir(disk(goal, 11))
  maze
}

// Every passage forks in two, four times over. Two of the sixteen tips have reservoirs.
pub fn branches() -> Maze {
  reaches = [vec2(50, 0), vec2(0, 29), vec2(25, 0), vec2(0, 17)]
  var junctions: List<Vec2> = [maze.size / 2], tree = List<Link>()
  for from in 0..15 {
    reach = reaches[if from == 0 { 0 } else if from < 3 { 1 } else if from < 7 { 2 } else { 3 }]
    for tip in [junctions[from] - reach, junctions[from] + reach] {
      tree.push(Link { from, to: junctions.size })
      junctions.push(tip)
    }
  }

  var maze = Maze.solid(junctions[0])
  network.carve_tree(edit maze, junctions, tree, passage_radius)
  maze.carve(disk(maze.start, 6))
  for tip in [15, 30] { maze.add_reservoir(disk(junctions[tip], 9)) }
  for tip in [16, 20, 25, 29] { maze.carve(disk(junctions[tip], 9.5)) }
  maze
}

// Nothing but a reservoir, for drawing walls in.
pub fn open_dish() -> Maze {
  var maze = Maze.solid(vec2(60, 64))
  maze.carve(Stroke { from: vec2(64, 64), to: vec2(144, 64), radius: 61 })
  maze.add_reservoir(disk(vec2(184, 64), 11))
  maze
}

// A start and a reservoir with no way between them, for digging passages in.
pub fn solid_block() -> Maze {
  var maze = Maze.solid(vec2(20, 64))
  maze.carve(disk(maze.start, 6))
  maze.add_reservoir(disk(vec2(184, 64), 11))
  maze
}
