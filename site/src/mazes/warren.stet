// A random maze on a honeycomb of junctions, with round rooms that each have just one door.
import shading { Vec2, vec2 }
import ../rules/dice { Dice }
import ./maze { Maze, Stroke, disk }
import ./network { Link }

const spacing: F32 = 14.6
const passage_radius: F32 = 4.3
const junctions_across = 14
const junctions_down = 9

// A room takes the place of a junction and the six around it.
const largest_room: F32 = 17

pub fn build(seed: u32) -> Maze {
  var dice = Dice { state: seed }
  (start, goal) = (junction_at(1, 4), junction_at(12, 4))
  rooms: List<Vec2> = [
    junction_at(3 + dice.below(2), 1 + 6 * dice.below(2)),
    junction_at(6 + dice.below(2), 4),
    junction_at(9 + dice.below(2), 1 + 6 * dice.below(2)),
  ]
  junctions = junctions_outside(rooms + [start, goal])

  var maze = Maze.solid(start)
  for link in network.spanning_tree(links_between(junctions), edit dice) {
    maze.carve_path([junctions[link.from], junctions[link.to]], passage_radius)
  }

  for center in rooms + [start, goal] {
    doors = junctions.filter(junction => (junction - center).length() < 1.8 * spacing)
    maze.carve_path([center, doors[dice.below(doors.size)]], passage_radius)
  }

  for center in rooms { maze.carve(disk(center, largest_room - 3 * dice.roll())) }
  maze.carve(disk(start, 12))
  maze.add_reservoir(disk(goal, 14))
  maze
}

fn junction_at(column: Int, row: Int) -> Vec2 {
  from_middle = vec2(F32(column) + F32(row % 2) / 2 - 6.5, (F32(row) - 4) * 0.9)
  maze.size / 2 + from_middle * spacing
}

fn junctions_outside(rooms: [Vec2]) -> List<Vec2> {
  var junctions = List<Vec2>()
  for row in 0..junctions_down {
    for column in 0..junctions_across - row % 2 { junctions.push(junction_at(column, row)) }
  }

  junctions.filter(junction => rooms.all(center => (junction - center).length() > 1.2 * spacing))
}

fn links_between(junctions: [Vec2]) -> List<Link> {
  var links = List<Link>()
  for to, junction in junctions {
    for from in 0..to {
      if (junctions[from] - junction).length() < 1.2 * spacing { links.push(Link { from, to }) }
    }
  }

  links
}
