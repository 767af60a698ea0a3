// A random maze on a lattice of junctions, with round rooms that each have just one door.
import shading { Vec2, vec2 }
import ../rules/dice { Dice }
import ./maze { Maze, disk }
import ./network { Link }

const spacing: F32 = 15.4
const passage_radius: F32 = 4.4
const junctions_across = 13
const junctions_down = 8

// A room takes the place of a square of four junctions.
const room_radius: F32 = 13

pub fn build(seed: u32) -> Maze {
  var dice = Dice { state: seed }
  (start, goal) = (lattice_point(0, 0), lattice_point(11.5, 6.5))
  rooms: List<Vec2> = [
    lattice_point(1.5 + F32(dice.below(2)), 2.5 + F32(dice.below(3))),
    lattice_point(5.5 + F32(dice.below(2)), 4.5 + F32(dice.below(3))),
    lattice_point(8.5 + F32(dice.below(2)), 0.5 + F32(dice.below(2))),
  ]

  chambers = rooms + [goal]
  passages = [start][..] + junctions_outside(chambers).filter(point => point != start)
  junctions = passages + chambers

  // Every long dead end halves the crowd. The tree with the longest route leaves the fewest
  // junctions for them, so the front is still bright when it arrives.
  links = links_between(passages)
  trees = List.filled_by(8, _ => tree_with_doors(links, junctions, chambers.size, edit dice))
  tree = trees.max_by(tree => network.route_length(tree, junctions.size - 1)) else panic("no trees")

  var maze = Maze.solid(start)
  network.carve_tree(edit maze, junctions, tree, passage_radius)
  for center in rooms { maze.carve(disk(center, room_radius)) }
  maze.carve(disk(start, 6))
  maze.add_reservoir(disk(goal, room_radius - 1.5))
  maze
}

// A random tree of the links, with one more for the door of each room. Rooms are the last
// junctions.
fn tree_with_doors(
  links: [Link],
  junctions: [Vec2],
  room_count: Size,
  edit dice: Dice,
) -> List<Link> {
  var tree = network.spanning_tree(links, edit dice)
  reached = tree.map(link => link.to)
  for room in junctions.size - room_count..junctions.size {
    doors = reached.filter(door => (junctions[door] - junctions[room]).length() < 1.6 * spacing)
    tree.push(Link { from: doors[dice.below(doors.size)], to: room })
  }

  tree
}

fn lattice_point(column: F32, row: F32) -> Vec2 {
  maze.size / 2 + (vec2(column, row) - vec2(junctions_across - 1, junctions_down - 1) / 2) * spacing
}

fn junctions_outside(rooms: [Vec2]) -> List<Vec2> {
  lattice = List.filled_by(junctions_across * junctions_down, k => {
    lattice_point(F32(k % junctions_across), F32(k / junctions_across))
  })

  lattice.filter(junction => rooms.all(center => (junction - center).length() > spacing))
}

fn links_between(junctions: [Vec2]) -> List<Link> {
  var links = List<Link>()
  for to, junction in junctions {
    for from in 0..to {
      if (junctions[from] - junction).length() < 1.1 * spacing { links.push(Link { from, to }) }
    }
  }

  links
}
