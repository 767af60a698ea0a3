// Turns a network of possible passages into a random maze.
import shading { Vec2 }
import ../rules/dice { Dice }
import ./maze { Maze }

// A passage between two junctions, which are numbered from 0.
pub data Link { from: Size, to: Size }

// Chooses links so that there's just one way from junction 0 to each that can be reached. It mostly
// carries on from its latest passage, which makes long winding ones, and now and then branches off
// an older one.
pub fn spanning_tree(links: [Link], edit dice: Dice) -> List<Link> {
  var reached = Set.of([0]), growing: List<Size> = [0], tree = List<Link>()
  while not growing.is_empty() {
    at = if dice.roll() < 0.9 { growing.size - 1 } else { dice.below(growing.size) }
    from = growing[at]
    onward = neighbors_of(from, links).filter(junction => not reached.has(junction))
    if onward.is_empty() {
      _ = growing.remove(at)
      continue
    }

    to = onward[dice.below(onward.size)]
    reached.add(to)
    growing.push(to)
    tree.push(Link { from, to })
  }

  tree
}

// How many links of a tree lead from junction 0 to another.
pub fn route_length(tree: [Link], to: Size) -> Size {
  link = tree.first_where(link => link.to == to) else return 0
  route_length(tree, link.from) + 1
}

fn neighbors_of(junction: Size, links: [Link]) -> List<Size> {
  links.filter(link => link.from == junction).map(link => link.to)
    + links.filter(link => link.to == junction).map(link => link.from)
}

// Carves the links of a tree. Each passage curves from the middle of one link to the middle of the
// next, so that corners are round and junctions fork like veins.
pub fn carve_tree(edit maze: Maze, junctions: [Vec2], tree: [Link], radius: F32) {
  for link in tree {
    (from, to) = (junctions[link.from], junctions[link.to])
    behind = tree.first_where(other => other.to == link.from).map(other => junctions[other.from])
    maze.carve_curve(from.mix(behind else from, 0.5), from, from.mix(to, 0.5), radius)
    if tree.all(other => other.from != link.to) { maze.carve_path([from.mix(to, 0.5), to], radius) }
  }
}

test "a ring loses one link, and every junction is still reached" (seed: u32) {
  var dice = Dice { state: seed }
  tree = spanning_tree(List.filled_by(6, k => Link { from: k, to: (k + 1) % 6 }), edit dice)
  expect tree.map(link => link.to).sorted() == [1, 2, 3, 4, 5]
}
