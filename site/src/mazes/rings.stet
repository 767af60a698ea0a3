// A random round maze, with the start in the middle and a reservoir outside it on each side.
import math { tau }
import shading { Vec2, direction, vec2 }
import ../rules/dice { Dice }
import ./maze { Maze, disk }
import ./network { Link }

const passage_radius: F32 = 4
const ring_count = 4
const spokes = 12

pub fn build(seed: u32) -> Maze {
  var dice = Dice { state: seed }
  (start, west, east) = (maze.size / 2, vec2(20, 64), vec2(188, 64))
  junctions = [start][..] + List.filled_by(ring_count * spokes, ring_point) + [west, east]

  var maze = Maze.solid(start)
  network.carve_tree(
    edit maze,
    junctions,
    network.spanning_tree(links(), edit dice),
    passage_radius,
  )
  maze.carve(disk(start, 7))
  for pool in [west, east] { maze.add_reservoir(disk(pool, 11)) }
  maze
}

fn ring_point(k: Size) -> Vec2 {
  maze.size / 2 + direction(F32(k % spokes) * tau / spokes) * (19.5 + F32(k / spokes) * 13)
}

// Junction 0 is the middle, the rings follow from the inside out, and the reservoirs are last.
fn junction(ring: Size, spoke: Size) -> Size { 1 + ring * spokes + spoke % spokes }

fn links() -> List<Link> {
  var links: List<Link> = [
    Link { from: 0, to: junction(0, 3) },
    Link { from: junction(ring_count - 1, spokes / 2), to: junction(ring_count, 0) },
    Link { from: junction(ring_count - 1, 0), to: junction(ring_count, 1) },
  ]
  for ring in 0..ring_count {
    for spoke in 0..spokes {
      from = junction(ring, spoke)
      links.push(Link { from, to: junction(ring, spoke + 1) })

      // With doors on only some spokes, the passages run a long way round.
      if ring > 0 and (ring + spoke) % 2 == 0 {
        links.push(Link { from, to: junction(ring - 1, spoke) })
      }
    }
  }

  links
}
