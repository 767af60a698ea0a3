// A random round maze, with the start in the middle and a reservoir outside it on each side.
import math { tau }
import shading { Vec2, direction, mix }
import ../rules/dice { Dice }
import ./maze { Maze, disk }

const middle = maze.size / 2
const passage_radius: F32 = 4.3
const inner_radii: [F32; _] = [17, 30, 43]
const outer_radius: F32 = 56

// The gap in a ring, between the centers of its two round ends.
const gap: F32 = 13

// Each inner ring is broken in one place. Its door in is near one end and its door out is near the
// other, so there's a dead end behind each door.
pub fn build(seed: u32) -> Maze {
  var dice = Dice { state: seed }, maze = Maze.solid(middle)
  var door = dice.roll() * tau, inside: F32 = 0
  for radius in inner_radii {
    maze.carve_path([point_at(door, inside), point_at(door, radius)], passage_radius)
    way: F32 = if dice.roll() < 0.5 { 1 } else { -1 }
    from = door - way * mix(0.6, 1.5, dice.roll())
    to = from + way * (tau - gap / radius)
    carve_arc(edit maze, from, to, radius)
    (door, inside) = (to - way * mix(0.6, 1.5, dice.roll()), radius)
  }

  maze.carve_path([point_at(door, inside), point_at(door, outer_radius)], passage_radius)
  carve_arc(edit maze, 0, tau, outer_radius)
  maze.carve(disk(middle, 7))
  for side in [0, tau / 2] {
    maze.carve_path([point_at(F32(side), outer_radius), point_at(F32(side), 84)], passage_radius)
    maze.add_reservoir(disk(point_at(F32(side), 84), 11))
  }

  maze
}

fn point_at(angle: F32, radius: F32) -> Vec2 { middle + direction(angle) * radius }

fn carve_arc(edit maze: Maze, from: F32, to: F32, radius: F32) {
  maze.carve_path(
    List.filled_by(73, k => point_at(mix(from, to, F32(k) / 72), radius)),
    passage_radius,
  )
}
