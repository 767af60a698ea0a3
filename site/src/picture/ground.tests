import math { tau }
import ../mazes/maze { Stroke }
import ../rules/dice { Dice }
import ../rules/grid { tile_count }
import ../rules/rooms { rooms_of }

// Two passages that may just touch or just miss: side by side, end to end or at any angle.
fn near_miss(edit dice: Dice) -> Maze {
  middle = vec2(100 + dice.roll(), 60 + dice.roll())
  apart = direction(dice.roll() * tau) * (4 + dice.roll() * 1.5)
  var maze = Maze.solid(vec2(10, 10))
  for offset in [apart, -apart] {
    bend = if dice.roll() < 0.5 { tau / 4 } else { (dice.roll() - 0.5) * tau / 2 }
    along = offset.rotate(direction(bend)) * 4
    from = if bend == tau / 4 { middle + offset - along } else { middle + offset }
    maze.carve(Stroke { from, to: middle + offset + along, radius: 4.2 })
  }

  maze
}

// A room that's crossed by two walls, whose ends may just touch or just miss.
fn narrow_gate(edit dice: Dice) -> Maze {
  middle = vec2(100 + dice.roll(), 60 + dice.roll())
  apart = direction(dice.roll() * tau) * (1.2 + dice.roll())
  var maze = Maze.solid(vec2(10, 10))
  maze.carve(Stroke { from: middle, to: middle, radius: 12 })
  for offset in [apart, -apart] {
    maze.build_wall(Stroke { from: middle + offset, to: middle + offset * 12, radius: 1.8 })
  }

  maze
}

// The tiles that seem to be joined to this one. The picture blends two tiles along their side, and
// four at their corner.
fn seen_from(first: Int, maze: Maze) -> Set<Int> {
  shown = List.filled_by(tile_count, k => shown_clearance(maze.clearance, k % columns, k / columns))
  var seen = Set.of([first]), waiting: List<Int> = [first]
  while waiting.pop() is some(tile) {
    for across in -1..=1 {
      for down in [-columns, 0, columns] {
        next = tile + across + down
        halfway = shown[tile] + shown[tile + across] + shown[tile + down] + shown[next]
        if seen.has(next) or shown[next] <= 0 or halfway <= 0 { continue }
        seen.add(next)
        waiting.push(next)
      }
    }
  }

  seen
}

test "two places look joined just when they are" (seed: u32, is_dug: Bool) {
  var dice = Dice { state: seed }
  maze = if is_dug { near_miss(edit dice) } else { narrow_gate(edit dice) }
  rooms = rooms_of(maze.walls())
  open = List.filled_by(tile_count, tile => tile).filter(tile => not maze.is_wall(tile))
  seen = seen_from(open[0], maze)
  expect open.count(tile => seen.has(tile) != (rooms[tile] == rooms[open[0]])) == 0
}
