// What the tools do to the walls, the cells and the attractant.
import math { tau }
import shading { direction, vec2 }
import ./bench { released, run }
import ./edits { Edit, Point, apply, random_stroke }
import ./experiment { crowded, most_cells }
import ./mazes/layout { Layout }
import ./mazes/maze { center_of, disk }
import ./mazes/trials
import ./report { Report }
import ./rules/attractant { full, reservoir_depth }
import ./rules/conditions { Conditions }
import ./rules/dice { Dice }
import ./rules/dish { Dish }
import ./rules/grid { Side, tile_count }
import ./rules/place { Place }
import ./rules/rooms { rooms_of }

const across_the_corridor = Stroke { from: vec2(20, 55), to: vec2(20, 80), radius: 1.8 }

// ## Drops

test "the dish takes only so many cells" {
  var experiment = Experiment(trials.mirage(), 1)
  for _ in 0..3 { experiment.release() }
  expect experiment.dish.cells.size == most_cells
}

test "a drop beside a wall lands whole on its own side, and one on the wall doesn't land" {
  var experiment = Experiment(trials.mirage(), 1)
  experiment.build_wall(across_the_corridor)
  experiment.drop_cells(vec2(20, 68), 1000)
  expect not experiment.has_begun() and experiment.maze.start == vec2(11, 68)

  at = vec2(F32(each(22..28)), 68)
  experiment.drop_cells(at, 1000)
  expect experiment.dish.cells.count(cell => cell.place.point().x >= 22) == 1000
  expect experiment.maze.start == at
}

test "a drop in the open spreads evenly over a disk" {
  var experiment = Experiment(trials.open_dish(), 1)
  experiment.drop_cells(vec2(100.5, 60.5), 1000)
  for (radius, share) in [(1, 63), (2, 250), (4, 1000)] {
    inside = experiment.dish.cells.count(
      cell => (cell.place.point() - vec2(100.5, 60.5)).length() < F32(radius)
    )
    expect (inside - share).abs() <= 1
  }
}

// ## Walls and reservoirs

test "a wall that's drawn through the crowd pushes it aside, and then holds it back" {
  var experiment = released(trials.mirage(), seconds: 1)
  expect experiment.dish.cells.count(cell => across_the_corridor.depth_at(cell.place.point()) > 0)
    > 500

  experiment.build_wall(across_the_corridor)
  expect every row in 60..76 { not experiment.dish.walls.is_open(grid.tile_at(20, row)) }
  behind = experiment.dish.cells.count(cell => cell.place.point().x < 20)
  run(edit experiment, 3)
  expect 0 < behind < 6000
  expect experiment.dish.cells.count(cell => cell.place.point().x < 20) == behind
}

// The claims would allow a wall with holes in it, or no wall at all.
test "a wall that's dragged through a crowd leaves nothing open but the start and sealed pockets" (
  layout: Layout,
  seed: u32,
) {
  set_time_limit(2m)
  var experiment = crowded(layout), dice = Dice { state: seed }
  var from = experiment.dish.cells[dice.below(experiment.dish.cells.size)].place.point()
  for _ in 0..20 {
    stroke = Stroke {
      from,
      to: from + direction(dice.roll() * tau) * (dice.roll() * 8),
      radius: 1.8,
    }

    experiment.build_wall(stroke)
    walls = experiment.dish.walls
    for tile in 0..tile_count {
      if not walls.is_open(tile) or stroke.depth_at(center_of(tile)) <= 0 { continue }
      if (center_of(tile) - experiment.maze.start).length() < 4 { continue }
      expect Side.all.all(side => walls.open_beside(tile, side) is none)
      expect experiment.dish.cells.any(cell => cell.place.tile() == tile)
    }

    from = stroke.to
  }
}

test "a wall seals in what's under it until it's dug out, and newly dug ground is empty" {
  var experiment = released(trials.mirage())
  (was_open, was_rock) = (grid.tile_at(20, 68), grid.tile_at(20, 58))
  experiment.build_wall(across_the_corridor)
  run(edit experiment, 2)
  experiment.dig(Stroke { ..across_the_corridor, radius: 4.2 })
  expect experiment.dish.walls.is_open(was_open) and experiment.dish.walls.is_open(was_rock)
  expect experiment.dish.attractant.levels[was_open] == full
  expect experiment.dish.attractant.levels[was_rock] == 0
}

test "no wall can be built on the start" {
  var experiment = Experiment(trials.mirage(), 1)
  if each(false, true) { experiment.drop_cells(experiment.maze.start, 1) }
  experiment.build_wall(disk(experiment.maze.start, 9))
  expect every column in 5..17 {
    experiment.dish.walls.is_open(grid.tile_at(column, 68)) == (7 <= column < 15)
  }
}

test "a reservoir that's poured during a run adds just its own depth to the total" {
  var experiment = released(trials.mirage())
  before = Report.of(experiment).ledger

  // This covers the middles of twelve tiles, which a second pouring finds full.
  for _ in 0..2 {
    experiment.pour_reservoir(disk(vec2(120, 38), 2))
    expect Report.of(experiment).ledger.poured == before.poured + 12 * reservoir_depth
  }
}

// ## Any tools, in any order

test "whatever is drawn, the picture's walls are the dish's, and an unused maze is even" (
  changes: [Edit; 6],
) {
  set_time_limit(2m)
  var experiment = Experiment(trials.open_dish(), 1)
  for change in changes { apply(edit experiment, change) }
  experiment.resurvey()
  (plan, dish) = (experiment.maze, experiment.dish)
  expect every tile in 0..tile_count { plan.is_wall(tile) != dish.walls.is_open(tile) }
  expect dish.cells.size % 100 == 0 and Report.of(experiment).fates.cell_count() == dish.cells.size
  expect experiment.has_begun() or every tile in 0..tile_count {
    dish.attractant.levels[tile] == (if plan.is_wall(tile) { 0 } else { full })
  }
}

// The units that each room has, or had until they were eaten there.
fn units_by_room(dish: Dish, rooms: [Int]) -> List<Int> {
  var units = List.filled(tile_count, 0)
  for tile, room in rooms {
    units[room] += dish.attractant.levels[tile]
      + dish.attractant.stocks[tile]
      + dish.attractant.eaten[tile]
  }

  units
}

test "no stroke, drop or step takes a cell or a unit of attractant out of its room" (
  layout: Layout,
  seed: u32,
  conditions: Conditions,
) {
  set_time_limit(2m)
  var experiment = crowded(layout, conditions: conditions), dice = Dice { state: seed }
  for turn in 0..12 {
    before = copy experiment.dish
    rooms = rooms_of(before.walls)
    aim = Point.near(before.cells[dice.below(before.cells.size)].place.point())
    change = match turn % 6 {
      4 => Edit.cells(aim)
      5 => Edit.wait
      else => random_stroke(experiment, edit dice)
    }

    apply(edit experiment, change)
    after = experiment.dish
    landed = if change is :cells(_) and before.walls.is_open(Place.near(aim.on_dish()).tile()) {
      100
    } else {
      0
    }

    expect after.cells.size == before.cells.size + landed
    for i, cell in after.cells {
      from = before.cells.get(i)?.place else Place.near(aim.on_dish())
      expect rooms[cell.place.tile()] == rooms[from.tile()]
    }

    if change is :reservoir(_) {
      expect after.attractant.levels == before.attractant.levels
      expect after.attractant.poured - before.attractant.poured
        == after.attractant.stocks.sum() - before.attractant.stocks.sum()
    } else {
      expect units_by_room(after, rooms) == units_by_room(before, rooms)
    }
  }
}
