import math { tau }
import shading { vec2 }
import ./bench { is_coral, released, run, scores_by_tile }
import ./edits { Edit, Point, apply, random_stroke }
import ./mazes/layout { Layout }
import ./mazes/maze { disk }
import ./mazes/trials
import ./rules/attractant { full }
import ./rules/conditions { Appetite, Spread }
import ./rules/dice { Dice }
import ./rules/dish { Cell }
import ./rules/grid { tile_count }
import ./rules/mind { Mind }
import ./rules/rooms { rooms_of }
import ./rules/walls { Walls }
import ./report { Report }
import ./survey/chart { Chart }
import ./survey/slices
import ./survey/survey { Survey }

const crowd_size = 6000

test "nothing happens until the cells are released" {
  var experiment = Experiment(trials.mirage(), 1)
  run(edit experiment, 1)
  report = Report.of(experiment)
  expect report.seconds == 0 and report.cell_count() == 0 and report.verdicts.is_empty()
  expect report.ledger.consumed == 0
}

test "the crowd passes a shallow dead end by, and is fooled by a deep one" {
  set_time_limit(2m)
  report = Report.of(released(trials.doorways(), seconds: 10))
  [shallow, middling, deep, ..] =
    report.verdicts.map(verdict => verdict.fooled) else panic("too few")
  expect shallow < crowd_size / 50 and middling > 3 * shallow and deep > 2 * middling
}

// Releases the crowd down a passage that runs one `way`, and forks into two arms that are mirror
// images. Each turns aside by `bend`. Returns what percentage of the cells in them took the first.
fn share_at_a_fork(
  way: Vec2,
  bend: F32,
  radius: F32,
  seed: u32,
  conditions: Conditions = Conditions {},
) -> Int {
  fork = vec2(104.5, 64.5)
  var maze = Maze.solid(fork - way * 25)
  maze.carve_path([maze.start, fork], radius)
  for turn in [bend, -bend] {
    maze.carve_path([fork, fork + way.rotate(direction(turn)) * 55], radius)
  }

  var experiment = Experiment(maze, seed, conditions: conditions)
  experiment.release()
  run(edit experiment, 6)
  aside = experiment.dish.cells.map(cell => (cell.place.point() - fork).dot(way.perpendicular()))
  100 * aside.count(far => far > radius) / aside.count(far => far.abs() > radius)
}

test "a front divides evenly at a slanting T" {
  set_time_limit(2m)
  expect 45 <= share_at_a_fork(vec2(-1, -1).normalize_or_zero(), tau / 4, 4.2, 1) < 55
}

// The tiles are only the same on both sides of a passage that runs straight or at 45 degrees.
test "a front divides evenly between any two arms that are alike, whichever way they face" {
  set_time_limit(5m)
  seed = u32(each(0..24))
  var dice = Dice { state: seed }
  way = direction(F32(seed) * tau / 8)
  expect 45 <= share_at_a_fork(way, 0.6 + 1.2 * dice.roll(), 3 + 2 * dice.roll(), seed) < 55
}

test "a front divides evenly at a slanting T, whatever the appetite and the spread" {
  set_time_limit(5m)
  conditions = Conditions {
    appetite: each(Appetite.quarter, :normal, :fourfold),
    spread: each(Spread.all),
  }

  way = vec2(-1, -1).normalize_or_zero()
  expect 45 <= share_at_a_fork(way, tau / 4, 4.2, 1, conditions: conditions) < 55
}

test "each condition changes how many get through Doorways in 40 seconds" {
  set_time_limit(5m)
  (conditions, fewest, most) = each(
    (Conditions {}, 37, 42),
    (Conditions { spread: :double }, 65, 73),
    (Conditions { spread: :quarter }, 14, 20),
    (Conditions { appetite: :quarter }, 90, 100),
    (Conditions { appetite: :fourfold }, 16, 22),
    (Conditions { crowd: :medium }, 85, 93),
  )
  report = Report.of(released(trials.doorways(), seconds: 40, conditions: conditions))
  expect fewest * report.cell_count()
    < 100 * report.count_of(:arrived)
    <= most * report.cell_count()
  if conditions.spread is :double { expect report.verdicts[0].fooled < 30 }
  if conditions.spread is :quarter { expect report.verdicts[0].fooled > 1000 }
}

fn Experiment.count_beyond(self, column: F32) -> Size {
  @dish.cells.count(cell => cell.place.point().x > column)
}

test "cells with no appetite leave the maze even, but follow a slope that's dug for them" {
  set_time_limit(2m)
  var experiment = Experiment(trials.doorways(), 1, conditions: Conditions { appetite: :zero })
  fresh = copy experiment.dish.attractant
  experiment.release()
  experiment.drop_cells(vec2(20, 64), 1000)
  run(edit experiment, 3)
  expect experiment.dish.attractant == fresh and Report.of(experiment).count_of(:straggling) == 7000

  // Newly dug ground is empty, so the slope leads away from it, along the corridor.
  var undug = copy experiment
  experiment.dig(disk(vec2(10, 40), 20))
  run(edit experiment, 4)
  run(edit undug, 4)
  expect experiment.count_beyond(28) > 3 * undug.count_beyond(28) > 0
  expect Report.of(experiment).ledger.consumed == 0
}

test "conditions can be chosen until there are cells, and Release sets down the chosen crowd" {
  (conditions, cells) =
    each((Conditions { crowd: :small }, 500), (Conditions { crowd: :medium }, 2000))
  var experiment = Experiment(trials.doorways(), 1)
  experiment.set_conditions(conditions)
  experiment.release()
  experiment.set_conditions(Conditions {})
  expect experiment.conditions == conditions and experiment.dish.cells.size == cells
}

test "a front that has met no junction has still left stragglers" {
  set_time_limit(2m)
  var maze = trials.solid_block()
  maze.carve_path([maze.start, vec2(184, 64)], 4.4)
  report = Report.of(released(maze, seconds: 13))
  expect crowd_size / 50 < report.count_of(:straggling) < crowd_size / 4
}

test "a great hall fools most of the crowd, and the rest reach the reservoir" {
  set_time_limit(2m)
  report = Report.of(released(trials.mirage(), seconds: 40))
  expect report.verdicts.size == 1 and report.verdicts[0].fooled > crowd_size / 2
  expect report.count_of(:arrived) > crowd_size / 4 and report.count_of(:straggling) > 0
  expect report.cell_count() == crowd_size and report.seconds == 40
}

test "the dish takes only so many cells" {
  var experiment = Experiment(trials.mirage(), 1)
  for _ in 0..3 { experiment.release() }
  expect experiment.dish.cells.size == most_cells
}

const across_the_corridor = Stroke { from: vec2(20, 55), to: vec2(20, 80), radius: 1.8 }

test "a drop beside a wall lands whole on its own side, and one on the wall doesn't land" {
  var experiment = Experiment(trials.mirage(), 1)
  experiment.build_wall(across_the_corridor)
  experiment.drop_cells(vec2(20, 68), 1000)
  expect not experiment.has_begun() and experiment.maze.start == vec2(11, 68)

  at = vec2(F32(each(22..28)), 68)
  experiment.drop_cells(at, 1000)
  expect experiment.dish.cells.count(cell => cell.place.point().x >= 22) == 1000
  expect experiment.maze.start == at
}

test "a drop in the open spreads evenly over a disk" {
  var experiment = Experiment(trials.open_dish(), 1)
  experiment.drop_cells(vec2(100.5, 60.5), 1000)
  for (radius, share) in [(1, 63), (2, 250), (4, 1000)] {
    inside = experiment.dish.cells.count(
      cell => (cell.place.point() - vec2(100.5, 60.5)).length() < F32(radius)
    )
    expect (inside - share).abs() <= 1
  }
}

test "a wall that's drawn through the crowd pushes it aside, and then holds it back" {
  var experiment = released(trials.mirage(), seconds: 1)
  expect experiment.dish.cells.count(cell => across_the_corridor.depth_at(cell.place.point()) > 0)
    > 500

  experiment.build_wall(across_the_corridor)
  expect every row in 60..76 { not experiment.dish.walls.is_open(grid.tile_at(20, row)) }
  behind = experiment.dish.cells.count(cell => cell.place.point().x < 20)
  run(edit experiment, 3)
  expect 0 < behind < crowd_size
  expect experiment.dish.cells.count(cell => cell.place.point().x < 20) == behind
}

test "a dead end keeps its score when the maze changes, until it's given a reservoir" {
  var experiment = released(trials.mirage(), seconds: 7)
  before = Report.of(experiment)
  experiment.dig(disk(vec2(15, 15), 4))
  experiment.resurvey()
  after = Report.of(experiment)
  expect before.verdicts.size == 1
    and after.verdicts == before.verdicts
    and after.fates == before.fates

  experiment.pour_reservoir(disk(vec2(190, 38), 4))
  experiment.resurvey()
  expect Report.of(experiment).verdicts.is_empty()
}

// Whether a dig or a reservoir comes within a few tiles.
fn Edit.opens_ground_near(self, tile: Tile) -> Bool {
  (from, to) = match self {
    :dig(from, to) => (from, to)
    :reservoir(at) => (at, at)
    else => return false
  }

  Stroke { from: from.on_dish(), to: to.on_dish(), radius: 15 }.depth_at(center_of(tile)) > 0
}

test "whatever is drawn, the picture's walls are the dish's, and an unused maze is even" (
  changes: [Edit; 6],
) {
  set_time_limit(2m)
  var experiment = Experiment(trials.open_dish(), 1)
  for change in changes { apply(edit experiment, change) }
  experiment.resurvey()
  (plan, dish) = (experiment.maze, experiment.dish)
  expect every tile in 0..tile_count { plan.is_wall(tile) != dish.walls.is_open(tile) }
  expect dish.cells.size % 100 == 0 and Report.of(experiment).cell_count() == dish.cells.size
  expect experiment.has_begun() or every tile in 0..tile_count {
    dish.attractant.levels[tile] == (if plan.is_wall(tile) { 0 } else { full })
  }
}

// A run in which cells have climbed from the start to all over the maze. A real one takes too long
// to repeat for every input.
pub fn crowded(layout: Layout, conditions: Conditions = Conditions {}) -> Experiment {
  var experiment = Experiment(layout.build(1), 1, conditions: conditions)
  for tile in 0..tile_count by 11 { experiment.dish.add_cell(Place.near(center_of(tile))) }
  climb_from_the_start(edit experiment)
  experiment
}

pub fn climb_from_the_start(edit experiment: Experiment) {
  mind = Mind { heading: vec2(1, 0), arousal: 1 }
  (cells, start) = (experiment.dish.cells, Place.near(experiment.maze.start))
  experiment.census.observe(cells.map(_ => Cell { place: start, mind }), experiment.maze)
  experiment.census.observe(cells.map(cell => Cell { ..cell, mind }), experiment.maze)
}

test "no wall costs a dead end its ground or its score, and no stroke costs a far one" (
  layout: Layout,
  seed: u32,
) {
  set_time_limit(2m)
  var experiment = crowded(layout), dice = Dice { state: seed }
  for _ in 0..10 {
    before = copy experiment
    change = random_stroke(experiment, edit dice)
    apply(edit experiment, change)
    experiment.resurvey()
    (scores_before, scores) = (scores_by_tile(before), scores_by_tile(experiment))
    for dead_end in before.census.chart.dead_ends {
      if dead_end.tiles.any(tile => change.opens_ground_near(tile)) { continue }
      expect dead_end.tiles.all(tile => (scores[tile] else -2) >= (scores_before[tile] else 0))
    }

    // A coral cell stays coral for as long as it's in a dead end.
    for i, cell in before.dish.cells {
      if is_coral(before, i) and scores[cell.place.tile()] is not none {
        expect is_coral(experiment, i)
      }
    }

    // Every dead end that a refill would find is kept, and none has a reservoir in it.
    afresh = Survey.of(experiment.maze)
    expect afresh.dead_ends.all(found => found.tiles.all(tile => scores[tile] is not none))
    expect Report.of(experiment).has_way_out == afresh.has_way_out
    expect every tile in 0..tile_count {
      scores[tile] is none
        or experiment.maze.is_wall(tile)
        or not experiment.maze.is_reservoir(tile)
    }

    climb_from_the_start(edit experiment)
  }
}

// Whether a move goes into a dead end. A cell that a stroke has `shut_in` also goes into one when
// it comes to the ground that was a dead end in the chart from `before` that stroke.
fn goes_in(from: Tile, to: Tile, chart: Chart, before: Chart, is_shut_in: Bool) -> Bool {
  chart.dead_end_at(to) is not none
    and (chart.dead_end_at(to) != chart.dead_end_at(from)
      or (is_shut_in and before.dead_end_at(from) is none and before.dead_end_at(to) is not none))
}

test "whatever is drawn among them, cells turn coral by climbing into a dead end, and no other way" {
  set_time_limit(10m)
  layout = each(Layout.delta, :rings, :warren)
  var running = released(layout.build(1), seconds: 12, conditions: Conditions { crowd: :medium })
  var dice = Dice { state: 1 }, most_shut_in = 0
  for _ in 0..40 {
    var experiment = copy running
    apply(edit experiment, random_stroke(running, edit dice))
    experiment.resurvey()
    (before, chart) = (running.census.chart, experiment.census.chart)
    var are_shut_in = List<Bool>()
    for i, cell in running.dish.cells {
      expect is_coral(running, i) or not is_coral(experiment, i)
      are_shut_in.push(before.dead_end_at(cell.place.tile()) is none)
    }

    for _ in 0..12 {
      earlier = copy experiment
      experiment.step()
      for i, cell in experiment.dish.cells {
        from = earlier.dish.cells[i].place.tile()
        if chart.dead_end_at(from) is none { are_shut_in[i] = false }
        if not goes_in(from, cell.place.tile(), chart, before, are_shut_in[i]) {
          expect is_coral(earlier, i) or not is_coral(experiment, i)
        } else if cell.mind.arousal > 0.35 {
          expect experiment.census.fate_of(i, cell) is :fooled | :arrived
        }
      }
    }

    most_shut_in = max(most_shut_in, are_shut_in.count(is_shut_in => is_shut_in))
  }

  // A wall can shut cells in where there are two ways to a reservoir. In the Warren it only pushes.
  expect most_shut_in > 50 or layout is :warren
}

// The units that each room has, or had until they were eaten there.
fn units_by_room(dish: Dish, rooms: [Int]) -> List<Int> {
  var units = List.filled(tile_count, 0)
  for tile, room in rooms {
    units[room] += dish.attractant.levels[tile]
      + dish.attractant.stocks[tile]
      + dish.attractant.eaten[tile]
  }

  units
}

test "no stroke, drop or step takes a cell or a unit of attractant out of its room" (
  layout: Layout,
  seed: u32,
  conditions: Conditions,
) {
  set_time_limit(2m)
  var experiment = crowded(layout, conditions: conditions), dice = Dice { state: seed }
  for turn in 0..12 {
    before = copy experiment.dish
    rooms = rooms_of(before.walls)
    aim = Point.near(before.cells[dice.below(before.cells.size)].place.point())
    change = match turn % 6 {
      4 => Edit.cells(aim)
      5 => Edit.wait
      else => random_stroke(experiment, edit dice)
    }

    apply(edit experiment, change)
    after = experiment.dish
    landed = if change is :cells(_) and before.walls.is_open(Place.near(aim.on_dish()).tile()) {
      100
    } else {
      0
    }

    expect after.cells.size == before.cells.size + landed
    for i, cell in after.cells {
      from = before.cells.get(i)?.place else Place.near(aim.on_dish())
      expect rooms[cell.place.tile()] == rooms[from.tile()]
    }

    if change is :reservoir(_) {
      expect after.attractant.levels == before.attractant.levels
      expect after.attractant.poured - before.attractant.poured
        == after.attractant.stocks.sum() - before.attractant.stocks.sum()
    } else {
      expect units_by_room(after, rooms) == units_by_room(before, rooms)
    }
  }
}

// The claims would allow a wall with holes in it, or no wall at all.
test "a wall that's dragged through a crowd leaves nothing open but the start and sealed pockets" (
  layout: Layout,
  seed: u32,
) {
  set_time_limit(2m)
  var experiment = crowded(layout), dice = Dice { state: seed }
  var from = experiment.dish.cells[dice.below(experiment.dish.cells.size)].place.point()
  for _ in 0..20 {
    stroke = Stroke {
      from,
      to: from + direction(dice.roll() * tau) * (dice.roll() * 8),
      radius: 1.8,
    }

    experiment.build_wall(stroke)
    walls = experiment.dish.walls
    for tile in 0..tile_count {
      if not walls.is_open(tile) or stroke.depth_at(center_of(tile)) <= 0 { continue }
      if (center_of(tile) - experiment.maze.start).length() < 4 { continue }
      expect Side.all.all(side => walls.open_beside(tile, side) is none)
      expect experiment.dish.cells.any(cell => cell.place.tile() == tile)
    }

    from = stroke.to
  }
}

test "a wall seals in what's under it until it's dug out, and newly dug ground is empty" {
  var experiment = released(trials.mirage())
  (was_open, was_rock) = (grid.tile_at(20, 68), grid.tile_at(20, 58))
  experiment.build_wall(across_the_corridor)
  run(edit experiment, 2)
  experiment.dig(Stroke { ..across_the_corridor, radius: 4.2 })
  expect experiment.dish.walls.is_open(was_open) and experiment.dish.walls.is_open(was_rock)
  expect experiment.dish.attractant.levels[was_open] == full
  expect experiment.dish.attractant.levels[was_rock] == 0
}

test "a reservoir that's poured during a run adds just its own depth to the total" {
  var experiment = released(trials.mirage())
  before = Report.of(experiment).ledger

  // This covers the middles of twelve tiles, which a second pouring finds full.
  for _ in 0..2 {
    experiment.pour_reservoir(disk(vec2(120, 38), 2))
    expect Report.of(experiment).ledger.poured == before.poured + 12 * reservoir_depth
  }
}

test "no wall can be built on the start" {
  var experiment = Experiment(trials.mirage(), 1)
  if each(false, true) { experiment.drop_cells(experiment.maze.start, 1) }
  experiment.build_wall(disk(experiment.maze.start, 9))
  expect every column in 5..17 {
    experiment.dish.walls.is_open(grid.tile_at(column, 68)) == (7 <= column < 15)
  }
}

// This leaves out walls. One can force the way through a dead end, which still counts as one.
test "digging and reservoirs leave no dead end on the way to a reservoir" (
  layout: Layout,
  seed: u32,
) {
  set_time_limit(2m)
  var experiment = crowded(layout), dice = Dice { state: seed }
  for _ in 0..10 {
    change = random_stroke(experiment, edit dice)
    if change is :wall(_, _) { continue }
    apply(edit experiment, change)
    experiment.resurvey()
    expect experiment.reservoir_tiles_reached(
      tile => experiment.census.chart.dead_end_at(tile) is none
    ) == experiment.reservoir_tiles_reached(_ => true)
  }
}

fn Experiment.reservoir_tiles_reached(self, may_cross: fn(Tile) -> Bool) -> Int {
  walls = Walls.of(tile => @maze.is_wall(tile) or not may_cross(tile))
  reached = slices.cut(walls, Place.near(@maze.start).tile())
  reached.sum(slice => slice.tiles.count(tile => @maze.is_reservoir(tile)))
}

test "the magnifier moves to a climbing cell, unless a person has picked one" {
  var experiment = released(trials.doorways(), seconds: 9)
  followed = experiment.spotlight.position
  expect experiment.census.fate_of(followed, experiment.dish.cells[followed]) is :climbing

  experiment.follow_cell(vec2(4, 64))
  straggler = experiment.spotlight.position
  expect experiment.dish.cells[straggler].place.point().x < 10
  run(edit experiment, 3)
  expect experiment.spotlight.position == straggler
}
