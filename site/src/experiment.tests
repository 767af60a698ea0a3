// How a crowd behaves in a run, under each of the conditions.
import math { tau }
import shading { vec2 }
import ./bench { released, run }
import ./mazes/layout { Layout }
import ./mazes/maze { disk }
import ./mazes/trials
import ./rules/conditions { Appetite, Spread }
import ./rules/dice { Dice }
import ./rules/dish { Cell }
import ./rules/grid { tile_count }
import ./rules/mind { Mind }
import ./report { Report }

const crowd_size = 6000

test "nothing happens until the cells are released" {
  var experiment = Experiment(trials.mirage(), 1)
  run(edit experiment, 1)
  report = Report.of(experiment)
  expect report.seconds == 0 and report.fates.cell_count() == 0 and report.labels.is_empty()
  expect report.ledger.consumed == 0
}

test "the crowd passes a shallow dead end by, and is fooled by a deep one" {
  set_time_limit(2m)
  report = Report.of(released(trials.doorways(), seconds: 10))
  [shallow, middling, deep, ..] = report.labels.map(label => label.fooled) else panic("too few")
  expect shallow < crowd_size / 50 and middling > 3 * shallow and deep > 2 * middling
}

// Releases the crowd down a passage that runs one `way`, and forks into two arms that are mirror
// images. Each turns aside by `bend`. Returns what percentage of the cells in them took the first.
fn share_at_a_fork(
  way: Vec2,
  bend: F32,
  radius: F32,
  seed: u32,
  conditions: Conditions = Conditions {},
) -> Int {
  fork = vec2(104.5, 64.5)
  var maze = Maze.solid(fork - way * 25)
  maze.carve_path([maze.start, fork], radius)
  for turn in [bend, -bend] {
    maze.carve_path([fork, fork + way.rotate(direction(turn)) * 55], radius)
  }

  var experiment = Experiment(maze, seed, conditions: conditions)
  experiment.release()
  run(edit experiment, 6)
  aside = experiment.dish.cells.map(cell => (cell.place.point() - fork).dot(way.perpendicular()))
  100 * aside.count(far => far > radius) / aside.count(far => far.abs() > radius)
}

test "a front divides evenly at a slanting T" {
  set_time_limit(2m)
  expect 45 <= share_at_a_fork(vec2(-1, -1).normalize_or_zero(), tau / 4, 4.2, 1) < 55
}

// The tiles are only the same on both sides of a passage that runs straight or at 45 degrees.
test "a front divides evenly between any two arms that are alike, whichever way they face" {
  set_time_limit(5m)
  seed = u32(each(0..24))
  var dice = Dice { state: seed }
  way = direction(F32(seed) * tau / 8)
  expect 45 <= share_at_a_fork(way, 0.6 + 1.2 * dice.roll(), 3 + 2 * dice.roll(), seed) < 55
}

test "a front divides evenly at a slanting T, whatever the appetite and the spread" {
  set_time_limit(5m)
  conditions = Conditions {
    appetite: each(Appetite.quarter, :normal, :fourfold),
    spread: each(Spread.all),
  }

  way = vec2(-1, -1).normalize_or_zero()
  expect 45 <= share_at_a_fork(way, tau / 4, 4.2, 1, conditions: conditions) < 55
}

test "each condition changes how many get through Doorways in 40 seconds" {
  set_time_limit(5m)
  (conditions, fewest, most) = each(
    (Conditions {}, 37, 42),
    (Conditions { spread: :double }, 65, 73),
    (Conditions { spread: :quarter }, 14, 20),
    (Conditions { appetite: :quarter }, 90, 100),
    (Conditions { appetite: :fourfold }, 16, 22),
    (Conditions { crowd: :medium }, 85, 93),
  )
  report = Report.of(released(trials.doorways(), seconds: 40, conditions: conditions))
  expect fewest * report.fates.cell_count()
    < 100 * report.fates.count_of(:arrived)
    <= most * report.fates.cell_count()
  if conditions.spread is :double { expect report.labels[0].fooled < 30 }
  if conditions.spread is :quarter { expect report.labels[0].fooled > 1000 }
}

fn Experiment.count_beyond(self, column: F32) -> Size {
  @dish.cells.count(cell => cell.place.point().x > column)
}

test "cells with no appetite leave the maze even, but follow a slope that's dug for them" {
  set_time_limit(2m)
  var experiment = Experiment(trials.doorways(), 1, conditions: Conditions { appetite: :zero })
  fresh = copy experiment.dish.attractant
  experiment.release()
  experiment.drop_cells(vec2(20, 64), 1000)
  run(edit experiment, 3)
  expect experiment.dish.attractant == fresh
    and Report.of(experiment).fates.count_of(:straggling) == 7000

  // Newly dug ground is empty, so the slope leads away from it, along the corridor.
  var undug = copy experiment
  experiment.dig(disk(vec2(10, 40), 20))
  run(edit experiment, 4)
  run(edit undug, 4)
  expect experiment.count_beyond(28) > 3 * undug.count_beyond(28) > 0
  expect Report.of(experiment).ledger.consumed == 0
}

test "conditions can be chosen until there are cells, and Release sets down the chosen crowd" {
  (conditions, cells) =
    each((Conditions { crowd: :small }, 500), (Conditions { crowd: :medium }, 2000))
  var experiment = Experiment(trials.doorways(), 1)
  experiment.set_conditions(conditions)
  experiment.release()
  experiment.set_conditions(Conditions {})
  expect experiment.conditions == conditions and experiment.dish.cells.size == cells
}

test "a front that has met no junction has still left stragglers" {
  set_time_limit(2m)
  var maze = trials.solid_block()
  maze.carve_path([maze.start, vec2(184, 64)], 4.4)
  report = Report.of(released(maze, seconds: 13))
  expect crowd_size / 50 < report.fates.count_of(:straggling) < crowd_size / 4
}

test "a great hall fools most of the crowd, and the rest reach the reservoir" {
  set_time_limit(2m)
  report = Report.of(released(trials.mirage(), seconds: 40))
  expect report.labels.size == 1 and report.labels[0].fooled > crowd_size / 2
  expect report.fates.count_of(:arrived) > crowd_size / 4 and report.fates.count_of(:straggling) > 0
  expect report.fates.cell_count() == crowd_size and report.seconds == 40
}

test "the magnifier moves to a climbing cell, unless a person has picked one" {
  var experiment = released(trials.doorways(), seconds: 9)
  followed = experiment.spotlight.position
  expect experiment.census.fate_of(followed, experiment.dish.cells[followed]) is :climbing

  experiment.follow_cell(vec2(4, 64))
  straggler = experiment.spotlight.position
  expect experiment.dish.cells[straggler].place.point().x < 10
  run(edit experiment, 3)
  expect experiment.spotlight.position == straggler
}

// ## For other files' tests

// These have to be here, since they reach inside an experiment.

// A run in which cells have climbed from the start to all over the maze. A real one takes too long
// to repeat for every input.
pub fn crowded(layout: Layout, conditions: Conditions = Conditions {}) -> Experiment {
  var experiment = Experiment(layout.build(1), 1, conditions: conditions)
  for tile in 0..tile_count by 11 { experiment.dish.add_cell(Place.near(center_of(tile))) }
  experiment.census.note_placed(experiment.dish.cells, experiment.maze)
  climb_from_the_start(edit experiment)
  experiment
}

pub fn climb_from_the_start(edit experiment: Experiment) {
  mind = Mind { heading: vec2(1, 0), arousal: 1 }
  (cells, start) = (experiment.dish.cells, Place.near(experiment.maze.start))
  experiment.census.observe(cells.map(_ => Cell { place: start, mind }), experiment.maze)
  experiment.census.observe(cells.map(cell => Cell { ..cell, mind }), experiment.maze)
}
