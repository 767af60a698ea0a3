// What strokes during a run do to the dead ends, their scores and their labels.
import shading { vec2 }
import ./bench {
  count_coral, draw, draw_noted, is_coral, released, run, score_at, scores_by_tile, scores_of,
}
import ./edits { Edit, apply, random_stroke }
import ./experiment { Experiment, climb_from_the_start, crowded }
import ./history { History }
import ./mazes/layout { Layout }
import ./mazes/maze { Stroke, center_of, disk }
import ./mazes/trials
import ./report { Report, Label }
import ./rules/conditions { Conditions }
import ./rules/dice { Dice }
import ./rules/grid { Tile, tile_count }
import ./rules/place { Place }
import ./rules/walk { Walk }
import ./rules/walls { Walls }
import ./survey/atlas { Atlas }
import ./survey/survey { Survey }

// ## Walls

test "cutting the start off changes nothing but the notice" {
  set_time_limit(2m)
  var experiment = released(trials.doorways(), seconds: 20)
  before = Report.of(experiment)
  expect before.labels.size == 6 and before.fates.count_of(:fooled) > 3000

  draw(edit experiment, :wall, [(22, 55), (22, 73)])
  walled_off = Report.of(experiment)
  expect walled_off.labels == before.labels and walled_off.fates == before.fates
  expect not walled_off.has_way_out

  draw(edit experiment, :dig, [(16, 64), (28, 64)])
  reopened = Report.of(experiment)
  expect reopened.labels == before.labels and reopened.fates == before.fates
  expect reopened.has_way_out
}

test "a wall on a label leaves it as it was" {
  set_time_limit(2m)
  var experiment = released(trials.mirage(), seconds: 12)
  before = Report.of(experiment)
  expect before.labels.size == 1 and before.labels[0].at == vec2(135.5, 38.5)

  draw(edit experiment, :wall, [(135.5, 38.5)])
  after = Report.of(experiment)
  expect after.labels == before.labels and after.fates == before.fates
}

test "a sealed dead end keeps its label, and its cells stay coral" {
  set_time_limit(2m)
  var experiment = released(trials.doorways(), seconds: 20)
  (labels, coral) = (scores_of(experiment), count_coral(experiment, in_rows: (0, 45)))
  draw(edit experiment, :wall, [(63, 52), (81, 52)])
  expect scores_of(experiment) == labels and count_coral(experiment, in_rows: (0, 45)) == coral

  draw(edit experiment, :dig, [(72, 58), (72, 46)])
  expect scores_of(experiment) == labels and count_coral(experiment, in_rows: (0, 45)) == coral
}

test "dead ends go on counting while the start is cut off" {
  set_time_limit(2m)
  var experiment = released(trials.doorways(), seconds: 5)
  expect Report.of(experiment).labels.all(label => label.at.x < 60)

  draw(edit experiment, :wall, [(22, 55), (22, 73)])
  run(edit experiment, 15)
  labels = scores_of(experiment)
  expect labels.size == 6 and labels[2] > 1000 and labels[3] > 1000
}

test "a wall leaves up the label of a dead end that fooled nobody" {
  set_time_limit(2m)
  var maze = trials.solid_block()
  maze.carve_path([maze.start, vec2(184, 64)], 4)
  maze.carve_path([vec2(120, 64), vec2(120, 30), vec2(160, 30), vec2(160, 64)], 4)

  // Newly dug ground is empty, so this is drained from the first.
  var experiment = released(maze)
  draw(edit experiment, :dig, [(140, 24), (140, 6)])
  draw(edit experiment, :dig, [(140, 6), (170, 6)])
  expect scores_of(experiment) == [0]

  // This adds the whole loop to it, which is still full.
  draw(edit experiment, :wall, [(150, 55), (170, 55)])
  expect scores_of(experiment) == [0]
}

test "attractant that's sealed under a wall doesn't keep a drained dead end from its label" {
  set_time_limit(2m)
  var experiment = released(trials.doorways())
  for y in [74, 77, 80, 83] { draw(edit experiment, :wall, [(85, F32(y)), (103, F32(y))]) }
  expect scores_of(experiment).is_empty()

  experiment.drop_cells(vec2(94, 102), 1000)
  run(edit experiment, 5)
  expect Report.of(experiment).labels.has(Label { at: vec2(93.5, 102.5), fooled: 0 })
}

test "a maze that's refilled with no way to a reservoir has no dead ends" {
  set_time_limit(2m)
  var experiment = released(trials.doorways(), seconds: 5)
  draw(edit experiment, :wall, [(22, 55), (22, 73)])
  experiment = Experiment(experiment.maze, 2)
  expect scores_of(experiment).is_empty() and not Report.of(experiment).has_way_out

  experiment.release()
  run(edit experiment, 5)
  expect scores_of(experiment).is_empty() and Report.of(experiment).fates.count_of(:fooled) == 0
}

// ## Digging and reservoirs

test "a dead end keeps its score when the maze changes, until it's given a reservoir" {
  var experiment = released(trials.mirage(), seconds: 7)
  before = Report.of(experiment)
  experiment.dig(disk(vec2(15, 15), 4))
  experiment.resurvey()
  after = Report.of(experiment)
  expect before.labels.size == 1 and after.labels == before.labels and after.fates == before.fates

  experiment.pour_reservoir(disk(vec2(190, 38), 4))
  experiment.resurvey()
  expect Report.of(experiment).labels.is_empty()
}

test "two dead ends that were dug into a loop get their scores back when a wall parts them" {
  set_time_limit(2m)
  var experiment = released(trials.doorways(), seconds: 20)
  (labels, coral) = (scores_of(experiment), count_coral(experiment))
  draw(edit experiment, :dig, [(72, 32), (122, 36)])
  expect scores_of(experiment) == [labels[0], labels[1], labels[3], labels[5]]

  draw(edit experiment, :wall, [(90, 22), (90, 44)])
  expect scores_of(experiment) == labels and count_coral(experiment) == coral
}

test "two dead ends that were joined go back to their own scores" {
  set_time_limit(2m)
  var experiment = released(trials.doorways(), seconds: 20)
  labels = scores_of(experiment)
  draw(edit experiment, :wall, [(63, 52), (81, 52)])
  draw(edit experiment, :dig, [(72, 32), (122, 36)])
  [_, _, _, joined, _] = scores_of(experiment) else panic("not joined")
  expect labels[2] < joined <= labels[2] + labels[4]

  draw(edit experiment, :dig, [(72, 58), (72, 46)])
  draw(edit experiment, :wall, [(90, 22), (90, 44)])
  expect scores_of(experiment) == labels
}

test "a score follows its dead end onto newly dug ground" {
  set_time_limit(2m)
  var experiment = released(trials.doorways(), seconds: 10)
  score = scores_of(experiment)[2]
  draw(edit experiment, :dig, [(72, 32), (72, 10)])
  draw(edit experiment, :dig, [(72, 10), (20, 10)])
  draw(edit experiment, :reservoir, [(72, 30)])
  expect scores_of(experiment).has(score)
}

test "a reservoir takes the label off its own dead end and no other, until it's walled over" {
  set_time_limit(2m)
  var experiment = released(trials.doorways(), seconds: 20)
  labels = scores_of(experiment)
  draw(edit experiment, :reservoir, [(122, 36)])
  expect scores_of(experiment) == labels[..4] + labels[5..]

  for y in 30..=42 by 3 { draw(edit experiment, :wall, [(115, F32(y)), (129, F32(y))]) }
  expect scores_of(experiment) == labels
}

test "when digging splits a dead end, one part keeps its score and no cell in either is forgotten" {
  set_time_limit(2m)
  var maze = trials.solid_block()
  maze.carve_path([maze.start, vec2(184, 64)], 4)
  maze.carve_path([vec2(40, 64), vec2(40, 40)], 4)
  maze.carve_path([vec2(25, 10), vec2(25, 40), vec2(55, 40), vec2(55, 10)], 4)
  var experiment = released(maze, seconds: 10)
  [score] = scores_of(experiment) else panic("not one dead end")
  coral = count_coral(experiment, in_rows: (0, 25))

  draw(edit experiment, :dig, [(55, 40), (55, 64)])
  parts = scores_of(experiment)
  expect parts.size == 2 and parts.has(score) and parts.all(part => 100 < part <= score)
  expect count_coral(experiment, in_rows: (0, 25)) == coral
}

// ## Which cells are fooled

test "a crowd that only passes a dead end's door isn't fooled, where two ways meet at it" {
  set_time_limit(2m)
  var maze = trials.solid_block()
  maze.carve_path([maze.start, vec2(184, 64)], 4.2)
  maze.carve_path([vec2(60, 64), vec2(60, 40), vec2(120, 40), vec2(120, 64)], 4.2)
  maze.carve_path([vec2(120, 40), vec2(120, 10)], 4.2)
  var experiment = Experiment(maze, 1)
  experiment.drop_cells(maze.start, 1)

  // With a wall across its door, no cell can get in.
  draw(edit experiment, :wall, [(110, 34), (130, 34)])
  experiment.drop_cells(vec2(100, 40), 3000)
  run(edit experiment, 6)
  expect experiment.census.atlas.dead_ends.size == 1 and scores_of(experiment).sum() == 0
}

fn are_within(most: Int, a: Int, b: Int) -> Bool { (a - b).abs() <= most }

test "a wall far ahead of the crowd doesn't count the cells that it shuts in" {
  set_time_limit(5m)
  var walled = released(trials.delta(), seconds: 9), history = History()
  var control = copy walled
  draw_noted(edit walled, edit history, :wall, [(160, 50), (160, 62)])
  run(edit walled, 1)
  run(edit control, 1)
  for _ in 0..2 {
    expect are_within(50, score_at(walled, 189, 19), score_at(control, 189, 19))
    expect are_within(50, count_coral(walled), count_coral(control))
    history.undo(edit walled)
  }

  run(edit walled, 20)
  run(edit control, 20)
  expect are_within(80, score_at(walled, 189, 19), score_at(control, 189, 19))
}

test "a wall that pushes cells into a dead end doesn't fool them" {
  set_time_limit(2m)
  var walled = released(trials.mirage(), seconds: 4)
  var control = copy walled

  // The front is pouring through the hall's doorway, and this is drawn across it.
  draw(edit walled, :wall, [(38, 62), (62, 62)])
  walled.step()
  control.step()
  expect 2000 < score_at(walled, 120, 38) <= score_at(control, 120, 38)
}

// ## Any strokes

// Whether a dig or a reservoir comes within a few tiles.
fn Edit.opens_ground_near(self, tile: Tile) -> Bool {
  (from, to) = match self {
    :dig(from, to) => (from, to)
    :reservoir(at) => (at, at)
    else => return false
  }

  Stroke { from: from.on_dish(), to: to.on_dish(), radius: 15 }.depth_at(center_of(tile)) > 0
}

test "no wall costs a dead end its ground or its score, and no stroke costs a far one" (
  layout: Layout,
  seed: u32,
) {
  set_time_limit(2m)
  var experiment = crowded(layout), dice = Dice { state: seed }
  for _ in 0..10 {
    before = copy experiment
    change = random_stroke(experiment, edit dice)
    apply(edit experiment, change)
    experiment.resurvey()
    (scores_before, scores) = (scores_by_tile(before), scores_by_tile(experiment))
    for dead_end in before.census.atlas.dead_ends {
      if dead_end.tiles.any(tile => change.opens_ground_near(tile)) { continue }
      expect dead_end.tiles.all(tile => (scores[tile] else -2) >= (scores_before[tile] else 0))
    }

    // A coral cell stays coral for as long as it's in a dead end.
    for i, cell in before.dish.cells {
      if is_coral(before, i) and scores[cell.place.tile()] is not none {
        expect is_coral(experiment, i)
      }
    }

    // Every dead end that a refill would find is kept, and none has a reservoir in it.
    afresh = Survey.of(experiment.maze)
    expect afresh.dead_ends.all(found => found.tiles.all(tile => scores[tile] is not none))
    expect Report.of(experiment).has_way_out == afresh.has_way_out
    expect every tile in 0..tile_count {
      scores[tile] is none
        or experiment.maze.is_wall(tile)
        or not experiment.maze.is_reservoir(tile)
    }

    climb_from_the_start(edit experiment)
  }
}

// Whether a move goes into a dead end. A cell that a stroke has `shut_in` also goes into one when
// it comes to the ground that was a dead end in the atlas from `before` that stroke.
fn goes_in(from: Tile, to: Tile, atlas: Atlas, before: Atlas, is_shut_in: Bool) -> Bool {
  atlas.dead_end_at(to) is not none
    and (atlas.dead_end_at(to) != atlas.dead_end_at(from)
      or (is_shut_in and before.dead_end_at(from) is none and before.dead_end_at(to) is not none))
}

test "whatever is drawn among them, cells turn coral by climbing into a dead end, and no other way" {
  set_time_limit(10m)
  layout = each(Layout.delta, :rings, :warren)
  var running = released(layout.build(1), seconds: 12, conditions: Conditions { crowd: :medium })
  var dice = Dice { state: 1 }, most_shut_in = 0
  for _ in 0..40 {
    var experiment = copy running
    apply(edit experiment, random_stroke(running, edit dice))
    experiment.resurvey()
    (before, atlas) = (running.census.atlas, experiment.census.atlas)
    var are_shut_in = List<Bool>()
    for i, cell in running.dish.cells {
      expect is_coral(running, i) or not is_coral(experiment, i)
      are_shut_in.push(before.dead_end_at(cell.place.tile()) is none)
    }

    for _ in 0..12 {
      earlier = copy experiment
      experiment.step()
      for i, cell in experiment.dish.cells {
        from = earlier.dish.cells[i].place.tile()
        if atlas.dead_end_at(from) is none { are_shut_in[i] = false }
        if not goes_in(from, cell.place.tile(), atlas, before, are_shut_in[i]) {
          expect is_coral(earlier, i) or not is_coral(experiment, i)
        } else if cell.mind.arousal > 0.35 {
          expect experiment.census.fate_of(i, cell) is :fooled | :arrived
        }
      }
    }

    most_shut_in = max(most_shut_in, are_shut_in.count(is_shut_in => is_shut_in))
  }

  // A wall can shut cells in where there are two ways to a reservoir. In the Warren it only pushes.
  expect most_shut_in > 50 or layout is :warren
}

// This leaves out walls. One can force the way through a dead end, which still counts as one.
test "digging and reservoirs leave no dead end on the way to a reservoir" (
  layout: Layout,
  seed: u32,
) {
  set_time_limit(2m)
  var experiment = crowded(layout), dice = Dice { state: seed }
  for _ in 0..10 {
    change = random_stroke(experiment, edit dice)
    if change is :wall(_, _) { continue }
    apply(edit experiment, change)
    experiment.resurvey()
    expect experiment.reservoir_tiles_reached(
      tile => experiment.census.atlas.dead_end_at(tile) is none
    ) == experiment.reservoir_tiles_reached(_ => true)
  }
}

fn Experiment.reservoir_tiles_reached(self, may_cross: fn(Tile) -> Bool) -> Int {
  walls = Walls.of(tile => @maze.is_wall(tile) or not may_cross(tile))
  Walk(walls, [Place.near(@maze.start).tile()]).order.count(tile => @maze.is_reservoir(tile))
}
