// What Undo does to the maze, the cells, the attractant and the dead ends.
import shading { vec2 }
import ./bench {
  count_coral, draw, draw_noted, drawn_on, is_hatched, released, run, score_at, scores_by_tile,
  scores_of, square_room,
}
import ./edits { apply, apply_noted, random_stroke }
import ./experiment { Experiment, Snapshot, climb_from_the_start, crowded }
import ./history { History }
import ./mazes/layout { Layout }
import ./mazes/maze { Stroke, center_of, disk }
import ./mazes/trials
import ./report { Report }
import ./rules/attractant { reservoir_depth }
import ./rules/dice { Dice }
import ./rules/grid { Tile, tile_count }
import ./rules/place { Place }
import ./rules/rooms { rooms_of }
import ./rules/walls { Walls }
import ./survey/atlas { Atlas }
import ./tools { Tool }

// ## The maze and its attractant

test "until there are cells, going back leaves the experiment exactly as it was" (
  layout: Layout,
  seed: u32,
) {
  set_time_limit(2m)
  var experiment = Experiment(layout.build(1), 1), dice = Dice { state: seed }
  crowd = crowded(layout)
  for _ in 0..3 {
    before = copy experiment
    change = random_stroke(crowd, edit dice)
    apply(edit experiment, change)
    experiment.resurvey()
    var undone = copy experiment
    undone.go_back_to(before.snapshot())
    expect undone == before
  }
}

test "going back during a run keeps each cell and unit, and leaves no pocket that has a way out" (
  layout: Layout,
  seed: u32,
) {
  set_time_limit(2m)
  var experiment = crowded(layout), dice = Dice { state: seed }, snapshots = List<Snapshot>()
  for _ in 0..6 {
    snapshots.push(experiment.snapshot())
    apply(edit experiment, random_stroke(experiment, edit dice))
    experiment.resurvey()
    for _ in 0..300 { experiment.drop_cells(center_of(dice.below(tile_count)), 1) }
    experiment.step()
  }

  for snapshot in reverse snapshots {
    (before, earlier) = (copy experiment.dish, snapshot.maze)
    experiment.go_back_to(snapshot)
    (after, rooms) = (experiment.dish, rooms_of(before.walls))
    expect after.attractant == before.attractant and after.cells.size == before.cells.size
    expect experiment.maze.pool == earlier.pool and experiment.maze.walls() == after.walls
    for i, cell in before.cells {
      expect rooms[after.cells[i].place.tile()] == rooms[cell.place.tile()]
      expect after.cells[i] == cell or earlier.is_wall(cell.place.tile())
    }

    for tile in 0..tile_count {
      if after.walls.is_open(tile) != earlier.is_wall(tile) { continue }
      expect after.cells.any(cell => cell.place.tile() == tile)
      expect every other in 0..tile_count {
        other == tile or rooms[other] != rooms[tile] or not after.walls.is_open(other)
      }
    }
  }
}

test "going back doesn't move the start, or wall it over" {
  var experiment = Experiment(trials.doorways(), 1)
  fresh = copy experiment.maze
  (start, left_open) = each((vec2(20, 64), 0), (vec2(20, 20), 52))
  experiment.dig(Stroke { from: vec2(20, 64), to: vec2(20, 10), radius: 4.2 })
  experiment.drop_cells(start, 1000)
  if each(false, true) { experiment = Experiment(experiment.maze, 2) }
  experiment.go_back_to(Snapshot { maze: fresh })
  expect experiment.maze.start == start and experiment.dish.walls.is_open(Place.near(start).tile())
  expect Report.of(experiment).has_way_out == (left_open == 0)
  expect List
      .filled_by(tile_count, tile => tile)
      .count(tile => experiment.maze.is_wall(tile) != fresh.is_wall(tile))
    == left_open
}

test "a reservoir that's taken back during a run feeds no more, and keeps what it held" {
  var plain = released(trials.mirage())
  var undone = copy plain
  slip = disk(vec2(14, 68), 1)
  undone.pour_reservoir(slip)
  undone.go_back_to(plain.snapshot())
  run(edit plain, 1)
  run(edit undone, 1)
  expect undone.dish.attractant.levels == plain.dish.attractant.levels
  (with_slip, without) = (Report.of(undone), Report.of(plain))
  expect with_slip.fates == without.fates
  expect with_slip.ledger.in_reservoirs == without.ledger.in_reservoirs + 4 * reservoir_depth

  // Pouring it again takes nothing more from the bottle.
  undone.pour_reservoir(slip)
  run(edit undone, 1)
  ledger = Report.of(undone).ledger
  expect ledger.poured == with_slip.ledger.poured
  expect ledger.in_reservoirs < with_slip.ledger.in_reservoirs
}

test "a reservoir that was only topped up stays so, and goes on feeding the maze" {
  set_time_limit(2m)
  var experiment = released(trials.doorways(), seconds: 25), history = History()
  before = Report.of(experiment).ledger
  draw_noted(edit experiment, edit history, :reservoir, [(192, 64)])
  topped_up = Report.of(experiment).ledger
  expect topped_up.in_reservoirs > before.in_reservoirs

  history.undo(edit experiment)
  expect Report.of(experiment).ledger == topped_up

  run(edit experiment, 1)
  expect Report.of(experiment).ledger.in_reservoirs < topped_up.in_reservoirs
}

test "a reservoir comes back from under a wall with what it had in this run" {
  var experiment = Experiment(trials.doorways(), 1)
  (fresh, tile) = (copy experiment.maze, grid.tile_at(192, 64))
  is_walled_first = each(false, true)
  if not is_walled_first { experiment.release() }
  experiment.build_wall(disk(vec2(192, 64), 1.8))
  if is_walled_first { experiment.release() }
  experiment.go_back_to(Snapshot { maze: fresh })
  expect experiment.maze == fresh and not experiment.dish.is_capped[tile]
  expect experiment.dish.attractant.stocks[tile]
    == if is_walled_first { 0 } else { reservoir_depth }
}

// ## The cells

// The ground that stays open which can be got to from a tile, over nothing but what's being filled
// in, and how many steps that takes.
fn landings_from(first: Tile, before: Walls, after: Walls) -> List<(Int, Int)> {
  var landings = List<(Int, Int)>(), seen = Set<Int>(), waiting = Deque<(Int, Int)>()
  waiting.push_back((first, 0))
  while waiting.pop_front() is some((tile, steps)) {
    if seen.has(tile) or not before.is_open(tile) { continue }
    seen.add(tile)
    if after.is_open(tile) {
      landings.push((tile, steps))
      continue
    }

    for next in [tile - 1, tile + 1, tile - grid.columns, tile + grid.columns] {
      waiting.push_back((next, steps + 1))
    }
  }

  landings
}

test "a cell is swept to the nearest ground that's joined to the start, or else to the nearest" (
  layout: Layout,
  seed: u32,
) {
  set_time_limit(5m)
  var experiment = crowded(layout), dice = Dice { state: seed }
  for _ in 0..4 { apply(edit experiment, random_stroke(experiment, edit dice)) }
  snapshot = experiment.snapshot()
  ends = List.filled_by(2, _ => experiment.dish.cells[dice.below(experiment.dish.cells.size)].place)
  passage = Stroke { from: ends[0].point(), to: ends[1].point(), radius: 4.2 }
  experiment.dig(passage)
  first = experiment.dish.cells.size
  for k in 0..8 {
    experiment.drop_cells(passage.from.mix(passage.to, F32(k) / 8), 1)
  }

  (before, after) = (copy experiment.dish, snapshot.maze.walls())
  experiment.go_back_to(snapshot)

  rooms = rooms_of(after)
  home = rooms[Place.near(experiment.maze.start).tile()]
  for i in first..before.cells.size {
    (from, to) = (before.cells[i].place.tile(), experiment.dish.cells[i].place.tile())
    landings = landings_from(from, before.walls, after)
    joined = landings.filter(landing => rooms[landing.0] == home)
    choices = if joined.is_empty() { landings } else { joined }
    expect choices.has((to, choices[0].1))
  }
}

// In the Solid block, the start's room ends at column 26, and the reservoir's begins at 171.5.
fn Experiment.count_in_columns(self, from: F32, to: F32) -> Size {
  @dish.cells.count(cell => from <= cell.place.point().x < to)
}

fn block_after_a_passage(edit history: History, seconds: Size) -> Experiment {
  var experiment = Experiment(trials.solid_block(), 1)
  draw_noted(edit experiment, edit history, :dig, [(20, 64), (184, 64)])
  experiment.release()
  run(edit experiment, seconds)
  experiment
}

test "Undo doesn't carry a crowd to a reservoir that can't be reached" {
  set_time_limit(5m)
  var history = History(), experiment = block_after_a_passage(edit history, 10)
  history.undo(edit experiment)
  expect experiment.count_in_columns(0, 26) == 6000

  run(edit experiment, 20)
  expect Report.of(experiment).fates.count_of(:arrived) == 0
}

test "when a passage is undone, cells in the reservoir's room stay there, and the rest go back" {
  set_time_limit(5m)
  var history = History(), experiment = block_after_a_passage(edit history, 20)
  block = trials.solid_block()
  in_the_room = experiment.dish.cells.count(
    cell => cell.place.point().x > 100 and not block.is_wall(cell.place.tile())
  )
  history.undo(edit experiment)
  expect 1000 < in_the_room < 5900 and experiment.count_in_columns(171, 208) == in_the_room
  expect experiment.count_in_columns(0, 26) == 6000 - in_the_room
}

test "cells that are swept into a dead end aren't fooled by it" {
  set_time_limit(2m)
  var experiment = Experiment(trials.doorways(), 1)
  fresh = experiment.snapshot()
  draw(edit experiment, :dig, [(10, 64), (10, 20)])
  draw(edit experiment, :dig, [(10, 20), (72, 32)])
  experiment.release()
  run(edit experiment, 6)
  experiment.go_back_to(fresh)
  expect experiment.dish.cells.count(cell => cell.place.point().y < 40) > 500
  experiment.step()
  expect count_coral(experiment, in_rows: (0, 40)) == 0
}

test "a cell that's dropped in a reservoir stays gold when that's undone, at once or later" {
  var experiment = released(trials.doorways()), history = History()
  draw_noted(edit experiment, edit history, :reservoir, [(152, 98)])
  draw(edit experiment, :pipette, [(152, 98)])
  if each(false, true) { experiment.step() }
  history.undo(edit experiment)
  expect Report.of(experiment).fates.count_of(:arrived) == 1000
}

// ## The dead ends, before another step

test "a stroke that's taken back at once leaves the labels, their hatching and the fates alone" {
  set_time_limit(2m)
  var experiment = released(trials.doorways(), seconds: 20)
  (snapshot, before) = (experiment.snapshot(), Report.of(experiment))
  for (tool, from, to) in [
    (Tool.dig, vec2(72, 32), vec2(122, 36)),
    (Tool.dig, vec2(20, 64), vec2(20, 120)),
    (Tool.reservoir, vec2(94, 118), vec2(94, 118)),
    (Tool.wall, vec2(170, 55), vec2(170, 73)),
  ] {
    draw(edit experiment, tool, [(from.x, from.y), (to.x, to.y)])
    expect Report.of(experiment) != before

    experiment.go_back_to(snapshot)
    after = Report.of(experiment)
    expect after.labels == before.labels and after.hatching == before.hatching
    expect after.fates == before.fates and after.has_way_out
  }
}

test "strokes that are undone before a step leave the dead ends and their scores as they were" (
  layout: Layout,
  seed: u32,
) {
  set_time_limit(5m)
  var experiment = crowded(layout), dice = Dice { state: seed }, history = History()
  apply_noted(edit experiment, edit history, random_stroke(experiment, edit dice))
  climb_from_the_start(edit experiment)
  var befores = List<Experiment>()
  for _ in 0..3 {
    befores.push(experiment)
    apply_noted(edit experiment, edit history, random_stroke(experiment, edit dice))
  }

  for before in reverse befores {
    history.undo(edit experiment)
    expect experiment.census.atlas.dead_ends == before.census.atlas.dead_ends
    expect scores_by_tile(experiment) == scores_by_tile(before)
  }
}

test "a stroke from before the run that's undone before a step leaves a fresh maze's dead ends" (
  layout: Layout,
  seed: u32,
) {
  set_time_limit(5m)
  var experiment = Experiment(layout.build(1), 1), dice = Dice { state: seed }, history = History()
  before = copy experiment.census.atlas
  apply_noted(edit experiment, edit history, random_stroke(crowded(layout), edit dice))
  experiment.drop_cells(experiment.maze.start, 10)
  history.undo(edit experiment)
  expect experiment.census.atlas.dead_ends == before.dead_ends
}

// Doorways, with a second door in its fifth room, just after the cells have landed.
fn two_doors() -> Experiment {
  released(drawn_on(trials.doorways(), :dig, [[(109, 64), (109, 44)]]))
}

const beside_the_room: List<(F32, F32)> = [(121, 54), (121, 72)]
const into_the_room: List<(F32, F32)> = [(126, 20), (116, 25)]

test "a stroke that's undone at once leaves a room with two doors no label" {
  set_time_limit(5m)
  var control = two_doors()
  run(edit control, 30)
  expected = Report.of(control)
  expect expected.labels.size == 5

  for (tool, places) in [(Tool.wall, beside_the_room), (Tool.dig, into_the_room)] {
    var experiment = two_doors(), history = History()
    draw_noted(edit experiment, edit history, tool, places)
    history.undo(edit experiment)
    run(edit experiment, 30)
    report = Report.of(experiment)
    expect report.labels == expected.labels and report.hatching == expected.hatching
    expect report.fates == expected.fates
  }
}

test "undoing a reservoir at once, or a wall after a second, leaves a room with two doors no label" {
  set_time_limit(5m)
  var experiment = two_doors(), history = History()
  if each(false, true) {
    draw_noted(edit experiment, edit history, :reservoir, [(120, 56)])
  } else {
    run(edit experiment, 1)
    draw_noted(edit experiment, edit history, :wall, beside_the_room)
    run(edit experiment, 1)
  }

  history.undo(edit experiment)
  run(edit experiment, 30 - experiment.seconds())
  expect scores_of(experiment).size == 5
}

// ## The dead ends, later or at any time

test "a wall that's undone later leaves the dead ends as they were, whenever it was drawn" (
  layout: Layout,
  seed: u32,
  is_before_the_run: Bool,
) {
  set_time_limit(5m)
  var experiment = Experiment(layout.build(1), 1), dice = Dice { state: seed }, history = History()
  crowd = crowded(layout)
  if not is_before_the_run { experiment.drop_cells(experiment.maze.start, 10) }
  var walled = List<Atlas?>()
  for _ in 0..4 {
    change = random_stroke(crowd, edit dice)
    walled.push(if change is :wall(_, _) { experiment.census.atlas } else { none })
    apply_noted(edit experiment, edit history, change)
    experiment.step()
  }

  experiment.drop_cells(experiment.maze.start, 10)
  while walled.pop() is some(some(before)) {
    experiment.step()
    history.undo(edit experiment)
    expect experiment.census.atlas.dead_ends == before.dead_ends
  }
}

test "a room that was walled in and then dug into goes with its walls" {
  set_time_limit(2m)
  var experiment = released(trials.open_dish()), history = History()
  draw_noted(edit experiment, edit history, :wall, square_room + [square_room[0]])
  draw_noted(edit experiment, edit history, :dig, [(86, 64), (94, 64)])
  run(edit experiment, 6)
  history.undo(edit experiment)
  expect score_at(experiment, 120, 64) > 100

  history.undo(edit experiment)
  expect experiment.census.atlas.dead_ends.is_empty() and count_coral(experiment) == 0
}

test "undoing a Dig at once and then an older Wall brings back the hatching from before each" {
  set_time_limit(2m)
  var experiment = released(trials.delta(), seconds: 9), history = History()
  before_the_wall = Report.of(experiment)
  draw_noted(edit experiment, edit history, :wall, [(160, 50), (160, 62)])
  run(edit experiment, 1)
  (before_the_dig, scores) = (Report.of(experiment), scores_of(experiment))
  draw_noted(edit experiment, edit history, :dig, [(189, 19), (189, 49)])
  expect before_the_wall.hatching != before_the_dig.hatching
  expect Report.of(experiment).hatching != before_the_dig.hatching

  history.undo(edit experiment)
  expect Report.of(experiment).labels == before_the_dig.labels
  expect Report.of(experiment).hatching == before_the_dig.hatching

  history.undo(edit experiment)
  expect Report.of(experiment).hatching == before_the_wall.hatching
  expect scores.size == 2 and scores_of(experiment) == scores
}

test "a slip that made a dead end leaves no label, even after a try at mending it with a wall" {
  var experiment = released(trials.doorways())
  fresh = experiment.snapshot()
  draw(edit experiment, :dig, [(104, 64), (104, 10)])
  dug = experiment.snapshot()
  draw(edit experiment, :wall, [(96, 56), (112, 56)])
  if each(false, true) { experiment.step() }
  experiment.go_back_to(dug)
  expect scores_of(experiment) == [0]

  experiment.go_back_to(fresh)
  expect scores_of(experiment).is_empty() and Report.of(experiment).hatching.path() == ""

  draw(edit experiment, :dig, [(104, 64), (104, 10)])
  expect scores_of(experiment) == [0]
}

test "a label that reads 0 over a dead end that was walled up outlasts the undoing of other strokes" {
  var experiment = released(trials.doorways())
  draw(edit experiment, :dig, [(104, 64), (104, 10)])
  for x in [101, 104, 107] { draw(edit experiment, :wall, [(F32(x), 58), (F32(x), 4)]) }
  walled = experiment.snapshot()
  draw(edit experiment, :wall, [(170, 64)])
  if each(false, true) { experiment.step() }
  experiment.go_back_to(walled)
  expect scores_of(experiment) == [0]
}

test "a dead end that's taken back keeps its score, and its cells are swept out at once" {
  set_time_limit(2m)
  var experiment = Experiment(trials.solid_block(), 1)
  block = experiment.snapshot()
  draw(edit experiment, :dig, [(20, 64), (184, 64)])
  corridor = experiment.snapshot()
  draw(edit experiment, :dig, [(40, 64), (40, 10)])
  experiment.release()
  run(edit experiment, 6)
  labels = scores_of(experiment)
  expect labels.size == 1 and count_coral(experiment) > 500

  experiment.go_back_to(corridor)
  expect experiment.maze == corridor.maze
  expect scores_of(experiment) == labels and count_coral(experiment) == 0

  experiment.go_back_to(block)
  expect experiment.maze == block.maze
  expect scores_of(experiment) == labels and not Report.of(experiment).has_way_out
}

test "a passage that's filled in later keeps its label, its score and its hatching" {
  set_time_limit(5m)
  var experiment = Experiment(trials.solid_block(), 1), history = History()
  draw_noted(edit experiment, edit history, :dig, [(20, 64), (184, 64)])
  draw_noted(edit experiment, edit history, :dig, [(50, 64), (50, 7), (150, 7)])
  experiment.release()
  run(edit experiment, 20)
  before = Report.of(experiment)
  history.undo(edit experiment)
  after = Report.of(experiment)
  expect experiment.maze.is_wall(grid.tile_at(100, 7)) and is_hatched(experiment, 100, 7)
  expect after.labels == before.labels and after.hatching == before.hatching
  expect 2700 < scores_of(experiment)[0] < 3300
}

test "a filled passage's label outlasts the undoing of an earlier wall, far from it or near" {
  set_time_limit(2m)
  var experiment = released(trials.doorways()), history = History()
  wall: List<(F32, F32)> = each([(170, 55), (170, 60)], [(27, 66), (27, 70)])
  draw_noted(edit experiment, edit history, :wall, wall)
  draw_noted(edit experiment, edit history, :dig, [(22, 64), (22, 110)])
  run(edit experiment, 4)
  history.undo(edit experiment)
  score = score_at(experiment, 22, 100)
  history.undo(edit experiment)
  expect is_hatched(experiment, 22, 100) and score_at(experiment, 22, 100) == score and score > 0
}
