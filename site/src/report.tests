// What the labels and the figures say when the maze is drawn on during a run.
import shading { vec2 }
import ./experiment { steps_in_a_second }
import ./history { History }
import ./mazes/layout { Layout }
import ./mazes/maze { Maze }
import ./mazes/trials
import ./rules/grid { Column, Row }
import ./tools { Tool }

fn Experiment.run(edit self, seconds: Size) {
  for _ in 0..seconds * steps_in_a_second { @step() }
}

fn paused(take maze: Maze, seconds: Size) -> Experiment {
  var experiment = Experiment(maze, 1)
  experiment.release()
  experiment.run(seconds)
  experiment
}

// Presses, drags and lets go, as the page does.
fn Experiment.draw_through(edit self, tool: Tool, places: [(F32, F32)]) {
  points = places.map(place => vec2(place.0, place.1))
  tool.press(edit self, points[0])
  for k in 1..points.size { tool.drag(edit self, points[k - 1], points[k]) }
  @resurvey()
}

fn Experiment.draw(edit self, tool: Tool, from: (F32, F32), to: (F32, F32)) {
  @draw_through(tool, [from, to])
}

fn Experiment.click(edit self, tool: Tool, at: (F32, F32)) { @draw(tool, at, at) }

// The numbers on the labels, from the left.
fn Experiment.labels(self) -> List<Size> {
  Report.of(self).verdicts.sorted_by(verdict => verdict.at.x).map(verdict => verdict.fooled)
}

fn Experiment.count_coral(self, in_rows: (F32, F32) = (0, 128)) -> Size {
  List.filled_by(@dish.cells.size, i => i).count(i => {
    cell = @dish.cells[i]
    in_rows.0 < cell.place.point().y < in_rows.1 and @census.fate_of(i, cell) is :fooled
  })
}

test "cutting the start off changes nothing but the notice" {
  set_time_limit(2m)
  var experiment = paused(trials.doorways(), 20)
  before = Report.of(experiment)
  expect before.verdicts.size == 6 and before.count_of(:fooled) > 3000

  experiment.draw(:wall, (22, 55), (22, 73))
  cut_off = Report.of(experiment)
  expect cut_off.verdicts == before.verdicts and cut_off.fates == before.fates
  expect not cut_off.has_way_out

  experiment.draw(:dig, (16, 64), (28, 64))
  reopened = Report.of(experiment)
  expect reopened.verdicts == before.verdicts and reopened.fates == before.fates
  expect reopened.has_way_out
}

test "a wall on a label leaves it as it was" {
  set_time_limit(2m)
  var experiment = paused(trials.mirage(), 12)
  before = Report.of(experiment)
  expect before.verdicts.size == 1 and before.verdicts[0].at == vec2(135.5, 38.5)

  experiment.click(:wall, (135.5, 38.5))
  after = Report.of(experiment)
  expect after.verdicts == before.verdicts and after.fates == before.fates
}

test "a sealed dead end keeps its label, and its cells stay coral" {
  set_time_limit(2m)
  var experiment = paused(trials.doorways(), 20)
  (labels, coral) = (experiment.labels(), experiment.count_coral(in_rows: (0, 45)))
  experiment.draw(:wall, (63, 52), (81, 52))
  expect experiment.labels() == labels and experiment.count_coral(in_rows: (0, 45)) == coral

  experiment.draw(:dig, (72, 58), (72, 46))
  expect experiment.labels() == labels and experiment.count_coral(in_rows: (0, 45)) == coral
}

test "dead ends go on counting while the start is cut off" {
  set_time_limit(2m)
  var experiment = paused(trials.doorways(), 5)
  expect Report.of(experiment).verdicts.all(verdict => verdict.at.x < 60)

  experiment.draw(:wall, (22, 55), (22, 73))
  experiment.run(15)
  labels = experiment.labels()
  expect labels.size == 6 and labels[2] > 1000 and labels[3] > 1000
}

test "two dead ends that were dug into a loop get their scores back when a wall parts them" {
  set_time_limit(2m)
  var experiment = paused(trials.doorways(), 20)
  (labels, coral) = (experiment.labels(), experiment.count_coral())
  experiment.draw(:dig, (72, 32), (122, 36))
  expect experiment.labels() == [labels[0], labels[1], labels[3], labels[5]]

  experiment.draw(:wall, (90, 22), (90, 44))
  expect experiment.labels() == labels and experiment.count_coral() == coral
}

test "two dead ends that were joined go back to their own scores" {
  set_time_limit(2m)
  var experiment = paused(trials.doorways(), 20)
  labels = experiment.labels()
  experiment.draw(:wall, (63, 52), (81, 52))
  experiment.draw(:dig, (72, 32), (122, 36))
  [_, _, _, joined, _] = experiment.labels() else panic("not joined")
  expect labels[2] < joined <= labels[2] + labels[4]

  experiment.draw(:dig, (72, 58), (72, 46))
  experiment.draw(:wall, (90, 22), (90, 44))
  expect experiment.labels() == labels
}

test "a score follows its dead end onto newly dug ground" {
  set_time_limit(2m)
  var experiment = paused(trials.doorways(), 10)
  score = experiment.labels()[2]
  experiment.draw(:dig, (72, 32), (72, 10))
  experiment.draw(:dig, (72, 10), (20, 10))
  experiment.click(:reservoir, (72, 30))
  expect experiment.labels().has(score)
}

test "a reservoir takes the label off its own dead end and no other, until it's walled over" {
  set_time_limit(2m)
  var experiment = paused(trials.doorways(), 20)
  labels = experiment.labels()
  experiment.click(:reservoir, (122, 36))
  expect experiment.labels() == labels[..4] + labels[5..]

  for y in 30..=42 by 3 { experiment.draw(:wall, (115, F32(y)), (129, F32(y))) }
  expect experiment.labels() == labels
}

test "when digging splits a dead end, one part keeps its score and no cell in either is forgotten" {
  set_time_limit(2m)
  var maze = trials.solid_block()
  maze.carve_path([maze.start, vec2(184, 64)], 4)
  maze.carve_path([vec2(40, 64), vec2(40, 40)], 4)
  maze.carve_path([vec2(25, 10), vec2(25, 40), vec2(55, 40), vec2(55, 10)], 4)
  var experiment = paused(maze, 10)
  [score] = experiment.labels() else panic("not one dead end")
  coral = experiment.count_coral(in_rows: (0, 25))

  experiment.draw(:dig, (55, 40), (55, 64))
  parts = experiment.labels()
  expect parts.size == 2 and parts.has(score) and parts.all(part => 100 < part <= score)
  expect experiment.count_coral(in_rows: (0, 25)) == coral
}

test "a wall leaves up the label of a dead end that fooled nobody" {
  set_time_limit(2m)
  var maze = trials.solid_block()
  maze.carve_path([maze.start, vec2(184, 64)], 4)
  maze.carve_path([vec2(120, 64), vec2(120, 30), vec2(160, 30), vec2(160, 64)], 4)

  // Newly dug ground is empty, so this is drained from the first.
  var experiment = paused(maze, 0)
  experiment.draw(:dig, (140, 24), (140, 6))
  experiment.draw(:dig, (140, 6), (170, 6))
  expect experiment.labels() == [0]

  // This adds the whole loop to it, which is still full.
  experiment.draw(:wall, (150, 55), (170, 55))
  expect experiment.labels() == [0]
}

test "attractant that's sealed under a wall doesn't keep a drained dead end from its label" {
  set_time_limit(2m)
  var experiment = paused(trials.doorways(), 0)
  for y in [74, 77, 80, 83] { experiment.draw(:wall, (85, F32(y)), (103, F32(y))) }
  expect experiment.labels().is_empty()

  experiment.drop_cells(vec2(94, 102), 1000)
  experiment.run(5)
  expect Report.of(experiment).verdicts.has(Verdict { at: vec2(93.5, 102.5), fooled: 0 })
}

test "a crowd that only passes a dead end's door isn't fooled, where two ways meet at it" {
  set_time_limit(2m)
  var maze = trials.solid_block()
  maze.carve_path([maze.start, vec2(184, 64)], 4.2)
  maze.carve_path([vec2(60, 64), vec2(60, 40), vec2(120, 40), vec2(120, 64)], 4.2)
  maze.carve_path([vec2(120, 40), vec2(120, 10)], 4.2)
  var experiment = Experiment(maze, 1)
  experiment.drop_cells(maze.start, 1)

  // With a wall across its door, no cell can get in.
  experiment.draw(:wall, (110, 34), (130, 34))
  experiment.drop_cells(vec2(100, 40), 3000)
  experiment.run(6)
  expect experiment.census.chart.dead_ends.size == 1 and experiment.labels().sum() == 0
}

test "a maze that's refilled with no way to a reservoir has no dead ends" {
  set_time_limit(2m)
  var experiment = paused(trials.doorways(), 5)
  experiment.draw(:wall, (22, 55), (22, 73))
  experiment = Experiment(experiment.maze, 2)
  expect experiment.labels().is_empty() and not Report.of(experiment).has_way_out

  experiment.release()
  experiment.run(5)
  expect experiment.labels().is_empty() and Report.of(experiment).count_of(:fooled) == 0
}

// Draws a stroke that Undo can take back.
fn History.draw(edit self, edit experiment: Experiment, tool: Tool, places: [(F32, F32)]) {
  @note_press(tool, experiment)
  experiment.draw_through(tool, places)
}

fn Experiment.score_at(self, column: Column, row: Row) -> Size {
  middle = @census.chart.dead_end_at(grid.tile_at(column, row)) else panic("not a dead end")
  @census.count_fooled_by(middle)
}

fn are_within(most: Int, a: Int, b: Int) -> Bool { (a - b).abs() <= most }

test "a wall far ahead of the crowd doesn't count the cells that it shuts in" {
  set_time_limit(5m)
  var walled = paused(trials.delta(), 9), history = History()
  var control = copy walled
  history.draw(edit walled, :wall, [(160, 50), (160, 62)])
  walled.run(1)
  control.run(1)
  for _ in 0..2 {
    expect are_within(50, walled.score_at(189, 19), control.score_at(189, 19))
    expect are_within(50, walled.count_coral(), control.count_coral())
    history.undo(edit walled)
  }

  walled.run(20)
  control.run(20)
  expect are_within(80, walled.score_at(189, 19), control.score_at(189, 19))
}

test "a wall that pushes cells into a dead end doesn't fool them" {
  set_time_limit(2m)
  var walled = paused(trials.mirage(), 4)
  var control = copy walled

  // The front is pouring through the hall's doorway, and this is drawn across it.
  walled.draw(:wall, (38, 62), (62, 62))
  walled.step()
  control.step()
  expect 2000 < walled.score_at(120, 38) <= control.score_at(120, 38)
}

// ## Rooms

fn Experiment.is_hatched(self, column: Column, row: Row) -> Bool {
  @census.chart.dead_ends.any(dead_end => {
    dead_end.tiles.has(grid.tile_at(column, row)) and @census.has_label(dead_end, @dish)
  })
}

fn open_dish_after(walls: [List<(F32, F32)>], seconds: Size) -> Experiment {
  var experiment = Experiment(trials.open_dish(), 1)
  for wall in walls { experiment.draw_through(:wall, wall) }
  experiment.release()
  experiment.run(seconds)
  experiment
}

const square_room: List<(F32, F32)> = [
  (150, 58), (150, 34), (90, 34), (90, 94), (150, 94), (150, 70),
]

const round_room: List<(F32, F32)> = [
  (148, 58), (141, 43), (120, 34), (99, 43), (90, 64), (99, 85), (120, 94), (141, 85), (148, 70),
]

test "a room whose door faces away from the start fools the cells that climb in" {
  set_time_limit(5m)
  (wall, fewest, most) = each((square_room, 900, 1400), (round_room, 650, 1050))
  experiment = open_dish_after([wall], 40)
  labels = experiment.labels()
  expect labels.size == 1 and fewest <= labels[0] <= most and experiment.is_hatched(120, 64)
}

test "a post in its doorway doesn't hide a room" {
  set_time_limit(5m)
  room: List<(F32, F32)> = [(100, 58), (100, 34), (160, 34), (160, 94), (100, 94), (100, 70)]
  labels = open_dish_after([room, [(98, 64)]], 30).labels()
  expect labels.size == 1 and 900 <= labels[0] <= 1500
}

test "a box that stands on a slant is a dead end" {
  set_time_limit(5m)
  labels = open_dish_after([[(109, 96), (161, 66), (141, 32), (89, 62)]], 30).labels()
  expect labels.size == 1 and 450 <= labels[0] <= 800
}

test "a room with two doors is no dead end" {
  set_time_limit(5m)
  upper: List<(F32, F32)> = [(100, 58), (100, 34), (160, 34), (160, 58)]
  lower: List<(F32, F32)> = [(100, 70), (100, 94), (160, 94), (160, 70)]
  experiment = open_dish_after([upper, lower], 40)
  expect experiment.labels().is_empty() and experiment.census.chart.dead_ends.is_empty()
}

const known_scores: List<(Layout, List<Int>)> = [
  (:open_dish, []),
  (:doorways, [81, 562, 1675, 1305, 1096, 1053]),
  (:mirage, [3783]),
  (:delta, [480, 474, 1623, 1314]),
]

test "each ready-made maze has its known scores at 0:40, to within a tenth or 30" {
  set_time_limit(10m)
  (layout, known) = each(known_scores)
  labels = paused(layout.build(1), 40).labels()
  expect labels.size == known.size
  expect every k, score in known { (labels[k] - score).abs() <= max(score / 10, 30) }
}

// ## Going back to an earlier maze

test "a stroke that's taken back at once leaves the labels, their hatching and the fates alone" {
  set_time_limit(2m)
  var experiment = paused(trials.doorways(), 20)
  (snapshot, before) = (experiment.snapshot(), Report.of(experiment))
  for (tool, from, to) in [
    (Tool.dig, vec2(72, 32), vec2(122, 36)),
    (Tool.dig, vec2(20, 64), vec2(20, 120)),
    (Tool.reservoir, vec2(94, 118), vec2(94, 118)),
    (Tool.wall, vec2(170, 55), vec2(170, 73)),
  ] {
    experiment.draw(tool, (from.x, from.y), (to.x, to.y))
    expect Report.of(experiment) != before

    experiment.go_back_to(snapshot)
    after = Report.of(experiment)
    expect after.verdicts == before.verdicts and after.extents == before.extents
    expect after.fates == before.fates and after.has_way_out
  }
}

test "a slip that made a dead end leaves no label, even after a try at mending it with a wall" {
  var experiment = paused(trials.doorways(), 0)
  fresh = experiment.snapshot()
  experiment.draw(:dig, (104, 64), (104, 10))
  dug = experiment.snapshot()
  experiment.draw(:wall, (96, 56), (112, 56))
  if each(false, true) { experiment.step() }
  experiment.go_back_to(dug)
  expect experiment.labels() == [0]

  experiment.go_back_to(fresh)
  expect experiment.labels().is_empty() and Report.of(experiment).extents.path() == ""

  experiment.draw(:dig, (104, 64), (104, 10))
  expect experiment.labels() == [0]
}

test "a label that reads 0 over a dead end that was walled up outlasts the undoing of other strokes" {
  var experiment = paused(trials.doorways(), 0)
  experiment.draw(:dig, (104, 64), (104, 10))
  for x in [101, 104, 107] { experiment.draw(:wall, (F32(x), 58), (F32(x), 4)) }
  walled = experiment.snapshot()
  experiment.click(:wall, (170, 64))
  if each(false, true) { experiment.step() }
  experiment.go_back_to(walled)
  expect experiment.labels() == [0]
}

test "a dead end that's taken back keeps its score, and its cells are swept out at once" {
  set_time_limit(2m)
  var experiment = Experiment(trials.solid_block(), 1)
  block = experiment.snapshot()
  experiment.draw(:dig, (20, 64), (184, 64))
  corridor = experiment.snapshot()
  experiment.draw(:dig, (40, 64), (40, 10))
  experiment.release()
  experiment.run(6)
  labels = experiment.labels()
  expect labels.size == 1 and experiment.count_coral() > 500

  experiment.go_back_to(corridor)
  expect experiment.maze == corridor.maze
  expect experiment.labels() == labels and experiment.count_coral() == 0

  experiment.go_back_to(block)
  expect experiment.maze == block.maze
  expect experiment.labels() == labels and not Report.of(experiment).has_way_out
}

test "cells that are swept into a dead end aren't fooled by it" {
  set_time_limit(2m)
  var experiment = Experiment(trials.doorways(), 1)
  fresh = experiment.snapshot()
  experiment.draw(:dig, (10, 64), (10, 20))
  experiment.draw(:dig, (10, 20), (72, 32))
  experiment.release()
  experiment.run(6)
  experiment.go_back_to(fresh)
  expect experiment.dish.cells.count(cell => cell.place.point().y < 40) > 500
  experiment.step()
  expect experiment.count_coral(in_rows: (0, 40)) == 0
}

// Doorways, with a second door in its fifth room, just after the cells have landed.
fn two_doors() -> Experiment {
  var experiment = Experiment(trials.doorways(), 1)
  experiment.draw(:dig, (109, 64), (109, 44))
  experiment.release()
  experiment
}

const beside_the_room: List<(F32, F32)> = [(121, 54), (121, 72)]
const into_the_room: List<(F32, F32)> = [(126, 20), (116, 25)]

test "a stroke that's undone at once leaves a room with two doors no label" {
  set_time_limit(5m)
  var control = two_doors()
  control.run(30)
  expected = Report.of(control)
  expect expected.verdicts.size == 5

  for (tool, places) in [(Tool.wall, beside_the_room), (Tool.dig, into_the_room)] {
    var experiment = two_doors(), history = History()
    history.draw(edit experiment, tool, places)
    history.undo(edit experiment)
    experiment.run(30)
    report = Report.of(experiment)
    expect report.verdicts == expected.verdicts and report.extents == expected.extents
    expect report.fates == expected.fates
  }
}

test "nor does a reservoir that's undone at once, or a wall that stood for a second" {
  set_time_limit(5m)
  var experiment = two_doors(), history = History()
  if each(false, true) {
    history.draw(edit experiment, :reservoir, [(120, 56)])
  } else {
    experiment.run(1)
    history.draw(edit experiment, :wall, beside_the_room)
    experiment.run(1)
  }

  history.undo(edit experiment)
  experiment.run(30 - experiment.seconds())
  expect experiment.labels().size == 5
}

test "a passage that's filled in later keeps its label, its score and its hatching" {
  set_time_limit(5m)
  var experiment = Experiment(trials.solid_block(), 1), history = History()
  history.draw(edit experiment, :dig, [(20, 64), (184, 64)])
  history.draw(edit experiment, :dig, [(50, 64), (50, 7), (150, 7)])
  experiment.release()
  experiment.run(20)
  before = Report.of(experiment)
  history.undo(edit experiment)
  after = Report.of(experiment)
  expect experiment.maze.is_wall(grid.tile_at(100, 7)) and experiment.is_hatched(100, 7)
  expect after.verdicts == before.verdicts and after.extents == before.extents
  expect 2700 < experiment.labels()[0] < 3300
}

test "that label outlasts the undoing of an earlier wall, whether that's far from it or near" {
  set_time_limit(2m)
  var experiment = paused(trials.doorways(), 0), history = History()
  wall: List<(F32, F32)> = each([(170, 55), (170, 60)], [(27, 66), (27, 70)])
  history.draw(edit experiment, :wall, wall)
  history.draw(edit experiment, :dig, [(22, 64), (22, 110)])
  experiment.run(4)
  history.undo(edit experiment)
  score = experiment.score_at(22, 100)
  history.undo(edit experiment)
  expect experiment.is_hatched(22, 100) and experiment.score_at(22, 100) == score and score > 0
}

test "a room that was walled in and then dug into goes with its walls" {
  set_time_limit(2m)
  var experiment = paused(trials.open_dish(), 0), history = History()
  history.draw(edit experiment, :wall, square_room + [square_room[0]])
  history.draw(edit experiment, :dig, [(86, 64), (94, 64)])
  experiment.run(6)
  history.undo(edit experiment)
  expect experiment.score_at(120, 64) > 100

  history.undo(edit experiment)
  expect experiment.census.chart.dead_ends.is_empty() and experiment.count_coral() == 0
}

test "a cell that's dropped in a reservoir stays gold when that's undone, at once or later" {
  var experiment = paused(trials.doorways(), 0), history = History()
  history.draw(edit experiment, :reservoir, [(152, 98)])
  experiment.click(:pipette, (152, 98))
  if each(false, true) { experiment.step() }
  history.undo(edit experiment)
  expect Report.of(experiment).count_of(:arrived) == 1000
}

// In the Solid block, the start's room ends at column 26, and the reservoir's begins at 171.5.
fn Experiment.count_in_columns(self, from: F32, to: F32) -> Size {
  @dish.cells.count(cell => from <= cell.place.point().x < to)
}

fn block_after_a_passage(edit history: History, seconds: Size) -> Experiment {
  var experiment = Experiment(trials.solid_block(), 1)
  history.draw(edit experiment, :dig, [(20, 64), (184, 64)])
  experiment.release()
  experiment.run(seconds)
  experiment
}

test "Undo doesn't carry a crowd to a reservoir that can't be reached" {
  set_time_limit(5m)
  var history = History(), experiment = block_after_a_passage(edit history, 10)
  history.undo(edit experiment)
  expect experiment.count_in_columns(0, 26) == 6000

  experiment.run(20)
  expect Report.of(experiment).count_of(:arrived) == 0
}

test "cells that had got to that reservoir's room stay there, and the rest go back" {
  set_time_limit(5m)
  var history = History(), experiment = block_after_a_passage(edit history, 20)
  block = trials.solid_block()
  in_the_room = experiment.dish.cells.count(
    cell => cell.place.point().x > 100 and not block.is_wall(cell.place.tile())
  )
  history.undo(edit experiment)
  expect 1000 < in_the_room < 5900 and experiment.count_in_columns(171, 208) == in_the_room
  expect experiment.count_in_columns(0, 26) == 6000 - in_the_room
}
