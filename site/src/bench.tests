// Ways for tests to run an experiment, draw on it and read it, without a page. Places are in tiles.
import shading { vec2 }
import ./experiment { Experiment, steps_in_a_second }
import ./history { History }
import ./mazes/maze { Maze, center_of }
import ./report { Report }
import ./rules/conditions { Conditions }
import ./rules/grid { Column, Row, tile_count }
import ./tools { Tool }

// ## Running

// A run in this maze, some seconds after Release.
pub fn released(
  take maze: Maze,
  seconds: Size = 0,
  conditions: Conditions = Conditions {},
) -> Experiment {
  var experiment = Experiment(maze, 1, conditions: conditions)
  experiment.release()
  run(edit experiment, seconds)
  experiment
}

pub fn run(edit experiment: Experiment, seconds: Size) {
  for _ in 0..seconds * steps_in_a_second { experiment.step() }
}

// ## Drawing

// Presses a tool at the first place and drags it through the rest, but doesn't let go.
pub fn hold(edit experiment: Experiment, tool: Tool, places: [(F32, F32)]) {
  points = places.map(place => vec2(place.0, place.1))
  tool.press(edit experiment, points[0])
  for k in 1..points.size { tool.drag(edit experiment, points[k - 1], points[k]) }
}

pub fn draw(edit experiment: Experiment, tool: Tool, places: [(F32, F32)]) {
  hold(edit experiment, tool, places)
  experiment.resurvey()
}

// Draws a stroke, and notes its press and its release as the page does, so that it can be undone.
pub fn draw_noted(
  edit experiment: Experiment,
  edit history: History,
  tool: Tool,
  places: [(F32, F32)],
) {
  history.note_press(tool, experiment)
  hold(edit experiment, tool, places)
  history.note_release(experiment)
  experiment.resurvey()
}

// A maze with these strokes drawn on it, before any run.
pub fn drawn_on(take maze: Maze, tool: Tool, strokes: [List<(F32, F32)>]) -> Maze {
  var experiment = Experiment(maze, 1)
  for places in strokes { draw(edit experiment, tool, places) }
  experiment.maze
}

// A wall for the Open dish, whose door faces away from the start.
pub const square_room: List<(F32, F32)> = [
  (150, 58), (150, 34), (90, 34), (90, 94), (150, 94), (150, 70),
]

// ## Reading

// The numbers on the labels, from the left.
pub fn scores_of(experiment: Experiment) -> List<Size> {
  Report.of(experiment).labels.sorted_by(label => label.at.x).map(label => label.fooled)
}

pub fn score_at(experiment: Experiment, column: Column, row: Row) -> Size {
  middle =
    experiment.census.atlas.dead_end_at(grid.tile_at(column, row)) else panic("not a dead end")
  experiment.census.count_fooled_by(middle)
}

// For each tile, the score of the dead end that it's in, or -1 if that has no label yet.
pub fn scores_by_tile(experiment: Experiment) -> List<Int?> {
  var scores: List<Int?> = List.filled(tile_count, none)
  labels = Report.of(experiment).labels
  for dead_end in experiment.census.atlas.dead_ends {
    score = labels.first_where(label => label.at == center_of(dead_end.middle))?.fooled else -1
    for tile in dead_end.tiles { scores[tile] = score }
  }

  scores
}

pub fn is_hatched(experiment: Experiment, column: Column, row: Row) -> Bool {
  experiment.census.atlas.dead_ends.any(dead_end => {
    dead_end.tiles.has(grid.tile_at(column, row))
      and experiment.census.has_label(dead_end, experiment.dish)
  })
}

pub fn is_coral(experiment: Experiment, position: Size) -> Bool {
  experiment.census.fate_of(position, experiment.dish.cells[position]) is :fooled
}

pub fn count_coral(experiment: Experiment, in_rows: (F32, F32) = (0, 128)) -> Size {
  cells = experiment.dish.cells
  List
    .filled_by(cells.size, i => i)
    .count(i => in_rows.0 < cells[i].place.point().y < in_rows.1 and is_coral(experiment, i))
}
