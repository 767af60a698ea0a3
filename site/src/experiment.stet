// One experiment: a maze as it was drawn, the dish that was filled from it, and the notes on its
// cells.
import shading { Vec2, direction, sqrt }
import ./mazes/maze { Maze }
import ./rules/dish { Dish }
import ./rules/place { Place }
import ./survey/census { Census }

pub const steps_in_a_second = 60

// How many cells are released at the start, and how many the dish has room for.
pub const crowd_size = 6000
pub const most_cells = 10_000

// Turning by this much each time spreads cells evenly around a point.
const golden_angle: F32 = 2.39996

pub type Experiment {
  pub readonly maze: Maze,
  pub readonly dish: Dish,
  pub readonly census: Census,
  pub readonly steps: Size = 0,
}

pub fn Experiment.new(take maze: Maze, seed: u32) -> Experiment {
  Experiment { dish: maze.fill(seed), census: Census(maze), maze }
}

pub fn Experiment.has_begun(self) -> Bool { not @dish.cells.is_empty() }

pub fn Experiment.release(edit self) { @drop_cells(@maze.start, crowd_size, 5) }

fn Experiment.drop_cells(edit self, center: Vec2, count: Size, radius: F32) {
  for k in 0..min(count, most_cells - @dish.cells.size) {
    outward = direction(F32(k) * golden_angle) * (sqrt(F32(k) / F32(count)) * radius)
    @dish.add_cell(Place.near(center + outward))
  }

  @census.observe(@dish.cells, @maze)
}

// The clock starts with the first cell. Until then the maze is even, and nothing would change.
pub fn Experiment.step(edit self) {
  if not @has_begun() { return }
  @dish.step()
  @census.observe(@dish.cells, @maze)
  @steps += 1
}
