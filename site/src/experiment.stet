// One experiment: a maze as it was drawn, the dish that was filled from it, and the notes on its
// cells.
import shading { Vec2, clamp, direction, sqrt }
import ./mazes/maze { Maze, Stroke, center_of }
import ./rules/attractant { full, reservoir_depth }
import ./rules/conditions { Conditions }
import ./rules/dish { Dish }
import ./rules/grid { Side, Tile, tile_count }
import ./rules/place { Place }
import ./rules/walls { Walls }
import ./survey/census { Census }
import ./survey/spotlight { Spotlight }

part undo

pub const steps_in_a_second = 60

// How many cells the dish has room for.
pub const most_cells = 10_000

// The magnifier stays on a cell for at least this long.
const steps_between_glances = 3 * steps_in_a_second

// Turning by this much each time spreads cells evenly around a point.
const golden_angle: F32 = 2.39996

pub type Experiment {
  pub readonly maze: Maze,
  pub readonly dish: Dish,
  pub readonly census: Census,
  pub readonly conditions: Conditions,
  pub readonly spotlight: Spotlight = Spotlight {},
  pub readonly steps: Size = 0,
  seed: u32,
}
  // The walls that are drawn are the ones that the rules use.
  claim have_the_same_walls(@dish, @maze)
  // There's no slope until there are cells to make one.
  claim if @dish.cells.is_empty() { is_even(@dish) }
  // Nor is there a reservoir under a wall, so filling the dish again leaves the maze as it is.
  claim if @dish.cells.is_empty() { not @maze.has_a_buried_reservoir() }
  // A run has the same conditions throughout, and with no appetite nothing is consumed.
  claim every pub method {
    if old @has_begun() { @conditions == old @conditions }
  }
  claim if @conditions.appetite is :zero or @dish.cells.is_empty() {
    @dish.attractant.eaten.sum() == 0
  }
  // No tool or step loses a cell or takes one through a wall, even a tool that's added later.
  claim every pub method { @dish.keeps_the_cells_of(old @dish) }
  // During a run the same goes for the attractant, which only a reservoir adds to.
  claim every pub method except [pour_reservoir] {
    if old @has_begun() { @dish.keeps_the_attractant_of(old @dish) }
  }
  // A reservoir that was taken back stays capped, until it's poured or put back again.
  claim every pub method except [pour_reservoir, go_back_to] {
    if old @has_begun() { @dish.is_capped == old @dish.is_capped }
  }
  // Only digging or a reservoir can make a dead end forget a cell. Going back to an earlier maze
  // can do the work of either, and has its own claim for when it doesn't.
  claim every pub method except [dig, pour_reservoir, go_back_to] {
    if old @has_begun() and old @is_surveyed_but_for_walls() {
      @census.remembers(old @census) and @is_surveyed_but_for_walls()
    }
  }
  // No stroke or drop fools a cell, and going back has its own claim for that.
  claim every pub method except [step, go_back_to] { @census.fools_no_more_than(old @census) }

// Whether the maze has gained nothing but walls since its dead ends were last found.
pub spec fn Experiment.is_surveyed_but_for_walls(self) -> Bool {
  @census.atlas.is_only_walled_in(@maze)
}

// Whether this has the clock, the conditions, the number of cells and the start of an earlier one.
pub spec fn Experiment.carries_on(self, earlier: Experiment) -> Bool {
  @steps == earlier.steps
    and @conditions == earlier.conditions
    and @dish.cells.size == earlier.dish.cells.size
    and identical(@maze.start, earlier.maze.start)
}

spec fn have_the_same_walls(dish: Dish, maze: Maze) -> Bool {
  every tile: Tile { dish.walls.is_open(tile) != maze.is_wall(tile) }
}

spec fn is_even(dish: Dish) -> Bool {
  every tile: Tile {
    dish.attractant.levels[tile] == (if dish.walls.is_open(tile) { full } else { 0 })
  }
}

pub fn Experiment.new(
  take maze: Maze,
  seed: u32,
  conditions: Conditions = Conditions {},
) -> Experiment {
  claim result.conditions == conditions
  claim result.is_surveyed_but_for_walls() and not result.has_begun()

  dish = maze.fill_afresh(seed)
  Experiment { dish, census: Census(maze), maze, conditions, seed }
}

pub fn Experiment.has_begun(self) -> Bool { not @dish.cells.is_empty() }

// What the run's clock shows.
pub fn Experiment.seconds(self) -> Size { @steps / steps_in_a_second }

// The conditions are locked while the dish has cells.
pub fn Experiment.set_conditions(edit self, conditions: Conditions) {
  claim old @has_begun() or @conditions == conditions

  if not @has_begun() { @conditions = conditions }
}

pub fn Experiment.release(edit self) { @drop_cells(@maze.start, @conditions.crowd.cells) }

// Sets cells down in a drop that's small enough to fit between the walls. Wherever the first ones
// land becomes the start.
pub fn Experiment.drop_cells(edit self, near: Vec2, count: Size) {
  spec aim = Place.near(near)
  spec had = old @dish.cells.size

  // Every cell that there's room for lands, and none splashes over a wall.
  claim @dish.cells.size
    == if @dish.walls.is_open(aim.tile()) { max(min(had + count, most_cells), had) } else { had }
  claim every i in had..@dish.cells.size {
    @dish.cells[i].place.is_on_the_side_of(aim, @dish.walls)
  }

  claim @dish.walls == old @dish.walls and @dish.attractant == old @dish.attractant
  claim every i, cell in old @dish.cells { identical(@dish.cells[i], cell) }

  tile = Place.near(near).tile()
  if not @dish.walls.is_open(tile) { return }
  if not @has_begun() {
    @maze.start = near
    @resurvey()
  }

  radius = clamp(@maze.clearance[tile] - 0.75, 0, maze.reach - 1)
  for k in 0..min(count, most_cells - @dish.cells.size) {
    outward = direction(F32(k) * golden_angle) * (sqrt(F32(k) / F32(count)) * radius)
    goal = Place.near(center_of(tile) + outward)
    @dish.add_cell(Place.middle_of(tile).moved_toward(goal, @dish.walls))
  }

  @census.note_placed(@dish.cells, @maze)
}

pub fn Experiment.build_wall(edit self, stroke: Stroke) {
  claim @maze.has_only_gained_walls(old @maze)
  claim @dish.cells.size == old @dish.cells.size
  claim if old @has_begun() { @dish.attractant == old @dish.attractant }

  // It turns no cell, and only moves those whose tiles it covers.
  claim every i, cell in old @dish.cells {
    identical(@dish.cells[i].mind, cell.mind)
      and (@dish.cells[i].place == cell.place or stroke.depth_at(center_of(cell.place.tile())) >= 0)
  }

  @census.keep_labels(@dish)
  @maze.build_wall(stroke)
  match_the_maze(edit @dish, edit @maze, @seed)
}

pub fn Experiment.dig(edit self, stroke: Stroke) {
  claim (old @dish.walls).include(@dish.walls) and identical(@dish.cells, old @dish.cells)
  claim if old @has_begun() { @dish.attractant == old @dish.attractant }

  @maze.carve(stroke)
  match_the_maze(edit @dish, edit @maze, @seed)
}

pub fn Experiment.pour_reservoir(edit self, stroke: Stroke) {
  spec before = old @dish.attractant

  claim (old @dish.walls).include(@dish.walls) and identical(@dish.cells, old @dish.cells)

  // During a run, it fills the reservoirs that are under the stroke, and changes no other unit.
  claim if old @has_begun() {
    @dish.attractant.levels == before.levels and @dish.attractant.eaten == before.eaten
  }

  claim if old @has_begun() {
    every tile: Tile {
      @dish.attractant.stocks[tile] == before.stocks[tile]
        or (@dish.attractant.stocks[tile] == reservoir_depth
          and @maze.is_reservoir(tile)
          and stroke.depth_at(center_of(tile)) > 0)
    }
  }

  claim if old @has_begun() {
    every tile: Tile {
      @dish.is_capped[tile] == (old @dish.is_capped)[tile]
        or (not @dish.is_capped[tile] and stroke.depth_at(center_of(tile)) > 0)
    }
  }

  @maze.add_reservoir(stroke)
  match_the_maze(edit @dish, edit @maze, @seed)
  for tile in stroke.nearby_tiles() {
    is_covered = stroke.depth_at(center_of(tile)) > 0
    if is_covered and @maze.is_reservoir(tile) { @dish.fill_reservoir(tile) }
  }
}

pub fn Experiment.follow_cell(edit self, near: Vec2) {
  claim identical(self, Experiment { ..old self, spotlight: @spotlight })

  @spotlight = Spotlight.nearest_to(near, @dish)
}

// Finding the dead ends is slow, so call this once a drag has ended. Until there are cells, there's
// nothing to keep, and they're found afresh.
pub fn Experiment.resurvey(edit self) {
  claim identical(@dish, old @dish) and identical(@maze, old @maze)
  claim @is_surveyed_but_for_walls()

  if @has_begun() { @census.resurvey(@maze) } else { @census = Census(@maze) }
}

// Gives the dish the maze's walls. Until there are cells, the dish is just filled again, so that
// it's always even when they're released.
fn match_the_maze(edit dish: Dish, edit maze: Maze, seed: u32) {
  claim have_the_same_walls(dish, maze)
  claim if dish.cells.is_empty() { is_even(dish) } else { dish.attractant == old dish.attractant }
  claim dish.cells.is_empty() or dish.is_capped == old dish.is_capped
  claim dish.cells.size == old dish.cells.size
  claim every i, cell in old dish.cells {
    identical(dish.cells[i].mind, cell.mind)
      and (dish.cells[i].place == cell.place or (old maze).is_wall(cell.place.tile()))
  }

  // A wall of the drawing is only left out if it's a new one, and no reservoir is added.
  claim every tile: Tile {
    (maze.is_wall(tile) == (old maze).is_wall(tile)
        or ((old maze).is_wall(tile) and (old dish).walls.is_open(tile)))
      and ((old maze).is_reservoir(tile) or not maze.is_reservoir(tile))
  }

  spec only_builds = every tile: Tile { (old maze).is_wall(tile) or (old dish).walls.is_open(tile) }
  spec only_digs = every tile: Tile {
    not ((old maze).is_wall(tile) and (old dish).walls.is_open(tile))
  }

  claim if only_builds { dish.keeps_the_cells_of(old dish) }
  claim if only_digs { identical(dish.cells, old dish.cells) }

  if dish.cells.is_empty() {
    dish = maze.fill_afresh(seed)
    return
  }

  var changed = List<Tile>()
  for tile in 0..tile_count {
    if maze.is_wall(tile) == dish.walls.is_open(tile) { changed.push(tile) }
  }

  // Building from the middle of a wall outward pushes the cells ahead of it.
  changed.sort_by(tile => maze.clearance[tile])
  for done, tile in changed {
    invariant every other: Tile {
      dish.walls.is_open(other) != maze.is_wall(other) or changed[done..].has(other)
    }

    // The proof takes many times as long without these two.
    invariant every other: Tile {
      if not ((old maze).is_wall(other) and (old dish).walls.is_open(other)) {
        maze.is_wall(other) == (old maze).is_wall(other)
          and not (maze.is_wall(other) and dish.walls.is_open(other))
      }
    }

    invariant if only_builds {
      dish.walls.include(old dish.walls) and dish.keeps_the_cells_of(old dish)
    }

    if maze.is_wall(tile) {
      dish.build_wall(tile, roomiest_side_of(tile, dish, maze))
    } else {
      dish.dig(tile)
    }

    if dish.walls.is_open(tile) and maze.is_wall(tile) { maze.keep_open(tile) }
  }
}

fn roomiest_side_of(tile: Tile, dish: Dish, maze: Maze) -> Side {
  Side.all.max_by(
    side => dish.walls.open_beside(tile, side).map(next => maze.clearance[next]) else -1000
  ) else :left
}

// The clock starts with the first cell. Until then the maze is even, and nothing would change.
pub fn Experiment.step(edit self) {
  // Keeping score never affects the cells or the attractant.
  claim if old @has_begun() { identical(some(@dish), (old @dish).stepped(@conditions)) }

  // A cell is only fooled by climbing into a dead end, in this very step.
  claim every i, cell in old @dish.cells {
    @census.scores_with(i) == (old @census).scores_with(i)
      or @census.sees_climbing_in(cell.place.tile(), @dish.cells[i])
  }

  if not @has_begun() { return }

  // A wall may have pushed cells since the last step.
  @census.note_placed(@dish.cells, @maze)
  @dish.step(@conditions)
  @census.observe(@dish.cells, @maze)
  @steps += 1
  if @steps % steps_between_glances == 0 { @spotlight.keep_with_the_front(@dish, @census) }
}
