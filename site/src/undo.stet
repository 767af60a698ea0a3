// What Undo does to an experiment. history.stet keeps the snapshots that it goes back to.
part of experiment

// ## Snapshots

// `maze` is the maze as it was before a stroke.
pub data Snapshot { maze: Maze, made: Made = :before_the_run }

// When a stroke was made. One that's part of the present run has the census from before it, and the
// step that the run had got to.
pub type Made = before_the_run | during_the_run(census: Census, steps: Size)

pub fn Experiment.snapshot(self) -> Snapshot {
  if not @has_begun() { return Snapshot { maze: @maze } }
  Snapshot { maze: @maze, made: :during_the_run(@census, @steps) }
}

// A stroke doesn't change the dead ends until it's let go, so any steps that were taken while it
// was held count as coming before it.
pub fn Snapshot.note_release(edit self, experiment: Experiment) {
  if @made is :during_the_run(_, _) and experiment.has_stepped_since(self) {
    @made = :during_the_run(experiment.census, experiment.steps)
  }
}

fn Experiment.has_stepped_since(self, snapshot: Snapshot) -> Bool {
  match snapshot.made {
    :before_the_run => @steps != 0
    :during_the_run(_, steps) => @steps != steps
  }
}

// The census from before a stroke whose walls have just been put back. Without one that was made
// before the run, the run would have begun in the maze as it is now.
fn Experiment.census_before(self, snapshot: Snapshot) -> Census {
  match snapshot.made {
    :before_the_run => Census(@maze)
    :during_the_run(census, _) => census
  }
}

// ## Going back

// Whether this has an earlier maze's walls, but for those that stay down to spare a cell or the
// start. During a run it has that maze's reservoirs too, and any others are capped.
pub spec fn Experiment.has_gone_back_to(self, earlier: Maze, from: Maze) -> Bool {
  every tile: Tile {
    is_spared = @dish.cells.any(cell => cell.place.tile() == tile)
      or (from.start_is_walled_in(earlier) and @maze.is_near_the_start(tile))
    has_its_reservoir = @maze.is_reservoir(tile) == earlier.is_reservoir(tile)
      and @dish.is_capped[tile] != earlier.is_reservoir(tile)
    (@maze.is_wall(tile) == earlier.is_wall(tile) or (earlier.is_wall(tile) and is_spared))
      and (has_its_reservoir or not @has_begun())
  }
}

// Gives the dish the walls and reservoirs of an earlier maze. The run, if there is one, carries on.
pub fn Experiment.go_back_to(edit self, snapshot: Snapshot) {
  spec earlier = snapshot.maze
  spec made_at = if snapshot.made is :during_the_run(_, steps) { steps } else { 0 }

  claim @carries_on(old self) and @is_surveyed_but_for_walls()
  claim if not @has_begun() and not earlier.has_a_buried_reservoir() {
    (old @maze).start_is_walled_in(earlier)
      or (identical(@maze.clearance, earlier.clearance) and identical(@maze.pool, earlier.pool))
  }

  claim @has_gone_back_to(earlier, old @maze)
  claim if @has_begun() { @dish.attractant == old @dish.attractant }

  // It turns no cell, and only moves those that are in the way.
  claim every i, cell in old @dish.cells {
    identical(@dish.cells[i].mind, cell.mind)
      and (@dish.cells[i].place == cell.place or earlier.is_wall(cell.place.tile()))
  }

  // Once the cells have taken a step, the walls that it puts back make no dead end forget one.
  claim if old @has_begun() and old @is_surveyed_but_for_walls() and made_at != @steps {
    @census.remembers(old @census) or not earlier.has_only_gained_walls(old @maze)
  }

  // Until then, it leaves the dead ends as they were before the stroke, with every cell counted.
  claim if @has_begun() and made_at == @steps and snapshot.made is :during_the_run(before, _) {
    not before.atlas.is_up_to_date(@maze)
      or (identical(@census.atlas, before.atlas) and @census.remembers(before))
  }

  // It fools no cell.
  claim @census.fools_no_more_than(old @census)
    or (snapshot.made is :during_the_run(before, _) and @census.fools_no_more_than(before))

  if not @has_begun() {
    @undo_with_no_cells(snapshot)
  } else if not @has_stepped_since(snapshot) {
    @undo_before_another_step(snapshot)
  } else {
    @undo_later(snapshot)
  }
}

// There's nothing to keep, so the dish is just filled again.
fn Experiment.undo_with_no_cells(edit self, snapshot: Snapshot) {
  proved require not @has_begun()

  @maze.go_back_to(snapshot.maze)
  @dish = @maze.fill_afresh(@seed)
  @resurvey()
}

// No cell has been counted since the stroke, so the census from before it is still right.
fn Experiment.undo_before_another_step(edit self, snapshot: Snapshot) {
  proved require @has_begun()

  @put_back(snapshot.maze)
  @census.restore(@census_before(snapshot), @maze)
  @census.note_placed(@dish.cells, @maze)
}

// The scores have moved on since the stroke, so they're kept. Filling in a Dig or a Reservoir is
// like building any other wall, but a Wall that's taken down takes along the dead ends that it
// made.
fn Experiment.undo_later(edit self, snapshot: Snapshot) {
  proved require @has_begun()

  takes_down_a_wall = any tile in 0..tile_count {
    @maze.is_wall(tile) and not snapshot.maze.is_wall(tile)
  }

  walls_before = copy @dish.walls
  @put_back(snapshot.maze)
  if takes_down_a_wall {
    @census.take_back_walls(@census_before(snapshot).atlas, @maze)
  } else {
    @census.resurvey(@maze)
  }

  @census.drop_empty_labels(walls_before, @dish.walls)
  @census.note_placed(@dish.cells, @maze)
}

// Puts back an earlier maze's walls and reservoirs among the cells, and sweeps aside those that are
// in the way.
fn Experiment.put_back(edit self, earlier: Maze) {
  proved require @has_begun()

  @maze.go_back_to(earlier)
  @dish.replace_walls(@maze.walls(), Place.near(@maze.start).tile())
  leave_pockets(edit @maze, @dish.walls)
  @dish.cap_all_but(tile => @maze.is_reservoir(tile))
}

// Opens each tile of the drawing that the dish has had to leave open.
fn leave_pockets(edit maze: Maze, walls: Walls) {
  claim identical(maze.start, old maze.start) and identical(maze.pool, old maze.pool)
  claim every tile: Tile {
    maze.is_wall(tile) == ((old maze).is_wall(tile) and not walls.is_open(tile))
  }

  for tile in 0..tile_count {
    if walls.is_open(tile) and maze.is_wall(tile) { maze.keep_open(tile) }
  }
}
