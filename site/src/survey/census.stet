// The student's notes on what has become of each cell. They're only for show, and never affect one.
//
// The atlas has the dead ends, the tracker tells when a cell goes into one, and the scores keep the
// cells that each has fooled. This ties the three together, and labels.stet decides what's shown.
import ../mazes/maze { Maze }
import ../rules/attractant { full }
import ../rules/dish { Cell, Dish }
import ../rules/grid { Tile }
import ../rules/walls { Walls }
import ./atlas { Atlas }
import ./fate { Fate }
import ./scores { Scores }
import ./survey { DeadEnd }
import ./tracker { Tracker }

part labels, proofs/census

// A cell that's more roused than this is following a slope, and not just wandering.
const climbing_arousal: F32 = 0.35

pub type Census {
  pub readonly atlas: Atlas,
  tracker: Tracker = Tracker(),
  scores: Scores = Scores(),
}

pub fn Census.new(maze: Maze) -> Census { Census { atlas: Atlas(maze) } }

// ## What the claims speak of

// Whether every dead end of an earlier census is still whole, with each of its scores where it was,
// and every cell that counted toward a score still does.
pub spec fn Census.remembers(self, earlier: Census) -> Bool {
  @atlas.covers(earlier.atlas)
    and @has_the_notes_of(earlier)
    and @scores.keep_the_spots_of(earlier.scores, earlier.atlas)
}

spec fn Census.has_the_notes_of(self, earlier: Census) -> Bool {
  @tracker.tracks.size >= earlier.tracker.tracks.size and @scores.keep_the_cells_of(earlier.scores)
}

// Whether every tile of an earlier census's dead ends is still in one, whose score is no lower.
pub spec fn Census.has_no_lower_score(self, earlier: Census) -> Bool {
  every tile: Tile {
    if earlier.atlas.dead_end_at(tile) is some(before) {
      @atlas.dead_end_at(tile) is some(after)
        and @count_fooled_by(after) >= earlier.count_fooled_by(before)
    }
  }
}

// How many scores count the cell at this position.
pub spec fn Census.scores_with(self, position: Size) -> Int { @scores.counting(position) }

// Whether no score counts a cell that none of an earlier census's did.
pub spec fn Census.fools_no_more_than(self, earlier: Census) -> Bool {
  every i: Size { earlier.scores_with(i) > 0 or @scores_with(i) == 0 }
}

pub spec fn Census.last_saw(self, position: Size, tile: Tile) -> Bool {
  position < @tracker.tracks.size and @tracker.tracks[position].tile == tile
}

// Whether a cell that was on one tile has climbed from there into a dead end, or into a part of one
// that has been a dead end for longer.
pub spec fn Census.sees_climbing_in(self, from: Tile, cell: Cell) -> Bool {
  to = cell.place.tile()
  cell.mind.arousal > climbing_arousal
    and @atlas.dead_end_at(to) is not none
    and (@atlas.dead_end_at(to) != @atlas.dead_end_at(from) or @tracker.is_older(to, from))
}

// ## Counting the cells

// Call this after a step. A cell is fooled when it follows a slope into a dead end. It doesn't
// count if it wanders in, or if it has already been to a reservoir.
pub fn Census.observe(edit self, cells: [Cell], maze: Maze) {
  require cells.size <= @tracker.tracks.size
  claim @remembers(old self) and identical(@atlas, old @atlas)
  claim every i, cell in cells {
    @scores_with(i) == (old self).scores_with(i)
      or @sees_climbing_in((old @tracker.tracks)[i].tile, cell)
  }

  for i, cell in cells {
    invariant every k in i..old @tracker.tracks.size {
      identical(@tracker.tracks[k], (old @tracker.tracks)[k])
    }

    dead_end = @tracker.note_crawl(i, cell.place.tile(), @atlas, maze) else continue
    is_climbing = cell.mind.arousal > climbing_arousal
    if is_climbing and not @tracker.tracks[i].has_arrived {
      @scores.count_toward(dead_end, i, @atlas)
    }

    @tracker.note_entry(i, @has_fooled(dead_end, i))
  }
}

// Notes where cells have been set down, pushed or swept to. They didn't go there themselves, so
// none is fooled by it.
pub fn Census.note_placed(edit self, cells: [Cell], maze: Maze) {
  claim @remembers(old self) and identical(@atlas, old @atlas)
  claim every i: Size { @scores_with(i) == (old self).scores_with(i) }
  claim every i, cell in cells { @last_saw(i, cell.place.tile()) }

  @tracker.note_placed(cells, @atlas, maze)
}

// ## Changes to the maze

// Brings the dead ends up to date after the maze has changed during a run.
pub fn Census.resurvey(edit self, maze: Maze) {
  claim @has_the_notes_of(old self) and @fools_no_more_than(old self)
  claim if (old @atlas).is_only_walled_in(maze) { @remembers(old self) }
  claim @atlas.is_only_walled_in(maze)

  var atlas = copy @atlas
  atlas.update(maze)
  @adopt(atlas)
}

// Does the same after Undo has taken down some walls. `earlier` is the atlas from before they were
// built.
pub fn Census.take_back_walls(edit self, earlier: Atlas, maze: Maze) {
  claim @has_the_notes_of(old self) and @fools_no_more_than(old self)
  claim @atlas.is_only_walled_in(maze)

  @adopt(@atlas.without_walls_since(earlier, maze))
}

// Carries the cells and the scores over to the dead ends of a new atlas.
fn Census.adopt(edit self, take atlas: Atlas) {
  claim @has_the_notes_of(old self) and @fools_no_more_than(old self)
  claim if atlas.covers(old @atlas) { @remembers(old self) }
  claim identical(@atlas, atlas)

  were_caught = List.filled_by(@tracker.tracks.size, i => @is_caught(i))
  earlier = replace(edit @atlas, atlas)
  @scores.move(earlier, @atlas)
  @tracker.note_survey(earlier)

  // If a dead end was split, each part counts the fooled cells that are in it.
  for i, was_caught in were_caught {
    if was_caught and @atlas.dead_end_at(@tracker.tracks[i].tile) is some(part) {
      @scores.count_toward(part, i, @atlas)
    }
  }
}

// Takes the dead ends and the scores of an earlier census, since which no cell has taken a step.
pub fn Census.restore(edit self, earlier: Census, maze: Maze) {
  claim @atlas.is_only_walled_in(maze) and @fools_no_more_than(earlier)
  claim if earlier.atlas.is_only_walled_in(maze) { @remembers(earlier) }
  claim if earlier.atlas.is_up_to_date(maze) { identical(@atlas, earlier.atlas) }

  later = replace(edit self, earlier)
  @tracker.keep_drops_and_arrivals(later.tracker)
  if not @atlas.is_up_to_date(maze) { @resurvey(maze) }
}

// ## Reading it

inline fn Census.has_fooled(self, dead_end: Tile, position: Size) -> Bool {
  @scores.has_fooled(dead_end, position, @atlas)
}

// This counts cells and not visits, so none is counted twice.
pub fn Census.count_fooled_by(self, dead_end: Tile) -> Size {
  claim result == @fooled_among(@tracker.tracks.size, dead_end)

  var count = 0
  for i in 0..@tracker.tracks.size {
    if @has_fooled(dead_end, i) { count += 1 }
  }

  count
}

// How many of the first cells a dead end has fooled.
spec fn Census.fooled_among(self, cell_count: Size, dead_end: Tile) -> Int {
  require cell_count <= @tracker.tracks.size

  range_list(0, cell_count).count(i => @has_fooled(dead_end, i))
}

// The fate of the cell that was at this position when the cells were last observed.
pub fn Census.fate_of(self, position: Size, cell: Cell) -> Fate {
  if @tracker.tracks[position].has_arrived { return :arrived }
  if @is_caught(position) { return :fooled }
  if cell.mind.arousal > climbing_arousal { :climbing } else { :straggling }
}

fn Census.is_caught(self, position: Size) -> Bool {
  track = @tracker.tracks[position]
  track.went_in_fooled
    and @atlas.dead_end_at(track.tile) is some(dead_end)
    and @has_fooled(dead_end, position)
}
