// The student's notes on what has become of each cell. They're only for show, and never affect one.
import ../mazes/maze { Maze }
import ../rules/attractant { full }
import ../rules/dish { Cell, Dish }
import ../rules/grid { Tile, tile_count }
import ../rules/walls { Walls }
import ./atlas { Atlas }
import ./fate { Fate }
import ./survey { DeadEnd }
import ./tracker { Tracker }

part proofs/census

// A cell that's more roused than this is following a slope, and not just wandering.
const climbing_arousal: F32 = 0.35

// A score is pinned to a spot, and belongs to whichever dead end has that spot. It's kept for the
// whole run, even while none does. `ground` is where it can move to if the spot is lost. Only one
// that counts no cell can stop being shown.
data Score { spot: Tile, ground: Set<Tile> = Set(), is_shown: Bool = true }

// For each cell that has been fooled, and any before it, `fooled_by` has the position of each score
// that it counts toward.
pub type Census {
  pub readonly atlas: Atlas,
  tracker: Tracker = Tracker(),
  scores: List<Score> = [],
  fooled_by: List<List<Size>> = [],
}
  claim every positions in @fooled_by {
    every position in positions { position < @scores.size and @scores[position].is_shown }
  }

pub fn Census.new(maze: Maze) -> Census { Census { atlas: Atlas(maze) } }

// Whether every dead end of an earlier census is still whole, with each of its scores where it was,
// and every cell that counted toward a score still does.
pub spec fn Census.remembers(self, earlier: Census) -> Bool {
  @atlas.covers(earlier.atlas) and @has_the_notes_of(earlier) and every k, score in earlier.scores {
    earlier.atlas.dead_end_at(score.spot) is none or @scores[k].spot == score.spot
  }
}

spec fn Census.has_the_notes_of(self, earlier: Census) -> Bool {
  @tracker.tracks.size >= earlier.tracker.tracks.size
    and @scores.size >= earlier.scores.size
    and @fooled_by.size >= earlier.fooled_by.size
    and every i, positions in earlier.fooled_by {
      every k in positions { @fooled_by[i].has(k) }
    }
}

// Whether every tile of an earlier census's dead ends is still in one, whose score is no lower.
pub spec fn Census.has_no_lower_score(self, earlier: Census) -> Bool {
  every tile: Tile {
    if earlier.atlas.dead_end_at(tile) is some(before) {
      @atlas.dead_end_at(tile) is some(after)
        and @count_fooled_by(after) >= earlier.count_fooled_by(before)
    }
  }
}

// How many scores count the cell at this position.
pub spec fn Census.scores_with(self, position: Size) -> Int {
  if position < @fooled_by.size { @fooled_by[position].size } else { 0 }
}

// Whether no score counts a cell that none of an earlier census's did.
pub spec fn Census.fools_no_more_than(self, earlier: Census) -> Bool {
  every i: Size { earlier.scores_with(i) > 0 or @scores_with(i) == 0 }
}

pub spec fn Census.last_saw(self, position: Size, tile: Tile) -> Bool {
  position < @tracker.tracks.size and @tracker.tracks[position].tile == tile
}

// Whether a cell that was on one tile has climbed from there into a dead end, or into a part of one
// that has been a dead end for longer.
pub spec fn Census.sees_climbing_in(self, from: Tile, cell: Cell) -> Bool {
  to = cell.place.tile()
  cell.mind.arousal > climbing_arousal
    and @atlas.dead_end_at(to) is not none
    and (@atlas.dead_end_at(to) != @atlas.dead_end_at(from) or @tracker.is_older(to, from))
}

// Brings the dead ends up to date after the maze has changed during a run.
pub fn Census.resurvey(edit self, maze: Maze) {
  claim @has_the_notes_of(old self) and @fools_no_more_than(old self)
  claim if (old @atlas).is_only_walled_in(maze) { @remembers(old self) }
  claim @atlas.is_only_walled_in(maze)

  var atlas = copy @atlas
  atlas.update(maze)
  @adopt(atlas)
}

// Does the same after Undo has taken down some walls. `earlier` is the atlas from before they were
// built.
pub fn Census.take_back_walls(edit self, earlier: Atlas, maze: Maze) {
  claim @has_the_notes_of(old self) and @fools_no_more_than(old self)
  claim @atlas.is_only_walled_in(maze)

  @adopt(@atlas.without_walls_since(earlier, maze))
}

// Carries the cells and the scores over to the dead ends of a new atlas.
fn Census.adopt(edit self, take atlas: Atlas) {
  claim @has_the_notes_of(old self) and @fools_no_more_than(old self)
  claim if atlas.covers(old @atlas) { @remembers(old self) }
  claim identical(@atlas, atlas)

  were_caught = List.filled_by(@tracker.tracks.size, i => @is_caught(i))
  for dead_end in @atlas.dead_ends { mark_ground(edit @scores, dead_end) }
  earlier = replace(edit @atlas, atlas)
  move_lost_scores(edit @scores, @atlas)
  @tracker.note_survey(earlier)

  // If a dead end was split, each part counts the fooled cells that are in it.
  for i, was_caught in were_caught {
    if was_caught and @atlas.dead_end_at(@tracker.tracks[i].tile) is some(part) {
      @count_toward(part, i)
    }
  }
}

// Takes the dead ends and the scores of an earlier census, since which no cell has taken a step.
pub fn Census.restore(edit self, earlier: Census, maze: Maze) {
  claim @atlas.is_only_walled_in(maze) and @fools_no_more_than(earlier)
  claim if earlier.atlas.is_only_walled_in(maze) { @remembers(earlier) }
  claim if earlier.atlas.is_up_to_date(maze) { identical(@atlas, earlier.atlas) }

  later = replace(edit self, earlier)
  @tracker.keep_drops_and_arrivals(later.tracker)
  if not @atlas.is_up_to_date(maze) { @resurvey(maze) }
}

// A score whose spot isn't in a dead end goes to the one that has the most of its ground, if any
// has.
fn move_lost_scores(edit scores: [Score], atlas: Atlas) {
  claim every k, score in old scores {
    atlas.dead_end_at(score.spot) is none or scores[k].spot == score.spot
  }

  for edit score in scores {
    if atlas.dead_end_at(score.spot) is not none { continue }
    if atlas.dead_end_with_most_of(score.ground.keys()) is some(heir) { score.spot = heir }
  }
}

// A dead end's tiles are the ground of its own score, and of no other. If it was joined from
// several it has several scores, and each keeps the ground that it came with.
fn mark_ground(edit scores: [Score], dead_end: DeadEnd) {
  claim every k, score in scores { score.spot == (old scores)[k].spot }

  tiles = Set.of(dead_end.tiles)
  is_joined = scores.count(score => tiles.has(score.spot)) > 1
  for edit score in scores {
    if not tiles.has(score.spot) {
      score.ground.remove_all(tiles)
    } else if not is_joined {
      score.ground.add_all(tiles)
    }
  }
}

// Call this after a step. A cell is fooled when it follows a slope into a dead end. It doesn't
// count if it wanders in, or if it has already been to a reservoir.
pub fn Census.observe(edit self, cells: [Cell], maze: Maze) {
  require cells.size <= @tracker.tracks.size
  claim @remembers(old self) and identical(@atlas, old @atlas)
  claim every i, cell in cells {
    @scores_with(i) == (old self).scores_with(i)
      or @sees_climbing_in((old @tracker.tracks)[i].tile, cell)
  }

  for i, cell in cells {
    invariant every k in i..old @tracker.tracks.size {
      identical(@tracker.tracks[k], (old @tracker.tracks)[k])
    }

    dead_end = @tracker.note_crawl(i, cell.place.tile(), @atlas, maze) else continue
    is_climbing = cell.mind.arousal > climbing_arousal
    if is_climbing and not @tracker.tracks[i].has_arrived { @count_toward(dead_end, i) }
    @tracker.note_entry(i, @has_fooled(dead_end, i))
  }
}

// Notes where cells have been set down, pushed or swept to. They didn't go there themselves, so
// none is fooled by it.
pub fn Census.note_placed(edit self, cells: [Cell], maze: Maze) {
  claim @remembers(old self) and identical(@atlas, old @atlas)
  claim every i: Size { @scores_with(i) == (old self).scores_with(i) }
  claim every i, cell in cells { @last_saw(i, cell.place.tile()) }

  @tracker.note_placed(cells, @atlas, maze)
}

fn Census.count_toward(edit self, dead_end: Tile, position: Size) {
  claim @remembers(old self) and identical(@atlas, old @atlas)

  if @has_fooled(dead_end, position) { return }
  score = @open_score(dead_end)
  @fooled_by.grow_by(max(position + 1 - @fooled_by.size, 0), [])
  @fooled_by[position].push(score)
}

// The position of a dead end's score, which is started if it has none.
fn Census.open_score(edit self, dead_end: Tile) -> Size {
  if @score_of(dead_end) is some(position) {
    @scores[position].is_shown = true
    return position
  }

  @scores.push(Score { spot: dead_end })
  @scores.size - 1
}

// Dead ends that have been joined have several scores, and this is the oldest.
fn Census.score_of(self, dead_end: Tile) -> Size? {
  @scores.find_where(score => @atlas.dead_end_at(score.spot) == dead_end)
}

fn Census.has_fooled(self, dead_end: Tile, position: Size) -> Bool {
  claim never panics

  position < @fooled_by.size
    and @fooled_by[position].any(k => @atlas.dead_end_at(@scores[k].spot) == dead_end)
}

// This counts cells and not visits, so none is counted twice.
pub fn Census.count_fooled_by(self, dead_end: Tile) -> Size {
  claim result == @fooled_among(@tracker.tracks.size, dead_end)

  var count = 0
  for i in 0..@tracker.tracks.size {
    if @has_fooled(dead_end, i) { count += 1 }
  }

  count
}

// How many of the first cells a dead end has fooled.
spec fn Census.fooled_among(self, cell_count: Size, dead_end: Tile) -> Int {
  require cell_count <= @tracker.tracks.size

  range_list(0, cell_count).count(i => @has_fooled(dead_end, i))
}

// A dead end gets its label once it has fooled a cell, or has been drained without fooling any.
pub fn Census.has_label(self, dead_end: DeadEnd, dish: Dish) -> Bool {
  @scores.any(score => score.is_shown and @atlas.dead_end_at(score.spot) == dead_end.middle)
    or is_drained(dead_end.tiles, dish)
}

// Attractant that's sealed under a wall can't be eaten, so this goes by the open tiles.
fn is_drained(tiles: [Tile], dish: Dish) -> Bool {
  tiles.any(tile => dish.walls.is_open(tile))
    and not tiles.any(
      tile => dish.walls.is_open(tile) and dish.attractant.levels[tile] >= full / 50
    )
}

// Makes the labels that are up now stay up, even if their dead ends stop being drained.
pub fn Census.keep_labels(edit self, dish: Dish) {
  claim @remembers(old self) and identical(@atlas, old @atlas)

  for dead_end in copy @atlas.dead_ends {
    if @has_label(dead_end, dish) { _ = @open_score(dead_end.middle) }
  }
}

// Takes down the label of each dead end that has just lost the last of its open ground, unless it
// has fooled a cell.
pub fn Census.drop_empty_labels(edit self, before: Walls, after: Walls) {
  claim @remembers(old self) and identical(@atlas, old @atlas)

  for k in 0..@scores.size {
    middle = @atlas.dead_end_at(@scores[k].spot)
    tiles = @atlas.dead_ends.first_where(dead_end => dead_end.middle == middle)?.tiles else continue
    is_filled_in =
      tiles.any(tile => before.is_open(tile)) and not tiles.any(tile => after.is_open(tile))
    if is_filled_in and not @fooled_by.any(positions => positions.has(k)) {
      @scores[k].is_shown = false
    }
  }
}

// The fate of the cell that was at this position when the cells were last observed.
pub fn Census.fate_of(self, position: Size, cell: Cell) -> Fate {
  if @tracker.tracks[position].has_arrived { return :arrived }
  if @is_caught(position) { return :fooled }
  if cell.mind.arousal > climbing_arousal { :climbing } else { :straggling }
}

fn Census.is_caught(self, position: Size) -> Bool {
  track = @tracker.tracks[position]
  track.went_in_fooled
    and @atlas.dead_end_at(track.tile) is some(dead_end)
    and @has_fooled(dead_end, position)
}
