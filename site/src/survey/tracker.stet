// Follows each cell in and out of the dead ends, to tell when it goes into one by itself.
//
// A cell can also come to be in a dead end without going in. It may be pushed or swept there, or a
// wall may make one of the ground that it's on. Such a cell is "shut in".
import ../mazes/maze { Maze }
import ../rules/dish { Cell }
import ../rules/grid { Tile, tile_count }
import ./atlas { Atlas }

// The surveys of a run are numbered from 0, for the one that it begins with.
type SurveyNumber = Size

// `tile` is where the cell was last seen. If it's shut in, `shut_in_at` is the survey that was the
// latest when that happened. `went_in_fooled` says that its dead end counted it when it last went
// in, and that it hasn't left since.
pub data Track {
  tile: Tile,
  shut_in_at: SurveyNumber? = none,
  went_in_fooled: Bool = false,
  has_arrived: Bool = false,
}

// `tracks` is in the order of the dish's cells. For a tile that's in a dead end, `found_at` has the
// survey that put it there.
pub type Tracker {
  pub readonly tracks: List<Track> = [],
  latest_survey: SurveyNumber = 0,
  found_at: List<SurveyNumber> = List.filled(tile_count, 0),
} where found_at.size == tile_count

pub fn Tracker.new() -> Tracker { Tracker {} }

// Whether one tile has been in a dead end for longer than another.
pub spec fn Tracker.is_older(self, tile: Tile, other: Tile) -> Bool {
  @found_at[tile] < @found_at[other]
}

// ## Going into a dead end

// These run for every cell at every step, which is why some are inline.

// Notes where one cell is after a step. Returns the dead end that it has just gone into, if any. It
// goes in by crossing the edge of one, or by reaching the older part of one that it's shut in.
pub inline fn Tracker.note_crawl(
  edit self,
  position: Size,
  to: Tile,
  atlas: Atlas,
  maze: Maze,
) -> Tile? {
  if maze.is_reservoir(to) { @tracks[position].has_arrived = true }
  from = @tracks[position].tile
  if to == from { return none }

  has_crossed = @tracks[position].move_to(to, atlas, shut_in_at: none)
  goes_in = has_crossed or @reaches_the_older_part(from, to, @tracks[position].shut_in_at)
  if goes_in { atlas.dead_end_at(to) } else { none }
}

// The older part is the ground that was a dead end already when the cell was shut in.
inline fn Tracker.reaches_the_older_part(
  self,
  from: Tile,
  to: Tile,
  shut_in_at: SurveyNumber?,
) -> Bool {
  survey = shut_in_at else return false
  @was_found_before(to, survey) and not @was_found_before(from, survey)
}

fn Tracker.was_found_before(self, tile: Tile, survey: SurveyNumber) -> Bool {
  @found_at[tile] < survey
}

// Call this when a cell has gone into a dead end, with whether that one counts it.
pub fn Tracker.note_entry(edit self, position: Size, is_fooled: Bool) {
  @tracks[position].went_in_fooled = is_fooled
}

// ## Being moved

// Notes where any cell has been pushed or swept to, and starts a track for each new one.
pub fn Tracker.note_placed(edit self, cells: [Cell], atlas: Atlas, maze: Maze) {
  claim @tracks.size == max(old @tracks.size, cells.size)
  claim every i, cell in cells { @tracks[i].tile == cell.place.tile() }

  known = min(@tracks.size, cells.size)
  for i, cell in cells[..known] {
    to = cell.place.tile()
    if to == @tracks[i].tile { continue }
    _ = @tracks[i].move_to(to, atlas, shut_in_at: @latest_survey)
    if maze.is_reservoir(to) { @tracks[i].has_arrived = true }
  }

  for cell in cells[known..] {
    tile = cell.place.tile()
    @tracks.push(Track { tile, has_arrived: maze.is_reservoir(tile) })
  }
}

// Returns whether the move crosses the edge of a dead end. If so the cell starts afresh on the
// other side, where it's shut in if a survey is given.
inline fn Track.move_to(
  edit self,
  to: Tile,
  atlas: Atlas,
  shut_in_at: SurveyNumber? = none,
) -> Bool {
  has_crossed = atlas.dead_end_at(to) != atlas.dead_end_at(@tile)
  if has_crossed { (@shut_in_at, @went_in_fooled) = (shut_in_at, false) }
  @tile = to
  has_crossed
}

// ## Changes to the dead ends

// Call this when the dead ends have been found again. Any ground that's in one now, and wasn't in
// the earlier atlas, is this survey's, and the cells on it are shut in.
pub fn Tracker.note_survey(edit self, earlier: Atlas) {
  @latest_survey += 1
  for tile in 0..tile_count {
    if earlier.dead_end_at(tile) is none { @found_at[tile] = @latest_survey }
  }

  for edit track in @tracks {
    if earlier.dead_end_at(track.tile) is none { track.shut_in_at = @latest_survey }
  }
}

// Takes from a later tracker what Undo doesn't take back: the cells that have been dropped since,
// and every arrival at a reservoir.
pub fn Tracker.keep_drops_and_arrivals(edit self, later: Tracker) {
  for i, track in later.tracks {
    if i == @tracks.size { @tracks.push(Track { tile: track.tile }) }
    if track.has_arrived { @tracks[i].has_arrived = true }
  }
}
