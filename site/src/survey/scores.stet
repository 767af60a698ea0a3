// Which cells each dead end has fooled, and where its score goes when the dead ends change. A dead
// end is known by its middle, and a cell by its position in the dish's list.
import ../rules/grid { Tile }
import ./atlas { Atlas }
import ./survey { DeadEnd }

// A score is pinned to a spot, and belongs to whichever dead end has that spot. It's kept for the
// whole run, even while none does. `ground` is where it can move to if the spot is lost.
data Score { spot: Tile, ground: Set<Tile> = Set(), is_shown: Bool = true }

// For each cell, as far as the last that has been fooled, `fooled_by` has the place in `all` of
// each score that counts it.
pub type Scores { all: List<Score> = [], fooled_by: List<List<Size>> = [] }
  // Only a score that counts no cell can stop being shown.
  claim every counting in @fooled_by {
    every k in counting { k < @all.size and @all[k].is_shown }
  }

pub fn Scores.new() -> Scores { Scores {} }

// Whether every cell that counted toward one of some earlier scores still does.
pub spec fn Scores.keep_the_cells_of(self, earlier: Scores) -> Bool {
  @all.size >= earlier.all.size
    and @fooled_by.size >= earlier.fooled_by.size
    and every i, counting in earlier.fooled_by {
      every k in counting { @fooled_by[i].has(k) }
    }
}

// Whether each earlier score that had a dead end in this atlas is still where it was.
pub spec fn Scores.keep_the_spots_of(self, earlier: Scores, atlas: Atlas) -> Bool {
  @all.size >= earlier.all.size and every k, score in earlier.all {
    atlas.dead_end_at(score.spot) is none or @all[k].spot == score.spot
  }
}

// How many scores count a cell.
pub spec fn Scores.counting(self, position: Size) -> Int {
  if position < @fooled_by.size { @fooled_by[position].size } else { 0 }
}

// ## Counting

pub fn Scores.has_fooled(self, dead_end: Tile, position: Size, atlas: Atlas) -> Bool {
  claim never panics

  position < @fooled_by.size
    and @fooled_by[position].any(k => atlas.dead_end_at(@all[k].spot) == dead_end)
}

pub fn Scores.count_toward(edit self, dead_end: Tile, position: Size, atlas: Atlas) {
  claim @keep_the_cells_of(old self) and @keep_the_spots_of(old self, atlas)

  if @has_fooled(dead_end, position, atlas) { return }
  score = @open(dead_end, atlas)
  @fooled_by.grow_by(max(position + 1 - @fooled_by.size, 0), [])
  @fooled_by[position].push(score)
}

// The place of a dead end's score, which is started if it has none, and is shown. Dead ends that
// have been joined have several scores, and this is the oldest.
fn Scores.open(edit self, dead_end: Tile, atlas: Atlas) -> Size {
  if @all.find_where(score => atlas.dead_end_at(score.spot) == dead_end) is some(k) {
    @all[k].is_shown = true
    return k
  }

  @all.push(Score { spot: dead_end })
  @all.size - 1
}

// ## Showing

pub fn Scores.is_shown(self, dead_end: Tile, atlas: Atlas) -> Bool {
  @all.any(score => score.is_shown and atlas.dead_end_at(score.spot) == dead_end)
}

pub fn Scores.show(edit self, dead_end: Tile, atlas: Atlas) { _ = @open(dead_end, atlas) }

// Stops showing each of a dead end's scores that counts no cell.
pub fn Scores.hide_empty(edit self, dead_end: Tile, atlas: Atlas) {
  for k in 0..@all.size {
    if atlas.dead_end_at(@all[k].spot) != dead_end { continue }
    if not @fooled_by.any(counting => counting.has(k)) { @all[k].is_shown = false }
  }
}

// ## Moving

// Carries the scores over from the dead ends of an earlier atlas to those of a later one.
pub fn Scores.move(edit self, earlier: Atlas, later: Atlas) {
  claim @keep_the_cells_of(old self) and @keep_the_spots_of(old self, later)

  for dead_end in earlier.dead_ends { mark_ground(edit @all, dead_end) }
  move_lost_scores(edit @all, later)
}

// A dead end's tiles are the ground of its own score, and of no other. If it was joined from
// several it has several scores, and each keeps the ground that it came with.
fn mark_ground(edit scores: [Score], dead_end: DeadEnd) {
  claim every k, score in scores { score.spot == (old scores)[k].spot }

  tiles = Set.of(dead_end.tiles)
  is_joined = scores.count(score => tiles.has(score.spot)) > 1
  for edit score in scores {
    if not tiles.has(score.spot) {
      score.ground.remove_all(tiles)
    } else if not is_joined {
      score.ground.add_all(tiles)
    }
  }
}

// A score whose spot isn't in a dead end goes to the one that has the most of its ground, if any
// has.
fn move_lost_scores(edit scores: [Score], atlas: Atlas) {
  claim every k, score in old scores {
    atlas.dead_end_at(score.spot) is none or scores[k].spot == score.spot
  }

  for edit score in scores {
    if atlas.dead_end_at(score.spot) is not none { continue }
    if atlas.dead_end_with_most_of(score.ground.keys()) is some(heir) { score.spot = heir }
  }
}
