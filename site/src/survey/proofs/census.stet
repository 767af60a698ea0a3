// What it means for the scores when one census remembers another.
part of census

// The dead end that a tile is in still counts each cell that it did.
pub proof fn no_cell_is_forgotten(earlier: Census, later: Census, tile: Tile, position: Size) {
  require later.remembers(earlier) and position < earlier.tracker.tracks.size
  claim if earlier.atlas.dead_end_at(tile) is some(before) {
    later.atlas.dead_end_at(tile) is some(after)
      and (later.has_fooled(after, position) or not earlier.has_fooled(before, position))
  }
}

pub proof fn no_score_falls(earlier: Census, later: Census) {
  require later.remembers(earlier)
  claim later.has_no_lower_score(earlier)

  prove every tile: Tile {
    if earlier.atlas.dead_end_at(tile) is some(before)
        and later.atlas.dead_end_at(tile) is some(after) {
      later.fooled_among(later.tracker.tracks.size, after)
        >= earlier.fooled_among(earlier.tracker.tracks.size, before)
    }
  } by {
    counts_no_fewer(earlier, later, tile, later.tracker.tracks.size)
  }
}

proof fn counts_no_fewer(earlier: Census, later: Census, tile: Tile, cell_count: Size) {
  require later.remembers(earlier) and cell_count <= later.tracker.tracks.size
  claim if earlier.atlas.dead_end_at(tile) is some(before)
      and later.atlas.dead_end_at(tile) is some(after) {
    later.fooled_among(cell_count, after)
      >= earlier.fooled_among(min(cell_count, earlier.tracker.tracks.size), before)
  }

  if cell_count == 0 { return }
  counts_no_fewer(earlier, later, tile, cell_count - 1)
  if cell_count <= earlier.tracker.tracks.size {
    no_cell_is_forgotten(earlier, later, tile, cell_count - 1)
  }
}
