// Which dead ends have labels.
part of census

// From left to right.
pub fn Census.labeled_dead_ends(self, dish: Dish) -> List<DeadEnd> {
  @atlas.dead_ends.filter(dead_end => @has_label(dead_end, dish))
}

// A dead end gets its label once it has fooled a cell, or has been drained without fooling any.
pub fn Census.has_label(self, dead_end: DeadEnd, dish: Dish) -> Bool {
  @scores.is_shown(dead_end.middle, @atlas) or is_drained(dead_end.tiles, dish)
}

// Attractant that's sealed under a wall can't be eaten, so this goes by the open tiles.
fn is_drained(tiles: [Tile], dish: Dish) -> Bool {
  tiles.any(tile => dish.walls.is_open(tile))
    and not tiles.any(
      tile => dish.walls.is_open(tile) and dish.attractant.levels[tile] >= full / 50
    )
}

// Makes the labels that are up now stay up, even if their dead ends stop being drained.
pub fn Census.keep_labels(edit self, dish: Dish) {
  claim @remembers(old self) and identical(@atlas, old @atlas)

  for dead_end in @atlas.dead_ends {
    if @has_label(dead_end, dish) { @scores.show(dead_end.middle, @atlas) }
  }
}

// Takes down the label of each dead end that has just lost the last of its open ground, unless it
// has fooled a cell.
pub fn Census.drop_empty_labels(edit self, before: Walls, after: Walls) {
  claim @remembers(old self) and identical(@atlas, old @atlas)

  for dead_end in @atlas.dead_ends {
    was_open = dead_end.tiles.any(tile => before.is_open(tile))
    is_open = dead_end.tiles.any(tile => after.is_open(tile))
    if was_open and not is_open { @scores.hide_empty(dead_end.middle, @atlas) }
  }
}
