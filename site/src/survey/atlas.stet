// The dead ends of a run. A survey only sees what can be reached from the start, so the atlas keeps
// those that a wall has hidden, until digging or a reservoir disturbs them.
import ../mazes/maze { Maze }
import ../rules/grid { Side, Tile, tile_count }
import ../rules/walls { Walls }
import ./survey { DeadEnd, Survey }
import ./tunnels

// A dead end is known by its middle, which `owners` has for each of its tiles, even one that's now
// under a wall. `dead_ends` lists the same ground from left to right, and `was_erased` marks the
// tiles that have ever been taken off. `maze` is the maze as it was last seen, and `bedrock` has
// the walls that have stood for the whole run.
pub type Atlas {
  pub readonly dead_ends: List<DeadEnd> = [],
  pub readonly has_way_out: Bool = false,
  owners: List<Tile?> = List.filled(tile_count, none),
  was_erased: List<Bool> = List.filled(tile_count, false),
  maze: Maze,
  bedrock: Walls,
} where owners.size == tile_count and was_erased.size == tile_count

pub fn Atlas.new(maze: Maze) -> Atlas {
  claim result.is_only_walled_in(maze)

  var atlas = Atlas { maze, bedrock: maze.walls() }
  atlas.update(maze)
  atlas
}

// The middle of the dead end that a tile is in.
pub fn Atlas.dead_end_at(self, tile: Tile) -> Tile? { @owners[tile] }

pub fn Atlas.dead_end_with_most_of(self, tiles: [Tile]) -> Tile? {
  owners = tiles.filter_map(tile => @owners[tile])
  Set.of(owners).keys().max_by(middle => owners.count(owner => owner == middle))
}

pub fn Atlas.is_up_to_date(self, maze: Maze) -> Bool { maze == @maze }

// Whether a maze differs from the one that was last seen by nothing but new walls.
pub spec fn Atlas.is_only_walled_in(self, maze: Maze) -> Bool { maze.has_only_gained_walls(@maze) }

// Whether each dead end of an earlier atlas is still whole, in one dead end of this.
pub spec fn Atlas.covers(self, earlier: Atlas) -> Bool {
  every a: Tile {
    every b: Tile {
      if earlier.dead_end_at(a) is not none and earlier.dead_end_at(a) == earlier.dead_end_at(b) {
        @dead_end_at(a) is not none and @dead_end_at(a) == @dead_end_at(b)
      }
    }
  }
}

pub fn Atlas.update(edit self, maze: Maze) {
  claim if (old self).is_only_walled_in(maze) { @covers(old self) }
  claim @is_only_walled_in(maze)

  @erase_disturbed(maze)
  afresh = Survey.of(maze)
  for found in afresh.dead_ends { @add(found, maze) }
  @bedrock = Walls.of(tile => maze.is_wall(tile) and not @bedrock.is_open(tile))
  @restore_hidden(maze)
  @has_way_out = afresh.has_way_out
  @dead_ends = list_dead_ends(@owners)
  @maze = maze
}

// The atlas for a maze in which Undo has taken down a stroke's walls. `earlier` is the one from
// before that stroke.
//
// An update won't do, since it only erases what's near the opened ground, and a wall can make a
// dead end far away. Nor will `earlier`, since it lacks the dead ends that later strokes left
// behind when they were undone, and those keep their labels. So this starts from `earlier`, and
// carries over from the present atlas whatever the walls had no part in.
pub fn Atlas.without_walls_since(take self, earlier: Atlas, maze: Maze) -> Atlas {
  claim if earlier.is_only_walled_in(maze) { result.covers(earlier) }
  claim result.is_only_walled_in(maze)

  is_made_by_walls = earlier.ground_gained_in(@maze)
  var restored = Atlas { ..earlier, bedrock: @bedrock }

  // No survey can reach a dead end that's been filled in. Marking it as erased has the update look
  // for it again, and put it back if it's a dead end without those walls.
  for tile in 0..tile_count {
    if @owners[tile] is not none and maze.is_wall(tile) and not is_made_by_walls[tile] {
      restored.was_erased[tile] = true
    }
  }

  // A dead end that the walls neither touched nor made any part of is carried over whole.
  @erase_disturbed(maze)
  for dead_end in list_dead_ends(@owners) {
    if not dead_end.tiles.any(tile => is_made_by_walls[tile]) { restored.add(dead_end, maze) }
  }

  restored.update(maze)
  restored
}

// For each tile, whether it isn't in a dead end now, but would be after an update to this maze.
fn Atlas.ground_gained_in(self, maze: Maze) -> List<Bool> {
  var updated = copy self
  updated.update(maze)
  List.filled_by(tile_count, tile => updated.owners[tile] is not none and @owners[tile] is none)
}

fn Atlas.erase_disturbed(edit self, maze: Maze) {
  opened =
    List.filled_by(tile_count, tile => Tile(tile)).filter(tile => is_opened(tile, @maze, maze))
  if not opened.is_empty() { @erase_near(opened, maze) }
}

// Whether a tile has been dug out or has been given a reservoir.
fn is_opened(tile: Tile, before: Maze, after: Maze) -> Bool {
  (before.is_wall(tile) and not after.is_wall(tile))
    or (after.is_reservoir(tile) and not before.is_reservoir(tile))
}

// Takes off each dead end that has one of these tiles in it, beside it or in its doorway.
fn Atlas.erase_near(edit self, opened: [Tile], maze: Maze) {
  var near = Set.of(opened)
  for _ in 0..=survey.doorway_steps {
    for tile in near.keys() {
      if maze.is_wall(tile) { continue }
      near.extend(Side.all.filter_map(side => grid.beside(tile, side)))
    }
  }

  disturbed = Set.of(near.filter_map(tile => @owners[tile]))
  for tile in 0..tile_count {
    if @owners[tile] is some(middle) and disturbed.has(middle) {
      (@owners[tile], @was_erased[tile]) = (none, true)
    }
  }
}

// Puts back what was erased if the run's walls only hide it from a survey. A place that would be a
// dead end with fewer walls is one with them too, so this tries tunneling through them, and then
// leaving them all out.
fn Atlas.restore_hidden(edit self, maze: Maze) {
  claim @covers(old self)

  if not @was_erased.has(true) or @bedrock == maze.walls() { return }
  for walls in [tunnels.pierce(maze, @bedrock), @bedrock] {
    for found in Survey.supposing(walls, maze).dead_ends {
      if found.tiles.any(tile => @was_erased[tile] and @owners[tile] is none) { @add(found, maze) }
    }
  }
}

// Makes one dead end of this and all those that it overlaps.
fn Atlas.add(edit self, found: DeadEnd, maze: Maze) {
  claim @covers(old self)

  first = @owners[found.middle]
  if first is not none and found.tiles.all(tile => @owners[tile] == first) { return }

  joined = Set.of(found.tiles.filter_map(tile => @owners[tile]))
  var middle = found.middle
  for other in joined {
    if maze.clearance[other] >= maze.clearance[middle] { middle = other }
  }

  tiles = Set.of(found.tiles)
  @owners = List.filled_by(tile_count, tile => {
    is_joined = @owners[tile] is some(other) and joined.has(other)
    if is_joined or tiles.has(tile) { middle } else { @owners[tile] }
  })
}

fn list_dead_ends(owners: [Tile?]) -> List<DeadEnd> {
  var grounds = Map<Tile, List<Tile>>()
  for tile, owner in owners {
    if owner is some(middle) { grounds.get_or_insert(middle, []).push(tile) }
  }

  grounds
    .map((middle, tiles) => DeadEnd { tiles, middle })
    .sorted_by(dead_end => grid.column_of(dead_end.middle))
}
