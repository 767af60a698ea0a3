// Finds a maze's dead ends. This is the student's map, for keeping score, and no cell can see it.
//
// It looks in two ways. First it cuts the maze into slices across the walk from the start, and
// finds the branches that lead nowhere. That suits passages, but a slice can pass over a door that
// faces another way. So it then finds the doors from the shape of the walls, and adds each room
// that the first way missed.
import ../mazes/maze { Maze, center_of }
import ../rules/grid { Tile, tile_count }
import ../rules/place { Place }
import ../rules/walk { Walk }
import ../rules/walls { Walls }
import ./doors
import ./slices { Slice }

// A cell that only looks in at the door wasn't fooled, so a dead end begins this many slices in.
const threshold = 3
pub const doorway_steps = threshold * slices.thickness

// Anything with fewer tiles than this is only a nook.
const smallest_area = 50

// A slice can slant into a junction, so a dead end that has no more tiles than this between it and
// its door is as good as whole.
const most_left_out = 120

// `middle` is the roomiest place in it.
pub data DeadEnd { tiles: List<Tile>, middle: Tile }

pub type Survey { pub readonly dead_ends: List<DeadEnd> = [], pub readonly has_way_out: Bool }

// A cell that finds a reservoir wasn't fooled, and a label has to stand in its own dead end.
spec fn Survey.is_sound_in(self, maze: Maze) -> Bool {
  every found in @dead_ends {
    found.tiles.has(found.middle) and every tile in found.tiles { not maze.is_reservoir(tile) }
  }
}

// A dead end is a part of the maze that has one door and no reservoir. A maze in which no reservoir
// can be reached has no right way, and so no wrong ones.
pub fn Survey.of(maze: Maze) -> Survey { Survey.supposing(maze.walls(), maze) }

// The survey that a maze would have if these were its walls.
pub fn Survey.supposing(walls: Walls, maze: Maze) -> Survey {
  claim result.has_way_out or result.dead_ends.is_empty()
  claim result.is_sound_in(maze)

  from_start = Walk(walls, [Place.near(maze.start).tile()])
  var survey = Survey { has_way_out: from_start.order.any(tile => maze.is_reservoir(tile)) }
  if not survey.has_way_out { return survey }

  survey.add_branches(walls, from_start, maze)
  survey.add_rooms(walls, from_start, maze)
  survey
}

// The corner of a room is wider than it's deep, and doesn't count.
fn is_roomy(area: Int, door_width: Int) -> Bool {
  area >= max(door_width * door_width * 3 / 4, smallest_area)
}

fn Survey.add(edit self, take tiles: List<Tile>, maze: Maze) {
  // Where a passage is as wide all along, this picks a place halfway down it.
  halfway = center_of(tiles[tiles.size / 2])
  roomiest =
    tiles.max_by(tile => maze.clearance[tile] - 0.03 * (center_of(tile) - halfway).length())
  @dead_ends.push(DeadEnd { middle: roomiest else tiles[0], tiles })
}

// ## Branches, found from the slices

// A branch is all that lies beyond one slice, which is its mouth. The nearest mouths come first, so
// a branch takes in any others that lead off it.
fn Survey.add_branches(edit self, walls: Walls, from_start: Walk, maze: Maze) {
  claim @has_way_out == old @has_way_out
  claim if (old self).is_sound_in(maze) { @is_sound_in(maze) }

  all = slices.cut(walls, from_start)
  has_reservoir = all.map(slice => slice.tiles.any(tile => maze.is_reservoir(tile)))
  var taken = Set<Size>()
  for mouth in 0..all.size {
    if taken.has(mouth) or is_in_a_junction(all[mouth]) { continue }
    inside = closed_off_by(mouth, all, has_reservoir) else continue
    if not is_roomy(inside.sum(k => all[k].tiles.size), all[mouth].width()) { continue }
    deep = inside.filter(k => all[k].depth >= all[mouth].depth + threshold)
    if deep.is_empty() { continue }
    for k in inside { taken.add(k) }
    @add(deep.flat_map(k => all[k].tiles), maze)
  }
}

// Where two ways have merged, a slanting slice still reaches back across their junction, by as many
// steps as it's wide. A dead end has to begin beyond that.
fn is_in_a_junction(mouth: Slice) -> Bool {
  merged = mouth.merged_at else return false
  (mouth.depth + threshold - merged) * slices.thickness <= mouth.width()
}

// The slices from a mouth onward, unless they lead to a reservoir or back out by another way.
fn closed_off_by(mouth: Size, all: [Slice], has_reservoir: [Bool]) -> List<Size>? {
  claim if result is some(found) {
    every k in found { k < has_reservoir.size and not has_reservoir[k] }
  }

  var inside = Set.of([mouth]), waiting: List<Size> = [mouth]
  while waiting.pop() is some(k) {
    invariant every seen in inside {
      waiting.has(seen) or (seen < has_reservoir.size and not has_reservoir[seen])
    }

    if has_reservoir[k] or (k != mouth and all[k].depth == all[mouth].depth) { return none }
    for next in all[k].neighbors {
      if all[next].depth < all[mouth].depth or inside.has(next) { continue }
      inside.add(next)
      waiting.push(next)
    }
  }

  inside.keys()
}

// ## Rooms, found from their doors

// Adds each room that the slices have passed over, or have found only a part of.
fn Survey.add_rooms(edit self, walls: Walls, from_start: Walk, maze: Maze) {
  claim @has_way_out == old @has_way_out
  claim if (old self).is_sound_in(maze) { @is_sound_in(maze) }

  rooms = doors.empty_rooms(walls, from_start, maze)
    .filter(room => is_roomy(room.area, room.door.width()))

  // The largest come first, since they take in any others that are behind their doors.
  var is_seen = List.filled(tile_count, false)
  for room in rooms.sorted_by(room => -room.area) {
    if room.door.sill(walls).any(tile => is_seen[tile]) { continue }
    inside = room.door.walk_in(walls)
    for tile in inside.order { is_seen[tile] = true }
    @add_room(past_the_doorway(inside, from_start, walls), maze)
  }
}

// This takes in any corner of the doorway that's soonest reached from the room's side.
fn past_the_doorway(inside: Walk, from_start: Walk, walls: Walls) -> Set<Tile> {
  var room = Set.of(inside.order.filter(tile => inside.distances[tile] >= doorway_steps))
  doorway = inside.order.filter(tile => 0 < inside.distances[tile] < doorway_steps)
  for tile in doorway.sorted_by(tile => from_start.distances[tile]) {
    if from_start.way_to(tile, next => walls.is_open(next) and not room.has(next)) is none {
      room.add(tile)
    }
  }

  room
}

// A room takes the place of the dead ends that it overlaps, unless they have nearly all of it.
fn Survey.add_room(edit self, take room: Set<Tile>, maze: Maze) {
  claim @has_way_out == old @has_way_out
  claim if (old self).is_sound_in(maze) { @is_sound_in(maze) }

  found = @dead_ends.filter(dead_end => dead_end.tiles.any(tile => room.has(tile)))
  for dead_end in found { room.extend(dead_end.tiles) }
  missed = room.size - found.sum(dead_end => dead_end.tiles.size)
  if room.is_empty() or (missed <= most_left_out and not found.is_empty()) { return }

  // Measuring a room from its door isn't proved, so this makes sure of what it said.
  tiles = room.keys()
  if tiles.any(tile => maze.is_reservoir(tile)) { return }
  @dead_ends.retain(dead_end => not room.has(dead_end.middle))
  @add(tiles, maze)
}
