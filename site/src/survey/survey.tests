import math { tau }
import shading { Vec2, direction, mix, vec2 }
import ../mazes/layout { Layout }
import ../mazes/maze { Stroke, disk }
import ../mazes/trials
import ../rules/dice { Dice }
import ../rules/grid { columns, rows, tile_count }
import ./towns { Town, junction_count, site_of }

// A straight corridor along row 64, from the start to a reservoir.
fn corridor() -> Maze {
  var maze = trials.solid_block()
  maze.carve_path([maze.start, vec2(184, 64)], 4)
  maze
}

fn Survey.at(self, x: F32, y: F32) -> Size? {
  @dead_ends.find_where(dead_end => dead_end.tiles.has(Place.near(vec2(x, y)).tile()))
}

expect Survey.of(corridor()).dead_ends.is_empty()
expect Survey.of(trials.open_dish()).dead_ends.is_empty()
expect Survey.of(trials.doorways()).dead_ends.size == 6
expect Survey.of(trials.mirage()).dead_ends.size == 1
expect not Survey.of(trials.solid_block()).has_way_out

test "a side passage and its room are one dead end, which begins past the door" {
  var maze = corridor()
  maze.carve_path([vec2(80, 64), vec2(80, 20)], 4)
  maze.carve(disk(vec2(80, 20), 12))
  survey = Survey.of(maze)
  expect survey.dead_ends.size == 1
    and (center_of(survey.dead_ends[0].middle) - vec2(80, 20)).length() < 2
  expect survey.at(80, 45) == 0 and survey.at(88, 20) == 0
  expect survey.at(80, 64) is none and survey.at(80, 59) is none and survey.at(120, 64) is none

  maze.add_reservoir(disk(vec2(80, 20), 3))
  expect Survey.of(maze).dead_ends.is_empty()
}

test "a crack is only a nook, until it has fifty tiles" {
  (length, expected) = each((22, 0), (28, 1))
  var maze = corridor()

  // This is two tiles wide, and the corridor's edge is at row 60.
  maze.carve_path([vec2(80, 64), vec2(80, 61 - F32(length))], 1)
  expect Survey.of(maze).dead_ends.size == expected
}

test "a long way round isn't a dead end, though a passage off it is" {
  var maze = corridor()
  maze.carve_path([vec2(60, 64), vec2(60, 30), vec2(100, 30), vec2(100, 64)], 4)
  expect Survey.of(maze).dead_ends.is_empty()

  maze.carve_path([vec2(100, 30), vec2(140, 30)], 4)
  survey = Survey.of(maze)
  expect survey.dead_ends.size == 1 and survey.at(135, 30) == 0 and survey.at(80, 30) is none
}

test "a loop that has only one door is a dead end" {
  var maze = corridor()
  maze.carve_path([vec2(60, 64), vec2(60, 10), vec2(100, 10), vec2(100, 35), vec2(60, 35)], 4)
  survey = Survey.of(maze)
  expect survey.dead_ends.size == 1 and survey.at(60, 45) == 0 and survey.at(100, 20) == 0
}

fn DeadEnd.has(self, point: Vec2) -> Bool { @tiles.has(Place.near(point).tile()) }

test "all that's behind one street, with no reservoir, is found as one dead end" (seed: u32) {
  town = Town.random(seed)
  survey = Survey.of(town.carved())
  expect survey.has_way_out == town.has_way_out()
  if not town.has_way_out() {
    expect survey.dead_ends.is_empty()
    return
  }

  for door in town.streets {
    part = town.dead_end_behind(door)
    if part.is_empty() { continue }
    expect survey.dead_ends.count(found => part.all(junction => found.has(site_of(junction)))) == 1
  }
}

// Two streets that leave one junction can count as one door or as two, so the junction is the most
// that's allowed.
test "each dead end that's found has one door and no reservoir" (seed: u32) {
  town = Town.random(seed)
  for found in Survey.of(town.carved()).dead_ends {
    streets = town.streets.filter(street => {
      [0.25, 0.5, 0.75].any(
        along => found.has(site_of(street.from).mix(site_of(street.to), F32(along)))
      )
    })

    expect not streets.is_empty()
    expect any door in 0..junction_count { streets.all(street => town.is_behind(street, door)) }
  }
}

test "a street that leads somewhere can be walked from end to end without entering a dead end" (
  seed: u32,
) {
  town = Town.random(seed)
  tiles = Survey.of(town.carved()).dead_ends.flat_map(found => found.tiles)
  for street in town.streets {
    if any door in 0..junction_count { town.is_behind(street, door) } { continue }
    ground = Stroke { from: site_of(street.from), to: site_of(street.to), radius: town.radius }

    // At a bend, a dead end can graze the round end of the widest streets, behind the turn.
    expect tiles.count(tile => ground.depth_at(center_of(tile)) > 0.5) == 0
  }
}

// How many steps it takes to walk to each tile from the start, if that can be done.
fn steps_to_each_tile(maze: Maze, filled_in: Set<Tile>) -> List<Int?> {
  var steps: List<Int?> = List.filled(tile_count, none)
  var front: List<Int> = [Place.near(maze.start).tile()], taken = 0
  while not front.is_empty() {
    var next = List<Int>()
    for tile in front {
      if steps[tile] is not none or maze.is_wall(tile) or filled_in.has(tile) { continue }
      steps[tile] = taken
      next.extend([tile - 1, tile + 1, tile - columns, tile + columns])
    }

    (front, taken) = (next, taken + 1)
  }

  steps
}

fn scribbled_on(layout: Layout, seed: u32) -> Maze {
  var maze = layout.build(seed), dice = Dice { state: seed }
  for _ in 0..dice.below(16) {
    from = vec2(dice.roll() * columns, dice.roll() * rows)
    to = from + vec2(dice.roll() - 0.5, dice.roll() - 0.5) * 120
    match dice.below(7) {
      0 => maze.add_reservoir(disk(from, 6))
      1..=3 => maze.carve(Stroke { from, to, radius: 4.2 })
      else => maze.build_wall(Stroke { from, to, radius: 1.8 })
    }
  }

  maze
}

test "in any drawing, the dead ends can be reached, and none is on the way to anywhere else" (
  layout: Layout,
  seed: u32,
) {
  set_time_limit(2m)
  maze = scribbled_on(layout, seed)
  survey = Survey.of(maze)
  steps = steps_to_each_tile(maze, Set())
  expect survey.has_way_out
    == any tile in 0..tile_count { maze.is_reservoir(tile) and steps[tile] is not none }

  tiles = survey.dead_ends.flat_map(found => found.tiles)
  inside = Set.of(tiles)
  expect inside.size == tiles.size and tiles.all(tile => steps[tile] is not none)

  steps_around = steps_to_each_tile(maze, inside)
  expect every tile in 0..tile_count { inside.has(tile) or steps_around[tile] == steps[tile] }
}

// ## Rooms

// A room in the Open dish. Its wall runs through `corners`, and its door is from the last of them
// back to the first.
data Room { corners: List<Vec2>, post: Vec2? }

// Boxes that are open at one end, boxes with a narrower door, and round rooms, facing any way.
fn Room.random(seed: u32) -> Room {
  var dice = Dice { state: seed }
  half_width = mix(9, 22, dice.roll())
  half_depth = half_width * mix(1, 1.5, dice.roll())
  jamb = vec2(half_depth, half_width * mix(0.3, 0.7, dice.roll()))
  box = [vec2(half_depth, half_width), vec2(-half_depth, half_width)]
  one_side: List<Vec2> = match dice.below(3) {
    0 => box[..]
    1 => [jamb][..] + box
    else => List.filled_by(6, k => {
      direction(mix(jamb.y / half_depth, tau * 0.45, F32(k) / 5)) * half_depth
    })
  }

  (middle, turn) = (vec2(120, 54 + 20 * dice.roll()), direction(dice.roll() * tau))
  outline = one_side + one_side.reversed().map(point => vec2(point.x, -point.y))
  post = vec2(one_side[0].x + 6 * (dice.roll() - 0.5), one_side[0].y * (dice.roll() - 0.5))
  Room {
    corners: outline.map(point => middle + point.rotate(turn)),
    post: if one_side[0].y > 6 and dice.roll() < 0.5 { middle + post.rotate(turn) } else { none },
  }
}

fn Room.built(self) -> Maze {
  var maze = trials.open_dish()
  for k in 1..@corners.size {
    maze.build_wall(Stroke { from: @corners[k - 1], to: @corners[k], radius: 1.8 })
  }

  if @post is some(at) { maze.build_wall(disk(at, 1.8)) }
  maze
}

// How far a point is inside the line that leaves one corner for the next.
fn Room.depth_past(self, corner: Size, point: Vec2) -> F32 {
  side = @corners[(corner + 1) % @corners.size] - @corners[corner]
  (point - @corners[corner]).dot(side.normalize_or_zero().perpendicular())
}

// A post that touches one side of the door can carry it out a little way.
fn Room.has(self, point: Vec2) -> Bool {
  every corner in 0..@corners.size { @depth_past(corner, point) > -1 }
}

test "a room with one door is one dead end, whatever its shape and whichever way it faces" {
  set_time_limit(5m)
  room = Room.random(u32(each(0..150)))
  maze = room.built()
  dead_ends = Survey.of(maze).dead_ends
  expect dead_ends.size == 1 and dead_ends[0].tiles.all(tile => room.has(center_of(tile)))

  // At most 120 tiles are left out, beyond the doorway.
  found = Set.of(dead_ends[0].tiles)
  expect List.filled_by(tile_count, tile => Tile(tile)).count(tile => {
    point = center_of(tile)
    not found.has(tile)
      and not maze.is_wall(tile)
      and room.depth_past(room.corners.size - 1, point) > 9
      and room.has(point)
  }) <= 120
}
