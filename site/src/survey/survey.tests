import shading { Vec2, vec2 }
import ../mazes/layout { Layout }
import ../mazes/maze { Stroke, disk }
import ../mazes/trials
import ../rules/dice { Dice }
import ../rules/grid { columns, rows, tile_count }
import ./towns { Town, junction_count, site_of }

// A straight corridor along row 64, from the start to a reservoir.
fn corridor() -> Maze {
  var maze = trials.solid_block()
  maze.carve_path([maze.start, vec2(184, 64)], 4)
  maze
}

fn Survey.at(self, x: F32, y: F32) -> Size? {
  @dead_ends.find_where(dead_end => dead_end.tiles.has(Place.near(vec2(x, y)).tile()))
}

expect Survey.of(corridor()).dead_ends.is_empty()
expect Survey.of(trials.open_dish()).dead_ends.is_empty()
expect Survey.of(trials.doorways()).dead_ends.size == 6
expect Survey.of(trials.mirage()).dead_ends.size == 1
expect not Survey.of(trials.solid_block()).has_way_out

test "a side passage and its room are one dead end, which begins past the door" {
  var maze = corridor()
  maze.carve_path([vec2(80, 64), vec2(80, 20)], 4)
  maze.carve(disk(vec2(80, 20), 12))
  survey = Survey.of(maze)
  expect survey.dead_ends.size == 1
    and (center_of(survey.dead_ends[0].middle) - vec2(80, 20)).length() < 2
  expect survey.at(80, 45) == 0 and survey.at(88, 20) == 0
  expect survey.at(80, 64) is none and survey.at(80, 59) is none and survey.at(120, 64) is none

  maze.add_reservoir(disk(vec2(80, 20), 3))
  expect Survey.of(maze).dead_ends.is_empty()
}

test "a crack is only a nook, until it has fifty tiles" {
  (length, expected) = each((22, 0), (28, 1))
  var maze = corridor()

  // This is two tiles wide, and the corridor's edge is at row 60.
  maze.carve_path([vec2(80, 64), vec2(80, 61 - F32(length))], 1)
  expect Survey.of(maze).dead_ends.size == expected
}

test "a long way round isn't a dead end, though a passage off it is" {
  var maze = corridor()
  maze.carve_path([vec2(60, 64), vec2(60, 30), vec2(100, 30), vec2(100, 64)], 4)
  expect Survey.of(maze).dead_ends.is_empty()

  maze.carve_path([vec2(100, 30), vec2(140, 30)], 4)
  survey = Survey.of(maze)
  expect survey.dead_ends.size == 1 and survey.at(135, 30) == 0 and survey.at(80, 30) is none
}

test "a loop that has only one door is a dead end" {
  var maze = corridor()
  maze.carve_path([vec2(60, 64), vec2(60, 10), vec2(100, 10), vec2(100, 35), vec2(60, 35)], 4)
  survey = Survey.of(maze)
  expect survey.dead_ends.size == 1 and survey.at(60, 45) == 0 and survey.at(100, 20) == 0
}

fn DeadEnd.has(self, point: Vec2) -> Bool { @tiles.has(Place.near(point).tile()) }

test "all that's behind one street, with no reservoir, is found as one dead end" (seed: u32) {
  town = Town.random(seed)
  survey = Survey.of(town.carved())
  expect survey.has_way_out == town.has_way_out()
  if not town.has_way_out() {
    expect survey.dead_ends.is_empty()
    return
  }

  for door in town.streets {
    part = town.dead_end_behind(door)
    if part.is_empty() { continue }
    expect survey.dead_ends.count(found => part.all(junction => found.has(site_of(junction)))) == 1
  }
}

// Two streets that leave one junction can count as one door or as two, so the junction is the most
// that's allowed.
test "each dead end that's found has one door and no reservoir" (seed: u32) {
  town = Town.random(seed)
  for found in Survey.of(town.carved()).dead_ends {
    streets = town.streets.filter(street => {
      [0.25, 0.5, 0.75].any(
        along => found.has(site_of(street.from).mix(site_of(street.to), F32(along)))
      )
    })

    expect not streets.is_empty()
    expect any door in 0..junction_count { streets.all(street => town.is_behind(street, door)) }
  }
}

test "a street that leads somewhere can be walked from end to end without entering a dead end" (
  seed: u32,
) {
  town = Town.random(seed)
  tiles = Survey.of(town.carved()).dead_ends.flat_map(found => found.tiles)
  for street in town.streets {
    if any door in 0..junction_count { town.is_behind(street, door) } { continue }
    ground = Stroke { from: site_of(street.from), to: site_of(street.to), radius: town.radius }

    // At a bend, a dead end can graze the round end of the widest streets, behind the turn.
    expect tiles.count(tile => ground.depth_at(center_of(tile)) > 0.5) == 0
  }
}

// How many steps it takes to walk to each tile from the start, if that can be done.
fn steps_to_each_tile(maze: Maze, filled_in: Set<Tile>) -> List<Int?> {
  var steps: List<Int?> = List.filled(tile_count, none)
  var front: List<Int> = [Place.near(maze.start).tile()], taken = 0
  while not front.is_empty() {
    var next = List<Int>()
    for tile in front {
      if steps[tile] is not none or maze.is_wall(tile) or filled_in.has(tile) { continue }
      steps[tile] = taken
      next.extend([tile - 1, tile + 1, tile - columns, tile + columns])
    }

    (front, taken) = (next, taken + 1)
  }

  steps
}

fn scribbled_on(layout: Layout, seed: u32) -> Maze {
  var maze = layout.build(seed), dice = Dice { state: seed }
  for _ in 0..dice.below(16) {
    from = vec2(dice.roll() * columns, dice.roll() * rows)
    to = from + vec2(dice.roll() - 0.5, dice.roll() - 0.5) * 120
    match dice.below(7) {
      0 => maze.add_reservoir(disk(from, 6))
      1..=3 => maze.carve(Stroke { from, to, radius: 4.2 })
      else => maze.build_wall(Stroke { from, to, radius: 1.8 })
    }
  }

  maze
}

test "in any drawing, the dead ends can be reached, and none is on the way to anywhere else" (
  layout: Layout,
  seed: u32,
) {
  set_time_limit(2m)
  maze = scribbled_on(layout, seed)
  survey = Survey.of(maze)
  steps = steps_to_each_tile(maze, Set())
  expect survey.has_way_out
    == any tile in 0..tile_count { maze.is_reservoir(tile) and steps[tile] is not none }

  tiles = survey.dead_ends.flat_map(found => found.tiles)
  inside = Set.of(tiles)
  expect inside.size == tiles.size and tiles.all(tile => steps[tile] is not none)

  steps_around = steps_to_each_tile(maze, inside)
  expect every tile in 0..tile_count { inside.has(tile) or steps_around[tile] == steps[tile] }
}
