// Street maps, whose dead ends can be worked out without looking at a tile. A town's junctions
// stand in four rows of six, and each street joins two that are next to each other.
import shading { Vec2, vec2 }
import ../mazes/maze { Maze, disk }
import ../rules/dice { Dice }

pub const junction_count = 24

pub data Street { from: Int, to: Int }
pub data Town { streets: List<Street>, start: Int, reservoirs: List<Int>, radius: F32 }

pub fn site_of(junction: Int) -> Vec2 {
  vec2(19 + 34 * F32(junction % 6), 13 + 34 * F32(junction / 6))
}

// These run from scraps that lead nowhere to networks that are full of loops.
pub fn Town.random(seed: u32) -> Town {
  var dice = Dice { state: seed }, streets = List<Street>(), reservoirs = List<Int>()
  share = 0.45 + 0.35 * dice.roll()
  for from in 0..junction_count {
    if from % 6 < 5 and dice.roll() < share { streets.push(Street { from, to: from + 1 }) }
    if from / 6 < 3 and dice.roll() < share { streets.push(Street { from, to: from + 6 }) }
  }

  for _ in 0..=dice.below(3) { reservoirs.push(dice.below(junction_count)) }
  Town { streets, reservoirs, start: dice.below(junction_count), radius: 2.5 + 2.5 * dice.roll() }
}

pub fn Town.carved(self) -> Maze {
  var maze = Maze.solid(site_of(@start))
  maze.carve(disk(maze.start, @radius))
  for street in @streets {
    maze.carve_path([site_of(street.from), site_of(street.to)], @radius)
  }

  for junction in @reservoirs { maze.add_reservoir(disk(site_of(junction), @radius)) }
  maze
}

// The junctions that can be walked to from one of them.
fn Town.reached_from(self, first: Int, is_shut: fn(Street) -> Bool) -> List<Int> {
  var reached: List<Int> = [first], done = 0
  while reached.get(done) is some(here) {
    for street in @streets {
      there = if street.from == here { street.to } else { street.from }
      if street.meets(here) and not is_shut(street) and not reached.has(there) {
        reached.push(there)
      }
    }

    done += 1
  }

  reached
}

fn Street.meets(self, junction: Int) -> Bool { @from == junction or @to == junction }

pub fn Town.has_way_out(self) -> Bool {
  @reached_from(@start, _ => false).any(junction => @reservoirs.has(junction))
}

fn Town.is_empty(self, part: [Int]) -> Bool {
  not part.any(junction => junction == @start or @reservoirs.has(junction))
}

// The junctions of the dead end that has this street as its door, or none of them if it isn't one.
pub fn Town.dead_end_behind(self, door: Street) -> List<Int> {
  for end in [door.from, door.to] {
    part = @reached_from(end, street => street == door)
    if @is_empty(part) and @reached_from(@start, _ => false).has(end) { return part }
  }

  []
}

// Whether there's no way from a street to the start or a reservoir, but through this junction.
pub fn Town.is_behind(self, street: Street, junction: Int) -> Bool {
  end = if street.from == junction { street.to } else { street.from }
  @is_empty(@reached_from(end, other => other.meets(junction)))
}
