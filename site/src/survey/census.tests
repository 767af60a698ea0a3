import shading { vec2 }
import ../mazes/maze { Stroke }
import ../mazes/trials
import ../rules/mind { Mind }
import ../rules/place { Place }

// Each dead end's score, from the left.
fn Census.counts(self) -> List<Size> {
  @atlas.dead_ends.map(dead_end => @count_fooled_by(dead_end.middle))
}

// Takes one cell through these places in the Mirage. Returns its fate, and how many the hall
// fooled.
fn after_visiting(places: [(F32, F32)], arousal: F32) -> (Fate?, Size) {
  maze = trials.mirage()
  var census = Census(maze), fate: Fate? = none
  census.note_placed([cell_at(places[0].0, places[0].1, arousal)], maze)
  for (x, y) in places {
    cell = cell_at(x, y, arousal)
    census.observe([cell], maze)
    fate = census.fate_of(0, cell)
  }

  (fate, census.counts()[0])
}

const corridor: (F32, F32) = (20, 68)
const hall: (F32, F32) = (120, 38)
const reservoir: (F32, F32) = (188, 100)

expect after_visiting([corridor], 1) == (:climbing, 0)
expect after_visiting([corridor, hall, hall], 1) == (:fooled, 1)
expect after_visiting([corridor, hall], 0.1) == (:straggling, 0)
expect after_visiting([hall, hall], 1) == (:climbing, 0)
expect after_visiting([corridor, hall, corridor], 1) == (:climbing, 1)
expect after_visiting([corridor, hall, corridor, hall], 1) == (:fooled, 1)
expect after_visiting([corridor, reservoir, corridor, hall], 1) == (:arrived, 0)

fn cell_at(x: F32, y: F32, arousal: F32) -> Cell {
  Cell { place: Place.near(vec2(x, y)), mind: Mind { heading: vec2(1, 0), arousal } }
}

test "a cell that comes back from another dead end isn't counted again" {
  maze = trials.doorways()
  var census = Census(maze)
  census.note_placed([cell_at(72, 64, 1)], maze)
  for (x, y) in [(72, 40), (80, 64), (94, 100), (80, 64), (72, 40)] {
    census.observe([cell_at(F32(x), F32(y), 1)], maze)
  }

  expect census.counts() == [0, 0, 1, 1, 0, 0]
}

// Three of the dead ends in Doorways.
table Stop | x: F32 | y: F32 {
  third    | 72     | 40
  fourth   | 94     | 100
  fifth    | 122    | 36
}

// A cell goes from the corridor to a stop, by following a slope or by wandering.
data Visit { stop: Stop, is_climbing: Bool }

fn was_fooled(route: [Visit], stops: [Stop]) -> Bool {
  route.any(visit => visit.is_climbing and stops.has(visit.stop))
}

fn Census.score_at(self, stop: Stop) -> Size? {
  @atlas.dead_end_at(cell_at(stop.x, stop.y, 0).place.tile())
    .map(middle => @count_fooled_by(middle))
}

test "a score is the number of cells that a dead end has fooled, wherever else they've been" (
  routes: [[Visit; 4]; 3],
) {
  var maze = trials.doorways()
  var census = Census(maze)
  census.note_placed(routes.map(_ => cell_at(80, 64, 1)), maze)
  for leg in 0..4 {
    census.observe(routes.map(_ => cell_at(80, 64, 1)), maze)
    cells = routes.map(route => {
      cell_at(route[leg].stop.x, route[leg].stop.y, if route[leg].is_climbing { 1 } else { 0 })
    })

    census.observe(cells, maze)
    for i, route in routes {
      is_coral = census.fate_of(i, cells[i]) is :fooled
      expect is_coral == was_fooled(route[..leg + 1], [route[leg].stop])
    }
  }

  for stop in Stop.all {
    expect census.score_at(stop) == routes.count(route => was_fooled(route, [stop]))
  }

  // This makes one dead end of the third and the fifth.
  maze.build_wall(Stroke { from: vec2(63, 52), to: vec2(81, 52), radius: 1.8 })
  maze.carve_path([vec2(72, 32), vec2(122, 36)], 4.2)
  census.resurvey(maze)
  expect census.score_at(:third) == routes.count(route => was_fooled(route, [:third, :fifth]))
}
