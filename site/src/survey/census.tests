import shading { vec2 }
import ../mazes/trials
import ../rules/mind { Mind }
import ../rules/place { Place }

// Takes one cell through these places in the Mirage. Returns its fate, and how many the hall
// fooled.
fn after_visiting(places: [(F32, F32)], arousal: F32) -> (Fate?, Size) {
  maze = trials.mirage()
  var census = Census(maze), fate: Fate? = none
  for (x, y) in places {
    cell = cell_at(x, y, arousal)
    census.observe([cell], maze)
    fate = census.fate_of(0, cell)
  }

  (fate, census.fooled_counts[0])
}

const corridor: (F32, F32) = (20, 68)
const hall: (F32, F32) = (120, 38)
const reservoir: (F32, F32) = (188, 100)

expect after_visiting([corridor], 1) == (:climbing, 0)
expect after_visiting([corridor, hall, hall], 1) == (:fooled, 1)
expect after_visiting([corridor, hall], 0.1) == (:straggling, 0)
expect after_visiting([hall, hall], 1) == (:climbing, 0)
expect after_visiting([corridor, hall, corridor], 1) == (:climbing, 1)
expect after_visiting([corridor, hall, corridor, hall], 1) == (:fooled, 1)
expect after_visiting([corridor, reservoir, corridor, hall], 1) == (:arrived, 0)

fn cell_at(x: F32, y: F32, arousal: F32) -> Cell {
  Cell { place: Place.near(vec2(x, y)), mind: Mind { heading: vec2(1, 0), arousal } }
}

test "a cell that comes back from another dead end isn't counted again" {
  maze = trials.doorways()
  var census = Census(maze)
  for (x, y) in [(72, 64), (72, 40), (80, 64), (94, 100), (80, 64), (72, 40)] {
    census.observe([cell_at(F32(x), F32(y), 1)], maze)
  }

  expect census.fooled_counts == [0, 0, 1, 1, 0, 0]
}
