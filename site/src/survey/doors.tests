// Rooms that are found from their doors, and how many cells they fool in a run.
import shading { vec2 }
import ../bench { drawn_on, is_hatched, released, scores_of, square_room }
import ../mazes/trials
import ../report { Report }

fn open_dish_with(walls: [List<(F32, F32)>]) -> Maze { drawn_on(trials.open_dish(), :wall, walls) }

const round_room: List<(F32, F32)> = [
  (148, 58), (141, 43), (120, 34), (99, 43), (90, 64), (99, 85), (120, 94), (141, 85), (148, 70),
]

test "a room whose door faces away from the start fools the cells that climb in" {
  set_time_limit(5m)
  (wall, fewest, most) = each((square_room, 900, 1400), (round_room, 650, 1050))
  experiment = released(open_dish_with([wall]), seconds: 40)
  labels = scores_of(experiment)
  expect labels.size == 1 and fewest <= labels[0] <= most and is_hatched(experiment, 120, 64)
}

test "a post in its doorway doesn't hide a room" {
  set_time_limit(5m)
  room: List<(F32, F32)> = [(100, 58), (100, 34), (160, 34), (160, 94), (100, 94), (100, 70)]
  labels = scores_of(released(open_dish_with([room, [(98, 64)]]), seconds: 30))
  expect labels.size == 1 and 900 <= labels[0] <= 1500
}

const wide_doored_room: List<(F32, F32)> = [
  (100, 50), (100, 34), (160, 34), (160, 94), (100, 94), (100, 78),
]

test "a post in the middle of a wide door leaves it one door" {
  set_time_limit(5m)
  labels = scores_of(released(open_dish_with([wide_doored_room, [(100, 64)]]), seconds: 30))
  expect labels.size == 1 and 1000 <= labels[0] <= 1500
}

test "a wall that's more than a post makes a wide door into two" {
  set_time_limit(5m)
  maze = open_dish_with([wide_doored_room, [(100, 60), (100, 68)]])
  expect scores_of(released(maze, seconds: 30)).is_empty()
}

test "a box that stands on a slant is a dead end" {
  set_time_limit(5m)
  box: List<(F32, F32)> = [(109, 96), (161, 66), (141, 32), (89, 62)]
  labels = scores_of(released(open_dish_with([box]), seconds: 30))
  expect labels.size == 1 and 450 <= labels[0] <= 800
}

test "a room with two doors is no dead end" {
  set_time_limit(5m)
  upper: List<(F32, F32)> = [(100, 58), (100, 34), (160, 34), (160, 58)]
  lower: List<(F32, F32)> = [(100, 70), (100, 94), (160, 94), (160, 70)]
  experiment = released(open_dish_with([upper, lower]), seconds: 40)
  expect scores_of(experiment).is_empty() and experiment.census.atlas.dead_ends.is_empty()
}

test "the far end of a room can be a dead end, though the room has a reservoir" {
  set_time_limit(5m)
  wall: List<(F32, F32)> = [(104, 80), (97, 76), (118, 40), (150, 59), (129, 95), (122, 91)]
  maze = drawn_on(open_dish_with([wall]), :reservoir, [[(120, 72)]])
  [label] = Report.of(released(maze, seconds: 30)).labels else panic("not one label")
  expect label.fooled < 250

  // From the middle of its door, the room is 42 tiles deep and 37 wide, and its reservoir ends 21
  // tiles in.
  (offset, inward) = (label.at - vec2(113, 85.5), vec2(21, -36).normalize_or_zero())
  expect 21 < offset.dot(inward) < 42 and offset.dot(inward.perpendicular()).abs() < 18
}
