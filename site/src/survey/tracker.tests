import shading { Vec2, vec2 }
import ../mazes/maze { Stroke }
import ../mazes/trials
import ../rules/mind { Mind }
import ../rules/place { Place }

// In the Delta, a wall before the upper reservoir makes one dead end of the whole upper limb. That
// takes in the room at its top, which was one already.
const trunk = vec2(20, 64)
const limb = vec2(70, 34)
const further_up_the_limb = vec2(80, 34)
const room = vec2(189, 19)

fn cell_at(point: Vec2) -> Cell {
  Cell { place: Place.near(point), mind: Mind { heading: vec2(1, 0), arousal: 1 } }
}

type Coming = crawled | walled_in | pushed | dropped

// Brings a cell onto the limb, and then says for each point of a route whether it goes in there.
fn entries(coming: Coming, route: [Vec2]) -> List<Bool> {
  var maze = trials.delta(), tracker = Tracker()
  earlier = Atlas(maze)
  if coming is not :dropped {
    tracker.note_placed([cell_at(if coming is :walled_in { limb } else { trunk })], earlier, maze)
  }

  maze.build_wall(Stroke { from: vec2(160, 50), to: vec2(160, 62), radius: 1.8 })
  var atlas = copy earlier
  atlas.update(maze)
  tracker.note_survey(earlier)
  if coming is :pushed | :dropped { tracker.note_placed([cell_at(limb)], atlas, maze) }

  var found = List<Bool>()
  for point in route {
    found.push(tracker.note_crawl(0, Place.near(point).tile(), atlas, maze) is not none)
  }

  found
}

test "a cell that crawls into a dead end goes in once, wherever it goes inside" {
  expect entries(:crawled, [limb, further_up_the_limb, room]) == [true, false, false]
}

test "a cell that's shut in only goes in as it reaches the part that was a dead end already" {
  coming = each(Coming.walled_in, :pushed)
  expect entries(coming, [further_up_the_limb, room, room, limb]) == [false, true, false, false]
}

test "a cell that's dropped in a dead end doesn't go in while it stays there" {
  expect entries(:dropped, [further_up_the_limb, room]) == [false, false]
}

test "a cell that leaves and comes back goes in at the door, however it first came" {
  coming = each(Coming.walled_in, :pushed, :dropped)
  expect entries(coming, [trunk, limb, room]) == [false, true, false]
}
