// Which stroke Undo takes back, and when that stroke counts as made. undo.tests has what it does.
import ./bench { draw, draw_noted, hold, released, run, scores_of }
import ./mazes/maze { Maze }
import ./mazes/trials

test "strokes are taken back latest first, as far as the last 20" {
  var experiment = Experiment(trials.open_dish(), 1), history = History(), mazes = List<Maze>()
  for x in 44..=164 by 6 {
    mazes.push(experiment.maze)
    draw_noted(edit experiment, edit history, :wall, [(F32(x), 30)])
  }

  for maze in reverse mazes[1..] {
    history.undo(edit experiment)
    expect experiment.maze == maze
  }

  expect mazes.size == 21 and not history.can_undo()
}

test "a use of the Pipette or Follow isn't a stroke" {
  var experiment = released(trials.doorways()), history = History()
  tool = each(Tool.all)
  draw_noted(edit experiment, edit history, tool, [(20, 64)])
  expect history.can_undo() == (tool is not :pipette | :follow)
}

// A Dig that's undone later leaves its dead end on the list, and one that's undone at once doesn't.
test "a stroke counts as made when it's let go, however long it was held" {
  var experiment = released(trials.doorways()), history = History()
  history.note_press(:dig, experiment)
  hold(edit experiment, :dig, [(104, 64), (104, 10)])
  experiment.step()
  history.note_release(experiment)
  experiment.resurvey()

  is_later = each(false, true)
  if is_later { experiment.step() }
  history.undo(edit experiment)
  expect experiment.census.atlas.dead_ends.size == if is_later { 7 } else { 6 }
}

test "after a refill, a stroke counts as made before the new run, and has none of the old scores" {
  set_time_limit(2m)
  var experiment = released(trials.doorways(), seconds: 4), history = History()
  draw_noted(edit experiment, edit history, :wall, [(150, 10), (160, 10)])
  expect scores_of(experiment).sum() > 0

  history.note_refill()
  experiment = Experiment(experiment.maze, 2)
  draw(edit experiment, :pipette, [(10, 64)])
  run(edit experiment, each(0, 4))
  scores = scores_of(experiment)
  history.undo(edit experiment)
  expect scores_of(experiment) == scores
}
