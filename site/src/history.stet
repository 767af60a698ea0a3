// The strokes that can be taken back.
import shading { Vec2 }
import ./experiment { Experiment }
import ./mazes/maze { Maze }
import ./tools { Tool }

const most_strokes = 20

// `mazes` has the maze as it was before each stroke, oldest first.
pub type History { mazes: List<Maze> } where mazes.size <= most_strokes

pub fn History.new() -> History { History { mazes: [] } }

pub fn History.can_undo(self) -> Bool { not @mazes.is_empty() }

// Call this just before a tool is pressed.
pub fn History.note_press(edit self, tool: Tool, experiment: Experiment) {
  spec all = old @mazes + [experiment.maze]
  claim identical(@mazes, if tool.draws() { all[max(all.size - 20, 0)..] } else { old @mazes })

  if not tool.draws() { return }
  if @mazes.size == most_strokes { _ = @mazes.remove(0) }
  @mazes.push(experiment.maze)
}

pub fn History.undo(edit self, edit experiment: Experiment) {
  claim identical(@mazes, (old @mazes)[..max(old @mazes.size - 1, 0)])
  claim if (old @mazes).last() is some(earlier) {
    experiment.has_gone_back_to(earlier, old experiment.maze)
  } else {
    identical(experiment, old experiment)
  }

  // Undo never ends a run, or changes its clock or its conditions.
  claim experiment.carries_on(old experiment)

  if @mazes.pop() is some(earlier) { experiment.go_back_to(earlier) }
}

// Until there are cells, a stroke and then Undo leave the maze exactly as it was. This uses a tool
// as the page does, for a stroke of any length. It's only here to be proved.
pub fn undo_restores_the_maze(
  before: Experiment,
  earlier_strokes: History,
  tool: Tool,
  at: Vec2,
  drags: [(Vec2, Vec2)],
) -> ProofOnly<Bool> {
  claim if tool.draws() and not before.has_begun() { result }

  var experiment = copy before, history = copy earlier_strokes
  history.note_press(tool, experiment)
  tool.press(edit experiment, at)
  for (from, to) in drags {
    invariant if tool.draws() { experiment.carries_on(before) }

    tool.drag(edit experiment, from, to)
  }

  experiment.resurvey()
  history.undo(edit experiment)
  proof_only(identical(experiment.maze, before.maze))
}
