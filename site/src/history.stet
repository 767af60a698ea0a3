// The strokes that can be taken back.
import ./experiment { Experiment }
import ./mazes/maze { Maze }
import ./tools { Tool }

const most_strokes = 20

// `mazes` has the maze as it was before each stroke, oldest first.
pub type History { mazes: List<Maze> } where mazes.size <= most_strokes

pub fn History.new() -> History { History { mazes: [] } }

pub fn History.can_undo(self) -> Bool { not @mazes.is_empty() }

// Call this just before a tool is pressed.
pub fn History.note_press(edit self, tool: Tool, experiment: Experiment) {
  if not tool.draws() { return }
  if @mazes.size == most_strokes { _ = @mazes.remove(0) }
  @mazes.push(experiment.maze)
}

pub fn History.undo(edit self, edit experiment: Experiment) {
  if @mazes.pop() is some(earlier) { experiment.go_back_to(earlier) }
}
