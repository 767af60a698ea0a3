// The strokes that can be taken back. undo.stet has what taking one back does.
import shading { Vec2 }
import ./experiment { Experiment, Snapshot }
import ./tools { Tool }

const most_strokes = 20

// `snapshots` has one from before each stroke, oldest first.
pub type History { snapshots: List<Snapshot> } where snapshots.size <= most_strokes

pub fn History.new() -> History { History { snapshots: [] } }

pub fn History.can_undo(self) -> Bool { not @snapshots.is_empty() }

// Call this just before a tool is pressed.
pub fn History.note_press(edit self, tool: Tool, experiment: Experiment) {
  spec all = old @snapshots + [experiment.snapshot()]
  claim identical(
    @snapshots,
    if tool.draws() { all[max(all.size - 20, 0)..] } else { old @snapshots },
  )

  if not tool.draws() { return }
  if @snapshots.size == most_strokes { _ = @snapshots.remove(0) }
  @snapshots.push(experiment.snapshot())
}

// Whether this goes back to the same mazes as an earlier history.
spec fn History.has_the_mazes_of(self, earlier: History) -> Bool {
  @snapshots.size == earlier.snapshots.size
    and every k, snapshot in @snapshots { identical(snapshot.maze, earlier.snapshots[k].maze) }
}

// Call this as a stroke is let go, before the dead ends are found again.
pub fn History.note_release(edit self, experiment: Experiment) {
  claim @has_the_mazes_of(old self)

  if edit @snapshots.last() is some(latest) { latest.note_release(experiment) }
}

// The strokes outlast a refill, but the run's dead ends and scores don't.
pub fn History.note_refill(edit self) {
  claim @has_the_mazes_of(old self)
  claim every snapshot in @snapshots { snapshot.made is :before_the_run }

  for edit snapshot in @snapshots { snapshot.made = :before_the_run }
}

pub fn History.undo(edit self, edit experiment: Experiment) {
  claim identical(@snapshots, (old @snapshots)[..max(old @snapshots.size - 1, 0)])
  claim if (old @snapshots).last() is some(earlier) {
    experiment.has_gone_back_to(earlier.maze, old experiment.maze)
  } else {
    identical(experiment, old experiment)
  }

  // Undo never ends a run, or changes its clock or its conditions.
  claim experiment.carries_on(old experiment)

  if @snapshots.pop() is some(earlier) { experiment.go_back_to(earlier) }
}

// Until there are cells, a stroke and then Undo leave the maze exactly as it was. This uses a tool
// as the page does, for a stroke of any length. It's only here to be proved.
pub fn undo_restores_the_maze(
  before: Experiment,
  earlier_strokes: History,
  tool: Tool,
  at: Vec2,
  drags: [(Vec2, Vec2)],
) -> ProofOnly<Bool> {
  claim if tool.draws() and not before.has_begun() { result }

  var experiment = copy before, history = copy earlier_strokes
  history.note_press(tool, experiment)
  tool.press(edit experiment, at)
  for (from, to) in drags {
    invariant if tool.draws() { experiment.carries_on(before) }

    tool.drag(edit experiment, from, to)
  }

  history.note_release(experiment)
  experiment.resurvey()
  history.undo(edit experiment)
  proof_only(identical(experiment.maze, before.maze))
}
