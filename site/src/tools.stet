// What a press or a drag on the dish does.
import shading { Vec2 }
import ./experiment { Experiment }
import ./mazes/maze { Stroke }
import ./survey/census

// `radius` is in tiles.
pub table Tool | title: Str  | radius: F32 | tip: Str {
  wall         | "Wall"      | 1.8         | "Drag to build a wall"
  dig          | "Dig"       | 4.2         | "Drag to dig a passage"
  reservoir    | "Reservoir" | 6           | "Click or drag to pour a reservoir"
  pipette      | "Pipette"   | 4           | "Click to drop 1,000 cells"
  follow       | "Follow"    | 2.5         | "Click a cell to put it under the magnifier"
}

const cells_in_a_drop = 1000

// Whether a use of it is a stroke, which Undo can take back.
pub fn Tool.draws(self) -> Bool { self is :wall | :dig | :reservoir }

// No tool takes a cell through a wall. During a run, only the Reservoir changes the attractant.
spec fn Tool.keeps_the_rules(self, before: Experiment, after: Experiment) -> Bool {
  after.dish.keeps_the_cells_of(before.dish)
    and (after.dish.attractant == before.dish.attractant
      or self is :reservoir
      or not before.has_begun())
}

pub fn Tool.press(self, edit experiment: Experiment, at: Vec2) {
  claim @keeps_the_rules(old experiment, experiment)

  if self is :pipette { experiment.drop_cells(at, cells_in_a_drop) }
  @drag(edit experiment, at, at)
}

pub fn Tool.drag(self, edit experiment: Experiment, from: Vec2, to: Vec2) {
  claim @keeps_the_rules(old experiment, experiment)

  stroke = Stroke { from, to, radius: @radius }
  match self {
    :wall => experiment.build_wall(stroke)
    :dig => experiment.dig(stroke)
    :reservoir => experiment.pour_reservoir(stroke)
    :pipette => {}
    :follow => experiment.follow_cell(to)
  }
}

// What can happen between the press of a tool and its release.
pub type Meanwhile = drag(Vec2, Vec2) | step

// No wall makes a dead end forget a cell. This uses the Wall tool as the page does, for a stroke of
// any length while the cells crawl. It's only here to be proved.
pub fn a_wall_forgets_no_cell(
  before: Experiment,
  at: Vec2,
  events: [Meanwhile],
) -> ProofOnly<Bool> {
  claim if before.has_begun() and before.is_surveyed_but_for_walls() { result }

  var experiment = copy before
  Tool.wall.press(edit experiment, at)
  for event in events {
    invariant if before.has_begun() and before.is_surveyed_but_for_walls() {
      experiment.has_begun()
        and experiment.is_surveyed_but_for_walls()
        and experiment.census.remembers(before.census)
    }

    match event {
      :drag(from, to) => Tool.wall.drag(edit experiment, from, to)
      :step => experiment.step()
    }
  }

  experiment.resurvey()
  spec after = experiment.census
  prove if after.remembers(before.census) { after.has_no_lower_score(before.census) } by {
    census.no_score_falls(before.census, after)
  }

  proof_only(after.remembers(before.census) and after.has_no_lower_score(before.census))
}
