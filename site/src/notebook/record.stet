// What the notebook keeps about one run.
import ../experiment { Experiment, steps_in_a_second }
import ../mazes/layout { Layout }
import ../mazes/patch { Patch }
import ../report { Report, Label }
import ../rules/conditions { Conditions }
import ../rules/grid { Tile, tile_count }
import ../survey/fate { Fate, FateCounts }

pub const longest_seconds = 300

// The figures at one second.
pub data Sample { fates: FateCounts, consumed: Int } where fates.cell_count() > 0

// The share of the cells that have reached a reservoir, to the nearest tenth of a percent.
pub fn Sample.arrived_per_mille(self) -> Int {
  claim 0 <= result <= 1000
  claim 2 * (result * @fates.cell_count() - 1000 * @fates.count_of(:arrived)).abs()
    <= @fates.cell_count()

  (2000 * @fates.count_of(:arrived) + @fates.cell_count()) / (2 * @fates.cell_count())
}

// Whether these are exactly the figures that the dish has.
pub spec fn Sample.is_true_of(self, experiment: Experiment) -> Bool {
  cells = experiment.dish.cells
  @consumed == experiment.dish.attractant.eaten.sum()
    and @fates.cell_count() == cells.size
    and every fate: Fate {
      @fates.count_of(fate)
        == range_list(0, cells.size).count(i => experiment.census.fate_of(i, cells[i]) == fate)
    }
}

// A small picture of the maze, with the dead ends' scores.
pub data Sketch { passages: Patch, reservoirs: Patch, labels: List<Label> }

fn look_at(experiment: Experiment) -> (Sample, Sketch) {
  require experiment.has_begun()
  claim result.0.is_true_of(experiment)

  report = Report.of(experiment)
  open =
    List.filled_by(tile_count, tile => Tile(tile)).filter(tile => not experiment.maze.is_wall(tile))
  sketch = Sketch {
    passages: Patch.of(open),
    reservoirs: Patch.of(open.filter(tile => experiment.maze.is_reservoir(tile))),
    labels: report.labels,
  }

  (Sample { fates: report.fates, consumed: report.ledger.consumed }, sketch)
}

// `samples` has one for each second from 0, and `sketch` was made with the last of them.
// `changed_at` is the second in which a tool or Undo first changed the run.
pub type Record {
  pub readonly key number: Int,
  pub readonly layout: Layout,
  pub readonly conditions: Conditions,
  pub readonly samples: List<Sample>,
  pub readonly sketch: Sketch,
  pub readonly changed_at: Size? = none,
} where 1 <= samples.size <= longest_seconds + 1

// Call this just after the first cells have landed.
pub fn Record.new(number: Int, layout: Layout, experiment: Experiment) -> Record {
  require experiment.has_begun() and experiment.steps == 0
  claim result.number == number
    and result.layout == layout
    and result.conditions == experiment.conditions
  claim result.seconds() == 0
    and result.samples[0].is_true_of(experiment)
    and result.changed_at is none

  (sample, sketch) = look_at(experiment)
  Record { number, layout, conditions: experiment.conditions, samples: [sample], sketch }
}

pub fn Record.seconds(self) -> Size { @samples.size - 1 }

// Whether the run's clock has just come to the first second that this doesn't have.
pub fn Record.is_due(self, experiment: Experiment) -> Bool {
  experiment.has_begun() and experiment.steps == @samples.size * steps_in_a_second
}

// Whether this is an earlier record with one more second, which has the figures that the dish has.
pub spec fn Record.follows(self, earlier: Record, experiment: Experiment) -> Bool {
  @number == earlier.number
    and @layout == earlier.layout
    and @conditions == earlier.conditions
    and @changed_at == earlier.changed_at
    and @samples == earlier.samples + [@samples[@seconds()]]
    and @seconds() * steps_in_a_second == experiment.steps
    and @samples[@seconds()].is_true_of(experiment)
}

pub fn Record.add_second(edit self, experiment: Experiment) {
  require @is_due(experiment) and @seconds() < longest_seconds
  claim @follows(old self, experiment)

  (sample, sketch) = look_at(experiment)
  @samples.push(sample)
  @sketch = sketch
}

// Only the first change is marked.
pub fn Record.mark_change(edit self, experiment: Experiment) {
  claim @changed_at == some((old @changed_at) else experiment.seconds())
  claim identical(self, Record { ..old self, changed_at: @changed_at })

  if @changed_at is none { @changed_at = experiment.seconds() }
}

// The first second at which at least a tenth of the cells had reached a reservoir.
pub fn Record.tenth_arrived_at(self) -> Size? {
  claim every second in 0..(result else @samples.size) {
    not @samples[second].has_a_tenth_arrived()
  }

  claim if result is some(second) {
    second < @samples.size and @samples[second].has_a_tenth_arrived()
  }

  @samples.find_where(sample => sample.has_a_tenth_arrived())
}

fn Sample.has_a_tenth_arrived(self) -> Bool {
  10 * @fates.count_of(:arrived) >= @fates.cell_count()
}
