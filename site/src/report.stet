// The figures that the page shows about an experiment.
import shading { Vec2 }
import ./experiment { Experiment }
import ./mazes/maze { center_of }
import ./mazes/patch { Patch }
import ./rules/attractant { Attractant }
import ./rules/conditions { Conditions }
import ./rules/grid { Tile }
import ./survey/fate { Fate, FateCounts }
import ./survey/spotlight { Reading }

// Where the attractant is. Each part is counted afresh from the dish.
pub data Ledger { in_maze: Int, in_reservoirs: Int, consumed: Int, poured: Int }

pub fn Ledger.of(attractant: Attractant) -> Ledger {
  claim result.in_maze + result.in_reservoirs + result.consumed == result.poured
  claim result.in_maze == attractant.levels.sum()
  claim result.in_reservoirs == attractant.stocks.sum()
  claim result.consumed == attractant.eaten.sum()

  Ledger {
    in_maze: attractant.levels.sum(),
    in_reservoirs: attractant.stocks.sum(),
    consumed: attractant.eaten.sum(),
    poured: attractant.poured,
  }
}

// The label on a dead end.
pub data Label { at: Vec2, fooled: Size }

// `hatching` is the ground of the dead ends that have labels.
pub data Report {
  conditions: Conditions,
  seconds: Size,
  fates: FateCounts,
  ledger: Ledger,
  labels: List<Label>,
  hatching: Patch,
  reading: Reading?,
  start: Vec2,
  has_way_out: Bool,
}

pub fn Report.of(experiment: Experiment) -> Report {
  claim result.ledger == Ledger.of(experiment.dish.attractant)

  // Each cell is counted once, under its own fate.
  claim result.fates.cell_count() == experiment.dish.cells.size
  claim every fate: Fate {
    result.fates.count_of(fate) == range_list(0, experiment.dish.cells.size)
      .count(i => experiment.census.fate_of(i, experiment.dish.cells[i]) == fate)
  }

  // A label stands in a dead end, and reads that one's score.
  claim every label in result.labels {
    any dead_end in experiment.census.atlas.dead_ends {
      identical(label.at, center_of(dead_end.middle))
        and label.fooled == experiment.census.count_fooled_by(dead_end.middle)
    }
  }

  // Each dead end that has fooled a cell has one.
  claim every dead_end in experiment.census.atlas.dead_ends {
    fooled = experiment.census.count_fooled_by(dead_end.middle)
    fooled == 0 or result.labels.any(label => identical(label, Label {
      at: center_of(dead_end.middle),
      fooled,
    }))
  }

  // The hatching covers all the dead ends that have labels, and nothing else.
  claim every tile: Tile {
    result.hatching.has(tile) == experiment.census.atlas.dead_ends.any(
      dead_end => experiment.census.has_label(dead_end, experiment.dish)
        and dead_end.tiles.has(tile)
    )
  }

  var counts: [Size; 4] = [0; 4]
  for i, cell in experiment.dish.cells {
    invariant counts.sum() == i

    counts[Int(experiment.census.fate_of(i, cell))] += 1
  }

  labeled = experiment.census.labeled_dead_ends(experiment.dish)
  Report {
    conditions: experiment.conditions,
    seconds: experiment.seconds(),
    fates: FateCounts { counts },
    ledger: Ledger.of(experiment.dish.attractant),
    labels: labeled.map(dead_end => Label {
      at: center_of(dead_end.middle),
      fooled: experiment.census.count_fooled_by(dead_end.middle),
    }),
    hatching: Patch.of(labeled.flat_map(dead_end => dead_end.tiles)),
    reading: experiment.spotlight.reading(experiment.dish),
    start: experiment.maze.start,
    has_way_out: experiment.census.atlas.has_way_out,
  }
}
