import shading { vec2 }
import ./mazes/trials
import ./report { Report }

fn Experiment.run(edit self, seconds: Size) {
  for _ in 0..seconds * steps_in_a_second { @step() }
}

fn report_after(take maze: Maze, seconds: Size) -> Report {
  var experiment = Experiment(maze, 1)
  experiment.release()
  experiment.run(seconds)
  Report.of(experiment)
}

test "nothing happens until the cells are released" {
  var experiment = Experiment(trials.mirage(), 1)
  experiment.run(1)
  report = Report.of(experiment)
  expect report.seconds == 0 and report.cell_count() == 0 and report.verdicts.is_empty()
  expect report.ledger.consumed == 0
}

test "the crowd passes a shallow dead end by, and is fooled by a deep one" {
  set_time_limit(2m)
  report = report_after(trials.doorways(), 10)
  [shallow, middling, deep, ..] =
    report.verdicts.map(verdict => verdict.fooled) else panic("too few")
  expect shallow < crowd_size / 50 and middling > 3 * shallow and deep > 2 * middling
}

test "a front that has met no junction has still left stragglers" {
  set_time_limit(2m)
  var maze = trials.solid_block()
  maze.carve_path([maze.start, vec2(184, 64)], 4.4)
  report = report_after(maze, 13)
  expect crowd_size / 50 < report.count_of(:straggling) < crowd_size / 4
}

test "a great hall fools most of the crowd, and the rest reach the reservoir" {
  set_time_limit(2m)
  report = report_after(trials.mirage(), 40)
  expect report.verdicts.size == 1 and report.verdicts[0].fooled > crowd_size / 2
  expect report.count_of(:arrived) > crowd_size / 4 and report.count_of(:straggling) > 0
  expect report.cell_count() == crowd_size and report.seconds == 40
}

test "the dish takes only so many cells" {
  var experiment = Experiment(trials.mirage(), 1)
  for _ in 0..3 { experiment.release() }
  expect experiment.dish.cells.size == most_cells
}
