import ../experiment { Experiment }
import ../mazes/trials

// Records of runs in which no cell arrives, so that their lines all lie on one another.
fn flat_records(count: Size, seconds: Size) -> List<Record> {
  var experiment = Experiment(trials.solid_block(), 1)
  experiment.drop_cells(experiment.maze.start, 1)
  var records = List.filled_by(count, k => Record(k + 1, :solid_block, experiment))
  for _ in 0..seconds {
    while not records[0].is_due(experiment) { experiment.step() }
    for edit record in records { record.add_second(experiment) }
  }

  records
}

expect Chart.of([]).marks() == [0, 15, 30, 45, 60]
expect Chart { minutes: 2 }.marks() == [0, 30, 60, 90, 120]
expect Chart { minutes: 5 }.marks() == [0, 60, 120, 180, 240, 300]
expect y_of(0) == bottom and y_of(1000) == top and Chart { minutes: 5 }.x_of(300) == right

test "the time axis has room for the longest record, and each line stops where its record does" {
  set_time_limit(2m)
  chart = Chart.of(flat_records(1, 61) + flat_records(1, 30))
  expect chart.minutes == 2 and chart.lines.map(line => line.points.size) == [62, 31]
  expect chart.lines[1].points.last() == vec2(left + (right - left) / 4, bottom)
}

test "lines that lie on one another each have a number that can be read" {
  set_time_limit(2m)
  lines = Chart.of(flat_records(8, each(0, 3, 40))).lines
  expect every later in 0..8 {
    every earlier in 0..later { (lines[earlier].badge - lines[later].badge).length() >= 16 }
  }
}
