import shading { vec2 }
import ../bench { released }
import ../mazes/maze { Stroke }
import ../mazes/trials

fn arrived(count: Size, of: Size) -> Sample {
  Sample { fates: FateCounts { counts: [0, of - count, 0, count] }, consumed: 0 }
}

fn Record.run(edit self, edit experiment: Experiment, steps: Size) {
  for _ in 0..steps {
    experiment.step()
    if @is_due(experiment) { @add_second(experiment) }
  }
}

expect [0, 2, 3, 599, 6000].map(count => arrived(count, 6000).arrived_per_mille())
  == [0, 0, 1, 100, 1000]

test "a tenth has arrived once it's a whole tenth of the cells in the dish at that second" {
  first = Record(1, :doorways, released(trials.doorways()))
  samples: List<Sample> = [
    arrived(49, 500), arrived(149, 1500), arrived(150, 1500), arrived(150, 2500),
  ]
  expect Record { ..first, samples: samples[..2] }.tenth_arrived_at() is none
  expect Record { ..first, samples }.tenth_arrived_at() == 2
}

test "each second has the figures of a run that nobody recorded" {
  set_time_limit(2m)
  var experiment = released(trials.doorways()), unwatched = released(trials.doorways())
  var record = Record(1, :doorways, experiment)
  record.run(edit experiment, 25 * steps_in_a_second)
  expect record.seconds() == 25 and 20 <= (record.tenth_arrived_at() else 0) <= 23

  for second, sample in record.samples {
    while unwatched.steps < second * steps_in_a_second { unwatched.step() }
    report = Report.of(unwatched)
    expect sample.fates == report.fates and sample.consumed == report.ledger.consumed
  }

  expect experiment.dish == unwatched.dish
  expect record.sketch.labels.size == 6 and record.sketch.labels == Report.of(unwatched).labels
}

test "what's done between two seconds is marked at once, and shows from the later one" {
  var experiment = released(trials.doorways(), conditions: Conditions { crowd: :small })
  var record = Record(1, :doorways, experiment)
  record.run(edit experiment, 2 * steps_in_a_second)
  before = copy record.sketch

  experiment.drop_cells(vec2(20, 64), 1000)
  experiment.build_wall(Stroke { from: vec2(60, 55), to: vec2(60, 73), radius: 1.8 })
  record.mark_change(experiment)
  record.run(edit experiment, steps_in_a_second - 1)
  expect record.changed_at == 2 and record.sketch == before

  record.run(edit experiment, 1)
  record.mark_change(experiment)
  expect record.samples.map(sample => sample.fates.cell_count()) == [500, 500, 500, 1500]
  expect record.changed_at == 2 and record.sketch.passages != before.passages
}
