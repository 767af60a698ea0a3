// The figures and the labels that a run gives when it's left alone.
import ./bench { released, scores_of }
import ./mazes/layout { Layout }
import ./mazes/trials

const known_scores: List<(Layout, List<Int>)> = [
  (:open_dish, []),
  (:doorways, [81, 562, 1675, 1305, 1096, 1053]),
  (:mirage, [3783]),
  (:delta, [480, 474, 1623, 1314]),
]

test "each ready-made maze has its known scores at 0:40, to within a tenth or 30" {
  set_time_limit(10m)
  (layout, known) = each(known_scores)
  labels = scores_of(released(layout.build(1), seconds: 40))
  expect labels.size == known.size
  expect every k, score in known { (labels[k] - score).abs() <= max(score / 10, 30) }
}

data Outcome { layout: Layout, scores: List<Size>, fates: [Size; 4], consumed: Int }

const outcomes: List<Outcome> = [
  Outcome {
    layout: :doorways,
    scores: [81, 562, 1675, 1305, 1096, 1053],
    fates: [0, 642, 2978, 2380],
    consumed: 2_869_999_835,
  },
  Outcome {
    layout: :rings,
    scores: [702, 310, 1207, 190, 1377, 421],
    fates: [837, 2347, 2597, 219],
    consumed: 880_890_773,
  },
]

test "with seed 1, Doorways and Rings have exactly their known figures after 2,400 steps" {
  set_time_limit(10m)
  known = each(outcomes)
  experiment = released(known.layout.build(1), seconds: 40)
  report = Report.of(experiment)
  expect experiment.steps == 2400 and scores_of(experiment) == known.scores
  expect report.fates.counts == known.fates
  expect report.ledger.consumed == known.consumed
}

test "a slope that's too faint to count as climbing fills a dead end, but fools few" {
  set_time_limit(2m)
  conditions = Conditions { appetite: :quarter, crowd: :small }
  experiment = released(trials.mirage(), seconds: 30, conditions: conditions)
  atlas = experiment.census.atlas
  expect experiment.dish.cells.count(cell => atlas.dead_end_at(cell.place.tile()) is not none) > 250
  [score] = scores_of(experiment) else panic("not one label")
  expect score < 100
}
