// The figures and the labels that a run gives when it's left alone.
import ./bench { released, scores_of }
import ./mazes/layout { Layout }

const known_scores: List<(Layout, List<Int>)> = [
  (:open_dish, []),
  (:doorways, [81, 562, 1675, 1305, 1096, 1053]),
  (:mirage, [3783]),
  (:delta, [480, 474, 1623, 1314]),
]

test "each ready-made maze has its known scores at 0:40, to within a tenth or 30" {
  set_time_limit(10m)
  (layout, known) = each(known_scores)
  labels = scores_of(released(layout.build(1), seconds: 40))
  expect labels.size == known.size
  expect every k, score in known { (labels[k] - score).abs() <= max(score / 10, 30) }
}
