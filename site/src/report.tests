// What the labels and the figures say when the maze is drawn on during a run.
import shading { vec2 }
import ./bench {
  count_coral, draw, draw_noted, drawn_on, is_hatched, released, run, score_at, scores_of,
  square_room,
}
import ./history { History }
import ./mazes/layout { Layout }
import ./mazes/trials

test "cutting the start off changes nothing but the notice" {
  set_time_limit(2m)
  var experiment = released(trials.doorways(), seconds: 20)
  before = Report.of(experiment)
  expect before.verdicts.size == 6 and before.count_of(:fooled) > 3000

  draw(edit experiment, :wall, [(22, 55), (22, 73)])
  walled_off = Report.of(experiment)
  expect walled_off.verdicts == before.verdicts and walled_off.fates == before.fates
  expect not walled_off.has_way_out

  draw(edit experiment, :dig, [(16, 64), (28, 64)])
  reopened = Report.of(experiment)
  expect reopened.verdicts == before.verdicts and reopened.fates == before.fates
  expect reopened.has_way_out
}

test "a wall on a label leaves it as it was" {
  set_time_limit(2m)
  var experiment = released(trials.mirage(), seconds: 12)
  before = Report.of(experiment)
  expect before.verdicts.size == 1 and before.verdicts[0].at == vec2(135.5, 38.5)

  draw(edit experiment, :wall, [(135.5, 38.5)])
  after = Report.of(experiment)
  expect after.verdicts == before.verdicts and after.fates == before.fates
}

test "a sealed dead end keeps its label, and its cells stay coral" {
  set_time_limit(2m)
  var experiment = released(trials.doorways(), seconds: 20)
  (labels, coral) = (scores_of(experiment), count_coral(experiment, in_rows: (0, 45)))
  draw(edit experiment, :wall, [(63, 52), (81, 52)])
  expect scores_of(experiment) == labels and count_coral(experiment, in_rows: (0, 45)) == coral

  draw(edit experiment, :dig, [(72, 58), (72, 46)])
  expect scores_of(experiment) == labels and count_coral(experiment, in_rows: (0, 45)) == coral
}

test "dead ends go on counting while the start is cut off" {
  set_time_limit(2m)
  var experiment = released(trials.doorways(), seconds: 5)
  expect Report.of(experiment).verdicts.all(verdict => verdict.at.x < 60)

  draw(edit experiment, :wall, [(22, 55), (22, 73)])
  run(edit experiment, 15)
  labels = scores_of(experiment)
  expect labels.size == 6 and labels[2] > 1000 and labels[3] > 1000
}

test "two dead ends that were dug into a loop get their scores back when a wall parts them" {
  set_time_limit(2m)
  var experiment = released(trials.doorways(), seconds: 20)
  (labels, coral) = (scores_of(experiment), count_coral(experiment))
  draw(edit experiment, :dig, [(72, 32), (122, 36)])
  expect scores_of(experiment) == [labels[0], labels[1], labels[3], labels[5]]

  draw(edit experiment, :wall, [(90, 22), (90, 44)])
  expect scores_of(experiment) == labels and count_coral(experiment) == coral
}

test "two dead ends that were joined go back to their own scores" {
  set_time_limit(2m)
  var experiment = released(trials.doorways(), seconds: 20)
  labels = scores_of(experiment)
  draw(edit experiment, :wall, [(63, 52), (81, 52)])
  draw(edit experiment, :dig, [(72, 32), (122, 36)])
  [_, _, _, joined, _] = scores_of(experiment) else panic("not joined")
  expect labels[2] < joined <= labels[2] + labels[4]

  draw(edit experiment, :dig, [(72, 58), (72, 46)])
  draw(edit experiment, :wall, [(90, 22), (90, 44)])
  expect scores_of(experiment) == labels
}

test "a score follows its dead end onto newly dug ground" {
  set_time_limit(2m)
  var experiment = released(trials.doorways(), seconds: 10)
  score = scores_of(experiment)[2]
  draw(edit experiment, :dig, [(72, 32), (72, 10)])
  draw(edit experiment, :dig, [(72, 10), (20, 10)])
  draw(edit experiment, :reservoir, [(72, 30)])
  expect scores_of(experiment).has(score)
}

test "a reservoir takes the label off its own dead end and no other, until it's walled over" {
  set_time_limit(2m)
  var experiment = released(trials.doorways(), seconds: 20)
  labels = scores_of(experiment)
  draw(edit experiment, :reservoir, [(122, 36)])
  expect scores_of(experiment) == labels[..4] + labels[5..]

  for y in 30..=42 by 3 { draw(edit experiment, :wall, [(115, F32(y)), (129, F32(y))]) }
  expect scores_of(experiment) == labels
}

test "when digging splits a dead end, one part keeps its score and no cell in either is forgotten" {
  set_time_limit(2m)
  var maze = trials.solid_block()
  maze.carve_path([maze.start, vec2(184, 64)], 4)
  maze.carve_path([vec2(40, 64), vec2(40, 40)], 4)
  maze.carve_path([vec2(25, 10), vec2(25, 40), vec2(55, 40), vec2(55, 10)], 4)
  var experiment = released(maze, seconds: 10)
  [score] = scores_of(experiment) else panic("not one dead end")
  coral = count_coral(experiment, in_rows: (0, 25))

  draw(edit experiment, :dig, [(55, 40), (55, 64)])
  parts = scores_of(experiment)
  expect parts.size == 2 and parts.has(score) and parts.all(part => 100 < part <= score)
  expect count_coral(experiment, in_rows: (0, 25)) == coral
}

test "a wall leaves up the label of a dead end that fooled nobody" {
  set_time_limit(2m)
  var maze = trials.solid_block()
  maze.carve_path([maze.start, vec2(184, 64)], 4)
  maze.carve_path([vec2(120, 64), vec2(120, 30), vec2(160, 30), vec2(160, 64)], 4)

  // Newly dug ground is empty, so this is drained from the first.
  var experiment = released(maze)
  draw(edit experiment, :dig, [(140, 24), (140, 6)])
  draw(edit experiment, :dig, [(140, 6), (170, 6)])
  expect scores_of(experiment) == [0]

  // This adds the whole loop to it, which is still full.
  draw(edit experiment, :wall, [(150, 55), (170, 55)])
  expect scores_of(experiment) == [0]
}

test "attractant that's sealed under a wall doesn't keep a drained dead end from its label" {
  set_time_limit(2m)
  var experiment = released(trials.doorways())
  for y in [74, 77, 80, 83] { draw(edit experiment, :wall, [(85, F32(y)), (103, F32(y))]) }
  expect scores_of(experiment).is_empty()

  experiment.drop_cells(vec2(94, 102), 1000)
  run(edit experiment, 5)
  expect Report.of(experiment).verdicts.has(Verdict { at: vec2(93.5, 102.5), fooled: 0 })
}

test "a crowd that only passes a dead end's door isn't fooled, where two ways meet at it" {
  set_time_limit(2m)
  var maze = trials.solid_block()
  maze.carve_path([maze.start, vec2(184, 64)], 4.2)
  maze.carve_path([vec2(60, 64), vec2(60, 40), vec2(120, 40), vec2(120, 64)], 4.2)
  maze.carve_path([vec2(120, 40), vec2(120, 10)], 4.2)
  var experiment = Experiment(maze, 1)
  experiment.drop_cells(maze.start, 1)

  // With a wall across its door, no cell can get in.
  draw(edit experiment, :wall, [(110, 34), (130, 34)])
  experiment.drop_cells(vec2(100, 40), 3000)
  run(edit experiment, 6)
  expect experiment.census.chart.dead_ends.size == 1 and scores_of(experiment).sum() == 0
}

test "a maze that's refilled with no way to a reservoir has no dead ends" {
  set_time_limit(2m)
  var experiment = released(trials.doorways(), seconds: 5)
  draw(edit experiment, :wall, [(22, 55), (22, 73)])
  experiment = Experiment(experiment.maze, 2)
  expect scores_of(experiment).is_empty() and not Report.of(experiment).has_way_out

  experiment.release()
  run(edit experiment, 5)
  expect scores_of(experiment).is_empty() and Report.of(experiment).count_of(:fooled) == 0
}

fn are_within(most: Int, a: Int, b: Int) -> Bool { (a - b).abs() <= most }

test "a wall far ahead of the crowd doesn't count the cells that it shuts in" {
  set_time_limit(5m)
  var walled = released(trials.delta(), seconds: 9), history = History()
  var control = copy walled
  draw_noted(edit walled, edit history, :wall, [(160, 50), (160, 62)])
  run(edit walled, 1)
  run(edit control, 1)
  for _ in 0..2 {
    expect are_within(50, score_at(walled, 189, 19), score_at(control, 189, 19))
    expect are_within(50, count_coral(walled), count_coral(control))
    history.undo(edit walled)
  }

  run(edit walled, 20)
  run(edit control, 20)
  expect are_within(80, score_at(walled, 189, 19), score_at(control, 189, 19))
}

test "a wall that pushes cells into a dead end doesn't fool them" {
  set_time_limit(2m)
  var walled = released(trials.mirage(), seconds: 4)
  var control = copy walled

  // The front is pouring through the hall's doorway, and this is drawn across it.
  draw(edit walled, :wall, [(38, 62), (62, 62)])
  walled.step()
  control.step()
  expect 2000 < score_at(walled, 120, 38) <= score_at(control, 120, 38)
}

// ## Rooms

const round_room: List<(F32, F32)> = [
  (148, 58), (141, 43), (120, 34), (99, 43), (90, 64), (99, 85), (120, 94), (141, 85), (148, 70),
]

test "a room whose door faces away from the start fools the cells that climb in" {
  set_time_limit(5m)
  (wall, fewest, most) = each((square_room, 900, 1400), (round_room, 650, 1050))
  experiment = released(drawn_on(trials.open_dish(), :wall, [wall]), seconds: 40)
  labels = scores_of(experiment)
  expect labels.size == 1 and fewest <= labels[0] <= most and is_hatched(experiment, 120, 64)
}

test "a post in its doorway doesn't hide a room" {
  set_time_limit(5m)
  room: List<(F32, F32)> = [(100, 58), (100, 34), (160, 34), (160, 94), (100, 94), (100, 70)]
  labels = scores_of(released(drawn_on(trials.open_dish(), :wall, [room, [(98, 64)]]), seconds: 30))
  expect labels.size == 1 and 900 <= labels[0] <= 1500
}

test "a box that stands on a slant is a dead end" {
  set_time_limit(5m)
  labels = scores_of(
    released(
      drawn_on(trials.open_dish(), :wall, [[(109, 96), (161, 66), (141, 32), (89, 62)]]),
      seconds: 30,
    )
  )
  expect labels.size == 1 and 450 <= labels[0] <= 800
}

test "a room with two doors is no dead end" {
  set_time_limit(5m)
  upper: List<(F32, F32)> = [(100, 58), (100, 34), (160, 34), (160, 58)]
  lower: List<(F32, F32)> = [(100, 70), (100, 94), (160, 94), (160, 70)]
  experiment = released(drawn_on(trials.open_dish(), :wall, [upper, lower]), seconds: 40)
  expect scores_of(experiment).is_empty() and experiment.census.chart.dead_ends.is_empty()
}

const known_scores: List<(Layout, List<Int>)> = [
  (:open_dish, []),
  (:doorways, [81, 562, 1675, 1305, 1096, 1053]),
  (:mirage, [3783]),
  (:delta, [480, 474, 1623, 1314]),
]

test "each ready-made maze has its known scores at 0:40, to within a tenth or 30" {
  set_time_limit(10m)
  (layout, known) = each(known_scores)
  labels = scores_of(released(layout.build(1), seconds: 40))
  expect labels.size == known.size
  expect every k, score in known { (labels[k] - score).abs() <= max(score / 10, 30) }
}
