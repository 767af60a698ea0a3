import ../bench
import ../mazes/trials
import ../rules/conditions { Conditions }

fn one_cell() -> Experiment {
  var experiment = Experiment(trials.solid_block(), 1, conditions: Conditions { spread: :quarter })
  experiment.drop_cells(experiment.maze.start, 1)
  experiment
}

fn Notebook.run(edit self, edit experiment: Experiment, seconds: Size) {
  for _ in 0..seconds {
    bench.run(edit experiment, 1)
    @add_second(experiment)
  }
}

test "a record ends at 5:00, and nothing after that changes it" {
  set_time_limit(3m)
  var experiment = one_cell(), notebook = Notebook()
  notebook.begin(:solid_block, experiment)
  notebook.run(edit experiment, 299)
  notebook.delete(1)
  expect notebook.present?.number == 1 and notebook.finished.is_empty()

  notebook.run(edit experiment, 1)
  ended = notebook.records()
  expect notebook.present is none and ended.map(record => record.samples.size) == [301]

  notebook.mark_change(experiment)
  notebook.run(edit experiment, 2)
  notebook.end()
  expect notebook.records() == ended
}

type Use = new_run | refill | second | change | delete(Which) | tick(Which, Bool)
type Which = Int where 0 <= it < 3
data Plain { number: Int, seconds: Size = 0, changed_at: Size? = none, is_ticked: Bool = true }

test "the notebook agrees with a plain list" (uses: [Use; 24]) {
  set_time_limit(3m)
  fresh = one_cell()
  var experiment = copy fresh, notebook = Notebook()
  var model = List<Plain>(), runs = 0, is_running = false
  for use in uses {
    last = model.size - 1
    match use {
      :new_run => {
        notebook.end()
        experiment = copy fresh
        notebook.begin(:solid_block, experiment)
        (runs, is_running) = (runs + 1, true)
        model.push(Plain { number: runs })
      }
      :refill => {
        notebook.end()
        is_running = false
      }
      :second => {
        notebook.run(edit experiment, 1)
        if is_running { model[last].seconds += 1 }
      }
      :change => {
        notebook.mark_change(experiment)
        if is_running and model[last].changed_at is none {
          model[last].changed_at = model[last].seconds
        }
      }
      :delete(k) => if k <= last {
        notebook.delete(model[k].number)
        if k < last or not is_running { _ = model.remove(k) }
      }
      :tick(k, is_ticked) => if k <= last {
        notebook.tick(model[k].number, is_ticked)
        model[k].is_ticked = is_ticked
      }
    }

    expect model == notebook.records().map(record => Plain {
      number: record.number,
      seconds: record.seconds(),
      changed_at: record.changed_at,
      is_ticked: notebook.is_ticked(record.number),
    })

    expect notebook.ticked().map(record => record.number)
      == model.filter(plain => plain.is_ticked).map(plain => plain.number)
  }
}
