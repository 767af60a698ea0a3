// Left to itself, the page runs one experiment after another.
import ./lab
import ./mazes/layout { Layout }
import ./report { Report }

const longest_run_seconds = 80

task tour {
  run while lab.is_touring and not lab.is_paused

  loop {
    // The maze is shown empty first, to make plain that it's even.
    await sleep(1500ms)
    if lab.report.fates.cell_count() == 0 { lab.release() }
    while not is_over(lab.report) { await sleep(1s) }

    await sleep(6s)
    lab.show(next_after(lab.layout))
  }
}

fn is_over(report: Report) -> Bool {
  has_settled = report.fates.count_of(:arrived) > 0
    and report.fates.count_of(:climbing) < report.fates.cell_count() / 20
  has_settled or report.seconds >= longest_run_seconds
}

fn next_after(current: Layout) -> Layout {
  Layout.all.first_where(layout => Int(layout) > Int(current) and not layout.is_blank) else :warren
}

expect next_after(:warren) == :doorways and next_after(:rings) == :warren
expect next_after(:open_dish) == :warren
