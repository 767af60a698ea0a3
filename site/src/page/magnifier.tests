import test_tabs { wait }
import ../helpers {
  draw, figures, is_attractant, is_green, is_white, magnified, open_lab, run_to, stroke,
}

with test_tabs

test "the magnifier shows the cell that's picked, and what it feels" {
  set_time_limit(10m)
  tab = open_lab("Mirage")
  draw(tab)
  expect tab.is_visible("No cells have been released yet.") and is_attractant(magnified(tab))

  tab.click("Release 6,000 cells")
  expect not tab.is_visible("No cells have been released yet.")
  wait(2s)
  tab.click("Pause")
  tab.click("Follow")
  stroke(tab, (60, 68), (60, 68))
  [back, front] = figures(tab, ".magnifier dd") else panic("no reading")
  expect front > back > 1000 and tab.is_visible("There's more in front.")
  draw(tab)
  expect is_green(magnified(tab))
  expect [0.78, 0.8, 0.82].any(across => is_white(magnified(tab, across: across)))

  // The hindmost cell has far less to feel than the foremost.
  stroke(tab, (1, 68), (1, 68))
  expect figures(tab, ".magnifier dd").sum() < front / 4
}

test "the magnifier says that a cell wanders, when none has an appetite" {
  set_time_limit(10m)
  tab = open_lab("Doorways")
  tab.click("None")
  tab.press("r")
  run_to(tab, "0:02")
  expect figures(tab, ".magnifier dd") == [100_000, 100_000]
  expect tab.is_visible("Both edges feel the same, so it wanders.")
}

test "the magnifier says that there's nothing to follow, where all has been eaten" {
  set_time_limit(10m)
  tab = open_lab("Doorways")
  for key in ["r", "f"] { tab.press(key) }
  run_to(tab, "0:20")
  tab.click("Follow")
  stroke(tab, (10, 64), (10, 64))
  expect figures(tab, ".magnifier dd") == [0, 0]
  expect tab.is_visible("There's nothing left here to follow.")
}
