// Undo's button and keys, and what the page shows after them.
import test_tabs { BrowserTab, becomes_true, css, role, wait }
import ../helpers {
  color_of, covers, cut_off, drag, draw, figures, is_attractant, is_reservoir, is_wall, listed,
  marks, open_lab, pinned_at, point_at, run_to, stroke,
}

with test_tabs

// Every figure of the cells and the attractant.
fn all_figures(tab: BrowserTab) -> List<Int> { figures(tab, ".tally :is(output, dd)") }

fn is_a_fresh_doorways(tab: BrowserTab) -> Bool {
  draw(tab)
  not tab.is_visible(cut_off)
    and is_attractant(color_of(tab, 104, 64))
    and is_wall(color_of(tab, 104, 45))
    and is_wall(color_of(tab, 104, 85))
    and figures(tab, "#attractant dd") == [566_000_000, 2_304_000_000, 0]
    and tab.is_disabled("Undo")
}

test "Undo takes back a wall or a passage, and leaves the rock that it crossed" {
  set_time_limit(10m)
  tab = open_lab("Doorways")
  expect tab.is_disabled("Undo")

  stroke(tab, (104, 40), (104, 90))
  expect tab.is_visible(cut_off)
  tab.click("Undo")
  expect is_a_fresh_doorways(tab)

  // The keys still work, though the button that had the focus is disabled.
  tab.press("2")
  stroke(tab, (104, 40), (104, 90))
  expect figures(tab, "#attractant dd")[0] > 566_000_000
  tab.click("Undo")
  expect is_a_fresh_doorways(tab)
}

test "strokes are taken back latest first, and aren't kept for the maze's tab" {
  set_time_limit(40m)
  tab = open_lab("Doorways")
  var earlier = List<List<Int>>()
  for (tool, from, to) in [
    ("Dig", (34.0, 51.0), (72.0, 32.0)),
    ("Reservoir", (94.0, 118.0), (94.0, 118.0)),
    ("Wall", (170.0, 55.0), (170.0, 73.0)),
  ] {
    earlier.push(all_figures(tab))
    tab.click(tool)
    stroke(tab, from, to)
  }

  for before in reverse earlier {
    expect all_figures(tab) != before
    tab.press("ctrl+z")
    expect all_figures(tab) == before
  }

  for button in ["Mirage", "Doorways"] { tab.click(button) }
  expect is_a_fresh_doorways(tab)

  for key in ["r", "f"] { tab.press(key) }
  run_to(tab, "0:40")
  expect tab.count(css(".label")) == 6
}

test "Undo goes back as far as the last 20 strokes" {
  set_time_limit(10m)
  tab = open_lab("Open dish")
  var earlier = List<List<Int>>()
  for x in 44..=164 by 6 {
    earlier.push(all_figures(tab))
    stroke(tab, (F64(x), 30), (F64(x), 30))
  }

  for k in reverse 1..21 {
    tab.click("Undo")
    expect all_figures(tab) == earlier[k]
    if k == 11 {
      draw(tab)
      expect is_wall(color_of(tab, 104, 30)) and is_attractant(color_of(tab, 110, 30))
    }
  }

  draw(tab)
  expect tab.is_disabled("Undo") and is_wall(color_of(tab, 44, 30))
  expect every x in 50..=164 by 6 { is_attractant(color_of(tab, F64(x), 30)) }
}

test "Undo ends a stroke that's still held, and takes that one back" {
  set_time_limit(10m)
  tab = open_lab("Doorways")
  drag(tab, (104, 40), (104, 90))
  draw(tab)
  expect is_wall(color_of(tab, 104, 64))
  tab.press("ctrl+z")
  expect is_a_fresh_doorways(tab)

  point_at(tab, (110, 55))
  tab.pointer_up()
  expect is_a_fresh_doorways(tab)
}

test "Command+Z undoes too, but not with Shift, and holding the keys takes back one stroke" {
  set_time_limit(10m)
  tab = open_lab("Open dish")
  stroke(tab, (100, 30), (100, 30))
  first = all_figures(tab)
  stroke(tab, (110, 30), (110, 30))
  second = all_figures(tab)
  for keys in ["z", "ctrl+shift+z"] { tab.press(keys) }
  expect all_figures(tab) == second

  for key in ["meta", "z"] { tab.key_down(key) }
  tab.key_repeat("z")
  expect all_figures(tab) == first
}

test "a wall is taken back during a run, which carries on" {
  set_time_limit(40m)
  tab = open_lab("Doorways")
  tab.press("r")
  run_to(tab, "0:05")
  stroke(tab, (170, 55), (170, 73))
  run_to(tab, "0:08")
  scores = figures(tab, ".label b")
  expect tab.is_visible(cut_off) and not covers(tab, ".sketch .passages", 170, 64)

  tab.click("Undo")
  draw(tab)
  expect is_attractant(color_of(tab, 170, 64)) and not tab.is_visible(cut_off)
  expect tab.texts(css(".clock")) == ["0:08"] and figures(tab, "#cells output") == [6000]
  expect figures(tab, ".label b") == scores and scores.size >= 3

  tab.press("f")
  run_to(tab, "0:40")
  [_, _, _, _, _, "0:40", arrived, _] = listed(tab)[0].split(' ').list() else panic("misread")
  expect "37.0%" <= arrived <= "42.0%" and arrived.size == 5
  expect marks(tab) == ["Changed at 0:05"] and covers(tab, ".sketch .passages", 170, 64)
}

test "taking back a stroke that changed nothing still marks the record" {
  set_time_limit(10m)
  tab = open_lab("Doorways")
  stroke(tab, (150, 10), (160, 10))
  tab.press("r")
  run_to(tab, "0:03")
  before = (all_figures(tab), figures(tab, ".label b"))
  expect marks(tab).is_empty()

  tab.click("Undo")
  expect marks(tab) == ["Changed at 0:03"] and tab.is_disabled("Undo")
  expect (all_figures(tab), figures(tab, ".label b")) == before
}

test "a stroke can be taken back after a refill, but not once the dish has been replaced" {
  set_time_limit(10m)
  tab = open_lab("Doorways")
  stroke(tab, (170, 55), (170, 73))
  tab.press("r")
  run_to(tab, "0:03")
  for button in ["Refill the maze", "Undo"] { tab.click(button) }
  expect is_a_fresh_doorways(tab) and marks(tab).is_empty()
  expect covers(tab, ".sketch .passages", 160, 64) and not covers(tab, ".sketch .passages", 170, 64)

  stroke(tab, (170, 55), (170, 73))
  for button in ["Mirage", "Doorways"] { tab.click(button) }
  draw(tab)
  expect is_wall(color_of(tab, 170, 64)) and tab.is_disabled("Undo")

  stroke(tab, (160, 55), (160, 73))
  tab.click("Start over")
  expect is_a_fresh_doorways(tab)
}

test "Undo stops the tour, unless it has no stroke to take back" {
  set_time_limit(10m)
  tour = role(:button, "Tour the mazes")
  tab = open_lab("Doorways")
  stroke(tab, (150, 10), (160, 10))
  tab.click(tour)
  tab.press("ctrl+z")
  expect tab.attribute(tour, "aria-pressed") == "false"

  tab.press("r")
  tab.click(tour)
  tab.press("ctrl+z")
  expect tab.attribute(tour, "aria-pressed") == "true" and marks(tab).is_empty()
}

test "a stroke can be taken back during the tour's run, until the tour replaces the dish" {
  set_time_limit(10m)
  tab = open_lab("Doorways")
  stroke(tab, (150, 10), (160, 10))
  for button in ["500", "Fast forward", "Tour the mazes"] { tab.click(button) }
  wait(2s)
  expect figures(tab, "#cells output") == [500] and not tab.is_disabled("Undo")
  expect becomes_true(40s, () => tab.texts(css("[aria-selected=true]")) == ["Mirage"])
  expect tab.is_disabled("Undo")
}

test "Undo passes over the Pipette and Follow, and leaves the drop and the start where they are" {
  set_time_limit(10m)
  tab = open_lab("Solid block")
  stroke(tab, (20, 64), (184, 64))
  for tool in ["Pipette", "Follow"] {
    tab.click(tool)
    stroke(tab, (100, 64), (100, 64))
  }

  tab.click("Undo")
  wait(1100ms)
  expect tab.is_disabled("Undo") and tab.is_visible(cut_off)
  expect figures(tab, "#cells output") == [1000] and tab.texts(css(".clock")) == ["0:01"]

  tab.press("r")
  draw(tab)
  expect pinned_at(tab, ".start") == (100, 64)
  expect is_attractant(color_of(tab, 100, 64)) and is_wall(color_of(tab, 110, 64))
}

test "a reservoir that's taken back during a run is no longer drawn, but is counted until a refill" {
  set_time_limit(10m)
  tab = open_lab("Doorways")
  tab.press("r")
  tab.click("Reservoir")
  stroke(tab, (152, 98), (152, 98))
  draw(tab)
  poured = figures(tab, "#attractant output")[0]
  expect is_reservoir(color_of(tab, 152, 98)) and poured > 2_870_000_000

  tab.click("Undo")
  draw(tab)
  expect is_attractant(color_of(tab, 152, 98)) and figures(tab, "#attractant dd").sum() == poured
  tab.press("r")
  expect is_a_fresh_doorways(tab)
}

test "a Dig that's held while the cells crawl, and then undone, leaves no dead end" {
  set_time_limit(40m)
  tab = open_lab("Doorways")
  tab.click("Dig")
  stroke(tab, (109, 64), (109, 44))
  tab.press("r")
  drag(tab, (126, 20), (116, 25))
  wait(500ms)
  tab.press("ctrl+z")
  tab.pointer_up()
  tab.press("f")
  run_to(tab, "0:30")
  expect figures(tab, ".label b").size == 5 and not covers(tab, ".hatching path", 122, 26)
}

test "a stroke from an earlier run doesn't bring back that run's scores" {
  set_time_limit(10m)
  tab = open_lab("Doorways")
  for is_first_run in [true, false] {
    tab.press("r")
    wait(4s)
    if is_first_run {
      stroke(tab, (150, 10), (160, 10))
      for button in ["Refill the maze", "500"] { tab.click(button) }
    }
  }

  tab.press("p")
  before = (all_figures(tab), figures(tab, ".label b"))
  tab.click("Undo")
  expect (all_figures(tab), figures(tab, ".label b")) == before
}
