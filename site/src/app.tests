import shading { vec2 }
import test_tabs { becomes_true, css, open_tab, wait }
import ./helpers {
  color_of, colors_along, covers, cut_off, drag, draw, figures, is_attractant, is_coral, is_eaten,
  is_gold, is_green, is_reservoir, is_wall, pinned_at, point_at, open_lab, stroke,
}
import ./mazes/maze { Stroke }
import ./mazes/trials
import ./rules/dice { Dice }
import ./tools { Tool }

with test_tabs

test "walls, attractant and the reservoir are drawn where they are" {
  set_time_limit(10m)
  tab = open_lab("Mirage")
  draw(tab)
  expect is_wall(color_of(tab, 20, 20)) and is_wall(color_of(tab, 20, 100))
  expect is_attractant(color_of(tab, 120, 38)) and is_attractant(color_of(tab, 25, 68))
  expect is_reservoir(color_of(tab, 188, 100))
}

test "the released crowd eats its way out, and the figures add up" {
  set_time_limit(10m)
  tab = open_lab("Mirage")
  expect figures(tab, "#cells dd") == [0, 0, 0, 0]
  [in_maze, in_reservoirs, 0] = figures(tab, "#attractant dd") else panic("not fresh")

  tab.click("Release 6,000 cells")
  draw(tab)
  expect color_of(tab, 14.5, 68.5).g > 200

  wait(12s)
  draw(tab)
  expect is_eaten(color_of(tab, 25, 68)) and tab.texts(css(".clock")) == ["0:12"]
  expect figures(tab, "#cells dd").sum() == 6000
  expect figures(tab, "#cells output") == [6000]
  expect figures(tab, "#cells .fooled dd")[0] > 3000
  expect figures(tab, ".label b").size == 1 and figures(tab, ".label b")[0] > 3000
  (label_x, label_y) = pinned_at(tab, ".label")
  expect 80 < label_x < 175 and 35 < label_y < 41

  ledger = figures(tab, "#attractant dd")
  expect ledger.sum() == in_maze + in_reservoirs and ledger[0] < in_maze and ledger[2] > 0
  expect figures(tab, "#attractant output") == [ledger.sum()]

  tab.click("Refill the maze")
  draw(tab)
  expect is_attractant(color_of(tab, 25, 68)) and tab.count(css(".label")) == 0
  expect figures(tab, "#attractant dd") == [in_maze, in_reservoirs, 0]
}

// The Solid block's two rooms have 112 and 484 tiles, and 384 of those are over its reservoir.
test "each figure of attractant stands under its own title" {
  tab = open_tab("/")
  tab.click("Solid block")
  expect tab.texts(css("#attractant dt")) == ["In the maze", "In reservoirs", "Consumed"]
  expect figures(tab, "#attractant dd") == [596 * 100_000, 384 * 6_000_000, 0]
  expect figures(tab, "#attractant output") == [2_363_600_000]
}

test "cells that have felt no slope yet are all counted as stragglers" {
  tab = open_tab("/")
  tab.press("r")
  expect tab.texts(css("#cells dt"))
    == ["Climbing a slope", "Straggling", "Fooled, in a dead end", "Reached a reservoir"]
  expect figures(tab, "#cells dd") == [0, 6000, 0, 0]
}

test "a front is green, fooled cells are coral, and those that arrive are gold" {
  set_time_limit(10m)
  tab = open_lab("Doorways")
  tab.click("Release 6,000 cells")
  wait(1s)
  draw(tab)
  expect colors_along(tab, 64, 10, 24).any(is_green)

  // Its glow falls on the wall beside it, which is otherwise bluish.
  expect colors_along(tab, 58.5, 16, 22).any(color => color.g > color.b + 10)

  wait(20s)
  draw(tab)
  expect colors_along(tab, 116, 92, 98).any(is_coral)
  expect colors_along(tab, 64, 180, 196).any(is_gold)
}

test "a dead end is hatched from its door to its far end, for as long as it has a label" {
  set_time_limit(10m)
  (width, height) = each((1000, 600), (390, 800))
  tab = open_lab("Doorways", width: width, height: height)
  tab.click("Release 6,000 cells")
  expect tab.attribute(css(".hatching path"), "d") == ""

  // The crowd has got to the third door, at column 72, and not to the fourth.
  wait(8s)
  tab.click("Pause")
  expect covers(tab, ".hatching path", 72, 50) and covers(tab, ".hatching path", 72, 28)
  expect not covers(tab, ".hatching path", 72, 64) and not covers(tab, ".hatching path", 94, 100)

  // It lies over the dish, whichever way that stands, in columns 31 to 75 and rows 28 to 87.
  (x, y) = pinned_at(tab, ".hatching path")
  expect 53 <= x <= 54 and y == 58

  tab.click("Refill the maze")
  expect tab.attribute(css(".hatching path"), "d") == ""
}

test "a front leaves a trail, which a refill wipes away" {
  set_time_limit(10m)
  tab = open_lab("Mirage")
  tab.click("Release 6,000 cells")
  wait(1s)
  draw(tab, 1200ms)
  wait(2s)
  draw(tab)
  expect colors_along(tab, 68, 22, 28).all(color => color.g > 50 and color.g > color.b)

  // The trails are wiped by a draw, in the first frame after the click.
  tab.set_gpu_drawing(true)
  tab.click("Refill the maze")
  draw(tab)
  expect (color_of(tab, 24, 68).g - color_of(tab, 48, 100).g).abs() < 12
}

test "each tool leaves its mark where it's used" {
  set_time_limit(10m)
  tab = open_lab("Solid block")
  draw(tab)
  expect tab.is_visible(cut_off) and is_wall(color_of(tab, 100, 64))

  stroke(tab, (20, 64), (184, 64))
  draw(tab)
  expect is_attractant(color_of(tab, 100, 64)) and not tab.is_visible(cut_off)

  tab.click("Wall")
  stroke(tab, (100, 50), (100, 80))
  draw(tab)
  expect is_wall(color_of(tab, 100, 64)) and is_attractant(color_of(tab, 106, 64))
  expect tab.is_visible(cut_off)

  tab.click("Reservoir")
  stroke(tab, (60, 56), (60, 30))
  draw(tab)
  expect is_reservoir(color_of(tab, 60, 40)) and not tab.is_visible(cut_off)

  expect tab.count(css(".start")) == 1
  tab.click("Pipette")
  stroke(tab, (140, 64), (140, 64))
  draw(tab)
  expect color_of(tab, 143.5, 64.5).g > 180 and figures(tab, "#cells output") == [1000]
  expect tab.count(css(".start")) == 0
}

test "a sliver of wall that's left between two passages can be seen" {
  set_time_limit(10m)
  tab = open_lab("Solid block")
  stroke(tab, (20, 64), (96.1, 64))
  stroke(tab, (104.9, 64), (184, 64))
  draw(tab)
  expect tab.is_visible(cut_off)
  expect is_attractant(color_of(tab, 98.5, 64)) and is_attractant(color_of(tab, 102.5, 64))
  expect not is_attractant(color_of(tab, 100.5, 64))
}

test "a wall behind the crowd leaves the labels up, until a refill" {
  set_time_limit(10m)
  tab = open_lab("Doorways")
  tab.click("Release 6,000 cells")
  wait(8s)
  tab.click("Pause")
  (labels, cells) = (figures(tab, ".label b"), figures(tab, "#cells dd"))
  expect labels.size >= 3 and figures(tab, "#cells .fooled dd")[0] > 1000

  stroke(tab, (22, 55), (22, 73))
  expect figures(tab, ".label b") == labels and figures(tab, "#cells dd") == cells
  expect tab.is_visible(cut_off)

  tab.click("Refill the maze")
  expect tab.count(css(".label")) == 0 and tab.is_visible(cut_off)
}

// The proof that a wall forgets no cell takes it that the stroke before it has been surveyed.
test "taking up the Wall in the middle of a dig ends that stroke first" {
  set_time_limit(10m)
  tab = open_lab("Solid block")
  tab.click("Release 6,000 cells")
  drag(tab, (20, 64), (184, 64))
  expect tab.is_visible(cut_off)

  tab.press("1")
  expect not tab.is_visible(cut_off)
}

test "left alone, the page releases the cells and then goes on to the next maze" {
  set_time_limit(10m)
  tab = open_lab("Doorways")
  tab.click("Tour the mazes")
  wait(2s)
  expect figures(tab, "#cells output") == [6000]

  tab.click("Fast forward")
  expect becomes_true(30s, () => tab.texts(css("[aria-selected=true]")) == ["Mirage"])
}

test "the tour doesn't release the cells while the page is paused" {
  tab = open_tab("/")
  tab.click("Pause")
  wait(5s)
  expect tab.attribute("Pause", "aria-pressed") == "true" and figures(tab, "#cells output") == [0]

  tab.click("Pause")
  wait(2s)
  expect figures(tab, "#cells output") == [6000]
}

test "wherever the tour has got to, nothing changes while the page is paused" {
  set_time_limit(10m)
  tab = open_lab("Doorways")
  tab.click("Tour the mazes")
  tab.press("f")
  for _ in 0..6 {
    tab.press("p")
    paused = tab.screen()
    tab.set_frame_rate(1)
    wait(8s)
    expect tab.screen() == paused and tab.attribute("Pause", "aria-pressed") == "true"

    tab.set_frame_rate(20)
    tab.press("p")
    wait(3s)
  }

  expect becomes_true(10s, () => tab.texts(css("[aria-selected=true]")) == ["Mirage"])
}

test "asking for the tour ends a pause" {
  tab = open_tab("/")
  for button in ["Mirage", "Pause", "Tour the mazes"] { tab.click(button) }
  wait(2s)
  expect figures(tab, "#cells output") == [6000]
}

test "the tour is on at first, and drawing stops it" {
  set_time_limit(10m)
  tab = open_lab("Follow")
  stroke(tab, (100, 60), (100, 70))
  expect tab.attribute("Tour the mazes", "aria-pressed") == "true"

  tab.press("1")
  stroke(tab, (100, 60), (100, 70))
  expect tab.attribute("Tour the mazes", "aria-pressed") == "false"
}

test "a drawing is kept while another maze is shown, until it's started over" {
  set_time_limit(10m)
  tab = open_lab("Open dish")
  stroke(tab, (100, 50), (100, 80))
  tab.click("Mirage")
  tab.click("Open dish")
  draw(tab)
  expect is_wall(color_of(tab, 100, 64))

  tab.click("Start over")
  draw(tab)
  expect is_attractant(color_of(tab, 100, 64))
}

test "a stroke that's still held when another maze is chosen stays in its own maze" {
  set_time_limit(10m)
  tab = open_lab("Open dish")
  blank = figures(tab, "#attractant dd")
  drag(tab, (100, 50), (100, 80))
  tab.press_in("Open dish", "left")
  rings = figures(tab, "#attractant dd")
  point_at(tab, (60, 80))
  tab.pointer_up()
  expect figures(tab, "#attractant dd") == rings

  // The wall has four tiles in each of 30 rows, and six at each end.
  tab.click("Open dish")
  expect figures(tab, "#attractant dd")[0] == blank[0] - 132 * 100_000
}

type Gesture = move_across | move_down | press_or_let_go | other_tool | other_maze | start_over

test "each maze has just the strokes that were made in it, whatever interrupts them" {
  set_time_limit(10m)
  tab = open_lab("Open dish")
  var mazes = [trials.open_dish(), trials.solid_block()], shown = 0
  var dice = Dice { state: 1 }, at = vec2(100, 60)
  var is_down = false, is_held = false, is_digging = false
  for _ in 0..200 {
    from = at
    gesture = Gesture.all[dice.below(Gesture.all.size)]
    match gesture {
      :move_across => at.x = F32(30 + dice.below(120))
      :move_down => at.y = F32(10 + dice.below(100))
      :press_or_let_go => {
        point_at(tab, (F64(at.x), F64(at.y)))
        if is_down { tab.pointer_up() } else { tab.pointer_down() }
        is_down = not is_down
        is_held = is_down
      }
      :other_tool => {
        (is_held, is_digging) = (false, not is_digging)
        tab.press(if is_digging { "2" } else { "1" })
      }
      :other_maze => {
        tab.press_in(css("[aria-selected=true]"), if shown == 0 { "right" } else { "left" })
        shown = 1 - shown
      }
      :start_over => {
        tab.press_in("Start over", "enter")
        mazes[shown] = if shown == 0 { trials.open_dish() } else { trials.solid_block() }
      }
    }

    // Each blank maze comes with its own tool.
    if gesture is :other_maze | :start_over { (is_held, is_digging) = (false, shown == 1) }
    point_at(tab, (F64(at.x), F64(at.y)))
    if not is_held {
      expect figures(tab, "#attractant output") == [mazes[shown].fill(1).attractant.poured]
    } else if is_digging {
      mazes[shown].carve(Stroke { from, to: at, radius: 4.2 })
    } else {
      mazes[shown].build_wall(Stroke { from, to: at, radius: 1.8 })
    }
  }
}

test "keys release, pause, hurry and refill" {
  tab = open_tab("/")
  for key in ["r", "p", "f", "2"] { tab.press(key) }
  expect figures(tab, "#cells output") == [6000]
  for button in ["Pause", "Fast forward", "Dig"] {
    expect tab.attribute(button, "aria-pressed") == "true"
  }

  tab.press("r")
  expect figures(tab, "#cells output") == [0]
}

test "a passage can be dug with the keyboard alone" {
  set_time_limit(10m)
  tab = open_lab("Solid block")
  expect tab.is_visible(cut_off)
  tab.press_in("Start over", "tab")
  expect tab.is_focused(helpers.dish)

  tab.press("right")
  tab.key_down("space")
  for _ in 0..16 { tab.press("shift+right") }
  tab.key_up("space")
  expect not tab.is_visible(cut_off)
}

test "every tool does the same by the keyboard as by the pointer, on a wide screen or a tall one" {
  set_time_limit(10m)
  (width, across, down) = each((1000, "right", "down"), (390, "down", "right"))
  tab = open_lab("Mirage", width: width, height: 800)
  tab.press("p")
  for tool in Tool.all {
    var results = List<List<Int>>()
    for is_by_keys in [false, true] {
      tab.click("Start over")

      // This moves the start off a tile's corner, where the pointer's rounding would settle ties.
      tab.click("Pipette")
      stroke(tab, (11.25, 68), (11.25, 68))
      tab.click(tool.title)
      if is_by_keys {
        tab.focus(helpers.dish)
        tab.press("shift+{across}")
        tab.key_down("space")
        tab.key_repeat("space")
        for _ in 0..4 { tab.press(down) }
        tab.key_up("space")
      } else {
        stroke(tab, (21.25, 68), (21.25, 76))
      }

      expect pinned_at(tab, ".brush") == (21, 76)
      results.push(figures(tab, "output"))
      tab.press("r")
      results.push(figures(tab, "output"))
    }

    expect results[..2] == results[2..]
  }
}

test "the keyboard lets go of the tool when the focus leaves the dish" {
  set_time_limit(10m)
  tab = open_lab("Solid block")
  blank = figures(tab, "#attractant output")[0]
  tab.press_in(helpers.dish, "shift+up")
  tab.key_down("space")
  tab.press("tab")
  expect figures(tab, "#attractant output")[0] > blank and tab.count(css(".brush")) == 0
}

test "holding R down releases the cells, and doesn't go on to refill the maze" {
  tab = open_tab("/")
  tab.key_down("r")
  tab.key_repeat("r")
  expect figures(tab, "#cells output") == [6000]
}

test "any letter or digit that's held down does just what one press of it does" {
  tab = open_tab("/")
  for key in "abcdefghijklmnopqrstuvwxyz0123456789".chars {
    tab.key_down("{key}")
    pressed = (tab.count(css("[aria-pressed=true]")), tab.screen())
    tab.key_repeat("{key}")
    expect (tab.count(css("[aria-pressed=true]")), tab.screen()) == pressed
    tab.key_up("{key}")
  }
}

test "on a phone the dish stands upright, and a tool still lands under the pointer" {
  set_time_limit(10m)
  tab = open_lab("Mirage", width: 390, height: 800)
  box = tab.bounding_box(css("#dish"))
  expect box.height > box.width and not tab.overflows_horizontally(css("html"))

  stroke(tab, (120, 20), (120, 30))
  draw(tab)
  expect is_reservoir(color_of(tab, 188, 100)) and is_attractant(color_of(tab, 120, 45))
  expect is_wall(color_of(tab, 120, 25))
  expect pinned_at(tab, ".start") == (11, 68)
}

test "two fingers don't draw a wall between them" {
  set_time_limit(10m)
  tab = open_lab("Open dish")
  tile = tab.bounding_box(helpers.dish).width / 208
  tab.finger_down(helpers.dish, 90 * tile, 40 * tile, finger: 1)
  tab.finger_down(helpers.dish, 130 * tile, 40 * tile, finger: 2)
  tab.finger_move(helpers.dish, 91 * tile, 40 * tile, finger: 1)
  tab.finger_move(helpers.dish, 130 * tile, 80 * tile, finger: 2)
  draw(tab)
  expect is_attractant(color_of(tab, 110, 40)) and is_wall(color_of(tab, 130, 60))
}

test "no order of presses breaks the page" {
  set_time_limit(2m)
  open_tab("/").run_random_steps(60)
}

test "time can be paused and hurried" {
  set_time_limit(10m)
  tab = open_lab("Doorways")
  tab.click("Release 6,000 cells")
  tab.click("Pause")
  wait(1500ms)
  expect tab.texts(css(".clock")) == ["0:00"]

  tab.set_frame_rate(60)
  tab.click("Pause")
  tab.click("Fast forward")
  wait(1100ms)
  expect tab.texts(css(".clock")) == ["0:03"]
}

test "the experiment outlasts the loss of the GPU" {
  set_time_limit(10m)
  tab = open_lab("Mirage")
  tab.click("Release 6,000 cells")
  tab.lose_gpu(missing_for: 1s)
  wait(3s)
  draw(tab)
  expect is_reservoir(color_of(tab, 188, 100)) and figures(tab, "#cells output") == [6000]
}

test "when the GPU comes back, no trail leads through a wall" {
  set_time_limit(10m)
  tab = open_lab("Mirage")
  tab.click("Release 6,000 cells")
  wait(11s)
  tab.click("Pause")

  // No cell has been in this passage, which is sealed, and black because it's empty.
  tab.click("Dig")
  stroke(tab, (10, 90), (34, 90))
  tab.set_frame_rate(4)
  tab.lose_gpu(missing_for: 1s)
  draw(tab, 3s)
  expect is_reservoir(color_of(tab, 188, 100))
  for y in [88, 90, 92] {
    expect colors_along(tab, F64(y), 10, 34).count(color => max(color.r, color.g) > 10) == 0
  }
}

test "a browser with no GPU is told so" {
  tab = open_tab("/")
  draw(tab)
  expect tab.is_visible("This page needs a browser that has WebGPU.")
}
