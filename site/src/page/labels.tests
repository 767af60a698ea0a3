// Whether the words that lie over the dish can be read.
import test_tabs { BoundingBox, BrowserTab, css, wait }
import ../helpers { figures, open_lab, pinned_at, run_to, stroke, stroke_through }

with test_tabs

const hint = "Arrow keys move the tool. Hold Space to use it."

// The dish's corners are rounded, and this keeps a box with round ends clear of them.
const least_margin = 3.0

fn is_within(box: BoundingBox, frame: BoundingBox, spare: F64) -> Bool {
  frame.x + spare <= box.x
    and frame.y + spare <= box.y
    and box.x + box.width <= frame.x + frame.width - spare
    and box.y + box.height <= frame.y + frame.height - spare
}

fn is_whole(tab: BrowserTab, selector: Str) -> Bool {
  is_within(tab.bounding_box(css(selector)), tab.bounding_box(helpers.dish), least_margin)
    and not tab.overflows_horizontally(css(selector))
}

fn show_the_hint(tab: BrowserTab) { tab.press_in("Start over", "tab") }

const along_the_top: List<(F64, F64)> = [(50, 64), (50, 7), (150, 7)]
const down_the_left: List<(F64, F64)> = [(20, 64), (4, 64), (4, 124)]

test "a label beside the rim is whole, and so is the hint about the keys" {
  set_time_limit(40m)
  (width, height, passage) = each((375, 667, along_the_top), (1366, 768, down_the_left))
  tab = open_lab("Solid block", width: width, height: height)
  stroke(tab, (20, 64), (184, 64))
  stroke_through(tab, passage)
  for key in ["r", "f"] { tab.press(key) }
  run_to(tab, "0:20")
  [score] = figures(tab, ".label b") else panic("not one label")
  expect score > 1000 and is_whole(tab, ".label")
  expect tab.bounding_box(css(".label")).overlaps(tab.bounding_box(css(".hatching path")))
  expect is_within(tab.bounding_box(css(".sketch text")), tab.bounding_box(css(".sketch")), 0)

  show_the_hint(tab)
  expect tab.is_visible(hint) and is_whole(tab, "#dish-keys")
}

// The corners of the dish, and the middles of its sides.
const around_the_rim: List<(F64, F64)> = [
  (3, 3), (104, 3), (205, 3), (205, 40), (205, 125), (104, 125), (3, 125), (3, 90),
]

test "in any window, all that's written on the dish is whole, wherever it's pinned" {
  set_time_limit(20m)
  (width, height) = each((320, 568), (667, 375), (1366, 768))
  tab = open_lab("Solid block", width: width, height: height)
  show_the_hint(tab)
  expect is_whole(tab, "#dish-keys") and is_whole(tab, ".notice[role=status]")

  // The Pipette moves the start, which is shown again after a refill. It's put in a reservoir, and
  // the focus leaves the dish, so that there's no notice or hint for it to make way for.
  for (x, y) in around_the_rim {
    for tool in ["3", "4"] {
      tab.press(tool)
      stroke(tab, (x, y), (x, y))
    }

    tab.press_in("Start over", "r")
    wait(100ms)
    (pin_x, pin_y) = pinned_at(tab, ".start")
    expect is_whole(tab, ".start") and (pin_x - x).abs() <= 10 and (pin_y - y).abs() <= 10
  }

  // Ground that's dug during a run is empty, so a dead end gets its label at once. That stands at
  // its roomiest place, which is the round end here.
  tab.press_in("Start over", "enter")
  stroke(tab, (20, 64), (184, 64))
  for key in ["r", "p"] { tab.press(key) }
  for (x, y) in around_the_rim {
    stroke_through(tab, [(x, y), (x.clamp(12, 196), y.clamp(12, 116)), (104, 64)])
    expect is_whole(tab, ".label")
    expect tab.bounding_box(css(".label")).overlaps(tab.bounding_box(css(".hatching path")))
    tab.press("ctrl+z")
  }
}

test "no label is covered by another, or by a notice" {
  set_time_limit(20m)
  tab = open_lab("Solid block", width: 375, height: 667)
  stroke(tab, (20, 64), (184, 64))
  for key in ["r", "p"] { tab.press(key) }

  // The dish stands upright, so these teeth of a comb lie side by side, from its top and its
  // bottom.
  for (back, tip) in [(44.0, 4.0), (164.0, 204.0)] {
    stroke_through(tab, [(back, 64), (back, 10), (104, 10), (104, 64)])
    for y in [16.0, 28.0, 40.0] { stroke(tab, (back, y), (tip, y)) }
  }

  tab.press("1")
  stroke(tab, (32, 55), (32, 73))
  show_the_hint(tab)
  wait(200ms)
  boxes = tab.bounding_boxes(css(".label, .notice"))
  expect boxes.size == 8
    and boxes.all(box => is_within(box, tab.bounding_box(helpers.dish), least_margin))
  expect every later in 0..8 {
    every k in 0..later { not boxes[k].overlaps(boxes[later]) }
  }

  // Each label is still over its teeth.
  teeth = tab.bounding_box(css(".hatching path"))
  tile = tab.bounding_box(helpers.dish).height / 208
  for box in boxes[..6] {
    expect box.y < teeth.y + 40 * tile or box.y + box.height > teeth.y + teeth.height - 40 * tile
  }

  wait(200ms)
  expect tab.bounding_boxes(css(".label, .notice")) == boxes
}

test "no notice covers the start's mark" {
  set_time_limit(10m)
  tab = open_lab("Solid block", width: 375, height: 667)
  expect pinned_at(tab, ".start") == (20, 64)
  for _ in 0..2 {
    expect not tab.bounding_box(css(".start")).overlaps(tab.bounding_box(css("#dish-notice")))

    // This moves the start right under it.
    for tool in ["2", "4"] {
      tab.press(tool)
      stroke(tab, (6, 64), (6, 64))
    }

    tab.press("r")
    wait(200ms)
  }
}
