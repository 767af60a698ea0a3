// Whether the words that lie over the dish can be read.
import test_tabs { BoundingBox, BrowserTab, css }
import ../helpers { figures, open_lab, run_to, stroke, stroke_through }

with test_tabs

const hint = "Arrow keys move the tool. Hold Space to use it."

// The dish's corners are rounded, and this keeps a box with round ends clear of them.
const margin = 3.0

fn is_within(box: BoundingBox, frame: BoundingBox, spare: F64) -> Bool {
  frame.x + spare <= box.x
    and frame.y + spare <= box.y
    and box.x + box.width <= frame.x + frame.width - spare
    and box.y + box.height <= frame.y + frame.height - spare
}

fn is_whole(tab: BrowserTab, selector: Str) -> Bool {
  is_within(tab.bounding_box(css(selector)), tab.bounding_box(helpers.dish), margin)
    and not tab.overflows_horizontally(css(selector))
}

fn show_the_hint(tab: BrowserTab) { tab.press_in("Start over", "tab") }

const along_the_top: List<(F64, F64)> = [(50, 64), (50, 7), (150, 7)]
const down_the_left: List<(F64, F64)> = [(20, 64), (4, 64), (4, 124)]

test "a label beside the rim is whole, and so is the hint about the keys" {
  set_time_limit(40m)
  (width, height, passage) = each((375, 667, along_the_top), (1366, 768, down_the_left))
  tab = open_lab("Solid block", width: width, height: height)
  stroke(tab, (20, 64), (184, 64))
  stroke_through(tab, passage)
  for key in ["r", "f"] { tab.press(key) }
  run_to(tab, "0:20")
  [score] = figures(tab, ".verdict b") else panic("not one label")
  expect score > 1000 and is_whole(tab, ".verdict")
  expect tab.bounding_box(css(".verdict")).overlaps(tab.bounding_box(css(".extents path")))

  show_the_hint(tab)
  expect tab.is_visible(hint) and is_whole(tab, "#dish-keys")
}
