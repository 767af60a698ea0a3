// Ways for the page's tests to work the lab and look at it. Points of the dish are in tiles.
import test_tabs { BrowserTab, TestColor, css, open_blank_tab, wait }

pub const dish = css("#dish")

pub const cut_off = "No reservoir can be reached from the start."

// Opens the page, and presses one button or tab. The GPU is drawn in software, which is slow, so
// it only draws when a test calls `draw`.
pub fn open_lab(button: Str, width: Int = 1000, height: Int = 600) -> BrowserTab {
  tab = open_blank_tab()
  tab.add_gpu()
  tab.resize(width, height)
  tab.set_frame_rate(20)
  tab.visit("/")
  tab.set_gpu_drawing(false)
  tab.click(button)
  wait(100ms)
  tab
}

pub fn draw(tab: BrowserTab, time: Duration = 60ms) {
  tab.set_gpu_drawing(true)
  wait(time)
  tab.set_gpu_drawing(false)
}

// Where a point of the dish is on its canvas, which stands upright in a tall window.
fn pixel_of(tab: BrowserTab, x: F64, y: F64) -> (F64, F64) {
  box = tab.bounding_box(dish)
  scale = max(box.width, box.height) / 208
  if box.height > box.width { (y * scale, x * scale) } else { (x * scale, y * scale) }
}

pub fn color_of(tab: BrowserTab, x: F64, y: F64) -> TestColor {
  (across, down) = pixel_of(tab, x, y)
  tab.color_at(dish, across, down)
}

// The colors at every other tile of a row.
pub fn colors_along(tab: BrowserTab, y: F64, from: Int, to: Int) -> List<TestColor> {
  List.filled_by((to - from) / 2, k => color_of(tab, F64(from + 2 * k), y))
}

// The color at some tiles to the right of the magnifier's middle.
pub fn magnified(tab: BrowserTab, across: F64 = 0) -> TestColor {
  box = tab.bounding_box(css("#magnifier"))
  tab.color_at(css("#magnifier"), box.width * (0.5 + across / 9), box.height / 2)
}

// The point of the dish that a label is pinned over.
pub fn pinned_at(tab: BrowserTab, selector: Str) -> (F64, F64) {
  (box, pin) = (tab.bounding_box(dish), tab.bounding_box(css(selector)))
  scale = max(box.width, box.height) / 208
  x = (pin.x + pin.width / 2 - box.x) / scale
  y = (pin.y + pin.height / 2 - box.y) / scale
  if box.height > box.width { (y.round(), x.round()) } else { (x.round(), y.round()) }
}

pub fn point_at(tab: BrowserTab, at: (F64, F64)) {
  (across, down) = pixel_of(tab, at.0, at.1)
  tab.point_at(dish, across, down)
}

// Presses and drags, and doesn't let go.
pub fn drag(tab: BrowserTab, from: (F64, F64), to: (F64, F64)) {
  point_at(tab, from)
  tab.pointer_down()
  point_at(tab, to)
}

pub fn stroke(tab: BrowserTab, from: (F64, F64), to: (F64, F64)) {
  drag(tab, from, to)
  tab.pointer_up()
}

pub fn stroke_through(tab: BrowserTab, places: [(F64, F64)]) {
  drag(tab, places[0], places[0])
  for place in places[1..] { point_at(tab, place) }
  tab.pointer_up()
}

pub fn figures(tab: BrowserTab, selector: Str) -> List<Int> {
  tab.texts(css(selector)).map(text => text.replace(",", "").to_int() else panic("not a number"))
}

pub fn is_wall(color: TestColor) -> Bool { 20 < color.b < 70 and color.g < 50 }

pub fn is_attractant(color: TestColor) -> Bool { color.b > 120 and color.g < 140 }

pub fn is_reservoir(color: TestColor) -> Bool { color.b > 200 and color.g > 140 }

pub fn is_eaten(color: TestColor) -> Bool { color.b < 80 }

pub fn is_green(color: TestColor) -> Bool { color.g > 200 and color.g > color.r and color.b < 190 }

pub fn is_coral(color: TestColor) -> Bool { color.r > 170 and color.r > color.g + 50 }

pub fn is_white(color: TestColor) -> Bool { min(color.r, color.b) > 180 }

pub fn is_gold(color: TestColor) -> Bool { color.r > color.g > 160 and color.b < 140 }

// Whether the path of a patch covers a tile.
pub fn covers(tab: BrowserTab, selector: Str, column: Int, row: Int) -> Bool {
  path = tab.attribute(css(selector), "d") else panic("not a path")
  for strip in path.split('M') {
    [left, top, right, ..] = strip
        .replace("H", " ")
        .replace("v", " ")
        .words()
        .list()
        .filter_map(word => word.to_int())
      else continue
    if top == row and left <= column < right { return true }
  }

  false
}

// Runs until the clock shows this, and then pauses.
pub fn run_to(tab: BrowserTab, clock: Str) {
  if tab.attribute("Pause", "aria-pressed") == "true" { tab.press("p") }
  while tab.texts(css(".clock")) != [clock] { wait(250ms) }
  tab.press("p")
}

// What the notebook's list says about each record, newest first.
pub fn listed(tab: BrowserTab) -> List<Text> {
  tab.texts(css(".records :is(.run, .maze, .figure)")).chunks(8).map(cells => cells.join(" "))
}

pub fn marks(tab: BrowserTab) -> List<Text> {
  tab.texts(css(".records .change")).filter(mark => not mark.is_empty())
}

// Presses Download, and returns the rows under the header.
pub fn download(tab: BrowserTab) -> List<Text> {
  tab.press_in("Download", "enter")
  file = tab.downloads().last() else panic("no file")
  if file.name != "notebook.csv" { panic("misnamed") }
  file.text().lines()[1..].map(line => "{line}")
}

// One column of those rows, counting from 0.
pub fn column(rows: [Text], position: Size) -> List<Int> {
  rows.map(row => row.split(',').list()[position].to_int() else panic("not a number"))
}

// The points of the chart's nth line as seconds and percents, read against an axis of one minute.
pub fn plotted(tab: BrowserTab, nth: Int) -> List<(F64, F64)> {
  points = tab.attribute(css(".arrivals > polyline:nth-of-type({nth})"), "points") else ""
  points.words().list().map(point => {
    [x, y] = point.split(',').list().filter_map(word => word.to_float()) else panic("not a point")
    (((x - 48) * 60 / 250).round(), (140 - y) * 100 / 130)
  })
}
