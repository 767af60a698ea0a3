import test_tabs { BrowserTab, TestColor, css, open_blank_tab, open_tab, wait }

with test_tabs

const dish = css("#dish")

fn open_lab(maze: Str) -> BrowserTab {
  tab = open_blank_tab()
  tab.add_gpu()
  tab.resize(1000, 600)
  tab.set_frame_rate(30)
  tab.visit("/")
  tab.click(maze)
  wait(70ms)
  tab
}

// The GPU is drawn in software, so this only draws the last few frames.
fn let_run(tab: BrowserTab, time: Duration) {
  tab.set_gpu_drawing(false)
  wait(time - 70ms)
  tab.set_gpu_drawing(true)
  wait(70ms)
}

// The color of a point of the dish, which is measured in tiles.
fn color_of(tab: BrowserTab, x: F64, y: F64) -> TestColor {
  scale = tab.bounding_box(dish).width / 208
  tab.color_at(dish, x * scale, y * scale)
}

fn is_wall(color: TestColor) -> Bool { 20 < color.b < 70 and color.g < 50 }

fn is_attractant(color: TestColor) -> Bool { color.b > 120 and color.g < 140 }

fn is_reservoir(color: TestColor) -> Bool { color.b > 200 and color.g > 140 }

fn is_eaten(color: TestColor) -> Bool { color.b < 80 }

fn is_green(color: TestColor) -> Bool { color.g > 200 and color.g > color.r and color.b < 190 }

fn is_coral(color: TestColor) -> Bool { color.r > 170 and color.r > color.g + 50 }

fn is_gold(color: TestColor) -> Bool { color.r > 200 and color.r >= color.g > 190 }

// The colors at every other tile of a row.
fn colors_along(tab: BrowserTab, y: F64, from: Int, to: Int) -> List<TestColor> {
  List.filled_by((to - from) / 2, k => color_of(tab, F64(from + 2 * k), y))
}

fn magnified_center(tab: BrowserTab) -> TestColor {
  box = tab.bounding_box(css("#magnifier"))
  tab.color_at(css("#magnifier"), box.width / 2, box.height / 2)
}

// Drags from one point of the dish to another.
fn stroke(tab: BrowserTab, from: (F64, F64), to: (F64, F64)) {
  scale = tab.bounding_box(dish).width / 208
  tab.point_at(dish, from.0 * scale, from.1 * scale)
  tab.pointer_down()
  tab.point_at(dish, to.0 * scale, to.1 * scale)
  tab.pointer_up()
  wait(70ms)
}

fn figures(tab: BrowserTab, target: Str) -> List<Int> {
  tab.texts(target).map(text => text.replace(",", "").to_int() else panic("not a number"))
}

test "walls, attractant and the reservoir are drawn where they are" {
  tab = open_lab("Mirage")
  expect is_wall(color_of(tab, 20, 20)) and is_wall(color_of(tab, 20, 100))
  expect is_attractant(color_of(tab, 120, 38)) and is_attractant(color_of(tab, 25, 68))
  expect is_reservoir(color_of(tab, 188, 100))
}

test "the released crowd eats its way out, and the notebook adds up" {
  set_time_limit(2m)
  tab = open_lab("Mirage")
  expect figures(tab, css("#cells dd")) == [0, 0, 0, 0]
  [in_maze, in_reservoirs, 0] = figures(tab, css("#attractant dd")) else panic("not fresh")

  tab.click("Release 6,000 cells")
  wait(70ms)
  expect color_of(tab, 11, 68).g > 200

  let_run(tab, 12s)
  expect is_eaten(color_of(tab, 25, 68)) and tab.texts(css(".clock")) == ["0:12"]
  expect figures(tab, css("#cells dd")).sum() == 6000
  expect figures(tab, css("#cells output")) == [6000]
  expect figures(tab, css("#cells .fooled dd"))[0] > 3000
  expect figures(tab, css(".verdict b")).size == 1 and figures(tab, css(".verdict b"))[0] > 3000

  ledger = figures(tab, css("#attractant dd"))
  expect ledger.sum() == in_maze + in_reservoirs and ledger[0] < in_maze and ledger[2] > 0
  expect figures(tab, css("#attractant output")) == [ledger.sum()]

  tab.click("Refill the maze")
  wait(70ms)
  expect is_attractant(color_of(tab, 25, 68)) and tab.count(css(".verdict")) == 0
  expect figures(tab, css("#attractant dd")) == [in_maze, in_reservoirs, 0]
}

test "a front is green, fooled cells are coral, and those that arrive are gold" {
  set_time_limit(3m)
  tab = open_lab("Doorways")
  tab.click("Release 6,000 cells")
  let_run(tab, 1s)
  expect colors_along(tab, 64, 10, 24).any(is_green)

  let_run(tab, 20s)
  expect colors_along(tab, 116, 92, 98).any(is_coral)
  expect colors_along(tab, 64, 180, 196).any(is_gold)
}

test "a front leaves a trail, which a refill wipes away" {
  set_time_limit(3m)
  tab = open_lab("Mirage")
  tab.click("Release 6,000 cells")
  let_run(tab, 1s)
  tab.set_frame_rate(15)
  wait(2500ms)
  expect colors_along(tab, 68, 22, 28).all(color => color.g > 50 and color.g > color.b)

  tab.click("Refill the maze")
  wait(70ms)
  expect (color_of(tab, 24, 68).g - color_of(tab, 48, 100).g).abs() < 12
}

test "each tool leaves its mark where it's used" {
  set_time_limit(2m)
  cut_off = "No reservoir can be reached from the start."
  tab = open_lab("Solid block")
  expect tab.is_visible(cut_off) and is_wall(color_of(tab, 100, 64))

  stroke(tab, (20, 64), (184, 64))
  expect is_attractant(color_of(tab, 100, 64)) and not tab.is_visible(cut_off)

  tab.click("Wall")
  stroke(tab, (100, 50), (100, 80))
  expect is_wall(color_of(tab, 100, 64)) and is_attractant(color_of(tab, 106, 64))
  expect tab.is_visible(cut_off)

  tab.click("Reservoir")
  stroke(tab, (60, 56), (60, 30))
  expect is_reservoir(color_of(tab, 60, 40)) and not tab.is_visible(cut_off)

  expect tab.is_visible("Start")
  tab.click("Pipette")
  stroke(tab, (140, 64), (140, 64))
  expect color_of(tab, 140, 64).g > 180 and figures(tab, css("#cells output")) == [1000]
  expect not tab.is_visible("Start")
}

test "the magnifier shows the cell that's picked, and what it feels" {
  set_time_limit(2m)
  tab = open_lab("Mirage")
  expect tab.is_visible("No cells have been released yet.") and is_attractant(magnified_center(tab))

  tab.click("Release 6,000 cells")
  wait(70ms)
  expect not tab.is_visible("No cells have been released yet.")
  let_run(tab, 2s)
  tab.click("Pause")
  tab.click("Follow")
  stroke(tab, (60, 68), (60, 68))
  [back, front] = figures(tab, css(".magnifier dd")) else panic("no reading")
  expect front > back > 1000 and tab.is_visible("There's more in front.")
  expect is_green(magnified_center(tab))

  // The hindmost cell has far less to feel than the foremost.
  stroke(tab, (1, 68), (1, 68))
  expect figures(tab, css(".magnifier dd")).sum() < front / 4
}

test "time can be paused and hurried" {
  set_time_limit(2m)
  tab = open_lab("Doorways")
  tab.click("Release 6,000 cells")
  tab.click("Pause")
  let_run(tab, 1500ms)
  expect tab.texts(css(".clock")) == ["0:00"]

  tab.click("Pause")
  tab.click("Fast forward")
  let_run(tab, 1100ms)
  expect tab.texts(css(".clock")) == ["0:03"]
}

test "the experiment outlasts the loss of the GPU" {
  set_time_limit(2m)
  tab = open_lab("Mirage")
  tab.click("Release 6,000 cells")
  tab.lose_gpu(missing_for: 1s)
  let_run(tab, 3s)
  expect is_reservoir(color_of(tab, 188, 100)) and figures(tab, css("#cells output")) == [6000]
}

test "a browser with no GPU is told so" {
  tab = open_tab("/")
  wait(70ms)
  expect tab.is_visible("This page needs a browser that has WebGPU.")
}
