import test_tabs { css, open_blank_tab, wait }

with test_tabs

const canvas = css("canvas")

test "the maze is drawn, and the cells eat their way out of the start" {
  set_time_limit(2m)
  tab = open_blank_tab()
  tab.add_gpu()
  tab.resize(416, 256)
  tab.visit("/")
  wait(50ms)
  expect tab.color_at(canvas, 2.0, 128.0).b < 60
  expect tab.color_at(canvas, 23.0, 20.0).g > 200
  expect tab.color_at(canvas, 377.0, 220.0).b > 200
}
