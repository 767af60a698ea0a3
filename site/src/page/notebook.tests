import test_tabs { becomes_true, css, open_tab, role, wait }
import ../helpers {
  column, download, drag, figures, listed, marks, open_lab, plotted, point_at, run_to, stroke,
}

with test_tabs

const how_to_get_a_record =
  "To get a record, Release cells into a fresh maze yourself, or drop some with the Pipette."

test "Release begins a record, which can be deleted once it has ended" {
  tab = open_tab("/")
  for button in ["Doorways", "Fourfold", "Double", "2,000"] { tab.click(button) }
  expect tab.is_visible(how_to_get_a_record)

  tab.press("r")
  expect listed(tab) == ["1 Doorways Fourfold Double 2,000 0:00 0.0% never"]
  expect tab.is_checked("Record 1") and tab.count(css(".records button")) == 0

  tab.click("Start over")
  tab.press_in("Delete record 1", "enter")
  expect tab.is_visible(how_to_get_a_record) and tab.count(css(".shelf :focus")) == 1

  tab.click("Delta")
  tab.press("r")
  expect listed(tab) == ["2 Delta Fourfold Double 2,000 0:00 0.0% never"]
}

test "the tour's runs get no records, even with a drop from the Pipette" {
  set_time_limit(40m)
  tab = open_lab("Fast forward")
  expect becomes_true(60s, () => tab.texts(css("[aria-selected=true]")) == ["Doorways"])
  wait(2s)
  expect figures(tab, "#cells output") == [6000] and tab.is_visible(how_to_get_a_record)

  for button in ["Refill the maze", "Fourfold", "Tour the mazes"] { tab.click(button) }
  wait(2s)
  expect tab.attribute("Fourfold", "aria-pressed") == "true"

  tab.click("Pipette")
  stroke(tab, (20, 64), (20, 64))
  expect figures(tab, "#cells output") == [7000] and tab.is_visible(how_to_get_a_record)
}

test "Release stops the tour, and turning it on again lets the run and its record carry on" {
  set_time_limit(10m)
  tab = open_lab("Release 6,000 cells")
  expect tab.attribute("Tour the mazes", "aria-pressed") == "false"
  expect listed(tab) == ["1 Warren Normal Normal 6,000 0:00 0.0% never"]

  tab.click("Tour the mazes")
  run_to(tab, "0:04")
  expect tab.attribute(role(:button, "Tour the mazes"), "aria-pressed") == "true"
  expect listed(tab) == ["1 Warren Normal Normal 6,000 0:04 0.0% never"]
  expect figures(tab, "#cells output") == [6000] and marks(tab).is_empty()
}

test "a first drop begins a record that isn't marked, and another maze ends it" {
  set_time_limit(10m)
  tab = open_lab("Mirage")
  tab.click("Pipette")
  stroke(tab, (20, 20), (20, 20))
  expect tab.is_visible(how_to_get_a_record)

  // A hand seldom keeps still during a click.
  stroke(tab, (20, 68), (21, 68))
  expect listed(tab) == ["1 Mirage Normal Normal 1,000 0:00 0.0% never"]

  tab.click("Fast forward")
  run_to(tab, "0:10")
  tab.click("Delta")
  expect listed(tab) == ["1 Mirage Normal Normal 1,000 0:10 0.0% never"] and marks(tab).is_empty()
  expect column(download(tab), 5) == List.filled_by(11, second => second)
}

test "the first use of any tool but Follow marks a record" {
  set_time_limit(10m)
  tab = open_lab("Doorways")
  tab.click("500")
  tab.press("r")
  run_to(tab, "0:05")
  tab.click("Follow")
  stroke(tab, (20, 64), (30, 64))
  expect marks(tab).is_empty()

  tab.click("Pipette")
  stroke(tab, (20, 64), (20, 64))
  run_to(tab, "0:08")
  tab.click("Wall")
  stroke(tab, (110, 55), (110, 73))
  expect listed(tab) == ["1 Doorways Normal Normal 500 0:08 0.0% never"]
  expect marks(tab) == ["Changed at 0:05"]
  rows = download(tab)
  expect column(rows, 6) == List.filled(6, 500) + List.filled(3, 1500)
  expect column(rows, 4) == List.filled(9, 5)

  // Drawing before the release isn't a change, until the same stroke goes on after it.
  for earlier, tool in ["Wall", "Dig", "Reservoir"] {
    tab.click("Start over")
    tab.click(tool)
    drag(tab, (100, 10), (110, 10))
    tab.press("r")
    expect marks(tab).size == earlier + 1

    point_at(tab, (120, 10))
    tab.pointer_up()
    expect marks(tab).size == earlier + 2
  }
}

test "a run is compared with a control that doesn't eat, and both are downloaded" {
  set_time_limit(40m)
  tab = open_lab("Doorways", width: 1366, height: 650)
  expect tab.is_disabled("Download")
  for key in ["r", "f"] { tab.press(key) }
  run_to(tab, "0:40")
  scores = figures(tab, ".label b")
  tab.click("Refill the maze")
  first = listed(tab)[0]
  ["1", "Doorways", "Normal", "Normal", "6,000", "0:40", arrived, tenth] =
    first.split(' ').list() else panic("misread")
  expect "37.0%" <= arrived <= "42.0%" and arrived.size == 5 and "0:20" <= tenth <= "0:23"
  expect figures(tab, ".sketch text").size == 6 and marks(tab).is_empty()
  expect figures(tab, ".sketch text") == scores

  tab.click("None")
  fresh = figures(tab, "#attractant dd")
  tab.press("r")
  run_to(tab, "0:40")
  expect tab.is_disabled("Fourfold") and figures(tab, "#attractant dd") == fresh
  expect figures(tab, "#cells dd") == [0, 6000, 0, 0]
  expect listed(tab) == ["2 Doorways None Normal 6,000 0:40 0.0% never", first]
  expect plotted(tab, 2) == List.filled_by(41, second => (F64(second), 0.0))

  tab.click("Refill the maze")
  rows = download(tab)
  expect plotted(tab, 1).size == 41
  for second, (x, percent) in plotted(tab, 1) {
    expect x == F64(second) and (percent - F64(column(rows, 10)[second]) / 60).abs() < 0.1
  }

  expect rows.size == 82
  expect rows[0] == "1,Doorways,Normal,Normal,,0,6000,0,6000,0,0,0"
  expect rows[81] == "2,Doorways,None,Normal,,40,6000,0,6000,0,0,0"

  tab.press_in("Record 1", "space")
  expect download(tab) == rows[41..] and tab.texts(css(".number-badge")) == ["2"]
  tab.press_in("Delete record 2", "enter")
  expect tab.is_disabled("Download")
  tab.press("r")
  expect listed(tab) == ["3 Doorways None Normal 6,000 0:00 0.0% never", first]
}

test "a record has the figures that the page showed at each second, whatever the speed" {
  set_time_limit(10m)
  tab = open_lab("Doorways")
  tab.set_frame_rate(60)
  tab.press("r")
  var shown = List<List<Int>>()
  for second in 1..=4 {
    // The figures are counted on the second, and then not for another twelve steps.
    while tab.texts(css(".clock")) != ["0:0{second}"] { wait(30ms) }
    shown.push(figures(tab, "#cells dd") + figures(tab, "#attractant .consumed dd"))
    expect plotted(tab, 1).size == second + 1
    if second == 2 { tab.press("f") }
  }

  rows = download(tab)
  for k, figures_then in shown {
    expect [7, 8, 9, 10, 11].map(at => column(rows, at)[k + 1]) == figures_then
  }
}

test "a record ends at 5:00, though the dish runs on" {
  set_time_limit(80m)
  tab = open_lab("Doorways")
  tab.click("500")
  for key in ["r", "f"] { tab.press(key) }
  run_to(tab, "5:10")
  passages = tab.attribute(css(".sketch .passages"), "d")
  (record, scores) = (listed(tab), figures(tab, ".sketch text"))
  expect record[0].starts_with("1 Doorways Normal Normal 500 5:00 ") and download(tab).size == 301

  stroke(tab, (110, 55), (110, 73))
  run_to(tab, "5:12")
  expect tab.attribute(css(".sketch .passages"), "d") == passages and marks(tab).is_empty()
  expect listed(tab) == record and figures(tab, ".sketch text") == scores

  tab.click("Delete record 1")
  expect tab.is_visible(how_to_get_a_record) and figures(tab, "#cells output") == [500]
}

test "the list shows 25 records at a time, but the download has them all" {
  set_time_limit(10m)
  tab = open_tab("/")
  for button in ["Doorways", "500"] { tab.click(button) }
  for _ in 0..2 * 26 { tab.press("r") }
  expect figures(tab, ".records .run b") == List.filled_by(25, k => 26 - k)
  expect tab.is_visible("1–25 of 26")
  expect column(download(tab), 0) == List.filled_by(26, k => k + 1)
}

test "the chart has labeled axes, and its lines differ by more than their colors" {
  tab = open_tab("/")
  for _ in 0..4 { tab.press("r") }
  expect tab.texts(css(".arrivals .title")) == ["Reached a reservoir", "Time (minutes:seconds)"]
  expect tab.texts(css(".shares text")) == ["0%", "25%", "50%", "75%", "100%"]
  expect tab.texts(css(".times text")) == ["0:00", "0:15", "0:30", "0:45", "1:00"]
  expect tab.texts(css(".number-badge")) == ["1", "2"]
  expect [1, 2].map(
    nth => tab.attribute(css(".arrivals > polyline:nth-of-type({nth})"), "stroke-dasharray")
  ) == [some("none"), some("7 3")]
}

test "on a laptop the chart and the dish are both in view, and records don't move the dish" {
  set_time_limit(5m)
  (width, height) = each((1024, 600), (1280, 620), (1536, 730))
  tab = open_tab("/")
  tab.resize(width, height)
  tab.click("Doorways")
  dish = tab.bounding_box(helpers.dish)
  for _ in 0..11 { tab.press("r") }
  chart = tab.bounding_box(css(".arrivals"))
  expect tab.bounding_box(helpers.dish) == dish and not dish.overlaps(chart)
  expect dish.width > 450 and chart.width > 280 and not tab.overflows_horizontally(css("html"))
  expect [dish, chart].all(box => box.y >= 0 and box.y + box.height <= F64(height))
}
