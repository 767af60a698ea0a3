import test_tabs { becomes_true, css, open_tab, wait }
import ../helpers { drag, figures, listed, marks, open_lab, point_at, run_to, stroke }

with test_tabs

const how_to_get_a_record =
  "No records yet. Release the cells yourself, or drop some with the Pipette, to begin one."

test "Release begins a record, which can be deleted once it has ended" {
  tab = open_tab("/")
  for button in ["Doorways", "Fourfold", "Double", "2,000"] { tab.click(button) }
  expect tab.is_visible(how_to_get_a_record)

  tab.press("r")
  expect listed(tab) == ["1 Doorways Fourfold Double 2,000 0:00 0.0% never"]
  expect tab.is_checked("Record 1") and tab.count(css(".records button")) == 0

  tab.click("Start over")
  tab.press_in("Delete record 1", "enter")
  expect tab.is_visible(how_to_get_a_record) and tab.count(css(".shelf :focus")) == 1

  tab.click("Delta")
  tab.press("r")
  expect listed(tab) == ["2 Delta Fourfold Double 2,000 0:00 0.0% never"]
}

test "the tour's runs get no records, even with a drop from the Pipette" {
  set_time_limit(10m)
  tab = open_lab("Fast forward")
  expect becomes_true(60s, () => tab.texts(css("[aria-selected=true]")) == ["Doorways"])
  wait(2s)
  expect figures(tab, "#cells output") == [6000] and tab.is_visible(how_to_get_a_record)

  for button in ["Refill the maze", "Fourfold", "Tour the mazes"] { tab.click(button) }
  wait(2s)
  expect tab.attribute("Fourfold", "aria-pressed") == "true"

  tab.click("Pipette")
  stroke(tab, (20, 64), (20, 64))
  expect figures(tab, "#cells output") == [7000] and tab.is_visible(how_to_get_a_record)
}

test "a first drop begins a record that isn't marked, and another maze ends it" {
  set_time_limit(10m)
  tab = open_lab("Mirage")
  tab.click("Pipette")
  stroke(tab, (20, 20), (20, 20))
  expect tab.is_visible(how_to_get_a_record)

  // A hand seldom keeps still during a click.
  stroke(tab, (20, 68), (21, 68))
  expect listed(tab) == ["1 Mirage Normal Normal 1,000 0:00 0.0% never"]

  tab.click("Fast forward")
  run_to(tab, "0:10")
  tab.click("Delta")
  expect listed(tab) == ["1 Mirage Normal Normal 1,000 0:10 0.0% never"] and marks(tab).is_empty()
}

test "the first use of any tool but Follow marks a record" {
  set_time_limit(10m)
  tab = open_lab("Doorways")
  tab.click("500")
  tab.press("r")
  run_to(tab, "0:05")
  tab.click("Follow")
  stroke(tab, (20, 64), (30, 64))
  expect marks(tab).is_empty()

  tab.click("Pipette")
  stroke(tab, (20, 64), (20, 64))
  run_to(tab, "0:08")
  tab.click("Wall")
  stroke(tab, (110, 55), (110, 73))
  expect listed(tab) == ["1 Doorways Normal Normal 500 0:08 0.0% never"]
  expect marks(tab) == ["Changed at 0:05"]

  // Drawing before the release isn't a change, until the same stroke goes on after it.
  for earlier, tool in ["Wall", "Dig", "Reservoir"] {
    tab.click("Start over")
    tab.click(tool)
    drag(tab, (100, 10), (110, 10))
    tab.press("r")
    expect marks(tab).size == earlier + 1

    point_at(tab, (120, 10))
    tab.pointer_up()
    expect marks(tab).size == earlier + 2
  }
}
