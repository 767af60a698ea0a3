import test_tabs { BrowserTab, css, in_row, open_tab, wait }
import ../helpers { figures }

with test_tabs

fn chosen_in(tab: BrowserTab) -> List<Text> { tab.texts(css(".settings [aria-pressed=true]")) }

test "the page opens with a normal appetite and spread, and the largest crowd" {
  tab = open_tab("/")
  expect tab.texts(css(".settings button")) == [
    "None", "Quarter", "Normal", "Fourfold", "Quarter", "Normal", "Double", "500", "2,000", "6,000",
  ]
  expect chosen_in(tab) == ["Normal", "Normal", "6,000"]
}

test "the conditions are locked while the dish has cells, and outlast refills and other mazes" {
  how_to_unlock = "Refill the maze to unlock the conditions."
  tab = open_tab("/")
  for button in ["None", in_row("Spread", "Quarter"), "2,000"] { tab.press_in(button, "enter") }
  expect not tab.is_visible(how_to_unlock)

  tab.click("Release 2,000 cells")
  expect figures(tab, "#cells output") == [2000]
  expect tab.is_visible(how_to_unlock) and tab.count(css(".settings button:disabled")) == 10

  for button in ["Refill the maze", "Rings", "Another maze"] {
    tab.click(button)
    expect chosen_in(tab) == ["None", "Quarter", "2,000"]
    expect tab.count(css(".settings button:disabled")) == 0
  }
}

test "choosing a condition stops the tour, which then goes on with it" {
  tab = open_tab("/")
  tab.click("500")
  wait(5s)
  expect figures(tab, "#cells output") == [0]

  tab.click("Tour the mazes")
  wait(2s)
  expect figures(tab, "#cells output") == [500]
}

test "the shortcuts still work when the condition that has the focus is locked" {
  tab = open_tab("/")
  tab.press_in("500", "enter")
  tab.press("r")
  expect figures(tab, "#cells output") == [500]

  tab.press("r")
  expect figures(tab, "#cells output") == [0]
}
