import test_tabs { css, open_tab, wait }
import ./acting { cell, open_film, search_button }
import ./helpers { plan_of }
import ./reading { day_order, row }

with test_tabs

test "the keys choose a brush, undo, redo and search" {
  tab = open_film(plan_of(["W...."], pinned: [0]))
  tab.press("u")
  expect tab.attribute("Unavailable", "aria-pressed") == "true"
  tab.press("w")
  tab.click(cell(0, 2))
  tab.press("ctrl+z")
  expect row(tab, 0) == "SWF . . . ."
  tab.press("ctrl+shift+z")
  expect row(tab, 0) == "SW H WF . ."
  tab.press("f")
  wait(5s)
  tab.press("enter")
  expect day_order(tab) == "0 2 1 3 4" and tab.is_visible(search_button)
}

test "the help opens and closes" {
  tab = open_tab("/")
  tab.press("?")
  expect tab.is_visible("How it works")
  tab.press("escape")
  expect not tab.is_visible("How it works")
}
