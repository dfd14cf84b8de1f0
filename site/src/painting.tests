import test_tabs { css, open_blank_tab, open_tab }
import ./acting { cell, open_film }
import ./helpers { plan_of }
import ./reading { cost, figures, row }

with test_tabs

test "a click paints a day of work, and another takes it off" {
  tab = open_film(plan_of(["W...."]))
  tab.click(cell(0, 3))
  expect row(tab, 0) == "SW H H WF ."
  expect figures(tab) == ["$400", "$200", "$200"]
  tab.click("Actor 0, Thu Mar 4: works")
  expect row(tab, 0) == "SWF . . . ."
}

test "a drag shows its cost as it goes, and is one step to undo" {
  tab = open_film(plan_of([".....", "....."]))
  tab.hover(cell(0, 1))
  tab.pointer_down()
  tab.hover(cell(1, 4))
  expect cost(tab) == "$800"
  tab.hover(cell(1, 2))
  tab.hover(css("h1"))
  tab.pointer_up()
  tab.hover(cell(1, 4))
  expect (row(tab, 0), row(tab, 1)) == (". SW WF . .", ". SW WF . .")

  tab.click("Undo")
  expect cost(tab) == "$0" and tab.is_disabled("Undo")
  tab.click("Redo")
  expect cost(tab) == "$400" and tab.is_disabled("Redo")
}

test "Escape abandons a stroke" {
  tab = open_film(plan_of(["....."]))
  tab.hover(cell(0, 1))
  tab.pointer_down()
  tab.hover(cell(0, 3))
  tab.press("escape")
  tab.pointer_up()
  expect row(tab, 0) == ". . . . ." and tab.is_disabled("Undo")
}

test "the Unavailable brush marks dates as unavailable" {
  tab = open_film(plan_of(["W..W."]))
  tab.click("Unavailable")
  tab.drag(cell(0, 1), cell(0, 2))
  expect tab.count(css(".cell .unavailable")) == 2
  expect tab.is_visible("Actor 0, Tue Mar 2: on paid hold, unavailable")
}

test "the arrows and Enter paint without a pointer" {
  tab = open_film(plan_of(["...", "..."]))
  tab.focus(cell(0, 0))
  for key in ["enter", "down", "down", "right", "enter", "end", "space"] { tab.press(key) }
  expect (row(tab, 0), row(tab, 1)) == ("SWF . .", ". SW WF")
}

test "a tap paints one cell, once" {
  tab = open_blank_tab()
  tab.add_touch_screen()
  tab.visit("/")
  tab.tap(cell(2, 0))
  expect row(tab, 2).starts_with("SW W H")
}

test "a right click, or a finger that scrolls, paints nothing" {
  tab = open_blank_tab()
  tab.add_touch_screen()
  tab.resize(390, 1000)
  tab.visit("/")
  tab.right_click(cell(2, 0))
  tab.finger_down(cell(2, 3), 20, 20)
  tab.finger_move(cell(2, 1), 20, 20)
  tab.finger_up()
  expect tab.is_disabled("Undo")
}

test "another tab's change ends this tab's stroke, and can't be undone from here" {
  tab = open_film(plan_of(["....."]))
  other = open_tab("/")
  tab.click(cell(0, 0))
  tab.hover(cell(0, 1))
  tab.pointer_down()
  other.click(cell(0, 4))
  tab.pointer_up()
  expect row(tab, 0) == "SW H H H WF" and row(other, 0) == "SW H H H WF"
  expect tab.is_disabled("Undo")
}
