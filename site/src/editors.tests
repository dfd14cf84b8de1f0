import test_tabs { BrowserTab, css, open_tab }
import ./helpers { plan_of }
import ./reading { cell, choose, open_film }

with test_tabs

fn click_outside(tab: BrowserTab) {
  tab.point_at(css("dialog"), -20, 20)
  tab.pointer_down()
  tab.pointer_up()
}

test "a cast list that's being typed outlasts a click beside its dialog" {
  tab = open_tab("/")
  choose(tab, "New film…")
  tab.type("Cast, one to a line", "Ada\nBo")
  click_outside(tab)
  expect tab.value("Cast, one to a line") == "Ada\nBo"
}

test "it outlasts a change in another tab too" {
  tab = open_film(plan_of(["W.."]))
  choose(tab, "New film…")
  tab.type("Cast, one to a line", "Ada\nBo")
  open_tab("/").click(cell(0, 1))
  expect tab.value("Cast, one to a line") == "Ada\nBo"
}
