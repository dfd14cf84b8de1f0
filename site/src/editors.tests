import test_tabs { BrowserTab, css, open_tab }
import ./acting { cell, choose, open_film }
import ./helpers { plan_of }
import ./reading { row }

with test_tabs

fn click_outside(tab: BrowserTab) {
  tab.point_at(css("dialog"), -20, 20)
  tab.pointer_down()
  tab.pointer_up()
}

test "a cast list that's being typed outlasts a click beside its dialog" {
  tab = open_tab("/")
  choose(tab, "New film…")
  tab.type("Cast, one to a line", "Ada\nBo")
  click_outside(tab)
  expect tab.value("Cast, one to a line") == "Ada\nBo"
}

test "a cast list that's being typed outlasts a change in another tab" {
  tab = open_film(plan_of(["W.."]))
  choose(tab, "New film…")
  tab.type("Cast, one to a line", "Ada\nBo")
  open_tab("/").click(cell(0, 1))
  expect tab.value("Cast, one to a line") == "Ada\nBo"
}

test "every form keeps what's typed through a click outside and another tab's edit, and saves it" {
  set_time_limit(3m)
  for opener in [
    "Add actor", "Edit Actor 0", "Add day", "Edit 0", "Title and dates…", "New film…",
  ] {
    tab = open_film(plan_of(["W.."]))
    is_in_menu = opener.ends_with("…")
    if is_in_menu { choose(tab, opener) } else { tab.click(opener) }
    tab.type(if is_in_menu { "Title" } else { "Name" }, "Typed")
    if opener == "Add actor" { tab.type("Day rate", "1") }
    click_outside(tab)
    other = open_tab("/")
    other.click(cell(0, 1))
    tab.click(css("dialog .primary"))
    expect other.texts(css("h1, .name")).has("Typed")
    if opener != "New film…" { expect row(other, 0).starts_with("SW WF") }
    tab.close()
    other.close()
  }
}
