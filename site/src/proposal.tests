import test_tabs { BrowserTab, becomes_true, css, open_tab, wait }
import ./acting { cell, open_film, run_search, search_button }
import ./helpers { named_film, plan_of, with_links }
import ./reading { cost, day_order, figures, row }

with test_tabs

fn open_and_search() -> BrowserTab {
  tab = open_film(plan_of(["WU.W.", "W...W", "..W.U"], pinned: [0]))
  run_search(tab)
  tab
}

test "a search proposes an order, which is kept on request and can be undone" {
  tab = open_and_search()
  expect (day_order(tab), row(tab, 0), row(tab, 1)) == ("0 4 3 2 1", "SW H WF . .", "SW WF . . .")
  expect tab.texts(css(".search .words")) == ["Saves $400 $1,000 before, and 4 days move."]
  expect figures(tab) == ["$600", "$500", "$100"]
  expect tab.texts(css(".moves li"))[0] == "4 Fri Mar 5 → Tue Mar 2"
  expect tab.count(css(".strip.moved")) == 4 and tab.is_disabled("Undo")

  tab.click("Keep this order")
  expect day_order(tab) == "0 4 3 2 1" and tab.count(css(".strip.moved")) == 0
  tab.click("Undo")
  expect day_order(tab) == "0 1 2 3 4"
}

test "the two orders can be compared, and discarding restores the film's own" {
  tab = open_and_search()
  tab.click("Current order")
  expect (day_order(tab), cost(tab)) == ("0 1 2 3 4", "$1,000")
  tab.click("Revised order")
  expect cost(tab) == "$600"
  tab.click("Discard")
  expect (day_order(tab), cost(tab)) == ("0 1 2 3 4", "$1,000")
}

test "a proposal can't be painted on, pinned or edited" {
  tab = open_and_search()
  tab.click(cell(1, 3))
  expect tab.is_visible("Keep or discard the revised order before you change the chart.")
  tab.click("Pin 4")
  tab.click("Edit 4")
  expect tab.count(css("dialog")) == 0
  tab.click("Discard")
  expect row(tab, 1) == "SW H H H WF" and tab.is_disabled("Undo")
}

test "a click on the chart during a search is refused, and the search goes on to its end" {
  set_time_limit(2m)
  tab = open_tab("/")
  before = tab.texts(css("#board .cell"))
  tab.click(search_button)
  tab.click(cell(7, 17))
  expect tab.is_visible("Stop the search before you change the chart.") and tab.is_visible("Stop")
  wait(5s)
  expect cost(tab) == "$37,700"
  tab.click("Discard")
  expect cost(tab) == "$69,925" and tab.texts(css("#board .cell")) == before
  expect tab.is_disabled("Undo")
}

test "a proposal is dropped when another tab changes the film" {
  tab = open_and_search()
  open_tab("/").click(cell(1, 2))
  expect not tab.is_visible("Keep this order") and row(tab, 1) == "SW H W H WF"
}

test "the page says when a search found nothing, until the film changes" {
  tab = open_film(plan_of(["WUW"]))
  run_search(tab)
  expect tab.has_text(css(".search"), "The search found no cheaper order.")
  tab.click(cell(0, 2))
  expect tab.has_text(css(".search"), "Nobody is paid to wait")
  expect tab.is_disabled(search_button)
}

test "in a film with rules of order, the search's panel speaks of them before and after" {
  film = named_film(["Park", "Shop", "Bank"], [1, 2, 3], rows: ["W.W"], cast: ["Ann"])
  tab = open_film(with_links(film, [(0, 1), (1, 2)]))
  expect cost(tab) == "$3,000"
  expect tab.texts(css(".search .words"))
    == ["The search keeps the rules of order, the pins and everyone's availability."]
  run_search(tab)
  expect tab.texts(css(".search .words")) == [
    "The search found no cheaper order. Fewer pins, fewer rules or shorter release terms may allow one.",
  ]
}

test "a search that's stopped offers the best order so far" {
  tab = open_tab("/")
  tab.click(search_button)
  expect becomes_true(1s, () => tab.is_visible(css("#saving")))
  tab.click("Stop")
  tab.click("Keep this order")
  kept = day_order(tab)
  wait(5s)
  expect day_order(tab) == kept and cost(tab) != "$69,925"
  expect tab.texts(css(".strip .name"))[6] == "Ferry"
}

test "a double click starts the search and doesn't stop it" {
  tab = open_film(plan_of(["W.W"], pinned: [0]))
  tab.double_click(search_button)
  wait(5s)
  expect tab.is_visible("Keep this order")
}

test "a reload asks first if it would lose a revised order, and not once that's kept" {
  tab = open_and_search()
  tab.reload()
  expect tab.browser_messages() == ["Leave site?"]
  run_search(tab)
  tab.click("Keep this order")
  tab.reload()
  expect tab.browser_messages().size == 1
}
