import test_tabs { css }
import ./acting { open_film, run_search }
import ./helpers { plan_of }

with test_tabs

test "paper gets the revised chart and what moves, in place of the page" {
  tab = open_film(plan_of(["W..WU"], pinned: [0]))
  run_search(tab)
  expect not tab.is_visible(css(".printout"))
  tab.set_printing(true)
  expect not tab.is_visible(css("#board"))
  expect tab.texts(css(".printout .day")) == ["0", "3", "2", "1", "4"]
  expect tab.texts(css(".printout td")) == ["SW", "WF", "", "", "", "2", "0", "$200"]
  expect tab.count(css(".printout .code.unavailable")) == 1
  expect tab.texts(css(".printout header p")) == [
    "5 shooting days, Mar 1, 2027 to Mar 5, 2027",
    "Cast cost $200, of which holds are $0",
    "Revised order, not yet kept. It saves $200.",
  ]
  expect tab.texts(css(".printout .moves li"))
    == ["3 Thu Mar 4 → Tue Mar 2", "1 Tue Mar 2 → Thu Mar 4"]

  tab.set_printing(false)
  tab.click("Discard")
  tab.set_printing(true)
  expect tab.texts(css(".printout td")) == ["SW", "H", "H", "WF", "", "2", "2", "$400"]
  expect tab.texts(css(".printout .cost")) == ["Cast cost $400, of which holds are $200"]
}

test "a long shoot is split over sheets, with each date on just one" {
  tab = open_film(plan_of(["W....................W"]))
  tab.set_printing(true)
  expect tab.count(css(".sheet")) == 2
  expect tab.texts(css(".printout .day")) == List.filled_by(22, slot => "{slot}")
  expect tab.texts(css(".sheet + .sheet .when"))[0] == "Tue Mar 16"
  expect tab.texts(css(".sheet + .sheet .code")).join("") == "HHHHHHHHHHWF"
}

test "paper gets no saving or moves with the current order, or once the revision is kept" {
  tab = open_film(plan_of(["W..WU"], pinned: [0]))
  run_search(tab)
  tab.click("Current order")
  tab.set_printing(true)
  expect tab.texts(css(".printout .day")) == ["0", "1", "2", "3", "4"]
  expect tab.texts(css(".printout .cost, .printout .moves"))
    == ["Cast cost $400, of which holds are $200"]

  tab.set_printing(false)
  tab.click("Keep this order")
  tab.set_printing(true)
  expect tab.texts(css(".printout .day")) == ["0", "3", "2", "1", "4"]
  expect tab.texts(css(".printout .cost, .printout .moves"))
    == ["Cast cost $200, of which holds are $0"]
}

test "however long the days' names are, a full sheet is no wider than the paper" {
  for words in [1, 3, 6, 12, 24] {
    var film = plan_of(["W..................W"])
    for slot in 0..20 { film.days[slot].name = "FARMHOUSE ".repeat(words) }
    film.days[0].name = "KITCHEN/".repeat(words)
    tab = open_film(film)

    // This is a sheet of Letter on its side, less the margins.
    tab.resize(980, 740)
    tab.set_printing(true)
    expect tab.bounding_box(css(".printout table")).width <= 980.0
    tab.close()
  }
}
