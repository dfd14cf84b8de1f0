import test_tabs { BrowserTab, css, open_tab, wait }
import ./acting { choose, open_film, open_text, run_search, search_button }
import ./helpers { plan_of, plan_on }
import ./reading { cost, csv_lines, day_order, row }

with test_tabs

test "a saved file opens as the same film, once the question has been answered" {
  tab = open_film(plan_of(["WU.W"], pinned: [3]))
  choose(tab, "Save to a file")
  saved = tab.downloads()[0]
  expect saved.name == "Test.cast-days.json"

  choose(tab, "Open the example")
  tab.click("Cancel")
  expect tab.texts(css("h1")) == ["Test"]
  choose(tab, "Open the example")
  tab.click("Open it")
  expect cost(tab) == "$69,925"

  open_text(tab, saved.text())
  expect row(tab, 0) == "SW H H WF" and tab.attribute("Pin 3", "aria-pressed") == "true"
  expect tab.count(css(".cell .unavailable")) == 1
}

test "a file that isn't a film changes nothing" {
  tab = open_tab("/")
  open_text(tab, json.encode(plan_of(["W", "W"])).replace(`"id":1`, `"id":0`))
  expect tab.is_visible("“film.json” isn't a film that was saved from this page.")
  expect tab.texts(css("h1")) == ["Low Tide"]
}

test "a file that calls someone who's unavailable has its days moved first" {
  tab = open_tab("/")
  open_text(tab, json.encode(plan_of(["!."])))
  expect tab.texts(css("h1")) == ["Low Tide"]
  tab.click("Move the days")
  expect day_order(tab) == "1 0"
}

test "the CSV has the order that's shown" {
  tab = open_film(plan_of(["W.W", "WW."], pinned: [0]))
  choose(tab, "Export the chart as CSV")
  expect csv_lines(tab) == [
    "Cast,2027-03-01,2027-03-02,2027-03-03,Work,Hold,Hold pay,Total USD",
    ",0,1,2,,,,",
    "Actor 0,SW,H,WF,2,1,100.00,300.00",
    "Actor 1,SW,WF,,2,0,0.00,200.00",
    "Total,2,1,1,4,1,100.00,500.00",
  ]

  tab.click("Pin 0")
  run_search(tab)
  choose(tab, "Export the chart as CSV")
  expect tab.downloads()[1].text().contains(",1,0,2,")
}

test "the CSV's name says when it has a revised order that isn't kept" {
  tab = open_film(plan_on([1, 2, 5], ["W..", ".WW"]))
  run_search(tab)
  choose(tab, "Export the chart as CSV")
  tab.click("Keep this order")
  choose(tab, "Export the chart as CSV")
  expect tab.downloads().map(file => file.name) == ["Test (revised, not kept).csv", "Test.csv"]
}

// Whatever leaves the page has the kept order, or else says that it hasn't.
fn expect_no_passing_off(tab: BrowserTab, step: Str) {
  choose(tab, "Save to a file")
  choose(tab, "Export the chart as CSV")
  [.., file, sheet] = tab.downloads() else panic("there should be two downloads")
  kept = json.decode<Schedule>(tab.stored(:unsent, "film") else never).plan
  expect json.decode<Plan>(file.text()) == kept

  names = kept.days.map(day => day.name)
  is_kept = csv_lines(tab)[1] == ",{names.join(",")},,,,"
  expect (step, sheet.name)
    == (step, if is_kept { "Test.csv" } else { "Test (revised, not kept).csv" })

  tab.set_printing(true)
  expect (tab.texts(css(".printout .day")) == names) == is_kept
  expect tab.has_text(css(".printout"), "not yet kept") != is_kept
  tab.set_printing(false)
}

test "at no step of a revision does a file or the printout pass it off as the schedule" {
  set_time_limit(2m)
  tab = open_film(plan_of(["W..W"], pinned: [0]))
  for step in [
    search_button,
    "Current order",
    "Revised order",
    "Discard",
    search_button,
    "Keep this order",
    "Undo",
  ] {
    tab.click(step)
    wait(5s)
    expect_no_passing_off(tab, step)
  }
}
