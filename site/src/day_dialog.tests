import test_tabs { css, open_tab }
import ./acting { open_film, run_search, set_date }
import ./helpers { plan_of }
import ./reading { day_order, headings, row }

with test_tabs

test "a new day is offered the next weekday, and can't share a date" {
  tab = open_film(plan_of(["W...W"]))
  tab.click("Add day")
  expect tab.value("Date") == "2027-03-08"
  tab.click("Save")
  expect tab.is_visible("Enter a name, such as the day's main set.")
  tab.type("Name", "Pier")
  tab.type("Date", "2027-03-02")
  tab.click("Save")
  expect tab.is_visible("Another day is already shot on Tue Mar 2.")
  tab.type("Date", "2027-02-27")
  tab.type("Setting", "Ext. night")
  tab.click("Save")
  expect (day_order(tab), row(tab, 0)) == ("Pier 0 1 2 3 4", ". SW H H H WF")
  expect tab.texts(css(".strip[data-setting=exterior_night]")) == ["Pier"]
}

test "a day keeps its cast when it's renamed and given another date" {
  tab = open_film(plan_of(["WU.W"]))
  tab.click("Edit 0")
  tab.type("Name", "Pier")
  tab.type("Date", "2027-03-02")
  tab.click("Save")
  expect tab.is_visible("That would put “Pier” on Tue Mar 2, when Actor 0 is unavailable.")
  tab.type("Date", "2027-03-03")
  expect tab.is_visible("“2” is shot then, so the two days will trade places.")
  tab.click("Save")
  expect (day_order(tab), row(tab, 0)) == ("2 1 Pier 3", ". . SW WF")
}

test "a pin holds a day against the search and the dialog, until it's taken out" {
  tab = open_film(plan_of(["W.W"], pinned: [0]))
  tab.click("Pin 2")
  run_search(tab)
  expect tab.has_text(css(".search"), "found no cheaper order")
  set_date(tab, "2", "2027-03-20")
  expect tab.is_visible("“2” is pinned to its date.")
  tab.click("Cancel")

  tab.click("Pin 2")
  run_search(tab)
  expect day_order(tab) == "0 2 1"
}

test "removing a day leaves the others on their dates" {
  tab = open_film(plan_of(["W.W"]))
  tab.click("Edit 1")
  tab.click("Remove this day")
  expect row(tab, 0) == "SW H WF"
  expect headings(tab) == ["0, Mon Mar 1", "1 dark day, Tue Mar 2", "2, Wed Mar 3"]
}

test "a day's dialog closes when another tab removes that day" {
  tab = open_film(plan_of(["W.W"]))
  other = open_tab("/")
  tab.click("Edit 2")
  other.click("Edit 2")
  other.click("Remove this day")
  expect day_order(tab) == "0 1" and not tab.is_visible("Save")
}
