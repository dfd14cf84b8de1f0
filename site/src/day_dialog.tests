import test_tabs { css, open_tab }
import ./acting { open_film, pick, run_search, set_after, set_date }
import ./helpers { named_film, plan_of }
import ./reading { alerts, cost, day_order, headings, listed_rules, row }

with test_tabs

test "a new day is offered the next weekday, and can't share a date" {
  tab = open_film(plan_of(["W...W"]))
  tab.click("Add day")
  expect tab.value("Date") == "2027-03-08"
  tab.click("Save")
  expect tab.is_visible("Enter a name, such as the day's main set.")
  tab.type("Name", "Pier")
  tab.type("Date", "2027-03-02")
  tab.click("Save")
  expect tab.is_visible("Another day is already shot on Tue Mar 2.")
  tab.type("Date", "2027-02-27")
  tab.type("Setting", "Ext. night")
  tab.click("Save")
  expect (day_order(tab), row(tab, 0)) == ("Pier 0 1 2 3 4", ". SW H H H WF")
  expect tab.texts(css(".strip[data-setting=exterior_night]")) == ["Pier"]
}

test "a day keeps its cast when it's renamed and given another date" {
  tab = open_film(plan_of(["WU.W"]))
  tab.click("Edit 0")
  tab.type("Name", "Pier")
  tab.type("Date", "2027-03-02")
  tab.click("Save")
  expect tab.is_visible("That would put “Pier” on Tue Mar 2, when Actor 0 is unavailable.")
  tab.type("Date", "2027-03-03")
  expect tab.is_visible("“2” is shot then, so the two days will trade places.")
  tab.click("Save")
  expect (day_order(tab), row(tab, 0)) == ("2 1 Pier 3", ". . SW WF")
}

test "a pin holds a day against the search and the dialog, until it's taken out" {
  tab = open_film(plan_of(["W.W"], pinned: [0]))
  tab.click("Pin 2")
  run_search(tab)
  expect tab.has_text(css(".search"), "found no cheaper order")
  set_date(tab, "2", "2027-03-20")
  expect tab.is_visible("“2” is pinned to its date.")
  tab.click("Cancel")

  tab.click("Pin 2")
  run_search(tab)
  expect day_order(tab) == "0 2 1"
}

test "removing a day leaves the others on their dates" {
  tab = open_film(plan_of(["W.W"]))
  tab.click("Edit 1")
  tab.click("Remove this day")
  expect row(tab, 0) == "SW H WF"
  expect headings(tab) == ["0, Mon Mar 1", "1 dark day, Tue Mar 2", "2, Wed Mar 3"]
}

test "a day's dialog closes when another tab removes that day" {
  tab = open_film(plan_of(["W.W"]))
  other = open_tab("/")
  tab.click("Edit 2")
  other.click("Edit 2")
  other.click("Remove this day")
  expect day_order(tab) == "0 1" and not tab.is_visible("Save")
}

test "a day's form gives one problem at a time, from the top, and each stays until the next Save" {
  tab = open_tab("/")
  tab.click("Edit Kitchen")
  tab.type("Name", "")
  tab.type("Date", "")
  tab.click("Add closed dates")
  tab.type("Shoot after", "Harb")
  tab.click("Save")
  expect alerts(tab) == ["Enter a name, such as the day's main set."]
  tab.type("Name", "Galley")
  expect alerts(tab) == ["Enter a name, such as the day's main set."]
  tab.click("Save")
  expect alerts(tab) == ["Enter a date."]
  tab.type("Date", "2027-03-02")
  tab.click("Save")
  expect alerts(tab) == ["Enter the first date of each closed range, or remove it."]
  tab.click("Remove range 1")
  tab.click("Save")
  expect alerts(tab) == ["Pick the day from the list in “Shoot after”, or clear the field."]
  tab.type("Shoot after", "")
  tab.click("Save")
  expect headings(tab)[1] == "Galley, Tue Mar 2" and not tab.is_visible("Save")
  expect listed_rules(tab) == [] and cost(tab) == "$69,925"
}

test "a loop is named as soon as it's picked, and a Save that it stops doesn't name it again" {
  tab = open_tab("/")
  set_after(tab, "Kitchen", "Harbor, Mon Mar 1")
  tab.click("Edit Harbor")
  tab.type("Name", "")
  pick(tab, "Kitchen, Tue Mar 2")
  makes_a_loop: Text = "That can't be saved, since it makes a loop: “Harbor” is shot after “Kitchen”, which is after “Harbor”."
  expect alerts(tab) == [makes_a_loop]
  tab.click("Save")
  expect alerts(tab) == [makes_a_loop, "Enter a name, such as the day's main set."]
  tab.type("Name", "Quay")
  tab.click("Save")
  expect alerts(tab) == [makes_a_loop] and tab.value("Name") == "Quay"

  tab.click(css(".chip-remove"))
  expect alerts(tab) == [] and day_order(tab).starts_with("Harbor Kitchen")
}

test "removing the only day leaves a film with none, on the page and on paper, until Undo" {
  tab = open_film(named_film(["Park"], [1], rows: ["W"], cast: ["Ann"]))
  tab.click("Edit Park")
  tab.click("Remove this day")
  expect cost(tab) == "$0"
  expect tab.is_visible("There are no shooting days yet. Add a day to start painting.")
  tab.set_printing(true)
  expect tab.texts(css(".printout header p"))
    == ["No shooting days", "Cast cost $0, of which holds are $0"]
  tab.set_printing(false)
  tab.click("Undo")
  expect (day_order(tab), cost(tab)) == ("Park", "$1,000")
}
