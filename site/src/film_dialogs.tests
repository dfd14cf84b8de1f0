import test_tabs { css, open_tab }
import ./acting { cell, choose, open_film, set_date }
import ./helpers { plan_of, plan_on }
import ./reading { alerts, cost, day_order, figures, headings, ticked_week }

with test_tabs

test "a new film gets its cast and a working week of dates, and Undo brings the old one back" {
  tab = open_tab("/")
  choose(tab, "New film…")
  tab.type("Title", "Orchard")
  tab.type("First date", "2027-06-04")
  tab.click("Sat")
  tab.click("Mon")
  tab.type("Cast, one to a line", "Ada\n\n Bo \n")
  tab.type("Shooting days", "3")
  tab.type("Currency", "EUR")
  tab.click("Start")
  expect tab.texts(css(".date")) == ["Fri Jun 4", "Sat Jun 5", "Tue Jun 8"]
  expect ticked_week(tab) == "Tue Wed Thu Fri Sat"
  expect tab.texts(css(".actor .name")) == ["Ada", "Bo"]
  tab.click(cell(1, 0))
  expect figures(tab) == ["€250", "€250", "€0"]

  tab.click("Undo")
  tab.click("Undo")
  expect tab.texts(css("h1")) == ["Low Tide"] and cost(tab) == "$69,925"
}

test "a new film needs a title, a date and a working week, but no cast" {
  tab = open_tab("/")
  choose(tab, "New film…")
  tab.click("Start")
  expect tab.is_visible("Enter the film's title.")
  tab.type("Title", "Orchard")
  for weekday in ["Mon", "Tue", "Wed", "Thu", "Fri"] { tab.click(weekday) }
  tab.click("Start")
  expect tab.is_visible("Choose at least one day of the week.")
  tab.click("Sun")
  tab.type("First date", "")
  tab.click("Start")
  expect tab.is_visible("Enter the first date.")
  tab.type("First date", "2027-06-04")
  tab.click("Start")
  expect tab.is_visible("There's nobody in the cast yet. Add an actor to start painting.")
}

test "a new film needs a number of days that the calendar has room for, and a rate for any cast" {
  tab = open_tab("/")
  choose(tab, "New film…")
  tab.type("Title", "Orchard")
  tab.type("Cast, one to a line", "Ada")
  tab.type("First date", "9999-12-27")
  tab.type("Shooting days", "")
  tab.type("Starting day rate", "")
  tab.click("Start")
  expect alerts(tab) == ["Enter the number of shooting days."]
  tab.type("Shooting days", "10")
  tab.click("Start")
  expect alerts(tab) == ["Choose an earlier first date."]
  tab.type("First date", "2027-03-01")
  tab.click("Start")
  expect alerts(tab) == ["Enter a day rate for the cast to start with."]
  tab.type("Cast, one to a line", "")
  tab.click("Start")
  dates = tab.texts(css(".date"))
  expect (dates.size, dates[0], dates[9]) == (10, "Mon Mar 1", "Fri Mar 12")
  expect tab.texts(css("h1")) == ["Orchard"] and tab.count(css(".actor")) == 0
}

test "renaming a film leaves its dates alone" {
  tab = open_film(plan_of(["W.W"]))
  tab.click("Edit 1")
  tab.click("Remove this day")
  choose(tab, "Title and dates…")
  tab.type("Title", "Orchard")
  tab.click("Save")
  expect tab.texts(css("h1")) == ["Orchard"]
  expect headings(tab) == ["0, Mon Mar 1", "1 dark day, Tue Mar 2", "2, Wed Mar 3"]
}

test "moving the shoot respects pins and unavailable dates" {
  tab = open_film(plan_of(["WU."], pinned: [2]))
  choose(tab, "Title and dates…")
  tab.type("First date", "2027-03-02")
  tab.click("Save")
  expect tab.is_visible("“2” is pinned to its date. Unpin it to move the shoot.")
  tab.click("Cancel")

  tab.click("Pin 2")
  choose(tab, "Title and dates…")
  tab.type("First date", "2027-03-02")
  tab.click("Save")
  tab.click("Move the days")
  expect day_order(tab) == "1 0 2" and tab.texts(css(".date"))[0] == "Tue Mar 2"
}

test "the title's dialog closes when another tab changes the dates" {
  tab = open_film(plan_of(["W.W"]))
  choose(tab, "Title and dates…")
  expect tab.is_visible("Save")
  other = open_tab("/")
  other.click("Edit 0")
  other.click("Remove this day")
  expect not tab.is_visible("Save") and not other.has_text(css("body"), "Another tab")
}

test "adding, moving or removing a day leaves the working week alone" {
  tab = open_film(plan_on([1, 3, 9], ["W.W"]))
  tab.click("Add day")
  tab.type("Name", "Pier")
  tab.type("Date", "2027-03-06")
  tab.click("Save")
  set_date(tab, "0", "2027-02-28")
  tab.click("Edit 1")
  tab.click("Remove this day")
  expect day_order(tab) == "0 Pier 2" and ticked_week(tab) == "Mon Tue Wed Thu Fri"
}

test "a new week lays the days out again, unless the dates are left where they are" {
  tab = open_film(plan_on([4, 9], ["WW"]))
  choose(tab, "Title and dates…")
  expect not tab.is_visible("Leave every date where it is")
  tab.click("Sat")
  expect tab.has_text(css("dialog"), "laid out again")
  tab.click("Leave every date where it is")
  expect not tab.has_text(css("dialog"), "laid out again")
  tab.click("Save")
  expect headings(tab) == ["0, Thu Mar 4", "3 dark days, Fri Mar 5", "1, Tue Mar 9"]
  expect ticked_week(tab) == "Mon Tue Wed Thu Fri Sat"

  choose(tab, "Title and dates…")
  tab.click("Fri")
  tab.click("Save")
  expect tab.texts(css(".date")) == ["Thu Mar 4", "Sat Mar 6"]
  expect ticked_week(tab) == "Mon Tue Wed Thu Sat"
}

test "leaving the dates needs a working week, and doesn't override a new first date" {
  tab = open_film(plan_on([4, 9], ["WW"]))
  choose(tab, "Title and dates…")
  for weekday in ["Mon", "Tue", "Wed", "Thu", "Fri"] { tab.click(weekday) }
  tab.click("Leave every date where it is")
  tab.click("Save")
  expect tab.is_visible("Choose at least one day of the week.")
  tab.click("Sun")
  tab.type("First date", "2027-03-07")
  expect not tab.is_visible("Leave every date where it is")
  tab.click("Save")
  expect tab.texts(css(".date")) == ["Sun Mar 7", "Sun Mar 14"]
}

test "the title's dialog closes when another tab changes just the week" {
  tab = open_film(plan_of(["W.W"]))
  choose(tab, "Title and dates…")
  other = open_tab("/")
  choose(other, "Title and dates…")
  other.click("Sat")
  other.click("Save")
  expect not tab.is_visible("Save")
}
