// Rest after nights, as someone meets it on the page.
import test_tabs { css, open_tab }
import ./acting { carry, cell, choose, open_film, run_search, set_date, toggle_rest }
import ./helpers { named_film, with_nights }
import ./plan { Plan }
import ./reading { alerts, cost, day_order, has_rest, headings }

with test_tabs

test "rest starts on for a new film and off for the example, and lasts through Undo and a reload" {
  tab = open_tab("/")
  expect not has_rest(tab)
  choose(tab, "New film…")
  tab.type("Title", "Orchard")
  tab.click("Start")
  expect has_rest(tab)
  toggle_rest(tab)
  expect not has_rest(tab)
  tab.click("Undo")
  tab.reload()
  expect has_rest(tab)
}

test "ticking rest offers room, and then no drag or new date puts a day straight after a night" {
  var film = with_nights(named_film(["Roof", "Park", "Shop"], [4, 5, 8]), [0])
  film.days[2].is_pinned = true
  tab = open_film(Plan { ..film, rests_after_nights: false })
  toggle_rest(tab)
  no_rest = "That would put the day shoot “Park” on Fri Mar 5, with no rest after the night shoot “Roof” on Thu Mar 4."
  expect tab.texts(css(".clash")) == [no_rest]
  expect tab.texts(css(".moves li")) == ["Park Fri Mar 5 → Thu Mar 4", "Roof Thu Mar 4 → Fri Mar 5"]
  tab.click("Move the days")

  carry(tab, "Roof", 0)
  tab.pointer_up()
  expect tab.is_visible(no_rest) and day_order(tab) == "Park Roof Shop"

  tab.click("Pin Shop")
  set_date(tab, "Shop", "2027-03-06")
  expect alerts(tab) == [
    "That would put the day shoot “Shop” on Sat Mar 6, with no rest after the night shoot “Roof” on Fri Mar 5.",
  ]
  tab.type("Setting", "Int. night")
  tab.click("Save")
  expect headings(tab) == ["Park, Thu Mar 4", "Roof, Fri Mar 5", "Shop, Sat Mar 6"]
}

test "new dates for the shoot wait for room, and so does paint, which may get none" {
  tab = open_film(with_nights(named_film(["Roof", "Park"], [5, 8], rows: ["W."]), [0]))
  choose(tab, "Title and dates…")
  tab.type("First date", "2027-03-04")
  tab.click("Save")
  tab.click("Move the days")
  expect headings(tab) == ["Park, Thu Mar 4", "Roof, Fri Mar 5"]

  kept = tab.stored(:unsent, "film")
  tab.click("Unavailable")
  tab.click(cell(0, 1))
  expect tab.is_visible("No order of the days allows that") and not tab.is_visible("Move the days")
  expect tab.has_text(css("#obstacle"), "No order keeps all the rules")
  tab.click("Cancel my change")
  expect tab.stored(:unsent, "film") == kept
}

test "a new setting or an added day waits for room" {
  tab = open_film(with_nights(named_film(["Roof", "Park"], [1, 2]), []))
  tab.click("Edit Roof")
  tab.type("Setting", "Ext. night")
  tab.click("Save")
  tab.click("Move the days")
  expect day_order(tab) == "Park Roof"

  tab.click("Add day")
  tab.type("Name", "Shop")
  tab.click("Save")
  expect day_order(tab) == "Park Roof"
  tab.click("Move the days")
  expect day_order(tab) == "Park Shop Roof"
}

test "rest moves four days in the example, and the search then reaches $38,850" {
  set_time_limit(2m)
  tab = open_tab("/")
  toggle_rest(tab)
  expect tab.texts(css(".clash")) == [
    "That would put the day shoot “Net loft” on Fri Mar 12, with no rest after the night shoot “Bonfire” on Thu Mar 11.",
    "That would put the day shoot “Lighthouse” on Thu Mar 18, with no rest after the night shoot “Attic” on Wed Mar 17.",
  ]
  expect tab.count(css(".moves li")) == 4
  tab.click("Cancel my change")
  expect cost(tab) == "$69,925" and not has_rest(tab)

  toggle_rest(tab)
  tab.click("Move the days")
  run_search(tab)
  tab.click("Keep this order")
  expect cost(tab) == "$38,850"
}

test "the title's dialog closes when another tab changes just the rest" {
  tab = open_film(named_film(["Roof"], [1]))
  choose(tab, "Title and dates…")
  expect tab.is_visible("Save")
  toggle_rest(open_tab("/"))
  expect not tab.is_visible("Save")
}
