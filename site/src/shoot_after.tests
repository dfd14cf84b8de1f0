import json
import test_tabs { BrowserTab, css, open_tab }
import ./acting {
  add_range, carry, choose, open_film, open_text, pick, run_search, set_after, set_date,
  toggle_rest,
}
import ./helpers { named_film, with_closure, with_links, with_nights }
import ./reading { alerts, cost, day_order, headings, listed_rules, printed_rules }

with test_tabs

// The days that are picked in a day's form.
fn picks(tab: BrowserTab, name: Str) -> List<Text> {
  tab.click("Edit {name}")
  found = tab.texts(css(".chip"))
  tab.click("Cancel")
  found.map(chip => chip.replace(" ×", ""))
}

test "links hold the search back, can't make a loop, and go with a day that's removed" {
  set_time_limit(2m)
  tab = open_film(named_film(["Long hair", "Barber", "Short hair"], [1, 2, 3], rows: [
    "W.W", ".W.",
  ]))
  expect cost(tab) == "$4,000"
  run_search(tab)
  expect tab.texts(css("#saving")) == ["Saves $1,000"]
  tab.click("Discard")
  set_after(tab, "Barber", "Long hair, Mon Mar 1")
  set_after(tab, "Short hair", "Barber, Tue Mar 2")
  run_search(tab)
  expect tab.has_text(css(".search"), "found no cheaper order") and cost(tab) == "$4,000"

  set_after(tab, "Long hair", "Short hair, Wed Mar 3")
  expect alerts(tab) == [
    "That can't be saved, since it makes a loop: “Long hair” is shot after “Short hair”, which is after “Barber”, which is after “Long hair”.",
  ]
  tab.click("Cancel")
  expect picks(tab, "Long hair") == []

  tab.click("Edit Barber")
  tab.click("Remove this day")
  expect picks(tab, "Short hair") == [] and not tab.is_visible("Rules of order")
  tab.click("Undo")
  expect picks(tab, "Barber") == ["Long hair, Mon Mar 1"]
  expect picks(tab, "Short hair") == ["Barber, Tue Mar 2"]
  expect listed_rules(tab) == ["Barber is shot after Long hair", "Short hair is shot after Barber"]
  tab.click("Redo")
  expect listed_rules(tab) == []
}

fn expect_fire_refused(tab: BrowserTab, leader: Str) {
  set_date(tab, "Fire", "2027-03-01")
  expect alerts(tab)
    == ["That would put “Fire” on Mon Mar 1, but it has to be shot after “{leader}” on Tue Mar 2."]
  tab.click("Cancel")
}

test "a link follows its own day through trades, renaming, a reload and a file" {
  set_time_limit(2m)
  tab = open_film(named_film(["Kitchen", "Kitchen", "Fire"], [1, 2, 3]))
  set_after(tab, "Fire", "Kitchen, Mon Mar 1")
  set_date(tab, "Fire", "2027-03-02")
  expect day_order(tab) == "Kitchen Fire Kitchen"
  expect_fire_refused(tab, "Kitchen")

  tab.click(css("#slot-0 .label"))
  tab.type("Name", "Pantry")
  tab.click("Save")
  expect_fire_refused(tab, "Pantry")
  tab.reload()
  expect_fire_refused(tab, "Pantry")

  choose(tab, "Save to a file")
  other = open_tab("/", browser: "another")
  open_text(other, tab.downloads()[0].text())
  expect_fire_refused(other, "Pantry")
  expect listed_rules(other) == ["Fire is shot after Pantry"]
  expect printed_rules(other) == ["Fire is shot after Pantry"]
}

test "a link that no order allows isn't saved, until a day is added that makes room" {
  tab = open_film(
    with_nights(named_film(["Park", "Shop", "Bank", "Pier", "Roof"], [1, 2, 3, 4, 5]), [4])
  )
  set_after(tab, "Park", "Roof, Fri Mar 5")
  expect tab.is_visible("No order of the days allows that")
  tab.click("Cancel my change")
  expect picks(tab, "Park") == [] and tab.is_disabled("Undo")

  tab.click("Add day")
  tab.type("Name", "Yard")
  tab.click("Save")
  set_after(tab, "Park", "Roof, Fri Mar 5")
  tab.click("Move the days")
  expect headings(tab)[4..] == ["Roof, Fri Mar 5", "Park, Mon Mar 8"]
}

test "a new day takes several links, and a form's new date is judged by its new links" {
  tab = open_film(named_film(["Park", "Shop"], [2, 3]))
  tab.click("Add day")
  tab.type("Name", "Yard")
  tab.type("Date", "2027-03-01")
  pick(tab, "Shop, Wed Mar 3")
  pick(tab, "Park, Tue Mar 2")
  tab.click("Save")
  tab.click("Move the days")
  expect day_order(tab) == "Shop Park Yard"
  carry(tab, "Park", 2)
  tab.pointer_up()
  expect tab.is_visible(
    "That would put “Yard” on Tue Mar 2, but it has to be shot after “Park” on Wed Mar 3."
  )

  tab.click("Edit Yard")
  tab.type("Date", "2027-03-02")
  tab.click(css(".chip:nth-child(2) .chip-remove"))
  tab.click("Save")
  expect (day_order(tab), picks(tab, "Yard")) == ("Shop Yard Park", ["Shop, Mon Mar 1"])
}

test "a pick goes when another tab removes its day, and doesn't pass to one that's added" {
  tab = open_film(named_film(["Park", "Shop"], [1, 2]))
  tab.click("Edit Park")
  pick(tab, "Shop, Tue Mar 2")
  other = open_tab("/")
  other.click("Edit Shop")
  other.click("Remove this day")
  other.click("Add day")
  other.type("Name", "Yard")
  other.click("Save")
  expect tab.count(css(".chip")) == 0
  tab.click("Save")
  expect tab.count(css("dialog")) == 0 and picks(tab, "Park") == []
}

test "a file with a loop, a backward range or a link to a missing day is refused" {
  film = with_closure(with_links(named_film(["Park", "Shop"], [1, 2]), [(0, 1)]), 0, 8, 9)
  tab = open_tab("/")
  open_text(tab, json.encode(with_links(film, [(1, 0)])))
  expect tab.is_visible(
    "“film.json” can't be opened, since it has a loop: “Park” is shot after “Shop”, which is after “Park”."
  )
  sound = json.encode(film)
  for text in [sound.replace("03-09", "03-07"), sound.replace(`"after":[0]`, `"after":[7]`)] {
    tab.reload()
    open_text(tab, text)
    expect tab.is_visible("“film.json” isn't a film that was saved from this page.")
  }

  expect tab.texts(css("h1")) == ["Low Tide"] and tab.count(css("dialog")) == 0
  open_text(tab, sound)
  expect day_order(tab) == "Park Shop"
}

fn take_any_room(tab: BrowserTab) {
  if tab.is_visible("Move the days") { tab.click("Move the days") }
}

test "with all three rules, the search takes the example to $42,800 around its pins" {
  set_time_limit(2m)
  tab = open_tab("/")
  toggle_rest(tab)
  tab.click("Move the days")
  run_search(tab)
  tab.click("Keep this order")

  tab.click("Edit Schoolhouse")
  add_range(tab, 8, 24)
  tab.click("Save")
  take_any_room(tab)
  for (name, leader) in [("Storm", "Boat shed"), ("Low tide", "Storm")] {
    set_after(tab, name, headings(tab).first_where(it => it.starts_with(leader)) else never)
    take_any_room(tab)
  }

  run_search(tab)
  expect cost(tab) == "$42,800"
  expect headings(tab).has("Ferry, Tue Mar 9") and headings(tab).has("Lighthouse, Thu Mar 18")
}

test "a click lists every other day that isn't picked, whatever was typed for the last pick" {
  tab = open_film(named_film(["Kitchen", "Kitchen", "Park", "Fire"], [1, 2, 3, 4]))
  tab.click("Edit Fire")
  pick(tab, "Park, Wed Mar 3")
  tab.click(css("#shoot-after"))
  expect tab.texts(css("[role=option]")) == ["Kitchen, Mon Mar 1", "Kitchen, Tue Mar 2"]
}
