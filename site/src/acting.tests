// What the page tests do to the page. reading.tests reads back what it then shows.
import json
import test_tabs { BrowserTab, css, open_tab, role, wait }
import ./plan { Plan }
import ./schedule { Schedule }

// The film as the browser's storage has it.
pub fn stored_text(film: Plan) -> Text {
  json.encode(Schedule.of(film) else panic("the film has a clash"))
}

pub fn open_film(film: Plan) -> BrowserTab {
  tab = open_tab("/")
  tab.store(:unsent, "film", stored_text(film))
  tab
}

// A tab that's frozen, or in the back/forward cache, isn't told of another tab's save.
pub fn save_unheard(tab: BrowserTab, film: Plan) {
  tab.store(:unsent, "film", stored_text(film), is_heard: false)
}

// Gives the Open button a file that has this text.
pub fn open_text(tab: BrowserTab, text: Str) {
  tab.add_file("film.json", "application/json", text.bytes)
  tab.type(css("input[type=file]"), "film.json")
}

// A cell of the chart, to click or to drag from.
pub fn cell(line: Int, slot: Int) -> Text { css("#cell-{line}-{slot}") }

// Lifts a day's strip, and holds it over a slot.
pub fn carry(tab: BrowserTab, name: Str, slot: Int) {
  tab.hover("Edit {name}")
  tab.pointer_down()
  tab.point_at(css("#slot-{slot}"), 10, 60)
  tab.point_at(css("#slot-{slot}"), 20, 60)
}

pub const search_button = "Find a cheaper order"

// Starts a search, and waits for as long as one can take on the tests' clock.
pub fn run_search(tab: BrowserTab) {
  tab.click(search_button)
  wait(5s)
}

// Picks an item of the Film menu.
pub fn choose(tab: BrowserTab, item: Str) {
  tab.click("Film")
  tab.click(item)
}

pub fn toggle_rest(tab: BrowserTab) {
  choose(tab, "Title and dates…")
  tab.click("Rest after nights")
  tab.click("Save")
}

pub fn set_date(tab: BrowserTab, name: Str, date: Str) {
  tab.click("Edit {name}")
  tab.type("Date", date)
  tab.click("Save")
}

// Adds a range to the day's form that's open. The dates are in March.
pub fn add_range(tab: BrowserTab, first: Int, last: Int?) {
  tab.click("Add closed dates")
  number = tab.count(css(".range"))
  tab.type("First date of range {number}", "2027-03-{first.zero_pad(2)}")
  if last is some(day) {
    tab.type("Last date of range {number}", "2027-03-{day.zero_pad(2)}")
  }
}

// Picks a day, by its name and date, in the day's form that's open.
pub fn pick(tab: BrowserTab, label: Str) {
  tab.type("Shoot after", label)
  tab.click(role(:option, label))
}

pub fn set_after(tab: BrowserTab, name: Str, label: Str) {
  tab.click("Edit {name}")
  pick(tab, label)
  tab.click("Save")
}
