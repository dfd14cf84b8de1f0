// Opens the page on a small film and reads it back, for the page tests.
import json
import test_tabs { BrowserTab, css, open_tab, role }
import ./plan { Plan }
import ./schedule { Schedule }

pub fn open_film(plan: Plan) -> BrowserTab {
  tab = open_tab("/")
  tab.store(:unsent, "film", json.encode(Schedule.of(plan) else panic("the film has a clash")))
  tab
}

pub fn cell(line: Int, slot: Int) -> Text { css("#cell-{line}-{slot}") }

// The letters in a row of the chart, with a dot for each empty cell.
pub fn row(tab: BrowserTab, line: Int) -> Text {
  codes = tab.texts(css(".actor:nth-child({line + 1}) .cell"))
  codes.map(code => if code.is_empty() { "." } else { code }).join(" ")
}

// What's over each column of the chart.
pub fn headings(tab: BrowserTab) -> List<Text> {
  (titles, dates) = (tab.texts(css(".strips th")), tab.texts(css(".date")))
  List.filled_by(dates.size, at => "{titles[at]}, {dates[at]}")
}

// The last CSV that was exported, without its quotes.
pub fn csv_lines(tab: BrowserTab) -> List<Text> {
  file = tab.downloads().last() else panic("nothing has been downloaded")
  file.text().replace("\u{feff}", "").replace(`"`, "").lines().map(line => "{line}")
}

pub fn day_order(tab: BrowserTab) -> Text { tab.texts(css(".strip .name")).join(" ") }

// The cast's cost, the pay for work and the pay for waiting.
pub fn figures(tab: BrowserTab) -> List<Text> { tab.texts(css(".summary .amount")) }

// The working week, as "Title and dates" shows it.
pub fn ticked_week(tab: BrowserTab) -> Text {
  choose(tab, "Title and dates…")
  ticked = tab.texts(css(".weekdays label")).filter(weekday => tab.is_checked(weekday))
  tab.click("Cancel")
  ticked.join(" ")
}

// Gives the Open button a file that has this text.
pub fn open_text(tab: BrowserTab, text: Str) {
  tab.add_file("film.json", "application/json", text.bytes)
  tab.type(css("input[type=file]"), "film.json")
}

pub fn toggle_rest(tab: BrowserTab) {
  choose(tab, "Title and dates…")
  tab.click("Rest after nights")
  tab.click("Save")
}

pub fn has_rest(tab: BrowserTab) -> Bool {
  choose(tab, "Title and dates…")
  is_ticked = tab.is_checked("Rest after nights")
  tab.click("Cancel")
  is_ticked
}

// Adds a range to the day's form that's open. The dates are in March.
pub fn add_range(tab: BrowserTab, first: Int, last: Int?) {
  tab.click("Add closed dates")
  number = tab.count(css(".range"))
  tab.type("First date of range {number}", "2027-03-{first.zero_pad(2)}")
  if last is some(day) {
    tab.type("Last date of range {number}", "2027-03-{day.zero_pad(2)}")
  }
}

// Picks a day, by its name and date, in the day's form that's open.
pub fn pick(tab: BrowserTab, label: Str) {
  tab.type("Shoot after", label)
  tab.click(role(:option, label))
}

pub fn set_after(tab: BrowserTab, name: Str, label: Str) {
  tab.click("Edit {name}")
  pick(tab, label)
  tab.click("Save")
}

pub fn listed_rules(tab: BrowserTab) -> List<Text> { tab.texts(css("#rules li")) }

pub fn printed_rules(tab: BrowserTab) -> List<Text> {
  tab.set_printing(true)
  found = tab.texts(css(".printout .rules li"))
  tab.set_printing(false)
  found
}

// Lifts a day's strip, and holds it over a slot.
pub fn carry(tab: BrowserTab, name: Str, slot: Int) {
  tab.hover("Edit {name}")
  tab.pointer_down()
  tab.point_at(css("#slot-{slot}"), 10, 60)
  tab.point_at(css("#slot-{slot}"), 20, 60)
}

// Picks an item of the Film menu.
pub fn choose(tab: BrowserTab, item: Str) {
  tab.click("Film")
  tab.click(item)
}
