// Reads back what the page shows, for the page tests. Nothing here changes the film.
import test_tabs { BrowserTab, css }
import ./acting { choose }

// The letters in a row of the chart, with a dot for each empty cell.
pub fn row(tab: BrowserTab, line: Int) -> Text {
  codes = tab.texts(css(".actor:nth-child({line + 1}) .cell"))
  codes.map(code => if code.is_empty() { "." } else { code }).join(" ")
}

// What's over each column of the chart.
pub fn headings(tab: BrowserTab) -> List<Text> {
  (titles, dates) = (tab.texts(css(".strips th")), tab.texts(css(".date")))
  List.filled_by(dates.size, at => "{titles[at]}, {dates[at]}")
}

// The last CSV that was exported, without its quotes.
pub fn csv_lines(tab: BrowserTab) -> List<Text> {
  file = tab.downloads().last() else panic("nothing has been downloaded")
  file.text().replace("\u{feff}", "").replace(`"`, "").lines().map(line => "{line}")
}

pub fn day_order(tab: BrowserTab) -> Text { tab.texts(css(".strip .name")).join(" ") }

// The cast's cost, the pay for work and the pay for waiting.
pub fn figures(tab: BrowserTab) -> List<Text> { tab.texts(css(".summary .amount")) }

pub fn cost(tab: BrowserTab) -> Text { figures(tab)[0] }

// The working week, as "Title and dates" shows it.
pub fn ticked_week(tab: BrowserTab) -> Text {
  choose(tab, "Title and dates…")
  ticked = tab.texts(css(".weekdays label")).filter(weekday => tab.is_checked(weekday))
  tab.click("Cancel")
  ticked.join(" ")
}

pub fn has_rest(tab: BrowserTab) -> Bool {
  choose(tab, "Title and dates…")
  is_ticked = tab.is_checked("Rest after nights")
  tab.click("Cancel")
  is_ticked
}

pub fn listed_rules(tab: BrowserTab) -> List<Text> { tab.texts(css("#rules li")) }

pub fn printed_rules(tab: BrowserTab) -> List<Text> {
  tab.set_printing(true)
  found = tab.texts(css(".printout .rules li"))
  tab.set_printing(false)
  found
}

// What the open form says is wrong, from top to bottom.
pub fn alerts(tab: BrowserTab) -> List<Text> { tab.texts(css("dialog .alert")) }
