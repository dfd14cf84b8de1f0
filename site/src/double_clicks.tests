import test_tabs { BrowserTab, css, open_tab }
import ./acting { cell }
import ./reading { cost, headings }

with test_tabs

fn cells(tab: BrowserTab) -> List<Text> { tab.texts(css("#board .cell")) }

test "a double click on Cancel changes nothing, and a fresh click still paints" {
  tab = open_tab("/")
  tab.resize(1366, 768)
  before = cells(tab)
  tab.click("Edit Nora Vale")
  tab.double_click("Cancel")
  expect tab.is_visible("June Okafor, Mon Mar 15: works")
  expect cells(tab) == before and tab.is_disabled("Undo")

  tab.click(cell(7, 17))
  expect tab.is_visible("Otto Marsh, Wed Mar 24: works") and cost(tab) == "$70,925"
}

test "a double click on “Lose this date” only loses the date" {
  tab = open_tab("/")
  tab.resize(1440, 900)
  tab.click("Edit Inquest")
  tab.double_click("Lose this date")
  expect cost(tab) == "$73,050"
  expect tab.is_visible("Mei Lindqvist, Tue Mar 16: on paid hold")
  tab.click("Undo")
  expect headings(tab)[15] == "Inquest, Mon Mar 22" and cost(tab) == "$69,925"
  expect tab.is_disabled("Undo")
}

// Each is a run of clicks whose last one takes away what it lands on.
const closings: List<Text> = [
  "Edit Nora Vale > Cancel",
  "Edit Nora Vale > Save",
  "Edit Nora Vale > Remove from the cast",
  "Edit Inquest > Cancel",
  "Edit Inquest > Save",
  "Edit Inquest > Remove this day",
  "Edit Inquest > Lose this date",
  "Edit Inquest > Lose this date > Dismiss",
  "Add day > Cancel",
  "Film > Title and dates… > Save",
  "Film > New film… > Cancel",
  "Film > Export the chart as CSV",
  "Help > Close",
  "Idris Kane, Thu Mar 4: on paid hold, unavailable > Move the days",
  "Idris Kane, Thu Mar 4: on paid hold, unavailable > Cancel my change",
  "Pin Harbor > Film > Open the example > Open it",
]

// What shows, what's saved and what has the focus, after the last click is made once or twice.
fn outcome(closing: Str, width: Int, height: Int, is_double: Bool) -> (Text, Text?, List<Text>) {
  tab = open_tab("/", browser: "{is_double}")
  tab.resize(width, height)
  labels = closing.split_text(" > ")
  for at, label in labels {
    if is_double and at == labels.size - 1 { tab.double_click(label) } else { tab.click(label) }
  }

  found = (tab.screen(), tab.stored(:unsent, "film"), tab.texts(css(":focus")))
  tab.close()
  found
}

test "whatever a button closes, a double click on it does just what one click does" {
  set_time_limit(2m)
  closing = each(closings)
  (width, height) = each((1366, 768), (430, 900))
  expect outcome(closing, width, height, true) == outcome(closing, width, height, false)
}

test "quick clicks that begin on the chart all paint" {
  tab = open_tab("/")
  tab.click("Edit Nora Vale")
  tab.click("Cancel")
  tab.double_click(cell(7, 17))
  expect cost(tab) == "$69,925"
  tab.click("Undo")
  expect cost(tab) == "$70,925"
}

test "a double click on a Save that's refused doesn't press the button that takes its place" {
  tab = open_tab("/")
  tab.click("Edit Inquest")
  tab.type("Shoot after", "Harbor")
  tab.double_click("Save")
  expect tab.value("Shoot after") == "Harbor" and cost(tab) == "$69,925"
}
