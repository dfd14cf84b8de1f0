import test_tabs { BrowserTab, css, open_tab }
import ./reading { cell, figures, headings }

with test_tabs

fn cells(tab: BrowserTab) -> List<Text> { tab.texts(css("#board .cell")) }

test "a double click on Cancel changes nothing, and a fresh click still paints" {
  tab = open_tab("/")
  tab.resize(1366, 768)
  before = cells(tab)
  tab.click("Edit Nora Vale")
  tab.double_click("Cancel")
  expect tab.is_visible("June Okafor, Mon Mar 15: works")
  expect cells(tab) == before and tab.is_disabled("Undo")

  tab.click(cell(7, 17))
  expect tab.is_visible("Otto Marsh, Wed Mar 24: works") and figures(tab)[0] == "$70,925"
}

test "a double click on “Lose this date” only loses the date" {
  tab = open_tab("/")
  tab.resize(1440, 900)
  tab.click("Edit Inquest")
  tab.double_click("Lose this date")
  expect figures(tab)[0] == "$73,050"
  expect tab.is_visible("Mei Lindqvist, Tue Mar 16: on paid hold")
  tab.click("Undo")
  expect headings(tab)[15] == "Inquest, Mon Mar 22" and figures(tab)[0] == "$69,925"
  expect tab.is_disabled("Undo")
}
