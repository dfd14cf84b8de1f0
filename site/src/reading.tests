// Reads the page back, for the page tests.
import test_tabs { BrowserTab, css }

// The letters in the chart's nth row, with a dot for each empty cell.
pub fn row(tab: BrowserTab, number: Int) -> Text {
  codes = tab.texts(css(".actor:nth-child({number}) .cell"))
  codes.map(code => if code.is_empty() { "." } else { code }).join(" ")
}

// The cast's cost, the pay for work and the pay for waiting.
pub fn figures(tab: BrowserTab) -> List<Text> { tab.texts(css(".summary .amount")) }
