import test_tabs { BrowserTab, css }
import ./acting { cell, open_film }
import ./films { tangled_film }

with test_tabs

// Presses the key a number of times, and expects that the focus is never under `cover`.
fn walk_clear_of(cover: Str, start: Str, key: Str, presses: Int) {
  tab = open_film(tangled_film(20, 24, 1))
  tab.resize(800, 700)
  tab.focus(start)
  for _ in 0..presses {
    tab.press(key)
    expect not tab.bounding_box(css(":focus")).overlaps(tab.bounding_box(css(cover)))
  }
}

test "going back along the strips never hides the focus under the key" {
  walk_clear_of(".strips .who", "Edit 0.19", "shift+tab", 39)
}

test "going back up the names never hides the focus under the strips" {
  walk_clear_of("#board thead", "Edit Actor 23", "shift+tab", 22)
}

test "the arrows never hide the focus under the names or the strips" {
  walk_clear_of(".actor:last-child .who", cell(23, 19), "left", 19)
  walk_clear_of("#board thead", cell(23, 19), "up", 23)
}
