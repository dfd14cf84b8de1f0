import random
import test_tabs { BrowserTab, css, open_tab, wait }
import ./acting { carry, cell, open_film }
import ./films { with_dark_days }
import ./helpers { plan_of }
import ./plan { Plan }
import ./reading { cost, day_order, row }

with test_tabs

test "a dragged day shows its cost as it goes, and lands around the pins" {
  tab = open_film(plan_of(["W...W"], pinned: [2]))
  carry(tab, "0", 3)
  expect cost(tab) == "$200" and tab.texts(css(".lifted")) == ["0"]
  tab.pointer_up()
  expect (day_order(tab), row(tab, 0)) == ("1 3 2 0 4", ". . . SW WF")
  expect tab.count(css("dialog")) == 0
  tab.click("Undo")
  expect day_order(tab) == "0 1 2 3 4"
}

test "a drop that would push a day onto an unavailable date is refused" {
  tab = open_film(plan_of(["UW."]))
  carry(tab, "0", 2)
  tab.pointer_up()
  expect tab.is_visible("That would put “1” on Mon Mar 1, when Actor 0 is unavailable.")
  expect day_order(tab) == "0 1 2"
}

test "a pinned day can't be lifted" {
  tab = open_film(plan_of(["W.W"], pinned: [0]))
  carry(tab, "0", 1)
  tab.pointer_up()
  expect tab.is_visible("“0” is pinned to its date.") and day_order(tab) == "0 1 2"
}

test "Escape, or a change in another tab, abandons a drag" {
  tab = open_film(plan_of(["W.W"]))
  other = open_tab("/")
  carry(tab, "0", 1)
  tab.press("escape")
  tab.pointer_up()
  expect day_order(tab) == "0 1 2"

  carry(tab, "0", 1)
  other.click(cell(0, 1))
  tab.pointer_up()
  expect (day_order(tab), row(tab, 0)) == ("0 1 2", "SW W WF")
}

test "a day that's held at the edge scrolls the chart, and reaches the last date" {
  tab = open_film(plan_of(["W..................."]))
  tab.resize(800, 900)
  tab.hover("Edit 0")
  tab.pointer_down()
  tab.point_at(css("#scroller"), tab.bounding_box(css("#scroller")).width - 5.0, 80)
  wait(3s)
  tab.pointer_up()
  expect day_order(tab).ends_with("18 19 0")
}

// Opens the film in a window that's too narrow for it, and scrolls this far along.
fn open_scrolled(film: Plan, pixels: F64) -> BrowserTab {
  tab = open_film(film)
  tab.resize(800, 900)
  tab.scroll_by(css("#scroller"), pixels, 0)
  tab
}

// Whether the day's strip is wholly between the names and the chart's far edge.
fn is_in_view(tab: BrowserTab, name: Str) -> Bool {
  strip = tab.bounding_box("Edit {name}")
  (names, chart) = (tab.bounding_box(css(".strips .who")), tab.bounding_box(css("#scroller")))
  names.x + names.width <= strip.x and strip.x + strip.width <= chart.x + chart.width
}

// Lifts a day, and takes it to a point that's `x` pixels from the chart's left edge.
fn carry_to(tab: BrowserTab, name: Str, x: F64) {
  tab.hover("Edit {name}")
  tab.pointer_down()
  tab.point_at(css("#scroller"), x + 1.0, 220)
  tab.point_at(css("#scroller"), x, 220)
}

test "a day that's dropped on the names lands on the first date that's in view" {
  tab = open_scrolled(plan_of(["W..................."]), 2000)
  carry_to(tab, "19", 120)
  tab.pointer_up()
  names = tab.texts(css(".strip .name"))
  expect names.first_where(name => is_in_view(tab, name)) == "19" and names[0] == "0"
}

test "a day that's held over the names scrolls the chart, and reaches the first date" {
  // The names are 171 pixels wide.
  for x in [20.0, 120.0, 165.0] {
    tab = open_scrolled(plan_of(["W..................."]), 2000)
    carry_to(tab, "19", x)
    wait(3s)
    tab.pointer_up()
    expect day_order(tab).starts_with("19 0 1") and is_in_view(tab, "19")
    tab.close()
  }
}

// Whether the day's column is in view, or the point is on the part of it that is.
fn is_seen(tab: BrowserTab, name: Str, x: F64) -> Bool {
  slot = tab.texts(css(".strip .name")).find(name) else panic("the day has gone")
  column = tab.bounding_box(css("#slot-{slot}"))
  (names, chart) = (tab.bounding_box(css(".strips .who")), tab.bounding_box(css("#scroller")))
  from = max(column.x, names.x + names.width)
  to = min(column.x + column.width, chart.x + chart.width)
  is_in_view(tab, name) or from <= chart.x + x < to
}

test "wherever a day is let go, among pins and dark days, it lands where it can be seen" {
  set_time_limit(5m)
  var rng = random.new(1)
  for seed in 0..30 {
    pinned = List.filled_by(6, _ => 1 + rng.below(23))
    film = with_dark_days(plan_of([".".repeat(24)], pinned: pinned), 30, 3, seed)
    tab = open_scrolled(film, 0)

    // The wheel takes the chart away from the day's own date, which may end up hidden.
    carry_to(tab, "0", 400)
    tab.scroll_by(css("#scroller"), F64(rng.below(700)), 0)
    x = F64(-20 + seed * 27)
    tab.point_at(css("#scroller"), x, 220)
    tab.pointer_up()
    expect (seed, is_seen(tab, "0", x)) == (seed, true)
    tab.close()
  }
}
