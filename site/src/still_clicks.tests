import random
import test_tabs { BrowserTab, css, open_tab, wait }
import ./acting { cell, choose, open_film }
import ./helpers { plan_of }
import ./plan { Currency, Plan, Rate }
import ./reading { cost, row }

with test_tabs

// Presses at a point of a cell, and lets go a sixth of a second later.
fn hold_still(tab: BrowserTab, target: Str, x: F64, y: F64) {
  tab.point_at(target, x, y)
  tab.pointer_down()
  wait(167ms)
  tab.pointer_up()
}

test "a click at a cell's edge paints just that cell, though the columns slide" {
  tab = open_tab("/")
  tab.resize(1366, 900)
  choose(tab, "Title and dates…")
  tab.type("Currency", "CAD")
  tab.click("Save")
  tab.click("Edit Walt Brennan")
  tab.type("Day rate", "650.50")
  tab.click("Save")
  for _ in 0..6 {
    expect cost(tab) == "CA$69,928"
    hold_still(tab, cell(5, 16), tab.bounding_box(cell(5, 16)).width - 1.0, 20)
    expect cost(tab) == "CA$70,578.50" and row(tab, 5).ends_with("W WF .")
    tab.click("Undo")
  }
}

// Only Bo has a call, so nobody is paid to wait.
fn film_of_four() -> Plan {
  var film = plan_of(["..........", "W.........", "..........", ".........."])
  for line, name in ["Ann", "Bo", "Cy", "Di"] {
    (film.cast[line].name, film.cast[line].day_rate) = (name, 250)
  }

  for slot in 0..10 { film.days[slot].name = "Set {slot + 1}" }
  Plan { ..film, rests_after_nights: true }
}

test "a click in a narrow window paints just its cell, though the chart drops" {
  tab = open_film(film_of_four())
  tab.resize(430, 900)
  hold_still(tab, cell(1, 3), 20, 8)
  expect (row(tab, 0), row(tab, 1)) == (". . . . . . . . . .", "SW H H WF . . . . . .")
  expect cost(tab) == "$1,000"
}

const rates: List<Rate> = [250, 650.50, 9_999.99, 999_999.99]
const widths = [360, 430, 480, 760, 1100, 1366, 1920]

fn calls(tab: BrowserTab) -> List<(Int, Int)> {
  var found = List<(Int, Int)>()
  for line in 0..4 {
    for slot, code in row(tab, line).split(' ').list() {
      if code.contains("W") { found.push((line, slot)) }
    }
  }

  found
}

test "at any width and any corner of a cell, a click that stays there changes that cell alone" {
  set_time_limit(2m)
  (width, seed) = (each(widths), each(0..2))
  var rng = random.new(width + seed), film = film_of_four()
  film.currency = Currency.all[rng.below(Currency.all.size)]
  for edit actor in film.cast { actor.day_rate = rates[rng.below(rates.size)] }
  tab = open_film(film)
  tab.resize(width, 1200)
  for _ in 0..8 {
    (line, slot) = (rng.below(4), rng.below(4))
    before = calls(tab)
    box = tab.bounding_box(cell(line, slot))
    (x, y) = ([2.0, box.width - 2.0][rng.below(2)], [2.0, box.height - 2.0][rng.below(2)])
    tab.point_at(cell(line, slot), x, y)
    pressed = tab.bounding_box(cell(line, slot))
    tab.pointer_down()
    wait(Duration.from_ms(rng.below(400)))

    // A hand may shake by a pixel. The cell may have moved, so this aims at where it was.
    if rng.below(2) == 0 {
      moved = tab.bounding_box(cell(line, slot))
      tab.point_at(cell(line, slot), x + pressed.x - moved.x + 1.0, y + pressed.y - moved.y)
    }

    tab.pointer_up()
    after = calls(tab)
    expect (before + after).filter(it => before.has(it) != after.has(it)) == [(line, slot)]
  }
}

test "a drag paints its rectangle, even one of a few pixels across an edge" {
  tab = open_film(plan_of(["W....", "W...W"]))
  width = tab.bounding_box(cell(0, 2)).width
  tab.point_at(cell(0, 2), width - 1.0, 20)
  tab.pointer_down()
  tab.point_at(cell(0, 3), 1, 20)
  tab.pointer_up()
  expect row(tab, 0) == "SW H W WF ."
}

test "a drag that goes back to its first cell paints just that" {
  tab = open_film(plan_of(["W....", "W...W"]))
  tab.hover(cell(0, 2))
  tab.pointer_down()
  tab.hover(cell(1, 3))
  tab.hover(cell(0, 2))
  tab.pointer_up()
  expect (row(tab, 0), row(tab, 1)) == ("SW H WF . .", "SW H H H WF")
}

test "turning the wheel with the button down is a drag" {
  tab = open_film(plan_of(["W{".".repeat(38)}W"]))
  tab.hover(cell(0, 5))
  tab.pointer_down()
  tab.scroll_by(cell(0, 5), 3.0 * tab.bounding_box(cell(0, 5)).width, 0)
  wait(500ms)
  tab.pointer_up()
  expect row(tab, 0).starts_with("SW H H H H W W W W H")
}
