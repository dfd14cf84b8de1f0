import test_tabs { BrowserTab, css, open_tab, wait }
import ./helpers { plan_of }
import ./plan { Plan }
import ./reading { cell, choose, figures, open_film, row }

with test_tabs

// Presses at a point of a cell, and lets go a sixth of a second later.
fn hold_still(tab: BrowserTab, target: Str, x: F64, y: F64) {
  tab.point_at(target, x, y)
  tab.pointer_down()
  wait(167ms)
  tab.pointer_up()
}

test "a click at a cell's edge paints just that cell, though the columns slide" {
  tab = open_tab("/")
  tab.resize(1366, 900)
  choose(tab, "Title and dates…")
  tab.type("Currency", "CAD")
  tab.click("Save")
  tab.click("Edit Walt Brennan")
  tab.type("Day rate", "650.50")
  tab.click("Save")
  for _ in 0..6 {
    expect figures(tab)[0] == "CA$69,928"
    hold_still(tab, cell(5, 16), tab.bounding_box(cell(5, 16)).width - 1.0, 20)
    expect figures(tab)[0] == "CA$70,578.50" and row(tab, 5).ends_with("W WF .")
    tab.click("Undo")
  }
}

// Only Bo has a call, so nobody is paid to wait.
fn film_of_four() -> Plan {
  var film = plan_of(["..........", "W.........", "..........", ".........."])
  for line, name in ["Ann", "Bo", "Cy", "Di"] {
    (film.cast[line].name, film.cast[line].day_rate) = (name, 250)
  }

  for slot in 0..10 { film.days[slot].name = "Set {slot + 1}" }
  Plan { ..film, rests_after_nights: true }
}

test "a click in a narrow window paints just its cell, though the chart drops" {
  tab = open_film(film_of_four())
  tab.resize(430, 900)
  hold_still(tab, cell(1, 3), 20, 8)
  expect (row(tab, 0), row(tab, 1)) == (". . . . . . . . . .", "SW H H WF . . . . . .")
  expect figures(tab)[0] == "$1,000"
}
