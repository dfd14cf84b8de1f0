import test_tabs { css, open_tab }
import ./acting { cell, open_film }
import ./helpers { plan_of }
import ./reading { figures, row }

with test_tabs

test "rates and release terms change what a gap costs" {
  tab = open_film(plan_of(["W..W..W"]))
  tab.click("Edit Actor 0")
  tab.type("Day rate", "250.50")
  tab.type("Hold rate", "100")
  tab.type("Unpaid release", "After a gap in calendar days")
  tab.type("Shortest unpaid gap", "4")
  tab.click("Save")
  expect row(tab, 0) == "SW H H WD R R PWF"
  expect figures(tab) == ["$951.50", "$751.50", "$200"]
  expect tab.texts(css(".actor small")) == ["$250.50 ($100 held) · Release at 4 calendar days"]

  tab.click("Edit Actor 0")
  expect tab.value("Shortest unpaid gap") == "4"
  tab.type("Unpaid release", "After a gap in shooting days")
  tab.type("Hold rate", "")
  tab.click("Save")
  expect row(tab, 0) == "SW H H W H H WF" and figures(tab)[2] == "$1,002"
}

test "editing an actor keeps their unavailable dates" {
  tab = open_film(plan_of(["WU"]))
  tab.click("Edit Actor 0")
  tab.type("Name", " Ada ")
  tab.click("Save")
  expect tab.is_visible("Ada, Tue Mar 2: not called, unavailable")
}

test "a half-filled form says what's missing, and Cancel saves none of it" {
  tab = open_film(plan_of(["W"]))
  tab.click("Add actor")
  tab.click("Save")
  expect tab.is_visible("Enter the actor's name.")
  tab.type("Name", "Ada")
  tab.click("Save")
  expect tab.is_visible("Enter a day rate, even if it's 0.")
  tab.type("Day rate", "300")
  tab.type("Unpaid release", "After a gap in shooting days")
  tab.type("Shortest unpaid gap", "")
  tab.click("Save")
  expect tab.is_visible("Enter the shortest gap that goes unpaid.")
  tab.type("Shortest unpaid gap", "3")
  tab.type("Hold rate", "-5")
  tab.click("Save")
  tab.click("Cancel")
  expect tab.count(css(".actor")) == 1 and tab.is_disabled("Undo")
}

test "a new actor doesn't inherit the calls of one who was removed" {
  tab = open_film(plan_of(["W..", "WWW"]))
  tab.click("Edit Actor 1")
  tab.click("Remove from the cast")
  tab.click("Add actor")
  tab.type("Name", "Ada")
  tab.type("Day rate", "300")
  tab.click("Save")
  expect tab.texts(css(".actor .name")) == ["Actor 0", "Ada"] and row(tab, 1) == ". . ."
}

test "the dialog closes, and says why, when another tab changes that actor" {
  tab = open_film(plan_of(["W.."]))
  tab.click("Edit Actor 0")
  expect tab.is_visible("Save")
  other = open_tab("/")
  other.click("Unavailable")
  other.click(cell(0, 1))
  expect not tab.is_visible("Save")
  expect tab.is_visible("Another tab changed what you were editing, so the form was closed.")
}
