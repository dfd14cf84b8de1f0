import test_tabs { BrowserTab, css }
import ./acting { add_range, carry, choose, open_film }
import ./helpers { named_film, with_closure }
import ./reading { day_order, headings }

with test_tabs

fn open_school() -> BrowserTab { open_film(named_film(["School", "Park", "Shop"], [1, 2, 3])) }

fn close_school(tab: BrowserTab, first: Int, last: Int?) {
  tab.click("Edit School")
  add_range(tab, first, last)
  tab.click("Save")
}

// The ranges in School's form, as days of March.
fn ranges(tab: BrowserTab) -> List<Text> {
  tab.click("Edit School")
  found = List.filled_by(tab.count(css(".range")), at => {
    "{tab.value("First date of range {at + 1}")} {tab.value("Last date of range {at + 1}")}"
  })

  tab.click("Cancel")
  found.map(range => range.replace("2027-03-", ""))
}

test "closing a day on its own date offers room, and nothing is saved unless that's taken" {
  tab = open_school()
  close_school(tab, 1, 2)
  expect tab.texts(css(".moves li"))
    == ["Shop Wed Mar 3 → Mon Mar 1", "School Mon Mar 1 → Wed Mar 3"]
  tab.click("Cancel my change")
  expect ranges(tab) == [] and tab.is_disabled("Undo")

  close_school(tab, 1, 3)
  expect tab.has_text(css("#obstacle"), "Every unpinned date is closed to “School”")
  expect not tab.is_visible("Move the days")
  tab.click("Cancel my change")
  expect ranges(tab) == [] and tab.is_disabled("Undo")

  close_school(tab, 1, 2)
  tab.click("Move the days")
  expect (day_order(tab), ranges(tab)) == ("Shop Park School", ["01 02"])
  tab.click("Undo")
  expect (day_order(tab), ranges(tab)) == ("School Park Shop", [])
}

test "a range is refused in the form if it runs backward, or has no first date" {
  tab = open_school()
  close_school(tab, 3, 1)
  expect tab.is_visible("A closed range can't end before it starts.")
  tab.type("First date of range 1", "")
  tab.click("Save")
  expect tab.is_visible("Enter the first date of each closed range, or remove it.")
  tab.click("Cancel")
  expect tab.is_disabled("Undo")
}

test "a day takes several ranges, which may be one date, and any of them can be removed" {
  tab = open_school()
  tab.click("Edit School")
  add_range(tab, 2, none)
  add_range(tab, 8, 12)
  add_range(tab, 3, 3)
  tab.click("Save")
  tab.reload()
  expect ranges(tab) == ["02 02", "08 12", "03 03"]
  tab.click("Edit School")
  tab.click("Remove range 2")
  tab.click("Save")
  expect ranges(tab) == ["02 02", "03 03"]
}

test "a drag or a new date is refused on a closed date, by the ranges that the form has now" {
  tab = open_film(with_closure(named_film(["School", "Park", "Shop"], [1, 2, 3]), 0, 2, 2))
  carry(tab, "School", 1)
  tab.pointer_up()
  expect tab.is_visible("That would put “School” on Tue Mar 2, which is one of its closed dates.")

  tab.click("Edit School")
  tab.type("Date", "2027-03-03")
  add_range(tab, 3, none)
  tab.click("Save")
  expect tab.is_visible("That would put “School” on Wed Mar 3, which is one of its closed dates.")
  tab.type("Date", "2027-03-02")
  tab.click("Remove range 1")
  add_range(tab, 1, none)
  tab.click("Save")
  expect (day_order(tab), ranges(tab)) == ("Park School Shop", ["03 03", "01 01"])
}

test "ranges stay on their calendar dates when the shoot is laid out again" {
  tab = open_school()
  close_school(tab, 8, 8)
  choose(tab, "Title and dates…")
  tab.type("First date", "2027-03-08")
  tab.click("Save")
  tab.click("Move the days")
  expect headings(tab) == ["Park, Mon Mar 8", "School, Tue Mar 9", "Shop, Wed Mar 10"]
  expect ranges(tab) == ["08 08"]
}

test "a pinned day can't be closed on its own date" {
  tab = open_school()
  tab.click("Pin School")
  close_school(tab, 1, none)
  expect tab.texts(css("#obstacle"))
    == ["“School” is pinned to that date. Unpin it, and try again."]
}
