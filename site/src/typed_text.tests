import test_tabs { BrowserTab, css, open_tab, role }
import ./reading { day_order, listed_rules }

with test_tabs

const pick_or_clear = "Pick the day from the list in “Shoot after”, or clear that field."

// Renames Kitchen, types a day without picking it, and expects that Save is refused.
fn open_refused_form() -> BrowserTab {
  tab = open_tab("/")
  tab.click("Edit Kitchen")
  tab.type("Name", "Galley")
  tab.type("Shoot after", "Harbor")
  tab.click("Save")
  expect tab.is_visible(pick_or_clear)
  expect (tab.value("Name"), tab.value("Shoot after")) == ("Galley", "Harbor")
  expect day_order(tab).starts_with("Harbor Kitchen") and listed_rules(tab) == []
  tab
}

test "a day that's typed but not picked stops Save, until it's picked" {
  tab = open_refused_form()
  tab.click(css("#shoot-after"))
  tab.click(role(:option, "Harbor, Mon Mar 1"))
  tab.click("Save")
  expect listed_rules(tab) == ["Galley is shot after Harbor"]
}

test "or until the field is cleared" {
  tab = open_refused_form()
  tab.type("Shoot after", "")
  tab.click("Save")
  expect day_order(tab).starts_with("Harbor Galley") and listed_rules(tab) == []
}
