import test_tabs { css, open_tab }
import ./acting { open_film }
import ./helpers { plan_of }

with test_tabs

test "the pay sheet puts the best-paid waiting first, and sorts by any column" {
  tab = open_tab("/")
  expect tab.texts(css("#pay-sheet tbody td"))[..7]
    == ["June Okafor", "$1,200", "4", "10", "0", "$12,000", "$16,800"]
  expect tab.texts(css("#pay-sheet tbody td"))[49..]
    == ["Walt Brennan", "$650", "4", "2", "8", "$1,300", "$3,900"]
  tab.click("Total")
  expect tab.texts(css("#pay-sheet tbody td"))[0] == "Priya Shah"
}

test "each of the costliest waits says why it's paid" {
  tab = open_tab("/")
  expect tab.texts(css(".waits li"))[..4] == [
    "June Okafor waits 4 days, Mar 3 – Mar 8 The gap is 4 calendar days short of a release. $4,800",
    "June Okafor waits 3 days, Mar 10 – Mar 12 The gap is 5 calendar days short of a release. $3,600",
    "June Okafor waits 3 days, Mar 16 – Mar 18 The gap is 7 calendar days short of a release. $3,600",
    "Nora Vale waits 2 days, Mar 22 – Mar 23 Their terms allow no release. $1,800",
  ]
}

test "a film with no waiting says so" {
  expect open_film(plan_of(["WW."])).is_visible("Nobody is paid to wait.")
}
