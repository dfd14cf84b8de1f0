import json
import test_tabs { css, open_tab }
import ./acting { cell, open_film, open_text }
import ./helpers { named_film, plan_of, with_closure, with_links }
import ./plan { Plan }
import ./reading { cost, day_order, row }

with test_tabs

test "marking a working date as unavailable offers to move that day" {
  tab = open_film(plan_of(["WW.."], pinned: [0]))
  tab.click("Unavailable")
  tab.click(cell(0, 1))
  expect tab.texts(css(".clash")) == ["Actor 0 can't make Tue Mar 2, when “1” is shot."]
  expect tab.texts(css(".moves li")) == ["2 Wed Mar 3 → Tue Mar 2", "1 Tue Mar 2 → Wed Mar 3"]
  expect tab.has_text(css("#effect"), "Moving them adds $100 in holds.")
  expect tab.count(css(".cell .unavailable")) == 0

  tab.click("Move the days")
  expect (day_order(tab), row(tab, 0), cost(tab)) == ("0 2 1 3", "SW H WF .", "$300")
  expect tab.count(css(".cell .unavailable")) == 1

  tab.click("Undo")
  expect day_order(tab) == "0 1 2 3" and tab.count(css(".cell .unavailable")) == 0
}

test "declining an offer of room leaves the film as it was" {
  tab = open_film(plan_of(["W.U"]))
  tab.click(cell(0, 2))
  expect tab.texts(css("#effect")) == ["Moving them also saves $100."]
  tab.click("Cancel my change")
  expect row(tab, 0) == "SWF . ." and tab.is_disabled("Undo")
}

test "a change that no order allows is refused, with the reason" {
  tab = open_film(plan_of(["W.UU", "...."], pinned: [3]))
  tab.click(cell(0, 3))
  expect tab.texts(css("#obstacle")) == ["“3” is pinned to that date. Unpin it, and try again."]
  tab.press("escape")
  tab.drag(cell(0, 1), cell(0, 2))
  expect tab.has_text(css("#obstacle"), "“0”, “1”, and “2” need 3 dates")
  expect tab.has_text(css("#obstacle"), "can only make Mon Mar 1 and Tue Mar 2.")
  expect not tab.is_visible("Move the days")
}

test "the first four clashes are listed, and the rest are counted" {
  tab = open_tab("/")
  tab.click("Unavailable")
  tab.drag(cell(0, 0), cell(0, 8))
  expect tab.texts(css("dialog h2, .clash, #obstacle")) == [
    "No order of the days allows that",
    "Nora Vale can't make Mon Mar 1, when “Harbor” is shot.",
    "Nora Vale can't make Tue Mar 2, when “Kitchen” is shot.",
    "Nora Vale can't make Thu Mar 4, when “Schoolhouse” is shot.",
    "Nora Vale can't make Mon Mar 8, when “Cliff path” is shot.",
    "And 2 more.",
    "“Ferry” is pinned to that date. Unpin it, and try again.",
  ]
  tab.click("Cancel my change")
  expect cost(tab) == "$69,925" and tab.is_disabled("Undo")
}

test "room that costs nothing says so, and a day that no date suits gets no offer" {
  tab = open_film(named_film(["Park", "Shop"], [1, 2], rows: ["W."], cast: ["Ann"]))
  tab.click("Unavailable")
  tab.click(cell(0, 0))
  expect tab.texts(css(".moves li")) == ["Shop Tue Mar 2 → Mon Mar 1", "Park Mon Mar 1 → Tue Mar 2"]
  expect tab.texts(css("#effect")) == ["Moving them costs nothing."]
  tab.click("Move the days")
  expect (day_order(tab), cost(tab)) == ("Shop Park", "$1,000")

  tab.click(cell(0, 1))
  expect not tab.is_visible("Move the days")
  expect tab.texts(css("#obstacle")) == [
    "No unpinned date suits everyone in “Park”. Free up a date, unpin a day or add one, and try again.",
  ]
}

test "dropping a rule is among the ways out just when a rule may be in the way" {
  set_time_limit(2m)
  for_casts = "Free up a date, unpin a day or add one, and try again."
  for_rules = "Drop a rule, free up a date, unpin a day or add one, and try again."
  tab = open_tab("/")
  for (film, reason) in [
    (
      with_closure(plan_of(["W!U"]), 2, 9, 9),
      "“0” and “1” need 2 dates, and of the unpinned ones their casts can only make Mon Mar 1. {for_casts}",
    ),
    (
      with_closure(plan_of(["W!U"]), 0, 9, 9),
      "“0” and “1” need 2 dates, and of the unpinned ones their closed dates and casts leave only Mon Mar 1. {for_rules}",
    ),
    (
      with_closure(plan_of([".."]), 0, 1, 2),
      "Every unpinned date is closed to “0”, or doesn't suit its cast. {for_rules}",
    ),
    (
      with_links(plan_of(["..."], pinned: [2]), [(2, 0)]),
      "No order keeps all the rules, with the pins and everyone's availability. {for_rules}",
    ),
    (
      with_links(plan_of([".".repeat(40)], pinned: [39]), [(39, 0)]),
      "There may be one, but there are too many to try them all. {for_rules}",
    ),
  ] {
    open_text(tab, json.encode(film))
    expect tab.texts(css("#obstacle")) == [reason]
    tab.click("Cancel my change")
  }
}

test "the offer is withdrawn when another tab changes the film" {
  tab = open_film(plan_of(["W.U"]))
  tab.click(cell(0, 2))
  expect tab.is_visible("Move the days")
  open_tab("/").click(cell(0, 1))
  expect not tab.is_visible("Move the days")
}

test "Undo doesn't change the film behind the offer" {
  tab = open_film(plan_of(["W.U", "..."]))
  tab.click(cell(1, 0))
  tab.click(cell(0, 2))
  tab.press("ctrl+z")
  expect row(tab, 1) == "SWF . ." and tab.is_visible("Move the days")
}

test "a file that breaks a rule of order waits for room, or is told why there's none" {
  tab = open_tab("/")
  film = with_closure(plan_of(["..."]), 0, 1, 2)
  open_text(tab, json.encode(with_closure(film, 1, 1, 2)))
  expect tab.has_text(
    css("#obstacle"),
    "“0” and “1” need 2 dates, and of the unpinned ones their closed dates and casts leave only Wed Mar 3.",
  )
  tab.click("Cancel my change")
  open_text(tab, json.encode(film))
  expect tab.texts(css(".clash"))
    == ["That would put “0” on Mon Mar 1, which is one of its closed dates."]
  expect tab.texts(css("h1")) == ["Low Tide"]
  tab.click("Move the days")
  expect day_order(tab) == "2 1 0"
}

test "the price of room for a file is in that file's currency" {
  tab = open_tab("/")
  open_text(tab, json.encode(Plan { ..with_links(plan_of(["W.W"]), [(1, 0)]), currency: :eur }))
  expect tab.texts(css("#effect")) == ["Moving them also saves €100."]
}

test "the page tells pins that clash and a search that gave up from a film with no order" {
  set_time_limit(2m)
  tab = open_tab("/")
  open_text(tab, json.encode(with_links(plan_of(["..."], pinned: [0, 2]), [(2, 0)])))
  expect tab.texts(css("dialog h2, #obstacle")) == [
    "No order of the days allows that",
    "“0” and “2” are pinned to those dates. Unpin one, and try again.",
  ]
  tab.click("Cancel my change")

  open_text(tab, json.encode(with_links(plan_of([".".repeat(40)], pinned: [39]), [(39, 0)])))
  expect tab.texts(css("dialog h2")) == ["No order was found that allows that"]
  expect tab.has_text(css("#obstacle"), "There may be one")
  tab.click("Cancel my change")
  expect tab.texts(css("h1")) == ["Low Tide"]
}
