import test_tabs { css, open_tab }
import ./acting { open_film, run_search }
import ./helpers { plan_of, plan_on, with_closure, with_links, with_nights }
import ./plan { Plan }
import ./reading { cost, figures, row }

with test_tabs

test "a first visit shows the example's chart" {
  tab = open_tab("/")
  expect tab.texts(css("h1")) == ["Low Tide"]
  expect tab.texts(css(".strip .name"))[..3] == ["Harbor", "Kitchen", "Boat shed"]
  expect tab.texts(css(".date"))[4..6] == ["Fri Mar 5", "Mon Mar 8"]
  expect row(tab, 0) == "SW W H W H W W H W H W H W H W H H WF"
  expect row(tab, 5) == ". . SW H WD R R R R R R R R PW H WF . ."
  expect tab.count(css(".cell .unavailable")) == 10
}

test "the example's totals are those worked out by hand" {
  tab = open_tab("/")
  expect tab.texts(css(".actor .cost"))
    == ["$16,200", "$14,400", "$16,800", "$7,700", "$4,275", "$3,900", "$3,150", "$3,500"]
  expect figures(tab) == ["$69,925", "$31,550", "$38,375"]
  expect tab.texts(css("#hold-days")) == ["61 days held, 13 released"]
  expect tab.texts(css("#work-days")) == ["46 days"]
  expect tab.texts(css(".actor:nth-child(5) .figure")) == ["5", "9", "$4,275"]
  expect tab.texts(css(".totals .figure")) == ["46", "61", "$69,925"]
  expect tab.texts(css(".totals td"))[..3] == ["3", "2", "3"]
  expect tab.texts(css(".by-date .figure")) == ["$38,375"]
  expect tab.texts(css(".by-date td"))[..5] == ["", "1.1K", "2.4K", "3.5K", "3.5K"]
}

test "the example goes from $69,925 to $37,700 and onto paper, as README.md says" {
  set_time_limit(2m)
  tab = open_tab("/")
  expect cost(tab) == "$69,925"
  run_search(tab)
  expect (cost(tab), tab.texts(css("#saving"))[0]) == ("$37,700", "Saves $32,225")
  tab.click("Keep this order")
  tab.set_printing(true)
  expect tab.texts(css(".printout .cost")) == ["Cast cost $37,700, of which holds are $6,150"]
}

test "the example's bars are drawn to scale, and its weekends are ruled off" {
  tab = open_tab("/")
  work = tab.bounding_box(css(".split-bar .work")).width
  hold = tab.bounding_box(css(".split-bar .hold")).width
  expect (hold / (work + hold)).to_fixed(2) == "0.55"

  // The waiting costs $1,050 on March 2, and is at its highest, $3,475, on March 5.
  expect tab.bounding_box(css(".by-date td:nth-of-type(2) .bar")).height == 9.0
  expect tab.bounding_box(css(".by-date td:nth-of-type(5) .bar")).height == 26.0
  expect tab.texts(css(".date.after-break")) == ["Mon Mar 8", "Mon Mar 15", "Mon Mar 22"]
}

test "someone with no release is paid for the working days on which nothing is shot" {
  film = plan_on([1, 5], ["WW"], day_rate: 1000)
  expect figures(open_film(film)) == ["$5,000", "$2,000", "$3,000"]
}

test "every amount on the page and on paper is in the film's currency" {
  tab = open_film(Plan { ..plan_of(["W.W."]), currency: :eur })
  tab.click("Edit 1")
  tab.click("Lose this date")
  expect tab.screen().contains("rose by €100") and not tab.screen().contains("$")
  run_search(tab)
  expect tab.screen().contains("Saves €200") and not tab.screen().contains("$")
  tab.set_printing(true)
  expect tab.screen().contains("It saves €200") and not tab.screen().contains("$")
}

test "the page fits a phone, where only the chart scrolls sideways" {
  tab = open_tab("/")
  tab.resize(360, 740)
  expect not tab.overflows_horizontally(css("html"))
}

test "no sequence of clicks and keys makes the page panic" {
  set_time_limit(10m)
  simulate(only: [], () => open_film(plan_of(["W.UW", "UW.W"], pinned: [1])).run_random_steps(40))
}

test "no sequence of clicks and keys makes the page panic on a film with rules of order" {
  set_time_limit(10m)
  film = with_closure(with_links(with_nights(plan_of(["W.UW", "UW.W"]), [3]), [(0, 2)]), 1, 3, 4)
  simulate(only: [], () => open_film(film).run_random_steps(40))
}
