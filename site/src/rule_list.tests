import test_tabs { css, open_tab }
import ./acting { carry, choose, open_film }
import ./helpers { named_film, plan_of, with_closure, with_links, with_nights }
import ./plan { Day, Plan, Setting }
import ./reading { csv_lines, figures, listed_rules, printed_rules, row }

with test_tabs

fn ruled_film() -> Plan {
  film = named_film(["Kitchen", "Kitchen", "Fire", "Roof"], [1, 2, 3, 4], rows: ["W..W"])
  with_nights(with_closure(with_closure(with_links(film, [(1, 2), (0, 2)]), 1, 4, 9), 1, 1, 1), [3])
}

test "the page and the printout give every rule in words, and tell two of one name apart" {
  tab = open_film(ruled_film())
  expect tab.is_visible("Rules of order")
  expect listed_rules(tab) == [
    "Rest after nights: no day shoot falls on the date straight after a night shoot",
    "Kitchen (Tue Mar 2) is closed from Mar 4, 2027 to Mar 9, 2027",
    "Kitchen (Tue Mar 2) is closed on Mar 1, 2027",
    "Fire is shot after Kitchen (Mon Mar 1)",
    "Fire is shot after Kitchen (Tue Mar 2)",
  ]
  expect printed_rules(tab) == listed_rules(tab)
}

test "any one rule brings the list, and the example has none" {
  tab = open_tab("/")
  expect not tab.is_visible("Rules of order") and tab.count(css(".sign")) == 0
  tab.set_printing(true)
  expect not tab.has_text(css(".printout"), "Rules of order")
  tab.set_printing(false)

  film = plan_of([".."])
  for ruled in [with_nights(film, []), with_closure(film, 0, 2, 2), with_links(film, [(0, 1)])] {
    other = open_film(ruled)
    expect listed_rules(other).size == 1 and printed_rules(other).size == 1
  }
}

test "a strip shows that its day has closed dates, or follows another" {
  tab = open_film(ruled_film())
  expect tab.count(css(".sign")) == 2
  expect tab.is_visible(css("#slot-1 .is-closed")) and tab.is_visible(css("#slot-2 .follows"))
  expect tab.attribute("Edit Fire", "data-tip") == "Fire · Int. day · Follows 2 other days"
  expect tab.attribute(css("#slot-1 .label"), "aria-description") == "Int. day · Has closed dates"
}

test "while a drag would break a rule, the days at fault are red" {
  set_time_limit(2m)
  film = named_film(["Park", "Shop", "Bank", "Roof"], [1, 2, 3, 4])
  for (ruled, at_fault) in [
    (with_nights(film, [3]), "Roof Shop"),
    (with_closure(film, 1, 3, 3), "Shop"),
    (with_links(film, [(2, 3)]), "Roof Bank"),
    (with_links(film, [(0, 3)]), ""),
  ] {
    tab = open_film(ruled)
    carry(tab, "Roof", 1)
    expect tab.texts(css(".at-fault")).join(" ") == at_fault
    tab.pointer_up()
    expect tab.count(css(".at-fault")) == 0 and tab.is_enabled("Undo") == at_fault.is_empty()
    tab.close()
  }
}

test "the key explains the four colors, on the page, on a phone and on paper" {
  tab = open_tab("/")
  labels: List<Text> = ["Int. day", "Ext. day", "Int. night", "Ext. night"]
  expect tab.texts(css("#corner .setting")) == labels
  for setting in Setting.all {
    expect tab.texts(css("#corner .setting:has([data-setting={setting.name}])")) == [setting.label]
  }

  tab.resize(360, 740)
  expect tab.texts(css(".key-below .setting")) == labels
  tab.set_printing(true)
  expect tab.texts(css(".printout .setting")) == labels
}

test "rules change neither the chart, its costs nor the CSV" {
  film = ruled_film()
  days = film.days.map(day => Day { ..day, closed: [], after: [] })
  shown = [film, Plan { ..film, days, rests_after_nights: false }].map(plan => {
    tab = open_film(plan)
    choose(tab, "Export the chart as CSV")
    (row(tab, 0), figures(tab), csv_lines(tab))
  })

  expect shown[0] == shown[1] and shown[0].1[0] == "$4,000"
}
