import test_tabs { BrowserTab, css, open_tab }
import ./acting { cell, choose, open_film, open_text, run_search, set_date }
import ./helpers { march, plan_on }
import ./plan { Plan }
import ./reading { cost, csv_lines, figures, headings, row }

with test_tabs

fn open_four_terms() -> BrowserTab {
  var film = plan_on([1, 5], ["WW", "WW", "WW", "WW"], day_rate: 1000)
  film.cast[1].release = :calendar_days(3)
  film.cast[2].release = :calendar_days(4)
  film.cast[2].hold_rate = 400
  film.cast[3].release = :shooting_days(1)
  open_film(film)
}

test "dark days are held unless the gap meets the actor's terms, and every figure has them" {
  tab = open_four_terms()
  expect headings(tab) == ["0, Mon Mar 1", "3 dark days, Tue Mar 2", "1, Fri Mar 5"]
  expect [0, 1, 2, 3].map(line => row(tab, line)) == ["SW H WF", "SWD R PWF", "SW H WF", "SW H WF"]
  expect tab.texts(css(".actor .cost")) == ["$5,000", "$2,000", "$3,200", "$5,000"]
  expect figures(tab) == ["$15,200", "$8,000", "$7,200"]
  expect tab.texts(css("#hold-days")) == ["9 days held, 3 released"]
  expect tab.texts(css(".totals td")) == ["4", "0", "4", "8", "9", "$15,200"]
  expect tab.texts(css(".by-date td")) == ["", "7.2K", "", "$7,200"]
  expect tab.texts(css("#pay-sheet tbody tr"))[2..]
    == ["Actor 2 $1,000 2 3 0 $1,200 $3,200", "Actor 1 $1,000 2 0 3 $0 $2,000"]
  expect tab.texts(css(".waits li")) == [
    "Actor 0 waits 3 days, Mar 2 – Mar 4 Their terms allow no release. $3,000",
    "Actor 3 waits 3 days, Mar 2 – Mar 4 The gap is 1 shooting day short of a release. $3,000",
    "Actor 2 waits 3 days, Mar 2 – Mar 4 The gap is 1 calendar day short of a release. $1,200",
  ]
}

test "the CSV and the printout have the chart's column of dark days, and its costs" {
  tab = open_four_terms()
  choose(tab, "Export the chart as CSV")
  expect csv_lines(tab) == [
    "Cast,2027-03-01,2027-03-02,2027-03-05,Work,Hold,Hold pay,Total USD",
    ",0,3 dark days,1,,,,",
    "Actor 0,SW,H,WF,2,3,3000.00,5000.00",
    "Actor 1,SWD,R,PWF,2,0,0.00,2000.00",
    "Actor 2,SW,H,WF,2,3,1200.00,3200.00",
    "Actor 3,SW,H,WF,2,3,3000.00,5000.00",
    "Total,4,0,4,8,9,7200.00,15200.00",
  ]

  tab.set_printing(true)
  expect tab.texts(css(".printout .day")) == ["0", "3 dark days", "1"]
  expect tab.texts(css(".printout .when")) == ["Mon Mar 1", "Tue Mar 2", "Fri Mar 5"]
  expect tab.texts(css(".printout td"))[..12]
    == ["SW", "H", "WF", "2", "3", "$5,000", "SWD", "R", "PWF", "2", "0", "$2,000"]
  expect tab.texts(css(".printout header p")) == [
    "2 shooting days, Mar 1, 2027 to Mar 5, 2027",
    "Cast cost $15,200, of which holds are $7,200",
  ]
}

test "a day that's removed from the example leaves a dark day" {
  tab = open_tab("/")
  tab.click("Edit Cannery")
  tab.click("Remove this day")
  expect cost(tab) == "$66,625" and headings(tab)[7] == "1 dark day, Wed Mar 10"
  expect tab.texts(css(".dark-cell")) == ["H", "H", "H", "R", "H", "R", "H", "H"]
  expect tab.texts(css(".by-date td"))[7] == "3.7K"
}

test "a longer working week adds a dark day, through Undo, a reload and a file" {
  tab = open_film(plan_on([4, 9], ["WW"], day_rate: 1000))
  expect (headings(tab)[1], cost(tab)) == ("2 dark days, Fri Mar 5", "$4,000")
  choose(tab, "Title and dates…")
  for step in ["Sat", "Leave every date where it is", "Save"] { tab.click(step) }
  expect (headings(tab)[1], cost(tab)) == ("3 dark days, Fri Mar 5", "$5,000")
  tab.click("Undo")
  expect cost(tab) == "$4,000"
  tab.click("Redo")
  tab.reload()
  expect cost(tab) == "$5,000"

  choose(tab, "Save to a file")
  other = open_tab("/", browser: "other")
  open_text(other, tab.downloads()[0].text())
  expect cost(other) == "$5,000"
}

test "a day outside the week is held only if it's shot, and dark days only between calls" {
  tab = open_film(plan_on([5, 6, 8, 15], ["W.W.", "..WW"], day_rate: 1000))
  expect headings(tab)[3] == "4 dark days, Tue Mar 9"
  expect (row(tab, 0), row(tab, 1)) == ("SW H WF . .", ". . SW H WF")
  expect tab.texts(css(".actor .cost")) == ["$3,000", "$6,000"]
  expect tab.texts(css(".date.after-break")) == ["Mon Mar 8", "Mon Mar 15"]
}

test "the search moves calls to one side of the dark days" {
  tab = open_film(plan_on([1, 2, 5], ["W..", ".WW"], day_rate: 1000))
  expect cost(tab) == "$5,000"
  run_search(tab)
  expect (cost(tab), tab.texts(css("#saving"))[0]) == ("$3,000", "Saves $2,000")
  expect headings(tab)[2..] == ["2 dark days, Wed Mar 3", "0, Fri Mar 5"]
}

test "the price of making room includes dark days" {
  var film = plan_on([1, 2, 5], ["WW."], day_rate: 1000)
  film.days[0].is_pinned = true
  tab = open_film(film)
  tab.click("Unavailable")
  tab.click(cell(0, 1))
  expect tab.has_text(css("#effect"), "Moving them adds $3,000 in holds.")
}

test "a dark day is held even if the actor is unavailable then" {
  var film = plan_on([1, 3], ["WW"], day_rate: 1000)
  film.cast[0].unavailable = [march(2)]
  tab = open_film(film)
  expect (row(tab, 0), cost(tab)) == ("SW H WF", "$3,000")
}

test "a mistyped year shows as a great many dark days" {
  tab = open_film(plan_on([1, 2], ["WW"], day_rate: 1000))
  set_date(tab, "1", "2028-03-02")
  expect (headings(tab)[1], cost(tab)) == ("262 dark days, Tue Mar 2", "$264,000")
}

test "dark days can't be painted, and strokes, arrows and drags pass over them" {
  tab = open_film(plan_on([1, 5, 8], ["..."], day_rate: 1000))
  tab.click(css(".dark-cell"))
  expect tab.is_disabled("Undo")
  tab.drag(cell(0, 0), cell(0, 1))
  expect row(tab, 0) == "SW H WF ."
  tab.press_in(cell(0, 0), "right")
  expect tab.is_focused(cell(0, 1))

  tab.hover("Edit 2")
  tab.pointer_down()
  tab.point_at(css(".dark-strip"), 20, 60)
  tab.point_at(css(".dark-strip"), 10, 60)
  tab.pointer_up()
  expect headings(tab) == ["0, Mon Mar 1", "3 dark days, Tue Mar 2", "2, Fri Mar 5", "1, Mon Mar 8"]
}

test "columns of dark days count toward a full sheet" {
  tab = open_film(Plan {
    ..plan_on(List.filled_by(11, at => 1 + 2 * at), ["W.........W"], day_rate: 1000),
    week: [1, 2, 3, 4, 5, 6, 7],
  })

  tab.set_printing(true)
  expect tab.count(css(".sheet")) == 2
  expect tab.texts(css(".printout .when")).size == 21
  expect tab.texts(css(".printout .code")).join("") == "SW{"H".repeat(19)}WF"
}
