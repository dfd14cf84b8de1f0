import random
import test_tabs { BrowserTab, css, open_tab, wait }
import ./acting { cell, choose, open_film, save_unheard, stored_text }
import ./helpers { march, named_film, with_closure, with_nights }
import ./plan { Plan }
import ./reading { cost, csv_lines, headings, row }

with test_tabs

// Ann is in Park and Bank, and Bo is in Shop.
fn park_shop_bank(dates: [Int]) -> Plan {
  named_film(["Park", "Shop", "Bank"], dates, rows: ["W.W", ".W."], cast: ["Ann", "Bo"])
}

fn lose(tab: BrowserTab, name: Str) {
  tab.click("Edit {name}")
  tab.click("Lose this date")
}

fn has_notice(tab: BrowserTab, lost: Str, last: Str, effect: Str) -> Bool {
  tab.is_visible("{lost} is lost, so the shoot now ends on {last}. The cast's cost {effect}.")
}

test "losing a date drops what's typed, and is one step that's kept through a reload" {
  tab = open_film(park_shop_bank([1, 2, 3]))
  tab.click("Edit Shop")
  tab.type("Name", "Store")
  tab.type("Date", "2027-03-10")
  tab.click("Lose this date")
  slipped: List<Text> = [
    "Park, Mon Mar 1",
    "1 dark day, Tue Mar 2",
    "Shop, Wed Mar 3",
    "Bank, Thu Mar 4",
  ]
  expect (headings(tab), row(tab, 0), cost(tab)) == (slipped, "SW H H WF", "$5,000")
  expect has_notice(tab, "Tue Mar 2", "Thu Mar 4", "rose by $1,000") and not tab.is_visible("Save")

  tab.click("Undo")
  expect headings(tab) == ["Park, Mon Mar 1", "Shop, Tue Mar 2", "Bank, Wed Mar 3"]
  expect cost(tab) == "$4,000" and tab.is_disabled("Undo")
  tab.click("Redo")
  tab.reload()
  expect (headings(tab), cost(tab)) == (slipped, "$5,000")
}

test "losing the first date leaves no dark day, and a new day has no date to lose" {
  tab = open_film(park_shop_bank([1, 2, 3]))
  lose(tab, "Park")
  expect headings(tab) == ["Park, Tue Mar 2", "Shop, Wed Mar 3", "Bank, Thu Mar 4"]
  expect has_notice(tab, "Mon Mar 1", "Thu Mar 4", "is the same")
  tab.click("Add day")
  expect tab.is_visible("Save") and not tab.is_visible("Lose this date")
}

test "losing the last date moves one day, to the next date in the working week" {
  film = park_shop_bank([3, 4, 5])
  for (plan, last) in [
    (film, "Mon Mar 8"),
    (Plan { ..film, week: [1, 2, 3, 4, 5, 6] }, "Sat Mar 6"),
  ] {
    tab = open_film(plan)
    expect cost(tab) == "$4,000"
    lose(tab, "Bank")
    expect headings(tab)
      == ["Park, Wed Mar 3", "Shop, Thu Mar 4", "1 dark day, Fri Mar 5", "Bank, {last}"]
    expect cost(tab) == "$5,000" and has_notice(tab, "Fri Mar 5", last, "rose by $1,000")
    tab.close()
  }
}

test "a dark day that the shoot had stays dark" {
  tab = open_film(park_shop_bank([1, 2, 4]))
  expect cost(tab) == "$5,000"
  lose(tab, "Shop")
  expect headings(tab)
    == ["Park, Mon Mar 1", "2 dark days, Tue Mar 2", "Shop, Thu Mar 4", "Bank, Fri Mar 5"]
  expect cost(tab) == "$6,000"
}

test "a lost date counts toward a release in calendar days, but not one in shooting days" {
  var film = park_shop_bank([1, 2, 3])
  film.cast[0].release = :calendar_days(2)
  tab = open_film(film)
  expect cost(tab) == "$4,000"
  lose(tab, "Shop")
  expect (row(tab, 0), cost(tab)) == ("SWD R R PWF", "$3,000")
  expect has_notice(tab, "Tue Mar 2", "Thu Mar 4", "fell by $1,000")
  tab.close()

  film.cast[0].release = :shooting_days(2)
  other = open_film(film)
  lose(other, "Shop")
  expect has_notice(other, "Tue Mar 2", "Thu Mar 4", "rose by $1,000")
}

test "a lost date outside the working week isn't paid" {
  tab = open_film(park_shop_bank([5, 6, 8]))
  expect cost(tab) == "$4,000"
  lose(tab, "Shop")
  expect headings(tab) == ["Park, Fri Mar 5", "Shop, Mon Mar 8", "Bank, Tue Mar 9"]
  expect cost(tab) == "$4,000" and has_notice(tab, "Sat Mar 6", "Tue Mar 9", "is the same")
}

test "the example slips on the page, in the CSV and on paper" {
  tab = open_tab("/")
  lose(tab, "Inquest")
  expect headings(tab)[15..] == [
    "1 dark day, Mon Mar 22",
    "Inquest, Tue Mar 23",
    "Bus stop, Wed Mar 24",
    "Low tide, Thu Mar 25",
  ]
  expect cost(tab) == "$73,050" and has_notice(tab, "Mon Mar 22", "Thu Mar 25", "rose by $3,125")

  choose(tab, "Export the chart as CSV")
  expect csv_lines(tab)[0].contains(",2027-03-19,2027-03-22,2027-03-23,2027-03-24,2027-03-25,Work,")
  expect csv_lines(tab)[1].ends_with(",Chapel,1 dark day,Inquest,Bus stop,Low tide,,,,")
  tab.set_printing(true)
  expect tab.texts(css(".printout .day"))[15..] == ["1 dark day", "Inquest", "Bus stop", "Low tide"]
  expect tab.texts(css(".printout .when"))[15..]
    == ["Mon Mar 22", "Tue Mar 23", "Wed Mar 24", "Thu Mar 25"]
}

// Expects that losing Park's date is refused for this reason, and that nothing changes.
fn expect_refused(film: Plan, reason: Str) {
  tab = open_film(film)
  before = tab.stored(:unsent, "film")
  tab.click("Edit Park")
  tab.type("Name", "Garden")
  tab.click("Lose this date")
  expect tab.is_visible("The shoot can't slip. {reason}") and tab.value("Name") == "Garden"
  tab.click("Cancel")
  expect tab.stored(:unsent, "film") == before and tab.is_disabled("Undo")
  expect not tab.screen().contains("is lost") and not tab.is_visible("Move the days")
}

test "a pin stops the slip" {
  var film = park_shop_bank([1, 2, 3])
  film.days[1].is_pinned = true
  expect_refused(film, "“Shop” is pinned to its date.")
}

test "someone who's unavailable stops the slip, though another order would suit them" {
  var film = park_shop_bank([1, 2, 3])
  film.cast[0].unavailable = [march(4)]
  expect_refused(film, "That would put “Bank” on Thu Mar 4, when Ann is unavailable.")
}

test "a closed date stops the slip" {
  expect_refused(
    with_closure(park_shop_bank([1, 2, 3]), 1, 3, 3),
    "That would put “Shop” on Wed Mar 3, which is one of its closed dates.",
  )
}

test "a night that would lose its rest stops the slip" {
  expect_refused(
    with_nights(park_shop_bank([4, 5, 8]), [1]),
    "That would put the day shoot “Bank” on Tue Mar 9, with no rest after the night shoot “Shop” on Mon Mar 8.",
  )
}

test "a second loss is priced by itself, and a new first date forgets both" {
  tab = open_film(park_shop_bank([1, 2, 3]))
  lose(tab, "Shop")
  lose(tab, "Shop")
  expect cost(tab) == "$6,000" and has_notice(tab, "Wed Mar 3", "Fri Mar 5", "rose by $1,000")
  choose(tab, "Title and dates…")
  tab.type("First date", "2027-03-02")
  tab.click("Save")
  expect headings(tab) == ["Park, Tue Mar 2", "Shop, Wed Mar 3", "Bank, Thu Mar 4"]
}

test "the notice counts a rate that another tab changed while the form was open" {
  tab = open_film(park_shop_bank([1, 2, 3]))
  other = open_tab("/")
  tab.click("Edit Shop")
  other.click("Edit Ann")
  other.type("Day rate", "250.50")
  other.click("Save")
  tab.click("Lose this date")
  expect has_notice(tab, "Tue Mar 2", "Thu Mar 4", "rose by $250.50")
  expect cost(other) == "$2,002"
}

test "there's no notice of a slip that's dropped for another tab's save" {
  tab = open_film(park_shop_bank([1, 2, 3]))
  tab.click("Edit Shop")
  unheard = park_shop_bank([1, 2, 5])
  save_unheard(tab, unheard)
  tab.click("Lose this date")
  expect tab.is_visible("Another tab had changed the film. It's up to date now, so try that again.")
  expect not tab.screen().contains("is lost")
  expect tab.stored(:unsent, "film") == stored_text(unheard)
}

test "a lost date gets its notice even when the browser can't save" {
  tab = open_film(park_shop_bank([1, 2, 3]))
  tab.set_storage_full(true)
  lose(tab, "Shop")
  expect cost(tab) == "$5,000" and has_notice(tab, "Tue Mar 2", "Thu Mar 4", "rose by $1,000")
  expect tab.is_visible(css("#unsaved"))
}

fn notices(tab: BrowserTab) -> List<Text> {
  tab.screen().lines().filter(line => line.contains("is lost")).map(line => "{line}")
}

test "only the latest loss has a notice, which Undo takes away and Redo doesn't bring back" {
  tab = open_tab("/")
  lose(tab, "Inquest")
  lose(tab, "Low tide")
  expect cost(tab) == "$74,750" and has_notice(tab, "Thu Mar 25", "Fri Mar 26", "rose by $1,700")
  expect notices(tab).size == 1
  tab.click("Undo")
  expect (cost(tab), notices(tab)) == ("$73,050", [])
  tab.click("Redo")
  expect (cost(tab), notices(tab)) == ("$74,750", [])
}

type Step = lose | undo | redo | paint | pin | save_unchanged | edit_elsewhere | lose_elsewhere

fn take_step(tab: BrowserTab, other: BrowserTab, step: Step) {
  match step {
    :lose => lose(tab, "Shop")
    :undo => tab.press("ctrl+z")
    :redo => tab.press("ctrl+shift+z")
    :paint => tab.click(cell(1, 0))
    :pin => tab.click("Pin Park")
    :save_unchanged => for label in ["Edit Ann", "Save"] { tab.click(label) }
    :edit_elsewhere => other.click(cell(1, 2))
    :lose_elsewhere => lose(other, "Bank")
  }
}

test "whatever is done, a notice shows just while its loss is the film's latest change" {
  set_time_limit(2m)
  first = each(Step.all)
  var rng = random.new(Int(first)), expected = 0
  tab = open_film(park_shop_bank([1, 2, 3]))
  other = open_tab("/")
  for step in [Step.lose, first][..] + List.filled_by(6, _ => Step.all[rng.below(Step.all.size)]) {
    before = tab.stored(:unsent, "film")
    take_step(tab, other, step)
    if tab.stored(:unsent, "film") != before {
      expected = if step == :lose { 1 } else { 0 }
    }

    expect (step, notices(tab).size) == (step, expected)
  }
}

test "left alone, a notice stays for 20 seconds, with nothing to press but its ×" {
  tab = open_film(park_shop_bank([1, 2, 3]))
  lose(tab, "Shop")
  expect tab.texts(css("[data-kind=info] button")) == ["×"]
  tab.hover(css("h1"))
  wait(19s)
  expect notices(tab).size == 1
  wait(2s)
  expect notices(tab) == []
}
