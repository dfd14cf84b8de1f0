import test_tabs { css, open_tab }
import ./acting { open_text }
import ./helpers { march, plan_on }
import ./reading { cost, headings, ticked_week }
import ./schedule { Schedule }

// A file as the page wrote it before films kept their week. Ann works on each of these dates.
fn older_file(dates: [Int]) -> Text {
  listed = dates.map(day => "\"2027-03-{day.zero_pad(2)}\"").join(",")
  day = `{"name":"Set","setting":"interior_day","cast":[1],"is_pinned":false}`
  ann = `{"id":1,"name":"Ann","day_rate":1000.00,"release":"not_allowed","unavailable":[]}`
  `{"title":"Old","currency":"usd","cast":[CAST],"dates":[DATES],"days":[DAYS]}`
    .replace("CAST", ann)
    .replace("DATES", listed)
    .replace("DAYS", dates.map(_ => day).join(","))
}

fn older_week(dates: [Int]) -> List<Int> { json.decode<Plan>(older_file(dates)).week }

test "an older film takes the weekdays that it shoots on, and a short one the usual ones too" {
  expect older_week([2, 4, 11]) == [2, 4]
  expect older_week([6, 13]) == [6]
  expect older_week([6, 12]) == [1, 2, 3, 4, 5, 6]
  expect older_week([]) == [1, 2, 3, 4, 5]
}

test "a film that has a week is read back with that one, and is refused if it's no week" {
  text = json.encode(Plan { ..plan_on([2, 4, 11], ["WWW"]), week: [1, 7] })
  expect json.decode<Plan>(text).week == [1, 7]
  for other in ["[]", "[0,1]", "[1,8]"] {
    expect json.try_decode<Plan>(text.replace("[1,7]", other)) is none
  }
}

test "an older file opens with the week that it had" with test_tabs {
  tab = open_tab("/")
  open_text(tab, older_file([2, 4, 11]))
  expect ticked_week(tab) == "Tue Thu"
  expect (headings(tab)[2], cost(tab)) == ("1 dark day, Tue Mar 9", "$4,000")
}

test "an older stored film keeps its week, even once a day has moved off it" with test_tabs {
  for is_earliest in [true, false] {
    tab = open_tab("/", browser: "{is_earliest}")
    stored = "\{\"plan\":{older_file([2, 4, 11])}}"
    tab.store(if is_earliest { :local } else { :unsent }, "film", stored)
    tab.reload()
    tab.click(css("#slot-0 .label"))
    tab.type("Date", "2027-03-01")
    tab.click("Save")
    tab.reload()
    expect tab.texts(css(".date"))[0] == "Mon Mar 1" and ticked_week(tab) == "Tue Thu"
  }
}

// A film as the page stored it before its days had ids.
const stored_without_ids =
  `{"plan":{"stet_version":2,"title":"Old","currency":"eur","week":[1,3],"cast":[],`
    + `"dates":["2027-03-01","2027-03-03"],"days":[`
    + `{"name":"Kitchen","setting":"exterior_night","cast":[7],"is_pinned":true},`
    + `{"name":"Kitchen","setting":"interior_day","cast":[],"is_pinned":false}]}}`

test "an older film's days each get an id and keep all that they had, and it has no rules of order" {
  expect json.decode<Schedule>(stored_without_ids).plan == Plan {
    title: "Old",
    currency: :eur,
    week: [1, 3],
    cast: [],
    dates: [march(1), march(3)],
    days: [
      Day { id: 1, name: "Kitchen", setting: :exterior_night, cast: [7], is_pinned: true },
      Day { id: 2, name: "Kitchen" },
    ],
  }
}

test "a film is refused if two of its days have one id" {
  text = json.encode(plan_on([1, 2], [".."]))
  expect json.try_decode<Plan>(text.replace(`"id":1`, `"id":5`)) is not none
  expect json.try_decode<Plan>(text.replace(`"id":1`, `"id":0`)) is none
}

test "a film's rules are read back, unless a range runs backward or a link leads nowhere" {
  var film = Plan { ..plan_on([1, 2], [".."]), rests_after_nights: true }
  film.days[1].closed = [Closure { first: march(8), last: march(9) }]
  film.days[1].after = [0]
  text = json.encode(film)
  expect json.decode<Plan>(text) == film
  expect json.try_decode<Plan>(text.replace("03-09", "03-08")) is not none
  expect json.try_decode<Plan>(text.replace("03-09", "03-07")) is none
  expect json.try_decode<Plan>(text.replace(`"after":[0]`, `"after":[2]`)) is none
}
