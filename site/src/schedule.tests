import json
import ./helpers { day_names, plan_of, with_closure, with_links, with_nights }

fn arranged(plan: Plan, order: [Int]) -> Text? {
  arrange(plan, order).map(schedule => day_names(schedule.plan))
}

test "a plan is a schedule only if nobody is called when they're unavailable" {
  expect Schedule.of(plan_of(["WU.", "UW."])) is not none
  expect Schedule.of(plan_of(["WU.", "U.!"])) is none
  expect Schedule.of(plan_of([""])) is not none
}

test "an order has to use each day once" {
  plan = plan_of(["W.W"])
  expect arranged(plan, [2, 0, 1]) == "201"
  expect arranged(plan, [0, 0, 1]) is none
  expect arranged(plan, [0, 1]) is none
  expect arranged(plan, [0, 1, 3]) is none
  expect arranged(plan, [-1, 0, 1]) is none
}

test "a pinned day stays where it is" {
  plan = plan_of(["W.W"], pinned: [1])
  expect arranged(plan, [2, 1, 0]) == "210"
  expect arranged(plan, [0, 2, 1]) is none
}

test "unavailability belongs to the date, and doesn't move with the day" {
  expect arranged(plan_of(["WU."]), [1, 0, 2]) is none
  expect arranged(plan_of(["WU."]), [1, 2, 0]) == "120"
  expect arranged(plan_of(["!.."]), [1, 0, 2]) == "102"
}

test "saved text that breaks a rule isn't read as a schedule" {
  saved = json.encode(Schedule.of(plan_of(["WU"])) else panic("it has no clash"))
  expect json.try_decode<Schedule>(saved) is not none
  clashing = saved.replace(`"unavailable":["2027-03-02"]`, `"unavailable":["2027-03-01"]`)
  expect json.try_decode<Schedule>(clashing) is none
  expect json.try_decode<Schedule>(saved.replace("2027-03-01", "2027-03-05")) is none
  expect json.try_decode<Schedule>(saved.replace(`"2027-03-01",`, "")) is none
}

test "saved text that shoots two days on one date isn't read as a schedule" {
  saved = json.encode(Schedule.of(plan_of(["W."])) else panic("it has no clash"))
  expect json.try_decode<Schedule>(saved.replace("2027-03-02", "2027-03-03")) is not none
  expect json.try_decode<Schedule>(saved.replace("2027-03-02", "2027-03-01")) is none
}

test "an order has to keep each rule of order" {
  film = plan_of(["..."])
  expect arranged(with_nights(film, [2]), [1, 0, 2]) == "102"
  expect arranged(with_nights(film, [2]), [0, 2, 1]) is none
  expect arranged(with_closure(film, 0, 2, 2), [1, 2, 0]) == "120"
  expect arranged(with_closure(film, 0, 2, 2), [1, 0, 2]) is none
  expect arranged(with_links(film, [(0, 1)]), [0, 2, 1]) == "021"
  expect arranged(with_links(film, [(0, 1)]), [1, 2, 0]) is none
}

test "saved text that breaks a rule of order isn't read as a schedule" {
  film = plan_of([".."])
  saved = json.encode(Schedule.of(with_closure(with_nights(film, [1]), 0, 2, 9)) else never)
  expect json.try_decode<Schedule>(saved) is not none
  for text in [
    saved.replace("interior_day", "interior_night").replace("exterior_night", "exterior_day"),
    saved.replace(`"first":"2027-03-02"`, `"first":"2027-03-01"`),
    saved.replace(`"after":[]`, `"after":[1]`),
  ] {
    expect json.try_decode<Schedule>(text) is none
  }
}
