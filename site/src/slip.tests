import ./helpers { RuledSketch, SpreadSketch, is_shootable, march, plan_of, plan_on }
import ./helpers { with_closure, with_links, with_nights }

// The days of March that the shoot is on, once it has lost the date in this slot.
fn dates_after(plan: Plan, slot: Int) -> List<Int> {
  without_date(plan, slot).dates.map(date => date.day)
}

test "the shoot keeps its other dates, and gains the next one in its working week" {
  expect dates_after(plan_on([1, 2, 3], ["W.W"]), 0) == [2, 3, 4]
  expect dates_after(plan_on([1, 2, 4], ["W.W"]), 1) == [1, 4, 5]
  expect dates_after(plan_on([3, 4, 5], ["W.W"]), 2) == [3, 4, 8]
  expect dates_after(plan_on([4, 5, 6], ["W.W"]), 0) == [5, 6, 8]
  expect dates_after(Plan { ..plan_on([1], ["W"]), week: [1] }, 0) == [8]
}

test "a pin on the lost date or after it stops the slip, and an earlier one doesn't" {
  plan = plan_of(["W.W"], pinned: [1])
  expect without_date(plan, 0) fails Refusal.pinned(_)
  expect without_date(plan, 1) fails Refusal.pinned(_)
  expect dates_after(plan, 2) == [1, 2, 4]
}

test "absences, closed dates and rest are judged on the new dates, and links still hold" {
  expect without_date(plan_of(["W.WU"]), 1) fails Refusal.unavailable(_, _, _)
  expect dates_after(plan_of(["W.WU"]), 3) == [1, 2, 3, 5]
  expect without_date(with_closure(plan_of(["W.W"]), 2, 4, 4), 0) fails Refusal.breach(
    _,
    :closed(2),
  )
  expect without_date(with_nights(plan_on([4, 5, 8], ["W.W"]), [1]), 0) fails Refusal.breach(
    _,
    :no_rest(2),
  )
  expect dates_after(with_links(plan_of(["W.W"]), [(0, 1), (1, 2)]), 1) == [1, 3, 4]
}

test "a shoot can slip to the calendar's last date, and no further" {
  end = Date.of(9999, 12, 31) else never
  plan = Plan { ..plan_of(["W"]), dates: [end.plus_days(-1) else never] }
  expect without_date(plan, 0).dates == [end]
  expect without_date(without_date(plan, 0), 0) fails Refusal.no_later_date
}

// Gives each day its new date by hand, from the last one back. It's none if that can't be shot.
fn by_hand(plan: Plan, slot: Int) -> Plan? {
  var dates = plan.dates, free = plan.dates.last()?.plus_days(1) else never
  while not plan.week.has(free.weekday()) { free = free.plus_days(1) else never }
  for at in reverse slot..dates.size {
    if plan.days[at].is_pinned { return none }
    free = replace(edit dates[at], free)
  }

  slipped = Plan { ..plan, dates }
  if is_shootable(slipped, List.filled_by(dates.size, at => at)) { slipped } else { none }
}

fn by_button(plan: Plan, slot: Int) -> Plan? {
  without_date(plan, slot) catch _ { return none }
}

test "whatever the week and the dates, a slip is the same as by hand" (film: SpreadSketch) {
  plan = film.plan()
  for slot in 0..plan.days.size { expect by_button(plan, slot) == by_hand(plan, slot) }
}

test "whatever the rules of order, a slip is the same as by hand" (film: RuledSketch) {
  plan = film.plan()
  for slot in 0..plan.days.size { expect by_button(plan, slot) == by_hand(plan, slot) }
}
