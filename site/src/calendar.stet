// Adding and removing shooting days, and moving them by hand.
import time { Date }
import ./plan { Actor, Day, Plan }
import ./schedule { Schedule }

// Why a day can't be moved.
pub type Refusal = pinned(Day) | unavailable(actor: Actor, day: Day, date: Date)

pub fn with_day(plan: Plan, slot: Int, day: Day) -> Plan {
  var days = plan.days
  days[slot] = day
  Plan { ..plan, days }
}

// The day's date goes with it, so that every other day stays where it is.
pub fn without_day(plan: Plan, slot: Int) -> Plan {
  var dates = plan.dates, days = plan.days
  _ = dates.remove(slot)
  _ = days.remove(slot)
  Plan { ..plan, dates, days }
}

// Adds a day on a date that has none.
pub fn with_new_day(plan: Plan, day: Day, date: Date) -> Plan {
  require not plan.dates.has(date)

  slot = plan.dates.partition_point(other => other < date)
  var dates = plan.dates, days = plan.days
  dates.insert(slot, date)
  days.insert(slot, day)
  Plan { ..plan, dates, days }
}

// Moves a day to another date. If a day is already shot then, the two trade places.
pub fn move_to_date(plan: Plan, slot: Int, date: Date) -> Plan {
  if plan.dates.find(date) is some(other_slot) {
    var order = schedule.same_order(plan.days.size)
    order.swap(slot, other_slot)
    return reorder(plan, order).plan
  }

  check_move(plan, plan.days[slot], date)
  with_new_day(without_day(plan, slot), plan.days[slot], date)
}

// This is `schedule.arrange`, with a reason for each refusal. The order has to use each day once.
pub fn reorder(plan: Plan, order: [Int]) -> Schedule {
  for slot, source in order {
    if source != slot { check_move(plan, plan.days[source], plan.dates[slot]) }
  }

  schedule.arrange(plan, order) else panic("each day that moves has been checked")
}

fn check_move(plan: Plan, day: Day, date: Date) {
  if day.is_pinned { fail Refusal.pinned(day) }
  if plan.absentees(day, date).first() is some(actor) { fail Refusal.unavailable(actor, day, date) }
}

// The order in which a day has been slid to another slot. The unpinned days in between each move
// one place to close the gap, and step over the pinned ones.
pub fn slid_order(plan: Plan, from: Int, to: Int) -> List<Int> {
  var order = schedule.same_order(plan.days.size), at = from
  step = if to > from { 1 } else { -1 }
  for distance in 1..=(to - from).abs() {
    slot = from + step * distance
    if plan.days[slot].is_pinned { continue }
    order.swap(at, slot)
    at = slot
  }

  order
}
