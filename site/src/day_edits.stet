// Adding and removing shooting days, and moving them by hand.
import time { Date }
import ./plan { Actor, Day, Plan, has_distinct_days, has_every_linked_day, ids_outlast_reordering }
import ./rules { Breach }
import ./schedule { Schedule, has_no_clash, is_shot_on }

// Why a day can't be moved.
pub type Refusal =
  | pinned(Day)
  | unavailable(actor: Actor, day: Day, date: Date)
  // `plan` is the film as the move would have left it.
  | breach(plan: Plan, breach: Breach)
  // The calendar ends before another working date.
  | no_later_date

pub fn unused_id(plan: Plan) -> Int {
  claim every day in plan.days { day.id != result }

  used = plan.days.map(day => day.id)
  var id = 1
  while used.has(id) { id += 1 }
  id
}

pub fn with_day(plan: Plan, slot: Int, day: Day) -> Plan {
  require 0 <= slot < plan.days.size
  claim identical(result, Plan { ..plan, days: result.days })
  claim identical(result.days, plan.days.with_item_at(slot, day))

  var days = plan.days
  days[slot] = day
  Plan { ..plan, days }
}

// The day's date goes with it, so that every other day stays where it is. So do the links to it.
pub fn without_day(plan: Plan, slot: Int) -> Plan {
  require 0 <= slot < plan.days.size
  claim never panics
  claim is_removal(plan, slot, result)

  id = plan.days[slot].id
  var dates = plan.dates, others = plan.days
  _ = dates.remove(slot)
  _ = others.remove(slot)
  days = others.map(day => Day { ..day, after: day.after.filter(other => other != id) })

  prove every day in days {
    every it in day.after {
      it != id and any other in plan.days { other.id == it }
    }
  }

  Plan { ..plan, dates, days }
}

// Every other day is on its date, and has lost nothing but its link to that one.
pub spec fn is_removal(before: Plan, slot: Int, after: Plan) -> Bool {
  require 0 <= slot < before.days.size

  identical(after, Plan { ..before, dates: after.dates, days: after.days })
    and identical(after.dates, before.dates.without(slot))
    and every at, day in before.days.without(slot) {
      identical(after.days[at], Day {
        ..day,
        after: day.after.filter(id => id != before.days[slot].id),
      })
    }
}

// Adds a day on a date that has none.
pub fn with_new_day(plan: Plan, day: Day, date: Date) -> Plan {
  require not plan.dates.has(date) and not plan.days.any(other => other.id == day.id)
  require day.after.all(id => plan.days.any(other => other.id == id))
  claim never panics
  claim is_permutation(result.days, plan.days + [day])
  claim is_shot_on(result, day, date)
  claim every old_slot, other in plan.days { is_shot_on(result, other, plan.dates[old_slot]) }

  slot = plan.dates.partition_point(other => other < date)
  var dates = plan.dates, days = plan.days
  dates.insert(slot, date)
  days.insert(slot, day)
  Plan { ..plan, dates, days }
}

// Moves a day to another date. If a day is already shot then, the two trade places.
pub fn move_to_date(plan: Plan, slot: Int, date: Date) -> Plan {
  require 0 <= slot < plan.days.size
  claim never panics
  claim if succeeds { schedule.keeps_days(plan, result) }
  claim if succeeds { is_move(plan, slot, date, result) }

  // A new date is refused only for a pin on either of the two days, or a clash after the move.
  spec moves_no_pin = every at, day in plan.days {
    if at == slot or plan.dates[at] == date { not day.is_pinned }
  }

  claim if date == plan.dates[slot] {
    succeeds and identical(result, plan)
  } else {
    succeeds == (moves_no_pin and has_no_clash(with_day_on(plan, slot, date)))
      and (fails or has_no_clash(result))
  }

  if date == plan.dates[slot] { return plan }
  for at, day in plan.days {
    if day.is_pinned and (at == slot or plan.dates[at] == date) { fail Refusal.pinned(day) }
  }

  moved = with_day_on(plan, slot, date)
  check_clashes(moved)
  moved
}

// The day is on its new date, any day that had that date has the old one, and no other has moved.
pub spec fn is_move(before: Plan, slot: Int, date: Date, after: Plan) -> Bool {
  require 0 <= slot < before.days.size

  is_shot_on(after, before.days[slot], date) and every at, other in before.days {
    at == slot
      or is_shot_on(after, other, before.dates[if before.dates[at] == date { slot } else { at }])
  }
}

// The plan after that move, whether or not it's allowed.
fn with_day_on(plan: Plan, slot: Int, date: Date) -> Plan {
  require 0 <= slot < plan.days.size
  claim never panics
  claim identical(result, Plan { ..plan, dates: result.dates, days: result.days })
  claim is_permutation(result.days, plan.days) and is_move(plan, slot, date, result)

  var dates = plan.dates, days = plan.days
  if dates.find(date) is some(other_slot) {
    days.swap(slot, other_slot)
  } else {
    _ = dates.remove(slot)
    new_slot = dates.partition_point(other => other < date)
    dates.insert(new_slot, date)
    day = days.remove(slot)
    days.insert(new_slot, day)
  }

  proof ids_outlast_reordering(plan.days, days)
  Plan { ..plan, dates, days }
}

// This is `schedule.arrange`, with a reason for each refusal.
pub fn reorder(plan: Plan, order: [Int]) -> Schedule {
  proved require schedule.uses_each_once(order, plan.days.size)
  claim never panics
  claim succeeds == schedule.obeys_rules(plan, order)
  claim if succeeds { schedule.is_reordering(plan, result.plan) }
  claim if succeeds {
    every slot, source in order { identical(result.plan.days[slot], plan.days[source]) }
  }

  for slot, day in plan.days {
    if day.is_pinned and order[slot] != slot { fail Refusal.pinned(day) }
  }

  check_clashes(schedule.reordered(plan, order))
  schedule.arrange(plan, order) else never
}

pub fn check_clashes(plan: Plan) {
  claim never panics
  claim succeeds == has_no_clash(plan)

  for slot, day in plan.days {
    date = plan.dates[slot]
    if plan.absentees(day, date).first() is some(actor) {
      fail Refusal.unavailable(actor, day, date)
    }
  }

  if rules.breaches(plan).first() is some(breach) { fail Refusal.breach(plan, breach) }
}

// The order in which a day has been slid to another slot. The unpinned days in between each move
// one place to close the gap, and step over the pinned ones.
pub fn slid_order(plan: Plan, from: Int, to: Int) -> List<Int> {
  require 0 <= from < plan.days.size and 0 <= to < plan.days.size
  claim schedule.uses_each_once(result, plan.days.size)

  // A pin that's passed over never makes the order a refused one.
  claim every slot, day in plan.days {
    if day.is_pinned and slot != from { result[slot] == slot }
  }

  claim if not plan.days[to].is_pinned { result[to] == from }

  var order = schedule.same_order(plan.days.size), at = from
  step = if to > from { 1 } else { -1 }
  for distance in 1..(to - from).abs() + 1 {
    // The day has got as far as `at`, and each pin that it has passed is still in place.
    invariant order.size == plan.days.size and order[at] == from
    invariant every it, day in plan.days {
      if day.is_pinned and it != from { order[it] == it }
    }

    slot = from + step * distance
    if plan.days[slot].is_pinned { continue }
    order.swap(at, slot)
    at = slot
  }

  order
}
