// Adding and removing shooting days, and moving them by hand.
import time { Date }
import ./plan { Actor, Day, Plan }
import ./schedule { Schedule, has_no_clash, is_shot_on }

// Why a day can't be moved.
pub type Refusal = pinned(Day) | unavailable(actor: Actor, day: Day, date: Date)

pub fn unused_id(plan: Plan) -> Int {
  claim every day in plan.days { day.id != result }

  used = plan.days.map(day => day.id)
  var id = 1
  while used.has(id) { id += 1 }
  id
}

pub fn with_day(plan: Plan, slot: Int, day: Day) -> Plan {
  require 0 <= slot < plan.days.size
  claim identical(result, Plan { ..plan, days: result.days })
  claim identical(result.days, plan.days.with_item_at(slot, day))

  var days = plan.days
  days[slot] = day
  Plan { ..plan, days }
}

// The day's date goes with it, so that every other day stays where it is.
pub fn without_day(plan: Plan, slot: Int) -> Plan {
  require 0 <= slot < plan.days.size
  claim never panics
  claim identical(result.days, plan.days.without(slot))
  claim identical(result.dates, plan.dates.without(slot))
  claim every at, other in plan.days { at == slot or is_shot_on(result, other, plan.dates[at]) }

  var dates = plan.dates, days = plan.days
  _ = dates.remove(slot)
  _ = days.remove(slot)
  Plan { ..plan, dates, days }
}

// Adds a day on a date that has none.
pub fn with_new_day(plan: Plan, day: Day, date: Date) -> Plan {
  require not plan.dates.has(date) and not plan.days.any(other => other.id == day.id)
  claim never panics
  claim is_permutation(result.days, plan.days + [day])
  claim is_shot_on(result, day, date)
  claim every old_slot, other in plan.days { is_shot_on(result, other, plan.dates[old_slot]) }

  slot = plan.dates.partition_point(other => other < date)
  var dates = plan.dates, days = plan.days
  dates.insert(slot, date)
  days.insert(slot, day)
  Plan { ..plan, dates, days }
}

// Moves a day to another date. If a day is already shot then, the two trade places.
pub fn move_to_date(plan: Plan, slot: Int, date: Date) -> Plan {
  require 0 <= slot < plan.days.size
  claim never panics
  claim if succeeds { schedule.keeps_days(plan, result) }
  claim if succeeds { is_move(plan, slot, date, result) }

  // In a plan with no clash, it's refused only for a pin or an absence, on either of the two days.
  claim if has_no_clash(plan) {
    succeeds
      == (may_go(plan, slot, date) and every other in 0..plan.days.size {
        if plan.dates[other] == date { may_go(plan, other, plan.dates[slot]) }
      })
  }

  if plan.dates.find(date) is some(other_slot) { return trade_dates(plan, slot, other_slot) }
  move_to_empty_date(plan, slot, date)
}

// The day is on its new date, any day that had that date has the old one, and no other has moved.
pub spec fn is_move(before: Plan, slot: Int, date: Date, after: Plan) -> Bool {
  require 0 <= slot < before.days.size

  is_shot_on(after, before.days[slot], date) and every at, other in before.days {
    at == slot
      or is_shot_on(after, other, before.dates[if before.dates[at] == date { slot } else { at }])
  }
}

spec fn may_go(plan: Plan, slot: Int, date: Date) -> Bool {
  require 0 <= slot < plan.days.size

  (date == plan.dates[slot] or not plan.days[slot].is_pinned)
    and plan.can_shoot(plan.days[slot], date)
}

fn trade_dates(plan: Plan, slot: Int, other_slot: Int) -> Plan {
  require 0 <= slot < plan.days.size and 0 <= other_slot < plan.days.size
  claim if succeeds { schedule.keeps_days(plan, result) }
  claim if succeeds { is_move(plan, slot, plan.dates[other_slot], result) }
  claim if has_no_clash(plan) {
    succeeds
      == (may_go(plan, slot, plan.dates[other_slot]) and may_go(plan, other_slot, plan.dates[slot]))
  }

  var order = schedule.same_order(plan.days.size)
  order.swap(slot, other_slot)
  traded = reorder(plan, order).plan
  prove every at in 0..plan.days.size {
    (plan.dates[at] == plan.dates[other_slot]) == (at == other_slot)
  }

  prove every at in 0..plan.days.size { is_shot_on(traded, plan.days[order[at]], plan.dates[at]) }
  traded
}

fn move_to_empty_date(plan: Plan, slot: Int, date: Date) -> Plan {
  require 0 <= slot < plan.days.size and not plan.dates.has(date)
  claim succeeds == may_go(plan, slot, date)
  claim if succeeds { schedule.keeps_days(plan, result) }
  claim if succeeds { is_move(plan, slot, date, result) }

  day = plan.days[slot]
  if day.is_pinned { fail Refusal.pinned(day) }
  check_cast(plan, day, date)
  others = without_day(plan, slot)
  moved = with_new_day(others, day, date)
  prove is_permutation(moved.days, plan.days)
  moved
}

// This is `schedule.arrange`, with a reason for each refusal.
pub fn reorder(plan: Plan, order: [Int]) -> Schedule {
  proved require schedule.uses_each_once(order, plan.days.size)
  claim never panics
  claim succeeds == schedule.obeys_rules(plan, order)
  claim if succeeds { schedule.is_reordering(plan, result.plan) }
  claim if succeeds {
    every slot, source in order { identical(result.plan.days[slot], plan.days[source]) }
  }

  for slot, day in plan.days {
    if day.is_pinned and order[slot] != slot { fail Refusal.pinned(day) }
  }

  for slot, source in order { check_cast(plan, plan.days[source], plan.dates[slot]) }
  schedule.arrange(plan, order) else never
}

fn check_cast(plan: Plan, day: Day, date: Date) {
  claim succeeds == plan.can_shoot(day, date)

  if plan.absentees(day, date).first() is some(actor) { fail Refusal.unavailable(actor, day, date) }
}

// The order in which a day has been slid to another slot. The unpinned days in between each move
// one place to close the gap, and step over the pinned ones.
pub fn slid_order(plan: Plan, from: Int, to: Int) -> List<Int> {
  require 0 <= from < plan.days.size and 0 <= to < plan.days.size
  claim schedule.uses_each_once(result, plan.days.size)

  // A pin that's passed over never makes the order a refused one.
  claim every slot, day in plan.days {
    if day.is_pinned and slot != from { result[slot] == slot }
  }

  claim if not plan.days[to].is_pinned { result[to] == from }

  var order = schedule.same_order(plan.days.size), at = from
  step = if to > from { 1 } else { -1 }
  for distance in 1..(to - from).abs() + 1 {
    // The day has got as far as `at`, and each pin that it has passed is still in place.
    invariant order.size == plan.days.size and order[at] == from
    invariant every it, day in plan.days {
      if day.is_pinned and it != from { order[it] == it }
    }

    slot = from + step * distance
    if plan.days[slot].is_pinned { continue }
    order.swap(at, slot)
    at = slot
  }

  order
}
