// The rules for putting days on dates. The page only keeps a Schedule, and every change of order
// goes through `arrange`, so the code that proposes an order doesn't have to be trusted.
import json { Json }
import ./plan { Day, Plan }

pub type Schedule { pub readonly plan: Plan }
  // Nobody is scheduled on a date when they're unavailable.
  // allow(slow-guard): A film has dozens of days and actors, and not thousands.
  claim every slot, day in @plan.days {
    every actor in @plan.cast {
      if day.cast.has(actor.id) { not actor.unavailable.has(@plan.dates[slot]) }
    }
  }

pub Schedule is Json

// Returns none if the plan calls someone on a date when they're unavailable.
pub fn Schedule.of(take plan: Plan) -> Schedule? {
  claim (result is not none)
    == every slot, day in plan.days { plan.can_shoot(day, plan.dates[slot]) }
  claim if result is some(schedule) { identical(schedule.plan, plan) }

  for slot, day in plan.days {
    if not plan.can_shoot(day, plan.dates[slot]) { return none }
  }

  Schedule { plan }
}

// An order says, for each slot, which slot its day comes from. This one moves nothing.
pub fn same_order(size: Size) -> List<Int> {
  claim result == range_list(0, size)

  List.filled_by(size, slot => slot)
}

// Whether the order uses each day once, leaves the pinned ones alone and suits the whole cast.
pub fn is_allowed(plan: Plan, order: [Int]) -> Bool {
  // An order is refused only for breaking one of the rules.
  claim result or order.sorted() != range_list(0, plan.days.size) or any slot, source in order {
    (plan.days[slot].is_pinned and source != slot)
      or not plan.can_shoot(plan.days[source], plan.dates[slot])
  }

  if order.sorted() != same_order(plan.days.size) { return false }
  for slot, source in order {
    if plan.days[slot].is_pinned and source != slot { return false }
    if not plan.can_shoot(plan.days[source], plan.dates[slot]) { return false }
  }

  true
}

// Puts the plan's days in a new order, or returns none if that would break a rule.
pub fn arrange(plan: Plan, order: [Int]) -> Schedule? {
  claim (result is not none) == is_allowed(plan, order)
  claim if result is some(revised) { is_reordering(plan, revised.plan) }
  claim if result is some(revised) {
    every slot, source in order { identical(revised.plan.days[slot], plan.days[source]) }
  }

  if not is_allowed(plan, order) { return none }
  proof keeps_every_day(plan.days, order)
  Schedule.of(Plan { ..plan, days: order.map(source => plan.days[source]) })
}

// Every day is there exactly once with its cast intact, the pinned days are where they were, and
// nothing has changed but the order.
pub spec fn is_reordering(before: Plan, after: Plan) -> Bool {
  is_permutation(after.days, before.days)
    and after.days.size == before.days.size
    and (every slot, day in before.days {
      if day.is_pinned { identical(after.days[slot], day) }
    })
    and identical(after.dates, before.dates)
    and identical(after.cast, before.cast)
    and after.title == before.title
    and after.currency == before.currency
}

proof fn keeps_every_day(days: [Day], order: [Int]) {
  require order.sorted() == range_list(0, days.size)
  claim every source in order { 0 <= source < days.size }
  claim is_permutation(order.map(source => days[source]), days)

  slots = range_list(0, days.size)
  permutation_map(order, slots, source => days[source])
}
