// The rules for putting days on dates. The page only keeps a Schedule, and every new order on the
// same dates goes through `arrange`, so the code that proposes one doesn't have to be trusted.
import json { Json }
import time { Date }
import ./plan { Day, Plan, ids_outlast_reordering }
import ./rules { is_in_sequence }

pub type Schedule { pub readonly plan: Plan }
  // Nobody is scheduled on a date when they're unavailable.
  // allow(slow-guard): A film has dozens of days and actors, and not thousands.
  claim every slot, day in @plan.days {
    every actor in @plan.cast {
      if day.cast.has(actor.id) { not actor.unavailable.has(@plan.dates[slot]) }
    }
  }
  // No day is shot on one of its closed dates.
  claim every slot, day in @plan.days {
    every closure in day.closed {
      @plan.dates[slot] < closure.first or closure.last < @plan.dates[slot]
    }
  }
  // With rest after nights, whatever is shot on the date after a night is a night too.
  claim every slot in 1..@plan.days.size {
    if @plan.rests_after_nights
        and @plan.days[slot - 1].setting is :interior_night | :exterior_night
        and @plan.dates[slot - 1].day_number() + 1 == @plan.dates[slot].day_number() {
      @plan.days[slot].setting is :interior_night | :exterior_night
    }
  }
  // No day that another has to follow is still to come.
  // allow(slow-guard): As above.
  claim every slot, day in @plan.days {
    every later in slot..@plan.days.size { not day.after.has(@plan.days[later].id) }
  }

// What those claims mean for any two days, by their dates and not by their places in the list.
pub proof fn can_be_shot(schedule: Schedule, one: Int, other: Int) {
  require 0 <= one < schedule.plan.days.size and 0 <= other < schedule.plan.days.size

  spec plan = schedule.plan

  // The unit never wraps a night and is called for a day shoot the next morning.
  claim if plan.rests_after_nights
      and plan.dates[one].day_number() + 1 == plan.dates[other].day_number() {
    plan.days[one].setting is :interior_day | :exterior_day
      or plan.days[other].setting is :interior_night | :exterior_night
  }

  // Each link leads to a day that's in the film, on an earlier date.
  claim every id in plan.days[one].after {
    any at, day in plan.days { day.id == id and plan.dates[at] < plan.dates[one] }
  }

  prove every later in 0..plan.dates.size {
    every earlier in 0..later { plan.dates[earlier] < plan.dates[later] }
  }
}

pub Schedule is Json { is_saved = true }

// Returns none if the plan has a clash.
pub fn Schedule.of(take plan: Plan) -> Schedule? {
  claim (result is not none) == has_no_clash(plan)
  claim if result is some(schedule) { identical(schedule.plan, plan) }

  for slot, day in plan.days {
    if not plan.is_cast_free(day, plan.dates[slot]) { return none }
  }

  if not rules.breaches(plan).is_empty() { return none }
  Schedule { plan }
}

pub spec fn has_no_clash(plan: Plan) -> Bool {
  is_in_sequence(plan, plan.days)
    and every slot, day in plan.days { plan.can_shoot(day, plan.dates[slot]) }
}

// An order says, for each slot, which slot its day comes from. This one moves nothing.
pub fn same_order(size: Size) -> List<Int> {
  claim result == range_list(0, size)

  List.filled_by(size, slot => slot)
}

pub spec fn obeys_rules(plan: Plan, order: [Int]) -> Bool {
  suits_dates(plan, order) and is_in_sequence(plan, order.map(source => plan.days[source]))
}

pub spec fn has_no_order(plan: Plan) -> Bool {
  every order: List<Int> { not obeys_rules(plan, order) }
}

// The part of `obeys_rules` that's about one day at a time: its pin, its cast and its closed dates.
pub spec fn suits_dates(plan: Plan, order: [Int]) -> Bool {
  uses_each_once(order, plan.days.size)
    and every slot, source in order { may_take(plan, source, slot) }
}

pub spec fn uses_each_once(order: [Int], size: Int) -> Bool {
  is_permutation(order, range_list(0, size))
}

// Whether the day from the slot `source` may be shot in `slot`.
pub spec fn may_take(plan: Plan, source: Int, slot: Int) -> Bool {
  0 <= source < plan.days.size
    and 0 <= slot < plan.days.size
    and (source == slot or not plan.days[slot].is_pinned)
    and plan.can_shoot(plan.days[source], plan.dates[slot])
}

// Puts the plan's days in a new order, or returns none if that would break a rule.
pub fn arrange(plan: Plan, order: [Int]) -> Schedule? {
  claim never panics
  claim (result is not none) == obeys_rules(plan, order)
  claim if result is some(revised) { is_reordering(plan, revised.plan) }
  claim if result is some(revised) {
    every slot, source in order { identical(revised.plan.days[slot], plan.days[source]) }
  }

  if order.sorted() != plan.slots() { return none }
  for slot, source in order {
    if plan.days[slot].is_pinned and source != slot { return none }
  }

  Schedule.of(reordered(plan, order))
}

// The plan with its days in a new order, whether or not that's allowed.
pub fn reordered(plan: Plan, order: [Int]) -> Plan {
  proved require uses_each_once(order, plan.days.size)
  claim never panics
  claim identical(result, Plan { ..plan, days: result.days })
  claim identical(result.days, order.map(source => plan.days[source]))
  claim is_permutation(result.days, plan.days)

  proof keeps_every_day(plan.days, order)
  days = order.map(source => plan.days[source])
  proof ids_outlast_reordering(plan.days, days)
  Plan { ..plan, days }
}

// Every day is there exactly once with its cast intact, the pinned days are where they were, and
// nothing has changed but the order.
pub spec fn is_reordering(before: Plan, after: Plan) -> Bool {
  is_permutation(after.days, before.days)
    and after.days.size == before.days.size
    and (every slot, day in before.days {
      if day.is_pinned { identical(after.days[slot], day) }
    })
    and identical(after.dates, before.dates)
    and identical(after.cast, before.cast)
    and after.title == before.title
    and after.currency == before.currency
    and after.week == before.week
    and after.rests_after_nights == before.rests_after_nights
}

// The same, where the dates may change too: each pinned day is still on the date that it had.
pub spec fn keeps_days(before: Plan, after: Plan) -> Bool {
  is_permutation(after.days, before.days)
    and (every slot, day in before.days {
      if day.is_pinned { is_shot_on(after, day, before.dates[slot]) }
    })
    and identical(after.cast, before.cast)
    and after.title == before.title
    and after.currency == before.currency
    and after.week == before.week
    and after.rests_after_nights == before.rests_after_nights
}

pub spec fn is_shot_on(plan: Plan, day: Day, date: Date) -> Bool {
  any slot in 0..plan.days.size { identical(plan.days[slot], day) and plan.dates[slot] == date }
}

proof fn keeps_every_day(days: [Day], order: [Int]) {
  require order.sorted() == range_list(0, days.size)
  claim every source in order { 0 <= source < days.size }
  claim is_permutation(order.map(source => days[source]), days)

  slots = range_list(0, days.size)
  permutation_map(order, slots, source => days[source])
}

pub proof fn is_each_once(order: [Int]) {
  require order.all_distinct(day => day) and every day in order { 0 <= day < order.size }
  claim uses_each_once(order, order.size)

  slots = range_list(0, order.size)
  pigeonhole_in_range(order, day => day, 0, order.size)
  prove every day in 0..order.size { order.count_of(day) == 1 and slots.count_of(day) == 1 }
}
