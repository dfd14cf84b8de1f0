// Which dates an actor is paid for, and what that comes to.
import time { Date }
import ./columns { Column, dark_days_before }
import ./plan { Actor, Money, Plan, Release }

// What an actor is doing on a shooting date or a dark day. They're `off` before they start and
// after they finish.
pub type Mark = off | work | hold | released

// How many days the gap between two calls lacks for an unpaid release: 0 if it's long enough, and
// none if the actor can't be released at all. The two calls themselves aren't part of the gap.
pub fn days_short(release: Release, dates: [Date], last_call: Int, next_call: Int) -> Int? {
  require 0 <= last_call < next_call < dates.size
  claim (result == 0) == meets_terms(release, dates, last_call, next_call)

  calendar_gap = dates[next_call].day_number() - dates[last_call].day_number() - 1
  match release {
    :not_allowed => none
    :calendar_days(needed) => max(0, needed - calendar_gap)
    :shooting_days(needed) => max(0, needed - (next_call - last_call - 1))
  }
}

spec fn meets_terms(release: Release, dates: [Date], last_call: Int, next_call: Int) -> Bool {
  require 0 <= last_call < next_call < dates.size

  match release {
    :not_allowed => false
    :calendar_days(days) => dates[last_call].day_number() + days < dates[next_call].day_number()
    :shooting_days(days) => last_call + days < next_call
  }
}

// Whether the actor works in both of these slots, and in none between them.
spec fn is_gap(plan: Plan, actor: Actor, last_call: Int, next_call: Int) -> Bool {
  0 <= last_call < next_call < plan.days.size
    and plan.days[last_call].cast.has(actor.id)
    and plan.days[next_call].cast.has(actor.id)
    and every slot in last_call + 1..next_call { not plan.days[slot].cast.has(actor.id) }
}

pub fn mark_at(plan: Plan, actor: Actor, slot: Int) -> Mark {
  require 0 <= slot < plan.days.size
  claim (result == :work) == plan.days[slot].cast.has(actor.id)

  // A gap is released if it meets the actor's terms, and is held if it doesn't.
  claim every last_call in 0..slot {
    every next_call in slot + 1..plan.days.size {
      if is_gap(plan, actor, last_call, next_call) {
        result
          == if meets_terms(actor.release, plan.dates, last_call, next_call) {
            :released
          } else {
            :hold
          }
      }
    }
  }

  // No date between two calls is left out, and the film never pays for a date outside them.
  spec has_started = any earlier in 0..=slot { plan.days[earlier].cast.has(actor.id) }
  spec has_more = any later in slot..plan.days.size { plan.days[later].cast.has(actor.id) }
  claim (result != :off) == (has_started and has_more)

  // An actor who agreed to no release is never let go.
  claim if actor.release == :not_allowed { result != :released }

  if plan.days[slot].calls(actor) { return :work }
  mark_before(plan, actor, slot)
}

// What the actor is doing on any dark days between this slot's date and the shooting date before
// it.
pub fn mark_before(plan: Plan, actor: Actor, slot: Int) -> Mark {
  require 0 <= slot < plan.days.size

  // They're released if their gap meets the actor's terms, and are held if it doesn't.
  claim every last_call in 0..slot {
    every next_call in slot..plan.days.size {
      if is_gap(plan, actor, last_call, next_call) {
        result
          == if meets_terms(actor.release, plan.dates, last_call, next_call) {
            :released
          } else {
            :hold
          }
      }
    }
  }

  // None between two calls is left out, and the film never pays for one outside them.
  spec has_started = any earlier in 0..slot { plan.days[earlier].cast.has(actor.id) }
  spec has_more = any later in slot..plan.days.size { plan.days[later].cast.has(actor.id) }
  claim (result != :off) == (has_started and has_more)
  claim result != :work
  claim if actor.release == :not_allowed { result != :released }

  last_call = call_before(plan, actor, slot) else return :off
  next_call = call_from(plan, actor, slot) else return :off
  if days_short(actor.release, plan.dates, last_call, next_call) == 0 { :released } else { :hold }
}

fn call_before(plan: Plan, actor: Actor, slot: Int) -> Int? {
  require 0 <= slot < plan.days.size

  for earlier in reverse 0..slot {
    if plan.days[earlier].calls(actor) { return earlier }
  }

  none
}

fn call_from(plan: Plan, actor: Actor, slot: Int) -> Int? {
  require 0 <= slot < plan.days.size

  for later in slot..plan.days.size {
    if plan.days[later].calls(actor) { return later }
  }

  none
}

pub fn mark_in(plan: Plan, actor: Actor, column: Column) -> Mark {
  require 0 <= column.slot < plan.days.size

  if column.is_dark {
    mark_before(plan, actor, column.slot)
  } else {
    mark_at(plan, actor, column.slot)
  }
}

// What the actor is paid for one date.
pub fn pay_for(actor: Actor, mark: Mark) -> Money {
  claim 0 <= result <= 1_000_000
  claim if mark is :off | :released { result == 0 }
  claim if mark == :work or (mark == :hold and actor.hold_rate is none) { result == actor.day_rate }
  claim if mark == :hold and actor.hold_rate is some(rate) { result == rate }

  match mark {
    :work => actor.day_rate
    :hold => actor.hold_rate else actor.day_rate
    :off | :released => 0
  }
}

// An actor is owed the sum of their pay for each shooting date and each dark day.
pub spec fn owed_to(plan: Plan, actor: Actor) -> Money {
  range_list(0, plan.days.size).sum(slot => {
    pay_for(actor, mark_at(plan, actor, slot))
      + pay_for(actor, mark_before(plan, actor, slot)) * dark_days_before(plan, slot)
  })
}

pub spec fn owed_to_cast(plan: Plan) -> Money { plan.cast.sum(actor => owed_to(plan, actor)) }

pub fn actor_cost(plan: Plan, actor: Actor) -> Money {
  claim result == owed_to(plan, actor) and result >= 0

  // A film with no dark days pays for its shooting dates alone.
  claim if every slot in 0..plan.days.size { dark_days_before(plan, slot) == 0 } {
    result == range_list(0, plan.days.size).sum(slot => pay_for(actor, mark_at(plan, actor, slot)))
  }

  plan.slots().sum(slot => {
    on_date = pay_for(actor, mark_at(plan, actor, slot))
    dark_days = dark_days_before(plan, slot)
    if dark_days == 0 { return on_date }
    on_date + pay_for(actor, mark_before(plan, actor, slot)) * dark_days
  })
}

pub fn total_cost(plan: Plan) -> Money {
  claim result == owed_to_cast(plan) and result >= 0

  plan.cast.sum(actor => actor_cost(plan, actor))
}

// The rules of order never change what an order costs.
pub proof fn ignores_rules_of_order(one: Plan, other: Plan) {
  require identical(one.cast, other.cast) and one.dates == other.dates and one.week == other.week
  require every slot, day in one.days { day.cast == other.days[slot].cast }
  claim owed_to_cast(one) == owed_to_cast(other)

  prove every actor in one.cast { owed_to(one, actor) == owed_to(other, actor) } by {
    prove every slot in 0..one.days.size {
      mark_before(one, actor, slot) == mark_before(other, actor, slot)
        and mark_at(one, actor, slot) == mark_at(other, actor, slot)
        and dark_days_before(one, slot) == dark_days_before(other, slot)
    } by {
      prove every at in 0..one.days.size {
        one.days[at].calls(actor) == other.days[at].calls(actor)
      }

      prove call_before(one, actor, slot) == call_before(other, actor, slot)
      prove call_from(one, actor, slot) == call_from(other, actor, slot)
    }
  }
}
