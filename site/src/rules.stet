// The rules of order: closed dates, rest after nights, and days that are shot after others.
import ./plan { Day, Plan }

// A place where a plan breaks one of them.
pub type Breach =
  // The day in this slot is on one of its closed dates.
  | closed(slot: Int)
  // This slot has a day shoot, and the one before has a night shoot on the date before.
  | no_rest(slot: Size)
  // The day in `slot` has to be shot after the one in `leader`, and isn't.
  | too_early(slot: Int, leader: Int)

// The slots of the days that are at fault.
pub fn Breach.slots(self) -> List<Int> {
  match self {
    :closed(slot) => [slot]
    :no_rest(slot) => [slot - 1, slot]
    :too_early(slot, leader) => [slot, leader]
  }
}

pub spec fn Breach.is_in(self, plan: Plan) -> Bool {
  match self {
    :closed(slot) => 0 <= slot < plan.days.size and plan.days[slot].is_closed_on(plan.dates[slot])
    :no_rest(slot) =>
      0 < slot < plan.days.size and lacks_rest(plan, plan.days[slot - 1], plan.days[slot], slot)
    :too_early(slot, leader) =>
      0 <= slot <= leader < plan.days.size and plan.days[slot].follows(plan.days[leader])
  }
}

// Every breach, by date.
pub fn breaches(plan: Plan) -> List<Breach> {
  claim never panics
  claim every breach: Breach { result.has(breach) == breach.is_in(plan) }
  claim result.is_empty() == are_kept(plan)

  var found = List<Breach>()
  for slot, day in plan.days {
    invariant every breach: Breach {
      found.has(breach) == (breach.is_in(plan) and breach.slot() < slot)
    }

    if day.is_closed_on(plan.dates[slot]) { found.push(:closed(slot)) }
    if slot > 0 and lacks_rest(plan, plan.days[slot - 1], day, slot) { found.push(:no_rest(slot)) }
    for leader in slot..plan.days.size {
      invariant every breach: Breach {
        is_to_come = breach is :too_early(at, other) and at == slot and other >= leader
        found.has(breach) == (breach.is_in(plan) and breach.slot() <= slot and not is_to_come)
      }

      if day.follows(plan.days[leader]) { found.push(:too_early(slot, leader)) }
    }
  }

  prove every slot in 0..plan.days.size {
    found.has(:closed(slot)) == Breach.closed(slot).is_in(plan)
      and found.has(:no_rest(slot)) == Breach.no_rest(slot).is_in(plan)
      and every leader in slot..plan.days.size {
        found.has(:too_early(slot, leader)) == plan.days[slot].follows(plan.days[leader])
      }
  }

  found
}

spec fn Breach.slot(self) -> Int {
  match self {
    :closed(slot) | :too_early(slot, _) => slot
    :no_rest(slot) => slot
  }
}

pub spec fn are_kept(plan: Plan) -> Bool {
  is_in_sequence(plan, plan.days)
    and every slot, day in plan.days { not day.is_closed_on(plan.dates[slot]) }
}

pub fn has_any(plan: Plan) -> Bool {
  plan.rests_after_nights
    or plan.days.any(day => not (day.closed.is_empty() and day.after.is_empty()))
}

// The slots of the days that the one in this slot has to follow.
pub fn leaders_of(plan: Plan, slot: Int) -> List<Int> {
  require 0 <= slot < plan.days.size
  claim every leader in result { 0 <= leader < plan.days.size }
  claim every other, day in plan.days { result.has(other) == plan.days[slot].follows(day) }

  plan.slots().filter(other => plan.days[slot].follows(plan.days[other]))
}

// Whether only a night may be shot in this slot, if the one before it has a night.
pub fn needs_rest(plan: Plan, slot: Int) -> Bool {
  require 0 <= slot < plan.dates.size

  plan.rests_after_nights
    and slot > 0
    and plan.dates[slot - 1].day_number() + 1 == plan.dates[slot].day_number()
}

// Whether `day` would be too soon in this slot, with `previous` in the one before.
pub fn lacks_rest(plan: Plan, previous: Day, day: Day, slot: Int) -> Bool {
  require 0 <= slot < plan.dates.size

  previous.is_night() and not day.is_night() and needs_rest(plan, slot)
}

// Whether these days, on the plan's first dates, keep the two rules that tie one day to another.
pub spec fn is_in_sequence(plan: Plan, days: [Day]) -> Bool {
  days.size <= plan.dates.size
    and (every slot in 1..days.size { not lacks_rest(plan, days[slot - 1], days[slot], slot) })
    and every slot, day in days {
      every leader in slot..days.size { not day.follows(days[leader]) }
    }
}
