// Losing a date, as to the weather, so that the rest of the shoot slips.
import time { Date }
import ./day_edits { Refusal }
import ./pay
import ./plan { Money, Plan }
import ./schedule { has_no_clash }
import ./week

// Gives up the date in this slot. Fails with a day_edits.Refusal.
pub fn without_date(plan: Plan, slot: Int) -> Plan {
  require 0 <= slot < plan.days.size
  claim never panics
  claim if succeeds { is_slip(plan, slot, result) and has_no_clash(result) }

  // Nothing is shot on the lost date, and no day is lost with it.
  claim if succeeds {
    not result.dates.has(plan.dates[slot]) and identical(result.days, plan.days)
  }

  // What's been shot stays where it is, and nobody is called any sooner than they were told.
  claim if succeeds {
    every at, date in plan.dates {
      if date < plan.dates[slot] { result.dates[at] == date } else { result.dates[at] > date }
    }
  }

  // It's refused only for a pin on a day that would move, a clash, or the end of the calendar.
  spec moves_no_pin = every at in slot..plan.days.size { not plan.days[at].is_pinned }
  claim every slipped: Plan {
    if is_slip(plan, slot, slipped) { succeeds == (moves_no_pin and has_no_clash(slipped)) }
  }

  var dates = plan.dates
  _ = dates.remove(slot)
  dates.push(week.next_date(plan) else fail Refusal.no_later_date)
  slipped = week.with_dates(plan, dates)
  day_edits.check_clashes(slipped)
  slipped
}

// The shoot keeps its other dates and gains the next working one. Nothing else changes, so the days
// are in the order that they had.
pub spec fn is_slip(before: Plan, slot: Int, after: Plan) -> Bool {
  require 0 <= slot < before.days.size

  after.dates.size == before.dates.size
    and identical(after, Plan { ..before, dates: after.dates })
    and after.dates.last() is some(gained)
    and week.is_next_date(before, gained)
    and after.dates == before.dates.without(slot) + [gained]
}

// What to tell the producer. `rise` is negative if the cast's cost fell.
pub data Notice { lost: Date, last: Date, rise: Money }

pub fn Notice.of(before: Plan, slot: Int, after: Plan) -> Notice {
  require 0 <= slot < before.dates.size and not after.dates.is_empty()
  claim result.is_true(before, slot, after)

  Notice {
    lost: before.dates[slot],
    last: after.dates[after.dates.size - 1],
    rise: pay.total_cost(after) - pay.total_cost(before),
  }
}

pub spec fn Notice.is_true(self, before: Plan, slot: Int, after: Plan) -> Bool {
  before.dates.get(slot) == @lost
    and after.dates.last() == @last
    and pay.owed_to_cast(before) + @rise == pay.owed_to_cast(after)
}
