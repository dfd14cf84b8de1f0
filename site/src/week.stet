// Lays shooting dates out on the calendar, by the days of the week that the unit works.
import time { Date }
import ./day_edits { Refusal }
import ./plan { Plan, is_rising }
import ./schedule

// Returns none if there's no weekday to shoot on, or the calendar runs out.
pub fn lay_out(start: Date, weekdays: [Int], count: Size) -> List<Date>? {
  claim if result is some(dates) { dates.size == count and is_rising(dates) }
  claim if result is some(dates) {
    every date in dates { start <= date and weekdays.has(date.weekday()) }
  }

  if weekdays.is_empty() { return none }
  var dates = List<Date>(), date = start
  while dates.size < count {
    invariant is_rising(dates) and every earlier in dates { earlier < date }

    if weekdays.has(date.weekday()) { dates.push(date) }
    date = try date.plus_days(1)
  }

  dates
}

// The working date after the film's last.
pub fn next_date(plan: Plan) -> Date? {
  claim never panics
  claim every date: Date { (result == date) == is_next_date(plan, date) }

  last = try plan.dates.last()
  for offset in 1..=7 {
    date = try last.plus_days(offset)
    if plan.week.has(date.weekday()) { return date }
  }

  none
}

// Whether this is the first date in the working week after the film's last.
pub spec fn is_next_date(plan: Plan, date: Date) -> Bool {
  plan.dates.last() is some(last)
    and last < date
    and plan.week.has(date.weekday())
    and every other: Date {
      if last < other < date { not plan.week.has(other.weekday()) }
    }
}

// Puts the days on other dates, in the same order. It fails if that would move a pinned day.
pub fn with_dates(plan: Plan, dates: [Date]) -> Plan {
  require dates.size == plan.dates.size and is_rising(dates)
  claim never panics
  claim succeeds == every slot, day in plan.days {
    if day.is_pinned { dates[slot] == plan.dates[slot] }
  }

  claim if succeeds { schedule.keeps_days(plan, result) }
  claim if succeeds { identical(result.days, plan.days) and result.dates == dates }

  for slot, day in plan.days {
    if day.is_pinned and dates[slot] != plan.dates[slot] { fail Refusal.pinned(day) }
  }

  Plan { ..plan, dates }
}
