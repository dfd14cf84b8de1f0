// The dates that can be paid for, as the chart's columns. Besides the shooting dates, those are the
// dark days: dates in the working week, between two shooting dates, on which nothing is shot.
import time { Date, DayNumber }
import ./plan { Plan, Week }

// Either the shooting date in `slot`, or all the dark days just before that date.
pub data Column { slot: Int, is_dark: Bool, first: Date, last: Date, days: Int }

pub fn columns_of(plan: Plan) -> List<Column> {
  var columns = List<Column>()
  for slot, date in plan.dates {
    days = dark_days_before(plan, slot)
    if days > 0 {
      (from, to) = (plan.dates[slot - 1].day_number() + 1, date.day_number())
      (first, last) = (first_working(plan.week, from, to), last_working(plan.week, from, to))
      columns.push(Column { slot, is_dark: true, first, last, days })
    }

    columns.push(Column { slot, is_dark: false, first: date, last: date, days: 1 })
  }

  columns
}

// What's written over the column's date.
pub fn Column.title(self, plan: Plan) -> Text {
  if @is_dark { @days.with_noun("dark day", "dark days") } else { plan.days[@slot].name }
}

// How many dark days there are between this slot's date and the shooting date before it.
pub fn dark_days_before(plan: Plan, slot: Int) -> Int {
  require 0 <= slot < plan.dates.size

  if slot == 0 { return 0 }
  (from, to) = (plan.dates[slot - 1].day_number() + 1, plan.dates[slot].day_number())

  // A mistyped year can put centuries between two dates, so whole weeks aren't walked through.
  weeks = (to - from) / 7
  in_whole_weeks = if weeks == 0 { 0 } else { weeks * count_working(plan.week, from, from + 7) }
  in_whole_weeks + count_working(plan.week, from + 7 * weeks, to)
}

// These take dates as day numbers, and go from `from` up to just before `to`.
fn count_working(week: Week, from: Int, to: Int) -> Int {
  var count = 0
  for number in from..to {
    if is_working(week, number) { count += 1 }
  }

  count
}

fn first_working(week: Week, from: Int, to: Int) -> Date {
  for number in from..to {
    if is_working(week, number) { return Date.from_day_number(number) }
  }

  panic("none of these dates is in the working week")
}

fn last_working(week: Week, from: Int, to: Int) -> Date {
  for number in reverse from..to {
    if is_working(week, number) { return Date.from_day_number(number) }
  }

  panic("none of these dates is in the working week")
}

fn is_working(week: Week, number: DayNumber) -> Bool {
  week.has(Date.from_day_number(number).weekday())
}
