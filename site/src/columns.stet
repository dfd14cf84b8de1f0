// The dates that can be paid for, as the chart's columns. Besides the shooting dates, those are the
// dark days: dates in the working week, between two shooting dates, on which nothing is shot.
import time { Date, DayNumber }
import ./plan { Plan, Week }

part proofs/columns

// Either the shooting date in `slot`, or all the dark days just before that date.
pub data Column { slot: Int, is_dark: Bool, first: Date, last: Date, days: Int }

// Each shooting date has a column, in order, after one for its dark days if it has any.
pub spec fn are_columns_of(plan: Plan, columns: [Column]) -> Bool {
  is_start_of(plan, columns) and slot_after(columns, columns.size) == plan.dates.size
}

spec fn is_start_of(plan: Plan, columns: [Column]) -> Bool {
  every at, column in columns {
    is_column_of(plan, column)
      and column.slot == slot_after(columns, at)
      and column.is_dark == (dark_days_before(plan, column.slot) > 0 and not ends_dark(columns, at))
  }
}

// The first slot whose date isn't among the first `count` columns.
pub spec fn slot_after(columns: [Column], count: Int) -> Int {
  require 0 <= count <= columns.size

  if count == 0 {
    0
  } else {
    columns[count - 1].slot + if ends_dark(columns, count) { 0 } else { 1 }
  }
}

pub spec fn ends_dark(columns: [Column], count: Int) -> Bool {
  require 0 <= count <= columns.size

  count > 0 and columns[count - 1].is_dark
}

spec fn is_column_of(plan: Plan, column: Column) -> Bool {
  0 <= column.slot < plan.dates.size
    and if column.is_dark {
      column.days == dark_days_before(plan, column.slot)
    } else {
      column.days == 1 and column.first == plan.dates[column.slot] and column.last == column.first
    }
}

pub fn columns_of(plan: Plan) -> List<Column> {
  claim never panics
  claim are_columns_of(plan, result)

  var columns = List<Column>()
  for slot, date in plan.dates {
    invariant is_start_of(plan, columns) and slot_after(columns, columns.size) == slot
    invariant not ends_dark(columns, columns.size)

    days = dark_days_before(plan, slot)
    if days > 0 {
      (from, to) = (plan.dates[slot - 1].day_number() + 1, date.day_number())
      (first, last) = (first_working(plan.week, from, to), last_working(plan.week, from, to))
      columns.push(Column { slot, is_dark: true, first, last, days })
    }

    columns.push(Column { slot, is_dark: false, first: date, last: date, days: 1 })
  }

  columns
}

// What's written over the column's date.
pub fn Column.title(self, plan: Plan) -> Text {
  if @is_dark { @days.with_noun("dark day", "dark days") } else { plan.days[@slot].name }
}

// How many dark days there are between this slot's date and the shooting date before it.
pub fn dark_days_before(plan: Plan, slot: Int) -> Int {
  require 0 <= slot < plan.dates.size
  claim 0 <= result <= 3_652_425  // That's every date there is.
  claim result
    == if slot == 0 {
      0
    } else {
      working_days(plan.week, plan.dates[slot - 1].day_number() + 1, plan.dates[slot].day_number())
    }

  if slot == 0 { return 0 }
  (from, to) = (plan.dates[slot - 1].day_number() + 1, plan.dates[slot].day_number())

  // A mistyped year can put centuries between two dates, so whole weeks aren't walked through.
  weeks = (to - from) / 7
  proof weeks_are_alike(plan.week, from, weeks)
  in_whole_weeks = if weeks == 0 { 0 } else { weeks * count_working(plan.week, from, from + 7) }
  in_whole_weeks + count_working(plan.week, from + 7 * weeks, to)
}

// These take dates as day numbers, and go from `from` up to just before `to`.
pub spec fn working_days(week: Week, from: Int, to: Int) -> Int {
  range_list(from, to).count(
    number => DayNumber.of(number) is some(it) and week.has(Date.from_day_number(it).weekday())
  )
}

fn count_working(week: Week, from: Int, to: Int) -> Int {
  claim result == working_days(week, from, to)

  var count = 0
  for number in from..to {
    if is_working(week, number) { count += 1 }
  }

  count
}

fn first_working(week: Week, from: Int, to: Int) -> Date {
  proved require working_days(week, from, to) > 0

  for number in from..to {
    invariant working_days(week, from, number) == 0

    if is_working(week, number) { return Date.from_day_number(number) }
  }

  panic("none of these dates is in the working week")
}

fn last_working(week: Week, from: Int, to: Int) -> Date {
  proved require working_days(week, from, to) > 0

  for number in reverse from..to {
    if is_working(week, number) { return Date.from_day_number(number) }
  }

  panic("none of these dates is in the working week")
}

fn is_working(week: Week, number: DayNumber) -> Bool {
  week.has(Date.from_day_number(number).weekday())
}
