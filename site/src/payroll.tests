// Goes through the calendar a date at a time to find what's owed, to judge the page's figures by.
// It's written from the rules in README.md, and shares no code with pay.stet or week.stet.
import time { Date }
import ./chart { Chart }
import ./helpers { SpreadSketch, every_order }
import ./pay
import ./plan { Actor, Money, Plan }
import ./revision { Revision }
import ./scoring { Scorer }
import ./slip { Notice, without_date }
import ./spreadsheet
import ./waits

// The dates that an actor is paid to work, paid to wait, and released.
pub data Timesheet { worked: List<Date>, held: List<Date> = [], released: List<Date> = [] }

pub fn timesheet_for(plan: Plan, actor: Actor) -> Timesheet {
  worked = plan.dates.filter(date => plan.days[plan.dates.find(date) else never].calls(actor))
  var timesheet = Timesheet { worked }
  for next in 1..worked.size {
    gap = worked[next - 1].through(worked[next]).filter(date => not worked.has(date))
    is_released = match actor.release {
      :not_allowed => false
      :calendar_days(days) => gap.size >= days
      :shooting_days(days) => gap.count(date => plan.dates.has(date)) >= days
    }

    idle = gap.filter(date => plan.dates.has(date) or plan.week.has(date.weekday()))
    if is_released { timesheet.released.extend(idle) } else { timesheet.held.extend(idle) }
  }

  timesheet
}

fn hold_pay(plan: Plan, actor: Actor) -> Money {
  (actor.hold_rate else actor.day_rate) * timesheet_for(plan, actor).held.size
}

fn owed(plan: Plan, actor: Actor) -> Money {
  actor.day_rate * timesheet_for(plan, actor).worked.size + hold_pay(plan, actor)
}

fn payroll(plan: Plan) -> Money { plan.cast.sum(actor => owed(plan, actor)) }

test "whatever the week and the dates, each actor's figures are the calendar's" (
  film: SpreadSketch,
) {
  plan = film.plan()
  for row in Chart.of(plan).rows {
    timesheet = timesheet_for(plan, row.actor)
    expect (row.work_days, row.hold_days, row.released_days)
      == (timesheet.worked.size, timesheet.held.size, timesheet.released.size)
    expect (row.hold_pay, row.total) == (hold_pay(plan, row.actor), owed(plan, row.actor))
  }
}

test "the totals, the waits, the CSV and the search's score agree with the calendar" (
  film: SpreadSketch,
) {
  plan = film.plan()
  chart = Chart.of(plan)
  waiting = plan.cast.sum(actor => hold_pay(plan, actor))
  expect chart.total() == payroll(plan) and pay.total_cost(plan) == payroll(plan)
  expect chart.hold_pay_by_column().sum(amount => amount) == waiting
  expect waits.costliest_first(chart).sum(wait => wait.cost) == waiting
  expect spreadsheet.to_csv(chart).replace(`"`, "").trim().ends_with(",{waiting},{payroll(plan)}")
  expect Scorer(plan).score(List.filled_by(plan.days.size, slot => slot)).hold_cents
    == waiting.units
}

test "what any new order saves agrees with the calendar" (film: SpreadSketch, choice: u16) {
  plan = film.plan()
  revisions = every_order(plan.days.size).filter_map(order => Revision.of(plan, order))
  if revisions.is_empty() { return }
  revision = revisions[Int(choice) % revisions.size]
  expect revision.saving == payroll(plan) - payroll(revision.after.plan)
}

test "what losing a date costs agrees with the calendar" (film: SpreadSketch) {
  plan = film.plan()
  for slot in 0..plan.days.size {
    slipped = without_date(plan, slot) catch _ { continue }
    expect Notice.of(plan, slot, slipped).rise == payroll(slipped) - payroll(plan)
  }
}
