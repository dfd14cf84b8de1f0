import ./helpers { SpreadSketch, march, plan_of, plan_on }

// Each column as its dates in March, with its number of days if it's a dark one.
fn outline(plan: Plan) -> Text {
  columns_of(plan)
    .map(it => if it.is_dark { "{it.first.day}-{it.last.day}:{it.days}" } else { "{it.first.day}" })
    .join(" ")
}

test "the dark days between two shooting dates share a column, and days off get none" {
  expect outline(plan_on([1, 5], [".."])) == "1 2-4:3 5"
  expect outline(plan_on([4, 9], [".."])) == "4 5-8:2 9"
  expect outline(plan_on([5, 6, 8, 15], ["...."])) == "5 6 8 9-12:4 15"
  expect outline(Plan { ..plan_on([2, 4, 11], ["..."]), week: [2, 4] }) == "2 4 9-9:1 11"
  expect outline(plan_of(["......"])) == "1 2 3 4 5 8"
  expect outline(plan_of([""])) == ""
}

test "the columns have each date that's shot or is a working one, once" (film: SpreadSketch) {
  plan = film.plan()
  dates = plan.dates[0].through(plan.dates[plan.dates.size - 1])
    .filter(date => plan.dates.has(date) or plan.week.has(date.weekday()))
  var at = 0
  for column in columns_of(plan) {
    expect (column.first, column.last) == (dates[at], dates[at + column.days - 1])
    expect column.is_dark != plan.dates.has(column.first)
    at += column.days
    expect dates[if column.is_dark { at } else { at - 1 }] == plan.dates[column.slot]
  }

  expect at == dates.size
}

test "dark days are counted across the whole calendar" {
  dates = [Date.of(0, 1, 1) else never, Date.of(9999, 12, 31) else never]

  // Ten thousand years are 521,775 weeks, and these begin on a Saturday and end on a Friday.
  expect dark_days_before(Plan { ..plan_of([".."]), dates }, 1) == 5 * 521_775 - 1
}
