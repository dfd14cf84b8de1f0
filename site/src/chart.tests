import ./example
import ./helpers { plan_of }

fn codes(row: Row) -> Text { row.cells.map(cell => cell.code).join("|") }

test "starts, drops, pickups and finishes get their usual letters" {
  var plan = plan_of([".WW.W...", "...W....", "W..W..WW", "WW..W..."])
  plan.cast[2].release = :shooting_days(2)
  plan.cast[3].release = :shooting_days(2)
  expect Chart.of(plan).rows.map(codes)
    == ["|SW|W|H|WF|||", "|||SWF||||", "SWD|R|R|PWD|R|R|PW|WF", "SW|WD|R|R|PWF|||"]
}

test "the totals split the cost into work and waiting" {
  var plan = plan_of(["W..WW", "W.W..", "W...W"])
  plan.cast[1].hold_rate = 40
  plan.cast[2].release = :shooting_days(3)
  chart = Chart.of(plan)
  expect (chart.work_days(), chart.hold_days(), chart.released_days()) == (7, 3, 3)
  expect (chart.work_pay(), chart.hold_pay(), chart.total()) == (700, 240, 940)
  expect chart.hold_pay_by_column() == [0, 140, 100, 0, 0]
}

test "the waiting adds up to the same by date as by actor" {
  chart = Chart.of(example.schedule().plan)
  expect chart.hold_pay() > 0
  expect chart.hold_pay_by_column().sum(amount => amount) == chart.hold_pay()
}
