import ./chart { Chart }
import ./helpers { Sketch, every_order }

test "a score agrees with the chart of the same order" (sketch: Sketch, choice: u16) {
  plan = sketch.plan()
  orders = every_order(sketch.size)
  order = orders[Int(choice) % orders.size]
  chart = Chart.of(Plan { ..plan, days: order.map(source => plan.days[source]) })
  score = Scorer(plan).score(order)
  expect score.hold_cents == chart.hold_pay().units
  expect (score.clashes > 0)
    == chart.rows.any(row => row.cells.any(cell => cell.mark == :work and cell.is_unavailable))
}
