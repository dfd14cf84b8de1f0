import random
import ./chart { Chart }
import ./films { tangled_film }
import ./helpers { RuledSketch, Sketch, every_order }
import ./rules

test "a score agrees with the chart of the same order" (sketch: Sketch, choice: u16) {
  plan = sketch.plan()
  orders = every_order(sketch.size)
  order = orders[Int(choice) % orders.size]
  chart = Chart.of(Plan { ..plan, days: order.map(source => plan.days[source]) })
  score = Scorer(plan).score(order)
  expect score.hold_cents == chart.hold_pay().units
  expect (score.clashes > 0)
    == chart.rows.any(row => row.cells.any(cell => cell.mark == :work and cell.is_unavailable))
}

test "a score agrees with the chart on a film of 40 days" (seed: u16) {
  plan = tangled_film(40, 16, seed)
  var order = List.filled_by(40, slot => slot), rng = random.new(seed)
  rng.shuffle(edit order)
  shuffled = Plan { ..plan, days: order.map(source => plan.days[source]) }
  score = Scorer(plan).score(order)
  expect score.hold_cents == Chart.of(shuffled).hold_pay().units
  expect score.clashes
    == order.count(slot => not plan.can_shoot(shuffled.days[slot], plan.dates[slot]))
}

test "a score counts each broken rule of order as a clash" (film: RuledSketch, choice: u16) {
  ruled = film.plan()
  plan = Plan { ..ruled, cast: [] }
  orders = every_order(plan.days.size)
  order = orders[Int(choice) % orders.size]
  expect Scorer(plan).score(order).clashes
    == rules.breaches(Plan { ..plan, days: order.map(source => plan.days[source]) }).size
}
