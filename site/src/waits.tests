import ./helpers { Sketch }

test "the waits account for all the money that's spent on holds" (sketch: Sketch) {
  chart = Chart.of(sketch.plan())
  waits = costliest_first(chart)
  expect waits.sum(wait => wait.cost) == chart.hold_pay()
  expect waits.all(wait => wait.days_short != 0)
}
