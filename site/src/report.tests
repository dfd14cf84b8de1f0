import ./helpers { day_names, plan_of }

test "a revision is printed only with the plan that it was made from" {
  plan = plan_of(["W.W"])
  revision = Revision.of(plan, [0, 2, 1])
  revised = Report.of(plan, revision)
  expect (day_names(revised.chart.plan), revised.chart.total()) == ("021", 200)
  expect revised.revision?.saving == 100

  stale = Report.of(plan_of(["WWW"]), revision)
  expect (day_names(stale.chart.plan), stale.chart.total()) == ("012", 300)
  expect stale.revision is none
}

test "a shoot gets as few sheets as will hold it" {
  expect sheets(0) == [(0, 0)]
  expect sheets(20) == [(0, 20)]
  expect sheets(21) == [(0, 10), (10, 21)]
  expect sheets(41) == [(0, 13), (13, 27), (27, 41)]
}
