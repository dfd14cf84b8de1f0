import ./helpers { plan_of }

test "a new actor gets an id that nobody has, even in a file that was edited by hand" {
  var plan = plan_of(["W.", ".W"])
  plan.days[0].cast.push(2)
  plan.days[1].cast.push(Int.max_value())
  expect unused_id(plan) == 3
}
