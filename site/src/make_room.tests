import ./helpers { Sketch, every_order, plan_of }

test "a plan with no clash is left as it is" {
  expect find_order(plan_of(["WU.", ".WW"])) == [0, 1, 2]
}

test "a clashing day trades places with the nearest one that can" {
  expect find_order(plan_of(["...!U."])) == [0, 1, 3, 2, 4, 5]
  expect find_order(plan_of(["...!U."], pinned: [2])) == [0, 3, 2, 1, 4, 5]
}

test "three days go round when no two can trade" {
  expect find_order(plan_of(["!.U", "UW."])) == [2, 0, 1]
}

test "the obstacle is named" {
  expect find_order(plan_of([".!."], pinned: [1])) fails Obstacle.pinned(1)
  expect find_order(plan_of(["U!U"])) fails Obstacle.crowded([1], [])
  expect find_order(plan_of(["W!U"])) fails Obstacle.crowded([0, 1], [0])
}

test "an order is found whenever there is one" (sketch: Sketch) {
  plan = sketch.plan()
  order = find_order(plan) catch obstacle {
    expect not every_order(sketch.size).any(other => schedule.is_allowed(plan, other))
    if obstacle is :crowded(slots, open) {
      expect slots.size == open.size + 1
      expect slots.all(slot => open_slots(plan, slot).all(other => open.has(other)))
    }

    return
  }

  expect schedule.is_allowed(plan, order)
}
