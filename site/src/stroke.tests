import ./helpers { plan_of }

fn painted(plan: Plan, brush: Brush, from: (Size, Size), to: (Size, Size)) -> Plan {
  first = Stroke.begin(plan, brush, Position { line: from.0, column: from.1 })
  Stroke { ..first, to: Position { line: to.0, column: to.1 } }.applied_to(plan)
}

test "a stroke fills its rectangle, whichever way it's drawn" {
  plan = plan_of(["....", "..W.", "...."])
  expect painted(plan, :work, (0, 1), (1, 3)) == plan_of([".WWW", ".WWW", "...."])
  expect painted(plan, :work, (1, 3), (0, 1)) == plan_of([".WWW", ".WWW", "...."])
  expect painted(plan, :unavailable, (1, 0), (1, 2)) == plan_of(["....", "UU!.", "...."])
}

test "a stroke that begins on paint erases, and leaves the other brush's paint" {
  plan = plan_of(["WU.WU"])
  expect painted(plan, :work, (0, 0), (0, 3)) == plan_of([".U..U"])
  expect painted(plan, :unavailable, (0, 1), (0, 3)) == plan_of(["W..WU"])
}
