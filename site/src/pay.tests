import ./columns { columns_of }
import ./helpers { plan_of }

// The first actor's marks as letters, under the given terms.
fn letters(row: Str, release: Release) -> Text {
  plan = plan_of([row])
  actor = Actor { ..plan.cast[0], release }
  columns_of(plan).map(column => letter(mark_in(plan, actor, column))).join("")
}

table letter(mark: Mark) -> Text {
  :off      => "."
  :work     => "W"
  :hold     => "H"
  :released => "R"
}

test "an actor is held only between their first and last calls" {
  expect letters(".W..W.W.", :not_allowed) == ".WHHWHW."
  expect letters("..W..", :not_allowed) == "..W.."
  expect letters(".....", :shooting_days(1)) == "....."
  expect letters("", :not_allowed) == ""
}

test "a gap is released when it's just long enough, and each gap is judged by itself" {
  expect letters("W..W...W", :shooting_days(3)) == "WHHWRRRW"
  expect letters("W..W...W", :shooting_days(2)) == "WRRWRRRW"
  expect letters("W..W...W", :shooting_days(4)) == "WHHWHHHW"
}

test "a weekend counts toward a gap in calendar days, and not toward one in shooting days" {
  // The calls are on Monday, Thursday and the next Tuesday.
  expect letters("W..W..W", :calendar_days(4)) == "WHHWRRW"
  expect letters("W..W..W", :calendar_days(5)) == "WHHWHHW"
  expect letters("W..W..W", :shooting_days(4)) == "WHHWHHW"
}

test "being unavailable doesn't make a hold unpaid" {
  expect letters("WUUW", :shooting_days(3)) == "WHHW"
}

test "the cost adds up work and holds, each at its own rate" {
  var plan = plan_of(["W..WW", "W.W..", "W...W"])
  plan.cast[1].hold_rate = 40.25
  plan.cast[2].release = :shooting_days(3)
  expect plan.cast.map(actor => actor_cost(plan, actor)) == [500, 240.25, 200]
  expect total_cost(plan) == 940.25
}
