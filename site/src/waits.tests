import time
import ./helpers { Sketch }

test "the waits account for all the money that's spent on holds" (sketch: Sketch) {
  chart = Chart.of(sketch.plan())
  waits = costliest_first(chart)
  expect waits.sum(wait => wait.cost) == chart.hold_pay()
  expect waits.all(wait => wait.days_short != 0)
}

test "each wait is a whole run of holds, with the days that its gap lacks" (sketch: Sketch) {
  plan = sketch.plan()
  waits = costliest_first(Chart.of(plan))
  expect every later in 1..waits.size { waits[later - 1].cost >= waits[later].cost }
  for wait in waits {
    first = plan.dates.find(wait.first) else panic("a wait starts on a shooting date")
    last = plan.dates.find(wait.last) else panic("a wait ends on a shooting date")
    expect plan.days[first - 1].calls(wait.actor) and plan.days[last + 1].calls(wait.actor)
    expect not plan.days[first..last + 1].any(day => day.calls(wait.actor))
    expect wait.days == last - first + 1
    expect wait.cost == (wait.actor.hold_rate else wait.actor.day_rate) * wait.days
    clear_days = time.days_between(plan.dates[first - 1], plan.dates[last + 1]) - 1
    expect wait.days_short == match wait.actor.release {
      :not_allowed => none
      :shooting_days(needed) => some(needed - wait.days)
      :calendar_days(needed) => some(needed - clear_days)
    }
  }
}
