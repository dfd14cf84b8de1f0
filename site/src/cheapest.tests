// Finds the cheapest order exactly, to judge the search by. It's written from the rules in
// README.md, and shares no code with pay.stet or scoring.stet.
import time
import ./helpers { RuledSketch, Sketch, SpreadSketch, every_order }
import ./plan { Actor, Plan }
import ./revision { Revision }
import ./chart

pub data Best { order: List<Int>, hold_cents: Int }

// All that the cost of the later dates depends on: a bit for each day that's been shot, the
// last call of each actor who may yet be released, and whether the unit has a night to rest from.
data Progress { shot: Int, last_calls: List<Int>, is_tired: Bool = false }

// Fills one date at a time, and keeps the cheapest way to each Progress. That's quick enough for
// some 16 days. It returns none if no order is allowed.
pub fn cheapest_order(plan: Plan) -> Best? {
  calls = plan.cast.map(actor => days_calling(plan, actor))
  leaders = plan.days.map(day => days_named(plan, day.after))
  var ways = Map<Progress, Best>()
  ways[Progress { shot: 0, last_calls: List.filled(plan.cast.size, -1) }] = Best {
    order: [],
    hold_cents: 0,
  }

  for slot in 0..plan.days.size {
    choices = List.filled_by(plan.days.size, day => day).filter(day => fits(plan, day, slot))
    idle_since = List.filled_by(slot, earlier => idle_days(plan, earlier, slot))
    is_next_date = slot > 0 and plan.dates[slot - 1].plus_days(1) == plan.dates[slot]
    var longer = Map<Progress, Best>()
    for progress, way in ways {
      for day in choices {
        if progress.shot & (1 << day) != 0 { continue }
        if leaders[day] & ~progress.shot != 0 { continue }
        if progress.is_tired and is_next_date and not is_night(plan, day) { continue }
        (next, cents) = shoot(plan, calls, progress, day, slot, idle_since)
        hold_cents = way.hold_cents + cents
        if longer.get(next) is some(known) and known.hold_cents <= hold_cents { continue }
        longer[next] = Best { order: way.order + [day], hold_cents }
      }
    }

    ways = longer
  }

  ways.values().min_by(way => way.hold_cents)
}

fn days_calling(plan: Plan, actor: Actor) -> Int {
  var days = 0
  for index, day in plan.days {
    if day.cast.has(actor.id) { days |= 1 << index }
  }

  days
}

fn days_named(plan: Plan, ids: [Int]) -> Int {
  var days = 0
  for index, day in plan.days {
    if ids.has(day.id) { days |= 1 << index }
  }

  days
}

fn is_night(plan: Plan, day: Int) -> Bool {
  plan.days[day].setting == :interior_night or plan.days[day].setting == :exterior_night
}

fn fits(plan: Plan, day: Int, slot: Int) -> Bool {
  (day == slot or not (plan.days[day].is_pinned or plan.days[slot].is_pinned))
    and plan.days[day].closed.all(it => plan.dates[slot] < it.first or plan.dates[slot] > it.last)
    and not plan.cast.any(
      actor => plan.days[day].cast.has(actor.id) and actor.unavailable.has(plan.dates[slot])
    )
}

// Someone with no release terms is paid date by date, and anyone else when their gap ends.
fn shoot(
  plan: Plan,
  calls: [Int],
  before: Progress,
  day: Int,
  slot: Int,
  idle_since: [Int],
) -> (Progress, Int) {
  var after = Progress { ..before, shot: before.shot | (1 << day) }, cents = 0
  after.is_tired = plan.rests_after_nights and is_night(plan, day)
  for place, actor in plan.cast {
    rate = (actor.hold_rate else actor.day_rate).units
    is_called = calls[place] & (1 << day) != 0
    has_more = calls[place] & ~after.shot != 0
    if actor.release == :not_allowed {
      has_started = calls[place] & before.shot != 0
      if has_started and (is_called or has_more) { cents += rate * idle_since[slot - 1] }
      if has_started and has_more and not is_called { cents += rate }
    } else if is_called {
      last_call = before.last_calls[place]
      if last_call >= 0 and not is_released(plan, actor, last_call, slot) {
        cents += rate * idle_since[last_call]
      }

      after.last_calls[place] = if has_more { slot } else { -1 }
    }
  }

  (after, cents)
}

// How many dates between those of two slots are shot, or are in the working week.
fn idle_days(plan: Plan, last_call: Int, next_call: Int) -> Int {
  dates = plan.dates[last_call].through(plan.dates[next_call])
  dates.count(date => plan.week.has(date.weekday()) or plan.dates.has(date)) - 2
}

fn is_released(plan: Plan, actor: Actor, last_call: Int, next_call: Int) -> Bool {
  match actor.release {
    :not_allowed => false
    :shooting_days(days) => next_call - last_call > days
    :calendar_days(days) => time.days_between(plan.dates[last_call], plan.dates[next_call]) > days
  }
}

fn expect_cheapest(plan: Plan) {
  costs = every_order(plan.days.size)
    .filter_map(order => Revision.of(plan, order))
    .map(revision => chart.Chart.of(revision.after.plan).hold_pay().units)
  expect cheapest_order(plan)?.hold_cents == costs.min()
}

test "the exact solver agrees with trying every order" (sketch: Sketch) {
  expect_cheapest(sketch.plan())
}

test "the exact solver agrees with trying every order on films with dark days" (
  film: SpreadSketch,
) {
  expect_cheapest(film.plan())
}

test "the exact solver agrees with trying every order on films with rules of order" (
  film: RuledSketch,
) {
  expect_cheapest(film.plan())
}
