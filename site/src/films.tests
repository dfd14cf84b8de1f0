// Films of a real size, each made from a seed.
import random
import time { Date }
import ./casting
import ./cheapest { cheapest_order }
import ./helpers { march, on_dates }
import ./make_room
import ./plan { Actor, Closure, Day, Money, Plan, Rate, Release, usual_week }
import ./week

// A film, with what its holds cost in its cheapest order.
pub data Puzzle { plan: Plan, least_hold_cents: Int }

// A film whose calls, pins and absences are all drawn at random.
pub fn tangled_film(size: Size, actors: Size, seed: Int) -> Plan {
  var rng = random.new(seed)
  var plan = story(size, actors, 0, edit rng)
  for place in 3..actors by 4 { plan.cast[place].release = :calendar_days(7) }
  for place in 5..actors by 4 { plan.cast[place].release = :shooting_days(4) }
  with_restrictions(plan, edit rng)
}

pub fn short_film(size: Size, seed: Int) -> Puzzle {
  plan = tangled_film(size, 8, seed)
  Puzzle { plan, least_hold_cents: (cheapest_order(plan) else never).hold_cents }
}

// A film of several stories, each with its own cast. No order pays those casts less than shooting
// each story by itself in its cheapest order. The guests, pins and absences are then chosen so that
// this order allows them at no cost, and the days are shuffled.
pub fn long_film(stories: Size, days_each: Size, seed: Int) -> Puzzle {
  var rng = random.new(seed)
  var cast = List<Actor>(), days = List<Day>(), least_hold_cents = 0
  for _ in 0..stories {
    alone = story(days_each, 8, cast.size, edit rng)
    best = cheapest_order(alone) else never
    cast.extend(alone.cast)
    days.extend(best.order.map(day => alone.days[day]))
    least_hold_cents += best.hold_cents
  }

  var plan = Plan { title: "Long", week: usual_week, cast, dates: weekdays(days.size), days }
  for _ in 0..stories { add_guest(edit plan, edit rng) }
  Puzzle { plan: shuffled(with_restrictions(plan, edit rng), edit rng), least_hold_cents }
}

fn weekdays(count: Size) -> List<Date> { week.lay_out(march(1), usual_week, count) else never }

// The cast runs from a lead who's in most days to one who's in a few.
fn story(size: Size, actors: Size, first_id: Int, edit rng: random.Rng) -> Plan {
  var cast = List<Actor>()
  var days =
    List.filled_by(size, slot => Day { id: first_id * size + slot, name: "{first_id}.{slot}" })
  for rank in 0..actors {
    cast.push(actor_with(first_id + rank, edit rng))
    for edit day in days {
      if rng.below(100) < 60 - 48 * rank / actors { day.cast.push(first_id + rank) }
    }
  }

  Plan { title: "Story", week: usual_week, cast, dates: weekdays(size), days }
}

fn actor_with(id: Int, edit rng: random.Rng) -> Actor {
  Actor { id, name: "Actor {id}", day_rate: Money.units(5000 * (4 + rng.below(21))) }
}

// A guest works two pairs of days, which are just far enough apart for a release.
fn add_guest(edit plan: Plan, edit rng: random.Rng) {
  id = plan.cast.size
  gap = 5 + rng.below(6)
  first = rng.below(plan.days.size - gap - 3)
  calendar_gap = time.days_between(plan.dates[first + 1], plan.dates[first + 2 + gap]) - 1
  release: Release = if id % 2 == 0 { :shooting_days(gap) } else { :calendar_days(calendar_gap) }
  plan.cast.push(Actor { ..actor_with(id, edit rng), release })
  for slot in [first, first + 1, first + 2 + gap, first + 3 + gap] { plan.days[slot].cast.push(id) }
}

// Adds someone with no release terms, who works in these slots.
pub fn with_player(plan: Plan, day_rate: Rate, slots: [Int]) -> Plan {
  id = casting.unused_id(plan)
  var days = plan.days
  for slot in slots { days[slot].cast.push(id) }
  Plan { ..plan, cast: plan.cast + [Actor { id, name: "Player", day_rate }], days }
}

// Makes each actor unavailable on about this many in a hundred of the dates that they have free.
pub fn with_absences(plan: Plan, percent: Int, seed: Int) -> Plan {
  var cast = plan.cast, rng = random.new(seed)
  for edit actor in cast {
    for slot, day in plan.days {
      if not day.calls(actor) and rng.below(100) < percent {
        actor.unavailable.push(plan.dates[slot])
      }
    }
  }

  Plan { ..plan, cast }
}

// Puts up to `longest` dark days before about this many in a hundred of the shooting dates.
pub fn with_dark_days(plan: Plan, percent: Int, longest: Int, seed: Int) -> Plan {
  working = weekdays(plan.days.size * (longest + 1))
  var dates = List<Date>(), next = 0, rng = random.new(seed)
  for _ in plan.days {
    if rng.below(100) < percent { next += 1 + rng.below(longest) }
    dates.push(working[next])
    next += 1
  }

  on_dates(plan, dates)
}

// How many in a hundred of a film's days are nights, have closed dates, or follow another day.
pub data Strictness { nights: Int, closed: Int, linked: Int }

pub const strictnesses = [
  Strictness { nights: 25, closed: 15, linked: 20 },
  Strictness { nights: 50, closed: 40, linked: 50 },
  Strictness { nights: 40, closed: 0, linked: 100 },
  Strictness { nights: 40, closed: 100, linked: 0 },
  Strictness { nights: 40, closed: 80, linked: 90 },
]

// Gives the film rules of order that its own order keeps.
pub fn with_rules(plan: Plan, strictness: Strictness, seed: Int) -> Plan {
  var days = plan.days, rng = random.new(seed)
  size = days.size
  for _ in 0..100 * size {
    if 100 * days.count(day => day.is_night()) >= strictness.nights * size { break }
    slot = rng.below(size)
    is_last = not plan.dates.has(plan.dates[slot].plus_days(1) else never)
    if is_last or days[slot + 1].is_night() { days[slot].setting = :exterior_night }
  }

  for slot in 0..size {
    if rng.below(100) < strictness.closed {
      if slot > 0 {
        days[slot].closed.push(Closure { first: march(1), last: plan.dates[rng.below(slot)] })
      }

      if slot < size - 1 {
        first = plan.dates[slot + 1 + rng.below(size - 1 - slot)]
        days[slot].closed.push(Closure { first, last: plan.dates[size - 1] })
      }
    }

    // Half of the links are to a day close by, which makes long chains.
    if slot > 0 and rng.below(100) < strictness.linked {
      reach = if rng.below(2) == 0 { min(slot, 3) } else { slot }
      days[slot].after.push(plan.days[slot - 1 - rng.below(reach)].id)
    }
  }

  Plan { ..plan, days, rests_after_nights: true }
}

// The same days in any order that keeps the pins, whatever else it breaks.
pub fn scrambled(plan: Plan, edit rng: random.Rng) -> Plan {
  free_slots = plan.slots().filter(slot => not plan.days[slot].is_pinned)
  var sources = copy free_slots, days = plan.days
  rng.shuffle(edit sources)
  for at, slot in free_slots { days[slot] = plan.days[sources[at]] }
  Plan { ..plan, days }
}

// Pins two days, and makes each actor unavailable on about a tenth of the dates that they have
// free.
fn with_restrictions(plan: Plan, edit rng: random.Rng) -> Plan {
  var cast = plan.cast, days = plan.days
  for _ in 0..2 { days[rng.below(days.size)].is_pinned = true }
  for edit actor in cast {
    for slot, day in days {
      if not day.calls(actor) and rng.below(10) == 0 { actor.unavailable.push(plan.dates[slot]) }
    }
  }

  Plan { ..plan, cast, days }
}

pub fn shuffled(plan: Plan, edit rng: random.Rng) -> Plan {
  :reorder(revision) = make_room.remedy_for(scrambled(plan, edit rng)) else never
  revision.after.plan
}
