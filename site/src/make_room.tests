import random
import ./films { tangled_film }
import ./helpers {
  RuledSketch, Sketch, every_order, is_shootable, plan_of, with_links, with_nights,
}
import ./plan { Actor, Day }

test "a plan with no clash is left as it is" {
  expect find_order(plan_of(["WU.", ".WW"])) == [0, 1, 2]
}

test "a clashing day trades places with the nearest one that can" {
  expect find_order(plan_of(["...!U."])) == [0, 1, 3, 2, 4, 5]
  expect find_order(plan_of(["...!U."], pinned: [2])) == [0, 3, 2, 1, 4, 5]
}

test "three days go round when no two can trade" {
  expect find_order(plan_of(["!.U", "UW."])) == [2, 0, 1]
}

test "a plan that has no order fails with the pin or the crowded days at fault" {
  expect find_order(plan_of([".!."], pinned: [1])) fails Obstacle.pinned(1)
  expect find_order(plan_of(["U!U"])) fails Obstacle.crowded([1], [])
  expect find_order(plan_of(["W!U"])) fails Obstacle.crowded([0, 1], [0])
}

test "an order is found whenever there is one" (sketch: Sketch) {
  plan = sketch.plan()
  order = find_order(plan) catch obstacle {
    expect every_order(sketch.size).all(other => schedule.arrange(plan, other) is none)
    if obstacle is :crowded(slots, open) {
      expect slots.size == open.size + 1
      expect slots.all(slot => open_slots(plan, slot).all(other => open.has(other)))
    }

    return
  }

  expect schedule.arrange(plan, order) is not none
}

test "a chain of moves can run the length of a film" {
  // Each day but the last can only stay or go one date later, and the last needs the first date.
  var plan = tangled_film(40, 0, 1)
  for slot in 0..40 {
    free = if slot == 39 { [0, 0] } else { [slot, slot + 1] }
    unavailable = plan.dates.filter(date => not free.any(it => plan.dates[it] == date))
    plan.cast.push(Actor { id: slot, name: "Actor {slot}", day_rate: 100, unavailable })
    plan.days[slot] = Day { id: slot, name: "{slot}", cast: [slot] }
  }

  expect find_order(plan) == [39] + plan.slots()[..39]
}

// The proof doesn't say that the search for room ends, or what an obstacle names.
test "a crowded film of 40 days gets an order, or an obstacle that's real" (seed: u16) {
  var plan = tangled_film(40, 16, seed), rng = random.new(seed)
  for _ in 0..rng.below(200) {
    plan.cast[rng.below(16)].unavailable.push(plan.dates[rng.below(40)])
  }

  for edit day in plan.days { day.is_pinned = day.is_pinned and rng.below(4) == 0 }
  match remedy_for(plan) {
    :reorder(revision) => expect schedule.arrange(plan, revision.order) is not none
    :not_found | :impossible(:pinned_together(_) | :sequence) => panic("it has no rules of order")
    :impossible(:pinned(slot)) =>
      expect plan.days[slot].is_pinned and not plan.can_shoot(plan.days[slot], plan.dates[slot])
    :impossible(:crowded(slots, open)) => {
      expect Set.of(slots).size == open.size + 1
      expect open == plan.slots().filter(at => {
        not plan.days[at].is_pinned
          and slots.any(slot => plan.can_shoot(plan.days[slot], plan.dates[at]))
      })
    }
  }
}

test "with rules of order, room is offered just when there is some" (film: RuledSketch) {
  plan = film.plan()
  match remedy_for(plan) {
    :reorder(revision) => expect is_shootable(plan, revision.order)
    :impossible(_) => expect not every_order(plan.days.size).any(it => is_shootable(plan, it))
    :not_found => panic("it doesn't give up on a small film")
  }
}

test "two pinned days that break a rule are named, however long the film" {
  film = plan_of([".".repeat(60)], pinned: [50, 51])
  expect remedy_for(with_nights(film, [50])) == :impossible(:pinned_together([50, 51]))
  expect remedy_for(with_links(film, [(51, 50)])) == :impossible(:pinned_together([50, 51]))
}

// The last day is pinned, and the first has to follow it.
fn hopeless(size: Size, pinned: [Int]) -> Plan {
  with_links(plan_of([".".repeat(size)], pinned: pinned + [size - 1]), [(size - 1, 0)])
}

test "making room is sure that 12 unpinned days have no order, and gives up on many more" {
  set_time_limit(2m)
  expect remedy_for(hopeless(200, List.filled_by(187, at => 6 + at))) == :impossible(:sequence)
  expect remedy_for(hopeless(40, [])) == :not_found
}
