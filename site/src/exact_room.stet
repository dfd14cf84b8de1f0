// Makes room by trying every order, so it finds the one that moves fewest days, or shows that
// there's none. It fills one date at a time, and of the orders that leave the same choices for the
// later dates it keeps only the best. Even so, the work doubles with each unpinned day.
import ./plan { Plan }
import ./rules
import ./schedule { has_no_order }

part proofs/exact_room

pub type Outcome = found(order: List<Int>) | none_exists | gave_up

// All that the later dates depend on. A day is known by its slot in the plan.
data Progress { is_shot: List<Bool>, ends_on_night: Bool }

// The days for the dates so far. Each that has moved adds 1 to the trouble, and a little more for
// how far it went.
data Way { order: List<Int>, trouble: F64 }

// With `most_tries`, it gives up once it would have tried a day on a date more often than that.
pub fn fewest_moves(plan: Plan, most_tries: Size?) -> Outcome {
  claim never panics
  claim if result is :found(order) { schedule.obeys_rules(plan, order) }
  claim if result is :none_exists { has_no_order(plan) }
  claim if result is :gave_up { most_tries is not none }

  var ways = Map<Progress, Way>(), tries = 0.0
  start = Progress { is_shot: List.filled(plan.days.size, false), ends_on_night: false }
  ways[start] = Way { order: [], trouble: 0.0 }
  for slot in 0..plan.days.size {
    // No way breaks a rule so far, and every allowed order begins as one of them does.
    invariant are_sound(plan, ways, slot) and miss_nothing(plan, ways, slot)

    choices = choices_for(plan, slot)
    tries += F64(ways.size) * F64(choices.size)
    if most_tries is some(most) and tries > F64(most) { return :gave_up }
    longer = extended(plan, ways, slot, choices)
    proof still_miss_nothing(plan, ways, slot, choices, longer)
    ways = longer
  }

  var best: Way? = none
  for progress, way in ways {
    invariant if best is none {
      every other, _ in ways { _rest.has(other) }
    }

    proof whole_way_obeys_rules(plan, progress, way.order)
    if best is some(other) and other.trouble <= way.trouble { continue }
    best = way
  }

  :found((best else return :none_exists).order)
}

// The days that the pins, the cast and the closed dates allow in this slot.
fn choices_for(plan: Plan, slot: Int) -> List<Int> {
  require 0 <= slot < plan.days.size
  claim are_choices(plan, slot, result)

  plan.slots().filter(day => {
    (day == slot or not (plan.days[day].is_pinned or plan.days[slot].is_pinned))
      and plan.can_shoot(plan.days[day], plan.dates[slot])
  })
}

// Every way to fill one more slot.
fn extended(plan: Plan, ways: Map<Progress, Way>, slot: Int, choices: [Int]) -> Map<Progress, Way> {
  proved require 0 <= slot < plan.days.size
  proved require are_sound(plan, ways, slot) and are_choices(plan, slot, choices)
  claim never panics
  claim are_sound(plan, result, slot + 1)
  claim every day in choices {
    every progress, _ in ways { leads_into(plan, progress, day, slot, result) }
  }

  var longer = Map<Progress, Way>()
  for done, day in choices {
    invariant every at in 0..done {
      every progress, _ in ways { leads_into(plan, progress, choices[at], slot, longer) }
    }

    leaders = rules.leaders_of(plan, day)
    is_night = plan.days[day].is_night()
    spoils_rest = rules.needs_rest(plan, slot) and not is_night
    for progress, way in ways {
      invariant every at in 0..done {
        every other, _ in ways { leads_into(plan, other, choices[at], slot, longer) }
      }

      invariant every other, _ in ways {
        _rest.has(other) or leads_into(plan, other, day, slot, longer)
      }

      if progress.is_shot[day] or (progress.ends_on_night and spoils_rest) { continue }
      if not leaders.all(leader => progress.is_shot[leader]) { continue }

      var is_shot = progress.is_shot
      is_shot[day] = true
      next = Progress { is_shot, ends_on_night: is_night }
      trouble = way.trouble + trouble_of(day, slot, plan.days.size)
      if longer.get(next) is some(known) and known.trouble <= trouble { continue }
      order = way.order + [day]
      proof stays_sound(plan, progress, way.order, day, next, order)
      longer[next] = Way { order, trouble }
    }
  }

  longer
}

// All of a film's distances together count for less than one more move.
fn trouble_of(day: Size, slot: Size, size: Size) -> F64 {
  if day == slot { 0.0 } else { 1.0 + F64((day - slot).abs()) / (F64(size) * F64(size)) }
}
