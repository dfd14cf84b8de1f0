// Finds an order for a plan that has a clash, or the reason that there's none. It begins with
// bipartite matching of days to dates, starting from where they are, which settles everything but
// rest and links.
import ./exact_room
import ./plan { Plan }
import ./repair
import ./revision { Revision }
import ./rulebook { Rulebook }
import ./rules
import ./schedule { has_no_order }

part proofs/make_room

// With no more unpinned days than this, every order is tried, however long that takes.
const most_days_tried_in_full = 12

// With more, these keep a repair, and then that, to a second or two each.
const most_repair_effort = 15_000_000
const most_exact_effort = 100_000_000
const least_effort_per_try = 50

pub type Obstacle =
  // The day in this slot is pinned to a date on which it can't be shot.
  | pinned(slot: Int)
  // The days in these slots can only be shot in `open_slots`, of which there's one too few.
  | crowded(slots: List<Int>, open_slots: List<Int>)
  // The days in these slots break a rule between them, and are all pinned.
  | pinned_together(slots: List<Int>)
  // Each day has a date that suits it, but no such order keeps the rest after nights and the links.
  | sequence

pub type Remedy = reorder(Revision) | impossible(Obstacle) | not_found

pub fn remedy_for(plan: Plan) -> Remedy {
  // Only a cost that's too large for Money could stop it.
  claim never panics except [prelude.Slice.sum]
  claim if result is :reorder(revision) { identical(revision.before, plan) }
  claim if result is :impossible(_) { has_no_order(plan) }

  // It only gives up on a film of more than 12 unpinned days that has rest after nights or a link.
  claim if result is :not_found {
    plan.days.count(day => not day.is_pinned) > 12
      and (plan.rests_after_nights or any day in plan.days { not day.after.is_empty() })
  }

  matched = find_order(plan) catch obstacle { return :impossible(obstacle) }
  if Revision.of(plan, matched) is some(revision) { return :reorder(revision) }
  for breach in rules.breaches(plan) {
    prove breach.is_in(plan)
    slots = breach.slots()
    if slots.all(slot => plan.days[slot].is_pinned) { return :impossible(:pinned_together(slots)) }
  }

  is_small = plan.days.count(day => not day.is_pinned) <= most_days_tried_in_full
  if not is_small and repaired(plan, matched) is some(revision) { return :reorder(revision) }
  most_tries = most_exact_effort / (least_effort_per_try + plan.days.size)
  match exact_room.fewest_moves(plan, if is_small { none } else { most_tries }) {
    :found(order) => :reorder(Revision.of(plan, order) else never)
    :none_exists => :impossible(:sequence)
    :gave_up => :not_found
  }
}

fn repaired(plan: Plan, start: [Int]) -> Revision? {
  proved require schedule.suits_dates(plan, start)

  book = Rulebook(plan)
  most_steps = most_repair_effort / book.effort()
  Revision.of(plan, try repair.with_few_moves(book, start, most_steps))
}

// Returns an order in which each day suits its date, or fails with an Obstacle. It pays no heed to
// rest or links.
pub fn find_order(plan: Plan) -> List<Int> {
  claim never panics
  claim if succeeds { schedule.suits_dates(plan, result) }
  claim if fails { has_no_order(plan) }

  var seats = List<Int?>(), displaced = List<Int>()
  for slot, day in plan.days {
    invariant seats.size == slot
    invariant every at in 0..slot {
      if plan.can_shoot(plan.days[at], plan.dates[at]) {
        seats[at] == at
      } else {
        seats[at] is none and not plan.days[at].is_pinned and displaced.has(at)
      }
    }

    invariant every it in displaced { 0 <= it < slot and seats[it] is none }
    invariant displaced.all_distinct(it => it)

    if plan.can_shoot(day, plan.dates[slot]) {
      seats.push(slot)
    } else if day.is_pinned {
      fail Obstacle.pinned(slot)
    } else {
      seats.push(none)
      displaced.push(slot)
    }
  }

  for done, day in displaced {
    // The seats break no rule, and only the displaced days that are still to come lack one.
    invariant is_seating(plan, seats)
    invariant every it in 0..plan.days.size {
      is_seated(seats, it) == not displaced[done..].has(it)
    }

    seat(plan, edit seats, day)
  }

  proof fills_every_seat(plan, seats)
  order = seats.map(day => day else never)
  proof schedule.is_each_once(order)
  order
}

// Gives the day a slot by the shortest chain of moves that ends in an empty one. A day is known by
// the slot that it has in the plan, and `seats` says which day each slot has now.
fn seat(plan: Plan, edit seats: List<Int?>, day: Int) {
  proved require is_seating(plan, seats) and 0 <= day < plan.days.size and not is_seated(seats, day)
  claim never panics
  claim if succeeds {
    is_seating(plan, seats) and seats_one_more(old seats, seats, day)
  }

  claim if fails { has_no_order(plan) }

  var movers: List<Int> = [day]
  var wanted_by = Map<Int, Int>(), next = 0
  while next < movers.size {
    invariant 0 <= next <= movers.size and identical(seats, old seats)
    invariant is_frontier(plan, seats, day, movers, wanted_by)
    invariant every at in 0..next { wants_no_more(plan, movers[at], wanted_by) }

    mover = movers[next]
    next += 1
    open = open_slots(plan, mover)
    for done, slot in open {
      invariant 0 < next <= movers.size
        and movers[next - 1] == mover
        and identical(seats, old seats)
      invariant is_frontier(plan, seats, day, movers, wanted_by)
      invariant every at in 0..next - 1 { wants_no_more(plan, movers[at], wanted_by) }
      invariant every at in 0..done { wanted_by.has(open[at]) }

      if wanted_by.has(slot) { continue }
      wanted_by[slot] = mover
      movers.push(seats[slot] else return shift_along(plan, edit seats, day, wanted_by, slot))
    }
  }

  proof too_few_slots(plan, movers, wanted_by)
  fail Obstacle.crowded(movers.sorted(), wanted_by.keys().sorted())
}

// The unpinned slots on whose dates the day can be shot, nearest first.
fn open_slots(plan: Plan, day: Int) -> List<Int> {
  require 0 <= day < plan.days.size
  claim never panics
  claim every slot in result { is_open(plan, day, slot) }
  claim every slot in 0..plan.days.size {
    if is_open(plan, day, slot) { result.has(slot) }
  }

  plan.slots()
    .filter(
      slot => not plan.days[slot].is_pinned and plan.can_shoot(plan.days[day], plan.dates[slot])
    )
    .sorted_by(slot => (slot - day).abs())
}

// Fills the empty slot with the day that wants it, then the slot that this leaves, and so on, until
// `day` has one. Only the proof reads `plan` and `day`.
fn shift_along(
  plan: Plan,
  edit seats: List<Int?>,
  day: Int,
  wanted_by: Map<Int, Int>,
  empty_slot: Int,
) {
  proved require is_seating(plan, seats) and not is_seated(seats, day)
  proved require is_chain(plan, seats, day, wanted_by)
  proved require wanted_by.has(empty_slot) and seats.get(empty_slot) == some(none)
  claim never panics
  claim is_seating(plan, seats) and seats_one_more(old seats, seats, day)

  var slot = empty_slot
  loop {
    invariant is_seating(plan, seats) and is_chain(plan, seats, day, wanted_by)
    invariant wanted_by.has(slot) and seats.get(slot) == some(none)
    invariant every it in 0..seats.size { is_seated(seats, it) == is_seated(old seats, it) }

    mover = wanted_by.get(slot) else never
    vacated = seats.find(mover)
    seats[slot] = mover
    slot = vacated else return
    seats[slot] = none
  }
}
