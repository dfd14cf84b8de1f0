// Finds an order for a plan that calls someone on a date when they're unavailable, or the reason
// that there's none. This is bipartite matching of days to dates, starting from where they are.
import ./plan { Plan }
import ./schedule

pub type Obstacle =
  // The day in this slot is pinned to a date that its cast can't make.
  | pinned(slot: Int)
  // The days in these slots can only be shot in `open_slots`, of which there's one too few.
  | crowded(slots: List<Int>, open_slots: List<Int>)

// Returns an order for `schedule.arrange`, or fails with an Obstacle.
pub fn find_order(plan: Plan) -> List<Int> {
  var seats = List<Int?>(), displaced = List<Int>()
  for slot, day in plan.days {
    if plan.can_shoot(day, plan.dates[slot]) {
      seats.push(slot)
    } else if day.is_pinned {
      fail Obstacle.pinned(slot)
    } else {
      seats.push(none)
      displaced.push(slot)
    }
  }

  for day in displaced { seat(plan, edit seats, day) }
  seats.map(day => day else panic("every displaced day has filled one empty seat"))
}

// Gives the day a slot by the shortest chain of moves that ends in an empty one. A day is known by
// the slot that it has in the plan, and `seats` says which day each slot has now.
fn seat(plan: Plan, edit seats: List<Int?>, day: Int) {
  var movers: List<Int> = [day]
  var wanted_by = Map<Int, Int>(), next = 0
  while next < movers.size {
    mover = movers[next]
    next += 1
    for slot in open_slots(plan, mover) {
      if wanted_by.has(slot) { continue }
      wanted_by[slot] = mover
      movers.push(seats[slot] else return shift_along(edit seats, wanted_by, slot))
    }
  }

  fail Obstacle.crowded(movers.sorted(), wanted_by.keys().sorted())
}

// The unpinned slots on whose dates the day's whole cast is free, nearest first.
fn open_slots(plan: Plan, day: Int) -> List<Int> {
  schedule.same_order(plan.days.size)
    .filter(
      slot => not plan.days[slot].is_pinned and plan.can_shoot(plan.days[day], plan.dates[slot])
    )
    .sorted_by(slot => (slot - day).abs())
}

// Fills the empty slot with the day that wants it, then the slot that this leaves, and so on.
fn shift_along(edit seats: List<Int?>, wanted_by: Map<Int, Int>, empty_slot: Int) {
  var slot = empty_slot
  loop {
    mover = wanted_by.get(slot) else panic("each slot in the chain was reached by a day")
    vacated = seats.find(mover)
    seats[slot] = mover
    slot = vacated else return
  }
}
