// What the search for room keeps true as it goes, and the counting that ends its proof.
part of make_room

spec fn is_seated(seats: [Int?], day: Int) -> Bool {
  any at in 0..seats.size { seats[at] == day }
}

// Each seated day may be shot in its slot, no pinned slot is empty, and no day has two slots.
spec fn is_seating(plan: Plan, seats: [Int?]) -> Bool {
  seats.size == plan.days.size
    and (every slot, held in seats {
      if held is some(day) {
        schedule.may_take(plan, day, slot)
      } else {
        not plan.days[slot].is_pinned
      }
    })
    and every one in 0..seats.size {
      every other in 0..seats.size {
        one == other or seats[one] is none or seats[one] != seats[other]
      }
    }
}

spec fn seats_one_more(before: [Int?], after: [Int?], day: Int) -> Bool {
  every it in 0..before.size { is_seated(after, it) == (it == day or is_seated(before, it)) }
}

spec fn is_open(plan: Plan, day: Int, slot: Int) -> Bool {
  schedule.may_take(plan, day, slot) and not plan.days[slot].is_pinned
}

// A day that wants a slot can be shot in it, and is either `day` or sits in a slot that's wanted.
spec fn is_chain(plan: Plan, seats: [Int?], day: Int, wanted_by: Map<Int, Int>) -> Bool {
  every slot, mover in wanted_by {
    is_open(plan, mover, slot) and can_leave(seats, day, wanted_by, mover)
  }
}

spec fn can_leave(seats: [Int?], day: Int, wanted_by: Map<Int, Int>, mover: Int) -> Bool {
  mover == day or any at in 0..seats.size { seats[at] == mover and wanted_by.has(at) }
}

// The movers are `day`, and one more for each slot that's wanted.
spec fn is_frontier(
  plan: Plan,
  seats: [Int?],
  day: Int,
  movers: [Int],
  wanted_by: Map<Int, Int>,
) -> Bool {
  is_chain(plan, seats, day, wanted_by)
    and movers.size == wanted_by.size + 1
    and movers.all_distinct(mover => mover)
    and every mover in movers {
      0 <= mover < plan.days.size
        and not plan.days[mover].is_pinned
        and can_leave(seats, day, wanted_by, mover)
    }
}

spec fn wants_no_more(plan: Plan, mover: Int, wanted_by: Map<Int, Int>) -> Bool {
  every slot in 0..plan.days.size {
    if is_open(plan, mover, slot) { wanted_by.has(slot) }
  }
}

// There are just as many seats as days.
proof fn fills_every_seat(plan: Plan, seats: [Int?]) {
  require seats.size == plan.days.size
  require every day in 0..seats.size { is_seated(seats, day) }
  claim every held in seats { held is not none }

  pigeonhole(range_list(0, seats.size), day => some(day), seats)
}

// An order would have to give each of these days a different slot, and there's one too few.
proof fn too_few_slots(plan: Plan, movers: [Int], wanted_by: Map<Int, Int>) {
  require movers.size == wanted_by.size + 1 and movers.all_distinct(mover => mover)
  require every mover in movers {
    0 <= mover < plan.days.size
      and not plan.days[mover].is_pinned
      and wants_no_more(plan, mover, wanted_by)
  }

  claim has_no_order(plan)

  prove every order: List<Int> {
    if schedule.obeys_rules(plan, order) { false }
  } by {
    prove every mover in movers { order.has(mover) }
    pigeonhole(movers, mover => order.find(mover) else -1, wanted_by.keys())
  }
}
