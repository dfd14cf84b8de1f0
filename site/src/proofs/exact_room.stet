// Why trying every order finds only allowed ones, and misses none.
part of exact_room

// The first `count` slots of the order come to this Progress.
spec fn comes_to(plan: Plan, order: [Int], count: Int, progress: Progress) -> Bool {
  0 <= count <= order.size
    and (every day in order { 0 <= day < plan.days.size })
    and progress.is_shot.size == plan.days.size
    and (every day in 0..plan.days.size {
      progress.is_shot[day] == any at in 0..count { order[at] == day }
    })
    and progress.ends_on_night == (count > 0 and plan.days[order[count - 1]].is_night())
}

// The order so far breaks no rule, and none of its days follows one that's still to come.
spec fn is_sound(plan: Plan, progress: Progress, order: [Int]) -> Bool {
  order.size <= plan.days.size
    and comes_to(plan, order, order.size, progress)
    and order.all_distinct(day => day)
    and (every at, day in order { schedule.may_take(plan, day, at) })
    and (every at in 1..order.size {
      not rules.lacks_rest(plan, plan.days[order[at - 1]], plan.days[order[at]], at)
    })
    and (every at, day in order {
      every later in at..order.size { not plan.days[day].follows(plan.days[order[later]]) }
    })
    and every day in order { has_shot_leaders(plan, progress, day) }
}

spec fn has_shot_leaders(plan: Plan, progress: Progress, day: Int) -> Bool {
  0 <= day < plan.days.size
    and progress.is_shot.size == plan.days.size
    and every leader, other in plan.days {
      if plan.days[day].follows(other) { progress.is_shot[leader] }
    }
}

spec fn are_sound(plan: Plan, ways: Map<Progress, Way>, slot: Int) -> Bool {
  every progress, way in ways {
    way.order.size == slot and is_sound(plan, progress, way.order)
  }
}

// Every allowed order begins by coming to one of these.
spec fn miss_nothing(plan: Plan, ways: Map<Progress, Way>, slot: Int) -> Bool {
  every order: List<Int> {
    if schedule.obeys_rules(plan, order) {
      any progress, _ in ways { comes_to(plan, order, slot, progress) }
    }
  }
}

spec fn are_choices(plan: Plan, slot: Int, choices: [Int]) -> Bool {
  (every day in choices { schedule.may_take(plan, day, slot) }) and every day, it in plan.days {
    if schedule.may_take(plan, day, slot) and (day == slot or not it.is_pinned) { choices.has(day) }
  }
}

spec fn may_come_next(plan: Plan, progress: Progress, day: Int, slot: Int) -> Bool {
  0 <= slot < plan.days.size
    and has_shot_leaders(plan, progress, day)
    and not progress.is_shot[day]
    and not (progress.ends_on_night
      and rules.needs_rest(plan, slot)
      and not plan.days[day].is_night())
}

spec fn is_next(plan: Plan, progress: Progress, day: Int, next: Progress) -> Bool {
  0 <= day < plan.days.size
    and progress.is_shot.size == plan.days.size
    and next.is_shot == progress.is_shot.with_item_at(day, true)
    and next.ends_on_night == plan.days[day].is_night()
}

// If the day may come next, `longer` has what that comes to.
spec fn leads_into(
  plan: Plan,
  progress: Progress,
  day: Int,
  slot: Int,
  longer: Map<Progress, Way>,
) -> Bool {
  if may_come_next(plan, progress, day, slot) {
    any next, _ in longer { is_next(plan, progress, day, next) }
  }
}

proof fn stays_sound(
  plan: Plan,
  progress: Progress,
  order: [Int],
  day: Int,
  next: Progress,
  longer: [Int],
) {
  require is_sound(plan, progress, order) and longer == order + [day]
  require schedule.may_take(plan, day, order.size)
    and may_come_next(plan, progress, day, order.size)
  require is_next(plan, progress, day, next)
  claim is_sound(plan, next, longer)
}

proof fn whole_way_obeys_rules(plan: Plan, progress: Progress, order: [Int]) {
  require is_sound(plan, progress, order) and order.size == plan.days.size
  claim schedule.obeys_rules(plan, order)

  schedule.is_each_once(order)
}

// The next day of an allowed order is one that's tried.
proof fn takes_next_day(plan: Plan, order: [Int], slot: Int, progress: Progress) {
  require schedule.obeys_rules(plan, order) and 0 <= slot < plan.days.size
  require comes_to(plan, order, slot, progress)
  claim may_come_next(plan, progress, order[slot], slot)
  claim order[slot] == slot or not plan.days[order[slot]].is_pinned
  claim every next: Progress {
    if is_next(plan, progress, order[slot], next) { comes_to(plan, order, slot + 1, next) }
  }
}

proof fn still_miss_nothing(
  plan: Plan,
  ways: Map<Progress, Way>,
  slot: Int,
  choices: [Int],
  longer: Map<Progress, Way>,
) {
  require 0 <= slot < plan.days.size and miss_nothing(plan, ways, slot)
  require are_choices(plan, slot, choices)
  require every day in choices {
    every progress, _ in ways { leads_into(plan, progress, day, slot, longer) }
  }

  claim miss_nothing(plan, longer, slot + 1)

  prove every order: List<Int> {
    if schedule.obeys_rules(plan, order) {
      any next, _ in longer { comes_to(plan, order, slot + 1, next) }
    }
  } by {
    prove every progress, _ in ways {
      if comes_to(plan, order, slot, progress) {
        any next, _ in longer { comes_to(plan, order, slot + 1, next) }
      }
    } by {
      takes_next_day(plan, order, slot, progress)
    }
  }
}
