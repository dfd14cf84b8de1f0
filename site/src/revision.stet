// A new order of the days, with what it changes, for someone to look over before they keep it.
import time { Date }
import ./pay
import ./plan { Day, Money, Plan }
import ./schedule { Schedule }

pub data Move { day: Day, from: Date, to: Date }

pub type Revision {
  pub readonly before: Plan,
  pub readonly after: Schedule,
  pub readonly order: List<Int>,
  // This is negative if the new order costs more.
  pub readonly saving: Money,
}

// Returns none if the order breaks a rule.
pub fn Revision.of(plan: Plan, order: [Int]) -> Revision? {
  claim (result is not none) == schedule.obeys_rules(plan, order)
  claim if result is some(revision) {
    schedule.is_reordering(plan, revision.after.plan)
      and revision.saving == pay.total_cost(plan) - pay.total_cost(revision.after.plan)
  }

  after = try schedule.arrange(plan, order)
  Revision { before: plan, after, order, saving: pay.total_cost(plan) - pay.total_cost(after.plan) }
}

// The days that change their dates, in their new order.
pub fn Revision.moves(self) -> List<Move> {
  var moves = List<Move>()
  for slot, source in @order {
    if source == slot { continue }
    moves.push(Move {
      day: @before.days[source],
      from: @before.dates[source],
      to: @before.dates[slot],
    })
  }

  moves
}
