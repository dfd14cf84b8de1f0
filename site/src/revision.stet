// A new order of the days, with what it changes, for someone to look over before they keep it.
import time { Date }
import ./pay
import ./plan { Day, Money, Plan }
import ./schedule { Schedule, is_shot_on }

pub data Move { day: Day, from: Date, to: Date }

pub type Revision {
  pub readonly before: Plan,
  pub readonly after: Schedule,
  pub readonly order: List<Int>,
  // This is negative if the new order costs more.
  pub readonly saving: Money,
}
  claim schedule.is_reordering(@before, @after.plan)
  claim schedule.obeys_rules(@before, @order)
  claim every slot, source in @order { identical(@after.plan.days[slot], @before.days[source]) }
  claim @saving == pay.owed_to_cast(@before) - pay.owed_to_cast(@after.plan)

// Returns none if the order breaks a rule.
pub fn Revision.of(plan: Plan, order: [Int]) -> Revision? {
  claim (result is not none) == schedule.obeys_rules(plan, order)
  claim if result is some(revision) { identical(revision.before, plan) and revision.order == order }

  after = try schedule.arrange(plan, order)
  Revision { before: plan, after, order, saving: pay.total_cost(plan) - pay.total_cost(after.plan) }
}

// The days that change their dates, in their new order.
pub fn Revision.moves(self) -> List<Move> {
  claim every move in result { @is_true(move) }

  // A date is listed, once, just when it gets the day from another.
  claim every slot, source in @order {
    (source != slot) == any move in result { move.to == @before.dates[slot] }
  }

  claim every later in 1..result.size { result[later - 1].to < result[later].to }

  var moves = List<Move>()
  for slot, source in @order {
    invariant every move in moves { @is_true(move) }
    invariant every move in moves { slot > 0 and move.to <= @before.dates[slot - 1] }
    invariant every done in 0..slot {
      (@order[done] != done) == any move in moves { move.to == @before.dates[done] }
    }

    invariant every later in 1..moves.size { moves[later - 1].to < moves[later].to }

    prove every other in 0..slot { @before.dates[other] < @before.dates[slot] }
    prove every other in slot + 1..@order.size { @before.dates[slot] < @before.dates[other] }
    if source == slot { continue }
    moves.push(Move {
      day: @before.days[source],
      from: @before.dates[source],
      to: @before.dates[slot],
    })
  }

  moves
}

// The day is on one date before the revision, and on another after it, as the move says.
pub spec fn Revision.is_true(self, move: Move) -> Bool {
  is_shot_on(@before, move.day, move.from)
    and is_shot_on(@after.plan, move.day, move.to)
    and move.from != move.to
}
