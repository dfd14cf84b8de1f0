// Prices an order quickly, for the search, from tables that are made once. A mistake here could
// only make the search worse, since what it finds is priced again by pay.stet before it's shown.
import ./columns { dark_days_before }
import ./pay
import ./plan { Actor, Plan }
import ./rulebook { Rulebook }

pub data Score { hold_cents: Int, clashes: Int }

// A day is known by its slot in the plan, and an actor by their place in the cast.
pub type Scorer {
  casts: List<List<Int>>,
  hold_cents: List<Int>,
  // By slot, how many shooting dates and dark days come before its date.
  days_before: List<Int>,
  // By actor and by the slot of a call, the first slot whose call would follow a release.
  first_pickups: List<List<Int>>,
  pub readonly book: Rulebook,
}

pub fn Scorer.new(plan: Plan) -> Scorer {
  places = List.filled_by(plan.cast.size, place => place)
  Scorer {
    casts: plan.days.map(day => places.filter(place => day.calls(plan.cast[place]))),
    hold_cents: plan.cast.map(actor => pay.pay_for(actor, :hold).units),
    days_before: count_days_before(plan),
    first_pickups: plan.cast.map(
      actor => List.filled_by(plan.days.size, slot => first_pickup(plan, actor, slot))
    ),
    book: Rulebook(plan),
  }
}

fn count_days_before(plan: Plan) -> List<Int> {
  var counts = List<Int>(), dark_days = 0
  for slot in 0..plan.dates.size {
    dark_days += dark_days_before(plan, slot)
    counts.push(slot + dark_days)
  }

  counts
}

fn first_pickup(plan: Plan, actor: Actor, last_call: Int) -> Int {
  for next_call in last_call + 1..plan.dates.size {
    if pay.days_short(actor.release, plan.dates, last_call, next_call) == 0 { return next_call }
  }

  plan.dates.size
}

pub fn Scorer.score(self, order: [Int]) -> Score {
  var last_calls = List.filled(@hold_cents.size, -1), hold_cents = 0, clashes = 0
  for slot, day in order {
    if not @book.can_shoot[day][slot] { clashes += 1 }
    for actor in @casts[day] {
      last_call = last_calls[actor]
      if last_call >= 0 and slot < @first_pickups[actor][last_call] {
        hold_cents += (@days_before[slot] - @days_before[last_call] - 1) * @hold_cents[actor]
      }

      last_calls[actor] = slot
    }
  }

  Score { hold_cents, clashes: clashes + @book.count_breaches(order) }
}

// Roughly how many operations a score takes.
pub fn Scorer.effort(self) -> Int {
  1
    + @hold_cents.size
    + @casts.sum(cast => 1 + cast.size)
    + if @book.ties_days() { @book.effort() } else { 0 }
}

pub fn Scorer.highest_hold_cents(self) -> Int { @hold_cents.max() else 0 }

// The median among those who are paid for holds, so that no one rate sways it.
pub fn Scorer.usual_hold_cents(self) -> Int {
  paid = @hold_cents.filter(cents => cents > 0).sorted()
  if paid.is_empty() { 0 } else { paid[(paid.size - 1) / 2] }
}
