// Makes room in a film that's too long for trying every order. It trades a day that's at fault with
// whichever other helps most. When none helps, the rules that it breaks come to weigh more, until
// it pays to break others in their place. It may miss an order that exists.
import random
import ./rulebook { Rulebook, are_below, slots_in }

// What a rule weighs at first, and what it weighs that a day is off its own date.
const first_weight = 2.0
const weight_of_a_move = 0.4

// This is less than a move, so it only settles ties.
const most_noise = 0.1

// Weights alone can go round in circles.
const chance_of_a_blind_trade = 0.02

// Once it has an order, it sends a few days back and repairs that, for as long as this often helps.
const most_vain_rounds = 300
const most_days_sent_back = 4
const steps_per_round = 40

// `slots` says where each day is in `order`. A day's row of weights has one for its link to each
// other day, then in its own place one for the dates that suit it, and last one for its rest.
type Repair { order: List<Int>, slots: List<Int>, weights: List<List<F64>> }
  claim every method { @order.size == old @order.size }
  claim @slots.size == @order.size and @weights.size == @order.size
  claim every row in @weights { row.size == @order.size + 1 }
  claim are_below(@order, @order.size) and are_below(@slots, @order.size)

// An allowed order near `start` that moves few days, if it finds one in this many steps.
pub fn with_few_moves(book: Rulebook, start: [Int], most_steps: Size) -> List<Int>? {
  proved require start.size == book.size and are_below(start, book.size)
  claim never panics

  var rng = random.new(1)
  var best = try repaired(book, start, most_steps, edit rng)
  var vain_rounds = 0
  for _ in 0..most_steps / steps_per_round {
    invariant best.size == book.size
      and are_below(best, book.size)
      and 0 <= vain_rounds <= most_vain_rounds

    moved = book.free_slots.filter(slot => best[slot] != slot)
    if moved.is_empty() or vain_rounds == most_vain_rounds { break }

    vain_rounds += 1
    var repair = Repair(best)
    for _ in 0..=rng.below(most_days_sent_back) {
      day = moved[rng.below(moved.size)]
      repair.trade(day, repair.order[day])
    }

    if not repair.settle(book, steps_per_round, edit rng) { continue }
    count = book.free_slots.count(slot => repair.order[slot] != slot)
    if count < moved.size { vain_rounds = 0 }
    if count <= moved.size { best = repair.order }
  }

  best
}

// The first allowed order that it comes to from `start`, which has the pinned days in place.
pub fn repaired(
  book: Rulebook,
  start: [Int],
  most_steps: Size,
  edit rng: random.Rng,
) -> List<Int>? {
  claim if result is some(order) { order.size == start.size and are_below(order, start.size) }

  // A repair that has gone wrong seldom recovers, so there are short ones before the long ones.
  for divisor in [256, 128, 64, 32, 16, 8, 4, 2] {
    var repair = Repair(start)
    if repair.settle(book, most_steps / divisor, edit rng) { return repair.order }
  }

  none
}

fn Repair.new(order: [Int]) -> Repair {
  slots = slots_in(order)
  Repair {
    order,
    slots,
    weights: List.filled(order.size, List.filled(order.size + 1, first_weight)),
  }
}

// Returns whether it got to an order with no day at fault.
fn Repair.settle(edit self, book: Rulebook, most_steps: Size, edit rng: random.Rng) -> Bool {
  require book.size == @order.size
  claim never panics

  for _ in 0..most_steps {
    at_fault = book.free_slots.filter(day => @strain(book, day) > 0.0)
    if at_fault.is_empty() { return true }
    day = at_fault[rng.below(at_fault.size)]
    if @best_partner(book, day, edit rng) is some(partner) {
      @trade(day, partner)
    } else if rng.chance(chance_of_a_blind_trade) and rng.choice(book.free_slots) is some(other) {
      @trade(day, other)
    } else {
      each_broken_rule(book, @order, @slots, day, (one, other) => @weights[one][other] += 1.0)
    }
  }

  false
}

// The day that it helps most to trade this one with, if any helps.
fn Repair.best_partner(edit self, book: Rulebook, day: Int, edit rng: random.Rng) -> Int? {
  proved require book.size == @order.size and 0 <= day < book.size
  claim never panics
  claim if result is some(partner) { 0 <= partner < book.size }

  var best: Int? = none, most_gain = 0.0
  own_cost = @cost(book, day)
  for slot in book.open_slots[day] {
    other = @order[slot]
    if other == day { continue }
    before = own_cost + @cost(book, other)
    @trade(day, other)
    gain = before - @cost(book, day) - @cost(book, other) - most_noise * rng.float()
    @trade(day, other)
    if gain > most_gain { (best, most_gain) = (other, gain) }
  }

  best
}

fn Repair.trade(edit self, day: Int, other: Int) {
  proved require 0 <= day < @order.size and 0 <= other < @order.size
  claim never panics

  @order.swap(@slots[day], @slots[other])
  @slots.swap(day, other)
}

fn Repair.cost(self, book: Rulebook, day: Int) -> F64 {
  proved require book.size == @order.size and 0 <= day < book.size

  @strain(book, day) + if @slots[day] == day { 0.0 } else { weight_of_a_move }
}

// The weight of the rules that the day breaks where it is.
fn Repair.strain(self, book: Rulebook, day: Int) -> F64 {
  proved require book.size == @order.size and 0 <= day < book.size
  claim never panics

  var strain = 0.0
  each_broken_rule(book, @order, @slots, day, (one, other) => strain += @weights[one][other])
  strain
}

// Visits each of those rules, by its place in a Repair's weights.
inline fn each_broken_rule(
  book: Rulebook,
  order: [Int],
  slots: [Int],
  day: Int,
  visit: fn(Int, Int),
) {
  slot = slots[day]
  if not book.can_shoot[day][slot] { visit(day, day) }
  if book.lacks_rest(order, slot) { visit(order[slot - 1], book.size) }
  if book.lacks_rest(order, slot + 1) { visit(day, book.size) }
  for leader in book.leaders[day] {
    if slots[leader] >= slot { visit(day, leader) }
  }

  for follower in book.followers[day] {
    if slots[follower] <= slot { visit(follower, day) }
  }
}
