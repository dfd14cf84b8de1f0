// Looks for a cheaper order of days by simulated annealing. It works in slices, so that the page
// can draw its progress. It usually finds the cheapest order, but can't tell that it has.
import random
import ./make_room
import ./pay
import ./plan { Plan }
import ./repair
import ./revision { Revision }
import ./rulebook { Rulebook }
import ./schedule
import ./scoring { Score, Scorer }

// Efforts are counted as Scorer.effort counts them. They limit a search's work and not its time,
// which is about a minute for 200 days and 40 actors.
const most_effort = 600_000_000
const most_effort_per_slice = 3_000_000
const fewest_slices = 60
const most_runs = 24

// Rest and links wall a run in sooner, so with them each run is cut into this many short ones.
const splits_with_rules = 4

// A run cools from the highest hold rate to this fraction of the usual one, which may be far lower.
const coldest_fraction = 0.03

// For this first part of a run, an order may have clashes at a price, which lets whole stories
// change places. No price is sure to drive the clashes out again, so the rest keeps to allowed
// orders.
const lenient_part = 0.25

// A clash is mended by a trade with one of this many open slots on either side of it.
const mending_reach = 2
const most_mending_trades = 8
const most_link_passes = 3

// A run whose lenient part can't be repaired in this many steps goes on from the best order so far.
const most_repair_steps = 4000

type Candidate { order: List<Int>, score: Score }

pub type Search {
  plan: Plan,
  scorer: Scorer,
  free_slots: List<Int>,
  rng: random.Rng,
  current: Candidate,
  best: Candidate,
  steps_per_run: Int,
  steps: Int,
  pub readonly steps_taken: Int = 0,
}
  claim every method { identical(@plan, old @plan) }
  claim @steps_taken >= 0

// The plan has to be free of clashes, as a Schedule's is.
pub fn Search.new(plan: Plan, seed: Int) -> Search {
  claim identical(result.plan, plan)

  scorer = Scorer(plan)
  order = schedule.same_order(plan.days.size)
  start = Candidate { order, score: scorer.score(order) }
  free_slots = plan.slots().filter(slot => not plan.days[slot].is_pinned)
  most_steps = most_effort.ceil_div(scorer.effort())
  splits = if scorer.book.ties_days() { splits_with_rules } else { 1 }
  steps_per_run = min(100 * free_slots.size * free_slots.size / splits, most_steps)
  runs = if free_slots.size < 2 { 0 } else { min(most_steps / steps_per_run, most_runs * splits) }
  Search {
    plan,
    scorer,
    free_slots,
    rng: random.new(seed),
    current: start,
    best: start,
    steps_per_run,
    steps: runs * steps_per_run,
  }
}

pub fn Search.is_done(self) -> Bool { @steps_taken >= @steps or @best.score.hold_cents == 0 }

pub fn Search.progress(self) -> F64 {
  if @is_done() { 1.0 } else { F64(@steps_taken) / F64(@steps) }
}

// The cheapest order so far, or none if nothing has beaten the plan's own.
pub fn Search.improvement(self) -> Revision? {
  claim if result is some(revision) {
    identical(revision.before, @plan)
      and schedule.is_reordering(@plan, revision.after.plan)
      and revision.saving > 0
      and pay.owed_to_cast(revision.after.plan) == pay.owed_to_cast(@plan) - revision.saving
  }

  revision = try Revision.of(@plan, @best.order)
  if revision.saving > 0 { revision } else { none }
}

// Does one slice of the work.
pub fn Search.advance(edit self) {
  claim @steps == old @steps and (old @is_done() or @steps_taken > old @steps_taken)

  slice = min(@steps.ceil_div(fewest_slices), most_effort_per_slice.ceil_div(@scorer.effort()))
  hottest = F64(@scorer.highest_hold_cents())
  cooling = coldest_fraction * F64(@scorer.usual_hold_cents()) / hottest
  for _ in 0..min(slice, @steps - @steps_taken) {
    elapsed = F64(@steps_taken % @steps_per_run) / F64(@steps_per_run)
    is_strict = elapsed >= lenient_part
    if is_strict and @current.score.clashes > 0 { @clear_clashes() }
    var order = neighbor(@current.order, @free_slots, edit @rng)
    if is_strict { restore_links(edit order, @scorer.book) }
    if not is_strict or mend(edit order, @scorer.book, edit @rng) {
      @consider(order, hottest * cooling.pow(elapsed), if is_strict { none } else { hottest })
    }

    @steps_taken += 1
  }
}

// With no `clash_penalty`, an order that has a clash is passed over.
fn Search.consider(edit self, take order: List<Int>, temperature: F64, clash_penalty: F64?) {
  next = Candidate { score: @scorer.score(order), order }
  if next.beats(@best) { @best = next }
  if next.score.clashes > 0 and clash_penalty is none { return }

  rise = F64(next.score.hold_cents - @current.score.hold_cents)
    + (clash_penalty else 0.0) * F64(next.score.clashes - @current.score.clashes)
  if rise <= 0.0 or @rng.float() < (-rise / temperature).exp() { @current = next }
}

// Goes from the current order to an allowed one that's near it.
fn Search.clear_clashes(edit self) {
  // allow(slow-guard): This happens once in a run.
  reached = Plan { ..@plan, days: @current.order.map(source => @plan.days[source]) }
  sources = make_room.find_order(reached) catch _ { panic("the plan's own order has no clash") }
  matched = sources.map(source => @current.order[source])
  order = repair.repaired(@scorer.book, matched, most_repair_steps, edit @rng) else @best.order
  @current = Candidate { score: @scorer.score(order), order }
}

// Trades each day that has a clash with one nearby, which may then need a trade of its own. Returns
// whether that soon left no clash.
fn mend(edit order: List<Int>, book: Rulebook, edit rng: random.Rng) -> Bool {
  var trades = 0
  for slot in 0..order.size {
    while not book.can_shoot[order[slot]][slot] {
      if trades == most_mending_trades { return false }
      trades += 1
      open = book.open_slots[order[slot]]
      later = open.partition_point(other => other < slot)
      nearby = open[max(0, later - mending_reach)..min(open.size, later + mending_reach)]
      order.swap(slot, nearby[rng.below(nearby.size)])
    }
  }

  true
}

// Trades linked days that are the wrong way round, so that a chain can move without being broken.
fn restore_links(edit order: List<Int>, book: Rulebook) {
  if book.links.is_empty() { return }
  var slots = rulebook.slots_in(order)
  for _ in 0..most_link_passes {
    var has_traded = false
    for (leader, follower) in book.links {
      if slots[leader] > slots[follower] and book.is_free[leader] and book.is_free[follower] {
        order.swap(slots[leader], slots[follower])
        slots.swap(leader, follower)
        has_traded = true
      }
    }

    if not has_traded { return }
  }
}

// Of two orders that cost the same, the one that moves fewer days is less trouble.
fn Candidate.beats(self, other: Candidate) -> Bool {
  if @score.clashes > 0 or @score.hold_cents > other.score.hold_cents { return false }
  @score.hold_cents < other.score.hold_cents or count_moved(@order) < count_moved(other.order)
}

fn count_moved(order: [Int]) -> Int {
  var count = 0
  for slot, source in order {
    if slot != source { count += 1 }
  }

  count
}

// Swaps two of the unpinned days, reverses a run of them, or has two runs trade places.
fn neighbor(order: [Int], free_slots: [Int], edit rng: random.Rng) -> List<Int> {
  one = rng.below(free_slots.size)
  other = (one + 1 + rng.below(free_slots.size - 1)) % free_slots.size
  span = free_slots[min(one, other)..max(one, other) + 1]
  var next: List<Int> = order
  match rng.below(3) {
    0 => next.swap(span[0], span[span.size - 1])
    1 => for at, slot in span { next[slot] = order[span[span.size - 1 - at]] }
    else => {
      turn = 1 + rng.below(span.size - 1)
      for at, slot in span { next[slot] = order[span[(at + turn) % span.size]] }
    }
  }

  next
}
