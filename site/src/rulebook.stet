// A plan's rules as tables that are made once, for the code that tries a great many orders. A
// mistake here could only make that code worse, since schedule.stet judges whatever it finds.
import ./plan { Plan }
import ./rules

// A day is known by its slot in the plan.
pub type Rulebook {
  pub readonly size: Size,
  pub readonly free_slots: List<Int>,
  // By day, whether it's unpinned.
  pub readonly is_free: List<Bool>,
  // By day and by slot.
  pub readonly can_shoot: List<List<Bool>>,
  // By day, the unpinned slots that it can be shot in, in order.
  pub readonly open_slots: List<List<Int>>,
  // By day, the days that it's shot after, and those that are shot after it.
  pub readonly leaders: List<List<Int>>,
  pub readonly followers: List<List<Int>>,
  // Each pair of a leader and its follower.
  pub readonly links: List<(Int, Int)>,
  // Whether there's a night that needs a rest.
  has_nights: Bool,
  is_night: List<Bool>,
  // By slot.
  needs_rest: List<Bool>,
}
  claim are_below(@free_slots, @size) and @is_night.size == @size and @needs_rest.size == @size
  claim @can_shoot.size == @size and every row in @can_shoot { row.size == @size }
  claim @open_slots.size == @size and every row in @open_slots { are_below(row, @size) }
  claim @leaders.size == @size and every row in @leaders { are_below(row, @size) }
  claim @followers.size == @size and every row in @followers { are_below(row, @size) }

pub spec fn are_below(numbers: [Int], size: Int) -> Bool {
  every number in numbers { 0 <= number < size }
}

pub fn Rulebook.new(plan: Plan) -> Rulebook {
  claim never panics
  claim result.size == plan.days.size

  slots = plan.slots()
  free_slots = slots.filter(slot => not plan.days[slot].is_pinned)
  can_shoot = plan.days.map(day => plan.dates.map(date => plan.can_shoot(day, date)))
  leaders = slots.map(slot => rules.leaders_of(plan, slot))
  Rulebook {
    size: plan.days.size,
    free_slots,
    is_free: plan.days.map(day => not day.is_pinned),
    can_shoot,
    open_slots: can_shoot.map(suits => free_slots.filter(slot => suits[slot])),
    leaders,
    followers: plan.days.map(day => slots.filter(slot => plan.days[slot].follows(day))),
    links: slots.flat_map(slot => leaders[slot].map(leader => (leader, slot))),
    has_nights: plan.rests_after_nights and plan.days.any(day => day.is_night()),
    is_night: plan.days.map(day => day.is_night()),
    needs_rest: slots.map(slot => rules.needs_rest(plan, slot)),
  }
}

// Whether the order has a day shoot in this slot with no rest after a night.
pub fn Rulebook.lacks_rest(self, order: [Int], slot: Int) -> Bool {
  0 < slot < @size
    and @needs_rest[slot]
    and @is_night[order[slot - 1]]
    and not @is_night[order[slot]]
}

// Whether rest or a link ties any day to another.
pub fn Rulebook.ties_days(self) -> Bool { @has_nights or not @links.is_empty() }

// How often the order breaks those two rules.
pub fn Rulebook.count_breaches(self, order: [Int]) -> Int {
  var count = 0
  if @has_nights {
    for slot in 1..@size {
      if @lacks_rest(order, slot) { count += 1 }
    }
  }

  if @links.is_empty() { return count }
  slots = slots_in(order)
  count + @links.count(((leader, follower)) => slots[leader] >= slots[follower])
}

// By day, the slot that the order gives it.
pub fn slots_in(order: [Int]) -> List<Int> {
  claim result.size == order.size and are_below(result, order.size)

  var slots = List.filled(order.size, 0)
  for slot, day in order { slots[day] = slot }
  slots
}

// Roughly how many operations it takes to look at every rule.
pub fn Rulebook.effort(self) -> Int { 1 + 2 * @size + @links.size }
