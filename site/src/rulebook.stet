// A plan's rules as tables that are made once, for the code that tries a great many orders. A slip
// here could only make that code worse, since schedule.stet judges whatever it finds.
import ./plan { Plan }
import ./rules
import ./schedule

// A day is known by its slot in the plan.
pub type Rulebook {
  pub readonly size: Size,
  pub readonly free_slots: List<Int>,
  // By day and by slot.
  pub readonly can_shoot: List<List<Bool>>,
  // By day, the unpinned slots that it can be shot in, in order.
  pub readonly open_slots: List<List<Int>>,
  // By day, the days that it's shot after, and those that are shot after it.
  pub readonly leaders: List<List<Int>>,
  pub readonly followers: List<List<Int>>,
  // Each pair of a leader and its follower.
  pub readonly links: List<(Int, Int)>,
  is_night: List<Bool>,
  // By slot.
  needs_rest: List<Bool>,
}
  claim are_below(@free_slots, @size) and @is_night.size == @size and @needs_rest.size == @size
  claim @can_shoot.size == @size and every row in @can_shoot { row.size == @size }
  claim @open_slots.size == @size and every row in @open_slots { are_below(row, @size) }
  claim @leaders.size == @size and every row in @leaders { are_below(row, @size) }
  claim @followers.size == @size and every row in @followers { are_below(row, @size) }

pub spec fn are_below(numbers: [Int], size: Int) -> Bool {
  every number in numbers { 0 <= number < size }
}

pub fn Rulebook.new(plan: Plan) -> Rulebook {
  claim never panics
  claim result.size == plan.days.size

  slots = schedule.same_order(plan.days.size)
  free_slots = slots.filter(slot => not plan.days[slot].is_pinned)
  can_shoot = plan.days.map(day => plan.dates.map(date => plan.can_shoot(day, date)))
  leaders = slots.map(slot => rules.leaders_of(plan, slot))
  Rulebook {
    size: plan.days.size,
    free_slots,
    can_shoot,
    open_slots: can_shoot.map(suits => free_slots.filter(slot => suits[slot])),
    leaders,
    followers: plan.days.map(day => slots.filter(slot => plan.days[slot].follows(day))),
    links: slots.flat_map(slot => leaders[slot].map(leader => (leader, slot))),
    is_night: plan.days.map(day => day.is_night()),
    needs_rest: slots.map(slot => rules.needs_rest(plan, slot)),
  }
}

// Whether the order has a day shoot in this slot with no rest after a night.
pub fn Rulebook.lacks_rest(self, order: [Int], slot: Int) -> Bool {
  0 < slot < @size
    and @needs_rest[slot]
    and @is_night[order[slot - 1]]
    and not @is_night[order[slot]]
}

// Roughly how many operations it takes to look at every rule.
pub fn Rulebook.effort(self) -> Int { 1 + 2 * @size + @links.size }
