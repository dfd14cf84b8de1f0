// What a stroke of a brush does to a plan. It covers a rectangle of the chart.
import time { Date }
import extra/data_table/cells { Block }
import ./plan { Actor, Day, Plan }

pub table Brush | label: Str {
  work          | "Works"
  unavailable   | "Unavailable"
}

// Where a cell is in the chart. Its `line` is the actor's place in the cast, and its `column` is a
// slot.
pub type Position = cells.Cell

pub data Stroke { brush: Brush, is_erasing: Bool, from: Position, to: Position }

// A stroke that begins on the brush's own paint takes it off.
pub fn Stroke.begin(plan: Plan, brush: Brush, position: Position) -> Stroke {
  Stroke { brush, is_erasing: is_painted(plan, brush, position), from: position, to: position }
}

fn is_painted(plan: Plan, brush: Brush, position: Position) -> Bool {
  actor = plan.cast[position.line]
  match brush {
    :work => plan.days[position.column].calls(actor)
    :unavailable => actor.unavailable.has(plan.dates[position.column])
  }
}

pub fn Stroke.applied_to(self, plan: Plan) -> Plan {
  claim @turns(plan, result)

  block = Block.between(@from, @to)
  var cast = plan.cast, days = plan.days
  for line in block.top..block.bottom + 1 {
    invariant @has_reached(plan, cast, days, line, block.left)

    for slot in block.left..block.right + 1 {
      invariant @has_reached(plan, cast, days, line, slot)

      match @brush {
        :work => set_member(edit days[slot].cast, cast[line].id, not @is_erasing)
        :unavailable => set_member(edit cast[line].unavailable, plan.dates[slot], not @is_erasing)
      }
    }
  }

  Plan { ..plan, cast, days }
}

// The stroke's rectangle is painted or erased, and nothing else has changed.
pub spec fn Stroke.turns(self, before: Plan, after: Plan) -> Bool {
  identical(after, Plan { ..before, cast: after.cast, days: after.days })
    and @has_reached(before, after.cast, after.days, max(@from.line, @to.line) + 1, 0)
}

// The same for just the cells that come before this one, a line at a time.
spec fn Stroke.has_reached(
  self,
  plan: Plan,
  cast: [Actor],
  days: [Day],
  line: Int,
  slot: Int,
) -> Bool {
  cast.size == plan.cast.size
    and days.size == plan.days.size
    and (every at, day in plan.days {
      identical(days[at], Day { ..day, cast: days[at].cast }) and every id: Int {
        is_covered = @brush == :work
          and any place, actor in plan.cast { actor.id == id and @covers(place, at, line, slot) }
        days[at].cast.has(id) == if is_covered { not @is_erasing } else { day.cast.has(id) }
      }
    })
    and every place, actor in plan.cast {
      identical(cast[place], Actor { ..actor, unavailable: cast[place].unavailable })
        and every date: Date {
          is_covered = @brush == :unavailable
            and any at, it in plan.dates { it == date and @covers(place, at, line, slot) }
          cast[place].unavailable.has(date)
            == if is_covered { not @is_erasing } else { actor.unavailable.has(date) }
        }
    }
}

spec fn Stroke.covers(self, place: Int, at: Int, line: Int, slot: Int) -> Bool {
  min(@from.line, @to.line) <= place <= max(@from.line, @to.line)
    and min(@from.column, @to.column) <= at <= max(@from.column, @to.column)
    and (place < line or (place == line and at < slot))
}

// The list is kept sorted, so that plans which mean the same are equal.
fn set_member<T: Ordered + Equal + Copy + Owned>(edit items: List<T>, item: T, is_member: Bool) {
  claim every other: T {
    items.has(other) == if other == item { is_member } else { (old items).has(other) }
  }

  items.retain(other => other != item)
  if is_member { items.push(item) }
  items.sort()
}
