// What a stroke of a brush does to a plan. It covers a rectangle of the chart.
import extra/data_table/cells { Block, Cell }
import ./plan { Plan }

pub table Brush | label: Str {
  work          | "Works"
  unavailable   | "Unavailable"
}

// A cell's `line` is the actor's place in the cast, and its `column` is a slot.
pub data Stroke { brush: Brush, is_erasing: Bool, from: Cell, to: Cell }

// A stroke that begins on the brush's own paint takes it off.
pub fn Stroke.begin(plan: Plan, brush: Brush, cell: Cell) -> Stroke {
  Stroke { brush, is_erasing: is_painted(plan, brush, cell), from: cell, to: cell }
}

fn is_painted(plan: Plan, brush: Brush, cell: Cell) -> Bool {
  actor = plan.cast[cell.line]
  match brush {
    :work => plan.days[cell.column].calls(actor)
    :unavailable => actor.unavailable.has(plan.dates[cell.column])
  }
}

pub fn Stroke.applied_to(self, plan: Plan) -> Plan {
  block = Block.between(@from, @to)
  var cast = plan.cast, days = plan.days
  for line in block.top..=block.bottom {
    for slot in block.left..=block.right {
      match @brush {
        :work => set_member(edit days[slot].cast, cast[line].id, not @is_erasing)
        :unavailable => set_member(edit cast[line].unavailable, plan.dates[slot], not @is_erasing)
      }
    }
  }

  Plan { ..plan, cast, days }
}

// The list is kept sorted, so that plans which mean the same are equal.
fn set_member<T: Ordered + Equal + Copy + Owned>(edit items: List<T>, item: T, is_member: Bool) {
  items.retain(other => other != item)
  if is_member { items.push(item) }
  items.sort()
}
