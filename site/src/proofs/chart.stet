// The chart goes column by column, and its claims go slot by slot. These show that the two agree.
part of chart

proof fn counts_by_column(plan: Plan, columns: [Column], count: Int, actor: Actor, mark: Mark) {
  require are_columns_of(plan, columns) and 0 <= count <= columns.size

  spec next = slot_after(columns, count)
  claim columns[..count].sum(it => if pay.mark_in(plan, actor, it) == mark { it.days } else { 0 })
    == days_marked_before(plan, actor, mark, next)
      + if ends_dark(columns, count) and pay.mark_before(plan, actor, next) == mark {
        dark_days_before(plan, next)
      } else {
        0
      }

  if count > 0 { counts_by_column(plan, columns, count - 1, actor, mark) }
}

proof fn splits_into_work_and_holds(plan: Plan, actor: Actor, end: Int) {
  require 0 <= end <= plan.days.size
  claim days_marked_before(plan, actor, :work, end)
    == plan.days[..end].count(day => day.cast.has(actor.id))
  claim range_list(0, end).sum(slot => {
    pay.pay_for(actor, pay.mark_at(plan, actor, slot))
      + pay.pay_for(actor, pay.mark_before(plan, actor, slot)) * dark_days_before(plan, slot)
  })
    == actor.day_rate * days_marked_before(plan, actor, :work, end)
      + pay.pay_for(actor, :hold) * days_marked_before(plan, actor, :hold, end)

  if end > 0 {
    slot = end - 1
    splits_into_work_and_holds(plan, actor, slot)
    worked = Int(pay.mark_at(plan, actor, slot) == :work)
    held = Int(pay.mark_at(plan, actor, slot) == :hold)
      + if pay.mark_before(plan, actor, slot) == :hold { dark_days_before(plan, slot) } else { 0 }
    prove days_marked_before(plan, actor, :work, end)
      == days_marked_before(plan, actor, :work, slot) + worked
    prove days_marked_before(plan, actor, :hold, end)
      == days_marked_before(plan, actor, :hold, slot) + held
    prove pay.pay_for(actor, pay.mark_at(plan, actor, slot))
        + pay.pay_for(actor, pay.mark_before(plan, actor, slot)) * dark_days_before(plan, slot)
      == actor.day_rate * worked + pay.pay_for(actor, :hold) * held
    prove actor.day_rate * days_marked_before(plan, actor, :work, end)
      == actor.day_rate * days_marked_before(plan, actor, :work, slot) + actor.day_rate * worked
    prove pay.pay_for(actor, :hold) * days_marked_before(plan, actor, :hold, end)
      == pay.pay_for(actor, :hold) * days_marked_before(plan, actor, :hold, slot)
        + pay.pay_for(actor, :hold) * held
  }
}

proof fn has_its_letters(plan: Plan, columns: [Column], actor: Actor, marks: [Mark], at: Int) {
  require are_columns_of(plan, columns) and 0 <= at < columns.size and marks.size == columns.size
  require every it, column in columns { marks[it] == pay.mark_in(plan, actor, column) }
  claim code_at(marks, at) == letters(plan, actor, columns[at])

  slot = columns[at].slot
  if marks[at] == :work {
    prove (at == 0) == (slot == 0)
    prove (at + 1 == columns.size) == (slot + 1 == plan.days.size)
    if slot > 0 {
      prove marks[at - 1]
        == if dark_days_before(plan, slot) > 0 {
          pay.mark_before(plan, actor, slot)
        } else {
          pay.mark_at(plan, actor, slot - 1)
        }

      prove pay.mark_at(plan, actor, slot - 1) == :work
        or pay.mark_at(plan, actor, slot - 1) == pay.mark_before(plan, actor, slot)
    }

    if slot + 1 < plan.days.size {
      prove marks[at + 1]
        == if dark_days_before(plan, slot + 1) > 0 {
          pay.mark_before(plan, actor, slot + 1)
        } else {
          pay.mark_at(plan, actor, slot + 1)
        }

      prove pay.mark_at(plan, actor, slot + 1) == :work
        or pay.mark_at(plan, actor, slot + 1) == pay.mark_before(plan, actor, slot + 1)
    }
  }
}

proof fn pays_through(plan: Plan, actor: Actor, first: Int, last: Int, slot: Int) {
  require 0 <= first <= slot <= last < plan.days.size and actor.release == :not_allowed
  require plan.days[first].calls(actor) and plan.days[last].calls(actor)
  claim days_marked_before(plan, actor, :work, slot + 1)
      + days_marked_before(plan, actor, :hold, slot + 1)
    >= working_days(plan.week, plan.dates[first].day_number(), plan.dates[slot].day_number() + 1)

  if slot > first {
    pays_through(plan, actor, first, last, slot - 1)
    (from, to) = (plan.dates[slot - 1].day_number() + 1, plan.dates[slot].day_number())
    prove plan.dates[first] <= plan.dates[slot - 1]
    range_list_join(plan.dates[first].day_number(), from, to)
    prove pay.mark_before(plan, actor, slot) == :hold
    prove pay.mark_at(plan, actor, slot) is :work | :hold
    start = plan.dates[first].day_number()
    prove working_days(plan.week, start, to)
      == working_days(plan.week, start, from) + dark_days_before(plan, slot)
    prove working_days(plan.week, start, to + 1) <= working_days(plan.week, start, to) + 1
    prove days_marked_before(plan, actor, :work, slot + 1)
      >= days_marked_before(plan, actor, :work, slot) + Int(pay.mark_at(plan, actor, slot) == :work)
    prove days_marked_before(plan, actor, :hold, slot + 1)
      >= days_marked_before(plan, actor, :hold, slot)
        + Int(pay.mark_at(plan, actor, slot) == :hold)
        + dark_days_before(plan, slot)
  }
}
