// Everything that the cast chart shows, worked out here so that the views only have to draw it.
import ./pay { Mark }
import ./plan { Actor, Money, Plan }

pub data Cell { mark: Mark, code: Text, is_unavailable: Bool, pay: Money }

pub data Row {
  actor: Actor,
  cells: List<Cell>,
  work_days: Int,
  hold_days: Int,
  released_days: Int,
  hold_pay: Money,
  total: Money,
}

pub type Chart { pub readonly plan: Plan, pub readonly rows: List<Row> }
  claim @rows.size == @plan.cast.size
  claim every line, row in @rows { is_row_of(@plan, @plan.cast[line], row) }

// The row is this actor's, with a cell for every date, and figures that are their own.
spec fn is_row_of(plan: Plan, actor: Actor, row: Row) -> Bool {
  identical(row.actor, actor)
    and row.cells.size == plan.dates.size
    and (every slot, cell in row.cells { is_cell_of(plan, actor, slot, cell) })
    and row.work_days == calls_of(plan, actor)
    and row.hold_days == days_marked(plan, actor, :hold)
    and row.released_days == days_marked(plan, actor, :released)
    and row.hold_pay == pay.pay_for(actor, :hold) * row.hold_days
    and row.total == actor.day_rate * row.work_days + row.hold_pay
    and row.total == pay.owed_to(plan, actor)
}

spec fn is_cell_of(plan: Plan, actor: Actor, slot: Int, cell: Cell) -> Bool {
  require 0 <= slot < plan.days.size

  cell.mark == pay.mark_at(plan, actor, slot)
    and cell.code == letters(plan, actor, slot)
    and cell.is_unavailable == actor.unavailable.has(plan.dates[slot])
    and cell.pay == pay.pay_for(actor, cell.mark)
}

spec fn calls_of(plan: Plan, actor: Actor) -> Int { plan.days.count(day => day.cast.has(actor.id)) }

spec fn days_marked(plan: Plan, actor: Actor, mark: Mark) -> Int {
  range_list(0, plan.days.size).count(slot => pay.mark_at(plan, actor, slot) == mark)
}

// S is on an actor's first call and F on their last. D comes just before a release, and P just
// after.
spec fn letters(plan: Plan, actor: Actor, slot: Int) -> Str {
  require 0 <= slot < plan.days.size

  is_first = every earlier in 0..slot { not plan.days[earlier].cast.has(actor.id) }
  is_last = every later in slot + 1..plan.days.size { not plan.days[later].cast.has(actor.id) }
  is_pickup = slot > 0 and pay.mark_at(plan, actor, slot - 1) == :released
  is_drop = slot + 1 < plan.days.size and pay.mark_at(plan, actor, slot + 1) == :released
  match pay.mark_at(plan, actor, slot) {
    :off => ""
    :hold => "H"
    :released => "R"
    :work => (if is_first { "S" } else if is_pickup { "P" } else { "" })
      + "W"
      + (if is_last { "F" } else if is_drop { "D" } else { "" })
  }
}

pub fn Chart.of(plan: Plan) -> Chart {
  claim identical(result.plan, plan)

  Chart { plan, rows: plan.cast.map(actor => row_of(plan, actor)) }
}

fn row_of(plan: Plan, actor: Actor) -> Row {
  claim is_row_of(plan, actor, result)

  marks = pay.marks(plan, actor)
  cells = List.filled_by(marks.size, slot => Cell {
    mark: marks[slot],
    code: code_at(marks, slot),
    is_unavailable: actor.unavailable.has(plan.dates[slot]),
    pay: pay.pay_for(actor, marks[slot]),
  })

  proof splits_into_work_and_holds(actor, marks)
  hold_days = marks.count(mark => mark == :hold)
  Row {
    actor,
    cells,
    work_days: marks.count(mark => mark == :work),
    hold_days,
    released_days: marks.count(mark => mark == :released),
    hold_pay: pay.pay_for(actor, :hold) * hold_days,
    total: marks.sum(mark => pay.pay_for(actor, mark)),
  }
}

proof fn splits_into_work_and_holds(actor: Actor, marks: [Mark]) {
  claim marks.sum(mark => pay.pay_for(actor, mark))
    == actor.day_rate * marks.count(mark => mark == :work)
      + pay.pay_for(actor, :hold) * marks.count(mark => mark == :hold)
}

// The letters of a Day Out of Days report. A day of work may also be a Start or a Pickup after a
// release, and a Finish or a Drop before one.
fn code_at(marks: [Mark], slot: Int) -> Text {
  match marks[slot] {
    :off => ""
    :hold => "H"
    :released => "R"
    :work => "{opening(marks.get(slot - 1))}W{closing(marks.get(slot + 1))}"
  }
}

table opening(previous: Mark?) -> Str {
  none or :off   => "S"
  :released      => "P"
  :work or :hold => ""
}

table closing(next: Mark?) -> Str {
  none or :off   => "F"
  :released      => "D"
  :work or :hold => ""
}

pub fn Chart.total(self) -> Money {
  claim result == pay.owed_to_cast(@plan)

  @rows.sum(row => row.total)
}

pub fn Chart.hold_pay(self) -> Money {
  claim result
    == @plan.cast.sum(actor => pay.pay_for(actor, :hold) * days_marked(@plan, actor, :hold))

  @rows.sum(row => row.hold_pay)
}

pub fn Chart.work_pay(self) -> Money {
  claim result == @plan.cast.sum(actor => actor.day_rate * calls_of(@plan, actor))

  @total() - @hold_pay()
}

pub fn Chart.work_days(self) -> Int {
  claim result == @plan.cast.sum(actor => calls_of(@plan, actor))

  @rows.sum(row => row.work_days)
}

pub fn Chart.hold_days(self) -> Int {
  claim result == @plan.cast.sum(actor => days_marked(@plan, actor, :hold))

  @rows.sum(row => row.hold_days)
}

pub fn Chart.released_days(self) -> Int {
  claim result == @plan.cast.sum(actor => days_marked(@plan, actor, :released))

  @rows.sum(row => row.released_days)
}

pub fn Chart.working_by_date(self) -> List<Int> {
  claim result.size == @plan.dates.size
  claim every slot, count in result {
    count == @plan.cast.count(actor => @plan.days[slot].cast.has(actor.id))
  }

  List.filled_by(@plan.dates.size, slot => @rows.count(row => row.cells[slot].mark == :work))
}

// What's paid to the people who are on hold, for each date.
pub fn Chart.hold_pay_by_date(self) -> List<Money> {
  claim result.size == @plan.dates.size
  claim every slot, amount in result {
    amount == @plan.cast.sum(actor => if pay.mark_at(@plan, actor, slot) == :hold {
      pay.pay_for(actor, :hold)
    } else {
      0
    })
  }

  List.filled_by(@plan.dates.size, slot => {
    @rows.sum(row => if row.cells[slot].mark == :hold { row.cells[slot].pay } else { 0 })
  })
}
