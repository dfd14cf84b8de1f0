// Everything that the cast chart shows, worked out here so that the views only have to draw it.
import ./pay { Mark }
import ./plan { Actor, Money, Plan }

pub data Cell { mark: Mark, code: Text, is_unavailable: Bool, pay: Money }

pub data Row {
  actor: Actor,
  cells: List<Cell>,
  work_days: Int,
  hold_days: Int,
  released_days: Int,
  hold_pay: Money,
  total: Money,
}

pub data Chart { plan: Plan, rows: List<Row> }

pub fn Chart.of(plan: Plan) -> Chart {
  claim result.total() == pay.total_cost(plan)
  claim result.rows.size == plan.cast.size
  claim every line, row in result.rows {
    every slot, cell in row.cells { cell.mark == pay.mark_at(plan, plan.cast[line], slot) }
  }

  Chart { plan, rows: plan.cast.map(actor => row_of(plan, actor)) }
}

fn row_of(plan: Plan, actor: Actor) -> Row {
  claim result.total == pay.actor_cost(plan, actor)
  claim result.cells.size == plan.days.size
  claim every slot, cell in result.cells { cell.mark == pay.mark_at(plan, actor, slot) }

  marks = pay.marks(plan, actor)
  cells = List.filled_by(marks.size, slot => Cell {
    mark: marks[slot],
    code: code_at(marks, slot),
    is_unavailable: actor.unavailable.has(plan.dates[slot]),
    pay: pay.pay_for(actor, marks[slot]),
  })

  hold_days = marks.count(mark => mark == :hold)
  Row {
    actor,
    cells,
    work_days: marks.count(mark => mark == :work),
    hold_days,
    released_days: marks.count(mark => mark == :released),
    hold_pay: pay.pay_for(actor, :hold) * hold_days,
    total: marks.sum(mark => pay.pay_for(actor, mark)),
  }
}

// The letters of a Day Out of Days report. A day of work may also be a Start or a Pickup after a
// release, and a Finish or a Drop before one.
fn code_at(marks: [Mark], slot: Int) -> Text {
  match marks[slot] {
    :off => ""
    :hold => "H"
    :released => "R"
    :work => "{opening(marks.get(slot - 1))}W{closing(marks.get(slot + 1))}"
  }
}

table opening(previous: Mark?) -> Str {
  none or :off   => "S"
  :released      => "P"
  :work or :hold => ""
}

table closing(next: Mark?) -> Str {
  none or :off   => "F"
  :released      => "D"
  :work or :hold => ""
}

pub fn Chart.total(self) -> Money { @rows.sum(row => row.total) }
pub fn Chart.hold_pay(self) -> Money { @rows.sum(row => row.hold_pay) }
pub fn Chart.work_pay(self) -> Money { @total() - @hold_pay() }
pub fn Chart.work_days(self) -> Int { @rows.sum(row => row.work_days) }
pub fn Chart.hold_days(self) -> Int { @rows.sum(row => row.hold_days) }
pub fn Chart.released_days(self) -> Int { @rows.sum(row => row.released_days) }

pub fn Chart.working_by_date(self) -> List<Int> {
  List.filled_by(@plan.dates.size, slot => @rows.count(row => row.cells[slot].mark == :work))
}

// What's paid to the people who are on hold, for each date.
pub fn Chart.hold_pay_by_date(self) -> List<Money> {
  List.filled_by(@plan.dates.size, slot => {
    @rows.sum(row => if row.cells[slot].mark == :hold { row.cells[slot].pay } else { 0 })
  })
}
