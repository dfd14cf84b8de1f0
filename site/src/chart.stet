// Everything that the cast chart shows, worked out here so that the views only have to draw it.
import ./columns {
  Column, are_columns_of, columns_of, dark_days_before, ends_dark, slot_after, working_days,
}
import ./pay { Mark }
import ./plan { Actor, Money, Plan }

part proofs/chart

// `pay` is for all the days in the cell's column.
pub data Cell { mark: Mark, code: Text, is_unavailable: Bool, pay: Money }

pub data Row {
  actor: Actor,
  cells: List<Cell>,
  work_days: Int,
  hold_days: Int,
  released_days: Int,
  hold_pay: Money,
  total: Money,
}

pub type Chart {
  pub readonly plan: Plan,
  pub readonly columns: List<Column>,
  pub readonly rows: List<Row>,
}
  claim are_columns_of(@plan, @columns)
  claim @rows.size == @plan.cast.size
  claim every line, row in @rows { is_row_of(@plan, @columns, @plan.cast[line], row) }

// The row is this actor's, with a cell for every column, and figures that are their own.
spec fn is_row_of(plan: Plan, columns: [Column], actor: Actor, row: Row) -> Bool {
  identical(row.actor, actor)
    and row.cells.size == columns.size
    and (every at, cell in row.cells { is_cell_of(plan, actor, columns[at], cell) })
    and row.work_days == calls_of(plan, actor)
    and row.hold_days == days_marked(plan, actor, :hold)
    and row.released_days == days_marked(plan, actor, :released)
    and row.hold_pay == pay.pay_for(actor, :hold) * row.hold_days
    and row.total == actor.day_rate * row.work_days + row.hold_pay
    and row.total == pay.owed_to(plan, actor)
}

spec fn is_cell_of(plan: Plan, actor: Actor, column: Column, cell: Cell) -> Bool {
  require 0 <= column.slot < plan.days.size

  cell.mark == pay.mark_in(plan, actor, column)
    and cell.code == letters(plan, actor, column)
    and cell.is_unavailable
      == (not column.is_dark and actor.unavailable.has(plan.dates[column.slot]))
    and cell.pay == pay.pay_for(actor, cell.mark) * column.days
}

spec fn calls_of(plan: Plan, actor: Actor) -> Int { plan.days.count(day => day.cast.has(actor.id)) }

spec fn days_marked(plan: Plan, actor: Actor, mark: Mark) -> Int {
  days_marked_before(plan, actor, mark, plan.days.size)
}

// This counts the dates in the slots before `end`, and the dark days between them.
spec fn days_marked_before(plan: Plan, actor: Actor, mark: Mark, end: Int) -> Int {
  require 0 <= end <= plan.days.size

  range_list(0, end).sum(slot => {
    (if pay.mark_at(plan, actor, slot) == mark { 1 } else { 0 })
      + (if pay.mark_before(plan, actor, slot) == mark { dark_days_before(plan, slot) } else { 0 })
  })
}

// S is on an actor's first call and F on their last. D comes just before a release, and P just
// after.
spec fn letters(plan: Plan, actor: Actor, column: Column) -> Str {
  require 0 <= column.slot < plan.days.size

  slot = column.slot
  is_first = every earlier in 0..slot { not plan.days[earlier].cast.has(actor.id) }
  is_last = every later in slot + 1..plan.days.size { not plan.days[later].cast.has(actor.id) }
  is_pickup = slot > 0
    and (pay.mark_at(plan, actor, slot - 1) == :released or is_dark_release(plan, actor, slot))
  is_drop = slot + 1 < plan.days.size
    and (pay.mark_at(plan, actor, slot + 1) == :released or is_dark_release(plan, actor, slot + 1))
  match pay.mark_in(plan, actor, column) {
    :off => ""
    :hold => "H"
    :released => "R"
    :work => (if is_first { "S" } else if is_pickup { "P" } else { "" })
      + "W"
      + (if is_last { "F" } else if is_drop { "D" } else { "" })
  }
}

// Whether there are dark days just before the slot, for which the actor is released.
spec fn is_dark_release(plan: Plan, actor: Actor, slot: Int) -> Bool {
  require 0 <= slot < plan.days.size

  dark_days_before(plan, slot) > 0 and pay.mark_before(plan, actor, slot) == :released
}

pub fn Chart.of(plan: Plan) -> Chart {
  claim identical(result.plan, plan)

  columns = columns_of(plan)
  Chart { plan, columns, rows: plan.cast.map(actor => row_of(plan, columns, actor)) }
}

// However few days are shot, someone who agreed to no release is paid for at least as many days as
// the working week has from one of their calls to another.
pub proof fn is_never_short(chart: Chart, line: Int, first: Int, last: Int) {
  require 0 <= line < chart.rows.size and 0 <= first <= last < chart.plan.days.size
  require chart.plan.cast[line].release == :not_allowed
  require every slot in [first, last] { chart.plan.days[slot].cast.has(chart.plan.cast[line].id) }
  claim chart.rows[line].work_days + chart.rows[line].hold_days >= working_days(
    chart.plan.week,
    chart.plan.dates[first].day_number(),
    chart.plan.dates[last].day_number() + 1,
  )

  (plan, actor) = (chart.plan, chart.plan.cast[line])
  pays_through(plan, actor, first, last, last)
  splits_into_work_and_holds(plan, actor, plan.days.size)
  range_list_join(0, last + 1, plan.days.size)
}

fn row_of(plan: Plan, columns: [Column], actor: Actor) -> Row {
  proved require are_columns_of(plan, columns)
  claim is_row_of(plan, columns, actor, result)

  marks = columns.map(column => pay.mark_in(plan, actor, column))
  prove every at in 0..columns.size { code_at(marks, at) == letters(plan, actor, columns[at]) } by {
    has_its_letters(plan, columns, actor, marks, at)
  }

  cells = List.filled_by(columns.size, at => Cell {
    mark: marks[at],
    code: code_at(marks, at),
    is_unavailable: not columns[at].is_dark and actor.unavailable.has(columns[at].first),
    pay: pay.pay_for(actor, marks[at]) * columns[at].days,
  })

  proof counts_by_column(plan, columns, columns.size, actor, :work)
  proof counts_by_column(plan, columns, columns.size, actor, :hold)
  proof counts_by_column(plan, columns, columns.size, actor, :released)
  proof splits_into_work_and_holds(plan, actor, plan.days.size)
  work_days = count_days(columns, marks, :work)
  hold_days = count_days(columns, marks, :hold)
  hold_pay = pay.pay_for(actor, :hold) * hold_days
  Row {
    actor,
    cells,
    work_days,
    hold_days,
    released_days: count_days(columns, marks, :released),
    hold_pay,
    total: actor.day_rate * work_days + hold_pay,
  }
}

fn count_days(columns: [Column], marks: [Mark], wanted: Mark) -> Int {
  require marks.size == columns.size
  claim result
    == range_list(0, columns.size).sum(at => if marks[at] == wanted { columns[at].days } else { 0 })

  var days = 0
  for at, column in columns {
    if marks[at] == wanted { days += column.days }
  }

  days
}

// The letters of a Day Out of Days report. A day of work may also be a Start or a Pickup after a
// release, and a Finish or a Drop before one.
fn code_at(marks: [Mark], at: Int) -> Text {
  match marks[at] {
    :off => ""
    :hold => "H"
    :released => "R"
    :work => "{opening(marks.get(at - 1))}W{closing(marks.get(at + 1))}"
  }
}

table opening(previous: Mark?) -> Str {
  none or :off   => "S"
  :released      => "P"
  :work or :hold => ""
}

table closing(next: Mark?) -> Str {
  none or :off   => "F"
  :released      => "D"
  :work or :hold => ""
}

pub fn Chart.total(self) -> Money {
  claim result == pay.owed_to_cast(@plan)

  @rows.sum(row => row.total)
}

pub fn Chart.hold_pay(self) -> Money {
  claim result
    == @plan.cast.sum(actor => pay.pay_for(actor, :hold) * days_marked(@plan, actor, :hold))

  @rows.sum(row => row.hold_pay)
}

pub fn Chart.work_pay(self) -> Money {
  claim result == @plan.cast.sum(actor => actor.day_rate * calls_of(@plan, actor))

  @total() - @hold_pay()
}

pub fn Chart.work_days(self) -> Int {
  claim result == @plan.cast.sum(actor => calls_of(@plan, actor))

  @rows.sum(row => row.work_days)
}

pub fn Chart.hold_days(self) -> Int {
  claim result == @plan.cast.sum(actor => days_marked(@plan, actor, :hold))

  @rows.sum(row => row.hold_days)
}

pub fn Chart.released_days(self) -> Int {
  claim result == @plan.cast.sum(actor => days_marked(@plan, actor, :released))

  @rows.sum(row => row.released_days)
}

pub fn Chart.working_by_column(self) -> List<Int> {
  claim result.size == @columns.size
  claim every at, column in @columns {
    result[at] == @plan.cast.count(
      actor => not column.is_dark and @plan.days[column.slot].cast.has(actor.id)
    )
  }

  List.filled_by(@columns.size, at => @rows.count(row => row.cells[at].mark == :work))
}

// What's paid to the people who are on hold, for each column.
pub fn Chart.hold_pay_by_column(self) -> List<Money> {
  claim result.size == @columns.size
  claim every at, column in @columns {
    result[at] == @plan.cast.sum(actor => if pay.mark_in(@plan, actor, column) == :hold {
      pay.pay_for(actor, :hold) * column.days
    } else {
      0
    })
  }

  List.filled_by(@columns.size, at => {
    @rows.sum(row => if row.cells[at].mark == :hold { row.cells[at].pay } else { 0 })
  })
}
