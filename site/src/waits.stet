// The stretches for which actors are paid to wait.
import time { Date }
import ./chart { Chart, Row }
import ./pay
import ./plan { Actor, Money }

// `days_short` is how much longer the gap would have to be for a release, if one is allowed.
pub data Wait { actor: Actor, first: Date, last: Date, days: Int, cost: Money, days_short: Int? }

pub fn costliest_first(chart: Chart) -> List<Wait> {
  chart.rows
    .flat_map(row => waits_in(row, chart.plan.dates))
    .filter(wait => wait.cost > 0)
    .sorted_by(wait => -wait.cost.units)
}

fn waits_in(row: Row, dates: [Date]) -> List<Wait> {
  var waits = List<Wait>(), last_call = 0
  for slot, cell in row.cells {
    if cell.mark != :work { continue }
    if slot > 0 and row.cells[slot - 1].mark == :hold {
      held = row.cells[last_call + 1..slot]
      waits.push(Wait {
        actor: row.actor,
        first: dates[last_call + 1],
        last: dates[slot - 1],
        days: held.size,
        cost: held.sum(day => day.pay),
        days_short: pay.days_short(row.actor.release, dates, last_call, slot),
      })
    }

    last_call = slot
  }

  waits
}
