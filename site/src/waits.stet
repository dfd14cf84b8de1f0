// The stretches for which actors are paid to wait.
import time { Date }
import ./chart { Chart, Row }
import ./pay
import ./plan { Actor, Money }

// `days_short` is how much longer the gap would have to be for a release, if one is allowed.
pub data Wait { actor: Actor, first: Date, last: Date, days: Int, cost: Money, days_short: Int? }

pub fn costliest_first(chart: Chart) -> List<Wait> {
  chart.rows
    .flat_map(row => waits_in(row, chart))
    .filter(wait => wait.cost > 0)
    .sorted_by(wait => -wait.cost.units)
}

fn waits_in(row: Row, chart: Chart) -> List<Wait> {
  var waits = List<Wait>(), last_call = 0
  for at, cell in row.cells {
    if cell.mark != :work { continue }
    if at > 0 and row.cells[at - 1].mark == :hold {
      held = chart.columns[last_call + 1..at]
      (from, to) = (chart.columns[last_call].slot, chart.columns[at].slot)
      waits.push(Wait {
        actor: row.actor,
        first: held[0].first,
        last: held[held.size - 1].last,
        days: held.sum(column => column.days),
        cost: row.cells[last_call + 1..at].sum(it => it.pay),
        days_short: pay.days_short(row.actor.release, chart.plan.dates, from, to),
      })
    }

    last_call = at
  }

  waits
}
