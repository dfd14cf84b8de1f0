// What's under the chart: any rules of order, each actor's pay, and beside it the worst waits or a
// proposal's moves.
import fields
import extra/data_table
import ./chart { Chart, Row }
import ./move_list { MoveList }
import ./plan { Currency, Money }
import ./proposal
import ./rule_list { RuleList }
import ./rules
import ./waits { Wait }
import ./words

const most_waits_shown = 6

data PayLine {
  id: Int,
  name: Text,
  day_rate: Money,
  work_days: Int,
  hold_days: Int,
  released_days: Int,
  hold_pay: Money,
  total: Money,
}

pub PayLine is fields.Fields

fn pay_line(row: Row) -> PayLine {
  PayLine {
    id: row.actor.id,
    name: row.actor.name,
    day_rate: row.actor.day_rate,
    work_days: row.work_days,
    hold_days: row.hold_days,
    released_days: row.released_days,
    hold_pay: row.hold_pay,
    total: row.total,
  }
}

pub view Details(chart: Chart) {
  if rules.has_any(chart.plan) {
    <section id="rules" class="panel">
      <h2>"Rules of order"</h2>
      <RuleList plan={chart.plan}/>
    </section>
  }
  <div class="details">
    <section class="panel">
      <h2>"Pay sheet"</h2>
      <PaySheet chart={chart}/>
    </section>
    <section class="panel">
      if proposal.found is some(revision) {
        <h2>"What moves"</h2>
        <MoveList moves={revision.moves()}/>
      } else {
        <h2>"Costliest waits"</h2>
        <Waits all={waits.costliest_first(chart)} currency={chart.plan.currency}/>
      }
    </section>
  </div>
}

view PaySheet(chart: Chart) {
  live currency = chart.plan.currency
  live columns = [
    data_table.column("name", "Actor"),
    data_table.column("day_rate", "Day rate", width: 100),
    data_table.column("work_days", "Worked", width: 92),
    data_table.column("hold_days", "Held", width: 76),
    data_table.column("released_days", "Released", width: 100),
    data_table.column("hold_pay", "Hold pay", width: 112),
    data_table.column("total", "Total", width: 112),
  ]
  live sheet = data_table.table(
    chart.rows.map(pay_line),
    line => "{line.id}",
    @columns,
    default_sort: "-hold_pay",
    is_paged: false,
  )

  <data_table.Table
    id="pay-sheet"
    class="pin-first"
    table={@sheet}
    label="Pay sheet"
    empty="There's nobody in the cast yet."
  >
    view cell(line, field) {
      match field {
        "day_rate" => "{words.money(line.day_rate, @currency)}"
        "hold_pay" => <span class.waiting={line.hold_pay > 0}>
          {words.money(line.hold_pay, @currency)}
        </span>
        "total" => <b>{words.money(line.total, @currency)}</b>
        else => "{@sheet.cell_text(line, field)}"
      }
    }
  </data_table.Table>
}

view Waits(all: [Wait], currency: Currency) {
  if all.is_empty() { <p class="muted">"Nobody is paid to wait."</p> }
  <ul class="waits">
    for wait in all[..min(all.size, most_waits_shown)] key (wait.actor.id, wait.first) {
      <li>
        <div>
          <b>{wait.actor.name}</b>
          " waits {words.days(wait.days)}, {words.date_span(wait.first, wait.last)}"
          <small>{why_paid(wait)}</small>
        </div>
        <span class="waiting">{words.money(wait.cost, currency)}</span>
      </li>
    }
  </ul>
}

fn why_paid(wait: Wait) -> Text {
  short = wait.days_short else return "Their terms allow no release."
  unit = if wait.actor.release is :calendar_days(_) { "calendar day" } else { "shooting day" }
  "The gap is {short.with_noun(unit, "{unit}s")} short of a release."
}
