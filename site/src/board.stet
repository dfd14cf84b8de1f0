// The cast chart, with a row for each actor and a column for each shooting date or run of dark
// days.
import locale
import ./chart { Chart, Row }
import ./columns { Column }
import ./editors
import ./key { Key }
import ./paint_cell { DarkCell, PaintCell }
import ./rules
import ./strip { DarkStrip, Strip }
import ./words

pub view Board(chart: Chart) {
  // Only a drag that hasn't ended can break a rule.
  live at_fault = rules.breaches(chart.plan).flat_map(breach => breach.slots())

  <div id="scroller" class="scroller">
    <table id="board" aria-label="Who works on each day">
      <thead>
        <tr class="strips">
          <td id="corner" class="who"><div class="wide-only"><Key/></div></td>
          for at, column in chart.columns key at {
            <th
              id={if column.is_dark { "dark-{column.slot}" } else { "slot-{column.slot}" }}
              scope="col"
              class.after-break={follows_break(chart.columns, at)}
            >
              if column.is_dark {
                <DarkStrip title={column.title(chart.plan)}/>
              } else {
                <Strip
                  day={chart.plan.days[column.slot]}
                  slot={column.slot}
                  is_at_fault={@at_fault.has(column.slot)}
                />
              }
            </th>
          }
          <td colspan="3"></td>
        </tr>
        <Dates columns={chart.columns}/>
      </thead>
      <tbody>
        for line, row in chart.rows key row.actor.id {
          <ActorRow chart={chart} line={line} row={row}/>
        }
      </tbody>
      <tfoot>
        <Totals chart={chart}/>
        <WaitingByDate chart={chart}/>
      </tfoot>
    </table>
  </div>
  if chart.rows.is_empty() {
    <p class="empty">"There's nobody in the cast yet. Add an actor to start painting."</p>
  } else if chart.plan.days.is_empty() {
    <p class="empty">"There are no shooting days yet. Add a day to start painting."</p>
  }
  <div class="narrow-only key-below"><Key/></div>
}

// Whether there's a weekend or another day off before this column.
fn follows_break(columns: [Column], at: Int) -> Bool {
  at > 0 and columns[at - 1].last.plus_days(1) != columns[at].first
}

view Dates(columns: [Column]) {
  <tr class="dates">
    <th scope="col" class="who">"Cast"</th>
    for at, column in columns key at {
      <th scope="col" class="date" class.after-break={follows_break(columns, at)}>
        <small>{locale.date(column.first, :short_weekday)}</small>
        <span>{locale.date(column.first, :month_and_day)}</span>
      </th>
    }
    <th scope="col" class="figure">"Work"</th>
    <th scope="col" class="figure">"Hold"</th>
    <th scope="col" class="figure">"Cost"</th>
  </tr>
}

view ActorRow(chart: Chart, line: Size, row: Row) {
  <tr class="actor">
    <th scope="row" class="who">
      <button
        class="plain"
        aria-label="Edit {row.actor.name}"
        on.click={editors.open(:actor(row.actor.id))}
      >
        <span class="name">{row.actor.name}</span>
        <small>{words.terms(row.actor, chart.plan.currency)}</small>
      </button>
    </th>
    for at, cell in row.cells key at {
      column = chart.columns[at]
      <td class="cell" class.after-break={follows_break(chart.columns, at)}>
        if column.is_dark {
          <DarkCell cell={cell}/>
        } else {
          <PaintCell
            cell={cell}
            actor={row.actor}
            line={line}
            slot={column.slot}
            date={column.first}
          />
        }
      </td>
    }
    <td class="figure">{row.work_days}</td>
    <td class="figure" class.waiting={row.hold_days > 0}>{row.hold_days}</td>
    <td class="figure cost">{words.money(row.total, chart.plan.currency)}</td>
  </tr>
}

view Totals(chart: Chart) {
  <tr class="totals">
    <th scope="row" class="who">"Cast at work"</th>
    for at, count in chart.working_by_column() key at {
      <td class="muted" class.after-break={follows_break(chart.columns, at)}>{count}</td>
    }
    <td class="figure">{chart.work_days()}</td>
    <td class="figure" class.waiting={chart.hold_days() > 0}>{chart.hold_days()}</td>
    <td class="figure cost">{words.money(chart.total(), chart.plan.currency)}</td>
  </tr>
}

view WaitingByDate(chart: Chart) {
  live amounts = chart.hold_pay_by_column()
  live highest = max(1, @amounts.map(amount => amount.units).max() else 0)

  <tr class="by-date">
    <th scope="row" class="who">"Paid to wait"</th>
    for at, amount in @amounts key at {
      <td class.after-break={follows_break(chart.columns, at)}>
        if amount > 0 {
          <span class="bar" style.height="{2 + 24 * amount.units / @highest}px"></span>
          <small>{locale.compact(amount)}</small>
        }
      </td>
    }
    <td class="figure waiting" colspan="3">{words.money(chart.hold_pay(), chart.plan.currency)}</td>
  </tr>
}
