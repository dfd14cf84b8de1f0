// The chart as it goes on paper: a Day Out of Days report, which is never shown on the screen.
import icons { Icon }
import locale
import time { Date }
import ./chart { Chart }
import ./key { Key }
import ./move_list { MoveList }
import ./report { Report, sheets }
import ./revision { Revision }
import ./rule_list { RuleList }
import ./rules
import ./words

pub view Printout(report: Report) {
  <article class="printout">
    for number, (start, end) in sheets(report.chart.columns.size) key number {
      <section class="sheet">
        <Heading chart={report.chart} revision={report.revision}/>
        <Sheet chart={report.chart} start={start} end={end}/>
        <Key/>
      </section>
    }
    if rules.has_any(report.chart.plan) {
      <section class="list-below">
        <h2>"Rules of order"</h2>
        <RuleList plan={report.chart.plan}/>
      </section>
    }
    if report.revision is some(proposed) {
      <section class="list-below">
        <h2>"What moves"</h2>
        <MoveList moves={proposed.moves()}/>
      </section>
    }
  </article>
}

fn shoot_dates(dates: [Date]) -> Text {
  first = dates.first() else return "No shooting days"
  "{dates.size.with_noun("shooting day", "shooting days")}, {locale.date(first)} to {locale.date(dates[dates.size - 1])}"
}

view Heading(chart: Chart, revision: Revision?) {
  currency = chart.plan.currency

  <header>
    <div>
      <h2>"{chart.plan.title}: Day Out of Days"</h2>
      <p>{shoot_dates(chart.plan.dates)}</p>
    </div>
    <div class="cost">
      <p>
        "Cast cost "
        <b>{words.money(chart.total(), currency)}</b>
        ", of which holds are {words.money(chart.hold_pay(), currency)}"
      </p>
      if revision is some(proposed) {
        <p>
          <b>"Revised order, not yet kept."</b>
          " It saves {words.money(proposed.saving, currency)}."
        </p>
      }
    </div>
  </header>
}

// In millimeters. This leaves room on the page for the heading, the dates and a few actors.
const tallest_name = 120

// A name is printed on its side, in a column that has room for three lines.
view DayName(name: Str) {
  // This many millimeters keep it to about three. If that's too tall, it's set in smaller type.
  live needed = max(32, 10 + name.char_count() * 3 / 4)
  live height = min(@needed, tallest_name)

  <span style.max-height="{@height}mm" style.font-size="{(F64(@height) / F64(@needed)).sqrt()}em">
    {name}
  </span>
}

view Sheet(chart: Chart, start: Int, end: Int) {
  currency = chart.plan.currency

  <table>
    <thead>
      <tr>
        <th rowspan="2" class="who">"Cast"</th>
        for column in chart.columns[start..end] key column.first {
          if column.is_dark {
            <th class="day dark-days"><span>{column.title(chart.plan)}</span></th>
          } else {
            day = chart.plan.days[column.slot]
            <th class="day" data-setting={day.setting}>
              if day.is_pinned { <Icon name={icons.pin}/> }
              <DayName name={day.name}/>
            </th>
          }
        }
        <th colspan="3" class="figure">"Whole shoot"</th>
      </tr>
      <tr>
        for column in chart.columns[start..end] key column.first {
          <th class="when">
            {locale.date(column.first, :short_weekday)}
            <br/>
            {locale.date(column.first, :month_and_day)}
          </th>
        }
        <th class="figure">"Work"</th>
        <th class="figure">"Hold"</th>
        <th class="figure">"Cost"</th>
      </tr>
    </thead>
    <tbody>
      for row in chart.rows key row.actor.id {
        <tr>
          <th class="who">{row.actor.name}<small>{words.terms(row.actor, currency)}</small></th>
          for at in start..end {
            cell = row.cells[at]
            <td class="code" class.unavailable={cell.is_unavailable} data-mark={cell.mark}>
              {cell.code}
            </td>
          }
          <td class="figure">{row.work_days}</td>
          <td class="figure">{row.hold_days}</td>
          <td class="figure">{words.money(row.total, currency)}</td>
        </tr>
      }
    </tbody>
  </table>
}
