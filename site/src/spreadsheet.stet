// The chart as CSV, for a budget that's kept in a spreadsheet.
import csv
import ./chart { Chart }

pub fn to_csv(chart: Chart) -> Text {
  var sheet = csv.Writer.for_people(',')
  sheet.write_row(
    ["Cast"]
      + chart.columns.map(column => "{column.first}")
      + ["Work", "Hold", "Hold pay", "Total {chart.plan.currency.code()}"]
  )
  sheet.write_row([""] + chart.columns.map(column => column.title(chart.plan)) + ["", "", "", ""])
  for row in chart.rows {
    figures = ["{row.work_days}", "{row.hold_days}", "{row.hold_pay}", "{row.total}"]
    sheet.write_row([row.actor.name] + row.cells.map(cell => cell.code) + figures)
  }

  totals = ["{chart.work_days()}", "{chart.hold_days()}", "{chart.hold_pay()}", "{chart.total()}"]
  sheet.write_row(["Total"] + chart.working_by_column().map(count => "{count}") + totals)

  // Without this mark, Excel garbles letters outside ASCII.
  "\u{feff}{sheet.take_text()}"
}
