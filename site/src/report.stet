// What gets printed or exported: a chart, split into sheets for paper, and the revision that it
// comes from if that hasn't been kept yet.
import ./chart { Chart }
import ./pay
import ./plan { Plan }
import ./revision { Revision }

// A longer shoot is split evenly over several sheets, so that no column is cut off.
const most_columns_per_sheet = 20

pub type Report { pub readonly chart: Chart, pub readonly revision: Revision? }
  // The saving and the moves are printed with the very chart that they lead to.
  claim if @revision is some(proposed) { identical(@chart.plan, proposed.after.plan) }

// A revision of some other plan is left out.
pub fn Report.of(plan: Plan, revision: Revision?) -> Report {
  claim result.revision == if revision?.before == plan { revision } else { none }
  claim if result.revision is none { identical(result.chart.plan, plan) }
  claim pay.owed_to_cast(result.chart.plan)
    == pay.owed_to_cast(plan) - (result.revision?.saving else 0)

  if revision is some(proposed) and proposed.before == plan {
    return Report { chart: Chart.of(proposed.after.plan), revision }
  }

  Report { chart: Chart.of(plan), revision: none }
}

// The first column of each sheet, with the column after its last.
pub fn sheets(size: Size) -> List<(Int, Int)> {
  // Every column is on just one sheet, in order, and no sheet is too wide.
  claim result.size > 0 and result[0].0 == 0 and result[result.size - 1].1 == size
  claim every next in 1..result.size { result[next - 1].1 == result[next].0 }
  claim every sheet in result { sheet.0 <= sheet.1 <= sheet.0 + most_columns_per_sheet }

  count = max(1, size.ceil_div(most_columns_per_sheet))
  List.filled_by(count, sheet => (size * sheet / count, size * (sheet + 1) / count))
}
