// The brush, and the stroke that's under way. The film only changes when a stroke ends.
import extra/data_table/cells { Cell }
import ./film
import ./plan { Plan }
import ./proposal
import ./stroke { Brush, Stroke }

pub var brush = Brush.work

// The stroke, with the plan that it began on. Undo or another tab may replace that meanwhile.
var started: (Stroke, Plan)? = none
live current = if @started is some((it, base)) and base == film.plan { it } else { none }

// The plan as it will be if the stroke ends now.
pub live preview = @current.map(it => it.applied_to(film.plan))

pub fn choose(chosen: Brush) { @brush = chosen }

pub fn begin(cell: Cell) {
  if proposal.refuses_edit() { return }
  @started = (Stroke.begin(film.plan, @brush, cell), film.plan)
}

pub fn extend(cell: Cell) {
  if edit @started is some(pair) { pair.0.to = cell }
}

pub fn cancel() { @started = none }

// Paints or erases one cell, for a tap or a key.
pub fn dab(cell: Cell) {
  if @current is not none or proposal.refuses_edit() { return }
  film.change(:paint(Stroke.begin(film.plan, @brush, cell)))
}

// The button may be let go anywhere, so this listens to the whole window.
task finish_on_release {
  run while @started is not none

  await Window.wait_for(["pointerup"])
  if @current is some(finished) { film.change(:paint(finished)) }
  cancel()
}

task cancel_on_interruption {
  run while @started is not none

  await Window.wait_for(["pointercancel", "blur", "contextmenu"])
  cancel()
}
