// The brush, and the stroke that's under way. The film only changes when a stroke ends.
import page { Rect }
import extra/data_table/cells { Cell }
import ./film
import ./plan { Plan }
import ./proposal
import ./stroke { Brush, Stroke }

pub var brush = Brush.work

// The stroke, with the plan that it began on. Undo or another tab may replace that meanwhile.
var started: (Stroke, Plan)? = none

// Where the first cell was when it was pressed, until the press becomes a drag. The preview's
// totals can move the chart, so another cell may come under a pointer that hasn't gone anywhere.
var pressed_area: Rect? = none

live current = if @started is some((it, base)) and base == film.plan {
  if @pressed_area is none { it } else { Stroke { ..it, to: it.from } }
} else {
  none
}

// The plan as it will be if the stroke ends now.
pub live preview = @current.map(it => it.applied_to(film.plan))

pub fn choose(chosen: Brush) { @brush = chosen }

pub fn begin(cell: Cell, press: PointerEvent) {
  if proposal.refuses_edit() { return }
  @started = (Stroke.begin(film.plan, @brush, cell), film.plan)
  @pressed_area = Rect {
    x: press.client_x - press.x,
    y: press.client_y - press.y,
    width: press.width,
    height: press.height,
  }
}

pub fn follow(move: PointerEvent) {
  area = @pressed_area else return

  // The pointer is a pixel wide, so it's on a cell from just before that starts.
  (x, y) = (move.client_x - area.x, move.client_y - area.y)
  if not (-1.0 < x < area.width and -1.0 < y < area.height) { @pressed_area = none }
}

pub fn extend(cell: Cell) {
  if edit @started is some(pair) { pair.0.to = cell }
}

pub fn cancel() { (@started, @pressed_area) = (none, none) }

// Paints or erases one cell, for a tap or a key.
pub fn dab(cell: Cell) {
  if @current is not none or proposal.refuses_edit() { return }
  film.change(:paint(Stroke.begin(film.plan, @brush, cell)))
}

// The button may be let go anywhere, so this listens to the whole window.
task finish_on_release {
  run while @started is not none

  await Window.wait_for(["pointerup"])
  if @current is some(finished) { film.change(:paint(finished)) }
  cancel()
}

// Scrolling with the button down drags the chart under the pointer.
task drag_by_wheel {
  run while @pressed_area is not none

  await Window.wait_for(["wheel"])
  @pressed_area = none
}

task cancel_on_interruption {
  run while @started is not none

  await Window.wait_for(["pointercancel", "blur", "contextmenu"])
  cancel()
}
