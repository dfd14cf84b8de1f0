// The brush, and all that decides whether a press on the chart paints. A cell only passes on what
// it hears, in this order: `pointer_down`, `mouse_down`, any `pointer_enter`, and `click`.
//
// A mouse paints a stroke, which is previewed while its button is down, and changes the film when
// that's let go. A finger or a pen that moves is scrolling, so those paint one cell at the click,
// as a key does.
import browser
import page { Rect }
import ./film
import ./plan { Plan }
import ./proposal
import ./stroke { Brush, Position, Stroke }

// A mouse's button that went down on a cell, and hasn't been let go.
data Press {
  // This runs to the last cell that came under the pointer.
  stroke: Stroke,
  // Undo or another tab may replace this meanwhile, and then nothing is painted.
  began_on: Plan,
  phase: Phase,
}

// The preview's totals can move the chart, so another cell may come under a pointer that hasn't
// gone anywhere. So a press is a click for as long as it keeps to the area that its cell had.
type Phase = click(area: Rect) | drag

pub var brush = Brush.work

var press: Press? = none

// Whether the last pointer to go down on a cell was a finger or a pen.
var is_tapping = false

live current = if @press is some(it) and it.began_on == film.plan {
  if it.phase is :drag { it.stroke } else { Stroke { ..it.stroke, to: it.stroke.from } }
} else {
  none
}

// The plan as it will be if the stroke ends now.
pub live preview = @current.map(it => it.applied_to(film.plan))

pub fn choose(chosen: Brush) { @brush = chosen }

pub fn pointer_down(event: PointerEvent) { @is_tapping = event.touch or event.pen }

// A stroke begins here, since pointerdown can't tell the rest of a double click from a fresh one.
pub fn mouse_down(position: Position, event: PointerEvent) {
  if event.button != 0 or @is_tapping or proposal.refuses_edit() { return }
  area = Rect {
    x: event.client_x - event.x,
    y: event.client_y - event.y,
    width: event.width,
    height: event.height,
  }

  stroke = Stroke.begin(film.plan, @brush, position)
  @press = Press { stroke, began_on: film.plan, phase: :click(area) }
}

pub fn pointer_enter(position: Position) {
  if edit @press is some(it) { it.stroke.to = position }
}

// A mouse's click is passed over, since its press has painted already.
pub fn click(position: Position, event: PointerEvent) {
  is_by_key = event.click_count == 0
  if not (@is_tapping or is_by_key) or @current is not none or proposal.refuses_edit() { return }
  film.change(:paint(Stroke.begin(film.plan, @brush, position)))
}

pub fn cancel() { @press = none }

fn begin_drag() {
  if edit @press is some(it) { it.phase = :drag }
}

// A click becomes a drag when the pointer leaves its area, or the wheel scrolls the chart under it.
task watch_for_drag {
  run while @press?.phase is some(:click(area))

  board = document.get_element_by_id("board") else panic("the pressed cell is on the board")
  board.on_pointermove(move => drag_if_outside(area, move))
  await Window.wait_for(["wheel"])
  begin_drag()
}

fn drag_if_outside(area: Rect, move: MouseEvent) {
  // The pointer is a pixel wide, so it's on a cell from just before that starts.
  (x, y) = (move.client_x - area.x, move.client_y - area.y)
  if not (-1.0 < x < area.width and -1.0 < y < area.height) { begin_drag() }
}

// The button may be let go anywhere, so this listens to the whole window.
task finish_on_release {
  run while @press is not none

  await Window.wait_for(["pointerup"])
  if @current is some(finished) { film.change(:paint(finished)) }
  cancel()
}

task cancel_on_interruption {
  run while @press is not none

  await Window.wait_for(["pointercancel", "blur", "contextmenu"])
  cancel()
}
