// One cell of the chart, which is painted by a drag, a tap or a key.
import time { Date }
import extra/data_table/cells
import ./chart { Cell }
import ./film
import ./painting
import ./plan { Actor }
import ./words

var last_focused = cells.Cell { line: 0, column: 0 }

// A finger or a pen that moves is scrolling, so it paints only when it has tapped.
var is_tapping = false

live last_cell = cells.Cell {
  line: max(0, film.plan.cast.size - 1),
  column: max(0, film.plan.days.size - 1),
}

// Tab stops at one cell, and the arrows go to the others.
live tab_stop = cells.Cell {
  line: min(@last_focused.line, @last_cell.line),
  column: min(@last_focused.column, @last_cell.column),
}

fn move_focus(event: KeyEvent) {
  move = cells.move_for(event.key, event.ctrl or event.meta, false) else return
  event.prevent_default()
  target = @tab_stop.after(move, @last_cell, 10)
  Window.focus("cell-{target.line}-{target.column}")
}

// This is for mousedown, since pointerdown can't tell the rest of a double click from a fresh one.
fn press(place: cells.Cell, event: PointerEvent) {
  if event.button == 0 and not @is_tapping { painting.begin(place, event) }
}

pub view PaintCell(cell: Cell, actor: Actor, date: Date, line: Size, slot: Size) {
  live place = cells.Cell { line, column: slot }
  live absence = if cell.is_unavailable { ", unavailable" } else { "" }

  <button
    id="cell-{line}-{slot}"
    class="plain"
    class.unavailable={cell.is_unavailable}
    aria-label="{actor.name}, {words.date(date)}: {words.mark(cell.mark)}{@absence}"
    tabindex={if @place == @tab_stop { 0 } else { -1 }}
    on.focus={@last_focused = @place}
    on.keydown={move_focus(event)}
    on.pointerdown={@is_tapping = event.touch or event.pen}
    on.mousedown={press(@place, event)}
    on.pointerenter={painting.extend(@place)}
    on.click={if @is_tapping or event.click_count == 0 { painting.dab(@place) }}
  >
    <span class="mark" data-mark={cell.mark}>{cell.code}</span>
  </button>
}

// A cell for dark days, which can't be painted.
pub view DarkCell(cell: Cell) {
  <div class="dark-cell">
    if cell.mark != :off {
      <span class="mark" data-mark={cell.mark}>{cell.code}</span>
    }
  </div>
}
