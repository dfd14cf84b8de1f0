// One cell of the chart, and the arrow keys between cells. painting.stet says when a press paints.
import time { Date }
import extra/data_table/cells
import ./chart { Cell }
import ./film
import ./painting
import ./plan { Actor }
import ./stroke { Position }
import ./words

var last_focused = Position { line: 0, column: 0 }

live last_position = Position {
  line: max(0, film.plan.cast.size - 1),
  column: max(0, film.plan.days.size - 1),
}

// Tab stops at one cell, and the arrows go to the others.
live tab_stop = Position {
  line: min(@last_focused.line, @last_position.line),
  column: min(@last_focused.column, @last_position.column),
}

fn move_focus(event: KeyEvent) {
  move = cells.move_for(event.key, event.ctrl or event.meta, false) else return
  event.prevent_default()
  target = @tab_stop.after(move, @last_position, 10)
  Window.focus("cell-{target.line}-{target.column}")
}

pub view PaintCell(cell: Cell, actor: Actor, date: Date, line: Size, slot: Size) {
  live position = Position { line, column: slot }
  live absence = if cell.is_unavailable { ", unavailable" } else { "" }

  <button
    id="cell-{line}-{slot}"
    class="plain"
    class.unavailable={cell.is_unavailable}
    aria-label="{actor.name}, {words.date(date)}: {words.mark(cell.mark)}{@absence}"
    tabindex={if @position == @tab_stop { 0 } else { -1 }}
    on.focus={@last_focused = @position}
    on.keydown={move_focus(event)}
    on.pointerdown={painting.pointer_down(event)}
    on.mousedown={painting.mouse_down(@position, event)}
    on.pointerenter={painting.pointer_enter(@position)}
    on.click={painting.click(@position, event)}
  >
    <span class="mark" data-mark={cell.mark}>{cell.code}</span>
  </button>
}

// A cell for dark days, which can't be painted.
pub view DarkCell(cell: Cell) {
  <div class="dark-cell">
    if cell.mark != :off {
      <span class="mark" data-mark={cell.mark}>{cell.code}</span>
    }
  </div>
}
