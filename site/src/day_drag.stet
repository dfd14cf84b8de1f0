// Dragging a day's strip to another date. The film only changes at the drop.
import browser
import page
import extra/sortable/dragging
import widgets/toasts
import ./day_edits
import ./film
import ./plan { Plan }
import ./proposal
import ./words

// How fast the chart scrolls while a day is held over the names.
const pixels_per_ms = 0.6

// In a zoomed window, edges that touch can be a fraction of a pixel apart.
const rounding = 0.5

data Held { plan: Plan, from: Int, to: Int }

var held: Held? = none

live drag =
  dragging.drag<Int>(on.lift: lift(value), on.follow: aim(), on.drop: drop(), on.cancel: cancel())

live order = @held.map(it => day_edits.slid_order(it.plan, it.from, it.to))

pub live is_lifted = @drag.is_lifted

// Where the day would land.
pub live target = if @held is some(it) and @order is some(slid) { slid.find(it.from) } else { none }

// The plan as it would be after a drop. It may have a clash, which the chart then shows.
pub live preview = if @held is some(it) and @order is some(slid) {
  Plan { ..it.plan, days: slid.map(source => it.plan.days[source]) }
} else {
  none
}

pub fn press(slot: Int, event: PointerEvent) { @drag.begin(slot, event.handle) }

pub fn forget_press() { @drag.stop() }

pub fn cancel() { @held = none }

fn lift(slot: Int) {
  if proposal.refuses_edit() { return @drag.stop() }
  day = film.plan.days.get(slot) else return @drag.stop()
  if day.is_pinned {
    toasts.show(words.refusal(:pinned(day)))
    return @drag.stop()
  }

  @held = Held { plan: film.plan, from: slot, to: slot }
}

fn aim() {
  @held = @held.map(it => Held { ..it, to: slot_at(@drag.pointer.x, it.plan) else it.to })
}

// The slot whose column is at `x` in the window, or else the next one. It's kept within the
// unpinned ones that are in view, and is none if there aren't any.
fn slot_at(x: F64, plan: Plan) -> Int? {
  (left, right) = (try right_edge("#corner"), try right_edge("#scroller"))
  var pointed_at = plan.days.size - 1, in_view = List<Int>()
  for slot, day in plan.days {
    column = try page.rect("#slot-{slot}")
    (from, to) = (column.x, column.x + column.width)
    if x < to { pointed_at = min(pointed_at, slot) }

    // A column that's partly hidden only counts if the pointer is on the rest of it.
    is_whole = left - rounding <= from and to <= right + rounding
    is_pointed_at = max(left, from) <= x < min(right, to)
    if (is_whole or is_pointed_at) and not day.is_pinned { in_view.push(slot) }
  }

  pointed_at.clamp(try in_view.first(), try in_view.last())
}

fn right_edge(selector: Str) -> F64? { page.rect(selector).map(box => box.x + box.width) }

fn drop() {
  it = replace(edit @held, none) else return
  film.change(:slide(it.from, it.to)) catch refusal {
    toasts.show(words.refusal(refusal), kind: :warning)
  }
}

// A long shoot is wider than the window.
task scroll_at_edges {
  run while @held is not none

  scroller = document.get_element_by_id("scroller")?.as<HTMLElement>() else return
  var last_frame = await Window.next_frame()
  loop {
    now = await Window.next_frame()
    @drag.scroll_near_edges(scroller, now - last_frame)

    // The names cover the chart's own edge, so for earlier dates the edge is where they end.
    if right_edge("#corner") is some(edge) and @drag.pointer.x < edge {
      scroller.scroll_by(-pixels_per_ms * (now - last_frame), 0)
    }

    last_frame = now
    aim()
  }
}

// Undo or another tab may change the film during a drag.
task let_go_when_stale {
  restart on film.plan

  cancel()
}
