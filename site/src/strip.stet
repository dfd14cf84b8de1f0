// The head of a day's column, which is drawn like a strip of a stripboard.
import icons { Icon }
import ./day_drag
import ./editors
import ./film
import ./plan { Day }
import ./proposal

fn toggle_pin(slot: Int) {
  if not proposal.refuses_edit() { film.change(:toggle_pin(slot)) }
}

fn describe(day: Day) -> Text {
  var parts: List<Text> = [day.setting.label]
  if not day.closed.is_empty() { parts.push("Has closed dates") }
  if not day.after.is_empty() {
    parts.push("Follows {day.after.size.with_noun("other day", "other days")}")
  }

  parts.join(" · ")
}

pub view Strip(day: Day, slot: Int, is_at_fault: Bool) {
  // A day that a proposal has moved slides in from this many slots away.
  live shift = (proposal.shown?.order.get(slot) else slot) - slot

  <div
    key={@shift}
    class="strip"
    class.lifted={day_drag.target == slot}
    class.moved={@shift != 0}
    class.at-fault={is_at_fault}
    style.--shift={@shift}
    data-setting={day.setting}
  >
    <button
      class="plain pin"
      aria-label="Pin {day.name}"
      aria-pressed={day.is_pinned}
      data-tip={if day.is_pinned { "Pinned to this date" } else { "Pin to this date" }}
      on.click={toggle_pin(slot)}
    >
      <Icon name={icons.pin}/>
    </button>
    <button
      class="plain label"
      aria-label="Edit {day.name}"
      data-tip={if day_drag.is_lifted { none } else { "{day.name} · {describe(day)}" }}
      aria-description={describe(day)}
      on.pointerdown={day_drag.press(slot, event)}
      on.touchmove={if day_drag.is_lifted { event.prevent_default() }}
      on.click={editors.open(:day(slot))}
    >
      <span class="name">{day.name}</span>
    </button>
    if not day.closed.is_empty() {
      <span class="sign is-closed"><Icon name={icons.calendar_x}/></span>
    }
    if not day.after.is_empty() {
      <span class="sign follows"><Icon name={icons.link}/></span>
    }
  </div>
}

// Stands in a strip's place over a column of dark days.
pub view DarkStrip(title: Str) {
  <div class="dark-strip"><span>{title}</span></div>
}
