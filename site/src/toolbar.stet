// What's over the chart: the brushes and the buttons that add an actor or a day, or else the switch
// between the current order and a revised one.
import icons { Icon }
import ./editors
import ./painting
import ./proposal
import ./stroke { Brush }

table hint(brush: Brush) -> Str {
  :work        => "Paint who works on each day. Click a name for rates, or drag a day's strip to move it."
  :unavailable => "Paint the dates that each actor can't make. A stroke that starts on paint erases it."
}

pub view Toolbar() {
  <div class="toolbar">
    if proposal.found is none { <Brushes/> } else { <Comparison/> }
  </div>
}

view Brushes() {
  <div class="segmented" role="group" aria-label="Brush">
    for brush in Brush.all {
      <button aria-pressed={brush == painting.brush} on.click={painting.choose(brush)}>
        <span class="swatch" data-paint={brush}></span>
        {brush.label}
      </button>
    }
  </div>
  <p class="muted">{hint(painting.brush)}</p>
  <button class="ghost" on.click={editors.open(:actor(none))}>
    <Icon name={icons.user_plus}/>"Add actor"
  </button>
  <button class="ghost" on.click={editors.open(:day(none))}>
    <Icon name={icons.calendar_plus}/>"Add day"
  </button>
}

view Comparison() {
  <div class="segmented" role="group" aria-label="Order shown">
    <button aria-pressed={proposal.is_comparing} on.click={proposal.compare(true)}>
      "Current order"
    </button>
    <button aria-pressed={not proposal.is_comparing} on.click={proposal.compare(false)}>
      "Revised order"
    </button>
  </div>
  <p class="muted">
    "Nothing changes until you keep the revised order. Days that move have a green top."
  </p>
}
