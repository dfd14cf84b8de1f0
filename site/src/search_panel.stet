// Starts a search, follows it, and asks what to do with the order that it finds.
import icons { Icon }
import ./film
import ./pay
import ./proposal
import ./revision { Revision }
import ./rules
import ./words

pub view SearchPanel(has_holds: Bool) {
  <div class="search" class.found={proposal.found is not none} tabindex="-1">
    if proposal.look_for_cheaper.running {
      <div class="words">
        if proposal.found is some(revision) {
          <Saving revision={revision}/>
        } else {
          <strong>"Searching…"</strong>
        }
        <progress aria-label="Search" value={proposal.progress}></progress>
      </div>
      <button autofocus on.click={if is_fresh(event) { proposal.look_for_cheaper.stop() }}>
        "Stop"
      </button>
    } else if proposal.found is some(revision) {
      cost_before = words.money(pay.total_cost(revision.before), revision.before.currency)
      <div class="words" role="status">
        <Saving revision={revision}/>
        <p>"{cost_before} before, and {revision.moves().size} days move."</p>
      </div>
      <button on.click={proposal.discard()}>"Discard"</button>
      <button class="primary" autofocus on.click={if is_fresh(event) { proposal.accept() }}>
        "Keep this order"
      </button>
    } else {
      <p class="words" role="status">{prospects(has_holds)}</p>
      <button
        class="primary"
        disabled={not has_holds}
        on.click={if is_fresh(event) { proposal.look_for_cheaper() }}
      >
        <Icon name={icons.shuffle}/>
        "Find a cheaper order"
      </button>
    }
  </div>
}

// Find, Stop and Keep take each other's place, so a double click would press two of them.
fn is_fresh(click: PointerEvent) -> Bool { click.click_count < 2 }

view Saving(revision: Revision) {
  <strong id="saving">"Saves {words.money(revision.saving, revision.before.currency)}"</strong>
}

fn prospects(has_holds: Bool) -> Text {
  if not has_holds { return "Nobody is paid to wait, so no order is cheaper." }
  if proposal.has_come_up_empty {
    limits = if rules.has_any(film.plan) { "pins, fewer rules" } else { "pins" }
    return "The search found no cheaper order. Fewer {limits} or shorter release terms may allow one."
  }

  if rules.has_any(film.plan) {
    return "The search keeps the rules of order, the pins and everyone's availability."
  }

  "The search leaves pinned days in place, and calls nobody on a date that they can't make."
}
