// The part of a day's form that takes the ranges on which it can't be shot.
import icons { Icon }
import time { Date }
import ./form_dialog { Problem }
import ./plan { Closure }

// A range as it stands while someone is filling it in.
pub data Draft { key id: Int, first: Date? = none, last: Date? = none }

pub fn drafts_of(closed: [Closure]) -> List<Draft> {
  List.filled_by(closed.size, id => Draft { id, first: closed[id].first, last: closed[id].last })
}

// A range with no last date is one date.
pub fn Draft.closure(self) -> Closure {
  first = @first else fail Problem.says("Enter the first date of each closed range, or remove it.")
  last = @last else first
  if last < first {
    fail Problem.says("A closed range can't end before it starts.")
  }

  Closure { first, last }
}

pub view ClosedDates(edit drafts: List<Draft>) {
  fn add() {
    id = 1 + (@drafts.last()?.id else 0)
    @drafts.push(Draft { id })
    Window.focus("range-{id}")
  }

  <fieldset tabindex="-1">
    <legend>"Closed dates"</legend>
    for at, draft in @drafts {
      <div class="range">
        <input
          id="range-{draft.id}"
          type="date"
          aria-label="First date of range {at + 1}"
          value={edit @drafts[at].first}
        />
        <span class="muted">"to"</span>
        <input type="date" aria-label="Last date of range {at + 1}" value={edit @drafts[at].last}/>
        <button
          type="button"
          class="ghost icon"
          aria-label="Remove range {at + 1}"
          on.click={@drafts.retain(other => other.id != draft.id)}
        >
          <Icon name={icons.x}/>
        </button>
      </div>
    }
    <small class="muted">
      "It can't be shot in these ranges, which include both ends. For one date, leave the last blank."
    </small>
    <button type="button" class="small add" on.click={add()}>
      <Icon name={icons.plus}/>"Add closed dates"
    </button>
  </fieldset>
}
