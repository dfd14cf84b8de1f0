// A change that would call someone on a date that they can't make, or break a rule of order, is
// held back here until the days have been moved to suit it.
import locale
import widgets/dialog
import ./film
import ./make_room { Obstacle, remedy_for }
import ./move_list { MoveList }
import ./plan { Currency, Money, Plan }
import ./rules
import ./words

const most_clashes_shown = 4
const ways_out = "Drop a rule, free up a date, unpin a day or add one, and try again."

pub view ClashDialog(plan: Plan) {
  live remedy = remedy_for(plan)
  live label = if rules.breaches(plan).is_empty() {
    "Someone is unavailable"
  } else {
    "A rule would be broken"
  }

  <dialog.AlertDialog aria-label={@label} on.close={film.drop_clashing()}>
    <div class="stack">
      match @remedy {
        :reorder(revision) => {
          <h2>"Move some days to make room?"</h2>
          <Clashes plan={plan}/>
          <MoveList moves={revision.moves()}/>
          <p id="effect">{effect_on_cost(revision.saving, plan.currency)}</p>
          <footer>
            <button on.click={film.drop_clashing()}>"Cancel my change"</button>
            <button class="primary" autofocus on.click={film.keep(revision)}>
              "Move the days"
            </button>
          </footer>
        }
        :impossible(obstacle) => <NoOffer
          plan={plan}
          heading="No order of the days allows that"
          reason={explain(plan, obstacle)}
        />
        :not_found => <NoOffer
          plan={plan}
          heading="No order was found that allows that"
          reason="There may be one, but there are too many to try them all. {ways_out}"
        />
      }
    </div>
  </dialog.AlertDialog>
}

view NoOffer(plan: Plan, heading: Str, reason: Str) {
  <h2>{heading}</h2>
  <Clashes plan={plan}/>
  <p id="obstacle">{reason}</p>
  <footer>
    <button class="primary" on.click={film.drop_clashing()}>"Cancel my change"</button>
  </footer>
}

view Clashes(plan: Plan) {
  live sentences = describe_clashes(plan)

  <div class="alert warning">
    <div>
      for index, sentence in @sentences key index {
        if index < most_clashes_shown { <div class="clash">{sentence}</div> }
      }
      if @sentences.size > most_clashes_shown {
        <div class="clash">"And {@sentences.size - most_clashes_shown} more."</div>
      }
    </div>
  </div>
}

fn describe_clashes(plan: Plan) -> List<Text> {
  var sentences = List<Text>()
  for slot, day in plan.days {
    date = plan.dates[slot]
    for actor in plan.absentees(day, date) {
      sentences.push("{actor.name} can't make {words.date(date)}, when “{day.name}” is shot.")
    }
  }

  sentences + rules.breaches(plan).map(breach => words.breach(plan, breach))
}

// The change that's waiting may have another currency than the film.
fn effect_on_cost(saving: Money, currency: Currency) -> Text {
  amount = words.money_in(currency, saving.abs())
  if saving == 0 { return "Moving them costs nothing." }
  if saving > 0 { return "Moving them also saves {amount}." }
  "Moving them adds {amount} in holds. A search afterward may win that back."
}

fn explain(plan: Plan, obstacle: Obstacle) -> Text {
  match obstacle {
    :pinned(slot) => "“{plan.days[slot].name}” is pinned to that date. Unpin it, and try again."
    :pinned_together(slots) =>
      "{words.day_names(plan, slots)} are pinned to those dates. Unpin one, and try again."
    :sequence =>
      "No order keeps all the rules, with the pins and everyone's availability. {ways_out}"
    :crowded(slots, open_slots) => {
      names = words.day_names(plan, slots)
      dates = locale.list(open_slots.map(slot => words.date(plan.dates[slot])))
      if slots.any(slot => not plan.days[slot].closed.is_empty()) {
        return if open_slots.is_empty() {
          "Every unpinned date is closed to {names}, or doesn't suit its cast. {ways_out}"
        } else {
          "{names} need {slots.size} dates, and of the unpinned ones their closed dates and casts leave only {dates}. {ways_out}"
        }
      }

      problem = if open_slots.is_empty() {
        "No unpinned date suits everyone in {names}."
      } else {
        "{names} need {slots.size} dates, and of the unpinned ones their casts can only make {dates}."
      }

      "{problem} Free up a date, unpin a day or add one, and try again."
    }
  }
}
