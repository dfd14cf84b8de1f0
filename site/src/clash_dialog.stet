// A change that would call someone on a date that they can't make, or break a rule of order, is
// held back here until the days have been moved to suit it.
import widgets/dialog
import ./film
import ./make_room { remedy_for }
import ./move_list { MoveList }
import ./plan { Plan }
import ./rules
import ./words

const most_clashes_shown = 4

pub view ClashDialog(plan: Plan) {
  live remedy = remedy_for(plan)
  live label = if rules.breaches(plan).is_empty() {
    "Someone is unavailable"
  } else {
    "A rule would be broken"
  }

  <dialog.AlertDialog aria-label={@label} on.close={film.drop_clashing()}>
    <div class="stack">
      match @remedy {
        :reorder(revision) => {
          <h2>"Move some days to make room?"</h2>
          <Clashes plan={plan}/>
          <MoveList moves={revision.moves()}/>
          <p id="effect">{words.price_of_room(revision.saving, plan.currency)}</p>
          <footer>
            <button on.click={film.drop_clashing()}>"Cancel my change"</button>
            <button class="primary" autofocus on.click={film.keep(revision)}>
              "Move the days"
            </button>
          </footer>
        }
        :impossible(obstacle) => <NoOffer
          plan={plan}
          heading="No order of the days allows that"
          reason={words.obstacle(plan, obstacle)}
        />
        :not_found => <NoOffer
          plan={plan}
          heading="No order was found that allows that"
          reason={words.too_many_orders()}
        />
      }
    </div>
  </dialog.AlertDialog>
}

view NoOffer(plan: Plan, heading: Str, reason: Str) {
  <h2>{heading}</h2>
  <Clashes plan={plan}/>
  <p id="obstacle">{reason}</p>
  <footer>
    <button class="primary" on.click={film.drop_clashing()}>"Cancel my change"</button>
  </footer>
}

view Clashes(plan: Plan) {
  live sentences = words.clashes(plan)

  <div class="alert warning">
    <div>
      for index, sentence in @sentences key index {
        if index < most_clashes_shown { <div class="clash">{sentence}</div> }
      }
      if @sentences.size > most_clashes_shown {
        <div class="clash">"And {@sentences.size - most_clashes_shown} more."</div>
      }
    </div>
  </div>
}
