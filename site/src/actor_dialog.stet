// An actor's name, rates and release terms.
import unicode
import ./casting
import ./film
import ./form_dialog { FormDialog, Problem, open_form }
import ./plan { Actor, GapLength, Rate, Release }

const usual_gap = 10

table Terms     | label: Str {
  not_allowed   | "Never: every gap is paid"
  calendar_days | "After a gap in calendar days"
  shooting_days | "After a gap in shooting days"
}

fn split_release(release: Release) -> (Terms, GapLength) {
  match release {
    :not_allowed => (:not_allowed, usual_gap)
    :calendar_days(gap) => (:calendar_days, gap)
    :shooting_days(gap) => (:shooting_days, gap)
  }
}

fn join_release(terms: Terms, gap: GapLength?) -> Release? {
  match terms {
    :not_allowed => Release.not_allowed
    :calendar_days => Release.calendar_days(try gap)
    :shooting_days => Release.shooting_days(try gap)
  }
}

// `actor` is none for someone new.
pub view ActorDialog(actor: Actor?, on.close) {
  var name: Text = actor?.name else ""
  var day_rate: Rate? = actor?.day_rate
  var hold_rate: Rate? = actor?.hold_rate
  var terms = split_release(actor?.release else :not_allowed).0
  var gap: GapLength? = split_release(actor?.release else :not_allowed).1

  live form = open_form(on.close: on.close())

  fn save() {
    trimmed = unicode.trim(@name)
    if trimmed.is_empty() { fail Problem.says("Enter the actor's name.") }
    rate = @day_rate else fail Problem.says("Enter a day rate, even if it's 0.")
    release =
      join_release(@terms, @gap) else fail Problem.says("Enter the shortest gap that goes unpaid.")
    saved = Actor {
      id: actor?.id else casting.unused_id(film.plan),
      name: trimmed,
      day_rate: rate,
      hold_rate: @hold_rate,
      release,
      unavailable: actor?.unavailable else [],
    }

    film.change(:save_actor(saved))
  }

  fn remove(id: Int) { film.change(:remove_actor(id)) }

  <FormDialog
    form={@form}
    label="Actor"
    heading={if actor is none { "Add an actor" } else { "Rates and terms" }}
    on.submit={@form.attempt(() => save())}
  >
    <label>"Name" <input autocomplete="off" value={edit @name}/></label>
    <div class="pair">
      <label>"Day rate" <input inputmode="decimal" value={edit @day_rate}/></label>
      <label>
        "Hold rate"
        <input inputmode="decimal" placeholder="Same as the day rate" value={edit @hold_rate}/>
      </label>
    </div>
    <ReleaseFields terms={edit @terms} gap={edit @gap}/>
    view other_buttons() {
      id = actor?.id else return
      <button type="button" class="ghost remove" on.click={@form.attempt(() => remove(id))}>
        "Remove from the cast"
      </button>
    }
  </FormDialog>
}

view ReleaseFields(edit terms: Terms, edit gap: GapLength?) {
  <label>
    "Unpaid release"
    <select value={edit @terms}>
      for choice in Terms.all { <option value={choice.name}>{choice.label}</option> }
    </select>
  </label>
  if @terms != :not_allowed {
    <label>
      "Shortest unpaid gap"
      <input
        aria-label="Shortest unpaid gap"
        aria-describedby="gap-hint"
        inputmode="numeric"
        value={edit @gap}
      />
      <small id="gap-hint">
        if @terms == :calendar_days {
          "The clear days between two calls, counting weekends and other days off."
        } else {
          "The shooting dates between two calls. Days off don't count."
        }
        " A shorter gap is paid as a hold."
      </small>
    </label>
  }
}
