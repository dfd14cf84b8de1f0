// Which editing dialog is open.
import widgets/toasts
import ./actor_dialog { ActorDialog }
import ./day_dialog { DayDialog }
import ./film
import ./film_dialogs { NewFilmDialog, SettingsDialog }
import ./plan { Actor, Plan }
import ./proposal

// The id or the slot is none for a new actor or day.
pub type Editor = actor(id: Int?) | day(slot: Int?) | new_film | settings

// The dialog, with the plan that it was opened on.
var current: (Editor, Plan)? = none

pub fn open(editor: Editor) {
  if not proposal.refuses_edit() { @current = (editor, film.plan) }
}

fn close() { @current = none }

// Another tab may change the film while a dialog is open. That only matters if it changes what the
// form was filled in from, since saving the form would take that back.
live is_stale =
  @current is some((editor, opened_on)) and not editor.shows_same(opened_on, film.plan)

fn Editor.shows_same(self, before: Plan, after: Plan) -> Bool {
  match self {
    :actor(id) => actor_of(before, id) == actor_of(after, id)
    :day(some(slot)) => before.days.get(slot) == after.days.get(slot)
      and before.dates.get(slot) == after.dates.get(slot)
    :day(none) | :new_film => true
    :settings => before.title == after.title
      and before.currency == after.currency
      and before.week == after.week
      and before.dates == after.dates
      and before.rests_after_nights == after.rests_after_nights
  }
}

fn actor_of(plan: Plan, id: Int?) -> Actor? { plan.cast.first_where(actor => actor.id == id) }

task close_when_stale {
  run while @is_stale

  toasts.show(
    "Another tab changed what you were editing, so the form was closed.",
    kind: :warning,
    duration: 0s,
  )
  close()
}

pub view Editors() {
  (editor, _) = @current else return
  plan = film.plan

  if @is_stale { return }
  match editor {
    :actor(id) => <ActorDialog actor={actor_of(plan, id)} on.close={close()}/>
    :day(slot) => <DayDialog plan={plan} slot={slot} on.close={close()}/>
    :new_film => <NewFilmDialog on.close={close()}/>
    :settings => <SettingsDialog plan={plan} on.close={close()}/>
  }
}
