// Which editing dialog is open.
import ./actor_dialog { ActorDialog }
import ./day_dialog { DayDialog }
import ./film
import ./film_dialogs { NewFilmDialog, SettingsDialog }
import ./plan { Plan }
import ./proposal

// The id or the slot is none for a new actor or day.
pub type Editor = actor(id: Int?) | day(slot: Int?) | new_film | settings

// The dialog, with the plan that it was opened on.
var current: (Editor, Plan)? = none

pub fn open(editor: Editor) {
  if not proposal.refuses_edit() { @current = (editor, film.plan) }
}

fn close() { @current = none }

// Another tab may change the film while a dialog is open.
task close_when_stale {
  restart on film.plan

  close()
}

pub view Editors() {
  (editor, plan) = @current else return

  if plan != film.plan { return }
  match editor {
    :actor(id) => <ActorDialog
      actor={plan.cast.first_where(actor => actor.id == id)}
      on.close={close()}
    />
    :day(slot) => <DayDialog plan={plan} slot={slot} on.close={close()}/>
    :new_film => <NewFilmDialog on.close={close()}/>
    :settings => <SettingsDialog plan={plan} on.close={close()}/>
  }
}
