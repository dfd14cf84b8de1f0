// Which editing dialog is open.
import ./actor_dialog { ActorDialog }
import ./film
import ./proposal

// An actor is given by their id, and is none if they're new.
pub type Editor = actor(id: Int?)

var current: Editor? = none

pub fn open(editor: Editor) {
  if not proposal.refuses_edit() { @current = editor }
}

fn close() { @current = none }

// A dialog edits the plan that it was opened on, so it goes when another tab changes that.
task close_when_stale {
  restart on film.plan

  close()
}

pub view Editors() {
  editor = @current else return

  match editor {
    :actor(id) => <ActorDialog
      actor={film.plan.cast.first_where(actor => actor.id == id)}
      on.close={close()}
    />
  }
}
