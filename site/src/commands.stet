// The keyboard's shortcuts, and the help that lists them.
import widgets/dialog
import widgets/shortcuts { Command }
import ./day_drag
import ./film
import ./painting
import ./proposal

type Action = work_brush | unavailable_brush | search | undo | redo | abandon | help

live commands = [
  Command { id: Action.work_brush, label: "Paint who works", keys: "w" },
  Command { id: Action.unavailable_brush, label: "Paint who's unavailable", keys: "u" },
  Command { id: Action.search, label: "Find a cheaper order", keys: "f" },
  Command { id: Action.undo, label: "Undo", keys: "mod+z" },
  Command { id: Action.redo, label: "Redo", keys: "mod+shift+z" },
  Command { id: Action.abandon, label: "Abandon a stroke or a drag", keys: "escape" },
  Command { id: Action.help, label: "Show this help", keys: "?" },
]

var listener = shortcuts.Listener()
var is_help_open = false

pub fn press(event: KeyEvent) {
  known = @commands
  if @listener.press(event, known) is some(chosen) { run(chosen) }
}

fn run(chosen: Action) {
  match chosen {
    :work_brush => painting.choose(:work)
    :unavailable_brush => painting.choose(:unavailable)
    :search => {
      abandon_gesture()
      if not proposal.is_open { proposal.look_for_cheaper() }
    }
    :undo => film.step_back()
    :redo => film.step_forward()
    :abandon => abandon_gesture()
    :help => show_help()
  }
}

fn abandon_gesture() {
  painting.cancel()
  day_drag.cancel()
}

pub fn show_help() { @is_help_open = true }

pub view Help() {
  if not @is_help_open { return }
  <dialog.Dialog aria-label="Help" on.close={@is_help_open = false}>
    <div class="stack">
      <h2 tabindex="-1" autofocus>"How it works"</h2>
      <p>
        "An actor is paid for every shooting date from their first call to their last, and for every "
        <b>"dark day"</b>", which is one in the working week with nothing shot. The idle ones are "
        <b>"holds"</b>". Other days off aren't paid, and the page knows no holidays."
      </p>
      <p>
        "A gap that meets an actor's terms is an unpaid " <b>"release"</b>
        ": they're dropped before it, and picked up after. Click a name to set rates and terms."
      </p>
      <p>
        "Drag a day's strip to move it, or click it to change its name or date. A " <b>"pin"</b>
        " holds a day to its date. In the chart, the arrow keys move and Enter paints."
      </p>
      <p>
        "Every order keeps the " <b>"rules of order"</b>
        ". Click a day's strip to give it closed dates, or days to be shot after. Rest after nights is in “Title and dates”."
      </p>
      <p>
        "If a date is rained out, click its strip and choose " <b>"Lose this date"</b>
        ". That day and the later ones slip, and the shoot gains a date at its end."
      </p>
      <shortcuts.Sheet commands={@commands}/>
      <footer><button on.click={@is_help_open = false}>"Close"</button></footer>
    </div>
  </dialog.Dialog>
}
