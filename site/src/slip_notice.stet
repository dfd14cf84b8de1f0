// The notice of a lost date, which is only true until the film changes again.
import widgets/toasts
import ./film
import ./plan { Plan }
import ./slip { Notice }
import ./words

// This is long enough to copy the figures down.
const notice_time = 20s

// The plan that the loss led to.
var slipped: Plan? = none

pub action show(notice: Notice) {
  restart if running

  @slipped = film.plan
  sentence = words.notice(notice, film.plan.currency)

  // Only a toast with a button goes when its caller is stopped. style.css hides one with no label.
  _ = await toasts.show_with_button(sentence, "", duration: notice_time)
}

task drop_when_stale {
  run while show.running and @slipped != film.plan

  show.stop()
}
