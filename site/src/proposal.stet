// The search that's under way, and the order that it proposes. The film keeps its own order until
// someone accepts the proposal.
import widgets/toasts
import ./film
import ./revision { Revision }
import ./search { Search }

pub var found: Revision? = none
pub var progress = 0.0
pub var has_come_up_empty = false

// Whether the chart has been switched back to the film's own order, to compare the two.
pub var is_comparing = false

pub live is_open = look_for_cheaper.running or @found is not none
pub live shown = if @is_comparing { none } else { @found }

// The plan that is drawn.
pub live plan_shown = @shown?.after.plan else film.plan

pub action look_for_cheaper() {
  skip if running

  discard()
  var search = Search(film.plan, Random.below(1_000_000))
  while not search.is_done() {
    // The wait lets the page draw each order, and hear the Stop button.
    await sleep(20ms)
    search.advance()
    @progress = search.progress()
    @found = search.improvement()
  }

  @has_come_up_empty = @found is none
}

pub fn accept() {
  revision = @found else return
  discard()
  film.keep(revision)
}

pub fn discard() {
  (@found, @progress, @has_come_up_empty, @is_comparing) = (none, 0.0, false, false)
}

pub fn compare(is_on: Bool) { @is_comparing = is_on }

// The chart isn't the film's own while a proposal is open, so it can't be edited. This says so.
pub fn refuses_edit() -> Bool {
  if look_for_cheaper.running {
    toasts.show("Stop the search before you change the chart.")
  } else if @is_open {
    toasts.show("Keep or discard the revised order before you change the chart.")
  }

  @is_open
}

// A proposal for an older plan would take back whatever has changed since.
task drop_when_stale {
  restart on film.plan

  look_for_cheaper.stop()
  discard()
}
