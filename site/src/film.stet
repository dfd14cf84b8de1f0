// The film that's being planned, which is saved in the browser. It's kept as a Schedule, so no
// handler can leave someone called on a date when they're unavailable, or a rule of order broken. A
// handler can't hand over a schedule of its own making either, but only a Change, a Revision or a
// whole other film.
import json
import storage
import extra/undo
import widgets/toasts
import ./change { Change }
import ./example
import ./plan { Plan }
import ./revision { Revision }
import ./schedule { Schedule }
import ./slip { Notice }

var history = undo.History<Schedule>.new(max_steps: 200)

// A change that hasn't been made, because it needs the days to be moved first.
pub var clashing: Plan? = none

// Whether a change has just been dropped, because it would have erased another tab's.
var is_behind = false

// Earlier versions of the page kept the film here. It stands in until the first change is saved.
live earlier = storage.slot("film", example.schedule(), on.outside_change: yield_to_other_tab())

// Only this area outlasts a browser that's killed.
live store = storage.slot(
  "film",
  @earlier.value,
  area: :unsent,
  shows_notice: false,
  on.outside_change: yield_to_other_tab(),
)

pub live plan = @store.value.plan
pub live is_example = @store.value == example.schedule()
pub live is_unreadable = @store.is_unreadable or (@store.found is none and @earlier.is_unreadable)
pub live is_unsaved = @store.has_failed
pub live can_undo = @history.can_undo()
pub live can_redo = @history.can_redo()

// Fails with a day_edits.Refusal.
pub fn change(wanted: Change) {
  claim before offer(next) {
    wanted.is_harmless(@plan, next) and identical(next, wanted.applied_to(@plan))
  }

  claim if succeeds { offer.calls.size == 1 }

  offer(wanted.applied_to(@plan))
}

// Fails with a day_edits.Refusal. There's no notice if the change is dropped for another tab's.
pub fn lose_date(slot: Int) -> Notice? {
  claim before change(wanted) { wanted == :lose_date(slot) }
  claim if succeeds { offer.calls.size == 1 }
  claim if succeeds {
    if result is some(notice) { notice.is_true(old @plan, slot, @plan) } else { @plan == old @plan }
  }

  before = copy @plan
  change(:lose_date(slot))
  if @plan == before { none } else { Notice.of(before, slot, @plan) }
}

// Puts another film in this one's place. app.stet says who may.
pub fn replace_with(other: Plan) {
  claim before offer(next) { identical(next, other) }

  offer(other)
}

// Keeps a new order of the film's days, or of the change that's waiting for one. An order that was
// found for some other plan would take back whatever has changed since, so it's ignored.
pub fn keep(revision: Revision) {
  claim before save(next) {
    schedule.is_reordering(@clashing else @plan, next.plan) and identical(next, revision.after)
  }

  claim if revision.before == old (@clashing else @plan) { save called }

  if revision.before == (@clashing else @plan) { save(revision.after) }
}

fn offer(next: Plan) {
  claim before save(saved) { identical(saved.plan, next) }
  claim if schedule.has_no_clash(next) { save called } else { @clashing == next }

  if Schedule.of(next) is some(valid) { save(valid) } else { @clashing = next }
}

// Makes this the film's schedule, as one step that can be undone.
fn save(next: Schedule) {
  claim before write(saved) { identical(saved, next) }
  claim if next != old @store.value { write called }

  if next != @store.value {
    @history.record(@store.value)
    write(next)
  }

  @clashing = none
}

fn write(next: Schedule) {
  if has_missed_a_save() { @is_behind = true } else { @store.set(next) }
}

// A tab that was frozen doesn't hear of another's saves. This doesn't ask the slot to read again,
// since that runs a handler, and then none of the claims above could be proved.
fn has_missed_a_save() -> Bool {
  text = Storage.get(:unsent, "film") else return false
  not @store.has_failed and json.try_decode<Schedule>(text) != @store.found
}

task catch_up {
  run while @is_behind

  @store.read_again()
  toasts.show(
    "Another tab had changed the film. It's up to date now, so try that again.",
    kind: :warning,
  )
  @is_behind = false
}

// The text that `is_unreadable` is about, just as it's stored.
pub fn unreadable_text() -> Text? {
  Storage.get(if @store.is_unreadable { :unsent } else { :local }, "film")
}

pub fn drop_clashing() { @clashing = none }

pub fn step_back() {
  var restored = copy @store.value
  if @history.undo(edit restored) { write(restored) }
}

pub fn step_forward() {
  var restored = copy @store.value
  if @history.redo(edit restored) { write(restored) }
}

// Undo, or a change that was waiting, would erase what the other tab has just done.
fn yield_to_other_tab() {
  @history.clear()
  @clashing = none
}
