// The film that's being planned, which is saved in the browser. It's kept as a Schedule, so no
// handler can leave someone called on a date when they're unavailable.
import storage
import extra/undo
import ./example
import ./plan { Plan }
import ./schedule { Schedule }

var history = undo.History<Schedule>.new(max_steps: 200)

// A change that hasn't been made, because it needs the days to be moved first.
pub var clashing: Plan? = none

live store = storage.slot("film", example.schedule(), on.outside_change: yield_to_other_tab())

pub live plan = @store.value.plan
pub live is_example = @store.value == example.schedule()
pub live is_unreadable = @store.is_unreadable
pub live can_undo = @history.can_undo()
pub live can_redo = @history.can_redo()

// Makes this the film's schedule, as one step that can be undone.
pub fn keep(next: Schedule) {
  @clashing = none
  if next == @store.value { return }
  @history.record(@store.value)
  @store.set(next)
}

pub fn change(next: Plan) {
  if Schedule.of(next) is some(valid) { keep(valid) } else { @clashing = next }
}

pub fn drop_clashing() { @clashing = none }

pub fn step_back() {
  var restored = copy @store.value
  if @history.undo(edit restored) { @store.set(restored) }
}

pub fn step_forward() {
  var restored = copy @store.value
  if @history.redo(edit restored) { @store.set(restored) }
}

// Undo, or a change that was waiting, would erase what the other tab has just done.
fn yield_to_other_tab() {
  @history.clear()
  @clashing = none
}
