// The film that's being planned, which is saved in the browser. It's kept as a Schedule, so no
// handler can leave someone called on a date when they're unavailable.
import storage
import extra/undo
import ./example
import ./plan { Plan }
import ./schedule { Schedule }

var history = undo.History<Schedule>.new(max_steps: 200)

// Undo would erase what another tab has just done.
live store = storage.slot("film", example.schedule(), on.outside_change: @history.clear())

pub live plan = @store.value.plan
pub live is_unreadable = @store.is_unreadable
pub live can_undo = @history.can_undo()
pub live can_redo = @history.can_redo()

// Makes this the film's schedule, as one step that can be undone.
pub fn keep(next: Schedule) {
  if next == @store.value { return }
  @history.record(@store.value)
  @store.set(next)
}

pub fn change(next: Plan) {
  if Schedule.of(next) is some(valid) { keep(valid) }
}

pub fn step_back() {
  var restored = copy @store.value
  if @history.undo(edit restored) { @store.set(restored) }
}

pub fn step_forward() {
  var restored = copy @store.value
  if @history.redo(edit restored) { @store.set(restored) }
}
