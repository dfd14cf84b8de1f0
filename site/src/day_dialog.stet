// A shooting day's name, setting, date and rules of order.
import locale
import time { Date }
import unicode
import ./change { Entries }
import ./closed_dates { ClosedDates }
import ./day_edits
import ./film
import ./form_dialog { FormDialog, Problem, open_form }
import ./loops
import ./plan { Day, Plan, Setting }
import ./shoot_after { ShootAfter }
import ./slip_notice
import ./week
import ./words

// `slot` is none for a new day.
pub view DayDialog(plan: Plan, slot: Int?, on.close) {
  live existing = slot.map(it => plan.days[it])

  var name: Text = @existing?.name else ""
  var setting = @existing?.setting else Setting.interior_day
  var date: Date? =
    slot.map(it => plan.dates[it]) else week.next_date(plan) else locale.local_date(Clock.now())
  var ranges = closed_dates.drafts_of(@existing?.closed else [])
  var picks: List<Int> = @existing?.after else []
  var unpicked = ""

  live form = open_form(on.close: on.close())
  live closed_loop = slot.map(it => loop_among(plan, it, @picks)) else none

  // Fails with the first Problem from the top of the form.
  fn checked_fields() -> (Entries, Date) {
    trimmed = unicode.trim(@name)
    if trimmed.is_empty() {
      fail Problem.says("Enter a name, such as the day's main set.")
    }

    chosen = @date else fail Problem.says("Enter a date.")
    closed = @ranges.map(range => range.closure())

    // Even an exact name won't do, since two days may share one.
    if not unicode.trim(@unpicked).is_empty() {
      fail Problem.says("Pick the day from the list in “Shoot after”, or clear the field.")
    }

    // A loop has its own alert below, from the moment that it's picked.
    if @closed_loop is not none { fail Problem.already_shown }
    (Entries { name: trimmed, setting: @setting, closed, after: @picks }, chosen)
  }

  fn save() {
    (entries, chosen) = checked_fields()
    if slot is some(it) { edit_day(it, entries, chosen) } else { add_day(plan, entries, chosen) }
  }

  <FormDialog
    form={@form}
    label="Shooting day"
    heading={if slot is none { "Add a shooting day" } else { "Shooting day" }}
    on.submit={@form.attempt(() => save())}
  >
    <label>"Name" <input autocomplete="off" value={edit @name}/></label>
    <div class="pair">
      <label>"Date" <input type="date" value={edit @date}/></label>
      <label>
        "Setting"
        <select value={edit @setting}>
          for choice in Setting.all { <option value={choice.name}>{choice.label}</option> }
        </select>
      </label>
    </div>
    if slot is some(it)
        and @date is some(chosen)
        and plan.dates.find(chosen) is some(other)
        and other != it {
      <p class="muted">
        "“{plan.days[other].name}” is shot then, so the two days will trade places."
      </p>
    }
    <ClosedDates drafts={edit @ranges}/>
    <ShootAfter plan={plan} slot={slot} picks={edit @picks} query={edit @unpicked}/>
    if @closed_loop is some(slots) {
      <p class="alert danger" role="alert">
        "That can't be saved, since it makes a loop: {words.loop_of_links(plan, slots)}"
      </p>
    }
    view other_buttons() {
      it = slot else return
      <button type="button" class="ghost remove" on.click={@form.attempt(() => remove_day(it))}>
        "Remove this day"
      </button>
      <button type="button" on.click={@form.attempt(() => lose_date(it))}>"Lose this date"</button>
    }
  </FormDialog>
}

fn add_day(plan: Plan, entries: Entries, date: Date) {
  if plan.dates.has(date) {
    fail Problem.says("Another day is already shot on {words.date(date)}.")
  }

  film.change(:add_day(entries.applied_to(Day { id: day_edits.unused_id(plan), name: "" }), date))
}

fn edit_day(slot: Int, entries: Entries, date: Date) {
  film.change(:edit_day(slot, entries, date)) catch refusal {
    fail Problem.says(words.refusal(refusal))
  }
}

fn remove_day(slot: Int) { film.change(:remove_day(slot)) }

fn lose_date(slot: Int) {
  notice = film.lose_date(slot) catch refusal {
    fail Problem.says("The shoot can't slip. {words.refusal(refusal)}")
  }

  if notice is some(told) { slip_notice.show(told) }
}

// The first loop that's closed by shooting the day in `slot` after the ones with these ids.
fn loop_among(plan: Plan, slot: Int, picks: [Int]) -> List<Int>? {
  for leader, day in plan.days {
    if picks.has(day.id) and loops.closed_by(plan, slot, leader) is some(found) { return found }
  }

  none
}
