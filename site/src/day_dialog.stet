// A shooting day's name, setting, date and rules of order.
import locale
import time { Date }
import unicode
import ./calendar
import ./change { Entries }
import ./closed_dates { ClosedDates }
import ./film
import ./form_dialog { FormDialog }
import ./loops
import ./plan { Day, Plan, Setting }
import ./shoot_after { ShootAfter }
import ./slip_notice
import ./week
import ./words

// `slot` is none for a new day.
pub view DayDialog(plan: Plan, slot: Int?, on.close) {
  live existing = slot.map(it => plan.days[it])

  var name: Text = @existing?.name else ""
  var setting = @existing?.setting else Setting.interior_day
  var date: Date? =
    slot.map(it => plan.dates[it]) else week.next_date(plan) else locale.local_date(Clock.now())
  var ranges = closed_dates.drafts_of(@existing?.closed else [])
  var picks: List<Int> = @existing?.after else []
  var unpicked = ""
  var problem = ""

  live closed_loop = slot.map(it => loop_among(plan, it, @picks)) else none

  fn refuse(reason: Str) { @problem = reason }

  fn save() {
    trimmed = unicode.trim(@name)
    if trimmed.is_empty() { return refuse("Enter a name, such as the day's main set.") }
    chosen = @date else return refuse("Enter a date.")
    closed = @ranges.map(range => range.closure()) catch bad {
      return refuse(closed_dates.advice(bad))
    }

    // Even an exact name won't do, since two days may share one.
    if not unicode.trim(@unpicked).is_empty() {
      return refuse("Pick the day from the list in “Shoot after”, or clear the field.")
    }

    if @closed_loop is not none { return refuse("") }
    entries = Entries { name: trimmed, setting: @setting, closed, after: @picks }
    if slot is some(it) {
      film.change(:edit_day(it, entries, chosen)) catch refusal {
        return refuse(words.refusal(refusal))
      }
    } else if plan.dates.has(chosen) {
      return refuse("Another day is already shot on {words.date(chosen)}.")
    } else {
      added = entries.applied_to(Day { id: calendar.unused_id(plan), name: "" })
      film.change(:add_day(added, chosen))
    }

    on.close()
  }

  fn remove(it: Int) {
    film.change(:remove_day(it))
    on.close()
  }

  fn lose_date(it: Int) {
    notice = film.lose_date(it) catch refusal {
      return refuse("The shoot can't slip. {words.refusal(refusal)}")
    }

    if notice is some(told) { slip_notice.show(told) }
    on.close()
  }

  <FormDialog label="Shooting day" on.close={on.close()}>
    <form class="stack" on.submit={save()}>
      <h2>
        if slot is none { "Add a shooting day" } else { "Shooting day" }
      </h2>
      <label>"Name" <input autocomplete="off" value={edit @name}/></label>
      <div class="pair">
        <label>"Date" <input type="date" value={edit @date}/></label>
        <label>
          "Setting"
          <select value={edit @setting}>
            for choice in Setting.all { <option value={choice.name}>{choice.label}</option> }
          </select>
        </label>
      </div>
      if slot is some(it)
          and @date is some(chosen)
          and plan.dates.find(chosen) is some(other)
          and other != it {
        <p class="muted">
          "“{plan.days[other].name}” is shot then, so the two days will trade places."
        </p>
      }
      <ClosedDates drafts={edit @ranges}/>
      <ShootAfter plan={plan} slot={slot} picks={edit @picks} query={edit @unpicked}/>
      if @closed_loop is some(slots) {
        <p class="alert danger" role="alert">
          "That can't be saved, since it makes a loop: {words.loop_of_links(plan, slots)}"
        </p>
      }
      if not @problem.is_empty() { <p class="alert danger" role="alert">{@problem}</p> }
      <footer>
        if slot is some(it) {
          <button type="button" class="ghost remove" on.click={remove(it)}>
            "Remove this day"
          </button>
          <button type="button" on.click={lose_date(it)}>"Lose this date"</button>
        }
        <button type="button" on.click={on.close()}>"Cancel"</button>
        <button class="primary">"Save"</button>
      </footer>
    </form>
  </FormDialog>
}

// The first loop that's closed by shooting the day in `slot` after the ones with these ids.
fn loop_among(plan: Plan, slot: Int, picks: [Int]) -> List<Int>? {
  for leader, day in plan.days {
    if picks.has(day.id) and loops.closed_by(plan, slot, leader) is some(found) { return found }
  }

  none
}
