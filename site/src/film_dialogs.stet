// Starting a new film, and changing the title, currency, dates and rest of this one.
import locale
import time { Date }
import unicode
import ./film
import ./form_dialog { FormDialog, Problem, open_form }
import ./plan { Actor, Currency, Day, Plan, Rate, Week, usual_week }
import ./week
import ./words

type DayCount = Int where 1 <= it <= 200, "Enter from 1 to 200 days. You can add more later."

// The fields that both dialogs have, as they stand while someone is filling them in.
data Basics {
  title: Text,
  currency: Currency,
  start: Date?,
  weekdays: List<Int>,
  rests_after_nights: Bool,
}

fn Basics.checked_title(self) -> Text {
  title = unicode.trim(@title)
  if title.is_empty() { fail Problem.says("Enter the film's title.") }
  title
}

fn Basics.checked_week(self) -> Week {
  Week.of(@weekdays) else fail Problem.says("Choose at least one day of the week.")
}

fn Basics.dates(self, count: Int) -> List<Date> {
  start = @start else fail Problem.says("Enter the first date.")
  week.lay_out(start, @checked_week(), count)
    else fail Problem.says("Choose an earlier first date.")
}

fn new_plan(basics: Basics, count: DayCount?, names: Str, rate: Rate?) -> Plan {
  title = basics.checked_title()
  dates = basics.dates(count else fail Problem.says("Enter the number of shooting days."))
  var cast = List<Actor>()
  for line in names.lines() {
    name = unicode.trim(line)
    if name.is_empty() { continue }
    day_rate = rate else fail Problem.says("Enter a day rate for the cast to start with.")
    cast.push(Actor { id: cast.size + 1, name, day_rate })
  }

  days = List.filled_by(dates.size, slot => Day { id: slot + 1, name: "Set {slot + 1}" })
  Plan {
    title,
    currency: basics.currency,
    week: basics.checked_week(),
    cast,
    dates,
    days,
    rests_after_nights: basics.rests_after_nights,
  }
}

pub view NewFilmDialog(on.close) {
  var basics = Basics {
    title: "",
    currency: film.plan.currency,
    start: locale.local_date(Clock.now())?.monday().plus_days(7),
    weekdays: usual_week,
    rests_after_nights: true,
  }

  var count: DayCount? = 10
  var names = ""
  var rate: Rate? = 250

  live form = open_form(on.close: on.close())

  fn start() { film.replace_with(new_plan(@basics, @count, @names, @rate)) }

  <FormDialog
    form={@form}
    label="New film"
    heading="Start a new film"
    submit_label="Start"
    on.submit={@form.attempt(() => start())}
  >
    <BasicFields basics={edit @basics}/>
    <label>"Cast, one to a line" <textarea rows="3" value={edit @names}></textarea></label>
    <div class="pair">
      <label>"Shooting days" <input inputmode="numeric" value={edit @count}/></label>
      <label>"Starting day rate" <input inputmode="decimal" value={edit @rate}/></label>
    </div>
    <p class="muted">
      "This takes the place of “{film.plan.title}”. To keep that, save it to a file first."
    </p>
  </FormDialog>
}

fn basics_of(plan: Plan) -> Basics {
  Basics {
    title: plan.title,
    currency: plan.currency,
    start: plan.dates.first(),
    weekdays: plan.week,
    rests_after_nights: plan.rests_after_nights,
  }
}

fn save_basics(plan: Plan, basics: Basics, lays_out: Bool) {
  title = basics.checked_title()
  dates = if lays_out { basics.dates(plan.days.size) } else { plan.dates }
  weekdays = basics.checked_week()
  rests = basics.rests_after_nights
  film.change(:set_basics(title, basics.currency, weekdays, dates, rests)) catch refusal {
    fail Problem.says("{words.refusal(refusal)} Unpin it to move the shoot.")
  }
}

pub view SettingsDialog(plan: Plan, on.close) {
  var basics = basics_of(plan)
  var leaves_dates = false

  live form = open_form(on.close: on.close())
  live has_new_start = @basics.start != plan.dates.first()
  live has_new_week = @basics.weekdays != plan.week

  // Dates that were set one by one are left alone, unless the start or the week has been changed.
  live lays_out = @has_new_start or (@has_new_week and not @leaves_dates)

  <FormDialog
    form={@form}
    label="Title and dates"
    heading="Title and dates"
    on.submit={@form.attempt(() => save_basics(plan, @basics, @lays_out))}
  >
    <BasicFields basics={edit @basics}/>
    if @has_new_week and not @has_new_start {
      <label>
        <input type="checkbox" checked={edit @leaves_dates}/>
        "Leave every date where it is"
      </label>
    }
    if @lays_out and plan.days.is_empty() {
      <p class="alert warning" role="status">
        "There are no shooting days to lay out yet, so the first date isn't kept."
      </p>
    } else if @lays_out {
      <p class="muted">"The days will be laid out again from the first date, in the same order."</p>
    }
  </FormDialog>
}

view BasicFields(edit basics: Basics) {
  fn toggle(weekday: Int) {
    others = @basics.weekdays.filter(other => other != weekday)
    @basics.weekdays = if @basics.weekdays.has(weekday) {
      others
    } else {
      (others + [weekday]).sorted()
    }
  }

  <label>"Title" <input autocomplete="off" value={edit @basics.title}/></label>
  <div class="pair">
    <label>"First date" <input type="date" value={edit @basics.start}/></label>
    <label>
      "Currency"
      <select value={edit @basics.currency}>
        for currency in Currency.all { <option value={currency.name}>{currency.code()}</option> }
      </select>
    </label>
  </div>
  <fieldset class="weekdays">
    <legend>"Working week"</legend>
    for weekday in 1..=7 {
      <label>
        <input type="checkbox" checked={@basics.weekdays.has(weekday)} on.change={toggle(weekday)}/>
        {locale.weekday_name(weekday, short: true)}
      </label>
    }
  </fieldset>
  <div>
    <label>
      <input
        type="checkbox"
        aria-describedby="rest-hint"
        checked={edit @basics.rests_after_nights}
      />
      "Rest after nights"
    </label>
    <small id="rest-hint" class="muted">
      "No day shoot on the date straight after a night shoot."
    </small>
  </div>
}
