// The part of a day's form that picks the days that have to be shot before it.
import text_search
import widgets/combobox { Option }
import ./plan { Plan }
import ./words

// `slot` is the form's own day, and `picks` has the ids of the others. `query` is what's been typed
// in the field since the last pick.
pub view ShootAfter(plan: Plan, slot: Int?, edit picks: List<Int>, edit query: Text) {
  live others = plan.slots().filter(other => other != slot)
  live chosen = @others.filter(it => @picks.has(plan.days[it].id)).map(it => option_for(plan, it))
  live matches = @others
    .map(other => option_for(plan, other))
    .filter(option => text_search.contains(option.label, @query))

  // Another tab may remove a day that's been picked, and then give its id to a new one.
  task drop_removed_days {
    restart on plan

    @picks.retain(id => plan.days.any(day => day.id == id))
  }

  <div class="field">
    <label for="shoot-after">"Shoot after"</label>
    <combobox.MultiSelect
      id="shoot-after"
      placeholder="Pick the days that come first"
      no_options="No other day has that name."
      chosen={@chosen}
      options={@matches}
      on.search={@query = value}
      on.change={@picks = value.map(option => option.value.to_int() else panic("it's a day's id"))}
    />
  </div>
}

// Two days may share a name, so each is given with its date.
fn option_for(plan: Plan, slot: Int) -> Option {
  day = plan.days[slot]
  Option { value: "{day.id}", label: "{day.name}, {words.date(plan.dates[slot])}" }
}
