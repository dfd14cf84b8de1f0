// How amounts, dates and terms are worded, so that every part of the page words them alike.
import locale
import time { Date }
import ./calendar { Refusal }
import ./film
import ./pay { Mark }
import ./plan { Actor, Currency, Money, Plan, Release }
import ./rules { Breach }
import ./slip { Notice }

pub fn money(amount: Money) -> Text { money_in(film.plan.currency, amount) }

// Cents are left out when there are none.
pub fn money_in(currency: Currency, amount: Money) -> Text {
  locale.money(amount, currency.code(), decimals: if amount.units % 100 == 0 { 0 } else { 2 })
}

pub fn date(day: Date) -> Text {
  "{locale.date(day, :short_weekday)} {locale.date(day, :month_and_day)}"
}

pub fn date_span(first: Date, last: Date) -> Text {
  start = locale.date(first, :month_and_day)
  if first == last { start } else { "{start} – {locale.date(last, :month_and_day)}" }
}

pub fn days(count: Int) -> Text { count.with_noun("day", "days") }

// A day's name, with its date if another day has that name too.
pub fn day_name(plan: Plan, slot: Int) -> Text {
  name = plan.days[slot].name
  is_shared = plan.days.count(day => day.name == name) > 1
  if is_shared { "{name} ({date(plan.dates[slot])})" } else { name }
}

// `slots` is a loop as loops.stet gives it.
pub fn loop_of_links(plan: Plan, slots: [Int]) -> Text {
  names = (slots + [slots[0]]).map(slot => "“{day_name(plan, slot)}”")
  "{names[0]} is shot after {names[1..].join(", which is after ")}."
}

pub fn day_names(plan: Plan, slots: [Int]) -> Text {
  locale.list(slots.map(slot => "“{plan.days[slot].name}”"))
}

pub fn terms(actor: Actor) -> Text {
  holds = actor.hold_rate.map(rate => " ({money(rate)} held)") else ""
  "{money(actor.day_rate)}{holds} · {release(actor.release)}"
}

fn release(allowed: Release) -> Text {
  match allowed {
    :not_allowed => "No release"
    :calendar_days(count) => "Release at {count.with_noun("calendar day", "calendar days")}"
    :shooting_days(count) => "Release at {count.with_noun("shooting day", "shooting days")}"
  }
}

pub table mark(kind: Mark) -> Str {
  :off      => "not called"
  :work     => "works"
  :hold     => "on paid hold"
  :released => "released without pay"
}

pub fn notice(told: Notice) -> Text {
  effect = if told.rise == 0 {
    "is the same"
  } else {
    "{if told.rise > 0 { "rose" } else { "fell" }} by {money(told.rise.abs())}"
  }

  "{date(told.lost)} is lost, so the shoot now ends on {date(told.last)}. The cast's cost {effect}."
}

pub fn refusal(reason: Refusal) -> Text {
  match reason {
    :pinned(day) => "“{day.name}” is pinned to its date."
    :unavailable(actor, day, when) =>
      "That would put “{day.name}” on {date(when)}, when {actor.name} is unavailable."
    :breach(plan, broken) => breach(plan, broken)
    :no_later_date => "The calendar has no working date after the shoot's last."
  }
}

// Each day is given with its date, since two may share a name.
pub fn breach(plan: Plan, broken: Breach) -> Text {
  match broken {
    :closed(slot) => "That would put {day_on_date(plan, slot)}, which is one of its closed dates."
    :no_rest(slot) => "That would put the day shoot {day_on_date(plan, slot)}, with no rest after the night shoot {day_on_date(plan, slot - 1)}."
    :too_early(slot, leader) => "That would put {day_on_date(plan, slot)}, but it has to be shot after {day_on_date(plan, leader)}."
  }
}

fn day_on_date(plan: Plan, slot: Int) -> Text {
  "“{plan.days[slot].name}” on {date(plan.dates[slot])}"
}
