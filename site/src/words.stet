// How amounts, dates, terms and clashes are worded, so that all of the page words them alike.
import locale
import time { Date }
import ./day_edits { Refusal }
import ./make_room { Obstacle }
import ./pay { Mark }
import ./plan { Actor, Currency, Money, Plan, Release }
import ./rules { Breach }
import ./slip { Notice }

// Cents are left out when there are none.
pub fn money(amount: Money, currency: Currency) -> Text {
  locale.money(amount, currency.code(), decimals: if amount.units % 100 == 0 { 0 } else { 2 })
}

pub fn date(day: Date) -> Text {
  "{locale.date(day, :short_weekday)} {locale.date(day, :month_and_day)}"
}

pub fn date_span(first: Date, last: Date) -> Text {
  start = locale.date(first, :month_and_day)
  if first == last { start } else { "{start} – {locale.date(last, :month_and_day)}" }
}

pub fn days(count: Int) -> Text { count.with_noun("day", "days") }

// A day's name, with its date if another day has that name too.
pub fn day_name(plan: Plan, slot: Int) -> Text {
  name = plan.days[slot].name
  is_shared = plan.days.count(day => day.name == name) > 1
  if is_shared { "{name} ({date(plan.dates[slot])})" } else { name }
}

// `slots` is a loop as loops.stet gives it.
pub fn loop_of_links(plan: Plan, slots: [Int]) -> Text {
  names = (slots + [slots[0]]).map(slot => "“{day_name(plan, slot)}”")
  "{names[0]} is shot after {names[1..].join(", which is after ")}."
}

fn day_names(plan: Plan, slots: [Int]) -> Text {
  locale.list(slots.map(slot => "“{plan.days[slot].name}”"))
}

pub fn terms(actor: Actor, currency: Currency) -> Text {
  holds = actor.hold_rate.map(rate => " ({money(rate, currency)} held)") else ""
  "{money(actor.day_rate, currency)}{holds} · {release(actor.release)}"
}

fn release(allowed: Release) -> Text {
  match allowed {
    :not_allowed => "No release"
    :calendar_days(count) => "Release at {count.with_noun("calendar day", "calendar days")}"
    :shooting_days(count) => "Release at {count.with_noun("shooting day", "shooting days")}"
  }
}

pub table mark(kind: Mark) -> Str {
  :off      => "not called"
  :work     => "works"
  :hold     => "on paid hold"
  :released => "released without pay"
}

pub fn notice(told: Notice, currency: Currency) -> Text {
  effect = if told.rise == 0 {
    "is the same"
  } else {
    "{if told.rise > 0 { "rose" } else { "fell" }} by {money(told.rise.abs(), currency)}"
  }

  "{date(told.lost)} is lost, so the shoot now ends on {date(told.last)}. The cast's cost {effect}."
}

pub fn refusal(reason: Refusal) -> Text {
  match reason {
    :pinned(day) => "“{day.name}” is pinned to its date."
    :unavailable(actor, day, when) =>
      "That would put “{day.name}” on {date(when)}, when {actor.name} is unavailable."
    :breach(plan, broken) => breach(plan, broken)
    :no_later_date => "The calendar has no working date after the shoot's last."
  }
}

// A sentence for each call that someone can't make, and then for each rule that's broken.
pub fn clashes(plan: Plan) -> List<Text> {
  var sentences = List<Text>()
  for slot, day in plan.days {
    when = plan.dates[slot]
    for actor in plan.absentees(day, when) {
      sentences.push("{actor.name} can't make {date(when)}, when “{day.name}” is shot.")
    }
  }

  sentences + rules.breaches(plan).map(broken => breach(plan, broken))
}

// Each day is given with its date, since two may share a name.
fn breach(plan: Plan, broken: Breach) -> Text {
  match broken {
    :closed(slot) => "That would put {day_on_date(plan, slot)}, which is one of its closed dates."
    :no_rest(slot) => "That would put the day shoot {day_on_date(plan, slot)}, with no rest after the night shoot {day_on_date(plan, slot - 1)}."
    :too_early(slot, leader) => "That would put {day_on_date(plan, slot)}, but it has to be shot after {day_on_date(plan, leader)}."
  }
}

fn day_on_date(plan: Plan, slot: Int) -> Text {
  "“{plan.days[slot].name}” on {date(plan.dates[slot])}"
}

pub fn price_of_room(saving: Money, currency: Currency) -> Text {
  amount = money(saving.abs(), currency)
  if saving == 0 { return "Moving them costs nothing." }
  if saving > 0 { return "Moving them also saves {amount}." }
  "Moving them adds {amount} in holds. A search afterward may win that back."
}

// Why no order makes room, and what to do about it.
pub fn obstacle(plan: Plan, found: Obstacle) -> Text {
  match found {
    :pinned(slot) => "“{plan.days[slot].name}” is pinned to that date. Unpin it, and try again."
    :pinned_together(slots) =>
      "{day_names(plan, slots)} are pinned to those dates. Unpin one, and try again."
    :sequence =>
      "No order keeps all the rules, with the pins and everyone's availability. {ways_out(:rules)}"
    :crowded(slots, open_slots) => {
      has_closed_dates = slots.any(slot => not plan.days[slot].closed.is_empty())
      limit: Limit = if has_closed_dates { :rules } else { :casts }
      "{too_few_dates(plan, slots, open_slots, limit)} {ways_out(limit)}"
    }
  }
}

pub fn too_many_orders() -> Text {
  "There may be one, but there are too many to try them all. {ways_out(:rules)}"
}

// What keeps days off the dates that they need: their casts alone, or rules of order as well.
table Limit | leaves: Str                               | first_way_out: Str {
  casts     | "their casts can only make"               | "Free up a date"
  rules     | "their closed dates and casts leave only" | "Drop a rule, free up a date"
}

fn too_few_dates(plan: Plan, slots: [Int], open_slots: [Int], limit: Limit) -> Text {
  names = day_names(plan, slots)
  dates = locale.list(open_slots.map(slot => date(plan.dates[slot])))
  match (open_slots, limit) {
    ([], :casts) => "No unpinned date suits everyone in {names}."
    ([], :rules) => "Every unpinned date is closed to {names}, or doesn't suit its cast."
    else => "{names} need {slots.size} dates, and of the unpinned ones {limit.leaves} {dates}."
  }
}

fn ways_out(limit: Limit) -> Text {
  "{limit.first_way_out}, unpin a day or add one, and try again."
}
