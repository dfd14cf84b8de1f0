// What the production manager enters: the cast, the shooting days and the dates to shoot them on.
// A plan may have a clash: a call on a date that someone can't make, or a broken rule of order. A
// Schedule is a plan that has none.
import json { Json }
import time { Date }

// This has how a plan is saved, and the formats of earlier versions.
part saved_plans

pub type Money = Decimal(2)
pub type Rate = Money where 0 <= it <= 1_000_000, "Enter a rate from 0 to 1,000,000."
pub type GapLength = Int where 1 <= it <= 999, "Enter a whole number of days from 1 to 999."

// The shortest gap between two calls for which an actor can be let go without pay.
pub type Release = not_allowed | calendar_days(GapLength) | shooting_days(GapLength)

pub data Actor {
  id: Int,
  name: Text,
  day_rate: Rate,
  // Without a rate of its own, a day on hold is paid like a day of work.
  hold_rate: Rate? = none,
  release: Release = :not_allowed,
  unavailable: List<Date> = [],
}

// A stripboard gives each of these its own color.
pub table Setting | label: Str {
  interior_day    | "Int. day"
  exterior_day    | "Ext. day"
  interior_night  | "Int. night"
  exterior_night  | "Ext. night"
}

// Dates on which a day can't be shot, with both ends included.
pub data Closure { first: Date, last: Date } where first <= last

// One day's scenes, which move from date to date as a whole. `cast` has the actors' ids.
pub data Day {
  id: Int,
  name: Text,
  setting: Setting = :interior_day,
  cast: List<Int> = [],
  is_pinned: Bool = false,
  closed: List<Closure> = [],
  // The ids of the days that have to be shot before this one.
  after: List<Int> = [],
}

// A currency only labels the amounts. Nothing is converted.
pub type Currency = usd | eur | gbp | cad | aud | nzd | chf | sek | inr | mxn | brl | zar

pub fn Currency.code(self) -> Text { @name.upper_ascii() }

// The days of the week that the unit works. Monday is 1.
pub type Week = List<Int> where not it.is_empty() and it.all(weekday => 1 <= weekday <= 7)

pub const usual_week: Week = [1, 2, 3, 4, 5]

// `days[i]` is shot on `dates[i]`. The code calls such an index a slot.
pub data Plan {
  title: Text,
  currency: Currency = :usd,
  week: Week,
  cast: List<Actor>,
  dates: List<Date>,
  days: List<Day>,
  rests_after_nights: Bool = false,
}
  where dates.size == days.size
    and is_rising(dates)
    and has_distinct_ids(cast)
    and has_distinct_days(days)
    and has_every_linked_day(days)

pub fn is_rising(dates: [Date]) -> Bool {
  every slot in 1..dates.size { dates[slot - 1] < dates[slot] }
}

fn has_distinct_ids(cast: [Actor]) -> Bool {
  cast.all(actor => cast.count(other => other.id == actor.id) == 1)
}

pub fn has_distinct_days(days: [Day]) -> Bool {
  every later in 0..days.size {
    every earlier in 0..later { days[earlier].id != days[later].id }
  }
}

pub fn has_every_linked_day(days: [Day]) -> Bool {
  days.all(day => day.after.all(id => days.any(other => other.id == id)))
}

pub fn Day.calls(self, actor: Actor) -> Bool { @cast.has(actor.id) }

pub fn Day.is_night(self) -> Bool { @setting is :interior_night | :exterior_night }

pub fn Day.is_closed_on(self, date: Date) -> Bool {
  @closed.any(closure => closure.first <= date and date <= closure.last)
}

// Whether this day has a link that says to shoot it after the other.
pub fn Day.follows(self, other: Day) -> Bool { @after.has(other.id) }

// Every slot, from the first date to the last.
pub fn Plan.slots(self) -> List<Int> {
  claim result == range_list(0, @days.size)

  List.filled_by(@days.size, slot => slot)
}

pub fn Plan.can_shoot(self, day: Day, date: Date) -> Bool {
  @is_cast_free(day, date) and not day.is_closed_on(date)
}

// Whether everyone that the day calls is free on the date.
pub fn Plan.is_cast_free(self, day: Day, date: Date) -> Bool {
  claim result == every actor in @cast {
    if day.cast.has(actor.id) { not actor.unavailable.has(date) }
  }

  not @cast.any(actor => day.calls(actor) and actor.unavailable.has(date))
}

// The people that the day calls who aren't free on the date.
pub fn Plan.absentees(self, day: Day, date: Date) -> List<Actor> {
  claim result.is_empty() == @is_cast_free(day, date)

  @cast.filter(actor => day.calls(actor) and actor.unavailable.has(date))
}

// Reordering the days keeps their ids apart, and every link with its day.
pub proof fn ids_outlast_reordering(before: [Day], after: [Day]) {
  require is_permutation(after, before) and has_distinct_days(before)
  require has_every_linked_day(before)
  claim has_distinct_days(after) and has_every_linked_day(after)
}
