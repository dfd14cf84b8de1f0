// Small plans for the tests of the rules.
import time { Date }
import ./plan { Actor, Closure, Day, Money, Plan, Rate, Release, Week, usual_week }

// March 1, 2027 is a Monday.
pub fn march(day: Int) -> Date { Date.of(2027, 3, day) else panic("March has no such day") }

// Builds a plan from a row of letters for each actor, in which W is a call, U is a date when
// they're unavailable and ! is both. The days are named from "0", and shot on weekdays from
// March 1.
pub fn plan_of(rows: [Str], pinned: [Int] = []) -> Plan {
  var plan = Plan { title: "Test", week: usual_week, cast: [], dates: [], days: [] }
  dates = List.filled_by(rows[0].size, slot => march(1).plus_days(slot + slot / 5 * 2) else never)
  var days = List.filled_by(dates.size, slot => Day {
    id: slot,
    name: "{slot}",
    is_pinned: pinned.has(slot),
  })

  for id, row in rows {
    var actor = Actor { id, name: "Actor {id}", day_rate: 100 }
    for slot, letter in row.bytes {
      if letter is 'W' | '!' { days[slot].cast.push(id) }
      if letter is 'U' | '!' { actor.unavailable.push(dates[slot]) }
    }

    plan.cast.push(actor)
  }

  Plan { ..plan, dates, days }
}

// The same, with the days on these dates in March.
pub fn plan_on(dates: [Int], rows: [Str], day_rate: Rate = 100) -> Plan {
  plan = plan_of(rows)
  Plan {
    ..plan,
    dates: dates.map(march),
    cast: plan.cast.map(actor => Actor { ..actor, day_rate }),
  }
}

// A film with these days on these dates in March, whose actors cost $1,000 a day. `cast` names the
// actors of its rows.
pub fn named_film(days: [Str], dates: [Int], rows: [Str] = [], cast: [Str] = []) -> Plan {
  var plan =
    plan_on(dates, if rows.is_empty() { [".".repeat(days.size)[..]] } else { rows }, day_rate: 1000)
  for slot, name in days { plan.days[slot].name = name }
  for line, name in cast { plan.cast[line].name = name }
  plan
}

// The same film with rest after nights, and with night shoots in these slots.
pub fn with_nights(plan: Plan, slots: [Int]) -> Plan {
  var days = plan.days
  for slot in slots {
    days[slot].setting = if slot % 2 == 0 { :interior_night } else { :exterior_night }
  }

  Plan { ..plan, days, rests_after_nights: true }
}

// Closes the day in a slot from one date in March to another.
pub fn with_closure(plan: Plan, slot: Int, first: Int, last: Int) -> Plan {
  var days = plan.days
  days[slot].closed.push(Closure { first: march(first), last: march(last) })
  Plan { ..plan, days }
}

// In each pair of slots, the second day has to be shot after the first.
pub fn with_links(plan: Plan, links: [(Int, Int)]) -> Plan {
  var days = plan.days
  for (leader, follower) in links { days[follower].after.push(plan.days[leader].id) }
  Plan { ..plan, days }
}

pub fn day_names(plan: Plan) -> Text { plan.days.map(day => day.name).join("") }

// A generated film of up to six days and four actors, which is small enough to try every order of.
pub data Sketch { size: SketchSize, actors: [ActorSketch; 4], pins: [OneInFive; 6] }

pub data ActorSketch {
  calls: [Bool; 6],
  absences: [OneInFive; 6],
  rate: u8,
  hold_rate: u8?,
  terms: OneInFive,
}

pub type SketchSize = Int where 3 <= it <= 6
pub type OneInFive = first | second | third | fourth | fifth

pub fn Sketch.plan(self) -> Plan {
  slots = List.filled_by(@size, slot => slot)
  rows = @actors.map(
    actor => slots.map(slot => letter(actor.calls[slot], actor.absences[slot] == :fifth)).join("")
  )
  var plan = plan_of(rows.map(row => row[..]), pinned: slots.filter(slot => @pins[slot] == :fifth))
  for index, actor in @actors {
    plan.cast[index].day_rate = Money.units(Int(actor.rate) * 25)
    plan.cast[index].hold_rate = actor.hold_rate.map(rate => Money.units(Int(rate) * 25))
    plan.cast[index].release = terms_of(actor.terms)
  }

  plan
}

// The same film, with any working week, and its days shot on any dates.
pub data SpreadSketch { sketch: Sketch, weekdays: [Bool; 7], start: u8, breaks: [OneInFive; 6] }

pub fn SpreadSketch.plan(self) -> Plan {
  plan = @sketch.plan()
  var dates = List<Date>(), offset = Int(@start) * 3
  for slot in 0..plan.days.size {
    dates.push(march(1).plus_days(offset) else never)
    offset += 1 + days_off(@breaks[slot])
  }

  weekdays = List.filled_by(7, index => index + 1).filter(weekday => @weekdays[weekday - 1])
  Plan { ..on_dates(plan, dates), week: Week.of(weekdays) else usual_week }
}

// The same with rules of order, which it may well break. Its links may even make a loop.
pub data RuledSketch {
  sketch: Sketch,
  has_day_off: [OneInFive; 6],
  rests: Bool,
  nights: [Bool; 6],
  closures: [(SketchSlot, SketchSlot, SketchSlot)?; 2],
  links: [(SketchSlot, SketchSlot)?; 3],
}

pub type SketchSlot = Int where 0 <= it < 6

pub fn RuledSketch.plan(self) -> Plan {
  size = @sketch.size
  slots = List.filled_by(size, slot => slot)
  dates = slots.map(slot => march(1 + slot + @has_day_off[..slot].count(it => it == :fifth)))
  var plan = with_nights(on_dates(@sketch.plan(), dates), slots.filter(slot => @nights[slot]))
  plan.rests_after_nights = @rests
  for closure in @closures {
    (slot, one, other) = closure else continue
    plan = with_closure(plan, slot % size, 1 + min(one, other), 1 + max(one, other))
  }

  links = @links.filter_map(link => link.map(((one, other)) => (one % size, other % size)))
  with_links(plan, links.filter(((one, other)) => one != other))
}

// Whether the order can be shot. It's written from README.md, and shares no code with the page.
pub fn is_shootable(plan: Plan, order: [Int]) -> Bool {
  for slot, source in order {
    (day, date) = (plan.days[source], plan.dates[slot])
    if day.is_pinned and source != slot { return false }
    for actor in plan.cast {
      if day.cast.has(actor.id) and actor.unavailable.has(date) { return false }
    }

    if day.closed.any(closure => closure.first.through(closure.last).has(date)) { return false }
    for id in day.after {
      if not order[..slot].any(earlier => plan.days[earlier].id == id) { return false }
    }

    eve = plan.dates.find(date.plus_days(-1) else never) else continue
    if plan.rests_after_nights
        and plan.days[order[eve]].setting.label.ends_with("night")
        and day.setting.label.ends_with("day") {
      return false
    }
  }

  true
}

pub fn count_moves(order: [Int]) -> Int {
  List.filled_by(order.size, slot => slot).count(slot => order[slot] != slot)
}

// Moves the shoot to other dates, and everyone's absences with it.
pub fn on_dates(plan: Plan, dates: [Date]) -> Plan {
  cast = plan.cast.map(actor => Actor {
    ..actor,
    unavailable: actor.unavailable.map(date => dates[plan.dates.find(date) else never]),
  })

  Plan { ..plan, cast, dates }
}

table days_off(choice: OneInFive) -> Int {
  :first  => 0
  :second => 1
  :third  => 2
  :fourth => 4
  :fifth  => 17
}

table letter(is_called: Bool, is_unavailable: Bool) -> Text {
  true  | true  => "!"
  true  | false => "W"
  false | true  => "U"
  false | false => "."
}

table terms_of(choice: OneInFive) -> Release {
  :first or :second => :not_allowed
  :third            => :shooting_days(2)
  :fourth           => :calendar_days(3)
  :fifth            => :calendar_days(5)
}

pub fn every_order(size: Int) -> List<List<Int>> {
  if size == 0 { return [[]] }
  every_order(size - 1)
    .flat_map(order => List.filled_by(size, at => order[..at] + [size - 1] + order[at..]))
}
