// Small plans for the tests of the rules.
import time { Date }
import ./plan { Actor, Day, Plan }

// March 1, 2027 is a Monday.
pub fn march(day: Int) -> Date { Date.of(2027, 3, day) else panic("March has no such day") }

// Builds a plan from a row of letters for each actor, in which W is a call, U is a date when
// they're unavailable and ! is both. The days are named from "0", and shot on weekdays from
// March 1.
pub fn plan_of(rows: [Str], pinned: [Int] = []) -> Plan {
  var plan = Plan { title: "Test", cast: [], dates: [], days: [] }
  dates = List.filled_by(rows[0].size, slot => march(1 + slot + slot / 5 * 2))
  var days = List.filled_by(dates.size, slot => Day { name: "{slot}", is_pinned: pinned.has(slot) })
  for id, row in rows {
    var actor = Actor { id, name: "Actor {id}", day_rate: 100 }
    for slot, letter in row.bytes {
      if letter is 'W' | '!' { days[slot].cast.push(id) }
      if letter is 'U' | '!' { actor.unavailable.push(dates[slot]) }
    }

    plan.cast.push(actor)
  }

  Plan { ..plan, dates, days }
}

pub fn day_names(plan: Plan) -> Text { plan.days.map(day => day.name).join("") }
