// Adding, changing and removing the actors of a plan.
import ./plan { Actor, Day, Plan }

// A file that was edited by hand may have calls for someone who isn't in the cast.
pub fn unused_id(plan: Plan) -> Int {
  claim every actor in plan.cast { actor.id != result }
  claim every day in plan.days { not day.cast.has(result) }

  used = plan.cast.map(actor => actor.id) + plan.days.flat_map(day => day.cast)
  var id = 1
  while used.has(id) { id += 1 }
  id
}

// Replaces the actor who has this id, or adds them if there's none.
pub fn with_actor(plan: Plan, actor: Actor) -> Plan {
  claim identical(result, Plan { ..plan, cast: result.cast })
  claim result.cast.has(actor)
  claim result.cast.filter(other => other.id != actor.id)
    == plan.cast.filter(other => other.id != actor.id)

  var cast = plan.cast
  if cast.find_where(other => other.id == actor.id) is some(place) {
    cast[place] = actor
  } else {
    cast.push(actor)
  }

  Plan { ..plan, cast }
}

pub fn without_actor(plan: Plan, id: Int) -> Plan {
  claim identical(result, Plan { ..plan, cast: result.cast, days: result.days })
  claim result.cast == plan.cast.filter(actor => actor.id != id)
  claim every slot, day in plan.days {
    identical(result.days[slot], Day { ..day, cast: day.cast.filter(other => other != id) })
  }

  var days = plan.days
  for edit day in days { day.cast.retain(other => other != id) }
  Plan { ..plan, cast: plan.cast.filter(actor => actor.id != id), days }
}
