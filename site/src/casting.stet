// Adding, changing and removing the actors of a plan.
import ./plan { Actor, Plan }

// A file that was edited by hand may have calls for someone who isn't in the cast.
pub fn unused_id(plan: Plan) -> Int {
  used = plan.cast.map(actor => actor.id) + plan.days.flat_map(day => day.cast)
  (used.max() else 0) + 1
}

// Replaces the actor who has this id, or adds them if there's none.
pub fn with_actor(plan: Plan, actor: Actor) -> Plan {
  var cast = plan.cast
  if cast.find_where(other => other.id == actor.id) is some(place) {
    cast[place] = actor
  } else {
    cast.push(actor)
  }

  Plan { ..plan, cast }
}

pub fn without_actor(plan: Plan, id: Int) -> Plan {
  var days = plan.days
  for edit day in days { day.cast.retain(other => other != id) }
  Plan { ..plan, cast: plan.cast.filter(actor => actor.id != id), days }
}
