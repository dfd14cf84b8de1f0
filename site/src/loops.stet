// Finds links that go round in a loop, which no order could keep.
import ./plan { Plan }
import ./rules

// The shortest loop that a link from the day in `slot` to the one in `leader` would close. It
// begins with `slot`. Each of its days is shot after the next, and the last after the first.
pub fn closed_by(plan: Plan, slot: Int, leader: Int) -> List<Int>? {
  var paths: List<List<Int>> = [[leader]]
  var reached = Set.of([leader]), next = 0
  while next < paths.size {
    path = copy paths[next]
    next += 1
    last = path[path.size - 1]
    if last == slot { return [slot] + path[..path.size - 1] }
    for earlier in rules.leaders_of(plan, last) {
      if reached.has(earlier) { continue }
      reached.add(earlier)
      paths.push(path + [earlier])
    }
  }

  none
}

// Any loop that the plan already has. One of its links has to be the wrong way round.
pub fn first_in(plan: Plan) -> List<Int>? {
  for breach in rules.breaches(plan) {
    if breach is :too_early(slot, leader) and closed_by(plan, slot, leader) is some(found) {
      return found
    }
  }

  none
}
