// Every rule of order that a film has, in words.
import locale
import ./plan { Closure, Plan }
import ./rules
import ./words

pub view RuleList(plan: Plan) {
  <ul class="rules">
    for index, sentence in sentences(plan) key index { <li>{sentence}</li> }
  </ul>
}

// The days' rules are in shooting order.
fn sentences(plan: Plan) -> List<Text> {
  var found = List<Text>()
  if plan.rests_after_nights {
    found.push("Rest after nights: no day shoot falls on the date straight after a night shoot")
  }

  for slot, day in plan.days {
    for closure in day.closed {
      found.push("{words.day_name(plan, slot)} is closed {dates_of(closure)}")
    }

    for leader in rules.leaders_of(plan, slot) {
      found.push("{words.day_name(plan, slot)} is shot after {words.day_name(plan, leader)}")
    }
  }

  found
}

// These have years, since nothing else would show a mistyped one.
fn dates_of(closure: Closure) -> Text {
  (first, last) = (locale.date(closure.first), locale.date(closure.last))
  if closure.first == closure.last { "on {first}" } else { "from {first} to {last}" }
}
