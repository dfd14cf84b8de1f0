// The film that's being planned.
import ./example

var schedule = example.schedule()

pub live plan = @schedule.plan
