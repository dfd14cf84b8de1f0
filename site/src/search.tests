import ./helpers { Sketch, day_names, every_order, plan_of }
import ./make_room

fn search_fully(plan: Plan, seed: Int = 1) -> Revision? {
  var search = Search(plan, seed)
  while not search.is_done() { search.advance() }
  search.improvement()
}

fn revised_names(plan: Plan) -> Text? {
  search_fully(plan).map(found => day_names(found.after.plan))
}

test "there's nothing to offer when nothing can be saved" {
  expect search_fully(plan_of([""])) is none
  expect search_fully(plan_of(["WW.."])) is none
  expect search_fully(plan_of(["W.W"], pinned: [0, 2])) is none
  expect search_fully(plan_of(["WUW"])) is none
}

test "it moves no more days than it has to" {
  expect revised_names(plan_of(["W.W...", "....WW"], pinned: [0])) == "021345"
}

test "it pushes calls apart when that earns a release" {
  var plan = plan_of(["WUWU."], pinned: [0])
  plan.cast[0].release = :shooting_days(3)
  expect revised_names(plan) == "01432"
}

test "it reaches an order that no single swap leads to" {
  // Each day can only stay or move one date on, so all four have to go round together.
  plan = plan_of(["W.UU", "UW.U", "UUW.", ".UUW", "W..W"])
  expect revised_names(plan) == "3012"
}

test "on a small film it finds the cheapest order there is" (sketch: Sketch) {
  set_time_limit(2m)
  start = make_room.find_order(sketch.plan()) catch _ { return }
  plan = (schedule.arrange(sketch.plan(), start) else panic("that order is allowed")).plan
  savings = every_order(sketch.size).filter_map(order => Revision.of(plan, order)?.saving)
  expect (search_fully(plan)?.saving else 0) == savings.max()
}
