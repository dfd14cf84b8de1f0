import ./example
import ./helpers { RuledSketch, count_moves, every_order, is_shootable, plan_of, with_links }

test "room is made by moving as few days as any order that can be shot, if there is one" (
  film: RuledSketch,
) {
  plan = film.plan()
  fewest = every_order(plan.days.size).filter(it => is_shootable(plan, it)).map(count_moves).min()
  match fewest_moves(plan, none) {
    :found(order) => expect is_shootable(plan, order) and count_moves(order) == fewest
    else => expect fewest is none
  }
}

test "of two orders that move as many days, room is made by the one that moves them less far" {
  expect fewest_moves(with_links(plan_of(["......"], pinned: [2]), [(2, 1)]), none)
    == :found([0, 3, 2, 1, 4, 5])
}

test "rest after nights takes four moves in the example" {
  set_time_limit(2m)
  plan = Plan { ..example.schedule().plan, rests_after_nights: true }
  :found(order) = fewest_moves(plan, none) else panic("there's an order")
  expect count_moves(order) == 4
  expect fewest_moves(plan, 1000) == :gave_up
}
