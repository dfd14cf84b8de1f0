import ./helpers { day_names, march, plan_of, with_closure, with_links, with_nights }

test "a day moves to a free date, or trades places with the day that's there" {
  plan = plan_of(["W.....W"])
  on_saturday = move_to_date(plan, 0, march(6))
  expect day_names(on_saturday) == "1234056"
  expect on_saturday.dates.map(date => Int(date.day)) == [2, 3, 4, 5, 6, 8, 9]
  expect day_names(move_to_date(plan, 0, march(3))) == "2103456"
  expect move_to_date(plan, 0, march(1)) == plan
}

test "a move is refused for a pin or an absence, on either of the two days" {
  var plan = plan_of(["W.U.", "U..W"], pinned: [1])
  plan.cast[0].unavailable.push(march(6))
  expect move_to_date(plan, 1, march(6)) fails Refusal.pinned(Day { name: "1", .. })
  expect move_to_date(plan, 0, march(2)) fails Refusal.pinned(Day { name: "1", .. })
  expect move_to_date(plan, 0, march(6)) fails Refusal.unavailable(
    Actor { id: 0, .. },
    Day { name: "0", .. },
    _,
  )
  expect move_to_date(plan, 0, march(4)) fails Refusal.unavailable(
    Actor { id: 1, .. },
    Day { name: "3", .. },
    _,
  )
}

test "a day that's slid along steps over the pinned ones" {
  plan = plan_of(["......"], pinned: [2])
  expect slid_order(plan, 0, 4) == [1, 3, 2, 4, 0, 5]
  expect slid_order(plan, 5, 1) == [0, 5, 2, 1, 3, 4]
  expect slid_order(plan, 0, 2) == [1, 0, 2, 3, 4, 5]
  expect slid_order(plan, 3, 3) == [0, 1, 2, 3, 4, 5]
}

test "a pinned day may be saved on the date that it has" {
  plan = plan_of(["W.W"], pinned: [1])
  expect move_to_date(plan, 1, march(2)) == plan
}

test "a clash that an order leaves in place is refused like any other" {
  expect reorder(plan_of(["!.."]), [0, 2, 1]) fails Refusal.unavailable(
    Actor { id: 0, .. },
    Day { name: "0", .. },
    _,
  )
}

test "a move is refused for a rule of order, on either of the two days" {
  film = plan_of(["...."])
  expect move_to_date(with_closure(film, 0, 6, 7), 0, march(6)) fails Refusal.breach(_, :closed(3))
  expect move_to_date(with_closure(film, 2, 1, 1), 0, march(3)) fails Refusal.breach(_, :closed(0))
  expect move_to_date(with_nights(film, [3]), 0, march(5)) fails Refusal.breach(_, :no_rest(3))
  expect move_to_date(with_nights(film, [3]), 0, march(4)) fails Refusal.breach(_, :no_rest(1))
  linked = with_links(film, [(0, 2)])
  expect move_to_date(linked, 0, march(8)) fails Refusal.breach(_, :too_early(1, 3))
  expect reorder(linked, slid_order(linked, 2, 0)) fails Refusal.breach(_, :too_early(0, 1))
}

test "a day that moves to an empty date keeps its links, both ways" {
  linked = with_links(plan_of(["..."]), [(0, 1), (1, 2)])
  moved = move_to_date(move_to_date(linked, 2, march(9)), 1, march(6))
  expect moved.days == linked.days and moved.dates == [march(1), march(6), march(9)]
}

test "removing a day removes its links, and makes no new ones" {
  linked = with_links(plan_of(["...."]), [(0, 1), (1, 2), (0, 3), (1, 3)])
  expect without_day(linked, 1).days.map(day => day.after) == [[], [], [0]]
}
