import ./helpers { plan_of, plan_on, with_closure, with_links, with_nights }

test "a day shoot can't be on the date straight after a night, inside or out" {
  expect breaches(with_nights(plan_of(["......"]), [0, 3])) == [:no_rest(1), :no_rest(4)]
  expect breaches(Plan { ..with_nights(plan_of([".."]), [0]), rests_after_nights: false }) == []
}

test "a night may follow a night, and a weekend or a dark day is rest enough" {
  expect breaches(with_nights(plan_of(["......"]), [3, 4])) == []
  expect breaches(with_nights(plan_on([1, 3], [".."]), [0])) == []
  expect breaches(with_nights(plan_on([5, 6], [".."]), [0])) == [:no_rest(1)]
}

test "a closed range includes both of its ends, and may be one date" {
  film = plan_on([10], ["."])
  for (first, last) in [(10, 12), (8, 10), (10, 10), (1, 31)] {
    expect breaches(with_closure(with_closure(film, 0, 1, 2), 0, first, last)) == [:closed(0)]
  }

  expect breaches(with_closure(with_closure(film, 0, 1, 9), 0, 11, 31)) == []
}

test "a day is shot at any time after each of those that it follows" {
  expect breaches(with_links(plan_of(["...."]), [(0, 3), (2, 3)])) == []
  expect breaches(with_links(plan_of(["...."]), [(0, 1), (3, 1)])) == [:too_early(1, 3)]
  expect breaches(with_links(plan_of(["...."]), [(2, 2)])) == [:too_early(2, 2)]
}
