import ./helpers { SketchSlot, every_order, is_shootable, plan_of, with_links }

test "a loop has just the days that are in it, and is the shortest" {
  film = with_links(plan_of(["......"]), [(0, 1), (1, 2), (2, 3), (1, 3), (0, 4), (5, 3)])
  expect closed_by(film, 0, 3) == [0, 3, 1]
  expect closed_by(film, 0, 4) == [0, 4]
  expect closed_by(film, 4, 3) is none and closed_by(film, 3, 0) is none
  expect first_in(film) is none
  expect first_in(with_links(film, [(2, 2)])) == [2]
}

test "a loop is found just when no order keeps the links" (drawn: [(SketchSlot, SketchSlot); 5]) {
  links = drawn.map(((leader, follower)) => (Int(leader), Int(follower)))
  film = with_links(plan_of(["......"]), links)
  found = first_in(film)
  expect (found is none) == every_order(6).any(order => is_shootable(film, order))
  if found is some(slots) {
    for at, slot in slots { expect links.has((slots[(at + 1) % slots.size], slot)) }
  }
}
