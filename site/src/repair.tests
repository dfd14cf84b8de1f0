import ./exact_room
import ./films { scrambled, strictnesses, tangled_film, with_rules }
import ./helpers { count_moves, is_shootable, plan_of, with_links, with_nights }
import ./make_room
import ./plan { Plan }

fn moves_offered(plan: Plan) -> Int? {
  :reorder(revision) = make_room.remedy_for(plan) else return none
  expect is_shootable(plan, revision.order)
  count_moves(revision.order)
}

test "on scrambled films of 14 unpinned days, making room moves as few as any order does" {
  set_time_limit(3m)
  for strictness in strictnesses {
    for seed in 0..4 {
      var rng = random.new(seed)
      plan = scrambled(with_rules(tangled_film(16, 10, seed), strictness, seed), edit rng)
      :found(best) = exact_room.fewest_moves(plan, none) else panic("it has an order")
      expect (strictness, seed, moves_offered(plan)) == (strictness, seed, some(count_moves(best)))
    }
  }
}

test "room is made in scrambled films of up to 200 days, however strict their rules" {
  set_time_limit(3m)
  for size in [24, 40, 80, 200] {
    for seed, strictness in strictnesses {
      var rng = random.new(seed)
      plan = scrambled(with_rules(tangled_film(size, 10, seed), strictness, seed), edit rng)
      expect (size, strictness, moves_offered(plan) is none) == (size, strictness, false)
    }
  }
}

test "where two trades have spoiled a long film's order, making room moves at most four days" {
  set_time_limit(3m)
  for size in [24, 40, 80, 200] {
    for seed, strictness in strictnesses {
      var plan = with_rules(tangled_film(size, 10, seed), strictness, seed), rng = random.new(seed)
      for pair in rng.sample(Rulebook(plan).free_slots, 4).chunks(2) {
        plan.days.swap(pair[0], pair[1])
      }

      expect moves_offered(plan) is some(count) and count <= 4
    }
  }
}

test "making room takes a whole chain of links past a pin, and gathers nights before the weekends" {
  chain = List.filled_by(18, at => (at, at + 1)) + [(20, 0)]
  expect moves_offered(with_links(plan_of([".".repeat(40)], pinned: [20]), chain)) == 38
  expect moves_offered(with_nights(plan_of([".".repeat(40)]), List.filled_by(20, at => 2 * at)))
    == 16
}
