import ./chart { Chart }
import ./cheapest { cheapest_order }
import ./example
import ./films {
  long_film, strictnesses, with_rules, short_film, tangled_film, with_absences, with_dark_days,
  with_player,
}
import ./helpers {
  RuledSketch, Sketch, SpreadSketch, day_names, every_order, is_shootable, plan_of, with_closure,
  with_links,
}
import ./plan { Money }

fn search_fully(plan: Plan, seed: Int = 1) -> Revision? {
  var search = Search(plan, seed)
  while not search.is_done() { search.advance() }
  search.improvement()
}

fn revised_names(plan: Plan) -> Text? {
  search_fully(plan).map(found => day_names(found.after.plan))
}

test "the search offers nothing when nothing can be saved" {
  expect search_fully(plan_of([""])) is none
  expect search_fully(plan_of(["WW.."])) is none
  expect search_fully(plan_of(["W.W"], pinned: [0, 2])) is none
  expect search_fully(plan_of(["WUW"])) is none
}

test "the search moves no more days than it has to" {
  expect revised_names(plan_of(["W.W...", "....WW"], pinned: [0])) == "021345"
}

test "the search pushes calls apart when that earns a release" {
  var plan = plan_of(["WUWU."], pinned: [0])
  plan.cast[0].release = :shooting_days(3)
  expect revised_names(plan) == "01432"
}

test "the search reaches an order that no single swap leads to" {
  // Each day can only stay or move one date on, so all four have to go round together.
  plan = plan_of(["W.UU", "UW.U", "UUW.", ".UUW", "W..W"])
  expect revised_names(plan) == "3012"
}

fn expect_best_of_every_order(drawn: Plan) {
  :reorder(start) = make_room.remedy_for(drawn) else return
  plan = start.after.plan
  savings = every_order(plan.days.size).filter_map(order => Revision.of(plan, order)?.saving)
  expect (search_fully(plan)?.saving else 0) == savings.max()
}

test "on a small film, the search finds the cheapest order" (sketch: Sketch) {
  set_time_limit(2m)
  expect_best_of_every_order(sketch.plan())
}

test "whatever the week and the dates, the search finds a small film's cheapest order" (
  film: SpreadSketch,
) {
  set_time_limit(2m)
  expect_best_of_every_order(film.plan())
}

test "whatever the rules of order, the search finds a small film's cheapest order" (
  film: RuledSketch,
) {
  set_time_limit(2m)
  expect_best_of_every_order(film.plan())
}

fn hold_cents(plan: Plan) -> Int { Chart.of(plan).hold_pay().units }

fn hold_cents_left(plan: Plan, seed: Int) -> Int {
  hold_cents(search_fully(plan, seed)?.after.plan else plan)
}

test "on the example, the search finds the cheapest order" {
  set_time_limit(5m)
  plan = example.schedule().plan
  expect cheapest_order(plan)?.hold_cents == 615_000
  for seed in 0..5 { expect hold_cents_left(plan, seed) == 615_000 }
}

test "on films of 16 days, the search finds the cheapest order" {
  set_time_limit(2m)
  for seed in 0..15 {
    film = short_film(16, seed)
    expect hold_cents_left(film.plan, seed) == film.least_hold_cents
  }
}

test "on films of 30 days in two stories, the search finds the cheapest order" {
  set_time_limit(2m)
  for seed in 0..8 {
    film = long_film(2, 15, seed)
    expect hold_cents_left(film.plan, seed) == film.least_hold_cents
  }
}

// It missed the cheapest order on 2 of the first 40 of these films.
test "on 40 days in four stories, the search mostly finds the cheapest order, and is always close" {
  set_time_limit(3m)
  var misses = 0
  for seed in 0..12 {
    film = long_film(4, 10, seed)
    excess = hold_cents_left(film.plan, seed) - film.least_hold_cents
    possible_saving = hold_cents(film.plan) - film.least_hold_cents
    expect 0 <= 100 * excess <= 3 * possible_saving
    if excess > 0 { misses += 1 }
  }

  expect misses <= 3
}

// Nobody knows these films' cheapest orders, so each has the best of 40 earlier searches, in
// dollars of hold pay. A search can beat those of 40 days.
data Record { days: Size, actors: Size, seed: Int, start: Int, best: Int }

const records = [
  Record { days: 30, actors: 12, seed: 1, start: 77_000, best: 32_250 },
  Record { days: 30, actors: 12, seed: 2, start: 67_450, best: 23_900 },
  Record { days: 30, actors: 12, seed: 3, start: 72_600, best: 28_650 },
  Record { days: 40, actors: 16, seed: 1, start: 226_150, best: 79_800 },
  Record { days: 40, actors: 16, seed: 2, start: 180_550, best: 58_900 },
  Record { days: 40, actors: 16, seed: 3, start: 196_150, best: 91_750 },
]

test "on 30 and 40 days with tangled casts, the search comes close to the best orders known" {
  set_time_limit(3m)
  var total_cents = 0
  for record in records {
    plan = tangled_film(record.days, record.actors, record.seed)

    // The record is no use if the seed has come to give another film.
    expect hold_cents(plan) == 100 * record.start
    cents = hold_cents_left(plan, 100)
    expect cents <= 108 * record.best
    total_cents += cents
  }

  expect total_cents <= 103 * records.sum(record => record.best)
}

test "the search finds a saving when the cast is often unavailable" {
  set_time_limit(2m)
  plan = with_absences(tangled_film(40, 16, 1), 40, 5)

  // The best order known leaves $167,950.
  expect hold_cents(plan) == 22_615_000
  expect hold_cents_left(plan, 1) <= 103 * 167_950
}

// The most that someone could save by trading the dates of two days.
fn best_trade_cents(plan: Plan) -> Int {
  var most = 0
  for later in 0..plan.days.size {
    for earlier in 0..later {
      var order = schedule.same_order(plan.days.size)
      order.swap(earlier, later)
      if Revision.of(plan, order) is some(traded) { most = max(most, traded.saving.units) }
    }
  }

  most
}

test "however busy the cast is, no trade of two days beats the search's order" {
  set_time_limit(5m)
  for percent in 0..=90 by 10 {
    plan = with_absences(tangled_film(36, 14, percent), percent, 1)
    revised = search_fully(plan)?.after.plan else plan
    expect (percent, best_trade_cents(revised)) == (percent, 0)
  }
}

test "on films of 20 days with busy casts, the search finds the cheapest order" {
  set_time_limit(5m)
  for seed in 0..12 {
    plan = with_absences(tangled_film(20, 10, seed), 40 + 3 * seed, seed)
    expect (seed, some(hold_cents_left(plan, seed))) == (seed, cheapest_order(plan)?.hold_cents)
  }
}

test "a star's one day doesn't spoil the search for everyone else" {
  set_time_limit(2m)
  expect hold_cents_left(with_player(example.schedule().plan, 100_000, [3]), 1) == 615_000
}

test "the search finds the cheapest order with one rate from a cent to the most allowed" {
  set_time_limit(5m)
  for power in 0..=8 {
    plan = with_player(tangled_film(16, 8, power), Money.units(10.pow(power)), [1, 5, 9, 13])
    expect (power, some(hold_cents_left(plan, 1))) == (power, cheapest_order(plan)?.hold_cents)
  }
}

// With up to 20 dark days before every date, it missed the cheapest order on 2 of 20 such films.
test "on films of 16 days with short breaks or a long one, the search finds the cheapest order" {
  set_time_limit(5m)
  for (percent, longest) in [(20, 2), (100, 4), (15, 20), (10, 260)] {
    for seed in 0..4 {
      plan = with_dark_days(tangled_film(16, 8, seed), percent, longest, seed)
      expect (longest, seed, some(hold_cents_left(plan, seed)))
        == (longest, seed, cheapest_order(plan)?.hold_cents)
    }
  }
}

test "with dark days and a busy cast, no trade of two days beats the search's order" {
  set_time_limit(5m)
  for seed, longest in [1, 4, 20, 260] {
    plan = with_dark_days(with_absences(tangled_film(36, 14, seed), 30, 1), 20, longest, seed)
    revised = search_fully(plan)?.after.plan else plan
    expect (longest, best_trade_cents(revised)) == (longest, 0)
  }
}

fn with_room(plan: Plan) -> Plan {
  :reorder(revision) = make_room.remedy_for(plan) else panic("there's room")
  revision.after.plan
}

// These are the holds alone. With the example's $31,550 of work, they make $38,850 and $42,800.
test "on the example with rules of order, the search finds the cheapest order" {
  set_time_limit(5m)
  rested = Plan { ..example.schedule().plan, rests_after_nights: true }
  linked = with_links(with_closure(rested, 3, 8, 24), [(2, 11), (11, 17)])
  for (plan, least) in [(with_room(rested), 730_000), (with_room(linked), 1_125_000)] {
    expect cheapest_order(plan)?.hold_cents == least
    for seed in 0..5 { expect hold_cents_left(plan, seed) == least }
  }
}

test "on films of 16 days with loose or strict rules, the search finds the cheapest order" {
  set_time_limit(5m)
  for strictness in strictnesses {
    for seed in 0..3 {
      plan = with_rules(tangled_film(16, 8, seed), strictness, seed)
      expect (strictness, seed, some(hold_cents_left(plan, seed)))
        == (strictness, seed, cheapest_order(plan)?.hold_cents)
    }
  }
}

test "on 36 days with rules, each of the search's orders can be shot, and no trade beats its last" {
  set_time_limit(5m)
  for seed, strictness in strictnesses {
    plan = with_rules(tangled_film(36, 14, seed), strictness, seed)
    var search = Search(plan, seed)
    while not search.is_done() {
      search.advance()
      expect is_shootable(plan, search.best.order)
    }

    expect (strictness, best_trade_cents(search.improvement()?.after.plan else plan))
      == (strictness, 0)
  }
}
