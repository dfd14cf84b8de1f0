import ./day_edits { Refusal }
import ./helpers { day_names, march, plan_of }

test "a pin goes in and comes out, and holds its day meanwhile" {
  plan = plan_of(["W.W"])
  pinned = Change.toggle_pin(2).applied_to(plan)
  expect pinned == plan_of(["W.W"], pinned: [2])
  expect Change.toggle_pin(2).applied_to(pinned) == plan
  expect Change.slide(2, 0).applied_to(pinned) fails Refusal.pinned(Day { name: "2", .. })
  expect day_names(Change.slide(0, 2).applied_to(pinned)) == "102"
}

test "a pinned day can be renamed, but not moved" {
  plan = plan_of(["W.W"], pinned: [0])
  entries = Entries { name: "Pier", setting: :exterior_night }
  renamed = Change.edit_day(0, entries, march(1)).applied_to(plan)
  expect renamed.days[0]
    == Day { id: 0, name: "Pier", setting: :exterior_night, cast: [0], is_pinned: true }
  expect Change.edit_day(0, entries, march(6)).applied_to(plan) fails Refusal.pinned(_)
}

test "the working week can change around a pin, so long as its date stays" {
  plan = plan_of(["W.W"], pinned: [0])
  dates = [march(1), march(3), march(5)]
  expect Change.set_basics("Orchard", :eur, [1, 3, 5], dates, false).applied_to(plan)
    == Plan { ..plan, title: "Orchard", currency: :eur, week: [1, 3, 5], dates }
  expect Change.set_basics("Orchard", :eur, [1, 3, 5], dates, false)
    .applied_to(plan_of(["W.W"], pinned: [1])) fails Refusal.pinned(_)
}
