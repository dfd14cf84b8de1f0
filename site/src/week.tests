import ./day_edits { with_new_day }
import ./helpers { march, plan_of, plan_on }
import ./plan { Day }

test "dates are laid out on the chosen weekdays, from the first on or after the start" {
  expect lay_out(march(1), [3, 6], 3) == [march(3), march(6), march(10)]
  expect lay_out(march(1), [], 3) is none
  expect lay_out(Date.of(9999, 12, 30) else panic("that's a date"), [1], 3) is none
}

test "the next date follows the film's own working week" {
  expect next_date(plan_of([".."])) == march(3)
  expect next_date(plan_of(["....."])) == march(8)
  expect next_date(with_new_day(plan_of([".........."]), Day { id: 10, name: "x" }, march(6)))
    == march(15)
  expect next_date(Plan { ..plan_of([".........."]), week: [1, 2, 3, 4, 5, 6] }) == march(13)
  expect next_date(Plan { ..plan_on([6, 7, 14], ["..."]), week: [6, 7] }) == march(20)
  expect next_date(plan_of([""])) is none
}
