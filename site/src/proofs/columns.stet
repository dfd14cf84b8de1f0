// Why dark days can be counted by the week.
part of columns

proof fn weeks_are_alike(week: Week, from: Int, weeks: Int) {
  require weeks >= 0 and -719_528 <= from and from + 7 * weeks <= 2_932_896
  claim working_days(week, from, from + 7 * weeks) == weeks * working_days(week, from, from + 7)

  if weeks > 1 {
    weeks_are_alike(week, from + 7, weeks - 1)
    range_list_join(from, from + 7, from + 7 * weeks)
    prove working_days(week, from + 7, from + 14) == working_days(week, from, from + 7)
  }
}
