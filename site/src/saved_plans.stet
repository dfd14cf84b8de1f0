// How a plan is saved, and how the films of every earlier version are read, newest first.
part of plan

pub Plan is Json {
  is_saved = true
  version = 3
  fn upgrade(take old: PlanV2) -> Plan {
    PlanV2 { title, currency, week, cast, dates, days } = take old
    Plan { title, currency, week, cast, dates, days: numbered(days) }
  }
}

// A film as it was saved before its days had ids, or it had rules of order.
data PlanV2 {
  title: Text,
  currency: Currency = :usd,
  week: Week,
  cast: List<Actor>,
  dates: List<Date>,
  days: List<DayV1>,
} where dates.size == days.size and is_rising(dates) and has_distinct_ids(cast)

data DayV1 {
  name: Text,
  setting: Setting = :interior_day,
  cast: List<Int> = [],
  is_pinned: Bool = false,
}

pub PlanV2 is Json {
  version = 2
  fn upgrade(take old: PlanV1) -> PlanV2 {
    PlanV1 { title, currency, cast, dates, days } = take old
    PlanV2 { title, currency, week: week_shown_by(dates), cast, dates, days }
  }
}

fn numbered(days: [DayV1]) -> List<Day> {
  List.filled_by(days.size, slot => {
    day = days[slot]
    Day {
      id: slot + 1,
      name: day.name,
      setting: day.setting,
      cast: day.cast,
      is_pinned: day.is_pinned,
    }
  })
}

// A film as it was saved before it kept its working week.
data PlanV1 {
  title: Text,
  currency: Currency = :usd,
  cast: List<Actor>,
  dates: List<Date>,
  days: List<DayV1>,
} where dates.size == days.size and is_rising(dates) and has_distinct_ids(cast)

pub PlanV1 is Json

// The weekdays that the film shoots on. A shoot of less than a week can't show its days off, so
// it's taken to include the usual ones.
fn week_shown_by(dates: [Date]) -> Week {
  is_short = dates.is_empty() or time.days_between(dates[0], dates[dates.size - 1]) < 7
  List.filled_by(7, index => index + 1).filter(weekday => {
    dates.any(date => date.weekday() == weekday) or (is_short and usual_week.has(weekday))
  })
}
