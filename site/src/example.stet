// The film that a first visit opens. Its days are in story order, which is an expensive way to
// shoot.
import time { Date }
import ./plan { Actor, Day, Plan, usual_week }
import ./schedule { Schedule }

pub fn schedule() -> Schedule {
  days = shooting_days()
  dates = march([1, 2, 3, 4, 5, 8, 9, 10, 11, 12, 15, 16, 17, 18, 19, 22, 23, 24])
  Schedule.of(Plan { title: "Low Tide", week: usual_week, cast: cast(), dates, days })
    else panic("the example calls someone who's unavailable")
}

fn march(days: [Int]) -> List<Date> {
  days.map(day => Date.of(2027, 3, day) else panic("March has no such day"))
}

fn cast() -> List<Actor> {
  [
    Actor { id: 1, name: "Nora Vale", day_rate: 900 },
    Actor { id: 2, name: "Idris Kane", day_rate: 800, unavailable: march([4, 5]) },
    Actor {
      id: 3,
      name: "June Okafor",
      day_rate: 1200,
      release: :calendar_days(10),
      unavailable: march([23, 24]),
    },
    Actor { id: 4, name: "Tomas Reyes", day_rate: 550, release: :calendar_days(10) },
    Actor {
      id: 5,
      name: "Mei Lindqvist",
      day_rate: 450,
      hold_rate: 225,
      unavailable: march([1, 2]),
    },
    Actor {
      id: 6,
      name: "Walt Brennan",
      day_rate: 650,
      release: :shooting_days(5),
      unavailable: march([15, 16, 17]),
    },
    Actor { id: 7, name: "Priya Shah", day_rate: 350, release: :calendar_days(7) },
    Actor { id: 8, name: "Otto Marsh", day_rate: 250, unavailable: march([19]) },
  ]
}

fn shooting_days() -> List<Day> {
  [
    Day { id: 1, name: "Harbor", setting: :exterior_day, cast: [1, 2, 8] },
    Day { id: 2, name: "Kitchen", cast: [1, 3] },
    Day { id: 3, name: "Boat shed", cast: [2, 4, 6] },
    Day { id: 4, name: "Schoolhouse", cast: [1, 5, 7] },
    Day { id: 5, name: "The Anchor", setting: :interior_night, cast: [4, 6, 8] },
    Day { id: 6, name: "Cliff path", setting: :exterior_day, cast: [1, 2] },
    Day { id: 7, name: "Ferry", setting: :exterior_day, cast: [1, 3, 5], is_pinned: true },
    Day { id: 8, name: "Cannery", cast: [2, 4] },
    Day { id: 9, name: "Bonfire", setting: :exterior_night, cast: [1, 5, 7] },
    Day { id: 10, name: "Net loft", cast: [2, 8] },
    Day { id: 11, name: "Clinic", cast: [1, 3, 7] },
    Day { id: 12, name: "Storm", setting: :exterior_night, cast: [2, 4] },
    Day { id: 13, name: "Attic", setting: :interior_night, cast: [1, 5] },
    Day { id: 14, name: "Lighthouse", setting: :exterior_day, cast: [2, 6, 8], is_pinned: true },
    Day { id: 15, name: "Chapel", cast: [1, 3, 4] },
    Day { id: 16, name: "Inquest", cast: [2, 4, 6] },
    Day { id: 17, name: "Bus stop", setting: :exterior_day, cast: [5, 7] },
    Day { id: 18, name: "Low tide", setting: :exterior_day, cast: [1, 2] },
  ]
}
