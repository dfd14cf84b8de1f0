// Everything that someone can do to a film by hand. A handler asks for one of these, and doesn't
// work out the new plan itself, so the claims here hold whichever handler asked.
import time { Date }
import ./casting
import ./day_edits
import ./plan { Actor, Closure, Currency, Day, Plan, Setting, Week }
import ./schedule { is_shot_on }
import ./slip
import ./stroke { Stroke }
import ./week

// What a day's form says of it, apart from its date.
pub data Entries { name: Text, setting: Setting, closed: List<Closure> = [], after: List<Int> = [] }

pub fn Entries.applied_to(self, day: Day) -> Day {
  claim result.name == @name and result.setting == @setting
  claim result.closed == @closed and result.after == @after
  claim result.id == day.id
    and identical(result.cast, day.cast)
    and result.is_pinned == day.is_pinned

  Day { ..day, name: @name, setting: @setting, closed: @closed, after: @after }
}

pub type Change =
  | paint(Stroke)
  | save_actor(Actor)
  | remove_actor(id: Int)
  | add_day(day: Day, date: Date)
  | remove_day(slot: Int)
  | toggle_pin(slot: Int)
  | edit_day(slot: Int, entries: Entries, date: Date)
  | slide(from: Int, to: Int)
  | lose_date(slot: Int)
  | set_basics(
    title: Text,
    currency: Currency,
    week: Week,
    dates: List<Date>,
    rests_after_nights: Bool,
  )

// Fails with a day_edits.Refusal. The plan that it returns may have a clash.
pub fn Change.applied_to(self, plan: Plan) -> Plan {
  claim if succeeds { @is_harmless(plan, result) }
  claim if succeeds and self is :paint(stroke) { stroke.turns(plan, result) }

  // An actor gets just the rates, terms and unavailable dates that were asked for, and nobody
  // else's are touched.
  claim if succeeds and self is :save_actor(actor) {
    identical(result, casting.with_actor(plan, actor))
  }

  claim if succeeds and self is :remove_actor(id) {
    identical(result, casting.without_actor(plan, id))
  }

  // Adding, removing or pinning a day leaves every other on its date.
  claim if succeeds and self is :add_day(added, date) {
    is_shot_on(result, added, date)
      and every at, day in plan.days { is_shot_on(result, day, plan.dates[at]) }
  }

  claim if succeeds and self is :remove_day(slot) { day_edits.is_removal(plan, slot, result) }

  claim if succeeds and self is :toggle_pin(slot) {
    toggled = Day { ..plan.days[slot], is_pinned: not plan.days[slot].is_pinned }
    identical(result.days, plan.days.with_item_at(slot, toggled))
      and identical(result.dates, plan.dates)
  }

  // One that moves days puts them where it was asked to, and does nothing else to them.
  claim if succeeds and self is :slide(from, to) {
    schedule.is_reordering(plan, result)
      and (plan.days[to].is_pinned or identical(result.days[to], plan.days[from]))
  }

  claim if succeeds and self is :edit_day(slot, entries, date) {
    edited = day_edits.with_day(plan, slot, entries.applied_to(plan.days[slot]))
    schedule.keeps_days(edited, result) and day_edits.is_move(edited, slot, date, result)
  }

  claim if succeeds and self is :lose_date(slot) { slip.is_slip(plan, slot, result) }

  // A drag, a slip or a new date never waits for room. It's judged by the day's new rules.
  claim if succeeds and self is :slide(_, _) | :lose_date(_) { schedule.has_no_clash(result) }
  claim if succeeds and self is :edit_day(slot, _, date) {
    date == plan.dates[slot] or schedule.has_no_clash(result)
  }

  claim if succeeds and self is :set_basics(title, currency, weekdays, dates, rests_after_nights) {
    identical(result.days, plan.days)
      and result.dates == dates
      and result.title == title
      and result.currency == currency
      and result.week == weekdays
      and result.rests_after_nights == rests_after_nights
  }

  // A form that leaves the day on its date can't be refused, and nor can any other change.
  claim if self is :edit_day(slot, _, date) and date == plan.dates[slot] { succeeds }
  claim succeeds
    or self is :slide(_, _) | :lose_date(_) | :edit_day(_, _, _) | :set_basics(_, _, _, _, _)

  match self {
    :paint(stroke) => stroke.applied_to(plan)
    :save_actor(actor) => casting.with_actor(plan, actor)
    :remove_actor(id) => casting.without_actor(plan, id)
    :add_day(day, date) => day_edits.with_new_day(plan, day, date)
    :remove_day(slot) => day_edits.without_day(plan, slot)
    :toggle_pin(slot) => {
      day = plan.days[slot]
      day_edits.with_day(plan, slot, Day { ..day, is_pinned: not day.is_pinned })
    }
    :edit_day(slot, entries, date) => {
      edited = day_edits.with_day(plan, slot, entries.applied_to(plan.days[slot]))
      day_edits.move_to_date(edited, slot, date)
    }
    :slide(from, to) => day_edits.reorder(plan, day_edits.slid_order(plan, from, to)).plan
    :lose_date(slot) => slip.without_date(plan, slot)
    :set_basics(title, currency, weekdays, dates, rests_after_nights) =>
      week.with_dates(Plan { ..plan, title, currency, week: weekdays, rests_after_nights }, dates)
  }
}

// Whatever it's for, a change loses no day, alters no cast, working week or rule of order, and
// moves no pinned day unless it says so.
pub spec fn Change.is_harmless(self, before: Plan, after: Plan) -> Bool {
  gained = match self {
    :add_day(_, _) => 1
    :remove_day(_) => -1
    else => 0
  }

  after.days.size == before.days.size + gained
    and ((after.week == before.week and after.rests_after_nights == before.rests_after_nights)
      or self is :set_basics(_, _, _, _, _))
    and (identical(after.cast, before.cast)
      or self is :paint(_) | :save_actor(_) | :remove_actor(_))
    and (gained != 0
      or self is :paint(_) | :remove_actor(_)
      or is_permutation(after.days.map(day => day.cast), before.days.map(day => day.cast)))
    and every slot, day in before.days {
      self == :remove_day(slot) or any at, it in after.days {
        @may_become(slot, day, it) and (not day.is_pinned or after.dates[at] == before.dates[slot])
      }
    }
}

spec fn Change.may_become(self, slot: Int, day: Day, it: Day) -> Bool {
  it.id == day.id
    and (identical(it.cast, day.cast) or self is :paint(_) | :remove_actor(_))
    and (it.is_pinned == day.is_pinned or self == :toggle_pin(slot))
    and ((it.name == day.name and it.setting == day.setting and it.closed == day.closed)
      or (self is :edit_day(edited, _, _) and edited == slot))
    and (it.after == day.after
      or self is :remove_day(_)
      or (self is :edit_day(edited, _, _) and edited == slot))
}
