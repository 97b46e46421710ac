// Counts the days that a crew has for its work between two inspections.
import time { Date, DayNumber }

import ./refusal { Refusal }

pub type Weekday = monday | tuesday | wednesday | thursday | friday | saturday | sunday

// A work day is in the working week, and isn't a day off. This has no bearing on which days an
// inspection can be on.
pub data CrewCalendar {
  working_week: List<Weekday> = [:monday, :tuesday, :wednesday, :thursday, :friday],
  days_off: List<Date> = [],
}

pub type DayKind = work | calendar
pub type WaitDays = Int where 0 <= it <= 999

// How many days have to lie between two inspections, counting neither.
pub data Gap { days: WaitDays = 0, kind: DayKind = :calendar }

// The number of the day after the last one that a Date can be.
const end_of_dates = 2_932_897

// A crew's calendar, in a form that counts work days without going through them. Each booking asks
// about every waiting stage, and a wait may run for years.
pub type Crew {
  pub readonly calendar: CrewCalendar,
  // How many of the first 0 to 7 days of a week, from Monday, are in the working week.
  week_so_far: List<Int>,
  // The numbers of the days off that are in the working week, in order and once each.
  lost_days: List<DayNumber>,
}

pub fn Crew.of(calendar: CrewCalendar) -> Crew fails Refusal {
  if calendar.working_week.is_empty() { fail :empty_working_week }

  works = Weekday.all.map(weekday => calendar.working_week.has(weekday))
  var lost_days =
    calendar.days_off.filter(day => works[day.weekday() - 1]).map(day => day.day_number())
  lost_days.sort()
  lost_days.dedup()
  Crew {
    calendar,
    week_so_far: List.filled_by(8, days => works[..days].count(it => it)),
    lost_days,
  }
}

// Whether `day` is after an inspection, with at least this gap between the two.
pub fn Crew.leaves(self, gap: Gap, inspected: Date, day: Date) -> Bool {
  @first_day_after(gap, inspected) <= day.day_number()
}

// Returns the number of the first day that leaves this gap after an inspection. It may be past the
// last date.
pub fn Crew.first_day_after(self, gap: Gap, inspected: Date) -> Int {
  next = inspected.day_number() + 1
  if gap.kind is :calendar or gap.days == 0 { return next + gap.days }

  needed = @work_days_before(next) + gap.days
  var low: Int = next, high: Int = end_of_dates
  while low < high {
    middle = low + (high - low) / 2
    if @work_days_before(middle) >= needed { high = middle } else { low = middle + 1 }
  }

  low
}

// Counts from an arbitrary day, so only the difference between two counts means anything.
fn Crew.work_days_before(self, number: Int) -> Int {
  since_monday = number + 3  // Day 0 was a Thursday.
  since_monday.floor_div(7) * @week_so_far[7]
    + @week_so_far[since_monday.floor_mod(7)]
    - @lost_days.partition_point(lost => lost < number)
}
