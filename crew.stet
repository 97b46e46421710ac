// Counts the days that a crew has for its work between two inspections.
import time { Date, DayNumber }

import ./refusal { Refusal }

part proofs/crew

pub type Weekday = monday | tuesday | wednesday | thursday | friday | saturday | sunday

// A work day is in the working week, and isn't a day off. This has no bearing on which days an
// inspection can be on.
pub data CrewCalendar {
  working_week: List<Weekday> = [:monday, :tuesday, :wednesday, :thursday, :friday],
  days_off: List<Date> = [],
}

pub type DayKind = work | calendar
pub type WaitDays = Int where 0 <= it <= 999

// How long a wait is: this many days have to lie between two inspections, counting neither.
pub data WaitLength { days: WaitDays = 0, kind: DayKind = :calendar }

// The numbers of the first day that a Date can be, and of the day after the last.
const first_of_dates = -719_528
const end_of_dates = 2_932_897

// A crew's calendar, in a form that counts work days without going through them. Each booking asks
// about every waiting stage, and a wait may run for years.
pub type Crew {
  pub readonly calendar: CrewCalendar,
  // How many of the first 0 to 7 days of a week, from Monday, are in the working week.
  week_so_far: List<DayCount>,
  // The numbers of the days off that are in the working week, in order and once each.
  lost_days: List<DayNumber>,
}
  claim @calendar.working_week.size > 0
  claim counts_week(@week_so_far, @calendar) and lists_lost_days(@lost_days, @calendar)

type DayCount = Int where 0 <= it <= 7

pub fn Crew.of(calendar: CrewCalendar) -> Crew fails Refusal {
  claim if calendar.working_week.size == 0 {
    fails
  } else {
    succeeds and result.calendar == calendar
  }

  if calendar.working_week.is_empty() { fail :empty_working_week }

  var lost_days = calendar.days_off
    .filter(day => calendar.has_weekday(day.weekday()))
    .map(day => day.day_number())
  lost_days.sort()
  lost_days.dedup()

  var week_so_far = List<DayCount>.filled(8, 0)
  for weekday in 1..8 {
    invariant week_so_far.size == 8 and week_so_far[0] == 0 and week_so_far[weekday - 1] < weekday
    invariant every done in 1..weekday {
      week_so_far[done] == week_so_far[done - 1] + Int(calendar.has_weekday(done))
    }

    week_so_far[weekday] = week_so_far[weekday - 1] + Int(calendar.has_weekday(weekday))
  }

  Crew { calendar, week_so_far, lost_days }
}

// Whether `day` is after an inspection, with at least this wait between the two.
pub fn Crew.leaves(self, wait: WaitLength, inspected: Date, day: Date) -> Bool {
  claim result == @calendar.leaves(wait, inspected, day)

  @first_day_after(wait, inspected) <= day.day_number()
}

// Returns the number of the first day that leaves this wait after an inspection. It may be past the
// last date.
pub fn Crew.first_day_after(self, wait: WaitLength, inspected: Date) -> Int {
  claim every day: Date {
    (result <= day.day_number()) == @calendar.leaves(wait, inspected, day)
  }

  next = inspected.day_number() + 1
  if wait.kind is :calendar or wait.days == 0 { return next + wait.days }

  needed = @work_days_before(next) + wait.days
  var low: Int = next, high: Int = end_of_dates
  while low < high {
    invariant next <= low <= high <= end_of_dates
    invariant low == next or @calendar.work_days(next, low - 1) < wait.days
    invariant high == end_of_dates or @calendar.work_days(next, high) >= wait.days

    middle = low + (high - low) / 2
    proof counts_work_days(self, next, middle)
    if @work_days_before(middle) >= needed { high = middle } else { low = middle + 1 }
  }

  prove every day: Date {
    (low <= day.day_number()) == @calendar.leaves(wait, inspected, day)
  } by {
    more_days_have_more_work(@calendar, next, day.day_number(), low - 1)
    more_days_have_more_work(@calendar, next, low, day.day_number())
  }

  low
}

// Counts from an arbitrary day, so only the difference between two counts means anything.
fn Crew.work_days_before(self, number: Int) -> Int {
  require first_of_dates <= number <= end_of_dates

  claim result == weekdays_before(@week_so_far, number) - @lost_days.count(lost => lost < number)

  since_monday = number + 3  // Day 0 was a Thursday.
  lost_before = @lost_days.partition_point(lost => lost < number)
  since_monday.floor_div(7) * @week_so_far[7]
    + @week_so_far[since_monday.floor_mod(7)]
    - lost_before
}

// Whether the working week has this day, from 1 for Monday to 7 for Sunday.
fn CrewCalendar.has_weekday(self, weekday: Int) -> Bool {
  @working_week.any(worked => Int(worked) + 1 == weekday)
}

// Whether `day` is after an inspection, and the wait's days lie between the two, counting neither.
internal spec fn CrewCalendar.leaves(self, wait: WaitLength, inspected: Date, day: Date) -> Bool {
  opaque

  claim if result { inspected < day }
  claim if wait.days == 0 { result == (inspected < day) }

  first = inspected.day_number() + 1
  inspected < day
    and wait.days <= match wait.kind {
      :calendar => day.day_number() - first
      :work => @work_days(first, day.day_number())
    }
}

// Counts the work days whose numbers are in first..end.
spec fn CrewCalendar.work_days(self, first: Int, end: Int) -> Int {
  decreases end - first
  claim 0 <= result <= max(end - first, 0)

  if end <= first { return 0 }
  @work_days(first, end - 1) + Int(@is_work_day(end - 1))
}

spec fn CrewCalendar.is_work_day(self, number: Int) -> Bool {
  if not first_of_dates <= number < end_of_dates { return false }
  day = Date.from_day_number(number)
  (any worked in @working_week { Int(worked) + 1 == day.weekday() }) and not @days_off.has(day)
}
