// Shows that counting whole weeks, less the days off, is the same as counting a day at a time.
part of crew

spec fn counts_week(week_so_far: [DayCount], calendar: CrewCalendar) -> Bool {
  week_so_far.size == 8 and week_so_far[0] == 0 and every weekday in 1..8 {
    week_so_far[weekday] == week_so_far[weekday - 1] + Int(calendar.has_weekday(weekday))
  }
}

spec fn lists_lost_days(lost_days: [DayNumber], calendar: CrewCalendar) -> Bool {
  is_rising(lost_days) and every number: DayNumber {
    day = Date.from_day_number(number)
    lost_days.has(number) == (calendar.has_weekday(day.weekday()) and calendar.days_off.has(day))
  }
}

spec fn is_rising(numbers: [DayNumber]) -> Bool {
  every later in 0..numbers.size {
    every earlier in 0..later { numbers[earlier] < numbers[later] }
  }
}

// Counts the days of the working week, days off or not, from the Monday before day 0.
spec fn weekdays_before(week_so_far: [DayCount], number: Int) -> Int {
  require week_so_far.size == 8

  (number + 3).floor_div(7) * week_so_far[7] + week_so_far[(number + 3).floor_mod(7)]
}

proof fn one_more_weekday(week_so_far: [DayCount], calendar: CrewCalendar, number: DayNumber) {
  require counts_week(week_so_far, calendar)

  claim weekdays_before(week_so_far, number + 1)
    == weekdays_before(week_so_far, number)
      + Int(calendar.has_weekday(Date.from_day_number(number).weekday()))
}

proof fn one_more_lost_day(lost_days: [DayNumber], number: DayNumber) {
  require is_rising(lost_days)
  decreases lost_days.size

  claim lost_days.count(lost => lost < number + 1)
    == lost_days.count(lost => lost < number) + Int(lost_days.has(number))

  if lost_days.size > 0 { one_more_lost_day(lost_days[..lost_days.size - 1], number) }
}

proof fn counts_work_days(crew: Crew, first: Int, end: Int) {
  require first_of_dates <= first <= end <= end_of_dates
  decreases end - first

  claim crew.calendar.work_days(first, end)
    == (weekdays_before(crew.week_so_far, end) - crew.lost_days.count(lost => lost < end))
      - (weekdays_before(crew.week_so_far, first) - crew.lost_days.count(lost => lost < first))

  if first < end {
    counts_work_days(crew, first, end - 1)
    one_more_weekday(crew.week_so_far, crew.calendar, end - 1)
    one_more_lost_day(crew.lost_days, end - 1)
  }
}

proof fn more_days_have_more_work(calendar: CrewCalendar, first: Int, end: Int, later: Int) {
  decreases later - end

  claim if end <= later {
    calendar.work_days(first, end) <= calendar.work_days(first, later)
  }

  if end < later { more_days_have_more_work(calendar, first, end, later - 1) }
}
