fn date(text: Str) -> Date { Date.parse(text) else panic("{text} isn't a date") }

fn first_date(calendar: CrewCalendar, wait: WaitLength, inspected: Date) -> Date? {
  inspected.plus_days(Crew.of(calendar).first_day_after(wait, inspected) - inspected.day_number())
}

// Goes through the days one at a time, as a contractor would on a wall calendar.
fn counted_by_hand(calendar: CrewCalendar, wait: WaitLength, inspected: Date) -> Date? {
  var day = try inspected.plus_days(1), left: Int = wait.days
  while left > 0 {
    is_work_day =
      calendar.working_week.has(Weekday.all[day.weekday() - 1]) and not calendar.days_off.has(day)
    if wait.kind is :calendar or is_work_day { left -= 1 }
    day = try day.plus_days(1)
  }

  day
}

test "a wait counts neither inspection's day, and may end on any day" {
  tuesday = date("2027-03-09")
  usual = CrewCalendar {}
  expect first_date(usual, WaitLength { days: 0, kind: :work }, tuesday) == date("2027-03-10")
  expect first_date(usual, WaitLength { days: 3, kind: :work }, tuesday) == date("2027-03-13")
  expect first_date(usual, WaitLength { days: 4, kind: :work }, tuesday) == date("2027-03-16")
  expect first_date(usual, WaitLength { days: 4, kind: :calendar }, tuesday) == date("2027-03-14")
}

test "a working week needs a day" {
  expect Crew.of(CrewCalendar { working_week: [] }) fails :empty_working_week
}

test "every working week is counted as it would be by hand, near the first and last dates too" {
  start = date(each("0000-01-01", "1969-12-20", "2027-03-01", "9999-12-10"))
  near = start.through(start.plus_days(21) else panic("that's a date"))

  // These are out of order, and one is repeated.
  days_off = [near[9], near[2], near[3], near[9], near[21], near[12], near[0]]
  for bits in 1..1 << 7 {
    working_week = Weekday.all.filter(weekday => (bits >> Int(weekday)) % 2 == 1)
    calendar = CrewCalendar { working_week, days_off }
    for inspected in near {
      for days in 0..=8 {
        wait = WaitLength { days, kind: :work }
        expect first_date(calendar, wait, inspected) == counted_by_hand(calendar, wait, inspected)
      }
    }
  }
}

test "any wait is counted as it would be by hand" (
  wait: WaitLength,
  inspected: Date,
  weekday: Weekday,
  others: List<Weekday>,
  offsets: List<u8>,
) {
  calendar = CrewCalendar {
    working_week: others + [weekday],
    days_off: offsets.filter_map(offset => inspected.plus_days(offset)),
  }

  expect first_date(calendar, wait, inspected) == counted_by_hand(calendar, wait, inspected)
}
