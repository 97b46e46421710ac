// A wait or the crew's calendar changes after stages are booked.
import json
import permits { CrewCalendar, Plan, Refusal, Report }

import ./helpers { calendar_days, day, days, okafor, reinspection, weekdays, work_days }
import ./plans { booked_site, booked_with_waits, stages_with_waits }

const no_change: Report = Report { withdrawn: [], booked: [], unbooked: [] }

test "a day off moves just the bookings that it cuts short, and taking it away moves none" {
  var plan = booked_with_waits()
  rain = CrewCalendar { days_off: [day(17)] }
  expect plan.set_crew_calendar(rain, days(1, 31), weekdays)
    == Report { withdrawn: [okafor("drywall", 22)], booked: [okafor("drywall", 23)], unbooked: [] }
  expect plan.bookings().has(okafor("plumbing", 17)) and plan.crew_calendar() == rain

  expect plan.set_crew_calendar(CrewCalendar {}, days(1, 31), weekdays) == no_change
  expect plan.reschedule("drywall", day(1), days(1, 31), weekdays).booked == [okafor("drywall", 22)]
}

test "a longer wait moves a booking only if it now comes too soon, along with those behind it" {
  var plan = booked_with_waits()
  expect plan.set_wait("plumbing", work_days(11, "foundation"), days(1, 31), weekdays) == no_change
  expect plan.set_wait("insulation", work_days(5, "framing"), days(1, 31), weekdays) == Report {
    withdrawn: [okafor("insulation", 15), okafor("drywall", 22)],
    booked: [okafor("insulation", 18), okafor("drywall", 25)],
    unbooked: [],
  }

  for stages in [plan.stages(), json.decode_strict<Plan>(json.encode(plan)).stages()] {
    expect stages[2].waits == [work_days(5, "framing")]
    expect stages[4].waits == [work_days(11, "foundation")]
  }
}

test "a shorter wait moves no booking, but may let an unbooked stage in" {
  var plan = Plan.new("Alder", stages_with_waits())
  _ = plan.propose(days(1, 19), weekdays)
  expect plan.set_wait("framing", work_days(0, "foundation"), days(1, 19), weekdays).booked == []
  expect plan.set_wait("drywall", calendar_days(2, "insulation"), days(1, 19), weekdays)
    == Report { ..no_change, booked: [okafor("drywall", 18)] }
  expect plan.stages()[1].waits == []
}

test "no new wait or crew's calendar undoes a result or moves a reinspection" {
  var plan = booked_with_waits()
  plan.record_pass("foundation", day(1))
  plan.record_pass("framing", day(9))
  horizon = days(16, 31)
  expect plan.record_failure("insulation", day(15), day(16), horizon, weekdays).booked
    == [reinspection("insulation", 16, "Okafor"), okafor("drywall", 23)]

  rain = CrewCalendar { days_off: [day(10), day(11), day(12)] }
  expect plan.set_crew_calendar(rain, horizon, weekdays) == no_change
  loaded = json.decode_strict<Plan>(json.encode(plan))
  expect loaded.bookings() == plan.bookings() and loaded.crew_calendar() == rain
  for listed in stages_with_waits() {
    expect loaded.passed_inspection(listed.name) == plan.passed_inspection(listed.name)
    expect loaded.failed_inspections(listed.name) == plan.failed_inspections(listed.name)
  }

  expect plan.set_wait("insulation", work_days(999, "framing"), horizon, weekdays) == no_change
  expect plan.stages()[2].waits == [work_days(999, "framing")]
}

test "a day off withdraws an inspection that has taken place, unless its result is recorded first" {
  var plan = booked_site()
  plan.record_pass("erosion", day(1))
  with_day_off = CrewCalendar { days_off: [day(2)] }

  var changed_first = copy plan
  expect changed_first.set_crew_calendar(with_day_off, days(5, 31), weekdays) == Report {
    withdrawn: [okafor("footing", 4), okafor("framing", 5)],
    booked: [okafor("footing", 5), okafor("framing", 8)],
    unbooked: [],
  }

  expect changed_first.record_pass("footing", day(4)) fails :wrong_day("footing", day(5))

  plan.record_pass("footing", day(4))
  expect plan.set_crew_calendar(with_day_off, days(5, 31), weekdays) == no_change
  expect plan.passed_inspection("footing")?.real_day == day(4)
  expect plan.bookings() == [okafor("driveway", 2), okafor("framing", 5)]
}

test "set_wait refuses a bad wait, but refuses an unknown or passed stage first" {
  var plan = booked_with_waits()
  plan.record_pass("foundation", day(1))
  before = plan.stand_in()
  (name, wait, reason) = each(
    ("drywall", work_days(1, "framing"), Refusal.not_a_dependency("drywall", "framing")),
    ("drywall", work_days(-1, "insulation"), Refusal.wait_out_of_range("drywall", -1)),
    ("drywall", work_days(1000, "insulation"), Refusal.wait_out_of_range("drywall", 1000)),
    ("foundation", work_days(1000, "x"), Refusal.already_passed("foundation")),
    ("x", work_days(1000, "x"), Refusal.unknown_stage("x")),
  )

  expect plan.set_wait(name, wait, days(1, 31), weekdays) fails Refusal(reason)
  expect plan.stand_in() == before
}

test "a working week with no days is refused" {
  var plan = booked_with_waits()
  idle = CrewCalendar { working_week: [] }
  expect plan.set_crew_calendar(idle, days(1, 31), weekdays) fails :empty_working_week
  expect plan.stand_in() == booked_with_waits().stand_in()
}
