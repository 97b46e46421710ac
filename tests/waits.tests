// Stages leave time for the work between their inspections.
import json
import permits { CrewCalendar, Horizon, Plan, Refusal, Report, Unbooked }
import time { Date }

import ./helpers {
  CalendarDown, ana_daily, calendar_days, day, days, down_from, okafor, opening, reinspection,
  stage, weekdays, work_days,
}
import ./plans { booked_site, booked_with_waits, site, stages_with_waits }

test "each stage is booked on the first day that meets its waits and its ready day" {
  var plan = booked_with_waits()
  expect plan.bookings() == [
    okafor("foundation", 1),
    okafor("framing", 9),
    okafor("insulation", 15),
    okafor("plumbing", 17),
    okafor("drywall", 22),
  ]

  waits = [calendar_days(14, "foundation"), work_days(1, "framing")]
  plan.add([stage("siding", ["foundation", "framing"], waits: waits)])
  expect plan.propose(days(1, 31), weekdays).booked == [okafor("siding", 16)]
}

test "an inspection can be on a day that the crew doesn't work" {
  var plan = Plan.new("Alder", stages_with_waits())
  booked = plan.propose(days(1, 31), (_, on) => {
    if on.weekday() <= 6 { [opening("Okafor")] } else { [] }
  }).booked

  expect booked.has(okafor("insulation", 13)) and booked.has(okafor("drywall", 19))
}

test "work days are counted in the plan's working week" {
  four_days = CrewCalendar { working_week: [:monday, :tuesday, :wednesday, :thursday] }
  var plan = Plan.new("Alder", stages_with_waits(), four_days)
  booked = plan.propose(days(1, 31), weekdays).booked
  expect booked.has(okafor("insulation", 16)) and booked.has(okafor("drywall", 24))
  expect plan.crew_calendar() == four_days
}

test "waits read back in the order of the dependencies, and a wait of 0 is no wait" {
  expect booked_with_waits().stages() == stages_with_waits()
  expect booked_with_waits().crew_calendar() == CrewCalendar {
    working_week: [:monday, :tuesday, :wednesday, :thursday, :friday],
    days_off: [],
  }

  waits = [work_days(999, "c"), work_days(0, "b"), calendar_days(1, "a")]
  plan = Plan.new("Alder", [
    stage("a"),
    stage("b"),
    stage("c"),
    stage("d", ["a", "b", "c"], waits: waits),
  ])
  expect plan.stages()[3].waits == [calendar_days(1, "a"), work_days(999, "c")]
}

test "after a failure, the reinspection ignores its wait, and what follows it doesn't" {
  var plan = booked_with_waits()
  plan.record_pass("foundation", day(1))
  expect plan.record_failure("framing", day(9), day(16), days(10, 31), weekdays) == Report {
    withdrawn: [okafor("insulation", 15), okafor("drywall", 22)],
    booked: [
      reinspection("framing", 16, "Okafor"),
      okafor("insulation", 22),
      okafor("drywall", 29),
    ],
    unbooked: [],
  }
}

test "if a wait leaves a stage no day of the horizon, the horizon ends too soon" {
  var plan = booked_with_waits()
  plan.record_pass("foundation", day(1))
  report = plan.record_failure("framing", day(9), day(16), days(10, 26), weekdays)
  expect report.unbooked == [Unbooked { stage: "drywall", obstacle: :past_horizon }]

  // The wait is over on Saturday the 27th, when nobody is free.
  expect plan.propose(days(10, 27), weekdays).unbooked
    == [Unbooked { stage: "drywall", obstacle: :no_inspector }]
}

test "a wait may run past the last date that there is" {
  start = Date { year: 9999, month: 12, day: 1 }
  wait = each(work_days(999, "a"), calendar_days(999, "a"))
  var plan = Plan.new("Alder", [stage("a"), stage("b", ["a"], waits: [wait])])
  expect plan.propose(Horizon { first: start, last: start.with_day(31) }, ana_daily).unbooked
    == [Unbooked { stage: "b", obstacle: :past_horizon }]
}

test "a new stage with a bad wait is refused, and nothing is added" {
  (waits, reason) = each(
    ([work_days(-1, "framing")][..], Refusal.wait_out_of_range("siding", -1)),
    ([calendar_days(1000, "x")][..], Refusal.wait_out_of_range("siding", 1000)),
    ([work_days(0, "insulation")][..], Refusal.not_a_dependency("siding", "insulation")),
    ([work_days(1, "siding")][..], Refusal.not_a_dependency("siding", "siding")),
    ([work_days(1, "x")][..], Refusal.not_a_dependency("siding", "x")),
    (
      [work_days(0, "foundation"), calendar_days(14, "foundation")][..],
      Refusal.duplicate_wait("siding", "foundation"),
    ),
  )

  more = [stage("fence"), stage("siding", ["foundation", "framing"], waits: waits)]
  var plan = booked_with_waits()
  expect plan.add(more) fails Refusal(reason)
  expect plan.stand_in() == booked_with_waits().stand_in()
  expect Plan.new("Alder", stages_with_waits() + more) fails Refusal(reason)
}

expect Plan.new("Alder", [], CrewCalendar { working_week: [] }) fails :empty_working_week

expect "{Refusal.wait_out_of_range("drywall", -1)}" == "drywall can wait 0 to 999 days, but not -1"

expect "{Refusal.not_a_dependency("drywall", "framing")}"
  == "drywall can't wait after framing, which isn't one of its direct dependencies"

expect "{Refusal.duplicate_wait("siding", "framing")}"
  == "siding has more than one wait after framing"

expect "{Refusal.empty_working_week}" == "the working week has no days"

test "a late pass moves the bookings that have lost part of their wait, and those behind them" {
  var plan = booked_with_waits()
  expect plan.record_late_pass("foundation", day(1), day(2), days(3, 31), weekdays) == Report {
    withdrawn: [okafor("framing", 9), okafor("insulation", 15), okafor("drywall", 22)],
    booked: [okafor("framing", 10), okafor("insulation", 16), okafor("drywall", 23)],
    unbooked: [],
  }

  expect plan.bookings().has(okafor("plumbing", 17))
}

test "a pass that's late only by days that the crew doesn't work moves nothing" {
  var plan =
    Plan.new("Alder", [stage("a", ready: 5), stage("b", ["a"], waits: [work_days(2, "a")])])
  expect plan.propose(days(1, 31), weekdays).booked == [okafor("a", 5), okafor("b", 10)]
  expect plan.record_late_pass("a", day(5), day(7), days(8, 31), weekdays).withdrawn == []
}

const no_change: Report = Report { withdrawn: [], booked: [], unbooked: [] }

test "a day off moves just the bookings that it cuts short, and taking it away moves none" {
  var plan = booked_with_waits()
  rain = CrewCalendar { days_off: [day(17)] }
  expect plan.set_crew_calendar(rain, days(1, 31), weekdays)
    == Report { withdrawn: [okafor("drywall", 22)], booked: [okafor("drywall", 23)], unbooked: [] }
  expect plan.bookings().has(okafor("plumbing", 17)) and plan.crew_calendar() == rain

  expect plan.set_crew_calendar(CrewCalendar {}, days(1, 31), weekdays) == no_change
  expect plan.reschedule("drywall", day(1), days(1, 31), weekdays).booked == [okafor("drywall", 22)]
}

test "a longer wait moves a booking only if it now comes too soon, along with those behind it" {
  var plan = booked_with_waits()
  expect plan.set_wait("plumbing", work_days(11, "foundation"), days(1, 31), weekdays) == no_change
  expect plan.set_wait("insulation", work_days(5, "framing"), days(1, 31), weekdays) == Report {
    withdrawn: [okafor("insulation", 15), okafor("drywall", 22)],
    booked: [okafor("insulation", 18), okafor("drywall", 25)],
    unbooked: [],
  }

  for stages in [plan.stages(), json.decode_strict<Plan>(json.encode(plan)).stages()] {
    expect stages[2].waits == [work_days(5, "framing")]
    expect stages[4].waits == [work_days(11, "foundation")]
  }
}

test "a shorter wait moves no booking, but may let an unbooked stage in" {
  var plan = Plan.new("Alder", stages_with_waits())
  _ = plan.propose(days(1, 19), weekdays)
  expect plan.set_wait("framing", work_days(0, "foundation"), days(1, 19), weekdays).booked == []
  expect plan.set_wait("drywall", calendar_days(2, "insulation"), days(1, 19), weekdays)
    == Report { ..no_change, booked: [okafor("drywall", 18)] }
  expect plan.stages()[1].waits == []
}

test "no change undoes a result or moves a reinspection" {
  var plan = booked_with_waits()
  plan.record_pass("foundation", day(1))
  plan.record_pass("framing", day(9))
  horizon = days(16, 31)
  expect plan.record_failure("insulation", day(15), day(16), horizon, weekdays).booked
    == [reinspection("insulation", 16, "Okafor"), okafor("drywall", 23)]

  rain = CrewCalendar { days_off: [day(10), day(11), day(12)] }
  expect plan.set_crew_calendar(rain, horizon, weekdays) == no_change
  loaded = json.decode_strict<Plan>(json.encode(plan))
  expect loaded.bookings() == plan.bookings() and loaded.crew_calendar() == rain
  for listed in stages_with_waits() {
    expect loaded.passed_inspection(listed.name) == plan.passed_inspection(listed.name)
    expect loaded.failed_inspections(listed.name) == plan.failed_inspections(listed.name)
  }

  expect plan.set_wait("insulation", work_days(999, "framing"), horizon, weekdays) == no_change
  expect plan.stages()[2].waits == [work_days(999, "framing")]
}

test "a bad wait is refused, but an unknown or passed stage is refused first" {
  var plan = booked_with_waits()
  plan.record_pass("foundation", day(1))
  before = plan.stand_in()
  (name, wait, reason) = each(
    ("drywall", work_days(1, "framing"), Refusal.not_a_dependency("drywall", "framing")),
    ("drywall", work_days(-1, "insulation"), Refusal.wait_out_of_range("drywall", -1)),
    ("drywall", work_days(1000, "insulation"), Refusal.wait_out_of_range("drywall", 1000)),
    ("foundation", work_days(1000, "x"), Refusal.already_passed("foundation")),
    ("x", work_days(1000, "x"), Refusal.unknown_stage("x")),
  )

  expect plan.set_wait(name, wait, days(1, 31), weekdays) fails Refusal(reason)
  expect plan.stand_in() == before
}

test "a working week with no days is refused" {
  var plan = booked_with_waits()
  idle = CrewCalendar { working_week: [] }
  expect plan.set_crew_calendar(idle, days(1, 31), weekdays) fails :empty_working_week
  expect plan.stand_in() == booked_with_waits().stand_in()
}

test "if the lookup fails, neither a wait nor the crew's calendar changes" {
  var plan = booked_with_waits()
  rain = CrewCalendar { days_off: [day(17)] }
  longer = work_days(5, "insulation")
  expect plan.set_crew_calendar(
    rain,
    days(1, 31),
    (_, on) => down_from(1, on),
  ) fails CalendarDown {}
  expect plan.set_wait(
    "drywall",
    longer,
    days(1, 31),
    (_, on) => down_from(1, on),
  ) fails CalendarDown {}
  expect plan.stand_in() == booked_with_waits().stand_in()
}

test "a change withdraws an inspection that has taken place, unless its result is recorded first" {
  var plan = booked_site()
  plan.record_pass("erosion", day(1))
  with_day_off = CrewCalendar { days_off: [day(2)] }

  var changed_first = copy plan
  expect changed_first.set_crew_calendar(with_day_off, days(5, 31), weekdays) == Report {
    withdrawn: [okafor("footing", 4), okafor("framing", 5)],
    booked: [okafor("footing", 5), okafor("framing", 8)],
    unbooked: [],
  }

  expect changed_first.record_pass("footing", day(4)) fails :wrong_day("footing", day(5))

  plan.record_pass("footing", day(4))
  expect plan.set_crew_calendar(with_day_off, days(5, 31), weekdays) == no_change
  expect plan.passed_inspection("footing")?.real_day == day(4)
  expect plan.bookings() == [okafor("driveway", 2), okafor("framing", 5)]
}

test "a second wait is refused for its length, or for what it's after, before it is as a repeat" {
  (after, second, reason) = each(
    ("erosion", 1000, Refusal.wait_out_of_range("roof", 1000)),
    ("framing", 2, Refusal.not_a_dependency("roof", "framing")),
  )

  var plan = Plan.new("Alder", site())
  waits = [work_days(1, after), work_days(second, after)]
  expect plan.add([stage("roof", ["erosion"], waits: waits)]) fails Refusal(reason)
}
