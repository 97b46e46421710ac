// Stages leave time for the work between their inspections.
import permits { CrewCalendar, Horizon, Plan, Refusal, Report, Unbooked }
import time { Date }

import ./helpers {
  ana_daily, calendar_days, day, days, okafor, opening, reinspection, stage, weekdays, work_days,
}
import ./plans { booked_with_waits, site, stages_with_waits }

test "each stage is booked on the first day that meets its waits and its ready day" {
  var plan = booked_with_waits()
  expect plan.bookings() == [
    okafor("foundation", 1),
    okafor("framing", 9),
    okafor("insulation", 15),
    okafor("plumbing", 17),
    okafor("drywall", 22),
  ]

  waits = [calendar_days(14, "foundation"), work_days(1, "framing")]
  plan.add([stage("siding", ["foundation", "framing"], waits: waits)])
  expect plan.propose(days(1, 31), weekdays).booked == [okafor("siding", 16)]
}

test "an inspection can be on a day that the crew doesn't work" {
  var plan = Plan.new("Alder", stages_with_waits())
  booked = plan.propose(days(1, 31), (_, on) => {
    if on.weekday() <= 6 { [opening("Okafor")] } else { [] }
  }).booked

  expect booked.has(okafor("insulation", 13)) and booked.has(okafor("drywall", 19))
}

test "work days are counted in the plan's working week" {
  four_days = CrewCalendar { working_week: [:monday, :tuesday, :wednesday, :thursday] }
  var plan = Plan.new("Alder", stages_with_waits(), four_days)
  booked = plan.propose(days(1, 31), weekdays).booked
  expect booked.has(okafor("insulation", 16)) and booked.has(okafor("drywall", 24))
  expect plan.crew_calendar() == four_days
}

test "waits read back in the order of the dependencies, and a wait of 0 is no wait" {
  expect booked_with_waits().stages() == stages_with_waits()
  expect booked_with_waits().crew_calendar() == CrewCalendar {
    working_week: [:monday, :tuesday, :wednesday, :thursday, :friday],
    days_off: [],
  }

  waits = [work_days(999, "c"), work_days(0, "b"), calendar_days(1, "a")]
  plan = Plan.new("Alder", [
    stage("a"),
    stage("b"),
    stage("c"),
    stage("d", ["a", "b", "c"], waits: waits),
  ])
  expect plan.stages()[3].waits == [calendar_days(1, "a"), work_days(999, "c")]
}

test "after a failure, the reinspection ignores its wait, and what follows it doesn't" {
  var plan = booked_with_waits()
  plan.record_pass("foundation", day(1))
  expect plan.record_failure("framing", day(9), day(16), days(10, 31), weekdays) == Report {
    withdrawn: [okafor("insulation", 15), okafor("drywall", 22)],
    booked: [
      reinspection("framing", 16, "Okafor"),
      okafor("insulation", 22),
      okafor("drywall", 29),
    ],
    unbooked: [],
  }
}

test "if a wait leaves a stage no day of the horizon, the horizon ends too soon" {
  var plan = booked_with_waits()
  plan.record_pass("foundation", day(1))
  report = plan.record_failure("framing", day(9), day(16), days(10, 26), weekdays)
  expect report.unbooked == [Unbooked { stage: "drywall", obstacle: :past_horizon }]

  // The wait is over on Saturday the 27th, when nobody is free.
  expect plan.propose(days(10, 27), weekdays).unbooked
    == [Unbooked { stage: "drywall", obstacle: :no_inspector }]
}

test "a wait may run past the last date that there is" {
  start = Date { year: 9999, month: 12, day: 1 }
  wait = each(work_days(999, "a"), calendar_days(999, "a"))
  var plan = Plan.new("Alder", [stage("a"), stage("b", ["a"], waits: [wait])])
  expect plan.propose(Horizon { first: start, last: start.with_day(31) }, ana_daily).unbooked
    == [Unbooked { stage: "b", obstacle: :past_horizon }]
}

test "a new stage with a bad wait is refused, and nothing is added" {
  (waits, reason) = each(
    ([work_days(-1, "framing")][..], Refusal.wait_out_of_range("siding", -1)),
    ([calendar_days(1000, "x")][..], Refusal.wait_out_of_range("siding", 1000)),
    ([work_days(0, "insulation")][..], Refusal.not_a_dependency("siding", "insulation")),
    ([work_days(1, "siding")][..], Refusal.not_a_dependency("siding", "siding")),
    ([work_days(1, "x")][..], Refusal.not_a_dependency("siding", "x")),
    (
      [work_days(0, "foundation"), calendar_days(14, "foundation")][..],
      Refusal.duplicate_wait("siding", "foundation"),
    ),
  )

  more = [stage("fence"), stage("siding", ["foundation", "framing"], waits: waits)]
  var plan = booked_with_waits()
  expect plan.add(more) fails Refusal(reason)
  expect plan.stand_in() == booked_with_waits().stand_in()
  expect Plan.new("Alder", stages_with_waits() + more) fails Refusal(reason)
}

test "a wait's length and what it's after are checked before whether it's a repeat" {
  (after, second, reason) = each(
    ("erosion", 1000, Refusal.wait_out_of_range("roof", 1000)),
    ("framing", 2, Refusal.not_a_dependency("roof", "framing")),
  )

  var plan = Plan.new("Alder", site())
  waits = [work_days(1, after), work_days(second, after)]
  expect plan.add([stage("roof", ["erosion"], waits: waits)]) fails Refusal(reason)
}

expect Plan.new("Alder", [], CrewCalendar { working_week: [] }) fails :empty_working_week
