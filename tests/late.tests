// The inspector comes on a later day than the one that was booked.
import json
import permits { Horizon, Plan, Refusal, Report, Unbooked }
import time { Date }

import ./helpers {
  day, days, down_from, inspection, mistyped, okafor, reinspection, stage, visit, weekdays,
  work_days,
}
import ./plans { booked_on_ready_days, booked_site, booked_with_waits, site }

test "both days of a pass and of each failure can be read back" {
  var plan = booked_on_ready_days()
  expect plan.passed_inspection("foundation") is none
  _ = plan.record_failure("foundation", day(1), day(2), days(1, 31), weekdays)
  _ = plan.record_failure("foundation", day(2), day(5), days(1, 31), weekdays, real_day: day(3))
  _ = plan.record_late_pass("foundation", day(5), day(6), days(1, 31), weekdays)
  plan.record_pass("framing", day(8))
  expect plan.failed_inspections("foundation") == [inspection(1, 1), inspection(2, 3)]
  expect plan.failures("foundation") == [visit(1, "Okafor"), visit(2, "Okafor")]
  expect plan.passed_inspection("foundation") == inspection(5, 6)
  expect plan.status("foundation") == :passed(visit(5, "Okafor"))
  expect plan.passed_inspection("framing") == inspection(8, 8)
  expect plan.passed_inspection("x") fails :unknown_stage("x")
  expect plan.failed_inspections("x") fails :unknown_stage("x")
}

test "a real day before the booked day is refused, unless another refusal applies" {
  var plan = booked_on_ready_days([stage("fence", ready: 4), stage("roof", ready: 40)])
  plan.record_pass("fence", day(4))
  before = plan.stand_in()
  (name, booked_for, real_day, reason) = each(
    ("foundation", 1, 0, Refusal.before_booked_day("foundation", day(1))),
    ("framing", 2, 3, Refusal.on_hold("framing", "foundation")),
    ("framing", 2, 0, Refusal.on_hold("framing", "foundation")),
    ("foundation", 3, 0, Refusal.wrong_day("foundation", day(1))),
    ("foundation", 3, 3, Refusal.wrong_day("foundation", day(1))),
    ("fence", 4, 0, Refusal.already_passed("fence")),
    ("roof", 40, 0, Refusal.not_booked("roof")),
    ("x", 1, 0, Refusal.unknown_stage("x")),
  )

  on = day(booked_for)
  horizon = days(4, 31)
  expect plan.record_late_pass(name, on, day(real_day), horizon, weekdays) fails Refusal(reason)
  expect plan.record_failure(name, on, on, horizon, weekdays, day(real_day)) fails Refusal(reason)
  expect plan.stand_in() == before
}

test "a late inspection keeps its booked slot, and takes none on its real day" {
  var plan = Plan.new("Alder", [stage("a")])
  _ = plan.propose(days(1, 1), weekdays)
  plan.add([stage("b")])
  report = if each(true, false) {
    plan.record_late_pass("a", day(1), day(2), days(1, 2), weekdays)
  } else {
    plan.record_failure("a", day(1), day(9), days(1, 2), weekdays, real_day: day(2))
  }

  expect report.booked == [okafor("b", 2)]
}

test "a late pass moves the bookings that now come too soon, and those behind them" {
  var plan = booked_on_ready_days()
  expect plan.record_late_pass("foundation", day(1), day(3), days(4, 31), weekdays) == Report {
    withdrawn: [okafor("framing", 2), okafor("insulation", 8)],
    booked: [okafor("framing", 4), okafor("insulation", 8)],
    unbooked: [],
  }

  expect plan.status("plumbing") == :booked(visit(10, "Okafor"))
  expect plan.status("foundation") == :passed(visit(1, "Okafor"))
  expect plan.passed_inspection("foundation") == inspection(1, 3)
}

test "a late pass moves the bookings that have lost part of their wait, and those behind them" {
  var plan = booked_with_waits()
  expect plan.record_late_pass("foundation", day(1), day(2), days(3, 31), weekdays) == Report {
    withdrawn: [okafor("framing", 9), okafor("insulation", 15), okafor("drywall", 22)],
    booked: [okafor("framing", 10), okafor("insulation", 16), okafor("drywall", 23)],
    unbooked: [],
  }

  expect plan.bookings().has(okafor("plumbing", 17))
}

test "a pass that's late only by days that the crew doesn't work moves nothing" {
  var plan =
    Plan.new("Alder", [stage("a", ready: 5), stage("b", ["a"], waits: [work_days(2, "a")])])
  expect plan.propose(days(1, 31), weekdays).booked == [okafor("a", 5), okafor("b", 10)]
  expect plan.record_late_pass("a", day(5), day(7), days(8, 31), weekdays).withdrawn == []
}

test "a late failure's reinspection comes after its real day" {
  var plan = booked_on_ready_days()
  horizon = days(3, 31)
  report = plan.record_failure("foundation", day(1), day(3), horizon, weekdays, real_day: day(3))
  expect report.withdrawn == [okafor("framing", 2), okafor("insulation", 8), okafor("plumbing", 10)]
  expect report.booked == [
    reinspection("foundation", 4, "Okafor"),
    okafor("framing", 5),
    okafor("insulation", 8),
    okafor("plumbing", 10),
  ]

  expect plan.failed_inspections("foundation") == [inspection(1, 3)]
  expect plan.record_failure(
    "foundation",
    day(1),
    day(3),
    horizon,
    weekdays,
    real_day: day(3),
  ) fails :wrong_day("foundation", day(4))
}

test "a booking on the real day itself is too soon" {
  var plan = booked_on_ready_days()
  plan.record_pass("foundation", day(1))
  report = plan.record_late_pass("framing", day(2), day(8), days(8, 31), weekdays)
  expect report.withdrawn == [okafor("insulation", 8)]
    and report.booked == [okafor("insulation", 9)]
}

test "a late pass leaves an unrelated booking on its real day, and reports what no longer fits" {
  var plan = booked_on_ready_days([stage("driveway", ready: 3)])
  expect plan.record_late_pass("foundation", day(1), day(3), days(4, 4), weekdays) == Report {
    withdrawn: [okafor("framing", 2), okafor("insulation", 8)],
    booked: [okafor("framing", 4)],
    unbooked: [Unbooked { stage: "insulation", obstacle: :past_horizon }],
  }

  expect plan.bookings() == [okafor("driveway", 3), okafor("framing", 4), okafor("plumbing", 10)]
}

test "nothing can follow an inspection on the calendar's last day" {
  var plan = booked_on_ready_days()
  last = Date { year: 9999, month: 12, day: 31 }
  horizon = Horizon { first: day(1), last }
  booked_for = last.with_day(1)
  expect plan.reschedule("foundation", booked_for, horizon, weekdays).booked.size == 4
  report = if each(true, false) {
    plan.record_late_pass("foundation", booked_for, last, horizon, weekdays)
  } else {
    plan.record_failure("foundation", booked_for, day(2), horizon, weekdays, real_day: last)
  }

  expect report.withdrawn.size == 3 and plan.bookings() == []
  expect json.decode_strict<Plan>(json.encode(plan)).stand_in() == plan.stand_in()
}

test "a real day that's more than 180 days after the booked day is refused" {
  var plan = booked_site()
  real_day = each(mistyped, Date { year: 2027, month: 8, day: 29 })
  horizon = days(1, 31)
  reason = Refusal.too_long_after_booked_day("erosion", day(1))
  expect plan.record_late_pass("erosion", day(1), real_day, horizon, weekdays) fails Refusal(reason)
  expect plan.record_failure("erosion", day(1), day(2), horizon, weekdays, real_day) fails Refusal(
    reason
  )

  // The lookup isn't asked, so it can't hide the reason.
  expect plan.record_late_pass(
    "erosion",
    day(1),
    real_day,
    days(1, 400),
    (_, on) => down_from(1, on),
  ) fails Refusal(reason)
  expect plan.stand_in() == booked_site().stand_in()
}

test "a real day that's over 180 days late is the last reason to refuse a result" {
  var plan = booked_site()
  plan.record_pass("driveway", day(2))
  plan.add([stage("roof")])
  (name, booked_for, reason) = each(
    ("footing", 4, Refusal.on_hold("footing", "erosion")),
    ("erosion", 2, Refusal.wrong_day("erosion", day(1))),
    ("driveway", 2, Refusal.already_passed("driveway")),
    ("roof", 1, Refusal.not_booked("roof")),
    ("x", 1, Refusal.unknown_stage("x")),
  )

  on = day(booked_for)
  horizon = days(1, 31)
  expect plan.record_late_pass(name, on, mistyped, horizon, weekdays) fails Refusal(reason)
  expect plan.record_failure(name, on, on, horizon, weekdays, mistyped) fails Refusal(reason)
}

test "a real day that's just 180 days after the booked day is accepted" {
  var plan = booked_site()
  real_day = Date { year: 2027, month: 8, day: 28 }
  report = if each(true, false) {
    plan.record_late_pass("erosion", day(1), real_day, days(1, 31), weekdays)
  } else {
    plan.record_failure("erosion", day(1), day(2), days(1, 31), weekdays, real_day)
  }

  expect report.withdrawn == [okafor("footing", 4), okafor("framing", 5)]
}

test "a late pass on the booked day itself withdraws nothing, and still books what it can" {
  var plan = Plan.new("Alder", site())
  _ = plan.propose(days(1, 2), weekdays)
  plan.record_pass("driveway", day(2))
  expect plan.bookings() == [okafor("erosion", 1)]
  expect plan.record_late_pass("erosion", day(1), day(1), days(1, 31), weekdays)
    == Report { withdrawn: [], booked: [okafor("footing", 4), okafor("framing", 5)], unbooked: [] }
}

test "a reinspection's 180 days are counted from its own booked day" {
  var plan = booked_site()
  expect plan.record_failure("erosion", day(1), day(15), days(2, 31), weekdays).booked.first()
    == reinspection("erosion", 15, "Okafor")

  last_allowed = Date { year: 2027, month: 9, day: 11 }
  too_late = last_allowed.with_day(12)
  horizon = days(1, 31)
  reason = Refusal.too_long_after_booked_day("erosion", day(15))
  expect plan.record_late_pass("erosion", day(15), too_late, horizon, weekdays) fails Refusal(
    reason
  )
  report = plan.record_late_pass("erosion", day(15), last_allowed, horizon, weekdays)
  expect report.withdrawn == [okafor("footing", 18), okafor("framing", 19)] and report.booked == []
}
