// The inspector comes on a later day than the one that was booked.
import json
import permits { Booking, Inspection, Opening, Plan, Refusal, Stage }
import time { Date }

import ./helpers { CalendarDown, booking, day, days, down_from, opening, stage, visit }

fn weekdays(_jurisdiction: Str, on: Date) -> List<Opening> {
  if on.weekday() <= 5 { [opening("Okafor")] } else { [] }
}

fn okafor(name: Str, n: Int) -> Booking { booking(name, n, "Okafor") }

fn inspection(booked_for: Int, came_on: Int) -> Inspection {
  Inspection { visit: visit(booked_for, "Okafor"), real_day: day(came_on) }
}

// Each stage is booked on its ready day.
fn house(more: List<Stage> = []) -> Plan {
  var plan = Plan.new("Alder", [
    stage("foundation"),
    stage("framing", ["foundation"], ready: 2),
    stage("insulation", ["framing"], ready: 8),
    stage("plumbing", ["foundation"], ready: 10),
  ])

  plan.add(more)
  _ = plan.propose(days(1, 31), weekdays)
  plan
}

test "both days of a pass and of each failure can be read back" {
  var plan = house()
  expect plan.passed_inspection("foundation") is none
  _ = plan.record_failure("foundation", day(1), day(2), days(1, 31), weekdays)
  _ = plan.record_failure("foundation", day(2), day(5), days(1, 31), weekdays, real_day: day(3))
  _ = plan.record_late_pass("foundation", day(5), day(6), days(1, 31), weekdays)
  plan.record_pass("framing", day(8))
  expect plan.failed_inspections("foundation") == [inspection(1, 1), inspection(2, 3)]
  expect plan.failures("foundation") == [visit(1, "Okafor"), visit(2, "Okafor")]
  expect plan.passed_inspection("foundation") == inspection(5, 6)
  expect plan.status("foundation") == :passed(visit(5, "Okafor"))
  expect plan.passed_inspection("framing") == inspection(8, 8)
  expect plan.passed_inspection("x") fails :unknown_stage("x")
  expect plan.failed_inspections("x") fails :unknown_stage("x")
}

test "a real day before the booked day is refused, but the other refusals come first" {
  var plan = house([stage("fence", ready: 4), stage("roof", ready: 40)])
  plan.record_pass("fence", day(4))
  before = plan.stand_in()
  (name, booked_for, real_day, reason) = each(
    ("foundation", 1, 0, Refusal.before_booked_day("foundation", day(1))),
    ("framing", 2, 3, Refusal.on_hold("framing", "foundation")),
    ("framing", 2, 0, Refusal.on_hold("framing", "foundation")),
    ("foundation", 3, 0, Refusal.wrong_day("foundation", day(1))),
    ("foundation", 3, 3, Refusal.wrong_day("foundation", day(1))),
    ("fence", 4, 0, Refusal.already_passed("fence")),
    ("roof", 40, 0, Refusal.not_booked("roof")),
    ("x", 1, 0, Refusal.unknown_stage("x")),
  )

  on = day(booked_for)
  horizon = days(4, 31)
  expect plan.record_late_pass(name, on, day(real_day), horizon, weekdays) fails Refusal(reason)
  expect plan.record_failure(name, on, on, horizon, weekdays, day(real_day)) fails Refusal(reason)
  expect plan.stand_in() == before
}

expect "{Refusal.before_booked_day("foundation", day(1))}"
  == "foundation can't have been inspected before its booked day, 2027-03-01"

test "a late inspection keeps its booked slot, and takes none on its real day" {
  var plan = Plan.new("Alder", [stage("a")])
  _ = plan.propose(days(1, 1), weekdays)
  plan.add([stage("b")])
  report = if each(true, false) {
    plan.record_late_pass("a", day(1), day(2), days(1, 2), weekdays)
  } else {
    plan.record_failure("a", day(1), day(9), days(1, 2), weekdays, real_day: day(2))
  }

  expect report.booked == [okafor("b", 2)]
}

test "saving and loading keeps the real days" {
  var plan = house()
  _ = plan.record_failure("foundation", day(1), day(2), days(1, 31), weekdays)
  _ = plan.record_failure("foundation", day(2), day(5), days(1, 31), weekdays, real_day: day(3))
  _ = plan.record_late_pass("foundation", day(5), day(6), days(1, 31), weekdays)
  saved = json.encode(plan)
  expect saved.contains(`"failed_on":["2027-03-01","2027-03-03"],"passed_on":"2027-03-06"}`)
  loaded = json.decode<Plan>(saved)
  expect loaded.failed_inspections("foundation") == [inspection(1, 1), inspection(2, 3)]
  expect loaded.passed_inspection("foundation") == inspection(5, 6)
}
