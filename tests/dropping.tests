// A stage that's no longer required is dropped from the plan.
import json
import permits { CrewCalendar, Plan, Refusal, Report, Stage, Unbooked }

import ./helpers {
  CalendarDown, calendar_days, day, days, down_from, nobody, okafor, reinspection, stage, weekdays,
  work_days,
}

fn site() -> List<Stage> {
  [
    stage("erosion"),
    stage("footing", ["erosion"], waits: [work_days(2, "erosion")]),
    stage("framing", ["footing"]),
    stage("driveway"),
  ]
}

fn booked_site() -> Plan {
  var plan = Plan.new("Alder", site())
  _ = plan.propose(days(1, 31), weekdays)
  plan
}

test "a stage that was held up only by the dropped one is booked at once" {
  var plan = Plan.new("Alder", site())
  expect plan.drop("erosion", days(1, 31), weekdays) == Report {
    withdrawn: [],
    booked: [okafor("footing", 1), okafor("framing", 2), okafor("driveway", 3)],
    unbooked: [],
  }

  expect plan.stages() == [stage("footing"), stage("framing", ["footing"]), stage("driveway")]
}

test "a booking that could now be earlier stays until it's rescheduled" {
  var plan = booked_site()
  expect plan.drop("erosion", days(1, 31), weekdays)
    == Report { withdrawn: [okafor("erosion", 1)], booked: [], unbooked: [] }
  expect plan.bookings() == [okafor("driveway", 2), okafor("footing", 4), okafor("framing", 5)]
  expect plan.reschedule("footing", day(1), days(1, 31), weekdays) == Report {
    withdrawn: [okafor("footing", 4), okafor("framing", 5)],
    booked: [okafor("footing", 1), okafor("framing", 3)],
    unbooked: [],
  }
}

test "a dropped stage's slot is free again" {
  var plan = Plan.new("Alder", site())
  plan.add([stage("fence")])
  first = plan.propose(days(1, 2), weekdays)
  expect first.booked == [okafor("erosion", 1), okafor("driveway", 2)]
  expect first.unbooked.has(Unbooked { stage: "fence", obstacle: :no_inspector })
  expect plan.drop("driveway", days(1, 2), weekdays) == Report {
    withdrawn: [okafor("driveway", 2)],
    booked: [okafor("fence", 2)],
    unbooked: [
      Unbooked { stage: "footing", obstacle: :past_horizon },
      Unbooked { stage: "framing", obstacle: :waits_for("footing") },
    ],
  }
}

test "a dropped stage isn't saved, and its name can be used again" {
  var plan = booked_site()
  expect plan.drop("framing", days(1, 31), weekdays)
    == Report { withdrawn: [okafor("framing", 5)], booked: [], unbooked: [] }

  var loaded = json.decode<Plan>(json.encode(plan))
  expect loaded.stages().map(it => it.name) == ["erosion", "footing", "driveway"]
  expect loaded.bookings() == [okafor("erosion", 1), okafor("driveway", 2), okafor("footing", 4)]
  expect loaded.status("framing") fails :unknown_stage("framing")
  loaded.add([stage("framing", ready: 8)])
  expect loaded.propose(days(1, 31), weekdays).booked == [okafor("framing", 8)]
}

test "nothing waits for a new stage that has a dropped one's name" {
  var plan = Plan.new("Alder", site())
  _ = plan.drop("erosion", days(1, 31), nobody)
  expect plan.drop("erosion", days(1, 31), nobody) fails :unknown_stage("erosion")
  plan.add([stage("erosion", ready: 8)])
  expect plan.propose(days(1, 31), weekdays).booked
    == [okafor("footing", 1), okafor("framing", 2), okafor("driveway", 3), okafor("erosion", 8)]
}

test "a stage that has had a result can't be dropped, and nor can an unknown one" {
  var plan = booked_site()
  plan.record_pass("erosion", day(1))
  expect plan.record_failure("driveway", day(2), day(3), days(1, 31), weekdays).booked
    == [reinspection("driveway", 3, "Okafor")]

  before = json.encode(plan)
  expect plan.drop("erosion", days(1, 31), weekdays) fails :has_result("erosion")
  expect plan.drop("driveway", days(1, 31), weekdays) fails :has_result("driveway")
  expect plan.drop("pool", days(1, 31), weekdays) fails :unknown_stage("pool")
  expect json.encode(plan) == before
}

test "a failure is a result even while its reinspection has no booking" {
  var plan = booked_site()
  _ = plan.record_failure("driveway", day(2), day(3), days(1, 31), nobody)
  expect plan.drop("driveway", days(1, 31), weekdays) fails :has_result("driveway")
}

expect "{Refusal.has_result("erosion")}" == "erosion can't be dropped, because it has had a result"

test "if the lookup fails, nothing is dropped" {
  var plan = Plan.new("Alder", site())

  // It fails at once, or after one stage has been given a slot.
  first_down = each(1, 2)
  expect plan.drop(
    "erosion",
    days(1, 31),
    (_, on) => down_from(first_down, on),
  ) fails CalendarDown {}
  expect plan.stages() == site()
  expect plan.propose(days(1, 31), weekdays).booked
    == [okafor("erosion", 1), okafor("driveway", 2), okafor("footing", 4), okafor("framing", 5)]
}

test "every stage can be dropped" {
  var plan = booked_site()
  for (name, n) in [("driveway", 2), ("framing", 5), ("erosion", 1), ("footing", 4)] {
    expect plan.drop(name, days(1, 31), weekdays)
      == Report { withdrawn: [okafor(name, n)], booked: [], unbooked: [] }
  }

  expect plan.stages() == [] and json.decode<Plan>(json.encode(plan)).stages() == []
}

test "the other stages, their dependencies and their waits keep their order" {
  waits = [work_days(1, "a"), calendar_days(2, "c"), work_days(3, "b")]
  crew_calendar = CrewCalendar { days_off: [day(4)] }
  var plan = Plan.new(
    "Alder",
    [stage("a"), stage("b", ready: 2), stage("c"), stage("d", ["a", "c", "b"], waits: waits)],
    crew_calendar,
  )

  _ = plan.drop("a", days(1, 31), nobody)
  expect plan.stages()
    == [stage("b", ready: 2), stage("c"), stage("d", ["c", "b"], waits: waits[1..])]
  expect plan.jurisdiction == "Alder" and plan.crew_calendar() == crew_calendar
}

test "dropping the middle of a chain leaves its ends independent" {
  var plan = booked_site()
  _ = plan.drop("footing", days(1, 31), weekdays)
  expect plan.stages() == [stage("erosion"), stage("framing"), stage("driveway")]
  expect plan.record_failure("erosion", day(1), day(8), days(2, 31), weekdays)
    == Report { withdrawn: [], booked: [reinspection("erosion", 8, "Okafor")], unbooked: [] }
}
