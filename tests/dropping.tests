// A stage that's no longer required is dropped from the plan.
import json
import permits { CrewCalendar, Plan, Report, Unbooked }

import ./helpers {
  calendar_days, day, days, nobody, okafor, reinspection, stage, weekdays, work_days,
}
import ./plans { booked_site, site }

test "a stage that was held up only by the dropped one is booked at once" {
  var plan = Plan.new("Alder", site())
  expect plan.drop("erosion", days(1, 31), weekdays) == Report {
    withdrawn: [],
    booked: [okafor("footing", 1), okafor("framing", 2), okafor("driveway", 3)],
    unbooked: [],
  }

  expect plan.stages() == [stage("footing"), stage("framing", ["footing"]), stage("driveway")]
}

test "a booking that could be earlier after a drop stays until it's rescheduled" {
  var plan = booked_site()
  expect plan.drop("erosion", days(1, 31), weekdays)
    == Report { withdrawn: [okafor("erosion", 1)], booked: [], unbooked: [] }
  expect plan.bookings() == [okafor("driveway", 2), okafor("footing", 4), okafor("framing", 5)]
  expect plan.reschedule("footing", day(1), days(1, 31), weekdays) == Report {
    withdrawn: [okafor("footing", 4), okafor("framing", 5)],
    booked: [okafor("footing", 1), okafor("framing", 3)],
    unbooked: [],
  }
}

test "a dropped stage's slot is free again" {
  var plan = Plan.new("Alder", site())
  plan.add([stage("fence")])
  first = plan.propose(days(1, 2), weekdays)
  expect first.booked == [okafor("erosion", 1), okafor("driveway", 2)]
  expect first.unbooked.has(Unbooked { stage: "fence", obstacle: :no_inspector })
  expect plan.drop("driveway", days(1, 2), weekdays) == Report {
    withdrawn: [okafor("driveway", 2)],
    booked: [okafor("fence", 2)],
    unbooked: [
      Unbooked { stage: "footing", obstacle: :past_horizon },
      Unbooked { stage: "framing", obstacle: :waits_for("footing") },
    ],
  }
}

test "a dropped stage isn't saved, and its name can be used again" {
  var plan = booked_site()
  expect plan.drop("framing", days(1, 31), weekdays)
    == Report { withdrawn: [okafor("framing", 5)], booked: [], unbooked: [] }

  var loaded = json.decode_strict<Plan>(json.encode(plan))
  expect loaded.stages().map(it => it.name) == ["erosion", "footing", "driveway"]
  expect loaded.bookings() == [okafor("erosion", 1), okafor("driveway", 2), okafor("footing", 4)]
  expect loaded.status("framing") fails :unknown_stage("framing")
  loaded.add([stage("framing", ready: 8)])
  expect loaded.propose(days(1, 31), weekdays).booked == [okafor("framing", 8)]
}

test "nothing waits for a new stage that has a dropped one's name" {
  var plan = Plan.new("Alder", site())
  _ = plan.drop("erosion", days(1, 31), nobody)
  expect plan.drop("erosion", days(1, 31), nobody) fails :unknown_stage("erosion")
  plan.add([stage("erosion", ready: 8)])
  expect plan.propose(days(1, 31), weekdays).booked
    == [okafor("footing", 1), okafor("framing", 2), okafor("driveway", 3), okafor("erosion", 8)]
}

test "a stage that has had a result can't be dropped, and nor can an unknown one" {
  var plan = booked_site()
  plan.record_pass("erosion", day(1))
  expect plan.record_failure("driveway", day(2), day(3), days(1, 31), weekdays).booked
    == [reinspection("driveway", 3, "Okafor")]

  before = json.encode(plan)
  expect plan.drop("erosion", days(1, 31), weekdays) fails :has_result("erosion")
  expect plan.drop("driveway", days(1, 31), weekdays) fails :has_result("driveway")
  expect plan.drop("pool", days(1, 31), weekdays) fails :unknown_stage("pool")
  expect json.encode(plan) == before
}

test "a failure is a result even while its reinspection has no booking" {
  var plan = booked_site()
  _ = plan.record_failure("driveway", day(2), day(3), days(1, 31), nobody)
  expect plan.drop("driveway", days(1, 31), weekdays) fails :has_result("driveway")
}

test "every stage can be dropped" {
  var plan = booked_site()
  for (name, n) in [("driveway", 2), ("framing", 5), ("erosion", 1), ("footing", 4)] {
    expect plan.drop(name, days(1, 31), weekdays)
      == Report { withdrawn: [okafor(name, n)], booked: [], unbooked: [] }
  }

  expect plan.stages() == [] and json.decode_strict<Plan>(json.encode(plan)).stages() == []
}

test "after a drop, the other stages, their dependencies and their waits keep their order" {
  waits = [work_days(1, "a"), calendar_days(2, "c"), work_days(3, "b")]
  crew_calendar = CrewCalendar { days_off: [day(4)] }
  var plan = Plan.new(
    "Alder",
    [stage("a"), stage("b", ready: 2), stage("c"), stage("d", ["a", "c", "b"], waits: waits)],
    crew_calendar,
  )

  _ = plan.drop("a", days(1, 31), nobody)
  expect plan.stages()
    == [stage("b", ready: 2), stage("c"), stage("d", ["c", "b"], waits: waits[1..])]
  expect plan.jurisdiction == "Alder" and plan.crew_calendar() == crew_calendar
}

test "a hold point outlasts the drop of the stage after it, and is saved with the plan" {
  var plan = booked_site()
  expect plan.drop("footing", days(1, 31), weekdays)
    == Report { withdrawn: [okafor("footing", 4)], booked: [], unbooked: [] }
  expect plan.bookings() == [okafor("erosion", 1), okafor("driveway", 2), okafor("framing", 5)]
  expect plan.stages() == [stage("erosion"), stage("framing", ["erosion"]), stage("driveway")]

  var loaded = json.decode_strict<Plan>(json.encode(plan))
  expect loaded.record_failure("erosion", day(1), day(15), days(2, 31), weekdays) == Report {
    withdrawn: [okafor("framing", 5)],
    booked: [reinspection("erosion", 15, "Okafor"), okafor("framing", 16)],
    unbooked: [],
  }

  expect loaded.record_pass("framing", day(16)) fails :on_hold("framing", "erosion")
}

test "a drop books nothing behind an inspection that stands failed" {
  var plan = booked_site()
  _ = plan.record_failure("erosion", day(1), day(15), days(2, 12), weekdays)
  expect plan.drop("footing", days(2, 12), weekdays) == Report {
    withdrawn: [],
    booked: [],
    unbooked: [
      Unbooked { stage: "erosion", obstacle: :past_horizon },
      Unbooked { stage: "framing", obstacle: :waits_for("erosion") },
    ],
  }
}

test "dependencies are handed down through several drops, and a stage keeps its own wait" {
  var plan = Plan.new("Alder", site())
  waits = [calendar_days(7, "erosion")]
  plan.add([
    stage("roof", ["footing", "driveway", "erosion"], waits: waits),
    stage("porch", ["framing", "driveway"]),
  ])

  expect plan.drop("footing", days(1, 1), weekdays).booked == [okafor("erosion", 1)]
  expect plan.drop("framing", days(1, 31), weekdays).booked
    == [okafor("driveway", 2), okafor("porch", 3), okafor("roof", 9)]
  expect plan.stages() == [
    stage("erosion"),
    stage("driveway"),
    stage("roof", ["driveway", "erosion"], waits: waits),
    stage("porch", ["driveway", "erosion"]),
  ]
}

test "dependencies that are taken over come last, in the dropped stage's order, with no waits" {
  var plan = Plan.new("Alder", [
    stage("a"),
    stage("b"),
    stage("c"),
    stage("d", ["c", "b", "a"], waits: [work_days(1, "c"), work_days(2, "b")]),
    stage("e", ["d", "b"], waits: [work_days(3, "d")]),
  ])

  _ = plan.drop("d", days(1, 31), nobody)
  expect plan.stages().last() == stage("e", ["b", "c", "a"])

  // They can be given waits, like any others.
  _ = plan.set_wait("e", work_days(4, "a"), days(1, 31), nobody)
  expect plan.stages().last() == stage("e", ["b", "c", "a"], waits: [work_days(4, "a")])
}

test "a stage that takes over a late pass is booked after its real day, with no wait" {
  var plan = booked_site()
  late = plan.record_late_pass("erosion", day(1), day(10), days(10, 10), weekdays)
  expect late.withdrawn == [okafor("footing", 4), okafor("framing", 5)] and late.booked == []
  expect plan.drop("footing", days(1, 31), weekdays)
    == Report { withdrawn: [], booked: [okafor("framing", 11)], unbooked: [] }
}

test "a wait after a dependency that was taken over moves a booking that now comes too soon" {
  var plan = booked_site()
  _ = plan.drop("footing", days(1, 31), weekdays)
  expect plan.set_wait("framing", work_days(3, "erosion"), days(1, 31), weekdays)
    == Report { withdrawn: [], booked: [], unbooked: [] }
  expect plan.set_wait("framing", work_days(4, "erosion"), days(1, 31), weekdays)
    == Report { withdrawn: [okafor("framing", 5)], booked: [okafor("framing", 8)], unbooked: [] }
}
