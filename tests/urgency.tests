import permits { Plan }

import ./helpers { booking, both_daily, calendar_days, days, okafor, stage, weekdays, work_days }

test "a scarce slot goes to the stage with the longest chain behind it, so that everything fits" {
  var plan = Plan.new("Alder", [
    stage("fence"),
    stage("driveway"),
    stage("foundation"),
    stage("framing", ["foundation"]),
    stage("drywall", ["framing"]),
  ])

  expect plan.propose(days(1, 3), both_daily).booked == [
    booking("fence", 1, "Bo"),
    booking("foundation", 1, "Ana"),
    booking("driveway", 2, "Bo"),
    booking("framing", 2, "Ana"),
    booking("drywall", 3, "Ana"),
  ]
}

test "a long chain counts for more than many direct dependents" {
  var plan = Plan.new("Alder", [
    stage("wide"),
    stage("w1", ["wide"]),
    stage("w2", ["wide"]),
    stage("w3", ["wide"]),
    stage("deep"),
    stage("d1", ["deep"]),
    stage("d2", ["d1"]),
  ])

  expect plan.propose(days(1, 1), both_daily).booked
    == [booking("wide", 1, "Bo"), booking("deep", 1, "Ana")]
}

test "a wait makes its chain longer" {
  var plan = Plan.new("Alder", [
    stage("porch"),
    stage("stairs", ["porch"]),
    stage("rail", ["stairs"]),
    stage("slab"),
    stage("garage", ["slab"], waits: [calendar_days(7, "slab")]),
  ])

  expect plan.propose(days(1, 31), weekdays).booked == [
    okafor("slab", 1),
    okafor("porch", 2),
    okafor("stairs", 3),
    okafor("rail", 4),
    okafor("garage", 9),
  ]
}

test "both kinds of wait count alike, and a tie goes to the stage that's listed first" {
  (count, first) = each((5, "a"), (6, "b"))
  var plan = Plan.new("Alder", [
    stage("a"),
    stage("b"),
    stage("after a", ["a"], waits: [calendar_days(5, "a")]),
    stage("after b", ["b"], waits: [work_days(count, "b")]),
  ])

  expect plan.propose(days(1, 1), weekdays).booked == [okafor(first, 1)]
}
