import permits { Plan }

import ./helpers { booking, both_daily, days, stage }

test "a scarce slot goes to the stage with the longest chain behind it, so that everything fits" {
  var plan = Plan.new("Alder", [
    stage("fence"),
    stage("driveway"),
    stage("foundation"),
    stage("framing", ["foundation"]),
    stage("drywall", ["framing"]),
  ])

  expect plan.propose(days(1, 3), both_daily).booked == [
    booking("fence", 1, "Bo"),
    booking("foundation", 1, "Ana"),
    booking("driveway", 2, "Bo"),
    booking("framing", 2, "Ana"),
    booking("drywall", 3, "Ana"),
  ]
}

test "a long chain counts for more than many direct dependents" {
  var plan = Plan.new("Alder", [
    stage("wide"),
    stage("w1", ["wide"]),
    stage("w2", ["wide"]),
    stage("w3", ["wide"]),
    stage("deep"),
    stage("d1", ["deep"]),
    stage("d2", ["d1"]),
  ])

  expect plan.propose(days(1, 1), both_daily).booked
    == [booking("wide", 1, "Bo"), booking("deep", 1, "Ana")]
}
