import permits { Booking, Plan, Unbooked }

import ./helpers { ana_daily, booking, days, opening, stage, visit }

test "a report lists only the new bookings" {
  var plan = Plan.new("Alder", [stage("a", ready: 2)])
  expect plan.propose(days(1, 9), ana_daily).booked == [booking("a", 2)]
  plan.add([stage("b", ["a"]), stage("c")])
  expect plan.propose(days(1, 9), ana_daily).booked == [booking("c", 1), booking("b", 3)]
  expect plan.bookings() == [booking("c", 1), booking("a", 2), booking("b", 3)]
  expect plan.propose(days(1, 9), ana_daily).booked == []
}

test "a day's bookings are listed by their time" {
  var plan = Plan.new("Alder", [stage("a"), stage("b")])
  expect plan.propose(days(1, 1), (_, _) => [opening(hour: 13), opening(hour: 9)]).booked
    == [booking("b", 1), Booking { stage: "a", visit: visit(1, hour: 13) }]
}

test "each stage that can't be booked is reported, with what's in its way" {
  var plan = Plan.new("Alder", [
    stage("first", ready: 3),
    stage("crowded out", ready: 3),
    stage("late", ready: 4),
    stage("too soon after", ["first"]),
    stage("blocked", ["first", "late"]),
  ])

  expect plan.propose(days(1, 3), ana_daily).unbooked == [
    Unbooked { stage: "crowded out", obstacle: :no_inspector },
    Unbooked { stage: "late", obstacle: :past_horizon },
    Unbooked { stage: "too soon after", obstacle: :past_horizon },
    Unbooked { stage: "blocked", obstacle: :waits_for("late") },
  ]

  expect plan.propose(days(1, 9), ana_daily).unbooked == []
}

test "a horizon with no days books nothing, and doesn't blame the inspectors" {
  var plan = Plan.new("Alder", [stage("a")])
  report = plan.propose(days(5, 4), ana_daily)
  expect report.booked == []
  expect report.unbooked == [Unbooked { stage: "a", obstacle: :past_horizon }]
}

test "a plan with no stages has nothing to report" {
  var plan = Plan.new("Alder", [])
  report = plan.propose(days(1, 9), ana_daily)
  expect report.booked == [] and report.unbooked == []
}
