import permits { Unbooked }

import ./helpers { ana_daily, booking, day, days, nobody, reinspection, stage, visit }
import ./plans { booked_chain_and_fence }

test "a failure books a reinspection, and moves all that depends on it and nothing else" {
  var plan = booked_chain_and_fence()
  report = plan.record_failure("foundation", day(1), day(3), days(1, 30), ana_daily)
  expect report.withdrawn == [booking("framing", 2), booking("insulation", 3)]
  expect report.booked
    == [reinspection("foundation", 3), booking("framing", 5), booking("insulation", 6)]
  expect report.unbooked == []
  expect plan.status("fence") == :booked(visit(4))
  expect plan.failures("foundation") == [visit(1)]
}

test "while a reinspection has no booking, neither has anything that depends on it" {
  var plan = booked_chain_and_fence()
  expect plan.record_failure("foundation", day(1), day(2), days(1, 30), nobody).unbooked == [
    Unbooked { stage: "foundation", obstacle: :no_inspector },
    Unbooked { stage: "framing", obstacle: :waits_for("foundation") },
    Unbooked { stage: "insulation", obstacle: :waits_for("framing") },
  ]

  plan.add([stage("slab", ["foundation"])])
  expect plan.propose(days(1, 1), ana_daily).booked == []
  expect plan.bookings() == [booking("fence", 4)]
  expect plan.propose(days(2, 3), ana_daily).booked
    == [reinspection("foundation", 2), booking("framing", 3)]
}

test "a reinspection is on a later day, even if the work is said to be ready sooner" {
  var plan = booked_chain_and_fence()
  report = plan.record_failure("fence", day(4), day(-9), days(-9, 30), ana_daily)
  expect report.booked == [reinspection("fence", 5)]
}

test "a reinspection can fail too, and an earlier pass stands" {
  var plan = booked_chain_and_fence()
  plan.record_pass("foundation", day(1))
  _ = plan.record_failure("framing", day(2), day(6), days(1, 30), ana_daily)
  report = plan.record_failure("framing", day(6), day(9), days(1, 30), ana_daily)
  expect report.booked == [reinspection("framing", 9), booking("insulation", 10)]
  plan.record_pass("framing", day(9))
  expect plan.failures("framing") == [visit(2), visit(6)]
  expect plan.status("foundation") == :passed(visit(1))
}

test "a failure that's sent twice doesn't fail the reinspection" {
  var plan = booked_chain_and_fence()
  _ = plan.record_failure("foundation", day(1), day(2), days(1, 30), ana_daily)
  expect plan.record_failure("foundation", day(1), day(2), days(1, 30), ana_daily) fails :wrong_day(
    "foundation",
    day(2),
  )
}

test "a stage that has passed, or is on hold, can't fail" {
  var plan = booked_chain_and_fence()
  plan.record_pass("foundation", day(1))
  expect plan.record_failure(
    "foundation",
    day(1),
    day(2),
    days(1, 30),
    ana_daily,
  ) fails :already_passed("foundation")
  expect plan.record_failure("insulation", day(3), day(5), days(1, 30), ana_daily) fails :on_hold(
    "insulation",
    "framing",
  )
}

test "the slot of a failed inspection isn't given out again" {
  var plan = booked_chain_and_fence()
  plan.add([stage("shed", ready: 4)])
  report = plan.record_failure("fence", day(4), day(9), days(4, 30), ana_daily)
  expect report.booked == [booking("shed", 5), reinspection("fence", 9)]
}

test "a reinspection gets the last slot, ahead of a longer chain" {
  var plan = booked_chain_and_fence()
  plan.add([stage("shed"), stage("shed wiring", ["shed"])])
  report = plan.record_failure("fence", day(4), day(5), days(5, 5), ana_daily)
  expect report.booked == [reinspection("fence", 5)]
}
