import permits { Plan }

import ./helpers {
  CalendarDown, ana_daily, booking, day, days, down_from, nobody, reinspection, stage,
}

fn booked_chain() -> Plan {
  var plan = Plan.new("Alder", [stage("a"), stage("b", ["a"]), stage("c", ["b"])])
  _ = plan.propose(days(1, 9), ana_daily)
  plan
}

test "a stage that slips takes its dependents with it, and hasn't failed" {
  var plan = booked_chain()
  report = plan.reschedule("b", day(5), days(1, 9), ana_daily)
  expect report.withdrawn == [booking("b", 2), booking("c", 3)]
  expect report.booked == [booking("b", 5), booking("c", 6)]
  expect plan.failures("b") == []
}

test "a stage that was too late to book can be brought forward" {
  var plan = Plan.new("Alder", [stage("a", ready: 20)])
  report = plan.reschedule("a", day(4), days(1, 9), ana_daily)
  expect report.withdrawn == [] and report.booked == [booking("a", 4)]
}

test "a reinspection can't be moved back to the day of its failure" {
  var plan = booked_chain()
  _ = plan.record_failure("a", day(1), day(5), days(1, 9), ana_daily)
  report = plan.reschedule("a", day(-5), days(-5, 2), ana_daily)
  expect report.withdrawn == [reinspection("a", 5), booking("b", 6), booking("c", 7)]
  expect report.booked == [reinspection("a", 2)]
}

test "a rescheduling withdraws nothing if the stage has passed, or if the lookup fails" {
  var plan = booked_chain()
  plan.record_pass("a", day(1))
  expect plan.reschedule("a", day(5), days(1, 9), ana_daily) fails :already_passed("a")
  expect plan.reschedule("b", day(5), days(1, 9), (_, on) => down_from(6, on)) fails CalendarDown {}
  expect plan.bookings() == [booking("b", 2), booking("c", 3)]
}

test "a withdrawn booking is made again only if the lookup still offers its slot" {
  var plan = booked_chain()
  same = plan.reschedule("b", day(1), days(1, 9), ana_daily)
  expect same.withdrawn == [booking("b", 2), booking("c", 3)] and same.booked == same.withdrawn

  gone = plan.reschedule("b", day(1), days(1, 9), nobody)
  expect gone.withdrawn == same.booked and gone.booked == []
  expect plan.bookings() == [booking("a", 1)]
}
