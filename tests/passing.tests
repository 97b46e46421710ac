import permits { Plan }

import ./helpers { ana_daily, booking, day, days, stage, visit }

fn two_of_three_booked() -> Plan {
  var plan = Plan.new("Alder", [stage("a"), stage("b", ["a"]), stage("late", ready: 20)])
  _ = plan.propose(days(1, 9), ana_daily)
  plan
}

test "a stage that has passed is no longer an upcoming booking" {
  var plan = two_of_three_booked()
  plan.record_pass("a", day(1))
  expect plan.status("a") == :passed(visit(1))
  expect plan.bookings() == [booking("b", 2)]
}

test "an overdue booking stays among the plan's bookings, and isn't reported" {
  var plan = two_of_three_booked()
  plan.record_pass("a", day(1))
  report = plan.propose(days(20, 29), ana_daily)
  expect report.withdrawn == [] and report.booked == [booking("late", 20)] and report.unbooked == []
  expect plan.bookings().filter(booking => booking.visit.day < day(20)) == [booking("b", 2)]
}

test "a stage can't pass until what it depends on has" {
  var plan = two_of_three_booked()
  expect plan.record_pass("b", day(2)) fails :on_hold("b", "a")
  plan.record_pass("a", day(1))
  plan.record_pass("b", day(2))
  expect plan.bookings() == []
}

test "a pass has to be for a booking that's still open" {
  var plan = two_of_three_booked()
  expect plan.record_pass("x", day(1)) fails :unknown_stage("x")
  expect plan.record_pass("late", day(20)) fails :not_booked("late")
  expect plan.record_pass("a", day(2)) fails :wrong_day("a", day(1))
  plan.record_pass("a", day(1))
  expect plan.record_pass("a", day(1)) fails :already_passed("a")
}

test "a past inspection keeps its slot, and its dependents still come after it" {
  var plan = Plan.new("Alder", [stage("a", ready: 2)])
  _ = plan.propose(days(1, 9), ana_daily)
  plan.record_pass("a", day(2))
  plan.add([stage("b", ["a"]), stage("c", ready: 2)])
  expect plan.propose(days(1, 9), ana_daily).booked == [booking("b", 3), booking("c", 4)]
}
