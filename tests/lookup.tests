// What the lookup is asked, and what happens when it fails or reads a live calendar.
import permits { Booking, CrewCalendar, Opening, Plan }
import time { Date }

import ./helpers {
  CalendarDown, booking, day, days, down_from, nobody, okafor, opening, reinspection, stage, visit,
  weekdays, work_days,
}
import ./plans { booked_chain_and_fence, booked_on_ready_days, booked_with_waits, site }

test "only the openings of the plan's own jurisdiction are booked" {
  var plan = Plan.new("Alder", [stage("a")])
  _ = plan.propose(days(1, 9), (jurisdiction, asked) => {
    if jurisdiction == "Alder" and asked == day(5) { [opening("Cy", 13)] } else { [] }
  })

  expect plan.status("a") == :booked(visit(5, "Cy", 13))
}

port Department {
  openings(day: Date) readonly -> List<Opening>
}

type ClosedOnDayThree {}

ClosedOnDayThree is Department {
  fn openings(self, asked: Date) -> List<Opening> {
    if asked == day(3) { [] } else { [opening()] }
  }
}

test "the lookup can query a port, and is asked once about each day on which a stage is due" {
  var plan = Plan.new("Alder", [stage("a", ready: 3), stage("b", ready: 3), stage("c", ready: 8)])
  with Department = ClosedOnDayThree {} {
    _ = plan.propose(days(1, 30), (_, asked) => Department.openings(asked))
    expect Department.openings.calls.map(call => call.args.day) == [day(3), day(4), day(5), day(8)]
  }
}

// Offers Ana on each day that she isn't booked.
fn live(calendar: [Booking], on: Date) -> List<Opening> {
  if calendar.any(held => held.visit.day == on) { [] } else { [opening()] }
}

test "a live calendar's withdrawn slots are used again if they're canceled before proposing" {
  var plan = booked_chain_and_fence(), calendar = plan.bookings()
  var at_once = copy plan
  expect at_once.record_failure(
    "foundation",
    day(1),
    day(2),
    days(2, 5),
    (_, on) => live(calendar, on),
  ).booked == [reinspection("foundation", 5)]

  report = plan.record_failure("foundation", day(1), day(2), days(2, 5), (_, _) => [])
  calendar.retain(held => not report.withdrawn.has(held))
  expect plan.propose(days(2, 5), (_, on) => live(calendar, on)).booked
    == [reinspection("foundation", 2), booking("framing", 3), booking("insulation", 5)]
}

test "if the lookup fails, its failure is passed on and nothing is booked" {
  var plan = Plan.new("Alder", [stage("a"), stage("b", ["a"])])
  expect plan.propose(days(1, 9), (_, asked) => down_from(2, asked)) fails CalendarDown {}
  expect plan.status("a") == :unbooked
}

test "if the lookup fails, the plan is unchanged and the failure can be recorded again" {
  var plan = booked_chain_and_fence()
  expect plan.record_failure(
    "foundation",
    day(1),
    day(2),
    days(1, 30),
    (_, on) => down_from(3, on),
  ) fails CalendarDown {}
  expect plan.bookings() == booked_chain_and_fence().bookings()
  expect plan.record_failure("foundation", day(1), day(2), days(1, 30), nobody).withdrawn.size == 2
}

test "if the lookup fails, a late pass isn't recorded" {
  var plan = booked_on_ready_days()
  expect plan.record_late_pass(
    "foundation",
    day(1),
    day(3),
    days(4, 31),
    (_, on) => down_from(1, on),
  ) fails CalendarDown {}
  expect plan.stand_in() == booked_on_ready_days().stand_in()
}

test "if the lookup fails, neither a wait nor the crew's calendar changes" {
  var plan = booked_with_waits()
  rain = CrewCalendar { days_off: [day(17)] }
  longer = work_days(5, "insulation")
  expect plan.set_crew_calendar(
    rain,
    days(1, 31),
    (_, on) => down_from(1, on),
  ) fails CalendarDown {}
  expect plan.set_wait(
    "drywall",
    longer,
    days(1, 31),
    (_, on) => down_from(1, on),
  ) fails CalendarDown {}
  expect plan.stand_in() == booked_with_waits().stand_in()
}

test "if the lookup fails, nothing is dropped" {
  var plan = Plan.new("Alder", site())

  // It fails at once, or after one stage has been given a slot.
  first_down = each(1, 2)
  expect plan.drop(
    "erosion",
    days(1, 31),
    (_, on) => down_from(first_down, on),
  ) fails CalendarDown {}
  expect plan.stages() == site()
  expect plan.propose(days(1, 31), weekdays).booked
    == [okafor("erosion", 1), okafor("driveway", 2), okafor("footing", 4), okafor("framing", 5)]
}
