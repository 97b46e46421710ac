// A plan that's saved and loaded again is as it was.
import json
import permits { CrewCalendar, Horizon, Opening, Plan, Stage }
import time { Date }

import ./helpers { day, days, inspection, okafor, stage, weekdays }
import ./plans { booked_on_ready_days, plan_under_way, saved_with_late_framing, stages_with_waits }

test "a loaded plan is the one that was saved" {
  plan = plan_under_way()
  loaded = json.decode_strict<Plan>(json.encode(plan))
  expect loaded.jurisdiction == "Alder" and loaded.stages() == plan.stages()
  for name in ["a", "b", "c", "d"] {
    expect loaded.status(name) == plan.status(name)
    expect loaded.failures(name) == plan.failures(name)
  }
}

test "any name, day and slot is loaded as it was saved" (name: Text, on: Date, free: Opening) {
  var plan = Plan.new(name, [Stage { name, ready: on }])
  expect plan.propose(Horizon { first: on, last: on }, (_, _) => [free]).booked.size == 1
  loaded = json.decode_strict<Plan>(json.encode(plan))
  expect loaded.jurisdiction == name and loaded.stages() == plan.stages()
  expect loaded.bookings() == plan.bookings()
}

test "saving and loading keeps the real days" {
  var plan = booked_on_ready_days()
  _ = plan.record_failure("foundation", day(1), day(2), days(1, 31), weekdays)
  _ = plan.record_failure("foundation", day(2), day(5), days(1, 31), weekdays, real_day: day(3))
  _ = plan.record_late_pass("foundation", day(5), day(6), days(1, 31), weekdays)
  saved = json.encode(plan)
  expect saved.contains(`"failed_on":["2027-03-01","2027-03-03"],"passed_on":"2027-03-06"}`)
  loaded = json.decode_strict<Plan>(saved)
  expect loaded.failed_inspections("foundation") == [inspection(1, 1), inspection(2, 3)]
  expect loaded.passed_inspection("foundation") == inspection(5, 6)
}

test "a stage that's added to a loaded plan comes after the real day" {
  var plan = json.decode_strict<Plan>(saved_with_late_framing())
  plan.add([stage("sheathing", ["framing"])])
  expect plan.propose(days(1, 31), weekdays).booked == [okafor("sheathing", 9)]
}

test "saving and loading keeps the waits and the crew's calendar" {
  calendar = CrewCalendar { working_week: [:sunday, :monday], days_off: [day(8), day(7), day(8)] }
  var plan = Plan.new("Alder", stages_with_waits(), calendar)
  _ = plan.propose(days(1, 99), weekdays)
  saved = json.encode(plan)
  expect saved.contains(`"waits":[{"after":"foundation","days":7,"kind":"calendar"}]`)
  expect saved.ends_with(
    `"crew_calendar":{"working_week":["sunday","monday"],`
      + `"days_off":["2027-03-08","2027-03-07","2027-03-08"]}}`
  )

  loaded = json.decode_strict<Plan>(saved)
  expect loaded.stages() == stages_with_waits() and loaded.crew_calendar() == calendar
  expect loaded.bookings() == plan.bookings()
}
