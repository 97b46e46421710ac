// Files that earlier versions of the package saved still load.
import json
import permits { Inspection, Plan }

import ./helpers { day, days, inspection, mistyped, visit, weekdays }
import ./plans { booked_site, plan_under_way, saved_under_way }

test "a plan with no real days or waits is saved as it always was" {
  expect json.encode(plan_under_way()) == saved_under_way
  expect json.encode(json.decode_strict<Plan>(saved_under_way)) == saved_under_way
}

test "in a file with no real days, each inspection was on its booked day" {
  loaded = json.decode_strict<Plan>(saved_under_way)
  expect loaded.failed_inspections("a") == [Inspection { visit: visit(1), real_day: day(1) }]
  expect loaded.passed_inspection("a") == Inspection { visit: visit(3), real_day: day(3) }
}

test "a file from before there were real days still loads" {
  saved = `{"jurisdiction":"Alder","stages":[`
    + `{"name":"foundation","ready":"2027-03-01","depends_on":[],"failures":[],`
    + `"status":{"passed":{"day":"2027-03-01","inspector":"Okafor","slot":"09:00:00"}}},`
    + `{"name":"framing","ready":"2027-03-02","depends_on":["foundation"],"failures":[],`
    + `"status":{"booked":{"day":"2027-03-02","inspector":"Okafor","slot":"09:00:00"}}},`
    + `{"name":"insulation","ready":"2027-03-08","depends_on":["framing"],"failures":[],`
    + `"status":{"booked":{"day":"2027-03-08","inspector":"Okafor","slot":"09:00:00"}}},`
    + `{"name":"plumbing","ready":"2027-03-10","depends_on":["foundation"],"failures":[],`
    + `"status":{"booked":{"day":"2027-03-10","inspector":"Okafor","slot":"09:00:00"}}}]}`

  expect json.decode_strict<Plan>(saved).passed_inspection("foundation") == inspection(1, 1)
}

// This is what the package saved after erosion's pass on the mistyped day, before it had a limit.
const saved_with_mistyped_pass: Text = `{"jurisdiction":"Alder","stages":[`
  + `{"name":"erosion","ready":"2027-03-01","depends_on":[],"failures":[],`
  + `"status":{"passed":{"day":"2027-03-01","inspector":"Okafor","slot":"09:00:00"}},`
  + `"passed_on":"2072-03-03"},`
  + `{"name":"footing","ready":"2027-03-01","depends_on":["erosion"],"failures":[],`
  + `"status":"unbooked","waits":[{"after":"erosion","days":2,"kind":"work"}]},`
  + `{"name":"framing","ready":"2027-03-01","depends_on":["footing"],"failures":[],`
  + `"status":"unbooked"},`
  + `{"name":"driveway","ready":"2027-03-01","depends_on":[],"failures":[],`
  + `"status":{"booked":{"day":"2027-03-02","inspector":"Okafor","slot":"09:00:00"}}}]}`

test "a file from before real days had a limit still loads, and is saved as it was" {
  loaded = json.decode_strict<Plan>(saved_with_mistyped_pass)
  expect loaded.passed_inspection("erosion")
    == Inspection { visit: visit(1, "Okafor"), real_day: mistyped }
  expect json.encode(loaded) == saved_with_mistyped_pass
}

test "a file with a failure that's over 180 days late still loads, and can be used" {
  var plan = booked_site()
  _ = plan.record_failure("erosion", day(1), day(2), days(1, 1), weekdays, real_day: day(3))
  saved = json.encode(plan).replace("2027-03-03", "2072-03-03")
  var loaded = json.decode_strict<Plan>(saved)
  expect loaded.failed_inspections("erosion")
    == [Inspection { visit: visit(1, "Okafor"), real_day: mistyped }]
  expect json.encode(loaded) == saved

  // The rest of the plan can still be used.
  _ = loaded.record_late_pass("driveway", day(2), day(3), days(4, 31), weekdays)
  expect loaded.passed_inspection("driveway") == inspection(2, 3)
}
