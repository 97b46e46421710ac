import json
import permits { Plan }

import ./helpers { ana_daily, day, days, stage }

// "a" failed on 1 March and passed on the 3rd. "b" is booked for the 4th, and "c" for the 7th.
fn plan_under_way() -> Plan {
  var plan = Plan.new("Alder", [stage("a"), stage("b", ["a"]), stage("c", ready: 7)])
  _ = plan.propose(days(1, 9), ana_daily)
  _ = plan.record_failure("a", day(1), day(3), days(1, 9), ana_daily)
  plan.record_pass("a", day(3))
  plan.add([stage("d", ["b"])])
  plan
}

test "a loaded plan is the one that was saved" {
  plan = plan_under_way()
  loaded = json.decode<Plan>(json.encode(plan))
  expect loaded.jurisdiction == "Alder" and loaded.stages() == plan.stages()
  for name in ["a", "b", "c", "d"] {
    expect loaded.status(name) == plan.status(name)
    expect loaded.failures(name) == plan.failures(name)
  }
}

const saved: Text = `{"jurisdiction":"Alder","stages":[`
  + `{"name":"a","ready":"2027-03-03","depends_on":[],`
  + `"failures":[{"day":"2027-03-01","inspector":"Ana","slot":"09:00:00"}],`
  + `"status":{"passed":{"day":"2027-03-03","inspector":"Ana","slot":"09:00:00"}}},`
  + `{"name":"b","ready":"2027-03-01","depends_on":["a"],"failures":[],`
  + `"status":{"booked":{"day":"2027-03-04","inspector":"Ana","slot":"09:00:00"}}},`
  + `{"name":"c","ready":"2027-03-07","depends_on":[],"failures":[],`
  + `"status":{"booked":{"day":"2027-03-07","inspector":"Ana","slot":"09:00:00"}}},`
  + `{"name":"d","ready":"2027-03-01","depends_on":["b"],"failures":[],"status":"unbooked"}]}`

test "the saved form doesn't change, so that old files still load" {
  expect json.encode(plan_under_way()) == saved
  expect json.encode(json.decode<Plan>(saved)) == saved
}

test "saved data that breaks a rule isn't loaded" {
  (from, to) = each(
    (`"day":"2027-03-04"`, `"day":"2027-03-02"`),  // before what it depends on
    (`"day":"2027-03-04"`, `"day":"2027-03-07"`),  // in another stage's slot
    (`"day":"2027-03-07"`, `"day":"2027-03-06"`),  // before it's ready
    (`"day":"2027-03-01"`, `"day":"2027-03-05"`),  // a failure after its pass
    (`{"passed":{"day":"2027-03-03","inspector":"Ana","slot":"09:00:00"}}`, `"unbooked"`),
    (`"unbooked"`, `{"passed":{"day":"2027-03-09","inspector":"Ana","slot":"09:00:00"}}`),
    (`"depends_on":["a"]`, `"depends_on":["d"]`),
    (`"name":"c"`, `"name":"d"`),
  )

  expect json.decode<Plan>(saved.replace(from, to)) fails json.Error { .. }
}
