// The sample plans that several files of tests start from.
import json
import permits { Plan, Report, Stage }

import ./helpers { ana_daily, calendar_days, day, days, stage, weekdays, work_days }

pub fn site() -> List<Stage> {
  [
    stage("erosion"),
    stage("footing", ["erosion"], waits: [work_days(2, "erosion")]),
    stage("framing", ["footing"]),
    stage("driveway"),
  ]
}

// Erosion is booked for the 1st, driveway for the 2nd, footing for the 4th and framing for the 5th.
pub fn booked_site() -> Plan {
  var plan = Plan.new("Alder", site())
  _ = plan.propose(days(1, 31), weekdays)
  plan
}

// Each stage is booked on its ready day.
pub fn booked_on_ready_days(more: List<Stage> = []) -> Plan {
  var plan = Plan.new("Alder", [
    stage("foundation"),
    stage("framing", ["foundation"], ready: 2),
    stage("insulation", ["framing"], ready: 8),
    stage("plumbing", ["foundation"], ready: 10),
  ])

  plan.add(more)
  _ = plan.propose(days(1, 31), weekdays)
  plan
}

pub fn stages_with_waits() -> List<Stage> {
  [
    stage("foundation"),
    stage("framing", ["foundation"], waits: [calendar_days(7, "foundation")]),
    stage("insulation", ["framing"], waits: [work_days(3, "framing")]),
    stage("drywall", ["insulation"], waits: [work_days(4, "insulation")]),
    stage("plumbing", ["foundation"], ready: 17, waits: [work_days(2, "foundation")]),
  ]
}

// Foundation is booked for the 1st, framing for the 9th, insulation for the 15th, plumbing for the
// 17th and drywall for the 22nd.
pub fn booked_with_waits() -> Plan {
  var plan = Plan.new("Alder", stages_with_waits())
  _ = plan.propose(days(1, 31), weekdays)
  plan
}

// "a" failed on 1 March and passed on the 3rd. "b" is booked for the 4th, and "c" for the 7th.
pub fn plan_under_way() -> Plan {
  var plan = Plan.new("Alder", [stage("a"), stage("b", ["a"]), stage("c", ready: 7)])
  _ = plan.propose(days(1, 9), ana_daily)
  _ = plan.record_failure("a", day(1), day(3), days(1, 9), ana_daily)
  plan.record_pass("a", day(3))
  plan.add([stage("d", ["b"])])
  plan
}

// This is how every version of the package has saved that plan.
pub const saved_under_way: Text = `{"jurisdiction":"Alder","stages":[`
  + `{"name":"a","ready":"2027-03-03","depends_on":[],`
  + `"failures":[{"day":"2027-03-01","inspector":"Ana","slot":"09:00:00"}],`
  + `"status":{"passed":{"day":"2027-03-03","inspector":"Ana","slot":"09:00:00"}}},`
  + `{"name":"b","ready":"2027-03-01","depends_on":["a"],"failures":[],`
  + `"status":{"booked":{"day":"2027-03-04","inspector":"Ana","slot":"09:00:00"}}},`
  + `{"name":"c","ready":"2027-03-07","depends_on":[],"failures":[],`
  + `"status":{"booked":{"day":"2027-03-07","inspector":"Ana","slot":"09:00:00"}}},`
  + `{"name":"d","ready":"2027-03-01","depends_on":["b"],"failures":[],"status":"unbooked"}]}`

// Returns the saved plan once framing, which was booked for the 2nd, has passed on the 5th.
pub fn saved_with_late_framing() -> Text {
  var plan = booked_on_ready_days()
  plan.record_pass("foundation", day(1))
  report = plan.record_late_pass("framing", day(2), day(5), days(8, 31), weekdays)
  expect report == Report { withdrawn: [], booked: [], unbooked: [] }
  json.encode(plan)
}

// Ana comes on days 1 to 4, for these stages in this order.
pub fn booked_chain_and_fence() -> Plan {
  var plan = Plan.new("Alder", [
    stage("foundation"),
    stage("framing", ["foundation"]),
    stage("insulation", ["framing"]),
    stage("fence", ready: 4),
  ])

  _ = plan.propose(days(1, 30), ana_daily)
  plan
}
