// The sample plans that several files of tests start from.
import permits { Plan, Stage }

import ./helpers { calendar_days, days, stage, weekdays, work_days }

pub fn site() -> List<Stage> {
  [
    stage("erosion"),
    stage("footing", ["erosion"], waits: [work_days(2, "erosion")]),
    stage("framing", ["footing"]),
    stage("driveway"),
  ]
}

// Erosion is booked for the 1st, driveway for the 2nd, footing for the 4th and framing for the 5th.
pub fn booked_site() -> Plan {
  var plan = Plan.new("Alder", site())
  _ = plan.propose(days(1, 31), weekdays)
  plan
}

// Each stage is booked on its ready day.
pub fn booked_on_ready_days(more: List<Stage> = []) -> Plan {
  var plan = Plan.new("Alder", [
    stage("foundation"),
    stage("framing", ["foundation"], ready: 2),
    stage("insulation", ["framing"], ready: 8),
    stage("plumbing", ["foundation"], ready: 10),
  ])

  plan.add(more)
  _ = plan.propose(days(1, 31), weekdays)
  plan
}

pub fn stages_with_waits() -> List<Stage> {
  [
    stage("foundation"),
    stage("framing", ["foundation"], waits: [calendar_days(7, "foundation")]),
    stage("insulation", ["framing"], waits: [work_days(3, "framing")]),
    stage("drywall", ["insulation"], waits: [work_days(4, "insulation")]),
    stage("plumbing", ["foundation"], ready: 17, waits: [work_days(2, "foundation")]),
  ]
}

// Foundation is booked for the 1st, framing for the 9th, insulation for the 15th, plumbing for the
// 17th and drywall for the 22nd.
pub fn booked_with_waits() -> Plan {
  var plan = Plan.new("Alder", stages_with_waits())
  _ = plan.propose(days(1, 31), weekdays)
  plan
}
