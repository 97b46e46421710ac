// Orders a building project's inspections around its hold points.

pub module

import ./refusal
import ./schedule { Schedule }
import ./stages { with_stages }

pub type Refusal = refusal.Refusal
pub type Stage = stages.Stage

// One project's inspections. A call that fails leaves the plan as it was.
pub type Plan { pub readonly jurisdiction: Text, schedule: Schedule }

// Starts a plan in which nothing is booked. The stages may be listed in any order.
pub fn Plan.new(jurisdiction: Str, project: [Stage]) -> Plan fails Refusal {
  Plan { jurisdiction, schedule: with_stages(Schedule.new(), project) }
}

// Adds stages, which may depend on each other and on those that the plan already has.
pub fn Plan.add(edit self, more: [Stage]) fails Refusal {
  claim if fails { identical(self, old self) }

  @schedule = with_stages(@schedule, more)
}

// Lists the stages, each after all that it depends on.
pub fn Plan.stages(self) -> List<Stage> {
  @schedule.ids().map(id => Stage {
    name: @schedule.stages.name_of(id),
    ready: @schedule.stages.at(id).ready,
    depends_on: @schedule.needs(id).map(needed => copy @schedule.stages.name_of(needed)),
  })
}
