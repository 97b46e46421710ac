// What a builder must be able to count on, however far down a chain of stages it is. This file is
// only here for its proofs.
import time { Date }

import ./schedule { Schedule, StageId }

// Whether a stage is booked or has passed before this day, and after every inspection that it
// failed.
spec fn is_cleared_before(schedule: Schedule, id: StageId, day: Date) -> Bool {
  schedule.stages.get(id) is some(entry)
    and entry.visit() is some(latest)
    and latest.day < day
    and every failure in entry.failures { failure.day < latest.day }
}

// No stage is booked until everything behind it is cleared.
pub proof fn nothing_is_covered_up(schedule: Schedule, id: StageId, behind: StageId) {
  require schedule.stages.has(id)
  decreases schedule.position(id)

  claim if schedule.depends(id, behind) and schedule.stages.at(id).visit() is some(visit) {
    is_cleared_before(schedule, behind, visit.day)
  }

  visit = schedule.stages.at(id).visit() else return
  prove every needed: StageId {
    if schedule.links.has(id, needed) and schedule.depends(needed, behind) {
      is_cleared_before(schedule, behind, visit.day)
    }
  } by {
    nothing_is_covered_up(schedule, needed, behind)
  }
}
