// Turns a schedule into plain data and back, since a project outlasts the program that plans it.
import time { Date }

import ./calendar { Visit }
import ./schedule { Schedule, StageId, Status }
import ./stages { Stage, with_stages }

pub data SavedStage {
  name: Text,
  ready: Date,
  depends_on: List<Text>,
  failures: List<Visit>,
  status: Status,
}

pub data SavedPlan { jurisdiction: Text, stages: List<SavedStage> }

pub fn save(schedule: Schedule) -> List<SavedStage> {
  schedule.ids().map(id => {
    entry = schedule.stages.at(id)
    SavedStage {
      name: schedule.stages.name_of(id),
      ready: entry.ready,
      depends_on: schedule.needs(id).map(needed => copy schedule.stages.name_of(needed)),
      failures: entry.failures,
      status: entry.status,
    }
  })
}

// Replays each stage's history through the calls that made it, so data that breaks one of the
// schedule's rules can't be loaded. It returns none for such data.
pub fn restore(saved: [SavedStage]) -> Schedule? {
  listed = saved.map(stage => Stage {
    name: stage.name,
    ready: stage.ready_for(0),
    depends_on: stage.depends_on,
  })

  var schedule = with_stages(Schedule.new(), listed) catch _ { return none }
  by_name = Map.of(saved, stage => (stage.name, stage))
  for id in schedule.ids() {
    if not replay(edit schedule, id, by_name[schedule.stages.name_of(id)]) { return none }
  }

  schedule
}

// Only the latest ready day is saved. For an attempt that failed, its own day stands in.
fn SavedStage.ready_for(self, attempt: Int) -> Date { @failures.get(attempt)?.day else @ready }

// Returns false if the stage couldn't have had this history.
fn replay(edit schedule: Schedule, id: StageId, saved: SavedStage) -> Bool {
  proved require schedule.stages.has(id)

  for attempt, failure in saved.failures {
    if not try_book(edit schedule, id, failure) { return false }
    schedule.fail_on(id, failure.day, saved.ready_for(attempt + 1)) catch _ { return false }
  }

  match saved.status {
    :unbooked => true
    :booked(visit) => try_book(edit schedule, id, visit)
    :passed(visit) => {
      if not try_book(edit schedule, id, visit) { return false }
      schedule.pass(id, visit.day) catch _ { return false }
      true
    }
  }
}

fn try_book(edit schedule: Schedule, id: StageId, visit: Visit) -> Bool {
  proved require schedule.stages.has(id)

  if not schedule.is_due(id, visit.day) or schedule.is_taken(visit) { return false }
  schedule.book(id, visit)
  true
}
