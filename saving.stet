// Turns a schedule into plain data and back, since a project outlasts the program that plans it.
import time { Date }

import ./crew { Crew, CrewCalendar }
import ./entry { Entry, Status }
import ./schedule {
  Schedule, StageId, pulling_back_reaches_every_dependent, pulling_back_spares_the_rest,
}
import ./stages { Stage, Wait, add_waits, depends_on_just, stage_at, waits_just, with_stages }
import ./visits { Inspection, Visit }

pub data SavedStage {
  name: Text,
  ready: Date,
  depends_on: List<Text>,
  failures: List<Visit>,
  status: Status,
  // The real day of each of the failures. It's left out if they were all on their booked days.
  failed_on: List<Date>? = none,
  // The real day of the pass. It's left out unless there's a late one.
  passed_on: Date? = none,
  // It's left out if the stage has none.
  waits: List<Wait>? = none,
}

pub data SavedPlan {
  jurisdiction: Text,
  stages: List<SavedStage>,
  // It's left out if it's the usual one.
  crew_calendar: CrewCalendar? = none,
}

pub fn save(schedule: Schedule) -> List<SavedStage> {
  claim is_saved_as(schedule, result)

  schedule.ids().map(id => save_stage(schedule, id))
}

fn save_stage(schedule: Schedule, id: StageId) -> SavedStage {
  require schedule.stages.has(id)

  claim schedule.stages.find(result.name) == id and result.has_no_stray_day()
  claim result.entry() == schedule.stages.at(id)
  claim depends_on_just(schedule, result.name, result.depends_on)
  claim waits_just(schedule, id, result.wait_list())

  stage = stage_at(schedule, id)
  entry = schedule.stages.at(id)
  SavedStage {
    name: stage.name,
    ready: stage.ready,
    depends_on: stage.depends_on,
    failures: entry.failures.map(failure => failure.visit),
    status: entry.status,
    failed_on: if entry.failures.any(failure => failure.is_late()) {
      entry.failures.map(failure => failure.real_day)
    } else {
      none
    },
    passed_on: if entry.status is :passed(visit) and entry.passed_on != visit.day {
      entry.passed_on
    } else {
      none
    },
    waits: if stage.waits.is_empty() { none } else { stage.waits },
  }
}

// Returns none for data that breaks one of the schedule's rules. The waits come after the
// histories, since a result stands even if its stage's wait would now rule that day out.
pub fn restore(saved: [SavedStage], crew: Crew) -> Schedule? {
  claim if result is some(restored) {
    is_saved_as(restored, saved) and identical(restored.crew, crew)
  }

  var schedule = try restore_histories(saved, crew)
  if restore_waits(edit schedule, saved) { schedule } else { none }
}

// Replays each stage's history through the calls that made it, so one that breaks a rule can't be
// loaded.
fn restore_histories(saved: [SavedStage], crew: Crew) -> Schedule? {
  claim if result is some(restored) {
    has_histories(restored, saved) and identical(restored.crew, crew)
  }

  claim if result is some(restored) {
    saved.all_distinct(stage => stage.name) and lacks_waits(restored, saved)
  }

  if not saved.all(stage => stage.real_days_match_results()) { return none }

  listed = saved.map(stage => Stage {
    name: stage.name,
    ready: stage.ready_for(0),
    depends_on: stage.depends_on,
  })

  var schedule = with_stages(Schedule.new(crew), listed) catch _ { return none }
  by_name = Map.of(saved, stage => (stage.name, stage))
  spec fresh = schedule
  ids = schedule.ids()
  for done, id in ids {
    invariant schedule.only_changes_entries_of(fresh)
    invariant every at, other in ids {
      if at < done {
        schedule.stages.get(other) == by_name[fresh.stages.name_of(other)].entry()
      } else {
        schedule.stages.get(other) == fresh.stages.get(other)
      }
    }

    if not replay(edit schedule, id, by_name[schedule.stages.name_of(id)]) { return none }
  }

  schedule
}

// Returns false if a wait is refused, or a booking lacks one.
// allow(slow-guard): it goes through the saved stages anyway
fn restore_waits(edit schedule: Schedule, saved: [SavedStage]) -> Bool {
  require every stage in saved { schedule.stages.find(stage.name) is not none }

  spec is_fresh = saved.all_distinct(stage => stage.name) and lacks_waits(old schedule, saved)

  claim if result and is_fresh {
    only_changes_waits(schedule, old schedule) and has_waits(schedule, saved)
  }

  for done, stage in saved {
    invariant only_changes_waits(schedule, old schedule)
    invariant if is_fresh {
      has_waits(schedule, saved[..done]) and lacks_waits(schedule, saved[done..])
    }

    waits = stage.waits else continue
    id = schedule.stages.find(stage.name) else never
    was_unbooked = schedule.is_unbooked(id)
    add_waits(edit schedule, id, waits) catch _ { return false }
    if schedule.is_unbooked(id) != was_unbooked { return false }
  }

  true
}

fn SavedStage.real_days_match_results(self) -> Bool {
  (@failed_on is none or @failed_on?.size == @failures.size)
    and (@passed_on is none or @status is :passed(_))
}

// Only the latest ready day is saved. For an attempt that failed, its booked day stands in.
fn SavedStage.ready_for(self, attempt: Int) -> Date { @failures.get(attempt)?.day else @ready }

// Returns false if the stage couldn't have had this history.
fn replay(edit schedule: Schedule, id: StageId, saved: SavedStage) -> Bool {
  require schedule.stages.has(id)

  spec is_fresh = (old schedule).stages.get(id) == Entry { ready: saved.ready_for(0) }

  claim schedule.only_changes_entries_of(old schedule)
  claim if result and is_fresh { schedule.stages.get(id) == saved.entry() }
  claim if result and is_fresh { schedule.changes_one_entry(old schedule, id) }

  for attempt, failure in saved.failures {
    invariant if is_fresh {
      schedule.changes_one_entry(old schedule, id)
        and schedule.stages.get(id)
          == Entry { ready: saved.ready_for(attempt), failures: saved.entry().failures[..attempt] }
    }

    spec start = schedule
    if not try_book(edit schedule, id, failure) { return false }
    spec booked = schedule
    real_day = saved.failed_on?.get(attempt) else failure.day
    schedule.fail_on(id, failure.day, real_day, :saved, saved.ready_for(attempt + 1)) catch _ {
      return false
    }

    // The failure pulls nothing back, since all that depends on an unbooked stage is unbooked too.
    proof pulling_back_spares_the_rest(booked, schedule, id)
    proof pulling_back_reaches_every_dependent(booked, start, id)
  }

  match saved.status {
    :unbooked => true
    :booked(visit) => try_book(edit schedule, id, visit)
    :passed(visit) => {
      spec start = schedule
      if not try_book(edit schedule, id, visit) { return false }
      spec booked = schedule
      schedule.pass(id, visit.day, saved.passed_on else visit.day, :saved) catch _ { return false }

      // Nor does a late pass, for the same reason.
      proof pulling_back_spares_the_rest(booked, schedule, id)
      proof pulling_back_reaches_every_dependent(booked, start, id)
      true
    }
  }
}

fn try_book(edit schedule: Schedule, id: StageId, visit: Visit) -> Bool {
  require schedule.stages.has(id)

  if not schedule.is_due(id, visit.day) or schedule.is_taken(visit) { return false }
  schedule.book(id, visit)
  true
}

// Whether the schedule has just these stages, each with its saved dependencies, history and waits.
pub spec fn is_saved_as(schedule: Schedule, saved: [SavedStage]) -> Bool {
  has_histories(schedule, saved) and has_waits(schedule, saved)
}

spec fn has_histories(schedule: Schedule, saved: [SavedStage]) -> Bool {
  (every stage in saved {
    schedule.entry(stage.name) == stage.entry()
      and stage.has_no_stray_day()
      and depends_on_just(schedule, stage.name, stage.depends_on)
  })
    and every name: Text {
      if schedule.entry(name) is not none {
        any stage in saved { stage.name == name }
      }
    }
}

spec fn has_waits(schedule: Schedule, saved: [SavedStage]) -> Bool {
  every stage in saved {
    schedule.stages.find(stage.name) is some(id) and waits_just(schedule, id, stage.wait_list())
  }
}

spec fn lacks_waits(schedule: Schedule, saved: [SavedStage]) -> Bool {
  every stage in saved {
    schedule.stages.find(stage.name) is some(id) and schedule.has_no_waits(id)
  }
}

spec fn only_changes_waits(schedule: Schedule, before: Schedule) -> Bool {
  identical(schedule.stages, before.stages)
    and identical(schedule.crew, before.crew)
    and schedule.has_same_dependencies_as(before)
}

spec fn SavedStage.wait_list(self) -> List<Wait> { @waits else [] }

// Whether `entry` uses each of the saved real days, and has to fill no gap among them.
spec fn SavedStage.has_no_stray_day(self) -> Bool {
  (if @failed_on is some(days) { days == @entry().failures.map(failure => failure.real_day) })
    and if @passed_on is some(day) { @entry().passed_on == day }
}

spec fn SavedStage.entry(self) -> Entry {
  Entry {
    ready: @ready,
    status: @status,
    passed_on: if @status is :passed(visit) { @passed_on else visit.day } else { none },
    failures: List.filled_by(@failures.size, at => Inspection {
      visit: @failures[at],
      real_day: @failed_on?.get(at) else @failures[at].day,
    }),
  }
}
