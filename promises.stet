// The terms that Plan's claims are written in: when a call is accepted, and what it does to the
// schedule. Those that are about a report are in report.stet.
part of permits

// What every call that books promises. `inspected` is the stage that it has a result for, if any.
spec fn Plan.has_booked(
  self,
  before: Plan,
  horizon: Horizon,
  outcome: Report,
  inspected: Str?,
) -> Bool {
  report.keeps_in_step(outcome, before.schedule, @schedule, inspected)
    and report.is_true_of(outcome, @schedule)
    and @has_booked_only_openings(horizon, outcome)
    and @has_booked_all_it_could(horizon, outcome)
}

// Each booking that the report makes is one of the lookup's openings within the horizon, even one
// that it withdrew and made again.
spec fn Plan.has_booked_only_openings(self, horizon: Horizon, outcome: Report) -> Bool {
  every booking in outcome.booked { sequencer.was_offered(booking.visit, @jurisdiction, horizon) }
}

// No stage is left unbooked, or has just been given a later day, while a slot that would have done
// stays empty.
spec fn Plan.has_booked_all_it_could(self, horizon: Horizon, outcome: Report) -> Bool {
  every id: StageId {
    is_new = any booking in outcome.booked { @schedule.stages.find(booking.stage) == id }
    if is_new or @schedule.stages.get(id)?.status == :unbooked {
      sequencer.had_no_room(@schedule, id, @jurisdiction, horizon)
    }
  }
}

// Whether there's such a stage, and it hasn't passed.
spec fn is_open(schedule: Schedule, stage: Str) -> Bool {
  schedule.entry(stage) is some(entry) and entry.status is not :passed(_)
}

// Whether the stage that has this name can be given a new result for these days.
spec fn awaits_result(schedule: Schedule, stage: Str, day: Date, real_day: Date) -> Bool {
  schedule.stages.find(stage) is some(id) and schedule.can_have_result(id, day, real_day, :new)
}

// Whether the two have the same stages and dependencies, and each stage but `cause` has the same
// ready day and results.
spec fn keeps_results(before: Schedule, after: Schedule, cause: Str?) -> Bool {
  after.has_same_dependencies_as(before) and every stage: Text {
    if cause != stage and before.entry(stage) is some(was) and after.entry(stage) is some(entry) {
      (if was.status is :passed(_) or entry.status is :passed(_) { entry == was })
        and entry == Entry { ..was, status: entry.status }
    }
  }
}

// Whether the stage's booking has become a pass on this day, and only bookings have changed
// besides.
spec fn records_pass(before: Schedule, after: Schedule, stage: Str, real_day: Date) -> Bool {
  after.only_changes_entries_of(before)
    and keeps_results(before, after, cause: stage)
    and before.entry(stage) is some(was)
    and was.status is :booked(visit)
    and after.entry(stage) == Entry { ..was, status: :passed(visit), passed_on: real_day }
}

// Whether the stage's booking has become its latest failure, on this real day, and it has this
// ready day.
spec fn records_failure(
  before: Schedule,
  after: Schedule,
  stage: Str,
  real_day: Date,
  ready: Date,
) -> Bool {
  after.only_changes_entries_of(before)
    and keeps_results(before, after, cause: stage)
    and before.entry(stage) is some(was)
    and was.status is :booked(visit)
    and after.entry(stage) is some(entry)
    and entry.status is not :passed(_)
    and entry.failures == was.failures + [Inspection { visit, real_day }]
    and entry.ready == ready
}

// Whether the stage has this ready day, and the failures that it had before.
spec fn records_ready_day(before: Schedule, after: Schedule, stage: Str, ready: Date) -> Bool {
  after.only_changes_entries_of(before)
    and keeps_results(before, after, cause: stage)
    and before.entry(stage) is some(was)
    and after.entry(stage) is some(entry)
    and entry.status is not :passed(_)
    and entry.failures == was.failures
    and entry.ready == ready
}

// Whether each result whose real day is more than 180 days after its booked day was there before.
spec fn gains_no_result_too_late(before: Schedule, after: Schedule) -> Bool {
  every stage: Text {
    every inspection: Inspection {
      days_late = inspection.real_day.day_number() - inspection.visit.day.day_number()
      if days_late > 180 and has_had(after, stage, inspection) {
        has_had(before, stage, inspection)
      }
    }
  }
}

// Whether a stage passed or failed this inspection.
spec fn has_had(schedule: Schedule, stage: Str, inspection: Inspection) -> Bool {
  schedule.entry(stage) is some(entry)
    and ((entry.status == :passed(inspection.visit) and entry.passed_on == inspection.real_day)
      or entry.failures.has(inspection))
}

// Whether this stage is gone and its dependencies are handed down. All else is as it was, except
// that stages that had no booking may now have one.
spec fn records_drop(before: Schedule, after: Schedule, dropped: Str) -> Bool {
  after.hands_down_links(before, dropped) and every stage: Text {
    if stage != dropped and before.entry(stage) is some(was) {
      after.entry(stage) is some(entry)
        and (entry == was or (was.status is :unbooked and entry.status is :booked(_)))
        and entry == Entry { ..was, status: entry.status }
    } else {
      after.stages.find(stage) is none
    }
  }
}

// Whether every result is still on the record, this stage's too, and every booking but this
// stage's.
spec fn loses_only_booking_of(before: Schedule, after: Schedule, dropped: Str) -> Bool {
  every stage: Text {
    if before.entry(stage) is some(was) {
      has_to_stay = was.status is :passed(_) or (was.status is :booked(_) and stage != dropped)
      (if has_to_stay { after.entry(stage) == was })
        and if was.failures.size > 0 { after.entry(stage)?.failures == was.failures }
    }
  }
}

// Whether each of the other stages depends on just those that it did, apart from this one, however
// long the chain between them.
spec fn keeps_hold_points(before: Schedule, after: Schedule, dropped: Str) -> Bool {
  every stage: Text {
    every earlier: Text {
      if stage != dropped and earlier != dropped {
        is_behind(after, stage, earlier) == is_behind(before, stage, earlier)
      }
    }
  }
}

// This is `Schedule.depends`, by names.
spec fn is_behind(schedule: Schedule, stage: Str, earlier: Str) -> Bool {
  schedule.stages.find(stage) is some(id)
    and schedule.stages.find(earlier) is some(on)
    and schedule.depends(id, on)
}

spec fn Plan.is_saved_as(self, saved: SavedPlan) -> Bool {
  @jurisdiction == saved.jurisdiction
    and saving.is_saved_as(@schedule, saved.stages)
    and @schedule.crew.calendar == (saved.crew_calendar else CrewCalendar {})
}
