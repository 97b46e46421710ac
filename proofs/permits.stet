// Shows that what's true once a call has pulled bookings back is still true when it has booked
// again. A function that takes a lookup is proved anew for each one, and in each install, where a
// long search may fail. These lemmas take no lookup, and leave those functions little to prove.
part of permits

// Whether `after` and the report are what booking again made of `pulled`.
spec fn is_rebooked(before: Schedule, pulled: Schedule, after: Schedule, outcome: Report) -> Bool {
  after.only_adds_bookings_to(pulled) and report.lists_changes(outcome, before, pulled, after)
}

proof fn listed_bookings_are_new(
  before: Schedule,
  pulled: Schedule,
  after: Schedule,
  outcome: Report,
) {
  require is_rebooked(before, pulled, after, outcome)

  claim every booking in outcome.booked {
    after.stages.find(booking.stage) is some(id)
      and pulled.stages.get(id)?.status == :unbooked
      and after.new_booking(pulled, id) == booking.visit
  }

  claim every id: StageId {
    if after.stages.get(id)?.status == :unbooked { pulled.stages.get(id)?.status == :unbooked }
  }
}

proof fn proposal_is_reported(before: Schedule, after: Schedule, outcome: Report) {
  require is_rebooked(before, before, after, outcome)

  claim outcome.withdrawn.size == 0
  claim report.keeps_in_step(outcome, before, after, inspected: none)

  prove if outcome.withdrawn.size > 0 { outcome.withdrawn.has(outcome.withdrawn[0]) }
}

proof fn late_pass_is_reported(
  before: Schedule,
  pulled: Schedule,
  after: Schedule,
  outcome: Report,
  stage: Str,
  id: StageId,
  real_day: Date,
) {
  require before.stages.find(stage) == id, is_rebooked(before, pulled, after, outcome)
  require pulled.only_changes_entries_of(before), pulled.is_pulled_back(before, id)
  require before.stages.get(id) is some(was)
    and was.status is :booked(visit)
    and pulled.stages.get(id) == Entry { ..was, status: :passed(visit), passed_on: real_day }

  claim records_pass(before, after, stage, real_day)
  claim report.keeps_in_step(outcome, before, after, inspected: stage)
  claim report.withdraws_what_has_to_move(outcome, before, after) by {
    what_has_to_move_is_withdrawn(before, pulled, after, outcome, late: id)
  }
}

proof fn failure_is_reported(
  before: Schedule,
  pulled: Schedule,
  after: Schedule,
  outcome: Report,
  stage: Str,
  id: StageId,
  real_day: Date,
  ready: Date,
) {
  require before.stages.find(stage) == id, is_rebooked(before, pulled, after, outcome)
  require pulled.only_changes_entries_of(before), pulled.is_pulled_back(before, id)
  require before.stages.get(id) is some(was)
    and was.status is :booked(visit)
    and pulled.stages.get(id) is some(entry)
    and entry.failures == was.failures + [Inspection { visit, real_day }]
    and entry.status is :unbooked
    and entry.ready == ready

  claim records_failure(before, after, stage, real_day, ready)
  claim report.keeps_in_step(outcome, before, after, inspected: stage)
  claim report.withdraws_dependents(outcome, before, stage) and after.spares_the_rest(before, id)

  only_dependents_are_withdrawn(before, pulled, after, outcome, stage, id)
}

proof fn rescheduling_is_reported(
  before: Schedule,
  pulled: Schedule,
  after: Schedule,
  outcome: Report,
  stage: Str,
  id: StageId,
  ready: Date,
) {
  require before.stages.find(stage) == id, is_rebooked(before, pulled, after, outcome)
  require pulled.only_changes_entries_of(before), pulled.is_pulled_back(before, id)
  require before.stages.get(id) is some(was)
    and was.status is not :passed(_)
    and pulled.stages.get(id) == Entry { ..was, status: :unbooked, ready }

  claim records_ready_day(before, after, stage, ready)
  claim report.keeps_in_step(outcome, before, after, inspected: none)
  claim report.withdraws_dependents(outcome, before, stage) and after.spares_the_rest(before, id)
  claim report.withdraws_stage(outcome, before, stage)

  only_dependents_are_withdrawn(before, pulled, after, outcome, stage, id)
}

proof fn only_dependents_are_withdrawn(
  before: Schedule,
  pulled: Schedule,
  after: Schedule,
  outcome: Report,
  stage: Str,
  id: StageId,
) {
  require before.stages.find(stage) == id, is_rebooked(before, pulled, after, outcome)
  require pulled.only_changes_entries_of(before), pulled.is_pulled_back(before, id)
  require is_open(before, stage), pulled.is_unbooked(id)

  claim report.withdraws_dependents(outcome, before, stage) and after.spares_the_rest(before, id)

  schedule.pulling_back_spares_the_rest(before, pulled, id)
  schedule.pulling_back_reaches_every_dependent(before, pulled, id)
}

proof fn change_is_reported(before: Schedule, pulled: Schedule, after: Schedule, outcome: Report) {
  require is_rebooked(before, pulled, after, outcome)
  require pulled.has_same_dependencies_as(before), pulled.is_pulled_back(before, cause: none)

  claim keeps_results(before, after, cause: none)
  claim report.keeps_in_step(outcome, before, after, inspected: none)
  claim report.withdraws_what_has_to_move(outcome, before, after) by {
    what_has_to_move_is_withdrawn(before, pulled, after, outcome, late: none)
  }
}

proof fn what_has_to_move_is_withdrawn(
  before: Schedule,
  pulled: Schedule,
  after: Schedule,
  outcome: Report,
  late: StageId?,
) {
  require is_rebooked(before, pulled, after, outcome), schedule.is_retimed(before, pulled, late)

  claim report.withdraws_what_has_to_move(outcome, before, after)

  // Booking again changes no pass, wait or calendar.
  prove every id: StageId {
    before.comes_too_soon(id, after, after.crew.calendar)
      == before.comes_too_soon(id, pulled, pulled.crew.calendar)
  }

  schedule.retiming_withdraws_what_has_to_move(before, pulled, late)
}

proof fn drop_is_reported(
  before: Schedule,
  pulled: Schedule,
  after: Schedule,
  outcome: Report,
  stage: Str,
) {
  require before.entry(stage) is some(was) and not was.has_result()
  require pulled.is_without(before, stage), is_rebooked(before, pulled, after, outcome)

  claim records_drop(before, after, stage) and loses_only_booking_of(before, after, stage)
  claim keeps_hold_points(before, after, stage) by {
    dropping_keeps_hold_points(before, after, stage)
  }

  claim report.keeps_in_step(outcome, before, after, inspected: none)
  claim report.withdraws_only(outcome, before, stage)
}
