// Shows that pulling back, which looks one link at a time, reaches just the right bookings.
part of schedule

// Whether a stage had a booking or a pass, and now has neither.
spec fn is_lost(before: Schedule, after: Schedule, id: StageId) -> Bool {
  before.stages.get(id) is some(was)
    and was.status is not :unbooked
    and after.stages.get(id)?.status == :unbooked
}

proof fn lost_booking_depended(before: Schedule, after: Schedule, cause: StageId, id: StageId) {
  require after.only_changes_entries_of(before), after.is_pulled_back(before, cause)
  require before.stages.has(id), id != cause
  decreases before.position(id)

  claim if is_lost(before, after, id) { before.depends(id, cause) }

  prove every needed: StageId {
    if before.links.has(id, needed) and needed != cause and is_lost(before, after, needed) {
      before.depends(needed, cause)
    }
  } by {
    lost_booking_depended(before, after, cause, needed)
  }
}

pub proof fn pulling_back_spares_the_rest(before: Schedule, after: Schedule, cause: StageId) {
  require after.only_changes_entries_of(before), after.is_pulled_back(before, cause)
  require before.stages.has(cause), before.stages.at(cause).status is not :passed(_)

  claim after.spares_the_rest(before, cause)

  prove every id: StageId {
    if id != cause and is_lost(before, after, id) { before.depends(id, cause) }
  } by {
    lost_booking_depended(before, after, cause, id)
  }
}

proof fn dependent_is_unbooked(before: Schedule, after: Schedule, cause: StageId, id: StageId) {
  require after.has_same_dependencies_as(before), after.stages.get(cause)?.status == :unbooked
  require before.stages.has(id)
  decreases before.position(id)

  claim if before.depends(id, cause) { after.stages.get(id)?.status == :unbooked }

  prove every needed: StageId {
    if before.links.has(id, needed) and before.depends(needed, cause) {
      after.stages.get(needed)?.status == :unbooked
    }
  } by {
    dependent_is_unbooked(before, after, cause, needed)
  }
}

pub proof fn pulling_back_reaches_every_dependent(
  before: Schedule,
  after: Schedule,
  cause: StageId,
) {
  require after.has_same_dependencies_as(before), after.stages.get(cause)?.status == :unbooked

  claim every id: StageId {
    if before.stages.has(id) and before.depends(id, cause) {
      after.stages.get(id)?.status == :unbooked
    }
  } by {
    dependent_is_unbooked(before, after, cause, id)
  }
}

proof fn dependent_follows_pass(
  before: Schedule,
  after: Schedule,
  late: StageId,
  real_day: Date,
  id: StageId,
) {
  require after.only_changes_entries_of(before), after.passed_on(late, real_day)
  require before.stages.has(id)
  decreases before.position(id)

  claim if before.depends(id, late) and after.stages.at(id).visit() is some(visit) {
    real_day < visit.day
  }

  prove every needed: StageId {
    if before.links.has(id, needed)
        and before.depends(needed, late)
        and after.stages.at(needed).visit() is some(visit) {
      real_day < visit.day
    }
  } by {
    dependent_follows_pass(before, after, late, real_day, needed)
  }
}

proof fn lost_booking_had_to_move(
  before: Schedule,
  after: Schedule,
  late: StageId,
  real_day: Date,
  id: StageId,
) {
  require after.only_changes_entries_of(before),
    after.is_pulled_back(before, late),
    after.passed_on(late, real_day)
  require before.stages.has(id)
  decreases before.position(id)

  claim if is_lost(before, after, id) { before.has_to_move(id, late, real_day) }

  prove every needed: StageId {
    if before.links.has(id, needed) and is_lost(before, after, needed) {
      before.has_to_move(id, late, real_day)
    }
  } by {
    lost_booking_had_to_move(before, after, late, real_day, needed)
  }

  prove if is_lost(before, after, id)
      and before.links.has(id, late)
      and not after.clears(id, late, (before.stages.at(id).visit()?.day else real_day)) {
    before.comes_too_soon(id, late, real_day)
  }
}

pub proof fn passing_withdraws_what_has_to_move(
  before: Schedule,
  after: Schedule,
  late: StageId,
  real_day: Date,
) {
  require after.only_changes_entries_of(before),
    after.is_pulled_back(before, late),
    after.passed_on(late, real_day)
  require before.stages.get(late)?.status is some(:booked(_))

  claim every id: StageId {
    if before.stages.get(id)?.status is some(:booked(_)) {
      after.is_unbooked(id) == before.has_to_move(id, late, real_day)
    }
  }

  prove every soon: StageId {
    if before.stages.has(soon) and before.comes_too_soon(soon, late, real_day) {
      after.stages.get(soon)?.status == :unbooked
    }
  } by {
    dependent_follows_pass(before, after, late, real_day, soon)
  }

  prove every soon: StageId {
    every id: StageId {
      if before.stages.has(id)
          and before.comes_too_soon(soon, late, real_day)
          and before.depends(id, soon) {
        after.stages.get(id)?.status == :unbooked
      }
    }
  } by {
    if before.comes_too_soon(soon, late, real_day) {
      pulling_back_reaches_every_dependent(before, after, soon)
    }
  }

  prove every id: StageId {
    if is_lost(before, after, id) { before.has_to_move(id, late, real_day) }
  } by {
    lost_booking_had_to_move(before, after, late, real_day, id)
  }
}

spec fn Schedule.passed_on(self, id: StageId, real_day: Date) -> Bool {
  @stages.get(id)?.passed_on == real_day
}

proof fn lost_booking_was_cut_short(before: Schedule, after: Schedule, id: StageId) {
  require after.has_same_dependencies_as(before), after.is_pulled_back(before, cause: none)
  require before.stages.has(id)
  decreases before.position(id)

  claim if is_lost(before, after, id) {
    before.has_to_move_for(id, after.links, after.crew.calendar)
  }

  prove every needed: StageId {
    if before.links.has(id, needed) and is_lost(before, after, needed) {
      before.has_to_move_for(id, after.links, after.crew.calendar)
    }
  } by {
    lost_booking_was_cut_short(before, after, needed)
  }

  prove if is_lost(before, after, id) {
    before.is_cut_short(id, after.links, after.crew.calendar) or any needed: StageId {
      before.links.has(id, needed) and is_lost(before, after, needed)
    }
  }
}

pub proof fn changing_withdraws_what_has_to_move(before: Schedule, after: Schedule) {
  require after.has_same_dependencies_as(before), after.is_pulled_back(before, cause: none)

  claim every id: StageId {
    if before.stages.get(id)?.status is some(:booked(_)) {
      after.is_unbooked(id) == before.has_to_move_for(id, after.links, after.crew.calendar)
    }
  }

  prove every soon: StageId {
    if before.is_cut_short(soon, after.links, after.crew.calendar) {
      after.stages.get(soon)?.status == :unbooked
    }
  }

  prove every soon: StageId {
    every id: StageId {
      if before.stages.has(id)
          and before.is_cut_short(soon, after.links, after.crew.calendar)
          and before.depends(id, soon) {
        after.stages.get(id)?.status == :unbooked
      }
    }
  } by {
    if before.is_cut_short(soon, after.links, after.crew.calendar) {
      pulling_back_reaches_every_dependent(before, after, soon)
    }
  }

  prove every id: StageId {
    if is_lost(before, after, id) { before.has_to_move_for(id, after.links, after.crew.calendar) }
  } by {
    lost_booking_was_cut_short(before, after, id)
  }
}
