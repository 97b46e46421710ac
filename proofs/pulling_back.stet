// Shows that pulling back, which looks one link at a time, reaches just the right bookings.
part of schedule

// Whether a stage had a booking or a pass, and now has neither.
spec fn is_lost(before: Schedule, after: Schedule, id: StageId) -> Bool {
  before.stages.get(id) is some(was)
    and was.status is not :unbooked
    and after.stages.get(id)?.status == :unbooked
}

proof fn lost_booking_depended(before: Schedule, after: Schedule, cause: StageId, id: StageId) {
  require after.only_changes_entries_of(before), after.is_pulled_back(before, cause)
  require before.stages.has(id), id != cause
  decreases before.position(id)

  claim if is_lost(before, after, id) { before.depends(id, cause) }

  prove every needed: StageId {
    if before.links.has(id, needed) and needed != cause and is_lost(before, after, needed) {
      before.depends(needed, cause)
    }
  } by {
    lost_booking_depended(before, after, cause, needed)
  }
}

pub proof fn pulling_back_spares_the_rest(before: Schedule, after: Schedule, cause: StageId) {
  require after.only_changes_entries_of(before), after.is_pulled_back(before, cause)
  require before.stages.has(cause), before.stages.at(cause).status is not :passed(_)

  claim after.spares_the_rest(before, cause)

  prove every id: StageId {
    if id != cause and is_lost(before, after, id) { before.depends(id, cause) }
  } by {
    lost_booking_depended(before, after, cause, id)
  }
}

proof fn dependent_is_unbooked(before: Schedule, after: Schedule, cause: StageId, id: StageId) {
  require after.has_same_dependencies_as(before), after.stages.get(cause)?.status == :unbooked
  require before.stages.has(id)
  decreases before.position(id)

  claim if before.depends(id, cause) { after.stages.get(id)?.status == :unbooked }

  prove every needed: StageId {
    if before.links.has(id, needed) and before.depends(needed, cause) {
      after.stages.get(needed)?.status == :unbooked
    }
  } by {
    dependent_is_unbooked(before, after, cause, needed)
  }
}

pub proof fn pulling_back_reaches_every_dependent(
  before: Schedule,
  after: Schedule,
  cause: StageId,
) {
  require after.has_same_dependencies_as(before), after.stages.get(cause)?.status == :unbooked

  claim every id: StageId {
    if before.stages.has(id) and before.depends(id, cause) {
      after.stages.get(id)?.status == :unbooked
    }
  } by {
    dependent_is_unbooked(before, after, cause, id)
  }
}

// Whether `after` is what pulling back left of `before`, once `late` had passed. With no such
// stage, it's the waits or the crew's calendar that changed.
pub spec fn is_retimed(before: Schedule, after: Schedule, late: StageId?) -> Bool {
  after.has_same_dependencies_as(before)
    and after.is_pulled_back(before, late)
    and if late is some(id) {
      after.only_changes_entries_of(before)
        and before.stages.get(id)?.status is some(:booked(_))
        and after.stages.get(id)?.status is some(:passed(_))
    }
}

proof fn lost_booking_had_to_move(before: Schedule, after: Schedule, late: StageId?, id: StageId) {
  require is_retimed(before, after, late), before.stages.has(id)
  decreases before.position(id)

  claim if is_lost(before, after, id) { before.has_to_move(id, after) }

  prove every needed: StageId {
    if before.links.has(id, needed) and is_lost(before, after, needed) {
      before.has_to_move(id, after)
    }
  } by {
    lost_booking_had_to_move(before, after, late, needed)
  }

  prove if is_lost(before, after, id) {
    before.comes_too_soon(id, after, after.crew.calendar) or any needed: StageId {
      before.links.has(id, needed) and is_lost(before, after, needed)
    }
  }
}

pub proof fn retiming_withdraws_what_has_to_move(
  before: Schedule,
  after: Schedule,
  late: StageId?,
) {
  require is_retimed(before, after, late)

  claim every id: StageId {
    if before.stages.get(id)?.status is some(:booked(_)) {
      after.is_unbooked(id) == before.has_to_move(id, after)
    }
  }

  prove every soon: StageId {
    if before.comes_too_soon(soon, after, after.crew.calendar) {
      after.stages.get(soon)?.status == :unbooked
    }
  }

  prove every soon: StageId {
    every id: StageId {
      if before.stages.has(id)
          and before.comes_too_soon(soon, after, after.crew.calendar)
          and before.depends(id, soon) {
        after.stages.get(id)?.status == :unbooked
      }
    }
  } by {
    if before.comes_too_soon(soon, after, after.crew.calendar) {
      pulling_back_reaches_every_dependent(before, after, soon)
    }
  }

  prove every id: StageId {
    if is_lost(before, after, id) { before.has_to_move(id, after) }
  } by {
    lost_booking_had_to_move(before, after, late, id)
  }
}
