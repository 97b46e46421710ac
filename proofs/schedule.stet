// Shows that pulling back, which looks one link at a time, reaches just the cause's dependents.
part of schedule

// Whether a stage had a booking or a pass, and now has neither.
spec fn is_lost(before: Schedule, after: Schedule, id: StageId) -> Bool {
  before.stages.get(id) is some(was)
    and was.status is not :unbooked
    and after.stages.get(id)?.status == :unbooked
}

proof fn lost_booking_depended(before: Schedule, after: Schedule, cause: StageId, id: StageId) {
  require after.has_stages_of(before), after.is_pulled_back(before, cause)
  require before.stages.has(id), id != cause
  decreases before.position(id)

  claim if is_lost(before, after, id) { before.depends(id, cause) }

  prove every needed: StageId {
    if before.links.has(id, needed) and needed != cause and is_lost(before, after, needed) {
      before.depends(needed, cause)
    }
  } by {
    lost_booking_depended(before, after, cause, needed)
  }
}

pub proof fn pulling_back_spares_the_rest(before: Schedule, after: Schedule, cause: StageId) {
  require after.has_stages_of(before), after.is_pulled_back(before, cause)
  require before.stages.has(cause), before.stages.at(cause).status is not :passed(_)

  claim after.spares_the_rest(before, cause)

  prove every id: StageId {
    if id != cause and is_lost(before, after, id) { before.depends(id, cause) }
  } by {
    lost_booking_depended(before, after, cause, id)
  }
}

proof fn dependent_is_unbooked(before: Schedule, after: Schedule, cause: StageId, id: StageId) {
  require after.has_stages_of(before), after.stages.get(cause)?.status == :unbooked
  require before.stages.has(id)
  decreases before.position(id)

  claim if before.depends(id, cause) { after.stages.get(id)?.status == :unbooked }

  prove every needed: StageId {
    if before.links.has(id, needed) and before.depends(needed, cause) {
      after.stages.get(needed)?.status == :unbooked
    }
  } by {
    dependent_is_unbooked(before, after, cause, needed)
  }
}

pub proof fn pulling_back_reaches_every_dependent(
  before: Schedule,
  after: Schedule,
  cause: StageId,
) {
  require after.has_stages_of(before), after.stages.get(cause)?.status == :unbooked

  claim every id: StageId {
    if before.stages.has(id) and before.depends(id, cause) {
      after.stages.get(id)?.status == :unbooked
    }
  } by {
    dependent_is_unbooked(before, after, cause, id)
  }
}
