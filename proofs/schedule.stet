// Shows that pulling back, which looks one link at a time, reaches just the cause's dependents,
// and that copying a schedule without one of its stages keeps the rules and the hold points.
part of schedule

// Whether a stage had a booking or a pass, and now has neither.
spec fn is_lost(before: Schedule, after: Schedule, id: StageId) -> Bool {
  before.stages.get(id) is some(was)
    and was.status is not :unbooked
    and after.stages.get(id)?.status == :unbooked
}

proof fn lost_booking_depended(before: Schedule, after: Schedule, cause: StageId, id: StageId) {
  require after.only_changes_entries_of(before), after.is_pulled_back(before, cause)
  require before.stages.has(id), id != cause
  decreases before.position(id)

  claim if is_lost(before, after, id) { before.depends(id, cause) }

  prove every needed: StageId {
    if before.links.has(id, needed) and needed != cause and is_lost(before, after, needed) {
      before.depends(needed, cause)
    }
  } by {
    lost_booking_depended(before, after, cause, needed)
  }
}

pub proof fn pulling_back_spares_the_rest(before: Schedule, after: Schedule, cause: StageId) {
  require after.only_changes_entries_of(before), after.is_pulled_back(before, cause)
  require before.stages.has(cause), before.stages.at(cause).status is not :passed(_)

  claim after.spares_the_rest(before, cause)

  prove every id: StageId {
    if id != cause and is_lost(before, after, id) { before.depends(id, cause) }
  } by {
    lost_booking_depended(before, after, cause, id)
  }
}

proof fn dependent_is_unbooked(before: Schedule, after: Schedule, cause: StageId, id: StageId) {
  require after.has_same_dependencies_as(before), after.stages.get(cause)?.status == :unbooked
  require before.stages.has(id)
  decreases before.position(id)

  claim if before.depends(id, cause) { after.stages.get(id)?.status == :unbooked }

  prove every needed: StageId {
    if before.links.has(id, needed) and before.depends(needed, cause) {
      after.stages.get(needed)?.status == :unbooked
    }
  } by {
    dependent_is_unbooked(before, after, cause, needed)
  }
}

pub proof fn pulling_back_reaches_every_dependent(
  before: Schedule,
  after: Schedule,
  cause: StageId,
) {
  require after.has_same_dependencies_as(before), after.stages.get(cause)?.status == :unbooked

  claim every id: StageId {
    if before.stages.has(id) and before.depends(id, cause) {
      after.stages.get(id)?.status == :unbooked
    }
  } by {
    dependent_is_unbooked(before, after, cause, id)
  }
}

proof fn dependent_follows_pass(
  before: Schedule,
  after: Schedule,
  late: StageId,
  real_day: Date,
  id: StageId,
) {
  require after.only_changes_entries_of(before), after.passed_on(late, real_day)
  require before.stages.has(id)
  decreases before.position(id)

  claim if before.depends(id, late) and after.stages.at(id).visit() is some(visit) {
    real_day < visit.day
  }

  prove every needed: StageId {
    if before.links.has(id, needed)
        and before.depends(needed, late)
        and after.stages.at(needed).visit() is some(visit) {
      real_day < visit.day
    }
  } by {
    dependent_follows_pass(before, after, late, real_day, needed)
  }
}

proof fn lost_booking_had_to_move(
  before: Schedule,
  after: Schedule,
  late: StageId,
  real_day: Date,
  id: StageId,
) {
  require after.only_changes_entries_of(before),
    after.is_pulled_back(before, late),
    after.passed_on(late, real_day)
  require before.stages.has(id)
  decreases before.position(id)

  claim if is_lost(before, after, id) { before.has_to_move(id, late, real_day) }

  prove every needed: StageId {
    if before.links.has(id, needed) and is_lost(before, after, needed) {
      before.has_to_move(id, late, real_day)
    }
  } by {
    lost_booking_had_to_move(before, after, late, real_day, needed)
  }

  prove if is_lost(before, after, id)
      and before.links.has(id, late)
      and not after.clears(id, late, (before.stages.at(id).visit()?.day else real_day)) {
    before.comes_too_soon(id, late, real_day)
  }
}

pub proof fn passing_withdraws_what_has_to_move(
  before: Schedule,
  after: Schedule,
  late: StageId,
  real_day: Date,
) {
  require after.only_changes_entries_of(before),
    after.is_pulled_back(before, late),
    after.passed_on(late, real_day)
  require before.stages.get(late)?.status is some(:booked(_))

  claim every id: StageId {
    if before.stages.get(id)?.status is some(:booked(_)) {
      after.is_unbooked(id) == before.has_to_move(id, late, real_day)
    }
  }

  prove every soon: StageId {
    if before.stages.has(soon) and before.comes_too_soon(soon, late, real_day) {
      after.stages.get(soon)?.status == :unbooked
    }
  } by {
    dependent_follows_pass(before, after, late, real_day, soon)
  }

  prove every soon: StageId {
    every id: StageId {
      if before.stages.has(id)
          and before.comes_too_soon(soon, late, real_day)
          and before.depends(id, soon) {
        after.stages.get(id)?.status == :unbooked
      }
    }
  } by {
    if before.comes_too_soon(soon, late, real_day) {
      pulling_back_reaches_every_dependent(before, after, soon)
    }
  }

  prove every id: StageId {
    if is_lost(before, after, id) { before.has_to_move(id, late, real_day) }
  } by {
    lost_booking_had_to_move(before, after, late, real_day, id)
  }
}

spec fn Schedule.passed_on(self, id: StageId, real_day: Date) -> Bool {
  @stages.get(id)?.passed_on == real_day
}

proof fn lost_booking_was_cut_short(before: Schedule, after: Schedule, id: StageId) {
  require after.has_same_dependencies_as(before), after.is_pulled_back(before, cause: none)
  require before.stages.has(id)
  decreases before.position(id)

  claim if is_lost(before, after, id) {
    before.has_to_move_for(id, after.links, after.crew.calendar)
  }

  prove every needed: StageId {
    if before.links.has(id, needed) and is_lost(before, after, needed) {
      before.has_to_move_for(id, after.links, after.crew.calendar)
    }
  } by {
    lost_booking_was_cut_short(before, after, needed)
  }

  prove if is_lost(before, after, id) {
    before.is_cut_short(id, after.links, after.crew.calendar) or any needed: StageId {
      before.links.has(id, needed) and is_lost(before, after, needed)
    }
  }
}

pub proof fn changing_withdraws_what_has_to_move(before: Schedule, after: Schedule) {
  require after.has_same_dependencies_as(before), after.is_pulled_back(before, cause: none)

  claim every id: StageId {
    if before.stages.get(id)?.status is some(:booked(_)) {
      after.is_unbooked(id) == before.has_to_move_for(id, after.links, after.crew.calendar)
    }
  }

  prove every soon: StageId {
    if before.is_cut_short(soon, after.links, after.crew.calendar) {
      after.stages.get(soon)?.status == :unbooked
    }
  }

  prove every soon: StageId {
    every id: StageId {
      if before.stages.has(id)
          and before.is_cut_short(soon, after.links, after.crew.calendar)
          and before.depends(id, soon) {
        after.stages.get(id)?.status == :unbooked
      }
    }
  } by {
    if before.is_cut_short(soon, after.links, after.crew.calendar) {
      pulling_back_reaches_every_dependent(before, after, soon)
    }
  }

  prove every id: StageId {
    if is_lost(before, after, id) { before.has_to_move_for(id, after.links, after.crew.calendar) }
  } by {
    lost_booking_was_cut_short(before, after, id)
  }
}

// Returns the schedule's id for the stage that has this id in `kept`.
spec fn Schedule.origin(self, kept: NamedIdMap<Text, Entry>, id: StageId) -> StageId? {
  if kept.has(id) { @stages.find(kept.name_of(id)) } else { none }
}

// Returns a stage's wait after one that it depends on, directly or through just `dropped`.
spec fn Schedule.wait_through(self, id: StageId, needed: StageId, dropped: StageId) -> WaitLength? {
  if @links.has(id, needed) { return @links.at(id, needed) }
  if @links.has(id, dropped) and @links.has(dropped, needed) { WaitLength {} } else { none }
}

spec fn Schedule.wait_among(
  self,
  kept: NamedIdMap<Text, Entry>,
  dropped: StageId,
  id: StageId,
  needed: StageId,
) -> WaitLength? {
  @wait_through(try @origin(kept, id), try @origin(kept, needed), dropped)
}

spec fn Schedule.position_without(self, position: Int, dropped: StageId) -> Int {
  if @stages.has(dropped) and @stages.by_id.position_of(dropped) < position {
    position - 1
  } else {
    position
  }
}

// Whether `kept` has just the stages before position `end`, apart from `dropped`, in their order.
spec fn Schedule.has_copied(
  self,
  kept: NamedIdMap<Text, Entry>,
  dropped: StageId,
  end: Int,
) -> Bool {
  every name: Text {
    if @stages.find(name) is some(was) and was != dropped and @stages.by_id.position_of(was) < end {
      kept.find(name) is some(id)
        and kept.get(id) == @stages.get(was)
        and kept.by_id.position_of(id) == @position_without(@stages.by_id.position_of(was), dropped)
    } else {
      kept.find(name) is none
    }
  }
}

// Whether `after` is `before` with one more stage, which comes last.
spec fn ends_with(
  after: NamedIdMap<Text, Entry>,
  before: NamedIdMap<Text, Entry>,
  name: Str,
  entry: Entry,
) -> Bool {
  after.by_id.size() == before.by_id.size() + 1
    and after.find(name) is some(last)
    and after.get(last) == entry
    and after.by_id.position_of(last) == before.by_id.size()
    and (every other: Text { other == name or after.find(other) == before.find(other) })
    and every id: StageId {
      if before.has(id) {
        after.get(id) == before.get(id)
          and after.by_id.position_of(id) == before.by_id.position_of(id)
      }
    }
}

proof fn next_is_copied(
  before: Schedule,
  start: NamedIdMap<Text, Entry>,
  kept: NamedIdMap<Text, Entry>,
  dropped: StageId,
  position: Size,
) {
  require position < before.stages.by_id.size(), before.stages.has(dropped)
  require before.has_copied(start, dropped, position)
  require start.by_id.size() == before.position_without(position, dropped)

  spec id = before.stages.by_id.id_at(position)

  require if id == dropped {
    identical(kept, start)
  } else {
    ends_with(kept, start, before.stages.name_of(id), before.stages.at(id))
  }

  claim kept.by_id.size() == before.position_without(position + 1, dropped)
  claim before.has_copied(kept, dropped, position + 1)
}

proof fn copy_has_one_id(before: Schedule, kept: NamedIdMap<Text, Entry>, was: StageId) {
  require before.stages.has(was)

  claim every id: StageId {
    (before.origin(kept, id) == was) == (kept.find(before.stages.name_of(was)) == id)
  }
}

spec fn Schedule.has_copied_links(
  self,
  kept: NamedIdMap<Text, Entry>,
  links: Links,
  dropped: StageId,
) -> Bool {
  every id: StageId {
    every needed: StageId {
      links.get(id, needed) == @wait_among(kept, dropped, id, needed)
    }
  }
}

// Whether `kept` and `links` are the schedule's stages and links, less `dropped`.
spec fn Schedule.is_copied_as(
  self,
  kept: NamedIdMap<Text, Entry>,
  links: Links,
  dropped: StageId,
) -> Bool {
  @stages.has(dropped)
    and @has_copied(kept, dropped, @stages.by_id.size())
    and @has_copied_links(kept, links, dropped)
}

proof fn copy_has_origin(
  before: Schedule,
  kept: NamedIdMap<Text, Entry>,
  dropped: StageId,
  id: StageId,
) {
  require before.has_copied(kept, dropped, before.stages.by_id.size())

  claim if kept.has(id) {
    before.origin(kept, id) is some(was)
      and was != dropped
      and before.stages.has(was)
      and kept.at(id) == before.stages.at(was)
      and kept.by_id.position_of(id)
        == before.position_without(before.stages.by_id.position_of(was), dropped)
  }
}

proof fn copied_link_keeps_rules(
  before: Schedule,
  kept: NamedIdMap<Text, Entry>,
  links: Links,
  dropped: StageId,
  id: StageId,
  needed: StageId,
) {
  require before.is_copied_as(kept, links, dropped)

  claim if links.has(id, needed) { link_keeps_rules(kept, links, before.crew, id, needed) }

  if not links.has(id, needed) { return }
  copy_has_origin(before, kept, dropped, id)
  copy_has_origin(before, kept, dropped, needed)  // Both ends of the link are copies.
  prove links.get(id, needed) == before.wait_among(kept, dropped, id, needed)
  was = before.origin(kept, id) else return
  was_needed = before.origin(kept, needed) else return

  // The link that this one was copied from kept the rules, or else the two that it stands for did.
  if before.links.has(was, was_needed) {
    prove link_keeps_rules(before.stages, before.links, before.crew, was, was_needed)
  } else {
    prove link_keeps_rules(before.stages, before.links, before.crew, was, dropped)
    prove link_keeps_rules(before.stages, before.links, before.crew, dropped, was_needed)
  }
}

// What the claims below Schedule ask of one link.
spec fn link_keeps_rules(
  stages: NamedIdMap<Text, Entry>,
  links: Links,
  crew: Crew,
  id: StageId,
  needed: StageId,
) -> Bool {
  links.has(id, needed)
    and stages.get(id) is some(entry)
    and stages.get(needed) is some(earlier)
    and stages.by_id.position_of(needed) < stages.by_id.position_of(id)
    and (if entry.visit() is some(visit) { earlier.comes_before(visit.day) })
    and (if entry.first_booking() is some(visit) {
      earlier.leaves(links.at(id, needed), crew.calendar, visit.day)
    })
    and (if entry.has_result() { earlier.status is :passed(_) })
    and every failure in entry.failures { earlier.comes_before(failure.visit.day) }
}

proof fn copy_keeps_rules(
  before: Schedule,
  kept: NamedIdMap<Text, Entry>,
  links: Links,
  dropped: StageId,
) {
  require before.is_copied_as(kept, links, dropped)

  claim every id: StageId {
    every needed: StageId {
      if links.has(id, needed) { link_keeps_rules(kept, links, before.crew, id, needed) }
    }
  } by {
    copied_link_keeps_rules(before, kept, links, dropped, id, needed)
  }
}

proof fn copy_is_without(before: Schedule, after: Schedule, dropped: StageId) {
  require before.is_copied_as(after.stages, after.links, dropped),
    identical(after.crew, before.crew)

  claim after.is_without(before, before.stages.name_of(dropped))

  prove every stage: Text {
    (after.stages.find(stage) is none)
      == (stage == before.stages.name_of(dropped) or before.stages.find(stage) is none)
  }

  prove every stage: Text {
    if after.stages.find(stage) is some(id) {
      before.origin(after.stages, id) == before.stages.find(stage)
    }
  }
}
