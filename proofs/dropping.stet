// Shows that copying a schedule without one of its stages keeps the rules, and loses nothing else.
part of schedule

// Returns the schedule's id for the stage that has this id in `kept`.
spec fn Schedule.origin(self, kept: NamedIdMap<Text, Entry>, id: StageId) -> StageId? {
  if kept.has(id) { @stages.find(kept.name_of(id)) } else { none }
}

// Returns a stage's wait after one that it depends on, directly or through just `dropped`.
spec fn Schedule.wait_through(self, id: StageId, needed: StageId, dropped: StageId) -> WaitLength? {
  if @links.has(id, needed) { return @links.at(id, needed) }
  if @links.has(id, dropped) and @links.has(dropped, needed) { WaitLength {} } else { none }
}

spec fn Schedule.wait_among(
  self,
  kept: NamedIdMap<Text, Entry>,
  dropped: StageId,
  id: StageId,
  needed: StageId,
) -> WaitLength? {
  @wait_through(try @origin(kept, id), try @origin(kept, needed), dropped)
}

spec fn Schedule.position_without(self, position: Int, dropped: StageId) -> Int {
  if @stages.has(dropped) and @stages.by_id.position_of(dropped) < position {
    position - 1
  } else {
    position
  }
}

// Whether `kept` has just the stages before position `end`, apart from `dropped`, in their order.
spec fn Schedule.has_copied(
  self,
  kept: NamedIdMap<Text, Entry>,
  dropped: StageId,
  end: Int,
) -> Bool {
  every name: Text {
    if @stages.find(name) is some(was) and was != dropped and @stages.by_id.position_of(was) < end {
      kept.find(name) is some(id)
        and kept.get(id) == @stages.get(was)
        and kept.by_id.position_of(id) == @position_without(@stages.by_id.position_of(was), dropped)
    } else {
      kept.find(name) is none
    }
  }
}

// Whether `after` is `before` with one more stage, which comes last.
spec fn ends_with(
  after: NamedIdMap<Text, Entry>,
  before: NamedIdMap<Text, Entry>,
  name: Str,
  entry: Entry,
) -> Bool {
  after.by_id.size() == before.by_id.size() + 1
    and after.find(name) is some(last)
    and after.get(last) == entry
    and after.by_id.position_of(last) == before.by_id.size()
    and (every other: Text { other == name or after.find(other) == before.find(other) })
    and every id: StageId {
      if before.has(id) {
        after.get(id) == before.get(id)
          and after.by_id.position_of(id) == before.by_id.position_of(id)
      }
    }
}

proof fn next_is_copied(
  before: Schedule,
  start: NamedIdMap<Text, Entry>,
  kept: NamedIdMap<Text, Entry>,
  dropped: StageId,
  position: Size,
) {
  require position < before.stages.by_id.size(), before.stages.has(dropped)
  require before.has_copied(start, dropped, position)
  require start.by_id.size() == before.position_without(position, dropped)

  spec id = before.stages.by_id.id_at(position)

  require if id == dropped {
    identical(kept, start)
  } else {
    ends_with(kept, start, before.stages.name_of(id), before.stages.at(id))
  }

  claim kept.by_id.size() == before.position_without(position + 1, dropped)
  claim before.has_copied(kept, dropped, position + 1)
}

proof fn copy_has_one_id(before: Schedule, kept: NamedIdMap<Text, Entry>, was: StageId) {
  require before.stages.has(was)

  claim every id: StageId {
    (before.origin(kept, id) == was) == (kept.find(before.stages.name_of(was)) == id)
  }
}

spec fn Schedule.has_copied_links(
  self,
  kept: NamedIdMap<Text, Entry>,
  links: Links,
  dropped: StageId,
) -> Bool {
  every id: StageId {
    every needed: StageId {
      links.get(id, needed) == @wait_among(kept, dropped, id, needed)
    }
  }
}

// Whether `kept` and `links` are the schedule's stages and links, less `dropped`.
spec fn Schedule.is_copied_as(
  self,
  kept: NamedIdMap<Text, Entry>,
  links: Links,
  dropped: StageId,
) -> Bool {
  @stages.has(dropped)
    and @has_copied(kept, dropped, @stages.by_id.size())
    and @has_copied_links(kept, links, dropped)
}

proof fn copy_has_origin(
  before: Schedule,
  kept: NamedIdMap<Text, Entry>,
  dropped: StageId,
  id: StageId,
) {
  require before.has_copied(kept, dropped, before.stages.by_id.size())

  claim if kept.has(id) {
    before.origin(kept, id) is some(was)
      and was != dropped
      and before.stages.has(was)
      and kept.at(id) == before.stages.at(was)
      and kept.by_id.position_of(id)
        == before.position_without(before.stages.by_id.position_of(was), dropped)
  }
}

proof fn copied_link_keeps_rules(
  before: Schedule,
  kept: NamedIdMap<Text, Entry>,
  links: Links,
  dropped: StageId,
  id: StageId,
  needed: StageId,
) {
  require before.is_copied_as(kept, links, dropped)

  claim if links.has(id, needed) { link_keeps_rules(kept, links, before.crew, id, needed) }

  if not links.has(id, needed) { return }
  copy_has_origin(before, kept, dropped, id)
  copy_has_origin(before, kept, dropped, needed)  // Both ends of the link are copies.
  prove links.get(id, needed) == before.wait_among(kept, dropped, id, needed)
  was = before.origin(kept, id) else return
  was_needed = before.origin(kept, needed) else return

  // The link that this one was copied from kept the rules, or else the two that it stands for did.
  if before.links.has(was, was_needed) {
    prove link_keeps_rules(before.stages, before.links, before.crew, was, was_needed)
  } else {
    prove link_keeps_rules(before.stages, before.links, before.crew, was, dropped)
    prove link_keeps_rules(before.stages, before.links, before.crew, dropped, was_needed)
  }
}

// What the claims below Schedule ask of one link.
spec fn link_keeps_rules(
  stages: NamedIdMap<Text, Entry>,
  links: Links,
  crew: Crew,
  id: StageId,
  needed: StageId,
) -> Bool {
  links.has(id, needed)
    and stages.get(id) is some(entry)
    and stages.get(needed) is some(earlier)
    and stages.by_id.position_of(needed) < stages.by_id.position_of(id)
    and (if entry.visit() is some(visit) { earlier.comes_before(visit.day) })
    and (if entry.first_booking() is some(visit) {
      earlier.leaves(links.at(id, needed), crew.calendar, visit.day)
    })
    and (if entry.has_result() { earlier.status is :passed(_) })
    and every failure in entry.failures { earlier.comes_before(failure.visit.day) }
}

proof fn copy_keeps_rules(
  before: Schedule,
  kept: NamedIdMap<Text, Entry>,
  links: Links,
  dropped: StageId,
) {
  require before.is_copied_as(kept, links, dropped)

  claim every id: StageId {
    every needed: StageId {
      if links.has(id, needed) { link_keeps_rules(kept, links, before.crew, id, needed) }
    }
  } by {
    copied_link_keeps_rules(before, kept, links, dropped, id, needed)
  }
}

proof fn copy_is_without(before: Schedule, after: Schedule, dropped: StageId) {
  require before.is_copied_as(after.stages, after.links, dropped),
    identical(after.crew, before.crew)

  claim after.is_without(before, before.stages.name_of(dropped))

  prove every stage: Text {
    (after.stages.find(stage) is none)
      == (stage == before.stages.name_of(dropped) or before.stages.find(stage) is none)
  }

  prove every stage: Text {
    if after.stages.find(stage) is some(id) {
      before.origin(after.stages, id) == before.stages.find(stage)
    }
  }
}
