// The terms in which a claim says what a change to a schedule leaves alone.
part of schedule

// Whether the two have the same ids, with the same names. All else may differ.
pub spec fn Schedule.has_same_names_as(self, before: Schedule) -> Bool {
  (every id: StageId { @stages.has(id) == before.stages.has(id) })
    and every name: Text { @stages.find(name) == before.stages.find(name) }
}

// Whether they have the same dependencies too. Entries, waits and the crew's calendar may differ.
pub spec fn Schedule.has_same_dependencies_as(self, before: Schedule) -> Bool {
  @has_same_names_as(before) and every id: StageId {
    every needed: StageId { @links.has(id, needed) == before.links.has(id, needed) }
  }
}

// Whether all that differs is in the stages' entries: their ready days, bookings and results.
pub spec fn Schedule.only_changes_entries_of(self, before: Schedule) -> Bool {
  identical(@links, before.links) and identical(@crew, before.crew) and @has_same_names_as(before)
}

// Whether the two are the same, except that stages that had no booking may now have one.
pub spec fn Schedule.only_adds_bookings_to(self, before: Schedule) -> Bool {
  @only_changes_entries_of(before) and every id: StageId {
    if before.stages.get(id) is some(was) and @stages.get(id) is some(entry) {
      entry == was
        or (was.status is :unbooked
          and entry.status is :booked(_)
          and entry == Entry { ..was, status: entry.status })
    }
  }
}

// Whether each stage that was there before is unchanged, and has the same name, links and waits,
// and the crew's calendar is the same.
pub spec fn Schedule.only_adds_stages_to(self, before: Schedule) -> Bool {
  identical(@crew, before.crew)
    and (every name: Text {
      if before.stages.find(name) is some(id) { @stages.find(name) == id }
    })
    and every id: StageId {
      if before.stages.get(id) is some(was) {
        @stages.get(id) == was
          and every needed: StageId { @links.get(id, needed) == before.links.get(id, needed) }
      }
    }
}

// Whether each stage other than this one is as it was.
pub spec fn Schedule.changes_one_entry(self, before: Schedule, id: StageId) -> Bool {
  every other: StageId {
    other == id or @stages.get(other) == before.stages.get(other)
  }
}

// Whether the crew's calendar is as it was, and so is each wait but this one.
pub spec fn Schedule.changes_one_wait(
  self,
  before: Schedule,
  id: StageId,
  needed: StageId,
) -> Bool {
  identical(@crew, before.crew) and every left: StageId {
    every right: StageId {
      (left == id and right == needed) or @links.get(left, right) == before.links.get(left, right)
    }
  }
}

// The stage's booking, unless it had the same one before.
pub spec fn Schedule.new_booking(self, before: Schedule, id: StageId) -> Visit? {
  :booked(visit) = (try @stages.get(id)).status else return none
  if before.stages.get(id)?.status == :booked(visit) { none } else { visit }
}
