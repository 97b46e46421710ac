// Withdraws the bookings that a change rules out, and all that depends on them.
part of schedule

// Withdraws the bookings of a stage and of all that depends on it, and sets when the stage is
// ready.
pub fn Schedule.pull_back(edit self, id: StageId, ready: Date) {
  require @stages.has(id) and @stages.at(id).status is not :passed(_)

  claim @only_changes_entries_of(old self)
  claim @stages.at(id) == Entry { ..(old @stages).at(id), status: :unbooked, ready }
  claim @is_pulled_back(old self, id)

  @withdraw([id])
  @stages.at(id).ready = ready
}

// Replaces a stage's wait after one that it depends on. If its booking then comes too soon, that's
// withdrawn, with all that depends on it.
pub fn Schedule.set_wait(edit self, id: StageId, needed: StageId, wait: WaitLength) {
  require @links.has(id, needed)

  claim @has_same_dependencies_as(old self) and @is_pulled_back(old self, cause: none)
  claim @changes_one_wait(old self, id, needed) and @links.at(id, needed) == wait
  claim identical(@stages, old @stages) or (@is_unbooked(id) and not (old self).is_unbooked(id))

  inspected = @stages.at(needed).inspection_day()
  if @stages.at(id).would_come_too_soon(wait, inspected, @crew) { @withdraw([id]) }
  @links.at(id, needed) = wait
}

// Replaces the crew's calendar, and withdraws the bookings that then come too soon, with all that
// depends on them.
pub fn Schedule.set_crew(edit self, crew: Crew) {
  claim @has_same_dependencies_as(old self) and @is_pulled_back(old self, cause: none)
  claim identical(@links, old @links) and identical(@crew, crew)

  @withdraw(@too_soon_for(crew))
  @crew = crew
}

// Lists the stages that would come too soon if this one were inspected on this day.
fn Schedule.too_soon_after(self, id: StageId, day: Date) -> List<StageId> {
  claim every next: StageId {
    result.has(next)
      == (@links.has(next, id)
        and @stages.at(next).first_booking() is some(visit)
        and not @crew.calendar.leaves(@links.at(next, id), day, visit.day))
  }

  @links.lefts_of(id).filter(next => {
    @stages.at(next).would_come_too_soon(@links.at(next, id), day, @crew)
  })
}

// Lists the stages that would come too soon with this crew.
fn Schedule.too_soon_for(self, crew: Crew) -> List<StageId> {
  claim every id: StageId { result.has(id) == @comes_too_soon(id, self, crew.calendar) }

  @ids().filter(id => @is_too_soon_for(id, crew))
}

fn Schedule.is_too_soon_for(self, id: StageId, crew: Crew) -> Bool {
  claim result == @comes_too_soon(id, self, crew.calendar)

  @needs(id).any(needed => {
    inspected = @stages.at(needed).inspection_day()
    @stages.at(id).would_come_too_soon(@links.at(id, needed), inspected, crew)
  })
}

// Withdraws the bookings of these stages, and of all that depends on them.
// allow(slow-guard): it goes through the causes anyway
fn Schedule.withdraw(edit self, causes: [StageId]) {
  require every id in causes { @stages.has(id) and @stages.at(id).status is not :passed(_) }

  claim @only_changes_entries_of(old self)
  claim every id: StageId {
    if (old @stages).get(id) is some(was) {
      loses = was.status is :booked(_) and (causes.has(id) or is_blocked(@stages, @links, id))
      @stages.get(id) == if loses { Entry { ..was, status: :unbooked } } else { was }
    }
  }

  for done, id in causes {
    invariant every other: StageId {
      if @stages.has(other) {
        was = (old @stages).at(other)
        @stages.at(other)
          == if causes[..done].has(other) { Entry { ..was, status: :unbooked } } else { was }
      }
    }

    @stages.at(id).status = :unbooked
  }

  // One pass is enough, since a stage is stored after all that it depends on.
  for position in 0..@stages.by_id.size() {
    invariant every other: StageId {
      if @stages.has(other) {
        was = (old @stages).at(other)
        loses = causes.has(other)
          or (@stages.by_id.position_of(other) < position and is_blocked(@stages, @links, other))
        @stages.at(other) == if loses { Entry { ..was, status: :unbooked } } else { was }
      }
    }

    invariant every other: StageId {
      if @stages.has(other) and (old @stages).at(other).status is :passed(_) {
        @stages.at(other) == (old @stages).at(other)
      }
    }

    stage = @stages.by_id.id_at(position)
    if @links.rights_of(stage).any(needed => @stages.at(needed).status is :unbooked) {
      @stages.at(stage).status = :unbooked
    }
  }
}

// Whether a stage depends on one that has no booking.
spec fn is_blocked(stages: NamedIdMap<Text, Entry>, links: Links, id: StageId) -> Bool {
  any needed: StageId {
    links.has(id, needed) and stages.get(needed) is some(entry) and entry.status is :unbooked
  }
}

// Whether the stages other than `cause` are as they were, except that a booking is gone if it
// depends on a stage that no longer comes long enough before it.
pub spec fn Schedule.is_pulled_back(self, before: Schedule, cause: StageId?) -> Bool {
  every id: StageId {
    if before.stages.get(id) is some(was) and id != cause {
      loses = was.status is :booked(visit) and any needed: StageId {
        @links.has(id, needed) and not @clears(id, needed, visit.day)
      }

      @stages.get(id) == if loses { Entry { ..was, status: :unbooked } } else { was }
    }
  }
}

// Whether each booking and pass is as it was, apart from the bookings of `cause` and its
// dependents.
pub spec fn Schedule.spares_the_rest(self, before: Schedule, cause: StageId) -> Bool {
  every id: StageId {
    if before.stages.get(id) is some(was) {
      is_affected = id == cause or before.depends(id, cause)
      if was.status is :passed(_) or (was.status is :booked(_) and not is_affected) {
        @stages.get(id) == was
      }
    }
  }
}

// Whether a stage that has had no result is booked on or before the day of a direct dependency, or
// with less than its wait after it. That goes by this calendar, and by the waits and passes of
// `after`.
pub spec fn Schedule.comes_too_soon(
  self,
  id: StageId,
  after: Schedule,
  crew_calendar: CrewCalendar,
) -> Bool {
  @stages.get(id) is some(entry) and entry.first_booking() is some(visit) and any needed: StageId {
    after.links.has(id, needed)
      and @entry_once_passed(needed, after) is some(earlier)
      and not earlier.leaves(after.links.at(id, needed), crew_calendar, visit.day)
  }
}

// Returns a stage's entry in `after` if it has passed there, and otherwise its entry here.
spec fn Schedule.entry_once_passed(self, id: StageId, after: Schedule) -> Entry? {
  if after.stages.get(id)?.status is some(:passed(_)) {
    after.stages.get(id)
  } else {
    @stages.get(id)
  }
}

// Whether the change that led to `after` makes a stage come too soon, or one that it depends on.
pub spec fn Schedule.has_to_move(self, id: StageId, after: Schedule) -> Bool {
  any soon: StageId {
    @comes_too_soon(soon, after, after.crew.calendar) and (id == soon or @depends(id, soon))
  }
}
