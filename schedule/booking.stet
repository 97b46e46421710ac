// Says which days and slots a stage may have, and books one. The sequencer chooses among them.
part of schedule

pub fn Schedule.book(edit self, id: StageId, visit: Visit) {
  require @is_due(id, visit.day) and not @is_taken(visit)

  claim @only_adds_bookings_to(old self) and @stages.at(id).status == :booked(visit)
  claim @changes_one_entry(old self, id)

  @stages.at(id).status = :booked(visit)
}

// Returns true if the stage needs a booking, and nothing holds it back from this day.
pub fn Schedule.is_due(self, id: StageId, day: Date) -> Bool {
  claim result == @could_book(id, day)

  @due_from(id) is some(first) and first <= day.day_number()
}

// Returns the number of the first day that the stage could be booked for, which may be past the end
// of the calendar. It's none if the stage needs no booking, or depends on one that does.
pub fn Schedule.due_from(self, id: StageId) -> Int? {
  claim every day: Date {
    (result is some(first) and first <= day.day_number()) == @could_book(id, day)
  }

  entry = try @stages.get(id)
  if entry.status is not :unbooked { return none }

  var first: Int = entry.ready.day_number()
  for done, failure in entry.failures {
    invariant every day: Date {
      (first <= day.day_number())
        == (entry.ready <= day and every it in entry.failures[..done] { it.real_day < day })
    }

    first = max(first, failure.real_day.day_number() + 1)
  }

  spec own_first = first
  needs = @needs(id)
  for done, needed in needs {
    invariant every day: Date {
      (first <= day.day_number())
        == (own_first <= day.day_number() and every it in needs[..done] { @clears(id, it, day) })
    }

    inspected = try @stages.at(needed).inspection_day()
    wait = if entry.has_failed() { WaitLength {} } else { @links.at(id, needed) }
    first = max(first, @crew.first_day_after(wait, inspected))
  }

  first
}

pub fn Schedule.is_taken(self, visit: Visit) -> Bool {
  claim result == @has_used(visit)

  prove every position in 0..@stages.by_id.size() {
    @stages.get(@stages.by_id.id_at(position)) == @stages.by_id.values[position]
  }

  @stages.by_id.values.any(entry => entry.holds(visit))
}

// Whether a stage has no booking, and the rules would let it have one on this day.
pub spec fn Schedule.could_book(self, id: StageId, day: Date) -> Bool {
  @stages.get(id)?.status == :unbooked and @allows(id, day)
}

// Whether the rules would let a stage be inspected on this day, but it has a later day or none.
pub spec fn Schedule.skips_day(self, id: StageId, day: Date) -> Bool {
  @allows(id, day) and match @stages.at(id).status {
    :unbooked => true
    :booked(visit) => day < visit.day
    :passed(_) => false
  }
}

// Whether some stage has this visit as a booking, a pass or a failure.
pub spec fn Schedule.has_used(self, visit: Visit) -> Bool {
  any id: StageId { holds(@stages, id, visit) }
}

// Whether the work is ready on this day, which is after its failures and clear of all that it
// depends on.
spec fn Schedule.allows(self, id: StageId, day: Date) -> Bool {
  @stages.get(id) is some(entry)
    and entry.ready <= day
    and (every failure in entry.failures { failure.real_day < day })
    and every needed: StageId {
      if @links.has(id, needed) { @clears(id, needed, day) }
    }
}

// Whether this day is after a stage's dependency, by its full wait if it has had no result.
spec fn Schedule.clears(self, id: StageId, needed: StageId, day: Date) -> Bool {
  @links.has(id, needed)
    and @comes_before(needed, day)
    and (@stages.at(id).has_result()
      or @stages.at(needed).leaves(@links.at(id, needed), @crew.calendar, day))
}

spec fn Schedule.comes_before(self, id: StageId, day: Date) -> Bool {
  @stages.get(id) is some(entry) and entry.comes_before(day)
}
