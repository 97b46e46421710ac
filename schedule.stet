// A project's stages, the links between them and their bookings. Only this module can change them,
// and every change keeps the rules that are claimed below Schedule.
import idmap { Id, ManyToMany, NamedIdMap }
import time { Date }

import ./crew { Crew, CrewCalendar, WaitLength }
import ./entry { Entry }
import ./refusal { Refusal }
import ./visits { Inspection, Visit }

part schedule/dropping, schedule/pulling_back, schedule/results
part proofs/dropping, proofs/pulling_back

pub type StageId = Id<Entry>
pub type Links = ManyToMany<Entry, Entry, WaitLength>

pub type Schedule {
  pub readonly stages: NamedIdMap<Text, Entry> = NamedIdMap.new(),
  // Links each stage, on the left, to those that it depends on. A link holds the stage's wait.
  pub readonly links: Links = ManyToMany.new(),
  pub readonly crew: Crew,
}
  claim @links.joins(@stages.by_id, @stages.by_id)

  // A stage is stored after all that it depends on, so no stage can depend on itself.
  claim every stage: StageId {
    every needed: StageId {
      if @links.has(stage, needed) {
        @stages.by_id.position_of(needed) < @stages.by_id.position_of(stage)
      }
    }
  }

  // A stage has a visit only if all that it depends on is booked for an earlier day, or really
  // passed on one.
  claim every stage: StageId {
    every needed: StageId {
      if @links.has(stage, needed) and @stages.at(stage).visit() is some(visit) {
        @stages.at(needed).comes_before(visit.day)
      }
    }
  }

  // A stage that has had no result is booked only with its full wait after each of those.
  claim every stage: StageId {
    every needed: StageId {
      if @links.has(stage, needed) and @stages.at(stage).first_booking() is some(visit) {
        @stages.at(needed).leaves(@links.at(stage, needed), @crew.calendar, visit.day)
      }
    }
  }

  // A stage has a result only if all that it depends on has passed.
  claim every stage: StageId {
    every needed: StageId {
      if @links.has(stage, needed) and @stages.at(stage).has_result() {
        @stages.at(needed).status is :passed(_)
      }
    }
  }

  // No two stages have the same inspector in the same slot.
  claim every a: StageId {
    every b: StageId {
      every visit: Visit {
        if holds(@stages, a, visit) and holds(@stages, b, visit) { a == b }
      }
    }
  }

  // A stage's visit is no sooner than its work is ready, and is after the real days of its
  // failures.
  claim every id: StageId {
    if @stages.get(id) is some(entry) and entry.visit() is some(visit) {
      entry.ready <= visit.day and every failure in entry.failures { failure.real_day < visit.day }
    }
  }

  // The inspections that failed were in order too: each came after all that its stage depends on,
  // and after the failures before it.
  claim every stage: StageId {
    every needed: StageId {
      if @links.has(stage, needed) {
        every failure in @stages.at(stage).failures {
          @stages.at(needed).comes_before(failure.visit.day)
        }
      }
    }
  }

  claim every id: StageId {
    if @stages.get(id) is some(entry) {
      every at in 1..entry.failures.size {
        entry.failures[at - 1].real_day < entry.failures[at].visit.day
      }
    }
  }

  claim every id: StageId {
    if @stages.get(id) is some(entry) {
      (entry.passed_on is not none) == (entry.status is :passed(_))
    }
  }

  // No inspection took place before the day that it was booked for.
  claim every id: StageId {
    if @stages.get(id) is some(entry) {
      (if entry.status is :passed(visit) and entry.passed_on is some(day) { visit.day <= day })
        and every failure in entry.failures { failure.visit.day <= failure.real_day }
    }
  }

// Whether a stage has this visit as a booking, a pass or a failure. A late inspection holds the
// slot that was booked, and none on its real day.
spec fn holds(stages: NamedIdMap<Text, Entry>, id: StageId, visit: Visit) -> Bool {
  stages.get(id) is some(entry)
    and (entry.status == :booked(visit)
      or entry.status == :passed(visit)
      or any failure in entry.failures { failure.visit == visit })
}

pub fn Schedule.new(crew: Crew) -> Schedule {
  claim every name: Text { result.stages.find(name) is none }
  claim identical(result.crew, crew)

  Schedule { crew }
}

// Lists the stages, each after all that it depends on.
pub fn Schedule.ids(self) -> List<StageId> { @stages.by_id.ids() }

// Returns where a stage is in `ids`.
pub fn Schedule.position(self, id: StageId) -> Size {
  require @stages.has(id)

  @stages.by_id.position_of(id)
}

pub fn Schedule.unbooked(self) -> List<StageId> {
  claim every id: StageId { result.has(id) == (@stages.get(id)?.status == :unbooked) }
  claim result.all_distinct(id => id)

  @ids().filter(id => @is_unbooked(id))
}

pub fn Schedule.is_unbooked(self, id: StageId) -> Bool {
  @stages.get(id) is some(entry) and entry.status is :unbooked
}

// Returns the stages that this one depends on directly.
pub fn Schedule.needs(self, id: StageId) -> List<StageId> { @links.rights_of(id) }

// Adds a stage, or returns none if its name is taken.
// allow(slow-guard): it goes through the needs anyway
pub fn Schedule.add(edit self, name: Str, ready: Date, needs: [StageId]) -> StageId? {
  require every needed in needs { @stages.has(needed) }

  claim if result is some(id) {
    @stages.find(name) == id
      and every needed: StageId { @links.has(id, needed) == needs.has(needed) }
      and @has_no_waits(id)
  }

  claim every other: Text {
    other == name or @stages.find(other) == (old @stages).find(other)
  }

  claim if result is some(id) {
    @stages.get(id) == Entry { ready } and not (old @stages).has(id)
  }

  claim @only_adds_stages_to(old self)

  id = try @stages.add(name, Entry { ready })
  for needed in needs { _ = @links.add(id, needed, WaitLength {}) }
  id
}

// Returns true if the stage needs a booking, and nothing holds it back from this day.
pub fn Schedule.is_due(self, id: StageId, day: Date) -> Bool {
  claim result == @could_book(id, day)

  @due_from(id) is some(first) and first <= day.day_number()
}

// Returns the number of the first day that the stage could be booked for, which may be past the end
// of the calendar. It's none if the stage needs no booking, or depends on one that does.
pub fn Schedule.due_from(self, id: StageId) -> Int? {
  claim every day: Date {
    (result is some(first) and first <= day.day_number()) == @could_book(id, day)
  }

  entry = try @stages.get(id)
  if entry.status is not :unbooked { return none }

  var first: Int = entry.ready.day_number()
  for done, failure in entry.failures {
    invariant every day: Date {
      (first <= day.day_number())
        == (entry.ready <= day and every it in entry.failures[..done] { it.real_day < day })
    }

    first = max(first, failure.real_day.day_number() + 1)
  }

  spec own_first = first
  needs = @needs(id)
  for done, needed in needs {
    invariant every day: Date {
      (first <= day.day_number())
        == (own_first <= day.day_number() and every it in needs[..done] { @clears(id, it, day) })
    }

    inspected = try @stages.at(needed).inspection_day()
    wait = if entry.has_failed() { WaitLength {} } else { @links.at(id, needed) }
    first = max(first, @crew.first_day_after(wait, inspected))
  }

  first
}

pub fn Schedule.is_taken(self, visit: Visit) -> Bool {
  claim result == @has_used(visit)

  prove every position in 0..@stages.by_id.size() {
    @stages.get(@stages.by_id.id_at(position)) == @stages.by_id.values[position]
  }

  @stages.by_id.values.any(entry => entry.holds(visit))
}

pub fn Schedule.book(edit self, id: StageId, visit: Visit) {
  require @is_due(id, visit.day) and not @is_taken(visit)

  claim @only_adds_bookings_to(old self) and @stages.at(id).status == :booked(visit)
  claim @changes_one_entry(old self, id)

  @stages.at(id).status = :booked(visit)
}

// Whether each stage that was there before is unchanged, and has the same name, links and waits,
// and the crew's calendar is the same.
pub spec fn Schedule.only_adds_stages_to(self, before: Schedule) -> Bool {
  identical(@crew, before.crew)
    and (every name: Text {
      if before.stages.find(name) is some(id) { @stages.find(name) == id }
    })
    and every id: StageId {
      if before.stages.get(id) is some(was) {
        @stages.get(id) == was
          and every needed: StageId { @links.get(id, needed) == before.links.get(id, needed) }
      }
    }
}

// Whether the two have the same stages, with the same names, links and waits, and the same crew's
// calendar.
pub spec fn Schedule.only_changes_entries_of(self, before: Schedule) -> Bool {
  identical(@links, before.links) and identical(@crew, before.crew) and @has_same_names_as(before)
}

// The same, except that the waits and the crew's calendar may differ.
pub spec fn Schedule.has_same_dependencies_as(self, before: Schedule) -> Bool {
  @has_same_names_as(before) and every id: StageId {
    every needed: StageId { @links.has(id, needed) == before.links.has(id, needed) }
  }
}

pub spec fn Schedule.has_same_names_as(self, before: Schedule) -> Bool {
  (every id: StageId { @stages.has(id) == before.stages.has(id) })
    and every name: Text { @stages.find(name) == before.stages.find(name) }
}

pub spec fn Schedule.has_no_waits(self, id: StageId) -> Bool {
  every needed: StageId {
    if @links.has(id, needed) { @links.at(id, needed).days == 0 }
  }
}

// Whether the crew's calendar is as it was, and so is each wait but this one.
pub spec fn Schedule.changes_one_wait(
  self,
  before: Schedule,
  id: StageId,
  needed: StageId,
) -> Bool {
  identical(@crew, before.crew) and every left: StageId {
    every right: StageId {
      (left == id and right == needed) or @links.get(left, right) == before.links.get(left, right)
    }
  }
}

// Whether the two are the same, except that stages that had no booking may now have one.
pub spec fn Schedule.only_adds_bookings_to(self, before: Schedule) -> Bool {
  @only_changes_entries_of(before) and every id: StageId {
    if before.stages.get(id) is some(was) and @stages.get(id) is some(entry) {
      entry == was
        or (was.status is :unbooked
          and entry.status is :booked(_)
          and entry == Entry { ..was, status: entry.status })
    }
  }
}

// The stage's booking, unless it had the same one before.
pub spec fn Schedule.new_booking(self, before: Schedule, id: StageId) -> Visit? {
  :booked(visit) = (try @stages.get(id)).status else return none
  if before.stages.get(id)?.status == :booked(visit) { none } else { visit }
}

// Whether a stage depends on another, directly or through any number of others.
pub spec fn Schedule.depends(self, id: StageId, on: StageId) -> Bool {
  decreases if @stages.has(id) { @position(id) } else { 0 }

  any needed: StageId {
    @links.has(id, needed) and (needed == on or @depends(needed, on))
  }
}

// Whether a stage has no booking, and the rules would let it have one on this day.
pub spec fn Schedule.could_book(self, id: StageId, day: Date) -> Bool {
  @stages.get(id)?.status == :unbooked and @allows(id, day)
}

// Whether the rules would let a stage be inspected on this day, but it has a later day or none.
pub spec fn Schedule.skips_day(self, id: StageId, day: Date) -> Bool {
  @allows(id, day) and match @stages.at(id).status {
    :unbooked => true
    :booked(visit) => day < visit.day
    :passed(_) => false
  }
}

// Whether some stage has this visit as a booking, a pass or a failure.
pub spec fn Schedule.has_used(self, visit: Visit) -> Bool {
  any id: StageId { holds(@stages, id, visit) }
}

// Whether the work is ready on this day, which is after its failures and clear of all that it
// depends on.
spec fn Schedule.allows(self, id: StageId, day: Date) -> Bool {
  @stages.get(id) is some(entry)
    and entry.ready <= day
    and (every failure in entry.failures { failure.real_day < day })
    and every needed: StageId {
      if @links.has(id, needed) { @clears(id, needed, day) }
    }
}

// Whether this day is after a stage's dependency, by its full wait if it has had no result.
spec fn Schedule.clears(self, id: StageId, needed: StageId, day: Date) -> Bool {
  @links.has(id, needed)
    and @comes_before(needed, day)
    and (@stages.at(id).has_result()
      or @stages.at(needed).leaves(@links.at(id, needed), @crew.calendar, day))
}

spec fn Schedule.comes_before(self, id: StageId, day: Date) -> Bool {
  @stages.get(id) is some(entry) and entry.comes_before(day)
}

// Returns what's known of the stage that has this name.
pub spec fn Schedule.entry(self, stage: Str) -> Entry? { @stages.get(try @stages.find(stage)) }

// Whether each stage other than this one is as it was.
pub spec fn Schedule.changes_one_entry(self, before: Schedule, id: StageId) -> Bool {
  every other: StageId {
    other == id or @stages.get(other) == before.stages.get(other)
  }
}

// Returns a stage's wait after another, or none if it doesn't depend directly on that one.
pub spec fn Schedule.wait_after(self, stage: Str, needed: Str) -> WaitLength? {
  @links.get(try @stages.find(stage), try @stages.find(needed))
}
