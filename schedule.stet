// A project's stages, the links between them and their bookings. Only this module can change them,
// and every change keeps the rules that are claimed below Schedule.
import idmap { Id, ManyToMany, NamedIdMap }
import time { Date }

import ./crew { Crew, CrewCalendar, WaitLength }
import ./entry { Entry }
import ./refusal { Refusal, max_days_late }
import ./visits { Inspection, Visit }

part schedule/booking
part schedule/comparing
part schedule/dropping
part schedule/pulling_back
part schedule/results
part proofs/dropping, proofs/pulling_back

pub type StageId = Id<Entry>
pub type Links = ManyToMany<Entry, Entry, WaitLength>

pub type Schedule {
  pub readonly stages: NamedIdMap<Text, Entry> = NamedIdMap.new(),
  // Links each stage, on the left, to those that it depends on. A link holds the stage's wait.
  pub readonly links: Links = ManyToMany.new(),
  pub readonly crew: Crew,
}
  claim @links.joins(@stages.by_id, @stages.by_id)

  // A stage is stored after all that it depends on, so no stage can depend on itself.
  claim every stage: StageId {
    every needed: StageId {
      if @links.has(stage, needed) {
        @stages.by_id.position_of(needed) < @stages.by_id.position_of(stage)
      }
    }
  }

  // A stage has a visit only if all that it depends on is booked for an earlier day, or really
  // passed on one.
  claim every stage: StageId {
    every needed: StageId {
      if @links.has(stage, needed) and @stages.at(stage).visit() is some(visit) {
        @stages.at(needed).comes_before(visit.day)
      }
    }
  }

  // A stage that has had no result is booked only with its full wait after each of those.
  claim every stage: StageId {
    every needed: StageId {
      if @links.has(stage, needed) and @stages.at(stage).first_booking() is some(visit) {
        @stages.at(needed).leaves(@links.at(stage, needed), @crew.calendar, visit.day)
      }
    }
  }

  // A stage has a result only if all that it depends on has passed.
  claim every stage: StageId {
    every needed: StageId {
      if @links.has(stage, needed) and @stages.at(stage).has_result() {
        @stages.at(needed).status is :passed(_)
      }
    }
  }

  // No two stages have the same inspector in the same slot.
  claim every a: StageId {
    every b: StageId {
      every visit: Visit {
        if holds(@stages, a, visit) and holds(@stages, b, visit) { a == b }
      }
    }
  }

  // A stage's visit is no sooner than its work is ready, and is after the real days of its
  // failures.
  claim every id: StageId {
    if @stages.get(id) is some(entry) and entry.visit() is some(visit) {
      entry.ready <= visit.day and every failure in entry.failures { failure.real_day < visit.day }
    }
  }

  // The inspections that failed were in order too: each came after all that its stage depends on,
  // and after the failures before it.
  claim every stage: StageId {
    every needed: StageId {
      if @links.has(stage, needed) {
        every failure in @stages.at(stage).failures {
          @stages.at(needed).comes_before(failure.visit.day)
        }
      }
    }
  }

  claim every id: StageId {
    if @stages.get(id) is some(entry) {
      every at in 1..entry.failures.size {
        entry.failures[at - 1].real_day < entry.failures[at].visit.day
      }
    }
  }

  claim every id: StageId {
    if @stages.get(id) is some(entry) {
      (entry.passed_on is not none) == (entry.status is :passed(_))
    }
  }

  // No inspection took place before the day that it was booked for.
  claim every id: StageId {
    if @stages.get(id) is some(entry) {
      (if entry.status is :passed(visit) and entry.passed_on is some(day) { visit.day <= day })
        and every failure in entry.failures { failure.visit.day <= failure.real_day }
    }
  }

// Whether a stage has this visit as a booking, a pass or a failure. A late inspection holds the
// slot that was booked, and none on its real day.
spec fn holds(stages: NamedIdMap<Text, Entry>, id: StageId, visit: Visit) -> Bool {
  stages.get(id) is some(entry)
    and (entry.status == :booked(visit)
      or entry.status == :passed(visit)
      or any failure in entry.failures { failure.visit == visit })
}

pub fn Schedule.new(crew: Crew) -> Schedule {
  claim every name: Text { result.stages.find(name) is none }
  claim identical(result.crew, crew)

  Schedule { crew }
}

// Lists the stages, each after all that it depends on.
pub fn Schedule.ids(self) -> List<StageId> { @stages.by_id.ids() }

// Returns where a stage is in `ids`.
pub fn Schedule.position(self, id: StageId) -> Size {
  require @stages.has(id)

  @stages.by_id.position_of(id)
}

pub fn Schedule.unbooked(self) -> List<StageId> {
  claim every id: StageId { result.has(id) == (@stages.get(id)?.status == :unbooked) }
  claim result.all_distinct(id => id)

  @ids().filter(id => @is_unbooked(id))
}

pub fn Schedule.is_unbooked(self, id: StageId) -> Bool {
  @stages.get(id) is some(entry) and entry.status is :unbooked
}

// Returns the stages that this one depends on directly.
pub fn Schedule.needs(self, id: StageId) -> List<StageId> { @links.rights_of(id) }

// Adds a stage, or returns none if its name is taken.
// allow(slow-guard): it goes through the needs anyway
pub fn Schedule.add(edit self, name: Str, ready: Date, needs: [StageId]) -> StageId? {
  require every needed in needs { @stages.has(needed) }

  claim if result is some(id) {
    @stages.find(name) == id
      and every needed: StageId { @links.has(id, needed) == needs.has(needed) }
      and @has_no_waits(id)
  }

  claim every other: Text {
    other == name or @stages.find(other) == (old @stages).find(other)
  }

  claim if result is some(id) {
    @stages.get(id) == Entry { ready } and not (old @stages).has(id)
  }

  claim @only_adds_stages_to(old self)

  id = try @stages.add(name, Entry { ready })
  for needed in needs { _ = @links.add(id, needed, WaitLength {}) }
  id
}

pub spec fn Schedule.has_no_waits(self, id: StageId) -> Bool {
  every needed: StageId {
    if @links.has(id, needed) { @links.at(id, needed).days == 0 }
  }
}

// Whether a stage depends on another, directly or through any number of others.
pub spec fn Schedule.depends(self, id: StageId, on: StageId) -> Bool {
  decreases if @stages.has(id) { @position(id) } else { 0 }

  any needed: StageId {
    @links.has(id, needed) and (needed == on or @depends(needed, on))
  }
}

// Returns what's known of the stage that has this name.
pub spec fn Schedule.entry(self, stage: Str) -> Entry? { @stages.get(try @stages.find(stage)) }

// Returns a stage's wait after another, or none if it doesn't depend directly on that one.
pub spec fn Schedule.wait_after(self, stage: Str, needed: Str) -> WaitLength? {
  @links.get(try @stages.find(stage), try @stages.find(needed))
}
