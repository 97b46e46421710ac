// A project's stages, the links between them and their bookings. Only this module can change them,
// and every change keeps the rules that are claimed below Schedule.
import idmap { Id, ManyToMany, NamedIdMap }
import time { Date }

import ./calendar { Visit }
import ./refusal { Refusal }

pub type Status = unbooked | booked(Visit) | passed(Visit)
pub data Entry { ready: Date, status: Status = :unbooked }
pub type StageId = Id<Entry>

pub type Schedule {
  pub readonly stages: NamedIdMap<Text, Entry> = NamedIdMap.new(),
  // Links each stage, on the left, to those that it depends on.
  pub readonly links: ManyToMany<Entry, Entry, ()> = ManyToMany.new(),
}
  claim @links.joins(@stages.by_id, @stages.by_id)

  // A stage is stored after all that it depends on, so no stage can wait on itself.
  claim every stage: StageId {
    every needed: StageId {
      if @links.has(stage, needed) {
        @stages.by_id.position_of(needed) < @stages.by_id.position_of(stage)
      }
    }
  }

  // A stage has a visit only if all that it depends on has one on an earlier day.
  claim every stage: StageId {
    every needed: StageId {
      if @links.has(stage, needed) and @stages.at(stage).visit() is some(visit) {
        @stages.at(needed).visit() is some(earlier) and earlier.day < visit.day
      }
    }
  }

  // A stage has passed only if all that it depends on has.
  claim every stage: StageId {
    every needed: StageId {
      if @links.has(stage, needed) and @stages.at(stage).status is :passed(_) {
        @stages.at(needed).status is :passed(_)
      }
    }
  }

  // No two stages have the same inspector in the same slot.
  claim every a: StageId {
    every b: StageId {
      if @stages.has(a) and @stages.has(b) and a != b and @stages.at(a).visit() is some(visit) {
        not @stages.at(b).holds(visit)
      }
    }
  }

  // No stage is inspected before its work could be ready.
  claim every id: StageId {
    if @stages.get(id) is some(entry) and entry.visit() is some(visit) { entry.ready <= visit.day }
  }

pub fn Entry.visit(self) -> Visit? {
  match @status {
    :unbooked => none
    :booked(visit) | :passed(visit) => visit
  }
}

pub fn Entry.holds(self, visit: Visit) -> Bool { @visit() == visit }

pub fn Schedule.new() -> Schedule { Schedule {} }

// Lists the stages, each after all that it depends on.
pub fn Schedule.ids(self) -> List<StageId> { @stages.by_id.ids() }

// Returns where a stage is in `ids`.
pub fn Schedule.position(self, id: StageId) -> Size { @stages.by_id.position_of(id) }

pub fn Schedule.unbooked(self) -> List<StageId> {
  @ids().filter(id => @stages.at(id).status is :unbooked)
}

// Returns the stages that this one depends on directly.
pub fn Schedule.needs(self, id: StageId) -> List<StageId> { @links.rights_of(id) }

// Adds a stage, or returns none if its name is taken.
pub fn Schedule.add(edit self, name: Str, ready: Date, needs: [StageId]) -> StageId? {
  proved require every needed in needs { @stages.has(needed) }

  claim if result is some(id) {
    @stages.find(name) == id and needs.all(n => @links.has(id, n))
  }

  id = try @stages.add(name, Entry { ready })
  for needed in needs { _ = @links.add(id, needed, ()) }
  id
}

// Returns true if the stage needs a booking, and nothing holds it back from this day.
pub fn Schedule.is_due(self, id: StageId, day: Date) -> Bool {
  entry = @stages.at(id)
  entry.status is :unbooked
    and entry.ready <= day
    and @needs(id).all(needed => @stages.at(needed).visit() is some(visit) and visit.day < day)
}

pub fn Schedule.is_taken(self, visit: Visit) -> Bool {
  @stages.by_id.values.any(entry => entry.holds(visit))
}

pub fn Schedule.book(edit self, id: StageId, visit: Visit) {
  proved require @stages.has(id) and @is_due(id, visit.day) and not @is_taken(visit)

  @stages.at(id).status = :booked(visit)
}

pub fn Schedule.pass(edit self, id: StageId, day: Date) fails Refusal {
  proved require @stages.has(id)

  @stages.at(id).status = :passed(@inspected_on(id, day))
}

// Returns the visit that a result is for, or says why the stage can't have a result for this day.
fn Schedule.inspected_on(self, id: StageId, day: Date) -> Visit fails Refusal {
  name = @stages.name_of(id)
  visit = match @stages.at(id).status {
    :unbooked => fail :not_booked(name)
    :passed(_) => fail :already_passed(name)
    :booked(booked) => booked
  }

  // Otherwise a result that's sent twice could be taken for the reinspection's.
  if visit.day != day { fail :wrong_day(name, visit.day) }

  for needed in @needs(id) {
    if @stages.at(needed).status is not :passed(_) { fail :on_hold(name, @stages.name_of(needed)) }
  }

  visit
}
