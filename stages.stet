// Checks the caller's list of stages, and adds it to a schedule.
import time { Date }

import ./crew { DayKind, WaitLength, WaitDays }
import ./entry { Entry }
import ./order
import ./refusal { Refusal }
import ./schedule { Schedule, StageId }

pub data Stage {
  name: Text,
  // The earliest day on which the work could be inspected.
  ready: Date,
  // The names of the stages whose inspections have to pass first.
  depends_on: List<Text> = [],
  // The time that the work takes. There may be one wait for each of `depends_on`.
  waits: List<Wait> = [],
}

// This many days of this kind have to lie between the inspection of the stage called `after` and
// this stage's, counting neither. It no longer applies once this stage has had a result.
pub data Wait { after: Text, days: Int, kind: DayKind }

// Returns the schedule with these stages added. They may be listed in any order.
pub fn with_stages(schedule: Schedule, stages: [Stage]) -> Schedule fails Refusal {
  claim if succeeds {
    every stage in stages { has_stage(result, stage) }
  }

  claim if succeeds {
    result.only_adds_stages_to(schedule) and adds_only(result, schedule, stages)
  }

  claim if succeeds { stages.all_distinct(stage => stage.name) }

  var grown = copy schedule
  ordered = in_dependency_order(stages)
  for done, stage in ordered {
    invariant every added in ordered[..done] { has_stage(grown, added) }

    add_stage(edit grown, stage)
  }

  grown
}

// Returns a stage in the form that the caller gave it.
pub fn stage_at(schedule: Schedule, id: StageId) -> Stage {
  require schedule.stages.has(id)

  claim schedule.stages.find(result.name) == id and describes(result, schedule)

  Stage {
    name: schedule.stages.name_of(id),
    ready: schedule.stages.at(id).ready,
    depends_on: dependencies_at(schedule, id),
    waits: waits_at(schedule, id),
  }
}

fn dependencies_at(schedule: Schedule, id: StageId) -> List<Text> {
  require schedule.stages.has(id)

  claim depends_on_just(schedule, schedule.stages.name_of(id), result)

  schedule.needs(id).map(needed => copy schedule.stages.name_of(needed))
}

// Lists a stage's waits, leaving out those of 0.
fn waits_at(schedule: Schedule, id: StageId) -> List<Wait> {
  claim waits_just(schedule, id, result)

  var waits = List<Wait>()
  needs = schedule.needs(id)
  for done, needed in needs {
    invariant every wait in waits { has_wait(schedule, id, wait) }
    invariant every it in needs[..done] {
      schedule.links.at(id, it).days == 0
        or any wait in waits { schedule.stages.find(wait.after) == it }
    }

    length = schedule.links.at(id, needed)
    if length.days > 0 {
      waits.push(Wait {
        after: schedule.stages.name_of(needed),
        days: length.days,
        kind: length.kind,
      })
    }
  }

  waits
}

// Gives a stage this wait, in place of the one that it had after the same dependency.
pub fn set_wait(edit schedule: Schedule, id: StageId, wait: Wait) fails Refusal {
  require schedule.stages.has(id)

  claim succeeds == can_wait(old schedule, id, wait)
  claim schedule.has_same_dependencies_as(old schedule)
  claim if succeeds {
    sets_wait(schedule, old schedule, id, wait)
      and schedule.is_pulled_back(old schedule, cause: none)
  }

  claim if succeeds { keeps_bookings_or_loses(schedule, old schedule, id) }

  name = schedule.stages.name_of(id)
  days = WaitDays.of(wait.days) else fail :wait_out_of_range(name, wait.days)
  needed = schedule.stages.find(wait.after) else fail :not_a_dependency(name, wait.after)
  if not schedule.links.has(id, needed) { fail :not_a_dependency(name, wait.after) }
  schedule.set_wait(id, needed, WaitLength { days, kind: wait.kind })
}

// Gives a stage its list of waits.
pub fn add_waits(edit schedule: Schedule, id: StageId, waits: [Wait]) fails Refusal {
  require schedule.stages.has(id)

  claim if succeeds and (old schedule).has_no_waits(id) { waits_just(schedule, id, waits) }
  claim if succeeds {
    changes_waits_of(schedule, old schedule, id)
      and keeps_bookings_or_loses(schedule, old schedule, id)
  }

  claim if succeeds { waits.all_distinct(wait => wait.after) }

  var seen = Set<Text>()
  for done, wait in waits {
    invariant schedule.stages.has(id) and changes_waits_of(schedule, old schedule, id)
    invariant keeps_bookings_or_loses(schedule, old schedule, id)
    invariant every earlier in waits[..done] {
      seen.has(earlier.after) and has_wait(schedule, id, earlier)
    }

    invariant waits[..done].all_distinct(earlier => earlier.after)
    invariant if (old schedule).has_no_waits(id) { has_no_other_waits(schedule, id, waits[..done]) }

    set_wait(edit schedule, id, wait)
    if seen.has(wait.after) {
      fail :duplicate_wait(schedule.stages.name_of(id), wait.after)
    }

    seen.add(wait.after)
  }
}

fn add_stage(edit schedule: Schedule, stage: Stage) fails Refusal {
  claim if succeeds {
    has_stage(schedule, stage) and schedule.only_adds_stages_to(old schedule)
  }

  claim if succeeds { adds_only(schedule, old schedule, [stage]) }

  var needs = List<StageId>()
  for done, name in stage.depends_on {
    invariant every found in stage.depends_on[..done] {
      schedule.stages.find(found) is some(id) and needs.has(id)
    }

    invariant every id in needs {
      any found in stage.depends_on { schedule.stages.find(found) == id }
    }

    needs.push(schedule.stages.find(name) else fail :unknown_dependency(stage.name, name))
  }

  id = schedule.add(stage.name, stage.ready, needs) else fail :duplicate_stage(stage.name)
  add_waits(edit schedule, id, stage.waits)
}

fn in_dependency_order(stages: [Stage]) -> List<Stage> fails Refusal {
  claim if succeeds {
    (every stage in stages { result.has(stage) }) and every stage in result { stages.has(stage) }
  }

  claim if succeeds { stages.all_distinct(stage => stage.name) }

  var positions = Map<Text, Size>()
  for position, stage in stages {
    invariant every name: Text {
      if positions.get(name) is some(at) { at < stages.size }
    }

    if positions.has(stage.name) { fail :duplicate_stage(stage.name) }
    positions[stage.name] = position
  }

  // A name that isn't in this list has no bearing on its order. It may be in the schedule already.
  needs = stages.map(stage => stage.depends_on.filter_map(name => positions.get(name)))

  // Without these, the `require` of needs_first takes a long search, which a user's proof may miss.
  prove needs.size == stages.size
  prove every listed in needs {
    every position in listed { position < stages.size }
  }

  sorted = order.needs_first(needs) catch cycle {
    fail :cycle(cycle.positions.map(position => stages[position].name))
  }

  sorted.map(position => stages[position])
}

// Whether the schedule has this stage, with its ready day, links to just those that it depends on,
// and just its waits.
pub spec fn describes(stage: Stage, schedule: Schedule) -> Bool {
  schedule.entry(stage.name)?.ready == stage.ready
    and depends_on_just(schedule, stage.name, stage.depends_on)
    and schedule.stages.find(stage.name) is some(id)
    and waits_just(schedule, id, stage.waits)
}

pub spec fn depends_on_just(schedule: Schedule, stage: Str, names: [Text]) -> Bool {
  schedule.stages.find(stage) is some(id)
    and (every name in names {
      schedule.stages.find(name) is some(needed) and schedule.links.has(id, needed)
    })
    and every needed: StageId {
      if schedule.links.has(id, needed) {
        any name in names { schedule.stages.find(name) == needed }
      }
    }
}

// Whether a stage has these waits, and all its others are 0.
pub spec fn waits_just(schedule: Schedule, id: StageId, waits: [Wait]) -> Bool {
  (every wait in waits { has_wait(schedule, id, wait) }) and has_no_other_waits(schedule, id, waits)
}

spec fn has_wait(schedule: Schedule, id: StageId, wait: Wait) -> Bool {
  schedule.stages.find(wait.after) is some(needed)
    and schedule.links.get(id, needed) is some(length)
    and length.days == wait.days
    and length.kind == wait.kind
}

spec fn has_no_other_waits(schedule: Schedule, id: StageId, waits: [Wait]) -> Bool {
  every needed: StageId {
    if schedule.links.has(id, needed) and schedule.links.at(id, needed).days > 0 {
      any wait in waits { schedule.stages.find(wait.after) == needed }
    }
  }
}

// Whether a wait is 0 to 999 days, and is on one of the stage's direct dependencies.
pub spec fn can_wait(schedule: Schedule, id: StageId, wait: Wait) -> Bool {
  0 <= wait.days <= 999
    and schedule.stages.find(wait.after) is some(needed)
    and schedule.links.has(id, needed)
}

// Whether a stage has this wait, and every other wait and the crew's calendar are as they were.
pub spec fn sets_wait(schedule: Schedule, before: Schedule, id: StageId, wait: Wait) -> Bool {
  has_wait(schedule, id, wait)
    and before.stages.find(wait.after) is some(needed)
    and schedule.changes_one_wait(before, id, needed)
}

// Whether the dependencies, the crew's calendar and every other stage's waits are as they were.
spec fn changes_waits_of(schedule: Schedule, before: Schedule, id: StageId) -> Bool {
  schedule.has_same_dependencies_as(before)
    and identical(schedule.crew, before.crew)
    and every other: StageId {
      every needed: StageId {
        other == id or schedule.links.get(other, needed) == before.links.get(other, needed)
      }
    }
}

// Whether every stage is as it was, unless this one has lost its booking.
spec fn keeps_bookings_or_loses(schedule: Schedule, before: Schedule, id: StageId) -> Bool {
  identical(schedule.stages, before.stages)
    or (schedule.is_unbooked(id) and not before.is_unbooked(id))
}

// Whether the schedule has this stage as it starts out, with no booking or result.
pub spec fn has_stage(schedule: Schedule, stage: Stage) -> Bool {
  describes(stage, schedule) and schedule.entry(stage.name) == Entry { ready: stage.ready }
}

// Whether each stage in the schedule was there before, or is one of these.
pub spec fn adds_only(schedule: Schedule, before: Schedule, stages: [Stage]) -> Bool {
  every name: Text {
    if schedule.stages.find(name) is not none {
      before.stages.find(name) is not none or any stage in stages { stage.name == name }
    }
  }
}
