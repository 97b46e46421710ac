// Checks the caller's list of stages, and adds it to a schedule.
import time { Date }

import ./crew { DayKind, Gap, WaitDays }
import ./order
import ./refusal { Refusal }
import ./schedule { Entry, Schedule, StageId }

pub data Stage {
  name: Text,
  // The earliest day on which the work could be inspected.
  ready: Date,
  // The names of the stages whose inspections have to pass first.
  depends_on: List<Text> = [],
  // The time that the work takes. There may be one wait for each of `depends_on`.
  waits: List<Wait> = [],
}

// This many days of this kind have to lie between the inspection of the stage called `after` and
// this stage's, counting neither. It no longer applies once this stage has had a result.
pub data Wait { after: Text, days: Int, kind: DayKind }

// Returns the schedule with these stages added. They may be listed in any order.
pub fn with_stages(schedule: Schedule, stages: [Stage]) -> Schedule fails Refusal {
  claim if succeeds {
    every stage in stages { has_stage(result, stage) }
  }

  claim if succeeds {
    result.keeps_all_of(schedule) and adds_only(result, schedule, stages)
  }

  claim if succeeds { stages.all_distinct(stage => stage.name) }

  var grown = copy schedule
  ordered = in_dependency_order(stages)
  for done, stage in ordered {
    invariant every added in ordered[..done] { has_stage(grown, added) }

    add_stage(edit grown, stage)
  }

  grown
}

// Returns a stage in the form that the caller gave it.
pub fn stage_at(schedule: Schedule, id: StageId) -> Stage {
  require schedule.stages.has(id)

  claim schedule.stages.find(result.name) == id and describes(result, schedule)

  Stage {
    name: schedule.stages.name_of(id),
    ready: schedule.stages.at(id).ready,
    depends_on: schedule.needs(id).map(needed => copy schedule.stages.name_of(needed)),
    waits: schedule.needs(id).filter_map(needed => {
      gap = schedule.links.at(id, needed)
      if gap.days == 0 { return none }
      Wait { after: schedule.stages.name_of(needed), days: gap.days, kind: gap.kind }
    }),
  }
}

// Gives a stage this wait, in place of the one that it had after the same dependency.
pub fn set_wait(edit schedule: Schedule, id: StageId, wait: Wait) fails Refusal {
  proved require schedule.stages.has(id)

  name = schedule.stages.name_of(id)
  days = WaitDays.of(wait.days) else fail :wait_out_of_range(name, wait.days)
  needed = schedule.stages.find(wait.after) else fail :not_a_dependency(name, wait.after)
  if not schedule.links.has(id, needed) { fail :not_a_dependency(name, wait.after) }
  schedule.set_gap(id, needed, Gap { days, kind: wait.kind })
}

// Gives a stage its list of waits.
pub fn add_waits(edit schedule: Schedule, id: StageId, waits: [Wait]) fails Refusal {
  proved require schedule.stages.has(id)

  var seen = Set<Text>()
  for wait in waits {
    set_wait(edit schedule, id, wait)
    if seen.has(wait.after) {
      fail :duplicate_wait(schedule.stages.name_of(id), wait.after)
    }

    seen.add(wait.after)
  }
}

fn add_stage(edit schedule: Schedule, stage: Stage) fails Refusal {
  claim if succeeds {
    has_stage(schedule, stage) and schedule.keeps_all_of(old schedule)
  }

  claim if succeeds { adds_only(schedule, old schedule, [stage]) }

  var needs = List<StageId>()
  for done, name in stage.depends_on {
    invariant every found in stage.depends_on[..done] {
      schedule.stages.find(found) is some(id) and needs.has(id)
    }

    invariant every id in needs {
      any found in stage.depends_on { schedule.stages.find(found) == id }
    }

    needs.push(schedule.stages.find(name) else fail :unknown_dependency(stage.name, name))
  }

  id = schedule.add(stage.name, stage.ready, needs) else fail :duplicate_stage(stage.name)
  add_waits(edit schedule, id, stage.waits)
}

fn in_dependency_order(stages: [Stage]) -> List<Stage> fails Refusal {
  claim if succeeds {
    (every stage in stages { result.has(stage) }) and every stage in result { stages.has(stage) }
  }

  claim if succeeds { stages.all_distinct(stage => stage.name) }

  var positions = Map<Text, Size>()
  for position, stage in stages {
    if positions.has(stage.name) { fail :duplicate_stage(stage.name) }
    positions[stage.name] = position
  }

  // A name that isn't in this list has no bearing on its order. It may be in the schedule already.
  needs = stages.map(stage => stage.depends_on.filter_map(name => positions.get(name)))
  sorted = order.needs_first(needs) catch cycle {
    fail :cycle(cycle.positions.map(position => stages[position].name))
  }

  sorted.map(position => stages[position])
}

// Whether the schedule has this stage, with its ready day and links to just those that it depends
// on.
pub spec fn describes(stage: Stage, schedule: Schedule) -> Bool {
  schedule.entry(stage.name)?.ready == stage.ready
    and depends_on_just(schedule, stage.name, stage.depends_on)
}

pub spec fn depends_on_just(schedule: Schedule, stage: Str, names: [Text]) -> Bool {
  schedule.stages.find(stage) is some(id)
    and (every name in names {
      schedule.stages.find(name) is some(needed) and schedule.links.has(id, needed)
    })
    and every needed: StageId {
      if schedule.links.has(id, needed) {
        any name in names { schedule.stages.find(name) == needed }
      }
    }
}

// Whether the schedule has this stage as it starts out, with no booking or result.
pub spec fn has_stage(schedule: Schedule, stage: Stage) -> Bool {
  describes(stage, schedule) and schedule.entry(stage.name) == Entry { ready: stage.ready }
}

// Whether each stage in the schedule was there before, or is one of these.
pub spec fn adds_only(schedule: Schedule, before: Schedule, stages: [Stage]) -> Bool {
  every name: Text {
    if schedule.stages.find(name) is not none {
      before.stages.find(name) is not none or any stage in stages { stage.name == name }
    }
  }
}
