// Checks the caller's list of stages, and adds it to a schedule.
import graph
import time { Date }

import ./refusal { Refusal }
import ./schedule { Schedule, StageId }

pub data Stage {
  name: Text,
  // The earliest day on which the work could be inspected.
  ready: Date,
  // The names of the stages whose inspections have to pass first.
  depends_on: List<Text> = [],
}

// Returns the schedule with these stages added. They may be listed in any order.
pub fn with_stages(schedule: Schedule, stages: [Stage]) -> Schedule fails Refusal {
  var grown = copy schedule
  for stage in in_dependency_order(stages) {
    var needs = List<StageId>()
    for name in stage.depends_on {
      needs.push(grown.stages.find(name) else fail :unknown_dependency(stage.name, name))
    }

    _ = grown.add(stage.name, stage.ready, needs) else fail :duplicate_stage(stage.name)
  }

  grown
}

fn in_dependency_order(stages: [Stage]) -> List<Stage> fails Refusal {
  var positions = Map<Text, Int>()
  for position, stage in stages {
    if positions.has(stage.name) { fail :duplicate_stage(stage.name) }
    positions[stage.name] = position
  }

  // A name that isn't in this list has no bearing on its order. It may be in the schedule already.
  needs = graph.Graph.of(stages, (edges, stage) => {
    edges.add_all(stage.depends_on.filter_map(name => positions.get(name)))
  })

  order = needs.reverse_toposort() catch cycle {
    fail :cycle(cycle.nodes.map(position => stages[position].name))
  }

  order.map(position => stages[position])
}
