import graph
import permits { Plan, Stage }

import ./helpers { stage }

test "stages that are listed in order stay in it" {
  stages = [stage("site"), stage("foundation", ready: 4), stage("framing", ["foundation"])]
  expect Plan.new("Alder", stages).stages() == stages
}

test "a stage may be listed before what it depends on" {
  plan = Plan.new("Alder", [stage("framing", ["foundation"]), stage("foundation")])
  expect plan.stages() == [stage("foundation"), stage("framing", ["foundation"])]
}

test "a dependency that's named twice counts once" {
  plan = Plan.new("Alder", [stage("a"), stage("b", ["a", "a"])])
  expect plan.stages() == [stage("a"), stage("b", ["a"])]
}

test "a repeated name, an unknown dependency and a cycle are each refused" {
  expect Plan.new("Alder", [stage("a"), stage("a")]) fails :duplicate_stage("a")
  expect Plan.new("Alder", [stage("a", ["A"])]) fails :unknown_dependency("a", "A")
  expect Plan.new("Alder", [stage("a", ["a"])]) fails :cycle(["a"])
}

test "a cycle is reported without the stages that only lead to it" {
  stages = [stage("d", ["a"]), stage("a", ["b"]), stage("b", ["c"]), stage("c", ["a"])]
  expect Plan.new("Alder", stages) fails :cycle(["a", "b", "c"])
}

test "stages that are added later can depend on earlier ones" {
  var plan = Plan.new("Alder", [stage("a")])
  plan.add([stage("c", ["a", "b"]), stage("b", ["a"])])
  expect plan.stages() == [stage("a"), stage("b", ["a"]), stage("c", ["a", "b"])]
}

test "a refused addition adds nothing" {
  var plan = Plan.new("Alder", [stage("a")])
  expect plan.add([stage("b"), stage("a")]) fails :duplicate_stage("a")
  expect plan.add([stage("b"), stage("c", ["x"])]) fails :unknown_dependency("c", "x")
  expect plan.stages() == [stage("a")]
}

fn is_cycle(names: [Text], stages: [Stage]) -> Bool {
  for at, name in names {
    next = names[(at + 1) % names.size]
    if not stages.any(it => it.name == name and it.depends_on.has(next)) { return false }
  }

  not names.is_empty() and Set.of(names).size == names.size
}

test "every list of four stages is ordered as the package graph would, or refused for a real cycle" {
  // Each bit says whether one stage depends on another.
  for links in 0..1 << 12 {
    needs = List.filled_by(4, from => {
      [3, 1, 2]
        .filter(step => (links >> (3 * from + step - 1)) % 2 == 1)
        .map(step => (from + step) % 4)
    })

    stages = List.filled_by(4, n => stage("{n}", needs[n].map(needed => "{needed}")))
    order = graph.Graph.of_lists(needs).reverse_toposort() catch _ {
      expect Plan.new("Alder", stages) fails :cycle(names) and is_cycle(names, stages)
      continue
    }

    expect Plan.new("Alder", stages).stages() == order.map(n => stages[n])
  }
}
