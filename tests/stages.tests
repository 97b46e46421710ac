import permits { Plan }

import ./helpers { stage }

test "stages that are listed in order stay in it" {
  stages = [stage("site"), stage("foundation", ready: 4), stage("framing", ["foundation"])]
  expect Plan.new("Alder", stages).stages() == stages
}

test "a stage may be listed before what it depends on" {
  plan = Plan.new("Alder", [stage("framing", ["foundation"]), stage("foundation")])
  expect plan.stages() == [stage("foundation"), stage("framing", ["foundation"])]
}

test "a dependency that's named twice counts once" {
  plan = Plan.new("Alder", [stage("a"), stage("b", ["a", "a"])])
  expect plan.stages() == [stage("a"), stage("b", ["a"])]
}

test "a list that makes no sense is refused" {
  expect Plan.new("Alder", [stage("a"), stage("a")]) fails :duplicate_stage("a")
  expect Plan.new("Alder", [stage("a", ["A"])]) fails :unknown_dependency("a", "A")
  expect Plan.new("Alder", [stage("a", ["a"])]) fails :cycle(["a"])
}

test "a cycle is reported without the stages that only lead to it" {
  stages = [stage("d", ["a"]), stage("a", ["b"]), stage("b", ["c"]), stage("c", ["a"])]
  expect Plan.new("Alder", stages) fails :cycle(["a", "b", "c"])
}

test "stages that are added later can depend on earlier ones" {
  var plan = Plan.new("Alder", [stage("a")])
  plan.add([stage("c", ["a", "b"]), stage("b", ["a"])])
  expect plan.stages() == [stage("a"), stage("b", ["a"]), stage("c", ["a", "b"])]
}

test "a refused addition adds nothing" {
  var plan = Plan.new("Alder", [stage("a")])
  expect plan.add([stage("b"), stage("a")]) fails :duplicate_stage("a")
  expect plan.add([stage("b"), stage("c", ["x"])]) fails :unknown_dependency("c", "x")
  expect plan.stages() == [stage("a")]
}
