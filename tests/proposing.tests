import permits { Horizon, Plan, Stage, Unbooked }
import time { Date }

import ./helpers { ana_daily, booking, both_daily, days, opening, stage, visit }
import ./plans { site }

test "a stage waits for the day after its last dependency, though inspectors are free sooner" {
  var plan = Plan.new("Alder", [stage("a"), stage("b", ready: 3), stage("c", ["a", "b"])])
  _ = plan.propose(days(1, 9), both_daily)
  expect plan.status("a") == :booked(visit(1))
  expect plan.status("b") == :booked(visit(3))
  expect plan.status("c") == :booked(visit(4))
}

test "a day's slots are used in the lookup's order, and once each even if it repeats one" {
  var plan = Plan.new("Alder", [stage("a"), stage("b"), stage("c"), stage("d")])
  openings = [opening("Bo", 13), opening("Bo", 13), opening("Bo", 9), opening("Ana", 13)]
  _ = plan.propose(days(1, 9), (_, _) => copy openings[..])
  expect plan.status("a") == :booked(visit(1, "Bo", 13))
  expect plan.status("b") == :booked(visit(1, "Bo", 9))
  expect plan.status("c") == :booked(visit(1, "Ana", 13))
  expect plan.status("d") == :booked(visit(2, "Bo", 13))
}

test "a second proposal keeps the first one's bookings, and doesn't reuse their slots" {
  var plan = Plan.new("Alder", [stage("a")])
  _ = plan.propose(days(2, 9), ana_daily)
  plan.add([stage("b"), stage("c")])
  _ = plan.propose(days(1, 9), ana_daily)
  expect plan.status("a") == :booked(visit(2))
  expect plan.status("b") == :booked(visit(1))
  expect plan.status("c") == :booked(visit(3))
}

test "the horizon includes both of its ends, and nothing beyond" {
  var plan = Plan.new("Alder", [stage("a"), stage("b", ["a"]), stage("c", ["b"])])
  _ = plan.propose(days(4, 5), both_daily)
  expect plan.status("a") == :booked(visit(4))
  expect plan.status("b") == :booked(visit(5))
  expect plan.status("c") == :unbooked
}

test "a horizon can end on the calendar's last day" {
  last = Date { year: 9999, month: 12, day: 31 }
  var plan = Plan.new("Alder", [Stage { name: "a", ready: last }, stage("b", ["a"])])
  _ = plan.propose(Horizon { first: last, last }, both_daily)
  expect plan.status("a") is :booked(booked) and booked.day == last
  expect plan.status("b") == :unbooked
}

test "a stage that isn't in the plan has no status" {
  expect Plan.new("Alder", [stage("a")]).status("b") fails :unknown_stage("b")
}

test "two spellings of a name are two stages, or two inspectors" {
  var plan = Plan.new("Alder", site())
  plan.add([stage("Driveway")])
  report = plan.propose(days(1, 1), (_, _) => ["Okafor", "Okafor", "okafor"].map(it => opening(it)))
  expect report.booked == [booking("erosion", 1, "Okafor"), booking("driveway", 1, "okafor")]
  expect report.unbooked.has(Unbooked { stage: "Driveway", obstacle: :no_inspector })
}
