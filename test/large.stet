// Tries the largest plans that have no waits. The trials in `main` are independent of each other.
import json
import permits { Horizon, Opening, Plan, Stage }
import time { Date, TimeOfDay }

import ./support/development { confirm, house_stages, houses, last_date, stages_each, start }

const horizon: Horizon = Horizon { first: start, last: Date { year: 2029, month: 2, day: 28 } }

fn weekdays(_jurisdiction: Str, day: Date) -> List<Opening> {
  if day.weekday() > 5 { return [] }
  List.filled_by(24, n => Opening {
    inspector: "inspector {n / 4}",
    slot: TimeOfDay.of(8 + 2 * (n % 4), 0, 0) else panic("that's a time of day"),
  })
}

fn graded_houses() -> List<Stage> {
  [Stage { name: "grading", ready: start }] + house_stages(_ => [])
}

// The inspection that every house depends on fails, and its reinspection passes a week late.
fn fail_and_pass_late() {
  stages = graded_houses()
  var plan = Plan.new("Alder County", stages)
  confirm("every stage to be booked", plan.propose(horizon, weekdays).booked.size == stages.size)

  report = plan.record_failure("grading", start, start, horizon, weekdays)
  confirm("every house to be pulled back", report.withdrawn.size == houses * stages_each)
  confirm("every stage to be booked again", report.booked.size == stages.size)
  confirm("no slot to be used twice", Set.of(report.booked.map(b => b.visit)).size == stages.size)
  confirm(
    "the plan to load",
    json.decode_strict<Plan>(json.encode(plan)).bookings() == report.booked,
  )

  // Only the houses that were to start by the 9th have to move.
  (booked_for, real_day) = (start.with_day(2), start.with_day(9))
  started = report.booked.count(b => b.stage.ends_with("stage 0") and b.visit.day <= real_day)
  late = plan.record_late_pass("grading", booked_for, real_day, horizon, weekdays)
  confirm("120 houses to move", started == 120 and late.withdrawn.size == started * stages_each)
  confirm("them to be booked again", late.booked.size == late.withdrawn.size)
  confirm("nothing to come too soon", plan.bookings().all(b => b.visit.day > real_day))
  confirm(
    "the real day to load",
    json.decode_strict<Plan>(json.encode(plan)).stand_in() == plan.stand_in(),
  )
}

// Every house is held up by grading, until that's dropped. Then one house loses a stage.
fn drop_two_stages() {
  var plan = Plan.new("Alder County", graded_houses())
  freed = plan.drop("grading", horizon, weekdays).booked
  confirm("every house to be booked", freed.size == houses * stages_each)
  cut = plan.drop("house 0, stage 1", horizon, weekdays)
  confirm("one booking to be lost", cut.withdrawn.size == 1 and cut.booked.is_empty())
  confirm("the rest to stay", plan.bookings() == freed.filter(b => not cut.withdrawn.has(b)))
}

// The stage has 200 before it and 200 after, so its drop hands down 40,000 dependencies.
fn drop_a_bottleneck() {
  earlier = List.filled_by(200, n => Stage { name: "before {n}", ready: start })
  middle = Stage { name: "middle", ready: start, depends_on: earlier.map(it => it.name) }
  later =
    List.filled_by(200, n => Stage { name: "after {n}", ready: start, depends_on: ["middle"] })
  var plan = Plan.new("Alder County", earlier + [middle] + later)
  confirm("the rest to be booked", plan.drop("middle", horizon, weekdays).booked.size == 400)
  confirm(
    "every dependency to be handed down",
    plan.stages() == earlier + later.map(it => Stage { ..it, depends_on: middle.depends_on }),
  )
}

// The chain is listed last stage first, so sorting it goes as deep as it can.
fn sort_a_long_chain() {
  chain = List.filled_by(houses * stages_each + 1, n => Stage {
    name: "{n}",
    ready: start,
    depends_on: if n == 0 { [] } else { ["{n - 1}"] },
  })

  confirm("a long chain to be sorted", Plan.new("Alder County", chain.reversed()).stages() == chain)
}

// Nobody is free on any day that there is.
fn search_the_longest_horizon() {
  forever = Horizon { first: Date { year: 0, month: 1, day: 1 }, last: last_date }
  var plan = Plan.new("Alder County", graded_houses()[..=stages_each])
  confirm("the search to end", plan.propose(forever, (_, _) => []).unbooked.size == stages_each + 1)
}

fn main() {
  fail_and_pass_late()
  drop_two_stages()
  drop_a_bottleneck()
  sort_a_long_chain()
  search_the_longest_horizon()
}
