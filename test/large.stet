// Plans a development of 500 houses, with 20 stages each, over two years. That's far more than one
// permit has. Then the inspection that they all depend on fails, and its reinspection passes a week
// late. In a second plan, that inspection is dropped.
import json
import permits { Horizon, Opening, Plan, Stage }
import time { Date, TimeOfDay }

const houses = 500
const stages_each = 20

fn weekdays(_jurisdiction: Str, day: Date) -> List<Opening> {
  if day.weekday() > 5 { return [] }
  List.filled_by(24, n => Opening {
    inspector: "inspector {n / 4}",
    slot: TimeOfDay.of(8 + 2 * (n % 4), 0, 0) else panic("that's a time of day"),
  })
}

fn confirm(what: Str, is_so: Bool) {
  if not is_so { panic("expected {what}") }
}

fn main() {
  start = Date { year: 2027, month: 3, day: 1 }
  horizon = Horizon { first: start, last: Date { year: 2029, month: 2, day: 28 } }
  var stages: List<Stage> = [Stage { name: "grading", ready: start }]
  for house in 0..houses {
    for n in 0..stages_each {
      needed = if n == 0 { "grading" } else { "house {house}, stage {n - 1}" }
      stages.push(Stage { name: "house {house}, stage {n}", ready: start, depends_on: [needed] })
    }
  }

  var plan = Plan.new("Alder County", stages)
  confirm("every stage to be booked", plan.propose(horizon, weekdays).booked.size == stages.size)

  report = plan.record_failure("grading", start, start, horizon, weekdays)
  confirm("every house to be pulled back", report.withdrawn.size == houses * stages_each)
  confirm("every stage to be booked again", report.booked.size == stages.size)
  confirm("no slot to be used twice", Set.of(report.booked.map(b => b.visit)).size == stages.size)
  confirm(
    "the plan to load",
    json.decode_strict<Plan>(json.encode(plan)).bookings() == report.booked,
  )

  // Only the houses that were to start by the 9th have to move.
  (booked_for, real_day) = (start.with_day(2), start.with_day(9))
  started = report.booked.count(b => b.stage.ends_with("stage 0") and b.visit.day <= real_day)
  late = plan.record_late_pass("grading", booked_for, real_day, horizon, weekdays)
  confirm("120 houses to move", started == 120 and late.withdrawn.size == started * stages_each)
  confirm("them to be booked again", late.booked.size == late.withdrawn.size)
  confirm("nothing to come too soon", plan.bookings().all(b => b.visit.day > real_day))
  confirm(
    "the real day to load",
    json.decode_strict<Plan>(json.encode(plan)).stand_in() == plan.stand_in(),
  )

  // Every house is held up by grading, until that's dropped.
  var waived = Plan.new("Alder County", stages)
  freed = waived.drop("grading", horizon, weekdays).booked
  confirm("every house to be booked", freed.size == houses * stages_each)
  cut = waived.drop("house 0, stage 1", horizon, weekdays)
  confirm("one booking to be lost", cut.withdrawn.size == 1 and cut.booked.is_empty())
  confirm("the rest to stay", waived.bookings() == freed.filter(b => not cut.withdrawn.has(b)))

  // A stage with 200 before it and 200 after, so that its drop hands down 40,000 dependencies.
  earlier = List.filled_by(200, n => Stage { name: "before {n}", ready: start })
  middle = Stage { name: "middle", ready: start, depends_on: earlier.map(it => it.name) }
  later =
    List.filled_by(200, n => Stage { name: "after {n}", ready: start, depends_on: ["middle"] })
  var wide = Plan.new("Alder County", earlier + [middle] + later)
  confirm("the rest to be booked", wide.drop("middle", horizon, weekdays).booked.size == 400)
  confirm(
    "every dependency to be handed down",
    wide.stages() == earlier + later.map(it => Stage { ..it, depends_on: middle.depends_on }),
  )

  // One chain that's listed last stage first, so that sorting it goes as deep as it can.
  chain = List.filled_by(stages.size, n => Stage {
    name: "{n}",
    ready: start,
    depends_on: if n == 0 { [] } else { ["{n - 1}"] },
  })

  confirm("a long chain to be sorted", Plan.new("Alder County", chain.reversed()).stages() == chain)

  // The longest horizon that there is, with nobody free in it.
  forever = Horizon {
    first: Date { year: 0, month: 1, day: 1 },
    last: Date { year: 9999, month: 12, day: 31 },
  }

  var house = Plan.new("Alder County", stages[..=stages_each])
  confirm(
    "the search to end",
    house.propose(forever, (_, _) => []).unbooked.size == stages_each + 1,
  )
}
