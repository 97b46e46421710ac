// Plans a development of 500 houses, with 20 stages each, in which every stage has the longest wait
// that there is. Then it changes the crew's calendar and a wait that they all depend on, and the
// first inspection passes two weeks late.
import json
import permits { CrewCalendar, Horizon, Opening, Plan, Stage, Wait }
import time { Date, TimeOfDay }

import ./support/development { confirm, house_stages, houses, last_date, stages_each, start }

fn openings(_jurisdiction: Str, _day: Date) -> List<Opening> {
  List.filled_by(24, n => Opening {
    inspector: "inspector {n}",
    slot: TimeOfDay { hour: 9, minute: 0, second: 0, ms: 0 },
  })
}

fn main() {
  horizon = Horizon { first: start, last: last_date }
  groundwork: List<Stage> = [
    Stage { name: "survey", ready: start },
    Stage { name: "grading", ready: start, depends_on: ["survey"] },
  ]

  stages = groundwork + house_stages(after => [Wait { after, days: 999, kind: :work }])
  var plan = Plan.new("Alder County", stages)
  confirm("every stage to be booked", plan.propose(horizon, openings).booked.size == stages.size)

  // The crew works only on Mondays, and has every other day off for 500 years.
  days_off = List.filled_by(91_000, n => start.plus_days(2 * n) else panic("that's a date"))
  slow = CrewCalendar { working_week: [:monday], days_off: days_off.reversed() }
  report = plan.set_crew_calendar(slow, horizon, openings)
  confirm("every house to move", report.withdrawn.size == houses * stages_each)
  confirm("them to be booked again", report.booked.size == report.withdrawn.size)

  // Grading is on the first Tuesday, and the crew works every second Monday from then on.
  confirm("the first wait to be met", report.booked[0].visit.day == start.plus_days(14 * 999 - 6))

  longer =
    plan.set_wait("grading", Wait { after: "survey", days: 999, kind: :work }, horizon, openings)
  confirm("grading and every house to move", longer.booked.size == stages.size - 1)
  late = plan.record_late_pass("survey", start, start.with_day(15), horizon, openings)
  confirm("them all to move again", late.booked.size == stages.size - 1)
  loaded = json.decode_strict<Plan>(json.encode(plan))
  confirm("the plan to load", loaded.stand_in() == plan.stand_in())
}
