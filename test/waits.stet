// Plans a development of 500 houses, with 20 stages each, in which every stage has the longest wait
// that there is. Then it changes the crew's calendar and a wait that they all depend on, and the
// first inspection passes two weeks late.
import json
import permits { CrewCalendar, Horizon, Opening, Plan, Stage, Wait }
import time { Date, TimeOfDay }

const houses = 500
const stages_each = 20

fn openings(_jurisdiction: Str, _day: Date) -> List<Opening> {
  List.filled_by(24, n => Opening {
    inspector: "inspector {n}",
    slot: TimeOfDay { hour: 9, minute: 0, second: 0, ms: 0 },
  })
}

fn confirm(what: Str, is_so: Bool) {
  if not is_so { panic("expected {what}") }
}

fn waiting(name: Str, after: Str, ready: Date) -> Stage {
  Stage { name, ready, depends_on: [after], waits: [Wait { after, days: 999, kind: :work }] }
}

fn main() {
  start = Date { year: 2027, month: 3, day: 1 }
  horizon = Horizon { first: start, last: Date { year: 9999, month: 12, day: 31 } }
  var stages: List<Stage> = [
    Stage { name: "survey", ready: start },
    Stage { name: "grading", ready: start, depends_on: ["survey"] },
  ]

  for house in 0..houses {
    for n in 0..stages_each {
      needed = if n == 0 { "grading" } else { "house {house}, stage {n - 1}" }
      stages.push(waiting("house {house}, stage {n}", needed, start))
    }
  }

  var plan = Plan.new("Alder County", stages)
  confirm("every stage to be booked", plan.propose(horizon, openings).booked.size == stages.size)

  // The crew works only on Mondays, and has every other day off for 500 years.
  days_off = List.filled_by(91_000, n => start.plus_days(2 * n) else panic("that's a date"))
  slow = CrewCalendar { working_week: [:monday], days_off: days_off.reversed() }
  report = plan.set_crew_calendar(slow, horizon, openings)
  confirm("every house to move", report.withdrawn.size == houses * stages_each)
  confirm("them to be booked again", report.booked.size == report.withdrawn.size)

  // Grading is on the first Tuesday, and the crew works every second Monday from then on.
  confirm("the first wait to be met", report.booked[0].visit.day == start.plus_days(14 * 999 - 6))

  longer =
    plan.set_wait("grading", Wait { after: "survey", days: 999, kind: :work }, horizon, openings)
  confirm("grading and every house to move", longer.booked.size == stages.size - 1)
  late = plan.record_late_pass("survey", start, start.with_day(15), horizon, openings)
  confirm("them all to move again", late.booked.size == stages.size - 1)
  loaded = json.decode_strict<Plan>(json.encode(plan))
  confirm("the plan to load", loaded.stand_in() == plan.stand_in())
}
