// A horizon may have no real end, so a day on which nothing gets booked has to cost next to
// nothing, however many stages are waiting.
import permits { Horizon, Opening, Plan, Refusal, Stage }
import tasks
import time { Date, TimeOfDay }

const start: Date = Date { year: 2027, month: 3, day: 1 }
const open_ended: Horizon = Horizon { first: start, last: Date { year: 9999, month: 12, day: 31 } }

// The department has only published its calendar for March.
fn march_only(_jurisdiction: Str, day: Date) -> List<Opening> {
  if day.year_month() != start.year_month() { return [] }
  [Opening { inspector: "Ana", slot: TimeOfDay { hour: 9, minute: 0, second: 0, ms: 0 } }]
}

fn chain(size: Size) -> List<Stage> {
  List.filled_by(size, n => Stage {
    name: "{n}",
    ready: start,
    depends_on: if n == 0 { [] } else { ["{n - 1}"] },
  })
}

// Stops the script if the work takes ten times as long as any of it should.
fn confirm_quickly(what: Str, is_so: concurrent fn() -> Bool fails Refusal) {
  Console.print(what)
  limits = tasks.Limits { cpu: :total(10s) }
  if not tasks.isolated(limits: limits, is_so) { panic("that's not what happened") }
}

fn main() {
  confirm_quickly("1,000 stages are planned as far as the calendar goes", () => {
    var plan = Plan.new("Alder County", chain(1000))
    plan.propose(open_ended, march_only).booked.size == 31
  })
}
