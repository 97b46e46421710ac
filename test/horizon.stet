// A horizon may have no real end. So a day on which nothing gets booked has to cost next to
// nothing, however many stages are waiting, and the days after the last booking nothing at all.
import permits { Horizon, Opening, Plan, Refusal, Report, Stage }
import tasks
import time { Date, TimeOfDay }

import ./support/development { confirm, last_date, start }

const open_ended: Horizon = Horizon { first: start, last: last_date }

const ana: Opening = Opening {
  inspector: "Ana",
  slot: TimeOfDay { hour: 9, minute: 0, second: 0, ms: 0 },
}

type Shape = chain | side_by_side | all_before_the_last
type Call = propose | record_late_pass | record_failure | reschedule

// Why most of the horizon goes by without a booking.
type Delay = calendar_runs_out | calendar_opens_late | work_is_ready_late

fn project(shape: Shape, size: Size, ready: Date) -> List<Stage> {
  List.filled_by(size, n => Stage {
    name: "{n}",
    ready,
    depends_on: match shape {
      :chain if n > 0 => ["{n - 1}"]
      :all_before_the_last if n == size - 1 => List.filled_by(n, earlier => "{earlier}")
      else => []
    },
  })
}

// Each delay leaves 31 days on which a stage can be booked.
fn openings(delay: Delay, day: Date) -> List<Opening> {
  is_free = match delay {
    :calendar_runs_out => day.year_month() == start.year_month()
    :calendar_opens_late => day.year_month() == last_date.year_month()
    :work_is_ready_late => true
  }

  if is_free { [ana] } else { [] }
}

fn plan_with(call: Call, shape: Shape, delay: Delay) -> Report fails Refusal {
  ready = if delay is :work_is_ready_late { last_date.with_day(1) } else { start }
  eve = Date { year: 2027, month: 2, day: 28 }
  var plan = Plan.new("Alder County", [Stage { name: "site", ready: eve }])
  _ = plan.propose(Horizon { first: eve, last: eve }, (_, _) => [ana])
  plan.add(project(shape, 1000, ready))
  match call {
    :propose => plan.propose(open_ended, (_, day) => openings(delay, day))
    :record_late_pass =>
      plan.record_late_pass("site", eve, start, open_ended, (_, day) => openings(delay, day))
    :record_failure =>
      plan.record_failure("site", eve, ready, open_ended, (_, day) => openings(delay, day))
    :reschedule => plan.reschedule("site", ready, open_ended, (_, day) => openings(delay, day))
  }
}

// Stops the script if the work takes over 10 seconds. None of it should take one.
fn confirm_quickly(what: Str, is_so: concurrent fn() -> Bool fails Refusal) {
  Console.print(what)
  limits = tasks.Limits { cpu: :total(10s) }
  confirm(what, tasks.isolated(limits: limits, is_so))
}

fn main() {
  for call in Call.all {
    for shape in Shape.all {
      for delay in Delay.all {
        confirm_quickly("{call} books 31 of 1,000 stages: {shape}, {delay}", () => {
          plan_with(call, shape, delay).booked.size == 31
        })
      }
    }
  }

  confirm_quickly("1,000 small projects are each booked in their first week", () => {
    List.filled(1000, project(:chain, 5, start)).all(stages => {
      var plan = Plan.new("Alder County", stages)
      plan.propose(open_ended, (_, _) => [ana]).booked.size == 5
    })
  })
}
