// Plans the inspections for a house, and plans them again when its framing fails.
import permits { Booking, Horizon, Opening, Plan, Report, Stage }
import time { Date, TimeOfDay }

fn march(day: Int) -> Date { Date.of(2027, 3, day) else panic("March has no day {day}") }

fn at(hour: time.Hour) -> TimeOfDay { TimeOfDay { hour, minute: 0, second: 0, ms: 0 } }

// A real lookup would query the department's calendar, and could fail.
fn free_inspectors(_jurisdiction: Str, day: Date) -> List<Opening> {
  match day.weekday() {
    1 | 3 => [Opening { inspector: "Okafor", slot: at(9) }]
    2 | 4 => [
      Opening { inspector: "Lindqvist", slot: at(8) },
      Opening { inspector: "Lindqvist", slot: at(13) },
    ]
    else => []
  }
}

fn describe(booking: Booking) -> Text {
  visit = booking.visit
  again = if booking.is_reinspection { " (reinspection)" } else { "" }
  "{visit.day} {visit.slot} {booking.stage}{again}, with {visit.inspector}"
}

fn print(title: Str, report: Report) {
  Console.print(title)
  for booking in report.withdrawn { Console.print("  cancel {describe(booking)}") }
  for booking in report.booked { Console.print("  book   {describe(booking)}") }
  for left in report.unbooked { Console.print("  can't book {left.stage}: {left.obstacle}") }
}

fn main() {
  var plan = Plan.new("Alder County", [
    Stage { name: "foundation", ready: march(1) },
    Stage { name: "framing", ready: march(8), depends_on: ["foundation"] },
    Stage { name: "plumbing", ready: march(8), depends_on: ["foundation"] },
    Stage { name: "insulation", ready: march(10), depends_on: ["framing", "plumbing"] },
    Stage { name: "drywall", ready: march(15), depends_on: ["insulation"] },
    Stage { name: "final", ready: march(17), depends_on: ["drywall"] },
  ])

  print(
    "The first plan",
    plan.propose(Horizon { first: march(1), last: march(19) }, free_inspectors),
  )
  plan.record_pass("foundation", march(1))

  // The framing fails on the 8th, and will be put right by the 17th.
  horizon = Horizon { first: march(9), last: march(19) }
  print(
    "Framing fails",
    plan.record_failure("framing", march(8), march(17), horizon, free_inspectors),
  )

  print(
    "Looking further ahead",
    plan.propose(Horizon { ..horizon, last: march(31) }, free_inspectors),
  )
}
