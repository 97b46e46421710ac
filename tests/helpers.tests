// Short ways to write days, stages, bookings and lookups.
import permits { Booking, Horizon, Inspection, Opening, Stage, Visit, Wait }
import time { Date, TimeOfDay }

// Day 1 is 1 March 2027.
pub fn day(n: Int) -> Date {
  Date { year: 2027, month: 3, day: 1 }.plus_days(n - 1) else panic("day {n} is off the calendar")
}

// This is day 3, with two digits of its year swapped.
pub const mistyped: Date = Date { year: 2072, month: 3, day: 3 }

pub fn stage(
  name: Str,
  depends_on: List<Text> = [],
  ready: Int = 1,
  waits: List<Wait> = [],
) -> Stage {
  Stage { name, depends_on, ready: day(ready), waits }
}

pub fn work_days(count: Int, after: Str) -> Wait { Wait { after, days: count, kind: :work } }

pub fn calendar_days(count: Int, after: Str) -> Wait {
  Wait { after, days: count, kind: :calendar }
}

pub fn days(first: Int, last: Int) -> Horizon { Horizon { first: day(first), last: day(last) } }

pub fn opening(inspector: Str = "Ana", hour: Int = 9) -> Opening {
  Opening { inspector, slot: TimeOfDay.of(hour, 0, 0) else panic("{hour} isn't an hour") }
}

pub fn visit(n: Int, inspector: Str = "Ana", hour: Int = 9) -> Visit {
  Visit { day: day(n), inspector, slot: opening(inspector, hour).slot }
}

pub fn booking(name: Str, n: Int, inspector: Str = "Ana") -> Booking {
  Booking { stage: name, visit: visit(n, inspector) }
}

pub fn reinspection(name: Str, n: Int, inspector: Str = "Ana") -> Booking {
  Booking { ..booking(name, n, inspector), is_reinspection: true }
}

pub fn nobody(_jurisdiction: Str, _day: Date) -> List<Opening> { [] }

pub fn ana_daily(_jurisdiction: Str, _day: Date) -> List<Opening> { [opening("Ana")] }

pub fn both_daily(_jurisdiction: Str, _day: Date) -> List<Opening> {
  [opening("Ana"), opening("Bo")]
}

pub fn weekdays(_jurisdiction: Str, on: Date) -> List<Opening> {
  if on.weekday() <= 5 { [opening("Okafor")] } else { [] }
}

pub fn okafor(name: Str, n: Int) -> Booking { booking(name, n, "Okafor") }

pub fn inspection(booked_for: Int, came_on: Int) -> Inspection {
  Inspection { visit: visit(booked_for, "Okafor"), real_day: day(came_on) }
}

pub data CalendarDown {}

pub fn down_from(n: Int, asked: Date) -> List<Opening> {
  if asked >= day(n) { fail CalendarDown {} }
  [opening("Ana")]
}
