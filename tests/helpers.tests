import permits { Stage }
import time { Date }

// Day 1 is 1 March 2027.
pub fn day(n: Int) -> Date {
  Date { year: 2027, month: 3, day: 1 }.plus_days(n - 1) else panic("day {n} is off the calendar")
}

pub fn stage(name: Str, depends_on: List<Text> = [], ready: Int = 1) -> Stage {
  Stage { name, depends_on, ready: day(ready) }
}
