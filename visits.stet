// When inspectors are free, and when they come.
import time { Date, TimeOfDay }

// An inspector who is free for the slot that starts at this time.
pub data Opening { inspector: Text, slot: TimeOfDay }

// One inspector's slot on one day.
pub data Visit { day: Date, inspector: Text, slot: TimeOfDay }

// An inspection that took place. `visit` is what was booked, and `real_day` is when the inspector
// came, which is that day or a later one.
pub data Inspection { visit: Visit, real_day: Date }

// The days that new bookings may fall on, including both ends. There are none if `last` is earlier.
pub data Horizon { first: Date, last: Date }

pub fn Opening.on(self, day: Date) -> Visit { Visit { day, inspector: @inspector, slot: @slot } }

pub fn Inspection.is_late(self) -> Bool { @visit.day < @real_day }

pub spec fn Visit.opening(self) -> Opening { Opening { inspector: @inspector, slot: @slot } }

pub spec fn Horizon.has(self, day: Date) -> Bool {
  @first.day_number() <= day.day_number() <= @last.day_number()
}
