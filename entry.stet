// What a schedule knows of one stage: its ready day, its booking and its results.
import time { Date }

import ./crew { Crew, CrewCalendar, WaitLength }
import ./visits { Inspection, Visit }

pub type Status = unbooked | booked(Visit) | passed(Visit)

pub data Entry {
  ready: Date,
  // This is about the latest inspection. A reinspection takes the failed one's place here, so the
  // links to the stage now lead to the reinspection.
  status: Status = :unbooked,
  // The real day of the pass. Schedule claims that there's one just if the stage has passed.
  passed_on: Date? = none,
  failures: List<Inspection> = [],
}

pub fn Entry.visit(self) -> Visit? {
  claim if result is some(visit) {
    @status == :booked(visit) or @status == :passed(visit)
  } else {
    @status is :unbooked
  }

  match @status {
    :unbooked => none
    :booked(visit) | :passed(visit) => visit
  }
}

// Returns the inspection that the stage passed, if it has.
pub fn Entry.pass(self) -> Inspection? {
  :passed(visit) = @status else return none
  Inspection { visit, real_day: try @passed_on }
}

// Returns the day that the stage is booked for, or really passed on.
pub fn Entry.inspection_day(self) -> Date? {
  match @status {
    :unbooked => none
    :booked(visit) => visit.day
    :passed(_) => @passed_on
  }
}

pub fn Entry.holds(self, visit: Visit) -> Bool {
  @visit() == visit or @failures.any(failure => failure.visit == visit)
}

pub fn Entry.has_failed(self) -> Bool { not @failures.is_empty() }

// Whether the stage has had no result, and is booked too soon to leave this wait after an
// inspection on the day `inspected`. Ask it before the wait, that day or the crew changes.
pub fn Entry.would_come_too_soon(self, wait: WaitLength, inspected: Date?, crew: Crew) -> Bool {
  claim result
    == (@first_booking() is some(visit)
      and inspected is some(day)
      and not crew.calendar.leaves(wait, day, visit.day))

  @status is :booked(visit)
    and not @has_failed()
    and inspected is some(day)
    and not crew.leaves(wait, day, visit.day)
}

// Whether the stage is booked for an earlier day than this, or really passed on one.
pub spec fn Entry.comes_before(self, day: Date) -> Bool {
  match @status {
    :unbooked => false
    :booked(visit) => visit.day < day
    :passed(_) => @passed_on is some(real_day) and real_day < day
  }
}

// Whether this wait lies between the day that the stage is booked for, or really passed on, and
// `day`.
pub spec fn Entry.leaves(self, wait: WaitLength, crew_calendar: CrewCalendar, day: Date) -> Bool {
  match @status {
    :unbooked => false
    :booked(visit) => crew_calendar.leaves(wait, visit.day, day)
    :passed(_) => @passed_on is some(real_day) and crew_calendar.leaves(wait, real_day, day)
  }
}

pub spec fn Entry.has_result(self) -> Bool { @status is :passed(_) or @failures.size > 0 }

// The stage's booking, if it has had no result. That's the only kind that waits apply to.
pub spec fn Entry.first_booking(self) -> Visit? {
  if @status is :booked(visit) and @failures.size == 0 { visit } else { none }
}
