// This file is only here for its proofs.
must not panic
must terminate

import json
import time { Date }

import ./permits { Booking, CrewCalendar, Horizon, Opening, Plan, Report, Wait }
import ./report
import ./schedule { Schedule, StageId }
import ./sequencer

// Whether a stage is booked or really passed before this day, and after the real day of every
// inspection that it failed.
spec fn is_cleared_before(schedule: Schedule, id: StageId, day: Date) -> Bool {
  schedule.stages.get(id) is some(entry)
    and entry.comes_before(day)
    and entry.visit() is some(latest)
    and every failure in entry.failures { failure.real_day < latest.day }
}

// No stage is booked until everything behind it is cleared, however long the chain.
pub proof fn nothing_is_covered_up(schedule: Schedule, id: StageId, behind: StageId) {
  require schedule.stages.has(id)
  decreases schedule.position(id)

  claim if schedule.depends(id, behind) and schedule.stages.at(id).visit() is some(visit) {
    is_cleared_before(schedule, behind, visit.day)
  }

  visit = schedule.stages.at(id).visit() else return
  prove every needed: StageId {
    if schedule.links.has(id, needed) and schedule.depends(needed, behind) {
      is_cleared_before(schedule, behind, visit.day)
    }
  } by {
    nothing_is_covered_up(schedule, needed, behind)
  }
}

// No crew is rushed. Whatever its calendar, a stage that has had no result is booked more than its
// wait's number of days after each inspection of its dependency, including those that failed.
pub proof fn no_crew_is_rushed(schedule: Schedule, id: StageId, needed: StageId) {
  require schedule.links.has(id, needed)

  spec days = schedule.links.at(id, needed).days
  spec earlier = schedule.stages.at(needed)

  claim if schedule.stages.at(id).first_booking() is some(visit) {
    last_day = visit.day.day_number() - days - 1
    (every failure in earlier.failures { failure.real_day.day_number() <= last_day })
      and match earlier.status {
        :unbooked => false
        :booked(ahead) => ahead.day.day_number() <= last_day
        :passed(_) => earlier.passed_on is some(real_day) and real_day.day_number() <= last_day
      }
  }
}

// No booking is made behind the contractor's back. So what `Plan.has_booked` says of the bookings
// in a report is true of every new one.
pub proof fn every_new_booking_is_reported(
  before: Schedule,
  after: Schedule,
  outcome: Report,
  inspected: Str?,
) {
  require report.keeps_in_step(outcome, before, after, inspected)

  claim every booking: Booking {
    if report.has_booking(after, booking) {
      report.has_booking(before, booking) or outcome.booked.has(booking)
    }
  }
}

// A function that takes a lookup is proved for the lookups that it's given. This one may fail, and
// may answer anything, and differently each time.
pub port AnyCalendar {
  openings(jurisdiction: Str, day: Date) readonly -> List<Opening>?
}

pub data CalendarDown {}

fn any_lookup(jurisdiction: Str, day: Date) -> List<Opening> {
  AnyCalendar.openings(jurisdiction, day) else fail CalendarDown {}
}

// The package's claims say what the lookup offered by naming calls of `ask`. This shows that `ask`
// changes neither the question nor the answer.
pub fn ask_any_lookup(jurisdiction: Str, day: Date) -> List<Opening> {
  claim AnyCalendar.openings.calls.size == 1
  claim before AnyCalendar.openings(place, asked) { place == jurisdiction and asked == day }
  claim every AnyCalendar.openings(_, _) returned answer {
    if answer is some(openings) { succeeds and result == openings } else { fails }
  }

  sequencer.ask(jurisdiction, day, any_lookup)
}

pub fn use_any_lookup(
  edit plan: Plan,
  stage: Str,
  day: Date,
  real_day: Date?,
  ready: Date,
  wait: Wait,
  crew_calendar: CrewCalendar,
  horizon: Horizon,
  call: Int,
) {
  _ = match call {
    0 => plan.propose(horizon, any_lookup)
    1 => plan.record_failure(stage, day, ready, horizon, any_lookup, real_day)
    2 => plan.record_late_pass(stage, day, real_day else day, horizon, any_lookup)
    3 => plan.set_wait(stage, wait, horizon, any_lookup)
    4 => plan.set_crew_calendar(crew_calendar, horizon, any_lookup)
    5 => plan.drop(stage, horizon, any_lookup)
    else => plan.reschedule(stage, ready, horizon, any_lookup)
  }
}

// These bring the reading and writing of a plan's JSON under the `must` lines above.
pub fn save(plan: Plan) -> Text { json.encode(plan) }

pub fn load(text: Str) -> Plan { json.decode_strict<Plan>(text) }

pub fn load_skipping_unknown_fields(text: Str) -> Plan { json.decode<Plan>(text) }
