// Tells the caller what a call withdrew and booked, and what it couldn't book.

import ./entry { Status }
import ./schedule { Schedule, StageId }
import ./visits { Horizon, Visit }

pub data Booking { stage: Text, visit: Visit, is_reinspection: Bool = false }

// Why a stage couldn't be booked. If several apply, it's the first of these.
pub type Obstacle =
  // This stage, which it depends on, has no booking either.
  | waits_for(Text)
  // The horizon ends before the work is ready, or before the day after an inspection it must
  // follow, or before a wait is over.
  | past_horizon
  // On each day that would do, the lookup offered no slot that the plan hadn't used.
  | no_inspector

Obstacle is Shown {
  fn text(self) -> Text {
    match self {
      :waits_for(needed) => "it depends on {needed}, which has no booking"
      :past_horizon => "the horizon ends too soon"
      :no_inspector => "no inspector is free in time"
    }
  }
}

pub data Unbooked { stage: Text, obstacle: Obstacle }

pub data Report {
  // The bookings that were pulled back, earliest first. Cancel these before you make the new ones,
  // which may use the same slots.
  withdrawn: List<Booking>,
  // The new bookings, earliest first.
  booked: List<Booking>,
  // Every stage that's left without a booking, each after those that it depends on.
  unbooked: List<Unbooked>,
}

// Lists the bookings of these stages, earliest first.
// allow(slow-guard): it goes through the ids anyway
pub fn bookings_of(schedule: Schedule, ids: [StageId]) -> List<Booking> {
  require every id in ids { schedule.stages.has(id) }

  claim every booking in result { has_status(schedule, booking.stage, :booked(booking.visit)) }
  claim every booking: Booking {
    result.has(booking)
      == (has_booking(schedule, booking)
        and schedule.stages.find(booking.stage) is some(id)
        and ids.has(id))
  }

  claim if ids.all_distinct(id => id) { result.all_distinct(booking => booking.stage) }

  var bookings = ids.filter_map(id => {
    entry = schedule.stages.at(id)
    :booked(visit) = entry.status else return none
    Booking { stage: schedule.stages.name_of(id), visit, is_reinspection: entry.has_failed() }
  })

  bookings.sort_by(booking => (booking.visit.day, booking.visit.slot))
  bookings
}

// Reports on a call, given the schedule as it was before the call, once any bookings had been
// pulled back or the stage `dropped` taken out, and after the new ones were made.
pub fn of_call(
  before: Schedule,
  pulled: Schedule,
  after: Schedule,
  horizon: Horizon,
  dropped: StageId?,
) -> Report {
  require if dropped is some(id) { before.stages.has(id) }

  claim is_true_of(result, after)
  claim if lacks_only(before, pulled, dropped) and after.only_changes_entries_of(pulled) {
    lists_changes(result, before, pulled, after)
  }

  lost = given_up(before, pulled, dropped)
  made = after.ids().filter(id => pulled.is_unbooked(id))
  Report {
    withdrawn: bookings_of(before, lost),
    booked: bookings_of(after, made),
    unbooked: after.unbooked().map(id => Unbooked {
      stage: after.stages.name_of(id),
      obstacle: obstacle(after, id, horizon),
    }),
  }
}

// Lists the stages whose bookings, if they had any, now have to be canceled.
fn given_up(before: Schedule, pulled: Schedule, dropped: StageId?) -> List<StageId> {
  require if dropped is some(id) { before.stages.has(id) }

  claim result.all_distinct(id => id) and every id in result { before.stages.has(id) }
  claim if lacks_only(before, pulled, dropped) {
    every stage: Text {
      if before.stages.find(stage) is some(id) and not before.is_unbooked(id) {
        result.has(id) == gives_up(before, pulled, stage)
      }
    }
  }

  // A drop gives the other stages new ids, so they can't be compared. It costs them no booking.
  if dropped is some(id) { return [id] }

  // An inspection that failed has lost its booking too, but it took place and can't be withdrawn.
  before.ids().filter(id => {
    pulled.stages.get(id) is some(entry)
      and entry.status is :unbooked
      and entry.failures == before.stages.at(id).failures
  })
}

fn obstacle(schedule: Schedule, id: StageId, horizon: Horizon) -> Obstacle {
  require schedule.stages.has(id)

  for needed in schedule.needs(id) {
    if schedule.stages.at(needed).status is :unbooked {
      return :waits_for(schedule.stages.name_of(needed))
    }
  }

  had_a_day = horizon.first <= horizon.last and schedule.is_due(id, horizon.last)
  if had_a_day { :no_inspector } else { :past_horizon }
}

// Whether the schedule has each booking in the report, and the report's unbooked stages are exactly
// the schedule's.
pub spec fn is_true_of(report: Report, schedule: Schedule) -> Bool {
  (every booking in report.booked { has_status(schedule, booking.stage, :booked(booking.visit)) })
    and (every listed in report.unbooked { has_status(schedule, listed.stage, :unbooked) })
    and every id: StageId {
      if schedule.stages.get(id) is some(entry) and entry.status is :unbooked {
        any listed in report.unbooked { listed.stage == schedule.stages.name_of(id) }
      }
    }
}

// Whether the report lists, once each, the bookings that were pulled back and those that were made
// afterward.
pub spec fn lists_changes(
  report: Report,
  before: Schedule,
  pulled: Schedule,
  after: Schedule,
) -> Bool {
  has_no_repeats(report) and every booking: Booking {
    is_open = pulled.entry(booking.stage)?.status == :unbooked
    report.withdrawn.has(booking)
        == (has_booking(before, booking) and gives_up(before, pulled, booking.stage))
      and report.booked.has(booking) == (has_booking(after, booking) and is_open)
  }
}

// Whether `pulled` lacks the stage, or has it unbooked though it hasn't just failed.
spec fn gives_up(before: Schedule, pulled: Schedule, stage: Str) -> Bool {
  entry = pulled.entry(stage) else return true
  entry.status is :unbooked and entry.failures == before.entry(stage)?.failures
}

// Whether `pulled` has the stages of `before`, apart from any that was dropped.
pub spec fn lacks_only(before: Schedule, pulled: Schedule, dropped: StageId?) -> Bool {
  id = dropped else return pulled.has_same_names_as(before)
  before.stages.has(id) and pulled.is_without(before, before.stages.name_of(id))
}

// Whether a contractor who held the bookings of `before`, and who follows the report, ends up with
// just those of `after`. They never cancel a booking that they don't hold, or make one that they
// do. `inspected` is the stage whose booking was used up by its inspection, if there is one.
pub spec fn keeps_in_step(
  report: Report,
  before: Schedule,
  after: Schedule,
  inspected: Str?,
) -> Bool {
  has_no_repeats(report) and every booking: Booking {
    held = has_booking(before, booking) and inspected != booking.stage
    kept = held and not report.withdrawn.has(booking)
    (if report.withdrawn.has(booking) { held })
      and (if report.booked.has(booking) { not kept })
      and has_booking(after, booking) == (kept or report.booked.has(booking))
  }
}

// Whether the report withdraws the bookings of all that depends on `cause`, however long the chain,
// and those of no other stage.
pub spec fn withdraws_dependents(report: Report, before: Schedule, cause: Str) -> Bool {
  before.stages.find(cause) is some(cause_id) and every booking: Booking {
    if has_booking(before, booking)
        and before.stages.find(booking.stage) is some(id)
        and id != cause_id {
      report.withdrawn.has(booking) == before.depends(id, cause_id)
    }
  }
}

// Whether the report withdraws the bookings that come too soon by the real days, the waits and the
// crew's calendar of `after`, and all that depend on those, and no others.
pub spec fn withdraws_what_has_to_move(report: Report, before: Schedule, after: Schedule) -> Bool {
  every booking: Booking {
    if has_booking(before, booking) and before.stages.find(booking.stage) is some(id) {
      report.withdrawn.has(booking) == before.has_to_move(id, after)
    }
  }
}

// Whether the report withdraws this stage's own booking, if it had one.
pub spec fn withdraws_stage(report: Report, before: Schedule, stage: Str) -> Bool {
  every booking: Booking {
    if booking.stage == stage and has_booking(before, booking) { report.withdrawn.has(booking) }
  }
}

// Whether the report withdraws this stage's own booking, if it had one, and nothing else.
pub spec fn withdraws_only(report: Report, before: Schedule, stage: Str) -> Bool {
  every booking: Booking {
    report.withdrawn.has(booking) == (booking.stage == stage and has_booking(before, booking))
  }
}

spec fn has_no_repeats(report: Report) -> Bool {
  report.withdrawn.all_distinct(booking => booking.stage)
    and report.booked.all_distinct(booking => booking.stage)
}

// Whether the schedule has this booking, and it's a reinspection just if its stage has failed.
pub spec fn has_booking(schedule: Schedule, booking: Booking) -> Bool {
  schedule.entry(booking.stage) is some(entry)
    and entry.status == :booked(booking.visit)
    and booking.is_reinspection == (entry.failures.size > 0)
}

spec fn has_status(schedule: Schedule, name: Str, status: Status) -> Bool {
  any id: StageId {
    schedule.stages.get(id)?.status == status and schedule.stages.name_of(id) == name
  }
}
