// Tells the caller what a call withdrew and booked, and what it couldn't book.
import ./calendar { Horizon, Visit }
import ./schedule { Schedule, StageId }

pub data Booking { stage: Text, visit: Visit, is_reinspection: Bool = false }

// Why a stage couldn't be booked. If several apply, it's the first of these.
pub type Obstacle =
  // This stage, which it depends on, has no booking either.
  | waits_for(Text)
  // The horizon ends before the work is ready, or before the day after an inspection it must
  // follow.
  | past_horizon
  // On each day that would do, the lookup offered no slot that the plan hadn't used.
  | no_inspector

pub data Unbooked { stage: Text, obstacle: Obstacle }

pub data Report {
  // The bookings that were pulled back, earliest first. Cancel these before you make the new ones,
  // which may use the same slots.
  withdrawn: List<Booking>,
  // The new bookings, earliest first.
  booked: List<Booking>,
  // Every stage that's left without a booking, each after those that it depends on.
  unbooked: List<Unbooked>,
}

// Lists the bookings of these stages, earliest first.
pub fn bookings_of(schedule: Schedule, ids: [StageId]) -> List<Booking> {
  var bookings = ids.filter_map(id => {
    entry = schedule.stages.at(id)
    :booked(visit) = entry.status else return none
    Booking { stage: schedule.stages.name_of(id), visit, is_reinspection: entry.has_failed() }
  })

  bookings.sort_by(booking => (booking.visit.day, booking.visit.slot))
  bookings
}

// Reports on a call, given the schedule as it was before the call, once any bookings had been
// pulled back, and after the new ones were made.
pub fn of_call(before: Schedule, pulled: Schedule, after: Schedule, horizon: Horizon) -> Report {
  open = pulled.unbooked()

  // An inspection that failed has lost its booking too, but it took place and can't be withdrawn.
  lost = open.filter(id => before.stages.at(id).failures == pulled.stages.at(id).failures)

  Report {
    withdrawn: bookings_of(before, lost),
    booked: bookings_of(after, open),
    unbooked: after.unbooked().map(id => Unbooked {
      stage: after.stages.name_of(id),
      obstacle: obstacle(after, id, horizon),
    }),
  }
}

fn obstacle(schedule: Schedule, id: StageId, horizon: Horizon) -> Obstacle {
  for needed in schedule.needs(id) {
    if schedule.stages.at(needed).status is :unbooked {
      return :waits_for(schedule.stages.name_of(needed))
    }
  }

  had_a_day = horizon.first <= horizon.last and schedule.is_due(id, horizon.last)
  if had_a_day { :no_inspector } else { :past_horizon }
}
