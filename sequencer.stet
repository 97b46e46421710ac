// Chooses the bookings. It walks the horizon a day at a time, and gives that day's openings to the
// stages that are due.
import time { Date }

import ./calendar { Horizon, Opening }
import ./schedule { Schedule, StageId }

// Returns the schedule with its unbooked stages booked, as far as the horizon has room for them.
pub fn with_bookings<E>(
  schedule: Schedule,
  jurisdiction: Str,
  horizon: Horizon,
  lookup: readonly fn(Str, Date) -> List<Opening> fails E,
) -> Schedule fails E {
  var draft = copy schedule, waiting = by_urgency(schedule)
  for day in horizon.first.through(horizon.last) {
    waiting.retain(id => draft.stages.at(id).status is :unbooked)
    if waiting.is_empty() { break }
    due = waiting.filter(id => draft.is_due(id, day))
    if not due.is_empty() { fill(edit draft, due, day, lookup(jurisdiction, day)) }
  }

  draft
}

// Gives each opening that's still free to the first of these stages that's still due.
fn fill(edit draft: Schedule, stages: [StageId], day: Date, openings: [Opening]) {
  proved require every id in stages { draft.stages.has(id) }

  for opening in openings {
    id = stages.first_where(id => draft.is_due(id, day)) else break

    // The lookup knows nothing of our proposals, so it may offer a slot that we've already used.
    visit = opening.on(day)
    if not draft.is_taken(visit) { draft.book(id, visit) }
  }
}

// Lists the unbooked stages in the order that they get a day's openings. Reinspections go first.
// Then come the stages with the longest chains behind them, since a day that one loses is lost to
// them all.
fn by_urgency(schedule: Schedule) -> List<StageId> {
  claim every id in result { schedule.stages.has(id) }

  var ids = schedule.unbooked()
  chains = chain_lengths(schedule)
  ids.sort_by(id => (not schedule.stages.at(id).has_failed(), -chains[schedule.position(id)]))
  ids
}

// Returns, by each stage's position, how many stages are in the longest chain that waits on it.
fn chain_lengths(schedule: Schedule) -> List<Int> {
  ids = schedule.ids()
  var lengths = List.filled(ids.size, 0)
  for position, id in reverse ids {
    for needed in schedule.needs(id) {
      at = schedule.position(needed)
      lengths[at] = max(lengths[at], lengths[position] + 1)
    }
  }

  lengths
}
