// Chooses the bookings. It walks the horizon a day at a time, and gives that day's openings to the
// stages that are due.
import time { Date }

import ./schedule { Schedule, StageId }
import ./visits { Horizon, Opening, Visit }

part proofs/sequencer

// Returns the schedule with its unbooked stages booked, as far as the horizon has room for them.
pub fn with_bookings<E>(
  schedule: Schedule,
  jurisdiction: Str,
  horizon: Horizon,
  lookup: readonly fn(Str, Date) -> List<Opening> fails E,
) -> Schedule fails E {
  claim succeeds == lookup_never_failed()
  claim if succeeds { result.only_adds_bookings_to(schedule) }
  claim if succeeds { books_only_openings(schedule, result, jurisdiction, horizon) }
  claim if succeeds { wastes_no_opening(schedule, result, jurisdiction, horizon) }

  waiting = by_urgency(schedule)
  var draft = copy schedule
  var next_up = unblocked(draft, waiting)
  var soonest = first_due(next_up)

  // The horizon may have millions of days, so the stages are only looked at on one with openings.
  for number in horizon.first.day_number()..horizon.last.day_number() + 1 {
    invariant draft.only_adds_bookings_to(schedule)
    invariant books_only_openings(schedule, draft, jurisdiction, horizon)
    invariant lookup_never_failed()
    invariant every id: StageId {
      every day: Date {
        if draft.could_book(id, day) {
          is_listed(next_up, id, day) and soonest is some(first) and first <= day.day_number()
        }
      }
    }

    invariant is_done_before(schedule, draft, jurisdiction, horizon, number)

    if number < (soonest else break) { continue }
    day = Date.from_day_number(number)
    openings = ask(jurisdiction, day, lookup)
    if openings.is_empty() { continue }

    spec start = draft
    fill(edit draft, due_on(next_up, day), day, openings)
    proof filling_leaves_earlier_days(start, draft, day, openings)
    prove every earlier: Date {
      if is_full(start, jurisdiction, earlier) { is_full(draft, jurisdiction, earlier) }
    }

    prove every id: StageId {
      if draft.could_book(id, day) { is_full(draft, jurisdiction, day) }
    }

    next_up = unblocked(draft, waiting)
    soonest = first_due(next_up)
  }

  draft
}

// A stage, and the number of the first day that it could be booked for.
data Due { id: StageId, from: Int }

// Keeps the stages that need a booking, and don't depend on one that does.
fn unblocked(schedule: Schedule, stages: [StageId]) -> List<Due> {
  claim every due in result { schedule.stages.has(due.id) }
  claim every id in stages {
    every day: Date {
      if schedule.could_book(id, day) { is_listed(result, id, day) }
    }
  }

  stages.filter_map(id => {
    // Most stages are booked or blocked, and this rules them out before any days are counted.
    if not schedule.is_unbooked(id) or schedule.needs(id).any(it => schedule.is_unbooked(it)) {
      return none
    }

    Due { id, from: try schedule.due_from(id) }
  })
}

// Returns the number of the first day that any of these stages could be booked for.
fn first_due(stages: [Due]) -> Int? {
  claim every due in stages { result is some(first) and first <= due.from }

  stages.map(due => due.from).min()
}

// Lists those of these stages that could be booked for this day.
fn due_on(stages: [Due], day: Date) -> List<StageId> {
  claim every id: StageId { result.has(id) == is_listed(stages, id, day) }

  number = day.day_number()
  stages.filter_map(due => if due.from <= number { due.id } else { none })
}

spec fn is_listed(stages: [Due], id: StageId, day: Date) -> Bool {
  any due in stages { due.id == id and due.from <= day.day_number() }
}

// The lookup is only called from here, which gives claims a name for its answers.
pub fn ask<E>(
  jurisdiction: Str,
  day: Date,
  lookup: readonly fn(Str, Date) -> List<Opening> fails E,
) -> List<Opening> fails E {
  lookup(jurisdiction, day)
}

pub spec fn lookup_never_failed() -> Bool { ask never failed }

// Whether each new booking is within the horizon, and is one that the lookup offered.
pub spec fn books_only_openings(
  before: Schedule,
  after: Schedule,
  jurisdiction: Str,
  horizon: Horizon,
) -> Bool {
  every id: StageId {
    if after.new_booking(before, id) is some(visit) { was_offered(visit, jurisdiction, horizon) }
  }
}

// Whether the visit is within the horizon, and the lookup has offered it during this call.
pub spec fn was_offered(visit: Visit, jurisdiction: Str, horizon: Horizon) -> Bool {
  horizon.has(visit.day) and any ask(place, day) returned openings {
    place == jurisdiction and day == visit.day and openings.has(visit.opening())
  }
}

// Whether each stage that had no booking got the first day that it could.
pub spec fn wastes_no_opening(
  before: Schedule,
  after: Schedule,
  jurisdiction: Str,
  horizon: Horizon,
) -> Bool {
  every id: StageId {
    if before.stages.get(id)?.status == :unbooked { had_no_room(after, id, jurisdiction, horizon) }
  }
}

// Whether there was no room on any day of the horizon that this stage skips.
pub spec fn had_no_room(
  schedule: Schedule,
  id: StageId,
  jurisdiction: Str,
  horizon: Horizon,
) -> Bool {
  every day: Date {
    if horizon.has(day) and schedule.skips_day(id, day) { is_full(schedule, jurisdiction, day) }
  }
}

// Whether the lookup was asked about this day, and the schedule uses every slot that it offered.
spec fn is_full(schedule: Schedule, jurisdiction: Str, day: Date) -> Bool {
  any ask(place, asked) returned openings {
    place == jurisdiction and asked == day and uses_all(schedule, day, openings)
  }
}

spec fn uses_all(schedule: Schedule, day: Date, openings: [Opening]) -> Bool {
  every opening in openings {
    schedule.has_used(Visit { day, inspector: opening.inspector, slot: opening.slot })
  }
}

// Gives each opening that's still free to the first of these stages that's still due.
fn fill(edit draft: Schedule, stages: [StageId], day: Date, openings: [Opening]) {
  claim draft.only_adds_bookings_to(old draft)
  claim books_from(old draft, draft, day, openings)
  claim every id in stages {
    if draft.could_book(id, day) { uses_all(draft, day, openings) }
  }

  for done, opening in openings {
    // The proof is found without this, but takes a minute.
    invariant draft.only_adds_bookings_to(old draft)
    invariant uses_all(draft, day, openings[..done])

    id = stages.first_where(id => draft.is_due(id, day)) else break

    // The lookup knows nothing of our proposals, so it may offer a slot that we've already used.
    visit = opening.on(day)
    if not draft.is_taken(visit) { draft.book(id, visit) }
  }
}

// Whether each new booking is one of this day's openings.
spec fn books_from(before: Schedule, after: Schedule, day: Date, openings: [Opening]) -> Bool {
  every id: StageId {
    if after.new_booking(before, id) is some(visit) {
      visit.day == day and openings.has(visit.opening())
    }
  }
}

// Lists the unbooked stages in the order that they get a day's openings. Reinspections go first.
// Then come the stages with the longest chains behind them, since a day that one loses is lost to
// them all.
fn by_urgency(schedule: Schedule) -> List<StageId> {
  claim every id: StageId {
    result.has(id) == (schedule.stages.get(id)?.status == :unbooked)
  }

  chains = chain_lengths(schedule)
  var ranked = schedule.unbooked().map(id => {
    ((not schedule.stages.at(id).has_failed(), -chains[schedule.position(id)]), id)
  })

  ranked.sort_by(((rank, _)) => rank)
  ranked.map(((_, id)) => id)
}

// Returns, by each stage's position, the length of the longest chain behind it. Each link
// counts as 1 plus the number in its wait, of either kind.
fn chain_lengths(schedule: Schedule) -> List<Int> {
  claim result.size == schedule.stages.by_id.size() and every length in result { length >= 0 }

  ids = schedule.ids()
  var lengths = List<Int>.filled(ids.size, 0)
  for position, id in reverse ids {
    // A link adds at most 1,000, so no length can overflow.
    invariant every length in lengths { 0 <= length <= 1000 * (ids.size - position) }

    through_here = lengths[position] + 1
    for needed in schedule.needs(id) {
      // The same holds partway through a stage's links.
      invariant every length in lengths { 0 <= length <= 1000 * (ids.size - position) }

      at = schedule.position(needed)
      lengths[at] = max(lengths[at], through_here + schedule.links.at(id, needed).days)
    }
  }

  lengths
}
