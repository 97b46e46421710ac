// Shows that booking one day at a time never leaves an earlier slot that a stage could have had.
part of sequencer

// Whether the days before this one have been used as well as they can be, and no others at all.
spec fn is_done_before(
  before: Schedule,
  draft: Schedule,
  jurisdiction: Str,
  horizon: Horizon,
  number: Int,
) -> Bool {
  every id: StageId {
    if before.stages.get(id)?.status == :unbooked {
      (if draft.stages.get(id)?.status is some(:booked(visit)) { visit.day.day_number() < number })
        and every day: Date {
          if horizon.has(day) and day.day_number() < number and draft.skips_day(id, day) {
            is_full(draft, jurisdiction, day)
          }
        }
    }
  }
}

proof fn filling_leaves_earlier_days(
  before: Schedule,
  after: Schedule,
  day: Date,
  openings: [Opening],
) {
  require after.only_adds_bookings_to(before), books_from(before, after, day, openings)

  claim every visit: Visit {
    if before.has_used(visit) { after.has_used(visit) }
  }

  claim every id: StageId {
    every earlier: Date {
      if earlier <= day and after.skips_day(id, earlier) { before.skips_day(id, earlier) }
    }
  }
}
