// Records a pass or a failure, or says why it can't.
part of schedule

// Only a new result has a limit on how late it is, since a plan may have been saved before there
// was one.
pub type ResultSource = new | saved

// Records a pass, and withdraws the bookings that come too soon after its real day, with all that
// depends on them.
pub fn Schedule.pass(edit self, id: StageId, day: Date, real_day: Date, source: ResultSource)
    fails Refusal {
  require @stages.has(id)

  claim succeeds == (old self).can_have_result(id, day, real_day, source)
  claim @only_changes_entries_of(old self)
  claim if succeeds {
    was = (old @stages).at(id)
    was.status is :booked(visit)
      and visit.day == day
      and @stages.at(id) == Entry { ..was, status: :passed(visit), passed_on: real_day }
  }

  claim if succeeds { @is_pulled_back(old self, id) }
  claim if fails { identical(self, old self) }
  claim if real_day == day { @changes_one_entry(old self, id) }

  pass = @inspection(id, day, real_day, source)

  // Most passes are on time or withdraw nothing, and needn't look at every stage.
  too_soon = if real_day == day { [] } else { @too_soon_after(id, real_day) }
  if not too_soon.is_empty() { @withdraw(too_soon) }
  edit passed = @stages.at(id)
  passed.status = :passed(pass.visit)
  passed.passed_on = real_day
}

// Records a failure, which leaves the stage and all that depends on it unbooked.
pub fn Schedule.fail_on(
  edit self,
  id: StageId,
  day: Date,
  real_day: Date,
  source: ResultSource,
  ready_again: Date,
) fails Refusal {
  require @stages.has(id)

  claim succeeds == (old self).can_have_result(id, day, real_day, source)
  claim if succeeds {
    @only_changes_entries_of(old self) and @is_pulled_back(old self, id)
  }

  claim if succeeds {
    was = (old @stages).at(id)
    entry = @stages.at(id)
    was.status is :booked(visit)
      and visit.day == day
      and entry.failures == was.failures + [Inspection { visit, real_day }]
      and entry.status is :unbooked
      and entry.ready == ready_again
  }

  failure = @inspection(id, day, real_day, source)
  @pull_back(id, ready_again)
  @stages.at(id).failures.push(failure)
}

// Returns the inspection that a result is for, or says why the stage can't have a result for these
// days.
fn Schedule.inspection(
  self,
  id: StageId,
  day: Date,
  real_day: Date,
  source: ResultSource,
) -> Inspection fails Refusal {
  require @stages.has(id)

  claim succeeds == @can_have_result(id, day, real_day, source)
  claim if succeeds {
    @stages.at(id).status == :booked(result.visit) and result.real_day == real_day
  }

  name = @stages.name_of(id)
  visit = match @stages.at(id).status {
    :unbooked => fail :not_booked(name)
    :passed(_) => fail :already_passed(name)
    :booked(booked) => booked
  }

  // Otherwise a result that's sent twice could be taken for the reinspection's.
  if visit.day != day { fail :wrong_day(name, visit.day) }

  for needed in @needs(id) {
    if @stages.at(needed).status is not :passed(_) { fail :on_hold(name, @stages.name_of(needed)) }
  }

  if real_day < day { fail :before_booked_day(name, day) }
  if source is :new and real_day.day_number() - day.day_number() > max_days_late {
    fail :too_long_after_booked_day(name, day)
  }

  Inspection { visit, real_day }
}

// Whether a stage is booked for `day`, all that it depends on has passed, and the real day is no
// earlier. A new result's is also at most 180 days later.
pub spec fn Schedule.can_have_result(
  self,
  id: StageId,
  day: Date,
  real_day: Date,
  source: ResultSource,
) -> Bool {
  @stages.get(id)?.status is some(:booked(visit))
    and visit.day == day
    and day <= real_day
    and (source is :saved or real_day.day_number() <= day.day_number() + 180)
    and every needed: StageId {
      if @links.has(id, needed) { @stages.get(needed)?.status is some(:passed(_)) }
    }
}
