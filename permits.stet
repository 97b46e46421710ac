// Orders a building project's inspections around its hold points.

pub module

// The package has no `proved require`. A user's own `must not panic` can't rely on one, and this
// line has every plain `require` proved too.
must not panic
must terminate

import json { Json }
import time { Date }

import ./crew { Crew }
import ./entry { Entry }
import ./refusal
import ./report
import ./saving
import ./schedule { Schedule, StageId }
import ./sequencer
import ./stages { adds_only, describes, has_stage, stage_at, with_stages }
import ./visits

part promises, proofs/hold_points, proofs/permits

pub type Horizon = visits.Horizon
pub type Opening = visits.Opening
pub type Visit = visits.Visit
pub type Inspection = visits.Inspection
pub type Status = entry.Status
pub type Booking = report.Booking
pub type Obstacle = report.Obstacle
pub type Unbooked = report.Unbooked
pub type Report = report.Report
pub type Refusal = refusal.Refusal
pub type Stage = stages.Stage
pub type Wait = stages.Wait
pub type DayKind = crew.DayKind
pub type Weekday = crew.Weekday
pub type CrewCalendar = crew.CrewCalendar
pub type SavedStage = saving.SavedStage
pub type SavedPlan = saving.SavedPlan

// One project's inspections. A call that fails leaves the plan as it was.
pub type Plan { pub readonly jurisdiction: Text, schedule: Schedule }
  claim every pub method { @jurisdiction == old @jurisdiction }
  claim every pub method {
    if fails { identical(self, old self) }
  }

  // This is about calls, since a plan that was saved before there was a limit may break it.
  claim every pub method { gains_no_result_too_late(old @schedule, @schedule) }

// A plan can be saved with `json.encode`, and loaded with `json.decode_strict<Plan>`. Plain
// `json.decode` would skip a misspelled field, and so could lose a wait.
pub Plan is Json

pub Plan is StandIn {
  rejection = "must be a plan whose stages and bookings keep the rules"

  fn stand_in(self) -> SavedPlan {
    claim @is_saved_as(result)

    crew_calendar = @crew_calendar()
    SavedPlan {
      jurisdiction: @jurisdiction,
      stages: saving.save(@schedule),
      crew_calendar: if crew_calendar == CrewCalendar {} { none } else { crew_calendar },
    }
  }

  fn from_stand_in(take saved: SavedPlan) -> Plan? {
    claim if result is some(plan) { plan.is_saved_as(old saved) }

    counted = Crew.of(saved.crew_calendar else CrewCalendar {}) catch _ { return none }
    Plan { jurisdiction: saved.jurisdiction, schedule: try saving.restore(saved.stages, counted) }
  }
}

// Starts a plan in which nothing is booked. The stages may be listed in any order.
pub fn Plan.new(
  jurisdiction: Str,
  project: [Stage],
  crew_calendar: CrewCalendar = CrewCalendar {},
) -> Plan fails Refusal {
  claim if succeeds {
    every stage in project { has_stage(result.schedule, stage) }
  }

  claim if succeeds {
    result.jurisdiction == jurisdiction
      and result.schedule.crew.calendar == crew_calendar
      and adds_only(result.schedule, Schedule.new(result.schedule.crew), project)
  }

  Plan { jurisdiction, schedule: with_stages(Schedule.new(Crew.of(crew_calendar)), project) }
}

// Adds stages, which may depend on each other and on those that the plan already has.
pub fn Plan.add(edit self, more: [Stage]) fails Refusal {
  claim if succeeds {
    every stage in more { has_stage(@schedule, stage) }
  }

  claim @schedule.only_adds_stages_to(old @schedule) and adds_only(@schedule, old @schedule, more)

  @schedule = with_stages(@schedule, more)
}

// Lists the stages, each after all that it depends on.
pub fn Plan.stages(self) -> List<Stage> {
  claim every stage in result { describes(stage, @schedule) }
  claim every name: Text {
    if @schedule.entry(name) is not none {
      any stage in result { stage.name == name }
    }
  }

  @schedule.ids().map(id => stage_at(@schedule, id))
}

pub fn Plan.crew_calendar(self) -> CrewCalendar {
  claim result == @schedule.crew.calendar

  @schedule.crew.calendar
}

pub fn Plan.status(self, stage: Str) -> Status fails Refusal {
  claim if @schedule.entry(stage) is some(entry) {
    succeeds and result == entry.status
  } else {
    fails
  }

  @schedule.stages.at(@find(stage)).status
}

// Returns the inspection that a stage passed, with its real day, or none if it hasn't passed.
pub fn Plan.passed_inspection(self, stage: Str) -> Inspection? fails Refusal {
  claim if @schedule.entry(stage) is some(entry) {
    succeeds
      and if entry.status is :passed(visit) {
        result is some(pass) and pass.visit == visit and pass.real_day == entry.passed_on
      } else {
        result is none
      }
  } else {
    fails
  }

  @schedule.stages.at(@find(stage)).pass()
}

// Lists the inspections that a stage has failed, as they were booked, earliest first.
pub fn Plan.failures(self, stage: Str) -> List<Visit> fails Refusal {
  claim if @schedule.entry(stage) is some(entry) {
    succeeds and result == entry.failures.map(failure => failure.visit)
  } else {
    fails
  }

  @schedule.stages.at(@find(stage)).failures.map(failure => failure.visit)
}

// Lists the same inspections as `failures`, with their real days.
pub fn Plan.failed_inspections(self, stage: Str) -> List<Inspection> fails Refusal {
  claim if @schedule.entry(stage) is some(entry) {
    succeeds and result == entry.failures
  } else {
    fails
  }

  @schedule.stages.at(@find(stage)).failures
}

// Lists the inspections that are booked and have no result yet, earliest first.
pub fn Plan.bookings(self) -> List<Booking> {
  claim every booking: Booking {
    result.has(booking) == report.has_booking(@schedule, booking)
  }

  claim result.all_distinct(booking => booking.stage)

  report.bookings_of(@schedule, @schedule.ids())
}

// Books each stage that has no booking, as early as it can. Earlier bookings stay where they are.
//
// `lookup` is given the jurisdiction and a day, and lists who is free then, best choice first. It's
// asked about a day at most once, and only if some stage could be inspected on that day. In a web
// page, `readonly` doesn't stop it from sending requests or changing the page (see README.md).
pub fn Plan.propose<E>(
  edit self,
  horizon: Horizon,
  lookup: readonly fn(Str, Date) -> List<Opening> fails E,
) -> Report fails E {
  claim succeeds == sequencer.lookup_never_failed()
  claim if succeeds {
    @schedule.only_adds_bookings_to(old @schedule) and result.withdrawn.size == 0
  }

  claim if succeeds { @has_booked(old self, horizon, result, inspected: none) }

  outcome = @rebook(@schedule, horizon, lookup)
  proof proposal_is_reported(old @schedule, @schedule, outcome)
  outcome
}

// Records that a stage passed its inspection on `day`, as booked. All that it depends on has to
// have passed.
pub fn Plan.record_pass(edit self, stage: Str, day: Date) fails Refusal {
  claim succeeds == awaits_result(old @schedule, stage, day, day)
  claim if succeeds { records_pass(old @schedule, @schedule, stage, day) }
  claim every other: Text {
    other == stage or @schedule.entry(other) == (old @schedule).entry(other)
  }

  @schedule.pass(@find(stage), day, day, :new)
}

// Records that a stage passed the inspection that was booked for `day`, and took place on
// `real_day`, at most 180 days later. It withdraws each booking that depends on the stage and falls
// on or before the real day or has lost part of its wait, and all that depends on those. Then it
// books what it can, as `propose` does.
//
// If the lookup fails, the pass isn't recorded either.
pub fn Plan.record_late_pass<E>(
  edit self,
  stage: Str,
  day: Date,
  real_day: Date,
  horizon: Horizon,
  lookup: readonly fn(Str, Date) -> List<Opening> fails E,
) -> Report fails Refusal | E {
  claim succeeds
    == (awaits_result(old @schedule, stage, day, real_day) and sequencer.lookup_never_failed())
  claim if succeeds { records_pass(old @schedule, @schedule, stage, real_day) }
  claim if succeeds {
    report.withdraws_what_has_to_move(result, old @schedule, @schedule)
  }

  claim if succeeds { @has_booked(old self, horizon, result, inspected: stage) }

  id = @find(stage)
  var pulled = copy @schedule
  pulled.pass(id, day, real_day, :new)
  outcome = @rebook(pulled, horizon, lookup)
  proof late_pass_is_reported(old @schedule, pulled, @schedule, outcome, stage, id, real_day)
  outcome
}

// Records that a stage failed the inspection that was booked for `day`, and withdraws the bookings
// of all that depends on it. Then it books the reinspection and the rest, as `propose` does.
// `ready_again` is the earliest day on which the corrected work could be inspected. If the
// inspector came late, by at most 180 days, `real_day` says when, and the reinspection comes after
// that.
//
// If the lookup fails, the failed inspection isn't recorded either. To record it while the calendar
// is down, pass a lookup that finds nobody, and call `propose` later.
pub fn Plan.record_failure<E>(
  edit self,
  stage: Str,
  day: Date,
  ready_again: Date,
  horizon: Horizon,
  lookup: readonly fn(Str, Date) -> List<Opening> fails E,
  real_day: Date? = none,
) -> Report fails Refusal | E {
  spec came_on = real_day else day

  claim succeeds
    == (awaits_result(old @schedule, stage, day, came_on) and sequencer.lookup_never_failed())
  claim if succeeds {
    records_failure(old @schedule, @schedule, stage, came_on, ready_again)
  }

  claim if succeeds { report.withdraws_dependents(result, old @schedule, stage) }
  claim if succeeds {
    (old @schedule).stages.find(stage) is some(id) and @schedule.spares_the_rest(old @schedule, id)
  }

  claim if succeeds { @has_booked(old self, horizon, result, inspected: stage) }

  id = @find(stage)
  var pulled = copy @schedule
  pulled.fail_on(id, day, real_day else day, :new, ready_again)
  outcome = @rebook(pulled, horizon, lookup)
  proof failure_is_reported(
    old @schedule,
    pulled,
    @schedule,
    outcome,
    stage,
    id,
    came_on,
    ready_again,
  )
  outcome
}

// Gives up a stage's booking without a result, as when the work slips, the department declines the
// slot or nobody comes. It withdraws the bookings of all that depends on the stage too, and then
// books them again as `propose` does. `ready` replaces the stage's earliest day.
pub fn Plan.reschedule<E>(
  edit self,
  stage: Str,
  ready: Date,
  horizon: Horizon,
  lookup: readonly fn(Str, Date) -> List<Opening> fails E,
) -> Report fails Refusal | E {
  claim succeeds == (is_open(old @schedule, stage) and sequencer.lookup_never_failed())
  claim if succeeds { records_ready_day(old @schedule, @schedule, stage, ready) }
  claim if succeeds { report.withdraws_dependents(result, old @schedule, stage) }
  claim if succeeds { report.withdraws_stage(result, old @schedule, stage) }
  claim if succeeds {
    (old @schedule).stages.find(stage) is some(id) and @schedule.spares_the_rest(old @schedule, id)
  }

  claim if succeeds { @has_booked(old self, horizon, result, inspected: none) }

  id = @find_open(stage)
  var pulled = copy @schedule
  pulled.pull_back(id, ready)
  outcome = @rebook(pulled, horizon, lookup)
  proof rescheduling_is_reported(old @schedule, pulled, @schedule, outcome, stage, id, ready)
  outcome
}

// Sets or replaces one wait of a stage that hasn't passed. If the stage's booking now comes too
// soon, it withdraws that and all that depends on it. Then it books what it can, as `propose` does.
// A booking that could now be earlier stays until you reschedule it.
pub fn Plan.set_wait<E>(
  edit self,
  stage: Str,
  wait: Wait,
  horizon: Horizon,
  lookup: readonly fn(Str, Date) -> List<Opening> fails E,
) -> Report fails Refusal | E {
  spec found = (old @schedule).stages.find(stage)

  claim succeeds
    == (is_open(old @schedule, stage)
      and found is some(id)
      and stages.can_wait(old @schedule, id, wait)
      and sequencer.lookup_never_failed())
  claim if succeeds {
    found is some(id) and stages.sets_wait(@schedule, old @schedule, id, wait)
  }

  claim if succeeds { keeps_results(old @schedule, @schedule, cause: none) }
  claim if succeeds {
    report.withdraws_what_has_to_move(result, old @schedule, @schedule)
  }

  claim if succeeds { @has_booked(old self, horizon, result, inspected: none) }

  id = @find_open(stage)
  var pulled = copy @schedule
  stages.set_wait(edit pulled, id, wait)
  outcome = @rebook(pulled, horizon, lookup)
  proof change_is_reported(old @schedule, pulled, @schedule, outcome)
  outcome
}

// Replaces the crew's calendar, for past days too. It withdraws the bookings that now come too
// soon, and all that depends on those. Then it books what it can, as `propose` does. A booking that
// could now be earlier stays until you reschedule it.
pub fn Plan.set_crew_calendar<E>(
  edit self,
  crew_calendar: CrewCalendar,
  horizon: Horizon,
  lookup: readonly fn(Str, Date) -> List<Opening> fails E,
) -> Report fails Refusal | E {
  claim succeeds == (crew_calendar.working_week.size > 0 and sequencer.lookup_never_failed())
  claim if succeeds {
    @schedule.crew.calendar == crew_calendar and identical(@schedule.links, old @schedule.links)
  }

  claim if succeeds { keeps_results(old @schedule, @schedule, cause: none) }
  claim if succeeds {
    report.withdraws_what_has_to_move(result, old @schedule, @schedule)
  }

  claim if succeeds { @has_booked(old self, horizon, result, inspected: none) }

  var pulled = copy @schedule
  pulled.set_crew(Crew.of(crew_calendar))
  outcome = @rebook(pulled, horizon, lookup)
  proof change_is_reported(old @schedule, pulled, @schedule, outcome)
  outcome
}

// Takes a stage that has had no result out of the plan, with its waits and those after it, and
// withdraws its booking. Then it books what it can, as `propose` does. Every other booking stays.
//
// Each stage that depended on it directly takes over those of its dependencies that it lacks. They
// come after the stage's own, and bring no waits.
pub fn Plan.drop<E>(
  edit self,
  stage: Str,
  horizon: Horizon,
  lookup: readonly fn(Str, Date) -> List<Opening> fails E,
) -> Report fails Refusal | E {
  claim succeeds
    == ((old @schedule).entry(stage) is some(was)
      and not was.has_result()
      and sequencer.lookup_never_failed())
  claim if succeeds { records_drop(old @schedule, @schedule, stage) }
  claim if succeeds { loses_only_booking_of(old @schedule, @schedule, stage) }
  claim if succeeds { keeps_hold_points(old @schedule, @schedule, stage) }
  claim if succeeds { report.withdraws_only(result, old @schedule, stage) }
  claim if succeeds { @has_booked(old self, horizon, result, inspected: none) }

  id = @find(stage)
  entry = @schedule.stages.at(id)
  if entry.status is :passed(_) or entry.has_failed() { fail Refusal.has_result(stage) }

  rest = @schedule.without(id)
  outcome = @rebook(rest, horizon, lookup, dropped: id)
  proof drop_is_reported(old @schedule, rest, @schedule, outcome, stage)
  outcome
}

// Books what it can in `pulled`, which is the plan's schedule with a call's change made to it, and
// any bookings pulled back. The plan only changes once the lookup has given its last answer.
fn Plan.rebook<E>(
  edit self,
  pulled: Schedule,
  horizon: Horizon,
  lookup: readonly fn(Str, Date) -> List<Opening> fails E,
  dropped: StageId? = none,
) -> Report fails E {
  require if dropped is some(id) { @schedule.stages.has(id) }

  spec has_the_stages = report.lacks_only(old @schedule, pulled, dropped)

  claim if fails { identical(self, old self) }
  claim succeeds == sequencer.lookup_never_failed()
  claim @jurisdiction == old @jurisdiction
  claim if succeeds { report.is_true_of(result, @schedule) }
  claim if succeeds and has_the_stages { is_rebooked(old @schedule, pulled, @schedule, result) }
  claim if succeeds and has_the_stages { @has_booked_only_openings(horizon, result) }
  claim if succeeds and has_the_stages { @has_booked_all_it_could(horizon, result) }

  booked = sequencer.with_bookings(pulled, @jurisdiction, horizon, lookup)
  outcome = report.of_call(@schedule, pulled, booked, horizon, dropped)

  // This is about the lookup's answers, so it can't all be left to a lemma.
  prove if has_the_stages {
    every booking in outcome.booked { sequencer.was_offered(booking.visit, @jurisdiction, horizon) }
  } by {
    listed_bookings_are_new(@schedule, pulled, booked, outcome)
  }

  @schedule = booked
  outcome
}

fn Plan.find(self, stage: Str) -> StageId fails Refusal {
  id = @schedule.stages.find(stage) else fail :unknown_stage(stage)

  // The calls that take a lookup are generic, so their guards can use this test but not a claim.
  if not @schedule.stages.has(id) { never }
  id
}

// Finds a stage that hasn't passed.
fn Plan.find_open(self, stage: Str) -> StageId fails Refusal {
  id = @find(stage)
  if @schedule.stages.at(id).status is :passed(_) { fail :already_passed(stage) }
  id
}
