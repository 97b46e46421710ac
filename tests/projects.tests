// Runs random projects, and checks each report against the diary in diary.tests.
import json
import permits {
  CrewCalendar, Horizon, Inspection, Opening, Plan, Report, Stage, Visit, Wait, Weekday,
}
import random
import time { Date }

import ./diary { Diary }
import ./helpers { day, days, opening, stage }

fn random_wait(edit rng: random.Rng, after: Str) -> Wait {
  Wait { after, days: rng.below(4), kind: if rng.below(3) == 0 { :calendar } else { :work } }
}

// Its days are out of order, and may be repeated.
fn random_crew_calendar(edit rng: random.Rng) -> CrewCalendar {
  CrewCalendar {
    working_week: List.filled_by(1 + rng.below(14), _ => Weekday.all[rng.below(7)]),
    days_off: List.filled_by(rng.below(6), _ => day(rng.below(20))),
  }
}

// Two inspectors' free slots, out of order and with repeats, and with no regard for what's booked.
fn random_calendar(edit rng: random.Rng) -> List<Visit> {
  List.filled_by(rng.below(50), _ => {
    free = opening(["Ana", "Bo"][rng.below(2)], 9 + rng.below(2))
    Visit { day: day(rng.below(20)), inspector: free.inspector, slot: free.slot }
  })
}

// The lookup goes through a port, so that the diary can see what it was asked.
port Department {
  openings(on: Date) readonly -> List<Opening>
}

type Published { calendar: List<Visit> }

Published is Department {
  fn openings(self, on: Date) -> List<Opening> {
    @calendar
      .filter(visit => visit.day == on)
      .map(visit => Opening { inspector: visit.inspector, slot: visit.slot })
  }
}

fn lookup(_jurisdiction: Str, on: Date) -> List<Opening> { Department.openings(on) }

// What the contractor may do next, and how often.
table Step          | weight: Size {
  add_stages        | 5
  propose           | 5
  record_result     | 25
  reschedule        | 5
  set_wait          | 10
  set_crew_calendar | 5
  drop              | 11
}

// Counts what happened in a project, so that tests can show that the projects aren't too tame.
type Tally {
  // How many bookings that depended on a late pass were withdrawn by it, and how many were kept.
  lost_to_late_passes: Int = 0,
  kept_by_late_passes: Int = 0,
  // How many bookings were withdrawn by a new wait, and how many by a new crew's calendar.
  lost_to_waits: Int = 0,
  lost_to_calendars: Int = 0,
  // How many drops were refused, how many others kept a dependent's booking, and how many bookings
  // the drops made.
  refused_drops: Int = 0,
  drops_with_booked_dependents: Int = 0,
  booked_by_drops: Int = 0,
  // How many dependencies were taken over from dropped stages.
  taken_over: Int = 0,
}

type Project {
  has_waits: Bool,
  has_drops: Bool,
  rng: random.Rng,
  plan: Plan,
  diary: Diary = Diary {},
  tally: Tally = Tally {},
}

// What one step may book, and how many questions the lookup had been asked before it.
type Turn { horizon: Horizon, calendar: [Visit], earlier_questions: Size }

fn Project.follow(edit self, report: Report, moved: [Text], turn: Turn) {
  asked = Department.openings.calls[turn.earlier_questions..].map(call => call.args.on)
  @diary.follow(report, moved, turn.horizon, turn.calendar, asked)
}

fn Project.random_stage(edit self) -> Text { @diary.order[@rng.below(@diary.order.size)] }

// Adds up to three stages, which the plan is given out of order.
fn Project.add_stages(edit self) {
  var more = List<Stage>()
  for _ in 0..=@rng.below(3) {
    needs = @diary.stages.keys().filter(_ => @rng.below(4) == 0)
    waited_for = needs.filter(_ => @has_waits and @rng.below(3) > 0)
    waits = waited_for.map(needed => random_wait(edit @rng, needed))
    added = stage(@diary.unused_name(), needs, ready: @rng.below(8), waits: waits)
    @diary.stages[added.name] = added
    more.push(added)
  }

  @rng.shuffle(edit more)
  @plan.add(more)
  @diary.order = @plan.stages().map(listed => listed.name)
  expect @diary.order.sorted() == @diary.stages.keys().sorted()
  for at, name in @diary.order {
    expect @diary.order[..at].all(earlier => not @diary.stages[earlier].depends_on.has(name))
  }
}

// Passes or fails a stage, on time or late, if it's booked.
fn Project.record_result(edit self, turn: Turn) {
  name = @random_stage()
  visit = @diary.booked.get(name) else return
  if @diary.is_on_hold(name) {
    expect @plan.record_pass(name, visit.day) fails :on_hold(_, _)
    return
  }

  too_late = visit.day.plus_days(181) else panic("that's in 2027")
  expect @plan.record_late_pass(
    name, visit.day, too_late, turn.horizon, lookup,
  ) fails :too_long_after_booked_day(_, _)

  _ = @diary.booked.swap_remove(name)
  real_day = if @rng.below(2) == 0 { visit.day.plus_days(@rng.below(6)) } else { none }
  if @rng.below(2) == 0 {
    @record_failure(name, visit, real_day, turn)
  } else if real_day is some(came_on) {
    @record_late_pass(name, visit, came_on, turn)
  } else {
    @plan.record_pass(name, visit.day)
    @diary.passed[name] = Inspection { visit, real_day: visit.day }
  }
}

fn Project.record_failure(edit self, name: Str, visit: Visit, real_day: Date?, turn: Turn) {
  ready = day(@rng.below(12))
  report = @plan.record_failure(name, visit.day, ready, turn.horizon, lookup, real_day)
  @diary.failed.push((name, Inspection { visit, real_day: real_day else visit.day }))
  @diary.stages[name].ready = ready
  @follow(report, [name], turn)
}

fn Project.record_late_pass(edit self, name: Str, visit: Visit, real_day: Date, turn: Turn) {
  report = @plan.record_late_pass(name, visit.day, real_day, turn.horizon, lookup)
  @diary.passed[name] = Inspection { visit, real_day }
  dependents = @diary.booked_from([name])
  @tally.lost_to_late_passes += report.withdrawn.size
  @tally.kept_by_late_passes += dependents.size - report.withdrawn.size
  too_soon = dependents.filter(other => @diary.booked[other].day <= real_day)
  @follow(report, too_soon + @diary.cut_short(), turn)
}

fn Project.reschedule(edit self, turn: Turn) {
  name = @random_stage()
  if @diary.passed.has(name) { return }
  ready = day(@rng.below(12))
  report = @plan.reschedule(name, ready, turn.horizon, lookup)
  @diary.stages[name].ready = ready
  @follow(report, [name], turn)
}

fn Project.set_wait(edit self, turn: Turn) {
  name = @random_stage()
  if @diary.passed.has(name) { return }
  after = @rng.choice(@diary.stages[name].depends_on) else return
  wait = random_wait(edit @rng, after)
  report = @plan.set_wait(name, wait, turn.horizon, lookup)
  @diary.stages[name].waits.retain(other => other.after != wait.after)
  @diary.stages[name].waits.push(wait)
  @tally.lost_to_waits += report.withdrawn.size
  @follow(report, @diary.cut_short(), turn)
}

fn Project.set_crew_calendar(edit self, turn: Turn) {
  @diary.crew_calendar = random_crew_calendar(edit @rng)
  report = @plan.set_crew_calendar(@diary.crew_calendar, turn.horizon, lookup)
  @tally.lost_to_calendars += report.withdrawn.size
  @follow(report, @diary.cut_short(), turn)
}

// Lists each stage with each that it depends on, directly or not, going only by the plan's own
// list.
fn hold_points(plan: Plan) -> List<(Text, Text)> {
  listed = Diary { stages: Map.of(plan.stages(), it => (it.name, it)) }
  names = listed.stages.keys()
  names.flat_map(name => names.filter(on => listed.depends(name, on)).map(on => (name, on)))
}

fn Project.drop(edit self, turn: Turn) {
  // The booked stages have the most to lose, so they're three times as likely.
  choices = @diary.order + @diary.booked.keys() + @diary.booked.keys()
  name = choices[@rng.below(choices.size)]
  if @diary.passed.has(name) or not @diary.failures(name).is_empty() {
    expect @plan.drop(name, turn.horizon, lookup) fails :has_result(_)
    @tally.refused_drops += 1
    return
  }

  to_keep = hold_points(@plan).filter(((later, earlier)) => later != name and earlier != name)
  report = @plan.drop(name, turn.horizon, lookup)
  expect hold_points(@plan) == to_keep
  if @diary.booked_from([name]).size > 1 { @tally.drops_with_booked_dependents += 1 }
  @tally.booked_by_drops += report.booked.size
  @tally.taken_over += @diary.order.sum(other => @diary.takes_over(other, name).size)
  @diary.forget(name)
  @follow(report, [name], turn)
  expect @plan.status(name) fails :unknown_stage(_)
  if @diary.order.is_empty() { @add_stages() }
}

fn Project.may_take(self, step: Step) -> Bool {
  match step {
    :add_stages | :propose | :record_result | :reschedule => true
    :set_wait | :set_crew_calendar => @has_waits
    :drop => @has_drops
  }
}

fn Project.take_step(edit self, calendar: [Visit]) {
  horizon = days(@rng.below(8), 4 + @rng.below(16))
  turn = Turn { horizon, calendar, earlier_questions: Department.openings.calls.size }
  steps = Step.all.filter(step => @may_take(step)).flat_map(step => List.filled(step.weight, step))
  match steps[@rng.below(steps.size)] {
    :add_stages => @add_stages()
    :propose => @follow(@plan.propose(horizon, lookup), [], turn)
    :record_result => @record_result(turn)
    :reschedule => @reschedule(turn)
    :set_wait => @set_wait(turn)
    :set_crew_calendar => @set_crew_calendar(turn)
    :drop => @drop(turn)
  }
}

fn run_project(seed: u64, has_waits: Bool = false, has_drops: Bool = false) -> Project {
  var project = Project { has_waits, has_drops, rng: random.new(seed), plan: Plan.new("Alder", []) }
  for _ in 0..2 { project.add_stages() }
  for _ in 0..40 {
    calendar = random_calendar(edit project.rng)
    with Department = Published { calendar } { project.take_step(calendar) }
    if project.rng.below(8) == 0 {
      project.plan = json.decode_strict<Plan>(json.encode(project.plan))
    }

    project.diary.check(project.plan)
  }

  project
}

test "a project keeps every rule, whatever happens to it" (seed: u64) { _ = run_project(seed) }

test "a project with waits keeps every rule" (seed: u64) { _ = run_project(seed, has_waits: true) }

test "a project whose stages may be dropped keeps every rule" (seed: u64) {
  _ = run_project(seed, has_waits: true, has_drops: true)
}

test "the random projects get far enough to pass and fail many inspections" {
  projects = List.filled_by(20, seed => run_project(u64(seed)))
  expect projects.sum(project => project.diary.passed.size) >= 40
  expect projects.sum(project => project.diary.failed.size) >= 40
}

test "the random projects' late passes both withdraw and keep many dependent bookings" {
  projects = List.filled_by(60, seed => run_project(u64(seed)))
  expect projects.sum(project => project.tally.lost_to_late_passes) >= 20
  expect projects.sum(project => project.tally.kept_by_late_passes) >= 20
}

test "the random projects with waits have many results, and lose bookings to each kind of change" {
  projects = List.filled_by(50, seed => run_project(u64(seed), has_waits: true))
  expect projects.sum(project => project.diary.passed.size) >= 50
  expect projects.sum(project => project.diary.failed.size) >= 50
  expect projects.sum(project => project.tally.lost_to_late_passes) >= 20
  expect projects.sum(project => project.tally.lost_to_waits) >= 20
  expect projects.sum(project => project.tally.lost_to_calendars) >= 20
}

test "the random projects' drops are often refused, keep dependent bookings and make new ones" {
  projects = List.filled_by(50, seed => run_project(u64(seed), has_waits: true, has_drops: true))
  expect projects.sum(project => project.tally.refused_drops) >= 20
  expect projects.sum(project => project.tally.drops_with_booked_dependents) >= 20
  expect projects.sum(project => project.tally.booked_by_drops) >= 20
  expect projects.sum(project => project.tally.taken_over) >= 20
}
