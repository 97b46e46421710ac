// A contractor's own diary, which projects.tests checks a plan against. It knows only what the
// caller does, and its rules come from the words of SPEC.md, README.md and NOTES.md.
import permits { Booking, CrewCalendar, Horizon, Inspection, Plan, Report, Stage, Visit, Weekday }
import time { Date }

pub data Diary {
  crew_calendar: CrewCalendar = CrewCalendar {},
  stages: Map<Text, Stage> = Map(),
  booked: Map<Text, Visit> = Map(),
  passed: Map<Text, Inspection> = Map(),
  failed: List<(Text, Inspection)> = [],
  // The stages' names, in the order of `Plan.stages`.
  order: List<Text> = [],
}

// Whether a stage depends on another, directly or not.
pub fn Diary.depends(self, name: Str, on: Str) -> Bool {
  @stages[name].depends_on.any(needed => needed == on or @depends(needed, on))
}

pub fn Diary.is_on_hold(self, name: Str) -> Bool {
  @stages.keys().any(other => @depends(name, other) and not @passed.has(other))
}

// The day that the stage is booked for, or really passed on.
fn Diary.standing(self, name: Str) -> Date? {
  @booked.get(name)?.day else @passed.get(name)?.real_day
}

// Lists the booked stages that are one of these, or depend on one.
pub fn Diary.booked_from(self, causes: [Text]) -> List<Text> {
  @booked.keys().filter(name => causes.any(cause => name == cause or @depends(name, cause)))
}

pub fn Diary.failures(self, name: Str) -> List<Inspection> {
  @failed.filter(failure => failure.0 == name).map(failure => failure.1)
}

fn Diary.visits(self) -> List<Visit> {
  @booked.values()
    + @passed.values().map(pass => pass.visit)
    + @failed.map(failure => failure.1.visit)
}

fn Diary.is_work_day(self, on: Date) -> Bool {
  @crew_calendar.working_week.has(Weekday.all[on.weekday() - 1])
    and not @crew_calendar.days_off.has(on)
}

// Whether this day would give the stage each wait that applies to it.
fn Diary.meets_waits(self, name: Str, on: Date) -> Bool {
  if @passed.has(name) or not @failures(name).is_empty() { return true }
  @stages[name].waits.all(wait => {
    earlier = @standing(wait.after) else return false
    between = earlier.through(on).filter(it => it != earlier and it != on)
    between.count(it => wait.kind is :calendar or @is_work_day(it)) >= wait.days
  })
}

// Lists the stages whose bookings lack part of a wait.
pub fn Diary.cut_short(self) -> List<Text> {
  @booked.keys().filter(name => not @meets_waits(name, @booked[name].day))
}

fn Diary.may_inspect(self, name: Str, on: Date) -> Bool {
  on >= @stages[name].ready
    and @meets_waits(name, on)
    and @failures(name).all(failure => failure.real_day < on)
    and @stages.keys().filter(other => @depends(name, other)).all(other => {
      @standing(other) is some(earlier)
        and earlier < on
        and @failures(other).all(failure => failure.real_day < on)
    })
}

// The length of the longest chain behind this stage.
fn Diary.chain(self, name: Str) -> Int {
  behind = @stages.values().filter(other => other.depends_on.has(name))
  behind
      .map(other => {
        1
          + other.waits.filter(wait => wait.after == name).sum(wait => wait.days)
          + @chain(other.name)
      })
      .max()
    else 0
}

// The most urgent stage has the lowest rank.
fn Diary.rank(self, name: Str) -> (Bool, Int, Int) {
  (@failures(name).is_empty(), -@chain(name), @order.find(name) else panic("{name} isn't listed"))
}

// Checks, once a report is in the diary, who got each day's slots and which days were asked about.
fn Diary.check_choices(self, report: Report, horizon: Horizon, calendar: [Visit], asked: [Date]) {
  open = report.booked.map(booking => booking.stage) + report.unbooked.map(left => left.stage)
  made = report.booked.map(booking => booking.visit)
  earlier_visits = @visits().filter(visit => not made.has(visit))
  var due_days = List<Date>()
  for on in horizon.first.through(horizon.last) {
    due = open.filter(name => @may_inspect(name, on) and (@booked.get(name)?.day else on) >= on)
    if not due.is_empty() { due_days.push(on) }

    var free = List<Visit>()
    for visit in calendar {
      if visit.day == on and not earlier_visits.has(visit) { free.push_unique(visit) }
    }

    for turn, name in due.sorted_by(name => @rank(name)).first_items(free.size) {
      expect @booked.get(name) == free[turn]
    }
  }

  expect asked == due_days
}

fn is_earliest_first(bookings: [Booking]) -> Bool {
  bookings.map(booking => (booking.visit.day, booking.visit.slot)).is_sorted()
}

// Copies a report into the diary. `moved` has the stage that failed, was rescheduled or was
// dropped, or those that come too soon after a late pass or a change.
pub fn Diary.follow(
  edit self,
  report: Report,
  moved: [Text],
  horizon: Horizon,
  calendar: [Visit],
  asked: [Date],
) {
  lost = @booked_from(moved)
  expect report.withdrawn.map(booking => booking.stage).sorted() == lost.sorted()
  for booking in report.withdrawn { expect @booked.swap_remove(booking.stage) == booking.visit }

  for booking in report.booked {
    expect @standing(booking.stage) is none
    expect calendar.has(booking.visit) and horizon.first <= booking.visit.day <= horizon.last
    expect booking.is_reinspection == (@failures(booking.stage).size > 0)
    @booked[booking.stage] = booking.visit
  }

  left = @stages.keys().filter(name => @standing(name) is none)
  expect report.unbooked.map(unbooked => unbooked.stage) == @order.filter(name => left.has(name))
  expect is_earliest_first(report.withdrawn) and is_earliest_first(report.booked)
  @check_choices(report, horizon, calendar, asked)

  // No stage went without, or took a later day, while a slot that would have done stayed empty.
  for free in calendar {
    if not horizon.first <= free.day <= horizon.last or @visits().has(free) { continue }
    for name in left { expect not @may_inspect(name, free.day) }
    for booking in report.booked {
      expect booking.visit.day <= free.day or not @may_inspect(booking.stage, free.day)
    }
  }

  for unbooked in report.unbooked {
    needs = @stages[unbooked.stage].depends_on
    has_day = horizon.first.through(horizon.last).any(on => @may_inspect(unbooked.stage, on))
    match unbooked.obstacle {
      :waits_for(needed) => expect needs.has(needed) and left.has(needed)
      :past_horizon => expect not has_day and not needs.any(needed => left.has(needed))
      :no_inspector => expect has_day
    }
  }
}

// Lists the dependencies that a stage gains if `dropped` is dropped.
pub fn Diary.takes_over(self, name: Str, dropped: Str) -> List<Text> {
  own = @stages[name].depends_on
  @stages[dropped].depends_on.filter(needed => own.has(dropped) and not own.has(needed))
}

// Takes a stage out of the diary, apart from its booking, which a report has to withdraw.
pub fn Diary.forget(edit self, name: Str) {
  @order.retain(other => other != name)
  for other in @order {
    gained = @takes_over(other, name)
    @stages[other].depends_on.extend(gained)
    @stages[other].depends_on.retain(needed => needed != name)
    @stages[other].waits.retain(wait => wait.after != name)
  }

  @stages.retain((other, _) => other != name)
}

pub fn Diary.check(self, plan: Plan) {
  for name, visit in @booked { expect @may_inspect(name, visit.day) }
  expect Set.of(@visits()).size == @visits().size
  expect is_earliest_first(plan.bookings())
  expect Map.of(plan.bookings(), booking => (booking.stage, booking.visit)) == @booked
  for name, pass in @passed { expect plan.status(name) == :passed(pass.visit) }
  expect plan.crew_calendar() == @crew_calendar
  expect plan.stages().map(listed => listed.name) == @order
  for listed in plan.stages() {
    expect listed.ready == @stages[listed.name].ready
    expect listed.depends_on == @stages[listed.name].depends_on
    expect Set.of(listed.waits) == Set.of(@stages[listed.name].waits.filter(wait => wait.days > 0))
  }

  for name, _ in @stages {
    expect plan.passed_inspection(name) == @passed.get(name)
    expect plan.failed_inspections(name) == @failures(name)
    expect plan.failures(name) == @failures(name).map(failure => failure.visit)
  }
}

// It may be a name that a dropped stage had.
pub fn Diary.unused_name(self) -> Text {
  var number = 0
  while @stages.has("stage {number}") { number += 1 }
  "stage {number}"
}
