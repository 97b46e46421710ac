# permits

This Stet package plans a building project's inspections around its hold points, so that framing,
say, is never booked until after the foundation's inspection. You give it your stages and a *lookup*,
which is a function that says which inspectors are free on a day. It proposes a booking for each
stage, plans again when something changes, and reports what it can't book. It never books with the
building department itself. You do that, from its reports.

## Install it and plan a project

In your project, run `stet add PATH/TO/THIS/FOLDER local/permits`. The first install takes about 3
minutes on four cores, because it proves that the package can't panic or run forever. To prove the
rest of its claims too, run `stet prove deps`.

Put this program in src/main.stet, and run it with `stet run`.

```stet
import local/permits { Horizon, Opening, Plan, Stage }
import time { Date, TimeOfDay }

fn march(day: Int) -> Date { Date.of(2027, 3, day) else panic("March has no day {day}") }

// Lists who is free on a day, best choice first.
fn lookup(_jurisdiction: Str, day: Date) -> List<Opening> {
  nine = TimeOfDay { hour: 9, minute: 0, second: 0, ms: 0 }
  if day.weekday() <= 5 { [Opening { inspector: "Okafor", slot: nine }] } else { [] }
}

fn main() {
  var plan = Plan.new("Alder County", [
    Stage { name: "foundation", ready: march(1) },
    Stage { name: "framing", ready: march(3), depends_on: ["foundation"] },
    Stage { name: "insulation", ready: march(4), depends_on: ["framing"] },
  ])

  first = plan.propose(Horizon { first: march(1), last: march(8) }, lookup)
  for booking in first.booked { Console.print("book {booking.stage} on {booking.visit.day}") }
  for left in first.unbooked { Console.print("can't book {left.stage}: {left.obstacle}") }

  // The foundation fails on the 1st, and will be put right by the 5th.
  horizon = Horizon { first: march(2), last: march(8) }
  second = plan.record_failure("foundation", march(1), march(5), horizon, lookup)
  for booking in second.withdrawn { Console.print("cancel {booking.stage}") }
  for booking in second.booked { Console.print("book {booking.stage} on {booking.visit.day}") }
  for left in second.unbooked { Console.print("can't book {left.stage}: {left.obstacle}") }
}
```

It prints:

```text
book foundation on 2027-03-01
book framing on 2027-03-03
book insulation on 2027-03-04
cancel framing
cancel insulation
book foundation on 2027-03-05
book framing on 2027-03-08
can't book insulation: the horizon ends too soon
```

The *horizon* gives the first and last day for new bookings. Every call that takes a horizon and a
lookup books what it can, and returns a `Report`. Cancel its `withdrawn` bookings before you make its
`booked` ones, since a new booking may reuse a slot. demo/main.stet plans a whole house in this way.

## The calls

| Call | What it does |
|-|-|
| `Plan.new(jurisdiction, stages)` | Starts a plan. The crew's calendar is an optional third argument. |
| `add(stages)` | Adds stages, which may depend on those already there. |
| `propose(horizon, lookup)` | Books the stages that have no booking, and moves no others. |
| `record_pass(stage, day)` | Records a pass on the booked day. |
| `record_late_pass(stage, day, real_day, horizon, lookup)` | Records a pass on a later day than the booked one. |
| `record_failure(stage, day, ready_again, horizon, lookup)` | Records a failure, and books a reinspection. If the inspector came late, add `real_day:`. |
| `reschedule(stage, ready, horizon, lookup)` | Books a stage again when the work slips, the slot is declined or nobody comes. |
| `set_wait(stage, wait, horizon, lookup)` | Sets or replaces one of a stage's waits. A wait of 0 days removes it. |
| `set_crew_calendar(crew_calendar, horizon, lookup)` | Replaces the crew's calendar, for past days too. |
| `drop(stage, horizon, lookup)` | Takes out a stage that's no longer required, and frees its name. |
| `stages()`, `bookings()`, `status(stage)`, `failures(stage)`, `crew_calendar()` | Read the plan, with each inspection as it was booked. |
| `passed_inspection(stage)`, `failed_inspections(stage)` | Read the results, each with its booked `visit` and its `real_day`. |
| `json.encode(plan)`, `json.decode_strict<Plan>(text)` | Save and load the plan. |

A call that's refused fails with a `Refusal`, which says why. refusal.stet lists the reasons. Later
versions may add more, so give a `match` on them an `else` arm.

### Leave time for the work

A stage may have one *wait*, of 0 to 999 days, after each of its direct dependencies. That many
`:work` days or `:calendar` days have to lie between the two inspections, counting neither. A
reinspection ignores its stage's waits.

The *crew's calendar* says which days are work days. They're Monday to Friday, with no days off,
unless you change them. An inspection can still be on any day that the lookup offers.

```stet
cure = Wait { after: "foundation", days: 7, kind: :calendar }
framing = Stage { name: "framing", ready: march(1), depends_on: ["foundation"], waits: [cure] }

short_week = CrewCalendar { working_week: [:monday, :tuesday, :wednesday], days_off: [march(17)] }
report = plan.set_crew_calendar(short_week, horizon, lookup)
```

### Record results

A result always names the booked day, so that one that's sent twice is refused. If the inspector came
late, give the *real day* too, which may be up to 180 days later. Whatever has to follow the
inspection then follows the real day.

**Record your results before any other change.** Until you do, the package takes the inspection to be
still to come. A new wait, a new crew's calendar, a rescheduling or a drop can then withdraw it with
no warning, and its result is refused for the day that it took place.

**Results are final, so keep a save from before each one.** A mistyped real day that's within the 180
days is accepted, and only loading an earlier save undoes it.

### Save and load

**Load with `json.decode_strict`,** even if the plan is inside a record of your own. `json.decode` and
`json.try_decode` skip a field that they don't know. A file in which `waits` or `days_off` is
misspelled would load without it, and stages could then be booked too soon.

An unknown field fails with a `json.Error` whose `path` names it, as in `stages[1].wails`. Show the
error's `public_message()`, since its plain text leaves out a name that's nothing like a real one. For
a field that follows `booked` or `passed` inside a `status`, the path names only that status.

### Write a lookup

A lookup may read a calendar from memory, a file or a `readonly` port, and may print. Except in a web
page, the compiler refuses one that changes anything else or sends any HTTP request, even a GET. So
fetch a web calendar before the call. If nobody is free, the lookup is asked about every day to the
end of the horizon, so end the horizon where the department's calendar does.

**If the lookup fails, nothing is recorded,** and your call fails with the same failure. To record a
result or a change while the calendar is down, pass `(_, _) => []`, and call `propose` later.

**A live calendar shows a withdrawn slot as taken until you cancel it.** To use that slot again, pass
`(_, _) => []` in the same way, cancel what's withdrawn, and then call `propose`.

**On the web, a page's lookup isn't stopped from sending requests or changing the page.** If yours
posts to the department's booking address, a proposal books. So fetch the calendar first, and make the
lookup a stored function by calling it with `_`. The compiler then refuses one that sends a request,
prints or uses the page's vars.

```stet
fn free_on(calendar: Map<Date, List<Opening>>, _jurisdiction: Str, day: Date) -> List<Opening> {
  calendar.get(day) else []
}

// In an action, once `calendar` has been fetched:
lookup = free_on(calendar, _, _)
report = plan.propose(horizon, lookup)
```

## Limits

- Names of stages and inspectors are compared exactly, so two spellings of an inspector are two
  people. "Okafor" and "okafor" can both be booked for the same time.
- A new hold point can't go in front of an existing stage, even under a dropped stage's name. A
  stage's dependencies change only when one of them is dropped.
- A stage that has failed can't be dropped, even if it's then waived. It holds up the stages behind it
  until it passes.
- A `Report` can't be written as JSON as it stands. Copy it into types of your own, with each obstacle
  as text.
- The package has no clock. Start each horizon on the first day that you can still book. Overdue
  bookings aren't reported, so look in `bookings()` for days that have gone by.
- A slot is a day and a starting time, with no length, and a plan knows only its own bookings. Your
  lookup has to leave out slots that overlap, and those that other plans have taken.
- The package doesn't search for the best arrangement, or move a booking to make room. With very few
  slots, a stage or even a reinspection can be left unbooked though another arrangement would fit.
- A booking that could now be earlier, as after a drop or a shorter wait, stays until you reschedule
  it.
- Time grows with the number of stages times the number of stages and dependencies. Planning 10,000
  stages several times over, as test/large.stet does, takes about 2 seconds and 35 MB.
- A drop can add many dependencies. With 1,000 stages on each side of the dropped one it adds a
  million, which takes about a second and 280 MB.

## What's proved

**Every plan keeps these rules.**
- No stage is booked on or before the day of any inspection that it depends on, however long the
  chain, or while one of those stands failed with no reinspection booked. For an inspection that has
  taken place, that's its real day. A reinspection comes after the real days of its stage's failures.
- No stage is booked before its ready day. One that has had no result is never booked with less than
  its full waits, by the crew's calendar as it now is.
- No two stages have the same inspector in the same slot, counting the slots of past inspections.
- No stage has a result until all that it depends on has passed.

**Every call that books keeps these promises.**
- Each new booking is within the horizon, in a slot that the lookup offered for the plan's
  jurisdiction during that call.
- An unbooked stage skips a suitable day of the horizon only if the plan has used every slot that the
  lookup offered for that day.
- If you hold the plan's bookings and follow the report, you hold the plan's bookings again. You're
  never told to cancel one that you don't hold, or the inspection that just took place.
- The report's `unbooked` lists exactly the stages that are left without a booking or a pass.

**Each call is accepted, and withdraws bookings, exactly as this table says.** A call that's accepted
fails only if your lookup does, and any call that fails leaves the plan as it was. A booking *comes too
soon* if it's on or before the real day of a dependency, or lacks part of a wait that applies to it.

| Call | It's accepted if | It withdraws |
|-|-|-|
| `propose` | always | nothing |
| `record_pass` | the stage is booked for that day, and all that it depends on has passed | nothing |
| `record_late_pass` | the same holds, and the real day is 0 to 180 days later | the bookings that now come too soon, and those that depend on them |
| `record_failure` | the same holds as for a late pass | the bookings that depend on the stage |
| `reschedule` | the stage exists and hasn't passed | the stage's booking, and those that depend on it |
| `set_wait` | the stage exists and hasn't passed, and the wait is 0 to 999 days after a direct dependency | the bookings that now come too soon, and those that depend on them |
| `set_crew_calendar` | the working week has a day | the bookings that now come too soon, and those that depend on them |
| `drop` | the stage exists and has had no result | the stage's booking |

**The plan holds just what you put in it.**
- A call records the stages, result, ready day, wait or calendar that you give it, and otherwise
  changes only bookings. No call undoes a result.
- A drop removes the stage, its waits and the waits after it. The stages that depended on it directly
  take over those of its dependencies that they lack, with no waits. So every other stage stays behind
  just the inspections that it was behind before, apart from the dropped one.
- The calls that read a plan leave out no stage, booking, result or wait above 0.
- A plan is saved as a `SavedPlan` that has all of it. If a `SavedPlan` loads, the plan has exactly
  what was in it. A result with no saved real day is loaded as being on its booked day.

**No call panics or runs forever,** and nor does saving a plan or loading any text as one. A damaged
file fails with a `json.Error`, unless it still reads as a plan that keeps the rules.

### Where the proofs stop

- The calls are proved with a stand-in for your lookup, which may fail or answer anything. If yours
  panics or never answers, so does the call.
- Loading doesn't check that a lookup once offered the bookings, so a file that was edited to name
  another inspector or day may load. Nor does it apply the limit of 180 days.
- Running out of memory isn't ruled out, and Stet's standard library is taken to do what it claims.

## What's only tested

These are checked by examples, by sweeps of small cases, and by random projects that are compared with
a separate diary.
- Scarce slots go to reinspections, and then to the longest chains, counting their waits.
- A report gives the right obstacles, a refusal gives the right reason, and lists are in order, even
  after a drop.
- A list of stages is refused only for a repeated name, an unknown dependency, a real cycle or a bad
  wait, such as a second one after the same dependency.
- Each `Weekday`, such as `:monday`, stands for the right day of the week.
- In one call, the lookup is asked about a day at most once, and only if a stage is due that day.
- The compiler refuses a command's lookup that writes a file, and a web page's stored function that
  sends a request or changes a var.
- A `SavedPlan` comes back from JSON as it was, and loads if it keeps the rules. Files from earlier
  versions still load, and `json.decode_strict` refuses an unknown field anywhere in a plan.
- A program that calls the package can pass `must not panic`, so long as its lookup can't panic. Its
  calls are then proved again with that lookup, which adds up to a minute the first time.
- The package installs in a new project, where the first example prints what's shown. That's checked
  by slow/install.sh, which `stet test --scripts` leaves out.
