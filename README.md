# permits

A Stet package that orders a building project's inspections around its hold points. You give it the
stages and a lookup that says which inspectors are free. It proposes a booking for each stage, leaves
time for the work between them, plans again when an inspection fails or is late, and reports what it
can't book. It books nothing with the department itself: you do that, from its reports.

Add it to your project with `stet add PATH/TO/THIS/FOLDER local/permits`. That proves on your
machine that the package can't panic or run forever, which took 3 minutes on four cores with no
proofs remembered. `stet prove deps` then proves the rest of its claims.

```stet
import local/permits { Horizon, Opening, Plan, Stage }
import time { Date, TimeOfDay }

fn march(day: Int) -> Date { Date.of(2027, 3, day) else panic("March has no day {day}") }

// Lists who is free on a day, best choice first.
fn lookup(_jurisdiction: Str, day: Date) -> List<Opening> {
  nine = TimeOfDay { hour: 9, minute: 0, second: 0, ms: 0 }
  if day.weekday() <= 5 { [Opening { inspector: "Okafor", slot: nine }] } else { [] }
}

fn main() {
  var plan = Plan.new("Alder County", [
    Stage { name: "foundation", ready: march(1) },
    Stage { name: "framing", ready: march(3), depends_on: ["foundation"] },
    Stage { name: "insulation", ready: march(4), depends_on: ["framing"] },
  ])

  first = plan.propose(Horizon { first: march(1), last: march(8) }, lookup)
  for booking in first.booked { Console.print("book {booking.stage} on {booking.visit.day}") }
  for left in first.unbooked { Console.print("can't book {left.stage}: {left.obstacle}") }

  // The foundation fails on the 1st, and will be put right by the 5th.
  horizon = Horizon { first: march(2), last: march(8) }
  second = plan.record_failure("foundation", march(1), march(5), horizon, lookup)
  for booking in second.withdrawn { Console.print("cancel {booking.stage}") }
  for booking in second.booked { Console.print("book {booking.stage} on {booking.visit.day}") }
  for left in second.unbooked { Console.print("can't book {left.stage}: {left.obstacle}") }
}
```

It prints:

```text
book foundation on 2027-03-01
book framing on 2027-03-03
book insulation on 2027-03-04
cancel framing
cancel insulation
book foundation on 2027-03-05
book framing on 2027-03-08
can't book insulation: the horizon ends too soon
```

demo/main.stet plans a whole house.

| Call | What it does |
|-|-|
| `Plan.new(jurisdiction, stages)` | Starts a plan. It refuses a repeated name, an unknown dependency, a cycle or a bad wait. The crew's calendar is an optional third argument. |
| `add(stages)` | Adds more stages, which may depend on those already there. |
| `propose(horizon, lookup)` | Books each stage that has no booking, and leaves the other bookings alone. |
| `record_pass(stage, day)` | Records that the inspection booked for that day passed on that day. |
| `record_late_pass(stage, day, real_day, horizon, lookup)` | Records that it passed on a later day, withdraws the bookings that now come too soon and those that depend on them, and books what it can. |
| `record_failure(stage, day, ready_again, horizon, lookup)` | Records that it failed, withdraws the bookings that depend on it, and books the reinspection and the rest. If the inspector came late, add `real_day:`. |
| `reschedule(stage, ready, horizon, lookup)` | Withdraws and books again in the same way, but with no result: the work slipped, the slot was declined or nobody came. |
| `set_wait(stage, wait, horizon, lookup)` | Sets or replaces one wait of a stage that hasn't passed, withdraws the bookings that now come too soon and those that depend on them, and books what it can. |
| `set_crew_calendar(crew_calendar, horizon, lookup)` | Replaces the crew's calendar, for past days too, and withdraws and books in the same way. |
| `drop(stage, horizon, lookup)` | Takes out a stage that has had no result, hands its dependencies to those that depended on it, withdraws only its own booking, and books what it can. |
| `stages()`, `bookings()`, `status(stage)`, `failures(stage)` | Read the plan. They give each stage with its waits, and each inspection as it was booked. |
| `crew_calendar()` | Reads the crew's calendar. |
| `passed_inspection(stage)`, `failed_inspections(stage)` | Read the results, each with the `visit` that was booked and its `real_day`. |
| `json.encode(plan)`, `json.decode_strict<Plan>(text)` | Save and load it. Loading refuses an unknown field, at any depth, and names it. |

- **Reports.** A call that books returns `withdrawn`, `booked` and `unbooked`. Cancel the withdrawn
  bookings first, since a new one may reuse a slot.
- **Record your results before any other change.** The package has no clock, so until you record an
  inspection's result, it takes that inspection to be still to come. A new wait, a new crew's
  calendar, a rescheduling or a drop can then withdraw it, with no warning, and its result is
  refused for the day that it took place. Once it's recorded, no change undoes it.
- **Refusals.** A call that's refused fails with a `Refusal`, which gives the reason. Later versions
  may add reasons, so a `match` on every reason needs an `else` arm, or else a new arm each time.
- **Waits** leave time for the work. A stage may have one, of 0 to 999 days, after each of its direct
  dependencies. That many `:work` days or `:calendar` days have to lie between the two inspections,
  counting neither. Once a stage has had a result its own waits no longer apply, so a reinspection
  ignores them. To take a wait away, set it to 0.
  ```stet
  cure = Wait { after: "foundation", days: 7, kind: :calendar }
  framing = Stage { name: "framing", ready: march(1), depends_on: ["foundation"], waits: [cure] }

  longer = Wait { after: "framing", days: 5, kind: :work }
  report = plan.set_wait("insulation", longer, horizon, lookup)
  ```
  A wait is refused with `wait_out_of_range`, `not_a_dependency` or, if a new stage has two after the
  same dependency, `duplicate_wait`.
- **The crew's calendar** says which days are work days: those in its `working_week` that aren't in
  its `days_off`. It's Monday to Friday and none unless you give them, and a week with no days is
  refused with `empty_working_week`. An inspection can still be on any day that the lookup offers.
  ```stet
  // Rain is due on the 17th.
  var crew_calendar = plan.crew_calendar()
  crew_calendar.days_off.push(march(17))
  report = plan.set_crew_calendar(crew_calendar, horizon, lookup)
  ```
  After a shorter wait or fewer days off, a booking that could be earlier stays until you
  `reschedule` it.
- **If the inspector comes late,** name the booked day, so that a result that's sent twice is
  refused, and give the real day as well. Whatever has to follow the inspection then follows the real
  day. One before the booked day is refused with `before_booked_day`, and one more than 180 days
  after it with `too_long_after_booked_day`.
  ```stet
  // The foundation was booked for the 1st, and passed on the 3rd.
  report = plan.record_late_pass("foundation", march(1), march(3), horizon, lookup)

  // Or it failed on the 3rd, and will be put right by the 5th.
  report = plan.record_failure("foundation", march(1), march(5), horizon, lookup, real_day: march(3))
  ```
- **Results are final.** A mistyped real day that's within the 180 days is accepted, and is undone
  only by loading an earlier save. So keep a save from before each result. A plan that was already
  saved with a real day beyond that limit still loads.
- **A stage that's no longer required** can be dropped, and its name used again. Its waits go with
  it, and so do those that other stages had after it. Every other booking stays, even one that could
  now be earlier. A stage that has passed or failed is refused with `has_result`.
  ```stet
  report = plan.drop("driveway", horizon, lookup)
  ```
  Each stage that depended on it directly takes over its dependencies, so if you dropped framing from
  the first example, insulation would depend on the foundation. A stage lists them after its own, in
  the dropped stage's order, leaving out any that it already has. They bring no waits, and a wait
  that it already has after one of them stays. From then on they're dependencies like any other.
- **Load with `json.decode_strict`,** even if the plan is inside a record of your own. An unknown
  field fails with a `json.Error`, whose `path` names it, as in `stages[1].wails`. Show the error's
  `public_message()`, since its plain text leaves out a name that's nothing like a real one. For a
  field that follows `booked` or `passed` inside a `status`, the path names only that status.

  `json.decode` and `json.try_decode` load a plan too, but skip a field that they don't know. So a
  file in which `waits`, `crew_calendar` or `days_off` is misspelled loads without it, and stages may
  then be booked too soon.
- **The horizon** is the first and last day for new bookings. The package has no clock, so start it
  on the first day that you can still book. If nobody is free, your lookup is asked about every day
  up to the last, so end it where the department's calendar does if asking is slow.
- **The lookup** may read a calendar from memory, a file or a `readonly` port, and may print. Except
  in a web page, the compiler refuses one that changes anything else. It also refuses any HTTP
  request, even a GET, so fetch a web calendar before the call.

  **In a web page, that isn't so:** a page's lookup isn't stopped from sending requests or changing
  the page. If yours posts to the department's booking address, a proposal books. So fetch the
  calendar first, and make the lookup a stored function, by calling it with `_`. The compiler then
  refuses one that sends a request, prints, or uses the page's vars.
  ```stet
  fn free_on(calendar: Map<Date, List<Opening>>, _jurisdiction: Str, day: Date) -> List<Opening> {
    calendar.get(day) else []
  }

  // In an action, once `calendar` has been fetched:
  lookup = free_on(calendar, _, _)
  report = plan.propose(horizon, lookup)
  ```
- **If the lookup fails,** your call fails with the same failure and the plan is unchanged, so no
  result or change has been recorded. To record one while the calendar is down, pass `(_, _) => []`
  as the lookup, and call `propose` later.
- **A slot** is a day and a starting time, with no length, and a plan only knows its own bookings.
  Your lookup has to leave out slots that overlap, and those that other plans have taken.
- **With a live calendar.** A withdrawn slot is used again only if the lookup offers it, and a live
  calendar shows it as taken until you cancel. So record the result, or reschedule, with a lookup
  that finds nobody. Cancel what's withdrawn, and then propose:
  ```stet
  report = plan.record_failure("foundation", march(1), march(2), horizon, (_, _) => [])
  for booking in report.withdrawn { cancel(booking) }
  for booking in plan.propose(horizon, lookup).booked { book(booking) }
  ```
- **Overdue bookings** aren't reported, since the package has no clock. A booking stays in the plan
  until it gets a result or is withdrawn, so you can find them yourself:
  ```stet
  overdue = plan.bookings().filter(booking => booking.visit.day < today)
  ```

## What's proved
**Bookings**
- No stage is booked on or before the day of any inspection it depends on, directly or through other
  stages, or while one of those stands failed with no reinspection booked. For an inspection that has
  taken place, that's its real day, which is never before its booked day.
- A stage that has had no result is never booked with less than its full wait after each of its
  direct dependencies, by the crew's calendar as it now is. That's counted from the dependency's real
  day, or from its booked day until it has passed.
- Each new booking is within the horizon, on a day and in an inspector's slot that the lookup
  offered for the plan's jurisdiction during that call. That includes one that the call withdrew and
  made again.
- No two of a plan's stages have the same inspector in the same slot, counting the slots that were
  booked for past inspections. A reinspection is after the real days of the failures before it.
- No booking is before its stage's ready day, and no stage has a result until all that it depends on
  has passed.
- A call that books gives each unbooked stage the first day that it can. It skips a suitable day of
  the horizon only if the plan has used every slot that the lookup offered for that day. Another
  arrangement might still fit more stages.

**What each call changes**
- `new` and `add` put in just the stages that you list, unbooked, with the ready days, dependencies
  and waits that you give. `new` keeps your crew's calendar, and `add` changes no earlier stage.
- After that, only `drop` changes a stage's dependencies, only `set_wait` and `drop` change its
  waits, and only `set_crew_calendar` changes the crew's calendar.
- `propose` only adds bookings.
- `record_pass` turns the stage's booking into a pass on that day, and changes nothing else.
- `record_late_pass` turns it into a pass on the real day, and otherwise changes only bookings.
- `record_failure` adds the stage's booking to its failures, with the real day if you give one and
  the booked day if you don't. It and `reschedule` keep the ready day that you give them, and
  otherwise change only bookings. They leave alone every booking of another stage that doesn't depend
  on this one.
- No call records a result with a real day more than 180 days after its booked day.
- `set_wait` replaces that one wait, and `set_crew_calendar` that calendar. Otherwise they change
  only bookings, so neither undoes a result.
- `drop` removes the stage, so that its name is unknown, it isn't booked, and no stage depends on it
  or has a wait after it. Each stage that depended on it directly gains those of its dependencies
  that it lacked, with no waits. Otherwise `drop` only adds bookings. So it costs you no booking but
  that stage's, and never a result.
- A drop frees no stage from any inspection but the dropped one, however long the chain between
  them, and puts none behind an inspection that it wasn't behind before.
- A call that fails leaves the plan as it was.

**When a call is accepted**

Each of these is refused unless its conditions are met. If they are, it fails only if your lookup
does.
- A result: the stage is booked for that day, the real day is 0 to 180 days after it, and all that
  the stage depends on has passed.
- `reschedule`: the stage exists and hasn't passed.
- `set_wait`: the stage exists and hasn't passed, and the wait is 0 to 999 days, on a direct
  dependency.
- `set_crew_calendar`: the working week has a day.
- `drop`: the stage exists and has had no result.
- `propose` has no conditions.

**Reports and reading**
- If you hold the plan's bookings, cancel a report's `withdrawn` and make its `booked`, you hold the
  plan's bookings again. Neither list repeats a stage, and you're never told to cancel a booking
  that you don't hold, or the inspection that just took place.
- After a failure or a rescheduling, `withdrawn` has every booking that depends on the stage, however
  long the chain, and a rescheduled stage's own. It has no others.
- After a late pass, `withdrawn` has each booking that depends on the stage and is on or before the
  real day or has lost part of its wait, and every booking that depends on one of those. It has no
  others.
- After a change to a wait or the crew's calendar, `withdrawn` has each booking that now lacks part
  of a wait that applies to it, and every booking that depends on one of those. It has no others.
- After a drop, `withdrawn` has the dropped stage's booking, if it had one, and no others.
- A report's unbooked stages are exactly the plan's.
- `stages`, `bookings`, `status`, `failures`, `passed_inspection`, `failed_inspections` and
  `crew_calendar` give what's in the plan, and leave out no stage, booking, result or wait above 0.

**Saving and loading**
- A plan is saved as a `SavedPlan`, which has all of its stages, dependencies, waits, bookings,
  results and real days, and its crew's calendar.
- If a `SavedPlan` loads, the plan has exactly what was in it, and keeps the rules on order, waits,
  ready days and slots. A result with no saved real day is loaded as being on its booked day.

**Panics**
- No call panics or runs forever, and nor does saving a plan, or loading any text as one. A damaged
  file fails with a `json.Error`, unless it still reads as a plan that keeps the rules.
  `stet add` proves this again for the package's calls.

### Where the proofs stop
- The calls that take a lookup are proved with a stand-in for yours, which may fail or answer
  anything. If your lookup panics or never answers, so does the call.
- Running out of memory isn't ruled out.
- Loading doesn't check that the lookup once offered a plan's bookings, so a file that was edited to
  name another inspector or day may load. Nor does it apply the limit of 180 days.
- Stet's standard library is taken to do what it claims.

## What's only tested
Nothing above says which stage gets a scarce slot, or that any list of stages or any file is
accepted. Examples, random projects that are checked against a separate diary, and sweeps of small
cases test that:
- a report gives the right obstacles, a refusal gives the right reason, and lists are in order
- after a drop, the other stages and their dependencies and waits keep their order, and the
  dependencies that a stage takes over come last, in the dropped stage's order
- scarce slots go to reinspections, and then to the longest chains, counting their waits
- each `Weekday`, such as `:monday`, stands for the right day of the week
- the lookup is asked about a day at most once, and only if a stage is due that day
- in a command, the compiler refuses a lookup that writes a file, and in a web page, a stored
  function that sends a request or changes a var
- a list of stages is refused only for a repeated name, an unknown dependency, a real cycle or a bad
  wait, and two waits after the same dependency are refused
- a `SavedPlan` comes back from JSON as it was, and loads if it keeps the rules
- `json.decode_strict` refuses an unknown field anywhere in a plan, and says where it is
- files from before there were real days, waits or a limit on real days still load

Your program may begin with `must not panic`, so long as your lookup can't panic. The calls that you
make are then proved again with your lookup, which adds up to a minute the first time. That this
proof goes through is only tested, on sample programs.

slow/install.sh installs the package in a new project with no proofs remembered. There it runs the
first example, proves all the package's claims, and proves a program that forbids panics and makes
every call. Run it after any change to the package, since a proof that passes here can still fail in
an install. It takes about 7 minutes, so `stet test --scripts` leaves it out, and runs only the
quicker test/no_panic.sh.

Time grows with the number of stages times the number of stages and dependencies, plus one question
to your lookup for each day that a stage waits for an inspector. test/large.stet plans 10,000
stages, plans them again after a failure and after a late pass, drops two, and saves and loads them,
in about 2 seconds and 35 MB. test/waits.stet gives as many stages waits of 999 work days, and plans
them again after 91,000 days off, a new wait and a late pass, in about the same time and memory.
test/horizon.stet tries horizons that run to the year 9999.

A drop can add many dependencies, since each stage after it takes over each one before it. With 1,000
on each side that's a million, which took about a second and 280 MB.
