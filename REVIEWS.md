# Reviews

## 2027-01-07, at 84134c5
**One bug found.** This review looked where the one below didn't. Days are in March 2027.

### Bug: in a web page, a lookup can book
**Input.** Start a page with `stet new DIR web`, add the package by README.md's command, and make this
site/src/app.stet. Then press Propose.
```stet
import local/permits { Horizon, Opening, Plan, Stage }
import time { Date }
import web

fn lookup(_jurisdiction: Str, day: Date) -> List<Opening> {
  _ = await web.send_json("POST", "/api/book/{day}", "1")
  []
}

action propose() {
  skip if running

  day = Date { year: 2027, month: 3, day: 1 }
  var plan = Plan.new("Alder", [Stage { name: "foundation", ready: day }])
  _ = await plan.propose(Horizon { first: day, last: day }, lookup)
}

view Page() {
  <button on.click={propose()}>"Propose"</button>
}
```
**The right answer** is that the compiler refuses it, as it does the same request in a command.
SPEC.md's lookup "never books anything". README.md says of a lookup that the compiler "refuses one
that changes anything else", and "also refuses any HTTP request, even a GET", with no exception for
pages.

**What it did.** `stet check` and `stet release` pass. In a page test, the fake server receives
`POST /api/book/2027-03-01`. A lookup that changes a page's var, or sends a service's GET, is accepted
and runs too. One that sends a service's POST, or changes the plan's own var, is refused. The plan's
bookings were right whenever I read them, so the harm is to someone who trusts that promise.

### What I tried
- Installs in a new server, web page, package and command. Each passed, as did a release of the
  package.
- Three earlier versions (573acd5, 20fb0fc and 7109abe) against today's, on 45,000 random calls each,
  saving and loading after every call. Reports, refusals and saved files were the same to the byte.
- Seven more users' programs, six of which forbid panics or allow only explicit ones. They had plans
  inside other JSON, plans in several tasks at once, a generic wrapper, and lookups that sleep, read
  JSON from a file or fail with a `Refusal`. Each ran properly and was proved.
- Lookups that run a program, open a socket, rename, append to or copy a file, or write through a task
  or a provider. Outside a page, the compiler refused each.
- Saved plans with 17 odd values for dates, slots, waits and lists. The 14 that were wrong were
  refused.
- Long lives: 10,000 stages added one at a time (6 s in all), 10,000 passes, 500 drops, and 5,000
  failures of one stage.
- One slot a day, which is the slow case. 10,000 stages that are all due take 8 s. 700 stages that
  each have a work-day wait after 700 others take 26 s. That's the growth that README.md gives.

### Gaps for the owner to decide
The four in the review below are still open.
1. **A mistyped real day can't be put right.** Stage a is booked for the 1st, and its late pass is
   recorded for 2072 in place of 2027. That's accepted, though it's 45 years past the horizon. Stage b,
   which depends on it, is withdrawn and can't be booked before 2072. Recording the pass again,
   rescheduling a and dropping a are all refused. A failure with that day likewise holds up its
   reinspection. Should a result be correctable?
2. **Dropping a stage and adding it again frees its dependents.** That's how a user would try to put a
   new hold point in front of it. Insulation depends on framing, and is booked for the 2nd. Drop
   framing, and add it again after a survey, which books it for the 9th. Insulation keeps the 2nd, and
   its pass is accepted. No report warns of it. Should there be a way to add a dependency?
3. **Two spellings of an inspector are two people.** If the lookup offers "Okafor" and "Okafor " at
   9:00, as it might from two calendars, both are booked. Should README.md warn of that? Only NOTES.md
   does.
4. **A report can't be written as JSON.** A record that holds a `Report` and says `is Json` doesn't
   compile, because of `Obstacle`. So a server has to copy a report into types of its own. Should the
   package offer that?

## 2027-01-07, at 0cca162
**No bug found.** Days below are in March 2027.

### What I tried
- 106,500 random calls of every kind on 1,500 plans, against a separate model in Python. Every
  report, booking and order agreed, and so did which calls failed. They had odd names, tied and
  repeated slots, lookups that fail partway, drops and reused names, saving and loading, and dates
  around the year 1, 1970, a leap day and the end of 9999.
- Files that were cut at every byte, doubled, nested 100,000 deep, or given a repeated key or a huge
  number. Each failed with an error.
- 10,000 stages in four shapes, and 1,000 stages with 499,500 waits. No call took over 1.5 seconds.
- slow/install.sh, the demo, and a release of README.md's first example in a new project. Four more
  programs passed `must not panic`, with plain, file and port lookups. The compiler refuses a lookup
  for `drop` that writes or removes a file, or edits a variable.

### Gaps for the owner to decide
The package does what its tickets and README.md say in each of these, but each could hurt a user.
1. **Dropping the middle of a chain lifts the hold point before it.** This is NOTES.md's open
   question. Foundation, framing and insulation are a chain, booked for the 1st, 2nd and 3rd. Drop
   framing, and fail foundation, ready again on the 10th. Insulation keeps the 3rd, and its pass is
   accepted while foundation stands failed. No report warns of it. Should a stage take over a dropped
   one's dependencies?
2. **A misspelled field in a saved plan is skipped.** A stage has a wait of 3 work days, and is due
   on the 16th. Change `"waits"` to `"wails"`, and `json.decode<Plan>` loads the file with no error.
   A proposal then books the stage on the 5th. A misspelled `crew_calendar` gives it the 10th.
   `json.decode_strict<Plan>` refuses the first file, and names the field. Should that be the usual
   way to load?
3. **A stage that fails and is then waived has no way out.** It can't be dropped, as the ticket asks.
   So it's given a reinspection, and holds up its dependents until the caller records a pass that
   never happened. Should there be a way to close it and keep its failures?
4. **A change can withdraw an inspection that took place but isn't recorded yet.** A stage is booked
   and inspected on the 4th, 2 work days after its dependency. On the 6th, the caller makes the 2nd a
   day off. The report cancels the 4th and books the 6th, and the pass for the 4th is then refused.
   Should README.md say to record results first?

I also tried these gaps, which the owner accepted in the ticket on late inspectors (573acd5). Each is
as described: overlapping slots, a late inspection's slot on its real day, a reinspection that finds
no slot, a failure that isn't recorded while the lookup is down, overdue bookings, and a file that
was edited to name another inspector.
