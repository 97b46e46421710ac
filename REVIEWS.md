# Reviews

## 2027-01-07, at 0cca162
**No bug found.** Days below are in March 2027.

### What I tried
- 106,500 random calls of every kind on 1,500 plans, against a separate model in Python. Every
  report, booking and order agreed, and so did which calls failed. They had odd names, tied and
  repeated slots, lookups that fail partway, drops and reused names, saving and loading, and dates
  around the year 1, 1970, a leap day and the end of 9999.
- Files that were cut at every byte, doubled, nested 100,000 deep, or given a repeated key or a huge
  number. Each failed with an error.
- 10,000 stages in four shapes, and 1,000 stages with 499,500 waits. No call took over 1.5 seconds.
- slow/install.sh, the demo, and a release of README.md's first example in a new project. Four more
  programs passed `must not panic`, with plain, file and port lookups. The compiler refuses a lookup
  for `drop` that writes or removes a file, or edits a variable.

### Gaps for the owner to decide
The package does what its tickets and README.md say in each of these, but each could hurt a user.
1. **Dropping the middle of a chain lifts the hold point before it.** This is NOTES.md's open
   question. Foundation, framing and insulation are a chain, booked for the 1st, 2nd and 3rd. Drop
   framing, and fail foundation, ready again on the 10th. Insulation keeps the 3rd, and its pass is
   accepted while foundation stands failed. No report warns of it. Should a stage take over a dropped
   one's dependencies?
2. **A misspelled field in a saved plan is skipped.** A stage has a wait of 3 work days, and is due
   on the 16th. Change `"waits"` to `"wails"`, and `json.decode<Plan>` loads the file with no error.
   A proposal then books the stage on the 5th. A misspelled `crew_calendar` gives it the 10th.
   `json.decode_strict<Plan>` refuses the first file, and names the field. Should that be the usual
   way to load?
3. **A stage that fails and is then waived has no way out.** It can't be dropped, as the ticket asks.
   So it's given a reinspection, and holds up its dependents until the caller records a pass that
   never happened. Should there be a way to close it and keep its failures?
4. **A change can withdraw an inspection that took place but isn't recorded yet.** A stage is booked
   and inspected on the 4th, 2 work days after its dependency. On the 6th, the caller makes the 2nd a
   day off. The report cancels the 4th and books the 6th, and the pass for the 4th is then refused.
   Should README.md say to record results first?

I also tried these gaps, which the owner accepted in the ticket on late inspectors (573acd5). Each is
as described: overlapping slots, a late inspection's slot on its real day, a reinspection that finds
no slot, a failure that isn't recorded while the lookup is down, overdue bookings, and a file that
was edited to name another inspector.
