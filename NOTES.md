# Notes

## Open questions about the spec
None.

## Rules that must always hold
1. No stage is booked on or before the real day of any inspection it depends on, or while one of those
   stands failed with no reinspection booked. No reinspection is booked on or before the real day of
   its failure. Without a real day, that's the booked day.
2. A stage that has had no result is never booked with less than its full wait after each inspection
   that it depends on.
3. Every booking is on a day, and with an inspector, that the lookup reported as free. None is made
   before its work could be ready, or outside the horizon.
4. No inspector is given two bookings in the same slot.
5. No stage is forgotten: each one has passed, is booked, or is reported as unbooked.
6. No stage is held back while a slot that would have done stays empty. That's judged when it's
   booked: a booking that could now be earlier stays until I reschedule it.
7. A change costs me only the bookings that it has to, and never a result.
   - A failure costs those that depend on the stage, and a rescheduling those and the stage's own.
   - A late pass, a new wait or a new crew's calendar costs those that now come too soon, by rule 1
     or 2, and those that depend on them.
   - A drop costs the dropped stage's own.
8. A dropped stage is never booked and holds nothing up. Dropping it frees no stage from any other
   inspection, however long the chain between them.
9. If I cancel and book what each report says, the department's calendar matches the plan.
10. No call records a result with a real day more than 180 days after its booked day.
11. Loading as README.md shows never skips a field.
12. No call, and no damaged file, crashes my program, and calling the package doesn't stop my program
    from passing `must not panic`.
13. The package installs in a new project with no error, by the command in README.md.

## Other rules
- A stage can be booked ahead of a pass, for a later day than everything it depends on. Its *result*
  is refused until all of those have passed.
- To pull a booking back is to withdraw it and propose it again, as far as the horizon allows.
- There's no search for a better arrangement, and no booking is moved to make room. So with very few
  slots, a stage or even a reinspection can be left unbooked though another arrangement would fit.
- The most urgent stage is a reinspection, then the one with the longest chain of stages behind it,
  then the first in `stages()`. It gets the first free opening in the lookup's list. Each link of a
  chain counts as 1 plus the number in its wait, of either kind.
- In one call, the lookup is asked about a day at most once, and only if a stage is due that day.
- The slot that was booked for an inspection that took place is never used again. A late one takes no
  slot on its real day, which needn't be in the horizon or offered by the lookup.
- A real day before the booked day, or more than 180 days after it, is refused only if there's no
  other reason to refuse the result. The lookup isn't asked first.
- `record_late_pass` accepts the booked day as the real one. It then withdraws nothing, but still
  books what it can.
- `reschedule` gives a stage the same slot again if the lookup still offers it and it's the first
  that would do, so leave a declined slot out of the lookup.
- A pass is final. It can't later be failed or rescheduled, and no result's real day can be changed.
- `record_failure` and `reschedule` replace the stage's ready day, even with an earlier one. They
  also try again to book every other stage that has no booking.
- Once a stage is added, its dependencies change only when one of them is dropped. So a new hold
  point can't go in front of an existing stage, even under a dropped stage's name.
- After a drop, each stage's other dependencies and waits stay in the order that they had.
- A plan with no late inspection is saved with no real days. A file doesn't load if it has a real day
  that belongs to no result, or has them for only some of a stage's failures.
- A wait of 0 is no wait, so `stages()` and saved plans leave it out. It's still refused if it's on
  something that isn't a direct dependency, or is one of two on the same dependency.
- `stages()` lists a stage's waits in the order of its dependencies. The crew's calendar reads back
  just as it was given, with any repeats.
- A stage that has failed still takes a new wait, and its waits still read back. They have no effect.
- A wait that's wrong in several ways is refused for its length first, then for what it's on, and
  then for being a second one.
- A plan with no waits and the usual crew's calendar is saved with neither.
- If a list of stages has several cycles, the refusal names one of them.
- Names of stages and inspectors are compared exactly, so "Ana" and "ana" are two inspectors.
