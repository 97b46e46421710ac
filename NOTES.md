# Notes

## Open questions about the spec
None.

## Rules that must always hold
1. No stage is booked on or before the real day of any inspection it depends on, or while one of those
   stands failed with no reinspection booked. No reinspection is booked on or before the real day of
   its failure. Without a real day, that's the booked day.
2. A stage that has had no result is never booked with less than its full wait after each inspection
   that it depends on.
3. Every booking is on a day, and with an inspector, that the lookup reported as free. None is made
   before its work could be ready, or outside the horizon.
4. No inspector is given two bookings in the same slot.
5. No stage is forgotten: each one has passed, is booked, or is reported as unbooked.
6. No stage is held back while a slot that would have done stays empty. That's judged when it's
   booked: a booking that could now be earlier stays until I reschedule it.
7. A change costs me only the bookings that it has to, and never a result.
   - A failure costs those that depend on the stage, and a rescheduling those and the stage's own.
   - A late pass, a new wait or a new crew's calendar costs those that now come too soon, by rule 1
     or 2, and those that depend on them.
   - A drop costs the dropped stage's own.
8. A dropped stage is never booked and holds nothing up. Dropping it frees no stage from any other
   inspection, however long the chain between them.
9. If I cancel and book what each report says, the department's calendar matches the plan.
10. No call records a result with a real day more than 180 days after its booked day.
11. Loading as README.md shows never skips a field.
12. No call, and no damaged file, crashes my program, and calling the package doesn't stop my program
    from passing `must not panic`.
13. The package installs in a new project with no error, by the command in README.md.

## Other rules
- The most urgent stage is a reinspection, then the one with the longest chain of stages behind it,
  then the first in `stages()`. It gets the first free opening in the lookup's list. Each link of a
  chain counts as 1 plus the number in its wait, of either kind.
- A withdrawn stage gets the same slot again if the lookup still offers it and it's the first that
  would do, so leave a declined slot out of the lookup.
- `record_failure` and `reschedule` replace the stage's ready day, even with an earlier one.
- A late inspection takes no slot on its real day, which needn't be in the horizon or offered by the
  lookup.
- A real day before the booked day, or more than 180 days after it, is refused only if there's no
  other reason to refuse the result. The lookup isn't asked first.
- A wait that's wrong in several ways is refused for its length first, then for what it's on, and
  then for being a second one. A wait of 0 is refused for those last two as any other is.
- If a list of stages has several cycles, the refusal names one of them.
- `stages()` lists a stage's waits in the order of its dependencies, even once it has failed, and
  leaves out those of 0. The crew's calendar reads back just as it was given, with any repeats.
- After a drop, the other stages and their dependencies and waits keep their order. The dependencies
  that a stage takes over come after its own, in the dropped stage's order, and are then like any
  others.
- A saved plan leaves out waits of 0 and the usual crew's calendar, and has no real days unless an
  inspection was late. A file doesn't load if it has a real day that belongs to no result, or has
  them for only some of a stage's failures.
