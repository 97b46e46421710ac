# Notes

## Open questions about the spec
- **Can a stage be booked before what it depends on has passed?** The summary says never, but the
  details propose a booking for every stage and pull bookings back after a failure. We follow the
  details: a stage can be booked ahead, for a later day than everything it depends on. Its *result*
  is refused until all of those have passed.
- **What is a slot?** We take it to be a day and a starting time, both given by the lookup. Slots
  have no length, so the lookup mustn't offer one inspector two that overlap. A department that
  books whole days offers one slot for each inspector.
- **Does "pulls back" mean withdraw, or move?** We do both. The bookings are withdrawn, and then
  proposed again after the reinspection, as far as the horizon allows.
- **Must it find a way to fit every stage, if there is one?** We don't search. Each day's openings go
  to the most urgent stages, and other bookings are never moved to make room. So with very few slots,
  a stage can be reported unbooked though another arrangement would have fitted it. Even
  a reinspection is left unbooked if unrelated stages already hold the slots.
- **Must the lookup be able to call a web calendar?** It's a `readonly fn`, as the spec advises, and
  Stet lets those make no HTTP request, so the caller fetches the calendar first. A plain `fn` would
  allow it, but nothing would then stop a lookup that books.
- **What if the inspector comes on another day than the one booked?** A result has to name the booked
  day, so that one that's sent twice is refused. A result for the real day is refused too. If it's
  recorded under the booked day, the next inspection may be on or before the real one. We could take
  the real day as well, and pull back what no longer follows it.
- **Should a failure be recorded when the lookup fails?** Nothing is, so the dependents stay booked
  until the caller tries again. We could record it, withdraw them, and report them as unbooked.
- **May a withdrawn booking's slot be used again?** Only if the lookup offers it. A live calendar
  still shows it as taken during the call, so a reinspection can miss a slot that the same report
  cancels. Reusing it would book a slot that the lookup didn't report as free.
- **Should an overdue booking be reported?** One with no result stays in the plan after its day,
  until it gets one or is rescheduled. Its dependents are still booked, and no report mentions it.
- **Can a new hold point go in front of an existing stage?** No. A stage can't be removed, and its
  dependencies are fixed once it's added.

## Rules that must always hold
1. No stage is booked on or before the day of any inspection it depends on.
2. No stage is booked while one of those inspections stands failed and has no reinspection booking.
3. Every booking is on a day, and with an inspector, that the lookup reported as free.
4. No inspector is given two bookings in the same slot.
5. No stage is booked before its work could be ready, or outside the horizon.
6. No stage is forgotten: each one has passed, is booked, or is reported as unbooked.
7. A failure costs me only the bookings that depend on it, and never a pass.
8. If I cancel and book what each report says, the department's calendar matches the plan.
9. No call, and no damaged file, crashes my program.
10. No stage waits while a slot that would have done stays empty.

## Other rules
- The most urgent stage is a reinspection, then the one with the longest chain of stages behind it,
  then the first in `stages()`. It gets the first free opening in the lookup's list.
- In one call, the lookup is asked about a day at most once, and only if a stage is due that day.
- The slot of an inspection that took place is never used again.
- `reschedule` gives a stage the same slot again if the lookup still offers it and it's the first
  that would do, so leave a declined slot out of the lookup.
- A pass is final. It can't later be failed or rescheduled.
- `record_failure` and `reschedule` replace the stage's ready day, even with an earlier one. They
  also try again to book every other stage that has no booking.
- If a list of stages has several cycles, the refusal names one of them.
- Names of stages and inspectors are compared exactly, so "Ana" and "ana" are two inspectors.
