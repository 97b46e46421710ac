# Notes

## Open questions about the spec
- **Can a stage be booked before what it depends on has passed?** The summary says never, but the
  details propose a booking for every stage and pull bookings back after a failure. We follow the
  details: a stage can be booked ahead, for a later day than everything it depends on. Its *result*
  is refused until all of those have passed.
- **What is a slot?** We take it to be a day and a starting time, both given by the lookup. Slots
  have no length, so the lookup mustn't offer one inspector two that overlap. A department that
  books whole days offers one slot for each inspector.
- **Does "pulls back" mean withdraw, or move?** We do both. The bookings are withdrawn, and then
  proposed again after the reinspection, as far as the horizon allows.

## Rules that must always hold
1. No stage is booked on or before the day of any inspection it depends on.
2. No stage is booked while one of those inspections stands failed and has no reinspection booking.
3. Every booking is on a day, and with an inspector, that the lookup reported as free.
4. No inspector is given two bookings in the same slot.
5. No stage is booked before its work could be ready, or outside the horizon.
6. No stage is forgotten: each one has passed, is booked, or is reported as unbooked.
7. A failure costs me only the bookings that depend on it, and never a pass.
