# Notes

## Open questions
SPEC.md is silent on these. Each says what the program does today.

- **How are drivers and passengers reached?** Through one HTTP gateway, whose two calls README.md gives.
- **Does a late acceptance count?** Yes, for each ride that nobody else holds and that still fits the driver's morning, until the passengers' notices are written. The driver is told which rides they got.
- **May a driver give a ride back?** No. An acceptance is final, and a cancellation is for a person to handle.
- **May two drivers be offered one ride at once?** No. Many drivers have offers at once, but for different rides, so a driver who answers in time gets what they take.

## Rules that must always hold
1. No ride ever belongs to two drivers, even when an acceptance arrives late.
2. A driver has time to get between any two of their rides, accepted or offered, whatever part of a run they take.
3. A driver is never offered or given a ride outside their hours.
4. A passenger is told that a driver is coming only after that driver's acceptance is saved.
5. At the cutoff every passenger gets one notice: a confirmation if the ride has a driver, and a warning if it hasn't.
6. A crash and a restart lose no acceptance, and tell nobody anything twice.
