# Notes

## Open questions
None.

## Rules that must always hold
1. No ride ever belongs to two drivers, even when an acceptance arrives late.
2. A driver's rides, accepted or offered, are inside their hours, with time to get between any two. That holds whatever part of a run they take, and after any move.
3. A ride is in one open offer at most, and is never held for an offer that has ended.
4. A reply only wins rides of the offer that it answers, and none that has been moved since that offer. An answer in time gets those that it asks for, if the driver can still get to them and no change has taken them out of the offer. So it never loses a ride to a waiting driver, unless the operator assigns the ride, or the notices have to be written with that answer unread.
5. Once the passengers' notices are written, nobody is left waiting, even after a crash. Unless the operator made a change or a reply was unread or didn't count, no passenger is warned while a driver who asked for their ride before the notices could still take it.
6. A passenger is told that a driver is coming only after that driver's acceptance is saved.
7. At the cutoff every passenger whose ride isn't cancelled gets one notice: a confirmation if the ride has a driver, and a warning if it hasn't. Only the operator's change brings another.
8. Once the notices are written and every message is delivered, each passenger's last message is true, and each driver's last receipt or update lists exactly their rides. Both were last told each ride's present time.
9. Every message but an offer is kept until it's delivered, listed as undeliverable or replaced because a change made it untrue. An undeliverable receipt or update is dropped once a later one to that driver is written, so the last list of a driver's rides that the report gives to pass on is true.
10. No two messages share an idempotency key.
11. A crash and a restart lose no acceptance, if the replies can be read while the notices wait for them, and tell nobody anything twice.
12. A change that's reported as made survives any crash or simultaneous change, and a refused one never happens.
13. A cancelled ride stays cancelled. A driver who was released from a ride is never offered it, and only gets it back by `assign`.
14. Every row of rides.csv is a ride, or the file is refused.

## Other rules

### The files
- A driver has one stretch of hours. Two drivers can't have the same phone. Numbers are compared by their digits, so one with and one without its country code count as two. A phone with letters is compared as it's written.
- A ride's trip has to take at least a minute. A new evening's cutoff has to be in the future, and before the first pickup.
- Once an evening has begun, edits to its CSV files are ignored, with a warning, and a different cutoff is refused. A line break in an unused cell doesn't count as an edit.
- The refusal of a cell with a line break, CR or LF, names the line where its row begins.

### Offers
- Covering more rides comes before driving less, and work isn't shared out evenly. No run is linked with a ride whose place its driver could fill with two leftovers that they may be offered. Empty driving counts from a driver's base to their last pickup. The way home is in neither that nor their hours.
- A driver has one open offer at a time, and no offer lasts past the cutoff or the notices. Drivers whose latest offers went unanswered are only offered what the others can't take.
- A ride isn't offered to a driver who could no longer get to it from their base, and their reply doesn't win it.
- An offer's expiry is shown by the cutoff's offset from UTC. An offer doesn't name the passengers, but a receipt or an update gives their names and phones.
- A driver isn't offered a ride again after refusing it or letting it expire, but may still answer the old offer. An acceptance that came too late doesn't count as a refusal.
- Nor does an offer that expires unanswered, if its delivery is unknown or the gateway took it with less than half of its time left. That goes by when the command got the gateway's 2xx. An offer that was saved without its starting time counts as having gone out in time.
- An offer that gets 422 ends at once, and its driver isn't offered those rides again. They're taken never to have seen it, so a waiting driver gets the ride at once.

### Replies and waiting
- Replies carry no time, so an answer is in time if it's heard before its offer has been ended, as it may be after an outage. While the replies can't be read, no offer expires and none is made.
- A reply that can't be read, or that names a driver or a ride that isn't in its offer, is logged, wins nothing and leaves the offer as it was. If it can be read and is from that offer's driver, they get a receipt, even if the offer has ended.
- Until the notices are written, a late acceptance gets each ride that nobody holds and that still fits the driver's morning. If the ride is on offer to someone else, or only the driver's own open offer is in its way, the driver waits. Once no offer is in its way, the ride goes to the earliest waiting reply whose driver it fits, before it's offered again and before the notices. That may be when a change takes the clashing ride out of the offer. Offers that expire together all end first.
- Waiting holds nothing. A waiting driver may be offered a ride at the same time, and if they accept it, they miss the one that they waited for. While their own offer is in the way, the ride may be offered to another driver, or go to a later reply.
- A driver can't take an acceptance back, even while it waits, and keeps the ride even if their receipt can't be delivered. Only the operator's `cancel`, `release` or `assign` undoes an acceptance.
- A receipt calls a missed ride "no longer available", and not late, if it's cancelled, if it has been moved since that offer, or if a change took it from that driver or from an offer of theirs.

### The cutoff and outages
- A reply after the notices gets no ride, and one after the command has ended gets no receipt.
- The 10 minutes for which the notices wait for replies, and the 30 after which the command gives up, run from the cutoff, or from the command's start if that's later. A call that's under way may finish first. If the command is frozen, as by Ctrl-Z or a stalled disk, at most 10 seconds of each freeze count.
- If the 10 minutes aren't over when the command gives up, the evening stays open, and a later run hears the replies and finishes it.
- An acceptance that's still unread when the notices are written gets no ride, which may then go to a waiting driver. `status` warns of unread replies as the report does, and that doesn't change the exit code.
- A message that fails is tried again after 10 seconds.

### Changes
- Before an evening has begun, `who` reads the CSV files, and the changes are refused. `who` leaves out the ride's own driver, and any who were released from it. The report lists cancelled rides apart, and leaves them out of its totals.
- `who`, `assign` and a move to an earlier time ask whether the driver can still get to the ride. They may leave their base now, or the destination of their last accepted ride before it, at its drop-off or now if that's later. Their hours go by their base. A move to a later time, or to a new offset alone, doesn't ask, since they may be on their way.
- A ride that's only on offer to a driver isn't theirs. It can't be released from them, `who` may list them, and losing it to `assign` doesn't count as a release.
- A change takes its ride out of any open offer, whose other rides stand. If that offer hasn't been delivered, it goes out under the same number with its other rides, or ends if it has none. The driver doesn't count as having refused the ride. Unless the ride was moved, an answer that asks for it is treated as a late one.
- A moved ride keeps its driver. Its refusals are wiped out, so if it has no driver, it's offered afresh until the cutoff. An offer from before the move stays out of date for that ride, even if it's moved back, and an answer to that offer neither adds a refusal nor takes one back. A ride that's moved during a linking, or that a change leaves no room for in its run, waits for the next round.
- A move to the instant and the offset that the ride already has changes nothing, and isn't refused if the time has passed.
- A receipt that a change makes untrue is replaced by another for the same offer, and an update by one that has its other news too. A move replaces every undelivered message that shows the ride's time, even an update to a driver who has lost the ride.
- Once a change has replaced a waiting message, or replaced or ended an undelivered offer, nothing goes to that person for 5 seconds, even across a restart, so that a call that the gateway is still acting on can't arrive last. The same follows a change to a ride of an undelivered offer that ended in the 5 seconds before. This hold comes out of an offer's time.
- A change that changes nothing still exits with 3 if no dispatch is running and messages are waiting. Those that got 422 don't count as waiting.
- A change takes at most 15 seconds. One that can't get its turn in 12 seconds, as when the dispatch was frozen in the middle of its calls, is refused.
