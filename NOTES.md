# Notes

## Open questions
None.

## Rules that must always hold
1. No ride ever belongs to two drivers, even when an acceptance arrives late.
2. A driver has time to get between any two of their rides, accepted or offered, whatever part of a run they take.
3. A driver is never offered or given a ride outside their hours, or left with one by a move.
4. A passenger is told that a driver is coming only after that driver's acceptance is saved.
5. At the cutoff every passenger whose ride isn't cancelled gets one notice: a confirmation if the ride has a driver, and a warning if it hasn't. Only the operator's change brings another.
6. A crash and a restart lose no acceptance, if the replies can be read within the limits below, and tell nobody anything twice.
7. Every message but an offer is kept until it's delivered, listed as undeliverable or replaced because a change made it untrue, and no two messages share an idempotency key. An undeliverable receipt or update is dropped once a later one to that driver is written.
8. A reply only wins rides of the offer that it answers. An answer in time gets those that it asks for, if the driver can still get to them and no change has taken them out of the offer.
9. A ride is in one open offer at most, and is never held for an offer that has ended.
10. A driver who answers in time never loses a ride to one who was waiting, unless the operator assigns it, or the notices have to be written with that answer unread.
11. Once the passengers' notices are written, nobody is left waiting, even after a crash.
12. Once the notices are written and every message is delivered, each passenger's last message is true, and each driver's last receipt or update lists exactly their rides.
13. A change that's reported as made survives any crash or simultaneous change, and a refused one never happens.
14. A cancelled ride stays cancelled. A driver who was released from a ride is never offered it, and only gets it back by `assign`.
15. Once the notices are written and every message is delivered, a ride's passenger and driver were each last told its present time.
16. Nobody wins a ride by answering an offer that showed it at another time.
17. Every row of rides.csv is a ride, or the file is refused.
18. Unless the operator made a change or a reply was unread or didn't count, no passenger is warned while a driver who asked for their ride before the notices could still take it.
19. The last list of a driver's rides that the report gives to pass on is true.

## Other rules
- A driver has one open offer at a time, and one stretch of hours. Two drivers can't have the same phone. Numbers are compared by their digits, so one with and one without its country code count as two. A phone with letters is compared as it's written.
- Empty driving counts from a driver's base to their last pickup. The way home is in neither that nor their hours.
- Covering more rides comes before driving less. No run is linked with a ride whose place its driver could fill with two leftovers that they may be offered. Work isn't shared out evenly.
- A late acceptance gets each ride that nobody else holds, that hasn't been moved since the offer and that still fits the driver's morning, until the passengers' notices are written.
- If the ride is on offer to someone else, or only the driver's own open offer is in its way, it waits. When no offer is in its way any more, the ride goes to the earliest waiting reply whose driver it fits, before it's offered again and before the notices. That may be when a change takes the clashing ride out of the offer. Offers that expire together all end first.
- Replies carry no time, so an answer counts as in time if it's heard before its offer has been ended, as it may be after an outage.
- Waiting holds nothing. A waiting driver may be offered a ride at the same time, and if they accept it, they miss the one that they waited for. While their own offer is in the way, the ride may be offered to another driver, or go to a later reply.
- A driver can't take an acceptance back, even while it waits. Only the operator's `cancel`, `release` or `assign` undoes one.
- If a driver can't be told that their acceptance counted, the ride stays theirs and its passenger is confirmed. The report lists the receipt, so that a person calls the driver.
- A driver isn't offered a ride again after refusing it or letting it expire, but may still answer the old offer. A move wipes out the ride's refusals, and an answer to an offer from before it neither adds one nor takes one back. An offer that never went out, or an acceptance that came too late, doesn't count as a refusal.
- An offer that the gateway can never deliver ends at once, and its driver isn't offered those rides again. The 422 is taken to mean that they never saw it, so a waiting driver gets the ride at once.
- An offer that expires unanswered counts as never having gone out if its delivery is unknown, or if the gateway took it with less than half of its time left. That goes by when the command got the gateway's 2xx. An offer that was saved before this rule existed counts as having gone out in time.
- Drivers whose latest offers went unanswered are only offered what the others can't take.
- A ride isn't offered to a driver who could no longer get to it from their base, and their reply doesn't win it.
- An offer's time runs from when its round's linking ends, so any wait for the gateway comes out of it.
- No offer lasts past the cutoff. Notices wait for the cutoff, even if every ride is covered sooner.
- A reply that can't be read, or that names a driver or a ride that isn't in its offer, is logged, wins nothing and leaves the offer as it was. If it can be read and is from that offer's driver, they get a receipt, even if the offer has ended.
- While the replies can't be read, no ride is freed by an expiry and no offer is made.
- The notices wait for replies that are failing or in a backlog for 10 minutes after the cutoff, or after the command's start if that's later. A call that's under way then may finish first. An acceptance that's still unread gets no ride, which may then go to a waiting driver, and the report and `status` say that some may have been unread, which doesn't change the exit code.
- Time in which a read of the replies can't connect, or gets 401 or 403, doesn't count toward those 10 minutes. If they aren't over when the command gives up, the evening stays open and it exits with 3. A later run hears the replies and finishes it.
- A restart after the cutoff hears the unread replies before it writes the notices, within those 10 minutes. A reply after the notices gets no ride, and one after the command has ended gets no receipt.
- A message that fails is tried again after 10 seconds. The command gives up 30 minutes after the cutoff, or after its own start if that's later.
- If the command is frozen, as by Ctrl-Z or a stalled disk, at most 10 seconds of each freeze count toward the 10 minutes and the 30.
- A new evening's cutoff has to be in the future, and before the first pickup. A ride's trip has to take at least a minute.
- Once an evening has begun, edits to its CSV files are ignored, with a warning, and a different cutoff is refused. A line break in an unused cell doesn't count as an edit.
- An offer's expiry is shown by the cutoff's offset from UTC.
- An offer doesn't name the passengers. A receipt or an update gives their names and phones.
- `assign` and `who` go by the clock too. A driver has to be able to get to the ride from their base, leaving now, or from the destination of their last accepted ride before it, leaving at its drop-off or now if that's later.
- A ride that's only on offer to a driver isn't theirs. It can't be released from them, `who` may list them, and losing it to `assign` doesn't count as a release.
- A change takes its ride out of any open offer. If that offer hasn't been delivered, it goes out under the same number with its other rides, or ends if it has none. The driver doesn't count as having refused the ride, and an answer that asks for it isn't called late. Unless the ride was moved, it's otherwise treated as a late one.
- A receipt calls a missed ride "no longer available" if it's cancelled, if it has been moved since that offer, or if a change took it from that driver or from an offer of theirs.
- A receipt that a change makes untrue is replaced by another receipt for the same offer. An update is replaced by one that has its other news too.
- Once a change has replaced a waiting message, or replaced or ended an undelivered offer, nothing goes to that person for 5 seconds, even across a restart, so that a call that the gateway is still acting on can't arrive last. The same follows a change to a ride of an undelivered offer that ended in the 5 seconds before.
- A ride that has a driver can't be moved to an earlier time that they could no longer get to by that rule. A later time isn't checked by the clock, since they may be on their way.
- An offer from before a move stays out of date for that ride, even if it's moved back.
- A ride already has a time only if both the instant and the offset match. Such a move changes nothing, and isn't refused if the time has passed. A new offset alone counts as a move to a later time.
- A move replaces every undelivered message that shows the ride's time, even an update to a driver who has lost the ride.
- A ride that's moved during a linking waits for the next round.
- A change that changes nothing still exits with 3 if no dispatch is running and messages are waiting. Those that got 422 don't count as waiting.
- A change that can't get its turn in 12 seconds, as when the dispatch was frozen in the middle of its calls, is refused.
