# Notes

## Open questions
SPEC.md is silent on these. Each says what the program does today.

- **Who gets a ride if the notices are written while replies are unread?** A waiting driver does, although the driver who had the offer may have accepted in time, unheard. That acceptance would get no ride in any case, and the alternative is to warn the passenger. This limits rule 10.

## Rules that must always hold
1. No ride ever belongs to two drivers, even when an acceptance arrives late.
2. A driver has time to get between any two of their rides, accepted or offered, whatever part of a run they take.
3. A driver is never offered or given a ride outside their hours.
4. A passenger is told that a driver is coming only after that driver's acceptance is saved.
5. At the cutoff every passenger gets one notice: a confirmation if the ride has a driver, and a warning if it hasn't.
6. A crash and a restart lose no acceptance, if the replies can be read within the limits below, and tell nobody anything twice.
7. A receipt or a notice is kept until it's delivered or listed as undeliverable, and no two messages share an idempotency key.
8. A reply only wins rides of the offer that it answers. An answer in time gets those that it asks for, if the driver can still get to them.
9. A ride is in one open offer at most, and is never held for an offer that has ended.
10. A driver who answers in time never loses a ride to one who was waiting.
11. Once the passengers' notices are written, nobody is left waiting, even after a crash.

## Other rules
- A driver has one open offer at a time, and one stretch of hours. Two drivers can't have the same phone. Numbers are compared by their digits, so one with and one without its country code count as two. A phone with letters is compared as it's written.
- Empty driving counts from a driver's base to their last pickup. The way home is in neither that nor their hours.
- Covering more rides comes before driving less. Work isn't shared out evenly.
- A late acceptance gets each ride that nobody else holds and that still fits the driver's morning, until the passengers' notices are written.
- If the ride is only on offer to someone else, it waits. When that offer ends without taking it, the ride goes to the earliest waiting reply whose driver it still fits, before it's offered again and before the notices. Offers that expire together all end first.
- Replies carry no time, so an answer counts as in time if it's heard before its offer has been ended, as it may be after an outage.
- Waiting holds nothing, so a waiting driver may be offered a ride at the same time. If that's accepted or still on offer when the wait ends, they miss the one that they waited for.
- An acceptance is final, even while it waits. A cancellation is for a person to handle.
- If a driver can't be told that their acceptance counted, the ride stays theirs and its passenger is confirmed. The report lists the receipt, so that a person calls the driver.
- A driver isn't offered a ride again after refusing it or letting it expire, but may still answer the old offer. An offer that never went out, or an acceptance that came too late, doesn't count as a refusal.
- An offer that the gateway can never deliver ends at once, and its driver isn't offered those rides again. The 422 is taken to mean that they never saw it, so a waiting driver gets the ride at once.
- An offer that expires unanswered counts as never having gone out if its delivery is unknown, or if the gateway took it with less than half of its time left. That goes by when the command got the gateway's 2xx. An offer that was saved before this rule existed counts as having gone out in time.
- Drivers whose latest offers went unanswered are only offered what the others can't take.
- A ride isn't offered or given to a driver who could no longer get to it from their base.
- An offer's time runs from when its round's linking ends, so any wait for the gateway comes out of it.
- No offer lasts past the cutoff. Notices wait for the cutoff, even if every ride is covered sooner.
- A reply that can't be read, or that names a driver or a ride that isn't in its offer, is logged, wins nothing and leaves the offer as it was. If it can be read and is from that offer's driver, they get a receipt, even if the offer has ended.
- While the replies can't be read, no ride is freed by an expiry and no offer is made.
- The notices wait for replies that are failing or in a backlog for 10 minutes after the cutoff, or after the command's start if that's later. A call that's under way then may finish first. An acceptance that's still unread gets no ride, and the report and `status` say that some may have been unread, which doesn't change the exit code.
- Time in which a read of the replies can't connect, or gets 401 or 403, doesn't count toward those 10 minutes. If they aren't over when the command gives up, the evening stays open and it exits with 3. A later run hears the replies and finishes it.
- A restart after the cutoff hears the unread replies before it writes the notices, within those 10 minutes. A reply after the notices gets no ride, and one after the command has ended gets no receipt.
- A message that fails is tried again after 10 seconds. The command gives up 30 minutes after the cutoff, or after its own start if that's later.
- If the command is frozen, as by Ctrl-Z or a stalled disk, at most 10 seconds of each freeze count toward the 10 minutes and the 30.
- A new evening's cutoff has to be in the future, and before the first pickup. A ride's trip has to take at least a minute.
- Once an evening has begun, edits to its CSV files are ignored, with a warning, and a different cutoff is refused.
- An offer's expiry is shown by the cutoff's offset from UTC.
- An offer doesn't name the passengers. A receipt gives their names and phones.
