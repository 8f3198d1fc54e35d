# Reviews
Bugs 2 to 5 and gap 8 have since been fixed, and README.md now warns of gap 7. The other findings stand.

## 2027-01-08, of 4c2e07f
I ran the built program against a stand-in gateway.

- 160 random evenings with moves, releases, assignments, cancellations, late and repeated replies, 503s and killed dispatches. In each, no driver's rides clashed, no key carried two messages, and everyone's last message had the right rides, driver and time.
- 30 moves at once, moves to the edge of a driver's hours, 23 odd times, a linked folder, and a damaged or cut-short evening.state.
- Malformed and deeply nested replies, redirects, odd CSV text, empty lists and huge travel times.
- An evening of 1,500 rides, each with its own address (1.1 million travel rows).

I found two bugs. Neither gives a ride to two drivers or loses an acceptance. In both, R1 is at 05:00 and R2 at 07:00, from Town to Airport, 30 minutes apart, on 2035-03-10 at +01:00. Mia is based in Town, and works from 04:00 to 09:00.

### Bug 1: a driver counts as refusing a ride that she never saw, and its passenger gets no driver
Input: Noor is based at Airport, and works from 04:00 to 06:00. Run `dispatch` with a cutoff in 25 seconds and `--offer-time 6s --round-time 1s`.
1. Offer 1, of R1 and R2 to Mia, gets 503 and isn't delivered.
2. `assign R1 Noor`. The gateway recovers, and Mia gets offer 1 with R2 alone.
3. After it has expired, Mia accepts R2, and gets it.
4. `release R1 Noor`, 14 seconds before the cutoff.

Right answer: Mia is offered R1. NOTES.md says that when a change takes a ride out of an offer, "the driver doesn't count as having refused the ride".

What it did: it never offered R1 again, though `who R1` listed Mia. The passenger was told to arrange another way to travel, and the exit code was 1. The same happens if Mia answers in time and her answer comes twice. If she accepts once and in time, she's offered R1 and gets it.

### Bug 2: a replaced offer can arrive last, so a driver is last told the old time
Input: Mia is the only driver. The gateway answers the first call, her offer of R1 and R2, with 503, but delivers it 4.5 seconds later. Straight after the 503, run `move R1 2035-03-10T05:30+01:00` and `assign R1 Mia`.

Right answer: Mia's last message about R1 has 05:30 (rule 15). NOTES.md says that once a change has replaced a waiting message, nothing goes to that person for 5 seconds, so that such a call can't arrive last.

What it did: after 1 second it sent the new offer 1, of R2, and the update with R1 at 05:30. The old offer, with R1 at 05:00, came after them and was her last message. Her passenger was confirmed for 05:30. With `move` alone, the old offer also arrives after its replacement. It needs no 503 either: with R1 alone, kill the dispatch during a call that takes 3 seconds, make both changes and restart at once. That run exits with 0.

### For the owner to decide
I saw each of these. They're documented or look deliberate, but could hurt someone.
1. **An offer with nothing left in it still ties up its driver.** R1 alone is on offer to Mia, the only driver, and the offer was delivered and lasts to the cutoff. R1 is moved, and she doesn't answer. She's never offered the new time, and the passenger is warned. `status` shows no open offer meanwhile. By default this can happen in the last 10 minutes or so.
2. **A ride that's only on offer blocks a move.** Mia has R1, and is offered R2 at 06:30. Moving R1 to 06:15 is refused, with the advice to release it. Doing so bars her from being offered R1, so when she then refused R2, both passengers were warned. This belongs with the open question in NOTES.md.
3. **A move that's written in UTC is shown in UTC, with nothing to say so.** Moving R1 to `2035-03-10T04:30Z`, which is 05:30 locally, tells its passenger and driver "04:30", though it was booked at +01:00.
4. **A misspelled travel row is skipped silently.** With `Town,Airport,30` and `Airprot,Town,45`, `plan` gives Mia pickups at 05:00 and 06:00, and she'd be 15 minutes late. examples.jsonl asks for this.
5. **`plan` shows a moved ride's old time,** with no warning, though the ticket says that every command goes by the new one.
6. **A receipt can name a ride that its driver was never sent.** After step 2 of bug 1, a reply that names R9 is told "That offer has R1, R2", though R1 is Noor's.

## 2027-01-08, second review, of 1cabe32
The code is the same as above, so I looked elsewhere, again with the built program and a stand-in gateway.

- Drivers who always answer late, 3,000 copies of one reply, 422s, a rate limit and a few slow calls among many.
- The 10- and 30-minute limits in real time, with 500s, 503s, 401s, hung calls and one failing phone. They work as README.md says.
- Mornings built from a known answer, of 15 to 5,000 rides. Also ties, too few drivers and 10,000 drivers, none of which took 2 seconds to link.
- A folder that's renamed, copied or inside another, a state file that's removed or restored, six dispatches at once, and a frozen change.
- Files as spreadsheets save them, pages of replies with extra, missing or null fields, and gateway addresses with paths.

I found four bugs, numbered on from those above. None gives a ride to two drivers or takes away a recorded acceptance. Unless it says otherwise, rides go from Town to Airport, 30 minutes apart, on 2035-03-10 at +01:00. Mia is the only driver, is based in Town, and works from 04:00 to 09:00.

### Bug 3: a slow driver says yes all evening, and gets no ride
Input: R1 and R2 are both at 05:00. Run `dispatch` with a cutoff in 40 seconds and `--offer-time 4s --round-time 1s`. Mia accepts each offer 5.5 seconds after it arrives.

Right answer: Mia gets one of the rides. She fits either, and nobody else is asked. The owner reported this outcome as a fault, "Slow drivers never get the ride", in the ticket "Don't warn a passenger whose driver said yes" (5da993a). With R1 alone, she gets it.

What it did: it made her ten offers, of R1 and R2 by turns. She said yes nine times, each time while she had an open offer of the other ride. Each receipt said "It came too late" for a ride that was free, and that was then offered to her again unless the cutoff came first. Both passengers were warned, and the exit code was 1. The default times do the same, with answers after 13 minutes and a cutoff in 28. With three slow drivers and eight rides that clash, one driver got nothing.

### Bug 4: one long ride is offered in place of four short ones
Input: R1 is at 04:30, from Town to Coast, which is 120 minutes from both other places. R2 to R5 are at 04:40, 05:40, 06:40 and 07:40. Mia accepts whatever she's offered.

Right answer: she's offered R2 to R5, as she is when R1 isn't in the file. NOTES.md says "Covering more rides comes before driving less". README.md doesn't promise the best plan, but this one covers a quarter as many.

What it did: `plan` and `dispatch` both gave her R1 alone: "Covered 1 of 5 rides, with 0 min of empty driving". Four passengers were warned, where one would do. It isn't only tiny mornings. In one that was built so that 10 drivers could cover 50 rides, adding five long early rides left 42 covered.

### Bug 5: the report has the operator tell a driver that she has no rides, when she has two
Input: R1 at 05:00 and R2 at 07:00 are on offer to Mia. She refuses both, and that receipt gets 422. She then accepts both, and that receipt is delivered.

Right answer: the report gives nothing untrue to pass on. NOTES.md says that it lists a receipt "so that a person calls the driver", and Mia already has the true one.

What it did: both passengers were confirmed with Mia. The report listed her rides, but ended with "Not delivered to" her phone, "We have your answer to offer 1. You have no rides.", and the exit code was 3. If she first accepts R1 alone, it ends with a list of her rides that leaves out R2. An operator who reads that out to her leaves a confirmed passenger waiting.

### Bug 6: a few slow calls hold up everyone's notices for minutes
Input: 5,000 rides, at 05:00, 06:00, 07:00 and 08:00, and 1,250 drivers like Mia, who accept at once. The gateway takes 4 seconds for one passenger in 100, which is within its 5, and answers the rest at once. No call fails.

Right answer: the notices are out within seconds of the cutoff. They take 1 second with no slow calls, and the 50 slow ones would fit in the 64 calls that it makes at once.

What it did: half of the passengers waited over 105 seconds, and the last waited 210. With one slow call in 50, the last waited 322 seconds.

### For the owner to decide
I saw each of these too. They're numbered on from the six above.

7. **Putting back an older evening.state silently loses later messages.** Copy the file after the evening has finished, move R1 to 05:15 and dispatch. Put the copy back, move R1 to 05:45 and dispatch. The new messages have keys that were already used, so the gateway drops them. It exits with 0 and reports 05:45, but Mia and the passenger were last told 05:15. Using a copy of the folder beside the original does the same. README.md doesn't warn of this.
8. **Stray quotes in an unused column can drop a booking.** Give rides.csv a `notes` column, with a bare `"` as a ditto mark on the rows of R1 and R2. That's valid CSV for one row, so R2 vanishes. It says "Covered 1 of 1 ride" and exits with 0, and R2's passenger is never told anything.
9. **Nobody hears of an offer that gets 422.** If Mia's number is mistyped, the log says that the rides were offered, and neither it, `status` nor the report says that she couldn't be reached. Her passengers are warned, though a phone call might have covered them.
10. **A frozen change stops the evening.** A `move` that was suspended during its short turn held the dispatch until it was resumed, a minute past the cutoff. No notice went out meanwhile. The wait has no limit, and is logged once.
11. **An outage of over 10 minutes warns passengers whose driver said yes.** With 503 for every call until 11 minutes after the cutoff, no warning could go out any sooner. They went out on recovery, in the same second as Mia's timely acceptance was read and called too late. The owner's ticket set this limit.
12. **While no dispatch is running, an expired offer still blocks its driver.** Even after the cutoff, `who` says "Nobody can take R2", and `assign` says that it clashes with R1, "which is on offer to them". Neither says to run dispatch.
13. **A change in the last seconds before a dispatch gives up exits with 0, and isn't sent.** One failing phone kept the dispatch going for its 30 minutes. The last `move` gave no advice to run it again, so only the dispatch's own report showed that its messages were waiting.
14. **A travel.csv that's cut inside its last number is believed.** `Town,Airport,3`, with no line ending, is planned as 3 minutes.
