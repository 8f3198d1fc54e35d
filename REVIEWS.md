# Reviews

## 2027-01-08, of 4c2e07f
I ran the built program against a stand-in gateway.

- 160 random evenings with moves, releases, assignments, cancellations, late and repeated replies, 503s and killed dispatches. In each, no driver's rides clashed, no key carried two messages, and everyone's last message had the right rides, driver and time.
- 30 moves at once, moves to the edge of a driver's hours, 23 odd times, a linked folder, and a damaged or cut-short evening.state.
- Malformed and deeply nested replies, redirects, odd CSV text, empty lists and huge travel times.
- An evening of 1,500 rides, each with its own address (1.1 million travel rows).

I found two bugs. Neither gives a ride to two drivers or loses an acceptance. In both, R1 is at 05:00 and R2 at 07:00, from Town to Airport, 30 minutes apart, on 2035-03-10 at +01:00. Mia is based in Town, and works from 04:00 to 09:00.

### Bug 1: a driver counts as refusing a ride that she never saw, and its passenger gets no driver
Input: Noor is based at Airport, and works from 04:00 to 06:00. Run `dispatch` with a cutoff in 25 seconds and `--offer-time 6s --round-time 1s`.
1. Offer 1, of R1 and R2 to Mia, gets 503 and isn't delivered.
2. `assign R1 Noor`. The gateway recovers, and Mia gets offer 1 with R2 alone.
3. After it has expired, Mia accepts R2, and gets it.
4. `release R1 Noor`, 14 seconds before the cutoff.

Right answer: Mia is offered R1. NOTES.md says that when a change takes a ride out of an offer, "the driver doesn't count as having refused the ride".

What it did: it never offered R1 again, though `who R1` listed Mia. The passenger was told to arrange another way to travel, and the exit code was 1. The same happens if Mia answers in time and her answer comes twice. If she accepts once and in time, she's offered R1 and gets it.

### Bug 2: a replaced offer can arrive last, so a driver is last told the old time
Input: Mia is the only driver. The gateway answers the first call, her offer of R1 and R2, with 503, but delivers it 4.5 seconds later. Straight after the 503, run `move R1 2035-03-10T05:30+01:00` and `assign R1 Mia`.

Right answer: Mia's last message about R1 has 05:30 (rule 15). NOTES.md says that once a change has replaced a waiting message, nothing goes to that person for 5 seconds, so that such a call can't arrive last.

What it did: after 1 second it sent the new offer 1, of R2, and the update with R1 at 05:30. The old offer, with R1 at 05:00, came after them and was her last message. Her passenger was confirmed for 05:30. With `move` alone, the old offer also arrives after its replacement. It needs no 503 either: with R1 alone, kill the dispatch during a call that takes 3 seconds, make both changes and restart at once. That run exits with 0.

### For the owner to decide
I saw each of these. They're documented or look deliberate, but could hurt someone.
1. **An offer with nothing left in it still ties up its driver.** R1 alone is on offer to Mia, the only driver, and the offer was delivered and lasts to the cutoff. R1 is moved, and she doesn't answer. She's never offered the new time, and the passenger is warned. `status` shows no open offer meanwhile. By default this can happen in the last 10 minutes or so.
2. **A ride that's only on offer blocks a move.** Mia has R1, and is offered R2 at 06:30. Moving R1 to 06:15 is refused, with the advice to release it. Doing so bars her from being offered R1, so when she then refused R2, both passengers were warned. This belongs with the open question in NOTES.md.
3. **A move that's written in UTC is shown in UTC, with nothing to say so.** Moving R1 to `2035-03-10T04:30Z`, which is 05:30 locally, tells its passenger and driver "04:30", though it was booked at +01:00.
4. **A misspelled travel row is skipped silently.** With `Town,Airport,30` and `Airprot,Town,45`, `plan` gives Mia pickups at 05:00 and 06:00, and she'd be 15 minutes late. examples.jsonl asks for this.
5. **`plan` shows a moved ride's old time,** with no warning, though the ticket says that every command goes by the new one.
6. **A receipt can name a ride that its driver was never sent.** After step 2 of bug 1, a reply that names R9 is told "That offer has R1, R2", though R1 is Noor's.
