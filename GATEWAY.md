# Writing a gateway
The gateway delivers messages, collects the drivers' replies and vouches for which driver each is from. Every call carries `GATEWAY_TOKEN` as a bearer token, and has 5 seconds. Respond with 401 or 403 if the token is wrong, so that the time doesn't count toward the notices' wait for replies. `ID` is a random name for the evening.

## `POST /evenings/ID/messages`
This sends one message. It has an `Idempotency-Key` header, and the gateway must deliver each key once. Respond with a 2xx once you have the message, or with 422 if you can never deliver it. Anything else is tried again.

Respond quickly, since up to 64 calls go out at once and the next wait for the slowest. Don't act on a call more than 5 seconds after it began, and don't reorder the messages that you've taken, or an out-of-date one can arrive last.

    {"kind":"offer","to":"+15550201","driver":"Mia","offer":1,"expires":"2027-01-08T18:10:00.000Z","rides":["R1","R3"],"text":"…"}

`to` is the phone, and `text` says it all in words. The other fields depend on `kind`:
- An `offer` asks a driver to take its `rides` before it `expires`.
- A `receipt` answers a driver's reply. `rides` are all of theirs so far. `missed` are those that they asked for too late, or that a change has put out of their reach. `waiting` are the rides of that offer that they asked for late, and that are on offer to someone else or clash with their own open offer. Those aren't theirs yet, and a further receipt for the same offer has each in `rides` or `missed`.
- An `update` tells a driver of a change, and its `rides` are all of theirs.
- A `confirmation`, a `warning` or a `cancellation` goes to the passenger of its one ride.

The report lists a message that got 422, unless it's an offer. A receipt or an update is dropped from that list, and from the exit code, once a later one to the same driver is written.

## `GET /evenings/ID/replies?after=N`
This returns the evening's replies in the order that they came, leaving out the first N. The list may only grow, and is empty for a new ID. `has_more` is true if the page doesn't reach its end. A page that isn't JSON, or is over 16 MiB, can't be read at all, and blocks the replies behind it.

    {"replies":[{"driver":"Mia","offer":1,"accept":["R1"]}],"has_more":false}

An empty `accept` refuses the run. If a reply names a ride outside its offer, none of it counts. Its receipt says so and names the offer's rides, and `missed` is empty.
