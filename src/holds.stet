// The 5-second hold. If a change makes a message untrue while it may be on its way, nothing else
// goes to that person until it can no longer arrive, so that it can't be the last that they get.
part of outbox

// A call has 5 seconds, in which the gateway may act on it even if it failed or we were killed.
const call_time = 5s

fn Outbox.hold_recipients(edit self, untrue: [Message], now: Moment) {
  for message in untrue { @held_since[message.recipient()] = now }
}

// A hold that seems to begin in the future means that the clock was set back.
fn Outbox.is_held(self, recipient: Recipient, now: Moment) -> Bool {
  @held_since.get(recipient) is some(start) and start <= now < start + call_time
}

// An offer whose letter was dropped before the gateway had answered. This isn't a hold. It's kept
// because the offer may yet arrive, and a change to one of its rides wouldn't find it among the
// letters.
data DroppedOffer { offer: Offer, at: Moment }

fn DroppedOffer.may_yet_arrive(self, now: Moment) -> Bool { now < @at + call_time }

fn note_dropped(edit dropped: List<DroppedOffer>, letters: [Letter], now: Moment) {
  dropped.retain(earlier => earlier.may_yet_arrive(now))
  for letter in letters {
    if letter.message is :offer(offer) { dropped.push(DroppedOffer { offer, at: now }) }
  }
}

// The dropped offers that have the ride, and may yet arrive.
fn Outbox.dropped_offers_of(self, ride: RideId, now: Moment) -> List<Message> {
  @dropped_offers
    .filter(dropped => dropped.offer.rides.has(ride) and dropped.may_yet_arrive(now))
    .map(dropped => Message.offer(dropped.offer))
}
