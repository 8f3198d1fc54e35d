// The messages that the gateway hasn't yet taken, and the order in which to try them.
part holds, undeliverable

import bytes { Bytes }
import ./board { Board, Change }
import ./offers { Offer }
import ./schedule { DriverId, RideId }

const retry_delay = 10s

// The answer to a driver's reply. `rides` are all of theirs so far, and `missed` are those that the
// reply asked for and didn't get. A later receipt gives the outcome for each ride in `waiting`.
// If the reply wasn't counted, `could_accept` has the rides of its offer. `gone` are the missed
// rides that the operator's changes put out of reach, for which the driver isn't called late.
// `clashing` are the waiting rides that only the driver's own open offer keeps from them.
pub data Receipt {
  driver: DriverId,
  offer: Int,
  rides: List<RideId>,
  missed: List<RideId>,
  waiting: List<RideId> = [],
  could_accept: List<RideId>? = none,
  gone: List<RideId> = [],
  clashing: List<RideId> = [],
}

// Tells a driver what the operator has changed. `rides` are all of theirs, as in a receipt.
pub data Update { driver: DriverId, news: List<News>, rides: List<RideId> }

pub type News = cancelled(RideId) | released(RideId) | assigned(RideId) | moved(RideId)

pub fn News.ride(self) -> RideId {
  match self {
    :cancelled(ride) | :released(ride) | :assigned(ride) | :moved(ride) => ride
  }
}

// A driver whose new ride is then moved has to hear both.
pub fn News.supersedes(self, earlier: News) -> Bool {
  @ride() == earlier.ride() and (self is not :moved(_) or earlier is :moved(_))
}

pub type Message =
  | offer(Offer)
  | receipt(Receipt)
  | confirmation(ride: RideId, driver: DriverId)
  | warning(ride: RideId)
  | update(Update)
  | cancellation(ride: RideId)

type Recipient = driver(DriverId) | passenger(RideId)

// A letter keeps its number however often it's tried, so that the gateway can drop a repeat.
pub data Letter { number: Int, message: Message, failed_at: Moment? = none }

// `unreachable` means that the gateway will never deliver it. After `unknown` it may have.
pub type Delivery = sent | unreachable | unknown

// `held_since` has when each person's latest hold began.
pub type Outbox {
  pub readonly letters: List<Letter> = [],
  pub readonly undeliverable: List<Message> = [],
  last_number: Int = 0,
  held_since: Map<Recipient, Moment> = Map(),
  dropped_offers: List<DroppedOffer> = [],
}
  // No two letters share a number, and the next number is free.
  claim every letter in @letters { letter.number <= @last_number }

  // allow(slow-guard): It's tested once for each run, on a file that this program wrote.
  claim every at, letter in @letters {
    every earlier in 0..at { @letters[earlier].number < letter.number }
  }

pub Outbox is Bytes { held_since as "recalled_at" }

// Each letter in `now` was in `was` with the same number and message, or has a number that `was`
// had never used.
pub spec fn keeps_numbers(was: Outbox, now: Outbox) -> Bool {
  was.last_number <= now.last_number
    and every letter in now.letters { letter.number > was.last_number or is_waiting(was, letter) }
}

// Whether the letter is in the outbox, however often it has failed.
pub spec fn is_waiting(outbox: Outbox, letter: Letter) -> Bool {
  any other in outbox.letters {
    other.number == letter.number and other.message == letter.message
  }
}

// Every letter is still waiting, unless its number is `settled`. An offer may be
// dropped, since it ends.
pub spec fn keeps_letters(was: Outbox, now: Outbox, settled: Int?) -> Bool {
  every letter in was.letters {
    letter.message is :offer(_) or letter.number == settled or is_waiting(now, letter)
  }
}

pub fn Outbox.new() -> Outbox { Outbox {} }

pub fn Outbox.post(edit self, take message: Message) {
  @last_number += 1
  @letters.push(Letter { number: @last_number, message })
}

pub fn Outbox.post_receipts(edit self, receipts: [Receipt]) {
  for done, receipt in receipts {
    invariant every posted in receipts[..done] {
      any letter in @letters { letter.message == :receipt(posted) }
    }

    @post(:receipt(receipt))
  }
}

// Returns at most `limit` letters to send at once, with those that haven't failed first. A person's
// letters go one at a time, or an old one could arrive after a new one.
pub fn Outbox.due(self, now: Moment, limit: Size) -> List<Letter> {
  claim every letter in result { @letters.has(letter) }

  var recipients = Set<Recipient>(), ready = List<Letter>()
  for letter in @letters {
    if letter.message is :offer(offer) and offer.expires <= now { continue }
    recipient = letter.message.recipient()
    if not recipients.add(recipient) { continue }

    // A time that seems to be in the future means that the clock was set back.
    if letter.failed_at is some(at) and at <= now < at + retry_delay { continue }
    if @is_held(recipient, now) { continue }
    ready.push(letter)
  }

  ready.sort_by(letter => letter.failed_at else Moment.epoch())
  ready.truncate(limit)
  ready
}

pub fn Outbox.record(edit self, number: Int, delivery: Delivery, now: Moment) {
  at = @letters.find_where(letter => letter.number == number) else panic("it was due")
  match delivery {
    :sent => forget_replaced_lists(edit @undeliverable, @letters.remove(at).message)
    :unreachable => @undeliverable.push(@letters.remove(at).message)
    :unknown => @letters[at].failed_at = now
  }
}

// The recalled messages that say something which their replacements have to repeat.
pub data Recalled { receipts: List<Receipt>, updates: List<Update> }

// Removes the undelivered messages that the change has made untrue, and holds the
// letters of everyone to whom an untrue one may be on its way.
pub fn Outbox.recall(edit self, change: Change, now: Moment) -> Recalled {
  claim @last_number == old @last_number
  claim every letter in @letters {
    (old @letters).has(letter) and not letter.message.is_outdated_by(change)
  }

  claim every letter in old @letters {
    @letters.has(letter) or letter.message.is_outdated_by(change)
  }

  claim every message in old @undeliverable {
    @undeliverable.has(message) != message.is_outdated_by(change)
  }

  listed = @still_listed().filter(message => message.is_outdated_by(change))
  waiting = @letters.map(letter => letter.message).filter(message => message.is_outdated_by(change))
  @undeliverable.retain(message => not message.is_outdated_by(change))
  @letters.retain(letter => not letter.message.is_outdated_by(change))
  @hold_recipients(waiting + @dropped_offers_of(change.ride, now), now)

  var recalled = Recalled { receipts: [], updates: [] }
  for message in listed + waiting {
    if message is :receipt(receipt) { recalled.receipts.push(receipt) }
    if message is :update(update) { recalled.updates.push(update) }
  }

  recalled
}

// A change always ends the waits for its ride. An offer goes by its driver's open offer instead.
// A message is worded as it's sent, so a move has to take back each one that shows the ride's time,
// or its key would come to carry other words.
pub fn Message.is_outdated_by(self, change: Change) -> Bool {
  (ride, action) = (change.ride, change.action)
  match self {
    :receipt(receipt) =>
      receipt.waiting.has(ride) or receipt.rides.has(ride) != (action == :assign(receipt.driver))
    :update(update) => update.rides.has(ride) != (action == :assign(update.driver))
      or (action is :move(_) and update.news.any(news => news.ride() == ride))
    :confirmation(about, _) | :warning(about) => about == ride
    :offer(_) | :cancellation(_) => false
  }
}

pub fn Outbox.has_offer_to(self, driver: DriverId) -> Bool {
  @letters.any(letter => letter.message.is_offer_to(driver))
}

pub fn Outbox.drop_offer_to(edit self, driver: DriverId, now: Moment) {
  note_dropped(
    edit @dropped_offers,
    @letters.filter(letter => letter.message.is_offer_to(driver)),
    now,
  )
  @letters.retain(letter => not letter.message.is_offer_to(driver))
}

pub fn Outbox.drop_offers(edit self, now: Moment) {
  note_dropped(edit @dropped_offers, @letters, now)
  @letters.retain(letter => letter.message is not :offer(_))
}

fn Message.is_offer_to(self, driver: DriverId) -> Bool {
  self is :offer(offer) and offer.driver == driver
}

fn Message.recipient(self) -> Recipient {
  match self {
    :offer(offer) => :driver(offer.driver)
    :receipt(receipt) => :driver(receipt.driver)
    :update(update) => :driver(update.driver)
    :confirmation(ride, _) | :warning(ride) | :cancellation(ride) => :passenger(ride)
  }
}

// A rule about each change holds across any number of them.
pub proof fn numbers_stay_kept(first: Outbox, second: Outbox, third: Outbox) {
  require keeps_numbers(first, second), keeps_numbers(second, third)
  claim keeps_numbers(first, third)
}
