// All that's known about one evening's dispatch, and each way in which it can change. Nothing here
// reads a clock, saves or sends. A message is posted in the same change as the facts that it tells.
part changes, waiting

import bytes { Bytes }
import ./board {
  Board, Change, Holder, Objection, has_made, is_retimed, keeps_acceptances, keeps_changes,
  respects_releases,
}
import ./linking { Run }
import ./offers { Offer, Offers, Reply, has_same_moves, keeps_offers }
import ./outbox {
  Delivery, Letter, Message, News, Outbox, Receipt, Update, is_waiting, keeps_letters,
  keeps_numbers,
}
import ./schedule { DriverId, RideId, Schedule }
import ./stamp { Stamp }

// `id` sets this evening's messages and replies apart from any other's at the gateway.
// `had_unread_replies` means that it was closed before the replies had been read to their end.
// `waits` are in the order of their replies.
pub type Evening {
  pub readonly id: Text,
  pub readonly cutoff: Stamp,
  pub readonly board: Board,
  pub readonly offers: Offers,
  pub readonly outbox: Outbox,
  pub readonly replies_read: Int = 0,
  pub readonly is_closed: Bool = false,
  pub readonly had_unread_replies: Bool = false,
  pub readonly waits: List<Wait> = [],
}
  // Every message that's waiting to go out is true.
  claim every letter in @outbox.letters { is_true(letter.message, @board, @is_closed) }

  // The open offers and the board agree.
  claim @offers.cover_offered_rides(@board)
  claim @offers.hold_their_rides(@board)

  // No offer lasts past the cutoff, or past the notices.
  claim @offers.end_by(@cutoff.at, @is_closed)

  // An offer only goes out while it's open.
  claim every letter in @outbox.letters {
    if letter.message is :offer(offer) { @offers.open_to(offer.driver) == offer }
  }

  // A driver only waits for a ride that was offered to them, and not past the notices.
  claim every wait in @waits { was_offered(@offers, wait) }
  claim not @is_closed or @waits.is_empty()

  // Only the operator's change takes an accepted ride from its driver.
  claim every method except [apply] { keeps_acceptances(old @board, @board) }

  // A cancelled ride stays so, and only a change gives a driver a ride that they were released
  // from.
  claim every method { keeps_changes(old @board, @board) }
  claim every method except [apply] { respects_releases(old @board, @board) }

  // Only a change or a reply gives a ride to a driver, at once or after a wait.
  claim every method except [hear, apply] {
    every ride, holder in @board.holders {
      if holder is :accepted(driver) and old @board.holders[ride] != holder {
        waits_for(old @waits, driver, ride)
      }
    }
  }

  claim every method except [hear] {
    every wait in @waits { (old @waits).has(wait) }
  }

  // A wait doesn't outlast the offers in its way, or its ride could be offered again first. The
  // callers of `give_up_on` settle the waits.
  claim every method except [give_up_on] {
    if are_held_up(old @waits, old @board) { are_held_up(@waits, @board) }
  }

  // Nobody waits by an offer that showed the ride at another time.
  claim every method {
    if are_up_to_date(old @waits, old @offers) { are_up_to_date(@waits, @offers) }
  }

  // A wait only ends once its ride isn't on offer, and with a receipt that gives its outcome.
  claim every method {
    every wait in old @waits {
      @waits.has(wait)
        or (@board.holders.get(Int(wait.ride)) is not some(:offered(_))
          and any letter in @outbox.letters { gives_outcome(letter.message, wait) })
    }
  }

  // Nor does it end while the driver's own offer is in its way, except by a change.
  claim every method except [apply, end_waits] {
    every wait in old @waits { @waits.has(wait) or not is_held_up(wait, @board) }
  }

  // Once the passengers' notices are written, only the operator's change moves a ride.
  claim every method except [apply] {
    if old @is_closed { @is_closed and @board.holders == old @board.holders }
  }

  // Nothing else closes the evening, so main's claim on when `close` is called covers every way.
  claim every method except [close] { @is_closed == old @is_closed }

  // The cutoff is fixed, and so is each offer once it's made.
  claim every method {
    @cutoff == old @cutoff and keeps_offers(old @offers, @offers)
  }

  // Only a move puts an offer out of date.
  claim every method except [apply] { has_same_moves(old @offers, @offers) }

  // An offer stays open until it's answered, it expires, it can't be delivered or the evening
  // closes. `apply` says what a change does to it.
  claim every method except [hear, expire_offers, record_delivery, give_up_on, close, apply] {
    every driver: DriverId {
      if old @offers.open_to(driver) is some(offer) { @offers.open_to(driver) == offer }
    }
  }

  // A letter keeps its idempotency key, and no key is used again.
  claim every method { @id == old @id and keeps_numbers(old @outbox, @outbox) }

  // Closing writes exactly one notice for each ride that isn't cancelled. Only the operator's
  // change writes another.
  claim every method except [apply] {
    if @is_closed and not old @is_closed {
      every ride, holder in @board.holders {
        notice_count(@outbox, RideId(ride)) == if holder is :cancelled { 0 } else { 1 }
      }
    } else {
      every letter in @outbox.letters {
        if letter.message is :confirmation(_, _) | :warning(_) { is_waiting(old @outbox, letter) }
      }
    }
  }

  // Only the gateway's answer or the operator's change takes a letter out of the outbox, unless
  // it's an offer.
  claim every method except [record_delivery, apply] {
    keeps_letters(old @outbox, @outbox, settled: none)
      and @outbox.undeliverable == old @outbox.undeliverable
  }

pub Evening is Bytes { is_saved = true }

// `now` follows `was`, and has every acceptance.
pub spec fn continues(was: Evening, now: Evening) -> Bool {
  follows(was, now) and keeps_acceptances(was.board, now.board)
}

// `now` is the same evening, has every cancellation and release, hasn't reopened, and reuses no
// key.
pub spec fn follows(was: Evening, now: Evening) -> Bool {
  now.id == was.id
    and keeps_changes(was.board, now.board)
    and (now.is_closed or not was.is_closed)
    and keeps_numbers(was.outbox, now.outbox)
}

pub fn is_true(message: Message, board: Board, is_closed: Bool) -> Bool {
  match message {
    :offer(offer) => not is_closed
      and offer.rides.all(ride => board.holders.get(Int(ride))?.driver() == offer.driver)
    :receipt(receipt) => receipt.rides.all(ride => is_accepted(board, ride, receipt.driver))
    :confirmation(ride, driver) => is_closed and is_accepted(board, ride, driver)
    :warning(ride) => is_closed and board.holders.get(Int(ride)) is some(:nobody)
    :update(update) => update.rides.all(ride => is_accepted(board, ride, update.driver))
    :cancellation(ride) => board.holders.get(Int(ride)) is some(:cancelled)
  }
}

fn is_accepted(board: Board, ride: RideId, driver: DriverId) -> Bool {
  board.holders.get(Int(ride)) is some(:accepted(holder)) and holder == driver
}

pub fn Evening.new(take id: Text, cutoff: Stamp, take schedule: Schedule) -> Evening {
  claim every holder in result.board.holders { holder is :nobody }
  claim result.waits.is_empty()

  offers = Offers.new(schedule)
  Evening { id, cutoff, board: Board.new(schedule), offers, outbox: Outbox.new() }
}

// Links the free rides into runs, which can take minutes on a large morning.
pub fn Evening.next_runs(self, now: Moment) -> List<Run> {
  if @takes_offers(now) { @offers.next_runs(@board, now) } else { [] }
}

fn Evening.takes_offers(self, now: Moment) -> Bool { not @is_closed and now < @cutoff.at }

// What's left of runs that were linked before the operator's latest changes. A ride that has been
// moved since is left out, as it may now clash with the rest of its run.
pub fn Evening.still_open(self, runs: [Run], linked_for: Board) -> List<Run> {
  runs
    .map(run => Run {
      ..run,
      rides: run.rides.filter(ride => {
        @board.pickup(ride) == linked_for.pickup(ride) and @board.is_free_for(run.driver, ride)
      }),
    })
    .filter(run => not run.rides.is_empty())
}

// Offers each run to its driver. Its rides have to be free for them still.
pub fn Evening.make_offers(edit self, runs: [Run], offer_time: Duration, now: Moment) {
  if not @takes_offers(now) { return }
  expires = min(now + offer_time, @cutoff.at)
  for run in runs { @offer_run(run, now, expires) }
}

fn Evening.offer_run(edit self, run: Run, now: Moment, expires: Moment) {
  require not @is_closed
  proved require expires <= @cutoff.at

  @board.offer(run.driver, run.rides)
  @outbox.post(:offer(@offers.make(run, now, expires)))
}

// Takes the next reply, which is none if it couldn't be read. Returns false if it doesn't count.
pub fn Evening.hear(edit self, reply: Reply?, now: Moment) -> Bool {
  // A ride only goes to a driver who can get to it, and who asks for it now or was waiting for it.
  claim every ride, holder in @board.holders {
    if holder is :accepted(driver) and old @board.holders[ride] != holder {
      @board.schedule.can_reach(driver, RideId(ride), now)
        and (@asks_for(reply, driver, RideId(ride)) or waits_for(old @waits, driver, ride))
    }
  }

  // A driver only begins to wait for a ride that they ask for.
  claim every wait in @waits {
    (old @waits).has(wait) or @asks_for(reply, wait.driver, wait.ride)
  }

  // One who asks for a ride that's on offer to someone else does wait for it, unless they were
  // released from it.
  claim every ride, holder in @board.holders {
    every driver: DriverId {
      if result
          and holder is :offered(other)
          and other != driver
          and not @board.was_released(driver, RideId(ride))
          and @asks_for(reply, driver, RideId(ride)) {
        waits_for(@waits, driver, ride)
      }
    }
  }

  // An answer to an open offer ends it, and gets each ride that it asks for and can still get to.
  claim if reply is some(said) and (old self).open_offer_for(said) is some(offer) {
    result and @offers.open_to(offer.driver) is none and every ride in offer.rides {
      if said.accept.has(@board.schedule.rides[ride].name)
          and @board.schedule.can_reach(offer.driver, ride, now) {
        @board.holders[Int(ride)] == :accepted(offer.driver)
      }
    }
  }

  // It ends no other offer.
  claim every driver: DriverId {
    if old @offers.open_to(driver) is some(offer) and @offers.open_to(driver) != offer {
      reply is some(said) and (old self).open_offer_for(said) == offer
    }
  }

  // A reply from an offer's driver gets a receipt with all of their rides, and no other reply does.
  claim @replies_read == old @replies_read + 1
  claim if result or @is_from_its_driver(reply) {
    reply is some(said)
      and @offers.numbered(said.offer) is some(offer)
      and @outbox.letters.last()?.message is some(:receipt(receipt))
      and receipt.driver == offer.driver
      and receipt.offer == offer.number
      and (if result { receipt.could_accept is none } else { receipt.could_accept == offer.rides })
      and every ride, holder in @board.holders {
        if holder == :accepted(offer.driver) { receipt.rides.has(RideId(ride)) }
      }
  } else {
    identical(@outbox, old @outbox)
  }

  // One that doesn't count changes nothing else.
  claim result
    or identical(self, Evening { ..old self, replies_read: @replies_read, outbox: @outbox })

  @replies_read += 1
  said = reply else return false
  offer = @offers.answered_by(@board.schedule, said) else return false
  driver = offer.driver
  if not said.keeps_to(offer, @board.schedule) {
    receipt = @receipt_for(driver, offer.number, wanted: [])
    @outbox.post(:receipt(Receipt { ..receipt, could_accept: offer.rides }))
    return false
  }

  asked = offer.rides.filter(ride => said.accept.has(@board.schedule.rides[ride].name))
  wanted = asked.filter(ride => not @offers.predates_move(offer.number, ride))
  prove if @offers.open_to(driver) is some(open) and open.number == offer.number {
    every ride in open.rides {
      if asked.has(ride) { wanted.has(ride) }
    }
  }

  if not @is_closed {
    accept_reachable(edit @board, driver, wanted, now)
    if @offers.is_open(offer) { free_offered_rides(edit @board, edit @outbox, driver, now) }
  }

  @offers.note_answer(offer, wanted)
  @settle_waits(now)
  @waits = @waits_with(offer, wanted, now)
  @outbox.post(:receipt(@receipt_for(driver, offer.number, wanted: asked)))
  true
}

fn Evening.receipt_for(self, driver: DriverId, offer: Int, wanted: [RideId]) -> Receipt {
  claim result.driver == driver and result.offer == offer and result.could_accept is none
  claim every ride, holder in @board.holders {
    if holder == :accepted(driver) { result.rides.has(RideId(ride)) }
  }

  claim every ride in wanted {
    result.rides.has(ride)
      or result.missed.has(ride)
      or @waits.any(wait => wait.offer == offer and wait.ride == ride)
  }

  rides = @board.rides_with(:accepted(driver))
  waiting = @waits.filter(wait => wait.offer == offer).map(wait => wait.ride)
  missed = wanted.filter(ride => not rides.has(ride) and not waiting.has(ride))
  Receipt {
    driver,
    offer,
    rides,
    missed,
    waiting,
    gone: missed.filter(ride => @is_gone(driver, offer, ride)),
    clashing: waiting.filter(ride => @board.holder(ride) is :nobody),
  }
}

fn Evening.is_gone(self, driver: DriverId, offer: Int, ride: RideId) -> Bool {
  @board.holder(ride) is :cancelled
    or @board.was_released(driver, ride)
    or @offers.was_taken_out(driver, ride)
    or @offers.predates_move(offer, ride)
}

fn accept_reachable(edit board: Board, driver: DriverId, wanted: [RideId], now: Moment) {
  for done, ride in wanted {
    invariant every other, holder in old board.holders {
      board.holders[other] == holder
        or (board.holders[other] == :accepted(driver)
          and (holder is :nobody or holder == :offered(driver))
          and wanted.has(RideId(other))
          and board.schedule.can_reach(driver, RideId(other), now))
    }

    invariant every other in wanted[..done] {
      if old board.holders.get(Int(other))?.driver() == driver
          and board.schedule.can_reach(driver, other, now) {
        board.holders[Int(other)] == :accepted(driver)
      }
    }

    if board.schedule.can_reach(driver, ride, now) { board.accept(driver, ride) }
  }
}

// The reply is in the driver's name, asks for the ride, and answers an offer of that ride to them
// that was made since it was last moved.
spec fn Evening.asks_for(self, reply: Reply?, driver: DriverId, ride: RideId) -> Bool {
  reply is some(said)
    and @board.schedule.drivers.get(Int(driver))?.name == said.driver
    and @board.schedule.rides.get(Int(ride)) is some(booked)
    and said.accept.has(booked.name)
    and @offers.numbered(said.offer) is some(offer)
    and offer.driver == driver
    and offer.rides.has(ride)
    and not @offers.predates_move(offer.number, ride)
}

spec fn Evening.is_from_its_driver(self, reply: Reply?) -> Bool {
  reply is some(said)
    and @offers.numbered(said.offer) is some(offer)
    and @board.schedule.drivers.get(Int(offer.driver))?.name == said.driver
}

// The open offer whose number and driver the reply names, unless it asks for a ride that was never
// in it.
spec fn Evening.open_offer_for(self, reply: Reply) -> Offer? {
  schedule = @board.schedule
  offer = try @offers.numbered(reply.offer)
  open = try @offers.open_to(offer.driver)
  is_match = open.number == offer.number
    and schedule.drivers.get(Int(offer.driver))?.name == reply.driver
    and every name in reply.accept {
      any ride in offer.rides { schedule.rides.get(Int(ride))?.name == name }
    }

  if is_match { open } else { none }
}

// Ends the offers that had expired by a time up to which every reply has been heard.
pub fn Evening.expire_offers(edit self, heard_until: Moment, now: Moment) {
  claim every driver: DriverId {
    if old @offers.open_to(driver) is some(offer) and heard_until < offer.expires {
      @offers.open_to(driver) == offer
    } else {
      @offers.open_to(driver) is none
    }
  }

  open = @offers.open()
  for done, offer in open {
    invariant every driver: DriverId {
      if old @offers.open_to(driver) is some(was)
          and (heard_until < was.expires or not open[..done].has(was)) {
        @offers.open_to(driver) == was
      } else {
        @offers.open_to(driver) is none
      }
    }

    if offer.expires <= heard_until { @give_up_on(offer, now) }
  }

  // This comes last, or a waiting driver's own expired offer could keep them from a ride.
  @settle_waits(now)
}

// Ends the offers that are still open and the waits, and writes each passenger's notice.
pub fn Evening.close(edit self, now: Moment, had_unread_replies: Bool) {
  require not @is_closed
  claim @is_closed and @had_unread_replies == had_unread_replies

  @offers.end_all()
  @outbox.drop_offers(now)
  @board.withdraw_all()
  @settle_waits(now)
  @is_closed = true
  @had_unread_replies = had_unread_replies
  for done, ride in @board.schedule.ride_ids() {
    invariant keeps_letters(old @outbox, @outbox, settled: none)
    invariant every other in 0..@board.holders.size {
      notice_count(@outbox, RideId(other))
        == if other < done and @board.holders[other] is not :cancelled { 1 } else { 0 }
    }

    if @board.holder(ride) is not :cancelled { @outbox.post(notice_for(ride, @board.holder(ride))) }
  }
}

fn notice_for(ride: RideId, holder: Holder) -> Message {
  if holder is :accepted(driver) { :confirmation(ride, driver) } else { :warning(ride) }
}

spec fn notice_count(outbox: Outbox, ride: RideId) -> Int {
  outbox.letters.count(letter => is_notice_of(letter.message, ride))
}

spec fn is_notice_of(message: Message, ride: RideId) -> Bool {
  message is :confirmation(about, _) | :warning(about) and about == ride
}

pub fn Evening.idempotency_key(self, letter: Letter) -> Text { "{@id}-{letter.number}" }

pub fn Evening.is_finished(self) -> Bool { @is_closed and @outbox.letters.is_empty() }

pub fn Evening.untold(self) -> List<Message> { @outbox.untold(@board) }

pub fn Evening.record_delivery(edit self, letter: Letter, delivery: Delivery, now: Moment) {
  // Only this letter can leave, and only if it was sent or is now listed as undeliverable.
  claim keeps_letters(old @outbox, @outbox, if delivery is :unknown { none } else { letter.number })
  claim delivery is :sent or (old @outbox.undeliverable).is_prefix_of(@outbox.undeliverable)
  claim if is_waiting(old @outbox, letter) {
    @outbox.undeliverable
      == if delivery is :sent {
        (old @outbox.undeliverable).filter(earlier => not letter.message.replaces_list(earlier))
      } else {
        old @outbox.undeliverable + if delivery is :unreachable { [letter.message] } else { [] }
      }
  }

  // It only ends an offer that can't be delivered.
  claim every driver: DriverId {
    @offers.open_to(driver) == old @offers.open_to(driver)
      or (delivery is :unreachable and letter.message is :offer(offer) and offer.driver == driver)
  }

  @outbox.record(letter.number, delivery, now)
  :offer(offer) = letter.message else return
  match delivery {
    :sent => @offers.note_sent(offer, now)
    :unreachable => {
      @give_up_on(offer, now)
      @settle_waits(now)
    }
    :unknown => {}
  }
}

fn Evening.give_up_on(edit self, offer: Offer, now: Moment) {
  require not @is_closed

  @offers.note_silence(offer, was_sent: not @outbox.has_offer_to(offer.driver))
  free_offered_rides(edit @board, edit @outbox, offer.driver, now)
}

fn free_offered_rides(edit board: Board, edit outbox: Outbox, driver: DriverId, now: Moment) {
  outbox.drop_offer_to(driver, now)
  board.withdraw(driver)
}

// The harm: the gateway drops a message as a repeat of a different one, however long ago that went.
pub proof fn no_two_messages_share_a_key(was: Evening, now: Evening, a: Letter, b: Letter) {
  require now.id == was.id, keeps_numbers(was.outbox, now.outbox)
  require was.outbox.letters.has(a), now.outbox.letters.has(b)
  claim if was.idempotency_key(a) == now.idempotency_key(b) { a.message == b.message }
}

// The harm: two drivers both answer in time for one ride.
pub proof fn no_ride_is_in_two_open_offers(evening: Evening, a: Offer, b: Offer, ride: RideId) {
  require a.rides.has(ride), b.rides.has(ride)
  claim if evening.offers.open().has(a) and evening.offers.open().has(b) { a == b }
}

// The harm: a ride is kept from every other driver, with no offer left that could expire.
pub proof fn no_ride_is_stuck(evening: Evening, ride: RideId) {
  require evening.board.holders.get(Int(ride)) is some(:offered(_))
  claim any offer in evening.offers.open() { offer.rides.has(ride) }
}
