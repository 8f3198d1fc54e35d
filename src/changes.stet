// The operator's changes to an evening, and the messages that they call for.
part of evening

// Fails with an Objection if it isn't allowed.
pub fn Evening.apply(edit self, change: Change, now: Moment) {
  claim succeeds
    == (old @board.allows(change, now)
      and if change.action is :move(pickup) { pickup.at > @cutoff.at })
  claim if succeeds { carries_out(change, old self, self) }

  // A change that's refused, or that had been made already, leaves no trace.
  claim if fails or not has_changed(change.ride, old @board, @board) { identical(self, old self) }

  // A move puts every offer so far out of date for its ride, and does so for no other.
  claim if is_retimed(change.ride, old @board, @board) { @offers.all_predate_move(change.ride) }
  claim every ride: RideId {
    every number: Int {
      is_retimed(ride, old @board, @board)
        or @offers.predates_move(number, ride) == old @offers.predates_move(number, ride)
    }
  }

  // The harm: a letter that was written for the old time is still tried.
  claim every letter in @outbox.letters {
    if is_retimed(change.ride, old @board, @board) and shows_time_of(letter.message, change.ride) {
      not is_waiting(old @outbox, letter)
    }
  }

  // An open offer's other rides stand.
  claim every driver: DriverId {
    if old @offers.open_to(driver) is some(offer) {
      every ride in offer.rides {
        ride == change.ride
          or (@offers.open_to(driver) is some(rest)
            and rest.number == offer.number
            and rest.rides.has(ride))
      }
    }
  }

  // A driver who gains or loses the ride, or whose ride is moved, is sent an update with exactly
  // their rides.
  claim every driver: DriverId {
    if is_accepted(@board, change.ride, driver) != is_accepted(old @board, change.ride, driver)
        or (is_accepted(@board, change.ride, driver)
          and is_retimed(change.ride, old @board, @board)) {
      any letter in @outbox.letters { updates(letter.message, driver, @board) }
    }
  }

  // Its passenger is sent a cancellation, or a new notice once the notices are written. No other
  // passenger is sent anything.
  claim if has_changed(change.ride, old @board, @board)
      and (@is_closed or change.action is :cancel) {
    any letter in @outbox.letters { is_to_passenger(letter.message, change.ride) }
  }

  claim every letter in @outbox.letters {
    if letter.message is :confirmation(ride, _) | :warning(ride) | :cancellation(ride) {
      ride == change.ride or is_waiting(old @outbox, letter)
    }
  }

  // Only a message that the change makes untrue is taken back.
  claim keeps_true_letters(old @outbox, @outbox, change)
  claim every message in old @outbox.undeliverable {
    @outbox.undeliverable.has(message) or message.is_outdated_by(change)
  }

  if change.action is :move(pickup) and pickup.at <= @cutoff.at {
    fail Objection.not_after_cutoff(@cutoff)
  }

  ride = change.ride
  (was, was_at) = (@board.holder(ride), @board.pickup(ride))
  @board.apply(change, now)
  if @board.holder(ride) == was and @board.pickup(ride) == was_at { return }

  // Take back the offers and the messages that no longer hold.
  if was.driver() is some(driver) {
    take_out_of_offer(edit @offers, edit @outbox, driver, ride, now)
  }

  if change.action is :move(_) { @offers.note_move(ride) }
  untrue = @outbox.recall(change, now)

  // The claims on letters are proved in two halves: what has been taken back, and what's added.
  spec recalled = @outbox
  prove only_recalls(old @outbox, recalled, change)

  // End the waits for the ride. It may also have left an offer that was in the way of others.
  @end_waits(@waits.filter(wait => wait.ride == ride))
  @settle_waits(now)

  // Tell the drivers, and then the passenger.
  @replace_receipts(untrue.receipts)
  @post_updates(news_of(change, was), untrue.updates)

  // The proof's second half covers the letters that were just added.
  proof new_letters_undo_nothing(old @outbox, recalled, @outbox, change)
  if passenger_message(ride, @board.holder(ride), @is_closed) is some(message) {
    @outbox.post(message)
  }
}

// An offer that hasn't gone out is posted again, since a key must always carry the same message.
fn take_out_of_offer(
  edit offers: Offers,
  edit outbox: Outbox,
  driver: DriverId,
  ride: RideId,
  now: Moment,
) {
  // No other letter is added or lost.
  claim keeps_numbers(old outbox, outbox) and keeps_letters(old outbox, outbox, settled: none)
  claim every letter in outbox.letters {
    letter.message is :offer(_) or (old outbox.letters).has(letter)
  }

  rest = offers.take_out(driver, ride) else return
  if not outbox.has_offer_to(driver) { return }
  outbox.drop_offer_to(driver, now)
  if rest.rides.is_empty() { offers.end(driver) } else { outbox.post(:offer(rest)) }
}

fn Evening.replace_receipts(edit self, untrue: [Receipt]) {
  claim identical(self, Evening { ..old self, outbox: @outbox })
  claim adds_letters_to_drivers(old @outbox, @outbox)

  for receipt in untrue {
    replacement = Message.receipt(@corrected(receipt))

    // The outcome of a wait may say the same as the receipt that it would have followed.
    if not @outbox.letters.any(letter => letter.message == replacement) {
      @outbox.post(replacement)
    }
  }
}

// Answers the same reply as things stand now. A ride that it won and has since lost is missed.
fn Evening.corrected(self, receipt: Receipt) -> Receipt {
  asked = receipt.rides + receipt.missed + receipt.waiting
  wanted =
    @offers.rides_in(receipt.offer).filter(ride => receipt.could_accept is none and asked.has(ride))
  Receipt {
    ..@receipt_for(receipt.driver, receipt.offer, wanted),
    could_accept: receipt.could_accept,
  }
}

// Which drivers have to hear of the change, and what. `was` is who held the ride before it.
fn news_of(change: Change, was: Holder) -> List<(DriverId, News)> {
  ride = change.ride
  match (change.action, was) {
    (:cancel, :accepted(driver)) => [(driver, :cancelled(ride))]
    (:release(driver), _) => [(driver, :released(ride))]
    (:assign(driver), :accepted(other)) => [(other, :released(ride)), (driver, :assigned(ride))]
    (:assign(driver), _) => [(driver, :assigned(ride))]
    (:move(_), :accepted(driver)) => [(driver, :moved(ride))]
    (:cancel | :move(_), _) => []
  }
}

// Gives these drivers their latest news. What's still true in the untrue updates goes out too.
fn Evening.post_updates(edit self, latest: [(DriverId, News)], untrue: [Update]) {
  claim identical(self, Evening { ..old self, outbox: @outbox })
  claim adds_letters_to_drivers(old @outbox, @outbox)
  claim every (driver, _) in latest {
    any letter in @outbox.letters { updates(letter.message, driver, @board) }
  }

  // A driver who lost the ride before it was moved has no fresh news, but still has to hear that.
  for update in untrue {
    if not latest.any(((driver, _)) => driver == update.driver) {
      @post_update(update.driver, update.news)
    }
  }

  for (driver, news) in latest {
    unsent = untrue.filter(update => update.driver == driver).flat_map(update => update.news)
    @post_update(driver, unsent.filter(earlier => not news.supersedes(earlier)) + [news])
  }
}

fn Evening.post_update(edit self, driver: DriverId, take news: List<News>) {
  claim identical(self, Evening { ..old self, outbox: @outbox })
  claim adds_letters_to_drivers(old @outbox, @outbox)
  claim any letter in @outbox.letters { updates(letter.message, driver, @board) }

  @outbox.post(:update(Update { driver, news, rides: @board.rides_with(:accepted(driver)) }))
}

// A cancellation goes out at once, but anything else is left to the notices if they're still to
// come.
fn passenger_message(ride: RideId, holder: Holder, is_closed: Bool) -> Message? {
  if holder is :cancelled { return :cancellation(ride) }
  if is_closed { notice_for(ride, holder) } else { none }
}

// ## Terms for the claims

// The change has been made. Any other ride is as it was, or was free and has gone to a driver who
// was waiting for it.
pub spec fn carries_out(change: Change, was: Evening, now: Evening) -> Bool {
  has_made(change, was.board, now.board) and every ride, holder in was.board.holders {
    ride == Int(change.ride)
      or now.board.holders[ride] == holder
      or (holder is :nobody
        and now.board.holders[ride] is :accepted(driver)
        and waits_for(was.waits, driver, ride))
  }
}

spec fn has_changed(ride: RideId, was: Board, now: Board) -> Bool {
  now.holders != was.holders or is_retimed(ride, was, now)
}

spec fn keeps_true_letters(was: Outbox, now: Outbox, change: Change) -> Bool {
  every letter in was.letters {
    letter.message is :offer(_) or is_waiting(now, letter) or letter.message.is_outdated_by(change)
  }
}

// `now` is `was` with more letters to drivers.
spec fn adds_letters_to_drivers(was: Outbox, now: Outbox) -> Bool {
  was.letters.is_prefix_of(now.letters)
    and now.undeliverable == was.undeliverable
    and every letter in now.letters {
      letter.message is :receipt(_) | :update(_) or was.letters.has(letter)
    }
}

spec fn updates(message: Message, driver: DriverId, board: Board) -> Bool {
  message is :update(update) and update.driver == driver and every ride, holder in board.holders {
    update.rides.has(RideId(ride)) == (holder == :accepted(driver))
  }
}

spec fn shows_time_of(message: Message, ride: RideId) -> Bool {
  match message {
    :offer(offer) => offer.rides.has(ride)
    :receipt(receipt) => receipt.rides.has(ride)
    :update(update) => update.rides.has(ride) or any news in update.news { news.ride() == ride }
    :confirmation(about, _) | :warning(about) | :cancellation(about) => about == ride
  }
}

spec fn is_to_passenger(message: Message, ride: RideId) -> Bool {
  message is :confirmation(about, _) | :warning(about) | :cancellation(about) and about == ride
}

// `now` is `was` less the letters that the change has made untrue, with nothing new but an offer.
spec fn only_recalls(was: Outbox, now: Outbox, change: Change) -> Bool {
  keeps_numbers(was, now) and keeps_true_letters(was, now, change) and every letter in now.letters {
    (letter.message is :offer(_) or is_waiting(was, letter))
      and not (change.action is :move(_) and shows_time_of(letter.message, change.ride))
  }
}

// Adding letters to drivers neither loses a true letter nor brings back one that was recalled.
proof fn new_letters_undo_nothing(was: Outbox, recalled: Outbox, now: Outbox, change: Change) {
  require only_recalls(was, recalled, change)
  require adds_letters_to_drivers(recalled, now), keeps_numbers(recalled, now)
  claim keeps_numbers(was, now) and keeps_true_letters(was, now, change)
  claim every letter in now.letters {
    letter.message is :offer(_) | :receipt(_) | :update(_) or is_waiting(was, letter)
  }

  claim every letter in now.letters {
    if change.action is :move(_) and shows_time_of(letter.message, change.ride) {
      not is_waiting(was, letter)
    }
  }
}
