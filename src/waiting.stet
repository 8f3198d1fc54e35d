// A driver who accepts late waits while an open offer is in the way. This says when a wait begins,
// and how it ends.
part of evening

// A late acceptance of a ride that's on offer to another driver, or that clashes with one on offer
// to its own. `offer` is the one that it answered.
pub data Wait { driver: DriverId, offer: Int, ride: RideId }

// ## Beginning to wait

// Whether a driver who has just asked for the ride, and hasn't got it, waits for it.
fn Evening.must_wait(self, driver: DriverId, ride: RideId, now: Moment) -> Bool {
  if @board.was_released(driver, ride) { return false }
  match @board.holder(ride) {
    // Whether the ride fits them is only judged once the other driver's offer ends.
    :offered(other) => other != driver

    // Their own open offer has to be all that's in the way.
    :nobody => @clashes_with_open_offer(driver, ride)
      and @board.schedule.is_in_hours(driver, ride)
      and @board.schedule.can_reach(driver, ride, now)
      and not @board.clashes_with_accepted(driver, ride)
    :accepted(_) | :cancelled => false
  }
}

// It's asked of every wait after every reply, so it goes by the open offer and not the whole board.
fn Evening.clashes_with_open_offer(self, driver: DriverId, ride: RideId) -> Bool {
  claim result == clashes_with_any(@board, :offered(driver), ride)

  @offers.open_rides(driver).any(other => {
    @board.holder(other) is :offered(_) and not @board.schedule.can_share_driver(ride, other)
  })
}

// The waits, with one for each wanted ride that this offer's driver must wait for.
fn Evening.waits_with(self, offer: Offer, wanted: [RideId], now: Moment) -> List<Wait> {
  claim not @is_closed or result.is_empty()
  claim adds_waits(@waits, result, @board, offer, wanted)
  claim every ride in wanted {
    if has_to_wait(@board, offer.driver, ride, now) { waits_for(result, offer.driver, Int(ride)) }
  }

  var waits = @waits
  for done, ride in wanted {
    invariant adds_waits(@waits, waits, @board, offer, wanted)
    invariant every earlier in wanted[..done] {
      if has_to_wait(@board, offer.driver, earlier, now) {
        waits_for(waits, offer.driver, Int(earlier))
      }
    }

    wait = Wait { driver: offer.driver, offer: offer.number, ride }
    if @must_wait(offer.driver, ride, now) { waits.push_unique(wait) }
  }

  waits
}

// ## Ending a wait

fn Evening.has_offer_in_way(self, wait: Wait) -> Bool {
  claim result == is_held_up(wait, @board)

  match @board.holder(wait.ride) {
    :offered(_) => true
    :nobody => @clashes_with_open_offer(wait.driver, wait.ride)
    :accepted(_) | :cancelled => false
  }
}

fn Evening.unblocked_waits(self) -> List<Wait> {
  @waits.filter(wait => not @has_offer_in_way(wait))
}

// Ends the waits that no longer have an offer in their way. Each is tried as a late acceptance,
// earliest first, and its driver is told the outcome.
fn Evening.settle_waits(edit self, now: Moment) {
  claim are_held_up(@waits, @board)
  claim identical(self, Evening { ..old self, board: @board, waits: @waits, outbox: @outbox })
  claim adds_letters_to_drivers(old @outbox, @outbox)

  // The harm: a ride is left with no driver, although one who was waiting could take it.
  claim every wait in old @waits { not could_take(@board, wait, now) }

  // A ride only changes hands if it was free, and goes to a waiting driver who can get to it.
  claim every ride, holder in @board.holders {
    holder == old @board.holders[ride]
      or (old @board.holders[ride] is :nobody
        and holder is :accepted(driver)
        and waits_for(old @waits, driver, ride)
        and @board.schedule.can_reach(driver, RideId(ride), now))
  }

  accept_in_order(edit @board, @unblocked_waits(), now)

  // There may be more by now: a wait for a driver's own offer is over once a later reply has its
  // ride.
  @end_waits(@unblocked_waits())
}

fn accept_in_order(edit board: Board, ended: [Wait], now: Moment) {
  proved require every wait in ended { board.holders.get(Int(wait.ride)) is not some(:offered(_)) }

  for done, wait in ended {
    invariant every earlier in ended[..done] { not could_take(board, earlier, now) }
    invariant every ride, holder in board.holders {
      holder == old board.holders[ride]
        or (old board.holders[ride] is :nobody
          and holder is :accepted(driver)
          and waits_for(ended, driver, ride)
          and board.schedule.can_reach(driver, RideId(ride), now))
    }

    if board.schedule.can_reach(wait.driver, wait.ride, now) {
      board.accept(wait.driver, wait.ride)
    }
  }
}

// Ends these waits as things stand, and tells their drivers the outcome.
fn Evening.end_waits(edit self, ended: [Wait]) {
  proved require every wait in ended {
    @waits.has(wait) and @board.holders.get(Int(wait.ride)) is not some(:offered(_))
  }

  claim identical(self, Evening { ..old self, waits: @waits, outbox: @outbox })
  claim adds_letters_to_drivers(old @outbox, @outbox)
  claim every wait in @waits { not ended.has(wait) }
  claim every wait in old @waits { @waits.has(wait) or ended.has(wait) }

  @waits.retain(wait => not ended.has(wait))
  @outbox.post_receipts(@outcomes_of(ended))
}

// One receipt for each offer whose waits have ended.
fn Evening.outcomes_of(self, ended: [Wait]) -> List<Receipt> {
  proved require every wait in ended {
    not @waits.any(other => other.offer == wait.offer and other.ride == wait.ride)
  }

  claim every receipt in result { is_true(:receipt(receipt), @board, @is_closed) }
  claim every wait in ended {
    any receipt in result { gives_outcome(:receipt(receipt), wait) }
  }

  answers = Set.of(ended.map(wait => (wait.driver, wait.offer))).keys()
  prove every wait in ended { answers.has((wait.driver, wait.offer)) }
  answers.map(((driver, offer)) => {
    @receipt_for(driver, offer, ended.filter(wait => wait.offer == offer).map(wait => wait.ride))
  })
}

// ## Terms for the claims

spec fn was_offered(offers: Offers, wait: Wait) -> Bool {
  offers.numbered(wait.offer) is some(offer)
    and offer.driver == wait.driver
    and offer.rides.has(wait.ride)
}

spec fn waits_for(waits: [Wait], driver: DriverId, ride: Int) -> Bool {
  any wait in waits { wait.driver == driver and Int(wait.ride) == ride }
}

spec fn are_up_to_date(waits: [Wait], offers: Offers) -> Bool {
  every wait in waits { not offers.predates_move(wait.offer, wait.ride) }
}

spec fn are_held_up(waits: [Wait], board: Board) -> Bool {
  every wait in waits { is_held_up(wait, board) }
}

// The ride is on offer, or it's free and clashes with one that's on offer to the waiting driver.
spec fn is_held_up(wait: Wait, board: Board) -> Bool {
  board.holders.get(Int(wait.ride)) is some(:offered(_))
    or (board.holders.get(Int(wait.ride)) is some(:nobody)
      and clashes_with_any(board, :offered(wait.driver), wait.ride))
}

// The ride clashes with one that has this holder.
spec fn clashes_with_any(board: Board, holder: Holder, ride: RideId) -> Bool {
  any other, held in board.holders {
    held == holder and not board.schedule.can_share_driver(ride, RideId(other))
  }
}

spec fn has_to_wait(board: Board, driver: DriverId, ride: RideId, now: Moment) -> Bool {
  match board.holders.get(Int(ride)) {
    some(:offered(other)) => other != driver and not board.was_released(driver, ride)
    some(:nobody) => clashes_with_any(board, :offered(driver), ride)
      and not clashes_with_any(board, :accepted(driver), ride)
      and not board.was_released(driver, ride)
      and board.schedule.is_in_hours(driver, ride)
      and board.schedule.can_reach(driver, ride, now)
    else => false
  }
}

spec fn adds_waits(was: [Wait], now: [Wait], board: Board, offer: Offer, wanted: [RideId]) -> Bool {
  (every wait in was { now.has(wait) }) and every wait in now {
    was.has(wait)
      or (wait.driver == offer.driver
        and wait.offer == offer.number
        and wanted.has(wait.ride)
        and is_held_up(wait, board))
  }
}

// The ride is free, and suits the waiting driver's hours, their base and their other rides.
spec fn could_take(board: Board, wait: Wait, now: Moment) -> Bool {
  board.holders.get(Int(wait.ride)) is some(:nobody)
    and Int(wait.driver) < board.schedule.drivers.size
    and board.schedule.can_reach(wait.driver, wait.ride, now)
    and board.is_free_for(wait.driver, wait.ride)
}

spec fn gives_outcome(message: Message, wait: Wait) -> Bool {
  message is :receipt(receipt)
    and receipt.driver == wait.driver
    and receipt.offer == wait.offer
    and (receipt.rides.has(wait.ride) or receipt.missed.has(wait.ride))
}
