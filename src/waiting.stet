// A driver who accepts late waits while an open offer is in the way. This says when a wait begins,
// and how it ends.
part of evening

// A late acceptance of a ride that's on offer to another driver, or that clashes with one on offer
// to its own. `offer` is the one that it answered.
pub data Wait { driver: DriverId, offer: Int, ride: RideId }

// ## Beginning to wait

// The waits, with one for each wanted ride that an open offer keeps from this offer's driver, and
// that they could win.
fn Evening.waits_with(self, offer: Offer, wanted: [RideId], now: Moment) -> List<Wait> {
  claim not @is_closed or result.is_empty()
  claim adds_waits(@waits, result, @board, offer, wanted)
  claim every ride in wanted {
    if has_to_wait(@board, offer.driver, ride, now) { waits_for(result, offer.driver, Int(ride)) }
  }

  var waits = @waits
  for done, ride in wanted {
    invariant adds_waits(@waits, waits, @board, offer, wanted)
    invariant every earlier in wanted[..done] {
      if has_to_wait(@board, offer.driver, earlier, now) {
        waits_for(waits, offer.driver, Int(earlier))
      }
    }

    wait = Wait { driver: offer.driver, offer: offer.number, ride }
    if @has_offer_in_way(wait) and could_win(@board, wait, now) { waits.push_unique(wait) }
  }

  waits
}

// A ride that's on offer to another driver is only judged once that offer ends.
fn could_win(board: Board, wait: Wait, now: Moment) -> Bool {
  if board.holder(wait.ride) is :offered(other) {
    other != wait.driver and not board.was_released(wait.driver, wait.ride)
  } else {
    board.suits(wait.driver, wait.ride, now)
  }
}

// It's asked of every wait after every reply, so it goes by the open offer and not the whole board.
fn Evening.has_offer_in_way(self, wait: Wait) -> Bool {
  claim result == is_held_up(wait, @board)

  match @board.holder(wait.ride) {
    :offered(_) => true
    :nobody => @offers.open_rides(wait.driver).any(other => {
      @board.holder(other) is :offered(_) and not @board.schedule.can_share_driver(wait.ride, other)
    })
    :accepted(_) | :cancelled => false
  }
}

// ## Ending a wait

// Ends the waits that no longer have an offer in their way. Each is tried as a late acceptance,
// earliest first, and its driver is told the outcome.
fn Evening.settle_waits(edit self, now: Moment) {
  claim are_held_up(@waits, @board)
  claim identical(self, Evening { ..old self, board: @board, waits: @waits, outbox: @outbox })
  claim adds_letters_to_drivers(old @outbox, @outbox)

  // The harm: a ride is left with no driver, although one who was waiting could take it.
  claim every wait in old @waits { not could_take(@board, wait, now) }

  // A ride only changes hands if it was free, and goes to a waiting driver who can get to it.
  claim every ride, holder in @board.holders {
    holder == old @board.holders[ride]
      or (old @board.holders[ride] is :nobody
        and holder is :accepted(driver)
        and waits_for(old @waits, driver, ride)
        and @board.schedule.can_reach(driver, RideId(ride), now))
  }

  ready = @waits.filter(wait => not @has_offer_in_way(wait))
  accept_in_order(edit @board, ready, now)

  // A driver whose own offer is in the way may just have lost the ride to a later reply.
  ended = @waits.filter(wait => not @has_offer_in_way(wait))
  @waits = @waits.filter(wait => @has_offer_in_way(wait))
  @outbox.post_receipts(@outcomes_of(ended))
}

fn accept_in_order(edit board: Board, ended: [Wait], now: Moment) {
  proved require every wait in ended { board.holders.get(Int(wait.ride)) is not some(:offered(_)) }

  for done, wait in ended {
    invariant every earlier in ended[..done] { not could_take(board, earlier, now) }
    invariant every ride, holder in board.holders {
      holder == old board.holders[ride]
        or (old board.holders[ride] is :nobody
          and holder is :accepted(driver)
          and waits_for(ended, driver, ride)
          and board.schedule.can_reach(driver, RideId(ride), now))
    }

    if board.schedule.can_reach(wait.driver, wait.ride, now) {
      board.accept(wait.driver, wait.ride)
    }
  }
}

fn Evening.end_waits_for(edit self, ride: RideId) {
  proved require @board.holders.get(Int(ride)) is not some(:offered(_))
  claim identical(self, Evening { ..old self, waits: @waits, outbox: @outbox })
  claim adds_letters_to_drivers(old @outbox, @outbox)
  claim every wait in @waits { wait.ride != ride }

  ended = @waits.filter(wait => wait.ride == ride)
  @waits.retain(wait => wait.ride != ride)
  @outbox.post_receipts(@outcomes_of(ended))
}

// One receipt for each offer whose waits have ended.
fn Evening.outcomes_of(self, ended: [Wait]) -> List<Receipt> {
  proved require every wait in ended {
    not @waits.any(other => other.offer == wait.offer and other.ride == wait.ride)
  }

  claim every receipt in result { is_true(:receipt(receipt), @board, @is_closed) }
  claim every wait in ended {
    any receipt in result { gives_outcome(:receipt(receipt), wait) }
  }

  answers = Set.of(ended.map(wait => (wait.driver, wait.offer))).keys()
  prove every wait in ended { answers.has((wait.driver, wait.offer)) }
  answers.map(((driver, offer)) => {
    @receipt_for(driver, offer, ended.filter(wait => wait.offer == offer).map(wait => wait.ride))
  })
}

// ## Terms for the claims

spec fn was_offered(offers: Offers, wait: Wait) -> Bool {
  offers.numbered(wait.offer) is some(offer)
    and offer.driver == wait.driver
    and offer.rides.has(wait.ride)
}

spec fn waits_for(waits: [Wait], driver: DriverId, ride: Int) -> Bool {
  any wait in waits { wait.driver == driver and Int(wait.ride) == ride }
}

spec fn are_up_to_date(waits: [Wait], offers: Offers) -> Bool {
  every wait in waits { not offers.predates_move(wait.offer, wait.ride) }
}

spec fn are_held_up(waits: [Wait], board: Board) -> Bool {
  every wait in waits { is_held_up(wait, board) }
}

// The ride is on offer, or it's free and clashes with one that's on offer to the waiting driver.
spec fn is_held_up(wait: Wait, board: Board) -> Bool {
  board.holders.get(Int(wait.ride)) is some(:offered(_))
    or (board.holders.get(Int(wait.ride)) is some(:nobody)
      and board.has_clash(:offered(wait.driver), wait.ride))
}

spec fn has_to_wait(board: Board, driver: DriverId, ride: RideId, now: Moment) -> Bool {
  match board.holders.get(Int(ride)) {
    some(:offered(other)) => other != driver and not board.was_released(driver, ride)
    some(:nobody) => board.has_clash(:offered(driver), ride) and board.suits(driver, ride, now)
    else => false
  }
}

spec fn adds_waits(was: [Wait], now: [Wait], board: Board, offer: Offer, wanted: [RideId]) -> Bool {
  (every wait in was { now.has(wait) }) and every wait in now {
    was.has(wait)
      or (wait.driver == offer.driver
        and wait.offer == offer.number
        and wanted.has(wait.ride)
        and is_held_up(wait, board))
  }
}

// The ride is free, and suits the waiting driver's hours, their base and their other rides.
spec fn could_take(board: Board, wait: Wait, now: Moment) -> Bool {
  board.holders.get(Int(wait.ride)) is some(:nobody)
    and Int(wait.driver) < board.schedule.drivers.size
    and board.schedule.can_reach(wait.driver, wait.ride, now)
    and board.is_open_to(wait.driver, wait.ride)
}

spec fn gives_outcome(message: Message, wait: Wait) -> Bool {
  message is :receipt(receipt)
    and receipt.driver == wait.driver
    and receipt.offer == wait.offer
    and (receipt.rides.has(wait.ride) or receipt.missed.has(wait.ride))
}
