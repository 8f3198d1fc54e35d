// The operator's changes to an evening, and the messages that they call for.
part of evening

// Fails with a Refusal if the board doesn't allow it.
pub fn Evening.apply(edit self, change: Change, now: Moment) {
  ride = change.ride
  was = @board.holder(ride)
  @board.apply(change, now)
  holder = @board.holder(ride)
  if holder == was { return }

  if was.driver() is some(driver) { take_out_of_offer(edit @offers, edit @outbox, driver, ride) }
  untrue = @outbox.recall(ride, holder, now)
  @settle_waits(now)
  @replace_receipts(untrue)
  if was is :accepted(driver) {
    @post_update(
      driver,
      if holder is :cancelled { :cancelled(ride) } else { :released(ride) },
      untrue,
    )
  }

  if holder is :accepted(driver) { @post_update(driver, :assigned(ride), untrue) }
  if holder is :cancelled {
    @outbox.post(:cancellation(ride))
  } else if @is_closed {
    @outbox.post(notice_for(ride, holder))
  }
}

// An offer that hasn't gone out is posted again, since a key must always carry the same message.
fn take_out_of_offer(edit offers: Offers, edit outbox: Outbox, driver: DriverId, ride: RideId) {
  rest = offers.take_out(driver, ride) else return
  if not outbox.has_offer_to(driver) { return }
  outbox.drop_offer_to(driver)
  if rest.rides.is_empty() { offers.end(driver) } else { outbox.post(:offer(rest)) }
}

fn Evening.replace_receipts(edit self, untrue: [Message]) {
  for message in untrue {
    :receipt(receipt) = message else continue
    replacement = Message.receipt(@corrected(receipt))

    // The outcome of a wait may say the same as the receipt that it would have followed.
    if not @outbox.letters.any(letter => letter.message == replacement) {
      @outbox.post(replacement)
    }
  }
}

// Answers the same reply as things stand now. A ride that it won and has since lost is missed.
fn Evening.corrected(self, receipt: Receipt) -> Receipt {
  asked = receipt.rides + receipt.missed + receipt.waiting
  wanted =
    @offers.rides_in(receipt.offer).filter(ride => receipt.could_accept is none and asked.has(ride))
  Receipt {
    ..@receipt_for(receipt.driver, receipt.offer, wanted),
    could_accept: receipt.could_accept,
  }
}

// It also has the news of other rides from any updates that it replaces.
fn Evening.post_update(edit self, driver: DriverId, latest: News, untrue: [Message]) {
  var news = List<News>()
  for message in untrue {
    if message is :update(update) and update.driver == driver {
      news.append(update.news.filter(earlier => earlier.ride() != latest.ride()))
    }
  }

  news.push(latest)
  @outbox.post(:update(Update { driver, news, rides: @board.rides_with(:accepted(driver)) }))
}
