import ./samples { minute }

fn receipt_for(driver: Int) -> Message {
  :receipt(Receipt { driver: DriverId(driver), offer: 1, rides: [], missed: [] })
}

fn outbox_of(messages: [Message]) -> Outbox {
  var outbox = Outbox.new()
  for message in messages { outbox.post(message) }
  outbox
}

fn Outbox.due_numbers(self, now: Moment, limit: Size = 9) -> List<Int> {
  @due(now, limit).map(letter => letter.number)
}

test "a driver's letter waits for the one before it, and nobody else's does" {
  var outbox = outbox_of([receipt_for(0), receipt_for(0), receipt_for(1), :warning(RideId(0))])
  expect outbox.due_numbers(minute(1)) == [1, 3, 4]

  outbox.record(1, :unknown, minute(1))
  expect outbox.due_numbers(minute(1) + 9s) == [3, 4]

  outbox.record(1, :unreachable, minute(1))
  expect outbox.due_numbers(minute(1)) == [2, 3, 4] and outbox.undeliverable == [receipt_for(0)]
}

test "letters that keep failing don't crowd out the rest" {
  var outbox = outbox_of([receipt_for(0), receipt_for(1), receipt_for(2)])
  outbox.record(2, :unknown, minute(1))
  outbox.record(1, :unknown, minute(2))
  expect outbox.due_numbers(minute(3), limit: 2) == [3, 2]
}

test "a letter isn't held up when the clock is set back" {
  var outbox = outbox_of([receipt_for(0)])
  outbox.record(1, :unknown, minute(60))
  expect outbox.due_numbers(minute(1)) == [1]
}

test "an offer isn't sent once it has expired" {
  offer = Offer { number: 1, driver: DriverId(0), rides: [], expires: minute(10) }
  outbox = outbox_of([:offer(offer), receipt_for(0)])
  expect outbox.due_numbers(minute(9)) == [1] and outbox.due_numbers(minute(10)) == [2]
}
