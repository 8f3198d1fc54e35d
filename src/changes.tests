import ./samples { minute, valley }

test "an offer that hasn't gone out loses a cancelled ride, and ends if it has no other" {
  var evening = offered_evening()
  first = evening.outbox.letters[0]
  evening.cancel(r1, minute(1))
  expect evening.outbox.letters[0].number != first.number
  expect evening.outbox.letters[0].message is :offer(rest)
    and rest.number == 1
    and rest.rides == [r0, r2]

  evening.cancel(r0, minute(1))
  evening.cancel(r2, minute(1))
  expect evening.offers.open().is_empty()
  expect send_all(edit evening, minute(1))
    == [:cancellation(r1), :cancellation(r0), :cancellation(r2)]
}

test "an undelivered receipt or update that lists a cancelled ride is replaced" {
  delivery = each(Delivery.unknown, Delivery.unreachable)
  var evening = offered_evening()
  expect evening.hear(reply("D0", 1, ["R0", "R1", "R2"]), minute(1))
  evening.record_delivery(evening.outbox.letters[0], delivery, minute(1))
  evening.cancel(r0, minute(2))
  evening.cancel(r1, minute(2))
  expect evening.outbox.undeliverable.is_empty()
  expect send_all(edit evening, minute(3)) == [
    :cancellation(r0),
    :receipt(Receipt { driver: near, offer: 1, rides: [r2], missed: [r0, r1], gone: [r0, r1] }),
    :update(Update { driver: near, news: [:cancelled(r0), :cancelled(r1)], rides: [r2] }),
    :cancellation(r1),
  ]
}

test "a receipt for an answer that wasn't counted still says so when it's replaced" {
  var evening = offered_evening()
  expect evening.hear(reply("D0", 1, ["R0"]), minute(1))
  _ = send_all(edit evening, minute(1))
  expect not evening.hear(reply("D0", 1, ["R9"]), minute(1))
  evening.cancel(r0, minute(2))
  offered: List<RideId> = [r0, r1, r2]
  expect send_all(edit evening, minute(3))[0]
    == :receipt(Receipt { driver: near, offer: 1, rides: [], missed: [], could_accept: offered })
}

test "a message that replaces one that may be on its way waits 5 seconds, and no other does" {
  var evening = offered_evening()
  evening.close(minute(100), had_unread_replies: false)
  evening.cancel(r0, minute(101))
  expect send_all(edit evening, minute(101) + 4999ms) == [:warning(r1), :warning(r2)]

  evening.cancel(r1, minute(101) + 4999ms)
  expect send_all(edit evening, minute(101) + 4999ms) == [:cancellation(r1)]
  expect send_all(edit evening, minute(101) + 5s) == [:cancellation(r0)]
}

test "a change only holds a driver's messages for an offer that may be on its way" {
  (was_sent, since_expiry) = (each(true, false), each(4999ms, 5s))
  var evening = offered_evening()
  if was_sent { _ = send_all(edit evening, minute(9)) }
  evening.pass_time_to(minute(10))
  now = minute(10) + since_expiry
  evening.apply(Change { ride: r0, action: :assign(near) }, now)
  is_held = not was_sent and since_expiry < 5s
  expect [0s, 4999ms, 5s].map(delay => evening.outbox.due(now + delay, 1).is_empty())
    == [is_held, is_held, false]
}

test "a move replaces what shows the old time, and its driver hears of it once" {
  delivery = each(Delivery.unknown, Delivery.unreachable)
  var evening = offered_evening()
  expect evening.hear(reply("D0", 1, ["R0"]), minute(1))
  evening.close(minute(100), had_unread_replies: false)
  for letter in evening.outbox.due(minute(100), 9) {
    evening.record_delivery(
      letter,
      if letter.message is :warning(_) { :sent } else { delivery },
      minute(100),
    )
  }

  for pickup in [310, 320] { evening.move_to(r0, pickup, minute(101)) }
  expect evening.outbox.undeliverable.is_empty()
  expect evening.outbox.letters.all(letter => letter.number > 5)
  expect send_all(edit evening, minute(102)) == [
    :receipt(Receipt { driver: near, offer: 1, rides: [r0], missed: [] }),
    :update(Update { driver: near, news: [:moved(r0)], rides: [r0] }),
    :confirmation(r0, near),
  ]
}

test "drivers still hear of an assignment that hadn't gone out when its ride was moved" {
  var evening = offered_evening()
  expect evening.hear(reply("D0", 1, ["R0"]), minute(1))
  _ = send_all(edit evening, minute(1))
  evening.apply(Change { ride: r0, action: :assign(far) }, minute(2))
  before = evening.outbox
  evening.move_to(r0, 310, minute(2))
  expect not evening.outbox.letters.any(letter => before.letters.has(letter))
  expect send_all(edit evening, minute(3)) == [
    :update(Update { driver: near, news: [:released(r0)], rides: [] }),
    :update(Update { driver: far, news: [:assigned(r0), :moved(r0)], rides: [r0] }),
  ]
}

test "a move to the same instant and offset changes nothing, even once it has passed" {
  var evening = offered_evening()
  pickup = Stamp { at: minute(300) }
  evening.apply(Change { ride: r0, action: :move(pickup) }, minute(each(1, 301)))
  expect evening == offered_evening()
}

fn last_message(evening: Evening) -> Message? { evening.outbox.letters.last()?.message }

test "an offer from before a move doesn't win the ride, even if it's moved back or offered again" {
  var evening = offered_evening()
  _ = send_all(edit evening, minute(0))
  evening.move_to(r0, 290, minute(1))
  if each(true, false) { evening.move_to(r0, 300, minute(1)) }

  // The first answer is in time. At the second, the ride is on offer to the same driver again.
  missed = Receipt { driver: near, offer: 1, rides: [r1], missed: [r0], gone: [r0] }
  for _ in 0..2 {
    expect evening.hear(reply("D0", 1, ["R0", "R1"]), minute(2))
    expect last_message(evening) == :receipt(missed)
    evening.offer_round(minute(2))
    expect evening.board.holder(r0) == :offered(near)
  }

  expect evening.hear(reply("D0", 2, ["R0"]), minute(3))
  evening.move_to(r0, 280, minute(3))
  expect evening.hear(reply("D0", 1, ["R0"]), minute(3))
  expect last_message(evening)
    == :receipt(Receipt { driver: near, offer: 1, rides: [r0, r1], missed: [] })
}

test "only an answer to the new time counts as a refusal of a moved ride, or takes one back" {
  var evening = Evening.new("e", Stamp { at: minute(100) }, valley([(300, 1, 0)], [(1, 0, 600)]))
  evening.offer_round(minute(0))
  expect evening.hear(reply("D0", 1, []), minute(1))
  evening.move_to(r0, 310, minute(2))
  expect evening.hear(reply("D0", 1, []), minute(3))
  evening.offer_round(minute(3))
  expect evening.board.holder(r0) == :offered(near)

  expect evening.hear(reply("D0", 2, []), minute(4))
  expect evening.hear(reply("D0", 1, ["R0"]), minute(4))
  evening.offer_round(minute(4))
  expect evening.board.holder(r0) is :nobody
}

test "a run that was being linked loses a ride that's moved, or that a move leaves no time for" {
  (moved, pickup) = each((r0, 320), (r1, 400))
  var evening = offered_evening()
  evening.pass_time_to(minute(10))
  evening.apply(Change { ride: r0, action: :assign(far) }, minute(10))
  (linked_for, runs) = (evening.board, evening.next_runs(minute(10)))
  expect runs == [Run { driver: far, rides: [r1, r2] }]

  evening.move_to(moved, pickup, minute(10))
  evening.make_offers(evening.still_open(runs, linked_for), 10m, minute(10))
  expect evening.offers.open().map(offer => offer.rides) == [[r2]]
}
