import ./samples { minute, valley }

const near = DriverId(0)
const far = DriverId(1)

// Three rides make one run, which has just been offered to the near driver. The cutoff is at 100.
fn offered_evening() -> Evening {
  day = valley([(300, 1, 0), (340, 0, 1), (400, 1, 0)], [(1, 0, 600), (2, 0, 600)])
  var evening = Evening.new("e", Stamp { at: minute(100) }, day)
  evening.make_offers(10m, minute(0))
  evening
}

fn reply(driver: Str, offer: Int, accept: List<Text>) -> Reply { Reply { driver, offer, accept } }

// Sends all that's due, and returns it.
fn send_all(edit evening: Evening, now: Moment) -> List<Message> {
  var sent = List<Message>()
  while evening.outbox.due(now, 1).first() is some(letter) {
    sent.push(letter.message)
    evening.record_delivery(letter, :sent, now)
  }

  sent
}

test "a driver takes part of a run, and the rest goes to another" {
  var evening = offered_evening()
  expect evening.hear(reply("D0", 1, ["R0", "R2"]), minute(1))
  evening.make_offers(10m, minute(95))
  expect evening.board.holders == [:accepted(near), :offered(far), :accepted(near)]
  expect send_all(edit evening, minute(95)) == [
    :receipt(Receipt { driver: near, offer: 1, rides: [RideId(0), RideId(2)], missed: [] }),
    :offer(Offer { number: 2, driver: far, rides: [RideId(1)], expires: minute(100) }),
  ]
}

test "a late acceptance gets just the rides that nobody else holds" {
  var evening = offered_evening()
  _ = send_all(edit evening, minute(0))
  evening.expire_offers(minute(10) - 1ms)
  expect evening.offers.open().size == 1

  evening.expire_offers(minute(10))
  evening.make_offers(10m, minute(10))
  expect evening.hear(reply("D1", 2, ["R1"]), minute(11))
  expect evening.hear(reply("D0", 1, ["R0", "R1"]), minute(12))
  expect evening.board.holders == [:accepted(near), :accepted(far), :nobody]
  expect send_all(edit evening, minute(12)).last()
    == :receipt(Receipt { driver: near, offer: 1, rides: [RideId(0)], missed: [RideId(1)] })
}

test "a driver who was too late is asked again if the ride comes free" {
  var evening = offered_evening()
  _ = send_all(edit evening, minute(0))
  evening.expire_offers(minute(10))
  evening.make_offers(10m, minute(10))
  expect evening.hear(reply("D0", 1, ["R0"]), minute(11))
  expect evening.hear(reply("D1", 2, []), minute(12))
  evening.make_offers(10m, minute(12))
  expect evening.board.holders == [:offered(near), :nobody, :nobody]

  // Another answer to the old offer leaves the new one open.
  expect evening.hear(reply("D0", 1, []), minute(13))
  expect evening.board.holder(RideId(0)) == :offered(near)
}

test "an acceptance can't be taken back, or made for someone else" {
  var evening = offered_evening()
  expect not evening.hear(reply("D1", 1, ["R1"]), minute(1)) and not evening.hear(none, minute(1))
  expect evening.hear(reply("D0", 1, ["R0"]), minute(1))
  expect evening.hear(reply("D0", 1, []), minute(2))
  expect evening.board.holders == [:accepted(near), :nobody, :nobody] and evening.replies_read == 4
}

test "an acceptance that's heard too late to make the pickup doesn't count" {
  var evening = offered_evening()
  expect evening.hear(reply("D0", 1, ["R0", "R1", "R2"]), minute(311))
  expect evening.board.holders == [:nobody, :nobody, :accepted(near)]
}

test "an offer that can't be delivered ends at once" {
  var evening = offered_evening()
  evening.record_delivery(evening.outbox.letters[0], :unreachable, minute(0))
  expect evening.board.rides_with(:nobody).size == 3 and evening.offers.open().is_empty()
}
