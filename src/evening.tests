import ./samples { minute, valley }

const near = DriverId(0)
const far = DriverId(1)
const r0 = RideId(0)
const r1 = RideId(1)
const r2 = RideId(2)

fn Evening.offer_round(edit self, now: Moment) { @make_offers(@next_runs(now), 10m, now) }

fn Evening.pass_time_to(edit self, now: Moment) { @expire_offers(now, now) }

// Three rides make one run, which has just been offered to the near driver. The cutoff is at 100.
fn offered_evening() -> Evening {
  day = valley([(300, 1, 0), (340, 0, 1), (400, 1, 0)], [(1, 0, 600), (2, 0, 600)])
  var evening = Evening.new("e", Stamp { at: minute(100) }, day)
  evening.offer_round(minute(0))
  evening
}

fn reply(driver: Str, offer: Int, accept: List<Text>) -> Reply { Reply { driver, offer, accept } }

fn Evening.cancel(edit self, ride: RideId, now: Moment) {
  @apply(Change { ride, action: :cancel }, now)
}

fn Evening.move_to(edit self, ride: RideId, pickup: Int, now: Moment) {
  @apply(Change { ride, action: :move(Stamp { at: minute(pickup) }) }, now)
}

pub fn saved_and_read_back(evening: Evening) -> Evening {
  bytes.try_decode<Evening>(bytes.encode(evening)) else panic("it reads back")
}

// Sends all that's due, and returns it.
fn send_all(edit evening: Evening, now: Moment) -> List<Message> {
  var sent = List<Message>()
  while evening.outbox.due(now, 1).first() is some(letter) {
    sent.push(letter.message)
    evening.record_delivery(letter, :sent, now)
  }

  sent
}

test "a driver takes part of a run, and the rest goes to another" {
  var evening = offered_evening()
  expect evening.hear(reply("D0", 1, ["R0", "R2"]), minute(1))
  evening.offer_round(minute(95))
  expect evening.board.holders == [:accepted(near), :offered(far), :accepted(near)]
  expect send_all(edit evening, minute(95)) == [
    :receipt(Receipt { driver: near, offer: 1, rides: [RideId(0), RideId(2)], missed: [] }),
    :offer(Offer {
      number: 2,
      driver: far,
      rides: [RideId(1)],
      expires: minute(100),
      made_at: minute(95),
    }),
  ]
}

test "a late acceptance gets just the rides that nobody else holds" {
  var evening = offered_evening()
  _ = send_all(edit evening, minute(0))
  evening.pass_time_to(minute(10) - 1ms)
  expect evening.offers.open().size == 1

  evening.pass_time_to(minute(10))
  evening.offer_round(minute(10))
  expect evening.hear(reply("D1", 2, ["R1"]), minute(11))
  expect evening.hear(reply("D0", 1, ["R0", "R1"]), minute(12))
  expect evening.board.holders == [:accepted(near), :accepted(far), :nobody]
  expect send_all(edit evening, minute(12)).last()
    == :receipt(Receipt { driver: near, offer: 1, rides: [RideId(0)], missed: [RideId(1)] })
}

test "an acceptance can't be taken back, or made for someone else" {
  var evening = offered_evening()
  expect not evening.hear(reply("D1", 1, ["R1"]), minute(1)) and not evening.hear(none, minute(1))
  expect evening.hear(reply("D0", 1, ["R0"]), minute(1))
  expect evening.hear(reply("D0", 1, []), minute(2))
  expect evening.board.holders == [:accepted(near), :nobody, :nobody] and evening.replies_read == 4
}

test "an acceptance that's heard too late to make the pickup doesn't count" {
  var evening = offered_evening()
  expect evening.hear(reply("D0", 1, ["R0", "R1", "R2"]), minute(311))
  expect evening.board.holders == [:nobody, :nobody, :accepted(near)]
}

test "an offer that can't be delivered ends at once" {
  var evening = offered_evening()
  evening.record_delivery(evening.outbox.letters[0], :unreachable, minute(0))
  expect evening.board.rides_with(:nobody).size == 3 and evening.offers.open().is_empty()
}

test "an expired offer is only made again if the gateway neither took nor rejected it" {
  (was_tried, delivery) = (each(true, false), each(Delivery.all))
  var evening = offered_evening()
  if was_tried {
    evening.record_delivery(evening.outbox.letters[0], delivery, minute(0))
  }

  evening.pass_time_to(minute(10))
  evening.offer_round(minute(10))
  expect evening.hear(reply("D1", 2, []), minute(11))
  evening.offer_round(minute(11))
  was_settled = was_tried and delivery is not :unknown
  expect evening.board.rides_with(:offered(near)).size == if was_settled { 0 } else { 3 }
}

test "no offer is made at the cutoff" {
  var evening = offered_evening()
  evening.pass_time_to(minute(10))
  evening.offer_round(minute(100))
  expect evening.offers.open().is_empty()

  evening.offer_round(minute(100) - 1ms)
  expect evening.offers.open().map(offer => offer.expires) == [minute(100)]
}

test "no offer is made if the cutoff passes during the linking" {
  var evening = offered_evening()
  evening.pass_time_to(minute(10))
  runs = evening.next_runs(minute(99))
  evening.make_offers(runs, 10m, minute(100))
  expect runs.size == 1 and evening.offers.open().is_empty()
}

test "at the cutoff a ride that's only offered gets a warning, and can't be accepted after it" {
  var evening = offered_evening()
  expect evening.hear(reply("D0", 1, ["R1"]), minute(1))
  _ = send_all(edit evening, minute(1))
  evening.offer_round(minute(95))
  evening.close(minute(100), had_unread_replies: false)
  expect evening.hear(reply("D1", 2, ["R0"]), minute(100))
  expect send_all(edit evening, minute(99)) == [
    :warning(RideId(0)),
    :confirmation(RideId(1), near),
    :warning(RideId(2)),
    :receipt(Receipt { driver: far, offer: 2, rides: [], missed: [RideId(0)] }),
  ]
  expect evening.is_finished()
}

type Seconds = Int where 0 <= it <= 600

test "silence only counts as a refusal if the driver had at least half of the offer's time" (
  drawn: Seconds,
  has_restart: Bool,
) {
  delay = each(1s * drawn, 5m, 5m + 1ms)
  day = valley([(300, 1, 0)], [(1, 0, 600)])
  var evening = Evening.new("e", Stamp { at: minute(100) }, day)
  evening.offer_round(minute(20))
  evening.record_delivery(evening.outbox.letters[0], :sent, minute(20) + delay)
  if has_restart { evening = saved_and_read_back(evening) }

  evening.pass_time_to(minute(30))
  evening.offer_round(minute(30))
  expect evening.offers.open().size == if delay > 5m { 1 } else { 0 }

  // An offer that goes out at once is the last, but the first may still be answered.
  _ = send_all(edit evening, minute(30))
  evening.pass_time_to(minute(40))
  evening.offer_round(minute(40))
  expect evening.offers.open().is_empty()
  expect evening.hear(reply("D0", 1, ["R0"]), minute(41))
  expect evening.board.holders == [:accepted(near)]
}

type Small = Int where 0 <= it <= 3

// Offer 1, of R0 to R2, is D0's and has ended. Offer 2, of R1 and R2, is D1's and is open.
test "a reply gets a receipt just if it's from its offer's driver, and a wrong one changes nothing" (
  rides: List<Small>,
  is_closed: Bool,
) {
  (driver, number) = (each(0..3), each(0..4))
  var evening = offered_evening()
  expect evening.hear(reply("D0", 1, ["R0"]), minute(1))
  evening.offer_round(minute(2))
  if is_closed { evening.close(minute(100), had_unread_replies: false) }
  _ = send_all(edit evening, minute(3))

  before = evening
  is_theirs = (driver, number) is (0, 1) | (1, 2)
  counts = is_theirs and rides.all(ride => driver <= ride <= 2)
  expect evening.hear(reply("D{driver}", number, rides.map(ride => "R{ride}")), minute(3)) == counts

  sent = send_all(edit evening, minute(3))
  expect sent.size == if is_theirs { 1 } else { 0 }
  if counts { return }
  expect evening.board == before.board and evening.offers == before.offers
  expect evening.waits == before.waits
  for message in sent {
    expect message is :receipt(receipt)
      and receipt.driver == DriverId(driver)
      and receipt.offer == number
      and receipt.rides == before.board.rides_with(:accepted(receipt.driver))
      and receipt.missed == []
  }
}
