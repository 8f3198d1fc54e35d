import ./samples { minute, valley }

const near = DriverId(0)
const far = DriverId(1)
const r0 = RideId(0)
const r1 = RideId(1)
const r2 = RideId(2)

fn Evening.offer_round(edit self, now: Moment) { @make_offers(@next_runs(now), 10m, now) }

fn Evening.pass_time_to(edit self, now: Moment) { @expire_offers(now, now) }

// Three rides make one run, which has just been offered to the near driver. The cutoff is at 100.
fn offered_evening() -> Evening {
  day = valley([(300, 1, 0), (340, 0, 1), (400, 1, 0)], [(1, 0, 600), (2, 0, 600)])
  var evening = Evening.new("e", Stamp { at: minute(100) }, day)
  evening.offer_round(minute(0))
  evening
}

fn reply(driver: Str, offer: Int, accept: List<Text>) -> Reply { Reply { driver, offer, accept } }

fn Evening.cancel(edit self, ride: RideId, now: Moment) {
  @apply(Change { ride, action: :cancel }, now)
}

fn Evening.move_to(edit self, ride: RideId, pickup: Int, now: Moment) {
  @apply(Change { ride, action: :move(Stamp { at: minute(pickup) }) }, now)
}

pub fn saved_and_read_back(evening: Evening) -> Evening {
  bytes.try_decode<Evening>(bytes.encode(evening)) else panic("it reads back")
}

// Sends all that's due, and returns it.
fn send_all(edit evening: Evening, now: Moment) -> List<Message> {
  var sent = List<Message>()
  while evening.outbox.due(now, 1).first() is some(letter) {
    sent.push(letter.message)
    evening.record_delivery(letter, :sent, now)
  }

  sent
}

test "a driver takes part of a run, and the rest goes to another" {
  var evening = offered_evening()
  expect evening.hear(reply("D0", 1, ["R0", "R2"]), minute(1))
  evening.offer_round(minute(95))
  expect evening.board.holders == [:accepted(near), :offered(far), :accepted(near)]
  expect send_all(edit evening, minute(95)) == [
    :receipt(Receipt { driver: near, offer: 1, rides: [RideId(0), RideId(2)], missed: [] }),
    :offer(Offer {
      number: 2,
      driver: far,
      rides: [RideId(1)],
      expires: minute(100),
      made_at: minute(95),
    }),
  ]
}

test "a late acceptance gets just the rides that nobody else holds" {
  var evening = offered_evening()
  _ = send_all(edit evening, minute(0))
  evening.pass_time_to(minute(10) - 1ms)
  expect evening.offers.open().size == 1

  evening.pass_time_to(minute(10))
  evening.offer_round(minute(10))
  expect evening.hear(reply("D1", 2, ["R1"]), minute(11))
  expect evening.hear(reply("D0", 1, ["R0", "R1"]), minute(12))
  expect evening.board.holders == [:accepted(near), :accepted(far), :nobody]
  expect send_all(edit evening, minute(12)).last()
    == :receipt(Receipt { driver: near, offer: 1, rides: [RideId(0)], missed: [RideId(1)] })
}

test "an acceptance can't be taken back, or made for someone else" {
  var evening = offered_evening()
  expect not evening.hear(reply("D1", 1, ["R1"]), minute(1)) and not evening.hear(none, minute(1))
  expect evening.hear(reply("D0", 1, ["R0"]), minute(1))
  expect evening.hear(reply("D0", 1, []), minute(2))
  expect evening.board.holders == [:accepted(near), :nobody, :nobody] and evening.replies_read == 4
}

test "an acceptance that's heard too late to make the pickup doesn't count" {
  var evening = offered_evening()
  expect evening.hear(reply("D0", 1, ["R0", "R1", "R2"]), minute(311))
  expect evening.board.holders == [:nobody, :nobody, :accepted(near)]
}

test "an offer that can't be delivered ends at once" {
  var evening = offered_evening()
  evening.record_delivery(evening.outbox.letters[0], :unreachable, minute(0))
  expect evening.board.rides_with(:nobody).size == 3 and evening.offers.open().is_empty()
}

test "an expired offer is only made again if the gateway neither took nor rejected it" {
  (was_tried, delivery) = (each(true, false), each(Delivery.all))
  var evening = offered_evening()
  if was_tried {
    evening.record_delivery(evening.outbox.letters[0], delivery, minute(0))
  }

  evening.pass_time_to(minute(10))
  evening.offer_round(minute(10))
  expect evening.hear(reply("D1", 2, []), minute(11))
  evening.offer_round(minute(11))
  was_settled = was_tried and delivery is not :unknown
  expect evening.board.rides_with(:offered(near)).size == if was_settled { 0 } else { 3 }
}

test "no offer is made at the cutoff" {
  var evening = offered_evening()
  evening.pass_time_to(minute(10))
  evening.offer_round(minute(100))
  expect evening.offers.open().is_empty()

  evening.offer_round(minute(100) - 1ms)
  expect evening.offers.open().map(offer => offer.expires) == [minute(100)]
}

test "no offer is made if the cutoff passes during the linking" {
  var evening = offered_evening()
  evening.pass_time_to(minute(10))
  runs = evening.next_runs(minute(99))
  evening.make_offers(runs, 10m, minute(100))
  expect runs.size == 1 and evening.offers.open().is_empty()
}

test "at the cutoff a ride that's only offered gets a warning, and can't be accepted after it" {
  var evening = offered_evening()
  expect evening.hear(reply("D0", 1, ["R1"]), minute(1))
  _ = send_all(edit evening, minute(1))
  evening.offer_round(minute(95))
  evening.close(minute(100), had_unread_replies: false)
  expect evening.hear(reply("D1", 2, ["R0"]), minute(100))
  expect send_all(edit evening, minute(99)) == [
    :warning(RideId(0)),
    :confirmation(RideId(1), near),
    :warning(RideId(2)),
    :receipt(Receipt { driver: far, offer: 2, rides: [], missed: [RideId(0)] }),
  ]
  expect evening.is_finished()
}

type Seconds = Int where 0 <= it <= 600

test "silence only counts as a refusal if the driver had at least half of the offer's time" (
  drawn: Seconds,
  has_restart: Bool,
) {
  delay = each(1s * drawn, 5m, 5m + 1ms)
  day = valley([(300, 1, 0)], [(1, 0, 600)])
  var evening = Evening.new("e", Stamp { at: minute(100) }, day)
  evening.offer_round(minute(20))
  evening.record_delivery(evening.outbox.letters[0], :sent, minute(20) + delay)
  if has_restart { evening = saved_and_read_back(evening) }

  evening.pass_time_to(minute(30))
  evening.offer_round(minute(30))
  expect evening.offers.open().size == if delay > 5m { 1 } else { 0 }

  // An offer that goes out at once is the last, but the first may still be answered.
  _ = send_all(edit evening, minute(30))
  evening.pass_time_to(minute(40))
  evening.offer_round(minute(40))
  expect evening.offers.open().is_empty()
  expect evening.hear(reply("D0", 1, ["R0"]), minute(41))
  expect evening.board.holders == [:accepted(near)]
}

type Small = Int where 0 <= it <= 3

// Offer 1, of R0 to R2, is D0's and has ended. Offer 2, of R1 and R2, is D1's and is open.
test "a reply gets a receipt just if it's from its offer's driver, and a wrong one changes nothing" (
  rides: List<Small>,
  is_closed: Bool,
) {
  (driver, number) = (each(0..3), each(0..4))
  var evening = offered_evening()
  expect evening.hear(reply("D0", 1, ["R0"]), minute(1))
  evening.offer_round(minute(2))
  if is_closed { evening.close(minute(100), had_unread_replies: false) }
  _ = send_all(edit evening, minute(3))

  before = evening
  is_theirs = (driver, number) is (0, 1) | (1, 2)
  counts = is_theirs and rides.all(ride => driver <= ride <= 2)
  expect evening.hear(reply("D{driver}", number, rides.map(ride => "R{ride}")), minute(3)) == counts

  sent = send_all(edit evening, minute(3))
  expect sent.size == if is_theirs { 1 } else { 0 }
  if counts { return }
  expect evening.board == before.board and evening.offers == before.offers
  expect evening.waits == before.waits
  for message in sent {
    expect message is :receipt(receipt)
      and receipt.driver == DriverId(driver)
      and receipt.offer == number
      and receipt.rides == before.board.rides_with(:accepted(receipt.driver))
      and receipt.missed == []
  }
}

// ## The operator's changes

test "an offer that hasn't gone out loses a cancelled ride, and ends if it has no other" {
  var evening = offered_evening()
  first = evening.outbox.letters[0]
  evening.cancel(r1, minute(1))
  expect evening.outbox.letters[0].number != first.number
  expect evening.outbox.letters[0].message is :offer(rest)
    and rest.number == 1
    and rest.rides == [r0, r2]

  evening.cancel(r0, minute(1))
  evening.cancel(r2, minute(1))
  expect evening.offers.open().is_empty()
  expect send_all(edit evening, minute(1))
    == [:cancellation(r1), :cancellation(r0), :cancellation(r2)]
}

test "an undelivered receipt or update that lists a cancelled ride is replaced" {
  delivery = each(Delivery.unknown, Delivery.unreachable)
  var evening = offered_evening()
  expect evening.hear(reply("D0", 1, ["R0", "R1", "R2"]), minute(1))
  evening.record_delivery(evening.outbox.letters[0], delivery, minute(1))
  evening.cancel(r0, minute(2))
  evening.cancel(r1, minute(2))
  expect evening.outbox.undeliverable.is_empty()
  expect send_all(edit evening, minute(3)) == [
    :cancellation(r0),
    :receipt(Receipt { driver: near, offer: 1, rides: [r2], missed: [r0, r1], gone: [r0, r1] }),
    :update(Update { driver: near, news: [:cancelled(r0), :cancelled(r1)], rides: [r2] }),
    :cancellation(r1),
  ]
}

test "a receipt for an answer that wasn't counted still says so when it's replaced" {
  var evening = offered_evening()
  expect evening.hear(reply("D0", 1, ["R0"]), minute(1))
  _ = send_all(edit evening, minute(1))
  expect not evening.hear(reply("D0", 1, ["R9"]), minute(1))
  evening.cancel(r0, minute(2))
  offered: List<RideId> = [r0, r1, r2]
  expect send_all(edit evening, minute(3))[0]
    == :receipt(Receipt { driver: near, offer: 1, rides: [], missed: [], could_accept: offered })
}

test "a message that replaces one that may be on its way waits 5 seconds, and no other does" {
  var evening = offered_evening()
  evening.close(minute(100), had_unread_replies: false)
  evening.cancel(r0, minute(101))
  expect send_all(edit evening, minute(101) + 4999ms) == [:warning(r1), :warning(r2)]

  evening.cancel(r1, minute(101) + 4999ms)
  expect send_all(edit evening, minute(101) + 4999ms) == [:cancellation(r1)]
  expect send_all(edit evening, minute(101) + 5s) == [:cancellation(r0)]
}

test "a change only holds a driver's messages for an offer that may be on its way" {
  (was_sent, since_expiry) = (each(true, false), each(4999ms, 5s))
  var evening = offered_evening()
  if was_sent { _ = send_all(edit evening, minute(9)) }
  evening.pass_time_to(minute(10))
  now = minute(10) + since_expiry
  evening.apply(Change { ride: r0, action: :assign(near) }, now)
  is_held = not was_sent and since_expiry < 5s
  expect [0s, 4999ms, 5s].map(delay => evening.outbox.due(now + delay, 1).is_empty())
    == [is_held, is_held, false]
}

test "a move replaces what shows the old time, and its driver hears of it once" {
  delivery = each(Delivery.unknown, Delivery.unreachable)
  var evening = offered_evening()
  expect evening.hear(reply("D0", 1, ["R0"]), minute(1))
  evening.close(minute(100), had_unread_replies: false)
  for letter in evening.outbox.due(minute(100), 9) {
    evening.record_delivery(
      letter,
      if letter.message is :warning(_) { :sent } else { delivery },
      minute(100),
    )
  }

  for pickup in [310, 320] { evening.move_to(r0, pickup, minute(101)) }
  expect evening.outbox.undeliverable.is_empty()
  expect evening.outbox.letters.all(letter => letter.number > 5)
  expect send_all(edit evening, minute(102)) == [
    :receipt(Receipt { driver: near, offer: 1, rides: [r0], missed: [] }),
    :update(Update { driver: near, news: [:moved(r0)], rides: [r0] }),
    :confirmation(r0, near),
  ]
}

test "drivers still hear of an assignment that hadn't gone out when its ride was moved" {
  var evening = offered_evening()
  expect evening.hear(reply("D0", 1, ["R0"]), minute(1))
  _ = send_all(edit evening, minute(1))
  evening.apply(Change { ride: r0, action: :assign(far) }, minute(2))
  before = evening.outbox
  evening.move_to(r0, 310, minute(2))
  expect not evening.outbox.letters.any(letter => before.letters.has(letter))
  expect send_all(edit evening, minute(3)) == [
    :update(Update { driver: near, news: [:released(r0)], rides: [] }),
    :update(Update { driver: far, news: [:assigned(r0), :moved(r0)], rides: [r0] }),
  ]
}

test "a move to the same instant and offset changes nothing, even once it has passed" {
  var evening = offered_evening()
  pickup = Stamp { at: minute(300) }
  evening.apply(Change { ride: r0, action: :move(pickup) }, minute(each(1, 301)))
  expect evening == offered_evening()
}

fn last_message(evening: Evening) -> Message? { evening.outbox.letters.last()?.message }

test "an offer from before a move doesn't win the ride, even if it's moved back or offered again" {
  var evening = offered_evening()
  _ = send_all(edit evening, minute(0))
  evening.move_to(r0, 290, minute(1))
  if each(true, false) { evening.move_to(r0, 300, minute(1)) }

  // The first answer is in time. At the second, the ride is on offer to the same driver again.
  missed = Receipt { driver: near, offer: 1, rides: [r1], missed: [r0], gone: [r0] }
  for _ in 0..2 {
    expect evening.hear(reply("D0", 1, ["R0", "R1"]), minute(2))
    expect last_message(evening) == :receipt(missed)
    evening.offer_round(minute(2))
    expect evening.board.holder(r0) == :offered(near)
  }

  expect evening.hear(reply("D0", 2, ["R0"]), minute(3))
  evening.move_to(r0, 280, minute(3))
  expect evening.hear(reply("D0", 1, ["R0"]), minute(3))
  expect last_message(evening)
    == :receipt(Receipt { driver: near, offer: 1, rides: [r0, r1], missed: [] })
}

test "only an answer to the new time counts as a refusal of a moved ride, or takes one back" {
  var evening = Evening.new("e", Stamp { at: minute(100) }, valley([(300, 1, 0)], [(1, 0, 600)]))
  evening.offer_round(minute(0))
  expect evening.hear(reply("D0", 1, []), minute(1))
  evening.move_to(r0, 310, minute(2))
  expect evening.hear(reply("D0", 1, []), minute(3))
  evening.offer_round(minute(3))
  expect evening.board.holder(r0) == :offered(near)

  expect evening.hear(reply("D0", 2, []), minute(4))
  expect evening.hear(reply("D0", 1, ["R0"]), minute(4))
  evening.offer_round(minute(4))
  expect evening.board.holder(r0) is :nobody
}

test "a run that was being linked loses a ride that's moved, or that a move leaves no time for" {
  (moved, pickup) = each((r0, 320), (r1, 400))
  var evening = offered_evening()
  evening.pass_time_to(minute(10))
  evening.apply(Change { ride: r0, action: :assign(far) }, minute(10))
  (linked_for, runs) = (evening.board, evening.next_runs(minute(10)))
  expect runs == [Run { driver: far, rides: [r1, r2] }]

  evening.move_to(moved, pickup, minute(10))
  evening.make_offers(evening.still_open(runs, linked_for), 10m, minute(10))
  expect evening.offers.open().map(offer => offer.rides) == [[r2]]
}
