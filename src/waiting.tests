import ./board { Action }
import ./samples { minute, valley }

// The near driver's offer has expired. The far driver has the next, and the near one waits for R0.
fn waiting_evening() -> Evening {
  var evening = offered_evening()
  _ = send_all(edit evening, minute(0))
  evening.pass_time_to(minute(10))
  evening.offer_round(minute(10))
  expect evening.hear(reply("D0", 1, ["R0"]), minute(11))
  evening
}

test "a waiting driver keeps their place, and is told the outcome once, whatever they send next" {
  var evening = waiting_evening()
  expect evening.hear(reply("D0", 1, each([], ["R0"])), minute(12))
  expect evening.hear(reply("D1", 2, []), minute(12))
  waits = Receipt { driver: near, offer: 1, rides: [], missed: [], waiting: [RideId(0)] }
  expect send_all(edit evening, minute(12)) == [
    :receipt(waits),
    :receipt(waits),
    :receipt(Receipt { driver: near, offer: 1, rides: [RideId(0)], missed: [] }),
    :receipt(Receipt { driver: far, offer: 2, rides: [], missed: [] }),
  ]
}

test "a wait that ends too late to make the pickup gets no ride" {
  var evening = waiting_evening()
  if each(true, false) {
    evening.expire_offers(minute(20), now: minute(301))
  } else {
    evening.close(minute(301), had_unread_replies: true)
  }

  expect evening.board.holder(RideId(0)) is :nobody
  expect send_all(edit evening, minute(301))
    .has(:receipt(Receipt { driver: near, offer: 1, rides: [], missed: [RideId(0)] }))
}

// R0 and R1 clash. Each driver let one expire, and has the other on offer. The near one waits for
// R0.
fn crossed_evening() -> Evening {
  day = valley([(300, 1, 0), (300, 2, 0)], [(1, 0, 600), (2, 0, 600)])
  var evening = Evening.new("e", Stamp { at: minute(100) }, day)
  evening.offer_round(minute(0))
  _ = send_all(edit evening, minute(0))
  evening.pass_time_to(minute(10))
  evening.offer_round(minute(10))
  expect evening.hear(reply("D0", 1, ["R0"]), minute(11))

  // The far driver refuses R0, so only the near one's own offer is in the way.
  expect evening.hear(reply("D1", 4, []), minute(12))
  expect evening.board.holders == [:nobody, :offered(near)] and evening.waits.size == 1
  evening
}

test "a wait goes on until the driver's own offer has ended too" {
  var evening = crossed_evening()

  // Another answer to the old offer leaves the new one open.
  expect evening.hear(reply("D0", 1, []), minute(12))
  expect evening.board.holders == [:nobody, :offered(near)]

  expect evening.hear(reply("D0", 3, []), minute(12))
  expect evening.board.holders == [:accepted(near), :nobody] and evening.waits.is_empty()
}

test "a wait for the driver's own offer doesn't keep the ride from another late driver" {
  var evening = crossed_evening()
  expect evening.hear(reply("D1", 4, ["R0"]), minute(13))
  expect evening.board.holders == [:accepted(far), :offered(near)] and evening.waits.is_empty()
  expect send_all(edit evening, minute(13))
    .has(:receipt(Receipt { driver: near, offer: 1, rides: [], missed: [r0] }))
}

test "a change that takes the clashing ride out of the driver's offer ends their wait" {
  action =
    each(Action.cancel, Action.move(Stamp { at: minute(310) }), Action.assign(each(near, far)))
  var evening = crossed_evening()
  if each(true, false) { _ = send_all(edit evening, minute(12)) }
  evening.apply(Change { ride: r1, action }, minute(13))
  expect evening.waits.is_empty()

  won = Receipt { driver: near, offer: 1, rides: [r0], missed: [] }
  outcome = if action == :assign(near) { Receipt { ..won, rides: [r1], missed: [r0] } } else { won }
  expect send_all(edit evening, minute(14)).count(message => message == :receipt(outcome)) == 1
}

test "a driver who waits for a ride that's cancelled is told once, even if nothing had gone out" {
  var evening = waiting_evening()
  if each(true, false) { _ = send_all(edit evening, minute(11)) }
  evening.cancel(r0, minute(12))
  expect evening.waits.is_empty()
  expect send_all(edit evening, minute(13)).filter(message => message is :receipt(_))
    == [:receipt(Receipt { driver: near, offer: 1, rides: [], missed: [r0], gone: [r0] })]
}

test "a driver who waits for a ride that's moved misses it, and isn't called late" {
  var evening = waiting_evening()
  if each(true, false) { _ = send_all(edit evening, minute(11)) }
  evening.move_to(r0, 290, minute(12))
  expect evening.waits.is_empty() and evening.board.holder(r0) is :nobody
  expect send_all(edit evening, minute(13)).filter(message => message is :receipt(_))
    == [:receipt(Receipt { driver: near, offer: 1, rides: [], missed: [r0], gone: [r0] })]
}
