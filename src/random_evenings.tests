// Rules that have to hold over any evening. The rehearsal also checks each event as it's played.
import ./board { Board, Change }
import ./outbox { Message }
import ./rehearsal {
  Event, Outcome, Rehearsal, RideBits, Step, cutoff, every_ride, lists_to_pass_on, owner, pick_from,
  rides_in,
}
import ./samples { minute }
import ./schedule { DriverId, RideId }
import ./stamp { Stamp }

const deliver_next = Step.deliver([Outcome.taken; 4])

// ## Without the operator

test "whatever happens, passengers are told what their drivers were" (
  seed: u64,
  steps: List<Step>,
) {
  var rehearsal = Rehearsal(seed, ride_count: 8, driver_count: 3)
  for step in [Step.round, deliver_next] + steps { rehearsal.step(step) }

  rehearsal.close_at(cutoff)
  rehearsal.now += 1m
  notices = rehearsal.deliver_all().filter(message => message is not :receipt(_))
  expect notices == rehearsal.evening.board.schedule.ride_ids().map(ride => {
    if rehearsal.calls.promised.get(ride) is some(driver) {
      Message.confirmation(ride, driver)
    } else {
      Message.warning(ride)
    }
  })
}

// A plain model of waiting. Each entry is a driver who said yes to a ride while an open offer was
// in the way, with the earliest first.
type Queue { entries: List<(DriverId, RideId)> = [] }

// Checks who has each ride that was waited for, once a change has ended its offer.
fn Queue.check(edit self, before: Board, after: Board) {
  var expected = copy after.holders
  for (_, ride) in @entries {
    if after.holder(ride).driver() != before.holder(ride).driver() { expected[Int(ride)] = :nobody }
  }

  for (driver, ride) in @entries {
    fits = after.schedule.ride_ids().all(other => {
      expected[Int(other)].driver() != driver or after.schedule.can_share_driver(ride, other)
    })

    if expected[Int(ride)] is :nobody and fits { expected[Int(ride)] = :accepted(driver) }
  }

  expect after.holders == expected
  @entries.retain(((driver, ride)) => may_yet_win(after, driver, ride))
}

fn may_yet_win(board: Board, driver: DriverId, ride: RideId) -> Bool {
  theirs = board.rides_with(:accepted(driver))
  board.holder(ride) is :offered(_)
    or (board.holder(ride) is :nobody
      and theirs.all(other => board.schedule.can_share_driver(ride, other)))
}

// A round lasts for 6 minutes, and its answers may be to any offer so far.
test "a ride that its offer doesn't take goes to the earliest late driver whom it fits" (
  seed: u64,
  rounds: [List<(u8, RideBits)>; 8],
) {
  var rehearsal = Rehearsal(seed, ride_count: 8, driver_count: 4), queue = Queue {}
  for round, answers in rounds {
    before_expiry = rehearsal.evening.board
    rehearsal.pass_time_to(minute(6 * round))
    queue.check(before_expiry, rehearsal.evening.board)

    rehearsal.step(:round)
    _ = rehearsal.deliver_all()
    if rehearsal.phones.offers.is_empty() { continue }
    for (pick, accepted) in answers.first_items(3) {
      offer = pick_from(rehearsal.phones.offers, pick)

      // The answer itself comes first, for each ride that's in the driver's offer or is free for
      // them.
      var before = copy rehearsal.evening.board
      for ride in rides_in(offer, accepted) { before.accept(offer.driver, ride) }
      rehearsal.answer(offer, accepted)
      queue.check(before, rehearsal.evening.board)
      for ride in rides_in(offer, accepted) {
        if may_yet_win(rehearsal.evening.board, offer.driver, ride) {
          queue.entries.push((offer.driver, ride))
        }
      }
    }

    rehearsal.step(:restart)
  }

  before_closing = rehearsal.evening.board
  rehearsal.close_at(cutoff)
  queue.check(before_closing, rehearsal.evening.board)
}

// The harm, whatever the rules of waiting are. An answer is to one of the latest offers, and the
// evening may close in any round. Generated numbers tend to be small, so drawing the rides that are
// refused makes most answers accept.
test "no passenger is warned while a driver who asked for their ride could take it" (
  seed: u64,
  rounds: [[(u8, RideBits); 2]; 8],
) {
  var rehearsal = Rehearsal(seed, ride_count: 8, driver_count: each(1, 3))
  var asked = Set<(DriverId, RideId)>()
  for round, answers in rounds.first_items(each(3, 5, 8)) {
    rehearsal.pass_time_to(minute(6 * round))
    rehearsal.step(:round)
    _ = rehearsal.deliver_all()
    if round < 2 or rehearsal.phones.offers.is_empty() { continue }
    for (pick, refused) in answers {
      (offer, accepted) = (pick_from(rehearsal.phones.offers.last_items(6), pick), ~refused)
      rehearsal.answer(offer, accepted)
      asked.extend(rides_in(offer, accepted).map(ride => (offer.driver, ride)))
    }
  }

  rehearsal.close_at(cutoff)
  notices = rehearsal.deliver_all()
  board = rehearsal.evening.board
  for (driver, ride) in asked {
    theirs = board.rides_with(:accepted(driver))
    expect not notices.has(:warning(ride))
      or theirs.any(other => not board.schedule.can_share_driver(ride, other))
  }
}

// ## With the operator's changes

test "whatever is changed, no message is untrue as it goes out, and everyone's last is the truth" (
  seed: u64,
  rounds: [List<Event>; 4],
  after_notices: List<Event>,
) {
  var rehearsal = Rehearsal(seed, ride_count: 6, driver_count: 3)
  for events in rounds {
    for step in [Step.pass_time, Step.pass_time, Step.round, deliver_next] { rehearsal.step(step) }
    for event in events.first_items(8) { rehearsal.play(event) }
  }

  rehearsal.close_at(rehearsal.now)
  for event in after_notices { rehearsal.play(event) }
  rehearsal.now += 1m
  _ = rehearsal.deliver_all()
  expect rehearsal.evening.is_finished()
  check_last_messages(rehearsal)
}

fn check_last_messages(rehearsal: Rehearsal) {
  (evening, phones) = (rehearsal.evening, rehearsal.phones)
  rejected = rehearsal.calls.rejected_phones
  for ride in evening.board.schedule.ride_ids() {
    truth = rehearsal.operator.truth_for(evening, ride)
    present = "R{Int(ride)} at {evening.board.pickup(ride).local()}"
    if not evening.untold().has(truth) {
      expect phones.last_notices.get(ride) == truth
      expect phones.last_words.get("p{Int(ride)}") is some(text) and text.contains(present)
    }

    if owner(evening, ride) is some(driver) and not rejected.has("d{Int(driver)}") {
      expect phones.last_words.get("d{Int(driver)}") is some(text) and text.contains(present)
    }
  }

  for driver in evening.board.schedule.driver_ids() {
    if lists_to_pass_on(evening, driver).is_empty() {
      expect (phones.last_lists.get(driver) else []) == evening.board.rides_with(:accepted(driver))
    }

    if not rejected.has("d{Int(driver)}") {
      expect not phones.waiting.any(((_, waiter)) => waiter == driver)
    }
  }
}

type OfferEnding = stays_open | expires | closes | is_answered

test "nothing overtakes an offer with an old time, even one that has ended" (
  seed: u64,
  moves: [(u8, u8, u8); 3],
) {
  var rehearsal = Rehearsal(seed, ride_count: 6, driver_count: 3)
  rehearsal.step(:round)

  // Every offer's call fails a second before it expires.
  expiry = minute(10)
  rehearsal.now = expiry - 1s
  rehearsal.step(:deliver([Outcome.arrived_but_failed; 4]))
  rehearsal.now = expiry
  match each(OfferEnding.all) {
    :stays_open => {}
    :expires => rehearsal.pass_time_to(expiry)
    :closes => rehearsal.close_at(expiry)
    :is_answered => rehearsal.step(:answer(offer: 0, every_ride))
  }

  for (ride, time, driver) in moves {
    rehearsal.play(:change(:move(ride, time)))
    rehearsal.play(:change(:assign(ride, driver)))
  }

  for second in 0..=5 {
    rehearsal.now = expiry + 1s * second
    rehearsal.step(deliver_next)
  }
}

// The operator assigns one ride, and then moves one to a time within the next hour.
data MorningChanges { assigned: u8, driver: u8, moved: u8, ahead: u8 }

const within_an_hour = [0m, 10m, 20m, 30m, 40m, 50m, 60m]

test "all through the morning, who, assign and move go by where a driver may be" (
  seed: u64,
  answers: [RideBits; 3],
  morning: [MorningChanges; 30],
) {
  var rehearsal = Rehearsal(seed, ride_count: 6, driver_count: 3)
  for step in [Step.round, deliver_next] { rehearsal.step(step) }
  for offer, accepted in answers { rehearsal.step(:answer(u8(offer), accepted)) }
  rehearsal.close_at(cutoff)

  // The pickups are booked from 300 to 590.
  rehearsal.now = minute(290)
  for changes in morning {
    rehearsal.play(:change(:assign(changes.assigned, changes.driver)))
    pickup = Stamp { at: rehearsal.now + pick_from(within_an_hour, changes.ahead) }
    rehearsal.change(Change { ride: rehearsal.pick_ride(changes.moved), action: :move(pickup) })
    rehearsal.now += 10m
  }
}
