// Rules that have to hold over any evening. The rehearsal also checks each event as it's played.
import ./board { Change }
import ./rehearsal {
  Event, Outcome, Rehearsal, Step, cutoff, every_ride, lists_to_pass_on, owner, pick_from,
}
import ./samples { minute }
import ./stamp { Stamp }

const deliver_next = Step.deliver([Outcome.taken; 4])

// ## With the operator's changes

test "whatever is changed, no message is untrue as it goes out, and everyone's last is the truth" (
  seed: u64,
  rounds: [List<Event>; 4],
  after_notices: List<Event>,
) {
  var rehearsal = Rehearsal(seed, ride_count: 6, driver_count: 3)
  for events in rounds {
    for step in [Step.pass_time, Step.pass_time, Step.round, deliver_next] { rehearsal.step(step) }
    for event in events.first_items(8) { rehearsal.play(event) }
  }

  rehearsal.close_at(rehearsal.now)
  for event in after_notices { rehearsal.play(event) }
  rehearsal.now += 1m
  rehearsal.deliver_all()
  expect rehearsal.evening.is_finished()
  check_last_messages(rehearsal)
}

fn check_last_messages(rehearsal: Rehearsal) {
  (evening, phones) = (rehearsal.evening, rehearsal.phones)
  rejected = rehearsal.calls.rejected_phones
  for ride in evening.board.schedule.ride_ids() {
    truth = rehearsal.operator.truth_for(evening, ride)
    present = "R{Int(ride)} at {evening.board.pickup(ride).local()}"
    if not evening.untold().has(truth) {
      expect phones.last_notices.get(ride) == truth
      expect phones.last_words.get("p{Int(ride)}") is some(text) and text.contains(present)
    }

    if owner(evening, ride) is some(driver) and not rejected.has("d{Int(driver)}") {
      expect phones.last_words.get("d{Int(driver)}") is some(text) and text.contains(present)
    }
  }

  for driver in evening.board.schedule.driver_ids() {
    if lists_to_pass_on(evening, driver).is_empty() {
      expect (phones.last_lists.get(driver) else []) == evening.board.rides_with(:accepted(driver))
    }

    if not rejected.has("d{Int(driver)}") {
      expect not phones.waiting.any(((_, waiter)) => waiter == driver)
    }
  }
}

type OfferEnding = stays_open | expires | closes | is_answered

test "nothing overtakes an offer with an old time, even one that has ended" (
  seed: u64,
  moves: [(u8, u8, u8); 3],
) {
  var rehearsal = Rehearsal(seed, ride_count: 6, driver_count: 3)
  rehearsal.step(:round)

  // Every offer's call fails a second before it expires.
  expiry = minute(10)
  rehearsal.now = expiry - 1s
  rehearsal.step(:deliver([Outcome.arrived_but_failed; 4]))
  rehearsal.now = expiry
  match each(OfferEnding.all) {
    :stays_open => {}
    :expires => rehearsal.pass_time_to(expiry)
    :closes => rehearsal.close_at(expiry)
    :is_answered => rehearsal.step(:answer(offer: 0, every_ride))
  }

  for (ride, time, driver) in moves {
    rehearsal.play(:change(:move(ride, time)))
    rehearsal.play(:change(:assign(ride, driver)))
  }

  for second in 0..=5 {
    rehearsal.now = expiry + 1s * second
    rehearsal.step(deliver_next)
  }
}

// The operator assigns one ride, and then moves one to a time within the next hour.
data MorningChanges { assigned: u8, driver: u8, moved: u8, ahead: u8 }

const within_an_hour = [0m, 10m, 20m, 30m, 40m, 50m, 60m]

test "all through the morning, who, assign and move go by where a driver may be" (
  seed: u64,
  answers: [u8; 3],
  morning: [MorningChanges; 30],
) {
  var rehearsal = Rehearsal(seed, ride_count: 6, driver_count: 3)
  for step in [Step.round, deliver_next] { rehearsal.step(step) }
  for offer, accepted in answers { rehearsal.step(:answer(u8(offer), accepted)) }
  rehearsal.close_at(cutoff)

  // The pickups are booked from 300 to 590.
  rehearsal.now = minute(290)
  for changes in morning {
    rehearsal.play(:change(:assign(changes.assigned, changes.driver)))
    pickup = Stamp { at: rehearsal.now + pick_from(within_an_hour, changes.ahead) }
    rehearsal.change(Change { ride: rehearsal.pick_ride(changes.moved), action: :move(pickup) })
    rehearsal.now += 10m
  }
}
