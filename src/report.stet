// What the operator reads.
import ./board { Board }
import ./evening { Evening }
import ./linking { Run }
import ./offers { Offer }
import ./schedule { DriverId, RideId, Schedule }
import ./wording

// Lists each driver's rides, the open offers, the rides with no driver, those that were cancelled,
// and the totals.
pub fn runs_text(
  schedule: Schedule,
  runs: [Run],
  open: [Offer] = [],
  cancelled: Set<RideId> = Set(),
) -> Text {
  var text = "", total_empty = 0, covered = Set<RideId>()
  for run in runs {
    empty = linking.empty_minutes(schedule, run.driver, run.rides)
    heading = "{schedule.drivers[run.driver].name} ({empty} min empty)"
    text += section(schedule, heading, run.rides)
    total_empty += empty
    covered.extend(run.rides)
  }

  var offered = Set<RideId>()
  for offer in open {
    // A late answer to an earlier offer may have taken some of these already.
    rides = offer.rides.filter(ride => not covered.has(ride))
    text += section(schedule, "Offered to {schedule.drivers[offer.driver].name}", rides)
    offered.extend(rides)
  }

  booked = schedule.ride_ids().filter(ride => not cancelled.has(ride))
  left = booked.filter(ride => not covered.has(ride) and not offered.has(ride))
  text += section(schedule, "No driver", left)
  text += section(schedule, "Cancelled", cancelled.keys())
  total = booked.size.with_noun("ride", "rides")
  text
    + "Covered {covered.size.with_commas()} of {total}, with {total_empty.with_commas()} min of empty driving.\n"
}

// Lists who holds the rides, and then each message that somebody still has to be given.
pub fn evening_text(evening: Evening) -> Text {
  schedule = evening.board.schedule
  runs = schedule.driver_ids().filter_map(driver => {
    rides = schedule.in_pickup_order(evening.board.rides_with(:accepted(driver)))
    if rides.is_empty() { none } else { Run { driver, rides } }
  })

  cancelled = Set.of(evening.board.rides_with(:cancelled))
  var text = runs_text(schedule, runs, evening.offers.open(), cancelled)
  if not evening.is_closed {
    text += "The passengers haven't been told. The cutoff is at {evening.cutoff.local()}.\n"
  }

  if evening.had_unread_replies {
    text += "Some replies may have been unread when the passengers were told.\n"
  }

  for message in evening.untold() {
    envelope = wording.envelope(schedule, evening.cutoff, message)
    text += "Not delivered to {envelope.to}: {envelope.text.replace("\n", "\n  ")}\n"
  }

  text
}

// Lists the drivers by how much empty driving the ride would add for them, with the least first.
pub fn stand_ins_text(board: Board, ride: RideId, drivers: [DriverId]) -> Text {
  if drivers.is_empty() {
    return "Nobody can take {board.schedule.rides[ride].name}.\n"
  }

  drivers
    .map(id => (board.schedule.drivers[id], added_minutes(board, id, ride)))
    .sorted_by(((_, added)) => added)
    .map(((driver, added)) => "{driver.name} ({driver.phone}) adds {added} min empty\n")
    .join("")
}

fn added_minutes(board: Board, driver: DriverId, ride: RideId) -> Int {
  schedule = board.schedule
  accepted = board.rides_with(:accepted(driver))
  linking.empty_minutes(schedule, driver, schedule.in_pickup_order(accepted + [ride]))
    - linking.empty_minutes(schedule, driver, schedule.in_pickup_order(accepted))
}

fn section(schedule: Schedule, heading: Str, rides: [RideId]) -> Text {
  if rides.is_empty() { return "" }
  lines = schedule.in_pickup_order(rides).map(ride => "  {schedule.describe(ride)}\n")
  "{heading}:\n{lines.join("")}"
}
