// Who holds each ride. Nothing else can change that, so the rules about it are stated here.
import bytes { Bytes }
import ./schedule { DriverId, Ride, RideId, Schedule }
import ./stamp { Stamp }

pub type Holder = nobody | offered(DriverId) | accepted(DriverId) | cancelled

pub fn Holder.driver(self) -> DriverId? {
  match self {
    :nobody | :cancelled => none
    :offered(driver) | :accepted(driver) => driver
  }
}

// What keeps a driver from a ride. `too_far` means that they could no longer get to it from their
// base, or from their last accepted ride before it.
pub type Obstacle = starts_later | ends_earlier | too_far | clash(RideId)

// What the operator does to a ride.
pub data Change { ride: RideId, action: Action }
pub type Action = cancel | release(DriverId) | assign(DriverId) | move(Stamp)

// Why a change isn't allowed. `would_strand` means that the ride's driver couldn't make its new
// time.
pub type Objection =
  | cancelled
  | not_theirs(DriverId)
  | ruled_out(DriverId, List<Obstacle>)
  | not_after_now
  | not_after_cutoff(Stamp)
  | would_strand(DriverId, List<Obstacle>)

// `holders` has one entry for each of the schedule's rides, in their order. `releases` has each
// ride that has ever been taken from a driver, with that driver. `booked_pickups` has the time that
// each moved ride began the evening with.
pub type Board {
  pub readonly schedule: Schedule,
  pub readonly holders: List<Holder>,
  pub readonly releases: Set<(RideId, DriverId)> = Set(),
  booked_pickups: Map<RideId, Stamp> = Map(),
}
  claim @holders.size == @schedule.rides.size

  // A driver holds no ride outside their hours.
  claim every ride, holder in @holders {
    if holder.driver() is some(driver) {
      Int(driver) < @schedule.drivers.size and @schedule.is_in_hours(driver, RideId(ride))
    }
  }

  // A driver can get between any two of their rides, accepted or offered.
  // allow(slow-guard): It's tested once for each run, on a file that this program wrote.
  claim every ride, holder in @holders {
    every other in 0..ride {
      if holder.driver() is not none and @holders[other].driver() == holder.driver() {
        @schedule.can_share_driver(RideId(ride), RideId(other))
      }
    }
  }

  // Only the operator's change takes an accepted ride from its driver.
  claim every method except [apply] { keeps_acceptances(old self, self) }

  // A cancellation or a release is never forgotten.
  claim every method { keeps_changes(old self, self) }

  // Only the operator's change brings a ride back to a driver who was released from it.
  claim every method except [apply] { respects_releases(old self, self) }

pub Board is Bytes

pub spec fn keeps_acceptances(was: Board, now: Board) -> Bool {
  identical(now.schedule, was.schedule) and every ride, holder in was.holders {
    if holder is :accepted(_) { now.holders[ride] == holder }
  }
}

pub spec fn keeps_changes(was: Board, now: Board) -> Bool {
  now.holders.size == was.holders.size
    and (every release in was.releases { now.releases.has(release) })
    and every ride, holder in was.holders {
      if holder is :cancelled { now.holders[ride] == holder }
    }
}

pub spec fn respects_releases(was: Board, now: Board) -> Bool {
  now.holders.size == was.holders.size and every ride, holder in now.holders {
    if holder.driver() is some(driver) and was.releases.has((RideId(ride), driver)) {
      was.holders[ride].driver() == driver
    }
  }
}

// In `now`, the change has been made to its own ride, and no other ride has been moved.
pub spec fn has_made(change: Change, was: Board, now: Board) -> Bool {
  at = Int(change.ride)
  now.holders.size == was.holders.size
    and at < was.holders.size
    and now.holders[at] == match change.action {
      :cancel => Holder.cancelled
      :release(_) => Holder.nobody
      :assign(driver) => Holder.accepted(driver)
      :move(_) => if was.holders[at] is :offered(_) and is_retimed(change.ride, was, now) {
        Holder.nobody
      } else {
        was.holders[at]
      }
    }
    and if change.action is :move(pickup) and pickup != was.schedule.rides[at].pickup {
      differs_by_pickup(was.schedule, now.schedule, at, pickup)
    } else {
      identical(now.schedule, was.schedule)
    }
    and if was.holders[at] is :accepted(driver) and now.holders[at] is not :cancelled {
      now.holders[at] == was.holders[at] or now.releases.has((change.ride, driver))
    }
}

spec fn differs_by_pickup(was: Schedule, now: Schedule, at: Int, pickup: Stamp) -> Bool {
  identical(now.places, was.places)
    and identical(now.drivers, was.drivers)
    and now.rides.size == was.rides.size
    and every other, ride in was.rides {
      now.rides[other] == if other == at { Ride { ..ride, pickup } } else { ride }
    }
}

pub spec fn is_retimed(ride: RideId, was: Board, now: Board) -> Bool {
  now.schedule.rides.get(Int(ride))?.pickup != was.schedule.rides.get(Int(ride))?.pickup
}

pub spec fn Board.allows(self, change: Change, now: Moment) -> Bool {
  holder = @holders.get(Int(change.ride)) else return false
  match change.action {
    :cancel => true
    :release(driver) => holder == :accepted(driver)
    :assign(driver) => holder == :accepted(driver)
      or (holder is not :cancelled
        and @fits(@schedule, driver, change.ride)
        and @can_get_to(@schedule, driver, change.ride, now))
    :move(pickup) => holder is not :cancelled and @allows_move(change.ride, pickup, now)
  }
}

spec fn Board.allows_move(self, ride: RideId, pickup: Stamp, now: Moment) -> Bool {
  (was, moved) = (@pickup(ride), @schedule.with_pickup(ride, pickup))
  pickup == was
    or (pickup.at > now
      and if @holder(ride) is :accepted(driver) {
        @fits(moved, driver, ride)
          and (pickup.at >= was.at or @can_get_to(moved, driver, ride, now))
      })
}

pub fn Board.new(take schedule: Schedule) -> Board {
  claim every holder in result.holders { holder is :nobody }

  holders = List.filled(schedule.rides.size, Holder.nobody)
  Board { schedule, holders }
}

pub fn Board.holder(self, ride: RideId) -> Holder { @holders[Int(ride)] }

pub fn Board.pickup(self, ride: RideId) -> Stamp { @schedule.rides[ride].pickup }

// The schedule as the evening began with it, before any move.
pub fn Board.as_booked(self) -> Schedule {
  var booked = @schedule
  for ride, pickup in @booked_pickups { booked = booked.with_pickup(ride, pickup) }
  booked
}

pub fn Board.rides_with(self, holder: Holder) -> List<RideId> {
  claim every ride in result { Int(ride) < @holders.size and @holder(ride) == holder }

  @schedule.ride_ids().filter(ride => @holder(ride) == holder)
}

pub fn Board.was_released(self, driver: DriverId, ride: RideId) -> Bool {
  @releases.has((ride, driver))
}

// ## Whether a driver can have a ride
//
// An offer or a reply needs `is_free_for`. The operator outranks whoever holds the ride and any
// release, and has to be told why a change is refused, so their commands ask for obstacles.

// Whether nobody holds the ride, it was never taken from the driver, and it fits their hours and
// all their other rides, accepted or offered. It doesn't go by the clock.
pub fn Board.is_free_for(self, driver: DriverId, ride: RideId) -> Bool {
  @holder(ride) is :nobody
    and not @was_released(driver, ride)
    and @schedule.is_in_hours(driver, ride)
    and every other, holder in @holders {
      holder.driver() != driver or @schedule.can_share_driver(ride, RideId(other))
    }
}

// This leaves out the rides on offer to the driver, for one who can wait for that offer to end.
pub fn Board.clashes_with_accepted(self, driver: DriverId, ride: RideId) -> Bool {
  any other, holder in @holders {
    holder == :accepted(driver) and not @schedule.can_share_driver(ride, RideId(other))
  }
}

// All that keeps the driver from taking the ride, whoever holds it: their hours, their other rides,
// accepted or offered, and whether they can still get there.
pub fn Board.obstacles_to_assigning(
  self,
  driver: DriverId,
  ride: RideId,
  now: Moment,
) -> List<Obstacle> {
  claim result.is_empty()
    == (@fits(@schedule, driver, ride) and @can_get_to(@schedule, driver, ride, now))

  @obstacles_by_schedule(@schedule, driver, ride, now)
}

// The same, by a schedule that may have the ride at another time, as for a move.
fn Board.obstacles_by_schedule(
  self,
  schedule: Schedule,
  driver: DriverId,
  ride: RideId,
  now: Moment,
) -> List<Obstacle> {
  proved require schedule.rides.size == @holders.size
  claim result.is_empty()
    == (@fits(schedule, driver, ride) and @can_get_to(schedule, driver, ride, now))

  var found = schedule.ride_ids()
    .filter(other => other != ride and @holder(other).driver() == driver)
    .filter(other => not schedule.can_share_driver(ride, other))
    .map(other => Obstacle.clash(other))
  if not schedule.can_reach(driver, ride, schedule.drivers[driver].start) {
    found.push(:starts_later)
  } else if not @can_get_to(schedule, driver, ride, now) {
    found.push(:too_far)
  }

  if not schedule.ends_in_hours(driver, ride) { found.push(:ends_earlier) }
  found
}

// Whether the driver can still be at the pickup, from their base or from their last accepted ride
// before it. Nothing says which of the two they're at.
fn Board.can_get_to(self, schedule: Schedule, driver: DriverId, ride: RideId, now: Moment) -> Bool {
  schedule.can_reach(driver, ride, now)
    or (schedule.last_before(ride, among: @rides_with(:accepted(driver))) is some(last)
      and schedule.can_reach_after(last, ride, now))
}

// The ride is inside the driver's hours, and they can get between it and each of their others.
pub spec fn Board.fits(self, schedule: Schedule, driver: DriverId, ride: RideId) -> Bool {
  schedule.is_in_hours(driver, ride) and every other, holder in @holders {
    if other != Int(ride) and holder.driver() == driver {
      schedule.can_share_driver(ride, RideId(other))
    }
  }
}

// The drivers who could take the ride over and have never had it, in the schedule's order.
pub fn Board.stand_ins(self, ride: RideId, now: Moment) -> List<DriverId> {
  @schedule.driver_ids().filter(driver => {
    @holder(ride) != :accepted(driver)
      and not @was_released(driver, ride)
      and @obstacles_to_assigning(driver, ride, now).is_empty()
  })
}

// ## Changing who holds a ride

// The linker isn't proved, so each ride of its run is checked here.
pub fn Board.offer(edit self, driver: DriverId, rides: [RideId]) {
  claim every ride in rides { @holders.get(Int(ride)) == :offered(driver) }
  claim every ride, holder in old @holders {
    @holders[ride] == holder or (holder is :nobody and @holders[ride] == :offered(driver))
  }

  for ride in rides {
    if not @is_free_for(driver, ride) { panic("a run only has rides that are free for its driver") }
    @holders[Int(ride)] = :offered(driver)
  }
}

// Gives the ride to the driver if it's on offer to them, or else if it's still free for them, as it
// may be after their offer has ended.
pub fn Board.accept(edit self, driver: DriverId, ride: RideId) {
  claim if old @holder(ride) == :offered(driver) or old @is_free_for(driver, ride) {
    @holder(ride) == :accepted(driver)
  } else {
    @holder(ride) == old @holder(ride)
  }

  claim every other, holder in old @holders { other == Int(ride) or @holders[other] == holder }

  if @holder(ride) == :offered(driver) or @is_free_for(driver, ride) {
    @holders[Int(ride)] = :accepted(driver)
  }
}

// Frees every ride that's on offer to the driver.
pub fn Board.withdraw(edit self, driver: DriverId) {
  claim every ride, holder in old @holders {
    @holders[ride] == if holder == :offered(driver) { :nobody } else { holder }
  }

  @holders = @holders.map(holder => if holder == :offered(driver) { :nobody } else { holder })
}

pub fn Board.withdraw_all(edit self) {
  claim every ride, holder in old @holders {
    @holders[ride] == if holder is :offered(_) { :nobody } else { holder }
  }

  @holders = @holders.map(holder => if holder is :offered(_) { :nobody } else { holder })
}

pub fn Board.apply(edit self, change: Change, now: Moment) {
  claim succeeds == (old self).allows(change, now)
  claim if succeeds { has_made(change, old self, self) }
  claim every ride, holder in old @holders { ride == Int(change.ride) or @holders[ride] == holder }
  claim if @holders == old @holders and not is_retimed(change.ride, old self, self) {
    identical(self, old self)
  }

  claim if fails { identical(self, old self) }

  ride = change.ride
  was = @holder(ride)
  if was is :cancelled and change.action is not :cancel { fail Objection.cancelled }
  match change.action {
    :cancel => @holders[Int(ride)] = :cancelled
    :release(driver) => {
      if was != :accepted(driver) { fail Objection.not_theirs(driver) }
      @holders[Int(ride)] = :nobody
      @releases.add((ride, driver))
    }
    :assign(driver) => {
      if was == :accepted(driver) { return }
      obstacles = @obstacles_to_assigning(driver, ride, now)
      if not obstacles.is_empty() { fail Objection.ruled_out(driver, obstacles) }
      @holders[Int(ride)] = :accepted(driver)
      if was is :accepted(other) { @releases.add((ride, other)) }
    }
    :move(pickup) => {
      if pickup == @pickup(ride) { return }
      if pickup.at <= now { fail Objection.not_after_now }
      moved = @schedule.with_pickup(ride, pickup)
      if was is :accepted(driver) {
        // The clock doesn't rule out a delay, since the driver may have left their base already.
        leaving = if pickup.at < @pickup(ride).at { now } else { moved.drivers[driver].start }
        obstacles = @obstacles_by_schedule(moved, driver, ride, leaving)
        if not obstacles.is_empty() { fail Objection.would_strand(driver, obstacles) }
      } else {
        @holders[Int(ride)] = :nobody
      }

      if not @booked_pickups.has(ride) { @booked_pickups[ride] = @pickup(ride) }
      @schedule = moved
    }
  }
}

// The harm, worked out from the operator's numbers and not by the schedule's rules: a driver who
// holds two rides is never late for the second.
pub proof fn nobody_is_due_in_two_places(board: Board, a: Size, b: Size) {
  require a < board.holders.size, b < board.holders.size, a != b
  require board.holders[a] is :offered(one) | :accepted(one)
    and board.holders[b] is :offered(another) | :accepted(another)
    and one == another

  spec first = board.schedule.rides[a]
  spec second = board.schedule.rides[b]
  spec trip = Int(board.schedule.places[first.from].minutes_to[Int(first.to)])
  spec empty = Int(board.schedule.places[first.to].minutes_to[Int(second.from)])

  // Sums of times stop at the end of a Moment's range, long after any date that can be written.
  claim if first.pickup.at <= second.pickup.at < Moment.from_seconds(300_000_000_000) {
    second.pickup.at - first.pickup.at >= 1m * (trip + empty)
  }
}

// Nor does a driver have to leave their base early, or finish late.
pub proof fn nobody_works_outside_their_hours(board: Board, at: Size, id: DriverId) {
  require board.holders.get(at) is some(:offered(holder) | :accepted(holder)) and holder == id

  spec driver = board.schedule.drivers[id]
  spec ride = board.schedule.rides[at]
  spec empty = Int(board.schedule.places[driver.base].minutes_to[Int(ride.from)])
  spec trip = Int(board.schedule.places[ride.from].minutes_to[Int(ride.to)])
  claim if driver.end < Moment.from_seconds(300_000_000_000) {
    ride.pickup.at - driver.start >= 1m * empty and driver.end - ride.pickup.at >= 1m * trip
  }
}
