// Tomorrow's rides, the drivers and the roads, with the rules for what one driver can do.
import bytes { Bytes }
import ./stamp { Stamp }

pub type PlaceId = index of Schedule.places
pub type RideId = index of Schedule.rides
pub type DriverId = index of Schedule.drivers

pub PlaceId is Bytes
pub RideId is Bytes
pub DriverId is Bytes

pub type Minutes = u32

// `minutes_to` has the driving time to each of the schedule's places, in their order.
pub data Place { name: Text, minutes_to: List<Minutes> }

pub data Ride {
  name: Text,
  passenger: Text,
  phone: Text,
  pickup: Stamp,
  from: PlaceId,
  to: PlaceId,
}

// A driver leaves `base` no earlier than `start`, and has made the last drop-off by `end`.
pub data Driver { name: Text, phone: Text, base: PlaceId, start: Moment, end: Moment }

pub data Schedule { places: List<Place>, rides: List<Ride>, drivers: List<Driver> }
  where rides.size <= u32.max_value(),  // An id has 32 bits.
    every place in places { place.minutes_to.size == places.size },
    every ride in rides { Int(ride.from) < places.size and Int(ride.to) < places.size },
    every driver in drivers { Int(driver.base) < places.size }

pub fn Schedule.ride_ids(self) -> List<RideId> { List.filled_by(@rides.size, at => RideId(at)) }

pub fn Schedule.driver_ids(self) -> List<DriverId> {
  List.filled_by(@drivers.size, at => DriverId(at))
}

pub fn Schedule.with_pickup(take self, ride: RideId, pickup: Stamp) -> Schedule {
  var moved = self
  moved.rides[ride].pickup = pickup
  moved
}

pub fn Schedule.in_pickup_order(self, rides: [RideId]) -> List<RideId> {
  rides.sorted_by(ride => (@rides[ride].pickup.at, Int(ride)))
}

pub fn Schedule.minutes(self, from: PlaceId, to: PlaceId) -> Int {
  @places[from].minutes_to[Int(to)]
}

pub fn Schedule.dropoff(self, ride: Ride) -> Moment {
  ride.pickup.at + 1m * @minutes(ride.from, ride.to)
}

fn Schedule.can_follow(self, first: Ride, second: Ride) -> Bool {
  first.pickup.at < second.pickup.at
    and @dropoff(first) + 1m * @minutes(first.to, second.from) <= second.pickup.at
}

// Whether one driver can do both rides. This is asked of every two of a driver's rides, and not
// just of neighbors: a driver may drop the middle of a run, and the direct road may be slower.
pub fn Schedule.can_share_driver(self, a: RideId, b: RideId) -> Bool {
  @can_follow(@rides[a], @rides[b]) or @can_follow(@rides[b], @rides[a])
}

// Whether a driver who leaves their base at `leaving` is in time for the pickup.
pub fn Schedule.can_reach(self, driver: DriverId, ride: RideId, leaving: Moment) -> Bool {
  leaving + 1m * @minutes(@drivers[driver].base, @rides[ride].from) <= @rides[ride].pickup.at
}

// The same for one who leaves `last`'s destination at its drop-off, or now if that's later.
pub fn Schedule.can_reach_after(self, last: RideId, ride: RideId, now: Moment) -> Bool {
  leaving = max(@dropoff(@rides[last]), now)
  leaving + 1m * @minutes(@rides[last].to, @rides[ride].from) <= @rides[ride].pickup.at
}

pub fn Schedule.last_before(self, ride: RideId, among: [RideId]) -> RideId? {
  earlier = among.filter(other => @rides[other].pickup.at < @rides[ride].pickup.at)
  earlier.max_by(other => @rides[other].pickup.at)
}

pub fn Schedule.is_in_hours(self, driver: DriverId, ride: RideId) -> Bool {
  @can_reach(driver, ride, @drivers[driver].start) and @ends_in_hours(driver, ride)
}

pub fn Schedule.ends_in_hours(self, driver: DriverId, ride: RideId) -> Bool {
  @dropoff(@rides[ride]) <= @drivers[driver].end
}

pub fn Schedule.describe(self, id: RideId) -> Text {
  ride = @rides[id]
  "{ride.name} at {ride.pickup.local()}, {@places[ride.from].name} to {@places[ride.to].name}"
}
