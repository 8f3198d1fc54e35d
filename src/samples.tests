// Small schedules for the tests. Times are in minutes after midnight.
import random
import ./schedule { Driver, Place, PlaceId, Ride, Schedule }
import ./stamp { Stamp }

pub fn minute(count: Int) -> Moment { Moment.epoch() + 1m * count }

// Each ride is (pickup, from, to), and each driver is (base, start, end).
pub fn schedule_of(
  travel: [List<u32>],
  rides: [(Int, Int, Int)],
  drivers: [(Int, Int, Int)],
) -> Schedule {
  Schedule {
    places: List.filled_by(travel.size, at => Place { name: "P{at}", minutes_to: travel[at] }),
    rides: List.filled_by(rides.size, at => {
      (pickup, from, to) = rides[at]
      Ride {
        name: "R{at}",
        passenger: "Passenger {at}",
        phone: "p{at}",
        pickup: Stamp { at: minute(pickup) },
        from: PlaceId(from),
        to: PlaceId(to),
      }
    }),
    drivers: List.filled_by(drivers.size, at => {
      (base, start, end) = drivers[at]
      Driver {
        name: "D{at}",
        phone: "d{at}",
        base: PlaceId(base),
        start: minute(start),
        end: minute(end),
      }
    }),
  }
}

// An airport (0), a town 30 minutes from it (1), and a village 20 minutes beyond the town (2).
pub fn valley(rides: [(Int, Int, Int)], drivers: [(Int, Int, Int)]) -> Schedule {
  schedule_of([[0, 30, 50], [30, 0, 20], [50, 20, 0]], rides, drivers)
}

// The roads differ by direction, a detour is often quicker, and pickups often tie.
pub fn random_schedule(seed: u64, ride_count: Size, driver_count: Size) -> Schedule {
  var rng = random.new(seed)
  travel = List.filled_by(4, _ => List.filled_by(4, _ => u32(rng.below(7) * 10)))
  rides = List.filled_by(ride_count, _ => (300 + rng.below(30) * 10, rng.below(4), rng.below(4)))
  drivers = List.filled_by(
    driver_count,
    _ => (rng.below(4), 200 + rng.below(15) * 10, 500 + rng.below(20) * 10),
  )
  schedule_of(travel, rides, drivers)
}
