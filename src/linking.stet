// Links rides into a run for each driver. It tries first to cover many rides, and then to drive
// empty for few minutes. It's a heuristic, and only proposes the runs.
import ./schedule { DriverId, PlaceId, RideId, Schedule }

// A driver who can be offered a run. It has to fit around the rides that they've accepted.
pub data Candidate { driver: DriverId, accepted: List<RideId> = [] }

// The rides are in pickup order, and leave out those that the driver had already accepted.
pub data Run { driver: DriverId, rides: List<RideId> }

// A driver's whole morning, in pickup order. An accepted ride is in nobody's `may_take`, which is
// what keeps it from moving.
type Route { driver: DriverId, rides: List<RideId>, may_take: SideTable<RideId, Bool> }

pub fn link(
  schedule: Schedule,
  rides: [RideId],
  candidates: [Candidate],
  may_offer: fn(DriverId, RideId) -> Bool,
) -> List<Run> {
  var routes = candidates.map(candidate => {
    driver = candidate.driver
    var may_take = SideTable<RideId, Bool>.filled(schedule.rides, false)
    for ride in rides {
      may_take[ride] = schedule.is_in_hours(driver, ride) and may_offer(driver, ride)
    }

    Route { driver, rides: schedule.in_pickup_order(candidate.accepted), may_take }
  })

  for ride in schedule.in_pickup_order(rides) {
    if cheapest_route(schedule, routes, ride) is some(at) { routes[at].insert(schedule, ride) }
  }

  routes
    .map(route => Run {
      driver: route.driver,
      rides: route.rides.filter(ride => route.may_take[ride]),
    })
    .filter(run => not run.rides.is_empty())
}

// The minutes with no passenger, from the driver's base to the last pickup.
pub fn empty_minutes(schedule: Schedule, driver: DriverId, rides: [RideId]) -> Int {
  var place = schedule.drivers[driver].base, total = 0
  for ride in rides {
    total += schedule.minutes(place, schedule.rides[ride].from)
    place = schedule.rides[ride].to
  }

  total
}

// Finds the route to which the ride adds the least empty driving.
fn cheapest_route(schedule: Schedule, routes: [Route], ride: RideId) -> Size? {
  var best: (Size, Int)? = none
  for at, route in routes {
    if not route.has_room(schedule, ride) { continue }
    added = route.added_minutes(schedule, ride)
    if best is some((_, least)) and least <= added { continue }
    best = (at, added)
  }

  (try best).0
}

fn Route.has_room(self, schedule: Schedule, ride: RideId) -> Bool {
  @may_take[ride] and @rides.all(other => schedule.can_share_driver(ride, other))
}

fn Route.added_minutes(self, schedule: Schedule, ride: RideId) -> Int {
  at = @position_for(schedule, ride)
  place = @place_before(schedule, at)
  schedule.minutes(place, schedule.rides[ride].from)
    + @minutes_to(schedule, schedule.rides[ride].to, at)
    - @minutes_to(schedule, place, at)
}

fn Route.insert(edit self, schedule: Schedule, ride: RideId) {
  @rides.insert(@position_for(schedule, ride), ride)
}

fn Route.position_for(self, schedule: Schedule, ride: RideId) -> Size {
  @rides.partition_point(other => schedule.rides[other].pickup.at < schedule.rides[ride].pickup.at)
}

// Where the driver is before they set out for the ride at this position.
fn Route.place_before(self, schedule: Schedule, at: Size) -> PlaceId {
  if at == 0 { schedule.drivers[@driver].base } else { schedule.rides[@rides[at - 1]].to }
}

// The drive from `place` to the pickup at this position, or 0 if the route ends there.
fn Route.minutes_to(self, schedule: Schedule, place: PlaceId, at: Size) -> Int {
  if at == @rides.size { 0 } else { schedule.minutes(place, schedule.rides[@rides[at]].from) }
}
