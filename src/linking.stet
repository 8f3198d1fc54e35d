// Links rides into a run for each driver. It tries first to cover many rides, and then to drive
// empty for few minutes. It's a heuristic, and only proposes the runs.
import ./schedule { DriverId, PlaceId, RideId, Schedule }

// A driver who can be offered a run. It has to fit around the rides that they've accepted.
pub data Candidate { driver: DriverId, accepted: List<RideId> = [] }

// The rides are in pickup order, and leave out those that the driver had already accepted.
pub data Run { driver: DriverId, rides: List<RideId> }

// What the search needs of a ride, in a form that's quick to compare. Times are in microseconds.
type Trip { ride: RideId, from: PlaceId, to: PlaceId, pickup: Int, dropoff: Int }

// A driver's whole morning, in pickup order. An accepted ride is in nobody's `may_take`, which is
// what keeps it from moving. `age` counts the passes of `shorten` that have begun since it changed.
type Route { driver: DriverId, trips: List<Trip>, may_take: SideTable<RideId, Bool>, age: Int = 0 }

// How a trip could join a route: as it is, or in the place of one trip that may be moved.
type Fit = room | instead_of(RideId) | no_way

pub fn link(
  schedule: Schedule,
  rides: [RideId],
  candidates: [Candidate],
  may_offer: fn(DriverId, RideId) -> Bool,
) -> List<Run> {
  var routes = candidates.map(candidate => {
    driver = candidate.driver
    var may_take = SideTable<RideId, Bool>.filled(schedule.rides, false)
    for ride in rides {
      may_take[ride] = schedule.is_in_hours(driver, ride) and may_offer(driver, ride)
    }

    Route { driver, trips: trips_in_order(schedule, candidate.accepted), may_take }
  })

  var left = List<Trip>()
  for trip in trips_in_order(schedule, rides) {
    at = cheapest_route(schedule, routes, trip, except: []) else {
      left.push(trip)
      continue
    }

    routes[at].insert(trip)
  }

  // This ends, since each pass but the last covers more rides, or as many with less empty driving.
  loop {
    placed_any = place_leftovers(schedule, edit routes, edit left)
    if shorten(schedule, edit routes) or placed_any { continue }
    if not swap_for_pairs(schedule, edit routes, edit left) { break }

    // A swap may leave room for more, and shortening routes that are still filling is wasted work.
    while place_leftovers(schedule, edit routes, edit left) {}
  }

  routes
    .map(route => Run {
      driver: route.driver,
      rides: route.trips.map(trip => trip.ride).filter(ride => route.may_take[ride]),
    })
    .filter(run => not run.rides.is_empty())
}

// The minutes with no passenger, from the driver's base to the last pickup.
pub fn empty_minutes(schedule: Schedule, driver: DriverId, rides: [RideId]) -> Int {
  var place = schedule.drivers[driver].base, total = 0
  for ride in rides {
    total += schedule.minutes(place, schedule.rides[ride].from)
    place = schedule.rides[ride].to
  }

  total
}

fn trips_in_order(schedule: Schedule, rides: [RideId]) -> List<Trip> {
  schedule.in_pickup_order(rides).map(ride => trip_of(schedule, ride))
}

fn trip_of(schedule: Schedule, id: RideId) -> Trip {
  ride = schedule.rides[id]
  (pickup, dropoff) = (ride.pickup.at.micros(), schedule.dropoff(ride).micros())
  Trip { ride: id, from: ride.from, to: ride.to, pickup, dropoff }
}

// The opposite of `Schedule.can_share_driver`, by which the board checks each run.
fn Trip.clashes_with(self, schedule: Schedule, other: Trip) -> Bool {
  (first, second) = if @pickup < other.pickup { (self, other) } else { (other, self) }
  gap = second.pickup - first.dropoff
  @pickup == other.pickup or gap < 0 or gap < 1m.micros() * schedule.minutes(first.to, second.from)
}

// Finds the route to which the trip adds the least empty driving.
fn cheapest_route(schedule: Schedule, routes: [Route], trip: Trip, except: [Size]) -> Size? {
  var best: (Size, Int)? = none
  for at, route in routes {
    if not route.has_room(schedule, trip) or except.has(at) { continue }
    added = route.added_minutes(schedule, trip)
    if best is some((_, least)) and least <= added { continue }
    best = (at, added)
  }

  (try best).0
}

// Returns whether it placed any.
fn place_leftovers(schedule: Schedule, edit routes: [Route], edit left: List<Trip>) -> Bool {
  // The searches share this, so that a pass tries to move each ride only once.
  var tried = SideTable<RideId, Bool>.filled(schedule.rides, false), still_left = List<Trip>()
  for trip in left {
    if not make_room(schedule, edit routes, trip, edit tried) { still_left.push(trip) }
  }

  placed_any = still_left.size < left.size
  left = still_left
  placed_any
}

// A leftover takes the place of `trips[1]` in `routes[0]`, which takes the place of `trips[2]` in
// `routes[1]`, and so on. The last trip still needs a route. No route is in a chain twice.
type Chain { trips: List<Trip>, routes: List<Size> }

// Places the trip by the shortest chain of moves that it finds, and returns whether it found one.
fn make_room(
  schedule: Schedule,
  edit routes: [Route],
  trip: Trip,
  edit tried: SideTable<RideId, Bool>,
) -> Bool {
  var chains = Deque<Chain>()
  chains.push_back(Chain { trips: [trip], routes: [] })
  while chains.pop_front() is some(chain) {
    last = chain.trips[chain.routes.size]
    var has_room = false, moves = List<(Size, RideId)>()
    for at, route in routes {
      match route.fit(schedule, last) {
        :room => has_room = true
        :instead_of(blocker) => if not tried[blocker] and not chain.routes.has(at) {
          moves.push((at, blocker))
        }
        :no_way => {}
      }
    }

    if has_room and cheapest_route(schedule, routes, last, except: chain.routes) is some(end) {
      for step, at in chain.routes {
        routes[at].remove(chain.trips[step + 1].ride)
        routes[at].insert(chain.trips[step])
      }

      routes[end].insert(last)
      return true
    }

    for (at, blocker) in moves {
      tried[blocker] = true
      trips = chain.trips + [trip_of(schedule, blocker)]
      chains.push_back(Chain { trips, routes: chain.routes + [at] })
    }
  }

  false
}

// Has each driver give up any trip whose place two leftovers can fill, and returns whether any did.
fn swap_for_pairs(schedule: Schedule, edit routes: [Route], edit left: List<Trip>) -> Bool {
  left_before = left.size
  for edit route in routes {
    while route.find_swap(schedule, left) is some((given_up, pair)) {
      route.remove(given_up)
      for trip in pair { route.insert(trip) }
      left.retain(trip => not pair.has(trip))
      left.push(trip_of(schedule, given_up))
    }
  }

  left.size < left_before
}

// One of the route's rides, and two leftovers that can take its place.
fn Route.find_swap(self, schedule: Schedule, left: [Trip]) -> (RideId, [Trip; 2])? {
  var kept_out_by = Map<RideId, List<Trip>>()
  for trip in left {
    :instead_of(blocker) = @fit(schedule, trip) else continue
    kept_out_by.get_or_insert(blocker, []).push(trip)
  }

  for blocker, kept_out in kept_out_by {
    if find_pair(schedule, kept_out) is some(pair) { return (blocker, pair) }
  }

  none
}

// Two of the trips that one driver can do. Trying every two would be too slow, and it's enough to
// try the first that arrives at each place with the last that leaves each place.
fn find_pair(schedule: Schedule, trips: [Trip]) -> [Trip; 2]? {
  var first_to = Map<PlaceId, Trip>(), last_from = Map<PlaceId, Trip>()
  for trip in trips {
    edit first = first_to.get_or_insert(trip.to, trip)
    if (trip.dropoff, trip.pickup) < (first.dropoff, first.pickup) { first = trip }
    edit last = last_from.get_or_insert(trip.from, trip)
    if trip.pickup > last.pickup { last = trip }
  }

  latest_first = last_from.values().sorted_by(trip => -trip.pickup)
  for _, first in first_to {
    for last in latest_first {
      if last.pickup < first.dropoff { break }
      if not first.clashes_with(schedule, last) { return [first, last] }
    }
  }

  none
}

// Lets every two drivers trade rides where that saves empty driving, and returns whether any did.
fn shorten(schedule: Schedule, edit routes: [Route]) -> Bool {
  var traded_any = false
  for edit route in routes { route.age += 1 }
  for first in 0..routes.size {
    if not routes[first].trips.any(trip => routes[first].may_take[trip.ride]) { continue }
    for second in 0..routes.size {
      // Two routes that went through the last pass unchanged still have nothing to trade.
      if first == second or (routes[first].age > 1 and routes[second].age > 1) { continue }
      routes.edit_two(first, second, (a, b) => {
        if trade_tails(schedule, edit a, edit b) or hand_over(schedule, edit a, edit b) {
          a.age = 0
          b.age = 0
          traded_any = true
        }
      })
    }
  }

  traded_any
}

// Cuts both routes just before one of `a`'s pickups, and joins each start to the other's end.
fn trade_tails(schedule: Schedule, edit a: Route, edit b: Route) -> Bool {
  for i in 0..a.trips.size {
    j = b.position_for(a.trips[i])
    if j > 0 and b.trips[j - 1].clashes_with(schedule, a.trips[i]) { continue }
    (a_place, b_place) = (a.place_before(schedule, i), b.place_before(schedule, j))
    kept = a.minutes_to(schedule, a_place, i) + b.minutes_to(schedule, b_place, j)
    traded = b.minutes_to(schedule, a_place, j) + a.minutes_to(schedule, b_place, i)
    if traded < kept
        and a.can_end_with(schedule, i, b.trips[j..])
        and b.can_end_with(schedule, j, a.trips[i..]) {
      a_tail = a.trips.split_off(i)
      a.trips.append(b.trips.split_off(j))
      b.trips.append(a_tail)
      return true
    }
  }

  false
}

// Moves one trip from `a` to `b`.
fn hand_over(schedule: Schedule, edit a: Route, edit b: Route) -> Bool {
  for at in 0..a.trips.size {
    trip = a.trips[at]
    if b.has_room(schedule, trip)
        and b.added_minutes(schedule, trip) < a.detour(schedule, trip, at, at + 1) {
      b.insert(a.trips.remove(at))
      return true
    }
  }

  false
}

fn Route.can_end_with(self, schedule: Schedule, cut: Size, tail: [Trip]) -> Bool {
  tail.all(trip => {
    not @trips[..cut].any(other => trip.clashes_with(schedule, other)) and @may_take[trip.ride]
  })
}

fn Route.fit(self, schedule: Schedule, trip: Trip) -> Fit {
  if @count_overlaps(trip) > 1 or not @may_take[trip.ride] { return :no_way }
  at = @trips.find_where(other => trip.clashes_with(schedule, other)) else return :room
  is_alone = not @trips[at + 1..].any(other => trip.clashes_with(schedule, other))
  if is_alone and @may_take[@trips[at].ride] { :instead_of(@trips[at].ride) } else { :no_way }
}

fn Route.has_room(self, schedule: Schedule, trip: Trip) -> Bool {
  @count_overlaps(trip) == 0
    and @may_take[trip.ride]
    and not @trips.any(other => trip.clashes_with(schedule, other))
}

// Most clashes are plain overlaps, which are much quicker to find.
fn Route.count_overlaps(self, trip: Trip) -> Int {
  @trips.count(other => max(trip.pickup, other.pickup) < min(trip.dropoff, other.dropoff))
}

fn Route.added_minutes(self, schedule: Schedule, trip: Trip) -> Int {
  at = @position_for(trip)
  @detour(schedule, trip, at, at)
}

// The empty driving that `trip` adds between the trips before `cut` and those from `resume` on.
fn Route.detour(self, schedule: Schedule, trip: Trip, cut: Size, resume: Size) -> Int {
  place = @place_before(schedule, cut)
  schedule.minutes(place, trip.from)
    + @minutes_to(schedule, trip.to, resume)
    - @minutes_to(schedule, place, resume)
}

fn Route.insert(edit self, trip: Trip) {
  @trips.insert(@position_for(trip), trip)
  @age = 0
}

fn Route.remove(edit self, ride: RideId) {
  @trips.retain(trip => trip.ride != ride)
  @age = 0
}

fn Route.position_for(self, trip: Trip) -> Size {
  @trips.count(other => other.pickup < trip.pickup)
}

// Where the driver is before they set out for the trip at this position.
fn Route.place_before(self, schedule: Schedule, at: Size) -> PlaceId {
  if at == 0 { schedule.drivers[@driver].base } else { @trips[at - 1].to }
}

// The drive from `place` to the pickup at this position, or 0 if the route ends there.
fn Route.minutes_to(self, schedule: Schedule, place: PlaceId, at: Size) -> Int {
  if at == @trips.size { 0 } else { schedule.minutes(place, @trips[at].from) }
}
