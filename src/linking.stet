// Links rides into a run for each driver. It tries first to cover many rides, and then to drive
// empty for few minutes. It's a heuristic, and only proposes the runs.
import ./schedule { DriverId, PlaceId, RideId, Schedule }

// A driver who can be offered a run. It has to fit around the rides that they've accepted.
pub data Candidate { driver: DriverId, accepted: List<RideId> = [] }

// The rides are in pickup order, and leave out those that the driver had already accepted.
pub data Run { driver: DriverId, rides: List<RideId> }

// A driver's whole morning, in pickup order. An accepted ride is in nobody's `may_take`, which is
// what keeps it from moving. `age` counts the passes of `shorten` that have begun since it changed.
type Route {
  driver: DriverId,
  rides: List<RideId>,
  may_take: SideTable<RideId, Bool>,
  age: Int = 0,
}

// How a ride could join a route: as it is, or in the place of one ride that may be moved.
type Fit = room | instead_of(RideId) | no_way

pub fn link(
  schedule: Schedule,
  rides: [RideId],
  candidates: [Candidate],
  may_offer: fn(DriverId, RideId) -> Bool,
) -> List<Run> {
  var routes = candidates.map(candidate => {
    driver = candidate.driver
    var may_take = SideTable<RideId, Bool>.filled(schedule.rides, false)
    for ride in rides {
      may_take[ride] = schedule.is_in_hours(driver, ride) and may_offer(driver, ride)
    }

    Route { driver, rides: schedule.in_pickup_order(candidate.accepted), may_take }
  })

  var left = List<RideId>()
  for ride in schedule.in_pickup_order(rides) {
    at = cheapest_route(schedule, routes, ride, except: []) else {
      left.push(ride)
      continue
    }

    routes[at].insert(schedule, ride)
  }

  // This ends, since each pass but the last covers more rides, or as many with less empty driving.
  loop {
    placed_any = place_leftovers(schedule, edit routes, edit left)
    if not shorten(schedule, edit routes) and not placed_any { break }
  }

  routes
    .map(route => Run {
      driver: route.driver,
      rides: route.rides.filter(ride => route.may_take[ride]),
    })
    .filter(run => not run.rides.is_empty())
}

// The minutes with no passenger, from the driver's base to the last pickup.
pub fn empty_minutes(schedule: Schedule, driver: DriverId, rides: [RideId]) -> Int {
  var place = schedule.drivers[driver].base, total = 0
  for ride in rides {
    total += schedule.minutes(place, schedule.rides[ride].from)
    place = schedule.rides[ride].to
  }

  total
}

// Finds the route to which the ride adds the least empty driving.
fn cheapest_route(schedule: Schedule, routes: [Route], ride: RideId, except: [Size]) -> Size? {
  var best: (Size, Int)? = none
  for at, route in routes {
    if not route.has_room(schedule, ride) or except.has(at) { continue }
    added = route.added_minutes(schedule, ride)
    if best is some((_, least)) and least <= added { continue }
    best = (at, added)
  }

  (try best).0
}

// Returns whether it placed any.
fn place_leftovers(schedule: Schedule, edit routes: [Route], edit left: List<RideId>) -> Bool {
  // The searches share this, so that a pass tries to move each ride only once.
  var tried = SideTable<RideId, Bool>.filled(schedule.rides, false), still_left = List<RideId>()
  for ride in left {
    if not make_room(schedule, edit routes, ride, edit tried) { still_left.push(ride) }
  }

  placed_any = still_left.size < left.size
  left = still_left
  placed_any
}

// A leftover takes the place of `rides[1]` in `routes[0]`, which takes the place of `rides[2]` in
// `routes[1]`, and so on. The last ride still needs a route. No route is in a chain twice.
type Chain { rides: List<RideId>, routes: List<Size> }

// Places the ride by the shortest chain of moves that it finds, and returns whether it found one.
fn make_room(
  schedule: Schedule,
  edit routes: [Route],
  ride: RideId,
  edit tried: SideTable<RideId, Bool>,
) -> Bool {
  var chains = Deque<Chain>()
  chains.push_back(Chain { rides: [ride], routes: [] })
  while chains.pop_front() is some(chain) {
    last = chain.rides[chain.routes.size]
    var has_room = false, moves = List<(Size, RideId)>()
    for at, route in routes {
      match route.fit(schedule, last) {
        :room => has_room = true
        :instead_of(blocker) => if not tried[blocker] and not chain.routes.has(at) {
          moves.push((at, blocker))
        }
        :no_way => {}
      }
    }

    if has_room and cheapest_route(schedule, routes, last, except: chain.routes) is some(end) {
      for step, at in chain.routes {
        routes[at].rides.retain(other => other != chain.rides[step + 1])
        routes[at].insert(schedule, chain.rides[step])
      }

      routes[end].insert(schedule, last)
      return true
    }

    for (at, blocker) in moves {
      tried[blocker] = true
      chains.push_back(Chain { rides: chain.rides + [blocker], routes: chain.routes + [at] })
    }
  }

  false
}

// Lets every two drivers trade rides where that saves empty driving, and returns whether any did.
fn shorten(schedule: Schedule, edit routes: [Route]) -> Bool {
  var traded_any = false
  for edit route in routes { route.age += 1 }
  for first in 0..routes.size {
    if not routes[first].rides.any(ride => routes[first].may_take[ride]) { continue }
    for second in 0..routes.size {
      // Two routes that went through the last pass unchanged still have nothing to trade.
      if first == second or (routes[first].age > 1 and routes[second].age > 1) { continue }
      routes.edit_two(first, second, (a, b) => {
        if trade_tails(schedule, edit a, edit b) or hand_over(schedule, edit a, edit b) {
          a.age = 0
          b.age = 0
          traded_any = true
        }
      })
    }
  }

  traded_any
}

// Cuts both routes just before one of `a`'s pickups, and joins each start to the other's end.
fn trade_tails(schedule: Schedule, edit a: Route, edit b: Route) -> Bool {
  for i in 0..a.rides.size {
    if not b.may_take[a.rides[i]] { continue }
    j = b.position_for(schedule, a.rides[i])
    (a_place, b_place) = (a.place_before(schedule, i), b.place_before(schedule, j))
    kept = a.minutes_to(schedule, a_place, i) + b.minutes_to(schedule, b_place, j)
    traded = b.minutes_to(schedule, a_place, j) + a.minutes_to(schedule, b_place, i)
    if traded < kept
        and a.can_end_with(schedule, i, b.rides[j..])
        and b.can_end_with(schedule, j, a.rides[i..]) {
      a_tail = a.rides.split_off(i)
      a.rides.append(b.rides.split_off(j))
      b.rides.append(a_tail)
      return true
    }
  }

  false
}

// Moves one ride from `a` to `b`.
fn hand_over(schedule: Schedule, edit a: Route, edit b: Route) -> Bool {
  for at in 0..a.rides.size {
    ride = a.rides[at]
    if b.has_room(schedule, ride)
        and b.added_minutes(schedule, ride) < a.detour(schedule, ride, at, at + 1) {
      b.insert(schedule, a.rides.remove(at))
      return true
    }
  }

  false
}

fn Route.can_end_with(self, schedule: Schedule, cut: Size, tail: [RideId]) -> Bool {
  tail.all(
    ride => @may_take[ride] and @rides[..cut].all(other => schedule.can_share_driver(ride, other))
  )
}

fn Route.fit(self, schedule: Schedule, ride: RideId) -> Fit {
  if not @may_take[ride] { return :no_way }
  at = @rides.find_where(other => not schedule.can_share_driver(ride, other)) else return :room
  is_alone = @rides[at + 1..].all(other => schedule.can_share_driver(ride, other))
  if is_alone and @may_take[@rides[at]] { :instead_of(@rides[at]) } else { :no_way }
}

fn Route.has_room(self, schedule: Schedule, ride: RideId) -> Bool {
  @may_take[ride] and @rides.all(other => schedule.can_share_driver(ride, other))
}

fn Route.added_minutes(self, schedule: Schedule, ride: RideId) -> Int {
  at = @position_for(schedule, ride)
  @detour(schedule, ride, at, at)
}

// The empty driving that `ride` adds between the rides before `cut` and those from `resume` on.
fn Route.detour(self, schedule: Schedule, ride: RideId, cut: Size, resume: Size) -> Int {
  place = @place_before(schedule, cut)
  schedule.minutes(place, schedule.rides[ride].from)
    + @minutes_to(schedule, schedule.rides[ride].to, resume)
    - @minutes_to(schedule, place, resume)
}

fn Route.insert(edit self, schedule: Schedule, ride: RideId) {
  @rides.insert(@position_for(schedule, ride), ride)
  @age = 0
}

fn Route.position_for(self, schedule: Schedule, ride: RideId) -> Size {
  @rides.partition_point(other => schedule.rides[other].pickup.at < schedule.rides[ride].pickup.at)
}

// Where the driver is before they set out for the ride at this position.
fn Route.place_before(self, schedule: Schedule, at: Size) -> PlaceId {
  if at == 0 { schedule.drivers[@driver].base } else { schedule.rides[@rides[at - 1]].to }
}

// The drive from `place` to the pickup at this position, or 0 if the route ends there.
fn Route.minutes_to(self, schedule: Schedule, place: PlaceId, at: Size) -> Int {
  if at == @rides.size { 0 } else { schedule.minutes(place, schedule.rides[@rides[at]].from) }
}
