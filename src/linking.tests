import random
import ./samples { random_schedule, schedule_of, valley }

fn link_all(day: Schedule) -> List<Run> {
  link(day, day.ride_ids(), day.driver_ids().map(driver => Candidate { driver }), (_, _) => true)
}

fn numbers(runs: [Run]) -> List<(Int, List<Int>)> {
  runs.map(run => (Int(run.driver), run.rides.map(ride => Int(ride))))
}

test "a ride to the airport is linked to one that leaves it" {
  day = valley([(340, 0, 1), (300, 1, 0), (400, 1, 0)], [(2, 0, 600), (1, 0, 600)])
  expect numbers(link_all(day)) == [(1, [1, 0, 2])]
  expect empty_minutes(day, DriverId(0), [RideId(1), RideId(2)]) == 20 + 30
}

test "a leftover joins the rides that a driver has accepted" {
  day = valley([(300, 1, 0), (340, 0, 1), (400, 1, 0)], [(2, 0, 600), (1, 0, 600)])
  candidates = [
    Candidate { driver: DriverId(0) },
    Candidate { driver: DriverId(1), accepted: [RideId(2), RideId(0)] },
  ]
  expect numbers(link(day, [RideId(1)], candidates, (_, _) => true)) == [(1, [1])]
}

test "a run isn't linked if its ends would be too far apart without its middle" {
  // From 1 to 0 is 20 minutes by way of 2, and 90 by the direct road.
  roads: [List<u32>] = [[0, 10, 10], [90, 0, 10], [10, 10, 0]]
  day = schedule_of(roads, [(300, 0, 1), (310, 1, 2), (330, 0, 2)], [(0, 0, 600)])
  expect link_all(day)[0].rides.size == 2
}

test "runs can be driven, share no ride, and leave out none that would fit" (seed: u64) {
  day = random_schedule(seed, 14, 4)
  may_offer = List.filled_by(14 * 4, at => (seed >> at) & 7 != 7)

  // The first ride of each run of a first plan stands for one that was accepted.
  first_plan = link_all(day)
  candidates = day.driver_ids().map(driver => Candidate {
    driver,
    accepted: first_plan.filter(run => run.driver == driver).map(run => run.rides[0]),
  })

  free = day.ride_ids().filter(ride => not candidates.any(each => each.accepted.has(ride)))
  runs = link(day, free, candidates, (driver, ride) => may_offer[Int(driver) * 14 + Int(ride)])

  linked = runs.flat_map(run => run.rides)
  expect Set.of(linked).size == linked.size and linked.all(ride => free.has(ride))
  for candidate in candidates {
    driver = candidate.driver
    offered = runs.filter(run => run.driver == driver).flat_map(run => run.rides)
    expect offered == day.in_pickup_order(offered)
    for ride in free {
      fits = may_offer[Int(driver) * 14 + Int(ride)]
        and day.is_in_hours(driver, ride)
        and (offered + candidate.accepted).all(
          other => other == ride or day.can_share_driver(ride, other)
        )
      if offered.has(ride) { expect fits }
      if not linked.has(ride) { expect not fits }
    }
  }
}

// There are too few drivers, and place 0 is hours from the others. Pickups often tie.
fn crowded_schedule(edit rng: random.Rng) -> Schedule {
  travel = List.filled_by(5, from => List.filled_by(5, to => {
    u32(rng.below(5) * 10 + if (from == 0) != (to == 0) { 100 } else { 0 })
  }))

  rides =
    List.filled_by(3 + rng.below(28), _ => (300 + rng.below(30) * 10, rng.below(5), rng.below(5)))
  drivers = List.filled_by(1 + rng.below(4), _ => (rng.below(5), 200, 500 + rng.below(20) * 10))
  schedule_of(travel, rides, drivers)
}

fn can_drive(day: Schedule, driver: DriverId, rides: [RideId]) -> Bool {
  rides.all(
    a => day.is_in_hours(driver, a) and rides.all(b => a == b or day.can_share_driver(a, b))
  )
}

test "no run has a ride whose place two leftovers could fill" (seed: u64) {
  var rng = random.new(seed +% u64(each(0..10)))
  day = crowded_schedule(edit rng)
  may_offer = day.drivers.map(_ => day.rides.map(_ => rng.below(6) > 0))
  candidates = day.driver_ids().map(driver => Candidate {
    driver,
    accepted: day.ride_ids().filter(ride => {
      Int(ride) == Int(driver) and day.is_in_hours(driver, ride) and rng.below(2) == 0
    }),
  })

  free = day.ride_ids().filter(ride => not candidates.any(each => each.accepted.has(ride)))
  runs = link(day, free, candidates, (driver, ride) => may_offer[Int(driver)][Int(ride)])
  left = free.filter(ride => not runs.any(run => run.rides.has(ride)))
  expect runs.sum(run => run.rides.size) == free.size - left.size
  for run in runs {
    morning = run.rides + candidates[Int(run.driver)].accepted
    expect can_drive(day, run.driver, morning)
    expect run.rides.all(ride => may_offer[Int(run.driver)][Int(ride)])

    choices = left.filter(ride => may_offer[Int(run.driver)][Int(ride)])
    for ride in run.rides {
      rest = morning.filter(other => other != ride)
      expect not choices.any(
        a => choices.any(b => a != b and can_drive(day, run.driver, rest + [a, b]))
      )
    }
  }
}

test "rides move along to make room for one that only one driver can take" {
  // Each driver stops work sooner than the one before, and is further away.
  day = valley([(300, 1, 0), (310, 1, 0), (320, 1, 0)], [(1, 0, 350), (2, 0, 340), (0, 0, 330)])
  expect numbers(link_all(day)) == [(0, [2]), (1, [1]), (2, [0])]
}

test "two drivers trade runs when the first choice left a long empty drive" {
  // Both are 20 minutes or less from the first pickup, but only one is near the second.
  roads: [List<u32>] = [[0, 30, 30, 30], [30, 0, 10, 20], [30, 10, 0, 60], [30, 20, 60, 0]]
  day = schedule_of(roads, [(300, 1, 0), (305, 2, 0)], [(2, 0, 600), (3, 0, 600)])
  expect numbers(link_all(day)) == [(0, [1]), (1, [0])]
}

// Tries every way to give out the rides, and returns the least (rides left over, empty minutes).
fn best_score(day: Schedule, rides: [RideId], edit runs: [List<RideId>]) -> (Int, Int) {
  ride = rides.first() else {
    empty = day.driver_ids().sum(driver => empty_minutes(day, driver, runs[Int(driver)]))
    return (day.rides.size - runs.sum(run => run.size), empty)
  }

  var best = best_score(day, rides[1..], edit runs)
  for driver in day.driver_ids() {
    at = Int(driver)
    if day.is_in_hours(driver, ride) and runs[at].all(other => day.can_share_driver(ride, other)) {
      runs[at].push(ride)
      score = best_score(day, rides[1..], edit runs)
      if score < best { best = score }
      _ = runs[at].pop()
    }
  }

  best
}

test "on small mornings the runs are close to the best there are" {
  var covered = 0, best_covered = 0, empty = 0, best_empty = 0
  for seed in 0..200 {
    day = random_schedule(u64(seed), 8, 3)
    var nothing = List.filled(3, List<RideId>())
    (least_left, least_empty) = best_score(day, day.in_pickup_order(day.ride_ids()), edit nothing)
    runs = link_all(day)
    count = runs.sum(run => run.rides.size)
    covered += count
    best_covered += 8 - least_left
    if count == 8 - least_left {
      empty += runs.sum(run => empty_minutes(day, run.driver, run.rides))
      best_empty += least_empty
    }
  }

  expect best_covered * 98 <= covered * 100 and covered <= best_covered
  expect best_empty <= empty and empty * 100 <= best_empty * 115
}
