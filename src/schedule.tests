import ./samples { schedule_of, valley }

test "a driver needs the whole trip and the empty drive between two pickups" {
  day = valley([(300, 1, 0), (360, 1, 0), (359, 1, 0)], [])
  expect day.can_share_driver(RideId(0), RideId(1)) and day.can_share_driver(RideId(1), RideId(0))
  expect not day.can_share_driver(RideId(0), RideId(2))
}

test "two pickups at one time never share a driver, even if the trips take no time" {
  expect not valley([(300, 1, 1), (300, 1, 1)], []).can_share_driver(RideId(0), RideId(1))
}

test "the empty drive takes the time of its own direction" {
  day = schedule_of([[0, 10], [40, 0]], [(300, 0, 1), (349, 0, 1), (350, 0, 1)], [])
  expect not day.can_share_driver(RideId(0), RideId(1))
  expect day.can_share_driver(RideId(0), RideId(2))
}

test "a driver's hours cover the drive from their base and the drop-off" {
  day = valley([(300, 1, 0)], [(2, 280, 330), (2, 281, 330), (2, 280, 329)])
  expect day.driver_ids().map(driver => day.is_in_hours(driver, RideId(0))) == [true, false, false]
}
