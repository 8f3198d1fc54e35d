import ./samples { minute, valley }

fn sent(message: Message) -> Text {
  day = valley([(340, 0, 1), (300, 1, 0), (400, 1, 0)], [(1, 0, 600), (2, 0, 600)])
  json.encode(envelope(day, Stamp { at: minute(100), utc_offset: 3600 }, message))
}

test "an offer has its rides and its expiry, and doesn't name the passengers" {
  offer = Offer {
    number: 7,
    driver: DriverId(1),
    rides: [RideId(1), RideId(0)],
    expires: minute(10),
  }

  expect sent(:offer(offer))
    == `{"kind":"offer","to":"d1","driver":"D1","offer":7,`
      + `"expires":"1970-01-01T00:10:00.000Z","rides":["R1","R0"],`
      + `"text":"Offer 7: take all, some or none by 1970-01-01 01:10.\n`
      + `R1 at 1970-01-01 05:00, P1 to P0\nR0 at 1970-01-01 05:40, P0 to P1\n`
      + `A ride is yours once we confirm it."}`
}

test "a receipt says what was missed, and lists the driver's morning in order" {
  receipt = Receipt {
    driver: DriverId(1),
    offer: 7,
    rides: [RideId(0), RideId(1)],
    missed: [RideId(2)],
  }

  expect sent(:receipt(receipt))
    == `{"kind":"receipt","to":"d1","driver":"D1","offer":7,`
      + `"rides":["R1","R0"],"missed":["R2"],"waiting":[],`
      + `"text":"We have your answer to offer 7.\nIt came too late for R2.\nThese rides are yours:\n`
      + `R1 at 1970-01-01 05:00, P1 to P0, for Passenger 1 (p1)\n`
      + `R0 at 1970-01-01 05:40, P0 to P1, for Passenger 0 (p0)"}`
  expect sent(:receipt(Receipt { ..receipt, rides: [], missed: [] }))
    .ends_with(`"We have your answer to offer 7.\nYou have no rides."}`)
}

test "a receipt says that a ride that's waited for isn't the driver's yet" {
  receipt = Receipt { driver: DriverId(1), offer: 7, rides: [], missed: [], waiting: [RideId(2)] }
  expect sent(:receipt(receipt))
    == `{"kind":"receipt","to":"d1","driver":"D1","offer":7,"rides":[],"missed":[],"waiting":["R2"],`
      + `"text":"We have your answer to offer 7.\nNot yours yet: R2.\n`
      + `Another driver has been asked, and we'll tell you the outcome.\nYou have no rides."}`
}

test "a receipt doesn't speak of another driver if the driver's own offer is in the way" {
  waiting: List<RideId> = [RideId(2)]
  receipt = Receipt {
    driver: DriverId(1),
    offer: 7,
    rides: [],
    missed: [],
    waiting,
    clashing: waiting,
  }

  expect sent(:receipt(receipt))
    == `{"kind":"receipt","to":"d1","driver":"D1","offer":7,"rides":[],"missed":[],"waiting":["R2"],`
      + `"text":"We have your answer to offer 7.\nNot yours yet: R2.\n`
      + `That clashes with your open offer, and we'll tell you the outcome.\nYou have no rides."}`
}

test "a receipt says that an answer wasn't counted, and names the offer's rides" {
  offered: List<RideId> = [RideId(1), RideId(0)]
  receipt = Receipt { driver: DriverId(1), offer: 7, rides: [], missed: [], could_accept: offered }
  expect sent(:receipt(receipt))
    == `{"kind":"receipt","to":"d1","driver":"D1","offer":7,"rides":[],"missed":[],"waiting":[],`
      + `"text":"Your answer to offer 7 wasn't counted, since it names a ride that isn't in it.\n`
      + `That offer has R1, R0.\nYou have no rides."}`
}

test "a notice goes to the ride's passenger" {
  expect sent(:confirmation(RideId(2), DriverId(1)))
    == `{"kind":"confirmation","to":"p2","driver":"D1","rides":["R2"],`
      + `"text":"D1 (d1) will drive you on ride R2 at 1970-01-01 06:40, P1 to P0."}`
  expect sent(:warning(RideId(2)))
    == `{"kind":"warning","to":"p2","rides":["R2"],`
      + `"text":"We're sorry: we have no driver for your ride R2 at 1970-01-01 06:40, P1 to P0. `
      + `Please arrange another way to travel."}`
}

test "a receipt doesn't call a driver late for a ride that's gone" {
  missed: List<RideId> = [RideId(0), RideId(2)]
  receipt = Receipt { driver: DriverId(1), offer: 7, rides: [], missed, gone: [RideId(2)] }
  expect sent(:receipt(receipt))
    == `{"kind":"receipt","to":"d1","driver":"D1","offer":7,"rides":[],"missed":["R0","R2"],`
      + `"waiting":[],"text":"We have your answer to offer 7.\nIt came too late for R0.\n`
      + `No longer available: R2.\nYou have no rides."}`
}

test "an update says what changed, and lists the driver's morning in order" {
  update = Update {
    driver: DriverId(1),
    news: [:cancelled(RideId(2))],
    rides: [RideId(0), RideId(1)],
  }

  expect sent(:update(update))
    == `{"kind":"update","to":"d1","driver":"D1","rides":["R1","R0"],`
      + `"text":"Ride R2 at 1970-01-01 06:40, P1 to P0 has been cancelled.\nThese rides are yours:\n`
      + `R1 at 1970-01-01 05:00, P1 to P0, for Passenger 1 (p1)\n`
      + `R0 at 1970-01-01 05:40, P0 to P1, for Passenger 0 (p0)"}`
}

test "an update gives a moved ride's new time" {
  expect sent(:update(Update {
    driver: DriverId(1),
    news: [:moved(RideId(0))],
    rides: [RideId(0)],
  }))
    == `{"kind":"update","to":"d1","driver":"D1","rides":["R0"],`
      + `"text":"Ride R0 has been moved to 1970-01-01 05:40.\nThese rides are yours:\n`
      + `R0 at 1970-01-01 05:40, P0 to P1, for Passenger 0 (p0)"}`
}

test "a cancellation goes to the ride's passenger" {
  expect sent(:cancellation(RideId(2)))
    == `{"kind":"cancellation","to":"p2","rides":["R2"],`
      + `"text":"Your ride R2 at 1970-01-01 06:40, P1 to P0 has been cancelled."}`
}
