// Turns a message into what the gateway is sent: words for a person, and fields for an app.
import json { Json }
import ./outbox { Message, News, Receipt, Update }
import ./offers { Offer }
import ./schedule { DriverId, RideId, Schedule }
import ./stamp { Stamp }

pub type Kind = offer | receipt | confirmation | warning | update | cancellation

pub data Envelope {
  kind: Kind,
  to: Text,
  driver: Text? = none,
  offer: Int? = none,
  expires: Moment? = none,
  rides: List<Text>,
  missed: List<Text>? = none,
  waiting: List<Text>? = none,
  text: Text,
}

pub Envelope is Json

// An offer's expiry is shown by the same clock as the cutoff.
pub fn envelope(schedule: Schedule, cutoff: Stamp, message: Message) -> Envelope {
  match message {
    :offer(offer) => offer_envelope(schedule, offer, Stamp { ..cutoff, at: offer.expires })
    :receipt(receipt) => receipt_envelope(schedule, receipt)
    :confirmation(ride, driver) => confirmation_envelope(schedule, ride, driver)
    :warning(ride) => Envelope {
      kind: :warning,
      to: schedule.rides[ride].phone,
      rides: names(schedule, [ride]),
      text: "We're sorry: we have no driver for your ride {schedule.describe(ride)}. Please arrange another way to travel.",
    }
    :update(update) => update_envelope(schedule, update)
    :cancellation(ride) => Envelope {
      kind: :cancellation,
      to: schedule.rides[ride].phone,
      rides: names(schedule, [ride]),
      text: "Your ride {schedule.describe(ride)} has been cancelled.",
    }
  }
}

fn offer_envelope(schedule: Schedule, offer: Offer, expires: Stamp) -> Envelope {
  var lines: List<Text> = ["Offer {offer.number}: take all, some or none by {expires.local()}."]
  lines.append(offer.rides.map(ride => schedule.describe(ride)))
  lines.push("A ride is yours once we confirm it.")
  Envelope {
    kind: :offer,
    to: schedule.drivers[offer.driver].phone,
    driver: schedule.drivers[offer.driver].name,
    offer: offer.number,
    expires: offer.expires,
    rides: names(schedule, offer.rides),
    text: lines.join("\n"),
  }
}

fn receipt_envelope(schedule: Schedule, receipt: Receipt) -> Envelope {
  rides = schedule.in_pickup_order(receipt.rides)
  late = names(schedule, receipt.missed.filter(ride => not receipt.gone.has(ride)))
  gone = names(schedule, receipt.gone)
  offered = names(schedule, receipt.waiting.filter(ride => not receipt.clashing.has(ride)))
  clashing = names(schedule, receipt.clashing)
  var lines: List<Text> = [receipt_opening(schedule, receipt)]
  if not late.is_empty() { lines.push("It came too late for {late.join(", ")}.") }
  if not gone.is_empty() { lines.push("No longer available: {gone.join(", ")}.") }
  if not offered.is_empty() {
    lines.push("Not yours yet: {offered.join(", ")}.")
    lines.push("Another driver has been asked, and we'll tell you the outcome.")
  }

  if not clashing.is_empty() {
    lines.push("Not yours yet: {clashing.join(", ")}.")
    lines.push("That clashes with your open offer, and we'll tell you the outcome.")
  }

  lines.append(morning_lines(schedule, rides))
  Envelope {
    kind: :receipt,
    to: schedule.drivers[receipt.driver].phone,
    driver: schedule.drivers[receipt.driver].name,
    offer: receipt.offer,
    rides: names(schedule, rides),
    missed: names(schedule, receipt.missed),
    waiting: names(schedule, receipt.waiting),
    text: lines.join("\n"),
  }
}

fn receipt_opening(schedule: Schedule, receipt: Receipt) -> Text {
  offered = receipt.could_accept else return "We have your answer to offer {receipt.offer}."
  "Your answer to offer {receipt.offer} wasn't counted, since it names a ride that isn't in it.\n"
    + "That offer has {names(schedule, offered).join(", ")}."
}

fn update_envelope(schedule: Schedule, update: Update) -> Envelope {
  rides = schedule.in_pickup_order(update.rides)
  lines = update.news.map(news => news_line(schedule, news)) + morning_lines(schedule, rides)
  Envelope {
    kind: :update,
    to: schedule.drivers[update.driver].phone,
    driver: schedule.drivers[update.driver].name,
    rides: names(schedule, rides),
    text: lines.join("\n"),
  }
}

fn news_line(schedule: Schedule, news: News) -> Text {
  match news {
    :cancelled(ride) => "Ride {schedule.describe(ride)} has been cancelled."
    :released(ride) => "Ride {schedule.describe(ride)} is no longer yours."
    :assigned(ride) => "Ride {schedule.describe(ride)} is now yours."
    :moved(ride) =>
      "Ride {schedule.rides[ride].name} has been moved to {schedule.rides[ride].pickup.local()}."
  }
}

// A driver only learns who a passenger is once the ride is theirs.
fn morning_lines(schedule: Schedule, rides: [RideId]) -> List<Text> {
  var lines: List<Text> = [
    if rides.is_empty() { "You have no rides." } else { "These rides are yours:" },
  ]
  for id in rides {
    ride = schedule.rides[id]
    lines.push("{schedule.describe(id)}, for {ride.passenger} ({ride.phone})")
  }

  lines
}

fn confirmation_envelope(schedule: Schedule, ride: RideId, id: DriverId) -> Envelope {
  driver = schedule.drivers[id]
  Envelope {
    kind: :confirmation,
    to: schedule.rides[ride].phone,
    driver: driver.name,
    rides: names(schedule, [ride]),
    text: "{driver.name} ({driver.phone}) will drive you on ride {schedule.describe(ride)}.",
  }
}

fn names(schedule: Schedule, rides: [RideId]) -> List<Text> {
  rides.map(ride => schedule.rides[ride].name)
}
