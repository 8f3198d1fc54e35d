// Reads what the operator typed about a ride, and words the answers.
import ./board { Board, Change, Obstacle, Objection }
import ./refusal { Refusal }
import ./schedule { DriverId, RideId, Schedule }
import ./stamp { Stamp }

// A change, with its ride and driver by name.
pub type Request =
  | cancel(ride: Text)
  | release(ride: Text, driver: Text)
  | assign(ride: Text, driver: Text)
  | move(ride: Text, pickup: Stamp)

pub fn Request.change_in(self, schedule: Schedule) -> Change {
  match self {
    :cancel(ride) => Change { ride: ride_named(schedule, ride), action: :cancel }
    :release(ride, driver) => Change {
      ride: ride_named(schedule, ride),
      action: :release(driver_named(schedule, driver)),
    }
    :assign(ride, driver) => Change {
      ride: ride_named(schedule, ride),
      action: :assign(driver_named(schedule, driver)),
    }
    :move(ride, pickup) => Change { ride: ride_named(schedule, ride), action: :move(pickup) }
  }
}

pub fn Request.done_line(self) -> Text {
  match self {
    :cancel(ride) => "Cancelled {ride}.\n"
    :release(ride, driver) => "Released {ride} from {driver}.\n"
    :assign(ride, driver) => "Assigned {ride} to {driver}.\n"
    :move(ride, pickup) => "Moved {ride} to {pickup.local()}.\n"
  }
}

pub fn objection_text(board: Board, ride: RideId, objection: Objection) -> Text {
  name = board.schedule.rides[ride].name
  match objection {
    :cancelled => "{name} has been cancelled"
    :not_theirs(driver) => "{board.schedule.drivers[driver].name} doesn't have {name}"
    :ruled_out(driver, obstacles) =>
      "{board.schedule.drivers[driver].name} can't take {name}: {obstacles_text(board, obstacles)}"
    :not_after_now => "the new time of {name} has already passed"
    :not_after_cutoff(cutoff) =>
      "the new time of {name} has to be after the cutoff, at {cutoff.local()}"
    :would_strand(driver, obstacles) =>
      "{board.schedule.drivers[driver].name} has {name}, and couldn't make the new time: "
        + "{obstacles_text(board, obstacles)}. To move it, release it first"
  }
}

fn obstacles_text(board: Board, obstacles: [Obstacle]) -> Text {
  obstacles.map(obstacle => obstacle_text(board, obstacle)).join(", and ")
}

fn obstacle_text(board: Board, obstacle: Obstacle) -> Text {
  match obstacle {
    :starts_later => "their hours start too late to get to it from their base"
    :ends_earlier => "their hours end before its drop-off"
    :too_far => "it's now too late to get to it from their base"
    :clash(other) => {
      held = if board.holder(other) is :offered(_) { "is on offer to them" } else { "is theirs" }
      "it clashes with {board.schedule.rides[other].name}, which {held}"
    }
  }
}

pub fn parse_pickup(text: Str) -> Stamp {
  Stamp.parse(text) else fail Refusal("\"{text}\" isn't a time like 2027-01-09T05:30+01:00")
}

pub fn ride_named(schedule: Schedule, name: Str) -> RideId {
  at = schedule.rides.find_where(ride => ride.name == name)
    else fail Refusal("there's no ride {name}")
  RideId(at)
}

fn driver_named(schedule: Schedule, name: Str) -> DriverId {
  at = schedule.drivers.find_where(driver => driver.name == name)
    else fail Refusal("there's no driver {name}")
  DriverId(at)
}
