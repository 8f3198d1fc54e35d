// Turns the names that the operator typed into a ride or a driver, or says why it can't.
import ./board { Board }
import ./folder { refusal }
import ./schedule { DriverId, RideId }

pub fn ride_named(board: Board, name: Str) -> RideId {
  at = board.schedule.rides.find_where(ride => ride.name == name)
    else fail refusal("there's no ride {name}")
  RideId(at)
}
