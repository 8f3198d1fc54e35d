// Reads what the operator typed about a ride, and words the answers.
import ./board { Board, Change }
import ./folder { refusal }
import ./schedule { RideId }

// A change, with its ride and driver by name.
pub type Request = cancel(ride: Text)

pub fn Request.change_to(self, board: Board) -> Change {
  match self {
    :cancel(ride) => Change { ride: ride_named(board, ride), action: :cancel }
  }
}

pub fn Request.done_line(self) -> Text {
  match self {
    :cancel(ride) => "Cancelled {ride}.\n"
  }
}

// Refuses a cancelled ride too.
pub fn live_ride_named(board: Board, name: Str) -> RideId {
  ride = ride_named(board, name)
  if board.holder(ride) is :cancelled { fail refusal("{name} has been cancelled") }
  ride
}

fn ride_named(board: Board, name: Str) -> RideId {
  at = board.schedule.rides.find_where(ride => ride.name == name)
    else fail refusal("there's no ride {name}")
  RideId(at)
}
