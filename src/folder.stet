// The folder that holds one evening's files.
import io
import uuid
import ./evening { Evening }
import ./input
import ./refusal { Refusal }
import ./schedule { Schedule }
import ./stamp { Stamp }
import ./store { Store }

const not_begun = "no evening has begun in this folder"

pub fn read_schedule(folder: Path) -> Schedule { read_lists(folder, input.parse) }

fn read_lists(folder: Path, parse: fn(Str, Str, Str) -> Schedule fails Refusal) -> Schedule {
  parse(
    read_csv("{folder}/rides.csv"),
    read_csv("{folder}/drivers.csv"),
    read_csv("{folder}/travel.csv"),
  )
}

fn read_csv(path: Path) -> Text {
  io.read_text(path) catch e { fail Refusal("{e}") }
}

// Returns none if no evening has begun in this folder.
pub fn read_evening(folder: Path) -> Evening? {
  store.load(folder) catch io.Error(e) { fail Refusal("{e}") }
}

pub fn read_begun_evening(folder: Path) -> Evening {
  read_evening(folder) else fail Refusal(not_begun)
}

// Waits for a turn at the evening. A folder that has none is left as it is.
pub fn open_to_change(folder: Path) -> Store {
  {
    if not store.has_evening(folder) { fail Refusal(not_begun) }
    Store.open(folder)
  } catch io.Error(e) {
    fail Refusal(
      if e.reason is :busy {
        "another command is holding this folder, so nothing was changed"
      } else {
        "{e}"
      }
    )
  }
}

// Returns the evening that's saved in the folder, or else a new one from its CSV files.
pub fn begin_or_resume(folder: Path, cutoff: Stamp) -> Evening {
  saved = read_evening(folder) else return begin(read_schedule(folder), cutoff)
  if saved.cutoff.at != cutoff.at {
    fail Refusal(
      "this folder's evening has its cutoff at {saved.cutoff.local()}. Use a new folder for a new evening"
    )
  }

  // Refusing to go on would leave the passengers untold.
  is_unchanged = (read_lists(folder, input.parse_with_line_breaks)
      == saved.board.as_booked()) catch _ {
    false
  }

  if not is_unchanged {
    Log.line(
      "rides: the CSV files have changed, but the evening keeps the lists that it began with"
    )
  }

  saved
}

fn begin(take schedule: Schedule, cutoff: Stamp) -> Evening {
  if cutoff.at <= Clock.now() { fail Refusal("the cutoff has already passed") }
  if schedule.rides.first_where(ride => ride.pickup.at <= cutoff.at) is some(ride) {
    fail Refusal("the cutoff has to be before the pickup of {ride.name}")
  }

  Evening.new("{uuid.v4(Random.bytes(16))}", cutoff, schedule)
}
