// The folder that holds one evening's files.
import io
import ./input
import ./schedule { Schedule }

pub fn read_schedule(folder: Path) -> Schedule {
  input.parse(
    read_csv("{folder}/rides.csv"),
    read_csv("{folder}/drivers.csv"),
    read_csv("{folder}/travel.csv"),
  )
}

fn read_csv(path: Path) -> Text {
  io.read_text(path) catch e { fail input.BadInput { message: "{e}" } }
}
