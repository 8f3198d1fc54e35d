import cli
import io
import system
import ./folder
import ./input { BadInput }
import ./linking
import ./report

// Finds a driver for each of tomorrow's rides. FOLDER has rides.csv, drivers.csv and travel.csv.
data Options { command: Command }

type Command =
  | plan(folder: cli.File)  // show the runs that would be offered first, and send nothing

Options is cli.Cli { command as "COMMAND" }

table Outcome    | exit_code: u8 {
  all_covered    | 0
  some_uncovered | 1
  bad_input      | 2
  unfinished     | 3
}

fn plan(path: Path) -> Outcome {
  schedule = folder.read_schedule(path)
  candidates = schedule.driver_ids().map(driver => linking.Candidate { driver })
  runs = linking.link(schedule, schedule.ride_ids(), candidates, (_, _) => true)
  io.write_stdout(report.runs_text(schedule, runs))
  if runs.sum(run => run.rides.size) == schedule.rides.size {
    :all_covered
  } else {
    :some_uncovered
  }
}

fn run(command: Command) -> Outcome {
  match command {
    :plan(place) => plan(place.path())
  }
}

fn stop(outcome: Outcome, message: Str) -> u8 {
  io.report(outcome.exit_code, "rides: {system.unquoted_line(message)}")
}

fn main() -> u8 {
  options = cli.read<Options>("rides") catch e { return cli.report(e) }
  outcome = run(options.command) catch failure {
    return match failure {
      BadInput(bad) => stop(:bad_input, bad.message)
      io.Error(e) => stop(:unfinished, "{e}")
    }
  }

  outcome.exit_code
}
