// The owner's examples of what the commands print. Each has its own three files.
import server/scenarios { CommandResult, run_command, write_file }
import ../main

with scenarios

const mia = "Mia,+15550201,Town,2035-03-10T04:00+01:00,2035-03-10T09:00+01:00"
const r1 = "R1,Ann Lee,+15550101,2035-03-10T05:00+01:00,Town,Airport"

// The rows of each file.
data Night {
  rides: List<Text> = [r1],
  drivers: List<Text> = [mia],
  travel: List<Text> = ["Town,Airport,30"],
}

fn csv(header: Str, rows: [Text]) -> Text { "{header}\n{rows.map(row => "{row}\n").join("")}" }

fn with_night(night: Night, scene: fn()) {
  scenarios.run(main.main, autostart: false, () => {
    write_file("night/rides.csv", csv("ride,passenger,phone,pickup,from,to", night.rides))
    write_file("night/drivers.csv", csv("driver,phone,base,start,end", night.drivers))
    write_file("night/travel.csv", csv("from,to,minutes", night.travel))
    scene()
  })
}

fn expect_plan(night: Night, exit_code: Int, stdout: Text) {
  with_night(night, () => {
    expect run_command("plan night") == CommandResult { exit_code, stdout }
  })
}

fn expect_refusal(command: Str, message: Str) {
  expect run_command(command) == CommandResult { exit_code: 2, stderr: "rides: {message}\n" }
}

test "two drivers who meet at the airport each take the ride that they're in time for" {
  night = Night {
    rides: [
      r1,
      "R2,Bo Novak,+15550102,2035-03-10T05:00+01:00,Harbor,Airport",
      "R3,Cy Park,+15550103,2035-03-10T05:30+01:00,Airport,Town",
      "R4,Di Rossi,+15550104,2035-03-10T05:40+01:00,Airport,Harbor",
    ],
    drivers: [mia, "Noor,+15550202,Harbor,2035-03-10T04:00+01:00,2035-03-10T09:00+01:00"],
    travel: ["Town,Airport,30", "Harbor,Airport,40", "Town,Harbor,15"],
  }

  expected = """
    Mia (0 min empty):
      R1 at 2035-03-10 05:00, Town to Airport
      R3 at 2035-03-10 05:30, Airport to Town
    Noor (0 min empty):
      R2 at 2035-03-10 05:00, Harbor to Airport
      R4 at 2035-03-10 05:40, Airport to Harbor
    Covered 4 of 4 rides, with 0 min of empty driving.

    """
  expect_plan(night, exit_code: 0, expected)
}

test "a run has to work by the direct road too, in case its driver drops the ride between" {
  night = Night {
    rides: [
      r1,
      "R2,Bo Novak,+15550102,2035-03-10T05:30+01:00,Airport,Harbor",
      "R3,Cy Park,+15550103,2035-03-10T06:00+01:00,Town,Harbor",
    ],
    travel: ["Town,Airport,30", "Airport,Town,90", "Airport,Harbor,20", "Harbor,Town,10"],
  }

  expected = """
    Mia (0 min empty):
      R1 at 2035-03-10 05:00, Town to Airport
      R2 at 2035-03-10 05:30, Airport to Harbor
    No driver:
      R3 at 2035-03-10 06:00, Town to Harbor
    Covered 2 of 3 rides, with 0 min of empty driving.

    """
  expect_plan(night, exit_code: 1, expected)
}

test "a ride goes to a driver who is further away if that covers another" {
  night = Night {
    rides: [r1, "R2,Bo Novak,+15550102,2035-03-10T05:10+01:00,Town,Airport"],
    drivers: [mia, "Noor,+15550202,Harbor,2035-03-10T04:00+01:00,2035-03-10T05:30+01:00"],
    travel: ["Town,Airport,30", "Harbor,Airport,40", "Town,Harbor,15"],
  }

  expected = """
    Mia (0 min empty):
      R2 at 2035-03-10 05:10, Town to Airport
    Noor (15 min empty):
      R1 at 2035-03-10 05:00, Town to Airport
    Covered 2 of 2 rides, with 15 min of empty driving.

    """
  expect_plan(night, exit_code: 0, expected)
}

test "rides are ordered by their instants, and a time within one place counts as empty driving" {
  night = Night {
    rides: [
      "R1,Ann Lee,+15550101,2035-03-10T04:20Z,Town,Airport",
      "R2,Bo Novak,+15550102,2035-03-10T05:00+01:00,Town,Town",
    ],
    travel: ["Town,Airport,30", "Town,Town,10"],
  }

  expected = """
    Mia (20 min empty):
      R2 at 2035-03-10 05:00, Town to Town
      R1 at 2035-03-10 04:20, Town to Airport
    Covered 2 of 2 rides, with 20 min of empty driving.

    """
  expect_plan(night, exit_code: 0, expected)
}

test "a morning with no rides is covered" {
  expect_plan(
    Night { rides: [] },
    exit_code: 0,
    "Covered 0 of 0 rides, with 0 min of empty driving.\n",
  )
}

test "two drivers with one phone are refused, however it's spaced" {
  noor = "Noor,+1 555 0201,Town,2035-03-10T04:00+01:00,2035-03-10T09:00+01:00"
  with_night(Night { drivers: [mia, noor] }, () => {
    expect_refusal("plan night", "drivers.csv: +1 555 0201 is listed twice")
  })
}

test "a cutoff with no offset is refused, before the gateway's settings are missed" {
  with_night(Night {}, () => {
    expect_refusal(
      "dispatch night --cutoff 2035-03-09T21:00",
      "--cutoff has to be a time like 2027-01-08T21:00+01:00",
    )
  })
}

test "who doesn't fall back on the CSV files if the saved evening is damaged" {
  with_night(Night {}, () => {
    write_file("night/evening.state", "not an evening\n")
    expect_refusal("who night R1", "evening.state is damaged")
  })
}
