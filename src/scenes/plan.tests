// What plan prints, and which files the commands refuse.
import server/scenarios {
  CommandResult, Peers, read_file_bytes, remove_file, run_command, start_command, wait, write_file,
}
import ../fake_gateway { FakeGateway }
import ./commands { dispatch_day, refused }
import ./mornings {
  drivers, keep_xan_alone, mia, ride_row, rides, travel, with_mia_alone, with_tool, write_rides,
  write_travel,
}

with scenarios, Peers = FakeGateway.new()

// ## Runs

test "plan prints each driver's run" {
  with_tool(() => {
    expected = """
      Xan (0 min empty):
        R1 at 2027-03-02 05:00, Town to Airport
        R2 at 2027-03-02 06:00, Airport to Town
        R3 at 2027-03-02 07:00, Town to Airport
      Yul (0 min empty):
        R4 at 2027-03-02 05:00, Village to Airport
      Covered 4 of 4 rides, with 0 min of empty driving.

      """
    expect run_command("plan day") == CommandResult { stdout: expected }
  })
}

test "plan names a ride that nobody can drive" {
  with_tool(() => {
    write_file("day/rides.csv", rides + "\nR5,Ed,+105,2027-03-02T03:00+01:00,Town,Airport")
    result = run_command("plan day")
    expect result.exit_code == 1
    expect result.stdout.contains("No driver:\n  R5 at 2027-03-02 03:00, Town to Airport\n")
  })
}

test "a time is shown as it was written, even in UTC" {
  with_tool(() => {
    write_rides(["R1,Ann,+101,2027-03-02T03:00Z,Town,Airport"])
    expected = """
      Xan (0 min empty):
        R1 at 2027-03-02 03:00, Town to Airport
      Covered 1 of 1 ride, with 0 min of empty driving.

      """
    expect run_command("plan day") == CommandResult { stdout: expected }
  })
}

// ## A long ride among short ones

// R1 goes to the coast at 04:30, and takes up Mia's whole morning.
fn with_a_long_ride(short_rides: [Text], scene: fn()) {
  with_mia_alone(() => {
    write_rides([ride_row(1, "04:30", "Town", "Coast")] + short_rides)
    write_travel(["Town,Airport,30", "Town,Coast,120", "Airport,Coast,120"])
    scene()
  })
}

// R2 is at 04:40.
fn hourly_rides(count: Size) -> List<Text> {
  List.filled_by(count, at => ride_row(at + 2, "0{at + 4}:40", "Town", "Airport"))
}

test "plan leaves out a long ride for two or more short ones" {
  (count, empty) = each((4, 90), (2, 30))
  with_a_long_ride(hourly_rides(count), () => {
    lines = List.filled_by(count, at => "  R{at + 2} at 2027-03-02 0{at + 4}:40, Town to Airport\n")
    expect run_command("plan day") == CommandResult {
      exit_code: 1,
      stdout: "Mia ({empty} min empty):\n{lines.join("")}"
        + "No driver:\n  R1 at 2027-03-02 04:30, Town to Coast\n"
        + "Covered {count} of {count + 1} rides, with {empty} min of empty driving.\n",
    }
  })
}

test "plan keeps a long ride if the short ones clash with each other" {
  short_rides = [ride_row(2, "04:40", "Airport", "Town"), ride_row(3, "05:39", "Airport", "Town")]
  with_a_long_ride(short_rides, () => {
    expected = """
      Mia (0 min empty):
        R1 at 2027-03-02 04:30, Town to Coast
      No driver:
        R2 at 2027-03-02 04:40, Airport to Town
        R3 at 2027-03-02 05:39, Airport to Town
      Covered 1 of 3 rides, with 0 min of empty driving.

      """
    expect run_command("plan day") == CommandResult { exit_code: 1, stdout: expected }
  })
}

test "the short rides are offered first, and the long one if they're refused" {
  takes_short = each(true, false)
  short: List<Text> = ["R2", "R3", "R4", "R5"]
  with_a_long_ride(hourly_rides(4), () => {
    Peers.set_habit("Mia", if takes_short { short } else { ["R1"] }, 1s)
    running = start_command(dispatch_day)
    wait(20s)
    Peers.add_reply("Mia", 1, short)
    expect running.wait_for_exit(1m) == 1 and Peers.told(mia)[0] == "offer Mia R2 R3 R4 R5"

    (first, rest) = if takes_short { ("warned", "Mia") } else { ("Mia", "warned") }
    expect Peers.notices()
      == List.filled_by(5, at => "+1555010{at + 1} {if at == 0 { first } else { rest }}")
  })
}

// ## Mistakes in the files

// Xan is the only driver, and has two rides from Town to Airport.
fn plan_two_trips(second_pickup: Str, travel_rows: Str) -> CommandResult {
  write_rides([
    ride_row(1, "05:00", "Town", "Airport"),
    ride_row(2, second_pickup, "Town", "Airport"),
  ])
  keep_xan_alone()
  write_travel([travel_rows])
  run_command("plan day")
}

test "a row of travel.csv is skipped if it's misspelled or names a place that isn't used" {
  (second_pickup, travel_rows, empty) = each(
    ("06:15", "Town,Airport,30\nAirport,Town,45", 45),
    ("06:00", "Town,Airport,30\nAirprot,Town,45", 30),
    ("06:00", "Harbor,Airport,40\nTown,Airport,30\nHarbor,Hillside,20", 30),
  )
  with_tool(() => {
    expected = """
      Xan ({empty} min empty):
        R1 at 2027-03-02 05:00, Town to Airport
        R2 at 2027-03-02 {second_pickup}, Town to Airport
      Covered 2 of 2 rides, with {empty} min of empty driving.

      """
    expect plan_two_trips(second_pickup, travel_rows) == CommandResult { stdout: expected }
  })
}

test "a trip whose only row is misspelled is refused" {
  with_tool(() => {
    expect plan_two_trips("06:00", "Town,Airprot,30")
      == refused("travel.csv: there's no time between Town and Airport")
  })
}

test "a missing or wrong file exits with 2" {
  with_tool(() => {
    write_file("day/rides.csv", rides.replace("R2", "R1"))
    expect run_command("plan day") == refused("rides.csv: R1 is listed twice")

    remove_file("day/travel.csv")
    expect run_command("plan day") == refused("\"day/travel.csv\": no such file or folder")
  })
}

// ## Line breaks in cells

// Gives the file another column, with these cells as they're written.
fn write_with_notes(file: Str, text: Str, notes: [Str], ending: Str = "\n") {
  lines = text.lines()
  rows = List.filled_by(notes.size, at => "{lines[at + 1]},{notes[at]}{ending}")
  write_file("day/{file}", "{lines[0]},notes{ending}{rows.join("")}")
}

test "ditto marks that would swallow a row are refused, and no evening begins" {
  command = each("plan day", "who day R1", dispatch_day)
  (file, text, line) =
    each(("rides.csv", rides, 3), ("drivers.csv", drivers, 2), ("travel.csv", travel, 2))
  with_tool(() => {
    notes: [Str] = ["two bags", `"`, `"`]
    write_with_notes(file, text, notes.last_items(line))
    expect run_command(command)
      == refused("{file}: line {line}: a cell has a line break. Look for a stray quotation mark")
    expect Peers.messages.is_empty() and read_file_bytes("day/evening.state") is none
  })
}

test "a quoted cell may have commas and quotation marks" {
  with_tool(() => {
    plain = run_command("plan day")
    write_with_notes("rides.csv", rides, [`"two bags, one pram"`, `""""`, `""""`, ""], "\r\n")
    expect run_command("plan day") == plain and plain.exit_code == 0
  })
}
