// An ordinary evening, run through the real main. The other scenes are in scenes/, by subject.
import server/scenarios {
  CommandResult, Peers, read_file_bytes, remove_file, run_command, start_command, wait, write_file,
}
import ./fake_gateway { FakeGateway }
import ./scenes/commands { dispatch_day, refused }
import ./scenes/mornings { rides, with_tool }

with scenarios, Peers = FakeGateway.new()

test "a refused ride goes to another driver, and each passenger is told who is coming" {
  with_tool(() => {
    Peers.set_habit("Xan", ["R1", "R3"], 2s)
    Peers.set_habit("Yul", ["R2", "R4"], 1s)
    expected = """
      Xan (30 min empty):
        R1 at 2027-03-02 05:00, Town to Airport
        R3 at 2027-03-02 07:00, Town to Airport
      Yul (0 min empty):
        R4 at 2027-03-02 05:00, Village to Airport
        R2 at 2027-03-02 06:00, Airport to Town
      Covered 4 of 4 rides, with 30 min of empty driving.

      """
    stderr = "rides: offered 4 of 4 free rides\nrides: offered 1 of 1 free ride\n"
    expect run_command(dispatch_day) == CommandResult { stdout: expected, stderr }
    expect Peers.notices() == ["+101 Xan", "+102 Yul", "+103 Xan", "+104 Yul"]
  })
}

test "if nobody answers, each driver is asked once and each passenger is warned" {
  with_tool(() => {
    expect run_command(dispatch_day).exit_code == 1
    expect Peers.offers() == ["Xan R1 R2 R3", "Xan R4", "Yul R1 R2 R3", "Yul R4"]
    expect Peers.notices() == ["+101 warned", "+102 warned", "+103 warned", "+104 warned"]
  })
}

test "a wrong cutoff is refused before anything is sent" {
  (cutoff, message) = each(
    ("21:00", "--cutoff has to be a time like 2027-01-08T21:00+01:00"),
    ("2027-03-01T08:59Z", "the cutoff has already passed"),
    ("2027-03-02T04:00Z", "the cutoff has to be before the pickup of R1"),
  )
  with_tool(() => {
    expect run_command("dispatch day --cutoff {cutoff}") == refused("{message}")
    expect Peers.messages.is_empty()
  })
}

test "status shows a running evening, and then its result" {
  with_tool(() => {
    expect run_command("status day") == refused("no evening has begun in this folder")

    Peers.set_habit("Xan", ["R1", "R3"], 1s)
    running = start_command(dispatch_day)
    wait(8s)
    expected = """
      Xan (30 min empty):
        R1 at 2027-03-02 05:00, Town to Airport
        R3 at 2027-03-02 07:00, Town to Airport
      Offered to Yul:
        R4 at 2027-03-02 05:00, Village to Airport
      No driver:
        R2 at 2027-03-02 06:00, Airport to Town
      Covered 2 of 4 rides, with 30 min of empty driving.
      The passengers haven't been told. The cutoff is at 2027-03-01 09:01.

      """
    expect run_command("status day") == CommandResult { exit_code: 3, stdout: expected }

    expect running.wait_for_exit(1m) == 1
    expect run_command("status day") == CommandResult { exit_code: 1, stdout: running.stdout() }
  })
}

test "status exits with 2 if it's given a file for a folder" {
  with_tool(() => { expect run_command("status day/rides.csv").exit_code == 2 })
}

test "any file that a command needs and can't read makes it exit with 2, and send nothing" {
  (command, file) = each(
    ("plan day", each("rides.csv", "drivers.csv", "travel.csv")),
    (dispatch_day, each("rides.csv", "drivers.csv", "travel.csv", "evening.state")),
    ("status day", "evening.state"),
  )
  with_tool(() => {
    if read_file_bytes("day/{file}") is not none { remove_file("day/{file}") }
    write_file("day/{file}/inside", "")
    expect run_command(command) == refused("\"day/{file}\": it's a folder")
    expect Peers.messages.is_empty()
  })
}
