// These tests run the real main on a simulated machine, whose clock starts on 2027-03-01 just after
// 09:00 UTC.
import server/scenarios {
  CommandResult, Peers, peer_address, remove_file, run_command, set_peer_deadline, write_file,
}
import ./fake_gateway { FakeGateway }

with scenarios, Peers = FakeGateway.new()

const rides = """
  ride,passenger,phone,pickup,from,to
  R1,Ann,+101,2027-03-02T05:00+01:00,Town,Airport
  R2,Bo,+102,2027-03-02T06:00+01:00,Airport,Town
  R3,Cy,+103,2027-03-02T07:00+01:00,Town,Airport
  R4,Di,+104,2027-03-02T05:00+01:00,Village,Airport
  """

const drivers = """
  driver,phone,base,start,end
  Xan,+201,Town,2027-03-02T04:00+01:00,2027-03-02T09:00+01:00
  Yul,+202,Village,2027-03-02T04:00+01:00,2027-03-02T09:00+01:00
  """

const travel = """
  from,to,minutes
  Town,Airport,30
  Village,Airport,50
  Village,Town,20
  """

fn with_tool(scene: fn()) {
  files: [(Str, [u8])] = [
    ("day/rides.csv", rides),
    ("day/drivers.csv", drivers),
    ("day/travel.csv", travel),
  ]
  settings: [Str] = ["GATEWAY_URL={peer_address("gateway")}", "GATEWAY_TOKEN=placeholder-token"]
  set_peer_deadline("gateway", 5s)
  scenarios.run(main, autostart: false, settings: settings, files: files, scene)
}

const dispatch_day = "dispatch day --cutoff 2027-03-01T09:01Z --offer-time 10s --round-time 3s"

test "plan prints each driver's run" {
  with_tool(() => {
    expected = """
      Xan (0 min empty):
        R1 at 2027-03-02 05:00, Town to Airport
        R2 at 2027-03-02 06:00, Airport to Town
        R3 at 2027-03-02 07:00, Town to Airport
      Yul (0 min empty):
        R4 at 2027-03-02 05:00, Village to Airport
      Covered 4 of 4 rides, with 0 min of empty driving.

      """
    expect run_command("plan day") == CommandResult { stdout: expected }
  })
}

test "plan names a ride that nobody can drive" {
  with_tool(() => {
    write_file("day/rides.csv", rides + "\nR5,Ed,+105,2027-03-02T03:00+01:00,Town,Airport")
    result = run_command("plan day")
    expect result.exit_code == 1
    expect result.stdout.contains("No driver:\n  R5 at 2027-03-02 03:00, Town to Airport\n")
  })
}

test "a missing or wrong file exits with 2" {
  with_tool(() => {
    write_file("day/rides.csv", rides.replace("R2", "R1"))
    expect run_command("plan day")
      == CommandResult { exit_code: 2, stderr: "rides: rides.csv: R1 is listed twice\n" }

    remove_file("day/travel.csv")
    expect run_command("plan day") == CommandResult {
      exit_code: 2,
      stderr: "rides: \"day/travel.csv\": no such file or folder\n",
    }
  })
}

test "a refused ride goes to another driver, and each passenger is told who is coming" {
  with_tool(() => {
    Peers.set_habit("Xan", ["R1", "R3"], 2s)
    Peers.set_habit("Yul", ["R2", "R4"], 1s)
    expected = """
      Xan (30 min empty):
        R1 at 2027-03-02 05:00, Town to Airport
        R3 at 2027-03-02 07:00, Town to Airport
      Yul (0 min empty):
        R4 at 2027-03-02 05:00, Village to Airport
        R2 at 2027-03-02 06:00, Airport to Town
      Covered 4 of 4 rides, with 30 min of empty driving.

      """
    stderr = "rides: offered 4 of 4 free rides\nrides: offered 1 of 1 free ride\n"
    expect run_command(dispatch_day) == CommandResult { stdout: expected, stderr }
    expect Peers.notices() == ["+101 Xan", "+102 Yul", "+103 Xan", "+104 Yul"]
  })
}

test "if nobody answers, each driver is asked once and each passenger is warned" {
  with_tool(() => {
    expect run_command(dispatch_day).exit_code == 1
    expect Peers.offers() == ["Xan R1 R2 R3", "Xan R4", "Yul R1 R2 R3", "Yul R4"]
    expect Peers.notices() == ["+101 warned", "+102 warned", "+103 warned", "+104 warned"]
  })
}

test "a wrong cutoff is refused before anything is sent" {
  (cutoff, message) = each(
    ("21:00", "--cutoff has to be a time like 2027-01-08T21:00+01:00"),
    ("2027-03-01T08:59Z", "the cutoff has already passed"),
    ("2027-03-02T04:00Z", "the cutoff has to be before the pickup of R1"),
  )
  with_tool(() => {
    expect run_command("dispatch day --cutoff {cutoff}")
      == CommandResult { exit_code: 2, stderr: "rides: {message}\n" }
    expect Peers.messages.is_empty()
  })
}
