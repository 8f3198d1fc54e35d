// These tests run the real main on a simulated machine, whose clock starts on 2027-03-01 just after
// 09:00 UTC.
import server/scenarios { CommandResult, remove_file, run_command, write_file }

with scenarios

const rides = """
  ride,passenger,phone,pickup,from,to
  R1,Ann,+101,2027-03-02T05:00+01:00,Town,Airport
  R2,Bo,+102,2027-03-02T05:40+01:00,Airport,Town
  R3,Cy,+103,2027-03-02T06:30+01:00,Town,Airport
  R4,Di,+104,2027-03-02T05:00+01:00,Village,Airport
  """

const drivers = """
  driver,phone,base,start,end
  Xan,+201,Town,2027-03-02T04:00+01:00,2027-03-02T09:00+01:00
  Yul,+202,Village,2027-03-02T04:00+01:00,2027-03-02T09:00+01:00
  """

const travel = """
  from,to,minutes
  Town,Airport,30
  Village,Airport,50
  Village,Town,20
  """

fn with_tool(scene: fn()) {
  files: [(Str, [u8])] = [
    ("day/rides.csv", rides),
    ("day/drivers.csv", drivers),
    ("day/travel.csv", travel),
  ]
  scenarios.run(main, autostart: false, files: files, scene)
}

test "plan prints each driver's run" {
  with_tool(() => {
    expected = """
      Xan (0 min empty):
        R1 at 2027-03-02 05:00, Town to Airport
        R2 at 2027-03-02 05:40, Airport to Town
        R3 at 2027-03-02 06:30, Town to Airport
      Yul (0 min empty):
        R4 at 2027-03-02 05:00, Village to Airport
      Covered 4 of 4 rides, with 0 min of empty driving.

      """
    expect run_command("plan day") == CommandResult { stdout: expected }
  })
}

test "plan names a ride that nobody can drive" {
  with_tool(() => {
    write_file("day/rides.csv", rides + "\nR5,Ed,+105,2027-03-02T03:00+01:00,Town,Airport")
    result = run_command("plan day")
    expect result.exit_code == 1
    expect result.stdout.contains("No driver:\n  R5 at 2027-03-02 03:00, Town to Airport\n")
  })
}

test "a missing or wrong file exits with 2" {
  with_tool(() => {
    write_file("day/rides.csv", rides.replace("R2", "R1"))
    expect run_command("plan day")
      == CommandResult { exit_code: 2, stderr: "rides: rides.csv: R1 is listed twice\n" }

    remove_file("day/travel.csv")
    expect run_command("plan day") == CommandResult {
      exit_code: 2,
      stderr: "rides: \"day/travel.csv\": no such file or folder\n",
    }
  })
}
