// The mornings that the scenes share, and the points in their evenings that several start from.
// A scene runs the real main on a simulated machine, whose clock starts on 2027-03-01 just after
// 09:00 UTC.
import server/scenarios {
  HostProcess, Peers, peer_address, run_command, set_peer_deadline, start_command, wait, write_file,
}
import ../fake_gateway { FakeGateway }
import ../main
import ./commands { dispatch_day }

with scenarios, Peers = FakeGateway.new()

// ## Xan and Yul

pub const rides = """
  ride,passenger,phone,pickup,from,to
  R1,Ann,+101,2027-03-02T05:00+01:00,Town,Airport
  R2,Bo,+102,2027-03-02T06:00+01:00,Airport,Town
  R3,Cy,+103,2027-03-02T07:00+01:00,Town,Airport
  R4,Di,+104,2027-03-02T05:00+01:00,Village,Airport
  """

pub const drivers = """
  driver,phone,base,start,end
  Xan,+201,Town,2027-03-02T04:00+01:00,2027-03-02T09:00+01:00
  Yul,+202,Village,2027-03-02T04:00+01:00,2027-03-02T09:00+01:00
  """

pub const travel = """
  from,to,minutes
  Town,Airport,30
  Village,Airport,50
  Village,Town,20
  """

pub const all_confirmed: List<Text> = ["+101 Xan", "+102 Xan", "+103 Xan", "+104 Yul"]

pub const all_warned: List<Text> = ["+101 warned", "+102 warned", "+103 warned", "+104 warned"]

pub fn with_tool(scene: fn()) {
  files: [(Str, [u8])] = [
    ("day/rides.csv", rides),
    ("day/drivers.csv", drivers),
    ("day/travel.csv", travel),
  ]
  settings: [Str] = ["GATEWAY_URL={peer_address("gateway")}", "GATEWAY_TOKEN=placeholder-token"]
  set_peer_deadline("gateway", 5s)
  scenarios.run(main.main, autostart: false, settings: settings, files: files, scene)
}

// Xan is offered R1 first. When that expires at 10 seconds, it's offered to Yul.
pub fn with_one_ride(scene: fn()) {
  with_tool(() => {
    keep_rides(["R1"])
    scene()
  })
}

pub fn drivers_accept_after(delay: Duration) {
  for driver in ["Xan", "Yul"] { Peers.set_habit(driver, ["R1", "R2", "R3", "R4"], delay) }
}

// Returns 3 seconds into the evening. Both drivers have their offers, and will accept in time.
pub fn start_before_the_answers() -> HostProcess {
  drivers_accept_after(5s)
  running = start_command(dispatch_day)
  wait(3s)
  running
}

// ## Writing other files

pub fn write_rows(file: Str, header_from: Str, rows: [Text]) {
  write_file("day/{file}", "{header_from.lines()[0]}\n{rows.join("\n")}")
}

pub fn write_rides(rows: [Text]) { write_rows("rides.csv", rides, rows) }

pub fn write_travel(rows: [Text]) { write_rows("travel.csv", travel, rows) }

// Leaves just these of the rides in `rides`.
pub fn keep_rides(names: [Str]) {
  write_rides(rides.lines().filter(row => names.has(row.cut(',').0)).map(row => "{row}"))
}

pub fn keep_xan_alone() { write_rows("drivers.csv", drivers, [drivers.lines()[1]]) }

// R1 and R2 are both at 05:00.
pub fn write_two_clashing_rides() {
  write_rides([1, 2].map(number => ride_row(number, "05:00", "Town", "Airport")))
}

pub fn ride_row(number: Int, pickup: Str, from: Str, to: Str) -> Text {
  "R{number},Ann,+1555010{number},2027-03-02T{pickup}+01:00,{from},{to}"
}

// Each is a name, a base, a start and an end.
pub fn write_drivers(rows: [(Str, Str, Str, Str)]) {
  write_rows("drivers.csv", drivers, List.filled_by(rows.size, at => {
    (name, base, start, end) = rows[at]
    "{name},+1555020{at + 1},{base},2027-03-02T{start}+01:00,2027-03-02T{end}+01:00"
  }))
}

// ## Mia and Noor

pub const mia = "+15550201"

pub const noor = "+15550202"

pub const first_passenger = "+15550101"

// Mia and Noor are based in Town. R1 is at 05:00 and R2 at 07:00, both from Town to Airport. With
// no other rides, R1 is offered to Mia first, and R2 to Noor.
pub fn with_mia_and_noor(scene: fn(), more_rides: [Text] = []) {
  with_tool(() => {
    both = [ride_row(1, "05:00", "Town", "Airport"), ride_row(2, "07:00", "Town", "Airport")]
    write_rides(both + more_rides)
    write_drivers([("Mia", "Town", "04:00", "09:00"), ("Noor", "Town", "04:00", "09:00")])
    scene()
  })
}

// The same without Noor, so that both rides are offered to Mia.
pub fn with_mia_alone(scene: fn()) {
  with_mia_and_noor(() => {
    write_drivers([("Mia", "Town", "04:00", "09:00")])
    scene()
  })
}

pub fn with_harbor(scene: fn()) {
  with_tool(() => {
    write_rides([
      ride_row(1, "05:00", "Town", "Airport"),
      ride_row(2, "05:00", "Harbor", "Airport"),
    ])
    write_travel(["Town,Airport,30", "Harbor,Town,10", "Town,Harbor,25", "Harbor,Airport,35"])
    scene()
  })
}

// Mia has R1 and R2, and R3 and R4 have no driver.
pub fn with_four_rides_finished(scene: fn()) {
  more = [ride_row(3, "06:00", "Airport", "Town"), ride_row(4, "05:59", "Town", "Airport")]
  with_mia_and_noor(more_rides: more, () => {
    Peers.set_habit("Mia", ["R1", "R2"], 1s)
    expect run_command(dispatch_day).exit_code == 1
    scene()
  })
}

// Returns 8 seconds into an evening in which the operator will change R1. Noor refuses every offer.
pub fn start_with_mia_accepting(after: Duration = 1s) -> HostProcess {
  Peers.changed = ["R1"]
  Peers.set_habit("Mia", ["R1", "R2"], after)
  Peers.set_habit("Noor", [], 1s)
  running = start_command(dispatch_day)
  wait(8s)
  running
}

pub fn finish_with_mia_accepting() { expect start_with_mia_accepting().wait_for_exit(1m) == 0 }

// R1 and R2 have the same pickup time, and both drivers have refused both.
pub fn start_with_two_refused_rides() -> HostProcess {
  write_two_clashing_rides()
  Peers.changed = ["R1", "R2"]
  for driver in ["Mia", "Noor"] { Peers.set_habit(driver, [], 1s) }
  running = start_command(dispatch_day)
  wait(8s)
  running
}
