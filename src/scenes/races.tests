// Changes that come together, are cut short or meet a slow gateway.
import tasks
import server/scenarios {
  HostProcess, PeerResponse, Peers, check_concurrent, power_loss, run_command, set_peer,
  start_command, wait,
}
import ../fake_gateway { FakeGateway }
import ./commands {
  dispatch_day, dispatch_with, done, done_but_unsent, last_text, move, moved_to_half_past,
}
import ./mornings {
  finish_with_mia_accepting, first_passenger, mia, noor, ride_row, start_with_mia_accepting,
  start_with_two_refused_rides, with_mia_alone, with_mia_and_noor, write_rides,
  write_two_clashing_rides,
}

with scenarios, Peers = FakeGateway.new()

test "of two clashing assignments at one moment, one works and the other is refused" {
  is_running = each(true, false)
  with_mia_and_noor(() => {
    running = start_with_two_refused_rides()
    if not is_running { expect running.wait_for_exit(1m) == 1 }
    results = simulate(
      only: [],
      () => tasks.map(["R1", "R2"], ride => run_command("assign day {ride} Noor")),
    )
    expect results.map(result => result.exit_code).sorted()
      == if is_running { [0, 2] } else { [2, 3] }

    expect running.wait_for_exit(1m) == 1 and run_command(dispatch_day).exit_code == 1
    won = if results[0].exit_code == 2 { "R2" } else { "R1" }
    expect Peers.told(noor).filter(line => line.starts_with("update")) == ["update Noor {won}"]
  })
}

test "two changes at once come out as one after the other" {
  second = each("assign day R2 Noor", "cancel day R1", "assign day R1 Mia")
  with_mia_and_noor(() => {
    expect start_with_two_refused_rides().wait_for_exit(1m) == 1

    // The first is paused for longer than a change waits for its turn.
    check_concurrent("assign day R1 Noor", second, reads: ["status day"], busy: ["holding"])
  })
}

test "whatever fails during a change, it's made in full or not at all, and is kept if reported" {
  run_as_written()
  with_mia_and_noor(() => {
    finish_with_mia_accepting()
    result = simulate(() => run_command("assign day R1 Noor"))
    power_loss()
    expect run_command(dispatch_day).exit_code == 0
    is_made = Peers.told(noor).last() == "update Noor R1"
    expect if result.stdout.starts_with("Assigned") {
      is_made
    } else {
      result.exit_code != 2 or not is_made
    }

    expect Peers.told(first_passenger).last()
      == if is_made { "confirmation Noor R1" } else { "confirmation Mia R1" }
    expect Peers.told(mia).last() == if is_made { "update Mia R2" } else { "receipt Mia R1 R2" }
  })
}

test "a move and another change at once come out as one after the other" {
  second = each("assign day R2 Noor", "move day R1 2027-03-02T05:30+01:00", "cancel day R1")
  with_mia_and_noor(() => {
    expect start_with_two_refused_rides().wait_for_exit(1m) == 1
    expect move("R2", "07:00").exit_code == 3 and run_command("assign day R1 Noor").exit_code == 3

    // Noor can't have R2 as well once R1 is at 06:30.
    first = "move day R1 2027-03-02T06:30+01:00"
    check_concurrent(first, second, reads: ["status day"], busy: ["holding"])
  })
}

test "whatever fails during a move, everyone is last told the time that was kept" {
  with_mia_and_noor(() => {
    finish_with_mia_accepting()
    result = simulate(() => move("R1", "05:30"))
    power_loss()
    again = run_command(dispatch_day)
    is_made = again.stdout.contains("R1 at 2027-03-02 05:30")
    expect again.exit_code == 0 and again.stderr == ""
    expect if result.stdout.starts_with("Moved") {
      is_made
    } else {
      result.exit_code != 2 or not is_made
    }

    present = "R1 at 2027-03-02 {if is_made { "05:30" } else { "05:00" }}"
    expect last_text(first_passenger).contains(present) and last_text(mia).contains(present)
  })
}

// A confirmation with the old time has failed, and is waiting to be tried again.
test "whatever fails while a move is sent, its new time is the last that anyone is told" {
  with_mia_and_noor(() => {
    _ = start_with_mia_accepting()
    Peers.has_broken_messages = true
    wait(55s)
    power_loss()
    Peers.has_broken_messages = false
    expect move("R1", "05:30").exit_code == 3
    _ = simulate(() => run_command(dispatch_day))
    power_loss()
    expect run_command(dispatch_day).exit_code == 0
    expect Peers.told(first_passenger) == ["confirmation Mia R1"]
    expect Peers.told(mia).last_items(2) == ["receipt Mia R1 R2", "update Mia R1 R2"]
    expect [first_passenger, mia].all(phone => last_text(phone).contains("R1 at 2027-03-02 05:30"))
  })
}

// The change waits for the first turn, whose read is slow, and so comes in during the linking.
test "a run that was being linked loses the rides that a change has ruled out" {
  (command, offer) = each(
    ("cancel day R1", "Noor R2"),
    ("assign day R1 Noor", "Mia R2"),
    ("assign day R2 Mia", "Noor R1"),
  )
  with_mia_and_noor(() => {
    write_two_clashing_rides()
    Peers.changed = ["R1", "R2"]
    Peers.page_delay = 2s
    running = start_command(dispatch_day)
    wait(1s)
    expect run_command(command).exit_code == 0
    wait(7s)
    expect Peers.offers() == [offer] and running.wait_for_exit(2m) == 1
  })
}

test "a ride that's moved onto another of its run during the linking waits for the next round" {
  with_mia_alone(() => {
    Peers.page_delay = 2s
    running = start_command(dispatch_day)
    wait(1s)
    expect move("R1", "07:00").exit_code == 0
    wait(7s)
    expect Peers.offers() == ["Mia R2"] and running.wait_for_exit(2m) == 1
    expect Peers.offers() == ["Mia R1", "Mia R2"]
  })
}

// The dispatch writes the notices and ends within a second or so of the cutoff.
test "a change as the dispatch ends is either sent by it, or says to run it again" {
  run_as_written()
  offset = 5ms * each(0..12)
  with_mia_and_noor(() => {
    running = start_with_mia_accepting()
    wait(51s)
    while Peers.notices().is_empty() { wait(5ms) }
    wait(offset)
    result = run_command("release day R1 Mia")
    expect running.wait_for_exit(1m) == if result.exit_code == 0 { 1 } else { 0 }
    if result.exit_code != 0 {
      expect result == done_but_unsent("Released R1 from Mia.")
      expect run_command(dispatch_day).exit_code == 1
    }

    expect Peers.told(first_passenger) == ["confirmation Mia R1", "warning R1"]
  })
}

test "a confirmation that the gateway acts on late doesn't arrive after its replacement" {
  is_killed = each(true, false)
  with_mia_and_noor(() => {
    var running = start_with_mia_accepting()
    Peers.has_broken_messages = true
    while Peers.times_of("confirmation").is_empty() { wait(100ms) }

    // The next try is answered with 500, and takes effect all the same.
    Peers.has_broken_messages = false
    set_peer("gateway", :late(4.9s))
    wait(11.5s)
    set_peer("gateway", :ok)
    if is_killed { running.signal(:kill) }
    expect run_command("release day R1 Mia").stdout.starts_with("Released")
    if is_killed { running = start_command(dispatch_day) }
    expect running.wait_for_exit(1m) == 1
    expect Peers.told(first_passenger) == ["confirmation Mia R1", "warning R1"]
  })
}

test "an old time that the gateway acts on late doesn't arrive after the new one" {
  with_mia_and_noor(() => {
    running = start_with_mia_accepting()
    Peers.has_broken_messages = true
    while Peers.times_of("confirmation").is_empty() { wait(100ms) }

    Peers.has_broken_messages = false
    set_peer("gateway", :late(4.9s))
    wait(11.5s)
    set_peer("gateway", :ok)
    expect move("R1", "05:30") == done(moved_to_half_past) and running.wait_for_exit(1m) == 0
    expect Peers.told(first_passenger).size == 2 and last_text(first_passenger).contains("05:30")
  })
}

// The first try at the first offer fails, and this returns just after the second has begun.
fn start_with_an_offer_on_its_way(response: PeerResponse) -> HostProcess {
  Peers.has_broken_messages = true
  first = start_command(dispatch_with(offer_time: 40s))
  wait(2s)
  first.signal(:kill)
  wait(10s)

  Peers.has_broken_messages = false
  set_peer("gateway", response)
  running = start_command(dispatch_day)
  wait(500ms)
  set_peer("gateway", :ok)
  running
}

fn move_and_assign_to_mia() {
  Peers.changed = ["R1"]
  expect move("R1", "05:30").stdout.starts_with("Moved")
  expect run_command("assign day R1 Mia").stdout.starts_with("Assigned")
}

test "an offer that the gateway acts on late doesn't arrive after the update with the new time" {
  with_mia_alone(() => {
    running = start_with_an_offer_on_its_way(:late(4.5s))
    move_and_assign_to_mia()
    expect running.wait_for_exit(2m) == 1
    expect Peers.told(mia).first_items(3) == ["offer Mia R1 R2", "offer Mia R2", "update Mia R1"]
  })
}

test "an offer that was being sent when the dispatch was killed doesn't arrive after the update" {
  with_mia_alone(() => {
    write_rides([ride_row(1, "05:00", "Town", "Airport")])
    start_with_an_offer_on_its_way(:slow(3s)).signal(:kill)
    move_and_assign_to_mia()
    expect run_command(dispatch_day).exit_code == 0
    expect Peers.told(mia) == ["offer Mia R1", "update Mia R1"] and last_text(mia).contains("05:30")
  })
}

test "changes take under 15 seconds while the dispatch is busy with a slow gateway" {
  with_mia_and_noor(() => {
    running = start_with_two_refused_rides()
    Peers.add_junk(20)
    Peers.page_delay = 4.9s
    wait(2s)
    started = Clock.monotonic()
    commands = ["cancel day R1", "assign day R2 Mia", "assign day R2 Noor", "cancel day R1"]
    expect tasks.map(commands, command => run_command(command).exit_code) == [0, 0, 0, 0]
    expect Clock.monotonic() - started < 6s
    expect running.wait_for_exit(5m) == 0
  })
}
