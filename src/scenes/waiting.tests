// Drivers who accept late.
import server/scenarios { Peers, power_loss, run_command, start_command, wait }
import ../fake_gateway { FakeGateway }
import ./commands { dispatch_day, dispatch_with, receipts_to }
import ./mornings {
  drivers_accept_after, keep_rides, with_mia_alone, with_one_ride, with_tool,
  write_two_clashing_rides,
}

with scenarios, Peers = FakeGateway.new()

// How the offer that a driver waits for comes to nothing.
type Ending = expiry | refusal | cutoff | restart | unread_replies | dead_phone

test "a late acceptance loses to the driver who was asked next" {
  with_tool(() => {
    Peers.set_habit("Xan", ["R1", "R2", "R3"], 20s)
    Peers.set_habit("Yul", ["R2", "R4"], 1s)
    expect run_command(dispatch_day).exit_code == 0
    expect Peers.notices() == ["+101 Xan", "+102 Yul", "+103 Xan", "+104 Yul"]
  })
}

test "if every driver accepts late, the first of them gets the ride" {
  with_one_ride(() => {
    drivers_accept_after(5.5s)
    expect run_command(dispatch_with(offer_time: 4s, round_time: 1s)).exit_code == 0
    expect Peers.notices() == ["+101 Xan"] and Peers.offers() == ["Xan R1", "Yul R1"]
  })
}

test "a late driver waits, and gets the ride however the next offer ends without it" {
  ending = each(Ending.all)
  command = if ending is :cutoff { dispatch_with(offer_time: 40s) } else { dispatch_day }
  with_one_ride(() => {
    Peers.set_habit("Xan", ["R1"], if ending is :cutoff { 45s } else { 15s })
    if ending is :refusal { Peers.set_habit("Yul", [], 6s) }
    var running = start_command(command)
    wait(5s)
    Peers.has_broken_messages = ending is :dead_phone
    wait(13s)
    match ending {
      :restart => {
        expect receipts_to("Xan") == ["waits for R1"]
        power_loss()
        running = start_command(command)
      }
      :unread_replies => Peers.has_broken_replies = true
      :dead_phone => Peers.dead_phones = ["+202"]
      :expiry | :refusal | :cutoff => {}
    }

    Peers.has_broken_messages = false
    expect running.wait_for_exit(12m) == 0 and Peers.notices() == ["+101 Xan"]
    expect Peers.offers() == if ending is :dead_phone { ["Xan R1"] } else { ["Xan R1", "Yul R1"] }
    expect receipts_to("Xan") == ["waits for R1", "has R1"]
  })
}

test "a driver who answers in time keeps the ride from one who is waiting" {
  with_one_ride(() => {
    Peers.set_habit("Xan", ["R1"], 15s)
    Peers.set_habit("Yul", ["R1"], 9.9s)
    expect run_command(dispatch_day).exit_code == 0 and Peers.notices() == ["+101 Yul"]
    expect receipts_to("Xan") == ["waits for R1", "missed R1"] and receipts_to("Yul") == ["has R1"]
  })
}

test "an answer that may have been in time, behind failed reads, beats a waiting driver" {
  with_one_ride(() => {
    drivers_accept_after(15s)
    running = start_command(dispatch_day)
    wait(18s)
    Peers.has_broken_replies = true
    wait(20s)
    Peers.has_broken_replies = false
    expect running.wait_for_exit(1m) == 0 and Peers.notices() == ["+101 Yul"]
    expect receipts_to("Xan") == ["waits for R1", "missed R1"]
  })
}

test "whatever fails while a driver waits, nobody is left waiting after the notices" {
  set_time_limit(120s)
  command = dispatch_with(cutoff: "09:00:12", offer_time: 4s, round_time: 1s)
  with_one_ride(() => {
    Peers.set_habit("Xan", ["R1"], 6.5s)
    _ = start_command(command)
    wait(5.5s)
    power_loss()
    _ = simulate(() => run_command(command))
    power_loss()
    expect run_command(command).exit_code == 0 and Peers.notices() == ["+101 Xan"]
    expect Peers.left_waiting() == [] and receipts_to("Xan").last() == "has R1"
  })
}

// R1 and R4 have the same pickup time, and the drivers are offered each other's when theirs expire.
test "a waiting driver who takes a ride at the same time misses the one that they waited for" {
  with_tool(() => {
    keep_rides(["R1", "R4"])
    Peers.set_habit("Xan", ["R1"], 15s)
    running = start_command(dispatch_day)
    wait(5s)
    Peers.set_habit("Xan", ["R4"], 4s)
    Peers.set_habit("Yul", [], 7s)
    expect running.wait_for_exit(2m) == 1 and Peers.notices() == ["+101 warned", "+104 Xan"]
    expect receipts_to("Xan") == ["waits for R1", "has R4", "has R4, missed R1"]
  })
}

// R1 and R2 are both at 05:00, so Mia is offered R2 once her offer of R1 has expired.
fn with_two_clashing_rides(scene: fn()) {
  with_mia_alone(() => {
    write_two_clashing_rides()
    scene()
  })
}

test "a driver who accepts every offer late gets the first of two rides that clash" {
  with_two_clashing_rides(() => {
    Peers.set_habit("Mia", ["R1", "R2"], 5.5s)
    expect run_command(dispatch_with(offer_time: 4s, round_time: 1s)).exit_code == 1
    expect Peers.notices() == ["+15550101 Mia", "+15550102 warned"]
    expect Peers.offers() == ["Mia R1", "Mia R2"]
    expect receipts_to("Mia") == ["waits for R1", "has R1", "has R1, missed R2"]
    expect not Peers.receipts_to("Mia")[0].text.contains("Another driver")
  })
}

test "a late driver gets the ride however their own next offer ends without its ride" {
  ending = each(Ending.refusal, Ending.cutoff, Ending.restart, Ending.unread_replies)
  command = if ending is :cutoff { dispatch_with(offer_time: 40s) } else { dispatch_day }
  with_two_clashing_rides(() => {
    Peers.set_habit("Mia", ["R1"], if ending is :cutoff { 45s } else { 15s })
    var running = start_command(command)
    wait(18s)
    Peers.has_broken_replies = ending is :unread_replies
    if ending is :refusal { Peers.add_reply("Mia", 2, []) }
    if ending is :restart {
      power_loss()
      running = start_command(command)
    }

    expect running.wait_for_exit(12m) == 1 and Peers.offers() == ["Mia R1", "Mia R2"]
    expect Peers.notices() == ["+15550101 Mia", "+15550102 warned"]
    expect receipts_to("Mia").first_items(2) == ["waits for R1", "has R1"]
  })
}

test "a driver's answer in time comes before their own late one" {
  with_two_clashing_rides(() => {
    running = start_command(dispatch_day)
    wait(15s)
    Peers.add_reply("Mia", 1, ["R1"])
    Peers.add_reply("Mia", 2, ["R2"])
    expect running.wait_for_exit(1m) == 1
    expect Peers.notices() == ["+15550101 warned", "+15550102 Mia"]
    expect receipts_to("Mia") == ["waits for R1", "has R2, missed R1", "has R2"]
  })
}
