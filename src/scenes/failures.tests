// A dispatch that meets crashes, a failing disk, a failing gateway or another dispatch.
import server/scenarios {
  CommandResult, Peers, power_loss, read_file_bytes, remove_file, run_command, set_disk_fault,
  set_peer, start_command, wait, write_file,
}
import ../fake_gateway { FakeGateway }
import ./commands { dispatch_day, dispatch_with, refused }
import ./mornings {
  all_confirmed, all_warned, drivers_accept_after, mia, rides, start_before_the_answers,
  with_mia_alone, with_tool,
}

with scenarios, Peers = FakeGateway.new()

test "answers that came while the command was down count, even after the cutoff" {
  with_tool(() => {
    _ = start_before_the_answers()
    power_loss()
    wait(5m)
    expect run_command(dispatch_day).exit_code == 0 and Peers.notices() == all_confirmed
  })
}

test "an offer doesn't expire while its answer can't be read" {
  with_tool(() => {
    running = start_before_the_answers()
    set_peer("gateway", :down)
    wait(80s)
    set_peer("gateway", :ok)
    expect running.wait_for_exit(1m) == 0 and Peers.notices() == all_confirmed
    expect Peers.offers().size == 2 and running.stderr().count("the gateway failed") == 1
  })
}

test "passengers are warned even if the replies can never be read" {
  with_tool(() => {
    Peers.has_broken_replies = true
    expect run_command(dispatch_day).exit_code == 1 and Peers.notices() == all_warned
  })
}

test "notices that can't be sent are listed, and the next run sends them" {
  with_tool(() => {
    set_peer("gateway", :status(503))
    result = run_command(dispatch_day)
    expect result.exit_code == 3 and result.stdout.count("Not delivered to +10") == 4
    expect result.stderr.contains("503")

    set_peer("gateway", :ok)
    expect run_command(dispatch_day).exit_code == 1 and Peers.notices() == all_warned
  })
}

test "a passenger who can't be reached is listed, and holds up nobody" {
  with_tool(() => {
    drivers_accept_after(1s)
    Peers.dead_phones = ["+104"]
    result = run_command(dispatch_day)
    expect result.exit_code == 3 and Peers.notices() == all_confirmed[..3]
    expect result.stdout.ends_with(
      "Not delivered to +104: Yul (+202) will drive you on ride R4 at 2027-03-02 05:00, Village to Airport.\n"
    )
  })
}

test "a driver who can't be told keeps the ride, and is listed" {
  with_tool(() => {
    running = start_before_the_answers()
    Peers.dead_phones = ["+202"]
    expect running.wait_for_exit(2m) == 3 and Peers.notices() == all_confirmed
    expect running.stdout().count("Not delivered") == 1
    expect running.stdout().contains("Not delivered to +202: We have your answer to offer 2.")
  })
}

test "a receipt that got 422 isn't listed once a later one is written" {
  (accepted_first, is_mended) = (each(List<Text>(), ["R1"]), each(true, false))
  with_mia_alone(() => {
    running = start_command(dispatch_day)
    wait(2s)
    Peers.dead_phones = [mia]
    Peers.add_reply("Mia", 1, accepted_first)
    wait(3s)
    expect run_command("status day").stdout.count("Not delivered") == 1

    if is_mended { Peers.dead_phones = [] }
    Peers.add_reply("Mia", 1, ["R1", "R2"])
    exit_code = if is_mended { 0 } else { 3 }
    expect running.wait_for_exit(1m) == exit_code
    printed = running.stdout()
    expect run_command("status day") == CommandResult { exit_code, stdout: printed }
    expect printed.count("Not delivered") == if is_mended { 0 } else { 1 }
    expect printed.ends_with("for Ann (+15550102)\n") == not is_mended
  })
}

// With the first evening's keys, the gateway would take the second one's messages for repeats.
test "two evenings share no idempotency key" {
  with_tool(() => {
    _ = run_command(dispatch_day)
    remove_file("day/evening.state")
    write_file("day/rides.csv", rides.replace("+10", "+30"))
    expect run_command(dispatch_with(cutoff: "09:02")).exit_code == 1
    expect Peers.notices().size == 8 and Peers.offers().size == 8
  })
}

test "nobody is told of an acceptance that couldn't be saved" {
  with_tool(() => {
    drivers_accept_after(5s)
    running = start_command(dispatch_day)
    wait(4s)
    set_disk_fault(:full)
    expect running.wait_for_exit(2m) == 3 and Peers.messages.size == 2

    set_disk_fault(:ok)
    expect run_command(dispatch_day).exit_code == 0 and Peers.notices() == all_confirmed
  })
}

test "a second dispatch in the same folder is refused" {
  with_tool(() => {
    drivers_accept_after(1s)
    both = [start_command(dispatch_day), start_command(dispatch_day)]
    expect both.map(each_run => each_run.wait_for_exit(2m) else -1).sorted() == [0, 2]
    expect both.any(
      each_run => each_run.stderr() == "rides: another dispatch is running in this folder\n"
    )
    expect Peers.notices() == all_confirmed
  })
}

test "a finished evening keeps its lists and its cutoff, and sends nothing more" {
  with_tool(() => {
    drivers_accept_after(1s)
    first = run_command(dispatch_day)
    sent = Peers.messages.size

    write_file("day/rides.csv", rides.replace("Ann", "Anne"))
    stderr =
      "rides: the CSV files have changed, but the evening keeps the lists that it began with\n"
    expect run_command(dispatch_day) == CommandResult { stdout: first.stdout, stderr }
    expect run_command(dispatch_with(cutoff: "10:00")).exit_code == 2

    write_file("day/evening.state", "")
    expect run_command(dispatch_day) == refused("evening.state is damaged")
    expect Peers.messages.size == sent
  })
}

// The fake gateway checks the rest as each message arrives.
test "whatever fails, each passenger gets one notice, which agrees with the drivers' receipts" {
  set_time_limit(120s)
  with_tool(() => {
    Peers.set_habit("Xan", ["R1", "R2"], each(1s, 12s))
    Peers.set_habit("Yul", ["R2", "R4"], 2s)
    _ = simulate(() => run_command(dispatch_day))
    power_loss()

    // If the evening never began, its cutoff may have passed by now, and a later one is needed.
    has_begun = read_file_bytes("day/evening.state") is not none
    expect has_begun or Peers.messages.is_empty()
    again = if has_begun { dispatch_day } else { dispatch_with(cutoff: "09:04") }
    expect run_command(again).exit_code == 1 and Peers.notices().size == 4
    expect Peers.lost_acceptances() == []
  })
}

test "a flaky gateway and a crash lose no acceptance" (seconds: u8) {
  with_tool(() => {
    drivers_accept_after(3s)
    set_peer("gateway", :flaky(30))
    _ = start_command(dispatch_day)
    wait(1s * (Int(seconds) % 70))
    power_loss()
    _ = run_command(dispatch_day)
    expect Peers.notices().size == 4
    expect Peers.notices().filter(notice => not notice.ends_with("warned")).size
      == Peers.promised_rides().size
    expect Peers.lost_acceptances() == []
  })
}
