// How long an offer lasts, when the next is made and which answers count.
import server/scenarios {
  HostProcess, Peers, move_clock, power_loss, run_command, start_command, wait,
}
import ../fake_gateway { FakeGateway }
import ./commands { dispatch_day, dispatch_with, from_cutoff, is_just_after, receipts_to }
import ./mornings {
  all_confirmed, drivers_accept_after, keep_rides, keep_xan_alone, start_before_the_answers,
  with_one_ride, with_tool,
}

with scenarios, Peers = FakeGateway.new()

// ## Offers that go out late

// Xan is the only driver, and never answers. The gateway takes no message until `delay` has passed.
fn start_with_messages_held(delay: Duration, offer_time: Duration) -> HostProcess {
  keep_xan_alone()
  Peers.has_broken_messages = true
  running = start_command(long_dispatch(offer_time))
  wait(delay)
  Peers.has_broken_messages = false
  running
}

fn long_dispatch(offer_time: Duration) -> Text {
  dispatch_with(cutoff: "09:12", offer_time, round_time: 1s)
}

test "an offer of 10 minutes is made again if it went out after 6, but not after 4" {
  (delay, offer_count) = each((6m, 2), (4m, 1))
  with_one_ride(() => {
    expect start_with_messages_held(delay, offer_time: 10m).wait_for_exit(10m) == 1
    expect Peers.offers() == List.filled(offer_count, "Xan R1")
  })
}

test "an offer's time is its own, even after a restart with another --offer-time" {
  (delay, next_offer_time, offer_count) = each((6m, 1m, 2), (4m, 1h, 1))
  with_one_ride(() => {
    _ = start_with_messages_held(delay, offer_time: 10m)
    power_loss()
    expect run_command(long_dispatch(next_offer_time)).exit_code == 1
    expect Peers.offers() == List.filled(offer_count, "Xan R1")
  })
}

test "a slow read doesn't make an offer that went out at once seem late" {
  with_one_ride(() => {
    Peers.page_delay = 4.5s
    expect run_command(dispatch_with(offer_time: 6s)).exit_code == 1
    expect Peers.offers() == ["Xan R1", "Yul R1"]
  })
}

// ## Answers that don't count

test "a driver who names a ride outside their offer is told, and can answer again" {
  with_tool(() => {
    keep_rides(["R1", "R2"])
    running = start_command(dispatch_day)
    wait(2s)
    Peers.add_reply("Xan", 1, ["R1", "R2", "R9"])
    wait(3s)
    expect receipts_to("Xan") == [""]
    text = Peers.receipts_to("Xan")[0].text
    expect text.contains("wasn't counted") and text.contains("R1, R2")

    Peers.add_reply("Xan", 1, ["R1", "R2"])
    expect running.wait_for_exit(2m) == 0 and Peers.notices() == ["+101 Xan", "+102 Xan"]
    expect Peers.offers() == ["Xan R1 R2"] and receipts_to("Xan") == ["", "has R1 R2"]
  })
}

// ## Other times

test "an unanswered offer's rides move on when it expires" {
  with_tool(() => {
    _ = run_command(dispatch_with(round_time: 1s))
    offered = Peers.times_of("offer")
    expect is_just_after(offered[2], offered[0] + 10s)
  })
}

test "an answer in an offer's last moment keeps its rides from the next driver" {
  page_delay = each(0s, 3s, 4.5s)
  with_tool(() => {
    drivers_accept_after(9.9s)
    Peers.page_delay = page_delay
    expect run_command(dispatch_with(round_time: 1s)).exit_code == 0
    expect Peers.offers() == ["Xan R1 R2 R3", "Yul R4"] and Peers.notices() == all_confirmed
  })
}

test "leftovers wait for the next round" {
  with_tool(() => {
    for driver in ["Xan", "Yul"] { Peers.set_habit(driver, [], 1s) }
    _ = run_command(dispatch_with(round_time: 20s))
    offered = Peers.times_of("offer")
    expect is_just_after(offered[2], offered[0] + 20s)
  })
}

test "a notice that fails is tried every 10 seconds, until 30 minutes after the cutoff" {
  with_one_ride(() => {
    Peers.has_broken_messages = true
    expect run_command(dispatch_day).exit_code == 3
    tries = Peers.times_of("warning")
    for at in 1..tries.size { expect is_just_after(tries[at], tries[at - 1] + 10s) }
    expect tries.last() is some(last) and from_cutoff(30m - 11s) <= last <= from_cutoff(30m + 1s)
  })
}

test "a restart in the morning confirms no driver who can't get there any more" {
  with_tool(() => {
    _ = start_before_the_answers()
    power_loss()
    move_clock(20h)  // It's now 06:00 by the rides' clock.
    expect run_command(dispatch_day).exit_code == 1
    expect Peers.notices() == ["+101 warned", "+102 warned", "+103 Xan", "+104 warned"]
  })
}
