// When the notices are written, and which replies are heard first.
import server/scenarios {
  CommandResult, PeerResponse, Peers, main_host, power_loss, run_command, set_peer, start_command,
  wait,
}
import ../fake_gateway { FakeGateway }
import ./commands { dispatch_day, dispatch_with, from_cutoff, is_just_after }
import ./mornings {
  all_confirmed, all_warned, drivers_accept_after, start_before_the_answers, with_tool,
}

with scenarios, Peers = FakeGateway.new()

const unread_line = "Some replies may have been unread when the passengers were told.\n"

// ## The last replies

test "notices go out at the cutoff, even if every ride was covered long before" {
  with_tool(() => {
    drivers_accept_after(1s)
    expect run_command(dispatch_day).exit_code == 0 and Peers.notices() == all_confirmed
    expect Peers.times_of("confirmation").all(time => is_just_after(time, from_cutoff(0s)))
  })
}

// A slow page can be asked for before the answers come, and arrive after the cutoff without them.
test "an acceptance in the last moment before the cutoff counts" {
  page_delay = each(0s, 3s, 4.5s)
  with_tool(() => {
    drivers_accept_after(0s)
    Peers.earliest_answer = from_cutoff(-1ms)
    Peers.page_delay = page_delay
    expect run_command(dispatch_with(offer_time: 10m)).exit_code == 0
    expect Peers.notices() == all_confirmed
  })
}

test "if reads hang, only the one that's under way outlasts the 10 minutes" {
  with_tool(() => {
    Peers.page_delay = 1h
    wait(1s * each(0..6))
    expect run_command(dispatch_day).exit_code == 1 and Peers.notices() == all_warned
    expect Peers.times_of("warning").all(time => from_cutoff(10m) <= time < from_cutoff(10m + 6.5s))
  })
}

test "a restart after the cutoff hears a backlog that takes over a minute to read" {
  with_tool(() => {
    _ = start_before_the_answers()
    power_loss()
    Peers.add_junk(30)
    Peers.page_delay = 4s
    wait(5m)

    // A short outage late in the backlog doesn't end the wait either.
    running = start_command(dispatch_day)
    wait(80s)
    Peers.has_broken_replies = true
    wait(20s)
    Peers.has_broken_replies = false
    expect running.wait_for_exit(2m) == 0 and Peers.notices() == all_confirmed
    expect running.stderr().count("which matches no offer") == 30
  })
}

test "a flood of replies holds up the notices for ten minutes at most" {
  with_tool(() => {
    Peers.add_junk(200)
    Peers.page_delay = 4s
    result = run_command(dispatch_day)
    expect result.exit_code == 1 and Peers.notices() == all_warned
    expect Peers.times_of("warning").all(time => from_cutoff(10m) <= time < from_cutoff(10m + 13s))
    expect result.stdout.ends_with(unread_line)
  })
}

test "pages that promise more and bring nothing count as unreadable" {
  with_tool(() => {
    Peers.has_stuck_pages = true
    expect run_command(dispatch_day).exit_code == 1 and Peers.notices() == all_warned
    expect Peers.times_of("warning").all(time => is_just_after(time, from_cutoff(10m)))
  })
}

test "a restart long after the cutoff still waits for replies that can't be read" {
  with_tool(() => {
    _ = start_before_the_answers()
    power_loss()
    wait(1h)

    Peers.has_broken_replies = true
    running = start_command(dispatch_day)
    wait(9m + 58s)
    Peers.has_broken_replies = false
    expect running.wait_for_exit(1m) == 0 and Peers.notices() == all_confirmed
  })
}

test "one failed read after a pause doesn't lose the acceptances that came meanwhile" {
  with_tool(() => {
    running = start_before_the_answers()
    main_host().pause(3m)
    Peers.has_broken_replies = true
    wait(3m + 1.5s)
    Peers.has_broken_replies = false
    expect running.wait_for_exit(1m) == 0 and Peers.notices() == all_confirmed
  })
}

type Seconds = Int where 0 <= it <= 15

// The pause may begin before the cutoff or after it, and outlast any of the command's limits.
test "a pause of any length, in a short outage or a backlog, changes nobody's notice" (
  outage_start: u8,
  before_pause: Seconds,
  pause_minutes: u8,
  after_pause: Seconds,
  has_backlog: Bool,
) {
  with_tool(() => {
    running = start_before_the_answers()
    if has_backlog {
      Peers.add_junk(30)
      Peers.page_delay = 4s
    }

    wait(1s * (Int(outage_start) % 90))
    Peers.has_broken_replies = true
    wait(1s * before_pause)
    main_host().pause(1m * Int(pause_minutes))
    wait(1m * Int(pause_minutes) + 1s * after_pause)
    Peers.has_broken_replies = false
    expect running.wait_for_exit(5m) == 0 and Peers.notices() == all_confirmed
  })
}

// ## Outages at the cutoff

test "an outage until 5 minutes after the cutoff loses no acceptance" {
  with_tool(() => {
    running = start_before_the_answers()
    set_peer("gateway", :status(503))
    wait(6m)
    set_peer("gateway", :ok)
    expect running.wait_for_exit(1m) == 0 and Peers.notices() == all_confirmed
    expect not running.stdout().contains(unread_line)
  })
}

test "a token that's refused for good leaves the evening open, and the next run finishes it" {
  with_tool(() => {
    running = start_before_the_answers()
    set_peer("gateway", :status(401))
    expect running.wait_for_exit(30m + 55s) is none and running.wait_for_exit(4s) == 3
    expect run_command("status day").stdout.contains("The passengers haven't been told.")
    expect running.stderr().contains("401") and not running.stderr().contains("placeholder-token")

    set_peer("gateway", :ok)
    expect run_command(dispatch_day).exit_code == 0 and Peers.notices() == all_confirmed
  })
}

test "notices wait 10 minutes for replies that can't be read, and the report says so" {
  with_tool(() => {
    running = start_before_the_answers()
    Peers.has_broken_replies = true
    expect running.wait_for_exit(12m) == 1 and Peers.notices() == all_warned
    expect Peers.times_of("warning").all(time => is_just_after(time, from_cutoff(10m)))
    expect running.stdout().ends_with("with 0 min of empty driving.\n{unread_line}")
    expect run_command("status day") == CommandResult { exit_code: 1, stdout: running.stdout() }
  })
}

table Outage    | response: PeerResponse | uses_up_the_wait: Bool {
  no_connection | :down                  | false
  bad_token     | :status(401)           | false
  forbidden     | :status(403)           | false
  not_found     | :status(404)           | true
  too_many      | :status(429)           | true
  unavailable   | :status(503)           | true
  hanging       | :stall                 | true
  hanging_up    | :drop                  | true
}

type Periods = Int where 0 <= it <= 8

// An outage lasts for whole periods of 130 seconds from the cutoff, so that none ends near a limit.
// Ten minutes are over in the 5th period, and thirty in the 14th.
fn expect_outages_to_be_waited_out(periods: [Outage]) {
  gives_up = periods.size >= 14
  is_warned = periods.first_items(14).count(outage => outage.uses_up_the_wait) >= 5
  exit_code = if is_warned { 1 } else { 0 }
  with_tool(() => {
    running = start_before_the_answers()
    set_peer("gateway", :down)
    wait(57s)
    for outage in periods.first_items(14) {
      set_peer("gateway", outage.response, optional: true)
      wait(130s)
    }

    set_peer("gateway", :ok, optional: true)
    expect running.wait_for_exit(1m) == if gives_up { 3 } else { exit_code }
    expect running.stdout().contains(unread_line) == is_warned
    expect running.stdout().contains("haven't been told") == (gives_up and not is_warned)

    again = run_command(dispatch_day)
    expect again.exit_code == exit_code and again.stdout.contains(unread_line) == is_warned
    expect Peers.notices() == if is_warned { all_warned } else { all_confirmed }
  })
}

test "an outage only uses up the wait if the gateway can be reached and takes the token" {
  expect_outages_to_be_waited_out(List.filled(each(4, 5, 14), each(Outage.all)))
}

test "in any run of outages, an acceptance is only lost after that wait, and never silently" (
  outages: [(Outage, Periods); 3],
) {
  expect_outages_to_be_waited_out(outages.flat_map(((outage, count)) => List.filled(count, outage)))
}
