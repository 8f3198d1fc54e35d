// What the scenes type, and how they read what came of it.
import server/scenarios { CommandResult, Peers, run_command }
import ../fake_gateway { FakeGateway }
import ../stamp { Stamp }

with scenarios, Peers = FakeGateway.new()

// ## Commands

// The cutoff is in UTC, so by default the evening lasts for a minute.
pub fn dispatch_with(
  cutoff: Str = "09:01",
  offer_time: Duration = 10s,
  round_time: Duration = 3s,
) -> Text {
  "dispatch day --cutoff 2027-03-01T{cutoff}Z --offer-time {offer_time} --round-time {round_time}"
}

pub const dispatch_day = dispatch_with()

pub fn move(ride: Str, time: Str) -> CommandResult {
  run_command("move day {ride} 2027-03-02T{time}+01:00")
}

// ## What they print

pub const moved_to_half_past = "Moved R1 to 2027-03-02 05:30."

pub fn done(line: Str) -> CommandResult { CommandResult { stdout: "{line}\n" } }

pub fn done_but_unsent(line: Str) -> CommandResult {
  CommandResult { exit_code: 3, stdout: "{line}\nRun dispatch again to send the messages.\n" }
}

pub fn refused(message: Str) -> CommandResult {
  CommandResult { exit_code: 2, stderr: "rides: {message}\n" }
}

// ## What the gateway was sent, and when

pub fn receipts_to(driver: Str) -> List<Text> {
  Peers.receipts_to(driver).map(receipt => {
    lists = [("has", receipt.rides), ("missed", receipt.missed), ("waits for", receipt.waiting)]
    lists
      .filter(((_, names)) => not names.is_empty())
      .map(((verb, names)) => "{verb} {names.join(" ")}")
      .join(", ")
  })
}

pub fn last_text(phone: Str) -> Text {
  Peers.messages.values().last_where(message => message.to == phone)?.text else ""
}

// The time that's `offset` from the cutoff of `dispatch_day`.
pub fn from_cutoff(offset: Duration) -> Moment {
  (Stamp.parse("2027-03-01T09:01Z") else panic("that's a time")).at + offset
}

// The command looks at the time once a second, and the simulated disk and network add a little.
pub fn is_just_after(time: Moment, due: Moment) -> Bool { due <= time < due + 1.5s }
