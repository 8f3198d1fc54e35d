// The commands who, cancel, release and assign.
import server/scenarios {
  CommandResult, Peers, move_clock, power_loss, read_file_bytes, run_command, start_command, wait,
}
import ../fake_gateway { FakeGateway }
import ./commands { dispatch_day, done, done_but_unsent, from_cutoff, is_just_after, refused }
import ./mornings {
  finish_with_mia_accepting, first_passenger, mia, noor, ride_row, start_with_mia_accepting,
  with_four_rides_finished, with_harbor, with_mia_alone, with_mia_and_noor, write_drivers,
  write_rides,
}

with scenarios, Peers = FakeGateway.new()

// ## Who could take a ride

test "before an evening, who lists the nearest first, and ties as drivers.csv has them" {
  with_harbor(() => {
    write_drivers([
      ("Mia", "Airport", "04:00", "09:00"),
      ("Noor", "Harbor", "04:00", "09:00"),
      ("Zoe", "Town", "04:00", "09:00"),
      ("Ada", "Town", "04:00", "09:00"),
    ])
    from_town = """
      Zoe (+15550203) adds 0 min empty
      Ada (+15550204) adds 0 min empty
      Noor (+15550202) adds 10 min empty
      Mia (+15550201) adds 30 min empty

      """
    from_harbor = """
      Noor (+15550202) adds 0 min empty
      Zoe (+15550203) adds 25 min empty
      Ada (+15550204) adds 25 min empty
      Mia (+15550201) adds 35 min empty

      """
    expect run_command("who day R1") == CommandResult { stdout: from_town }
    expect run_command("who day R2") == CommandResult { stdout: from_harbor }
    expect read_file_bytes("day/evening.state") is none
  })
}

test "who goes by each driver's hours to the minute, and by the clock" {
  with_harbor(() => {
    write_drivers([
      ("Mia", "Airport", "04:30", "09:00"),
      ("Noor", "Airport", "04:31", "09:00"),
      ("Omar", "Town", "04:00", "05:30"),
      ("Pia", "Town", "04:00", "05:29"),
    ])
    omar = "Omar (+15550203) adds 0 min empty\n"
    expect run_command("who day R1")
      == CommandResult { stdout: "{omar}Mia (+15550201) adds 30 min empty\n" }
    expect run_command("who day R2")
      == CommandResult { exit_code: 1, stdout: "Nobody can take R2.\n" }
    expect run_command("who day R9") == refused("there's no ride R9")

    move_clock(18h + 31m)  // It's now 04:31 by the rides' clock.
    expect run_command("who day R1") == CommandResult { stdout: omar }
  })
}

test "who counts a driver's other rides, and leaves out the ride's own driver" {
  with_four_rides_finished(() => {
    expect run_command("who day R3") == CommandResult {
      stdout: "Mia (+15550201) adds -30 min empty\nNoor (+15550202) adds 30 min empty\n",
    }

    expect run_command("who day {each("R1", "R4")}")
      == CommandResult { stdout: "Noor (+15550202) adds 0 min empty\n" }
  })
}

// ## Cancelling

test "a cancelled ride's passenger and driver are told at once, and the report sets it apart" {
  with_mia_and_noor(() => {
    running = start_with_mia_accepting()
    expect run_command("cancel day R1") == done("Cancelled R1.")
    wait(1.5s)
    expect Peers.told(first_passenger) == ["cancellation R1"]
    expect Peers.told(mia).last_items(2) == ["receipt Mia R1 R2", "update Mia R2"]

    sent = Peers.messages.size
    expect run_command("cancel day R1") == done("Cancelled R1.")
    expected = """
      Mia (0 min empty):
        R2 at 2027-03-02 07:00, Town to Airport
      Cancelled:
        R1 at 2027-03-02 05:00, Town to Airport
      Covered 1 of 1 ride, with 0 min of empty driving.

      """
    expect running.wait_for_exit(1m) == 0 and running.stdout() == expected
    expect Peers.notices() == ["+15550101 cancelled", "+15550102 Mia"]
      and Peers.messages.size == sent + 1

    saved = read_file_bytes("day/evening.state")
    expect run_command("cancel day R1") == done("Cancelled R1.")
    expect read_file_bytes("day/evening.state") == saved
    expect run_command("who day R1") == refused("R1 has been cancelled")
  })
}

test "an answer in time misses a ride that was cancelled, and gets the rest of its offer" {
  with_mia_alone(() => {
    running = start_with_mia_accepting(after: 9s)
    expect run_command("cancel day R1") == done("Cancelled R1.")
    expect run_command("status day").stdout.starts_with("Offered to Mia:\n  R2 at")
    expect running.wait_for_exit(1m) == 0 and Peers.offers() == ["Mia R1 R2"]
    expect Peers.told(mia)[1..] == ["receipt Mia R2 -R1"]
    expect not Peers.receipts_to("Mia")[0].text.contains("late")
  })
}

test "with no dispatch running, a change says to run one, and that sends its messages" {
  with_four_rides_finished(() => {
    Peers.changed = ["R3"]
    for _ in 0..2 {
      expect run_command("cancel day R3") == done_but_unsent("Cancelled R3.")
    }

    again = run_command(dispatch_day)
    expect again.exit_code == 1 and Peers.told("+15550103") == ["warning R3", "cancellation R3"]
    expect again.stdout.ends_with(
      "No driver:\n  R4 at 2027-03-02 05:59, Town to Airport\nCancelled:\n"
        + "  R3 at 2027-03-02 06:00, Airport to Town\nCovered 2 of 3 rides, with 30 min of empty driving.\n"
    )
  })
}

test "a cancellation outlasts a dispatch that's killed at once, and is sent once" {
  with_mia_and_noor(() => {
    running = start_with_mia_accepting()
    expect run_command("cancel day R1").exit_code == 0
    wait(each(0s, 500ms, 1s))
    if each(true, false) { running.signal(:kill) } else { power_loss() }
    expect run_command(dispatch_day).stdout.contains("Cancelled:\n  R1")
    expect Peers.told(first_passenger) == ["cancellation R1"]
  })
}

test "a change is refused if no evening has begun, or if it names no ride" {
  (verb, driver) = each(("cancel", ""), ("release", "Noor"), ("assign", "Noor"))
  with_mia_and_noor(() => {
    expect run_command("{verb} {each("day", "nowhere")} R2 {driver}")
      == refused("no evening has begun in this folder")
    finish_with_mia_accepting()
    expect run_command("{verb} day R9 {driver}") == refused("there's no ride R9")
  })
}

// ## Releasing

test "a released ride is offered to others, and its driver's reply doesn't win it back" {
  repeat_after = each(0s, 4s, 20s)  // R1 is then free, on offer to Noor, or free again.
  with_mia_and_noor(() => {
    running = start_with_mia_accepting()
    Peers.set_habit("Noor", [], 5s)
    expect run_command("release day R1 Noor") == refused("Noor doesn't have R1")
    expect run_command("release day R1 Mia") == done("Released R1 from Mia.")
    expect run_command("release day R1 Mia") == refused("Mia doesn't have R1")
    wait(repeat_after)
    Peers.add_reply("Mia", 1, ["R1"])

    expect running.wait_for_exit(1m) == 1 and Peers.told(first_passenger) == ["warning R1"]
    expect Peers.times_of("warning").all(time => is_just_after(time, from_cutoff(0s)))
    expect Peers.offers() == ["Mia R1", "Mia R2", "Noor R1", "Noor R2"]
    expect Peers.told(mia).last_items(2) == ["update Mia R2", "receipt Mia R2 -R1"]
    expect run_command("who day R1").stdout == "Noor (+15550202) adds 0 min empty\n"
  })
}

test "a release is refused for an unknown driver, or a ride that's only offered or is cancelled" {
  with_mia_and_noor(() => {
    _ = start_with_mia_accepting(after: 9s)
    expect run_command("release day R1 Max") == refused("there's no driver Max")
    expect run_command("release day R1 Mia") == refused("Mia doesn't have R1")
    expect run_command("cancel day R1").exit_code == 0
    expect run_command("release day R1 Mia") == refused("R1 has been cancelled")
  })
}

test "a release after the notices warns the passenger" {
  with_mia_and_noor(() => {
    finish_with_mia_accepting()
    expect run_command("release day R1 Mia") == done_but_unsent("Released R1 from Mia.")
    expect run_command(dispatch_day).exit_code == 1 and Peers.told(mia).last() == "update Mia R2"
    expect Peers.told(first_passenger) == ["confirmation Mia R1", "warning R1"]
  })
}

test "a confirmation that keeps failing is never delivered once its ride is released" {
  with_mia_and_noor(() => {
    running = start_with_mia_accepting()
    Peers.has_broken_messages = true
    wait(80s)
    expect run_command("release day R1 Mia") == done("Released R1 from Mia.")
    tries = Peers.times_of("confirmation").size
    Peers.has_broken_messages = false
    expect running.wait_for_exit(1m) == 1 and Peers.told(first_passenger) == ["warning R1"]
    expect Peers.times_of("confirmation").size == tries + 1  // That one is R2's.
  })
}

test "a confirmation that can't be delivered is no longer listed once its ride is released" {
  with_mia_and_noor(() => {
    Peers.dead_phones = [first_passenger]
    running = start_with_mia_accepting()
    expect running.wait_for_exit(1m) == 3 and running.stdout().contains("will drive you")

    expect run_command("release day R1 Mia").exit_code == 3
    expect not run_command("status day").stdout.contains("will drive you")
    Peers.dead_phones = []
    expect run_command(dispatch_day).exit_code == 1
      and Peers.told(first_passenger) == ["warning R1"]
  })
}

// ## Assigning

test "an assignment outranks an open offer, and ends the wait for its ride" {
  with_mia_and_noor(() => {
    write_rides([ride_row(1, "05:00", "Town", "Airport")])
    running = start_with_mia_accepting(after: 15s)
    Peers.set_habit("Noor", ["R1"], 9s)
    wait(10s)
    expect run_command("assign day R1 Mia") == done("Assigned R1 to Mia.")

    expect running.wait_for_exit(1m) == 0
    expect Peers.told(mia) == ["offer Mia R1", "receipt Mia R1?", "receipt Mia R1", "update Mia R1"]
    expect Peers.told(noor) == ["offer Noor R1", "receipt Noor -R1"]
    expect not Peers.receipts_to("Noor")[0].text.contains("late")
    expect Peers.told(first_passenger) == ["confirmation Mia R1"]
    expect Peers.times_of("confirmation").all(time => is_just_after(time, from_cutoff(0s)))
    expect run_command("who day R1").stdout == "Noor (+15550202) adds 0 min empty\n"
  })
}

test "an assignment after the notices releases the other driver, who may be given the ride back" {
  with_mia_and_noor(() => {
    finish_with_mia_accepting()
    sent = Peers.messages.size
    expect run_command("assign day R1 Mia") == done("Assigned R1 to Mia.")
    expect run_command("who day R1") == done("Noor (+15550202) adds 0 min empty")
    expect run_command("assign day R1 Noor") == done_but_unsent("Assigned R1 to Noor.")
    status = run_command("status day")
    expect status.exit_code == 3 and status.stdout.count("Not delivered") == 3
    expect status.stdout.contains(
      "to {mia}: Ride R1 at 2027-03-02 05:00, Town to Airport is no longer yours."
    )
    expect status.stdout.contains(
      "to {noor}: Ride R1 at 2027-03-02 05:00, Town to Airport is now yours."
    )

    expect run_command(dispatch_day).exit_code == 0 and Peers.messages.size == sent + 3
    expect Peers.told(mia).last() == "update Mia R2" and Peers.told(noor).last() == "update Noor R1"
    expect Peers.told(first_passenger) == ["confirmation Mia R1", "confirmation Noor R1"]
    expect run_command("who day R1")
      == CommandResult { exit_code: 1, stdout: "Nobody can take R1.\n" }
    expect run_command("assign day R1 Mia") == done_but_unsent("Assigned R1 to Mia.")
  })
}

test "a passenger isn't warned of a release that was made good before the warning went out" {
  driver = each("Noor", "Mia")
  with_mia_and_noor(() => {
    finish_with_mia_accepting()
    expect run_command("release day R1 Mia").exit_code == 3
    expect run_command("assign day R1 {driver}").exit_code == 3
    expect run_command(dispatch_day).exit_code == 0
    expect Peers.told(first_passenger) == ["confirmation Mia R1", "confirmation {driver} R1"]
    expect Peers.told(mia).filter(line => line.starts_with("update"))
      == [if driver == "Mia" { "update Mia R1 R2" } else { "update Mia R2" }]
  })
}

test "an assignment that's refused says why, and changes nothing" {
  with_four_rides_finished(() => {
    saved = read_file_bytes("day/evening.state")
    expect run_command("assign day R4 Mia")
      == refused("Mia can't take R4: it clashes with R1, which is theirs")
    expect run_command("assign day R4 Max") == refused("there's no driver Max")

    move_clock(20h)  // It's now just after 06:00 by the rides' clock.
    expect run_command("assign day R4 Noor")
      == refused("Noor can't take R4: it's now too late to get to it from their base")
    expect run_command("assign day R1 Mia") == done("Assigned R1 to Mia.")
    expect read_file_bytes("day/evening.state") == saved

    expect run_command("cancel day R2").exit_code == 3
    expect run_command("assign day R2 Mia") == refused("R2 has been cancelled")
  })
}

test "an assignment is refused for a driver's hours, or for a ride that's on offer to them" {
  with_harbor(() => {
    write_drivers([("Mia", "Town", "04:00", "09:00"), ("Noor", "Airport", "04:31", "05:29")])
    _ = start_command(dispatch_day)
    wait(2s)
    expect run_command("assign day R2 Mia")
      == refused("Mia can't take R2: it clashes with R1, which is on offer to them")
    expect run_command("assign day R1 Noor") == refused(
      "Noor can't take R1: their hours start too late to get to it from their base, "
        + "and their hours end before its drop-off"
    )
    expect run_command("assign day R1 Mia") == done("Assigned R1 to Mia.")
  })
}
