// The move command, and changes that are made once the drivers have set out.
import server/scenarios {
  CommandResult, Peers, move_clock, read_file_bytes, run_command, start_command, wait,
}
import ../fake_gateway { FakeGateway }
import ./commands {
  dispatch_day, done, done_but_unsent, last_text, move, moved_to_half_past, receipts_to, refused,
}
import ./mornings {
  finish_with_mia_accepting, first_passenger, mia, ride_row, rides, start_with_mia_accepting,
  start_with_two_refused_rides, with_four_rides_finished, with_mia_alone, with_mia_and_noor,
  write_rides, write_travel,
}

with scenarios, Peers = FakeGateway.new()

// ## Moving

test "a move is refused for a time that can't be read, and then if no evening has begun" {
  (ride, time, message) = each(
    ("R1", "2035-03-10T05:30+01:00", "no evening has begun in this folder"),
    ("R2", "2035-03-10T06:30Z", "no evening has begun in this folder"),
    ("R1", "2035-03-10T05:30", `"2035-03-10T05:30" isn't a time like 2027-01-09T05:30+01:00`),
    ("R9", "sunrise", `"sunrise" isn't a time like 2027-01-09T05:30+01:00`),
  )
  with_mia_and_noor(() => {
    planned = run_command("plan day")
    expect run_command("move day {ride} {time}") == refused(message)
    expect planned.exit_code == 0 and run_command("plan day") == planned
    expect run_command("status day") == refused("no evening has begun in this folder")
  })
}

test "a moved ride's driver is told at once, and its passenger at the cutoff" {
  with_mia_and_noor(() => {
    running = start_with_mia_accepting()
    expect move("R1", "05:30") == done(moved_to_half_past)
    wait(1.5s)
    expect Peers.told(mia).last() == "update Mia R1 R2" and Peers.told(first_passenger) == []
    expect last_text(mia).contains("R1 at 2027-03-02 05:30")

    (sent, saved) = (Peers.messages.size, read_file_bytes("day/evening.state"))
    expect move("R1", "05:30") == done(moved_to_half_past)
    expect read_file_bytes("day/evening.state") == saved
    expect running.wait_for_exit(1m) == 0 and Peers.messages.size == sent + 2
    expect Peers.told(first_passenger) == ["confirmation Mia R1"]
    expect last_text(first_passenger).contains("05:30")
  })
}

test "a move after the evening has finished is sent by the next run, which doesn't blame the files" {
  with_mia_and_noor(() => {
    finish_with_mia_accepting()
    if each(true, false) { expect move("R1", "05:30").exit_code == 3 }
    expect move("R1", "08:15") == done_but_unsent("Moved R1 to 2027-03-02 08:15.")
    expected = """
      Mia (30 min empty):
        R2 at 2027-03-02 07:00, Town to Airport
        R1 at 2027-03-02 08:15, Town to Airport
      Covered 2 of 2 rides, with 30 min of empty driving.

      """
    expect run_command(dispatch_day) == CommandResult { stdout: expected }
    expect Peers.told(mia).last_items(2) == ["receipt Mia R1 R2", "update Mia R2 R1"]
    expect Peers.told(first_passenger) == ["confirmation Mia R1", "confirmation Mia R1"]
    expect last_text(first_passenger).contains("08:15")

    write_rides([ride_row(1, "05:01", "Town", "Airport"), ride_row(2, "07:00", "Town", "Airport")])
    expect run_command(dispatch_day).stderr.contains("the CSV files have changed")
  })
}

test "a time that was given by the wrong offset can be corrected" {
  with_mia_and_noor(() => {
    finish_with_mia_accepting()
    expect run_command("move day R1 2027-03-02T04:30Z").exit_code == 3
    expect run_command(dispatch_day).exit_code == 0 and last_text(mia).contains("04:30")

    expect move("R1", "05:30") == done_but_unsent(moved_to_half_past)
    expect run_command("status day").stdout.contains("empty):\n  R1 at 2027-03-02 05:30")
    sent = Peers.messages.size
    expect run_command(dispatch_day).exit_code == 0 and Peers.told(mia).last() == "update Mia R1 R2"
    expect [first_passenger, mia].all(phone => last_text(phone).contains("R1 at 2027-03-02 05:30"))

    expect move("R1", "05:30") == done(moved_to_half_past)
    expect run_command(dispatch_day).stderr == "" and Peers.messages.size == sent + 2
  })
}

test "an answer in time misses a ride that was moved, which is then offered at its new time" {
  with_mia_alone(() => {
    running = start_with_mia_accepting(after: 9s)
    expect move("R1", "05:30") == done(moved_to_half_past)
    expect running.wait_for_exit(1m) == 0
    expect Peers.told(mia)
      == ["offer Mia R1 R2", "receipt Mia R2 -R1", "offer Mia R1", "receipt Mia R1 R2"]
    expect not Peers.receipts_to("Mia")[0].text.contains("late")
    expect Peers.messages.any((_, sent) => sent.kind == "offer" and sent.text.contains("05:30"))
  })
}

test "a moved ride is offered to those who passed on it, and an old offer neither wins nor waits" {
  answer_after = each(0s, 5s)  // R1 is then free, or on offer to Noor.
  with_mia_and_noor(() => {
    write_rides([ride_row(1, "05:00", "Town", "Airport")])
    Peers.set_habit("Noor", [], 1s)
    running = start_command(dispatch_day)
    wait(20s)
    Peers.set_habit("Noor", [], 8s)
    expect Peers.offers() == ["Mia R1", "Noor R1"] and move("R1", "05:30").exit_code == 0
    wait(answer_after)
    Peers.add_reply("Mia", 1, ["R1"])

    expect running.wait_for_exit(1m) == 1 and receipts_to("Mia") == ["missed R1"]
    expect not Peers.receipts_to("Mia")[0].text.contains("late")
    expect Peers.offers() == ["Mia R1", "Mia R1", "Noor R1", "Noor R1"]
  })
}

test "a moved ride isn't offered to a driver who was released from it" {
  with_mia_and_noor(() => {
    running = start_with_mia_accepting()
    expect run_command("release day R1 Mia").exit_code == 0
    wait(10s)
    expect move("R1", "05:30").exit_code == 0 and running.wait_for_exit(1m) == 1
    expect Peers.offers() == ["Mia R1", "Mia R2", "Noor R1", "Noor R1", "Noor R2"]
  })
}

test "after the notices, a moved ride with no driver gets a warning, and goes by its new time" {
  with_mia_and_noor(() => {
    expect start_with_two_refused_rides().wait_for_exit(1m) == 1
    offers = Peers.offers()
    expect move("R1", "05:30") == done_but_unsent(moved_to_half_past)
    expect run_command(dispatch_day).exit_code == 1 and Peers.offers() == offers
    expect Peers.told(first_passenger) == ["warning R1", "warning R1"]
    expect last_text(first_passenger).contains("05:30")

    expect run_command("assign day R2 Mia").exit_code == 3 and move("R1", "06:00").exit_code == 3
    expect run_command("who day R1").stdout.contains("Mia")
    expect run_command("assign day R1 Mia").exit_code == 3
  })
}

// The gateway also checks that each try under a key has the same words.
test "a confirmation that keeps failing is replaced by one with the new time, under a new key" {
  with_mia_and_noor(() => {
    running = start_with_mia_accepting()
    Peers.has_broken_messages = true
    wait(80s)
    expect move("R1", "05:30") == done(moved_to_half_past)
    Peers.has_broken_messages = false
    expect running.wait_for_exit(1m) == 0 and Peers.told(first_passenger) == ["confirmation Mia R1"]
    expect last_text(first_passenger).contains("05:30")
  })
}

test "a move that's refused says why, and changes nothing" {
  with_four_rides_finished(() => {
    expect run_command("cancel day R4").exit_code == 3
    saved = read_file_bytes("day/evening.state")
    expect run_command("move day R3 2027-03-01T{each("09:01Z", "10:01+01:00", "08:00Z")}")
      == refused("the new time of R3 has to be after the cutoff, at 2027-03-01 09:01")
    expect move("R9", "05:30") == refused("there's no ride R9")
    expect move("R4", each("05:30", "05:59")) == refused("R4 has been cancelled")

    stranded = "Mia has R1, and couldn't make the new time"
    expect move("R1", "06:01")
      == refused("{stranded}: it clashes with R2, which is theirs. To move it, release it first")
    expect move("R1", "08:31")
      == refused("{stranded}: their hours end before its drop-off. To move it, release it first")

    move_clock(20h)  // It's now just after 06:00 by the rides' clock.
    expect move("R3", "05:59") == refused("the new time of R3 has already passed")
    expect read_file_bytes("day/evening.state") == saved
  })
}

test "a ride can't be moved to the cutoff while the dispatch is running, but can be just after it" {
  with_mia_and_noor(() => {
    _ = start_with_two_refused_rides()
    expect run_command("move day R1 2027-03-01T09:01Z").exit_code == 2
    expect run_command("status day").stdout.contains("R1 at 2027-03-02 05:00")
    expect run_command("move day R1 2027-03-01T09:02Z") == done("Moved R1 to 2027-03-01 09:02.")
  })
}

// ## Drivers on the road

// The evening has finished, with R1 at 05:00 and one more ride. It's then `minutes` after 05:00.
fn with_mia_on_the_road(other_ride: Text, accepted: List<Text>, minutes: Int, scene: fn()) {
  with_mia_alone(() => {
    write_rides([ride_row(1, "05:00", "Town", "Airport"), other_ride])
    write_travel(["Town,Airport,30", "Harbor,Airport,20", "Harbor,Town,40"])
    Peers.set_habit("Mia", accepted, 1s)
    has_both = accepted.size == 2
    expect run_command(dispatch_day).exit_code == if has_both { 0 } else { 1 }

    // That ended just after 10:01 by the rides' clock, and the commands need a moment too.
    move_clock(18h + 59m + 1m * minutes - 5s)
    scene()
  })
}

test "a driver who is due at the airport can be given a ride that leaves from there" {
  with_mia_on_the_road(ride_row(3, "05:31", "Airport", "Town"), ["R1"], 1, () => {
    expect run_command("who day R3") == done("Mia (+15550201) adds 0 min empty")
    expect run_command("assign day R3 Mia") == done_but_unsent("Assigned R3 to Mia.")
  })
}

test "a ride can be brought forward to when its driver is due there, and no further" {
  with_mia_on_the_road(ride_row(3, "05:36", "Airport", "Town"), ["R1", "R3"], 1, () => {
    expect move("R3", "05:29").exit_code == 2
    expect move("R3", "05:30") == done_but_unsent("Moved R3 to 2027-03-02 05:30.")
  })
}

test "once a drop-off is due, its driver may be there or back at their base" {
  (from, minutes, exit_code) = each(("Town", 110, 3), ("Harbor", 100, 3), ("Harbor", 101, 2))
  with_mia_on_the_road(ride_row(2, "07:00", from, "Airport"), ["R1"], minutes, () => {
    expect run_command("assign day R2 Mia").exit_code == exit_code
  })
}
