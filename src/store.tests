import system { FakeDisk }
import tasks
import ./board { Board }
import ./offers { Offers }
import ./outbox { Outbox }
import ./samples { minute, valley }
import ./stamp { Stamp }

with Fs, Disk, FileInfo, FileControl = FakeDisk.new()

fn save_an_evening() -> Evening {
  var evening = Evening.new("e1", Stamp { at: minute(100) }, valley([(300, 1, 0)], [(1, 0, 600)]))
  io.make_folders("day")
  expect load("day") is none

  var store = Store.open("day")
  store.save(evening)
  evening.make_offers(evening.next_runs(minute(0)), 10m, minute(0))
  store.save(evening)
  evening
}

test "the last evening that was saved outlasts a power cut" {
  evening = save_an_evening()
  Disk.restart(0)
  expect load("day") == evening
}

test "a damaged file is refused, and not taken for a new evening" (position: u16, is_cut: Bool) {
  _ = save_an_evening()
  var contents = io.read("day/evening.state")
  at = Int(position) % contents.size
  if is_cut { contents.truncate(at) } else { contents[at] ^= 1 }
  io.save("day/evening.state", contents)
  expect load("day") fails Damaged {}
}

// An evening's fields, without its rules.
data Forged is bytes.Bytes { id: Text, cutoff: Stamp, board: Board, offers: Offers, outbox: Outbox }

test "a file with a good checksum is refused if its offers and its board disagree" {
  (has_board, has_offers) = each((true, true), (true, false), (false, true))
  evening = save_an_evening()
  schedule = evening.board.schedule
  encoded = bytes.encode(Forged {
    id: evening.id,
    cutoff: evening.cutoff,
    board: if has_board { evening.board } else { Board.new(schedule) },
    offers: if has_offers { evening.offers } else { Offers.new(schedule) },
    outbox: Outbox.new(),
  })

  io.save("day/evening.state", concat([crc.crc32c(0, encoded).be_bytes(), encoded]))
  if has_board and has_offers {
    expect load("day") is not none
  } else {
    expect load("day") fails Damaged {}
  }
}

test "a folder is open for one run at a time" {
  io.make_folders("day")
  _first = Store.open("day")
  expect Store.open("day") fails io.Error { reason: :busy, .. }
}

// Hears one reply, as a mark that this command had its turn.
fn mark_evening(edit evening: Evening) { _ = evening.hear(none, minute(1)) }

fn run_a_command() {
  var store = Store.open("day")
  var evening = load("day") else panic("it has begun")
  mark_evening(edit evening)
  _ = tasks.sleep(200ms)
  store.save(evening)
}

test "commands that come together all get their turns from a dispatch that never rests" {
  var evening = save_an_evening()
  var dispatch = Store.open_to_dispatch("day")
  started = Clock.monotonic()
  _ = tasks.all(
    () => for _ in 0..2 {
      _ = tasks.sleep(6s)
      mark_evening(edit evening)
      dispatch.step_aside(edit evening, _ => {})
    },
    () => {
      _ = tasks.map_index(5, _ => run_a_command())
      expect Clock.monotonic() - started < 8s
    },
  )

  expect evening.replies_read == 7 and load("day") == evening
}

test "a command that's frozen in the queue doesn't stop a dispatch" {
  var evening = save_an_evening()
  var dispatch = Store.open_to_dispatch("day")
  _frozen = lock_file("day/queue.lock", 0s, shared: true)
  expect dispatch.step_aside(edit evening, _ => 1) == 1
}

test "a dispatch saves its evening again if the file has been removed" {
  var evening = save_an_evening()
  var dispatch = Store.open_to_dispatch("day")
  dispatch.step_aside(edit evening, _ => io.remove("day/evening.state") catch _ {
    panic("it's there")
  })

  dispatch.save(evening)
  expect load("day") == evening
}

test "a command gives up on a turn that's never given back, within its 15 seconds" {
  _ = save_an_evening()
  _frozen = Store.open_to_dispatch("day")
  started = Clock.monotonic()
  expect Store.open("day") fails io.Error { reason: :busy, .. }
  expect 10s < Clock.monotonic() - started <= 13s
}
