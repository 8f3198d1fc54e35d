import system { FakeDisk }
import ./samples { minute, valley }
import ./stamp { Stamp }

with Fs, Disk, FileInfo, FileControl = FakeDisk.new()

fn save_an_evening() -> Evening {
  var evening = Evening.new("e1", Stamp { at: minute(100) }, valley([(300, 1, 0)], [(1, 0, 600)]))
  io.make_folders("day")
  expect load("day") is none

  var store = Store.open("day")
  store.save(evening)
  evening.make_offers(10m, minute(0))
  store.save(evening)
  evening
}

test "the last evening that was saved outlasts a power cut" {
  evening = save_an_evening()
  Disk.restart(0)
  expect load("day") == evening
}

test "a damaged file is refused, and not taken for a new evening" (position: u16, is_cut: Bool) {
  _ = save_an_evening()
  var contents = io.read("day/evening.state")
  at = Int(position) % contents.size
  if is_cut { contents.truncate(at) } else { contents[at] ^= 1 }
  io.save("day/evening.state", contents)
  expect load("day") fails Damaged {}
}

test "a folder is open for one run at a time" {
  io.make_folders("day")
  _first = Store.open("day")
  expect Store.open("day") fails io.Error { reason: :busy, .. }
}
