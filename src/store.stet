// Keeps the evening in one file, which is replaced whole, so a crash leaves the old or the new.
//
// Commands take turns with it, and whoever holds the folder's lock has the turn. A dispatch keeps
// the turn while it sends, so no change can make a message untrue as it goes out. There are two
// more locks: queue.lock is shared by those who are waiting for the turn, and dispatch.lock is held
// by a dispatch for as long as it runs.
import bytes
import crc
import io
import ./evening { Evening }

// A dispatch's turn takes about 6 seconds if its calls time out, and a change has 15 in all.
const turn_wait = 12s
const join_queue_wait = 1s

// How long a dispatch lets the queue go first. One who is frozen in it mustn't stop the evening.
const queue_wait = 5s

pub data Damaged {}

// An open Store has the turn, except during `step_aside`. `written` is what this run last saved. It
// starts empty, since a file that another run left may not have reached the disk.
pub unique type Store {
  folder: Path,
  turn: io.Lock?,
  dispatching: io.File? = none,
  pub readonly written: List<u8> = [],
}

// Fails with `busy` if the turn doesn't come in time.
pub fn Store.open(folder: Path) -> Store {
  claim if succeeds { result.written.is_empty() }

  turn = io.lock("{folder}/", 0s) catch io.Error { reason: :busy, .. } { queue_for_turn(folder) }
  Store { folder, turn }
}

fn queue_for_turn(folder: Path) -> io.Lock {
  _place = lock_file("{folder}/queue.lock", join_queue_wait, shared: true)
  io.lock("{folder}/", turn_wait)
}

// Unlike io.lock, this makes a file that's open to the same users as the evening's own.
fn lock_file(path: Path, wait: Duration, shared: Bool = false) -> io.File {
  file = io.open_to_write(path, durable: false)
  file.lock(wait, shared)
  file
}

// Also fails with `busy` if another dispatch is running.
pub fn Store.open_to_dispatch(folder: Path) -> Store {
  claim if succeeds { result.written.is_empty() }

  var store = Store.open(folder)
  store.dispatching = lock_file("{folder}/dispatch.lock", 0s)
  store
}

// The answer holds for this turn, unless the dispatch is stopped.
pub fn Store.has_running_dispatch(self) -> Bool {
  _ = lock_file("{@folder}/dispatch.lock", 0s) catch io.Error { reason: :busy, .. } { return true }
  false
}

// A dispatch stops counting as one before it gives up its last turn, or a change could leave its
// messages to a dispatch that had finished.
pub fn Store.close(take self) { @dispatching = none }

// Saves the evening, and lets other commands have their turns during `work`. The evening then has
// their changes.
pub fn Store.step_aside<T: Owned>(edit self, edit evening: Evening, work: fn(Evening) -> T) -> T {
  claim if succeeds {
    last Store.save(_, was) returned _ and identical(was, old evening)
  }

  // The evening only changes to one that's read after that save.
  claim if succeeds {
    if last decode returned was {
      identical(was, evening) and after Store.save returned _ { decode returned _ }
    } else {
      decode never called and identical(evening, old evening)
    }
  }

  @save(evening)
  @turn = none
  result = work(evening)
  @take_turn_back()
  if @load_if_changed() is some(changed) { evening = changed }
  result
}

// Locks don't serve their waiters in order, so a busy dispatch would otherwise keep them all out.
fn Store.take_turn_back(edit self) {
  { _ = lock_file("{@folder}/queue.lock", queue_wait) } catch io.Error { reason: :busy, .. } {}
  @turn = io.lock("{@folder}/")
}

// Checking a large evening's rules is too slow to do in every turn.
fn Store.load_if_changed(edit self) -> Evening? {
  contents = read_file(@folder)
  if contents == @written { return none }
  @written = []
  decode(try contents)
}

pub fn Store.save(edit self, evening: Evening) {
  // It only returns once this evening is on the disk.
  claim if succeeds { @written == file_contents(evening) }
  claim @written == old @written or (last io.save(_, data, true) returned _ and data == @written)

  contents = file_contents(evening)
  if contents == @written { return }
  io.save("{@folder}/evening.state", contents)
  @written = contents
}

pub fn has_evening(folder: Path) -> Bool { io.exists("{folder}/evening.state") }

// Returns none if no evening has begun in this folder.
pub fn load(folder: Path) -> Evening? { decode(try read_file(folder)) }

fn read_file(folder: Path) -> List<u8>? {
  io.read("{folder}/evening.state") catch io.Error { reason: :missing, .. } { none }
}

pub fn decode(contents: [u8]) -> Evening {
  checksum = contents.be32(0) else fail Damaged {}
  if checksum != crc.crc32c(0, contents[4..]) { fail Damaged {} }
  bytes.try_decode<Evening>(contents[4..]) else fail Damaged {}
}

fn file_contents(evening: Evening) -> List<u8> {
  encoded = bytes.encode(evening)
  concat([crc.crc32c(0, encoded).be_bytes(), encoded])
}
