// Keeps the evening in one file, which is replaced whole, so a crash leaves the old or the new.
import bytes
import crc
import io
import ./evening { Evening }

pub data Damaged {}

// Only one Store for a folder is open at a time. `written` is what this run last saved. It starts
// empty, since a file that an earlier run left may not have reached the disk.
pub unique type Store { folder: Path, lock: io.Lock, pub readonly written: List<u8> = [] }

// Fails with `busy` if another run has it open.
pub fn Store.open(folder: Path) -> Store {
  claim if succeeds { result.written.is_empty() }

  Store { folder, lock: io.lock("{folder}/", 0s) }
}

pub fn Store.save(edit self, evening: Evening) {
  // It only returns once this evening is on the disk.
  claim if succeeds { @written == file_contents(evening) }
  claim @written == old @written or (last io.save(_, data, true) returned _ and data == @written)

  contents = file_contents(evening)
  if contents == @written { return }
  io.save("{@folder}/evening.state", contents)
  @written = contents
}

// Returns none if no evening has begun in this folder.
pub fn load(folder: Path) -> Evening? {
  contents = io.read("{folder}/evening.state") catch io.Error { reason: :missing, .. } {
    return none
  }

  checksum = contents.be32(0) else fail Damaged {}
  if checksum != crc.crc32c(0, contents[4..]) { fail Damaged {} }
  bytes.try_decode<Evening>(contents[4..]) else fail Damaged {}
}

fn file_contents(evening: Evening) -> List<u8> {
  encoded = bytes.encode(evening)
  concat([crc.crc32c(0, encoded).be_bytes(), encoded])
}
