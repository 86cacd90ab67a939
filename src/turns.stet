// Makes runs of the tool take turns with the files that they have in common.
//
// Locking the files themselves would disturb their programs, and locking their folders would hold
// up unrelated runs and miss hard links. So a run locks bytes of the root folder, at its files'
// inode numbers. A folder only takes shared locks, which are in nobody's way and end with their
// process. Each run locks before it looks for another's locks, so at least one of two will see the
// other.
import io
import system { Disk }
import ./usage { FileId }

// Each lock slows the kernel down, so many files share one. That can only make a run wait.
const max_locks = 256
const root_bytes = 1 << 61

// No other run has a turn with the same files until this is dropped.
pub type Turn { root: io.Folder }

data Span { start: Int, size: Int }

// Returns none if `should_stop` returns true first.
pub fn wait_for(files: Set<FileId>, should_stop: fn() -> Bool) -> Turn? {
  claim never uses files except [files.read, Disk.lock, should_stop]

  spans = spans_for(files)
  while not should_stop() {
    if try_turn(spans) is some(turn) { return turn }

    // If two runs have seen each other, they mustn't keep coming back together.
    _ = Timer.sleep(1ms * (1 + Random.below(20)))
  }

  none
}

fn try_turn(spans: [Span]) -> Turn? {
  root = io.Folder.open_to_read("/")
  for span in spans {
    if Disk.lock(root.handle, span.start, span.size, :shared) is :failed(reason) {
      fail root.error("", reason)
    }
  }

  for span in spans {
    match Disk.is_locked(root.handle, span.start, span.size) {
      :unlocked => {}
      :locked => return none
      :failed(reason) => fail root.error("", reason)
    }
  }

  Turn { root }
}

fn spans_for(files: Set<FileId>) -> List<Span> {
  bytes = files.map(file => file.inode.floor_mod(root_bytes)).sorted()
  bytes.chunks(bytes.size / max_locks + 1)
    .map(chunk => Span { start: chunk[0], size: chunk[chunk.size - 1] - chunk[0] + 1 })
}
