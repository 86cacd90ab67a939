// What a scan and a look find: how running programs are using files, and which files have changed.
import io
import unix { Metadata }

// Names a file whatever its path, so all of a file's hard links have the same FileId.
pub data FileId { device: Int, inode: Int }

pub fn FileId.of(details: Metadata) -> FileId {
  FileId { device: details.device, inode: details.inode }
}

// `name` is empty if it couldn't be read.
pub data Program { pid: Int, name: Text }

pub table LockKind | title: Str {
  flock            | "flock"
  record           | "record lock"
  lease            | "lease"
}

pub data Lock { kind: LockKind, is_exclusive: Bool }

pub type Access =
  | reading(position: Int)
  | writing(position: Int)
  | appending
  | mapping           // The program's own stores never reach the file.
  | writable_mapping  // They do, or will after an mprotect.
  | registered        // with an io_uring, which doesn't show whether it can write
  | locking(Lock)

// `program` is none for a lock that couldn't be traced to its holder.
pub data Use { program: Program?, access: Access }

// A process that may be using any file, for all that we could see.
pub data Unreadable { program: Program, reason: Text }

// What one pass over the processes and the kernel's table of locks found.
pub data Scan {
  uses: Map<FileId, List<Use>> = Map(),
  unreadable: List<Unreadable> = [],
  began_at: MonotonicTime = MonotonicTime.distant_past(),  // A use that began later may be missing.
}

pub fn Scan.uses_of(self, file: FileId) -> [Use] {
  claim if @uses.get(file) is some(found) { result == found } else { result.is_empty() }

  @uses.get(file) else return []
}

// All that's known of the existing files at one time. A look compares them with their new contents,
// makes a scan, and then looks each one up again.
pub data Look {
  same: Set<FileId> = Set(),                  // the files that held their new contents
  uncompared: Map<FileId, io.Error> = Map(),  // the files for which that couldn't be told
  scan: Scan = Scan {},
  changed: Set<FileId> = Set(),  // the files that have been changed or replaced during this run
  ended_at: MonotonicTime = MonotonicTime.distant_past(),
}

pub fn Look.is_still_same(self, file: FileId) -> Bool { @same.has(file) and not @changed.has(file) }
