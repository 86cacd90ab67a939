// What running programs are doing with files.
import unix { Metadata }

// Names a file whatever its path, so all of a file's hard links have the same FileId.
pub data FileId { device: Int, inode: Int }

pub fn FileId.of(details: Metadata) -> FileId {
  FileId { device: details.device, inode: details.inode }
}

// `name` is empty if it couldn't be read.
pub data Program { pid: Int, name: Text }

pub table LockKind | title: Str {
  flock            | "flock"
  record           | "record lock"
  lease            | "lease"
}

pub data Lock { kind: LockKind, is_exclusive: Bool }

pub type Access =
  | reading(position: Int)
  | writing(position: Int)
  | appending
  | mapping           // The program's own stores never reach the file.
  | writable_mapping  // They do, or will after an mprotect.
  | registered        // with an io_uring, which doesn't show whether it can write
  | locking(Lock)

// `program` is none for a lock that couldn't be traced to its holder.
pub data Use { program: Program?, access: Access }

// A process that may be using any file, for all that we could see.
pub data Unreadable { program: Program, reason: Text }

pub data Survey {
  uses: Map<FileId, List<Use>> = Map(),
  unreadable: List<Unreadable> = [],
  changed: Set<FileId> = Set(),  // the files that were changed or replaced during the scan
  matching: Set<FileId> = Set(),  // the files that held their new contents just before it
  began_at: MonotonicTime = MonotonicTime.distant_past(),  // A use that began later may be missing.
}

pub fn Survey.uses_of(self, file: FileId) -> [Use] {
  claim if @uses.get(file) is some(found) { result == found } else { result.is_empty() }

  @uses.get(file) else return []
}

pub fn Survey.is_up_to_date(self, file: FileId) -> Bool {
  @matching.has(file) and not @changed.has(file)
}
