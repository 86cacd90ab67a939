// Opens a file that was examined earlier, unless it has changed or that would disturb a program.
import file_details
import io
import system
import unix { Metadata }
import ./lookup { Lookup }
import ./procfs { HeldLock }
import ./survey
import ./target { File }
import ./usage { FileId, Lock }

pub fn open(path: Str, file: File) -> io.File {
  claim before file_details.open_regular_file(_) { last is_leased(file.id) returned false }

  check_can_open(path, file)
  opened = file_details.open_regular_file(system.any_path(path))
  check_unchanged(opened, file)
  opened
}

pub fn check_can_open(path: Str, file: File) {
  check_path(path, file)
  is_busy = is_leased(file.id) catch procfs.Malformed(_) { fail io.error("/proc/locks", :other) }
  if is_busy { fail io.error(system.any_path(path), :busy) }
}

pub fn check_path(path: Str, file: File) {
  found = file_details.metadata(system.any_path(path), follow: true)
  if found is not some(details) or not is_unchanged(details, file) {
    fail io.error(system.any_path(path), :changed)
  }
}

pub fn check_unchanged(opened: io.File, file: File) {
  if not is_unchanged(file_details.metadata_of(opened), file) { fail opened.error(:changed) }
}

fn is_unchanged(details: Metadata, file: File) -> Bool {
  FileId.of(details) == file.id and details.changed == file.changed_at and details.size == file.size
}

// Even opening a file to read breaks an exclusive lease, and the signal for that can end its
// holder.
fn is_leased(file: FileId) -> Bool {
  has_lease(procfs.parse_lock_table(io.read("/proc/locks")), file)
}

// The one read of the kernel's table that `open` makes can miss a lease. So before opening files
// that no survey has looked at, get these, and pass them to `check_not_leased`.
pub fn all_leases() -> List<HeldLock> {
  survey.all_locks().filter(held => held.lock.kind == :lease)
}

pub fn check_not_leased(path: Str, file: File, leases: [HeldLock]) {
  is_busy = has_lease(leases, file.id) catch procfs.Malformed(_) {
    fail io.error("/proc/self/mountinfo", :other)
  }

  if is_busy { fail io.error(system.any_path(path), :busy) }
}

fn has_lease(locks: [HeldLock], file: FileId) -> Bool {
  leases = locks.filter(held => {
    held.file.inode == file.inode and held.lock == Lock { kind: :lease, is_exclusive: true }
  })

  if leases.is_empty() { return false }

  lookup = Lookup(Set.of([file]), procfs.parse_mounts(io.read("/proc/self/mountinfo")))
  leases.any(held => lookup.matches(held.file).has(file))
}
