// Opens a file that was examined earlier, unless it has changed or that would disturb a program.
import file_details
import io
import system
import unix { Metadata }
import ./leases { Leases }
import ./procfs
import ./target { File }
import ./usage { FileId }

pub fn open(path: Str, file: File, edit leases: Leases) -> io.File {
  claim before file_details.open_regular_file(_) { last Leases.has(_, file.id) returned false }

  check_can_open(path, file, edit leases)
  opened = file_details.open_regular_file(system.any_path(path))
  check_unchanged(opened, file)
  opened
}

pub fn check_can_open(path: Str, file: File, edit leases: Leases) {
  check_path(path, file)
  is_busy = leases.has(file.id) catch procfs.Malformed(_) { fail io.error("/proc/locks", :other) }
  if is_busy { fail io.error(system.any_path(path), :busy) }
}

pub fn check_path(path: Str, file: File) {
  found = file_details.metadata(system.any_path(path), follow: true)
  if found is not some(details) or not is_unchanged(details, file) {
    fail io.error(system.any_path(path), :changed)
  }
}

pub fn check_unchanged(opened: io.File, file: File) {
  if not is_unchanged(file_details.metadata_of(opened), file) { fail opened.error(:changed) }
}

fn is_unchanged(details: Metadata, file: File) -> Bool {
  FileId.of(details) == file.id and details.changed == file.changed_at and details.size == file.size
}
