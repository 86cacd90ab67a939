// Finds the update's files among those that a process has registered with an io_uring.
import file_details
import io
import system
import ./findings { Findings }
import ./lookup { Lookup }
import ./proc_files { read }
import ./procfs { is_of_another_file }
import ./usage { FileId }

const max_tries = 100_000  // to catch a ring between two jobs, which takes about 1 s

// What's remembered of one process's anonymous inodes, any of which may be a ring.
pub type Rings {
  not_rings: Set<FileId> = Set(),  // those that have turned out to be something else
  awaited: Set<FileId> = Set(),    // those that we won't wait for again
}

pub fn Rings.new() -> Rings { Rings {} }

pub fn Rings.await_again(edit self) { @awaited.clear() }

// Only fdinfo shows whether this is an io_uring, since std won't read a link's text in /proc. Each
// ring has its own inode, while most of the rest share one, and so only need reading once.
pub fn Rings.add(
  edit self,
  thread: Str,
  number: Str,
  inode: FileId,
  files: Lookup,
  edit findings: Findings,
) {
  claim findings.has_all_of(old findings)
  claim every it in findings.accesses { (old findings).accesses.has(it) or it.1 == :registered }
  claim if succeeds and not (old @not_rings).has(inode) {
    last procfs.parse_ring_paths returned parsed
      and if parsed is some(paths) { has_registered(findings, paths, files) }
  }

  if @not_rings.has(inode) { return }

  info = @wait_for(thread, number, inode, edit findings)
  if procfs.parse_ring_paths(info) is some(paths) {
    add_registered(paths, files, edit findings)
  } else if not procfs.is_bare_descriptor(info) and not is_of_another_file(info, inode) {
    _ = @not_rings.add(inode)
  }
}

// Returns the descriptor's fdinfo. If it's a ring that's too busy to show its files, that's read
// until it does. Every thread has the same ring, so we only wait once.
fn Rings.wait_for(
  edit self,
  thread: Str,
  number: Str,
  inode: FileId,
  edit findings: Findings,
) -> List<u8> {
  var info = read("{thread}/fdinfo/{number}")
  if @awaited.has(inode) { return info }

  if is_silent(info, inode) and procfs.parse_mapped_rings(read("{thread}/maps")).has(inode) {
    for _ in 0..max_tries {
      info = read("{thread}/fdinfo/{number}")
      if not is_silent(info, inode) { break }
    }

    if is_silent(info, inode) { findings.add_problem("its io_uring is too busy to examine") }
  }

  if not is_of_another_file(info, inode) { _ = @awaited.add(inode) }
  info
}

fn is_silent(fdinfo: [u8], inode: FileId) -> Bool {
  procfs.is_bare_descriptor(fdinfo) and not is_of_another_file(fdinfo, inode)
}

// True if each of the paths was looked up, and is recorded if it led to one of the update's files.
spec fn has_registered(findings: Findings, paths: [Text], files: Lookup) -> Bool {
  every name in paths {
    any registered_file(looked_up) returned found {
      looked_up == name
        and if found is some(file) and files.files.has(file) {
          findings.accesses.has((file, :registered))
        }
    }
  }
}

fn add_registered(paths: [Text], files: Lookup, edit findings: Findings) {
  claim if succeeds { has_registered(findings, paths, files) }

  // One path that can't be looked up doesn't hide the others.
  var failure: io.Error? = none
  for name in paths {
    found = registered_file(name) catch e {
      failure = e
      continue
    }

    if found is some(file) and files.has(file) { findings.add_access(file, :registered) }
  }

  if failure is some(e) { fail e }
}

// Returns none if the path leads nowhere, as when the kernel has added " (deleted)" to it.
fn registered_file(name: Str) -> FileId? {
  claim if last file_details.metadata returned some(found) {
    succeeds and result == FileId.of(found)
  }

  details = file_details.metadata(system.any_path(name), follow: true) catch e {
    // That ending can make a name longer than any file's may be.
    if e.reason == :invalid and name.ends_with(" (deleted)") { return none }
    fail e
  }

  FileId.of(try details)
}
