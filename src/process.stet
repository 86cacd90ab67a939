// Finds what one process is doing with the update's files. It keeps running meanwhile, so any of
// its threads and descriptors may vanish between two reads.
import file_details
import io
import system
import ./lookup { Lookup }
import ./proc_files { has_vanished, list, path, read }
import ./procfs { HeldLock, Mapping }
import ./target
import ./threads { SwitchCounts }
import ./usage { Access, FileId, Program }

// A busy server never holds still, so there are limits to how often we try.
const max_thread_listings = 1000  // to find a live thread
const max_visits = 32             // to one thread
const max_passes = 3              // over its descriptors, in one visit
const max_descriptor_tries = 32   // to read one descriptor's file and mode together
const max_ring_tries = 100_000    // to catch an io_uring between two jobs, which takes about 1 s
const patience = 250ms            // with one process, after which each thread gets just one visit

data ElusiveThreads {}

ElusiveThreads is Shown {
  fn text(self) -> LogLine { "its threads end faster than they can be examined" }
}

// If `problem` is set, the process may have more accesses than the ones that were found.
pub type Findings {
  pub readonly program: Program,
  pub readonly accesses: Set<(FileId, Access)> = Set(),
  pub readonly locks: Set<(FileId, HeldLock)> = Set(),  // each with the kernel's entry for it
  pub readonly problem: Text? = none,
  first_seen: Map<(FileId, Text, Access), Access> = Map(),  // by file, descriptor and rough access
  not_rings: Set<FileId> = Set(),  // anonymous inodes that have turned out to be something else
  awaited: Set<FileId> = Set(),  // anonymous inodes that we won't wait for again
  start_time: Int? = none,
  counts: SwitchCounts = Map(),  // from before the threads were last examined
}
  claim every key, access in @first_seen {
    is_alike(key.2, access) and @accesses.has((key.0, access))
  }
  claim every (file, held) in @locks { @accesses.has((file, :locking(held.lock))) }
  // Nothing that has been found is forgotten, even if a later read fails.
  claim every method {
    (every found in old @accesses { @accesses.has(found) })
      and (old @problem is none or @problem is not none)
  }

// True if they differ in no more than how far past byte 0 they've got.
spec fn is_alike(a: Access, b: Access) -> Bool {
  match (a, b) {
    (:reading(here), :reading(there)) => (here == 0) == (there == 0)
    (:writing(here), :writing(there)) => (here == 0) == (there == 0)
    else => a == b
  }
}

fn roughly(access: Access) -> Access {
  match access {
    :reading(position) if position != 0 => :reading(1)
    :writing(position) if position != 0 => :writing(1)
    else => access
  }
}

pub fn unexamined(pid: Int, reason: Str) -> Findings {
  claim result.program.pid == pid and result.problem is not none

  Findings { program: Program { pid, name: "" }, problem: reason }
}

// `earlier` is what was found of these files before, which is then only brought up to date. That
// has to be quick, so all such processes share their patience, from the time that their scan began.
pub fn examine(
  pid: Int,
  files: Lookup,
  take earlier: Findings? = none,
  began_at: MonotonicTime = MonotonicTime.distant_past(),
) -> Findings {
  claim result.program.pid == pid

  var findings = Findings { program: Program { pid, name: "" } }
  {
    stat = read("{pid}/stat")
    findings.program.name = procfs.parse_stat(stat).name
    findings.start_time = procfs.parse_start_time(stat)
    if take earlier is some(known)
        and (known.program, known.start_time) == (findings.program, findings.start_time) {
      findings = known

      // A ring may have been given more files, but it's no use waiting twice in vain.
      if findings.problem is none { findings.awaited.clear() }
      findings.add_threads(files, deadline: began_at + patience)
    } else {
      findings.add_threads(files, deadline: Clock.monotonic() + patience)
    }
  } catch e {
    if not has_vanished("{pid}") { findings.problem = "{e}" }
  }

  findings
}

// A thread can have descriptors of its own, and /proc/PID shows nothing once the first thread has
// ended, so each thread is examined. They all share one set of mappings.
//
// Only a thread that runs can open or map a file. So one that has slept since it was last examined
// is passed over: what it has gained is in the descriptors of another, which has run.
fn Findings.add_threads(edit self, files: Lookup, deadline: MonotonicTime) {
  // It only stops once it has examined a live thread, or knows that there's none, or that none has
  // run.
  claim if succeeds {
    threads.can_use_files returned true
      or last threads.has_ended returned true
      or (last threads.folders returned listed
        and last threads.sleepers returned idle
        and every thread in listed { idle.has(thread) })
  }

  earlier = replace(edit @counts, Map())
  for _ in 0..max_thread_listings {
    listed = threads.folders(@program.pid)
    @counts = threads.switch_counts(@program.pid, listed)
    asleep = threads.sleepers(earlier, @counts)
    if not asleep.is_empty() and listed.all(thread => asleep.has(thread)) { return }

    var has_mappings = false
    for folder in listed {
      invariant if has_mappings { threads.can_use_files returned true }

      if has_mappings and asleep.has(folder) { continue }
      if @add_thread(folder, files, has_mappings, deadline) { has_mappings = true }
    }

    if has_mappings or threads.has_ended(@program.pid) { return }
  }

  fail ElusiveThreads {}
}

// A thread that runs while it's read may move a descriptor or a mapping away and put it back. So
// it's visited until it has slept through a whole visit. Returns false if it didn't outlive any of
// them.
fn Findings.add_thread(
  edit self,
  thread: Str,
  files: Lookup,
  has_mappings: Bool,
  deadline: MonotonicTime,
) -> Bool {
  claim if succeeds and result { threads.can_use_files returned true }

  for visit in 0..max_visits {
    count = threads.switch_count(thread)
    var problem: Text? = none

    // Descriptors come first, so that a file that's being mapped and then closed is seen.
    @add_descriptors(thread, files) catch e { problem = "{e}" }
    if visit > 0 or not has_mappings {
      @add_mappings(thread, files) catch e { problem = "{e}" }
    }

    // Failed reads and empty ones only mean something if the thread outlived them.
    if not threads.can_use_files(thread) { return visit > 0 }
    @problem = @problem else problem

    if threads.has_slept(thread, since: count) or Clock.monotonic() > deadline { break }
  }

  true
}

// A program can move an open file to another number, as a shell does for each redirection, and so
// slip between our listing and our reading. If the numbers changed meanwhile, we read them again.
fn Findings.add_descriptors(edit self, thread: Str, files: Lookup) {
  var numbers = list("{thread}/fd"), failure: io.Error? = none
  for _ in 0..max_passes {
    // One descriptor that can't be examined doesn't hide the others.
    for number in numbers {
      @add_descriptor(thread, number, files) catch io.Error(e) {
        if e.reason != :missing { failure = e }
      }
    }

    if replace(edit numbers, list("{thread}/fd")) == numbers { break }
  }

  if failure is some(e) { fail e }
}

fn Findings.add_descriptor(edit self, thread: Str, number: Str, files: Lookup) {
  // A descriptor of one of the update's files is recorded with the access that it has.
  claim if succeeds {
    last read_descriptor returned found
      and if found is some(:listed(file, info)) {
        last procfs.parse_descriptor(info) returned parsed
          and if parsed is some(access) {
            any it in @accesses { it.0 == file and is_alike(it.1, access) }
          }
      }
  }

  // No position is made up: each that's added is the one that was just read for that same file.
  claim every (file, access) in @accesses {
    if access is :reading(_) | :writing(_) and not (old @accesses).has((file, access)) {
      last read_descriptor returned some(:listed(opened, info))
        and opened == file
        and last procfs.parse_descriptor(info) returned some(parsed)
        and parsed == access
    }
  }

  // A descriptor that may be an io_uring is looked into.
  claim if succeeds {
    last read_descriptor returned found
      and if found is some(:anonymous(_)) { Findings.add_ring returned _ }
  }

  (file, info) = match read_descriptor(thread, number, files) {
    some(:listed(file, info)) => (file, info)
    some(:anonymous(inode)) => return @add_ring(thread, number, inode, files)
    none => return
  }

  // A descriptor is seen once for each thread and each visit, and its position may have moved.
  if procfs.parse_descriptor(info) is some(access) {
    _ = @accesses.add((file, @first_seen.get_or_insert((file, number, roughly(access)), access)))
  }

  spec unlocked = @accesses
  for held in procfs.parse_descriptor_locks(info) {
    invariant every it in @accesses { unlocked.has(it) or it.1 is :locking(_) }

    _ = @accesses.add((file, :locking(held.lock)))
    _ = @locks.add((file, held))
  }
}

type Descriptor =
  | listed(file: FileId, fdinfo: List<u8>)  // one of the update's files
  | anonymous(FileId)  // no kind of file, but an io_uring, an epoll, a timer or the like

fn read_descriptor(thread: Str, number: Str, files: Lookup) -> Descriptor? {
  claim if succeeds {
    last file_details.metadata returned found and match found {
      some(opened) if files.files.has(FileId.of(opened)) =>
        result is some(:listed(file, _)) and file == FileId.of(opened)
      some(opened) if opened.kind == :unknown => result is some(:anonymous(_))
      else => result is none
    }
  }

  var tries = 1
  loop {
    // This link leads to the open file itself, even if that has been renamed or removed.
    opened = try file_details.metadata(path("{thread}/fd/{number}"), follow: true)
    file = FileId.of(opened)
    if not files.has(file) {
      return if opened.kind == :unknown { :anonymous(file) } else { none }
    }

    // Another file may have taken the number between the two reads. But if the inodes differ every
    // time, it's a file system whose numbers in /proc aren't stat's.
    info = read("{thread}/fdinfo/{number}")
    if not is_of_another_file(info, file) or tries == max_descriptor_tries {
      return :listed(file, info)
    }

    tries += 1
  }
}

fn is_of_another_file(fdinfo: [u8], file: FileId) -> Bool {
  procfs.parse_descriptor_inode(fdinfo) is some(inode) and inode != file.inode
}

// Only fdinfo shows whether this is an io_uring, since std won't read a link's text in /proc. Each
// ring has its own inode, while most of the rest share one, and so only need reading once.
fn Findings.add_ring(edit self, thread: Str, number: Str, inode: FileId, files: Lookup) {
  claim if succeeds and not (old @not_rings).has(inode) {
    last procfs.parse_ring_paths returned parsed
      and if parsed is some(paths) { @has_registered(paths, files) }
  }

  if @not_rings.has(inode) { return }

  info = @await_ring(thread, number, inode)
  if procfs.parse_ring_paths(info) is some(paths) {
    @add_registered(paths, files)
  } else if not procfs.is_bare_descriptor(info) and not is_of_another_file(info, inode) {
    _ = @not_rings.add(inode)
  }
}

// Returns the descriptor's fdinfo. If it's a ring that's too busy to show its files, that's read
// until it does. Every thread has the same ring, so we only wait once.
fn Findings.await_ring(edit self, thread: Str, number: Str, inode: FileId) -> List<u8> {
  var info = read("{thread}/fdinfo/{number}")
  if @awaited.has(inode) { return info }

  if is_silent(info, inode) and procfs.parse_mapped_rings(read("{thread}/maps")).has(inode) {
    for _ in 0..max_ring_tries {
      info = read("{thread}/fdinfo/{number}")
      if not is_silent(info, inode) { break }
    }

    if is_silent(info, inode) {
      @problem = @problem else "its io_uring is too busy to examine"
    }
  }

  if not is_of_another_file(info, inode) { _ = @awaited.add(inode) }
  info
}

fn is_silent(fdinfo: [u8], inode: FileId) -> Bool {
  procfs.is_bare_descriptor(fdinfo) and not is_of_another_file(fdinfo, inode)
}

// True if each of the paths was looked up, and is recorded if it led to one of the update's files.
spec fn Findings.has_registered(self, paths: [Text], files: Lookup) -> Bool {
  every name in paths {
    any registered_file(looked_up) returned found {
      looked_up == name
        and if found is some(file) and files.files.has(file) { @accesses.has((file, :registered)) }
    }
  }
}

fn Findings.add_registered(edit self, paths: [Text], files: Lookup) {
  claim if succeeds { @has_registered(paths, files) }

  // One path that can't be looked up doesn't hide the others.
  var failure: io.Error? = none
  for name in paths {
    found = registered_file(name) catch e {
      failure = e
      continue
    }

    if found is some(file) and files.has(file) { _ = @accesses.add((file, :registered)) }
  }

  if failure is some(e) { fail e }
}

// Returns none if the path leads nowhere, as when the kernel has added " (deleted)" to it.
fn registered_file(name: Str) -> FileId? {
  claim if last file_details.metadata returned some(found) {
    succeeds and result == FileId.of(found)
  }

  details = file_details.metadata(system.any_path(name), follow: true) catch e {
    // That ending can make a name longer than any file's may be.
    if e.reason == :invalid and name.ends_with(" (deleted)") { return none }
    fail e
  }

  FileId.of(try details)
}

spec fn Findings.has_recorded(self, mapped: [(FileId, Mapping)]) -> Bool {
  every (file, mapping) in mapped {
    if mapping.can_write {
      @accesses.has((file, :writable_mapping))
    } else {
      @accesses.has((file, :mapping))
    }
  }
}

fn Findings.add_mappings(edit self, thread: Str, files: Lookup) {
  // Each mapping that was read is recorded, whatever a later read says, and even if that fails.
  claim if succeeds { read_mappings returned _ }
  claim every read_mappings returned found { @has_recorded(found) }

  mapped = read_mappings("{thread}/maps", files)
  @record_mappings(mapped)

  // smaps walks the page tables, which is slow, so it's only read where maps leaves a doubt.
  if mapped.any(((_, mapping)) => mapping.is_shared and not mapping.can_write) {
    @record_mappings(read_mappings("{thread}/smaps", files))
  }
}

fn Findings.record_mappings(edit self, mapped: [(FileId, Mapping)]) {
  claim @has_recorded(mapped)

  for (file, mapping) in mapped {
    access: Access = if mapping.can_write { :writable_mapping } else { :mapping }
    _ = @accesses.add((file, access))
  }
}

// Returns the mappings of the update's files.
fn read_mappings(name: Str, files: Lookup) -> List<(FileId, Mapping)> {
  claim if succeeds {
    last procfs.parse_mappings returned all and every mapping in all {
      if files.has(mapping.file) { result.has((mapping.file, mapping)) }
    }
  }

  var mapped = List<(FileId, Mapping)>()
  for mapping in procfs.parse_mappings(read(name)) {
    for file in files.matches(mapping.file) { mapped.push((file, mapping)) }

    // Before Linux 6.8, even the inode number differs for a file that an overlay has copied up.
    if files.has_doubtful_files()
        and mapping.path is some(mapped_path)
        and target.examine(mapped_path) is :existing(file)
        and files.has(file.id) {
      mapped.push((file.id, mapping))
    }
  }

  mapped
}
