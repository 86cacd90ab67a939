// Parses the files that Linux keeps in /proc, as proc(5) describes them. A line that can't be
// understood is a failure and is never skipped, since it might be the one that shows a writer.
import system
import ./usage { Access, FileId, Lock, LockKind }

pub data Malformed { file: Text }

pub Malformed is Shown {
  fn text(self) -> LogLine { "the format of {@file} isn't the expected one" }
}

// `can_use_files` is false for a kernel thread, and for a thread that has ended or is ending.
pub data Stat { pid: Int, name: Text, can_use_files: Bool }

const pf_exiting = 0x4
const pf_kthread = 0x20_0000

// Parses /proc/PID/stat.
pub fn parse_stat(contents: [u8]) -> Stat {
  try_stat(contents) else fail Malformed { file: "stat" }
}

fn try_stat(contents: [u8]) -> Stat? {
  // A program chooses its own name, which may hold spaces, parentheses and line breaks.
  (pid, rest) = contents.cut_bytes(" (")
  (name, fields) = (try rest).cut_last(')')
  flags = try (try (try fields).words().get(6)).parse_digits(10)
  Stat {
    pid: try pid.parse_digits(10),
    name: name.utf8_lossy(),
    can_use_files: (flags & (pf_exiting | pf_kthread)) == 0,
  }
}

// Parses /proc/PID/stat. The time tells a process from a later one that has its number.
pub fn parse_start_time(contents: [u8]) -> Int? {
  (try (try contents.cut_last(')').1).words().get(19)).parse_digits(10)
}

// Parses /proc/PID/status.
pub fn parse_thread_count(contents: [u8]) -> Int {
  field(contents, "Threads:")?.parse_digits(10) else fail Malformed { file: "status" }
}

// Parses /proc/PID/task/TID/status. For a thread that's asleep, returns its count of context
// switches, which will have changed if it runs and then sleeps again.
pub fn parse_switch_count(contents: [u8]) -> Int? {
  if (try field(contents, "State:")).starts_with("R") { return none }
  waits = try field(contents, "voluntary_ctxt_switches:")?.parse_digits(10)
  preemptions = try field(contents, "nonvoluntary_ctxt_switches:")?.parse_digits(10)
  waits.checked_add(preemptions)
}

const o_accmode = 0o3
const o_rdonly = 0o0
const o_append = 0o2000
const o_path = 0o1000_0000

// Parses /proc/PID/fdinfo/FD. Returns none for a descriptor that can neither read nor write.
pub fn parse_descriptor(contents: [u8]) -> Access? {
  // A descriptor that can write is never taken for a reader, or the other way round. A position
  // is the one that fdinfo gives.
  claim if succeeds {
    field(contents, "flags:")?.parse_digits(8) is some(bits)
      and field(contents, "pos:")?.to_int() is some(at)
      and is_right_access(result, bits, at)
  }

  position = field(contents, "pos:")?.to_int() else fail Malformed { file: "fdinfo" }
  flags = field(contents, "flags:")?.parse_digits(8) else fail Malformed { file: "fdinfo" }
  access_of(flags, position)
}

// Returns none before Linux 5.14, whose fdinfo doesn't say which file it's about.
pub fn parse_descriptor_inode(contents: [u8]) -> Int? {
  Int.wrap(try field(contents, "ino:")?.to_u64())
}

pub fn is_of_another_file(contents: [u8], file: FileId) -> Bool {
  parse_descriptor_inode(contents) is some(inode) and inode != file.inode
}

fn access_of(flags: Int, position: Int) -> Access? {
  claim if flags >= 0 { is_right_access(result, flags, position) }

  if (flags & o_path) != 0 { return none }
  if (flags & o_accmode) == o_rdonly { return :reading(position) }
  if (flags & o_append) != 0 { :appending } else { :writing(position) }
}

// This has its own numbers, so as to check the constants above. The lowest two bits are 0 only for
// O_RDONLY, and bit 21 is O_PATH.
spec fn is_right_access(access: Access?, flags: Int, position: Int) -> Bool {
  if (flags >> 21) % 2 == 1 { return access is none }
  if flags % 4 == 0 { return access is some(:reading(at)) and at == position }
  access is some(:appending) or (access is some(:writing(at)) and at == position)
}

fn field(contents: [u8], label: Str) -> [u8]? {
  for line in contents.split('\n') {
    if line.strip_prefix(label) is some(value) { return value.trim() }
  }

  none
}

// Parses /proc/PID/fdinfo/FD. For an io_uring, returns the paths of the files registered with it.
pub fn parse_ring_paths(contents: [u8]) -> List<Text>? {
  (_, some(rest)) = contents.cut_bytes("\nUserFiles:") else return none
  var paths = List<Text>()
  for line in rest.split('\n').list()[1..] {
    if line.is_empty() or line.starts_with("UserBufs:") { break }
    (_, some(name)) = line.cut_bytes(": ") else fail Malformed { file: "fdinfo" }

    // A pipe or a socket has no path, and an older kernel gives only the last part of a file's.
    if name.starts_with("/") { paths.push(unescape(system.decode_file_name(name))) }
  }

  paths
}

// True if fdinfo has only what it gives for any descriptor. That's so of an io_uring that's at
// work, since the kernel won't wait for its lock, but also of others, such as an empty epoll.
pub fn is_bare_descriptor(contents: [u8]) -> Bool {
  contents.trim_end().cut_last('\n').1?.starts_with("ino:") else false
}

// The backslash comes last, so that it can't begin another escape.
fn unescape(path: Str) -> Text {
  path.replace(`\040`, " ").replace(`\011`, "\t").replace(`\012`, "\n").replace(`\134`, "\\")
}

// `can_write` is true if the program's stores can reach the file.
pub data Mapping { file: FileId, path: Text?, is_shared: Bool, can_write: Bool }

// Parses /proc/PID/maps or smaps. Only smaps shows that a shared mapping, though read-only for now,
// can be made writable.
pub fn parse_mappings(contents: [u8]) -> List<Mapping> {
  var mappings = List<Mapping>()
  for line in contents.split('\n') {
    first_word = line.words().first() else continue
    if not first_word.ends_with(":") {
      mappings.push(try_mapping(line) else fail Malformed { file: "maps" })
    } else if first_word == "VmFlags:".bytes and line.words().has("mw") {
      edit mapping = mappings.last() else fail Malformed { file: "smaps" }
      mapping.can_write = mapping.is_shared
    }
  }

  mappings
}

// Parses /proc/PID/maps, and returns the inodes of the io_urings in it.
pub fn parse_mapped_rings(contents: [u8]) -> List<FileId> {
  contents.split('\n')
    .filter(line => line.ends_with(" anon_inode:[io_uring]"))
    .map(line => try_mapping(line)?.file else fail Malformed { file: "maps" })
}

fn try_mapping(line: [u8]) -> Mapping? {
  // A mapping whose permissions are like rw-s is a writer, and no other is.
  claim if result is some(mapping) {
    mapping.can_write == (line.word_list().get(1) is some([_, 'w', _, 's']))
  }

  [_, [_, write, _, sharing], _, device, inode, ..] = line.words().list() else return none
  is_shared = sharing == 's'
  path = line.find('/').map(start => system.decode_file_name(line[start..]).replace(`\012`, "\n"))
  Mapping {
    file: try try_file_id(device, inode),
    path,
    is_shared,
    can_write: is_shared and write == 'w',
  }
}

// `taken_by` is -1 for a lock that belongs to an open file, and it may be a process that has ended
// and left the lock to its children. So it helps to tell locks apart, but doesn't name the holder.
pub data HeldLock { file: FileId, lock: Lock, taken_by: Int }

// Parses /proc/locks, leaving out the requests that are still waiting.
pub fn parse_lock_table(contents: [u8]) -> List<HeldLock> {
  var locks = List<HeldLock>()
  for line in contents.split('\n') {
    if line.is_empty() or line.words().has("->") { continue }
    locks.push(try_lock(line) else fail Malformed { file: "locks" })
  }

  locks
}

// Parses /proc/locks for its exclusive leases. That's done often, so it passes over other locks.
pub fn parse_leased_files(contents: [u8]) -> List<FileId> {
  contents.split('\n')
    .filter(line => line.contains("LEASE") or line.contains("DELEG"))
    .flat_map(line => parse_lock_table(line))
    .filter(held => held.lock.is_exclusive)
    .map(held => held.file)
}

// Returns the locks in /proc/PID/fdinfo/FD, which are held through that descriptor.
pub fn parse_descriptor_locks(contents: [u8]) -> List<HeldLock> {
  var locks = List<HeldLock>()
  for line in contents.split('\n') {
    entry = line.strip_prefix("lock:") else continue
    locks.push(try_lock(entry) else fail Malformed { file: "fdinfo" })
  }

  locks
}

fn try_lock(line: [u8]) -> HeldLock? {
  [_, class, _, mode, pid, place, ..] = (try line.utf8()).words().list() else return none
  kind: LockKind = match class {
    "FLOCK" => :flock
    "LEASE" | "DELEG" => :lease
    else => :record
  }

  (device, inode) = place.cut_last(':')
  HeldLock {
    file: try try_file_id(device, try inode),
    lock: Lock { kind, is_exclusive: mode == "WRITE" },
    taken_by: try pid.to_int(),
  }
}

pub data Mount { device: Int, kind: Text }

// Parses /proc/PID/mountinfo.
pub fn parse_mounts(contents: [u8]) -> List<Mount> {
  contents.split('\n')
    .filter(line => not line.is_empty())
    .map(line => try_mount(line) else fail Malformed { file: "mountinfo" })
}

fn try_mount(line: [u8]) -> Mount? {
  (mount, file_system) = line.cut_bytes(" - ")
  device = try try_device(try mount.split(' ').get(2), 10)
  Mount { device, kind: (try file_system).cut(' ').0.utf8_lossy() }
}

fn try_file_id(device: [u8], inode: [u8]) -> FileId? {
  // Metadata holds the 64 bits of an inode number in a signed Int.
  FileId { device: try try_device(device, 16), inode: Int.wrap(try inode.to_u64()) }
}

// Turns MAJOR:MINOR into the single number that stat reports.
fn try_device(text: [u8], radix: Int) -> Int? {
  (major_digits, minor_digits) = text.cut(':')
  major = try major_digits.parse_digits(radix)
  minor = try (try minor_digits).parse_digits(radix)
  if major >= 1 << 12 or minor >= 1 << 20 { return none }
  ((minor >> 8) << 20) | (major << 8) | (minor & 0xff)
}
