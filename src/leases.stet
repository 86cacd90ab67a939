// Tells which files have an exclusive lease. Even opening such a file to read breaks the lease, and
// the signal for that can end its holder.
//
// One read of the kernel's table can skip a lease while other locks come and go, and many reads for
// each file would be slow. So what each read shows is remembered for the files that follow.
import io
import ./lookup { Lookup }
import ./procfs
import ./usage { FileId }

// The table is read before each file is opened. After a pause, it's read once for each
// `read_period` that has passed, up to `max_reads` times.
const read_period = 25ms
const max_reads = 20

// A lease that has been seen counts for this long, and is then looked for afresh.
const max_age = 1s

pub type Leases {
  seen: Set<FileId> = Set(),  // by the numbers that /proc gives
  began_at: MonotonicTime,
  read_at: MonotonicTime = MonotonicTime.distant_past(),
}

pub fn Leases.new() -> Leases { Leases { began_at: Clock.monotonic() } }

pub fn Leases.has(edit self, file: FileId) -> Bool {
  // A file is only free if the table has just been read, and none of those reads showed its lease.
  claim if succeeds and not result {
    procfs.parse_leased_files returned _
      and every procfs.parse_leased_files returned leased { not leased.has(file) }
  }

  if @has_seen(file) {
    if Clock.monotonic() - @began_at <= max_age { return true }
    self = Leases()
  }

  periods = (Clock.monotonic() - @read_at).ms() / read_period.ms()
  for done in 0..periods.clamp(1, max_reads) {
    invariant done == 0 or procfs.parse_leased_files returned _
    invariant every procfs.parse_leased_files returned leased {
      every it in leased { @seen.has(it) }
    }

    @seen.extend(procfs.parse_leased_files(io.read("/proc/locks")))
  }

  @read_at = Clock.monotonic()
  @has_seen(file)
}

fn Leases.has_seen(self, file: FileId) -> Bool {
  claim if succeeds and @seen.has(file) { result }

  if @seen.has(file) { return true }

  alike = @seen.filter(leased => leased.inode == file.inode)
  if alike.is_empty() { return false }

  lookup = Lookup(Set.of([file]), procfs.parse_mounts(io.read("/proc/self/mountinfo")))
  alike.any(leased => lookup.matches(leased).has(file))
}
