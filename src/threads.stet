// Tells which of a process's threads are alive, and which have run. A thread is known by its folder
// below /proc.
import ./proc_files { has_vanished, list, read }
import ./procfs

// True if no thread of the process can use files, now or later, as for a zombie or a kernel thread.
// A listing can leave threads out while others end. So the threads are also counted, between two
// passes that show that the listed ones were all there and all ending.
pub fn has_ended(pid: Int) -> Bool {
  listed = folders(pid)
  listed.all(thread => is_ending(thread))
    and procfs.parse_thread_count(read("{pid}/status")) == listed.size
    and listed.all(thread => is_ending(thread))
}

fn is_ending(thread: Str) -> Bool { not can_use_files(thread) and not has_vanished(thread) }

pub fn folders(pid: Int) -> List<Text> { list("{pid}/task").map(thread => "{pid}/task/{thread}") }

pub fn can_use_files(thread: Str) -> Bool {
  stat = read("{thread}/stat") catch e {
    if has_vanished(thread) { return false }
    fail e
  }

  procfs.parse_stat(stat).can_use_files
}

// Each thread's folder, and its count of context switches if it was asleep.
pub type SwitchCounts = Map<Text, Int?>

// Returns no counts if a thread isn't listed, since it could open a file and end without a trace.
pub fn switch_counts(pid: Int, listed: [Text]) -> SwitchCounts {
  counts: SwitchCounts = Map.of(listed, thread => (thread, switch_count(thread)))
  size = procfs.parse_thread_count(read("{pid}/status")) catch _ { return Map() }
  if size == counts.size { counts } else { Map() }
}

// Returns the threads that haven't run. If one has ended, it may have left a file with any of them.
pub fn sleepers(earlier: SwitchCounts, now: SwitchCounts) -> Set<Text> {
  var asleep = Set<Text>()
  for thread, count in earlier {
    later = now.get(thread) else return Set()

    // This is a second reading, as in `has_slept`.
    if count is not none and later == count and switch_count(thread) == count {
      _ = asleep.add(thread)
    }
  }

  asleep
}

// A thread shows as asleep a few microseconds before its count changes, so that's read twice.
pub fn has_slept(thread: Str, since: Int?) -> Bool {
  since is not none and switch_count(thread) == since and switch_count(thread) == since
}

// Returns none if the thread is running, or may be.
pub fn switch_count(thread: Str) -> Int? {
  procfs.parse_switch_count(read("{thread}/status") catch _ { return none })
}
